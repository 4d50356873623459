// These tests run the real main on a simulated machine, where d is the drive and u has the
// manifests. The tests in scenes/ use the same helpers, and have a file for each topic.
import json
import server/scenarios { CommandResult, run_command, write_file }
import ./manifests { Lineup, Pack }
import ./samples { lineup, pack, titles }

pub fn with_empty_drive(scene: fn()) {
  scenarios.run(main, autostart: false, files: [("d/unrelated", "")], scene)
}

pub fn write_manifests(wanted: Lineup, packs: [Pack]) {
  write_file("u/lineup.json", json.encode(wanted))
  for each_pack in packs {
    write_file("u/packs/{each_pack.name}.json", json.encode(each_pack))
  }
}

// Sets up these manifests, and a drive with the files in `listing`.
pub fn with_updates(wanted: Lineup, packs: [Pack], listing: Str, scene: fn()) {
  with_empty_drive(() => {
    write_manifests(wanted, packs)
    for word in listing.words() {
      (path, text) = word.cut('=')
      write_file("d/{path}", text else "")
    }

    scene()
  })
}

// Sets up three months of updates, and a drive with the files in `listing`.
pub fn with_drive(listing: Str, scene: fn()) {
  nov = Pack {
    ..pack("nov", 900, adds: "old=o song=s", month: 1),
    titles: titles([("Old", "old=o")]),
  }

  dec = pack("dec", 500, requires: "song=s", adds: "film/video=vvv film/audio=aaa", month: 2)
  jan = pack("jan", 300, requires: "film/video=vvv", adds: "show=w", removes: "old", month: 3)
  wanted =
    lineup([("Song", "song=s"), ("Film", "film/video=vvv film/audio=aaa"), ("Show", "show=w")])
  with_updates(wanted, [nov, dec, jan], listing, scene)
}

test "reports on a drive that got half an update" with scenarios {
  with_drive("VERSION=jan old=o song=s film/video=vvv film/audio=a", () => {
    expect run_command("d u") == CommandResult {
      exit_code: 1,
      stdout: """
        Version label
          jan (WRONG: the drive lacks some of that lineup)

        Packs surveyed: 3
          nov  landed         2 of 2 in place
          dec  partly landed  1 of 2 in place
          jan  not landed     0 of 1 in place, 0 of 1 removed

        Plan: 2 packs, 800 bytes
          1.  dec  500 bytes
          2.  jan  300 bytes

        Playable today: 2 titles
          Song
          Old   (not in this month's lineup)

        Not playable: 2 titles
          Film  film/audio  wrong size: 1 byte, should be 3
          Show  show        missing

        """,
    }
  })
}

test "a drive that's up to date exits with 0" with scenarios {
  with_drive("song=s film/video=vvv film/audio=aaa show=w", () => {
    result = run_command("d u")
    expect result.exit_code == 0 and result.stdout.contains("Plan: nothing to load")
    expect result.stdout.ends_with("Playable today: 3 titles\n  Film\n  Show\n  Song\n")
  })
}

test "a drive can be surveyed with no label, and with no manifest in packs/" with scenarios {
  film = "film/audio=audio film/video=video"
  with_updates(lineup([("Film", film)]), [], film, () => {
    write_file("u/packs/._jan.json", "left by a Mac")
    write_file("u/packs/jan.tar", "the pack itself")
    expect run_command("d u") == CommandResult {
      exit_code: 0,
      stdout: """
        Version label
          none

        Packs surveyed: 0

        Plan: nothing to load, since the drive has the whole lineup

        Playable today: 1 title
          Film

        """,
    }
  })
}

test "a pack that's loaded twice is listed and counted twice" with scenarios {
  wanted = lineup([("Extra", "extra/video=extra"), ("Film", "film/video=one")])
  packs = [
    pack("base", 1000, adds: "film/video=one"),
    pack("patch", 200, "film/video=one", "film/video=two extra/video=extra", month: 2),
  ]

  with_updates(wanted, packs, "", () => {
    write_file("d/VERSION", "\u{feff}patch\r\n")
    expect run_command("d u") == CommandResult {
      exit_code: 1,
      stdout: """
        Version label
          patch (WRONG: that pack didn't land)

        Packs surveyed: 2
          base   not landed  0 of 1 in place
          patch  not landed  0 of 2 in place

        Plan: 3 packs, 2,200 bytes
          1.  base   1,000 bytes
          2.  patch  200 bytes
          3.  base   1,000 bytes

        Playable today: 0 titles

        Not playable: 2 titles
          Extra  extra/video  missing
          Film   film/video   missing

        """,
    }
  })
}

test "a pack of no bytes isn't in the plan if one pack does it all for as little" with scenarios {
  film = "film/audio=audio film/video=video"
  packs = [
    pack("audio", 0, adds: "film/audio=audio"),
    pack("both", 1, adds: film, month: 2),
    pack("video", 1, adds: "film/video=video", month: 3),
  ]

  with_updates(lineup([("Film", film)]), packs, "VERSION=oct", () => {
    expect run_command("d u") == CommandResult {
      exit_code: 1,
      stdout: """
        Version label
          oct (this month's is jan)

        Packs surveyed: 3
          audio  not landed  0 of 1 in place
          both   not landed  0 of 2 in place
          video  not landed  0 of 1 in place

        Plan: 1 pack, 1 byte
          1.  both  1 byte

        Playable today: 0 titles

        Not playable: 1 title
          Film  film/audio  missing
          Film  film/video  missing

        """,
    }
  })
}

test "a pack is partly landed once another of its day has replaced one of its files"
    with scenarios {
  wanted = lineup([("Film", "film/video=video"), ("Menu", "menu=2"), ("Song", "song/audio=song")])
  packs = [
    pack("jan-films", 3000, adds: "film/video=video menu=1"),
    pack("jan-songs", 500, adds: "song/audio=song menu=2"),
  ]

  with_updates(wanted, packs, "VERSION=jan film/video=video song/audio=song menu=2", () => {
    expect run_command("d u") == CommandResult {
      exit_code: 0,
      stdout: """
        Version label
          jan (the survey agrees)

        Packs surveyed: 2
          jan-films  partly landed  1 of 2 in place
          jan-songs  landed         2 of 2 in place

        Plan: nothing to load, since the drive has the whole lineup

        Playable today: 3 titles
          Film
          Menu
          Song

        """,
    }
  })
}
