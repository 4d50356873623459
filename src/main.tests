// These tests run the real main on a simulated machine, where d is the drive and u has the
// manifests. The tests in scenes/ use the same helpers, and have a file for each topic.
import json
import server/scenarios { CommandResult, run_command, write_file }
import ./manifests { Lineup, Pack }
import ./samples { lineup, pack, titles }

pub fn with_empty_drive(scene: fn()) {
  scenarios.run(main, autostart: false, files: [("d/unrelated", "")], scene)
}

pub fn write_manifests(wanted: Lineup, packs: [Pack]) {
  write_file("u/lineup.json", json.encode(wanted))
  for each_pack in packs {
    write_file("u/packs/{each_pack.name}.json", json.encode(each_pack))
  }
}

// Sets up these manifests, and a drive with the files in `listing`.
pub fn with_updates(wanted: Lineup, packs: [Pack], listing: Str, scene: fn()) {
  with_empty_drive(() => {
    write_manifests(wanted, packs)
    for word in listing.words() {
      (path, text) = word.cut('=')
      write_file("d/{path}", text else "")
    }

    scene()
  })
}

// Sets up three months of updates, and a drive with the files in `listing`.
pub fn with_drive(listing: Str, scene: fn()) {
  nov = Pack {
    ..pack("nov", 900, adds: "old=o song=s", month: 1),
    titles: titles([("Old", "old=o")]),
  }

  dec = pack("dec", 500, requires: "song=s", adds: "film/video=vvv film/audio=aaa", month: 2)
  jan = pack("jan", 300, requires: "film/video=vvv", adds: "show=w", removes: "old", month: 3)
  wanted =
    lineup([("Song", "song=s"), ("Film", "film/video=vvv film/audio=aaa"), ("Show", "show=w")])
  with_updates(wanted, [nov, dec, jan], listing, scene)
}

test "reports on a drive that got half an update" with scenarios {
  with_drive("VERSION=jan old=o song=s film/video=vvv film/audio=a", () => {
    expect run_command("d u") == CommandResult {
      exit_code: 1,
      stdout: """
        Version label
          jan (WRONG: the drive lacks some of that lineup)

        Packs surveyed: 3
          nov  landed         2 of 2 in place
          dec  partly landed  1 of 2 in place
          jan  not landed     0 of 1 in place, 0 of 1 removed

        Plan: 2 packs, 800 bytes
          1.  dec  500 bytes
          2.  jan  300 bytes

        Playable today: 2 titles
          Song
          Old   (not in this month's lineup)

        Not playable: 2 titles
          Film  film/audio  wrong size: 1 byte, should be 3
          Show  show        missing

        """,
    }
  })
}

test "a drive that's up to date exits with 0" with scenarios {
  with_drive("song=s film/video=vvv film/audio=aaa show=w", () => {
    result = run_command("d u")
    expect result.exit_code == 0 and result.stdout.contains("Plan: nothing to load")
    expect result.stdout.ends_with("Playable today: 3 titles\n  Film\n  Show\n  Song\n")
  })
}
