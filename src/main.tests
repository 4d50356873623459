// These tests run the real main on a simulated machine, where d is the drive and u has the
// manifests. The tests in scenes/ use the same helpers, and have a file for each topic.
import json
import server/scenarios { CommandResult, run_command, write_file }
import ./manifests { Lineup, Pack }
import ./samples { content, lineup, pack, titles }

pub fn with_empty_drive(scene: fn()) {
  scenarios.run(main, autostart: false, files: [("d/unrelated", "")], scene)
}

pub fn write_manifests(wanted: Lineup, packs: [Pack]) {
  write_file("u/lineup.json", json.encode(wanted))
  for each_pack in packs {
    write_file("u/packs/{each_pack.name}.json", json.encode(each_pack))
  }
}

// Sets up these manifests, and a drive with the files in `listing`.
pub fn with_updates(wanted: Lineup, packs: [Pack], listing: Str, scene: fn()) {
  with_empty_drive(() => {
    write_manifests(wanted, packs)
    for word in listing.words() {
      (path, text) = word.cut('=')
      write_file("d/{path}", text else "")
    }

    scene()
  })
}

// Sets up three months of updates, and a drive with the files in `listing`.
pub fn with_drive(listing: Str, scene: fn()) {
  nov = Pack {
    ..pack("nov", 900, adds: "old=o song=s", month: 1),
    titles: titles([("Old", "old=o")]),
  }

  dec = pack("dec", 500, requires: "song=s", adds: "film/video=vvv film/audio=aaa", month: 2)
  jan = pack("jan", 300, requires: "film/video=vvv", adds: "show=w", removes: "old", month: 3)
  wanted =
    lineup([("Song", "song=s"), ("Film", "film/video=vvv film/audio=aaa"), ("Show", "show=w")])
  with_updates(wanted, [nov, dec, jan], listing, scene)
}

test "reports on a drive that got half an update" with scenarios {
  with_drive("VERSION=jan old=o song=s film/video=vvv film/audio=a", () => {
    expect run_command("d u") == CommandResult {
      exit_code: 1,
      stdout: """
        Version label
          jan (WRONG: the drive lacks some of that lineup)

        Packs surveyed: 3
          nov  landed         2 of 2 in place
          dec  partly landed  1 of 2 in place
          jan  not landed     0 of 1 in place, 0 of 1 removed

        Plan: 2 packs, 800 bytes
          1.  dec  500 bytes
          2.  jan  300 bytes

        Playable today: 2 titles
          Song
          Old   (not in this month's lineup)

        Not playable: 2 titles
          Film  film/audio  wrong size: 1 byte, should be 3
          Show  show        missing

        """,
    }
  })
}

test "a drive that's up to date exits with 0" with scenarios {
  with_drive("song=s film/video=vvv film/audio=aaa show=w", () => {
    result = run_command("d u")
    expect result.exit_code == 0 and result.stdout.contains("Plan: nothing to load")
    expect result.stdout.ends_with("Playable today: 3 titles\n  Film\n  Show\n  Song\n")
  })
}

test "a drive or a manifest that can't be read gives no report" with scenarios {
  with_drive("", () => {
    expect run_command("x u")
      == CommandResult { exit_code: 2, stderr: "seatback: \"x\": no such file or folder\n" }
    write_file("u/packs/dec.json", `{"name": "dec"}`)
    expect run_command("d u") == CommandResult {
      exit_code: 2,
      stderr: `seatback: "u/packs/dec.json": "released": is needed` + "\n",
    }
  })
}

test "a pack that removes a wanted film under another case is refused" with scenarios {
  wanted = lineup([("Film", "Film/a=film"), ("New", "new/video=new")])
  jan = pack("jan", 10, adds: "new/video=new", removes: "film/a")
  with_updates(wanted, [jan], "VERSION=dec Film/a=film", () => {
    expect run_command("d u") == CommandResult {
      exit_code: 2,
      stderr: `seatback: the manifests use "Film/a" and "film/a", `
        + "which are one file on a drive that ignores case\n",
    }
  })
}

test "so is one whose file is another's folder when case is ignored" with scenarios {
  packs = [pack("dec", 10, adds: "Film=old"), pack("jan", 10, adds: "film/a=film", month: 2)]
  with_updates(lineup([("Film", "film/a=film")]), packs, "VERSION=dec", () => {
    expect run_command("d u") == CommandResult {
      exit_code: 2,
      stderr: `seatback: the manifests use "Film" as a file, `
        + `but it's a folder of "film/a" on a drive that ignores case`
        + "\n",
    }
  })
}

test "a path's invisible characters are written out, so that it isn't taken for another"
    with scenarios {
  odd = Map.of_pairs([(copy "a\tb/video", content("v")), (copy `a\u0009b/audio`, content("a"))])
  (old_film, summer) = ("film\u{200e}/video=old film_2/video=two", "été/video=summer")
  var wanted = lineup([("New", "film/video=new")], [("Old", old_film), ("Summer", summer)])
  wanted.titles["Odd"] = odd
  jan = Pack { ..pack("jan", 3000), adds: odd }
  with_updates(wanted, [jan], "VERSION=dec film/video=new {old_film} {summer}", () => {
    expect run_command("d u") == CommandResult {
      exit_code: 4,
      stdout: """
        Version label
          dec (this month's is jan)

        Packs surveyed: 1
          jan  not landed  0 of 2 in place

        Plan: 1 pack, 3,000 bytes
          1.  jan  3,000 bytes

        Then delete by hand: 3 paths
          film_2/video
          film\\u200e/video
          été/video

        Playable today: 3 titles
          New
          Old     (WITHDRAWN)
          Summer  (WITHDRAWN)

        Not playable: 1 title
          Odd  a\\u0009b/video   missing
          Odd  a\\\\u0009b/audio  missing

        Withdrawn, still aboard: 2 titles
          Old     film_2/video
          Old     film\\u200e/video
          Summer  été/video

        """,
    }
  })
}
