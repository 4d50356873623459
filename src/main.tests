// These tests run the real main on a simulated machine, where d is the drive and u has the
// manifests. The tests in scenes/ use the same helpers, and have a file for each topic.
import json
import random
import server/scenarios {
  CommandResult, check_concurrent, main_host, read_file, remove_file, run_command, write_file,
}
import ./manifests { Files, Lineup, Pack }
import ./samples { content, lineup, pack, titles }
import ./scenes/drawing { draw_listing, draw_pack, draw_packs, editions, paths }
import ./scenes/technician { follow_plan, is_on_drive, paths_under, rows_under }

pub fn with_empty_drive(scene: fn()) {
  scenarios.run(main, autostart: false, files: [("d/unrelated", "")], scene)
}

pub fn write_manifests(wanted: Lineup, packs: [Pack]) {
  write_file("u/lineup.json", json.encode(wanted))
  for each_pack in packs {
    write_file("u/packs/{each_pack.name}.json", json.encode(each_pack))
  }
}

// Sets up these manifests, and a drive with the files in `listing`.
pub fn with_updates(wanted: Lineup, packs: [Pack], listing: Str, scene: fn()) {
  with_empty_drive(() => {
    write_manifests(wanted, packs)
    for word in listing.words() {
      (path, text) = word.cut('=')
      write_file("d/{path}", text else "")
    }

    scene()
  })
}

// Sets up three months of updates, and a drive with the files in `listing`.
pub fn with_drive(listing: Str, scene: fn()) {
  nov = Pack {
    ..pack("nov", 900, adds: "old=o song=s", month: 1),
    titles: titles([("Old", "old=o")]),
  }

  dec = pack("dec", 500, requires: "song=s", adds: "film/video=vvv film/audio=aaa", month: 2)
  jan = pack("jan", 300, requires: "film/video=vvv", adds: "show=w", removes: "old", month: 3)
  wanted =
    lineup([("Song", "song=s"), ("Film", "film/video=vvv film/audio=aaa"), ("Show", "show=w")])
  with_updates(wanted, [nov, dec, jan], listing, scene)
}

test "reports on a drive that got half an update" with scenarios {
  with_drive("VERSION=jan old=o song=s film/video=vvv film/audio=a", () => {
    expect run_command("d u") == CommandResult {
      exit_code: 1,
      stdout: """
        Version label
          jan (WRONG: the drive lacks some of that lineup)

        Packs surveyed: 3
          nov  landed         2 of 2 in place
          dec  partly landed  1 of 2 in place
          jan  not landed     0 of 1 in place, 0 of 1 removed

        Plan: 2 packs, 800 bytes
          1.  dec  500 bytes
          2.  jan  300 bytes

        Playable today: 2 titles
          Song
          Old   (not in this month's lineup)

        Not playable: 2 titles
          Film  film/audio  wrong size: 1 byte, should be 3
          Show  show        missing

        """,
    }
  })
}

test "a drive that's up to date exits with 0" with scenarios {
  with_drive("song=s film/video=vvv film/audio=aaa show=w", () => {
    result = run_command("d u")
    expect result.exit_code == 0 and result.stdout.contains("Plan: nothing to load")
    expect result.stdout.ends_with("Playable today: 3 titles\n  Film\n  Show\n  Song\n")
  })
}

test "a drive or a manifest that can't be read gives no report" with scenarios {
  with_drive("", () => {
    expect run_command("x u")
      == CommandResult { exit_code: 2, stderr: "seatback: \"x\": no such file or folder\n" }
    write_file("u/packs/dec.json", `{"name": "dec"}`)
    expect run_command("d u") == CommandResult {
      exit_code: 2,
      stderr: `seatback: "u/packs/dec.json": "released": is needed` + "\n",
    }
  })
}

test "a pack that removes a wanted film under another case is refused" with scenarios {
  wanted = lineup([("Film", "Film/a=film"), ("New", "new/video=new")])
  jan = pack("jan", 10, adds: "new/video=new", removes: "film/a")
  with_updates(wanted, [jan], "VERSION=dec Film/a=film", () => {
    expect run_command("d u") == CommandResult {
      exit_code: 2,
      stderr: `seatback: the manifests use "Film/a" and "film/a", `
        + "which are one file on a drive that ignores case\n",
    }
  })
}

test "so is one whose file is another's folder when case is ignored" with scenarios {
  packs = [pack("dec", 10, adds: "Film=old"), pack("jan", 10, adds: "film/a=film", month: 2)]
  with_updates(lineup([("Film", "film/a=film")]), packs, "VERSION=dec", () => {
    expect run_command("d u") == CommandResult {
      exit_code: 2,
      stderr: `seatback: the manifests use "Film" as a file, `
        + `but it's a folder of "film/a" on a drive that ignores case`
        + "\n",
    }
  })
}

// The rows that "Withdrawn, still aboard" should have for these editions, going by the files.
fn rows_aboard(editions_by_title: [(Text, Files)], wanted: Files) -> List<List<Text>> {
  var rows = List<List<Text>>()
  for (title, parts) in editions_by_title {
    for path, part in parts {
      text = read_file("d/{path}") else continue
      if not wanted.has(path) or (content(text) == part and content(text) != wanted[path]) {
        rows.push_unique([title, path])
      }
    }
  }

  rows.sorted()
}

fn other_sections(printed: Str) -> List<Text> {
  printed.split_text("\n\n").map(text => copy text).filter(text => not text.contains("by hand"))
}

// Checks that --delete-first has moved paths ahead of the plan, and has changed nothing else.
fn check_moved(early: CommandResult, plain: CommandResult) {
  first = paths_under("First delete", early.stdout)
  if first.is_empty() {
    expect early == plain
    return
  }

  expect early.exit_code == plain.exit_code
  expect other_sections(early.stdout) == other_sections(plain.stdout)
  expect early.stdout.split_text("\n\n").list()[2].starts_with("First delete")
  expect first.is_sorted()
  expect (first + paths_under("Then delete", early.stdout)).sorted()
    == paths_under("Then delete", plain.stdout)
}

// Runs the program on a random drive with withdrawn titles, does as it says, and returns what it
// said.
fn check_withdrawal(seed: Int, by_hand: Bool, delete_first: Bool = false) -> CommandResult {
  var rng = random.new(seed), packs = draw_packs(edit rng, 5)

  // Each edition has a part that the lineup lacks, so none is refused.
  listings =
    ["film/c=one", "a=two", "film/d=three"].map(own => draw_listing(edit rng, editions, 25) + own)
  wanted = lineup([("Film", "a=one b=one")], [("Old", listings[0][..]), ("Older", listings[1][..])])
  packs[0].titles = titles([("Old", listings[2][..])])
  withdrawn: List<(Text, Files)> = [
    ("Old", wanted.withdrawn["Old"]),
    ("Older", wanted.withdrawn["Older"]),
    ("Old", packs[0].titles["Old"]),
  ]

  // Half of the drives have nothing outside the lineup, so that each exit code comes up.
  is_tidy = rng.below(2) == 0
  for path in paths {
    write_file("d/{path}", ["", "two", "three", "one", "one", "one"][rng.below(6)])
    if rng.below(6) == 0 or (is_tidy and not wanted.files().has(path)) { remove_file("d/{path}") }
  }

  write_file("d/VERSION", "jan")
  write_manifests(Lineup { ..wanted, withdrawn: Map() }, packs)
  unlisted = run_command("d u")
  expect run_command("--by-hand d u") == unlisted

  write_manifests(wanted, packs)
  command = if by_hand { "--by-hand d u" } else { "d u" }
  result = run_command(if delete_first { "--delete-first {command}" } else { command })
  if delete_first { check_moved(result, run_command(command)) }
  CommandResult { exit_code, stdout, .. } = result
  aboard = rows_aboard(withdrawn, wanted.files())
  expect rows_under("Withdrawn", stdout) == aboard
  expect (exit_code == 0) == (is_on_drive(wanted.files()) and aboard.is_empty())
  expect stdout.contains("the survey agrees") == (exit_code == 0)
  expect (exit_code == 3) == (unlisted.exit_code == 3)
  expect rows_under("Packs", stdout) == rows_under("Packs", unlisted.stdout)
  if by_hand or exit_code != 1 {
    expect rows_under("Plan", stdout) == rows_under("Plan", unlisted.stdout)
  }

  for title in ["Old", "Older"] {
    expect rows_under("Playable", stdout).has([title, "(WITHDRAWN)"])
      == withdrawn.any(((name, parts)) => name == title and is_on_drive(parts))
  }

  (first, to_delete) = (paths_under("First delete", stdout), paths_under("Then delete", stdout))
  expect delete_first or first.is_empty()
  expect (exit_code == 4) == not (first + to_delete).is_empty()
  if exit_code == 3 { return result }

  for path in first { remove_file("d/{path}") }
  if not stdout.contains("nothing to load") { follow_plan(stdout, packs) }
  expect to_delete
    == Set.of(rows_aboard(withdrawn, wanted.files()).map(row => row[1])).keys().sorted()
  for path in to_delete { remove_file("d/{path}") }
  expect is_on_drive(wanted.files()) and not withdrawn.any(((_, parts)) => is_on_drive(parts))
  expect run_command("d u").exit_code == 0
  result
}

test "doing as the report says leaves the whole lineup, and nothing that's withdrawn"
    with scenarios {
  set_time_limit(120s)
  by_hand = each(false, true)
  with_empty_drive(() => {
    codes = List.filled_by(120, seed => check_withdrawal(seed, by_hand).exit_code)
    for code in [0, 1, 3, 4] { expect codes.count(found => found == code) >= 5 }
  })
}

test "so does working down it from top to bottom with --delete-first" with scenarios {
  set_time_limit(120s)
  by_hand = each(false, true)
  with_empty_drive(() => {
    results = List.filled_by(200, seed => check_withdrawal(seed, by_hand, delete_first: true))
    lists = results.map(result => {
      (result.stdout.contains("First delete"), result.stdout.contains("Then delete"))
    })

    for kind in [(true, false), (false, true), (true, true)] {
      expect lists.count(found => found == kind) >= 3
    }
  })
}

test "a path's invisible characters are written out, so that it isn't taken for another"
    with scenarios {
  odd = Map.of_pairs([(copy "a\tb/video", content("v")), (copy `a\u0009b/audio`, content("a"))])
  (old_film, summer) = ("film\u{200e}/video=old film_2/video=two", "été/video=summer")
  var wanted = lineup([("New", "film/video=new")], [("Old", old_film), ("Summer", summer)])
  wanted.titles["Odd"] = odd
  jan = Pack { ..pack("jan", 3000), adds: odd }
  with_updates(wanted, [jan], "VERSION=dec film/video=new {old_film} {summer}", () => {
    expect run_command("d u") == CommandResult {
      exit_code: 4,
      stdout: """
        Version label
          dec (this month's is jan)

        Packs surveyed: 1
          jan  not landed  0 of 2 in place

        Plan: 1 pack, 3,000 bytes
          1.  jan  3,000 bytes

        Then delete by hand: 3 paths
          film_2/video
          film\\u200e/video
          été/video

        Playable today: 3 titles
          New
          Old     (WITHDRAWN)
          Summer  (WITHDRAWN)

        Not playable: 1 title
          Odd  a\\u0009b/video   missing
          Odd  a\\\\u0009b/audio  missing

        Withdrawn, still aboard: 2 titles
          Old     film_2/video
          Old     film\\u200e/video
          Summer  été/video

        """,
    }
  })
}
