// Random drives with withdrawn titles, whose reports are judged by the files alone.
import random
import server/scenarios { CommandResult, read_file, remove_file, run_command, write_file }
import ../main { with_empty_drive, write_manifests }
import ../manifests { Files, Lineup, Pack }
import ../samples { content, lineup, titles }
import ./drawing { draw_listing, draw_packs, editions, paths }
import ./technician { follow_plan, is_on_drive, paths_under, rows_under }

// `withdrawn` has each edition of a withdrawn title, with that title's name.
data Updates { wanted: Lineup, packs: List<Pack>, withdrawn: List<(Text, Files)> }

// Writes a random drive and its manifests.
fn set_up(seed: Int) -> Updates {
  var rng = random.new(seed), packs = draw_packs(edit rng, 5)

  // Each edition has a part that the lineup lacks, so none is refused.
  listings =
    ["film/c=one", "a=two", "film/d=three"].map(own => draw_listing(edit rng, editions, 25) + own)
  wanted = lineup([("Film", "a=one b=one")], [("Old", listings[0][..]), ("Older", listings[1][..])])
  packs[0].titles = titles([("Old", listings[2][..])])
  withdrawn: List<(Text, Files)> = [
    ("Old", wanted.withdrawn["Old"]),
    ("Older", wanted.withdrawn["Older"]),
    ("Old", packs[0].titles["Old"]),
  ]

  // Half of the drives have nothing outside the lineup, so that each exit code comes up.
  is_tidy = rng.below(2) == 0
  for path in paths {
    write_file("d/{path}", ["", "two", "three", "one", "one", "one"][rng.below(6)])
    if rng.below(6) == 0 or (is_tidy and not wanted.files().has(path)) { remove_file("d/{path}") }
  }

  write_file("d/VERSION", "jan")
  write_manifests(wanted, packs)
  Updates { wanted, packs, withdrawn }
}

fn on_random_drives(count: Int, check: fn(Updates)) {
  with_empty_drive(() => {
    for seed in 0..count { check(set_up(seed)) }
  })
}

// The rows that "Withdrawn, still aboard" should have, going by the files.
fn rows_aboard(updates: Updates) -> List<List<Text>> {
  wanted = updates.wanted.files()
  var rows = List<List<Text>>()
  for (title, parts) in updates.withdrawn {
    for path, part in parts {
      text = read_file("d/{path}") else continue
      if not wanted.has(path) or (content(text) == part and content(text) != wanted[path]) {
        rows.push_unique([title, path])
      }
    }
  }

  rows.sorted()
}

test "the withdrawn parts that are aboard, and the titles that still play, are the printed ones"
    with scenarios {
  set_time_limit(120s)
  command = each("d u", "--by-hand d u")
  on_random_drives(200, updates => {
    printed = run_command(command).stdout
    expect rows_under("Withdrawn", printed) == rows_aboard(updates)
    for title in ["Old", "Older"] {
      expect rows_under("Playable", printed).has([title, "(WITHDRAWN)"])
        == updates.withdrawn.any(((name, parts)) => name == title and is_on_drive(parts))
    }
  })
}

test "exit code 0 and a right label take the whole lineup, with nothing aboard" with scenarios {
  set_time_limit(120s)
  command = each("d u", "--by-hand d u")
  on_random_drives(200, updates => {
    result = run_command(command)
    is_right = is_on_drive(updates.wanted.files()) and rows_aboard(updates).is_empty()
    expect (result.exit_code == 0) == is_right
    expect result.stdout.contains("the survey agrees") == is_right
  })
}

test "the list of withdrawn titles changes no verdict, and no plan that's for the lineup alone"
    with scenarios {
  set_time_limit(120s)
  on_random_drives(200, updates => {
    (plain, by_hand) = (run_command("d u"), run_command("--by-hand d u"))
    write_manifests(Lineup { ..updates.wanted, withdrawn: Map() }, updates.packs)
    unlisted = run_command("d u")
    expect run_command("--by-hand d u") == unlisted

    for listed in [plain, by_hand] {
      expect (listed.exit_code == 3) == (unlisted.exit_code == 3)
      expect rows_under("Packs", listed.stdout) == rows_under("Packs", unlisted.stdout)
    }

    plan = rows_under("Plan", unlisted.stdout)
    expect rows_under("Plan", by_hand.stdout) == plan
    if plain.exit_code != 1 { expect rows_under("Plan", plain.stdout) == plan }
  })
}

fn other_sections(printed: Str) -> List<Text> {
  printed.split_text("\n\n").map(text => copy text).filter(text => not text.contains("by hand"))
}

test "--delete-first moves paths ahead of the plan, and changes nothing else" with scenarios {
  set_time_limit(120s)
  command = each("d u", "--by-hand d u")
  on_random_drives(200, _ => {
    (early, plain) = (run_command("--delete-first {command}"), run_command(command))
    first = paths_under("First delete", early.stdout)
    if first.is_empty() {
      expect early == plain
      return
    }

    expect early.exit_code == plain.exit_code
    expect other_sections(early.stdout) == other_sections(plain.stdout)
    expect early.stdout.split_text("\n\n").list()[2].starts_with("First delete")
    expect first.is_sorted()
    expect (first + paths_under("Then delete", early.stdout)).sorted()
      == paths_under("Then delete", plain.stdout)
  })
}

// Works down the report from top to bottom, and checks that this puts the drive right.
fn check_working_down(result: CommandResult, updates: Updates) {
  CommandResult { exit_code, stdout, .. } = result
  (first, last) = (paths_under("First delete", stdout), paths_under("Then delete", stdout))
  expect (exit_code == 4) == not (first + last).is_empty()
  if exit_code == 3 { return }

  for path in first { remove_file("d/{path}") }
  if not stdout.contains("nothing to load") { follow_plan(stdout, updates.packs) }
  expect last == Set.of(rows_aboard(updates).map(row => row[1])).keys().sorted()
  for path in last { remove_file("d/{path}") }
  expect is_on_drive(updates.wanted.files())
  expect not updates.withdrawn.any(((_, parts)) => is_on_drive(parts))
  expect run_command("d u").exit_code == 0
}

test "doing as the report says leaves the whole lineup, and nothing that's withdrawn"
    with scenarios {
  set_time_limit(120s)
  command = each("d u", "--by-hand d u")
  var codes = List<Int>()
  on_random_drives(120, updates => {
    result = run_command(command)
    expect paths_under("First delete", result.stdout).is_empty()
    check_working_down(result, updates)
    codes.push(result.exit_code)
  })

  for code in [0, 1, 3, 4] { expect codes.count(found => found == code) >= 5 }
}

test "working down a --delete-first report leaves the whole lineup, and nothing that's withdrawn"
    with scenarios {
  set_time_limit(120s)
  command = each("--delete-first d u", "--delete-first --by-hand d u")
  var lists = List<(Bool, Bool)>()
  on_random_drives(200, updates => {
    result = run_command(command)
    check_working_down(result, updates)
    lists.push((result.stdout.contains("First delete"), result.stdout.contains("Then delete")))
  })

  for kind in [(true, false), (false, true), (true, true)] {
    expect lists.count(found => found == kind) >= 3
  }
}
