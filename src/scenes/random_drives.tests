// The proofs go from the survey to the decisions. These tests go from the files to the printed
// words, and judge those by the files alone.
import random
import server/scenarios { main_host, read_file, remove_file, run_command, write_file }
import ../main { with_empty_drive, with_updates, write_manifests }
import ../manifests { Files, Pack }
import ../samples { lineup, titles }
import ./drawing { draw_listing, draw_pack, draw_packs, editions, paths }
import ./technician { follow_plan, is_on_drive, rows_under }

// Runs the program on a random drive and catalog, and returns its exit code.
fn check_report(seed: Int) -> Int {
  var rng = random.new(seed), parts = List<Text>()
  for path in paths { parts.push("{path}={editions[rng.below(3)]}") }
  wanted = lineup([("One", parts[0][..]), ("Two", parts[..3].join(" ")[..])])
  var packs = draw_packs(edit rng, 5)
  packs[0].titles = titles([("Old", parts[3][..]), ("Two", "b=one")])

  write_manifests(wanted, packs)
  for part in parts {
    (path, some(right)) = part.cut('=') else panic("a part has an =")
    write_file("d/{path}", ["", "bad", "two", right, right, right][rng.below(6)])
    if rng.below(6) == 0 { remove_file("d/{path}") }
  }

  before = paths.map(path => read_file("d/{path}"))
  result = run_command("d u")
  expect paths.map(path => read_file("d/{path}")) == before

  var playable = wanted.titles.filter((_, files) => is_on_drive(files)).keys()
  expect (result.exit_code == 0) == (playable.size == 2)
  expect rows_under("Not playable", result.stdout)
    .map(row => row[0])
    .all(name => not playable.has(name))
  if is_on_drive(packs[0].titles["Old"]) { playable.push("Old") }
  expect rows_under("Playable", result.stdout).map(row => row[0]) == playable

  if result.exit_code == 1 {
    follow_plan(result.stdout, packs)
    expect wanted.titles.all((_, files) => is_on_drive(files))
    expect run_command("d u").exit_code == 0
  }

  result.exit_code
}

test "the printed titles are the playable ones, and the printed plan works" (seed: Int)
    with scenarios {
  with_empty_drive(() => { _ = check_report(seed) })
}

test "the printed titles and plan are right on drives that are up to date, behind and out of reach"
    with scenarios {
  set_time_limit(120s)
  with_empty_drive(() => {
    codes = List.filled_by(150, seed => check_report(seed))
    expect [0, 1, 3].all(code => codes.count(found => found == code) >= 10)
    expect not codes.has(2)
  })
}

// One path in ten has a letter changed to a capital.
fn draw_spelling(edit rng: random.Rng, path: Str) -> Text {
  if rng.below(10) > 0 { return path }
  letter = path[rng.below(path.size)..][..1]
  path.replace(letter, letter.upper_ascii())
}

fn respell_files(edit rng: random.Rng, files: Files) -> Files {
  var respelled: Files = Map()
  for path, listed in files { respelled[draw_spelling(edit rng, path)] = listed }
  respelled
}

test "following a plan leaves the whole lineup on a drive that ignores case" with scenarios {
  set_time_limit(120s)
  var rng = random.new(each(0..300)), packs = List<Pack>()
  for at in 0..3 {
    drawn = draw_pack(edit rng, "p{at}")
    packs.push(Pack {
      ..drawn,
      requires: respell_files(edit rng, drawn.requires),
      adds: respell_files(edit rng, drawn.adds),
      removes: Set.of(drawn.removes.keys().map(path => draw_spelling(edit rng, path))),
    })
  }

  wanted = lineup([("All", "a=one b=one film/c=one")])
  with_updates(wanted, packs, draw_listing(edit rng, ["one"], 70), () => {
    main_host().edit_disk(disk => { disk.ignores_case = true })
    result = run_command("d u")
    if result.exit_code == 1 { follow_plan(result.stdout, packs) }
    if result.exit_code <= 1 { expect is_on_drive(wanted.titles["All"]) }
    if result.exit_code == 2 { expect result.stderr.contains("ignores case") }
  })
}
