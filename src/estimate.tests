import ./manifests { Pack }
import ./catalog { Catalog }
import ./plan
import ./samples { files, films, intact, lineup, pack, survey_of }

fn estimate_for(wanted: Str, packs: [Pack]) -> i128? {
  puzzle = Puzzle(files(wanted), [], packs, survey_of(""))
  var cuts = List<Cut>()
  least_cost(puzzle, puzzle.start, edit cuts).map(cost => cost.0)
}

test "counts a whole chain, and a shared pack just once" {
  packs = [
    pack("base", 100, adds: "base=1"),
    pack("a", 20, requires: "base=1", adds: "a=1"),
    pack("b", 3, requires: "base=1", adds: "b=1"),
  ]
  expect estimate_for("a=1 b=1", packs) == 123
  expect estimate_for("a=1 b=1", packs + [pack("full", 110, adds: "a=1 b=1")]) == 110
  expect estimate_for("a=1 b=1", packs[1..]) is none
}

test "the cuts that a move doesn't cross are kept, and any that it calls for are added" {
  packs = [pack("a", 1, adds: "a=1", removes: "c"), pack("b", 20, adds: "b=1")]
  puzzle = Puzzle(files("a=1 b=1 c=1"), [], packs + [pack("c", 300, adds: "c=1")], survey_of("c=1"))
  var cuts: List<Cut> = [[1]]
  expect least_cost(puzzle, puzzle.start, edit cuts) == (321, 3)
  expect cuts[0] == [1] and cuts.sorted() == [[0], [1], [2]]
  expect cuts_after(proof_only(puzzle), proof_only(puzzle.start), cuts, 0).sorted() == [[1], [2]]
}

test "sees when the packs would lose a wanted file for good" {
  rivals = [pack("a", 1, adds: "a=1", removes: "b"), pack("b", 1, adds: "b=1", removes: "a")]
  expect estimate_for("a=1 b=1", rivals) is none
  expect estimate_for("a=1 b=1", rivals + [pack("dear", 50, adds: "b=1")]) == 51
  expect estimate_for("a=1 b=1", rivals + [pack("locked", requires: "key=1", adds: "b=1")]) is none
}

fn estimate_to_clear(packs: [Pack]) -> Cost? {
  puzzle = Puzzle(files("new=1"), ["old", "older", "ad"], packs, survey_of("new=1 older=1"))
  var cuts = List<Cut>()
  least_cost(puzzle, puzzle.start, edit cuts)
}

test "counts the packs that clean up after others, and those that they require" {
  packs = [
    pack("nov", 1, adds: "old=1", removes: "older"),
    pack("dec", 20, requires: "key=1", removes: "old"),
    pack("key", 300, adds: "key=1 ad=1"),
    pack("jan", 4000, removes: "ad"),
  ]

  expect estimate_to_clear(packs) == (4321, 4)
  expect estimate_to_clear(packs + [pack("full", 4321, removes: "older")]) == (4321, 1)
  expect estimate_to_clear(packs[..3]) is none
}

type Month = Int where 1 <= it <= 24
type MonthsShown = Int where 1 <= it <= 12

fn listing(paths: [Text], menu: Int) -> Text { intact(paths) + "menu={menu}" }

// Each month brings a film and a menu, and removes the film that has had its months. A refresh
// brings all that's showing, removes all that has retired, and is dearer than all the months.
fn two_years(months_shown: Int, is_chained: Bool) -> List<Pack> {
  var packs = List<Pack>()
  for month in 1..=24 {
    retired = films(1, month - months_shown)
    requires = if is_chained and month > 1 { "film{month - 1}=1" } else { "" }
    adds = listing(films(month, month), month)
    packs.push(pack("{month.zero_pad(2)}", 100, requires, adds, retired.last_items(1).join(" ")))
    if month % 3 == 0 {
      showing = listing(films(month - months_shown + 1, month), month)
      packs.push(pack("{month.zero_pad(2)}-full", 2500, adds: showing, removes: retired.join(" ")))
    }
  }

  packs
}

// Returns the months in the plan, for a drive that still has each film from `oldest` to `loaded`.
fn months_to_load(months_shown: Int, is_chained: Bool, oldest: Int, loaded: Int) -> List<Int?> {
  wanted = lineup([("All", listing(films(25 - months_shown, 24), 24)[..])])
  catalog = Catalog(wanted, two_years(months_shown, is_chained))
  survey = survey_of(listing(films(oldest, loaded), loaded))
  steps = plan.cheapest(catalog, survey, films(1, 24 - months_shown)) else panic("there's a way")
  steps.map(step => step.name.to_int()).sorted_by(month => month else 0)
}

// The time limit is part of these tests: without the estimate they would take far longer.
test "a chain of months is loaded again from the first whose removal never ran" (
  months_shown: MonthsShown,
  one: Month,
  other: Month,
) {
  (oldest, loaded) = (min(min(one, other), 25 - months_shown), max(one, other))
  first = min(oldest + months_shown, loaded + 1)
  expect months_to_load(months_shown, true, oldest, loaded)
    == List.filled_by(25 - first, at => some(first + at))
}

test "months that can go in many orders aren't tried in each" {
  months_shown = each(2, 4, 8, 12)
  expect months_to_load(months_shown, false, 1, 24)
    == List.filled_by(24 - months_shown, at => some(months_shown + 1 + at))
}
