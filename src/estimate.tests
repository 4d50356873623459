import ./manifests { Pack }
import ./samples { files, pack, survey_of }

fn estimate_for(wanted: Str, packs: [Pack]) -> i128? {
  puzzle = Puzzle(files(wanted), [], packs, survey_of(""))
  var cuts = List<Cut>()
  least_cost(puzzle, puzzle.start, edit cuts).map(cost => cost.bytes)
}

test "counts a whole chain, and a shared pack just once" {
  packs = [
    pack("base", 100, adds: "base=1"),
    pack("a", 20, requires: "base=1", adds: "a=1"),
    pack("b", 3, requires: "base=1", adds: "b=1"),
  ]
  expect estimate_for("a=1 b=1", packs) == 123
  expect estimate_for("a=1 b=1", packs + [pack("full", 110, adds: "a=1 b=1")]) == 110
  expect estimate_for("a=1 b=1", packs[1..]) is none
}

test "the cuts that a move doesn't cross are kept, and any that it calls for are added" {
  packs = [pack("a", 1, adds: "a=1", removes: "c"), pack("b", 20, adds: "b=1")]
  puzzle = Puzzle(files("a=1 b=1 c=1"), [], packs + [pack("c", 300, adds: "c=1")], survey_of("c=1"))
  var cuts: List<Cut> = [[1]]
  expect least_cost(puzzle, puzzle.start, edit cuts) == Cost { bytes: 321, count: 3 }
  expect cuts[0] == [1] and cuts.sorted() == [[0], [1], [2]]
  expect cuts_after(proof_only(puzzle), proof_only(puzzle.start), cuts, 0).sorted() == [[1], [2]]
}

test "sees when the packs would lose a wanted file for good" {
  rivals = [pack("a", 1, adds: "a=1", removes: "b"), pack("b", 1, adds: "b=1", removes: "a")]
  expect estimate_for("a=1 b=1", rivals) is none
  expect estimate_for("a=1 b=1", rivals + [pack("dear", 50, adds: "b=1")]) == 51
  expect estimate_for("a=1 b=1", rivals + [pack("locked", requires: "key=1", adds: "b=1")]) is none
}

fn estimate_to_clear(packs: [Pack]) -> Cost? {
  puzzle = Puzzle(files("new=1"), ["old", "older", "ad"], packs, survey_of("new=1 older=1"))
  var cuts = List<Cut>()
  least_cost(puzzle, puzzle.start, edit cuts)
}

test "counts the packs that clean up after others, and those that they require" {
  packs = [
    pack("nov", 1, adds: "old=1", removes: "older"),
    pack("dec", 20, requires: "key=1", removes: "old"),
    pack("key", 300, adds: "key=1 ad=1"),
    pack("jan", 4000, removes: "ad"),
  ]

  expect estimate_to_clear(packs) == Cost { bytes: 4321, count: 4 }
  expect estimate_to_clear(packs + [pack("full", 4321, removes: "older")])
    == Cost { bytes: 4321, count: 1 }
  expect estimate_to_clear(packs[..3]) is none
}
