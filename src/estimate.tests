import ./manifests { Pack }
import ./samples { files, pack, survey_of }

fn estimate_for(wanted: Str, packs: [Pack]) -> i128? {
  puzzle = Puzzle(files(wanted), [], packs, survey_of(""))
  least_bytes(puzzle, puzzle.start)
}

test "counts a whole chain, and a shared pack just once" {
  packs = [
    pack("base", 100, adds: "base=1"),
    pack("a", 20, requires: "base=1", adds: "a=1"),
    pack("b", 3, requires: "base=1", adds: "b=1"),
  ]
  expect estimate_for("a=1 b=1", packs) == 123
  expect estimate_for("a=1 b=1", packs + [pack("full", 110, adds: "a=1 b=1")]) == 110
  expect estimate_for("a=1 b=1", packs[1..]) is none
}

test "sees when the packs would lose a wanted file for good" {
  rivals = [pack("a", 1, adds: "a=1", removes: "b"), pack("b", 1, adds: "b=1", removes: "a")]
  expect estimate_for("a=1 b=1", rivals) is none
  expect estimate_for("a=1 b=1", rivals + [pack("dear", 50, adds: "b=1")]) == 2
  expect estimate_for("a=1 b=1", rivals + [pack("locked", requires: "key=1", adds: "b=1")]) is none
}
