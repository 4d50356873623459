import ./samples { files, pack, survey_of }

test "moves aren't enough until they include what their own needs and leavings call for" {
  packs = [
    pack("base", adds: "base=1 ad=1"),
    pack("swap", requires: "base=1", adds: "newer=1", removes: "old"),
    pack("drop-ad", removes: "ad"),
    pack("drop-newer", removes: "newer"),
  ]

  puzzle = Puzzle(files(""), ["old", "newer", "ad"], packs, survey_of("old=1"))
  expect usable_moves(puzzle, puzzle.start, [true; 4]) == [true, true, true, true]

  left_out = each(0..4)
  expect usable_moves(puzzle, puzzle.start, List.filled_by(4, at => at != left_out)) is none
}
