import ./samples { files, pack, survey_of }

test "moves aren't enough until they include what their own needs and leavings call for" {
  packs = [
    pack("base", adds: "base=1 ad=1"),
    pack("swap", requires: "base=1", adds: "newer=1", removes: "old"),
    pack("drop-ad", removes: "ad"),
    pack("drop-newer", removes: "newer"),
  ]

  puzzle = Puzzle(files(""), ["old", "newer", "ad"], packs, survey_of("old=1"))
  expect sift(puzzle, puzzle.start, [true; 4]).unmet.is_empty()

  // Whichever move is left out, `swap` is blocked by a fact that leads back to it.
  (base, swap, drop_ad, drop_newer) = (0, 1, 2, 3)
  (left_out, blamed) = each((base, base), (drop_ad, base), (drop_newer, drop_newer))
  is_allowed = List.filled_by(4, at => at != left_out)
  sifted = sift(puzzle, puzzle.start, is_allowed)
  expect sifted.unmet.map(fact => puzzle.users[fact].givers) == [[swap]]
  expect sifted.blockers[swap] is some(fact) and puzzle.users[fact].givers == [blamed]
}
