import ./manifests { Pack }
import ./samples { files, pack, survey_of }

// The positions in the goal of the facts that each pack spoils, with the wanted files first.
fn goals_spoiled(drive: Str, wanted: Str, gone: [Text], packs: [Pack]) -> List<List<Int>> {
  puzzle = spell_out(Puzzle(files(wanted), gone, packs, survey_of(drive)))
  puzzle.moves.map(move => move.spoils.filter_map(fact => puzzle.goal.find(fact)).sorted())
}

test "a pack that requires a withdrawn film leaves it aboard" {
  packs = [pack("jan", requires: "old=1", adds: "new=1"), pack("purge", removes: "old")]
  expect goals_spoiled("old=1", "new=1", ["old"], packs) == [[1], []]
}

test "a pack finds a film gone if the way to the menu that it requires removes the film" {
  packs = [
    pack("1", adds: "film=1 menu=1"),
    pack("2", requires: "menu=1", adds: "menu=2", removes: "film"),
    pack("3", requires: "menu=2", adds: "menu=3"),
  ]

  expect goals_spoiled("", "film=1 menu=3", [], packs) == [[1], [0, 1], [0]]
  expect goals_spoiled("film=1 menu=2", "film=1 menu=3", [], packs) == [[1], [0, 1], []]
  expect goals_spoiled("", "film=1 menu=3", [], packs + [pack("4", adds: "film=1")])
    == [[1], [0, 1], [], []]
}

test "a pack whose required files are never there together gives nothing" {
  packs = [
    pack("a", adds: "a=1", removes: "b"),
    pack("b", adds: "b=1", removes: "a"),
    pack("both", requires: "a=1 b=1", adds: "film=1"),
  ]

  puzzle = spell_out(Puzzle(files("film=1"), [], packs, survey_of("")))
  expect puzzle.moves.map(move => move.gives.size) == [1, 1, 0]
}
