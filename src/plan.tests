import ./samples { lineup, pack, survey_of }

// The names of the plan's packs.
pub fn plan_for(drive: Str, wanted: Str, packs: [Pack], gone: [Text] = []) -> Text {
  catalog = Catalog(lineup([("All", wanted)]), copy packs)
  steps = cheapest(catalog, survey_of(drive), gone) else return "no way"
  steps.map(step => step.name).join(" ")
}

test "takes the monthly packs or the full refresh, whichever is fewer bytes" {
  packs = [
    pack("nov", 50, adds: "a=1"),
    pack("dec", 40, requires: "a=1", adds: "b=1"),
    pack("jan", 30, requires: "b=1", adds: "c=1", removes: "a"),
    pack("full", 100, adds: "b=1 c=1", removes: "a"),
  ]
  expect plan_for("b=1 c=1", "b=1 c=1", packs) == ""
  expect plan_for("a=1", "b=1 c=1", packs) == "dec jan"
  expect plan_for("", "b=1 c=1", packs) == "full"
  expect plan_for("a=damaged", "b=1 c=1", packs) == "full"
}

test "a pack goes before the one that removes what it requires" {
  packs = [pack("a", adds: "x=1", removes: "key"), pack("b", requires: "key=1", adds: "y=1")]
  expect plan_for("key=1", "x=1 y=1", packs) == "b a"
}

test "packs that could go in any order go in order of release" {
  packs = [
    pack("z", 9, adds: "a=1"),
    pack("y", 5, adds: "b=1", month: 2),
    pack("x", 1, adds: "c=1", month: 3),
  ]
  expect plan_for("", "c=1 b=1 a=1", packs) == "z y x"
}

test "packs go in order of release even if swapping neighbors can't get them there" {
  packs = [
    pack("a", adds: "a=1 menu=1"),
    pack("b", requires: "menu=1", adds: "b=1 menu=2"),
    pack("c", adds: "c=1 menu=3"),
    pack("d", requires: "menu=3", adds: "d=1"),
  ]
  expect plan_for("", each("a=1 b=1 c=1 d=1", "d=1 c=1 b=1 a=1"), packs) == "a b c d"
}

test "a pack is applied twice if it has to be" {
  packs = [pack("base", adds: "a=1"), pack("patch", requires: "a=1", adds: "a=2 b=1")]
  expect plan_for("", "a=1 b=1", packs) == "base patch base"
}

test "of two plans with the same bytes, the one with fewer packs wins" {
  packs = [pack("a", 0, adds: "a=1"), pack("b", 5, adds: "b=1"), pack("both", 5, adds: "a=1 b=1")]
  expect plan_for("", "a=1 b=1", packs) == "both"
}

test "there's no plan if packs wait for each other or undo each other" {
  circle = [pack("a", requires: "b=1", adds: "a=1"), pack("b", requires: "a=1", adds: "b=1")]
  rivals = [pack("a", adds: "a=1", removes: "b"), pack("b", adds: "b=1", removes: "a")]
  expect plan_for("", "a=1 b=1", each(circle, rivals)) == "no way"
}

test "a pack may be there just for its removals, after those that need or bring the file" {
  packs = [
    pack("purge", removes: "old"),
    pack("base", adds: "old=1", month: 2),
    pack("patch", requires: "old=1", adds: "new=1", month: 3),
  ]
  expect plan_for("new=1 old=stump", "new=1", packs, gone: ["old"]) == "purge"
  expect plan_for("", "new=1", packs, gone: ["old"]) == "base patch purge"
  expect plan_for("", "new=1", packs[1..], gone: ["old"]) == "no way"
}

test "the check refuses a wrong order and an unfinished plan" {
  (a, b) = (pack(adds: "a=1"), pack(requires: "a=1", adds: "b=1"))
  wanted = lineup([("Film", "b=1")])
  expect works(survey_of(""), [a, b], wanted)
  expect not works(survey_of(""), [b, a], wanted) and not works(survey_of(""), [a], wanted)
  expect not works(survey_of(""), [a, b], wanted, gone: ["a"])
}
