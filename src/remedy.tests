import ./samples { lineup, pack, survey_of }

// With --by-hand, the plan that wins a tie decides between exit codes 1 and 4.
test "a tie between two packs goes to the newer, whichever of them leaves a film aboard" {
  (older, newer, to_delete) = each(("", "old", List<Text>()), ("old", "", ["old"]))
  packs = [pack("dec", 5, "", "new=1", older), pack("jan", 5, "", "new=1", newer, month: 2)]
  catalog = Catalog(lineup([("New", "new=1")], [("Old", "old=1")]), packs)
  remedy = choose(catalog, survey_of("old=1"), by_hand: true) else panic("either pack will do")
  expect remedy.steps.map(step => step.name) == ["jan"] and remedy.to_delete == to_delete
}
