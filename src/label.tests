import ./landing { Tally, Verdict }
import ./samples { lineup, pack }

// The remark on the label "full", given the verdicts on that pack, on one of its day, and on a
// later one.
fn remark_on_full(own: Verdict, twin: Verdict, later: Verdict, is_up_to_date: Bool) -> Text {
  packs = [pack("full"), pack("twin"), pack("later", month: 2)]
  landings = [own, twin, later].map(verdict => Landing { verdict, tally: Tally {} })
  remark("full", Catalog(lineup([("Film", "video=1")]), packs), landings, is_up_to_date)
}

test "a pack of the same day has no say in whether a label is right" {
  expect remark_on_full(:landed, each(Verdict.all), :absent, true) == "the survey agrees"
}

test "a pack's name is wrong unless it landed and no later pack left a trace" {
  wrong = "WRONG: the drive has the whole jan lineup"
  expect remark_on_full(each(:superseded, :partial, :absent), :absent, :absent, true) == wrong
  expect remark_on_full(:landed, :absent, each(:landed, :superseded, :partial), true) == wrong
}

test "the survey doesn't agree with a pack's name while the drive lacks some of the lineup" {
  expect remark_on_full(:landed, :absent, :absent, false) == "this month's is jan"
}
