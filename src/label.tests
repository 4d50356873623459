import ./landing { Tally, Verdict }
import ./samples { lineup, pack }

const up_to_date = Standing { has_lineup: true }

// The remark on the label "full", given the verdicts on that pack, on one of its day, and on a
// later one.
fn remark_on_full(own: Verdict, twin: Verdict, later: Verdict, standing: Standing) -> Text {
  packs = [pack("full"), pack("twin"), pack("later", month: 2)]
  landings = [own, twin, later].map(verdict => Landing { verdict, tally: Tally {} })
  remark("full", Catalog(lineup([("Film", "video=1")]), packs), landings, standing)
}

test "a pack of the same day has no say in whether a label is right" {
  expect remark_on_full(:landed, each(Verdict.all), :absent, up_to_date) == "the survey agrees"
}

test "a pack's name is wrong unless it landed and no later pack left a trace" {
  wrong = "WRONG: the drive has the whole jan lineup"
  expect remark_on_full(each(:superseded, :partial, :absent), :absent, :absent, up_to_date) == wrong
  expect remark_on_full(:landed, :absent, each(:landed, :superseded, :partial), up_to_date) == wrong
}

test "the survey doesn't agree with a pack's name while the drive lacks some of the lineup" {
  expect remark_on_full(:landed, :absent, :absent, Standing { has_lineup: false })
    == "this month's is jan"
}

test "withdrawn parts aboard change no remark but the survey's agreement" {
  (own, later, has_lineup) = (each(Verdict.all), each(Verdict.all), each(true, false))
  clear = remark_on_full(own, :absent, later, Standing { has_lineup })
  expect remark_on_full(own, :absent, later, Standing { has_lineup, has_withdrawn: true })
    == clear.replace("the survey agrees", "WRONG: withdrawn titles are still aboard")
}
