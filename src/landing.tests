import ./samples { pack, survey_of, titles }

fn verdicts(packs: [Pack], listing: Str) -> Text {
  judge(packs, survey_of(listing)).map(landing => landing.verdict.name).join(" ")
}

// Each month brings a film and a new menu, and films stay for two months.
fn months() -> List<Pack> {
  [
    pack(adds: "a=1 menu=1", month: 1),
    pack(adds: "b=1 menu=2", month: 2),
    pack(adds: "c=1 menu=3", removes: "a", month: 3),
    pack(adds: "d=1 menu=4", removes: "b", month: 4),
  ]
}

test "a drive that's behind" {
  expect verdicts(months(), "") == "absent absent absent absent"
  expect verdicts(months(), "a=1 menu=1") == "landed absent absent absent"
  expect verdicts(months(), "a=1 b=1 menu=2") == "landed landed absent absent"
}

test "a pack whose files have all been replaced is superseded" {
  expect verdicts(months(), "c=1 d=1 menu=4") == "superseded superseded landed landed"
}

test "each change is counted once, as in place, gone or undone" {
  expect judge(months(), survey_of("b=1 c=1 menu=3")).map(landing => landing.tally) == [
    Tally { undone: 2 },
    Tally { in_place: 1, undone: 1 },
    Tally { in_place: 2, gone: 1 },
    Tally {},
  ]
}

test "a later pack that never came doesn't excuse a file that it would have removed" {
  packs = [pack(adds: "a=1 b=1"), pack(adds: "c=1", removes: "b", month: 2)]
  expect verdicts(packs, "a=1") == "partial absent"
  expect verdicts(packs, "a=1 c=1") == "landed landed"
}

test "a month that was skipped" {
  expect verdicts(months(), "c=1 menu=3") == "superseded absent landed absent"
}

test "half a pack: a file is missing, damaged or not yet removed" {
  expect verdicts(months(), "a=1 b=1 menu=1") == "landed partial absent absent"
  expect verdicts(months(), "a=1 b=cut menu=2") == "landed partial absent absent"
  expect verdicts(months(), "a=1 b=1 c=1 menu=3") == "landed landed partial absent"
}

test "a damaged file counts only against the last pack that wrote it" {
  expect verdicts(months(), "b=1 c=1 menu=cut") == "superseded landed partial absent"
}

test "a menu that two packs failed to replace counts against both" {
  expect verdicts(months(), "a=1 b=1 c=1 menu=1") == "landed partial partial absent"
}

test "an old menu counts against each pack that failed to replace it, even if no pack adds it" {
  packs = [pack(requires: "menu=1", adds: "b=1 menu=2"), pack(adds: "c=1 menu=3", month: 2)]
  expect verdicts(packs, "b=1 c=1 menu=1") == "partial partial"
}

test "an old edition that's known only as a part of a title isn't damage" {
  subtitles = Pack { ..pack(adds: "text=1"), titles: titles([("Film", "video=1 text=1")]) }
  packs = [
    subtitles,
    pack(adds: "a=1", removes: "video", month: 2),
    pack(adds: "b=1 video=2", month: 3),
  ]
  expect verdicts(packs, "text=1 a=1 b=1 video=1") == "landed partial partial"
  expect verdicts(packs, "text=1 a=1 b=1 video=cut") == "landed landed partial"
}

test "a newer menu, from a pack that the catalog skips, casts no doubt on an earlier pack" {
  packs = [pack(adds: "a=1 menu=1"), pack(requires: "menu=2", adds: "c=1 menu=3", month: 3)]
  expect verdicts(packs, "a=1 c=1 menu=2") == "landed partial"
}

test "a later pack that never came is no excuse for a missing file" {
  expect verdicts(months(), "menu=1") == "partial absent absent absent"
}

test "a pack of the same day is no excuse for a replaced file" {
  twins = [pack(adds: "a=1 menu=1"), pack(adds: "b=1 menu=2")]
  expect verdicts(twins, "a=1 b=1 menu=2") == "partial landed"
}

test "a full refresh gets no credit for what other packs brought" {
  packs = months() + [pack(adds: "c=1 d=1 menu=4", removes: "a b", month: 4)]
  expect verdicts(packs, "b=1 c=1 menu=3") == "superseded landed landed absent absent"
  expect verdicts(packs, "d=1 menu=4") == "absent superseded absent landed absent"
}

test "a pack that only removes" {
  packs = [pack(adds: "a=1 b=1 c=1"), pack(removes: "a b", month: 2)]
  expect verdicts(packs, "a=1 b=1 c=1") == "landed absent"
  expect verdicts(packs, "b=1 c=1") == "landed partial"
  expect verdicts(packs, "c=1") == "landed landed"
}

type Change = leave | add_old | add_new | remove
type Slot = Int where 0 <= it < 4
type Changes = [Change; 4]

fn pack_of(changes: Changes, month: Int) -> Pack {
  var adds = "", removes = ""
  for path, change in changes {
    match change {
      :leave => {}
      :add_old => adds.add("{path}=old ")
      :add_new => adds.add("{path}=new ")
      :remove => removes.add("{path} ")
    }
  }

  pack(adds: adds, removes: removes, month: month)
}

// Each month's pack is loaded or skipped, and then one file is cut short.
test "a pack that was loaded is never doubted, until a file is damaged" (
  history: [(Changes, Bool); 5],
  lost: Slot,
) {
  var packs = List<Pack>(), survey = survey_of("")
  for at, (changes, is_loaded) in history {
    packs.push(pack_of(changes, at + 1))
    if not is_loaded { continue }
    for path in packs[at].removes { survey.findings[path] = :missing }
    for path, content in packs[at].adds { survey.findings[path] = :hashed(content) }
  }

  for at, landing in judge(packs, survey) {
    if history[at].1 { expect landing.verdict is :landed | :superseded }
  }

  survey.findings["{lost}"] = :wrong_size(0)
  var is_blamed = false
  for at, landing in reverse judge(packs, survey) {
    change = history[at].0[lost]
    if change != :leave and not is_blamed { expect landing.verdict is :partial | :absent }
    if change is :add_old | :add_new and landing.verdict is :partial { is_blamed = true }
  }
}
