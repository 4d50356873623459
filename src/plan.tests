import ./samples { films, intact, lineup, pack, survey_of }

fn plan_for(drive: Str, wanted: Str, packs: [Pack], gone: [Text] = []) -> Text {
  catalog = Catalog(lineup([("All", wanted)]), copy packs)
  steps = cheapest(catalog, survey_of(drive), gone) else return "no way"
  steps.map(step => step.name).join(" ")
}

test "takes the monthly packs or the full refresh, whichever is fewer bytes" {
  packs = [
    pack("nov", 50, adds: "a=1"),
    pack("dec", 40, requires: "a=1", adds: "b=1"),
    pack("jan", 30, requires: "b=1", adds: "c=1", removes: "a"),
    pack("full", 100, adds: "b=1 c=1", removes: "a"),
  ]
  expect plan_for("b=1 c=1", "b=1 c=1", packs) == ""
  expect plan_for("a=1", "b=1 c=1", packs) == "dec jan"
  expect plan_for("", "b=1 c=1", packs) == "full"
  expect plan_for("a=damaged", "b=1 c=1", packs) == "full"
}

test "a pack goes before the one that removes what it requires" {
  packs = [pack("a", adds: "x=1", removes: "key"), pack("b", requires: "key=1", adds: "y=1")]
  expect plan_for("key=1", "x=1 y=1", packs) == "b a"
}

test "packs that could go in any order go in order of release" {
  packs = [
    pack("z", 9, adds: "a=1"),
    pack("y", 5, adds: "b=1", month: 2),
    pack("x", 1, adds: "c=1", month: 3),
  ]
  expect plan_for("", "c=1 b=1 a=1", packs) == "z y x"
}

test "packs go in order of release even if swapping neighbors can't get them there" {
  packs = [
    pack("a", adds: "a=1 menu=1"),
    pack("b", requires: "menu=1", adds: "b=1 menu=2"),
    pack("c", adds: "c=1 menu=3"),
    pack("d", requires: "menu=3", adds: "d=1"),
  ]
  expect plan_for("", each("a=1 b=1 c=1 d=1", "d=1 c=1 b=1 a=1"), packs) == "a b c d"
}

test "a pack is applied twice if it has to be" {
  packs = [pack("base", adds: "a=1"), pack("patch", requires: "a=1", adds: "a=2 b=1")]
  expect plan_for("", "a=1 b=1", packs) == "base patch base"
}

test "of two plans with the same bytes, the one with fewer packs wins" {
  packs = [pack("a", 0, adds: "a=1"), pack("b", 5, adds: "b=1"), pack("both", 5, adds: "a=1 b=1")]
  expect plan_for("", "a=1 b=1", packs) == "both"
}

test "there's no plan if packs wait for each other or undo each other" {
  circle = [pack("a", requires: "b=1", adds: "a=1"), pack("b", requires: "a=1", adds: "b=1")]
  rivals = [pack("a", adds: "a=1", removes: "b"), pack("b", adds: "b=1", removes: "a")]
  expect plan_for("", "a=1 b=1", each(circle, rivals)) == "no way"
}

test "a pack may be there just for its removals, after those that need or bring the file" {
  packs = [
    pack("purge", removes: "old"),
    pack("base", adds: "old=1", month: 2),
    pack("patch", requires: "old=1", adds: "new=1", month: 3),
  ]
  expect plan_for("new=1 old=stump", "new=1", packs, gone: ["old"]) == "purge"
  expect plan_for("", "new=1", packs, gone: ["old"]) == "base patch purge"
  expect plan_for("", "new=1", packs[1..], gone: ["old"]) == "no way"
}

test "sixty independent packs aren't tried in every order" {
  var packs = List.filled_by(60, n => pack("{n}", 100 + n, adds: "film{n}=1 menu={n}"))
  films = List.filled_by(60, n => "film{n}=1").join(" ")
  steps = plan_for("", "{films} menu=7", packs)
  expect steps.words().count() == 60 and steps.ends_with(" 7")

  packs.append([pack("a", adds: "a=1", removes: "b"), pack("b", adds: "b=1", removes: "a")])
  expect plan_for("", "{films} a=1 b=1", packs) == "no way"
}

test "a year of packs for each of ten channels, with a refresh for each, is planned quickly" {
  var packs = List<Pack>(), wanted = ""
  for channel in 0..10 {
    var year = ""
    for month in 1..=12 {
      (name, before) = ("{channel}-{month}", if month > 1 { "{channel}-{month - 1}=1" } else { "" })
      packs.push(pack(name, 100, before, "{name}=1 menu{channel}={month}", month: month))
      year.add("{name}=1 ")
    }

    year.add("menu{channel}=12 ")
    packs.push(pack("all{channel}", 1160 + 10 * channel, adds: year, month: 12))
    wanted.add(year)
  }

  steps = plan_for("", wanted, packs)
  expect steps.ends_with(" all0 all1 all2 all3 all4") and steps.words().count() == 5 * 12 + 5
}

test "the check refuses a wrong order and an unfinished plan" {
  (a, b) = (pack(adds: "a=1"), pack(requires: "a=1", adds: "b=1"))
  wanted = lineup([("Film", "b=1")])
  expect works(survey_of(""), [a, b], wanted)
  expect not works(survey_of(""), [b, a], wanted) and not works(survey_of(""), [a], wanted)
  expect not works(survey_of(""), [a, b], wanted, gone: ["a"])
}

// A channel's monthly packs, up to the year's end. Each requires last month's film, brings a film
// and a menu, and removes the film that has had its months.
fn monthly_packs(channel: Int, months_shown: Int) -> List<Pack> {
  List.filled_by(12, before => {
    month = before + 1
    requires = if month > 1 { "{channel}-{before}=1" } else { "" }
    removes = if month > months_shown { "{channel}-{month - months_shown}" } else { "" }
    adds = "{channel}-{month}=1 menu{channel}={month}"
    pack("{channel}-{month}", 100 + month, requires, adds, removes, month)
  })
}

// What those packs leave on a drive by this month.
fn showing(channel: Int, months_shown: Int, month: Int) -> Text {
  var listing = "menu{channel}={month} "
  for film in max(month - months_shown + 1, 1)..=month { listing.add("{channel}-{film}=1 ") }
  listing
}

test "a film that the lineup keeps and December's pack removes is soon seen to be out of reach" {
  var packs = List<Pack>(), drive = "", wanted = ""
  for channel in 0..5 {
    packs.append(monthly_packs(channel, 6))
    drive.add(showing(channel, 6, 9))
    wanted.add(showing(channel, 6, 12))
  }

  expect plan_for(drive, wanted, packs).words().count() == 5 * 3
  expect plan_for(drive, "{wanted} 4-6=1", packs) == "no way"
}

type Channels = Int where 1 <= it <= 8
type EarlyMonth = Int where 1 <= it <= 11

// `kept` is a film of the catalog that December's pack removes. `classic` is one that no pack adds,
// and that a pack which the drive still needs removes.
type Clash = kept | classic | classic_with_refresh

// The time limit is part of the test: trying every state of these drives would take far longer.
test "a pack that removes a wanted film doesn't make monthly chains slow" (
  channels: Channels,
  months_shown: EarlyMonth,
  loaded: EarlyMonth,
  later: EarlyMonth,
  clash: Clash,
) {
  var packs = List<Pack>(), drive = "classic=1 ", wanted = ""
  for channel in 0..channels {
    packs.append(monthly_packs(channel, months_shown))
    drive.add(showing(channel, months_shown, loaded))
    wanted.add(showing(channel, months_shown, 12))
  }

  last = channels - 1
  if clash is :kept {
    wanted.add("{last}-{12 - months_shown}=1")
  } else {
    wanted.add("classic=1")
    packs[12 * last + max(loaded, later)].removes.add("classic")
  }

  if clash is :classic_with_refresh {
    packs.push(pack("refresh", 5000, adds: showing(last, months_shown, 12), month: 12))
    steps = plan_for(drive, wanted, packs)
    expect steps.ends_with("refresh") and steps.words().count() == last * (12 - loaded) + 1
  } else {
    expect plan_for(drive, wanted, packs) == "no way"
  }
}

type MonthOfYear = Int where 1 <= it <= 12
type Channel = Int where 0 <= it <= 3

// The films of each channel up to this month, and the month's menu.
fn library(channels: Int, month: Int) -> Text {
  var listing = "menu={month} "
  for channel in 0..channels {
    for film in 1..=month { listing.add("{channel}-{film}=1 ") }
  }

  listing
}

// The time limit is part of these tests too.
test "missed months whose packs share a menu aren't tried in every order" (
  last_channel: Channel,
  missed: MonthOfYear,
  leader: Channel,
  is_chained: Bool,
  extra_bytes: List<u8>,
) {
  var packs = List<Pack>()
  for month in 1..=12 {
    for channel in 0..=last_channel {
      var requires = if channel == leader { "menu={month - 1} " } else { "" }
      if is_chained and month > 1 { requires.add("{channel}-{month - 1}=1") }
      (name, bytes) = ("{channel}-{month}", 1000 + Int(extra_bytes.get(packs.size) else 0))
      packs.push(pack(name, bytes, requires, "{name}=1 menu={month}", month: month))
    }
  }

  channels = last_channel + 1
  steps = plan_for(library(channels, 12 - missed), library(channels, 12), packs)
  names = packs.last_items(channels * missed).map(each_pack => each_pack.name)
  expect steps.split(' ').map(name => copy name).sorted() == names.sorted()
  if leader == 0 { expect steps == names.join(" ") }
}

type MonthOfThreeYears = Int where 1 <= it <= 36

test "a film is soon seen to be out of reach if the way back to this month's menu removes it" (
  kept: MonthOfThreeYears,
  months_shown: EarlyMonth,
  requires_film: Bool,
) {
  packs = List.filled_by(36, before => {
    month = before + 1
    film = if requires_film { "film{before}=1" } else { "" }
    requires = if month > 1 { "{film} menu={before}" } else { "" }
    removes = films(month - months_shown, month - months_shown).join(" ")
    pack(month.zero_pad(2), 100, requires, "film{month}=1 menu={month}", removes)
  })

  drive = intact(films(37 - months_shown, 36)) + "menu=36"
  expect plan_for(drive, "{drive} film{kept}=1", packs)
    == if kept > 36 - months_shown { "" } else { "no way" }
}
