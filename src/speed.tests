// The planner's tests of speed. The time limit is part of each: trying every state of these drives
// would take far longer.
import ./catalog { Catalog }
import ./chains { Chain, channel, intact }
import ./manifests { Pack }
import ./plan { plan_for }
import ./remedy { choose }
import ./samples { files, lineup, pack, survey_of }

type EarlyMonth = Int where 1 <= it <= 11
type MonthOfYear = Int where 1 <= it <= 12
type MonthOfTwoYears = Int where 1 <= it <= 24
type MonthOfThreeYears = Int where 1 <= it <= 36

test "sixty independent packs aren't tried in every order" {
  var packs = List.filled_by(60, n => pack("{n}", 100 + n, adds: "film{n}=1 menu={n}"))
  films = List.filled_by(60, n => "film{n}=1").join(" ")
  steps = plan_for("", "{films} menu=7", packs)
  expect steps.words().count() == 60 and steps.ends_with(" 7")

  packs.append([pack("a", adds: "a=1", removes: "b"), pack("b", adds: "b=1", removes: "a")])
  expect plan_for("", "{films} a=1 b=1", packs) == "no way"
}

test "a year of packs for each of ten channels, with a refresh for each, is planned quickly" {
  var packs = List<Pack>(), wanted = ""
  for number in 0..10 {
    chain = channel(number, months_shown: 12)
    packs.append(chain.packs(12))
    packs.push(pack("all{number}", 1160 + 10 * number, adds: chain.showing(12), month: 12))
    wanted.add(chain.showing(12))
  }

  steps = plan_for("", wanted, packs)
  expect steps.ends_with(" all0 all1 all2 all3 all4") and steps.words().count() == 5 * 12 + 5
}

// A year of each chain's packs, which grow a little from month to month.
fn year_of(chains: [Chain]) -> List<Pack> {
  chains.flat_map(chain => List.filled_by(12, at => chain.monthly_pack(at + 1, 101 + at)))
}

fn all_showing(chains: [Chain], month: Int) -> Text {
  chains.map(chain => chain.menu(month) + chain.films_showing(month)).join("")
}

test "a film that the lineup keeps and December's pack removes is soon seen to be out of reach" {
  chains = List.filled_by(5, number => channel(number, months_shown: 6))
  (packs, drive, wanted) = (year_of(chains), all_showing(chains, 9), all_showing(chains, 12))
  expect plan_for(drive, wanted, packs).words().count() == 5 * 3
  expect plan_for(drive, wanted + chains[4].film(6), packs) == "no way"
}

type Channels = Int where 1 <= it <= 8

// `kept` is a film of the catalog that December's pack removes. `classic` is one that no pack adds,
// and that a pack which the drive still needs removes.
type Clash = kept | classic | classic_with_refresh

test "a pack that removes a wanted film doesn't make monthly chains slow" (
  channels: Channels,
  months_shown: EarlyMonth,
  loaded: EarlyMonth,
  later: EarlyMonth,
  clash: Clash,
) {
  chains = List.filled_by(channels, number => channel(number, months_shown))
  drive = "classic=1 " + all_showing(chains, loaded)
  var packs = year_of(chains), wanted = all_showing(chains, 12)

  last = channels - 1
  if clash is :kept {
    wanted.add(chains[last].film(12 - months_shown))
  } else {
    wanted.add("classic=1")
    packs[12 * last + max(loaded, later)].removes.add("classic")
  }

  if clash is :classic_with_refresh {
    packs.push(pack("refresh", 5000, adds: all_showing(chains[last..], 12), month: 12))
    steps = plan_for(drive, wanted, packs)
    expect steps.ends_with("refresh") and steps.words().count() == last * (12 - loaded) + 1
  } else {
    expect plan_for(drive, wanted, packs) == "no way"
  }
}

type Channel = Int where 0 <= it <= 3

// What chains that share a menu leave on a drive by this month.
fn library(chains: [Chain], month: Int) -> Text {
  "menu={month} " + chains.map(chain => chain.films_showing(month)).join("")
}

test "missed months whose packs share a menu aren't tried in every order" (
  last_channel: Channel,
  missed: MonthOfYear,
  leader: Channel,
  is_chained: Bool,
  extra_bytes: List<u8>,
) {
  chains = List.filled_by(last_channel + 1, number => Chain {
    prefix: "{number}-",
    months_shown: 12,
    requires_film: is_chained,
  })

  var packs = List<Pack>()
  for month in 1..=12 {
    for number, chain in chains {
      var next = chain.monthly_pack(month, 1000 + Int(extra_bytes.get(packs.size) else 0))

      // The leader requires a menu even in the first month.
      if number == leader {
        last_film = if is_chained { chain.film(month - 1) } else { "" }
        next.requires = files(chain.menu(month - 1) + last_film)
      }

      packs.push(next)
    }
  }

  steps = plan_for(library(chains, 12 - missed), library(chains, 12), packs)
  names = packs.last_items(chains.size * missed).map(each_pack => each_pack.name)
  expect steps.split(' ').map(name => copy name).sorted() == names.sorted()
  if leader == 0 { expect steps == names.join(" ") }
}

test "a film is soon seen to be out of reach if the way back to this month's menu removes it" (
  kept: MonthOfThreeYears,
  months_shown: EarlyMonth,
  requires_film: Bool,
) {
  chain = Chain { months_shown, requires_film, requires_menu: true }
  drive = chain.showing(36)
  expect plan_for(drive, drive + chain.film(kept), chain.packs(36))
    == if kept > 36 - months_shown { "" } else { "no way" }
}

// Returns the months in the plan, for a drive that still has each film from `oldest` to `loaded`.
// The films that have retired after two years have to go. A refresh is dearer than all the months.
fn months_to_load(chain: Chain, oldest: Int, loaded: Int) -> List<Int?> {
  packs = chain.packs(24) + chain.refreshes(24, 2500, removes_retired: true)
  drive = intact(chain.films(oldest, loaded)) + chain.menu(loaded)
  steps = plan_for(drive, chain.showing(24), packs, gone: chain.retired(24))
  expect steps != "no way"
  steps.words().map(name => name.to_int()).sorted_by(month => month else 0)
}

test "a chain of months is loaded again from the first whose removal never ran" (
  months_shown: MonthOfYear,
  one: MonthOfTwoYears,
  other: MonthOfTwoYears,
) {
  (oldest, loaded) = (min(min(one, other), 25 - months_shown), max(one, other))
  first = min(oldest + months_shown, loaded + 1)
  expect months_to_load(Chain { months_shown }, oldest, loaded)
    == List.filled_by(25 - first, at => some(first + at))
}

test "months that can go in many orders aren't tried in each" {
  months_shown = each(2, 4, 8, 12)
  expect months_to_load(Chain { months_shown, requires_film: false }, 1, 24)
    == List.filled_by(24 - months_shown, at => some(months_shown + 1 + at))
}

type Quarters = Int where 2 <= it <= 9

// Each film that has had its months is withdrawn, unless it's the one that's kept.
fn extended_run(chain: Chain, months: Size, kept: Int, refreshes_remove: Bool) -> Catalog {
  wanted = chain.showing(months) + chain.film(kept)
  withdrawn = intact(chain.retired(months).filter(film => film != "film{kept}"))
  packs = chain.packs(months) + chain.refreshes(months, 300, refreshes_remove)
  Catalog(lineup([("All", wanted[..])], [("Old", withdrawn[..])]), packs)
}

test "whichever film is kept, the removals that never ran are soon planned" (
  quarters: Quarters,
  kept: MonthOfTwoYears,
) {
  (chain, months) = (Chain { months_shown: 3, menu_path: none }, 3 * quarters)
  catalog = extended_run(chain, months, kept, refreshes_remove: true)
  found = choose(catalog, survey_of(intact(chain.films(1, months))), by_hand: false)
  if kept > months {
    expect found is none
    return
  }

  // At worst, it takes each month that removes a withdrawn film.
  remedy = found else panic("the drive has the whole lineup")
  expect remedy.to_delete.is_empty()
  expect remedy.steps.sum(step => step.bytes) <= 100 * catalog.lineup.withdrawn["Old"].size
}

test "whichever film is kept, it's soon seen whether packs can remove another" (
  quarters: Quarters,
  kept: MonthOfTwoYears,
  other: MonthOfTwoYears,
) {
  chain = Chain { months_shown: 3, requires_film: false, requires_menu: true }
  months = 3 * quarters
  catalog = extended_run(chain, months, kept, refreshes_remove: false)
  survey = survey_of(chain.showing(months) + chain.film(kept) + chain.film(other))
  remedy = choose(catalog, survey, by_hand: false) else panic("the drive has the whole lineup")
  path = "film{other}"
  is_aboard = catalog.lineup.withdrawn["Old"].has(path)
  expect remedy.to_delete == if is_aboard and remedy.steps.is_empty() { [path] } else { [] }
  expect is_aboard or remedy.steps.is_empty()
}
