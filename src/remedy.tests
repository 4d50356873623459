import ./samples { films, intact, lineup, pack, survey_of }

type Quarters = Int where 2 <= it <= 9
type Film = Int where 1 <= it <= 24

// Each film is shown for three months, and is then withdrawn unless it's the one that's kept. With
// a menu, each month requires last month's menu, and refreshes remove nothing. Without one, it
// requires last month's film, and refreshes remove all that has retired.
fn extended_run(months: Int, kept: Int, has_menu: Bool) -> Catalog {
  var packs = List<Pack>(), showing = ""
  for month in 1..=months {
    (name, menu) = (month.zero_pad(2), if has_menu { "menu={month}" } else { "" })
    requires = if has_menu and month > 1 {
      "menu={month - 1}"
    } else {
      intact(films(month - 1, month - 1))
    }

    retired = films(1, month - 3)
    packs.push(pack(name, 100, requires, "film{month}=1 {menu}", retired.last_items(1).join(" ")))
    showing = intact(films(month - 2, month)) + menu
    if month % 3 == 0 {
      removes = if has_menu { "" } else { retired.join(" ") }
      packs.push(pack("{name}-full", 300, adds: showing, removes: removes))
    }
  }

  withdrawn = intact(films(1, months - 3).filter(film => film != "film{kept}"))
  Catalog(lineup([("All", "{showing} film{kept}=1"[..])], [("Old", withdrawn[..])]), packs)
}

// The time limit is part of these tests.
test "whichever film is kept, the removals that never ran are soon planned" (
  quarters: Quarters,
  kept: Film,
) {
  months = 3 * quarters
  catalog = extended_run(months, kept, has_menu: false)
  found = choose(catalog, survey_of(intact(films(1, months))), by_hand: false)
  if kept > months {
    expect found is none
    return
  }

  // At worst, it takes each month that removes a withdrawn film.
  remedy = found else panic("the drive has the whole lineup")
  expect remedy.to_delete.is_empty()
  expect remedy.steps.sum(step => step.bytes) <= 100 * catalog.lineup.withdrawn["Old"].size
}

test "whichever film is kept, it's soon seen whether packs can remove another" (
  quarters: Quarters,
  kept: Film,
  left: Film,
) {
  months = 3 * quarters
  catalog = extended_run(months, kept, has_menu: true)
  survey = survey_of(intact(films(months - 2, months)) + "menu={months} film{kept}=1 film{left}=1")
  remedy = choose(catalog, survey, by_hand: false) else panic("the drive has the whole lineup")
  is_aboard = catalog.lineup.withdrawn["Old"].has("film{left}")
  expect remedy.to_delete == if is_aboard and remedy.steps.is_empty() { ["film{left}"] } else { [] }
  expect is_aboard or remedy.steps.is_empty()
}

// With --by-hand, the plan that wins a tie decides between exit codes 1 and 4.
test "a tie between two packs goes to the newer, whichever of them leaves a film aboard" {
  (older, newer, to_delete) = each(("", "old", List<Text>()), ("old", "", ["old"]))
  packs = [pack("dec", 5, "", "new=1", older), pack("jan", 5, "", "new=1", newer, month: 2)]
  catalog = Catalog(lineup([("New", "new=1")], [("Old", "old=1")]), packs)
  remedy = choose(catalog, survey_of("old=1"), by_hand: true) else panic("either pack will do")
  expect remedy.steps.map(step => step.name) == ["jan"] and remedy.to_delete == to_delete
}
