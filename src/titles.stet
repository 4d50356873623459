// Which titles can be played from the drive as it is.
import ./catalog { Catalog }
import ./manifests { Content, Files, Lineup, Parts }
import ./survey { Finding, Survey }

pub spec fn all_match(survey: Survey, parts: Files) -> Bool {
  every path, content in parts { survey.findings.get(path) == :hashed(content) }
}

fn is_playable(survey: Survey, parts: Files) -> Bool {
  claim result == all_match(survey, parts)

  parts.all((path, content) => survey.holds(path, content))
}

pub spec fn has_lineup(catalog: Catalog, survey: Survey) -> Bool {
  every _, parts in catalog.lineup.titles { all_match(survey, parts) }
}

pub fn has_whole_lineup(catalog: Catalog, survey: Survey) -> Bool {
  claim result == has_lineup(catalog, survey)

  catalog.lineup.titles.all((_, parts) => is_playable(survey, parts))
}

// The playable titles of this month's lineup.
pub fn playable_in_lineup(catalog: Catalog, survey: Survey) -> Set<Text> {
  claim every name: Text {
    result.has(name)
      == (catalog.lineup.titles.get(name) is some(parts) and all_match(survey, parts))
  }

  var names = Set<Text>()
  add_playable(edit names, catalog.lineup.titles, survey)
  names
}

// A part that doesn't match its manifest.
pub data Fault { path: Str, wanted: Content, found: Finding }

pub data Unplayable { name: Str, faults: List<Fault> }

// The lineup's titles that aren't among the playable ones, in byte order.
pub fn unplayable(lineup: Lineup, playable: Set<Text>, survey: Survey) -> List<Unplayable> {
  var found = List<Unplayable>()
  for name, parts in lineup.titles {
    if playable.has(name) { continue }
    var faults = List<Fault>()
    for path, wanted in parts {
      if not survey.holds(path, wanted) {
        faults.push(Fault { path, wanted, found: survey.finding(path) })
      }
    }

    found.push(Unplayable { name, faults })
  }

  found.sort_by(title => title.name)
  found
}

// Whether the title is withdrawn, and every part of one of its editions matches.
pub spec fn plays_though_withdrawn(catalog: Catalog, survey: Survey, name: Str) -> Bool {
  catalog.lineup.withdrawn.get(name) is some(listed)
    and (all_match(survey, listed) or any pack in catalog.packs {
      pack.titles.get(name) is some(parts) and all_match(survey, parts)
    })
}

// The playable titles that are withdrawn or that only packs describe, such as last month's.
pub fn playable_outside_lineup(catalog: Catalog, survey: Survey) -> Set<Text> {
  claim every name: Text {
    result.has(name)
      == (not catalog.lineup.titles.has(name)
        and (plays_though_withdrawn(catalog, survey, name) or any pack in catalog.packs {
          pack.titles.get(name) is some(parts) and all_match(survey, parts)
        }))
  }

  var names = Set<Text>()
  add_playable(edit names, catalog.lineup.withdrawn, survey)
  for done, pack in catalog.packs {
    invariant every name: Text {
      names.has(name)
        == (plays(catalog.lineup.withdrawn, name, survey)
          or any i in 0..done { plays(catalog.packs[i].titles, name, survey) })
    }

    add_playable(edit names, pack.titles, survey)
  }

  names.filter(name => not catalog.lineup.titles.has(name))
}

spec fn plays(titles: Map<Text, Parts>, name: Str, survey: Survey) -> Bool {
  titles.get(name) is some(parts) and all_match(survey, parts)
}

fn add_playable(edit names: Set<Text>, titles: Map<Text, Parts>, survey: Survey) {
  claim every name: Text {
    names.has(name) == ((old names).has(name) or plays(titles, name, survey))
  }

  for name, parts in titles {
    if is_playable(survey, parts) { names.add(name) }
  }
}
