// Which titles can be played from the drive as it is.
import ./catalog { Catalog }
import ./manifests { Files }
import ./survey { Survey }

spec fn all_match(survey: Survey, parts: Files) -> Bool {
  every path, content in parts { survey.findings.get(path) == :hashed(content) }
}

fn is_playable(survey: Survey, parts: Files) -> Bool {
  claim result == all_match(survey, parts)

  parts.all((path, content) => survey.holds(path, content))
}

// The playable titles of this month's lineup.
pub fn playable_in_lineup(catalog: Catalog, survey: Survey) -> Set<Text> {
  claim every name: Text {
    result.has(name)
      == (catalog.lineup.titles.get(name) is some(parts) and all_match(survey, parts))
  }

  var names = Set<Text>()
  for name, parts in catalog.lineup.titles {
    if is_playable(survey, parts) { names.add(name) }
  }

  names
}

// The playable titles that only packs describe, such as last month's.
pub fn playable_outside_lineup(catalog: Catalog, survey: Survey) -> Set<Text> {
  claim every name: Text {
    result.has(name)
      == (not catalog.lineup.titles.has(name) and any pack in catalog.packs {
        pack.titles.get(name) is some(parts) and all_match(survey, parts)
      })
  }

  var names = Set<Text>()
  for pack in catalog.packs {
    for name, parts in pack.titles {
      if not catalog.lineup.titles.has(name) and is_playable(survey, parts) { names.add(name) }
    }
  }

  names
}
