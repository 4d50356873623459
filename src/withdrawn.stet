// The parts of the withdrawn titles, and which of them are aboard.
import ./catalog { Catalog }
import ./manifests { Content, Files, Lineup, Pack, has_part, names_part }
import ./survey { Finding, Survey }

pub data Part { title: Text, path: Text, content: Content }

// Whether an edition of a withdrawn title has this part.
pub spec fn is_withdrawn(catalog: Catalog, part: Part) -> Bool {
  catalog.lineup.withdrawn.get(part.title) is some(listed)
    and (listed.get(part.path) == part.content
      or any pack in catalog.packs { describes(pack, part) })
}

spec fn describes(pack: Pack, part: Part) -> Bool {
  pack.titles.get(part.title) is some(parts) and parts.get(part.path) == part.content
}

// Whether a withdrawn part is aboard, given what's at its path.
pub spec fn is_aboard(lineup: Lineup, part: Part, found: Finding) -> Bool {
  if names_part(lineup.titles, part.path) {
    found == :hashed(part.content) and not has_part(lineup.titles, part.path, part.content)
  } else {
    found != :missing
  }
}

// Whether nothing is aboard.
pub spec fn is_clear(catalog: Catalog, survey: Survey) -> Bool {
  every part: Part {
    if is_withdrawn(catalog, part) {
      not is_aboard(catalog.lineup, part, survey.finding(part.path))
    }
  }
}

fn all_parts(catalog: Catalog) -> Set<Part> {
  claim every part: Part { result.has(part) == is_withdrawn(catalog, part) }

  var found = Set<Part>()
  for title, listed in catalog.lineup.withdrawn {
    invariant every part: Part {
      found.has(part) == (is_withdrawn(catalog, part) and not _rest.has(part.title))
    }

    add_edition(edit found, title, listed)
    add_packs_editions(edit found, title, catalog.packs)
  }

  found
}

fn add_packs_editions(edit found: Set<Part>, title: Str, packs: [Pack]) {
  claim every part: Part {
    found.has(part)
      == ((old found).has(part)
        or (part.title == title and any pack in packs { describes(pack, part) }))
  }

  for done, pack in packs {
    invariant every part: Part {
      found.has(part)
        == ((old found).has(part)
          or (part.title == title and any i in 0..done { describes(packs[i], part) }))
    }

    if pack.titles.get(title) is some(parts) { add_edition(edit found, title, parts) }
  }
}

fn add_edition(edit found: Set<Part>, title: Str, parts: Files) {
  claim every part: Part {
    found.has(part)
      == ((old found).has(part) or (part.title == title and parts.get(part.path) == part.content))
  }

  for path, content in parts { found.add(Part { title, path, content }) }
}

// The withdrawn parts that are aboard today.
pub fn parts_aboard(catalog: Catalog, survey: Survey) -> Set<Part> {
  claim if catalog.lineup.titles_agree() {
    every part: Part {
      result.has(part)
        == (is_withdrawn(catalog, part)
          and is_aboard(catalog.lineup, part, survey.finding(part.path)))
    }
  }

  wanted = catalog.lineup.files()
  all_parts(catalog).filter(part => {
    if wanted.get(part.path) is some(content) {
      survey.holds(part.path, part.content) and part.content != content
    } else {
      survey.finding(part.path) is not :missing
    }
  })
}

// The withdrawn parts' paths that the lineup doesn't use. On a drive that has the whole lineup,
// nothing is aboard just if these are all missing.
pub fn paths_to_clear(catalog: Catalog) -> List<Text> {
  claim every path: Text {
    result.has(path)
      == (not names_part(catalog.lineup.titles, path)
        and any part: Part { part.path == path and is_withdrawn(catalog, part) })
  }

  wanted = catalog.lineup.files()
  var paths = Set<Text>()
  parts = all_parts(catalog).into_list()
  for done, part in parts {
    invariant every path: Text {
      paths.has(path) == (not wanted.has(path) and any i in 0..done { parts[i].path == path })
    }

    if not wanted.has(part.path) { paths.add(part.path) }
  }

  paths.into_list()
}
