// The editions and parts of the withdrawn titles, and which parts are aboard.
import json
import ./catalog { BadCatalog, Catalog }
import ./manifests { Content, Files, Lineup, Pack, has_part, names_part }
import ./survey { Finding, Survey }

pub data Part { title: Text, path: Text, content: Content }

// Whether an edition of a withdrawn title has this part.
pub spec fn is_withdrawn(catalog: Catalog, part: Part) -> Bool {
  catalog.lineup.withdrawn.get(part.title) is some(listed)
    and (listed.get(part.path) == part.content
      or any pack in catalog.packs { describes(pack, part) })
}

spec fn describes(pack: Pack, part: Part) -> Bool {
  pack.titles.get(part.title) is some(parts) and parts.get(part.path) == part.content
}

// Whether a withdrawn part is aboard, given what's at its path.
pub spec fn is_aboard(lineup: Lineup, part: Part, found: Finding) -> Bool {
  if names_part(lineup.titles, part.path) {
    found == :hashed(part.content) and not has_part(lineup.titles, part.path, part.content)
  } else {
    found != :missing
  }
}

// Whether nothing is aboard.
pub spec fn is_clear(catalog: Catalog, survey: Survey) -> Bool {
  every part: Part {
    if is_withdrawn(catalog, part) {
      not is_aboard(catalog.lineup, part, survey.finding(part.path))
    }
  }
}

spec fn is_all_in_lineup(lineup: Lineup, parts: Files) -> Bool {
  every path, content in parts { has_part(lineup.titles, path, content) }
}

pub spec fn has_edition_in_lineup(catalog: Catalog, title: Str, listed: Files) -> Bool {
  is_all_in_lineup(catalog.lineup, listed) or any pack in catalog.packs {
    pack.titles.get(title) is some(parts) and is_all_in_lineup(catalog.lineup, parts)
  }
}

// A withdrawn title's editions: the one that the lineup lists, and then each that a pack describes.
fn editions(title: Str, listed: Files, packs: [Pack]) -> List<read Files> {
  claim any parts in result { identical(parts, listed) }
  claim every pack in packs {
    if pack.titles.get(title) is some(described) {
      any parts in result { identical(parts, described) }
    }
  }

  claim every parts in result {
    identical(parts, listed) or any pack in packs {
      pack.titles.get(title) is some(described) and identical(parts, described)
    }
  }

  var found: List<read Files> = [listed]
  for pack in packs {
    if pack.titles.get(title) is some(parts) { found.push(parts) }
  }

  found
}

// Refuses a withdrawn title that's in the lineup, or that the lineup's files would keep playable.
pub fn check_withdrawn(catalog: Catalog) {
  claim if catalog.lineup.titles_agree() { succeeds == catalog.can_withdraw() }

  wanted = catalog.lineup.files()
  for title, listed in catalog.lineup.withdrawn {
    if catalog.lineup.titles.has(title) {
      fail BadCatalog { message: "{json.quote(title)} is both withdrawn and in the lineup" }
    }

    stays_playable = editions(title, listed, catalog.packs).any(parts => has_all(wanted, parts))
    prove if catalog.lineup.titles_agree() {
      stays_playable == has_edition_in_lineup(catalog, title, listed)
    }

    if stays_playable {
      reason = "the lineup has every part of one of its editions"
      fail BadCatalog { message: "{json.quote(title)} is withdrawn, but {reason}" }
    }
  }
}

fn has_all(files: Files, parts: Files) -> Bool {
  parts.all((path, content) => files.get(path) == content)
}

fn all_parts(catalog: Catalog) -> Set<Part> {
  claim every part: Part { result.has(part) == is_withdrawn(catalog, part) }

  var found = Set<Part>()
  for title, listed in catalog.lineup.withdrawn {
    invariant every part: Part {
      found.has(part) == (is_withdrawn(catalog, part) and not _rest.has(part.title))
    }

    add_parts(edit found, title, editions(title, listed, catalog.packs))
  }

  found
}

fn add_parts(edit found: Set<Part>, title: Str, its_editions: [read Files]) {
  claim every part: Part {
    found.has(part)
      == ((old found).has(part)
        or (part.title == title
          and any parts in its_editions { parts.get(part.path) == part.content }))
  }

  for parts in its_editions { add_edition(edit found, title, parts) }
}

fn add_edition(edit found: Set<Part>, title: Str, parts: Files) {
  claim every part: Part {
    found.has(part)
      == ((old found).has(part) or (part.title == title and parts.get(part.path) == part.content))
  }

  for path, content in parts { found.add(Part { title, path, content }) }
}

// The withdrawn parts that are aboard today.
pub fn parts_aboard(catalog: Catalog, survey: Survey) -> Set<Part> {
  claim if catalog.lineup.titles_agree() {
    every part: Part {
      result.has(part)
        == (is_withdrawn(catalog, part)
          and is_aboard(catalog.lineup, part, survey.finding(part.path)))
    }
  }

  wanted = catalog.lineup.files()
  all_parts(catalog).filter(part => {
    if wanted.get(part.path) is some(content) {
      survey.holds(part.path, part.content) and part.content != content
    } else {
      survey.finding(part.path) is not :missing
    }
  })
}

// The withdrawn parts' paths that the lineup doesn't use. On a drive that has the whole lineup,
// nothing is aboard just if these are all missing.
pub fn paths_to_clear(catalog: Catalog) -> List<Text> {
  claim every path: Text {
    result.has(path)
      == (not names_part(catalog.lineup.titles, path)
        and any part: Part { part.path == path and is_withdrawn(catalog, part) })
  }

  wanted = catalog.lineup.files()
  var paths = Set<Text>()
  parts = all_parts(catalog).into_list()
  for done, part in parts {
    invariant every path: Text {
      paths.has(path) == (not wanted.has(path) and any i in 0..done { parts[i].path == path })
    }

    if not wanted.has(part.path) { paths.add(part.path) }
  }

  paths.into_list()
}
