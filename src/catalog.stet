// All the manifests that a drive is surveyed against.
import json
import ./manifests { Content, Files, Lineup, Pack, has_part }
import ./overlaps { encloses, overlap_among }
import ./sizes { sizes_by_path }
import ./survey { Survey }

// `packs` is in order of release, and then of name.
pub data Catalog { lineup: Lineup, packs: List<Pack> }

pub data BadCatalog { message: Text }

pub fn Catalog.new(take lineup: Lineup, take packs: List<Pack>) -> Catalog {
  claim if succeeds {
    identical(result.lineup, old lineup) and is_permutation(result.packs, old packs)
  }

  claim if succeeds { result.keeps_paths_apart() }
  claim if succeeds and result.lineup.titles_agree() { result.can_withdraw() }

  var names = Set<Text>()
  for pack in packs {
    if not names.add(pack.name) {
      fail BadCatalog { message: "two packs are named {json.quote(pack.name)}" }
    }
  }

  packs.sort_by(pack => (pack.released, pack.name[..]))
  catalog = Catalog { lineup, packs }
  if overlap_among(sizes_by_path(catalog)) is some(overlap) {
    fail BadCatalog { message: overlap.message() }
  }

  check_withdrawn(catalog)
  catalog
}

spec fn is_all_in_lineup(lineup: Lineup, parts: Files) -> Bool {
  every path, content in parts { has_part(lineup.titles, path, content) }
}

spec fn has_edition_in_lineup(catalog: Catalog, title: Str, listed: Files) -> Bool {
  is_all_in_lineup(catalog.lineup, listed) or any pack in catalog.packs {
    pack.titles.get(title) is some(parts) and is_all_in_lineup(catalog.lineup, parts)
  }
}

// No withdrawn title is in the lineup, by its name or by all the parts of one of its editions.
pub spec fn Catalog.can_withdraw(self) -> Bool {
  every title, listed in @lineup.withdrawn {
    not @lineup.titles.has(title) and not has_edition_in_lineup(self, title, listed)
  }
}

fn check_withdrawn(catalog: Catalog) {
  claim if catalog.lineup.titles_agree() { succeeds == catalog.can_withdraw() }

  wanted = catalog.lineup.files()
  for title, listed in catalog.lineup.withdrawn {
    if catalog.lineup.titles.has(title) {
      fail BadCatalog { message: "{json.quote(title)} is both withdrawn and in the lineup" }
    }

    stays_playable = has_all(wanted, listed)
      or catalog.packs.any(pack => pack.titles.get(title) is some(parts) and has_all(wanted, parts))
    prove if catalog.lineup.titles_agree() {
      stays_playable == has_edition_in_lineup(catalog, title, listed)
    }

    if stays_playable {
      reason = "the lineup has every part of one of its editions"
      fail BadCatalog { message: "{json.quote(title)} is withdrawn, but {reason}" }
    }
  }
}

fn has_all(files: Files, parts: Files) -> Bool {
  parts.all((path, content) => files.get(path) == content)
}

// Whether any manifest has this path.
pub spec fn Catalog.names(self, path: Str) -> Bool {
  @lineup.names(path) or any pack in @packs { pack.names(path) }
}

// Whether any manifest has this path with this content.
pub spec fn Catalog.lists(self, path: Str, content: Content) -> Bool {
  @lineup.lists(path, content) or any pack in @packs { pack.lists(path, content) }
}

// A change to one path leaves the others alone, as planning takes for granted, whether or not the
// drive ignores case.
pub spec fn Catalog.keeps_paths_apart(self) -> Bool {
  every outer: Text {
    every inner: Text {
      if @names(outer) and @names(inner) and encloses(outer, inner) { outer == inner }
    }
  }
}

// Each path that a manifest names has a finding, and no file that might match was left unhashed.
pub spec fn Catalog.is_covered_by(self, survey: Survey) -> Bool {
  every path: Text {
    survey.findings.has(path) == @names(path) and every content: Content {
      if @lists(path, content) { survey.findings.get(path) != :wrong_size(content.size) }
    }
  }
}
