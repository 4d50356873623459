// All the manifests that a drive is surveyed against.
import json
import ./manifests { Content, Lineup, Pack }
import ./overlaps { encloses, overlap_among }
import ./sizes { sizes_by_path }
import ./survey { Survey }
import ./withdrawn { check_withdrawn, has_edition_in_lineup }

// `packs` is in order of release, and then of name.
pub data Catalog { lineup: Lineup, packs: List<Pack> }

pub data BadCatalog { message: Text }

pub fn Catalog.new(take lineup: Lineup, take packs: List<Pack>) -> Catalog {
  claim if succeeds {
    identical(result.lineup, old lineup) and is_permutation(result.packs, old packs)
  }

  claim if succeeds { result.keeps_paths_apart() }
  claim if succeeds and result.lineup.titles_agree() { result.can_withdraw() }

  var names = Set<Text>()
  for pack in packs {
    if not names.add(pack.name) {
      fail BadCatalog { message: "two packs are named {json.quote(pack.name)}" }
    }
  }

  packs.sort_by(pack => (pack.released, pack.name[..]))
  catalog = Catalog { lineup, packs }
  if overlap_among(sizes_by_path(catalog)) is some(overlap) {
    fail BadCatalog { message: overlap.message() }
  }

  check_withdrawn(catalog)
  catalog
}

// No withdrawn title is in the lineup, by its name or by all the parts of one of its editions.
pub spec fn Catalog.can_withdraw(self) -> Bool {
  every title, listed in @lineup.withdrawn {
    not @lineup.titles.has(title) and not has_edition_in_lineup(self, title, listed)
  }
}

// Whether any manifest has this path.
pub spec fn Catalog.names(self, path: Str) -> Bool {
  @lineup.names(path) or any pack in @packs { pack.names(path) }
}

// Whether any manifest has this path with this content.
pub spec fn Catalog.lists(self, path: Str, content: Content) -> Bool {
  @lineup.lists(path, content) or any pack in @packs { pack.lists(path, content) }
}

// A change to one path leaves the others alone, as planning takes for granted, whether or not the
// drive ignores case.
pub spec fn Catalog.keeps_paths_apart(self) -> Bool {
  every outer: Text {
    every inner: Text {
      if @names(outer) and @names(inner) and encloses(outer, inner) { outer == inner }
    }
  }
}

// Each path that a manifest names has a finding, and no file that might match was left unhashed.
pub spec fn Catalog.is_covered_by(self, survey: Survey) -> Bool {
  every path: Text {
    survey.findings.has(path) == @names(path) and every content: Content {
      if @lists(path, content) { survey.findings.get(path) != :wrong_size(content.size) }
    }
  }
}
