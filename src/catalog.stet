// All the manifests that a drive is surveyed against.
import file_details
import io
import json
import ./manifests { Content, Files, Lineup, Pack, Parts, has_part, names_part }
import ./survey { Survey }

// `packs` is in order of release, and then of name.
pub data Catalog { lineup: Lineup, packs: List<Pack> }

pub data BadCatalog { message: Text }

pub fn Catalog.new(take lineup: Lineup, take packs: List<Pack>) -> Catalog {
  claim if succeeds {
    identical(result.lineup, old lineup) and is_permutation(result.packs, old packs)
  }

  claim if succeeds { result.keeps_paths_apart() }
  claim if succeeds and result.lineup.titles_agree() { result.can_withdraw() }

  var names = Set<Text>()
  for pack in packs {
    if not names.add(pack.name) {
      fail BadCatalog { message: "two packs are named {json.quote(pack.name)}" }
    }
  }

  packs.sort_by(pack => (pack.released, pack.name[..]))
  catalog = Catalog { lineup, packs }
  if overlap_among(catalog.sizes_by_path()) is some(overlap) {
    fail BadCatalog { message: overlap.message() }
  }

  check_withdrawn(catalog)
  catalog
}

spec fn is_all_in_lineup(lineup: Lineup, parts: Files) -> Bool {
  every path, content in parts { has_part(lineup.titles, path, content) }
}

spec fn has_edition_in_lineup(catalog: Catalog, title: Str, listed: Files) -> Bool {
  is_all_in_lineup(catalog.lineup, listed) or any pack in catalog.packs {
    pack.titles.get(title) is some(parts) and is_all_in_lineup(catalog.lineup, parts)
  }
}

// No withdrawn title is in the lineup, by its name or by all the parts of one of its editions.
pub spec fn Catalog.can_withdraw(self) -> Bool {
  every title, listed in @lineup.withdrawn {
    not @lineup.titles.has(title) and not has_edition_in_lineup(self, title, listed)
  }
}

fn check_withdrawn(catalog: Catalog) {
  claim if catalog.lineup.titles_agree() { succeeds == catalog.can_withdraw() }

  wanted = catalog.lineup.files()
  for title, listed in catalog.lineup.withdrawn {
    if catalog.lineup.titles.has(title) {
      fail BadCatalog { message: "{json.quote(title)} is both withdrawn and in the lineup" }
    }

    stays_playable = has_all(wanted, listed)
      or catalog.packs.any(pack => pack.titles.get(title) is some(parts) and has_all(wanted, parts))
    prove if catalog.lineup.titles_agree() {
      stays_playable == has_edition_in_lineup(catalog, title, listed)
    }

    if stays_playable {
      reason = "the lineup has every part of one of its editions"
      fail BadCatalog { message: "{json.quote(title)} is withdrawn, but {reason}" }
    }
  }
}

fn has_all(files: Files, parts: Files) -> Bool {
  parts.all((path, content) => files.get(path) == content)
}

// Whether any manifest has this path.
pub spec fn Catalog.names(self, path: Str) -> Bool {
  @lineup.names(path) or any pack in @packs { pack.names(path) }
}

// Whether any manifest has this path with this content.
pub spec fn Catalog.lists(self, path: Str, content: Content) -> Bool {
  @lineup.lists(path, content) or any pack in @packs { pack.lists(path, content) }
}

// Whether `outer` is `inner` or one of its folders, on a drive that ignores the case of A to Z.
spec fn encloses(outer: Str, inner: Str) -> Bool {
  inner.lower_ascii() == outer.lower_ascii()
    or inner.lower_ascii().starts_with(outer.lower_ascii() + "/")
}

// A change to one path leaves the others alone, as planning takes for granted, whether or not the
// drive ignores case.
pub spec fn Catalog.keeps_paths_apart(self) -> Bool {
  every outer: Text {
    every inner: Text {
      if @names(outer) and @names(inner) and encloses(outer, inner) { outer == inner }
    }
  }
}

// Each path that a manifest names has a finding, and no file that might match was left unhashed.
pub spec fn Catalog.is_covered_by(self, survey: Survey) -> Bool {
  every path: Text {
    survey.findings.has(path) == @names(path) and every content: Content {
      if @lists(path, content) { survey.findings.get(path) != :wrong_size(content.size) }
    }
  }
}

pub type Sizes = Map<Text, List<Size>>

pub spec fn has_size(sizes: Sizes, path: Str, size: Int) -> Bool {
  sizes.get(path) is some(listed) and any each in listed { each == size }
}

// Every path that a manifest names, with the sizes that the file there might rightly have.
pub fn Catalog.sizes_by_path(self) -> Sizes {
  claim every path: Text { result.has(path) == @names(path) }
  claim every path: Text {
    every content: Content {
      if @lists(path, content) { has_size(result, path, content.size) }
    }
  }

  var sizes = Map<Text, List<Size>>()
  add_titles(edit sizes, @lineup.titles)
  add_titles(edit sizes, @lineup.withdrawn)
  for at, pack in @packs {
    invariant every path: Text {
      sizes.has(path) == (@lineup.names(path) or any i in 0..at { @packs[i].names(path) })
    }

    invariant every path: Text {
      every content: Content {
        if @lineup.lists(path, content) or any i in 0..at { @packs[i].lists(path, content) } {
          has_size(sizes, path, content.size)
        }
      }
    }

    add_pack(edit sizes, pack)
  }

  sizes
}

spec fn keeps_sizes(earlier: Sizes, later: Sizes) -> Bool {
  every path: Text {
    every size: Size {
      if has_size(earlier, path, size) { has_size(later, path, size) }
    }
  }
}

fn add_pack(edit sizes: Sizes, pack: Pack) {
  claim every path: Text {
    sizes.has(path) == ((old sizes).has(path) or pack.names(path))
  }

  claim keeps_sizes(old sizes, sizes)
  claim every path: Text {
    every content: Content {
      if pack.lists(path, content) { has_size(sizes, path, content.size) }
    }
  }

  add_sizes(edit sizes, pack.requires)
  add_sizes(edit sizes, pack.adds)
  add_titles(edit sizes, pack.titles)
  add_paths(edit sizes, pack.removes)
}

fn add_titles(edit sizes: Sizes, titles: Map<Text, Parts>) {
  claim every path: Text {
    sizes.has(path) == ((old sizes).has(path) or names_part(titles, path))
  }

  claim keeps_sizes(old sizes, sizes)
  claim every _, parts in titles {
    every path, content in parts { has_size(sizes, path, content.size) }
  }

  for _, parts in titles { add_sizes(edit sizes, parts) }
}

fn add_sizes(edit sizes: Sizes, files: Files) {
  claim every path: Text {
    sizes.has(path) == ((old sizes).has(path) or files.has(path))
  }

  claim keeps_sizes(old sizes, sizes)
  claim every path, content in files { has_size(sizes, path, content.size) }

  for path, content in files { sizes.get_or_insert(path, []).push_unique(content.size) }
}

fn add_paths(edit sizes: Sizes, paths: Set<Text>) {
  claim every path: Text {
    sizes.has(path) == ((old sizes).has(path) or paths.has(path))
  }

  claim keeps_sizes(old sizes, sizes)

  for path in paths { _ = sizes.get_or_insert(path, []) }
}

// Two paths, of which `outer` is `inner` or one of its folders when case is ignored.
data Overlap { outer: Text, inner: Text }

fn overlap_among(paths: Sizes) -> Overlap? {
  claim if result is some(found) {
    paths.has(found.outer)
      and paths.has(found.inner)
      and found.outer != found.inner
      and encloses(found.outer, found.inner)
  }

  claim if result is none {
    every outer, _ in paths {
      every inner, _ in paths {
        if encloses(outer, inner) { outer == inner }
      }
    }
  }

  var spellings = Map<Text, Text>()  // Each path, by its lower case
  for inner, _ in paths {
    invariant every lower, path in spellings { paths.has(path) and lower == path.lower_ascii() }
    invariant every path, _ in paths {
      _rest.has(path) or spellings.get(path.lower_ascii()) == path
    }

    outer = spellings.get_or_insert(inner.lower_ascii(), inner)
    if outer != inner { return Overlap { outer, inner } }
  }

  for lower, inner in spellings {
    if folder_in(spellings, lower) is some(outer) { return Overlap { outer, inner } }
  }

  none
}

// Returns the spelling of a folder of `lower`, if there's one.
fn folder_in(spellings: Map<Text, Text>, lower: Str) -> Text? {
  claim if result is some(found) {
    any folder, spelling in spellings { spelling == found and lower.starts_with(folder + "/") }
  }

  claim if result is none {
    every folder, _ in spellings { not lower.starts_with(folder + "/") }
  }

  for at, byte in lower.bytes {
    if byte == '/' and spellings.get(lower[..at]) is some(spelling) { return spelling }
  }

  none
}

fn Overlap.message(self) -> Text {
  (outer, inner) = (json.quote(@outer), json.quote(@inner))
  if @inner.starts_with("{@outer}/") {
    "the manifests use {outer} as a file and as a folder"
  } else if @inner.size == @outer.size {
    "the manifests use {outer} and {inner}, which are one file on a drive that ignores case"
  } else {
    "the manifests use {outer} as a file, but it's a folder of {inner} on a drive that ignores case"
  }
}

fn is_manifest_name(name: Str) -> Bool {
  name.lower_ascii().ends_with(".json") and not name.starts_with(".")
}

// Reads lineup.json and packs/*.json from a folder.
pub fn load(folder: Path) -> Catalog {
  // No pack is left out, which could make a dearer plan seem the cheapest.
  claim if succeeds {
    any io.list_names(_) returned listed {
      result.packs.size == listed.count(name => is_manifest_name(name))
    }
  }

  claim if succeeds { result.lineup.titles_agree() and result.keeps_paths_apart() }
  claim if succeeds { result.can_withdraw() }
  claim if succeeds {
    every path: Text {
      if result.names(path) { not manifests.involves_label(path) }
    }
  }

  lineup = read_manifest("{folder}/lineup.json", manifests.parse_lineup)
  names = io.list_names("{folder}/packs") catch e { fail BadCatalog { message: "{e}" } }
  var packs = List<Pack>()
  for done, name in names {
    invariant packs.size == names[..done].count(each => is_manifest_name(each))
    invariant every pack in packs {
      every path: Text {
        if pack.names(path) { not manifests.involves_label(path) }
      }
    }

    if is_manifest_name(name) {
      packs.push(read_manifest("{folder}/packs/{name}", manifests.parse_pack))
    }
  }

  Catalog(lineup, packs)
}

fn read_manifest<T: Owned>(
  path: Path,
  parse: fn([u8]) -> T fails json.Error | manifests.Invalid,
) -> T {
  source = file_details.open_regular_file(path).read_all() catch e {
    fail BadCatalog { message: "{e}" }
  }

  parse(source) catch e {
    reason = match e {
      json.Error(error) => "{error}"
      manifests.Invalid(invalid) => invalid.message()
    }

    fail BadCatalog { message: "{json.quote(path.display())}: {reason}" }
  }
}
