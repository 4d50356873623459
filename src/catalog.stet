// All the manifests that a drive is surveyed against.
import file_details
import io
import json
import ./manifests { Files, Lineup, Pack }

// `packs` is in order of release, and then of name.
pub data Catalog { lineup: Lineup, packs: List<Pack> }

pub data BadCatalog { message: Text }

pub fn Catalog.new(take lineup: Lineup, take packs: List<Pack>) -> Catalog {
  var names = Set<Text>()
  for pack in packs {
    if not names.add(pack.name) {
      fail BadCatalog { message: "two packs are named {json.quote(pack.name)}" }
    }
  }

  packs.sort_by(pack => (pack.released, pack.name[..]))
  catalog = Catalog { lineup, packs }
  if folder_among(catalog.sizes_by_path()) is some(path) {
    fail BadCatalog { message: "the manifests use {json.quote(path)} as a file and as a folder" }
  }

  catalog
}

// Every path that a manifest names, with the sizes that the file there might rightly have.
pub fn Catalog.sizes_by_path(self) -> Map<Text, List<Size>> {
  var sizes = Map<Text, List<Size>>()
  for _, parts in @lineup.titles { add_sizes(edit sizes, parts) }
  for pack in @packs {
    add_sizes(edit sizes, pack.requires)
    add_sizes(edit sizes, pack.adds)
    for _, parts in pack.titles { add_sizes(edit sizes, parts) }
    for path in pack.removes { _ = sizes.get_or_insert(path, []) }
  }

  sizes
}

fn add_sizes(edit sizes: Map<Text, List<Size>>, files: Files) {
  for path, content in files { sizes.get_or_insert(path, []).push_unique(content.size) }
}

// Finds a path that has another below it. Planning takes it that a change to one path leaves the
// others alone, which wouldn't be true of those two.
fn folder_among(paths: Map<Text, List<Size>>) -> Text? {
  for path, _ in paths {
    for at, byte in path.bytes {
      if byte == '/' and paths.has(path[..at]) { return path[..at] }
    }
  }

  none
}

// Reads lineup.json and packs/*.json from a folder.
pub fn load(folder: Path) -> Catalog {
  lineup = read_manifest("{folder}/lineup.json", manifests.parse_lineup)
  names = io.list_names("{folder}/packs") catch e { fail BadCatalog { message: "{e}" } }
  var packs = List<Pack>()
  for name in names {
    if name.lower_ascii().ends_with(".json") and not name.starts_with(".") {
      packs.push(read_manifest("{folder}/packs/{name}", manifests.parse_pack))
    }
  }

  Catalog(lineup, packs)
}

fn read_manifest<T: Owned>(
  path: Path,
  parse: fn([u8]) -> T fails json.Error | manifests.Invalid,
) -> T {
  source = file_details.open_regular_file(path).read_all() catch e {
    fail BadCatalog { message: "{e}" }
  }

  parse(source) catch e {
    reason = match e {
      json.Error(error) => "{error}"
      manifests.Invalid(invalid) => invalid.message()
    }

    fail BadCatalog { message: "{json.quote(path.display())}: {reason}" }
  }
}
