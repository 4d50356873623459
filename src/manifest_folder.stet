// Reads the folder of manifests.
import file_details
import io
import json
import ./catalog { BadCatalog, Catalog }
import ./manifests { Pack }

fn is_manifest_name(name: Str) -> Bool {
  name.lower_ascii().ends_with(".json") and not name.starts_with(".")
}

// Reads lineup.json and packs/*.json from a folder.
pub fn load(folder: Path) -> Catalog {
  // No pack is left out, which could make a dearer plan seem the cheapest.
  claim if succeeds {
    any io.list_names(_) returned listed {
      result.packs.size == listed.count(name => is_manifest_name(name))
    }
  }

  claim if succeeds { result.lineup.titles_agree() and result.keeps_paths_apart() }
  claim if succeeds { result.can_withdraw() }
  claim if succeeds {
    every path: Text {
      if result.names(path) { not manifests.involves_label(path) }
    }
  }

  lineup = read_manifest("{folder}/lineup.json", manifests.parse_lineup)
  names = io.list_names("{folder}/packs") catch e { fail BadCatalog { message: "{e}" } }
  var packs = List<Pack>()
  for done, name in names {
    invariant packs.size == names[..done].count(each => is_manifest_name(each))
    invariant every pack in packs {
      every path: Text {
        if pack.names(path) { not manifests.involves_label(path) }
      }
    }

    if is_manifest_name(name) {
      packs.push(read_manifest("{folder}/packs/{name}", manifests.parse_pack))
    }
  }

  Catalog(lineup, packs)
}

fn read_manifest<T: Owned>(
  path: Path,
  parse: fn([u8]) -> T fails json.Error | manifests.Invalid,
) -> T {
  source = file_details.open_regular_file(path).read_all() catch e {
    fail BadCatalog { message: "{e}" }
  }

  parse(source) catch e {
    reason = match e {
      json.Error(error) => "{error}"
      manifests.Invalid(invalid) => invalid.message()
    }

    fail BadCatalog { message: "{json.quote(path.display())}: {reason}" }
  }
}
