// Gathers what the survey has to look for: each path, and the sizes that are worth hashing there.
import ./catalog { Catalog }
import ./manifests { Content, Files, Pack, Parts, names_part }

pub type Sizes = Map<Text, List<Size>>

pub spec fn has_size(sizes: Sizes, path: Str, size: Int) -> Bool {
  sizes.get(path) is some(listed) and any each in listed { each == size }
}

// Every path that a manifest names, with the sizes that the file there might rightly have.
pub fn sizes_by_path(catalog: Catalog) -> Sizes {
  claim every path: Text { result.has(path) == catalog.names(path) }
  claim every path: Text {
    every content: Content {
      if catalog.lists(path, content) { has_size(result, path, content.size) }
    }
  }

  var sizes = Map<Text, List<Size>>()
  add_titles(edit sizes, catalog.lineup.titles)
  add_titles(edit sizes, catalog.lineup.withdrawn)
  for at, pack in catalog.packs {
    invariant every path: Text {
      sizes.has(path)
        == (catalog.lineup.names(path) or any i in 0..at { catalog.packs[i].names(path) })
    }

    invariant every path: Text {
      every content: Content {
        if catalog.lineup.lists(path, content)
            or any i in 0..at { catalog.packs[i].lists(path, content) } {
          has_size(sizes, path, content.size)
        }
      }
    }

    add_pack(edit sizes, pack)
  }

  sizes
}

spec fn keeps_sizes(earlier: Sizes, later: Sizes) -> Bool {
  every path: Text {
    every size: Size {
      if has_size(earlier, path, size) { has_size(later, path, size) }
    }
  }
}

fn add_pack(edit sizes: Sizes, pack: Pack) {
  claim every path: Text {
    sizes.has(path) == ((old sizes).has(path) or pack.names(path))
  }

  claim keeps_sizes(old sizes, sizes)
  claim every path: Text {
    every content: Content {
      if pack.lists(path, content) { has_size(sizes, path, content.size) }
    }
  }

  add_sizes(edit sizes, pack.requires)
  add_sizes(edit sizes, pack.adds)
  add_titles(edit sizes, pack.titles)
  add_paths(edit sizes, pack.removes)
}

fn add_titles(edit sizes: Sizes, titles: Map<Text, Parts>) {
  claim every path: Text {
    sizes.has(path) == ((old sizes).has(path) or names_part(titles, path))
  }

  claim keeps_sizes(old sizes, sizes)
  claim every _, parts in titles {
    every path, content in parts { has_size(sizes, path, content.size) }
  }

  for _, parts in titles { add_sizes(edit sizes, parts) }
}

fn add_sizes(edit sizes: Sizes, files: Files) {
  claim every path: Text {
    sizes.has(path) == ((old sizes).has(path) or files.has(path))
  }

  claim keeps_sizes(old sizes, sizes)
  claim every path, content in files { has_size(sizes, path, content.size) }

  for path, content in files { sizes.get_or_insert(path, []).push_unique(content.size) }
}

fn add_paths(edit sizes: Sizes, paths: Set<Text>) {
  claim every path: Text {
    sizes.has(path) == ((old sizes).has(path) or paths.has(path))
  }

  claim keeps_sizes(old sizes, sizes)

  for path in paths { _ = sizes.get_or_insert(path, []) }
}
