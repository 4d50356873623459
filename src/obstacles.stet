// Says what's in the way when no sequence of packs reaches the lineup.
import ./catalog { Catalog }
import ./manifests { Content, Files, Pack }
import ./survey { Survey }

// A file that isn't on the drive and that no pack adds. `required_by` is the name of a pack, or
// none for a part of the lineup.
pub data Unsupplied { path: Text, required_by: Text? }

// Returns the files whose lack keeps the lineup out of reach, directly or by blocking a pack. There
// may be none, if the packs only wait for each other or undo each other.
pub fn unsupplied_files(catalog: Catalog, survey: Survey) -> List<Unsupplied> {
  obtainable = obtainable_files(catalog, survey)
  var found = List<Unsupplied>(), blocked = Set<Text>(), pending = Deque<(Files, Text?)>()
  pending.push_back((catalog.lineup.files(), none))
  while pending.pop_front() is some((files, required_by)) {
    for path, content in files {
      if obtainable.has((path, content)) { continue }
      if not is_supplied(catalog, path, content) { found.push(Unsupplied { path, required_by }) }
      for pack in catalog.packs {
        if pack.supplies(path, content) and blocked.add(pack.name) {
          pending.push_back((pack.requires, pack.name))
        }
      }
    }
  }

  found
}

// The files that the drive could get if packs never removed or replaced anything.
fn obtainable_files(catalog: Catalog, survey: Survey) -> Set<(Text, Content)> {
  var files = Set<(Text, Content)>(), applied = Set<Text>()
  for path, finding in survey.findings {
    if finding is :hashed(content) { files.add((path, content)) }
  }

  loop {
    pack = catalog.packs.first_where(next => {
      not applied.has(next.name)
        and next.requires.all((path, content) => files.has((path, content)))
    }) else return files

    applied.add(pack.name)
    for path, content in pack.adds { files.add((path, content)) }
  }
}

// Returns the files that a helpful pack requires, and that neither the drive nor a pack has, in the
// catalog's order of packs and then in byte order of path. One of them may be all that keeps packs
// from undoing each other.
pub fn lacking_for_helpful_packs(catalog: Catalog, survey: Survey) -> List<Unsupplied> {
  helpful = helpful_packs(catalog, survey)
  var found = List<Unsupplied>()
  for pack in catalog.packs {
    if not helpful.has(pack.name) { continue }
    for path in pack.requires.keys().sorted() {
      content = pack.requires[path]
      if not survey.holds(path, content) and not is_supplied(catalog, path, content) {
        found.push(Unsupplied { path, required_by: pack.name })
      }
    }
  }

  found
}

// The names of the packs that add a file which the lineup or another such pack needs, unless that
// file is safe on the drive.
fn helpful_packs(catalog: Catalog, survey: Survey) -> Set<Text> {
  var helpful = Set<Text>(), pending: List<Files> = [catalog.lineup.files()]
  while pending.pop() is some(files) {
    for path, content in files {
      is_safe = survey.holds(path, content)
        and not catalog.packs.any(pack => removes_or_replaces(pack, path, content))
      if is_safe { continue }
      for pack in catalog.packs {
        if pack.supplies(path, content) and helpful.add(pack.name) { pending.push(pack.requires) }
      }
    }
  }

  helpful
}

fn is_supplied(catalog: Catalog, path: Str, content: Content) -> Bool {
  catalog.packs.any(pack => pack.supplies(path, content))
}

fn removes_or_replaces(pack: Pack, path: Str, content: Content) -> Bool {
  pack.removes.has(path) or (pack.adds.get(path) is some(added) and added != content)
}

// A part of the lineup that the drive has right, and that loading the named pack would lose for
// good.
pub data Loss { pack: Text, path: Text }

// Returns the losses in the catalog's order of packs, and then in byte order of path.
pub fn losses(catalog: Catalog, survey: Survey) -> List<Loss> {
  only_copies = catalog.lineup.files()
    .filter(
      (path, content) => survey.holds(path, content) and not is_supplied(catalog, path, content)
    )
    .keys()
    .sorted()

  var found = List<Loss>()
  for pack in catalog.packs {
    for path in only_copies {
      // No pack adds the right contents, so whatever this one adds there is wrong.
      if pack.removes.has(path) or pack.adds.has(path) {
        found.push(Loss { pack: pack.name, path })
      }
    }
  }

  found
}
