// Says what's in the way when no sequence of packs reaches the lineup.
import ./catalog { Catalog }
import ./manifests { Content, Files, Pack }
import ./survey { Survey }

// A needed file that isn't on the drive and that no pack adds. `required_by` is the name of a pack,
// or none for a part of the lineup.
pub data Lacking { path: Text, required_by: Text? }

// A part of the lineup that the drive has right, and that loading the named pack would lose for
// good.
pub data Loss { pack: Text, path: Text }

pub type Obstacle =
  // These files would keep the lineup out of reach even if packs removed and replaced nothing.
  | lacks(List<Lacking>)
  // The packs wait for each other or undo each other. A lacking file may still get round that.
  | deadlock(List<Lacking>, List<Loss>)

pub fn why_no_plan(catalog: Catalog, survey: Survey) -> Obstacle {
  lacking = lacking_outright(catalog, survey)
  if not lacking.is_empty() { return :lacks(lacking) }
  :deadlock(lacking_for_helpful_packs(catalog, survey), losses(catalog, survey))
}

// Returns the files whose lack keeps the lineup out of reach, directly or by blocking a pack, with
// those that are nearest to the lineup first.
fn lacking_outright(catalog: Catalog, survey: Survey) -> List<Lacking> {
  (wanted, obtainable) = (catalog.lineup.files(), obtainable_files(catalog, survey))
  var found = lacking_among(wanted, none, catalog, survey)
  for at in packs_behind(wanted, catalog, (path, content) => obtainable.has((path, content))) {
    pack = catalog.packs[at]
    found.append(lacking_among(pack.requires, pack.name, catalog, survey))
  }

  found
}

// Returns the files that helpful packs lack, in the catalog's order of packs and then in byte order
// of path. A pack is helpful if it adds a file which the lineup or another such pack needs, unless
// that file is safe on the drive.
fn lacking_for_helpful_packs(catalog: Catalog, survey: Survey) -> List<Lacking> {
  wanted = catalog.lineup.files()
  helpful =
    packs_behind(wanted, catalog, (path, content) => is_safe(catalog, survey, path, content))
  var found = List<Lacking>()
  for at in helpful.sorted() {
    pack = catalog.packs[at]
    var lacking = lacking_among(pack.requires, pack.name, catalog, survey)
    lacking.sort_by(file => file.path[..])
    found.append(lacking)
  }

  found
}

// Walks back from the wanted files to the packs that add them, from those to the packs that add
// what they require, and so on, but not past a file that's in hand. Returns the packs' positions in
// the order that it meets them.
fn packs_behind(
  wanted: Files,
  catalog: Catalog,
  is_in_hand: fn(Str, Content) -> Bool,
) -> List<Int> {
  var met = Set<Int>(), pending = Deque<read Files>()
  pending.push_back(wanted)
  while pending.pop_front() is some(files) {
    for path, content in files {
      if is_in_hand(path, content) { continue }
      for at, pack in catalog.packs {
        if pack.supplies(path, content) and met.add(at) { pending.push_back(pack.requires) }
      }
    }
  }

  met.into_list()
}

fn lacking_among(
  files: Files,
  required_by: Text?,
  catalog: Catalog,
  survey: Survey,
) -> List<Lacking> {
  var found = List<Lacking>()
  for path, content in files {
    if not survey.holds(path, content) and not is_supplied(catalog, path, content) {
      found.push(Lacking { path, required_by })
    }
  }

  found
}

// The files that the drive could get if packs never removed or replaced anything.
fn obtainable_files(catalog: Catalog, survey: Survey) -> Set<(Text, Content)> {
  var files = Set<(Text, Content)>(), applied = Set<Text>()
  for path, finding in survey.findings {
    if finding is :hashed(content) { files.add((path, content)) }
  }

  loop {
    pack = catalog.packs.first_where(next => {
      not applied.has(next.name)
        and next.requires.all((path, content) => files.has((path, content)))
    }) else return files

    applied.add(pack.name)
    for path, content in pack.adds { files.add((path, content)) }
  }
}

// Returns the losses in the catalog's order of packs, and then in byte order of path.
fn losses(catalog: Catalog, survey: Survey) -> List<Loss> {
  var only_copies = List<(Text, Content)>()
  for path, content in catalog.lineup.files() {
    if survey.holds(path, content) and not is_supplied(catalog, path, content) {
      only_copies.push((path, content))
    }
  }

  only_copies.sort_by(file => file.0[..])
  var found = List<Loss>()
  for pack in catalog.packs {
    for (path, content) in only_copies {
      if removes_or_replaces(pack, path, content) { found.push(Loss { pack: pack.name, path }) }
    }
  }

  found
}

// Whether the drive has this file right, and no pack would take it away.
fn is_safe(catalog: Catalog, survey: Survey, path: Str, content: Content) -> Bool {
  survey.holds(path, content)
    and not catalog.packs.any(pack => removes_or_replaces(pack, path, content))
}

fn is_supplied(catalog: Catalog, path: Str, content: Content) -> Bool {
  catalog.packs.any(pack => pack.supplies(path, content))
}

fn removes_or_replaces(pack: Pack, path: Str, content: Content) -> Bool {
  pack.removes.has(path) or (pack.adds.get(path) is some(added) and added != content)
}
