// Reads the media drive. The drive isn't trusted, so no link on it is followed, and only regular
// files are opened.
import codec
import cores
import file_details
import io
import sha256 { Sha256 }
import system { FileKind, FileTime, FsError }
import ./manifests { Content }
import ./sizes { Sizes, has_size }
import ./survey { Finding, Survey }

// What tells that a file has changed. A program can put `modified` back, but not `changed`. The
// inode is left out because FAT and exFAT drives renumber files that nobody has touched.
data Stamp { kind: FileKind, size: Int, modified: FileTime, changed: FileTime }

type Look = nothing | blocked | found(Stamp) | failed(FsError)
type Reading = hashed(Content) | failed(FsError)

pub data BeingLoaded {}

// Takes a shared flock on the folder, which other surveys may hold too. Returns none if the file
// system has no such locks.
pub fn keep_loaders_out(top: io.Folder) -> io.Lock? {
  top.lock(wait: 0s, shared: true) catch e {
    if e.reason is :unsupported { return none }
    if e.reason is :busy { fail BeingLoaded {} }
    fail e
  }
}

// A file is passed over for its size only if that size isn't listed for it.
spec fn skips_only_unlisted(findings: Map<Text, Finding>, sizes: Sizes) -> Bool {
  every path, finding in findings {
    if finding is :wrong_size(size) { not has_size(sizes, path, size) }
  }
}

// Surveys each path of `sizes`, which has the sizes that are worth hashing there. Fails with
// :changed if one of the files changes meanwhile, since the findings might then describe a drive
// that never existed.
pub fn take_survey(top: io.Folder, sizes: Sizes) -> Survey {
  claim if succeeds {
    every path: Text { result.findings.has(path) == sizes.has(path) }
  }

  claim if succeeds { skips_only_unlisted(result.findings, sizes) }

  paths = sizes.keys()
  looks = cores.map(paths, path => look_at(top, path))
  var findings = Map<Text, Finding>(), blocked = Set<Text>(), to_hash = List<(Text, Int)>()
  for at, path in paths {
    invariant every surveyed, _ in findings { sizes.has(surveyed) }
    invariant every file in to_hash { sizes.has(file.0) }
    invariant every i in 0..at {
      findings.has(paths[i]) or to_hash.any(file => file.0 == paths[i])
    }

    invariant skips_only_unlisted(findings, sizes)

    match looks[at] {
      :nothing => findings[path] = :missing
      :blocked => {
        findings[path] = :missing
        blocked.add(path)
      }
      :failed(reason) => findings[path] = finding_for(reason)
      :found(stamp) if stamp.kind != :file => findings[path] = :not_a_file
      :found(stamp) if sizes[path].any(size => size == stamp.size) =>
        to_hash.push((path, stamp.size))
      :found(stamp) => findings[path] = :wrong_size(stamp.size)
    }
  }

  // The largest go first, so that one long film doesn't keep a single core busy at the end.
  to_hash.sort_by_int(((_, size)) => -size)
  for at, reading in cores.map(to_hash, ((path, _)) => hash_file(top, path)) {
    invariant every surveyed, _ in findings { sizes.has(surveyed) }
    invariant every path in paths {
      findings.has(path) or any i in at..to_hash.size { to_hash[i].0 == path }
    }

    invariant skips_only_unlisted(findings, sizes)

    findings[to_hash[at].0] = match reading {
      :hashed(content) => :hashed(content)
      :failed(reason) => finding_for(reason)
    }
  }

  for at, look in cores.map(paths, path => look_at(top, path)) {
    if look != looks[at] { fail top.error(paths[at], :changed) }
  }

  Survey { findings, blocked }
}

fn look_at(top: io.Folder, path: Str) -> Look {
  metadata = file_details.metadata_in(top, path) catch e {
    if not is_about_file(e.reason) { fail e }
    return :failed(e.reason)
  }

  found = metadata else return if is_blocked(top, path) { :blocked } else { :nothing }
  :found(Stamp {
    kind: found.kind,
    size: found.size,
    modified: found.modified,
    changed: found.changed,
  })
}

// Whether something above this missing path is neither a folder nor a link.
fn is_blocked(top: io.Folder, path: Str) -> Bool {
  top.with_parent(path, (_, _) => false) catch e {
    if e.reason is not :missing | :not_folder and not is_about_file(e.reason) { fail e }
    e.reason is :not_folder
  }
}

fn hash_file(top: io.Folder, path: Str) -> Reading {
  var hash = Sha256.new()
  top.open(path).read_with(chunk => hash.add(chunk)) catch e {
    if not is_about_file(e.reason) { fail e }
    return :failed(e.reason)
  }

  :hashed(Content { size: hash.size(), sha256: codec.hex(hash.digest()) })
}

// A bad sector or a wrong mode is a finding. Anything else, such as too many open files, says
// nothing about the drive, and ends the survey.
fn is_about_file(reason: FsError) -> Bool { reason is :link | :denied | :invalid | :other }

fn finding_for(reason: FsError) -> Finding {
  if reason is :link { :not_a_file } else { :unreadable(reason) }
}
