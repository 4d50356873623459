// What was found on the drive. It has no place for the version label, so nothing that's worked out
// from a Survey can depend on that.
import system { FsError }
import ./manifests { Content, Files }

pub type Finding =
  | missing
  | hashed(Content)
  | wrong_size(Int)  // No manifest gives this size for the path, so the file wasn't read.
  | not_a_file       // A link, something behind a link, a folder, a pipe or a device
  | unreadable(FsError)

// A path with no finding counts as missing. In a real survey, each path of a manifest has one.
pub data Survey {
  findings: Map<Text, Finding>,
  // The missing paths that have a file in place of one of their folders
  blocked: Set<Text> = Set(),
}

pub fn Survey.holds(self, path: Str, content: Content) -> Bool {
  claim result
    == (@findings.get(path) is some(:hashed(found))
      and found.size == content.size
      and found.sha256 == content.sha256)

  @findings.get(path) is some(:hashed(found)) and found == content
}

pub fn Survey.finding(self, path: Str) -> Finding { @findings.get(path) else :missing }

pub fn Survey.count_held(self, files: Files) -> Int {
  files.count((path, content) => @holds(path, content))
}

// Why a path needs a look. `blocked` is for one that has a file in place of one of its folders.
pub type Trouble = not_a_file | unreadable(FsError) | blocked

// A file that's simply missing, or has the wrong size or contents, is no trouble.
pub fn Survey.trouble_at(self, path: Str) -> Trouble? {
  match @finding(path) {
    :not_a_file => :not_a_file
    :unreadable(reason) => :unreadable(reason)
    :missing if @blocked.has(path) => :blocked
    :missing | :wrong_size(_) | :hashed(_) => none
  }
}

// The paths that need a look, in byte order.
pub fn Survey.troubles(self) -> List<(Text, Trouble)> {
  var found = List<(Text, Trouble)>()
  for path, _ in @findings {
    if @trouble_at(path) is some(trouble) { found.push((path, trouble)) }
  }

  found.sort_by(each => each.0[..])
  found
}
