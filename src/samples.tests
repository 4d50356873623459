// Builds manifests for tests. A file is written as "path=text", and a list of them has spaces
// between, as in "film=v1 audio=v2".
import codec
import sha256
import time
import ./manifests { Content, Files, Lineup, Pack, Parts }
import ./survey { Survey }

pub fn content(text: Str) -> Content {
  Content { size: text.size, sha256: codec.hex(sha256.sha256(text)) }
}

pub fn files(listing: Str) -> Files {
  var result = Map<Text, Content>()
  for word in listing.words() {
    (path, some(text)) = word.cut('=') else panic("a sample file needs an =")
    result[path] = content(text)
  }

  result
}

pub fn titles(listings: [(Str, Str)]) -> Map<Text, Parts> {
  var result = Map<Text, Parts>()
  for (name, parts) in listings { result[name] = files(parts) }
  result
}

pub fn lineup(listings: [(Str, Str)], withdrawn: [(Str, Str)] = []) -> Lineup {
  Lineup { version: "jan", titles: titles(listings), withdrawn: titles(withdrawn) }
}

// Month 1 is January 2026.
pub fn pack(
  name: Str = "p",
  bytes: Size = 1,
  requires: Str = "",
  adds: Str = "",
  removes: Str = "",
  month: Int = 1,
) -> Pack {
  var removed = Set<Text>()
  for path in removes.words() { removed.add(path) }
  date = "{2026 + (month - 1) / 12}-{((month - 1) % 12 + 1).zero_pad(2)}-01"
  Pack {
    name,
    released: time.Date.read(date) else panic("no such month"),
    bytes,
    requires: files(requires),
    adds: files(adds),
    removes: removed,
  }
}

// A survey of a drive that holds just these files.
pub fn survey_of(listing: Str) -> Survey {
  var survey = Survey { findings: Map() }
  for path, found in files(listing) { survey.findings[path] = :hashed(found) }
  survey
}
