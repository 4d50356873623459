// The two kinds of manifest: one for each update pack, and one for this month's lineup.
import json { Json }
import time

// The file at the top of the drive that holds its version label.
pub const label_path = "VERSION"

pub type Digest = Text
  where it.size == 64 and it.bytes.all(b => b is '0'..='9' | 'a'..='f'),
    "must be 64 hex digits in lower case"

// What a file has to hold.
pub data Content is Json { size: Size, sha256: Digest }

// Files by their paths below the top of the drive.
pub type Files = Map<Text, Content>

// A title with no parts would count as playable on any drive.
pub type Parts = Files where it.size > 0, "must have at least one part"

pub data Pack is Json {
  name: Text,
  released: time.Date,
  bytes: Size,
  requires: Files = Map(),
  adds: Files = Map(),
  removes: Set<Text> = Set(),
  titles: Map<Text, Parts> = Map(),
}

pub fn Pack.supplies(self, path: Str, content: Content) -> Bool { @adds.get(path) == content }

// Whether the pack requires this file, or has it as a part of a title.
pub fn Pack.relies_on(self, path: Str, content: Content) -> Bool {
  @requires.get(path) == content or @titles.any((_, parts) => parts.get(path) == content)
}

// Whether the pack's manifest has this file, in any of its lists.
pub spec fn Pack.lists(self, path: Str, content: Content) -> Bool {
  @requires.get(path) == content or @adds.get(path) == content or has_part(@titles, path, content)
}

pub spec fn Pack.names(self, path: Str) -> Bool {
  @requires.has(path) or @adds.has(path) or @removes.has(path) or names_part(@titles, path)
}

pub spec fn has_part(titles: Map<Text, Parts>, path: Str, content: Content) -> Bool {
  any _, parts in titles { parts.get(path) == content }
}

pub spec fn names_part(titles: Map<Text, Parts>, path: Str) -> Bool {
  any _, parts in titles { parts.has(path) }
}

pub data Lineup is Json {
  version: Text,
  titles: Map<Text, Parts>,
  withdrawn: Map<Text, Parts> = Map(),
}

pub spec fn Lineup.lists(self, path: Str, content: Content) -> Bool {
  has_part(@titles, path, content) or has_part(@withdrawn, path, content)
}

pub spec fn Lineup.names(self, path: Str) -> Bool {
  names_part(@titles, path) or names_part(@withdrawn, path)
}

// Titles that share a path need the same content there.
pub spec fn Lineup.titles_agree(self) -> Bool {
  every _, parts in @titles {
    every _, other_parts in @titles {
      every path, content in parts {
        not other_parts.has(path) or other_parts.get(path) == content
      }
    }
  }
}

// The parts of all the titles. `parse_lineup` has checked that they agree on any that they share.
pub fn Lineup.files(self) -> Files {
  claim every path, content in result { has_part(@titles, path, content) }
  claim every path: Text { result.has(path) == names_part(@titles, path) }
  claim if @titles_agree() {
    every _, parts in @titles {
      every path, content in parts { result.get(path) == content }
    }
  }

  var files = Map<Text, Content>()
  for _, parts in @titles {
    for path, content in parts { files[path] = content }
  }

  files
}

pub type Invalid =
  | bad_path(Text)
  | names_label
  | added_and_removed(Text)
  | no_titles
  | two_contents(Text)

pub fn Invalid.message(self) -> Text {
  match self {
    :bad_path(path) => "{json.quote(path)} isn't a plain path below the top of the drive"
    :names_label => "{label_path} is the drive's label, so it can't be in a manifest"
    :added_and_removed(path) => "{json.quote(path)} is both added and removed"
    :no_titles => "the lineup has no titles"
    :two_contents(path) => "two titles need different contents in {json.quote(path)}"
  }
}

// Whether what's found at this path could depend on the label. FAT and exFAT drives ignore case.
// Below a label that's a file, a path is missing, but below one that's a link, it isn't.
pub spec fn involves_label(path: Str) -> Bool {
  path.upper_ascii() == "VERSION" or path.upper_ascii().starts_with("VERSION/")
}

// Each file has just one spelling, so that paths can be compared as text.
fn check_path(path: Str) {
  claim if succeeds { not involves_label(path) }

  if path.has(0) or path.split('/').any(name => name == "" or name == "." or name == "..") {
    fail Invalid.bad_path(path)
  }

  // If a manifest could name the label, the label would count as evidence.
  upper = path.upper_ascii()
  if upper == label_path or upper.starts_with("{label_path}/") { fail Invalid.names_label }
}

fn check_paths(files: Files) {
  claim if succeeds {
    every path, _ in files { not involves_label(path) }
  }

  for path, _ in files { check_path(path) }
}

pub fn parse_pack(source: [u8]) -> Pack {
  claim if succeeds {
    every path: Text {
      if result.names(path) { not involves_label(path) }
    }
  }

  pack = json.decode_strict<Pack>(source)
  check_paths(pack.requires)
  check_paths(pack.adds)
  for path in pack.removes {
    check_path(path)
    if pack.adds.has(path) { fail Invalid.added_and_removed(path) }
  }

  for _, parts in pack.titles { check_paths(parts) }
  pack
}

pub fn parse_lineup(source: [u8]) -> Lineup {
  claim if succeeds { result.titles_agree() }
  claim if succeeds {
    every path: Text {
      if result.names(path) { not involves_label(path) }
    }
  }

  lineup = json.decode_strict<Lineup>(source)
  if lineup.titles.is_empty() { fail Invalid.no_titles }
  var seen = Map<Text, Content>()
  for _, parts in lineup.titles {
    invariant every name, earlier in lineup.titles {
      _rest.has(name) or every path, content in earlier { seen.get(path) == content }
    }

    check_paths(parts)
    add_agreeing(edit seen, parts)
  }

  for _, parts in lineup.withdrawn { check_paths(parts) }
  lineup
}

fn add_agreeing(edit seen: Files, parts: Files) {
  claim every path, content in old seen { seen.get(path) == content }
  claim if succeeds {
    every path, content in parts { seen.get(path) == content }
  }

  for path, content in parts {
    if seen.get_or_insert(path, content) != content { fail Invalid.two_contents(path) }
  }
}
