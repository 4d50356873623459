// Finds paths that would be one file, or a file and its folder, on a drive that ignores case.
import json
import ./sizes { Sizes }

// Whether `outer` is `inner` or one of its folders, on a drive that ignores the case of A to Z.
pub spec fn encloses(outer: Str, inner: Str) -> Bool {
  inner.lower_ascii() == outer.lower_ascii()
    or inner.lower_ascii().starts_with(outer.lower_ascii() + "/")
}

// Two paths, of which `outer` is `inner` or one of its folders when case is ignored.
data Overlap { outer: Text, inner: Text }

pub fn overlap_among(paths: Sizes) -> Overlap? {
  claim if result is some(found) {
    paths.has(found.outer)
      and paths.has(found.inner)
      and found.outer != found.inner
      and encloses(found.outer, found.inner)
  }

  claim if result is none {
    every outer, _ in paths {
      every inner, _ in paths {
        if encloses(outer, inner) { outer == inner }
      }
    }
  }

  var spellings = Map<Text, Text>()  // Each path, by its lower case
  for inner, _ in paths {
    invariant every lower, path in spellings { paths.has(path) and lower == path.lower_ascii() }
    invariant every path, _ in paths {
      _rest.has(path) or spellings.get(path.lower_ascii()) == path
    }

    outer = spellings.get_or_insert(inner.lower_ascii(), inner)
    if outer != inner { return Overlap { outer, inner } }
  }

  for lower, inner in spellings {
    if folder_in(spellings, lower) is some(outer) { return Overlap { outer, inner } }
  }

  none
}

// Returns the spelling of a folder of `lower`, if there's one.
fn folder_in(spellings: Map<Text, Text>, lower: Str) -> Text? {
  claim if result is some(found) {
    any folder, spelling in spellings { spelling == found and lower.starts_with(folder + "/") }
  }

  claim if result is none {
    every folder, _ in spellings { not lower.starts_with(folder + "/") }
  }

  for at, byte in lower.bytes {
    if byte == '/' and spellings.get(lower[..at]) is some(spelling) { return spelling }
  }

  none
}

pub fn Overlap.message(self) -> Text {
  (outer, inner) = (json.quote(@outer), json.quote(@inner))
  if @inner.starts_with("{@outer}/") {
    "the manifests use {outer} as a file and as a folder"
  } else if @inner.size == @outer.size {
    "the manifests use {outer} and {inner}, which are one file on a drive that ignores case"
  } else {
    "the manifests use {outer} as a file, but it's a folder of {inner} on a drive that ignores case"
  }
}
