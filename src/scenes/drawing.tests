// Draws random drives and packs. There are only a few paths, so that they often meet.
import random
import ../manifests { Pack }
import ../samples { pack }

pub const paths: List<Text> = ["a", "b", "film/c", "film/d"]

// Two editions have the same size, so that only the hash tells them apart.
pub const editions: List<Text> = ["one", "one", "two", "three"]

pub fn draw_listing(edit rng: random.Rng, texts: [Text], percent: Int) -> Text {
  var listing = ""
  for path in paths {
    if rng.below(100) < percent { listing.add("{path}={texts[rng.below(texts.size)]} ") }
  }

  listing
}

pub fn draw_pack(edit rng: random.Rng, name: Str) -> Pack {
  adds = draw_listing(edit rng, editions, 50)
  removed = paths[rng.below(paths.size)]
  removes = if adds.contains("{removed}=") { "" } else { removed }
  pack(name, rng.below(9), draw_listing(edit rng, editions, 10), adds, removes, 1 + rng.below(3))
}

// The packs p0, p1 and so on.
pub fn draw_packs(edit rng: random.Rng, count: Int) -> List<Pack> {
  var packs = List<Pack>()
  for at in 0..count { packs.push(draw_pack(edit rng, "p{at}")) }
  packs
}
