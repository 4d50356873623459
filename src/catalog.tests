import ./samples { lineup, pack }

pub fn film() -> Lineup { lineup([("Film", "film/video=1")]) }

test "refuses manifests that disagree with each other" {
  expect Catalog(film(), [pack("jan"), pack("jan", month: 2)]) fails BadCatalog {
    message: `two packs are named "jan"`,
  }

  expect Catalog(film(), [pack(removes: "film")]) fails BadCatalog {
    message: `the manifests use "film" as a file and as a folder`,
  }
}

// A pack that names this path in one of its four lists.
fn naming(name: Str, path: Str) -> Pack {
  file = "{path}=1"
  each(pack(name, requires: file), pack(name, adds: file), pack(name, removes: path), Pack {
    ..pack(name),
    titles: samples.titles([("Old", file[..])]),
  })
}

test "refuses paths that overlap when case is ignored, in any lists and in either order" {
  (one, other) = each(("az", "AZ"), ("A", "a/b"), ("a/B", "A/b/c/d"), ("é/a", "é/A"))
  packs = [naming("p", one), naming(each("o", "q"), other)]
  _ = Catalog(film(), packs) catch e {
    expect [json.quote(one), json.quote(other), "case"].all(word => e.message.contains(word))
    return
  }

  panic("the manifests were accepted")
}

test "accepts folders in two cases, and takes only A to Z to have a case" {
  listing = each("Film/a=1 film/b=1", "A=1 ab/c=1", "É=1 é=1", "@=1 `=1", "k=1 \u{212a}=1")
  expect Catalog(film(), [pack(adds: listing)]) succeeds
}

pub fn withdrawing(title: Str, parts: Str) -> Lineup {
  lineup([("Film", "film/video=1"), ("Song", "song=1")], withdrawn: [(title, parts)])
}

test "keeps a withdrawn title's paths apart from the others" {
  expect Catalog(withdrawing("Old", each("film=1", "Song=1", "song/a=1")), []) fails BadCatalog {
    ..,
  }
}

test "refuses to withdraw a title of the lineup" {
  expect Catalog(withdrawing("Film", "old=1"), []) fails BadCatalog {
    message: `"Film" is both withdrawn and in the lineup`,
  }
}

test "refuses to withdraw a title that the lineup's files would keep playable" {
  shared = each("song=1", "film/video=1 song=1")
  refusal = BadCatalog {
    message: `"Old" is withdrawn, but the lineup has every part of one of its editions`,
  }

  expect Catalog(withdrawing("Old", shared), []) fails refusal
  describing = Pack { ..pack(), titles: samples.titles([("Old", shared)]) }
  expect Catalog(withdrawing("Old", "old=1"), [pack("other"), describing]) fails refusal
  expect Catalog(withdrawing("Other", "old=1"), [describing]) succeeds
  expect Catalog(withdrawing("Old", each("song=2", "song=1 old=1")), []) succeeds
}
