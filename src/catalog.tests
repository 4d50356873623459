import system { FakeDisk }
import ./samples { lineup, pack }

with Fs, Disk, FileInfo, FileControl = FakeDisk.new()

fn film() -> Lineup { lineup([("Film", "film/video=1")]) }

test "loads the packs in order of release, and skips other files" {
  Fs.write_file("u/lineup.json", json.encode(film()))
  Fs.write_file("u/packs/1.json", json.encode(pack("feb", month: 2)))
  Fs.write_file("u/packs/2.JSON", json.encode(pack("jan", month: 1)))
  Fs.write_file("u/packs/._1.json", "left by a Mac")
  Fs.write_file("u/packs/1.tar", "the pack itself")
  expect load("u") == Catalog { lineup: film(), packs: [pack("jan"), pack("feb", month: 2)] }
}

test "a manifest that can't be used is named" {
  expect load("u") fails BadCatalog { message: `"u/lineup.json": no such file or folder` }
  Fs.write_file("u/lineup.json", json.encode(film()))
  expect load("u") fails BadCatalog { message: `"u/packs": no such file or folder` }
  Fs.write_file("u/packs/1.json", json.encode(pack(adds: "a=1", removes: "a")))
  expect load("u") fails BadCatalog { message: `"u/packs/1.json": "a" is both added and removed` }
}

test "refuses manifests that disagree with each other" {
  expect Catalog(film(), [pack("jan"), pack("jan", month: 2)]) fails BadCatalog {
    message: `two packs are named "jan"`,
  }

  expect Catalog(film(), [pack(removes: "film")]) fails BadCatalog {
    message: `the manifests use "film" as a file and as a folder`,
  }
}

// A pack that names this path in one of its four lists.
fn naming(name: Str, path: Str) -> Pack {
  file = "{path}=1"
  each(pack(name, requires: file), pack(name, adds: file), pack(name, removes: path), Pack {
    ..pack(name),
    titles: samples.titles([("Old", file[..])]),
  })
}

test "refuses paths that overlap when case is ignored, in any lists and in either order" {
  (one, other) = each(("az", "AZ"), ("A", "a/b"), ("a/B", "A/b/c/d"), ("é/a", "é/A"))
  packs = [naming("p", one), naming(each("o", "q"), other)]
  _ = Catalog(film(), packs) catch e {
    expect [json.quote(one), json.quote(other), "case"].all(word => e.message.contains(word))
    return
  }

  panic("the manifests were accepted")
}

test "accepts folders in two cases, and takes only A to Z to have a case" {
  listing = each("Film/a=1 film/b=1", "A=1 ab/c=1", "É=1 é=1", "@=1 `=1", "k=1 \u{212a}=1")
  expect Catalog(film(), [pack(adds: listing)]) succeeds
}

test "lists every path with its sizes" {
  titled = Pack { ..pack("q"), titles: samples.titles([("Old", "old=1234")]) }
  catalog = Catalog(film(), [pack(requires: "a=1", adds: "a=22", removes: "b"), titled])
  sizes = catalog.sizes_by_path()
  expect sizes.size == 4 and sizes["film/video"] == [1] and sizes["old"] == [4]
  expect sizes["a"] == [1, 2] and sizes["b"].is_empty()
}

fn withdrawing(title: Str, parts: Str) -> Lineup {
  lineup([("Film", "film/video=1"), ("Song", "song=1")], withdrawn: [(title, parts)])
}

test "lists a withdrawn title's paths too, and keeps them apart from the others" {
  sizes = Catalog(withdrawing("Old", "old=1234 song=22"), []).sizes_by_path()
  expect sizes["old"] == [4] and sizes["song"] == [1, 2]
  expect Catalog(withdrawing("Old", each("film=1", "Song=1", "song/a=1")), []) fails BadCatalog {
    ..,
  }
}

test "refuses to withdraw a title of the lineup" {
  expect Catalog(withdrawing("Film", "old=1"), []) fails BadCatalog {
    message: `"Film" is both withdrawn and in the lineup`,
  }
}

test "refuses to withdraw a title that the lineup's files would keep playable" {
  shared = each("song=1", "film/video=1 song=1")
  refusal = BadCatalog {
    message: `"Old" is withdrawn, but the lineup has every part of one of its editions`,
  }

  expect Catalog(withdrawing("Old", shared), []) fails refusal
  describing = Pack { ..pack(), titles: samples.titles([("Old", shared)]) }
  expect Catalog(withdrawing("Old", "old=1"), [pack("other"), describing]) fails refusal
  expect Catalog(withdrawing("Other", "old=1"), [describing]) succeeds
  expect Catalog(withdrawing("Old", each("song=2", "song=1 old=1")), []) succeeds
}
