import ./samples { lineup, pack, titles }

const abc = "ba7816bf8f01cfea414140de5dae2223b00361a396177a9cb410ff61f20015ad"

fn pack_adding(size: Str, digest: Str) -> Text {
  file = `{"size": SIZE, "sha256": "DIGEST"}`.replace("SIZE", size).replace("DIGEST", digest)
  `{"name": "p", "released": "2026-01-01", "bytes": 9, "adds": {"a/b": FILE}}`.replace("FILE", file)
}

test "reads a pack, whose lists may be left out" {
  expect parse_pack(pack_adding("3", abc)) == pack("p", 9, adds: "a/b=abc")
}

test "refuses a bad size, a bad digest and a misspelled field" {
  source = each(
    pack_adding("-1", abc),
    pack_adding("3", abc[1..]),
    pack_adding("3", abc.upper_ascii()),
    pack_adding("3", abc).replace("adds", "require"),
  )
  expect parse_pack(source) fails json.Error { .. }
}

test "refuses a path that leaves the drive or has a second spelling" {
  path = each("/a", "../a", "a/../b", "a//b", "./a", "a/", "a\0b")
  file = "{path}=x"
  bad = each(pack(requires: file), pack(adds: file), pack(removes: path), Pack {
    ..pack(),
    titles: titles([("Film", file[..])]),
  })

  expect parse_pack(json.encode(bad)) fails Invalid.bad_path(path)
  expect parse_lineup(json.encode(lineup([("Film", file[..])]))) fails Invalid.bad_path(path)
}

test "refuses a pack that names the label or contradicts itself" {
  expect parse_pack(json.encode(pack(adds: "VERSION=jan"))) fails Invalid.names_label
  expect parse_pack(json.encode(pack(adds: "a=1", removes: "a"))) fails Invalid.added_and_removed(
    "a"
  )
}

test "refuses a path below the label, but not one that's only like it" {
  expect parse_pack(json.encode(pack(removes: "VERSION/x"))) fails Invalid.names_label
  expect parse_lineup(json.encode(lineup([("Film", "VERSION/x=1")]))) fails Invalid.names_label
  expect parse_pack(json.encode(pack(adds: "VERSIONS=1 film/VERSION=1"))) succeeds
}

test "refuses the label in another case, which is the same file on a FAT drive" {
  expect parse_pack(
    json.encode(pack(requires: each("version=jan", "Version/x=1")))
  ) fails Invalid.names_label
}

test "titles may share a part, if they agree on it" {
  agreed = lineup([("One", "a=1 logo=1"), ("Two", "b=1 logo=1")])
  expect parse_lineup(json.encode(agreed)) == agreed
  expect parse_lineup(json.encode(lineup([
    ("One", "logo=1"),
    ("Two", "logo=2"),
  ]))) fails Invalid.two_contents("logo")
}

test "refuses a lineup that any drive would match" {
  expect parse_lineup(`{"version": "jan", "titles": {}}`) fails Invalid.no_titles
  expect parse_lineup(`{"version": "jan", "titles": {"Film": {}}}`) fails json.Error { .. }
}

test "a withdrawn title's paths follow the same rules, and it needs a part" {
  film = [("Film", "video=1")]
  path = each("/a", "../a", "a//b", "a/")
  expect parse_lineup(json.encode(lineup(film, [("Old", "{path}=1"[..])]))) fails Invalid.bad_path(
    path
  )
  expect parse_lineup(json.encode(lineup(film, [("Old", "Version=1")]))) fails Invalid.names_label
  no_parts = json.encode(lineup(film)).replace(`"withdrawn":{}`, `"withdrawn":{"Old":{}}`)
  expect parse_lineup(no_parts) fails json.Error { .. }
}

test "withdrawn titles needn't agree on a path, with the lineup or with each other" {
  reused = lineup([("Film", "slot=3")], withdrawn: [("Old", "slot=2"), ("Older", "slot=1")])
  expect parse_lineup(json.encode(reused)) == reused
}
