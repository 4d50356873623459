import ./manifests { Pack }
import ./samples { lineup, pack, survey_of }

fn lacking(drive: Str, wanted: Str, packs: [Pack]) -> List<Lacking> {
  lacking_outright(Catalog(lineup([("All", wanted)]), copy packs), survey_of(drive))
}

test "names a part that no pack adds" {
  expect lacking("a=1", "a=1 b=1 c=1", [pack(adds: "b=1 c=other")])
    == [Lacking { path: "c", required_by: none }]
}

test "follows blocked packs back to the file that blocks them" {
  packs = [pack("dec", requires: "a=1", adds: "b=1"), pack("jan", requires: "b=1", adds: "c=1")]
  expect lacking("a=damaged", "c=1", packs) == [Lacking { path: "a", required_by: "dec" }]
  expect lacking("", "c=1", packs + [pack("full", adds: "c=1")]).is_empty()
}

test "blames no file when packs wait for each other" {
  circle = [pack("a", requires: "b=1", adds: "a=1"), pack("b", requires: "a=1", adds: "b=1")]
  expect lacking("", "a=1", circle).is_empty()
}

// The paths that are named for each pack, where a pack would lose the only copy of `classic`.
fn named(drive: Str, wanted: Str, packs: [Pack]) -> Text {
  all = packs + [pack("jan", adds: "new=1", removes: "classic")]
  catalog = Catalog(lineup([("All", "classic=1 new=1 {wanted}"[..])]), all)
  lacking_for_helpful_packs(catalog, survey_of("classic=1 {drive}"))
    .map(file => "{file.required_by else "lineup"}:{file.path}")
    .join(" ")
}

test "a pack is helpful unless the file that it adds is right, and safe from every pack" {
  restores = pack("oct", requires: "key=1", adds: "film=1")
  expect named("film=1", "film=1", [restores]) == ""
  expect named("film=1", "film=1", [restores, pack(adds: "film=1")]) == ""
  expect named("film=1", "film=1", [restores, pack(adds: "film=2")]) == "oct:key"
  expect named("film=1", "film=1", [restores, pack(removes: "film")]) == "oct:key"
  expect named("film=damaged", "film=1", [restores]) == "oct:key"
  expect named("film=2", "film=2", [restores]) == ""
}

test "a pack that adds what a helpful pack requires is helpful too, unless that file is safe" {
  packs = [pack("nov", requires: "index=1", adds: "classic=1"), pack("oct", 1, "key=1", "index=1")]
  expect named("", "", packs) == "oct:key"
  expect named("index=1", "", packs) == ""
  expect named("index=1", "", packs + [pack(removes: "index")]) == "oct:key"
}

test "the files that helpful packs lack go by pack and then by path, once for each pack" {
  packs = [
    pack("a", requires: "key=1", adds: "classic=1", month: 3),
    pack("b", requires: "key=1 here=1 a/b=1 a-b=1 new=1", adds: "classic=1", month: 2),
  ]
  expect named("here=1", "", packs) == "b:a-b b:a/b b:key a:key"
}
