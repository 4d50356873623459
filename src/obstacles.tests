import ./manifests { Pack }
import ./samples { lineup, pack, survey_of }

fn lacking(drive: Str, wanted: Str, packs: [Pack]) -> List<Unsupplied> {
  unsupplied_files(Catalog(lineup([("All", wanted)]), copy packs), survey_of(drive))
}

test "names a part that no pack adds" {
  expect lacking("a=1", "a=1 b=1 c=1", [pack(adds: "b=1 c=other")])
    == [Unsupplied { path: "c", required_by: none }]
}

test "follows blocked packs back to the file that blocks them" {
  packs = [pack("dec", requires: "a=1", adds: "b=1"), pack("jan", requires: "b=1", adds: "c=1")]
  expect lacking("a=damaged", "c=1", packs) == [Unsupplied { path: "a", required_by: "dec" }]
  expect lacking("", "c=1", packs + [pack("full", adds: "c=1")]).is_empty()
}

test "blames no file when packs wait for each other" {
  circle = [pack("a", requires: "b=1", adds: "a=1"), pack("b", requires: "a=1", adds: "b=1")]
  expect lacking("", "a=1", circle).is_empty()
}
