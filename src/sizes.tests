import ./catalog { film, withdrawing }
import ./samples { pack }

test "lists every path with its sizes" {
  titled = Pack { ..pack("q"), titles: samples.titles([("Old", "old=1234")]) }
  catalog = Catalog(film(), [pack(requires: "a=1", adds: "a=22", removes: "b"), titled])
  sizes = sizes_by_path(catalog)
  expect sizes.size == 4 and sizes["film/video"] == [1] and sizes["old"] == [4]
  expect sizes["a"] == [1, 2] and sizes["b"].is_empty()
}

test "lists a withdrawn title's paths too" {
  sizes = sizes_by_path(Catalog(withdrawing("Old", "old=1234 song=22"), []))
  expect sizes["old"] == [4] and sizes["song"] == [1, 2]
}
