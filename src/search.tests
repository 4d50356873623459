// Compares the planner with a slow model, which tries every pack on every drive that it can reach.
import random
import ./catalog { Catalog }
import ./plan
import ./samples

// A drive, or a list of files, has an edition for each path, with 0 for none.
type Editions = List<Int>

data ModelPack { bytes: Size, requires: Editions, adds: Editions, removes: List<Bool> }

fn has_all(drive: Editions, files: Editions) -> Bool {
  for path, edition in files {
    if edition != 0 and drive[path] != edition { return false }
  }

  true
}

fn loaded(drive: Editions, pack: ModelPack) -> Editions {
  List.filled_by(drive.size, path => {
    if pack.adds[path] != 0 {
      pack.adds[path]
    } else if pack.removes[path] {
      0
    } else {
      drive[path]
    }
  })
}

fn model_works(start: Editions, wanted: Editions, gone: [Int], steps: [ModelPack]) -> Bool {
  var drive = start
  for pack in steps {
    if not has_all(drive, pack.requires) { return false }
    drive = loaded(drive, pack)
  }

  has_all(drive, wanted) and gone.all(path => drive[path] == 0)
}

// The fewest bytes, and then the fewest packs, that reach the lineup and empty the paths in `gone`.
fn model_cost(start: Editions, wanted: Editions, gone: [Int], packs: [ModelPack]) -> (Int, Int)? {
  var costs = Map<Editions, (Int, Int)>(), has_improved = true
  costs[start] = (0, 0)
  while has_improved {
    has_improved = false
    for drive in costs.keys() {
      for pack in packs {
        if not has_all(drive, pack.requires) { continue }
        after = loaded(drive, pack)
        cost = (costs[drive].0 + pack.bytes, costs[drive].1 + 1)
        if costs.get(after) is some(known) and known <= cost { continue }
        costs[after] = cost
        has_improved = true
      }
    }
  }

  costs
    .filter((drive, _) => has_all(drive, wanted) and gone.all(path => drive[path] == 0))
    .values()
    .min()
}

fn draw(edit rng: random.Rng, paths: Size, percent: Int) -> Editions {
  var editions = List<Int>()
  for _ in 0..paths {
    edition = if rng.below(4) == 0 { 2 } else { 1 }
    editions.push(if rng.below(100) < percent { edition } else { 0 })
  }

  editions
}

fn draw_pack(edit rng: random.Rng, paths: Size) -> ModelPack {
  adds = draw(edit rng, paths, 25)
  removes = draw(edit rng, paths, 15)
  ModelPack {
    bytes: rng.below(8),
    requires: draw(edit rng, paths, 15),
    adds,
    removes: List.filled_by(paths, path => removes[path] != 0 and adds[path] == 0),
  }
}

fn listing(files: Editions) -> Text {
  var text = ""
  for path, edition in files {
    if edition != 0 { text.add("{path}={edition} ") }
  }

  text
}

// Returns the number of packs in the plan, if there is one. If `clears` is set, most of the paths
// that aren't wanted have to end up missing.
fn compare_with_model(seed: Int, clears: Bool) -> Int? {
  var rng = random.new(seed)
  paths = 3 + rng.below(5)
  start = draw(edit rng, paths, 30)
  var wanted = draw(edit rng, paths, 60), models = List<ModelPack>()
  wanted[0] = 1
  for _ in 0..rng.below(4 * paths) { models.push(draw_pack(edit rng, paths)) }

  packs = List.filled_by(models.size, at => {
    model = models[at]
    removes = List.filled_by(paths, path => if model.removes[path] { "{path}" } else { "" })
    samples.pack(
      "{at}",
      model.bytes,
      listing(model.requires),
      listing(model.adds),
      removes.join(" "),
    )
  })

  var gone = List<Int>()
  for path, edition in wanted {
    if clears and edition == 0 and rng.below(4) > 0 { gone.push(path) }
  }

  catalog = Catalog(samples.lineup([("All", listing(wanted)[..])]), packs)
  steps = plan.cheapest(catalog, samples.survey_of(listing(start)), gone.map(path => "{path}"))
  expect steps.map(all => (all.sum(step => step.bytes), Int(all.size)))
    == model_cost(start, wanted, gone, models)

  // The packs were all released on one day, so the catalog has them in order of name.
  if steps is some(all) {
    listed = all.map(step => step.name.to_int() else panic("it's a number"))
    in_order = listed.sorted_by(at => "{at}")
    if model_works(start, wanted, gone, in_order.map(at => models[at])) {
      expect listed == in_order
    }
  }

  steps.map(all => Int(all.size))
}

test "costs what the model's plan does, or has none when the model has none" (seed: Int) {
  for clears in [false, true] { _ = compare_with_model(seed, clears) }
}

test "agrees with the model on many worlds, with long plans and with none" {
  set_time_limit(120s)
  clears = each(false, true)
  sizes = List.filled_by(3000, seed => compare_with_model(seed, clears))
  expect sizes.count(size => size is none) >= 300
  expect sizes.count(size => size is some(packs) and packs >= 4) >= 100
}
