// What the technician is told to do: which packs to load, and which paths to delete afterwards.
import ./catalog { Catalog }
import ./manifests { Pack, names_part }
import ./plan { finding_after, is_plan }
import ./survey { Survey }
import ./withdrawn { Part, is_aboard, is_withdrawn }

// `to_delete` is in byte order.
pub data Remedy { steps: List<Pack>, to_delete: List<Text> }

// Whether a withdrawn part is aboard at this path once the steps have been applied.
spec fn leaves_aboard(catalog: Catalog, survey: Survey, steps: [Pack], path: Str) -> Bool {
  any part: Part {
    part.path == path
      and is_withdrawn(catalog, part)
      and is_aboard(catalog.lineup, part, finding_after(survey, steps, path))
  }
}

// Whether these packs, applied in this order, end with the whole lineup and nothing aboard.
pub spec fn does_it_all(catalog: Catalog, survey: Survey, steps: [Pack]) -> Bool {
  is_plan(catalog, survey, steps)
    and every path: Text { not leaves_aboard(catalog, survey, steps, path) }
}

// Returns none if no sequence reaches the lineup.
pub fn choose(catalog: Catalog, survey: Survey) -> Remedy? {
  claim if result is some(remedy) {
    is_plan(catalog, survey, remedy.steps) and every path: Text {
      remedy.to_delete.has(path) == leaves_aboard(catalog, survey, remedy.steps, path)
    }
  }

  // Nobody is told to delete a path that the lineup uses.
  claim if result is some(remedy) {
    every path in remedy.to_delete { not names_part(catalog.lineup.titles, path) }
  }

  steps = try plan.cheapest(catalog, survey)
  left = withdrawn.paths_to_clear(catalog)
    .filter(path => plan.will_find(survey, steps, path) is not :missing)
  Remedy { steps, to_delete: left.sorted() }
}
