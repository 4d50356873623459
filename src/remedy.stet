// What the technician is told to do: which packs to load, which paths to delete, and when.
import ./catalog { Catalog }
import ./manifests { Pack, names_part }
import ./plan { Sequence, finding_after, is_plan, total_bytes }
import ./solutions { costs_no_more }
import ./survey { Survey }
import ./titles { all_match, has_lineup, plays_though_withdrawn }
import ./withdrawn { Part, is_aboard, is_clear, is_withdrawn }

// `to_delete` is in byte order.
pub data Remedy { steps: List<Pack>, to_delete: List<Text> }

// Whether a withdrawn part is aboard at this path once the steps have been applied.
spec fn leaves_aboard(catalog: Catalog, survey: Survey, steps: [Pack], path: Str) -> Bool {
  any part: Part {
    part.path == path
      and is_withdrawn(catalog, part)
      and is_aboard(catalog.lineup, part, finding_after(survey, steps, path))
  }
}

// Whether these packs, applied in this order, end with the whole lineup and nothing aboard.
pub spec fn does_it_all(catalog: Catalog, survey: Survey, steps: [Pack]) -> Bool {
  is_plan(catalog, survey, steps)
    and every path: Text { not leaves_aboard(catalog, survey, steps, path) }
}

spec fn is_no_dearer(steps: [Pack], other: [Pack]) -> Bool {
  costs_no_more(total_bytes(steps), steps.size, total_bytes(other), other.size)
}

// Whether `after` is what a survey would find once the remedy has been followed.
spec fn is_result_of(after: Survey, survey: Survey, remedy: Remedy) -> Bool {
  every path: Text {
    after.finding(path)
      == if remedy.to_delete.has(path) {
        :missing
      } else {
        finding_after(survey, remedy.steps, path)
      }
  }
}

spec fn is_put_right(catalog: Catalog, survey: Survey) -> Bool {
  has_lineup(catalog, survey)
    and is_clear(catalog, survey)
    and every title: Text { not plays_though_withdrawn(catalog, survey, title) }
}

// An edition that matched would have a part that the lineup lacks, and that part would be aboard.
proof fn nothing_withdrawn_plays(catalog: Catalog, survey: Survey) {
  require catalog.can_withdraw(), is_clear(catalog, survey)
  claim every title: Text { not plays_though_withdrawn(catalog, survey, title) }

  prove every title, listed in catalog.lineup.withdrawn {
    not all_match(survey, listed) and every pack in catalog.packs {
      if pack.titles.get(title) is some(parts) { not all_match(survey, parts) }
    }
  } by {
    prove every path, content in listed { is_withdrawn(catalog, Part { title, path, content }) }
    prove every pack in catalog.packs {
      if pack.titles.get(title) is some(parts) {
        every path, content in parts { is_withdrawn(catalog, Part { title, path, content }) }
      }
    }
  }
}

// Returns none if no sequence reaches the lineup.
pub fn choose(catalog: Catalog, survey: Survey, by_hand: Bool) -> Remedy? {
  // The packs reach the lineup, and what's to be deleted is just what they leave aboard.
  claim if result is some(remedy) {
    is_plan(catalog, survey, remedy.steps) and every path: Text {
      remedy.to_delete.has(path) == leaves_aboard(catalog, survey, remedy.steps, path)
    }
  }

  // Nobody is told to delete a path that the lineup uses.
  claim if result is some(remedy) {
    every path in remedy.to_delete { not names_part(catalog.lineup.titles, path) }
  }

  // Whoever does as they're told ends with the whole lineup, nothing aboard and no withdrawn title
  // playable.
  claim every after: Survey {
    if catalog.can_withdraw() and result is some(remedy) and is_result_of(after, survey, remedy) {
      is_put_right(catalog, after)
    }
  } by {
    prove is_clear(catalog, after)
    nothing_withdrawn_plays(catalog, after)
  }

  // If any sequence does it all, so does the plan, and it's no dearer.
  claim every other: Sequence {
    if not by_hand and does_it_all(catalog, survey, other.steps) {
      result is some(remedy)
        and remedy.to_delete.is_empty()
        and is_no_dearer(remedy.steps, other.steps)
    }
  }

  // Otherwise it's the cheapest for the lineup alone.
  claim every other: Sequence {
    if is_plan(catalog, survey, other.steps) {
      result is some(remedy)
        and (is_no_dearer(remedy.steps, other.steps)
          or (not by_hand and remedy.to_delete.is_empty()))
    }
  }

  // No sequence that does it all is cheaper than this one, so it will do if it leaves nothing.
  steps = try plan.cheapest(catalog, survey)
  to_clear = withdrawn.paths_to_clear(catalog)
  aboard = to_clear.filter(path => plan.will_find(survey, steps, path) is not :missing)
  if not by_hand
      and not aboard.is_empty()
      and plan.cheapest(catalog, survey, to_clear) is some(clearing) {
    return Remedy { steps: clearing, to_delete: [] }
  }

  Remedy { steps, to_delete: aboard.sorted() }
}

// The paths to delete before the packs are loaded, and those to delete afterwards.
pub data Deletions { first: List<Text>, last: List<Text> }

spec fn is_left_alone(steps: [Pack], path: Str) -> Bool {
  every step in steps { not step.requires.has(path) and not step.adds.has(path) }
}

// Deleting a path too early would leave a pack without a file that it requires, or let a pack bring
// the file back.
fn must_wait(steps: [Pack], path: Str) -> Bool {
  steps.any(step => step.requires.has(path) or step.adds.has(path))
}

pub fn schedule(remedy: Remedy, delete_first: Bool) -> Deletions {
  // Each path is in just one list, which is the first if that's asked for and the packs allow it.
  claim every path: Text {
    result.first.has(path)
      == (delete_first and remedy.to_delete.has(path) and is_left_alone(remedy.steps, path))
  }

  claim every path: Text {
    result.last.has(path) == (remedy.to_delete.has(path) and not result.first.has(path))
  }

  claim if not delete_first { result.last == remedy.to_delete }

  if not delete_first { return Deletions { first: [], last: remedy.to_delete } }
  Deletions {
    first: remedy.to_delete.filter(path => not must_wait(remedy.steps, path)),
    last: remedy.to_delete.filter(path => must_wait(remedy.steps, path)),
  }
}

// Whether `early` is what a survey would find once these paths have been deleted.
spec fn is_without(early: Survey, survey: Survey, paths: [Text]) -> Bool {
  every path: Text {
    early.finding(path) == if paths.has(path) { :missing } else { survey.finding(path) }
  }
}

// Whoever deletes the first list, loads the packs and deletes the last list finds each pack's
// required files at its step, and ends with the whole lineup and nothing that's withdrawn.
pub proof fn working_down_puts_it_right(
  catalog: Catalog,
  survey: Survey,
  by_hand: Bool,
  delete_first: Bool,
  remedy: Remedy,
  early: Survey,
  after: Survey,
) {
  spec lists = schedule(remedy, delete_first)

  require choose(catalog, survey, by_hand) is some(chosen) and identical(chosen, remedy)
  require is_without(early, survey, lists.first)

  claim is_plan(catalog, early, remedy.steps)
  claim if catalog.can_withdraw()
      and is_result_of(after, early, Remedy { steps: remedy.steps, to_delete: lists.last }) {
    is_put_right(catalog, after)
  }

  prove every at in 0..=remedy.steps.size {
    every path: Text {
      finding_after(early, remedy.steps[..at], path)
        == if lists.first.has(path) {
          :missing
        } else {
          finding_after(survey, remedy.steps[..at], path)
        }
    }
  }

  stays_deleted(survey, early, remedy.steps, lists.first)
}

proof fn stays_deleted(survey: Survey, early: Survey, steps: [Pack], paths: [Text]) {
  require is_without(early, survey, paths), every path in paths { is_left_alone(steps, path) }
  decreases steps.size
  claim every path: Text {
    finding_after(early, steps, path)
      == if paths.has(path) { :missing } else { finding_after(survey, steps, path) }
  }

  if steps.size > 0 { stays_deleted(survey, early, steps[..steps.size - 1], paths) }
}
