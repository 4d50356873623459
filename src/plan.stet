// The cheapest sequence of packs. The search proposes one, and it's then checked against the
// manifests themselves, so a slip in the search can't lead to a plan that doesn't work.
import ./catalog { Catalog }
import ./manifests { Content, Files, Lineup, Pack }
import ./puzzle { Puzzle }
import ./search
import ./survey { Survey }

// Whether the drive has this file once the steps have been applied to it.
spec fn is_present(survey: Survey, steps: [Pack], path: Str, content: Content) -> Bool {
  last = steps.last() else return survey.findings.get(path) == :hashed(content)
  if last.adds.get(path) is some(added) { return added == content }
  not last.removes.has(path) and is_present(survey, steps[..steps.size - 1], path, content)
}

spec fn are_present(survey: Survey, steps: [Pack], files: Files) -> Bool {
  every path, content in files { is_present(survey, steps, path, content) }
}

spec fn meets_requirements(survey: Survey, steps: [Pack]) -> Bool {
  every at, pack in steps { are_present(survey, steps[..at], pack.requires) }
}

spec fn reaches(survey: Survey, steps: [Pack], lineup: Lineup) -> Bool {
  every _, parts in lineup.titles { are_present(survey, steps, parts) }
}

// Returns the packs to apply, in order, or none if no sequence reaches the lineup.
pub fn cheapest(catalog: Catalog, survey: Survey) -> List<Pack>? {
  claim if result is some(steps) { meets_requirements(survey, steps) }
  claim if result is some(steps) { reaches(survey, steps, catalog.lineup) }
  claim if result is some(steps) {
    every step in steps { catalog.packs.has(step) }
  }

  puzzle = Puzzle(catalog.lineup.files(), catalog.packs, survey)
  moves = try search.solve(puzzle)
  steps = moves.map(at => catalog.packs[puzzle.moves[at].pack])
  if not works(survey, steps, catalog.lineup) { panic("the search found a plan that doesn't work") }
  steps
}

fn works(survey: Survey, steps: [Pack], lineup: Lineup) -> Bool {
  claim result == (meets_requirements(survey, steps) and reaches(survey, steps, lineup))

  for at, pack in steps {
    if not will_hold_all(survey, steps[..at], pack.requires) { return false }
  }

  lineup.titles.all((_, parts) => will_hold_all(survey, steps, parts))
}

fn will_hold_all(survey: Survey, steps: [Pack], files: Files) -> Bool {
  claim result == are_present(survey, steps, files)

  files.all((path, content) => will_hold(survey, steps, path, content))
}

fn will_hold(survey: Survey, steps: [Pack], path: Str, content: Content) -> Bool {
  claim result == is_present(survey, steps, path, content)

  for at, pack in reverse steps {
    invariant is_present(survey, steps, path, content)
      == is_present(survey, steps[..at], path, content)

    if pack.adds.has(path) { return pack.supplies(path, content) }
    if pack.removes.has(path) { return false }
  }

  survey.holds(path, content)
}
