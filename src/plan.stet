// The cheapest sequence of packs. This is the way in to the planner, which works in four steps:
//
// 1. puzzle.stet boils the manifests and the survey down to a *puzzle*. That has numbered *facts*
//    about the drive, a goal, and a *move* for each useful pack, which needs, gives and spoils
//    facts. A *state* says which facts hold. The next two steps know nothing of files.
// 2. aftermath.stet rewrites each move to spoil all that's sure to be false after it. The puzzle
//    keeps its solutions, but its dead ends show sooner.
// 3. search.stet finds the cheapest solution by A*, and puts it in order of release if it can. Two
//    helpers keep it from trying every state, and the cost of its answer depends on neither:
//    - estimate.stet gives a lower bound on the cost from a state to the goal, which decides the
//      state to look at next. It asks usable.stet which moves a solution could still make.
//    - pruning.stet picks the few moves that are worth trying from that state.
// 4. `cheapest`, below, turns the moves back into packs, and checks those against the manifests.
//
// solutions.stet says what a solution and its cost are, which the claims of all these modules go
// by. Each module's lemmas are in proofs/, under the same name.
part proofs/plan

import ./catalog { Catalog }
import ./manifests { Content, Files, Lineup, Pack, has_part }
import ./puzzle { Move, Puzzle }
import ./search
import ./solutions { Attempt, bytes_of, costs_no_more, holds_all, solves, state_after }
import ./survey { Finding, Survey }

// What's at this path once the steps have been applied to the drive.
pub spec fn finding_after(survey: Survey, steps: [Pack], path: Str) -> Finding {
  last = steps.last() else return survey.findings.get(path) else :missing
  if last.adds.get(path) is some(added) { return :hashed(added) }
  if last.removes.has(path) { return :missing }
  finding_after(survey, steps[..steps.size - 1], path)
}

spec fn is_present(survey: Survey, steps: [Pack], path: Str, content: Content) -> Bool {
  finding_after(survey, steps, path) == :hashed(content)
}

spec fn are_present(survey: Survey, steps: [Pack], files: Files) -> Bool {
  every path, content in files { is_present(survey, steps, path, content) }
}

pub spec fn are_gone(survey: Survey, steps: [Pack], paths: [Text]) -> Bool {
  every path in paths { finding_after(survey, steps, path) == :missing }
}

spec fn meets_requirements(survey: Survey, steps: [Pack]) -> Bool {
  every at, pack in steps { are_present(survey, steps[..at], pack.requires) }
}

spec fn reaches(survey: Survey, steps: [Pack], lineup: Lineup) -> Bool {
  every _, parts in lineup.titles { are_present(survey, steps, parts) }
}

// Whether these packs, applied in this order, bring the drive up to date.
pub spec fn is_plan(catalog: Catalog, survey: Survey, steps: [Pack]) -> Bool {
  (every step in steps { catalog.packs.has(step) })
    and meets_requirements(survey, steps)
    and reaches(survey, steps, catalog.lineup)
}

pub spec fn total_bytes(steps: [Pack]) -> Int { steps.sum(step => step.bytes) }

// Any packs in any order, as many times as you like.
pub spec data Sequence { steps: List<Pack> }

// Returns the packs to apply, in order, or none if no sequence ends with the whole lineup and with
// nothing at the paths in `gone`.
pub fn cheapest(catalog: Catalog, survey: Survey, gone: [Text] = []) -> List<Pack>? {
  claim if result is some(steps) {
    is_plan(catalog, survey, steps) and are_gone(survey, steps, gone)
  }

  // If any sequence works, there's a plan. It has no more bytes, and if as many, no more packs.
  claim every other: Sequence {
    if is_plan(catalog, survey, other.steps) and are_gone(survey, other.steps, gone) {
      result is some(steps)
        and costs_no_more(
          total_bytes(steps),
          steps.size,
          total_bytes(other.steps),
          other.steps.size,
        )
    }
  }

  wanted = catalog.lineup.files()
  puzzle = Puzzle(wanted, gone, catalog.packs, survey)
  solution = search.solve(puzzle)
  prove every other: Sequence {
    if is_plan(catalog, survey, other.steps) and are_gone(survey, other.steps, gone) {
      solution is some(found)
        and costs_no_more(
          bytes_of(puzzle, found),
          found.size,
          total_bytes(other.steps),
          other.steps.size,
        )
    }
  } by {
    has_solution_as_cheap(puzzle, wanted, gone, catalog, survey, other.steps)
  }

  moves = try solution
  steps = moves.map(at => catalog.packs[puzzle.moves[at].pack])
  proof {
    solution_gives_steps(puzzle, wanted, gone, catalog.packs, survey, puzzle.start, moves, steps, 0)
  }

  // So the check below can't fail, on any lineup that `parse_lineup` accepts.
  prove if catalog.lineup.titles_agree() {
    is_plan(catalog, survey, steps) and are_gone(survey, steps, gone)
  }

  if not works(survey, steps, catalog.lineup, gone) {
    panic("the search found a plan that doesn't work")
  }

  steps
}

fn works(survey: Survey, steps: [Pack], lineup: Lineup, gone: [Text] = []) -> Bool {
  claim result
    == (meets_requirements(survey, steps)
      and reaches(survey, steps, lineup)
      and are_gone(survey, steps, gone))

  for at, pack in steps {
    if not will_hold_all(survey, steps[..at], pack.requires) { return false }
  }

  lineup.titles.all((_, parts) => will_hold_all(survey, steps, parts))
    and gone.all(path => will_find(survey, steps, path) is :missing)
}

fn will_hold_all(survey: Survey, steps: [Pack], files: Files) -> Bool {
  claim result == are_present(survey, steps, files)

  files.all(
    (path, content) => will_find(survey, steps, path) is :hashed(found) and found == content
  )
}

pub fn will_find(survey: Survey, steps: [Pack], path: Str) -> Finding {
  claim result == finding_after(survey, steps, path)

  for at, pack in reverse steps {
    invariant finding_after(survey, steps, path) == finding_after(survey, steps[..at], path)

    if pack.adds.get(path) is some(added) { return :hashed(added) }
    if pack.removes.has(path) { return :missing }
  }

  survey.finding(path)
}
