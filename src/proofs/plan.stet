// Why a sequence of packs that works is a solution of the puzzle, and the other way round.
part of plan

spec fn is_found(survey: Survey, steps: [Pack], path: Str, finding: Finding) -> Bool {
  finding_after(survey, steps, path) == finding
}

// Each fact holds just if what it stands for is so after the steps.
spec fn tracks(
  puzzle: Puzzle,
  packs: [Pack],
  survey: Survey,
  state: [Bool],
  steps: [Pack],
) -> Bool {
  state.size == puzzle.start.size and every fact in 0..state.size {
    every path: Text {
      every finding: Finding {
        if puzzle.stands_for(fact, path, finding, packs, survey) {
          state[fact] == is_found(survey, steps, path, finding)
        }
      }
    }
  }
}

// Each fact holds if what it stands for is so. It may hold anyway, if a useless pack has undone
// that.
spec fn keeps_up(
  puzzle: Puzzle,
  packs: [Pack],
  survey: Survey,
  state: [Bool],
  steps: [Pack],
) -> Bool {
  state.size == puzzle.start.size and every fact in 0..state.size {
    every path: Text {
      every finding: Finding {
        if puzzle.stands_for(fact, path, finding, packs, survey)
            and is_found(survey, steps, path, finding) {
          state[fact]
        }
      }
    }
  }
}

proof fn facts_give_files(
  puzzle: Puzzle,
  packs: [Pack],
  survey: Survey,
  state: [Bool],
  steps: [Pack],
  facts: [Int],
  files: Files,
  gone: [Text],
) {
  require tracks(puzzle, packs, survey, state, steps),
    puzzle.mirrors(facts, files, gone, packs, survey),
    holds_all(state, facts)
  claim are_present(survey, steps, files), are_gone(survey, steps, gone)
}

proof fn files_give_facts(
  puzzle: Puzzle,
  packs: [Pack],
  survey: Survey,
  state: [Bool],
  steps: [Pack],
  facts: [Int],
  files: Files,
  gone: [Text],
) {
  require keeps_up(puzzle, packs, survey, state, steps),
    puzzle.mirrors(facts, files, gone, packs, survey),
    are_present(survey, steps, files),
    are_gone(survey, steps, gone)
  claim holds_all(state, facts)
}

// Whether the step is the move's pack.
spec fn is_move_for(move: Move, packs: [Pack], step: Pack) -> Bool {
  0 <= move.pack < packs.size and packs[move.pack] == step
}

proof fn move_follows_step(
  puzzle: Puzzle,
  packs: [Pack],
  survey: Survey,
  state: [Bool],
  steps: [Pack],
  at: Int,
  move: Int,
) {
  spec next = state_after(puzzle.moves[move], state)

  require 0 <= at < steps.size,
    0 <= move < puzzle.moves.size,
    is_move_for(puzzle.moves[move], packs, steps[at])
  require state.size == puzzle.start.size

  claim if tracks(puzzle, packs, survey, state, steps[..at]) {
    tracks(puzzle, packs, survey, next, steps[..at + 1])
  }

  claim if keeps_up(puzzle, packs, survey, state, steps[..at]) {
    keeps_up(puzzle, packs, survey, next, steps[..at + 1])
  }

  prove every fact in 0..state.size {
    every path: Text {
      every finding: Finding {
        if puzzle.stands_for(fact, path, finding, packs, survey) {
          is_found(survey, steps[..at + 1], path, finding)
            == (puzzle.moves[move].gives.has(fact)
              or (is_found(survey, steps[..at], path, finding)
                and not puzzle.moves[move].spoils.has(fact)))
        }
      }
    }
  }
}

proof fn useless_step_is_skipped(
  puzzle: Puzzle,
  packs: [Pack],
  survey: Survey,
  state: [Bool],
  steps: [Pack],
  at: Int,
) {
  require 0 <= at < steps.size,
    packs.has(steps[at]),
    every move in puzzle.moves { not is_move_for(move, packs, steps[at]) }
  require keeps_up(puzzle, packs, survey, state, steps[..at])
  claim keeps_up(puzzle, packs, survey, state, steps[..at + 1])
}

// The moves for these steps, leaving out those that are useless.
spec fn moves_for(puzzle: Puzzle, packs: [Pack], steps: [Pack]) -> [Int] {
  decreases steps.size

  if steps.size == 0 { return [] }
  rest = moves_for(puzzle, packs, steps[1..])
  if puzzle.moves.find_where(move => is_move_for(move, packs, steps[0])) is some(at) {
    [at] + rest
  } else {
    rest
  }
}

proof fn moves_cost_no_more(
  puzzle: Puzzle,
  wanted: Files,
  gone: [Text],
  packs: [Pack],
  survey: Survey,
  steps: [Pack],
) {
  spec moves = moves_for(puzzle, packs, steps)

  require puzzle.models(wanted, gone, packs, survey)
  decreases steps.size

  claim moves.size <= steps.size, bytes_of(puzzle, moves) <= total_bytes(steps)

  if steps.size > 0 {
    moves_cost_no_more(puzzle, wanted, gone, packs, survey, steps[1..])
  }
}

proof fn steps_give_solution(
  puzzle: Puzzle,
  wanted: Files,
  gone: [Text],
  packs: [Pack],
  survey: Survey,
  state: [Bool],
  steps: [Pack],
  at: Int,
) {
  require puzzle.models(wanted, gone, packs, survey), every step in steps { packs.has(step) }
  require meets_requirements(survey, steps),
    are_present(survey, steps, wanted),
    are_gone(survey, steps, gone)
  require 0 <= at <= steps.size, keeps_up(puzzle, packs, survey, state, steps[..at])
  decreases steps.size - at
  claim solves(puzzle, state, moves_for(puzzle, packs, steps[at..]))

  if at == steps.size { return }

  if puzzle.moves.find_where(move => is_move_for(move, packs, steps[at..][0])) is some(found) {
    move = puzzle.moves[found]
    files_give_facts(
      puzzle,
      packs,
      survey,
      state,
      steps[..at],
      move.needs,
      packs[move.pack].requires,
      [],
    )
    move_follows_step(puzzle, packs, survey, state, steps, at, found)
    steps_give_solution(
      puzzle,
      wanted,
      gone,
      packs,
      survey,
      state_after(move, state),
      steps,
      at + 1,
    )
  } else {
    useless_step_is_skipped(puzzle, packs, survey, state, steps, at)
    steps_give_solution(puzzle, wanted, gone, packs, survey, state, steps, at + 1)
  }
}

// The steps are the packs of these moves.
spec fn are_steps_of(puzzle: Puzzle, packs: [Pack], moves: [Int], steps: [Pack]) -> Bool {
  steps.size == moves.size and every at, move in moves {
    0 <= move < puzzle.moves.size and is_move_for(puzzle.moves[move], packs, steps[at])
  }
}

proof fn solution_gives_steps(
  puzzle: Puzzle,
  wanted: Files,
  gone: [Text],
  packs: [Pack],
  survey: Survey,
  state: [Bool],
  moves: [Int],
  steps: [Pack],
  at: Int,
) {
  require puzzle.models(wanted, gone, packs, survey), are_steps_of(puzzle, packs, moves, steps)
  require 0 <= at <= steps.size,
    tracks(puzzle, packs, survey, state, steps[..at]),
    solves(puzzle, state, moves[at..])
  decreases steps.size - at
  claim every i in at..steps.size { are_present(survey, steps[..i], steps[i].requires) }
  claim are_present(survey, steps, wanted), are_gone(survey, steps, gone)

  if at == steps.size { return }

  move = puzzle.moves[moves[at]]
  facts_give_files(
    puzzle,
    packs,
    survey,
    state,
    steps[..at],
    move.needs,
    packs[move.pack].requires,
    [],
  )
  move_follows_step(puzzle, packs, survey, state, steps, at, moves[at])
  solution_gives_steps(
    puzzle,
    wanted,
    gone,
    packs,
    survey,
    state_after(move, state),
    moves,
    steps,
    at + 1,
  )
}

proof fn has_solution_as_cheap(
  puzzle: Puzzle,
  wanted: Files,
  gone: [Text],
  catalog: Catalog,
  survey: Survey,
  steps: [Pack],
) {
  require puzzle.models(wanted, gone, catalog.packs, survey), is_plan(catalog, survey, steps)
  require are_gone(survey, steps, gone)
  require every path, content in wanted { has_part(catalog.lineup.titles, path, content) }
  claim any attempt: Attempt {
    solves(puzzle, puzzle.start, attempt.moves)
      and attempt.moves.size <= steps.size
      and bytes_of(puzzle, attempt.moves) <= total_bytes(steps)
  }

  steps_give_solution(puzzle, wanted, gone, catalog.packs, survey, puzzle.start, steps, 0)
  moves_cost_no_more(puzzle, wanted, gone, catalog.packs, survey, steps)
}
