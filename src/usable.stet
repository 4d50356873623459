// Rules out moves that no solution can make, so that the search needn't find that out by trying
// every state.
part proofs/usable

import ./puzzle { Move, Puzzle, State }
import ./solutions { Attempt, holds, holds_all, is_within, solves, state_after }

// Every solution from this state makes only moves that are marked.
pub spec fn keeps_to(puzzle: Puzzle, state: [Bool], is_usable: [Bool]) -> Bool {
  opaque
  every attempt: Attempt {
    if solves(puzzle, state, attempt.moves) { holds_all(is_usable, attempt.moves) }
  }
}

// Marks the moves that a solution might make. They'd reach the goal if they spoiled nothing.
// Returns none if there's no solution.
pub fn usable_moves(puzzle: Puzzle, state: State) -> List<Bool>? {
  claim every attempt: Attempt {
    if solves(puzzle, state, attempt.moves) { result is not none }
  }

  claim if result is some(is_usable) { keeps_to(puzzle, state, is_usable) }

  proof every_move_is_allowed(puzzle, state, List.filled(puzzle.moves.size, true))
  is_possible = try possible_moves(puzzle, state, List.filled(puzzle.moves.size, true))
  possible_moves(puzzle, state, harmless_moves(puzzle, proof_only(state), is_possible))
}

// Keeps the allowed moves whose needs those can meet, or returns none if they can't meet the goal.
fn possible_moves(puzzle: Puzzle, state: State, is_allowed: [Bool]) -> List<Bool>? {
  proved require is_allowed.size == puzzle.moves.size, keeps_to(puzzle, state, is_allowed)
  claim every attempt: Attempt {
    if solves(puzzle, state, attempt.moves) { result is not none }
  }

  claim if result is some(is_possible) {
    is_possible.size == puzzle.moves.size and keeps_to(puzzle, state, is_possible)
  }

  obtainable = puzzle.grow(state, at => is_allowed[at])
  prove every attempt: Attempt {
    if solves(puzzle, state, attempt.moves) {
      holds_all(obtainable, puzzle.goal) and every at in attempt.moves {
        holds(is_allowed, at) and holds_all(obtainable, puzzle.moves[at].needs)
      }
    }
  } by {
    stays_within(puzzle, state, obtainable, is_allowed, attempt.moves)
  }

  if not puzzle.is_goal(obtainable) { return none }
  List.filled_by(is_allowed.size, at => is_allowed[at] and puzzle.moves[at].can_follow(obtainable))
}

// Keeps the allowed moves that don't lose a goal fact for good.
//
// It works back from the end of a solution. The last move spoils no goal fact. What such a move
// gives can be made good at the end, so an earlier move may spoil that, and so on. The facts that
// are left can't be replaced, and no move of a solution spoils one.
fn harmless_moves(puzzle: Puzzle, state: ProofOnly<State>, is_allowed: [Bool]) -> List<Bool> {
  proved require is_allowed.size == puzzle.moves.size, keeps_to(puzzle, state, is_allowed)
  claim result.size == puzzle.moves.size, keeps_to(puzzle, state, result)

  var is_irreplaceable = List.filled(puzzle.start.size, false)
  for fact in puzzle.goal { is_irreplaceable[fact] = true }

  var has_shrunk = true
  while has_shrunk {
    has_shrunk = false
    for at, move in puzzle.moves {
      invariant has_shrunk or cannot_replace(puzzle, is_allowed, is_irreplaceable, at)

      if not is_allowed[at] or loses_any(move, is_irreplaceable) { continue }
      if not move.gives.any(fact => is_irreplaceable[fact]) { continue }
      for fact in move.gives { is_irreplaceable[fact] = false }
      has_shrunk = true
    }
  }

  prove every attempt: Attempt {
    if solves(puzzle, state, attempt.moves) {
      every at in attempt.moves {
        holds(is_allowed, at) and not loses(puzzle.moves[at], is_irreplaceable)
      }
    }
  } by {
    nothing_is_lost(puzzle, state, is_allowed, is_irreplaceable, attempt.moves)
  }

  List.filled_by(
    is_allowed.size,
    at => is_allowed[at] and not loses_any(puzzle.moves[at], is_irreplaceable),
  )
}

// Whether the move leaves one of the marked facts false.
fn loses_any(move: Move, is_marked: [Bool]) -> Bool {
  claim result == loses(move, is_marked)

  move.spoils.any(fact => is_marked[fact] and not move.gives.has(fact))
}
