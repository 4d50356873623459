// Rules out moves that no solution can make, so that the search needn't find that out by trying
// every state.
part proofs/usable

import ./puzzle { Move, Puzzle, State }
import ./solutions { Attempt, holds, holds_all, is_within, solves, state_after }

// Every solution from this state makes only moves that are marked.
pub spec fn keeps_to(puzzle: Puzzle, state: [Bool], is_usable: [Bool]) -> Bool {
  opaque
  every attempt: Attempt {
    if solves(puzzle, state, attempt.moves) { holds_all(is_usable, attempt.moves) }
  }
}

// Marks the moves that a solution might make. They'd reach the goal if they spoiled nothing.
// Returns none if there's no solution.
pub fn usable_moves(puzzle: Puzzle, state: State) -> List<Bool>? {
  claim every attempt: Attempt {
    if solves(puzzle, state, attempt.moves) { result is not none }
  }

  claim if result is some(is_usable) {
    is_usable.size == puzzle.moves.size and keeps_to(puzzle, state, is_usable)
  }

  proof every_move_is_allowed(puzzle, state, List.filled(puzzle.moves.size, true))
  is_possible = try possible_moves(puzzle, state, List.filled(puzzle.moves.size, true))
  possible_moves(puzzle, state, harmless_moves(puzzle, proof_only(state), is_possible))
}

// Keeps the allowed moves whose needs those can meet, or returns none if they can't meet the goal.
fn possible_moves(puzzle: Puzzle, state: State, is_allowed: [Bool]) -> List<Bool>? {
  proved require is_allowed.size == puzzle.moves.size, keeps_to(puzzle, state, is_allowed)
  claim every attempt: Attempt {
    if solves(puzzle, state, attempt.moves) { result is not none }
  }

  claim if result is some(is_possible) {
    is_possible.size == puzzle.moves.size and keeps_to(puzzle, state, is_possible)
  }

  obtainable = puzzle.grow(state, at => is_allowed[at])
  prove every attempt: Attempt {
    if solves(puzzle, state, attempt.moves) {
      holds_all(obtainable, puzzle.goal) and every at in attempt.moves {
        holds(is_allowed, at) and holds_all(obtainable, puzzle.moves[at].needs)
      }
    }
  } by {
    stays_within(puzzle, state, obtainable, is_allowed, attempt.moves)
  }

  if not puzzle.is_goal(obtainable) { return none }
  List.filled_by(is_allowed.size, at => is_allowed[at] and puzzle.moves[at].can_follow(obtainable))
}

// Keeps the allowed moves that don't lose a goal fact for good.
fn harmless_moves(puzzle: Puzzle, state: ProofOnly<State>, is_allowed: [Bool]) -> List<Bool> {
  proved require is_allowed.size == puzzle.moves.size, keeps_to(puzzle, state, is_allowed)
  claim result.size == puzzle.moves.size, keeps_to(puzzle, state, result)

  is_irreplaceable = irreplaceable_facts(puzzle, is_allowed)
  prove every attempt: Attempt {
    if solves(puzzle, state, attempt.moves) {
      every at in attempt.moves {
        holds(is_allowed, at) and not loses(puzzle.moves[at], is_irreplaceable)
      }
    }
  } by {
    nothing_is_lost(puzzle, state, is_allowed, is_irreplaceable, attempt.moves)
  }

  List.filled_by(
    is_allowed.size,
    at => is_allowed[at] and lost_fact(puzzle.moves[at], is_irreplaceable) is none,
  )
}

// Marks the goal facts that no move may spoil, in a solution that keeps to the allowed moves.
//
// It works back from the end of a solution. The last move spoils no goal fact. What such a move
// gives can be made good at the end, so an earlier move may spoil that, and so on. The facts that
// are left can't be replaced.
fn irreplaceable_facts(puzzle: Puzzle, is_allowed: [Bool]) -> List<Bool> {
  proved require is_allowed.size == puzzle.moves.size
  claim are_goals(puzzle, result), cannot_replace(puzzle, is_allowed, result, 0)

  var is_irreplaceable = List.filled(puzzle.start.size, false)
  for fact in puzzle.goal { is_irreplaceable[fact] = true }

  var has_shrunk = true
  while has_shrunk {
    has_shrunk = false

    // Newer packs tend to clean up after older ones, so this order takes fewer rounds.
    for at, move in reverse puzzle.moves {
      invariant has_shrunk or cannot_replace(puzzle, is_allowed, is_irreplaceable, at)

      if not is_allowed[at] or lost_fact(move, is_irreplaceable) is not none { continue }
      if not move.gives.any(fact => is_irreplaceable[fact]) { continue }
      for fact in move.gives { is_irreplaceable[fact] = false }
      has_shrunk = true
    }
  }

  is_irreplaceable
}

// One of the marked facts that the move leaves false.
fn lost_fact(move: Move, is_marked: [Bool]) -> Int? {
  claim (result is not none) == loses(move, is_marked)

  move.spoils.first_where(fact => is_marked[fact] and not move.gives.has(fact))
}

// Why some moves aren't enough for a solution. They can't give the goal facts in `unmet`. For each
// of them that's ruled out, `blockers` has a fact that it waits for in vain or would lose for good.
pub data Impasse { unmet: List<Int>, blockers: List<Int?> }

// Rules out allowed moves in both ways, until those that are left can't meet the goal. Returns none
// if it runs out of moves to rule out first.
pub fn find_impasse(puzzle: Puzzle, state: State, is_allowed: [Bool]) -> Impasse? {
  proved require is_allowed.size == puzzle.moves.size
  claim every attempt: Attempt {
    if solves(puzzle, state, attempt.moves) and holds_all(is_allowed, attempt.moves) {
      result is none
    }
  }

  var is_left = copy is_allowed, blockers: List<Int?> = List.filled(is_allowed.size, none)
  loop {
    // No solution that keeps to the allowed moves has lost one of its own.
    invariant is_left.size == puzzle.moves.size, narrows(puzzle, state, is_allowed, is_left)

    obtainable = puzzle.grow(copy state, at => is_left[at])
    spec before_waits = is_left
    _ = rule_out(edit is_left, edit blockers, at => puzzle.moves[at].awaited(obtainable))
    proof waiting_moves_go(puzzle, state, obtainable, is_allowed, before_waits, is_left)
    if not puzzle.is_goal(obtainable) {
      return Impasse { unmet: puzzle.goal.filter(fact => not obtainable[fact]), blockers }
    }

    is_irreplaceable = irreplaceable_facts(puzzle, is_left)
    spec before_losses = is_left
    if not rule_out(
      edit is_left,
      edit blockers,
      at => lost_fact(puzzle.moves[at], is_irreplaceable),
    ) {
      return none
    }

    proof losing_moves_go(puzzle, state, is_irreplaceable, is_allowed, before_losses, is_left)
  }
}

// Unmarks each move that has a blocker, and notes that fact. Returns whether there was such a move.
fn rule_out(
  edit is_left: List<Bool>,
  edit blockers: List<Int?>,
  blocker_of: fn(Int) -> Int?,
) -> Bool {
  var has_any = false
  for at in 0..is_left.size {
    if is_left[at] and blocker_of(at) is some(fact) {
      (is_left[at], blockers[at], has_any) = (false, fact, true)
    }
  }

  has_any
}
