// Rules out moves that no solution can make, so that the search needn't find that out by trying
// every state.
part proofs/usable

import ./puzzle { Move, Puzzle, State }
import ./solutions { Attempt, holds, holds_all, is_within, solves, state_after }

// No solution from this state keeps to the allowed moves.
pub spec fn falls_short(puzzle: Puzzle, state: [Bool], is_allowed: [Bool]) -> Bool {
  every attempt: Attempt {
    not (solves(puzzle, state, attempt.moves) and holds_all(is_allowed, attempt.moves))
  }
}

// Every solution that keeps to the allowed moves keeps to those that are left.
pub spec fn narrows(puzzle: Puzzle, state: [Bool], is_allowed: [Bool], is_left: [Bool]) -> Bool {
  every attempt: Attempt {
    if solves(puzzle, state, attempt.moves) and holds_all(is_allowed, attempt.moves) {
      holds_all(is_left, attempt.moves)
    }
  }
}

// Rules out the allowed moves that wait for a fact in vain, and those that lose a goal fact for
// good, until there are no more of either. Returns those that are left, or none if they can't meet
// the goal.
pub fn usable_moves(puzzle: Puzzle, state: State, is_allowed: [Bool]) -> List<Bool>? {
  proved require is_allowed.size == puzzle.moves.size
  claim if result is some(is_usable) {
    is_usable.size == puzzle.moves.size and narrows(puzzle, state, is_allowed, is_usable)
  } else {
    falls_short(puzzle, state, is_allowed)
  }

  var is_left = copy is_allowed
  loop {
    invariant is_left.size == puzzle.moves.size, narrows(puzzle, state, is_allowed, is_left)

    obtainable = puzzle.grow(copy state, at => is_left[at])
    spec before_waits = is_left
    _ = rule_out(edit is_left, at => not puzzle.moves[at].can_follow(obtainable))
    proof waiting_moves_go(puzzle, state, obtainable, is_allowed, before_waits, is_left)
    if not puzzle.is_goal(obtainable) { return none }

    is_irreplaceable = irreplaceable_facts(puzzle, is_left)
    spec before_losses = is_left
    has_shrunk = rule_out(edit is_left, at => loses_any(puzzle.moves[at], is_irreplaceable))
    proof losing_moves_go(puzzle, state, is_irreplaceable, is_allowed, before_losses, is_left)
    if not has_shrunk { return is_left }
  }
}

// Unmarks each move that's of no use, and returns whether there was such a move.
fn rule_out(edit is_left: List<Bool>, is_useless: fn(Int) -> Bool) -> Bool {
  var has_any = false
  for at in 0..is_left.size {
    if is_left[at] and is_useless(at) { (is_left[at], has_any) = (false, true) }
  }

  has_any
}

// Marks the goal facts that no move may spoil, in a solution that keeps to the allowed moves.
//
// It works back from the end of a solution. The last move spoils no goal fact. What such a move
// gives can be made good at the end, so an earlier move may spoil that, and so on. The facts that
// are left can't be replaced.
fn irreplaceable_facts(puzzle: Puzzle, is_allowed: [Bool]) -> List<Bool> {
  proved require is_allowed.size == puzzle.moves.size
  claim are_goals(puzzle, result), cannot_replace(puzzle, is_allowed, result, 0)

  var is_irreplaceable = List.filled(puzzle.start.size, false)
  for fact in puzzle.goal { is_irreplaceable[fact] = true }

  var has_shrunk = true
  while has_shrunk {
    has_shrunk = false

    // Newer packs tend to clean up after older ones, so this order takes fewer rounds.
    for at, move in reverse puzzle.moves {
      invariant has_shrunk or cannot_replace(puzzle, is_allowed, is_irreplaceable, at)

      if not is_allowed[at] or not move.gives.any(fact => is_irreplaceable[fact]) { continue }
      if loses_any(move, is_irreplaceable) { continue }
      for fact in move.gives { is_irreplaceable[fact] = false }
      has_shrunk = true
    }
  }

  is_irreplaceable
}

// Whether the move leaves one of the marked facts false.
fn loses_any(move: Move, is_marked: [Bool]) -> Bool {
  claim result == loses(move, is_marked)

  move.spoils.any(fact => is_marked[fact] and not move.gives.has(fact))
}
