// Rules out moves that no solution can make, so that the search needn't find that out by trying
// every state.
part proofs/usable

import ./puzzle { Move, Puzzle, State }
import ./solutions { Attempt, holds, holds_all, is_within, solves, state_after }

// No solution from this state keeps to the allowed moves.
pub spec fn falls_short(puzzle: Puzzle, state: [Bool], is_allowed: [Bool]) -> Bool {
  every attempt: Attempt {
    not (solves(puzzle, state, attempt.moves) and holds_all(is_allowed, attempt.moves))
  }
}

// Every solution that keeps to the allowed moves keeps to the usable ones.
pub spec fn narrows(puzzle: Puzzle, state: [Bool], is_allowed: [Bool], is_usable: [Bool]) -> Bool {
  every attempt: Attempt {
    if solves(puzzle, state, attempt.moves) and holds_all(is_allowed, attempt.moves) {
      holds_all(is_usable, attempt.moves)
    }
  }
}

// `is_usable` marks the moves that aren't ruled out, and `unmet` has the goal facts that those
// can't give. For each move that's ruled out, `blockers` has a fact that it waits for in vain or
// would lose for good.
pub data Sifted { is_usable: List<Bool>, unmet: List<Int>, blockers: List<Int?> }

// Rules out allowed moves in both ways, until there are no more to rule out or a fact is unmet.
pub fn sift(puzzle: Puzzle, state: State, is_allowed: [Bool]) -> Sifted {
  proved require is_allowed.size == puzzle.moves.size
  claim result.is_usable.size == puzzle.moves.size,
    narrows(puzzle, state, is_allowed, result.is_usable)
  claim result.unmet.is_empty() or falls_short(puzzle, state, is_allowed)

  var is_usable = copy is_allowed, blockers: List<Int?> = List.filled(is_allowed.size, none)
  loop {
    // No solution that keeps to the allowed moves has lost one of its own.
    invariant is_usable.size == puzzle.moves.size, narrows(puzzle, state, is_allowed, is_usable)

    obtainable = puzzle.grow(copy state, at => is_usable[at])
    spec before_waits = is_usable
    _ = rule_out(edit is_usable, edit blockers, at => puzzle.moves[at].awaited(obtainable))
    proof waiting_moves_go(puzzle, state, obtainable, is_allowed, before_waits, is_usable)
    unmet = puzzle.goal.filter(fact => not obtainable[fact])
    if not unmet.is_empty() { return Sifted { is_usable, unmet, blockers } }

    is_irreplaceable = irreplaceable_facts(puzzle, is_usable)
    spec before_losses = is_usable
    has_shrunk =
      rule_out(edit is_usable, edit blockers, at => lost_fact(puzzle.moves[at], is_irreplaceable))
    proof losing_moves_go(puzzle, state, is_irreplaceable, is_allowed, before_losses, is_usable)
    if not has_shrunk { return Sifted { is_usable, unmet, blockers } }
  }
}

// Unmarks each move that has a blocker, and notes that fact. Returns whether there was such a move.
fn rule_out(
  edit is_usable: List<Bool>,
  edit blockers: List<Int?>,
  blocker_of: fn(Int) -> Int?,
) -> Bool {
  var has_any = false
  for at in 0..is_usable.size {
    if is_usable[at] and blocker_of(at) is some(fact) {
      (is_usable[at], blockers[at], has_any) = (false, fact, true)
    }
  }

  has_any
}

// Marks the goal facts that no move may spoil, in a solution that keeps to the allowed moves.
//
// It works back from the end of a solution. The last move spoils no goal fact. What such a move
// gives can be made good at the end, so an earlier move may spoil that, and so on. The other
// facts can't be replaced.
fn irreplaceable_facts(puzzle: Puzzle, is_allowed: [Bool]) -> List<Bool> {
  proved require is_allowed.size == puzzle.moves.size
  claim are_goals(puzzle, result), cannot_replace(puzzle, is_allowed, result, 0)

  var is_irreplaceable = List.filled(puzzle.start.size, false)
  for fact in puzzle.goal { is_irreplaceable[fact] = true }

  var has_shrunk = true
  while has_shrunk {
    has_shrunk = false

    // Newer packs tend to clean up after older ones, so this order takes fewer rounds.
    for at, move in reverse puzzle.moves {
      invariant has_shrunk or cannot_replace(puzzle, is_allowed, is_irreplaceable, at)

      if not is_allowed[at] or not move.gives.any(fact => is_irreplaceable[fact]) { continue }
      if lost_fact(move, is_irreplaceable) is not none { continue }
      for fact in move.gives { is_irreplaceable[fact] = false }
      has_shrunk = true
    }
  }

  is_irreplaceable
}

// One of the marked facts that the move leaves false.
fn lost_fact(move: Move, is_marked: [Bool]) -> Int? {
  claim (result is not none) == loses(move, is_marked)

  move.spoils.first_where(fact => is_marked[fact] and not move.gives.has(fact))
}
