// Keeps the search from trying independent packs in every order, which takes 2^n states for n
// packs. This is the method of stubborn sets.
//
// Take a goal fact that doesn't hold yet, and grow a set of moves from those that give it:
// - For a move that can't be made yet, add those that give one fact that it's waiting for.
// - For a move that can, add those that need what it spoils, and those that spoil what it gives.
// Any plan has a move of the set. By the first rule, the earliest such move can be made now. By the
// second, making it first harms no later step. So some cheapest plan begins with a move of the set.
part proofs/pruning

import ./puzzle { Move, Puzzle, State }
import ./solutions { Attempt, holds, holds_all, solves, solves_with_more, state_after }

// If the move at this position is made first, the others still reach the goal after it.
pub spec fn can_lead(puzzle: Puzzle, state: [Bool], moves: [Int], at: Int) -> Bool {
  0 <= at < moves.size
    and 0 <= moves[at] < puzzle.moves.size
    and solves(puzzle, state_after(puzzle.moves[moves[at]], state), moves.without(at))
}

// Every solution can be reordered to begin with one of the moves that are tried.
pub spec fn is_enough(puzzle: Puzzle, state: [Bool], tried: [Int]) -> Bool {
  opaque
  every attempt: Attempt {
    if solves(puzzle, state, attempt.moves) {
      any at in 0..attempt.moves.size {
        tried.has(attempt.moves[at]) and can_lead(puzzle, state, attempt.moves, at)
      }
    }
  }
}

pub spec fn can_all_be_made(puzzle: Puzzle, state: [Bool], moves: [Int]) -> Bool {
  every at in moves {
    0 <= at < puzzle.moves.size and holds_all(state, puzzle.moves[at].needs)
  }
}

// `rivals` has what the second rule adds for each move.
pub type Pruner { rivals: List<List<Int>> }

pub spec fn Pruner.is_for(self, puzzle: Puzzle) -> Bool {
  opaque
  @rivals.size == puzzle.moves.size
    and every at, move in puzzle.moves { are_rivals(puzzle, move, @rivals[at]) }
}

spec fn are_rivals(puzzle: Puzzle, move: Move, rivals: [Int]) -> Bool {
  every at, other in puzzle.moves {
    if interferes(move, other) { rivals.has(at) }
  }
}

pub fn Pruner.new(puzzle: Puzzle) -> Pruner {
  claim result.is_for(puzzle)

  var rivals = List<List<Int>>()
  for move in puzzle.moves { rivals.push(rivals_of(puzzle, move)) }
  Pruner { rivals }
}

fn rivals_of(puzzle: Puzzle, move: Move) -> List<Int> {
  claim are_rivals(puzzle, move, result)

  var others = Set<Int>()
  for done, fact in move.spoils {
    invariant every at, other in puzzle.moves {
      if any i in 0..done { other.needs.has(move.spoils[i]) } { others.has(at) }
    }

    others.extend(puzzle.users[fact].needers)
  }

  for done, fact in move.gives {
    invariant every at, other in puzzle.moves {
      if (any spoiled in move.spoils { other.needs.has(spoiled) })
          or any i in 0..done { other.spoils.has(move.gives[i]) } {
        others.has(at)
      }
    }

    others.extend(puzzle.users[fact].spoilers)
  }

  others.into_list()
}

// Returns moves that can be made in this state, of which one begins a cheapest plan from it, if
// there's any plan. The state mustn't be a goal.
pub fn Pruner.moves_to_try(self, puzzle: Puzzle, state: State) -> List<Int> {
  proved require @is_for(puzzle)
  claim is_enough(puzzle, state, result), can_all_be_made(puzzle, state, result)

  waits_for = puzzle.moves.map(move => move.awaited(state))
  var fewest: List<Int>? = none
  for fact in puzzle.goal {
    if state[fact] { continue }
    moves = @ready_moves_of_set(puzzle, proof_only(state), fact, waits_for)
    if moves.size <= 1 { return moves }
    if fewest is some(best) and best.size <= moves.size { continue }
    fewest = moves
  }

  fewest else panic("a state that isn't a goal lacks a goal fact")
}

// `waits_for` has a fact that each move lacks, or none for a move that can be made.
fn Pruner.ready_moves_of_set(
  self,
  puzzle: Puzzle,
  state: ProofOnly<State>,
  goal_fact: Int,
  waits_for: [Int?],
) -> List<Int> {
  proved require @is_for(puzzle), puzzle.goal.has(goal_fact), not holds(state, goal_fact)
  proved require waits_for.size == puzzle.moves.size and every at, move in puzzle.moves {
    if waits_for[at] is some(fact) {
      move.needs.has(fact) and not holds(state, fact)
    } else {
      holds_all(state, move.needs)
    }
  }

  claim is_enough(puzzle, state, result), can_all_be_made(puzzle, state, result)

  var is_in_set = List.filled(waits_for.size, false), ready = List<Int>()
  var pending = copy puzzle.users[goal_fact].givers
  while pending.pop() is some(at) {
    invariant are_coming(puzzle.users[goal_fact].givers, is_in_set, pending)
    invariant every i in 0..is_in_set.size {
      if is_in_set[i] {
        if waits_for[i] is some(fact) {
          0 <= fact < puzzle.users.size
            and are_coming(puzzle.users[fact].givers, is_in_set, pending)
        } else {
          ready.has(i) and are_coming(@rivals[i], is_in_set, pending)
        }
      }
    }

    if is_in_set[at] { continue }
    is_in_set[at] = true
    if waits_for[at] is some(fact) {
      pending.extend(puzzle.users[fact].givers)
    } else {
      ready.push(at)
      pending.extend(@rivals[at])
    }
  }

  prove waits_on_set(puzzle, state, is_in_set, goal_fact)
  prove every i in 0..is_in_set.size {
    if is_in_set[i] {
      if waits_for[i] is some(fact) {
        waits_on_set(puzzle, state, is_in_set, fact)
      } else {
        has_rivals_in(puzzle, is_in_set, puzzle.moves[i])
      }
    }
  }

  proof stubborn_set_is_enough(puzzle, state, is_in_set, ready)
  ready
}
