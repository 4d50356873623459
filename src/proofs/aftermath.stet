// Why spelling out changes no solution: on any way from the start, a fact that's added to what a
// move spoils is false already.
part of aftermath

// `before` has all of the state's facts, for each move that can be made in it.
spec fn covers(puzzle: Puzzle, before: [State], state: [Bool]) -> Bool {
  before.size == puzzle.moves.size and every at, move in puzzle.moves {
    before[at].size == state.size
      and if holds_all(state, move.needs) { is_within(state, before[at]) }
  }
}

// What might hold after `move` has been noted for `next`, as `pass_on` describes.
spec fn reaches(move: Move, after: [Bool], next: Move, before_next: [Bool]) -> Bool {
  not holds_all(after, next.needs)
    or is_within(after, before_next)
    or (holds_all(before_next, move.gives)
      and every fact in next.needs { not move.gives.has(fact) })
}

spec fn is_passed_on(puzzle: Puzzle, before: [State], at: Int) -> Bool {
  opaque
  before.size == puzzle.moves.size
    and 0 <= at < before.size
    and if holds_all(before[at], puzzle.moves[at].needs) {
      every i, next in puzzle.moves {
        reaches(puzzle.moves[at], state_after(puzzle.moves[at], before[at]), next, before[i])
      }
    }
}

spec fn are_passed_on(puzzle: Puzzle, before: [State], count: Int) -> Bool {
  every at in 0..count { is_passed_on(puzzle, before, at) }
}

// The two moves do the same in any state that has no facts but those in `before`.
spec fn acts_alike(move: Move, other: Move, before: [Bool]) -> Bool {
  other.needs == move.needs
    and other.bytes == move.bytes
    and if holds_all(before, move.needs) {
      other.gives == move.gives and every fact in 0..before.size {
        if before[fact] and not move.gives.has(fact) {
          other.spoils.has(fact) == move.spoils.has(fact)
        }
      }
    }
}

proof fn move_stays_covered(puzzle: Puzzle, before: [State], state: [Bool], at: Int) {
  require covers(puzzle, before, state), is_passed_on(puzzle, before, at)
  require 0 <= at < puzzle.moves.size, holds_all(state, puzzle.moves[at].needs)
  claim covers(puzzle, before, state_after(puzzle.moves[at], state))

  move = puzzle.moves[at]
  prove is_within(state_after(move, state), state_after(move, before[at]))
}

proof fn solves_alike(puzzle: Puzzle, other: Puzzle, before: [State], state: [Bool], moves: [Int]) {
  require covers(puzzle, before, state), are_passed_on(puzzle, before, puzzle.moves.size)
  require other.goal == puzzle.goal, other.moves.size == puzzle.moves.size
  require every at, move in puzzle.moves { acts_alike(move, other.moves[at], before[at]) }
  decreases moves.size
  claim solves(other, state, moves) == solves(puzzle, state, moves)

  if moves.size > 0 and 0 <= moves[0] < puzzle.moves.size {
    move = puzzle.moves[moves[0]]
    if holds_all(state, move.needs) {
      move_stays_covered(puzzle, before, state, moves[0])
      solves_alike(puzzle, other, before, state_after(move, state), moves[1..])
    }
  }
}
