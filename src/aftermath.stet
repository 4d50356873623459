// Spells out all that's false after each move, and not just what the move itself makes false.
//
// A pack that requires last month's film leaves that film aboard. One that requires an old menu is
// loaded on a drive that lacks whatever was removed on the way to that menu. The estimate sees only
// what moves spoil, so it would take such packs to be harmless, and the search would have to find
// out otherwise by trying every state.
part proofs/aftermath

import ./puzzle { Move, Puzzle, State }
import ./solutions { Attempt, bytes_of, holds_all, is_within, solves, state_after }

// Returns a puzzle in which each move spoils every fact that can't hold after it.
pub fn spell_out(puzzle: Puzzle) -> Puzzle {
  claim every attempt: Attempt {
    solves(result, result.start, attempt.moves) == solves(puzzle, puzzle.start, attempt.moves)
      and bytes_of(result, attempt.moves) == bytes_of(puzzle, attempt.moves)
  }

  before = might_hold_before(puzzle)
  spelled =
    puzzle.with_moves(List.filled_by(before.size, at => spelled_out(puzzle.moves[at], before[at])))
  prove every attempt: Attempt {
    solves(spelled, spelled.start, attempt.moves) == solves(puzzle, puzzle.start, attempt.moves)
      and bytes_of(spelled, attempt.moves) == bytes_of(puzzle, attempt.moves)
  } by {
    solves_alike(puzzle, spelled, before, puzzle.start, attempt.moves)
  }

  spelled
}

fn spelled_out(move: Move, before: State) -> Move {
  claim acts_alike(move, result, before)

  if not move.can_follow(before) { return Move { ..move, gives: [] } }  // It can never be made.
  var spoils = List<Int>()
  for fact, might_hold in move.apply(copy before) {
    if not might_hold { spoils.push(fact) }
  }

  Move { ..move, spoils }
}

// For each move, marks the facts that might hold when it's made, on any way from the start.
fn might_hold_before(puzzle: Puzzle) -> List<State> {
  claim covers(puzzle, result, puzzle.start), are_passed_on(puzzle, result, puzzle.moves.size)

  var before: List<State> = puzzle.moves.map(move => {
    if move.can_follow(puzzle.start) {
      copy puzzle.start
    } else {
      List.filled(puzzle.start.size, false)
    }
  })

  var has_grown = true
  while has_grown {
    has_grown = false
    for at in 0..puzzle.moves.size {
      invariant covers(puzzle, before, puzzle.start), has_grown or are_passed_on(puzzle, before, at)

      if pass_on(puzzle, at, edit before) { has_grown = true }
    }
  }

  before
}

// Notes what the move at this position leaves for each move that might come next, and returns
// whether any of that is new.
//
// If it gives a fact that the next one needs, all that might hold after it might hold before that
// one. Otherwise the next one could have been made already, so only what this one gives is new.
fn pass_on(puzzle: Puzzle, at: Int, edit before: List<State>) -> Bool {
  proved require 0 <= at < puzzle.moves.size, covers(puzzle, before, puzzle.start)
  claim covers(puzzle, before, puzzle.start)
  claim result or (before == old before and is_passed_on(puzzle, before, at))

  move = puzzle.moves[at]
  if not move.can_follow(before[at]) { return false }
  after = move.apply(copy before[at])
  var has_grown = false
  for i, next in puzzle.moves {
    invariant has_grown
      or (before == old before
        and every j in 0..i { reaches(move, after, puzzle.moves[j], before[j]) })

    if not next.can_follow(after) { continue }
    if next.needs.any(fact => puzzle.users[fact].givers.has(at)) {
      if include(edit before[i], after) { has_grown = true }
    } else if mark(edit before[i], move.gives) {
      has_grown = true
    }
  }

  has_grown
}

// Makes each fact of the other state hold, and returns whether any didn't.
fn include(edit state: State, other: State) -> Bool {
  proved require state.size == other.size
  claim is_within(old state, state), is_within(other, state), result or state == old state

  var has_grown = false
  for fact, is_true in other {
    if is_true and not state[fact] { (state[fact], has_grown) = (true, true) }
  }

  has_grown
}

// Makes these facts hold, and returns whether any didn't.
fn mark(edit state: State, facts: [Int]) -> Bool {
  claim is_within(old state, state), holds_all(state, facts), result or state == old state

  var has_grown = false
  for fact in facts {
    if not state[fact] { (state[fact], has_grown) = (true, true) }
  }

  has_grown
}
