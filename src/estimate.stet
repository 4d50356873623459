// A lower bound on what it still costs to reach the goal, which steers the search.
//
// It finds a *cut*, a set of moves of which every solution needs one, counts the least unpaid price
// among them, and takes that much off each of their prices, so that nothing is counted twice. It
// goes on until the moves that are paid for might reach the goal. Finding cuts is most of the work,
// so a state begins with those of the state before it that still hold.
//
// Many packs can go in any order at one price. So that the search can follow a single order to its
// end, prices count moves as well as bytes.
part proofs/estimate

import ./puzzle { Puzzle, State }
import ./solutions {
  Attempt, Cost, bytes_of, cost_of, costs_no_more, free, holds, holds_all, solves, state_after,
}
import ./usable { Sifted, falls_short, sift }

// No solution from this state costs less. A bound of none says that there's no solution.
pub spec fn is_lower_bound(puzzle: Puzzle, state: [Bool], bound: Cost?) -> Bool {
  opaque
  every attempt: Attempt {
    if solves(puzzle, state, attempt.moves) {
      bound is some(Cost { bytes, count })
        and costs_no_more(0, 0, bytes, count)
        and costs_no_more(bytes, count, bytes_of(puzzle, attempt.moves), attempt.moves.size)
    }
  }
}

// The positions of some moves
pub type Cut = List<Int>

pub spec fn are_cuts(puzzle: Puzzle, state: [Bool], cuts: [Cut]) -> Bool {
  opaque
  every cut in cuts { is_cut(puzzle, state, cut) and has_no_repeat(cut) }
}

// Returns the cuts that are still to be crossed once this move has been made.
pub fn cuts_after(
  puzzle: ProofOnly<Puzzle>,
  state: ProofOnly<State>,
  cuts: [Cut],
  at: Int,
) -> List<Cut> {
  proved require are_cuts(puzzle, state, cuts)
  proved require 0 <= at < puzzle.moves.size, holds_all(state, puzzle.moves[at].needs)
  claim are_cuts(puzzle, state_after(puzzle.moves[at], state), result)

  prove every cut in cuts {
    if not cut.has(at) { is_cut(puzzle, state_after(puzzle.moves[at], state), cut) }
  } by {
    cut_outlasts_move(puzzle, state, cut, at)
  }

  cuts.filter(cut => not cut.has(at))
}

// Returns none if the goal can't be reached from this state. It begins with the cuts that are
// given, and adds those that it finds.
pub fn least_cost(puzzle: Puzzle, state: State, edit cuts: List<Cut>) -> Cost? {
  proved require are_cuts(puzzle, state, cuts)
  claim is_lower_bound(puzzle, state, result), are_cuts(puzzle, state, cuts)

  every_move = List.filled(puzzle.moves.size, true)
  proof every_move_is_allowed(puzzle, state, every_move)
  Sifted { is_usable, unmet, .. } = sift(puzzle, state, every_move)
  if not unmet.is_empty() { return none }

  var unpaid = puzzle.moves.map(move => cost_of(move)), total = free, counted = 0
  proof nothing_is_counted(puzzle, state, unpaid)
  loop {
    invariant unpaid.size == puzzle.moves.size, is_counted_once(puzzle, state, unpaid, total)
    invariant are_cuts(puzzle, state, cuts), 0 <= counted <= cuts.size

    if counted == cuts.size {
      found = next_cut(puzzle, state, is_usable, unpaid) else {
        proof total_is_lower_bound(puzzle, state, unpaid, total)
        return total
      }

      cuts.push(found)
    }

    cut = cuts[counted].filter(at => is_usable[at])
    price = try cut.map(at => unpaid[at]).min()  // With an empty cut, there's no solution.
    spec (earlier_unpaid, earlier_total) = (unpaid, total)
    pay(edit unpaid, cut, price)
    total = total.plus(price)
    counted += 1
    proof cut_is_counted_once(
      puzzle, state, cut, earlier_unpaid, unpaid, earlier_total, total, price,
    )
  }
}

fn pay(edit unpaid: List<Cost>, cut: [Int], price: Cost) {
  proved require has_no_repeat(cut)
  claim is_paid_for(old unpaid, unpaid, cut, price)

  for at in cut { unpaid[at] = unpaid[at].minus(price) }
}

// Returns a cut of moves that aren't paid for, or none if those that are might reach the goal.
//
// A small cut uses up the prices of few moves, which leaves more for the other cuts to count. So it
// has only the moves that can't be put outside it. `is_outside` marks the usable moves that aren't
// in the cut, and begins as those that are paid for.
fn next_cut(puzzle: Puzzle, state: State, is_usable: [Bool], unpaid: [Cost]) -> Cut? {
  proved require is_usable.size == puzzle.moves.size, keeps_to(puzzle, state, is_usable)
  claim if result is some(cut) { is_cut(puzzle, state, cut) and has_no_repeat(cut) }

  var is_outside = List.filled_by(is_usable.size, at => is_usable[at] and unpaid[at] == free)
  sifted = sift(puzzle, state, is_outside)
  if sifted.unmet.is_empty() { return none }

  guess = guess_cut(puzzle, sifted, is_usable, is_outside)
  others = moves_inside(is_usable, is_outside).filter(at => not guess.has(at))
  put_outside(puzzle, state, edit is_outside, others)
  if guess.size > 1 {
    for at in guess { put_outside(puzzle, state, edit is_outside, [at]) }
  }

  moves_inside(is_usable, is_outside)
}

fn moves_inside(is_usable: [Bool], is_outside: [Bool]) -> List<Int> {
  claim every at: Int {
    result.has(at) == (holds(is_usable, at) and not holds(is_outside, at))
  }

  claim has_no_repeat(result)

  var moves = List<Int>()
  for at in 0..is_usable.size {
    if is_usable[at] and not is_outside[at] { moves.push(at) }
  }

  moves
}

// Puts these moves outside the cut, if those outside then still fall short of the goal.
fn put_outside(puzzle: Puzzle, state: State, edit is_outside: List<Bool>, moves: [Int]) {
  proved require is_outside.size == puzzle.moves.size, falls_short(puzzle, state, is_outside)
  claim is_outside.size == puzzle.moves.size, falls_short(puzzle, state, is_outside)

  var with_these = copy is_outside
  for at in moves { with_these[at] = true }
  if not sift(puzzle, state, with_these).unmet.is_empty() { is_outside = with_these }
}

// The fewest moves that stand before any one unmet fact. A wrong guess would only cost time.
fn guess_cut(puzzle: Puzzle, sifted: Sifted, is_usable: [Bool], is_outside: [Bool]) -> List<Int> {
  var smallest: List<Int>? = none
  for fact in sifted.unmet {
    moves = moves_before(puzzle, fact, sifted.blockers, is_usable, is_outside)
    if moves.size <= 1 { return moves }
    if smallest is some(best) and best.size <= moves.size { continue }
    smallest = moves
  }

  smallest else panic("there's an unmet fact")
}

// Works back from an unmet fact, through what blocks the moves outside the cut, to those inside.
fn moves_before(
  puzzle: Puzzle,
  unmet: Int,
  blockers: [Int?],
  is_usable: [Bool],
  is_outside: [Bool],
) -> List<Int> {
  var moves = List<Int>(), is_seen = List.filled(puzzle.moves.size, false)
  var pending = copy puzzle.users[unmet].givers
  while pending.pop() is some(at) {
    if is_seen[at] or not is_usable[at] { continue }
    is_seen[at] = true
    if is_outside[at] {
      blocker = blockers[at] else panic("or else the fact would have been given")
      pending.extend(puzzle.users[blocker].givers)
    } else {
      moves.push(at)
    }
  }

  moves
}
