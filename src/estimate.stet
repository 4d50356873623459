// A lower bound on the bytes that it still takes to reach the goal, which steers the search.
//
// It leaves out the moves that no solution can make, and supposes that the rest spoil nothing. It
// finds a *cut*, a set of moves of which every plan needs one, counts the least unpaid price among
// them, and takes that much off each of their prices, so that no byte is counted twice. It goes on
// until the moves that are paid for reach the goal.
part proofs/estimate

import ./clearing
import ./puzzle { Puzzle, State }
import ./solutions {
  Attempt, Cost, bytes_of, costs_no_more, holds, holds_all, is_within, move_bytes, solves,
  solves_with_more, state_after,
}
import ./usable { keeps_to, usable_moves }

// No solution from this state costs less. A bound of none says that there's no solution.
pub spec fn is_lower_bound(puzzle: Puzzle, state: [Bool], bound: Cost?) -> Bool {
  opaque
  every attempt: Attempt {
    if solves(puzzle, state, attempt.moves) {
      bound is some((bytes, count))
        and costs_no_more(0, 0, bytes, count)
        and costs_no_more(bytes, count, bytes_of(puzzle, attempt.moves), attempt.moves.size)
    }
  }
}

// Returns none if the goal can't be reached from this state.
pub fn least_cost(puzzle: Puzzle, state: State) -> Cost? {
  claim is_lower_bound(puzzle, state, result)

  // The estimate decides between plans that tie. So using the sharper one everywhere would change
  // reports that have nothing to do with withdrawn titles.
  if puzzle.clears_paths { return clearing.least_cost(puzzle, state) }
  (try least_bytes(puzzle, state), 0)
}

fn least_bytes(puzzle: Puzzle, state: State) -> i128? {
  claim every attempt: Attempt {
    if solves(puzzle, state, attempt.moves) {
      result is some(bytes) and 0 <= bytes <= bytes_of(puzzle, attempt.moves)
    }
  }

  is_usable = try usable_moves(puzzle, state)
  var unpaid = puzzle.moves.map(move => Int(move.bytes)), total: i128 = 0
  var reached = puzzle.grow(state, at => unpaid[at] == 0)
  for goal_fact in puzzle.goal {
    invariant is_within(state, reached) and total >= 0 and every price in unpaid { price >= 0 }

    while not reached[goal_fact] {
      // No byte of any solution has been counted twice.
      invariant is_counted_once(puzzle, state, unpaid, total)

      cut = cut_before(puzzle, goal_fact, reached, unpaid, is_usable)
      price = cut.map(at => unpaid[at]).min() else panic("an obtainable fact has a cut")
      spec earlier = unpaid
      pay(edit unpaid, cut, price)
      proof cut_is_counted_once(
        puzzle, state, reached, is_usable, cut, earlier, unpaid, total, price,
      )
      total += price
      reached = puzzle.grow(reached, at => unpaid[at] == 0)
    }
  }

  total
}

fn pay(edit unpaid: List<Int>, cut: [Int], price: Int) {
  proved require has_no_repeat(cut)
  claim is_paid(old unpaid, unpaid, cut, price)

  for at in cut { unpaid[at] -= price }
}

// Works back from a fact that isn't reached, through the moves that are paid for, to those that
// aren't. The first move of a plan that gives any fact along the way has to be one of those.
fn cut_before(
  puzzle: Puzzle,
  goal_fact: Int,
  reached: State,
  unpaid: [Int],
  is_usable: [Bool],
) -> List<Int> {
  proved require puzzle.goal.has(goal_fact), not holds(reached, goal_fact)
  claim is_cut(puzzle, reached, is_usable, result)
  claim has_no_repeat(result), every at in result { 0 <= at < unpaid.size and unpaid[at] > 0 }

  var cut = List<Int>(), is_seen = List.filled(puzzle.moves.size, false)
  var pending = copy puzzle.users[goal_fact].givers
  spec var zone: List<Int> = [goal_fact]
  while pending.pop() is some(at) {
    invariant every fact in zone {
      every i, move in puzzle.moves {
        if move.gives.has(fact) and holds(is_usable, i) { is_seen[i] or pending.has(i) }
      }
    }

    invariant every i, move in puzzle.moves {
      if is_seen[i] {
        cut.has(i) or any fact in zone { move.needs.has(fact) }
      }
    }

    if is_seen[at] or not is_usable[at] { continue }
    is_seen[at] = true
    if unpaid[at] > 0 {
      cut.push(at)
    } else {
      awaited = puzzle.moves[at].awaited(reached) else panic("or else its facts would be reached")
      pending.extend(puzzle.users[awaited].givers)
      spec zone = zone + [awaited]
    }
  }

  prove every attempt: Attempt {
    if solves(puzzle, reached, attempt.moves) and holds_all(is_usable, attempt.moves) {
      any at in attempt.moves { cut.has(at) }
    }
  } by {
    crosses_cut(puzzle, reached, is_usable, cut, zone, attempt.moves)
  }

  cut
}
