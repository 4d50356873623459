// The estimate for a goal that has paths to clear. Like the plain one, it pays for one cut after
// another. But here a pack that removes one withdrawn film tends to bring the next, which takes yet
// another pack to remove. So the moves that are paid for also have to make good what they spoil.
//
// Many such packs can go in any order at one price. So that the search can follow a single order
// to its end, prices count moves as well as bytes.
part proofs/clearing

import ./estimate { is_lower_bound }
import ./puzzle { Puzzle, State }
import ./solutions { Attempt, Cost, bytes_of, costs_no_more, holds_all, solves }
import ./usable { Impasse, find_impasse, keeps_to, usable_moves }

const paid: Cost = (0, 0)

// Returns none if the goal can't be reached from this state.
pub fn least_cost(puzzle: Puzzle, state: State) -> Cost? {
  claim is_lower_bound(puzzle, state, result)

  is_usable = try usable_moves(puzzle, state)
  var unpaid: List<Cost> = puzzle.moves.map(move => (i128(move.bytes), 1)), total: Cost = (0, 0)
  proof nothing_is_counted(puzzle, state, unpaid)
  loop {
    invariant unpaid.size == puzzle.moves.size, is_counted_once(puzzle, state, unpaid, total)

    is_paid = List.filled_by(unpaid.size, at => is_usable[at] and unpaid[at] == paid)
    impasse = find_impasse(puzzle, state, is_paid) else {
      proof total_is_lower_bound(puzzle, state, unpaid, total)
      return total
    }

    cut = smallest_cut(puzzle, impasse, is_usable, is_paid)
    check_cut(puzzle, state, is_usable, cut)
    price = try cut.map(at => unpaid[at]).min()  // With an empty cut, there's no solution.
    spec (earlier, counted) = (unpaid, total)
    unpaid = after_paying(unpaid, cut, price)
    total = (total.0 + price.0, total.1 + price.1)
    proof cut_is_counted_once(puzzle, state, cut, earlier, unpaid, counted, total, price)
  }
}

fn after_paying(unpaid: [Cost], cut: [Int], price: Cost) -> List<Cost> {
  claim is_paid_for(unpaid, result, cut, price)

  List.filled_by(unpaid.size, at => {
    if cut.has(at) { (unpaid[at].0 - price.0, unpaid[at].1 - price.1) } else { unpaid[at] }
  })
}

// A small cut uses up the prices of few moves, which leaves more for the other cuts to count.
fn smallest_cut(puzzle: Puzzle, impasse: Impasse, is_usable: [Bool], is_paid: [Bool]) -> List<Int> {
  var smallest: List<Int>? = none
  for fact in impasse.unmet {
    cut = cut_before(puzzle, fact, impasse.blockers, is_usable, is_paid)
    if cut.size <= 1 { return cut }
    if smallest is some(best) and best.size <= cut.size { continue }
    smallest = cut
  }

  smallest else panic("an impasse has an unmet fact")
}

// Works back from an unmet fact, through what blocks the moves that are paid for, to those that
// aren't.
fn cut_before(
  puzzle: Puzzle,
  unmet: Int,
  blockers: [Int?],
  is_usable: [Bool],
  is_paid: [Bool],
) -> List<Int> {
  var cut = List<Int>(), is_seen = List.filled(puzzle.moves.size, false)
  var pending = copy puzzle.users[unmet].givers
  while pending.pop() is some(at) {
    if is_seen[at] or not is_usable[at] { continue }
    is_seen[at] = true
    if is_paid[at] {
      blocker = blockers[at] else panic("or else the fact would have been given")
      pending.extend(puzzle.users[blocker].givers)
    } else {
      cut.push(at)
    }
  }

  cut
}

// The proof rests on this check, and not on how the cut was found.
fn check_cut(puzzle: Puzzle, state: State, is_usable: [Bool], cut: [Int]) {
  proved require is_usable.size == puzzle.moves.size, keeps_to(puzzle, state, is_usable)
  claim is_cut(puzzle, state, cut)

  is_outside = List.filled_by(puzzle.moves.size, at => is_usable[at] and not cut.has(at))
  if find_impasse(puzzle, state, is_outside) is none { panic("a solution might avoid the cut") }
}
