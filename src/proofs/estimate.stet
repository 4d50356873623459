// Why the estimate is never too high.
part of estimate

// Every solution that keeps to the usable moves has one of the cut's.
spec fn is_cut(puzzle: Puzzle, state: [Bool], is_usable: [Bool], cut: [Int]) -> Bool {
  opaque
  every attempt: Attempt {
    if solves(puzzle, state, attempt.moves) and holds_all(is_usable, attempt.moves) {
      any at in attempt.moves { cut.has(at) }
    }
  }
}

// The goal needs a fact of the zone, which only a move of the cut can give from outside it.
spec fn guards(puzzle: Puzzle, is_usable: [Bool], cut: [Int], zone: [Int]) -> Bool {
  (any fact in puzzle.goal { zone.has(fact) }) and every at, move in puzzle.moves {
    if holds(is_usable, at) and any fact in zone { move.gives.has(fact) } {
      cut.has(at) or any fact in zone { move.needs.has(fact) }
    }
  }
}

proof fn crosses_cut(
  puzzle: Puzzle,
  state: [Bool],
  is_usable: [Bool],
  cut: [Int],
  zone: [Int],
  moves: [Int],
) {
  require guards(puzzle, is_usable, cut, zone), every fact in zone { not holds(state, fact) }
  require solves(puzzle, state, moves), holds_all(is_usable, moves)
  decreases moves.size
  claim any at in moves { cut.has(at) }

  if moves.size > 0 and not cut.has(moves[0]) {
    crosses_cut(
      puzzle,
      state_after(puzzle.moves[moves[0]], state),
      is_usable,
      cut,
      zone,
      moves[1..],
    )
  }
}

spec fn price_of(prices: [Int], at: Int) -> Int {
  if 0 <= at < prices.size { prices[at] } else { 0 }
}

// Every solution costs at least what's been counted, and its moves' unpaid prices on top.
spec fn is_counted_once(puzzle: Puzzle, state: [Bool], unpaid: [Int], total: Int) -> Bool {
  opaque
  every attempt: Attempt {
    if solves(puzzle, state, attempt.moves) {
      total + attempt.moves.sum(at => price_of(unpaid, at)) <= bytes_of(puzzle, attempt.moves)
    }
  }
}

// `unpaid` is `earlier` with the price taken off each move of the cut.
spec fn is_paid(earlier: [Int], unpaid: [Int], cut: [Int], price: Int) -> Bool {
  unpaid.size == earlier.size and every at in 0..earlier.size {
    unpaid[at] == earlier[at] - if cut.has(at) { price } else { 0 }
  }
}

proof fn cut_is_counted_once(
  puzzle: Puzzle,
  state: [Bool],
  reached: [Bool],
  is_usable: [Bool],
  cut: [Int],
  earlier: [Int],
  unpaid: [Int],
  total: Int,
  price: Int,
) {
  require is_within(state, reached), keeps_to(puzzle, state, is_usable)
  require is_cut(puzzle, reached, is_usable, cut), every at in cut { 0 <= at < earlier.size }
  require is_counted_once(puzzle, state, earlier, total)
  require is_paid(earlier, unpaid, cut, price), price >= 0
  claim is_counted_once(puzzle, state, unpaid, total + price)

  prove every attempt: Attempt {
    if solves(puzzle, state, attempt.moves) {
      total + price + attempt.moves.sum(at => price_of(unpaid, at))
        <= bytes_of(puzzle, attempt.moves)
    }
  } by {
    solves_with_more(puzzle, state, reached, attempt.moves)
  }
}

spec fn has_no_repeat(moves: [Int]) -> Bool {
  every j in 0..moves.size {
    every i in 0..j { moves[i] != moves[j] }
  }
}
