// Why the estimate for a goal with paths to clear is never too high.
part of clearing

// Every solution has one of the cut's moves.
spec fn is_cut(puzzle: Puzzle, state: [Bool], cut: [Int]) -> Bool {
  every attempt: Attempt {
    if solves(puzzle, state, attempt.moves) {
      any at in attempt.moves { cut.has(at) }
    }
  }
}

// Its count of moves may be negative, so long as it has some bytes.
spec fn is_price(price: Cost) -> Bool { costs_no_more(0, 0, price.0, price.1) }

spec fn bytes_at(prices: [Cost], at: Int) -> Int {
  if 0 <= at < prices.size { prices[at].0 } else { 0 }
}

spec fn count_at(prices: [Cost], at: Int) -> Int {
  if 0 <= at < prices.size { prices[at].1 } else { 0 }
}

spec fn bytes_due(prices: [Cost], moves: [Int]) -> Int { moves.sum(at => bytes_at(prices, at)) }
spec fn count_due(prices: [Cost], moves: [Int]) -> Int { moves.sum(at => count_at(prices, at)) }

// Every solution costs at least what's been counted, and its moves' unpaid prices on top.
spec fn is_counted_once(puzzle: Puzzle, state: [Bool], unpaid: [Cost], total: Cost) -> Bool {
  opaque
  every attempt: Attempt {
    if solves(puzzle, state, attempt.moves) {
      costs_no_more(
        total.0 + bytes_due(unpaid, attempt.moves),
        total.1 + count_due(unpaid, attempt.moves),
        bytes_of(puzzle, attempt.moves),
        attempt.moves.size,
      )
    }
  }
}

// `unpaid` is `earlier` with the price taken off each move of the cut.
spec fn is_paid_for(earlier: [Cost], unpaid: [Cost], cut: [Int], price: Cost) -> Bool {
  unpaid.size == earlier.size and every at in 0..earlier.size {
    unpaid[at].0 == earlier[at].0 - (if cut.has(at) { price.0 } else { 0 })
      and unpaid[at].1 == earlier[at].1 - (if cut.has(at) { price.1 } else { 0 })
  }
}
