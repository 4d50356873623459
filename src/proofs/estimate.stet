// Why the estimate is never too high.
part of estimate

// Every solution has one of the cut's moves.
spec fn is_cut(puzzle: Puzzle, state: [Bool], cut: [Int]) -> Bool {
  every attempt: Attempt {
    if solves(puzzle, state, attempt.moves) {
      any at in attempt.moves { cut.has(at) }
    }
  }
}

proof fn cut_outlasts_move(puzzle: Puzzle, state: [Bool], cut: [Int], at: Int) {
  spec next = state_after(puzzle.moves[at], state)

  require 0 <= at < puzzle.moves.size, holds_all(state, puzzle.moves[at].needs)
  require is_cut(puzzle, state, cut), not cut.has(at)

  claim is_cut(puzzle, next, cut)

  prove every attempt: Attempt {
    if solves(puzzle, next, attempt.moves) {
      any later in attempt.moves { cut.has(later) }
    }
  } by {
    spec whole = Attempt { moves: [at] + attempt.moves }
    prove solves(puzzle, state, whole.moves)
  }
}

proof fn makes_real_moves(puzzle: Puzzle, state: [Bool], moves: [Int]) {
  require solves(puzzle, state, moves)
  decreases moves.size
  claim every at in moves { 0 <= at < puzzle.moves.size }

  if moves.size > 0 {
    makes_real_moves(puzzle, state_after(puzzle.moves[moves[0]], state), moves[1..])
  }
}

// Every solution from this state makes only moves that are marked.
spec fn keeps_to(puzzle: Puzzle, state: [Bool], is_usable: [Bool]) -> Bool {
  every attempt: Attempt {
    if solves(puzzle, state, attempt.moves) { holds_all(is_usable, attempt.moves) }
  }
}

proof fn every_move_is_allowed(puzzle: Puzzle, state: [Bool], is_allowed: [Bool]) {
  require every at in 0..puzzle.moves.size { holds(is_allowed, at) }
  claim keeps_to(puzzle, state, is_allowed)

  prove every attempt: Attempt {
    if solves(puzzle, state, attempt.moves) { holds_all(is_allowed, attempt.moves) }
  } by {
    makes_real_moves(puzzle, state, attempt.moves)
  }
}

spec fn has_no_repeat(moves: [Int]) -> Bool {
  every j in 0..moves.size {
    every i in 0..j { moves[i] != moves[j] }
  }
}

// Its count of moves may be negative, so long as it has some bytes.
spec fn is_price(price: Cost) -> Bool { costs_no_more(0, 0, price.bytes, price.count) }

spec fn bytes_at(prices: [Cost], at: Int) -> Int {
  if 0 <= at < prices.size { prices[at].bytes } else { 0 }
}

spec fn count_at(prices: [Cost], at: Int) -> Int {
  if 0 <= at < prices.size { prices[at].count } else { 0 }
}

spec fn bytes_due(prices: [Cost], moves: [Int]) -> Int { moves.sum(at => bytes_at(prices, at)) }
spec fn count_due(prices: [Cost], moves: [Int]) -> Int { moves.sum(at => count_at(prices, at)) }

// Every solution costs at least what's been counted, and its moves' unpaid prices on top.
spec fn is_counted_once(puzzle: Puzzle, state: [Bool], unpaid: [Cost], total: Cost) -> Bool {
  opaque
  every attempt: Attempt {
    if solves(puzzle, state, attempt.moves) {
      costs_no_more(
        total.bytes + bytes_due(unpaid, attempt.moves),
        total.count + count_due(unpaid, attempt.moves),
        bytes_of(puzzle, attempt.moves),
        attempt.moves.size,
      )
    }
  }
}

// `unpaid` is `earlier` with the price taken off each move of the cut.
spec fn is_paid_for(earlier: [Cost], unpaid: [Cost], cut: [Int], price: Cost) -> Bool {
  unpaid.size == earlier.size and every at in 0..earlier.size {
    unpaid[at].bytes == earlier[at].bytes - (if cut.has(at) { price.bytes } else { 0 })
      and unpaid[at].count == earlier[at].count - (if cut.has(at) { price.count } else { 0 })
  }
}

proof fn nothing_is_counted(puzzle: Puzzle, state: [Bool], unpaid: [Cost]) {
  require is_full_price(puzzle, unpaid)
  claim is_counted_once(puzzle, state, unpaid, free)
}

spec fn is_full_price(puzzle: Puzzle, unpaid: [Cost]) -> Bool {
  unpaid.size == puzzle.moves.size
    and every at, move in puzzle.moves { unpaid[at].bytes == move.bytes and unpaid[at].count == 1 }
}

// Paying for a cut takes at least its price off what's due for moves that cross it.
proof fn paying_lowers_due(earlier: [Cost], unpaid: [Cost], cut: [Int], price: Cost, moves: [Int]) {
  spec crosses = any at in moves { cut.has(at) }

  require is_paid_for(earlier, unpaid, cut, price), is_price(price)
  require every at in cut { 0 <= at < earlier.size }
  decreases moves.size

  claim costs_no_more(
    bytes_due(unpaid, moves) + (if crosses { price.bytes } else { 0 }),
    count_due(unpaid, moves) + (if crosses { price.count } else { 0 }),
    bytes_due(earlier, moves),
    count_due(earlier, moves),
  )

  if moves.size > 0 { paying_lowers_due(earlier, unpaid, cut, price, moves[1..]) }
}

proof fn cut_is_counted_once(
  puzzle: Puzzle,
  state: [Bool],
  cut: [Int],
  earlier: [Cost],
  unpaid: [Cost],
  counted: Cost,
  total: Cost,
  price: Cost,
) {
  require is_cut(puzzle, state, cut), every at in cut { 0 <= at < earlier.size }
  require is_counted_once(puzzle, state, earlier, counted)
  require is_paid_for(earlier, unpaid, cut, price), is_price(price)
  require total.bytes == counted.bytes + price.bytes, total.count == counted.count + price.count
  claim is_counted_once(puzzle, state, unpaid, total)

  prove every attempt: Attempt {
    if solves(puzzle, state, attempt.moves) {
      costs_no_more(
        total.bytes + bytes_due(unpaid, attempt.moves),
        total.count + count_due(unpaid, attempt.moves),
        bytes_of(puzzle, attempt.moves),
        attempt.moves.size,
      )
    }
  } by {
    paying_lowers_due(earlier, unpaid, cut, price, attempt.moves)
  }
}

proof fn due_is_a_price(unpaid: [Cost], moves: [Int]) {
  require every price in unpaid { is_price(price) }
  decreases moves.size
  claim costs_no_more(0, 0, bytes_due(unpaid, moves), count_due(unpaid, moves))

  if moves.size > 0 { due_is_a_price(unpaid, moves[1..]) }
}

proof fn total_is_lower_bound(puzzle: Puzzle, state: [Bool], unpaid: [Cost], total: Cost) {
  require is_counted_once(puzzle, state, unpaid, total)
  require is_price(total), every price in unpaid { is_price(price) }
  claim is_lower_bound(puzzle, state, total)

  prove every attempt: Attempt {
    if solves(puzzle, state, attempt.moves) {
      costs_no_more(total.bytes, total.count, bytes_of(puzzle, attempt.moves), attempt.moves.size)
    }
  } by {
    due_is_a_price(unpaid, attempt.moves)
  }
}
