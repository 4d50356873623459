// The argument at the top of pruning.stet.
part of pruning

// Making `move` before `other`, in place of after it, could do harm.
spec fn interferes(move: Move, other: Move) -> Bool {
  (any fact in move.spoils { other.needs.has(fact) })
    or any fact in move.gives { other.spoils.has(fact) }
}

// The fact doesn't hold, and only moves of the set give it.
spec fn waits_on_set(puzzle: Puzzle, state: [Bool], set: [Bool], fact: Int) -> Bool {
  not holds(state, fact) and every at, move in puzzle.moves {
    if move.gives.has(fact) { holds(set, at) }
  }
}

spec fn has_rivals_in(puzzle: Puzzle, set: [Bool], move: Move) -> Bool {
  every at, other in puzzle.moves {
    if interferes(move, other) { holds(set, at) }
  }
}

spec fn is_stubborn(puzzle: Puzzle, state: [Bool], set: [Bool], ready: [Int]) -> Bool {
  (any fact in puzzle.goal { waits_on_set(puzzle, state, set, fact) })
    and every at, move in puzzle.moves {
      if holds(set, at) {
        (ready.has(at) and has_rivals_in(puzzle, set, move))
          or any fact in move.needs { waits_on_set(puzzle, state, set, fact) }
      }
    }
}

// The position of the first move that's in the set, or else the number of moves.
spec fn first_of_set(set: [Bool], moves: [Int]) -> Int {
  decreases moves.size
  claim 0 <= result <= moves.size
  claim result == moves.size or holds(set, moves[result])

  if moves.size == 0 or holds(set, moves[0]) { 0 } else { 1 + first_of_set(set, moves[1..]) }
}

proof fn can_swap(puzzle: Puzzle, state: [Bool], move: Move, at: Int, rest: [Int]) {
  require 0 <= at < puzzle.moves.size, not interferes(move, puzzle.moves[at])
  require holds_all(state, puzzle.moves[at].needs)
  require solves(puzzle, state_after(move, state_after(puzzle.moves[at], state)), rest)
  claim solves(puzzle, state_after(move, state), [at] + rest)

  other = puzzle.moves[at]
  solves_with_more(
    puzzle,
    state_after(move, state_after(other, state)),
    state_after(other, state_after(move, state)),
    rest,
  )
  prove holds_all(state_after(move, state), other.needs)
}

proof fn first_of_set_can_lead(
  puzzle: Puzzle,
  state: [Bool],
  set: [Bool],
  ready: [Int],
  moves: [Int],
) {
  spec first = first_of_set(set, moves)

  require is_stubborn(puzzle, state, set, ready), solves(puzzle, state, moves)
  decreases moves.size

  claim first < moves.size
    and ready.has(moves[first])
    and can_lead(puzzle, state, moves, first)
    and has_rivals_in(puzzle, set, puzzle.moves[moves[first]])

  if not holds(set, moves[0]) {
    first_of_set_can_lead(
      puzzle,
      state_after(puzzle.moves[moves[0]], state),
      set,
      ready,
      moves[1..],
    )
    can_swap(puzzle, state, puzzle.moves[moves[first]], moves[0], moves[1..].without(first - 1))
  }
}

proof fn stubborn_set_is_enough(puzzle: Puzzle, state: [Bool], set: [Bool], ready: [Int]) {
  require is_stubborn(puzzle, state, set, ready)
  claim is_enough(puzzle, state, ready)

  prove every attempt: Attempt {
    if solves(puzzle, state, attempt.moves) {
      any at in 0..attempt.moves.size {
        ready.has(attempt.moves[at]) and can_lead(puzzle, state, attempt.moves, at)
      }
    }
  } by {
    first_of_set_can_lead(puzzle, state, set, ready, attempt.moves)
  }
}

// Each of these moves is in the set, or is about to be.
spec fn are_coming(moves: [Int], set: [Bool], pending: [Int]) -> Bool {
  every at in moves { holds(set, at) or pending.has(at) }
}
