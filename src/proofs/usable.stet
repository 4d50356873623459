// Why no solution makes a move that's ruled out.
part of usable

// No allowed move could add a fact.
spec fn is_closed(puzzle: Puzzle, state: [Bool], is_allowed: [Bool]) -> Bool {
  every at, move in puzzle.moves {
    if holds(is_allowed, at) and holds_all(state, move.needs) { holds_all(state, move.gives) }
  }
}

proof fn stays_within(
  puzzle: Puzzle,
  state: [Bool],
  closed: [Bool],
  is_allowed: [Bool],
  moves: [Int],
) {
  require is_within(state, closed), is_closed(puzzle, closed, is_allowed)
  require solves(puzzle, state, moves), holds_all(is_allowed, moves)
  decreases moves.size
  claim holds_all(closed, puzzle.goal)
  claim every at in moves {
    0 <= at < puzzle.moves.size and holds_all(closed, puzzle.moves[at].needs)
  }

  if moves.size > 0 {
    stays_within(puzzle, state_after(puzzle.moves[moves[0]], state), closed, is_allowed, moves[1..])
  }
}

spec fn are_goals(puzzle: Puzzle, is_marked: [Bool]) -> Bool {
  every fact in 0..is_marked.size {
    if is_marked[fact] { puzzle.goal.has(fact) }
  }
}

spec fn loses(move: Move, is_marked: [Bool]) -> Bool {
  any fact in move.spoils { holds(is_marked, fact) and not move.gives.has(fact) }
}

// Of the moves from position `first` on, each allowed one that gives a marked fact loses another.
spec fn cannot_replace(puzzle: Puzzle, is_allowed: [Bool], is_marked: [Bool], first: Int) -> Bool {
  every at, move in puzzle.moves {
    if at >= first and holds(is_allowed, at) and any fact in move.gives { holds(is_marked, fact) } {
      loses(move, is_marked)
    }
  }
}

// The marked facts hold at the end of a solution, and so before each of its moves too.
proof fn nothing_is_lost(
  puzzle: Puzzle,
  state: [Bool],
  is_allowed: [Bool],
  is_marked: [Bool],
  moves: [Int],
) {
  require are_goals(puzzle, is_marked), cannot_replace(puzzle, is_allowed, is_marked, 0)
  require solves(puzzle, state, moves), holds_all(is_allowed, moves)
  decreases moves.size
  claim every fact in 0..is_marked.size {
    if is_marked[fact] { holds(state, fact) }
  }

  claim every at in moves {
    0 <= at < puzzle.moves.size and not loses(puzzle.moves[at], is_marked)
  }

  if moves.size > 0 {
    nothing_is_lost(
      puzzle,
      state_after(puzzle.moves[moves[0]], state),
      is_allowed,
      is_marked,
      moves[1..],
    )
  }
}

proof fn waiting_moves_go(
  puzzle: Puzzle,
  state: [Bool],
  closed: [Bool],
  is_allowed: [Bool],
  earlier: [Bool],
  is_usable: [Bool],
) {
  require narrows(puzzle, state, is_allowed, earlier)
  require is_within(state, closed), is_closed(puzzle, closed, earlier)
  require every at, move in puzzle.moves {
    if holds(earlier, at) and holds_all(closed, move.needs) { holds(is_usable, at) }
  }

  claim every attempt: Attempt {
    if solves(puzzle, state, attempt.moves) and holds_all(is_allowed, attempt.moves) {
      holds_all(is_usable, attempt.moves) and holds_all(closed, puzzle.goal)
    }
  } by {
    stays_within(puzzle, state, closed, earlier, attempt.moves)
  }
}

proof fn losing_moves_go(
  puzzle: Puzzle,
  state: [Bool],
  is_marked: [Bool],
  is_allowed: [Bool],
  earlier: [Bool],
  is_usable: [Bool],
) {
  require narrows(puzzle, state, is_allowed, earlier)
  require are_goals(puzzle, is_marked), cannot_replace(puzzle, earlier, is_marked, 0)
  require every at, move in puzzle.moves {
    if holds(earlier, at) and not loses(move, is_marked) { holds(is_usable, at) }
  }

  claim every attempt: Attempt {
    if solves(puzzle, state, attempt.moves) and holds_all(is_allowed, attempt.moves) {
      holds_all(is_usable, attempt.moves)
    }
  } by {
    nothing_is_lost(puzzle, state, earlier, is_marked, attempt.moves)
  }
}
