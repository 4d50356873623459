// What it means to solve a puzzle. The claims on the search and its parts are all in these terms.
import ./puzzle { Move, Puzzle }

// The positions of some moves, in order. It may be of any length, and repeat any of them.
pub spec data Attempt { moves: List<Int> }

pub spec fn holds(state: [Bool], fact: Int) -> Bool { 0 <= fact < state.size and state[fact] }

pub spec fn holds_all(state: [Bool], facts: [Int]) -> Bool {
  every fact in facts { holds(state, fact) }
}

pub spec fn is_within(state: [Bool], larger: [Bool]) -> Bool {
  state.size == larger.size and every fact in 0..state.size {
    if state[fact] { larger[fact] }
  }
}

pub spec fn state_after(move: Move, state: [Bool]) -> [Bool] {
  opaque

  claim result.size == state.size
  claim every fact in 0..state.size {
    result[fact] == (move.gives.has(fact) or (state[fact] and not move.spoils.has(fact)))
  }

  range_list(0, state.size)
    .map(fact => move.gives.has(fact) or (state[fact] and not move.spoils.has(fact)))
}

// Whether each of these moves can be made in its turn, and they end at the goal.
pub spec fn solves(puzzle: Puzzle, state: [Bool], moves: [Int]) -> Bool {
  decreases moves.size

  if moves.size == 0 { return holds_all(state, puzzle.goal) }
  0 <= moves[0] < puzzle.moves.size
    and holds_all(state, puzzle.moves[moves[0]].needs)
    and solves(puzzle, state_after(puzzle.moves[moves[0]], state), moves[1..])
}

pub spec fn move_bytes(puzzle: Puzzle, at: Int) -> Int {
  if 0 <= at < puzzle.moves.size { puzzle.moves[at].bytes } else { 0 }
}

pub spec fn bytes_of(puzzle: Puzzle, moves: [Int]) -> Int {
  moves.sum(at => move_bytes(puzzle, at))
}

// Bytes, and then the number of moves, which keeps a needless pack of no bytes out of a plan.
pub data Cost is Ordered { bytes: i128, count: Int }

pub const free = Cost { bytes: 0, count: 0 }

pub fn Cost.plus(self, other: Cost) -> Cost {
  Cost { bytes: @bytes + other.bytes, count: @count + other.count }
}

pub fn Cost.minus(self, other: Cost) -> Cost {
  Cost { bytes: @bytes - other.bytes, count: @count - other.count }
}

pub fn cost_of(move: Move) -> Cost { Cost { bytes: move.bytes, count: 1 } }

// Bytes count first, and then the number of moves.
pub spec fn costs_no_more(bytes: Int, count: Int, other_bytes: Int, other_count: Int) -> Bool {
  bytes < other_bytes or (bytes == other_bytes and count <= other_count)
}

// Having more facts never spoils a solution.
pub proof fn solves_with_more(puzzle: Puzzle, state: [Bool], larger: [Bool], moves: [Int]) {
  require is_within(state, larger), solves(puzzle, state, moves)
  decreases moves.size
  claim solves(puzzle, larger, moves)

  if moves.size > 0 {
    move = puzzle.moves[moves[0]]
    solves_with_more(puzzle, state_after(move, state), state_after(move, larger), moves[1..])
  }
}
