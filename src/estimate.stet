// A lower bound on the bytes that it still takes to reach the goal, which steers the search.
//
// It supposes that moves spoil nothing. It finds a *cut*, a set of moves of which every plan needs
// one, counts the least unpaid price among them, and takes that much off each of their prices, so
// that no byte is counted twice. It goes on until the moves that are paid for reach the goal.
import ./puzzle { Puzzle, State }

// Returns none if the goal can't be reached from this state.
pub fn least_bytes(puzzle: Puzzle, state: State) -> i128? {
  obtainable = grow(puzzle, state, _ => true)
  if not puzzle.is_goal(obtainable) { return none }
  is_usable = puzzle.moves.map(move => move.can_follow(obtainable))

  var unpaid = puzzle.moves.map(move => Int(move.bytes)), total: i128 = 0
  var reached = grow(puzzle, state, at => unpaid[at] == 0)
  for goal_fact in puzzle.goal {
    while not reached[goal_fact] {
      cut = cut_before(puzzle, goal_fact, reached, unpaid, is_usable)
      price = cut.map(at => unpaid[at]).min() else panic("an obtainable fact has a cut")
      for at in cut { unpaid[at] -= price }
      total += price
      reached = grow(puzzle, reached, at => unpaid[at] == 0)
    }
  }

  total
}

// Adds all that the allowed moves can give, as if they spoiled nothing.
fn grow(puzzle: Puzzle, take state: State, is_allowed: fn(Int) -> Bool) -> State {
  var has_grown = true
  while has_grown {
    has_grown = false
    for at, move in puzzle.moves {
      if not is_allowed(at) or not move.can_follow(state) { continue }
      for fact in move.gives {
        if not state[fact] { (state[fact], has_grown) = (true, true) }
      }
    }
  }

  state
}

// Works back from a fact that isn't reached, through the moves that are paid for, to those that
// aren't. The first move of a plan that gives any fact along the way has to be one of those.
fn cut_before(
  puzzle: Puzzle,
  goal_fact: Int,
  reached: State,
  unpaid: [Int],
  is_usable: [Bool],
) -> List<Int> {
  var cut = List<Int>(), is_seen = List.filled(puzzle.moves.size, false)
  var pending = copy puzzle.users[goal_fact].givers
  while pending.pop() is some(at) {
    if is_seen[at] or not is_usable[at] { continue }
    is_seen[at] = true
    if unpaid[at] > 0 {
      cut.push(at)
    } else {
      awaited = puzzle.moves[at].awaited(reached) else panic("or else its facts would be reached")
      pending.extend(puzzle.users[awaited].givers)
    }
  }

  cut
}
