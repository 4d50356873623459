// Keeps the search from trying independent packs in every order, which takes 2^n states for n
// packs. This is the method of stubborn sets.
//
// Take a goal fact that doesn't hold yet, and grow a set of moves from those that give it:
// - For a move that can't be made yet, add those that give one fact that it's waiting for.
// - For a move that can, add those that need what it spoils, and those that spoil what it gives.
// Any plan has a move of the set. By the first rule, the earliest such move can be made now. By the
// second, making it first harms no later step. So some cheapest plan begins with a move of the set.
import ./puzzle { Puzzle, State }

// `rivals` has what the second rule adds for each move.
pub type Pruner { rivals: List<List<Int>> }

pub fn Pruner.new(puzzle: Puzzle) -> Pruner {
  var rivals = List<List<Int>>()
  for move in puzzle.moves {
    var others = Set<Int>()
    for fact in move.spoils { others.extend(puzzle.users[fact].needers) }
    for fact in move.gives { others.extend(puzzle.users[fact].spoilers) }
    rivals.push(others.into_list())
  }

  Pruner { rivals }
}

// Returns moves that can be made in this state, of which one begins a cheapest plan from it, if
// there's any plan. The state mustn't be a goal.
pub fn Pruner.moves_to_try(self, puzzle: Puzzle, state: State) -> List<Int> {
  waits_for = puzzle.moves.map(move => move.awaited(state))
  var fewest: List<Int>? = none
  for fact in puzzle.goal {
    if state[fact] { continue }
    moves = @ready_moves_of_set(puzzle, fact, waits_for)
    if moves.size <= 1 { return moves }
    if fewest is some(best) and best.size <= moves.size { continue }
    fewest = moves
  }

  fewest else panic("a state that isn't a goal lacks a goal fact")
}

// `waits_for` has a fact that each move lacks, or none for a move that can be made.
fn Pruner.ready_moves_of_set(self, puzzle: Puzzle, goal_fact: Int, waits_for: [Int?]) -> List<Int> {
  var is_in_set = List.filled(waits_for.size, false), ready = List<Int>()
  var pending = copy puzzle.users[goal_fact].givers
  while pending.pop() is some(at) {
    if is_in_set[at] { continue }
    is_in_set[at] = true
    if waits_for[at] is some(fact) {
      pending.extend(puzzle.users[fact].givers)
    } else {
      ready.push(at)
      pending.extend(@rivals[at])
    }
  }

  ready
}
