// Dijkstra's search over the states that the drive could be brought to.
import ./pruning { Pruner }
import ./puzzle { Move, Puzzle, State }

// Bytes, and then the number of moves, which keeps a needless pack of no bytes out of a plan.
type Cost = (i128, Int)

// The cheapest known way to a state. `last` has the state before it, and the move from there.
data Route { cost: Cost, last: (Int, Int)? }

// Returns the cheapest moves that reach the goal, or none if no moves do.
pub fn solve(puzzle: Puzzle) -> List<Move>? {
  pruner = Pruner(puzzle)

  // A state is known by its position in `states`, which is also that of its route.
  var states = Set<State>(), routes: List<Route> = [Route { cost: (0, 0), last: none }]
  states.add(puzzle.start)
  var queue = Heap<(Cost, Int)>()
  queue.push((routes[0].cost, 0), (a, b) => a < b)
  while queue.pop((a, b) => a < b) is some((cost, from)) {
    if cost > routes[from].cost { continue }
    state = copy states.key_at(from)
    if puzzle.is_goal(state) {
      return toward_release_order(moves_to(from, routes, puzzle), puzzle)
    }

    for at in pruner.moves_to_try(puzzle, state) {
      move = puzzle.moves[at]
      next = move.apply(state)
      route = Route { cost: (cost.0 + move.bytes, cost.1 + 1), last: (from, at) }
      to = states.position(next) else states.size
      if states.put(next) {
        routes.push(route)
      } else if route.cost < routes[to].cost {
        routes[to] = route
      } else {
        continue
      }

      queue.push((route.cost, to), (a, b) => a < b)
    }
  }

  none
}

fn moves_to(end: Int, routes: [Route], puzzle: Puzzle) -> List<Move> {
  var moves = List<Move>(), state = end
  while routes[state].last is some((before, at)) {
    moves.push(puzzle.moves[at])
    state = before
  }

  moves.reverse()
  moves
}

// Moves each older pack ahead of a newer neighbor, where the plan still works that way. It costs
// the same, and an old pack is then less likely to bring back what a newer one removed.
fn toward_release_order(take moves: List<Move>, puzzle: Puzzle) -> List<Move> {
  var has_moved = true
  while has_moved {
    has_moved = false
    for at in 1..moves.size {
      if moves[at - 1].pack <= moves[at].pack { continue }
      moves.swap(at - 1, at)
      if puzzle.is_solved_by(moves) { has_moved = true } else { moves.swap(at - 1, at) }
    }
  }

  moves
}
