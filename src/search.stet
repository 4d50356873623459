// An A* search over the states that the drive could be brought to.
import ./estimate
import ./pruning { Pruner }
import ./puzzle { Move, Puzzle, State }

// Bytes, and then the number of moves, which keeps a needless pack of no bytes out of a plan.
type Cost = (i128, Int)

// The cheapest known way to a state. `last` has the state before it, and the move from there.
// `bytes_left` is a lower bound on the rest of the way, or none for a dead end.
data Route { cost: Cost, last: (Int, Int)?, bytes_left: i128? }

// The least that a plan which begins this way could cost.
fn Route.bound(self) -> Cost? { (@cost.0 + (try @bytes_left), @cost.1) }

// Returns the cheapest moves that reach the goal, or none if no moves do.
pub fn solve(puzzle: Puzzle) -> List<Move>? {
  pruner = Pruner(puzzle)
  start = Route { cost: (0, 0), last: none, bytes_left: estimate.least_bytes(puzzle, puzzle.start) }

  // A state is known by its position in `states`, which is also that of its route.
  var states = Set<State>(), routes: List<Route> = [start], queue = Heap<(Cost, Int)>()
  states.add(puzzle.start)
  queue.push((try start.bound(), 0), (a, b) => a < b)
  while queue.pop((a, b) => a < b) is some((bound, from)) {
    if routes[from].bound() != bound { continue }  // A cheaper route has been found since.
    state = copy states.key_at(from)
    if puzzle.is_goal(state) {
      return toward_release_order(moves_to(from, routes, puzzle), puzzle)
    }

    for at in pruner.moves_to_try(puzzle, state) {
      move = puzzle.moves[at]
      next = move.apply(copy state)
      cost = (routes[from].cost.0 + move.bytes, routes[from].cost.1 + 1)
      to = states.position(next) else states.size
      if states.add(next) {
        routes.push(Route {
          cost,
          last: (from, at),
          bytes_left: estimate.least_bytes(puzzle, next),
        })
      } else if cost < routes[to].cost {
        // The estimate can drop by more than a move costs, so this may reopen a finished state.
        routes[to] = Route { ..routes[to], cost, last: (from, at) }
      } else {
        continue
      }

      if routes[to].bound() is some(least) { queue.push((least, to), (a, b) => a < b) }
    }
  }

  none
}

fn moves_to(end: Int, routes: [Route], puzzle: Puzzle) -> List<Move> {
  var moves = List<Move>(), state = end
  while routes[state].last is some((before, at)) {
    moves.push(puzzle.moves[at])
    state = before
  }

  moves.reverse()
  moves
}

// Moves each older pack ahead of a newer neighbor, where the plan still works that way. It costs
// the same, and an old pack is then less likely to bring back what a newer one removed.
fn toward_release_order(take moves: List<Move>, puzzle: Puzzle) -> List<Move> {
  var has_moved = true
  while has_moved {
    has_moved = false
    for at in 1..moves.size {
      if moves[at - 1].pack <= moves[at].pack { continue }
      moves.swap(at - 1, at)
      if puzzle.is_solved_by(moves) { has_moved = true } else { moves.swap(at - 1, at) }
    }
  }

  moves
}
