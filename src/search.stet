// An A* search over the states that the drive could be brought to. The top of plan.stet says how it
// fits together with the rest of the planner.
part proofs/search

import ./aftermath
import ./estimate { Cut, are_cuts, is_lower_bound }
import ./pruning { Pruner, can_lead }
import ./puzzle { Puzzle, State }
import ./solutions {
  Attempt, Cost, bytes_of, cost_of, costs_no_more, free, holds_all, solves, state_after,
}

// The cheapest known way to a state. `last` has the state before it, and the move from there.
// `to_go` is a lower bound on the rest of the way, or none for a dead end, and `cuts` are what it
// was worked out from.
data Route { cost: Cost, last: (Int, Int)?, to_go: Cost?, cuts: List<Cut> }

// The least that a plan which begins this way could cost.
fn Route.bound(self) -> Cost? { @cost.plus(try @to_go) }

// A queued state, with its route's bound and the number of moves that it expects are still to go.
// Entries are ordered by these fields, so of states with the same bound, the one that's nearest to
// the goal goes first.
data Entry is Ordered { bound: Cost, moves_to_go: Int, state: Int }

// A state is known by its position in `states`, which is also that of its route. `queue` has the
// states whose moves are still to be tried, each with the bound that it had when it was added.
data Search { states: Set<State> = Set(), routes: List<Route> = [], queue: Heap<Entry> = Heap() }

fn goes_first(one: Entry, other: Entry) -> Bool { one < other }

// The moves reach the goal, and no others do for less. If there are none, no moves reach it.
spec fn is_cheapest(puzzle: Puzzle, found: List<Int>?) -> Bool {
  (if found is some(moves) { solves(puzzle, puzzle.start, moves) }) and every other: Attempt {
    if solves(puzzle, puzzle.start, other.moves) {
      found is some(moves)
        and costs_no_more(
          bytes_of(puzzle, moves),
          moves.size,
          bytes_of(puzzle, other.moves),
          other.moves.size,
        )
    }
  }
}

// Returns the positions of the cheapest moves that reach the goal, or none if no moves do.
pub fn solve(puzzle: Puzzle) -> List<Int>? {
  claim is_cheapest(puzzle, result)

  moves = try explore(aftermath.spell_out(puzzle))
  toward_release_order(moves, puzzle)
}

fn explore(puzzle: Puzzle) -> List<Int>? {
  claim is_cheapest(puzzle, result)

  pruner = Pruner(puzzle)
  var search = Search {}
  search.offer(puzzle, copy puzzle.start, free, none)
  loop {
    // Each route is a real one, and each state is queued, expanded or a dead end.
    invariant search.is_sound(puzzle), search.is_settled_except(puzzle, none)

    from = try search.take_next(proof_only(puzzle))
    if puzzle.is_goal(search.states.key_at(from)) {
      proof goal_has_nothing_to_go(puzzle, search.state(from), search.routes[from].to_go)
      return search.moves_to(from, proof_only(puzzle))
    }

    search.expand(puzzle, pruner, from)
  }
}

// Takes the state with the least bound off the queue.
fn Search.take_next(edit self, puzzle: ProofOnly<Puzzle>) -> Int? {
  proved require @is_sound(puzzle), @knows(puzzle.start, 0, 0), @is_settled_except(puzzle, none)
  claim @is_sound(puzzle), @knows(puzzle.start, 0, 0), @is_settled_except(puzzle, result)
  claim if result is some(from) { 0 <= from < @routes.size }
  claim every attempt: Attempt {
    if solves(puzzle, puzzle.start, attempt.moves) {
      result is some(from)
        and @routes[from].to_go is some(to_go)
        and costs_no_more(
          @routes[from].cost.bytes + to_go.bytes,
          @routes[from].cost.count + to_go.count,
          bytes_of(puzzle, attempt.moves),
          attempt.moves.size,
        )
    }
  }

  loop {
    invariant @is_sound(puzzle), @knows(puzzle.start, 0, 0), @is_settled_except(puzzle, none)

    spec earlier = self
    prove every attempt: Attempt {
      if solves(puzzle, puzzle.start, attempt.moves) {
        @has_queued(bytes_of(puzzle, attempt.moves), attempt.moves.size)
      }
    } by {
      queue_undercuts(puzzle, self, puzzle.start, 0, 0, attempt.moves)
    }

    next = try @queue.pop(goes_first)
    prove every entry in earlier.queue.items() {
      costs_no_more(next.bound.bytes, next.bound.count, entry.bound.bytes, entry.bound.count)
    }

    proof popping_unsettles_one(puzzle, earlier, self, next)

    // Otherwise a cheaper route has been found since.
    if @routes[next.state].bound() == next.bound { return next.state }
  }
}

// Tries the moves from a state that isn't a goal.
fn Search.expand(edit self, puzzle: Puzzle, pruner: Pruner, from: Int) {
  proved require pruner.is_for(puzzle), 0 <= from < @routes.size
  proved require @is_sound(puzzle), @knows(puzzle.start, 0, 0), @is_settled_except(puzzle, from)
  claim @is_sound(puzzle), @knows(puzzle.start, 0, 0), @is_settled_except(puzzle, none)

  state = copy @states.key_at(from)
  cost = @routes[from].cost
  tried = pruner.moves_to_try(puzzle, state)
  for done, at in tried {
    invariant from < @routes.size and @state(from) == state and @routes[from].cost == cost
    invariant every i in 0..done { @knows_next(puzzle, state, cost, tried[i]) }

    move = puzzle.moves[at]
    spec earlier = self
    @offer(puzzle, move.apply(copy state), cost.plus(cost_of(move)), (from, at))
    proof improving_keeps_settled(puzzle, earlier, self, from)
  }
}

// Notes a route to a state, and queues the state, unless it has a route that's as cheap.
fn Search.offer(edit self, puzzle: Puzzle, take state: State, cost: Cost, last: (Int, Int)?) {
  proved require @is_sound(puzzle), @leads_to(puzzle, state, cost, last)
  claim @is_sound(puzzle), @knows(old state, cost.bytes, cost.count)
  claim @improves_on(old self), @has_queued_changes(old self)
  claim every at, route in old @routes { @routes[at].cost == route.cost or cost < route.cost }

  to = @states.position(state) else @states.size
  if @states.add(state) {
    var cuts = if last is some((from, at)) {
      estimate.cuts_after(proof_only(puzzle), proof_only(@state(from)), @routes[from].cuts, at)
    } else {
      List<Cut>()
    }

    to_go = estimate.least_cost(puzzle, state, edit cuts)
    @routes.push(Route { cost, last, to_go, cuts })
  } else if cost < @routes[to].cost {
    // The estimate can drop by more than a move costs, so this may reopen a finished state.
    (@routes[to].cost, @routes[to].last) = (cost, last)
  } else {
    return
  }

  if @routes[to].bound() is some(bound) {
    @queue.push(Entry { bound, moves_to_go: bound.count - cost.count, state: to }, goes_first)
  }

  prove @state(to) == state
}

fn Search.moves_to(self, end: Int, puzzle: ProofOnly<Puzzle>) -> List<Int> {
  proved require @is_sound(puzzle), 0 <= end < @routes.size, holds_all(@state(end), puzzle.goal)
  claim solves(puzzle, puzzle.start, result)
  claim costs_no_more(
    bytes_of(puzzle, result),
    result.size,
    @routes[end].cost.bytes,
    @routes[end].cost.count,
  )

  var moves = List<Int>(), state = end
  while @routes[state].last is some((before, at)) {
    invariant 0 <= state < @routes.size, solves(puzzle, @state(state), moves)
    invariant costs_no_more(
      @routes[state].cost.bytes + bytes_of(puzzle, moves),
      @routes[state].cost.count + moves.size,
      @routes[end].cost.bytes,
      @routes[end].cost.count,
    )

    moves.insert(0, at)
    state = before
  }

  moves
}

// Puts the packs in order of release if the plan works that way, and otherwise moves each older one
// ahead of a newer neighbor where it can. It costs the same, and an old pack is then less likely to
// bring back what a newer one removed.
fn toward_release_order(take moves: List<Int>, puzzle: Puzzle) -> List<Int> {
  proved require solves(puzzle, puzzle.start, moves)
  claim solves(puzzle, puzzle.start, result)
  claim result.size == (old moves).size, bytes_of(puzzle, result) == bytes_of(puzzle, old moves)

  in_order = moves.sorted_by(at => puzzle.moves[at].pack)
  if puzzle.is_solved_by(in_order) { return in_order }

  var has_moved = true
  while has_moved {
    invariant solves(puzzle, puzzle.start, moves), is_permutation(moves, old moves)

    has_moved = false
    for at in 1..moves.size {
      if puzzle.moves[moves[at - 1]].pack <= puzzle.moves[moves[at]].pack { continue }
      moves.swap(at - 1, at)
      if puzzle.is_solved_by(moves) { has_moved = true } else { moves.swap(at - 1, at) }
    }
  }

  moves
}
