// Why the first goal off the queue is the cheapest. Each known state is queued, or is a dead end,
// or has been expanded. So any solution can be followed, after some reordering, through expanded
// states to a queued one, whose bound is no more than that solution costs.
part of search

spec fn Search.state(self, at: Int) -> [Bool] {
  if 0 <= at < @states.size { @states.key_at(at) } else { [] }
}

// The last move of this route leads to the state, and its cost covers the way there.
spec fn Search.leads_to(
  self,
  puzzle: Puzzle,
  state: [Bool],
  cost: Cost,
  last: (Int, Int)?,
) -> Bool {
  some((from, at)) = last else return state == puzzle.start and cost.bytes == 0 and cost.count == 0
  0 <= from < @routes.size
    and 0 <= at < puzzle.moves.size
    and holds_all(@state(from), puzzle.moves[at].needs)
    and state == state_after(puzzle.moves[at], @state(from))
    and costs_no_more(
      @routes[from].cost.bytes + puzzle.moves[at].bytes,
      @routes[from].cost.count + 1,
      cost.bytes,
      cost.count,
    )
}

spec fn Search.is_sound(self, puzzle: Puzzle) -> Bool {
  @states.size == @routes.size
    and is_heap(@queue.items(), goes_first)
    and every at, route in @routes {
      @leads_to(puzzle, @state(at), route.cost, route.last)
        and is_lower_bound(puzzle, @state(at), route.to_go)
        and are_cuts(puzzle, @state(at), route.cuts)
    }
}

// There's a route to the state that costs no more than this.
spec fn Search.knows(self, state: [Bool], bytes: Int, count: Int) -> Bool {
  any at, route in @routes {
    @state(at) == state and costs_no_more(route.cost.bytes, route.cost.count, bytes, count)
  }
}

spec fn Search.knows_next(self, puzzle: Puzzle, state: [Bool], cost: Cost, at: Int) -> Bool {
  0 <= at < puzzle.moves.size
    and @knows(
      state_after(puzzle.moves[at], state),
      cost.bytes + puzzle.moves[at].bytes,
      cost.count + 1,
    )
}

// Every solution from the state can be reordered to begin with a move that has been tried.
spec fn Search.has_expanded(self, puzzle: Puzzle, state: [Bool], cost: Cost) -> Bool {
  opaque
  every attempt: Attempt {
    if solves(puzzle, state, attempt.moves) {
      any at in 0..attempt.moves.size {
        can_lead(puzzle, state, attempt.moves, at)
          and @knows_next(puzzle, state, cost, attempt.moves[at])
      }
    }
  }
}

spec fn is_entry_for(entry: Entry, at: Int, route: Route) -> Bool {
  route.to_go is some(to_go)
    and entry.state == at
    and entry.bound.bytes == route.cost.bytes + to_go.bytes
    and entry.bound.count == route.cost.count + to_go.count
}

spec fn Search.is_queued_or_dead(self, at: Int, route: Route) -> Bool {
  route.to_go is none or any entry in @queue.items() { is_entry_for(entry, at, route) }
}

spec fn Search.is_settled_except(self, puzzle: Puzzle, taken: Int?) -> Bool {
  every at, route in @routes {
    taken == at or @is_queued_or_dead(at, route) or @has_expanded(puzzle, @state(at), route.cost)
  }
}

spec fn Search.has_queued(self, bytes: Int, count: Int) -> Bool {
  any entry in @queue.items() {
    costs_no_more(entry.bound.bytes, entry.bound.count, bytes, count)
  }
}

// No state has been lost, and no route has got dearer.
spec fn Search.improves_on(self, earlier: Search) -> Bool {
  @routes.size >= earlier.routes.size and every at, route in earlier.routes {
    @state(at) == earlier.state(at)
      and costs_no_more(
        @routes[at].cost.bytes,
        @routes[at].cost.count,
        route.cost.bytes,
        route.cost.count,
      )
  }
}

// The queue has all that it had, and each state whose route is new.
spec fn Search.has_queued_changes(self, earlier: Search) -> Bool {
  (every entry in earlier.queue.items() { @queue.items().has(entry) })
    and every at, route in @routes {
      @is_queued_or_dead(at, route)
        or (at < earlier.routes.size and identical(route, earlier.routes[at]))
    }
}

proof fn improving_keeps_settled(puzzle: Puzzle, earlier: Search, search: Search, taken: Int?) {
  require search.improves_on(earlier), search.has_queued_changes(earlier)
  require earlier.is_settled_except(puzzle, taken)
  claim search.is_settled_except(puzzle, taken)
}

proof fn popping_unsettles_one(puzzle: Puzzle, earlier: Search, search: Search, entry: Entry) {
  require identical(search.states, earlier.states), identical(search.routes, earlier.routes)
  require is_permutation(search.queue.items() + [entry], earlier.queue.items())
  require earlier.is_settled_except(puzzle, none)
  claim search.is_settled_except(puzzle, entry.state)
  claim (search.routes.get(entry.state) is some(route) and is_entry_for(entry, entry.state, route))
    or search.is_settled_except(puzzle, none)

  prove every at, route in earlier.routes {
    if earlier.has_expanded(puzzle, earlier.state(at), route.cost) {
      search.has_expanded(puzzle, earlier.state(at), route.cost)
    }
  }
}

proof fn goal_has_nothing_to_go(puzzle: Puzzle, state: [Bool], bound: Cost?) {
  require is_lower_bound(puzzle, state, bound), holds_all(state, puzzle.goal)
  claim bound == free
}

proof fn queue_undercuts(
  puzzle: Puzzle,
  search: Search,
  state: [Bool],
  bytes: Int,
  count: Int,
  moves: [Int],
) {
  require search.is_sound(puzzle), search.is_settled_except(puzzle, none)
  require search.knows(state, bytes, count), solves(puzzle, state, moves)
  decreases moves.size
  claim search.has_queued(bytes + bytes_of(puzzle, moves), count + moves.size)

  prove every at, route in search.routes {
    if search.state(at) == state
        and costs_no_more(route.cost.bytes, route.cost.count, bytes, count) {
      search.has_queued(bytes + bytes_of(puzzle, moves), count + moves.size)
    }
  } by {
    if not search.is_queued_or_dead(at, route) {
      prove every lead in 0..moves.size {
        if can_lead(puzzle, state, moves, lead)
            and search.knows_next(puzzle, state, route.cost, moves[lead]) {
          search.has_queued(bytes + bytes_of(puzzle, moves), count + moves.size)
        }
      } by {
        move = puzzle.moves[moves[lead]]
        queue_undercuts(
          puzzle,
          search,
          state_after(move, state),
          route.cost.bytes + move.bytes,
          route.cost.count + 1,
          moves.without(lead),
        )
      }
    }
  }
}
