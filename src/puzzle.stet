// Boils the manifests down to what the search needs. A *fact* says that a path has a certain
// content, and is known by its number. Only facts that can matter to the lineup are kept, and those
// that always hold together share a number, so a pack of ten thousand files usually has just a few.
import ./catalog { Catalog }
import ./manifests { Content, Files, Pack }
import ./solutions { holds, holds_all, solves, state_after }
import ./survey { Survey }

// Applying the pack at position `pack` of the catalog.
pub data Move {
  pack: Int,
  bytes: Size,
  needs: List<Int> = [],
  gives: List<Int> = [],
  spoils: List<Int> = [],
}

// Whether each fact holds.
pub type State = List<Bool>

// The positions of the moves that have to do with one fact.
pub data Users { givers: List<Int>, spoilers: List<Int>, needers: List<Int> = [] }

// `users` is by fact.
pub type Puzzle {
  pub readonly start: State,
  pub readonly goal: List<Int>,
  pub readonly moves: List<Move>,
  pub readonly users: List<Users>,
}
  claim lists_all_users(@users, @moves)

pub spec fn lists_all_users(users: [Users], moves: [Move]) -> Bool {
  every at, move in moves {
    (every fact in move.gives { 0 <= fact < users.size and users[fact].givers.has(at) })
      and (every fact in move.spoils { 0 <= fact < users.size and users[fact].spoilers.has(at) })
      and (every fact in move.needs { 0 <= fact < users.size and users[fact].needers.has(at) })
  }
}

pub fn Move.can_follow(self, state: State) -> Bool {
  claim result == holds_all(state, @needs)

  @needs.all(fact => state[fact])
}

// A fact that the move needs and the state lacks.
pub fn Move.awaited(self, state: State) -> Int? {
  claim if result is some(fact) {
    @needs.has(fact) and not holds(state, fact)
  } else {
    holds_all(state, @needs)
  }

  @needs.first_where(fact => not state[fact])
}

pub fn Move.apply(self, take state: State) -> State {
  claim result == state_after(self, old state)

  for fact in @spoils { state[fact] = false }
  for fact in @gives { state[fact] = true }
  state
}

pub fn Puzzle.is_goal(self, state: State) -> Bool {
  claim result == holds_all(state, @goal)

  @goal.all(fact => state[fact])
}

pub fn Puzzle.is_solved_by(self, moves: [Int]) -> Bool {
  claim result == solves(self, @start, moves)

  var state = @start
  for done, at in moves {
    invariant solves(self, @start, moves) == solves(self, state, moves[done..])

    move = @moves[at]
    if not move.can_follow(state) { return false }
    state = move.apply(state)
  }

  @is_goal(state)
}

// All that decides whether a fact holds: whether it does today, and which moves change that.
data Behavior { holds_today: Bool, given_by: List<Int>, spoiled_by: List<Int> }

pub fn Puzzle.new(catalog: Catalog, survey: Survey) -> Puzzle {
  var moves = useful_packs(catalog).map(pack => Move { pack, bytes: catalog.packs[pack].bytes })
  var facts = Set<Behavior>()
  goal = number_facts(edit facts, catalog.lineup.files(), catalog.packs, moves, survey)
  for at in 0..moves.size {
    requires = catalog.packs[moves[at].pack].requires
    moves[at].needs = number_facts(edit facts, requires, catalog.packs, moves, survey)
  }

  behaviors = facts.into_list()
  add_effects(edit moves, behaviors)
  users = users_of(behaviors, moves)
  Puzzle { start: behaviors.map(fact => fact.holds_today), goal, moves, users }
}

// Each move gives and spoils just the facts whose behaviors say so.
spec fn has_effects(moves: [Move], facts: [Behavior]) -> Bool {
  every at, move in moves {
    every fact: Int {
      move.gives.has(fact) == (0 <= fact < facts.size and facts[fact].given_by.has(at))
        and move.spoils.has(fact) == (0 <= fact < facts.size and facts[fact].spoiled_by.has(at))
    }
  }
}

spec fn differ_only_in_effects(moves: [Move], earlier: [Move]) -> Bool {
  moves.size == earlier.size and every at, move in moves {
    move.pack == earlier[at].pack
      and move.bytes == earlier[at].bytes
      and move.needs == earlier[at].needs
  }
}

fn add_effects(edit moves: List<Move>, facts: [Behavior]) {
  proved require every move in moves { move.gives.is_empty() and move.spoils.is_empty() }
  claim has_effects(moves, facts), differ_only_in_effects(moves, old moves)

  for fact, behavior in facts {
    invariant has_effects(moves, facts[..fact]), differ_only_in_effects(moves, old moves)

    add_fact(edit moves, fact, behavior)
  }
}

fn add_fact(edit moves: List<Move>, fact: Int, behavior: Behavior) {
  claim differ_only_in_effects(moves, old moves)
  claim every at, move in moves {
    every other: Int {
      move.gives.has(other)
          == ((old moves)[at].gives.has(other) or (other == fact and behavior.given_by.has(at)))
        and move.spoils.has(other)
          == ((old moves)[at].spoils.has(other) or (other == fact and behavior.spoiled_by.has(at)))
    }
  }

  for at in behavior.given_by { moves[at].gives.push(fact) }
  for at in behavior.spoiled_by { moves[at].spoils.push(fact) }
}

fn users_of(facts: [Behavior], moves: [Move]) -> List<Users> {
  proved require has_effects(moves, facts)
  claim lists_all_users(result, moves)

  var users = facts.map(fact => Users { givers: fact.given_by, spoilers: fact.spoiled_by })
  for at, move in moves {
    for fact in move.needs { users[fact].needers.push(at) }
  }

  users
}

// The packs that add a file which the lineup needs, or which another such pack requires.
fn useful_packs(catalog: Catalog) -> List<Int> {
  var useful = Set<Int>(), pending: List<Files> = [catalog.lineup.files()]
  while pending.pop() is some(wanted) {
    for at, pack in catalog.packs {
      if not useful.has(at) and wanted.any((path, content) => pack.supplies(path, content)) {
        useful.add(at)
        pending.push(pack.requires)
      }
    }
  }

  useful.keys().sorted()
}

// Returns the numbers of the facts for these files, and adds any new ones to `facts`.
fn number_facts(
  edit facts: Set<Behavior>,
  files: Files,
  packs: [Pack],
  moves: [Move],
  survey: Survey,
) -> List<Int> {
  var numbers = Set<Int>()
  for path, content in files {
    behavior = behavior_of(path, content, packs, moves, survey)
    facts.add(behavior)
    numbers.add(facts.position(behavior) else panic("it has just been added"))
  }

  numbers.into_list()
}

fn behavior_of(
  path: Str,
  content: Content,
  packs: [Pack],
  moves: [Move],
  survey: Survey,
) -> Behavior {
  var behavior = Behavior { holds_today: survey.holds(path, content), given_by: [], spoiled_by: [] }
  for at, move in moves {
    pack = packs[move.pack]
    if pack.supplies(path, content) {
      behavior.given_by.push(at)
    } else if pack.adds.has(path) or pack.removes.has(path) {
      behavior.spoiled_by.push(at)
    }
  }

  behavior
}
