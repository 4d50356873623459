// Boils the manifests down to what the search needs. A *fact* says that a path has a certain
// content, or that it's missing, and is known by its number. Only facts that can matter to the goal
// are kept, and those that always hold together share a number, so a pack of ten thousand files
// usually has just a few.
part proofs/puzzle

import ./manifests { Files, Pack }
import ./solutions { holds, holds_all, is_within, solves, state_after }
import ./survey { Finding, Survey }

// Applying the pack at position `pack` of the catalog.
pub data Move {
  pack: Int,
  bytes: Size,
  needs: List<Int> = [],
  gives: List<Int> = [],
  spoils: List<Int> = [],
}

// Whether each fact holds.
pub type State = List<Bool>

// The positions of the moves that have to do with one fact.
pub data Users { givers: List<Int> = [], spoilers: List<Int> = [], needers: List<Int> = [] }

// `users` is by fact.
pub type Puzzle {
  pub readonly start: State,
  pub readonly goal: List<Int>,
  pub readonly moves: List<Move>,
  pub readonly users: List<Users>,
}
  claim lists_all_users(@users, @moves)

pub spec fn lists_all_users(users: [Users], moves: [Move]) -> Bool {
  every at, move in moves {
    (every fact in move.gives { 0 <= fact < users.size and users[fact].givers.has(at) })
      and (every fact in move.spoils { 0 <= fact < users.size and users[fact].spoilers.has(at) })
      and (every fact in move.needs { 0 <= fact < users.size and users[fact].needers.has(at) })
  }
}

pub fn Puzzle.with_moves(self, take moves: List<Move>) -> Puzzle {
  claim result.start == @start, result.goal == @goal, result.moves == old moves

  users = users_of(@start.size, moves)
  Puzzle { start: @start, goal: @goal, moves, users }
}

pub fn Move.can_follow(self, state: State) -> Bool {
  claim result == holds_all(state, @needs)

  @needs.all(fact => state[fact])
}

// A fact that the move needs and the state lacks.
pub fn Move.awaited(self, state: State) -> Int? {
  claim if result is some(fact) {
    @needs.has(fact) and not holds(state, fact)
  } else {
    holds_all(state, @needs)
  }

  @needs.first_where(fact => not state[fact])
}

pub fn Move.apply(self, take state: State) -> State {
  claim result == state_after(self, old state)

  for fact in @spoils { state[fact] = false }
  for fact in @gives { state[fact] = true }
  state
}

pub fn Puzzle.is_goal(self, state: State) -> Bool {
  claim result == holds_all(state, @goal)

  @goal.all(fact => state[fact])
}

pub fn Puzzle.is_solved_by(self, moves: [Int]) -> Bool {
  claim result == solves(self, @start, moves)

  var state = @start
  for at in moves {
    move = @moves[at]
    if not move.can_follow(state) { return false }
    state = move.apply(state)
  }

  @is_goal(state)
}

// Adds all that the allowed moves can give, as if they spoiled nothing.
pub fn Puzzle.grow(self, take state: State, is_allowed: fn(Int) -> Bool) -> State {
  claim is_within(old state, result)
  claim every at, move in @moves {
    if is_allowed(at) and holds_all(result, move.needs) { holds_all(result, move.gives) }
  }

  var has_grown = true
  while has_grown {
    has_grown = false
    for at, move in @moves {
      spec (earlier, had_grown) = (state, has_grown)
      if not is_allowed(at) or not move.can_follow(state) { continue }
      for done, fact in move.gives {
        invariant has_grown
          or (not had_grown and state == earlier and holds_all(state, move.gives[..done]))

        if not state[fact] { (state[fact], has_grown) = (true, true) }
      }
    }
  }

  state
}

// Whether loading the pack leaves this at the path, whatever was there.
spec fn brings_about(pack: Pack, path: Str, finding: Finding) -> Bool {
  if pack.adds.get(path) is some(added) { return finding == :hashed(added) }
  pack.removes.has(path) and finding == :missing
}

spec fn undoes(pack: Pack, path: Str, finding: Finding) -> Bool {
  (pack.adds.has(path) or pack.removes.has(path)) and not brings_about(pack, path, finding)
}

spec fn has_effect_of(move: Move, fact: Int, pack: Pack, path: Str, finding: Finding) -> Bool {
  move.gives.has(fact) == brings_about(pack, path, finding)
    and move.spoils.has(fact) == undoes(pack, path, finding)
}

// The fact comes and goes just as this finding does, and each pack that brings it about is a move.
pub spec fn Puzzle.stands_for(
  self,
  fact: Int,
  path: Str,
  finding: Finding,
  packs: [Pack],
  survey: Survey,
) -> Bool {
  0 <= fact < @start.size
    and @start[fact] == (survey.finding(path) == finding)
    and (every move in @moves {
      0 <= move.pack < packs.size and has_effect_of(move, fact, packs[move.pack], path, finding)
    })
    and every at, pack in packs {
      if brings_about(pack, path, finding) {
        any move in @moves { move.pack == at }
      }
    }
}

// Each of the facts stands for one of the files or for one of the paths being gone, and each of
// those has a fact.
pub spec fn Puzzle.mirrors(
  self,
  facts: [Int],
  files: Files,
  gone: [Text],
  packs: [Pack],
  survey: Survey,
) -> Bool {
  (every fact in facts {
    (any path, content in files { @stands_for(fact, path, :hashed(content), packs, survey) })
      or any path in gone { @stands_for(fact, path, :missing, packs, survey) }
  })
    and (every path, content in files {
      any fact in facts { @stands_for(fact, path, :hashed(content), packs, survey) }
    })
    and every path in gone {
      any fact in facts { @stands_for(fact, path, :missing, packs, survey) }
    }
}

pub spec fn Puzzle.models(
  self,
  wanted: Files,
  gone: [Text],
  packs: [Pack],
  survey: Survey,
) -> Bool {
  @mirrors(@goal, wanted, gone, packs, survey) and every move in @moves {
    0 <= move.pack < packs.size
      and move.bytes == packs[move.pack].bytes
      and @mirrors(move.needs, packs[move.pack].requires, [], packs, survey)
  }
}

// All that decides whether a fact holds: whether it does today, and which moves change that.
data Behavior { holds_today: Bool, given_by: List<Int>, spoiled_by: List<Int> }

// The goal is a drive that has the wanted files, and nothing at the paths in `gone`.
pub fn Puzzle.new(wanted: Files, gone: [Text], packs: [Pack], survey: Survey) -> Puzzle {
  claim result.models(wanted, gone, packs, survey)

  useful = useful_packs(wanted, gone, packs)
  var facts = Set<Behavior>(), moves = List<Move>()
  goal = number_facts(edit facts, wanted, gone, packs, useful, survey)
  for done, pack in useful {
    invariant moves.size == done and every at, move in moves {
      move.pack == useful[at]
        and move.bytes == packs[useful[at]].bytes
        and move.gives.is_empty()
        and move.spoils.is_empty()
    }

    invariant every at, move in moves {
      are_numbered(move.needs, packs[useful[at]].requires, [], facts.keys(), packs, useful, survey)
    }

    spec earlier = facts.keys()
    needs = number_facts(edit facts, packs[pack].requires, [], packs, useful, survey)
    proof numbers_last(goal, wanted, gone, earlier, facts.keys(), packs, useful, survey)

    moves.push(Move { pack, bytes: packs[pack].bytes, needs })
  }

  behaviors = facts.keys()
  add_effects(edit moves, behaviors)
  users = users_of(behaviors.size, moves)
  start = behaviors.map(fact => fact.holds_today)
  puzzle = Puzzle { start, goal, moves, users }
  proof numbers_mirror(puzzle, puzzle.goal, wanted, gone, behaviors, packs, useful, survey)
  prove every at, move in puzzle.moves {
    puzzle.mirrors(move.needs, packs[useful[at]].requires, [], packs, survey)
  } by {
    numbers_mirror(
      puzzle,
      move.needs,
      packs[useful[at]].requires,
      [],
      behaviors,
      packs,
      useful,
      survey,
    )
  }

  puzzle
}

fn add_effects(edit moves: List<Move>, facts: [Behavior]) {
  proved require every move in moves { move.gives.is_empty() and move.spoils.is_empty() }
  claim has_effects(moves, facts), differ_only_in_effects(moves, old moves)

  for fact, behavior in facts { add_fact(edit moves, fact, behavior) }
}

fn add_fact(edit moves: List<Move>, fact: Int, behavior: Behavior) {
  claim differ_only_in_effects(moves, old moves)
  claim every at, move in moves {
    every other: Int {
      move.gives.has(other)
          == ((old moves)[at].gives.has(other) or (other == fact and behavior.given_by.has(at)))
        and move.spoils.has(other)
          == ((old moves)[at].spoils.has(other) or (other == fact and behavior.spoiled_by.has(at)))
    }
  }

  for at in behavior.given_by { moves[at].gives.push(fact) }
  for at in behavior.spoiled_by { moves[at].spoils.push(fact) }
}

fn users_of(fact_count: Size, moves: [Move]) -> List<Users> {
  claim lists_all_users(result, moves)

  var users = List.filled(fact_count, Users {})
  for at, move in moves {
    for fact in move.gives { users[fact].givers.push(at) }
    for fact in move.spoils { users[fact].spoilers.push(at) }
    for fact in move.needs { users[fact].needers.push(at) }
  }

  users
}

// The packs that add a wanted file, remove a path that has to go, or add a file which another such
// pack requires.
fn useful_packs(wanted: Files, gone: [Text], packs: [Pack]) -> List<Int> {
  claim has_suppliers(result, wanted, packs), has_removers(result, gone, packs)
  claim every at in result {
    0 <= at < packs.size and has_suppliers(result, packs[at].requires, packs)
  }

  var pending = removers(gone, packs), useful = Set.of(pending)
  add_suppliers(edit useful, edit pending, wanted, packs)
  while pending.pop() is some(at) {
    invariant has_suppliers(useful.keys(), wanted, packs), has_removers(useful.keys(), gone, packs)
    invariant every each in useful {
      0 <= each < packs.size
        and (pending.has(each) or has_suppliers(useful.keys(), packs[each].requires, packs))
    }

    add_suppliers(edit useful, edit pending, packs[at].requires, packs)
  }

  useful.keys().sorted()
}

fn removers(gone: [Text], packs: [Pack]) -> List<Int> {
  claim has_removers(result, gone, packs), every at in result { 0 <= at < packs.size }

  var found = List<Int>()
  for at, pack in packs {
    if gone.any(path => pack.removes.has(path)) { found.push(at) }
  }

  found
}

// Adds the packs that supply any of these files to `useful`, and the new ones to `pending` too.
fn add_suppliers(edit useful: Set<Int>, edit pending: List<Int>, files: Files, packs: [Pack]) {
  claim has_suppliers(useful.keys(), files, packs)
  claim every at in old useful { useful.has(at) }
  claim every at in old pending { pending.has(at) }
  claim every at in useful {
    (old useful).has(at) or (0 <= at < packs.size and pending.has(at))
  }

  for at, pack in packs {
    if not useful.has(at) and files.any((path, content) => pack.supplies(path, content)) {
      useful.add(at)
      pending.push(at)
    }
  }
}

// Returns the numbers of the facts that these files are there and these paths are gone, and adds
// any new ones to `facts`.
fn number_facts(
  edit facts: Set<Behavior>,
  files: Files,
  gone: [Text],
  packs: [Pack],
  useful: [Int],
  survey: Survey,
) -> List<Int> {
  claim (old facts).keys().is_prefix_of(facts.keys())
  claim are_numbered(result, files, gone, facts.keys(), packs, useful, survey)

  var numbers = Set<Int>()
  for path, content in files {
    invariant (old facts).keys().is_prefix_of(facts.keys())
    invariant every number in numbers {
      is_number_of_any(number, files, gone, facts.keys(), packs, useful, survey)
    }

    invariant every each, its_content in files {
      _rest.has(each) or any number in numbers {
        is_number_of(number, each, :hashed(its_content), facts.keys(), packs, useful, survey)
      }
    }

    numbers.add(number_fact(edit facts, path, :hashed(content), packs, useful, survey))
  }

  for done, path in gone {
    invariant (old facts).keys().is_prefix_of(facts.keys())
    invariant every number in numbers {
      is_number_of_any(number, files, gone, facts.keys(), packs, useful, survey)
    }

    invariant every each, its_content in files {
      any number in numbers {
        is_number_of(number, each, :hashed(its_content), facts.keys(), packs, useful, survey)
      }
    }

    invariant every i in 0..done {
      any number in numbers {
        is_number_of(number, gone[i], :missing, facts.keys(), packs, useful, survey)
      }
    }

    numbers.add(number_fact(edit facts, path, :missing, packs, useful, survey))
  }

  numbers.into_list()
}

fn number_fact(
  edit facts: Set<Behavior>,
  path: Str,
  finding: Finding,
  packs: [Pack],
  useful: [Int],
  survey: Survey,
) -> Int {
  claim (old facts).keys().is_prefix_of(facts.keys())
  claim is_number_of(result, path, finding, facts.keys(), packs, useful, survey)

  behavior = behavior_of(path, finding, packs, useful, survey)
  facts.add(behavior)
  facts.position(behavior) else panic("it has just been added")
}

fn behavior_of(
  path: Str,
  finding: Finding,
  packs: [Pack],
  useful: [Int],
  survey: Survey,
) -> Behavior {
  claim describes(result, path, finding, packs, useful, survey)

  holds_today = survey.finding(path) == finding
  var behavior = Behavior { holds_today, given_by: [], spoiled_by: [] }
  for at, position in useful {
    effect = effect_on(packs[position], path) else continue
    if effect == finding { behavior.given_by.push(at) } else { behavior.spoiled_by.push(at) }
  }

  behavior
}

// What the pack leaves at this path, or none if it doesn't touch it.
fn effect_on(pack: Pack, path: Str) -> Finding? {
  if pack.adds.get(path) is some(added) { return :hashed(added) }
  if pack.removes.has(path) { :missing } else { none }
}
