// What each stage of building a puzzle has done, and why that makes it a model of the manifests.
part of puzzle

// Each move gives and spoils just the facts whose behaviors say so.
spec fn has_effects(moves: [Move], facts: [Behavior]) -> Bool {
  every at, move in moves {
    every fact: Int {
      move.gives.has(fact) == (0 <= fact < facts.size and facts[fact].given_by.has(at))
        and move.spoils.has(fact) == (0 <= fact < facts.size and facts[fact].spoiled_by.has(at))
    }
  }
}

spec fn differ_only_in_effects(moves: [Move], earlier: [Move]) -> Bool {
  moves.size == earlier.size and every at, move in moves {
    move.pack == earlier[at].pack
      and move.bytes == earlier[at].bytes
      and move.needs == earlier[at].needs
  }
}

// Every pack that adds one of the files is among the useful ones.
spec fn has_suppliers(useful: [Int], files: Files, packs: [Pack]) -> Bool {
  every at, pack in packs {
    if any path, content in files { pack.adds.get(path) == content } { useful.has(at) }
  }
}

spec fn has_removers(useful: [Int], gone: [Text], packs: [Pack]) -> Bool {
  every at, pack in packs {
    if any path in gone { pack.removes.has(path) } { useful.has(at) }
  }
}

spec fn describes(
  behavior: Behavior,
  path: Str,
  finding: Finding,
  packs: [Pack],
  useful: [Int],
  survey: Survey,
) -> Bool {
  opaque
  behavior.holds_today == (survey.finding(path) == finding) and every at, position in useful {
    packs.get(position) is some(pack)
      and behavior.given_by.has(at) == brings_about(pack, path, finding)
      and behavior.spoiled_by.has(at) == undoes(pack, path, finding)
  }
}

spec fn is_number_of(
  number: Int,
  path: Str,
  finding: Finding,
  facts: [Behavior],
  packs: [Pack],
  useful: [Int],
  survey: Survey,
) -> Bool {
  0 <= number < facts.size and describes(facts[number], path, finding, packs, useful, survey)
}

spec fn is_number_of_any(
  number: Int,
  files: Files,
  gone: [Text],
  facts: [Behavior],
  packs: [Pack],
  useful: [Int],
  survey: Survey,
) -> Bool {
  (any path, content in files {
    is_number_of(number, path, :hashed(content), facts, packs, useful, survey)
  })
    or any path in gone {
      is_number_of(number, path, :missing, facts, packs, useful, survey)
    }
}

spec fn are_numbered(
  numbers: [Int],
  files: Files,
  gone: [Text],
  facts: [Behavior],
  packs: [Pack],
  useful: [Int],
  survey: Survey,
) -> Bool {
  opaque
  (every number in numbers {
    is_number_of_any(number, files, gone, facts, packs, useful, survey)
  })
    and (every path, content in files {
      any number in numbers {
        is_number_of(number, path, :hashed(content), facts, packs, useful, survey)
      }
    })
    and every path in gone {
      any number in numbers {
        is_number_of(number, path, :missing, facts, packs, useful, survey)
      }
    }
}

proof fn numbers_last(
  numbers: [Int],
  files: Files,
  gone: [Text],
  earlier: [Behavior],
  facts: [Behavior],
  packs: [Pack],
  useful: [Int],
  survey: Survey,
) {
  require are_numbered(numbers, files, gone, earlier, packs, useful, survey),
    earlier.is_prefix_of(facts)
  claim are_numbered(numbers, files, gone, facts, packs, useful, survey)
}

spec fn is_built_from(puzzle: Puzzle, facts: [Behavior], packs: [Pack], useful: [Int]) -> Bool {
  has_effects(puzzle.moves, facts)
    and puzzle.start.size == facts.size
    and (every fact, behavior in facts { puzzle.start[fact] == behavior.holds_today })
    and puzzle.moves.size == useful.size
    and every at, move in puzzle.moves { move.pack == useful[at] and 0 <= move.pack < packs.size }
}

proof fn numbers_mirror(
  puzzle: Puzzle,
  numbers: [Int],
  files: Files,
  gone: [Text],
  facts: [Behavior],
  packs: [Pack],
  useful: [Int],
  survey: Survey,
) {
  require is_built_from(puzzle, facts, packs, useful), has_suppliers(useful, files, packs)
  require has_removers(useful, gone, packs)
  require are_numbered(numbers, files, gone, facts, packs, useful, survey)
  claim puzzle.mirrors(numbers, files, gone, packs, survey)

  prove every path, content in files {
    every number in numbers {
      if is_number_of(number, path, :hashed(content), facts, packs, useful, survey) {
        puzzle.stands_for(number, path, :hashed(content), packs, survey)
      }
    }
  }

  prove every path in gone {
    every number in numbers {
      if is_number_of(number, path, :missing, facts, packs, useful, survey) {
        puzzle.stands_for(number, path, :missing, packs, survey)
      }
    }
  }
}
