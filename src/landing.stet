// Works out which packs really landed, from the files alone.
//
// An old pack's files may be gone because it never landed, or because a later pack replaced them.
// So packs are judged from the newest back, and each is excused the changes that later ones undid.
part proofs/landing

import time { Date }
import ./manifests { Pack }
import ./survey { Survey }

pub table Verdict | text: Str {
  landed          | "landed"
  superseded      | "superseded"  // Later packs undid all that could show whether it landed.
  partial         | "partly landed"
  absent          | "not landed"
}

// How a pack's changes stand: how many of its added files are in place, how many of its removed
// files are gone, and how many of the rest later packs undid.
pub data Tally { in_place: Int = 0, gone: Int = 0, undone: Int = 0 }

pub data Landing { verdict: Verdict, tally: Tally }

spec fn is_as_left_by(pack: Pack, path: Str, survey: Survey) -> Bool {
  if pack.adds.get(path) is some(content) { return survey.findings.get(path) == :hashed(content) }
  pack.removes.has(path) and survey.findings.get(path) is none | some(:missing)
}

// What's at this path isn't a file that any pack adds, or one that was known by this day.
spec fn holds_no_known_file(day: Date, path: Str, packs: [Pack], survey: Survey) -> Bool {
  survey.findings.get(path) is some(found) and found is not :missing and every pack in packs {
    not (found is :hashed(content)
      and (pack.adds.get(path) == content or (pack.released <= day and pack.lists(path, content))))
  }
}

// A later pack that shows some sign of having come would leave this path as it is, if only by
// breaking off while it wrote there.
spec fn is_excused(
  pack: Pack,
  path: Str,
  packs: [Pack],
  landings: [Landing],
  survey: Survey,
) -> Bool {
  any at, later in packs {
    later.released > pack.released
      and landings.get(at) is some(landing)
      and landing.verdict != :absent
      and (is_as_left_by(later, path, survey)
        or (later.adds.has(path) and holds_no_known_file(pack.released, path, packs, survey)))
  }
}

spec fn has_no_gap(pack: Pack, packs: [Pack], landings: [Landing], survey: Survey) -> Bool {
  every path in pack.adds.keys() + pack.removes.keys() {
    is_as_left_by(pack, path, survey) or is_excused(pack, path, packs, landings, survey)
  }
}

// The paths that could show that a pack came: those that it adds, or else those that it removes.
spec fn telling_paths(pack: Pack) -> [Text] {
  if pack.adds.is_empty() { pack.removes.keys() } else { pack.adds.keys() }
}

// The pack changes something, and nothing that could show it is as the pack left it.
spec fn shows_nothing(pack: Pack, survey: Survey) -> Bool {
  telling_paths(pack).size > 0
    and every path in telling_paths(pack) { not is_as_left_by(pack, path, survey) }
}

spec fn has_other_source(
  pack: Pack,
  path: Str,
  packs: [Pack],
  landings: [Landing],
  survey: Survey,
) -> Bool {
  any at, other in packs {
    (other.released < pack.released
        or (landings.get(at) is some(landing) and landing.verdict == :landed))
      and is_as_left_by(other, path, survey)
  }
}

spec fn shows_own_work(pack: Pack, packs: [Pack], landings: [Landing], survey: Survey) -> Bool {
  any path in telling_paths(pack) {
    is_as_left_by(pack, path, survey) and not has_other_source(pack, path, packs, landings, survey)
  }
}

// The verdict that NOTES.md gives a pack, given those of the others.
spec fn due_verdict(pack: Pack, packs: [Pack], landings: [Landing], survey: Survey) -> Verdict {
  if has_no_gap(pack, packs, landings, survey) {
    if shows_nothing(pack, survey) { :superseded } else { :landed }
  } else {
    if shows_own_work(pack, packs, landings, survey) { :partial } else { :absent }
  }
}

spec fn is_all_in_effect(pack: Pack, survey: Survey) -> Bool {
  (every path, content in pack.adds { survey.findings.get(path) == :hashed(content) })
    and every path in pack.removes { pack.adds.has(path) or survey.findings.get(path) == :missing }
}

// The drive has a file that the pack replaces or removes. It was known by the pack's day, and no
// later pack brings it back.
spec fn left_old_file(pack: Pack, packs: [Pack], survey: Survey) -> Bool {
  any path, found in survey.findings {
    found is :hashed(content)
      and (pack.adds.has(path) or pack.removes.has(path))
      and pack.adds.get(path) != content
      and (any other in packs {
        other.released <= pack.released and other.lists(path, content)
      })
      and every later in packs {
        if later.released > pack.released { later.adds.get(path) != content }
      }
  }
}

spec fn whole_verdict(pack: Pack, packs: [Pack], landings: [Landing], survey: Survey) -> Verdict {
  if has_no_gap(pack, packs, landings, survey) {
    due_verdict(pack, packs, landings, survey)
  } else {
    :absent
  }
}

// Whether the pack changes this path, and the drive is as it would leave it.
fn accounts_for(pack: Pack, path: Str, survey: Survey) -> Bool {
  claim result == is_as_left_by(pack, path, survey)

  if pack.adds.get(path) is some(content) { return survey.holds(path, content) }
  pack.removes.has(path) and survey.finding(path) is :missing
}

// Whether what's at this path could be a write that broke off after this day. It can't if a pack
// adds that very file, or if it's an old edition, whose own pack needn't be in the catalog.
fn is_damaged(day: Date, path: Str, packs: [Pack], survey: Survey) -> Bool {
  claim result == holds_no_known_file(day, path, packs, survey)

  :hashed(found) = survey.finding(path) else return survey.finding(path) is not :missing
  not packs.any(pack => pack.supplies(path, found))
    and not packs.any(pack => pack.released <= day and pack.relies_on(path, found))
}

// Whether a later pack, which may have been loaded, explains what's at this path. Damage is blamed
// on the last pack to write there, or one bad menu file would put every month in doubt.
fn is_undone(pack: Pack, path: Str, packs: [Pack], landings: [Landing], survey: Survey) -> Bool {
  proved require landings.size == packs.size
  claim result == is_excused(pack, path, packs, landings, survey)

  for at, other in packs {
    may_have_followed = other.released > pack.released and landings[at].verdict != :absent
    if not may_have_followed { continue }
    if accounts_for(other, path, survey) { return true }
    if other.adds.has(path) and is_damaged(pack.released, path, packs, survey) { return true }
  }

  false
}

// Judges a pack, given the landings of the later ones. One that isn't whole is called absent here.
fn judge_whole(pack: Pack, packs: [Pack], landings: [Landing], survey: Survey) -> Landing {
  proved require landings.size == packs.size
  claim result.verdict == whole_verdict(pack, packs, landings, survey)

  var tally = Tally {}, is_whole = true
  paths = pack.adds.keys() + pack.removes.keys()
  for done, path in paths {
    invariant is_whole == every i in 0..done {
      is_as_left_by(pack, paths[i], survey) or is_excused(pack, paths[i], packs, landings, survey)
    }

    invariant (tally.in_place > 0) == any i in 0..done {
      pack.adds.has(paths[i]) and is_as_left_by(pack, paths[i], survey)
    }

    invariant (tally.gone > 0) == any i in 0..done {
      not pack.adds.has(paths[i]) and is_as_left_by(pack, paths[i], survey)
    }

    invariant if is_whole {
      (tally.undone > 0) == any i in 0..done { not is_as_left_by(pack, paths[i], survey) }
    }

    if accounts_for(pack, path, survey) {
      if pack.adds.has(path) { tally.in_place += 1 } else { tally.gone += 1 }
    } else if is_undone(pack, path, packs, landings, survey) {
      tally.undone += 1
    } else {
      is_whole = false
    }
  }

  if not is_whole { return Landing { verdict: :absent, tally } }
  shown = if pack.adds.is_empty() { tally.gone } else { tally.in_place }
  Landing { verdict: if shown == 0 and tally.undone > 0 { :superseded } else { :landed }, tally }
}

// Whether an earlier pack, or one that landed, would also have left this path as it is.
fn is_explained(pack: Pack, path: Str, packs: [Pack], landings: [Landing], survey: Survey) -> Bool {
  proved require landings.size == packs.size
  claim result == has_other_source(pack, path, packs, landings, survey)

  for at, other in packs {
    is_likelier = other.released < pack.released or landings[at].verdict == :landed
    if is_likelier and accounts_for(other, path, survey) { return true }
  }

  false
}

// Whether the drive shows work that only this pack explains. Otherwise a full refresh that was
// never loaded would seem to have half landed on every drive. A file that's gone may never have
// been there, so that only counts for a pack that adds nothing.
fn left_trace(pack: Pack, packs: [Pack], landings: [Landing], survey: Survey) -> Bool {
  proved require landings.size == packs.size
  claim result == shows_own_work(pack, packs, landings, survey)

  paths = if pack.adds.is_empty() { pack.removes.keys() } else { pack.adds.keys() }
  paths.any(path => {
    accounts_for(pack, path, survey) and not is_explained(pack, path, packs, landings, survey)
  })
}

// Judges the packs of one day, given the landings of the later ones.
fn judge_day(day: Date, packs: [Pack], edit landings: List<Landing>, survey: Survey) {
  proved require landings.size == packs.size
  claim landings.size == packs.size
  claim every at, pack in packs {
    landings[at].verdict
      == if pack.released == day {
        due_verdict(pack, packs, landings, survey)
      } else {
        (old landings)[at].verdict
      }
  }

  spec first = landings
  for at, pack in packs {
    invariant every i, each in packs {
      landings[i].verdict
        == if i < at and each.released == day {
          whole_verdict(each, packs, first, survey)
        } else {
          first[i].verdict
        }
    }

    if pack.released != day { continue }
    proof gaps_go_by_later_packs(pack, packs, landings, first, survey)
    landings[at] = judge_whole(pack, packs, landings, survey)
  }

  spec second = landings
  for at, pack in packs {
    invariant agree_on(day, packs, landings, second)
    invariant every i, each in packs {
      landings[i].verdict
        == if i < at and each.released == day {
          due_verdict(each, packs, second, survey)
        } else {
          second[i].verdict
        }
    }

    if pack.released != day { continue }
    proof gaps_go_by_later_packs(pack, packs, second, first, survey)
    proof earlier_verdicts_are_ignored(pack, packs, landings, second, survey)
    if landings[at].verdict == :absent and left_trace(pack, packs, landings, survey) {
      landings[at].verdict = :partial
    }
  }

  prove every pack in packs {
    if pack.released == day {
      due_verdict(pack, packs, landings, survey) == due_verdict(pack, packs, second, survey)
    }
  } by {
    earlier_verdicts_are_ignored(pack, packs, landings, second, survey)
  }
}

// Returns a Landing for each pack.
pub fn judge(packs: [Pack], survey: Survey) -> List<Landing> {
  claim result.size == packs.size
  claim every at, pack in packs {
    result[at].verdict == due_verdict(pack, packs, result, survey)
  }

  // Nobody is told that a pack landed if the drive lacks a file that no later pack touches.
  claim every at, pack in packs {
    every path, content in pack.adds {
      survey.findings.get(path) == :hashed(content)
        or result[at].verdict is :partial | :absent
        or any later in packs {
          later.released > pack.released and (later.adds.has(path) or later.removes.has(path))
        }
    }
  }

  // Nor if a file that it should have replaced or removed is still there.
  claim every at, pack in packs {
    if left_old_file(pack, packs, survey) { result[at].verdict is :partial | :absent }
  }

  // A pack is never doubted if the drive is just as it would leave it.
  claim every at, pack in packs {
    if is_all_in_effect(pack, survey) { result[at].verdict == :landed }
  }

  var landings = List.filled(packs.size, Landing { verdict: :absent, tally: Tally {} })
  days = release_days(packs)
  for done, day in reverse days {
    invariant every at, pack in packs {
      if days[done..].has(pack.released) {
        landings[at].verdict == due_verdict(pack, packs, landings, survey)
      }
    }

    judge_day(day, packs, edit landings, survey)
  }

  prove every pack in packs {
    if left_old_file(pack, packs, survey) { not has_no_gap(pack, packs, landings, survey) }
  } by {
    old_file_is_a_gap(pack, packs, landings, survey)
  }

  prove every pack in packs {
    if is_all_in_effect(pack, survey) { due_verdict(pack, packs, landings, survey) == :landed }
  } by {
    all_in_effect_is_landed(pack, packs, landings, survey)
  }

  landings
}

fn release_days(packs: [Pack]) -> List<Date> {
  claim every pack in packs { result.has(pack.released) }
  claim every j in 0..result.size {
    every i in 0..j { result[i] <= result[j] }
  }

  Set.of(packs.map(pack => pack.released)).keys().sorted()
}
