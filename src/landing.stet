// Works out which packs really landed, from the files alone.
//
// An old pack's files may be gone because it never landed, or because a later pack replaced them.
// So packs are judged from the newest back, and each is excused the changes that later ones undid.
import ./manifests { Pack }
import ./survey { Survey }

pub table Verdict | text: Str {
  landed          | "landed"
  superseded      | "superseded"  // Later packs undid all that could show whether it landed.
  partial         | "partly landed"
  absent          | "not landed"
}

// How a pack's changes stand: how many of its added files are in place, how many of its removed
// files are gone, and how many of the rest later packs undid.
pub data Tally { in_place: Int = 0, gone: Int = 0, undone: Int = 0 }

pub data Landing { verdict: Verdict, tally: Tally }

spec fn is_as_left_by(pack: Pack, path: Str, survey: Survey) -> Bool {
  if pack.adds.get(path) is some(content) { return survey.findings.get(path) == :hashed(content) }
  pack.removes.has(path) and survey.findings.get(path) is none | some(:missing)
}

spec fn holds_no_known_file(path: Str, packs: [Pack], survey: Survey) -> Bool {
  survey.findings.get(path) is some(found) and found is not :missing and every pack in packs {
    not (pack.adds.has(path) and is_as_left_by(pack, path, survey))
  }
}

spec fn is_as_left_after(pack: Pack, path: Str, packs: [Pack], survey: Survey) -> Bool {
  any later in packs {
    later.released > pack.released
      and (is_as_left_by(later, path, survey)
        or (later.adds.has(path) and holds_no_known_file(path, packs, survey)))
  }
}

// Each path that the pack changes is as it left it, or as a later pack would, if only by
// breaking off while it wrote there.
spec fn has_no_gap(pack: Pack, packs: [Pack], survey: Survey) -> Bool {
  every path in pack.adds.keys() + pack.removes.keys() {
    is_as_left_by(pack, path, survey) or is_as_left_after(pack, path, packs, survey)
  }
}

// Whether the pack changes this path, and the drive is as it would leave it.
fn accounts_for(pack: Pack, path: Str, survey: Survey) -> Bool {
  claim result == is_as_left_by(pack, path, survey)

  if pack.adds.get(path) is some(content) { return survey.holds(path, content) }
  pack.removes.has(path) and survey.finding(path) is :missing
}

// Whether there's something at this path that no pack adds.
fn is_damaged(path: Str, packs: [Pack], survey: Survey) -> Bool {
  claim result == holds_no_known_file(path, packs, survey)

  survey.finding(path) is not :missing
    and not packs.any(pack => pack.adds.has(path) and accounts_for(pack, path, survey))
}

// Whether a later pack, which may have been loaded, explains what's at this path. Damage is blamed
// on the last pack to write there, or one bad menu file would put every month in doubt.
fn is_undone(pack: Pack, path: Str, packs: [Pack], landings: [Landing], survey: Survey) -> Bool {
  claim if result { is_as_left_after(pack, path, packs, survey) }

  for at, other in packs {
    may_have_followed = other.released > pack.released and landings[at].verdict != :absent
    if not may_have_followed { continue }
    if accounts_for(other, path, survey) { return true }
    if other.adds.has(path) and is_damaged(path, packs, survey) { return true }
  }

  false
}

// Judges a pack, given the landings of the later ones. One that isn't whole is called absent here.
fn judge_whole(pack: Pack, packs: [Pack], landings: [Landing], survey: Survey) -> Landing {
  claim if result.verdict != :absent { has_no_gap(pack, packs, survey) }

  var tally = Tally {}, is_whole = true
  for path in pack.adds.keys() + pack.removes.keys() {
    if accounts_for(pack, path, survey) {
      if pack.adds.has(path) { tally.in_place += 1 } else { tally.gone += 1 }
    } else if is_undone(pack, path, packs, landings, survey) {
      tally.undone += 1
    } else {
      is_whole = false
    }
  }

  if not is_whole { return Landing { verdict: :absent, tally } }
  shown = if pack.adds.is_empty() { tally.gone } else { tally.in_place }
  Landing { verdict: if shown == 0 and tally.undone > 0 { :superseded } else { :landed }, tally }
}

// Whether an earlier pack, or one that landed, would also have left this path as it is.
fn is_explained(pack: Pack, path: Str, packs: [Pack], landings: [Landing], survey: Survey) -> Bool {
  for at, other in packs {
    is_likelier = other.released < pack.released or landings[at].verdict == :landed
    if is_likelier and accounts_for(other, path, survey) { return true }
  }

  false
}

// Whether the drive shows work that only this pack explains. Otherwise a full refresh that was
// never loaded would seem to have half landed on every drive. A file that's gone may never have
// been there, so that only counts for a pack that adds nothing.
fn left_trace(pack: Pack, packs: [Pack], landings: [Landing], survey: Survey) -> Bool {
  paths = if pack.adds.is_empty() { pack.removes.keys() } else { pack.adds.keys() }
  paths.any(path => {
    accounts_for(pack, path, survey) and not is_explained(pack, path, packs, landings, survey)
  })
}

// Returns a Landing for each pack.
pub fn judge(packs: [Pack], survey: Survey) -> List<Landing> {
  claim result.size == packs.size
  claim every at, pack in packs {
    if result[at].verdict is :landed | :superseded { has_no_gap(pack, packs, survey) }
  }

  var landings = List.filled(packs.size, Landing { verdict: :absent, tally: Tally {} })
  days = Set.of(packs.map(pack => pack.released)).keys().sorted()
  for day in reverse days {
    for at, pack in packs {
      if pack.released == day { landings[at] = judge_whole(pack, packs, landings, survey) }
    }

    for at, pack in packs {
      is_open = pack.released == day and landings[at].verdict == :absent
      if is_open and left_trace(pack, packs, landings, survey) { landings[at].verdict = :partial }
    }
  }

  landings
}
