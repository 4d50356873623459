// Lemmas for `judge`. Mainly, judging the earlier packs doesn't change what the later ones are due.
part of landing

// Whether the two lists have the same verdicts for the packs that came after this day.
spec fn agree_after(day: Date, packs: [Pack], one: [Landing], other: [Landing]) -> Bool {
  one.size == packs.size and other.size == packs.size and every at, pack in packs {
    if pack.released > day { one[at].verdict == other[at].verdict }
  }
}

// Whether they agree on which of this day's packs landed.
spec fn agree_on(day: Date, packs: [Pack], one: [Landing], other: [Landing]) -> Bool {
  agree_after(day, packs, one, other) and every at, pack in packs {
    if pack.released == day {
      (one[at].verdict == :landed) == (other[at].verdict == :landed)
    }
  }
}

proof fn gaps_go_by_later_packs(
  pack: Pack,
  packs: [Pack],
  one: [Landing],
  other: [Landing],
  survey: Survey,
) {
  require agree_after(pack.released, packs, one, other)
  claim has_no_gap(pack, packs, one, survey) == has_no_gap(pack, packs, other, survey)
}

proof fn earlier_verdicts_are_ignored(
  pack: Pack,
  packs: [Pack],
  one: [Landing],
  other: [Landing],
  survey: Survey,
) {
  require agree_on(pack.released, packs, one, other)
  claim has_no_gap(pack, packs, one, survey) == has_no_gap(pack, packs, other, survey)
  claim due_verdict(pack, packs, one, survey) == due_verdict(pack, packs, other, survey)
}

proof fn all_in_effect_is_landed(pack: Pack, packs: [Pack], landings: [Landing], survey: Survey) {
  require is_all_in_effect(pack, survey)
  claim due_verdict(pack, packs, landings, survey) == :landed
}

proof fn old_file_is_a_gap(pack: Pack, packs: [Pack], landings: [Landing], survey: Survey) {
  require left_old_file(pack, packs, survey)
  claim not has_no_gap(pack, packs, landings, survey)
}
