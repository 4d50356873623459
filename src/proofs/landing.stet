// Lemmas for `judge`. Mainly, judging the earlier packs doesn't change what the later ones are due.
part of landing

// Whether the two lists have the same verdicts for the packs that came after this day.
spec fn agree_after(day: Date, packs: [Pack], one: [Landing], other: [Landing]) -> Bool {
  one.size == packs.size and other.size == packs.size and every at, pack in packs {
    if pack.released > day { one[at].verdict == other[at].verdict }
  }
}

// Whether they agree on which of this day's packs landed.
spec fn agree_on(day: Date, packs: [Pack], one: [Landing], other: [Landing]) -> Bool {
  agree_after(day, packs, one, other) and every at, pack in packs {
    if pack.released == day {
      (one[at].verdict == :landed) == (other[at].verdict == :landed)
    }
  }
}

proof fn gaps_go_by_later_packs(
  pack: Pack,
  packs: [Pack],
  one: [Landing],
  other: [Landing],
  survey: Survey,
) {
  require agree_after(pack.released, packs, one, other)
  claim has_no_gap(pack, packs, one, survey) == has_no_gap(pack, packs, other, survey)

  prove every path in pack.adds.keys() + pack.removes.keys() {
    is_excused(pack, path, packs, one, survey) == is_excused(pack, path, packs, other, survey)
  }
}

proof fn earlier_verdicts_are_ignored(
  pack: Pack,
  packs: [Pack],
  one: [Landing],
  other: [Landing],
  survey: Survey,
) {
  require agree_on(pack.released, packs, one, other)
  claim has_no_gap(pack, packs, one, survey) == has_no_gap(pack, packs, other, survey)
  claim due_verdict(pack, packs, one, survey) == due_verdict(pack, packs, other, survey)

  gaps_go_by_later_packs(pack, packs, one, other, survey)
  prove every path in telling_paths(pack) {
    has_other_source(pack, path, packs, one, survey)
      == has_other_source(pack, path, packs, other, survey)
  }
}

proof fn all_in_effect_is_landed(pack: Pack, packs: [Pack], landings: [Landing], survey: Survey) {
  require is_all_in_effect(pack, survey)
  claim due_verdict(pack, packs, landings, survey) == :landed

  prove every path in pack.adds.keys() { is_as_left_by(pack, path, survey) }
  prove every path in pack.removes.keys() { is_as_left_by(pack, path, survey) }
  prove if telling_paths(pack).size > 0 { is_as_left_by(pack, telling_paths(pack)[0], survey) }
}
