// All that's worked out from the manifests and the survey. The label isn't among the inputs.
import ./catalog { Catalog }
import ./label { Standing }
import ./landing { Landing }
import ./obstacles
import ./plan { Sequence, is_plan }
import ./remedy { Deletions, Remedy, does_it_all }
import ./report
import ./survey { Survey }
import ./titles { has_lineup }
import ./withdrawn { is_clear }

pub table Outcome | exit_code: u8 {
  up_to_date      | 0
  needs_packs     | 1
  out_of_reach    | 3
  needs_deleting  | 4
}

// `text` is the whole report, apart from the label's section.
pub data Assessment { outcome: Outcome, landings: List<Landing>, standing: Standing, text: Text }

pub spec fn is_within_reach(catalog: Catalog, survey: Survey) -> Bool {
  any sequence: Sequence { is_plan(catalog, survey, sequence.steps) }
}

spec fn can_do_it_all(catalog: Catalog, survey: Survey) -> Bool {
  any sequence: Sequence { does_it_all(catalog, survey, sequence.steps) }
}

// Whether this is the exit code that README.md gives. With --by-hand, whether it's 1 or 4 depends
// on which sequence is the cheapest.
pub spec fn is_due(code: Int, catalog: Catalog, survey: Survey, by_hand: Bool) -> Bool {
  if has_lineup(catalog, survey) and is_clear(catalog, survey) { return code == 0 }
  if not is_within_reach(catalog, survey) { return code == 3 }
  if not by_hand {
    return code == if can_do_it_all(catalog, survey) { 1 } else { 4 }
  }

  any sequence: Sequence {
    is_plan(catalog, survey, sequence.steps)
      and code == if does_it_all(catalog, survey, sequence.steps) { 1 } else { 4 }
  }
}

fn decide(catalog: Catalog, survey: Survey, by_hand: Bool) -> (Outcome, Remedy?) {
  claim is_due(result.0.exit_code, catalog, survey, by_hand)

  chosen = remedy.choose(catalog, survey, by_hand)
  spec nothing = Sequence { steps: [] }
  prove is_plan(catalog, survey, nothing.steps) == has_lineup(catalog, survey)
  prove does_it_all(catalog, survey, nothing.steps)
    == (has_lineup(catalog, survey) and is_clear(catalog, survey))
  found = chosen else return (:out_of_reach, none)
  spec sequence = Sequence { steps: found.steps }
  prove does_it_all(catalog, survey, sequence.steps) == found.to_delete.is_empty()
  if not found.to_delete.is_empty() { return (:needs_deleting, found) }
  (if found.steps.is_empty() { :up_to_date } else { :needs_packs }, found)
}

pub fn assess(catalog: Catalog, survey: Survey, by_hand: Bool, delete_first: Bool) -> Assessment
    uses nothing {
  // A path that wasn't surveyed would count as missing, and so as removed.
  proved require catalog.is_covered_by(survey)
  claim is_due(result.outcome.exit_code, catalog, survey, by_hand)
  claim result.standing.has_lineup == has_lineup(catalog, survey)
  claim if catalog.lineup.titles_agree() {
    result.standing.has_withdrawn != is_clear(catalog, survey)
  }

  // `delete_first` has no say in the plan or the exit code,
  claim before decide(for_catalog, for_survey, for_by_hand) {
    identical(for_catalog, catalog) and identical(for_survey, survey) and for_by_hand == by_hand
  }

  claim any decide(_, _, _) returned decided { result.outcome == decided.0 }
  claim before report.plan_section(steps) {
    last decide returned decided and decided.1 is some(found) and identical(found.steps, steps)
  }

  // but only in when that plan's paths are deleted.
  claim before remedy.schedule(scheduled, is_first) {
    (last decide returned decided and identical(decided.1, scheduled)) and is_first == delete_first
  }

  landings = landing.judge(catalog.packs, survey)
  (outcome, chosen) = decide(catalog, survey, by_hand)

  var sections: List<Text> = [report.packs_section(catalog.packs, landings)]

  // The report is followed from the top, so this has to come before anything to delete or load.
  troubles = survey.troubles()
  if not troubles.is_empty() { sections.push(report.trouble_section(troubles)) }

  if chosen is some(found) {
    Deletions { first, last } = remedy.schedule(found, delete_first)
    if not first.is_empty() {
      sections.push(report.deletions_section(:before_plan, first, survey))
    }

    sections.push(report.plan_section(found.steps))
    if not last.is_empty() {
      sections.push(report.deletions_section(:after_plan, last, survey))
    }
  } else {
    sections.push(report.no_plan_section(obstacles.why_no_plan(catalog, survey)))
  }

  playable = titles.playable_in_lineup(catalog, survey)
  others = titles.playable_outside_lineup(catalog, survey)
  sections.push(report.playable_section(playable, others, catalog.lineup))
  unplayable = titles.unplayable(catalog.lineup, playable, survey)
  if not unplayable.is_empty() { sections.push(report.unplayable_section(unplayable)) }

  aboard = withdrawn.parts_aboard(catalog, survey)
  if not aboard.is_empty() { sections.push(report.aboard_section(aboard)) }

  standing = Standing {
    has_lineup: titles.has_whole_lineup(catalog, survey),
    has_withdrawn: not aboard.is_empty(),
  }

  Assessment { outcome, landings, standing, text: sections.join("\n") }
}
