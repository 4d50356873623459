// All that's worked out from the manifests and the survey. The label isn't among the inputs.
import ./catalog { Catalog }
import ./label { Standing }
import ./landing { Landing }
import ./obstacles
import ./plan { Sequence, is_plan, total_bytes }
import ./report
import ./survey { Survey }
import ./withdrawn

pub table Outcome | exit_code: u8 {
  up_to_date      | 0
  needs_packs     | 1
  out_of_reach    | 3
}

// `text` is the whole report, apart from the label's section.
pub data Assessment { outcome: Outcome, landings: List<Landing>, standing: Standing, text: Text }

pub spec fn has_lineup(catalog: Catalog, survey: Survey) -> Bool {
  every _, parts in catalog.lineup.titles {
    every path, content in parts { survey.findings.get(path) == :hashed(content) }
  }
}

pub spec fn is_within_reach(catalog: Catalog, survey: Survey) -> Bool {
  any sequence: Sequence { is_plan(catalog, survey, sequence.steps) }
}

// The exit code that README.md gives.
pub spec fn due_exit_code(catalog: Catalog, survey: Survey) -> Int {
  if has_lineup(catalog, survey) { 0 } else if is_within_reach(catalog, survey) { 1 } else { 3 }
}

pub fn assess(catalog: Catalog, survey: Survey) -> Assessment uses nothing {
  // A path that wasn't surveyed would count as missing, and so as removed.
  proved require catalog.is_covered_by(survey)
  claim result.outcome.exit_code == due_exit_code(catalog, survey)

  landings = landing.judge(catalog.packs, survey)
  steps = plan.cheapest(catalog, survey)
  prove is_plan(catalog, survey, Sequence { steps: [] }.steps) == has_lineup(catalog, survey)

  (outcome, plan_section) = match steps {
    some(found) if found.is_empty() => (Outcome.up_to_date, report.plan_section(found))
    some(found) => (Outcome.needs_packs, report.plan_section(found))
    none => {
      unsupplied = obstacles.unsupplied_files(catalog, survey)
      (Outcome.out_of_reach, report.no_plan_section(unsupplied, obstacles.losses(catalog, survey)))
    }
  }

  var sections: List<Text> = [report.packs_section(catalog.packs, landings), plan_section]
  if report.trouble_section(survey) is some(section) { sections.push(section) }
  sections.push(report.titles_section(catalog, survey))
  aboard = withdrawn.parts_aboard(catalog, survey)
  if not aboard.is_empty() { sections.push(report.aboard_section(aboard)) }

  standing = Standing { has_lineup: outcome is :up_to_date, has_withdrawn: not aboard.is_empty() }
  Assessment { outcome, landings, standing, text: sections.join("\n") }
}
