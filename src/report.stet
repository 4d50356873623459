// Puts what has been decided into words, with a function for each section of the report.
import system { FsError }
import ./catalog { Catalog }
import ./label { Label, Standing }
import ./landing { Landing, Tally }
import ./layout { Table, section }
import ./manifests { Content, Lineup, Pack }
import ./obstacles { Lacking, Loss, Obstacle }
import ./survey { Finding, Survey, Trouble }
import ./titles { Unplayable }
import ./withdrawn { Part }

const not_a_file = "not a regular file, or behind a link"

fn unreadable(reason: FsError) -> Text { "can't be read: {reason}" }

pub fn label_section(
  found: Label,
  catalog: Catalog,
  landings: [Landing],
  standing: Standing,
) -> Text {
  line = match found {
    :missing => "none"
    :unreadable(reason) => unreadable(reason)
    :says(text) => "{text} ({label.remark(text, catalog, landings, standing)})"
  }

  var rows = Table()
  rows.add([:words(line)])
  section("Version label", rows)
}

fn evidence(pack: Pack, tally: Tally) -> Text {
  var facts = List<Text>()
  if pack.adds.size > 0 { facts.push("{tally.in_place} of {pack.adds.size} in place") }
  if pack.removes.size > 0 { facts.push("{tally.gone} of {pack.removes.size} removed") }
  if tally.undone > 0 { facts.push("{tally.undone} changed by later packs") }
  facts.join(", ")
}

pub fn packs_section(packs: [Pack], landings: [Landing]) -> Text {
  var rows = Table()
  for at, pack in packs {
    Landing { verdict, tally } = landings[at]
    rows.add([:words(pack.name), :words(verdict.text), :words(evidence(pack, tally))])
  }

  section("Packs surveyed: {packs.size}", rows)
}

pub fn plan_section(steps: [Pack]) -> Text {
  if steps.is_empty() {
    return "Plan: nothing to load, since the drive has the whole lineup\n"
  }

  var rows = Table(), total: i128 = 0
  for at, pack in steps {
    total += pack.bytes
    rows.add([:words("{at + 1}."), :words(pack.name), :words(byte_count(pack.bytes))])
  }

  section("Plan: {steps.size.with_noun("pack", "packs")}, {byte_count(total)}", rows)
}

// When a list of paths is to be deleted.
pub table When | heading: Str {
  before_plan  | "First delete by hand"
  after_plan   | "Then delete by hand"
}

pub fn deletions_section(when: When, paths: [Text], survey: Survey) -> Text {
  var rows = Table()
  for path in paths {
    if survey.trouble_at(path) is none {
      rows.add([:path_to_delete(path)])
    } else {
      rows.add([:path_to_delete(path), :words("(needs a look first: never delete through a link)")])
    }
  }

  section("{when.heading}: {paths.size.with_noun("path", "paths")}", rows)
}

fn byte_count(bytes: i128) -> Text {
  if bytes == 1 { "1 byte" } else { "{bytes.text().with_commas()} bytes" }
}

pub fn no_plan_section(obstacle: Obstacle) -> Text {
  heading = "Plan: no sequence of these packs reaches the lineup"
  match obstacle {
    :lacks(lacking) => section(heading, lacking_rows(lacking))

    // These are two tables, so that the sentences don't widen the column of paths above them.
    :deadlock(lacking, losses) =>
      section(heading, lacking_rows(lacking)) + deadlock_rows(losses).indented()
  }
}

fn lacking_rows(lacking: [Lacking]) -> Table {
  var rows = Table()
  for file in lacking {
    user = file.required_by else "the lineup"
    reason = "{user} needs it, the drive has no good copy, and no pack adds one"
    rows.add([:path(file.path), :words(reason)])
  }

  rows
}

fn deadlock_rows(losses: [Loss]) -> Table {
  var rows = Table()
  rows.add([:words("The packs that it takes wait for each other or undo each other.")])
  for loss in losses {
    harm = ", which the lineup needs and no pack brings back."
    rows.add([:path_between("{loss.pack} removes or replaces ", loss.path, harm)])
  }

  rows
}

fn trouble_text(trouble: Trouble) -> Text {
  match trouble {
    :not_a_file => not_a_file
    :unreadable(reason) => unreadable(reason)
    :blocked => "a file is in place of its folder"
  }
}

pub fn trouble_section(troubles: [(Text, Trouble)]) -> Text {
  var rows = Table()
  for (path, trouble) in troubles { rows.add([:path(path), :words(trouble_text(trouble))]) }
  section("Needs a look: {troubles.size.with_noun("path", "paths")}", rows)
}

fn mismatch(finding: Finding, wanted: Content) -> Text {
  match finding {
    :missing => "missing"
    :hashed(found) if found.size == wanted.size => "wrong contents"
    :hashed(Content { size, .. }) => wrong_size(size, wanted)
    :wrong_size(size) => wrong_size(size, wanted)
    :not_a_file => not_a_file
    :unreadable(reason) => unreadable(reason)
  }
}

fn wrong_size(size: Int, wanted: Content) -> Text {
  "wrong size: {byte_count(size)}, should be {wanted.size.with_commas()}"
}

pub fn playable_section(in_lineup: Set<Text>, outside: Set<Text>, lineup: Lineup) -> Text {
  var rows = Table()
  for name in in_lineup.keys().sorted() { rows.add([:words(name)]) }
  for name in outside.keys().sorted() {
    is_withdrawn = lineup.withdrawn.has(name)
    remark = if is_withdrawn { "(WITHDRAWN)" } else { "(not in this month's lineup)" }
    rows.add([:words(name), :words(remark)])
  }

  count = in_lineup.size + outside.size
  section("Playable today: {count.with_noun("title", "titles")}", rows)
}

pub fn unplayable_section(unplayable: [Unplayable]) -> Text {
  var rows = Table()
  for title in unplayable {
    for fault in title.faults {
      reason = mismatch(fault.found, fault.wanted)
      rows.add([:words(title.name), :path(fault.path), :words(reason)])
    }
  }

  section("Not playable: {unplayable.size.with_noun("title", "titles")}", rows)
}

pub fn aboard_section(aboard: Set<Part>) -> Text {
  var places: List<(Text, Text)> = aboard.map(part => (part.title, part.path))
  places.sort()
  places.dedup()  // Editions may have different contents at one path.
  var rows = Table()
  for (title, path) in places { rows.add([:words(title), :path(path)]) }
  count = Set.of(aboard.map(part => part.title)).size
  section("Withdrawn, still aboard: {count.with_noun("title", "titles")}", rows)
}
