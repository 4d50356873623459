// The sections of the printed report. Names come from manifests and from the drive, so they all go
// through `indented`, which replaces control characters. A path has to stay exact, so it goes
// through `escaped` first.
import system { FsError }
import unicode
import ./catalog { Catalog }
import ./label { Label, Standing }
import ./landing { Landing, Tally }
import ./manifests { Content, Lineup, Pack }
import ./obstacles { Lacking, Loss, Obstacle }
import ./survey { Finding, Survey, Trouble }
import ./titles { Unplayable }
import ./withdrawn { Part }

const not_a_file = "not a regular file, or behind a link"

fn unreadable(reason: FsError) -> Text { "can't be read: {reason}" }

fn section(heading: Str, rows: [List<Text>]) -> Text { "{heading}\n" + indented(rows) }

fn indented(rows: [List<Text>]) -> Text {
  var text = ""
  for line in unicode.format_table(rows, []).lines() { text.add("  {line}\n") }
  text
}

// Writes out each character that `indented` would drop or replace. As in JSON, one that doesn't fit
// in four hex digits takes a pair of surrogates.
fn escaped(path: Str) -> Text {
  var text = ""
  for c in path.chars {
    code = Int(c)
    if c == '\\' {
      text.add(`\\`)
    } else if not c.is_unsafe_to_print() {
      text.push_char(c)
    } else if code < 0x10000 {
      text.add(escape(code))
    } else {
      text.add(escape(0xd800 + (code - 0x10000) / 0x400) + escape(0xdc00 + code % 0x400))
    }
  }

  text
}

fn escape(code: Int) -> Text { `\u` + code.hex(4) }

pub fn label_section(
  found: Label,
  catalog: Catalog,
  landings: [Landing],
  standing: Standing,
) -> Text {
  line = match found {
    :missing => "none"
    :unreadable(reason) => unreadable(reason)
    :says(text) => "{text} ({label.remark(text, catalog, landings, standing)})"
  }

  section("Version label", [[line]])
}

fn evidence(pack: Pack, tally: Tally) -> Text {
  var facts = List<Text>()
  if pack.adds.size > 0 { facts.push("{tally.in_place} of {pack.adds.size} in place") }
  if pack.removes.size > 0 { facts.push("{tally.gone} of {pack.removes.size} removed") }
  if tally.undone > 0 { facts.push("{tally.undone} changed by later packs") }
  facts.join(", ")
}

pub fn packs_section(packs: [Pack], landings: [Landing]) -> Text {
  var rows = List<List<Text>>()
  for at, pack in packs {
    rows.push([pack.name, landings[at].verdict.text, evidence(pack, landings[at].tally)])
  }

  section("Packs surveyed: {packs.size}", rows)
}

pub fn plan_section(steps: [Pack]) -> Text {
  if steps.is_empty() {
    return "Plan: nothing to load, since the drive has the whole lineup\n"
  }

  var rows = List<List<Text>>(), total: i128 = 0
  for at, pack in steps {
    total += pack.bytes
    rows.push(["{at + 1}.", pack.name, byte_count(pack.bytes)])
  }

  section("Plan: {steps.size.with_noun("pack", "packs")}, {byte_count(total)}", rows)
}

// When a list of paths is to be deleted.
pub table When | heading: Str {
  before_plan  | "First delete by hand"
  after_plan   | "Then delete by hand"
}

pub fn deletions_section(when: When, paths: [Text], survey: Survey) -> Text {
  var rows = List<List<Text>>()
  for path in paths {
    if survey.trouble_at(path) is none {
      rows.push([escaped(path)])
    } else {
      rows.push([escaped_before_gap(path), "(needs a look first: never delete through a link)"])
    }
  }

  section("{when.heading}: {paths.size.with_noun("path", "paths")}", rows)
}

// A space at the end would be lost in the gap between the columns, and leave another path's name.
fn escaped_before_gap(path: Str) -> Text {
  start = path.strip_suffix(" ") else return escaped(path)
  escaped(start) + escape(' ')
}

fn byte_count(bytes: i128) -> Text {
  if bytes == 1 { "1 byte" } else { "{bytes.text().with_commas()} bytes" }
}

pub fn no_plan_section(obstacle: Obstacle) -> Text {
  heading = "Plan: no sequence of these packs reaches the lineup"
  match obstacle {
    :lacks(lacking) => section(heading, lacking_rows(lacking))

    // These are two tables, so that the sentences don't widen the column of paths above them.
    :deadlock(lacking, losses) =>
      section(heading, lacking_rows(lacking)) + indented(deadlock_rows(losses))
  }
}

fn lacking_rows(lacking: [Lacking]) -> List<List<Text>> {
  var rows = List<List<Text>>()
  for file in lacking {
    user = file.required_by else "the lineup"
    reason = "{user} needs it, the drive has no good copy, and no pack adds one"
    rows.push([escaped(file.path), reason])
  }

  rows
}

fn deadlock_rows(losses: [Loss]) -> List<List<Text>> {
  var rows: List<List<Text>> = [["The packs that it takes wait for each other or undo each other."]]
  for loss in losses {
    harm = "{loss.pack} removes or replaces {escaped(loss.path)}"
    rows.push(["{harm}, which the lineup needs and no pack brings back."])
  }

  rows
}

fn trouble_text(trouble: Trouble) -> Text {
  match trouble {
    :not_a_file => not_a_file
    :unreadable(reason) => unreadable(reason)
    :blocked => "a file is in place of its folder"
  }
}

pub fn trouble_section(troubles: [(Text, Trouble)]) -> Text {
  rows: List<List<Text>> = troubles.map(((path, trouble)) => [escaped(path), trouble_text(trouble)])
  section("Needs a look: {rows.size.with_noun("path", "paths")}", rows)
}

fn mismatch(finding: Finding, wanted: Content) -> Text {
  match finding {
    :missing => "missing"
    :hashed(found) if found.size == wanted.size => "wrong contents"
    :hashed(Content { size, .. }) => wrong_size(size, wanted)
    :wrong_size(size) => wrong_size(size, wanted)
    :not_a_file => not_a_file
    :unreadable(reason) => unreadable(reason)
  }
}

fn wrong_size(size: Int, wanted: Content) -> Text {
  "wrong size: {byte_count(size)}, should be {wanted.size.with_commas()}"
}

pub fn playable_section(in_lineup: Set<Text>, outside: Set<Text>, lineup: Lineup) -> Text {
  var rows = List<List<Text>>()
  for name in in_lineup.keys().sorted() { rows.push([name]) }
  for name in outside.keys().sorted() {
    is_withdrawn = lineup.withdrawn.has(name)
    rows.push([name, if is_withdrawn { "(WITHDRAWN)" } else { "(not in this month's lineup)" }])
  }

  section("Playable today: {rows.size.with_noun("title", "titles")}", rows)
}

pub fn unplayable_section(unplayable: [Unplayable]) -> Text {
  var rows = List<List<Text>>()
  for title in unplayable {
    for fault in title.faults {
      rows.push([title.name, escaped(fault.path), mismatch(fault.found, fault.wanted)])
    }
  }

  section("Not playable: {unplayable.size.with_noun("title", "titles")}", rows)
}

pub fn aboard_section(aboard: Set<Part>) -> Text {
  var places: List<(Text, Text)> = aboard.map(part => (part.title, part.path))
  places.sort()
  places.dedup()  // Editions may have different contents at one path.
  rows: List<List<Text>> = places.map(((title, path)) => [title, escaped(path)])
  count = Set.of(aboard.map(part => part.title)).size
  section("Withdrawn, still aboard: {count.with_noun("title", "titles")}", rows)
}
