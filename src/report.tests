import ./samples { content, lineup, pack, survey_of }

test "a total too large for 64 bits is still exact" {
  huge = List.filled(200, pack(bytes: 50_000_000_000_000_000))
  expect plan_section(huge).starts_with("Plan: 200 packs, 10,000,000,000,000,000,000 bytes\n")
}

test "a name can't forge a line of the report" {
  expect plan_section([pack("a\nPlan: b")]).lines().size == 2
}

test "each of a pack's counts is printed under its own name" {
  changes = pack("jan", adds: "a=1 b=1 c=1 d=1", removes: "e f g h i")
  landing = Landing { verdict: :partial, tally: Tally { in_place: 1, gone: 2, undone: 3 } }
  expect packs_section([changes], [landing]).lines()[1]
    == "  jan  partly landed  1 of 4 in place, 2 of 5 removed, 3 changed by later packs"
}

test "a part that can't be read isn't called missing" {
  var survey = survey_of("")
  survey.findings["video"] = :unreadable(:denied)
  expect unplayable_section(titles.unplayable(lineup([("Film", "video=1")]), Set(), survey))
    .contains("  Film  video  can't be read: ")
}

test "a label that can't be read isn't called missing" {
  catalog = Catalog(lineup([("Film", "video=1")]), [])
  expect label_section(:unreadable(:denied), catalog, [], Standing { has_lineup: false })
    .contains("  can't be read: ")
}

test "the paths that need a look are in byte order" {
  var survey = survey_of("")
  for path in ["é", "a/b", "z", "a-b", "B", "\t", "\u{200e}"] {
    survey.findings[path] = :not_a_file
  }

  printed = trouble_section(survey.troubles())
  expect printed.lines()[1..].map(line => line.trim().cut(' ').0)
    == [`\u0009`, "B", "a-b", "a/b", "z", "é", `\u200e`]
}

test "a space that ends a path to delete isn't lost in the gap before its warning" {
  var survey = survey_of("")
  survey.findings["b "] = :not_a_file
  expect deletions_section(:after_plan, ["a ", "b "], survey).lines()[1..]
    == ["  a ", `  b\u0020  (needs a look first: never delete through a link)`]
}

test "packs that block each other are given as the reason when no file is" {
  expect no_plan_section(:deadlock([], [])).contains("wait for each other or undo each other")
}

test "what's aboard has one row for each title and path, in byte order" {
  listed = [
    ("b", "a/b", "1"),
    ("b", "a-b", "1"),
    ("B c", "a", "1"),
    ("B", "z", "1"),
    ("b", "a/b", "2"),
  ]
  parts = listed.map(((title, path, text)) => Part { title, path, content: content(text) })
  expect aboard_section(Set.of(parts))
    == "Withdrawn, still aboard: 3 titles\n  B    z\n  B c  a\n  b    a-b\n  b    a/b\n"
}
