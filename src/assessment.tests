import json
import random
import unicode
import ./manifests { Content, Files, Pack }
import ./samples { content, files, lineup, pack, survey_of }
import ./sizes { sizes_by_path }

// Each way for a path to get into the report.
type Mention = deleted_last | deleted_first | in_the_way | lacking | required | lost

fn report_on(mention: Mention, path: Str) -> Text {
  file: Files = Map.of_pairs([(copy path, content("1"))])
  var wanted = lineup([("New", "new=1")]), jan = pack("jan", adds: "new=1"), survey = survey_of("")
  match mention {
    :deleted_last | :deleted_first | :in_the_way => wanted.withdrawn["Old"] = file
    :lacking | :lost => wanted.titles["Film"] = file
    :required => jan.requires = file
  }

  if mention is :lost { jan.removes.add(path) }

  // The path's row is alone in its table, so that its width moves no other row's columns.
  survey.findings["new"] = if mention is :lacking { :hashed(content("1")) } else { :missing }
  survey.findings[path] = match mention {
    :deleted_last | :deleted_first | :lost => :hashed(content("1"))
    :in_the_way => :not_a_file
    :lacking | :required => :missing
  }

  assess(Catalog { lineup: wanted, packs: [jan] }, survey, false, mention is :deleted_first).text
}

// Checks that the report is the one for a plain path, with something in its place that reads back
// as this path. The escapes are JSON's, so that does the reading.
fn check_printed(mention: Mention, path: Str) {
  (plain, printed) = (report_on(mention, "<>"), report_on(mention, "<{path}>"))
  (before, some(_)) = plain.cut_text("<>") else panic("the report has the path")
  (line, _) = printed[before.size + 1..].cut('\n')
  (shown, _) = line.cut_last('>')
  expect printed == plain.replace("<>", "<{shown}>")
  expect json.decode<Text>(`"` + shown.replace(`"`, `\"`) + `"`) == path
  if not path.has('\\') and unicode.format_table([[copy path]], []) == "{path}\n" {
    expect shown == path
  }
}

test "wherever a path is printed, it reads back as that path" (
  mention: Mention,
  chars: List<Char>,
) {
  var path = ""
  for c in chars { path.push_char(c) }
  check_printed(mention, path)
}

test "a path that only looks like an escape, or has one beside hex digits, reads back as itself" {
  path = each(`\`, `\\`, `\u200e`, "\\\u{200e}", "\u{200e}0e", "\u{fffd}", "\r\n", "\u{10fe80}80")
  check_printed(each(Mention.all), path)
}

test "a path with any character at all reads back as itself" {
  set_time_limit(120s)
  var path = ""
  for code in 1..=0x10ffff {
    if Char.of(u32(code)) is some(c) { path.push_char(c) }
  }

  check_printed(:deleted_first, path)
}

// Each of these words, with this chance in a hundred.
fn draw(edit rng: random.Rng, words: Str, percent: Int) -> Text {
  var drawn = ""
  for word in words.words() {
    if rng.below(100) < percent { drawn.add("{word} ") }
  }

  drawn
}

// Draws a drive and packs. If the lineup is out of reach, it copies each file that no pack adds to
// the drive in turn. Returns how often that gave a plan though the packs had been blamed.
fn check_lacking(seed: Int) -> Int {
  var rng = random.new(seed), packs = List<Pack>()
  for at in 0..4 {
    adds = draw(edit rng, "a=1 a=2 b=1 c=1 index=1", 35)
    removes = draw(edit rng, "a b c index", 35).words().filter(path => not adds.contains("{path}="))
    requires = draw(edit rng, "a=1 b=2 index=1 key=1 other=1", 20)
    packs.push(pack("p{at}", 1, requires, adds, removes.join(" ")))
  }

  catalog = Catalog(lineup([("All", "a=1 b=1 c=1")]), packs)
  drive = draw(edit rng, "a=1 b=1 index=1 key=2", 70)
  var survey = survey_of(drive), count = 0
  for path, _ in sizes_by_path(catalog) { _ = survey.findings.get_or_insert(path, :missing) }
  Assessment { outcome, text, .. } = assess(catalog, survey, false, false)
  if outcome is not :out_of_reach { return 0 }

  for path, file in files("a=1 b=2 c=1 index=1 key=1 other=1") {
    is_named = text.lines().any(line => line.starts_with("  {path} ") and line.contains("needs it"))
    is_supplied = packs.any(each_pack => each_pack.supplies(path, file))
    if is_supplied or survey.holds(path, file) {
      expect path == "b" or not is_named  // The lineup has another edition of that one.
    } else if plan.cheapest(catalog, with_copy(survey, path, file)) is not none {
      expect is_named
      if text.contains("undo each other") { count += 1 }
    }
  }

  count
}

fn with_copy(take survey: Survey, path: Str, file: Content) -> Survey {
  survey.findings[path] = :hashed(file)
  survey
}

test "if copying a file that no pack has would give a plan, the report names it" {
  set_time_limit(120s)
  expect List.filled_by(2000, seed => check_lacking(seed)).sum() >= 30
}
