import json
import unicode
import ./manifests { Files, Pack }
import ./samples { content, files, lineup, pack, survey_of }

// Each way for a path to get into the report.
type Mention = deleted_last | deleted_first | in_the_way | lacking | required | lost

fn report_on(mention: Mention, path: Str) -> Text {
  file: Files = Map.of_pairs([(copy path, content("1"))])
  var wanted = lineup([("New", "new=1")]), jan = pack("jan", adds: "new=1"), survey = survey_of("")
  match mention {
    :deleted_last | :deleted_first | :in_the_way => wanted.withdrawn["Old"] = file
    :lacking | :lost => wanted.titles["Film"] = file
    :required => jan.requires = file
  }

  if mention is :lost { jan.removes.add(path) }

  // The path's row is alone in its table, so that its width moves no other row's columns.
  survey.findings["new"] = if mention is :lacking { :hashed(content("1")) } else { :missing }
  survey.findings[path] = match mention {
    :deleted_last | :deleted_first | :lost => :hashed(content("1"))
    :in_the_way => :not_a_file
    :lacking | :required => :missing
  }

  assess(Catalog { lineup: wanted, packs: [jan] }, survey, false, mention is :deleted_first).text
}

// Checks that the report is the one for a plain path, with something in its place that reads back
// as this path. The escapes are JSON's, so that does the reading.
fn check_printed(mention: Mention, path: Str) {
  (plain, printed) = (report_on(mention, "<>"), report_on(mention, "<{path}>"))
  (before, some(_)) = plain.cut_text("<>") else panic("the report has the path")
  (line, _) = printed[before.size + 1..].cut('\n')
  (shown, _) = line.cut_last('>')
  expect printed == plain.replace("<>", "<{shown}>")
  expect json.decode<Text>(`"` + shown.replace(`"`, `\"`) + `"`) == path
  if not path.has('\\') and unicode.format_table([[copy path]], []) == "{path}\n" {
    expect shown == path
  }
}

test "wherever a path is printed, it reads back as that path" (
  mention: Mention,
  chars: List<Char>,
) {
  var path = ""
  for c in chars { path.push_char(c) }
  check_printed(mention, path)
}

test "so does one that only looks like an escape, or that has one beside hex digits" {
  path = each(`\`, `\\`, `\u200e`, "\\\u{200e}", "\u{200e}0e", "\u{fffd}", "\r\n", "\u{10fe80}80")
  check_printed(each(Mention.all), path)
}

test "so does a path with any character at all" {
  set_time_limit(120s)
  var path = ""
  for code in 1..=0x10ffff {
    if Char.of(u32(code)) is some(c) { path.push_char(c) }
  }

  check_printed(:deleted_first, path)
}
