// Lays out the report's sections. Names and paths come from manifests and from the drive, so each
// cell says what it holds, and this module makes it safe to print.
import unicode

pub type Cell =
  | words(Text)          // Control characters are replaced.
  | path(Str)            // They're written out, so that the path stays exact.
  | path_to_delete(Str)  // So is a space at its end, if the gap before the next cell would hide it.
  | phrase(List<Cell>)   // These are joined, with no gap.

pub type Row = List<Cell>

pub fn section(heading: Str, take rows: List<Row>) -> Text { "{heading}\n" + indented(rows) }

// Lines up the rows' columns.
pub fn indented(take rows: List<Row>) -> Text {
  var texts = List<List<Text>>()
  for row in take rows { texts.push(texts_of(row)) }

  var text = ""
  for line in unicode.format_table(texts, []).lines() { text.add("  {line}\n") }
  text
}

fn texts_of(take row: Row) -> List<Text> {
  count = row.size
  var texts = List<Text>()
  for at, cell in take row { texts.push(text_of(cell, is_before_gap: at + 1 < count)) }
  texts
}

fn text_of(take cell: Cell, is_before_gap: Bool) -> Text {
  match take cell {
    :words(text) => text
    :path_to_delete(path) if is_before_gap and path.strip_suffix(" ") is some(start) =>
      escaped(start) + hex_form(' ')
    :path(path) | :path_to_delete(path) => escaped(path)
    :phrase(cells) => texts_of(cells).join("")
  }
}

// Writes out each character that a table would drop or replace. As in JSON, one that doesn't fit
// in four hex digits takes a pair of surrogates.
fn escaped(path: Str) -> Text {
  var text = ""
  for c in path.chars {
    code = Int(c)
    if c == '\\' {
      text.add(`\\`)
    } else if not c.is_unsafe_to_print() {
      text.push_char(c)
    } else if code < 0x10000 {
      text.add(hex_form(code))
    } else {
      text.add(hex_form(0xd800 + (code - 0x10000) / 0x400))
      text.add(hex_form(0xdc00 + code % 0x400))
    }
  }

  text
}

fn hex_form(code: Int) -> Text { `\u` + code.hex(4) }
