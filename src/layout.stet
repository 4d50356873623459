// Lays out the report's sections. Names and paths come from manifests and from the drive, so each
// cell says what it holds, and this module makes it safe to print.
import unicode

pub type Cell =
  | words(Text)  // Its control characters are replaced.
  | path(Str)  // Its control characters are written out, so that it stays exact.
  | path_to_delete(Str)  // So is a space at its end, if the gap before the next cell would hide it.
  | path_between(Text, Str, Str)  // A path with words before and after it

// Rows of cells, whose columns are lined up.
pub type Table { rows: List<List<Text>> }

pub fn Table.new() -> Table { Table { rows: [] } }

pub fn Table.add(edit self, take cells: List<Cell>) {
  count = cells.size
  var row = List<Text>()
  row.reserve(count)
  for at, cell in take cells { row.push(text_of(cell, is_before_gap: at + 1 < count)) }
  @rows.push(row)
}

pub fn Table.indented(self) -> Text {
  var text = ""
  for line in unicode.format_table(@rows, []).lines() { text.add("  {line}\n") }
  text
}

pub fn section(heading: Str, rows: Table) -> Text { "{heading}\n" + rows.indented() }

fn text_of(take cell: Cell, is_before_gap: Bool) -> Text {
  match take cell {
    :words(text) => text
    :path_to_delete(path) if is_before_gap and path.strip_suffix(" ") is some(start) =>
      escaped(start) + hex_form(' ')
    :path(path) | :path_to_delete(path) => escaped(path)
    :path_between(before, path, after) => before + escaped(path) + after
  }
}

// Writes out each character that a table would drop or replace. As in JSON, one that doesn't fit
// in four hex digits takes a pair of surrogates.
fn escaped(path: Str) -> Text {
  var text = ""
  text.reserve(path.size)
  for c in path.chars {
    code = Int(c)
    if c == '\\' {
      text.add(`\\`)
    } else if not c.is_unsafe_to_print() {
      text.push_char(c)
    } else if code < 0x10000 {
      text.add(hex_form(code))
    } else {
      text.add(hex_form(0xd800 + (code - 0x10000) / 0x400))
      text.add(hex_form(0xdc00 + code % 0x400))
    }
  }

  text
}

fn hex_form(code: Int) -> Text { `\u` + code.hex(4) }
