// Reads a printed report, and does as it says.
import server/scenarios { read_file, remove_file, write_file }
import ../manifests { Files, Pack }
import ../samples { content }
import ./drawing { editions }

// The words of each line in the section that has this heading, or nothing if there's no such one.
pub fn rows_under(heading: Str, printed: Str) -> List<List<Text>> {
  for section in printed.split_text("\n\n") {
    if section.starts_with(heading) {
      return section.lines()[1..].map(line => line.words().map(word => copy word))
    }
  }

  []
}

pub fn paths_under(heading: Str, printed: Str) -> List<Text> {
  rows_under(heading, printed).map(row => row[0])
}

pub fn is_on_drive(files: Files) -> Bool {
  files.all((path, wanted) => read_file("d/{path}") is some(text) and content(text) == wanted)
}

// Loads the packs as the printed plan says to.
pub fn follow_plan(printed: Str, packs: [Pack]) {
  var total = 0
  for row in rows_under("Plan", printed) {
    step = packs.first_where(known => known.name == row[1]) else panic("no such pack")
    expect is_on_drive(step.requires) and row[2] == "{step.bytes}"
    total += step.bytes
    for path in step.removes {
      if read_file("d/{path}") is not none { remove_file("d/{path}") }
    }

    for path, added in step.adds {
      write_file(
        "d/{path}",
        editions.first_where(text => content(text) == added) else panic("no such edition"),
      )
    }
  }

  expect printed.contains(", {total} byte")
}
