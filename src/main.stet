// seatback DRIVE UPDATES
import cli
import io
import system
import ./catalog
import ./drive
import ./landing
import ./report

// Surveys an aircraft's media folder, and lists the packs that landed and the playable titles.
data Options {
  drive: cli.File,    // the aircraft's media folder
  updates: cli.File,  // the folder that has lineup.json and packs/*.json
}

Options is cli.Cli { drive as "DRIVE", updates as "UPDATES" }

fn run(options: Options) -> u8 {
  claim never uses files except [files.read]

  manifests = catalog.load(options.updates.path())
  top = io.Folder.open_to_read(options.drive.path())
  survey = drive.take_survey(top, manifests.sizes_by_path())
  landings = landing.judge(manifests.packs, survey)
  sections = [
    report.packs_section(manifests.packs, landings),
    report.titles_section(manifests, survey),
  ]

  io.write_stdout(sections.join("\n"))
  0
}

fn main() -> u8 {
  options = cli.read<Options>("seatback") catch e { return cli.report(e) }
  run(options) catch e {
    message = match e {
      catalog.BadCatalog(bad) => bad.message
      io.Error(error) => "{error}"
    }

    io.report(2, "seatback: {system.unquoted_line(message)}")
  }
}
