// seatback DRIVE UPDATES
import cli
import io
import system
import ./catalog
import ./drive
import ./label
import ./landing
import ./obstacles
import ./plan
import ./report

// Surveys an aircraft's media folder, and finds the cheapest update packs that bring it up to date.
data Options {
  drive: cli.File,    // the aircraft's media folder
  updates: cli.File,  // the folder that has lineup.json and packs/*.json
}

Options is cli.Cli { drive as "DRIVE", updates as "UPDATES" }

table Outcome  | exit_code: u8 {
  up_to_date   | 0
  needs_packs  | 1
  no_report    | 2
  out_of_reach | 3
}

fn run(options: Options) -> Outcome {
  claim never uses files except [files.read, drive.keep_loaders_out]

  // No pack is judged by a path that wasn't surveyed, which would count as missing.
  claim before landing.judge(_, found) {
    any catalog.load(_) returned loaded { loaded.is_covered_by(found) }
  }

  manifests = catalog.load(options.updates.path())
  top = io.Folder.open_to_read(options.drive.path())
  _lock = drive.keep_loaders_out(top)
  survey = drive.take_survey(top, manifests.sizes_by_path())
  landings = landing.judge(manifests.packs, survey)
  (outcome, plan_section) = match plan.cheapest(manifests, survey) {
    some(steps) if steps.is_empty() => (Outcome.up_to_date, report.plan_section(steps))
    some(steps) => (Outcome.needs_packs, report.plan_section(steps))
    none =>
      (Outcome.out_of_reach, report.no_plan_section(obstacles.unsupplied_files(manifests, survey)))
  }

  sections = [
    report.label_section(label.read_label(top), manifests, landings, outcome is :up_to_date),
    report.packs_section(manifests.packs, landings),
    plan_section,
    report.titles_section(manifests, survey),
  ]

  io.write_stdout(sections.join("\n"))
  outcome
}

fn main() -> u8 {
  options = cli.read<Options>("seatback") catch e { return cli.report(e) }
  outcome = run(options) catch e {
    message = match e {
      catalog.BadCatalog(bad) => bad.message
      drive.BeingLoaded(_) => "another program has locked the drive, so try again when it's done"
      io.Error(error) => "{error}"
    }

    return io.report(Outcome.no_report.exit_code, "seatback: {system.unquoted_line(message)}")
  }

  outcome.exit_code
}
