// seatback [--by-hand] [--delete-first] DRIVE UPDATES
import cli
import io
import system
import ./assessment { Assessment, Outcome, assess, is_due }
import ./catalog
import ./drive
import ./label
import ./manifest_folder
import ./manifests { involves_label }
import ./report
import ./sizes { sizes_by_path }

// Surveys an aircraft's media folder, and finds the cheapest update packs that bring it up to date.
data Options {
  drive: cli.File,     // the aircraft's media folder
  updates: cli.File,   // the folder that has lineup.json and packs/*.json
  by_hand: Bool,       // plan for the lineup alone, and list the withdrawn files to delete
  delete_first: Bool,  // list the files to delete ahead of the plan, where that's safe
}

Options is cli.Cli { drive as "DRIVE", updates as "UPDATES" }

const no_report: u8 = 2

fn run(options: Options) -> Outcome {
  claim never uses files except [files.read, drive.keep_loaders_out]
  claim manifest_folder.load.calls.size <= 1 and drive.take_survey.calls.size <= 1

  // The survey leaves the label out.
  claim before drive.take_survey(_, sizes) {
    every path, _ in sizes { not involves_label(path) }
  }

  // So the label has no say in what's assessed,
  claim before assess(assessed_updates, assessed_survey, by_hand, delete_first) {
    (last manifest_folder.load returned loaded and identical(loaded, assessed_updates))
      and (last drive.take_survey returned found and identical(found, assessed_survey))
      and by_hand == options.by_hand
      and delete_first == options.delete_first
  }

  // nor in the exit code, nor in what's printed below its own section.
  claim if succeeds {
    any assess(loaded, found, _, _) returned assessed {
      is_due(result.exit_code, loaded, found, options.by_hand)
        and any report.label_section(_, _, _, _) returned section {
          io.printed() == section + "\n" + assessed.text
        }
    }
  }

  updates = manifest_folder.load(options.updates.path())
  top = io.Folder.open_to_read(options.drive.path())
  _lock = drive.keep_loaders_out(top)
  survey = drive.take_survey(top, sizes_by_path(updates))
  Assessment { outcome, landings, standing, text } =
    assess(updates, survey, options.by_hand, options.delete_first)
  label_section = report.label_section(label.read_label(top), updates, landings, standing)
  io.write_stdout(label_section + "\n" + text)
  outcome
}

fn main() -> u8 {
  claim run called or cli.read<Options> failed _
  claim every run(_) returned outcome { result == outcome.exit_code }
  claim every run(_) failed _ { result == 2 }

  options = cli.read<Options>("seatback") catch e { return cli.report(e) }
  outcome = run(options) catch e {
    message = match e {
      catalog.BadCatalog(bad) => bad.message
      drive.BeingLoaded(_) => "another program has locked the drive, so try again when it's done"
      io.Error(error) => "{error}"
    }

    return io.report(no_report, "seatback: {system.unquoted_line(message)}")
  }

  outcome.exit_code
}
