// Other programs that use the drive during a survey.
import io
import sim
import server/scenarios { CommandResult, check_concurrent, remove_file, run_command, write_file }
import ../main { with_drive }

// Runs a survey, and has another program act in the middle of it, once at each file operation.
// Returns the survey's result, and the other program's if the survey lasted until its turn.
fn survey_during(act: fn() -> Bool) -> (CommandResult, Bool?) {
  operation = each(1..=100)
  (during, acted) = sim.pause_at_file_operation(operation, 1m, () => run_command("d u"), _ => act())
  if operation == 100 { expect acted is none }  // So no operation was left out.
  (during, acted)
}

// Checks that the drive is reported as it was before the change or after it, or not at all.
fn check_change(listing: Str, change: fn()) {
  with_drive(listing, () => {
    before = run_command("d u")
    (during, _) = survey_during(() => {
      change()
      true
    })

    is_refused = during.exit_code == 2 and during.stdout == "" and during.stderr.contains("changed")
    expect during == before or during == run_command("d u") or is_refused
  })
}

test "a drive that's written during the survey is reported as it was at one moment, or not at all"
    with scenarios {
  check_change("old=o", () => {
    write_file("d/song", "s")
    write_file("d/old", "damaged")
  })
}

test "a drive that loses files during the survey is reported as it was at one moment, or not at all"
    with scenarios {
  // The files are the wrong size, so no failure to hash one gives the change away.
  check_change("song=ss show=ww", () => {
    remove_file("d/song")
    remove_file("d/show")
  })
}

test "a loader that takes the lock never overlaps with a survey" with scenarios {
  with_drive("old=o", () => {
    before = run_command("d u")
    (during, loaded) = survey_during(() => {
      _lock = io.lock("d/", 0s) catch io.Error { reason: :busy, .. } { return false }
      write_file("d/song", "s")
      true
    })

    expect during == before or (loaded == true and during == run_command("d u"))
  })
}

test "two surveys can run at once" with scenarios {
  with_drive("old=o song=s", () => check_concurrent("d u", "d u"))
}
