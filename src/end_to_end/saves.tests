// Rule 10: what a save leaves and says, through failures and signals.
import sim
import unix { SignalKind }
import server/scenarios {
  CommandResult, check_all_or_nothing, check_concurrent, read_file, run_command, write_file,
}
import ./commands {
  bill_example, compare_example, example_bills, example_comparison, example_usage, with_example,
}

with scenarios

pub const bill_device = "bill /dev/usage current.json --month 2026-11"

// Usage in a regular file is saved in one pass. A device can be read only once, as a pipe can, so
// its usage is held.
pub table Save        | command: Text                  | output: Str {
  one_pass_bills      | "{bill_example} -o out.csv"    | example_bills
  one_pass_comparison | "{compare_example} -o out.csv" | example_comparison
  held_bills          | "{bill_device} -o out.csv"     | example_bills
}

pub fn with_old_output(scene: fn()) {
  with_example(() => {
    write_file("/dev/usage", example_usage)
    write_file("out.csv", "old")
    scene()
  })
}

pub fn drafts() -> List<Text> {
  scenarios.main_host()
    .edit_disk((edit disk) => { disk.files.keys().filter(name => name.ends_with(".saving~")) })
}

// Only a rename that fails, and then can't be looked into, leaves the command in doubt.
fn expect_true_report(save: Save, result: CommandResult, left: Text?) {
  is_saved = result.exit_code == 0 or result.stderr.contains("the summary wasn't written")
  if is_saved or result.stderr.contains("was replaced") {
    expect left == save.output
    expect not result.stderr.contains("the output wasn't written")
  } else if result.stderr.contains("may have been replaced") {
    expect left == save.output or left == "old"
  } else {
    expect left == "old"
  }
}

test "whatever fails, the saved bills are the old ones or all of the new ones" {
  with_example(() => {
    write_file("bills.csv", "old")
    check_all_or_nothing("{bill_example} -o bills.csv")
  })
}

test "two runs that save the same file leave all of one's output" {
  with_example(() => check_concurrent("{bill_example} -o out.csv", "{compare_example} -o out.csv"))
}

test "a save whose folder can't be synced says that the file was replaced" {
  save = each(Save.all)
  with_old_output(() => {
    scenarios.main_host().edit_disk((edit disk) => disk.syncs_before_failure = 1)
    result = run_command(save.command)
    expect read_file("out.csv") == save.output
    expect result.exit_code == 3
    expect result.stderr.contains("the output file was replaced, but may not survive a power cut")
    expect not result.stderr.contains("wasn't written")
  })
}

test "a disk that never syncs folders is saved to as usual" {
  save = each(Save.all)
  with_old_output(() => {
    scenarios.main_host().edit_disk((edit disk) => disk.can_sync_folders = false)
    expect run_command(save.command).exit_code == 0
    expect read_file("out.csv") == save.output
  })
}

test "whichever calls on the disk fail, a save says which file it left" {
  set_time_limit(120s)
  save = each(Save.all)
  failures = each(1, 2, 100)
  var calls = 0, has_failed = true
  while has_failed {
    with_old_output(() => {
      failing = [calls] + List.filled(failures - 1, 0)
      scenarios.main_host().edit_disk((edit disk) => disk.failing_calls = failing)
      result = run_command(save.command)
      unused = scenarios.main_host().edit_disk((edit disk) => replace(edit disk.failing_calls, []))
      has_failed = unused.size < failures
      expect_true_report(save, result, read_file("out.csv"))
      if failures == 1 { expect not result.stderr.contains("may have been") }
    })

    calls += 1
  }

  expect calls > 30
}

test "whatever faults it meets, a save says which file it left" {
  save = each(Save.all)
  with_old_output(() => {
    // The file is read at once, since a simulation ends with a power cut if a sync has failed.
    (result, left) = simulate(() => (run_command(save.command), read_file("out.csv")))

    // A killed save says nothing.
    if result.exit_code != 137 { expect_true_report(save, result, left) }
  })
}

test "whenever a signal comes, a save leaves no draft, and says so if it replaced the file" {
  set_time_limit(120s)
  save = each(Save.all)
  signal = each(SignalKind.int, :term, :hup)
  sync_time = each(3s, 10m)
  var operation = 0, is_running = true, late_signals = 0
  while is_running {
    operation += 1
    with_old_output(() => {
      scenarios.set_disk_fault(:slow(sync_time), optional: true, checks_next_run: false)
      (started, command) = (Clock.monotonic(), scenarios.start_command(save.command))
      (exit_code, signaled) = sim.pause_at_file_operation(
        operation,
        1m,
        () => command.wait_for_exit(1h),
        _ => {
          command.signal(signal)
          Clock.monotonic() - started
        },
      )

      is_running = signaled is not none
      expect drafts() == []
      if read_file("out.csv") == "old" {
        expect (exit_code, command.stderr()) == (Int(signal.exit_code()), "")
        return
      }

      // The signal must have come after the draft was synced.
      expect read_file("out.csv") == save.output and (signaled else forever) >= sync_time
      if exit_code != 0 {
        expect exit_code == Int(signal.exit_code())
        expect command.stderr() == "billing: the output file was replaced\n"
        late_signals += 1
      }
    })
  }

  expect late_signals > 0
}
