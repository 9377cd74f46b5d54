// Rule 11: which drafts a save removes.
import file_details
import io
import sim
import server/scenarios { CommandResult, read_file, run_command, write_file }
import ./commands { example_usage }
import ./saves { Save, bill_device, drafts, with_old_output }

with scenarios

// Returns a save that has written its draft, and that will be syncing it for a while. Its usage is
// held, so it wouldn't start again if it lost that draft.
fn start_slow_save(sync_time: Duration, out: Str = "out.csv") -> scenarios.HostProcess {
  scenarios.set_disk_fault(:slow(sync_time), optional: true, checks_next_run: false)
  command = scenarios.start_command("{bill_device} -o {out}")
  scenarios.wait(100ms)
  scenarios.set_disk_fault(:ok)
  command
}

fn leave_dead_drafts(count: Int, out: Str = "out.csv") {
  commands = List.filled_by(count, _ => start_slow_save(1m, out))
  for command in commands { command.signal(:kill) }
  for command in commands { expect command.wait_for_exit(1h) == 137 }
}

test "the next save removes the draft of one that was killed beside another" {
  save = each(Save.all)
  with_old_output(() => {
    (first, second) = (start_slow_save(1m), start_slow_save(1m))
    second.signal(:kill)
    expect (first.wait_for_exit(1h), second.wait_for_exit(1h)) == (0, 137)
    expect drafts().size == 1
    expect run_command(save.command).exit_code == 0
    expect drafts() == []
  })
}

type Fate = finishes | is_killed | keeps_running

test "a save leaves just the drafts of running saves, however the earlier ones ended" (_seed: u8) {
  set_time_limit(120s)
  fates = List.filled_by(Sim.below(13), _ => sim.one_of(Fate.all))
  trace(fates)
  with_old_output(() => {
    var commands = List<scenarios.HostProcess>(), live_drafts = List<Text>()
    for fate in fates {
      before = drafts()
      commands.push(start_slow_save(if fate is :keeps_running { 10m } else { 1m }))
      if fate is :keeps_running {
        live_drafts.extend(drafts().filter(name => not before.has(name)))
      }
    }

    for index, fate in fates {
      if fate is :is_killed { commands[index].signal(:kill) }
    }

    scenarios.wait(2m)
    expect run_command(sim.one_of(Save.all).command).exit_code == 0
    expect drafts().sorted() == live_drafts.sorted()
    for index, fate in fates {
      expect commands[index].wait_for_exit(1h) == if fate is :is_killed { 137 } else { 0 }
    }
  })
}

test "a save that begins at any point of another keeps its draft, and so does the other" {
  set_time_limit(120s)
  var operation = 0, is_running = true
  while is_running {
    operation += 1
    with_old_output(() => {
      leave_dead_drafts(3)
      (result, other) = sim.pause_at_file_operation(
        operation,
        1m,
        () => run_command(Save.held_bills.command),
        _ => [start_slow_save(1m), start_slow_save(1m)],
      )

      is_running = other is not none
      expect result == CommandResult {}
      if other is some(commands) {
        for command in commands { expect command.wait_for_exit(1h) == 0 }
      }

      expect drafts() == []
    })
  }
}

test "a save removes nothing but its own file's drafts" {
  with_old_output(() => {
    leave_dead_drafts(2, "out.csv.2")
    others = drafts()
    leave_dead_drafts(1)
    stem = drafts().filter(name => not others.has(name))[0].trim_suffix(".saving~")
    endings = ["-0", "-1", "-02", "-+2", "-", "-x", "-2-2", "2", "-2.saving~"]
    names = endings.map(ending => "{stem}{ending}.saving~") + [
      "{stem}-2.saving",
      "{stem}-2.saving~.bak",
      "{stem}-3.saving~/kept",
      "x{stem}-2.saving~",
      ".out.csv.notes.saving~",
      ".out.csv.0123456789abcdef-2.saving~",
    ]

    for name in names { write_file(name, "mine") }
    scenarios.main_host().run_function(() => {
      file_details.make_symlink("usage.csv", "./{stem}-4.saving~") catch _ { panic("it's new") }
    })

    expect run_command(Save.one_pass_bills.command) == CommandResult {}
    for name in names { expect read_file(name) == "mine" }
    link =
      scenarios.main_host().run_function(() => io.read_text("./{stem}-4.saving~") catch _ { "" })
    expect link == example_usage
    expect others.size == 2 and others.all(name => read_file(name) is not none)
  })
}
