// Tests of the command line. Those of what the commands do are in end_to_end/, by rule.
import server/scenarios { read_file, run_command }
import ./end_to_end/commands { bill_example, example_usage, refusal, with_example }

with scenarios

// Lets other modules' tests run main, on a simulated machine that has these files.
pub fn run_main(files: [(Str, [u8])], scene: fn()) {
  scenarios.run(main, autostart: false, files: files, scene)
}

test "a command that can't run exits with 2, and one that can't write with 3" {
  with_example(() => {
    expect run_command("bill x current.json -m 2026-11")
      == refusal(2, `"x": no such file or folder`)
    expect run_command("bill usage.csv current.json").exit_code == 2
    expect run_command("bill usage.csv current.json -m 2026-13").exit_code == 2
    expect run_command("{bill_example} -o usage.csv") == refusal(2, "--out is one of the inputs")
    expect read_file("usage.csv") == example_usage
    expect run_command("{bill_example} -o current.json") == refusal(2, "--out is one of the inputs")
    expect run_command("{bill_example} -o nowhere/bills.csv")
      == refusal(3, `the output wasn't written: "nowhere/bills.csv": no such file or folder`)
  })
}
