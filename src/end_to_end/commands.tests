// What this folder's tests share. They run the real main on a simulated machine, and their results
// were worked out by hand.
import server/scenarios { CommandResult, read_file, run_command, write_file }
import ../main { run_main }

pub const example_usage: Str = embed "../../example/usage.csv"
pub const example_prices: Str = embed "../../example/current.json"
pub const example_bills: Str = embed "../../example/bills.csv"
pub const example_proposal: Str = embed "../../example/proposed.json"
pub const example_comparison: Str = embed "../../example/comparison.csv"

pub const bill_example = "bill usage.csv current.json --month 2026-11"
pub const compare_example = "compare usage.csv current.json proposed.json --month 2026-11"

pub fn with_example(scene: fn()) {
  files = [
    ("usage.csv", example_usage.bytes),
    ("current.json", example_prices.bytes),
    ("proposed.json", example_proposal.bytes),
  ]
  run_main(files, scene)
}

pub fn refusal(exit_code: Int, message: Str) -> CommandResult {
  CommandResult { exit_code, stderr: "billing: {message}\n" }
}

// The command must give this result when it prints, and save the same.
pub fn expect_output(
  rows: Str,
  command: Str,
  result: CommandResult,
  current: Str = example_prices,
  proposed: Str = example_proposal,
) {
  with_example(() => {
    write_file("usage.csv", "customer,plan,units,days\n{rows}")
    write_file("current.json", current)
    write_file("proposed.json", proposed)
    expect run_command(command) == result
    expect run_command("{command} -o out.csv") == CommandResult { ..result, stdout: "" }
    expect read_file("out.csv") == result.stdout
  })
}

pub fn expect_bills(rows: Str, bills: Str, prices: Str = example_prices) {
  expect_output(rows, bill_example, CommandResult { stdout: bills }, prices)
}
