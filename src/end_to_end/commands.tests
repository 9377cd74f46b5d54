// What this folder's tests share. They run the real main on a simulated machine, and their results
// were worked out by hand.
import server/scenarios { CommandResult }
import ../main { run_main }

pub const example_usage: Str = embed "../../example/usage.csv"
pub const example_prices: Str = embed "../../example/current.json"
pub const example_bills: Str = embed "../../example/bills.csv"
pub const example_proposal: Str = embed "../../example/proposed.json"
pub const example_comparison: Str = embed "../../example/comparison.csv"

pub const bill_example = "bill usage.csv current.json --month 2026-11"
pub const compare_example = "compare usage.csv current.json proposed.json --month 2026-11"

pub fn with_example(scene: fn()) {
  files = [
    ("usage.csv", example_usage.bytes),
    ("current.json", example_prices.bytes),
    ("proposed.json", example_proposal.bytes),
  ]
  run_main(files, scene)
}

pub fn refusal(exit_code: Int, message: Str) -> CommandResult {
  CommandResult { exit_code, stderr: "billing: {message}\n" }
}
