// Rule 6: a comparison's rows and its summary.
import server/scenarios { CommandResult, read_file, run_command, write_file }
import ./commands { compare_example, example_comparison, with_example }

with scenarios

test "the example's comparison says who gains and who loses" {
  summary = """
    Gain:    2 customers, paying 52.50 less in all. The most is 50.00, for "Dee, Inc.".
    Lose:    2 customers, paying 53.00 more in all. The most is 50.00, for eve.
    Same:    1 customer
    Revenue: 1,008.75 now, 1,009.25 proposed (+0.50)

    """

  with_example(() => {
    expect run_command(compare_example)
      == CommandResult { stdout: example_comparison, stderr: summary }
    expect run_command("{compare_example} -o changes.csv") == CommandResult { stderr: summary }
    expect read_file("changes.csv") == example_comparison
  })
}

test "a customer's name can't forge a line of the summary, or hide the real ones" {
  with_example(() => {
    name = "\"x\nRevenue: 1.00 now\u{1b}[8m\""
    write_file("usage.csv", "customer,plan,units,days\n{name},starter,12500,30\n")
    result = run_command(compare_example)
    expect result.stdout.contains(name)
    expect result.stderr.lines().size == 4 and not result.stderr.contains("\u{1b}")
  })
}
