// Rule 6: a comparison's rows and its summary.
import server/scenarios { CommandResult, read_file, run_command, write_file }
import ./commands { compare_example, example_comparison, expect_output, with_example }

with scenarios

test "the example's comparison says who gains and who loses" {
  summary = """
    Gain:    2 customers, paying 52.50 less in all. The most is 50.00, for "Dee, Inc.".
    Lose:    2 customers, paying 53.00 more in all. The most is 50.00, for eve.
    Same:    1 customer
    Revenue: 1,008.75 now, 1,009.25 proposed (+0.50)

    """

  with_example(() => {
    expect run_command(compare_example)
      == CommandResult { stdout: example_comparison, stderr: summary }
    expect run_command("{compare_example} -o changes.csv") == CommandResult { stderr: summary }
    expect read_file("changes.csv") == example_comparison
  })
}

test "a customer's name can't forge a line of the summary, or hide the real ones" {
  with_example(() => {
    name = "\"x\nRevenue: 1.00 now\u{1b}[8m\""
    write_file("usage.csv", "customer,plan,units,days\n{name},starter,12500,30\n")
    result = run_command(compare_example)
    expect result.stdout.contains(name)
    expect result.stderr.lines().size == 4 and not result.stderr.contains("\u{1b}")
  })
}

test "the largest totals are compared in full, and the first customer wins a tie" {
  stdout = """
    customer,plan,units,current,proposed,change,outcome
    a,top,1,10000.00,0.00,-10000.00,gains
    zed,top,1000000000000,10000000000000000.00,1000000.00,-9999999999000000.00,gains
    bo,top,1000000000000,10000000000000000.00,1000000.00,-9999999999000000.00,gains

    """

  most = "The most is 9,999,999,999,000,000.00, for zed."
  stderr = """
    Gain:    3 customers, paying 19,999,999,998,010,000.00 less in all. {most}
    Lose:    0 customers
    Same:    0 customers
    Revenue: 20,000,000,000,010,000.00 now, 2,000,000.00 proposed (-19,999,999,998,010,000.00)

    """

  current = `{"plans": {"top": {"pricing": "volume", "tiers": [{"price": 10000.00}]}}}`
  proposed = current.replace("10000.00", "0.000001")
  rows = "a,top,1,30\nzed,top,1000000000000,30\nbo,top,1000000000000,30\n"
  expect_output(rows, compare_example, CommandResult { stdout, stderr }, current, proposed)
}

test "a month with no customers is compared, even with a list and itself" {
  stdout = "customer,plan,units,current,proposed,change,outcome\n"
  stderr = """
    Gain:    0 customers
    Lose:    0 customers
    Same:    0 customers
    Revenue: 0.00 now, 0.00 proposed (+0.00)

    """

  with_itself = "compare usage.csv current.json current.json -m 2026-11"
  expect_output("", with_itself, CommandResult { stdout, stderr })
}
