// Rule 7: usage with a mistake gives no bills.
import io
import sim
import server/scenarios { CommandResult, read_file, run_command, write_file }
import ./commands {
  bill_example, compare_example, example_bills, example_prices, example_proposal, example_usage,
  refusal, with_example,
}

with scenarios

// Each command must refuse the usage with this message, from a file or a device, printed or saved.
pub fn expect_usage_refused(
  contents: Str,
  message: Str,
  commands: [Str] = [bill_example, compare_example],
  current: Str = example_prices,
  proposed: Str = example_proposal,
) {
  with_example(() => {
    write_file("current.json", current)
    write_file("proposed.json", proposed)
    write_file("out.csv", "old")
    for command in commands {
      for file in ["usage.csv", "/dev/usage"] {
        for out in ["", " -o out.csv"] {
          write_file(file, contents)
          expect run_command(command.replace("usage.csv", file) + out)
            == refusal(1, "{file}: {message}")
          expect read_file("out.csv") == "old"
        }
      }
    }
  })
}

test "bad usage gives no bills, and leaves the old ones alone" {
  (row, message) = each(
    ("fay,starter,1,31", "days must be a whole number from 1 to 30"),
    ("fay,starter,lots,1", "units must be a whole number from 0 to 1,000,000,000,000"),
    ("fay,starter,1", "expected four cells: customer,plan,units,days"),
    (",starter,1,1", "the customer is empty"),
    ("bo,bulk,1,1", "this customer is also on line 3, and their rows must be together"),
    ("fay,gold,1,1", `plan "gold" isn't in current.json`),
  )

  with_example(() => {
    write_file("usage.csv", "{example_usage}{row}\n")
    write_file("bills.csv", "old")
    expect run_command(bill_example) == refusal(1, "usage.csv: line 7: {message}")
    expect run_command("{bill_example} -o bills.csv").exit_code == 1
    expect read_file("bills.csv") == "old"
  })
}

test "the file that a refused save would have replaced can still be billed" {
  bills = """
    customer,plan,item,units,unit_price,amount
    bo,starter,allowance,500,0.00,0.00
    bo,starter,tier 1,200,0.01,2.00
    bo,starter,minimum,0,,3.00
    bo,starter,total,700,,5.00

    """

  with_example(() => {
    write_file("usage.csv", "customer,plan,units,days\nada,starter,12500,30\ncy,starter,1,31\n")
    write_file("old.csv", "customer,plan,units,days\nbo,starter,700,15\n")
    expect run_command("{bill_example} --out old.csv")
      == refusal(1, "usage.csv: line 3: days must be a whole number from 1 to 30")
    expect run_command("bill old.csv current.json -m 2026-11") == CommandResult { stdout: bills }
  })
}

test "bad input gives no comparison, and leaves the old one alone" {
  (name, contents) = each(
    ("usage.csv", "{example_usage}bo,bulk,1,1\n"),
    ("usage.csv", "{example_usage}fay,bulk,1,31\n"),
    ("usage.csv", ""),
    ("current.json", example_prices.replace("bulk", "wholesale")),
    ("proposed.json", example_proposal.replace("bulk", "wholesale")),
  )

  with_example(() => {
    write_file(name, contents)
    write_file("changes.csv", "old")
    printed = run_command(compare_example)
    expect (printed.exit_code, printed.stdout) == (1, "")
    expect run_command("{compare_example} -o changes.csv") == printed
    expect read_file("changes.csv") == "old"
  })
}

test "usage that doesn't end with a line break gives no bills" {
  (contents, line) = each(
    ("customer,plan,units,days\nbo,starter,700,15\nada,starter,12500,3", 3),
    ("customer,plan,units,days", 1),
    ("customer,plan,units,days\r\nada,starter,12500,30\r\n\"Dee, Inc.\",bulk,1100,\"30\"", 3),
  )

  expect_usage_refused(
    contents,
    "line {line}: the file may have been cut off, and must end with a line break",
  )
}

test "a name with a space or a tab at either end gives no bills" {
  (rows, line) = each(
    ("ada,starter,10,30\nada ,starter,10,30\n", 3),
    ("\"\tDee, Inc.\",bulk,10,30\nada,starter,10,30\n", 2),
  )

  expect_usage_refused(
    "customer,plan,units,days\n{rows}",
    "line {line}: the customer can't start or end with a space or a tab",
  )
}

test "usage that's damaged by zero bytes gives no bills" {
  (contents, line) = each(
    (example_usage.replace("ada,starter,12500,30\nbo,starter,700,15\n", "\u{0}".repeat(39)), 2),
    (example_usage.replace("Dee,", "Dee,\u{0}"), 5),
    (
      "customer,plan,units,days\nada,starter,1,30\nbo,gone,1,30\n\"cy\nand co\u{0}\",starter,1,30\n",
      4,
    ),
  )

  expect_usage_refused(
    contents,
    "line {line}: the customer has a zero byte, so the file may be damaged",
  )
}

test "a mistake in a customer's parts gives no bills" {
  (rows, message) = each(
    (
      "ada,starter,10,10\nbo,starter,10,30\nada,pro,10,20\n",
      "line 4: this customer is also on line 2, and their rows must be together",
    ),
    (
      "ada,starter,10,10\nada,pro,10,10\nada,starter,10,10\nbo,starter,10,30\n",
      "line 4: this customer has the same plan twice, here and on line 2",
    ),
    (
      "bo,starter,10,30\nada,starter,10,15\nada,pro,10,16\nada,bulk,10,1\n",
      "line 4: this customer's days add up to more than the month's 30",
    ),
    (
      "ada,starter,1000000000000,10\nada,pro,1,20\n",
      "line 3: this customer's units add up to more than 1,000,000,000,000",
    ),
  )

  expect_usage_refused("customer,plan,units,days\n{rows}", message)
}

test "a customer's days must fit the month that's billed" {
  rows = "bo,starter,10,28\nada,starter,10,14\nada,pro,10,15\nada,bulk,10,1\n"
  with_example(() => {
    write_file("usage.csv", "customer,plan,units,days\n{rows}")
    expect run_command("compare usage.csv current.json proposed.json --month 2027-02")
      == refusal(1, "usage.csv: line 4: this customer's days add up to more than the month's 28")
  })
}

test "usage that changes as it's read is refused, and isn't read again" {
  out = each("", " -o bills.csv")
  (kept, added, new_bills) = each(
    (example_usage.size, "fay,bulk,0,1\n", "{example_bills}fay,bulk,total,0,,0.00\n"),
    (example_usage.cut_text("eve").0.size, "", Text(example_bills.cut_text("eve").0)),
  )

  var outcomes = List<Text>()
  for operation in 1..=60 {
    with_example(() => {
      (result, change) = sim.pause_at_file_operation(
        operation,
        1m,
        () => run_command("{bill_example}{out}"),
        _ => change_usage(kept, added),
      )

      if operation == 60 { expect change is none }  // So no operation was left out.
      if result.exit_code != 0 {
        expect result.exit_code == 2 and result.stderr.contains("changed")
      }

      outcomes.push(read_file("bills.csv") else result.stdout)
    })
  }

  // The change came before the file was opened, while it was being read, or afterward.
  outcomes.dedup()
  expect outcomes == [new_bills, "", example_bills]
}

// Edits the file in place, as a program that's still exporting it would.
fn change_usage(kept_bytes: Size, added: Str) {
  scenarios.main_host().run_function(() => {
    {
      file = io.open_to_write("usage.csv")
      file.resize(kept_bytes)
      file.add(added)
    } catch _ {
      panic("it's writable")
    }
  })
}
