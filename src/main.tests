// Lets the tests in end_to_end/ run main.
import io
import sim
import server/scenarios { CommandResult, read_file, run_command, write_file }
import ./end_to_end/commands {
  bill_example, compare_example, example_bills, example_comparison, example_prices,
  example_proposal, example_usage, refusal, with_example,
}

pub fn run_main(files: [(Str, [u8])], scene: fn()) {
  scenarios.run(main, autostart: false, files: files, scene)
}

with scenarios

test "the example's bills are printed or saved" {
  with_example(() => {
    expect run_command(bill_example) == CommandResult { stdout: example_bills }
    expect run_command("{bill_example} -o bills.csv") == CommandResult {}
    expect read_file("bills.csv") == example_bills
  })
}

test "the month's length decides a partial month's allowance" {
  with_example(() => {
    write_file("usage.csv", "customer,plan,units,days\nada,starter,5000,28\n")
    for (month, free) in [("2027-02", 1000), ("2028-02", 965), ("2027-04", 933), ("2027-01", 903)] {
      bills = run_command("bill usage.csv current.json -m {month}").stdout
      expect bills.lines()[1] == "ada,starter,allowance,{free},0.00,0.00"
    }
  })
}

test "bad usage gives no bills, and leaves the old ones alone" {
  (row, message) = each(
    ("fay,starter,1,31", "days must be a whole number from 1 to 30"),
    ("fay,starter,lots,1", "units must be a whole number from 0 to 1,000,000,000,000"),
    ("fay,starter,1", "expected four cells: customer,plan,units,days"),
    (",starter,1,1", "the customer is empty"),
    ("bo,bulk,1,1", "this customer is also on line 3, and their rows must be together"),
    ("fay,gold,1,1", `plan "gold" isn't in current.json`),
  )

  with_example(() => {
    write_file("usage.csv", "{example_usage}{row}\n")
    write_file("bills.csv", "old")
    expect run_command(bill_example) == refusal(1, "usage.csv: line 7: {message}")
    expect run_command("{bill_example} -o bills.csv").exit_code == 1
    expect read_file("bills.csv") == "old"
  })
}

// Both commands must refuse it, whether they print or save.
fn expect_usage_refused(contents: Str, message: Str) {
  with_example(() => {
    write_file("usage.csv", contents)
    write_file("out.csv", "old")
    for command in [bill_example, compare_example] {
      for out in ["", " -o out.csv"] {
        expect run_command("{command}{out}") == refusal(1, "usage.csv: {message}")
        expect read_file("out.csv") == "old"
      }
    }
  })
}

test "usage that doesn't end with a line break gives no bills" {
  (contents, line) = each(
    ("customer,plan,units,days\nbo,starter,700,15\nada,starter,12500,3", 3),
    ("customer,plan,units,days", 1),
    ("customer,plan,units,days\r\nada,starter,12500,30\r\n\"Dee, Inc.\",bulk,1100,\"30\"", 3),
  )

  expect_usage_refused(
    contents,
    "line {line}: the file may have been cut off, and must end with a line break",
  )
}

test "a name with a space or a tab at either end gives no bills" {
  (rows, line) = each(
    ("ada,starter,10,30\nada ,starter,10,30\n", 3),
    ("\"\tDee, Inc.\",bulk,10,30\nada,starter,10,30\n", 2),
  )

  expect_usage_refused(
    "customer,plan,units,days\n{rows}",
    "line {line}: the customer can't start or end with a space or a tab",
  )
}

test "usage that's damaged by zero bytes gives no bills" {
  (contents, line) = each(
    (example_usage.replace("ada,starter,12500,30\nbo,starter,700,15\n", "\u{0}".repeat(39)), 2),
    (example_usage.replace("Dee,", "Dee,\u{0}"), 5),
    (
      "customer,plan,units,days\nada,starter,1,30\nbo,gone,1,30\n\"cy\nand co\u{0}\",starter,1,30\n",
      4,
    ),
  )

  expect_usage_refused(
    contents,
    "line {line}: the customer has a zero byte, so the file may be damaged",
  )
}

test "a name may have other control characters" {
  bills = """
    customer,plan,item,units,unit_price,amount
    a\u{1}b,starter,allowance,1000,0.00,0.00
    a\u{1}b,starter,tier 1,10000,0.01,100.00
    a\u{1}b,starter,tier 2,1500,0.0025,3.75
    a\u{1}b,starter,total,12500,,103.75
    c\td\u{7f},bulk,tier 1,1000,0.004,4.00
    c\td\u{7f},bulk,total,1000,,4.00

    """

  rows = "a\u{1}b,starter,12500,30\nc\td\u{7f},bulk,1000,30\n"
  expect_output(rows, bill_example, CommandResult { stdout: bills })
}

test "any other name is billed as it's written" {
  rows = [
    "customer,plan,units,days",
    "ada,starter,12500,30",
    "Ada,starter,700,15",
    `"Dee, Inc.",bulk,1100,30`,
    "a\tb c,bulk,1101,30",
    "=1+1,bulk,4,1",
    "+4477009,starter,0,1",
  ]

  bills = """
    customer,plan,item,units,unit_price,amount
    ada,starter,allowance,1000,0.00,0.00
    ada,starter,tier 1,10000,0.01,100.00
    ada,starter,tier 2,1500,0.0025,3.75
    ada,starter,total,12500,,103.75
    Ada,starter,allowance,500,0.00,0.00
    Ada,starter,tier 1,200,0.01,2.00
    Ada,starter,minimum,0,,3.00
    Ada,starter,total,700,,5.00
    "Dee, Inc.",bulk,allowance,100,0.00,0.00
    "Dee, Inc.",bulk,tier 1,1000,0.004,4.00
    "Dee, Inc.",bulk,total,1100,,4.00
    a\tb c,bulk,allowance,100,0.00,0.00
    a\tb c,bulk,tier 2,1001,0.003,3.00
    a\tb c,bulk,total,1101,,3.00
    =1+1,bulk,allowance,3,0.00,0.00
    =1+1,bulk,tier 1,1,0.004,0.00
    =1+1,bulk,total,4,,0.00
    +4477009,starter,minimum,0,,5.00
    +4477009,starter,total,0,,5.00

    """

  with_example(() => {
    write_file("usage.csv", rows.join("\r\n") + "\r\n")
    write_file(
      "current.json",
      example_prices.replace("100000", "1000").replace(`"volume",`, `"volume", "allowance": 100,`),
    )
    expect run_command(bill_example) == CommandResult { stdout: bills }
  })
}

test "a bad price list is refused, with the place" {
  with_example(() => {
    write_file("current.json", example_prices.replace("200.00", "4.00"))
    expect run_command(bill_example)
      == refusal(1, `current.json: plan "starter": its cap is below its minimum`)
    write_file("current.json", example_prices.replace("0.004", "-1"))
    expect run_command(bill_example) == refusal(
      1,
      `current.json: plan "bulk": "plans.*.tiers[0].price, line 12": must be 0 to 10000`,
    )
  })
}

test "a mistake in a price list that's all on one line names its plan" {
  (fields, message) = each(
    (
      `"tiers":[{"price":0.0000001}]`,
      `"plans.*.tiers[0].price": must have at most 6 digits after the point`,
    ),
    (
      `"capp":100,"tiers":[{"price":1}]`,
      `"plans.*": line 1: capp isn't allowed here. Did you mean cap?`,
    ),
  )

  list = `{"plans":{"starter":{"pricing":"volume","tiers":[{"price":1}]},`
    + `"enterprise":{"pricing":"volume",`
    + fields
    + "}}}\n"

  (command, file) = each((bill_example, "current.json"), (compare_example, "proposed.json"))
  with_example(() => {
    write_file(file, list)
    expect run_command(command) == refusal(1, "{file}: plan \"enterprise\": {message}")
  })
}

test "a command that can't run exits with 2, and one that can't write with 3" {
  with_example(() => {
    expect run_command("bill x current.json -m 2026-11")
      == refusal(2, `"x": no such file or folder`)
    expect run_command("bill usage.csv current.json").exit_code == 2
    expect run_command("bill usage.csv current.json -m 2026-13").exit_code == 2
    expect run_command("{bill_example} -o usage.csv") == refusal(2, "--out is one of the inputs")
    expect read_file("usage.csv") == example_usage
    expect run_command("{bill_example} -o nowhere/bills.csv").exit_code == 3
  })
}

test "the example's comparison says who gains and who loses" {
  summary = """
    Gain:    2 customers, paying 52.50 less in all. The most is 50.00, for "Dee, Inc.".
    Lose:    2 customers, paying 53.00 more in all. The most is 50.00, for eve.
    Same:    1 customer
    Revenue: 1,008.75 now, 1,009.25 proposed (+0.50)

    """

  with_example(() => {
    expect run_command(compare_example)
      == CommandResult { stdout: example_comparison, stderr: summary }
    expect run_command("{compare_example} -o changes.csv") == CommandResult { stderr: summary }
    expect read_file("changes.csv") == example_comparison
  })
}

test "a proposal must have every plan that's in use, and can't be overwritten" {
  with_example(() => {
    expect run_command("{compare_example} -o proposed.json")
      == refusal(2, "--out is one of the inputs")
    write_file("proposed.json", example_proposal.replace("bulk", "wholesale"))
    expect run_command(compare_example)
      == refusal(1, `usage.csv: line 5: plan "bulk" isn't in proposed.json`)
  })
}

test "bad input gives no comparison, and leaves the old one alone" {
  (name, contents) = each(
    ("usage.csv", "{example_usage}bo,bulk,1,1\n"),
    ("usage.csv", "{example_usage}fay,bulk,1,31\n"),
    ("usage.csv", ""),
    ("current.json", example_prices.replace("bulk", "wholesale")),
    ("proposed.json", example_proposal.replace("bulk", "wholesale")),
  )

  with_example(() => {
    write_file(name, contents)
    write_file("changes.csv", "old")
    printed = run_command(compare_example)
    expect (printed.exit_code, printed.stdout) == (1, "")
    expect run_command("{compare_example} -o changes.csv") == printed
    expect read_file("changes.csv") == "old"
  })
}

test "usage that changes as it's read is refused, and isn't read again" {
  out = each("", " -o bills.csv")
  (kept, added, new_bills) = each(
    (example_usage.size, "fay,bulk,0,1\n", "{example_bills}fay,bulk,total,0,,0.00\n"),
    (example_usage.cut_text("eve").0.size, "", Text(example_bills.cut_text("eve").0)),
  )

  var outcomes = List<Text>()
  for operation in 1..=60 {
    with_example(() => {
      (result, change) = sim.pause_at_file_operation(
        operation,
        1m,
        () => run_command("{bill_example}{out}"),
        _ => change_usage(kept, added),
      )

      if operation == 60 { expect change is none }  // So no operation was left out.
      if result.exit_code != 0 {
        expect result.exit_code == 2 and result.stderr.contains("changed")
      }

      outcomes.push(read_file("bills.csv") else result.stdout)
    })
  }

  // The change came before the file was opened, while it was being read, or afterward.
  outcomes.dedup()
  expect outcomes == [new_bills, "", example_bills]
}

// Edits the file in place, as a program that's still exporting it would.
fn change_usage(kept_bytes: Size, added: Str) {
  scenarios.main_host().run_function(() => {
    {
      file = io.open_to_write("usage.csv")
      file.resize(kept_bytes)
      file.add(added)
    } catch _ {
      panic("it's writable")
    }
  })
}

test "a customer's name can't forge a line of the summary, or hide the real ones" {
  with_example(() => {
    name = "\"x\nRevenue: 1.00 now\u{1b}[8m\""
    write_file("usage.csv", "customer,plan,units,days\n{name},starter,12500,30\n")
    result = run_command(compare_example)
    expect result.stdout.contains(name)
    expect result.stderr.lines().size == 4 and not result.stderr.contains("\u{1b}")
  })
}

const four_plans = """
  \{"plans": \{
    "starter": \{"allowance": 1000, "minimum": 5.00, "cap": 200.00, "pricing": "graduated",
      "tiers": [\{"up_to": 10000, "price": 0.01}, \{"price": 0.0025}]},
    "pro": \{"allowance": 6000, "minimum": 50.00, "pricing": "graduated",
      "tiers": [\{"up_to": 30000, "price": 0.004}, \{"price": 0.002}]},
    "bulk": \{"pricing": "volume", "tiers": [\{"up_to": 100000, "price": 0.004}, \{"price": 0.003}]},
    "seats": \{"pricing": "graduated", "tiers": [\{"up_to": 2, "price": 9.00},
      \{"up_to": 30, "price": 5.00}, \{"up_to": 35, "price": 4.00}, \{"price": 1.00}]}
  }}
  """

const four_proposed =
  four_plans.replace(`"minimum": 5.00`, `"minimum": 8.00`).replace("6000", "9000")

// The command must give this result when it prints, and save the same.
fn expect_output(
  rows: Str,
  command: Str,
  result: CommandResult,
  current: Str = four_plans,
  proposed: Str = four_proposed,
) {
  with_example(() => {
    write_file("usage.csv", "customer,plan,units,days\n{rows}")
    write_file("current.json", current)
    write_file("proposed.json", proposed)
    expect run_command(command) == result
    expect run_command("{command} -o out.csv") == CommandResult { ..result, stdout: "" }
    expect read_file("out.csv") == result.stdout
  })
}

test "a customer who changes plans gets one bill, with each part on its own plan" {
  rows = """
    ada,starter,5000,10
    ada,pro,30000,20
    bo,starter,700,15
    cy,starter,90000,5
    cy,pro,0,10

    """

  bills = """
    customer,plan,item,units,unit_price,amount
    ada,starter,10 of 30 days,0,,0.00
    ada,starter,allowance,333,0.00,0.00
    ada,starter,tier 1,3333,0.01,33.33
    ada,starter,tier 2,1334,0.0025,3.34
    ada,pro,20 of 30 days,0,,0.00
    ada,pro,allowance,4000,0.00,0.00
    ada,pro,tier 1,20000,0.004,80.00
    ada,pro,tier 2,6000,0.002,12.00
    ada,pro,total,35000,,128.67
    bo,starter,allowance,500,0.00,0.00
    bo,starter,tier 1,200,0.01,2.00
    bo,starter,minimum,0,,3.00
    bo,starter,total,700,,5.00
    cy,starter,5 of 15 days,0,,0.00
    cy,starter,allowance,166,0.00,0.00
    cy,starter,tier 1,3333,0.01,33.33
    cy,starter,tier 2,86501,0.0025,216.25
    cy,starter,cap,0,,-182.92
    cy,pro,10 of 15 days,0,,0.00
    cy,pro,minimum,0,,33.33
    cy,pro,total,90000,,99.99

    """

  expect_output(rows, bill_example, CommandResult { stdout: bills })
}

test "a part's volume tiers shrink, and a name is the same with or without quotes" {
  rows = """
    "Dee, Inc.",bulk,50000,15
    "Dee, Inc.",starter,100,15
    eve,starter,0,15
    "eve",bulk,50001,15

    """

  bills = """
    customer,plan,item,units,unit_price,amount
    "Dee, Inc.",bulk,15 of 30 days,0,,0.00
    "Dee, Inc.",bulk,tier 1,50000,0.004,200.00
    "Dee, Inc.",starter,15 of 30 days,0,,0.00
    "Dee, Inc.",starter,allowance,100,0.00,0.00
    "Dee, Inc.",starter,minimum,0,,2.50
    "Dee, Inc.",starter,total,50100,,202.50
    eve,starter,15 of 30 days,0,,0.00
    eve,starter,minimum,0,,2.50
    eve,bulk,15 of 30 days,0,,0.00
    eve,bulk,tier 2,50001,0.003,150.00
    eve,bulk,total,50001,,152.50

    """

  expect_output(rows, bill_example, CommandResult { stdout: bills })
}

test "a part with no lines still has its days, and a tier may shrink to nothing" {
  rows = "fay,seats,5,3\r\nfay,bulk,0,7\r\nfay,pro,4100,21\r\n"

  bills = """
    customer,plan,item,units,unit_price,amount
    fay,seats,3 of 31 days,0,,0.00
    fay,seats,tier 2,2,5.00,10.00
    fay,seats,tier 3,1,4.00,4.00
    fay,seats,tier 4,2,1.00,2.00
    fay,bulk,7 of 31 days,0,,0.00
    fay,pro,21 of 31 days,0,,0.00
    fay,pro,allowance,4064,0.00,0.00
    fay,pro,tier 1,36,0.004,0.14
    fay,pro,minimum,0,,33.73
    fay,pro,total,4105,,49.87

    """

  expect_output(rows, "bill usage.csv current.json -m 2027-01", CommandResult { stdout: bills })
}

test "a short part's cap shrinks by its days, however much was used" {
  bills = """
    customer,plan,item,units,unit_price,amount
    b,starter,1 of 30 days,0,,0.00
    b,starter,allowance,33,0.00,0.00
    b,starter,tier 1,333,0.01,3.33
    b,starter,tier 2,89634,0.0025,224.09
    b,starter,cap,0,,-220.76
    b,bulk,29 of 30 days,0,,0.00
    b,bulk,total,90000,,6.66

    """

  expect_waived_bills("b,starter,90000,1\nb,bulk,0,29\n", bills)
}

test "a comparison has one row for a customer who changes plans, and counts them once" {
  rows = """
    ada,starter,0,10
    ada,pro,30000,20
    bo,starter,700,15
    gus,pro,0,15
    gus,bulk,1000,15

    """

  comparison = """
    customer,plan,units,current,proposed,change,outcome
    ada,pro,30000,93.66,90.66,-3.00,gains
    bo,starter,700,5.00,8.00,3.00,loses
    gus,bulk,1000,29.00,29.00,0.00,same

    """

  summary = """
    Gain:    1 customer, paying 3.00 less in all. The most is 3.00, for ada.
    Lose:    1 customer, paying 3.00 more in all. The most is 3.00, for bo.
    Same:    1 customer
    Revenue: 127.66 now, 127.66 proposed (+0.00)

    """

  expect_output(rows, compare_example, CommandResult { stdout: comparison, stderr: summary })
}

test "a mistake in a customer's parts gives no bills" {
  (rows, message) = each(
    (
      "ada,starter,10,10\nbo,starter,10,30\nada,pro,10,20\n",
      "line 4: this customer is also on line 2, and their rows must be together",
    ),
    (
      "ada,starter,10,10\nada,pro,10,10\nada,starter,10,10\nbo,starter,10,30\n",
      "line 4: this customer has the same plan twice, here and on line 2",
    ),
    (
      "bo,starter,10,30\nada,starter,10,15\nada,pro,10,16\nada,bulk,10,1\n",
      "line 4: this customer's days add up to more than the month's 30",
    ),
    (
      "ada,starter,1000000000000,10\nada,pro,1,20\n",
      "line 3: this customer's units add up to more than 1,000,000,000,000",
    ),
  )

  expect_usage_refused("customer,plan,units,days\n{rows}", message)
}

test "a customer's days must fit the month that's billed" {
  rows = "bo,starter,10,28\nada,starter,10,14\nada,pro,10,15\nada,bulk,10,1\n"
  with_example(() => {
    write_file("usage.csv", "customer,plan,units,days\n{rows}")
    expect run_command("compare usage.csv current.json proposed.json --month 2027-02")
      == refusal(1, "usage.csv: line 4: this customer's days add up to more than the month's 28")
  })
}

test "both lists must have a plan that a customer has left" {
  (list, out) = (each("current.json", "proposed.json"), each("", " -o out.csv"))
  with_example(() => {
    write_file("usage.csv", "customer,plan,units,days\nada,bulk,1,1\nada,starter,1,1\n")
    write_file(list, example_prices.replace("bulk", "wholesale"))
    expect run_command("{compare_example}{out}")
      == refusal(1, "usage.csv: line 2: plan \"bulk\" isn't in {list}")

    expect read_file("out.csv") is none
  })
}

fn free_plans(names: [Text]) -> Text {
  plans = names.map(name => "\"{name}\": " + `{"pricing": "volume", "tiers": [{"price": 0}]}`)
  "\{\"plans\": \{{plans.join(", ")}}}"
}

// The comparison must be refused with this message, from a file or a device, printed or saved.
fn expect_missing_plan(rows: Str, current: [Text], proposed: [Text], message: Str) {
  with_example(() => {
    write_file("current.json", free_plans(current))
    write_file("proposed.json", free_plans(proposed))
    for file in ["usage.csv", "/dev/usage"] {
      for out in ["", " -o out.csv"] {
        write_file(file, "customer,plan,units,days\n{rows}")
        expect run_command("compare {file} current.json proposed.json -m 2026-11{out}")
          == refusal(1, "{file}: {message}")
      }
    }
  })
}

test "a comparison reports the first plan that's missing from either list" {
  expect_missing_plan(
    "ada,starter,1,30\nhal,payg,1,30\n",
    ["starter"],
    ["payg"],
    `line 2: plan "starter" isn't in proposed.json`,
  )

  expect_missing_plan(
    "ada,bulk,1,10\nada,starter,1,10\nada,payg,1,10\n",
    ["starter", "bulk"],
    ["bulk", "payg"],
    `line 3: plan "starter" isn't in proposed.json`,
  )

  expect_missing_plan(
    "ada,bulk,1,30\nbo,gone,1,30\ncy,starter,1,30\n",
    ["starter", "bulk"],
    ["bulk"],
    `line 3: plan "gone" isn't in current.json`,
  )
}

test "whichever plans each list lacks, the first part that's on one is reported" (_seed: u8) {
  set_time_limit(120s)
  names: List<Text> = ["a", "b", "c", "d"]
  (current, proposed) = (names.filter(_ => Sim.below(4) > 0), names.filter(_ => Sim.below(4) > 0))
  var parts = List<(Int, Text)>()
  for customer in 0..Sim.below(4) {
    var unused = copy names
    for _ in 0..=Sim.below(3) {
      parts.push((customer, unused.remove(Sim.below(unused.size))))
    }
  }

  parts.push((4, "unlisted"))
  rows = parts.map(((customer, plan)) => "{customer},{plan},1,1\n").join("")
  trace((rows, current, proposed))
  for index, (_, plan) in parts {
    if current.has(plan) and proposed.has(plan) { continue }
    list = if current.has(plan) { "proposed.json" } else { "current.json" }
    message = "line {index + 2}: plan \"{plan}\" isn't in {list}"
    return expect_missing_plan(rows, current + ["unused"], proposed + ["unused"], message)
  }
}

const small_plans = """
  "plans": \{
    "payg": \{"allowance": 100, "pricing": "graduated",
      "tiers": [\{"up_to": 1000, "price": 0.01}, \{"price": 0.005}]},
    "bulk": \{"pricing": "volume", "tiers": [\{"up_to": 100000, "price": 0.004}, \{"price": 0.003}]},
    "trial": \{"cap": 0.40, "pricing": "graduated", "tiers": [\{"price": 0.01}]},
    "tiny": \{"minimum": 0.20, "pricing": "graduated", "tiers": [\{"price": 0.01}]},
    "starter": \{"allowance": 1000, "minimum": 5.00, "cap": 200.00, "pricing": "graduated",
      "tiers": [\{"up_to": 10000, "price": 0.01}, \{"price": 0.0025}]}
  }
  """

fn waiving(amount: Str) -> Text { "\{\"waive_under\": {amount}, {small_plans}}" }

fn expect_waived_bills(rows: Str, bills: Str) {
  expect_output(rows, bill_example, CommandResult { stdout: bills }, current: waiving("0.50"))
}

test "a bill of more than nothing and less than waive_under is written off" {
  rows = """
    hal,payg,130,30
    ivy,payg,150,30
    jo,payg,99,15
    kit,payg,100,30
    ada,starter,12500,30

    """

  bills = """
    customer,plan,item,units,unit_price,amount
    hal,payg,allowance,100,0.00,0.00
    hal,payg,tier 1,30,0.01,0.30
    hal,payg,waived,0,,-0.30
    hal,payg,total,130,,0.00
    ivy,payg,allowance,100,0.00,0.00
    ivy,payg,tier 1,50,0.01,0.50
    ivy,payg,total,150,,0.50
    jo,payg,allowance,50,0.00,0.00
    jo,payg,tier 1,49,0.01,0.49
    jo,payg,waived,0,,-0.49
    jo,payg,total,99,,0.00
    kit,payg,allowance,100,0.00,0.00
    kit,payg,total,100,,0.00
    ada,starter,allowance,1000,0.00,0.00
    ada,starter,tier 1,10000,0.01,100.00
    ada,starter,tier 2,1500,0.0025,3.75
    ada,starter,total,12500,,103.75

    """

  expect_waived_bills(rows, bills)
}

test "it's the total after rounding and the cap that's waived" {
  bills = """
    customer,plan,item,units,unit_price,amount
    lou,bulk,tier 1,123,0.004,0.49
    lou,bulk,waived,0,,-0.49
    lou,bulk,total,123,,0.00
    max,bulk,tier 1,124,0.004,0.50
    max,bulk,total,124,,0.50
    ned,bulk,tier 1,1,0.004,0.00
    ned,bulk,total,1,,0.00
    oz,trial,tier 1,500,0.01,5.00
    oz,trial,cap,0,,-4.60
    oz,trial,waived,0,,-0.40
    oz,trial,total,500,,0.00

    """

  expect_waived_bills("lou,bulk,123,30\nmax,bulk,124,30\nned,bulk,1,30\noz,trial,500,30\n", bills)
}

test "it's the whole bill that's waived, and never one part" {
  rows = """
    "Dee, Inc.",payg,70,15
    "Dee, Inc.",bulk,50,15
    eve,bulk,75,15
    eve,payg,80,15

    """

  bills = """
    customer,plan,item,units,unit_price,amount
    "Dee, Inc.",payg,15 of 30 days,0,,0.00
    "Dee, Inc.",payg,allowance,50,0.00,0.00
    "Dee, Inc.",payg,tier 1,20,0.01,0.20
    "Dee, Inc.",bulk,15 of 30 days,0,,0.00
    "Dee, Inc.",bulk,tier 1,50,0.004,0.20
    "Dee, Inc.",bulk,waived,0,,-0.40
    "Dee, Inc.",bulk,total,120,,0.00
    eve,bulk,15 of 30 days,0,,0.00
    eve,bulk,tier 1,75,0.004,0.30
    eve,payg,15 of 30 days,0,,0.00
    eve,payg,allowance,50,0.00,0.00
    eve,payg,tier 1,30,0.01,0.30
    eve,payg,total,155,,0.60

    """

  expect_waived_bills(rows, bills)
}

// Each is charged less than 0.50. Only sy has no minimum, since it shrinks to nothing.
const rows_with_minimums = """
  pam,tiny,5,30
  quin,tiny,45,30
  ro,starter,0,1
  ro,payg,0,29
  sy,tiny,3,1
  sy,payg,0,29

  """

test "waiving leaves nobody paying less than their minimum" {
  bills = """
    customer,plan,item,units,unit_price,amount
    pam,tiny,tier 1,5,0.01,0.05
    pam,tiny,minimum,0,,0.15
    pam,tiny,total,5,,0.20
    quin,tiny,tier 1,45,0.01,0.45
    quin,tiny,total,45,,0.45
    ro,starter,1 of 30 days,0,,0.00
    ro,starter,minimum,0,,0.16
    ro,payg,29 of 30 days,0,,0.00
    ro,payg,total,0,,0.16
    sy,tiny,1 of 30 days,0,,0.00
    sy,tiny,tier 1,3,0.01,0.03
    sy,payg,29 of 30 days,0,,0.00
    sy,payg,waived,0,,-0.03
    sy,payg,total,3,,0.00

    """

  expect_waived_bills(rows_with_minimums, bills)
}

test "a comparison shows what waiving would cost" {
  rows = """
    hal,payg,130,30
    ivy,payg,150,30
    jo,payg,99,15
    kit,payg,100,30
    ada,starter,12500,30
    "Dee, Inc.",payg,70,15
    "Dee, Inc.",bulk,50,15
    eve,bulk,75,15
    eve,payg,80,15

    """

  stdout = """
    customer,plan,units,current,proposed,change,outcome
    hal,payg,130,0.30,0.00,-0.30,gains
    ivy,payg,150,0.50,0.50,0.00,same
    jo,payg,99,0.49,0.00,-0.49,gains
    kit,payg,100,0.00,0.00,0.00,same
    ada,starter,12500,103.75,103.75,0.00,same
    "Dee, Inc.",bulk,120,0.40,0.00,-0.40,gains
    eve,payg,155,0.60,0.60,0.00,same

    """

  stderr = """
    Gain:    3 customers, paying 1.19 less in all. The most is 0.49, for jo.
    Lose:    0 customers
    Same:    4 customers
    Revenue: 106.04 now, 104.85 proposed (-1.19)

    """

  result = CommandResult { stdout, stderr }
  expect_output(rows, compare_example, result, waiving("0.00"), waiving("0.50"))
}

test "each list in a comparison has its own waive_under" {
  rows = "hal,payg,110,30\nivy,payg,149,30\njo,payg,150,30\nkit,payg,120,30\nlou,bulk,200,30\n"
  stdout = """
    customer,plan,units,current,proposed,change,outcome
    hal,payg,110,0.00,0.00,0.00,same
    ivy,payg,149,0.49,0.00,-0.49,gains
    jo,payg,150,0.50,1.00,0.50,loses
    kit,payg,120,0.00,0.00,0.00,same
    lou,bulk,200,0.80,0.00,-0.80,gains

    """

  stderr = """
    Gain:    2 customers, paying 1.29 less in all. The most is 0.80, for lou.
    Lose:    1 customer, paying 0.50 more in all. The most is 0.50, for jo.
    Same:    2 customers
    Revenue: 1.79 now, 1.00 proposed (-0.79)

    """

  proposed = waiving("1.00").replace(`1000, "price": 0.01`, `1000, "price": 0.02`)
  expect_output(rows, compare_example, CommandResult { stdout, stderr }, waiving("0.25"), proposed)
}

test "a comparison doesn't waive a bill that has a minimum either" {
  stdout = """
    customer,plan,units,current,proposed,change,outcome
    pam,tiny,5,0.20,0.20,0.00,same
    quin,tiny,45,0.45,0.45,0.00,same
    ro,payg,0,0.16,0.16,0.00,same
    sy,payg,3,0.03,0.00,-0.03,gains

    """

  stderr = """
    Gain:    1 customer, paying 0.03 less in all. The most is 0.03, for sy.
    Lose:    0 customers
    Same:    3 customers
    Revenue: 0.84 now, 0.81 proposed (-0.03)

    """

  result = CommandResult { stdout, stderr }
  expect_output(rows_with_minimums, compare_example, result, waiving("0"), waiving("0.50"))
}

test "a bad waive_under gives no rows" {
  (command, file) = each((bill_example, "current.json"), (compare_example, "proposed.json"))
  (amount, reason) = each(
    ("0.505", "must have at most 2 digits after the point"),
    ("-0.50", "must be 0 to 10000000000000000"),
  )

  with_example(() => {
    write_file(file, example_prices.replace(`"plans"`, "\"waive_under\": {amount}, \"plans\""))
    expect run_command("{command}{each("", " -o out.csv")}")
      == refusal(1, "{file}: \"waive_under\": {reason}")

    expect read_file("out.csv") is none
  })
}
