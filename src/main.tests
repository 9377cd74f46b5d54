// Lets the tests in end_to_end/ run main.
import sim
import server/scenarios { CommandResult, read_file, run_command, write_file }
import ./end_to_end/commands {
  bill_example, compare_example, example_bills, example_comparison, example_prices,
  example_proposal, example_usage, refusal, with_example,
}

pub fn run_main(files: [(Str, [u8])], scene: fn()) {
  scenarios.run(main, autostart: false, files: files, scene)
}

with scenarios

test "the example's bills are printed or saved" {
  with_example(() => {
    expect run_command(bill_example) == CommandResult { stdout: example_bills }
    expect run_command("{bill_example} -o bills.csv") == CommandResult {}
    expect read_file("bills.csv") == example_bills
  })
}

test "the month's length decides a partial month's allowance" {
  with_example(() => {
    write_file("usage.csv", "customer,plan,units,days\nada,starter,5000,28\n")
    for (month, free) in [("2027-02", 1000), ("2028-02", 965), ("2027-04", 933), ("2027-01", 903)] {
      bills = run_command("bill usage.csv current.json -m {month}").stdout
      expect bills.lines()[1] == "ada,starter,allowance,{free},0.00,0.00"
    }
  })
}

test "a name may have other control characters" {
  bills = """
    customer,plan,item,units,unit_price,amount
    a\u{1}b,starter,allowance,1000,0.00,0.00
    a\u{1}b,starter,tier 1,10000,0.01,100.00
    a\u{1}b,starter,tier 2,1500,0.0025,3.75
    a\u{1}b,starter,total,12500,,103.75
    c\td\u{7f},bulk,tier 1,1000,0.004,4.00
    c\td\u{7f},bulk,total,1000,,4.00

    """

  rows = "a\u{1}b,starter,12500,30\nc\td\u{7f},bulk,1000,30\n"
  expect_output(rows, bill_example, CommandResult { stdout: bills })
}

test "any other name is billed as it's written" {
  rows = [
    "customer,plan,units,days",
    "ada,starter,12500,30",
    "Ada,starter,700,15",
    `"Dee, Inc.",bulk,1100,30`,
    "a\tb c,bulk,1101,30",
    "=1+1,bulk,4,1",
    "+4477009,starter,0,1",
  ]

  bills = """
    customer,plan,item,units,unit_price,amount
    ada,starter,allowance,1000,0.00,0.00
    ada,starter,tier 1,10000,0.01,100.00
    ada,starter,tier 2,1500,0.0025,3.75
    ada,starter,total,12500,,103.75
    Ada,starter,allowance,500,0.00,0.00
    Ada,starter,tier 1,200,0.01,2.00
    Ada,starter,minimum,0,,3.00
    Ada,starter,total,700,,5.00
    "Dee, Inc.",bulk,allowance,100,0.00,0.00
    "Dee, Inc.",bulk,tier 1,1000,0.004,4.00
    "Dee, Inc.",bulk,total,1100,,4.00
    a\tb c,bulk,allowance,100,0.00,0.00
    a\tb c,bulk,tier 2,1001,0.003,3.00
    a\tb c,bulk,total,1101,,3.00
    =1+1,bulk,allowance,3,0.00,0.00
    =1+1,bulk,tier 1,1,0.004,0.00
    =1+1,bulk,total,4,,0.00
    +4477009,starter,minimum,0,,5.00
    +4477009,starter,total,0,,5.00

    """

  with_example(() => {
    write_file("usage.csv", rows.join("\r\n") + "\r\n")
    write_file(
      "current.json",
      example_prices.replace("100000", "1000").replace(`"volume",`, `"volume", "allowance": 100,`),
    )
    expect run_command(bill_example) == CommandResult { stdout: bills }
  })
}

test "a command that can't run exits with 2, and one that can't write with 3" {
  with_example(() => {
    expect run_command("bill x current.json -m 2026-11")
      == refusal(2, `"x": no such file or folder`)
    expect run_command("bill usage.csv current.json").exit_code == 2
    expect run_command("bill usage.csv current.json -m 2026-13").exit_code == 2
    expect run_command("{bill_example} -o usage.csv") == refusal(2, "--out is one of the inputs")
    expect read_file("usage.csv") == example_usage
    expect run_command("{bill_example} -o nowhere/bills.csv").exit_code == 3
  })
}

test "the example's comparison says who gains and who loses" {
  summary = """
    Gain:    2 customers, paying 52.50 less in all. The most is 50.00, for "Dee, Inc.".
    Lose:    2 customers, paying 53.00 more in all. The most is 50.00, for eve.
    Same:    1 customer
    Revenue: 1,008.75 now, 1,009.25 proposed (+0.50)

    """

  with_example(() => {
    expect run_command(compare_example)
      == CommandResult { stdout: example_comparison, stderr: summary }
    expect run_command("{compare_example} -o changes.csv") == CommandResult { stderr: summary }
    expect read_file("changes.csv") == example_comparison
  })
}

test "a customer's name can't forge a line of the summary, or hide the real ones" {
  with_example(() => {
    name = "\"x\nRevenue: 1.00 now\u{1b}[8m\""
    write_file("usage.csv", "customer,plan,units,days\n{name},starter,12500,30\n")
    result = run_command(compare_example)
    expect result.stdout.contains(name)
    expect result.stderr.lines().size == 4 and not result.stderr.contains("\u{1b}")
  })
}

const four_plans = """
  \{"plans": \{
    "starter": \{"allowance": 1000, "minimum": 5.00, "cap": 200.00, "pricing": "graduated",
      "tiers": [\{"up_to": 10000, "price": 0.01}, \{"price": 0.0025}]},
    "pro": \{"allowance": 6000, "minimum": 50.00, "pricing": "graduated",
      "tiers": [\{"up_to": 30000, "price": 0.004}, \{"price": 0.002}]},
    "bulk": \{"pricing": "volume", "tiers": [\{"up_to": 100000, "price": 0.004}, \{"price": 0.003}]},
    "seats": \{"pricing": "graduated", "tiers": [\{"up_to": 2, "price": 9.00},
      \{"up_to": 30, "price": 5.00}, \{"up_to": 35, "price": 4.00}, \{"price": 1.00}]}
  }}
  """

const four_proposed =
  four_plans.replace(`"minimum": 5.00`, `"minimum": 8.00`).replace("6000", "9000")

// The command must give this result when it prints, and save the same.
fn expect_output(
  rows: Str,
  command: Str,
  result: CommandResult,
  current: Str = four_plans,
  proposed: Str = four_proposed,
) {
  with_example(() => {
    write_file("usage.csv", "customer,plan,units,days\n{rows}")
    write_file("current.json", current)
    write_file("proposed.json", proposed)
    expect run_command(command) == result
    expect run_command("{command} -o out.csv") == CommandResult { ..result, stdout: "" }
    expect read_file("out.csv") == result.stdout
  })
}

test "a customer who changes plans gets one bill, with each part on its own plan" {
  rows = """
    ada,starter,5000,10
    ada,pro,30000,20
    bo,starter,700,15
    cy,starter,90000,5
    cy,pro,0,10

    """

  bills = """
    customer,plan,item,units,unit_price,amount
    ada,starter,10 of 30 days,0,,0.00
    ada,starter,allowance,333,0.00,0.00
    ada,starter,tier 1,3333,0.01,33.33
    ada,starter,tier 2,1334,0.0025,3.34
    ada,pro,20 of 30 days,0,,0.00
    ada,pro,allowance,4000,0.00,0.00
    ada,pro,tier 1,20000,0.004,80.00
    ada,pro,tier 2,6000,0.002,12.00
    ada,pro,total,35000,,128.67
    bo,starter,allowance,500,0.00,0.00
    bo,starter,tier 1,200,0.01,2.00
    bo,starter,minimum,0,,3.00
    bo,starter,total,700,,5.00
    cy,starter,5 of 15 days,0,,0.00
    cy,starter,allowance,166,0.00,0.00
    cy,starter,tier 1,3333,0.01,33.33
    cy,starter,tier 2,86501,0.0025,216.25
    cy,starter,cap,0,,-182.92
    cy,pro,10 of 15 days,0,,0.00
    cy,pro,minimum,0,,33.33
    cy,pro,total,90000,,99.99

    """

  expect_output(rows, bill_example, CommandResult { stdout: bills })
}

test "a part's volume tiers shrink, and a name is the same with or without quotes" {
  rows = """
    "Dee, Inc.",bulk,50000,15
    "Dee, Inc.",starter,100,15
    eve,starter,0,15
    "eve",bulk,50001,15

    """

  bills = """
    customer,plan,item,units,unit_price,amount
    "Dee, Inc.",bulk,15 of 30 days,0,,0.00
    "Dee, Inc.",bulk,tier 1,50000,0.004,200.00
    "Dee, Inc.",starter,15 of 30 days,0,,0.00
    "Dee, Inc.",starter,allowance,100,0.00,0.00
    "Dee, Inc.",starter,minimum,0,,2.50
    "Dee, Inc.",starter,total,50100,,202.50
    eve,starter,15 of 30 days,0,,0.00
    eve,starter,minimum,0,,2.50
    eve,bulk,15 of 30 days,0,,0.00
    eve,bulk,tier 2,50001,0.003,150.00
    eve,bulk,total,50001,,152.50

    """

  expect_output(rows, bill_example, CommandResult { stdout: bills })
}

test "a part with no lines still has its days, and a tier may shrink to nothing" {
  rows = "fay,seats,5,3\r\nfay,bulk,0,7\r\nfay,pro,4100,21\r\n"

  bills = """
    customer,plan,item,units,unit_price,amount
    fay,seats,3 of 31 days,0,,0.00
    fay,seats,tier 2,2,5.00,10.00
    fay,seats,tier 3,1,4.00,4.00
    fay,seats,tier 4,2,1.00,2.00
    fay,bulk,7 of 31 days,0,,0.00
    fay,pro,21 of 31 days,0,,0.00
    fay,pro,allowance,4064,0.00,0.00
    fay,pro,tier 1,36,0.004,0.14
    fay,pro,minimum,0,,33.73
    fay,pro,total,4105,,49.87

    """

  expect_output(rows, "bill usage.csv current.json -m 2027-01", CommandResult { stdout: bills })
}

test "a short part's cap shrinks by its days, however much was used" {
  bills = """
    customer,plan,item,units,unit_price,amount
    b,starter,1 of 30 days,0,,0.00
    b,starter,allowance,33,0.00,0.00
    b,starter,tier 1,333,0.01,3.33
    b,starter,tier 2,89634,0.0025,224.09
    b,starter,cap,0,,-220.76
    b,bulk,29 of 30 days,0,,0.00
    b,bulk,total,90000,,6.66

    """

  expect_waived_bills("b,starter,90000,1\nb,bulk,0,29\n", bills)
}

test "a comparison has one row for a customer who changes plans, and counts them once" {
  rows = """
    ada,starter,0,10
    ada,pro,30000,20
    bo,starter,700,15
    gus,pro,0,15
    gus,bulk,1000,15

    """

  comparison = """
    customer,plan,units,current,proposed,change,outcome
    ada,pro,30000,93.66,90.66,-3.00,gains
    bo,starter,700,5.00,8.00,3.00,loses
    gus,bulk,1000,29.00,29.00,0.00,same

    """

  summary = """
    Gain:    1 customer, paying 3.00 less in all. The most is 3.00, for ada.
    Lose:    1 customer, paying 3.00 more in all. The most is 3.00, for bo.
    Same:    1 customer
    Revenue: 127.66 now, 127.66 proposed (+0.00)

    """

  expect_output(rows, compare_example, CommandResult { stdout: comparison, stderr: summary })
}

const small_plans = """
  "plans": \{
    "payg": \{"allowance": 100, "pricing": "graduated",
      "tiers": [\{"up_to": 1000, "price": 0.01}, \{"price": 0.005}]},
    "bulk": \{"pricing": "volume", "tiers": [\{"up_to": 100000, "price": 0.004}, \{"price": 0.003}]},
    "trial": \{"cap": 0.40, "pricing": "graduated", "tiers": [\{"price": 0.01}]},
    "tiny": \{"minimum": 0.20, "pricing": "graduated", "tiers": [\{"price": 0.01}]},
    "starter": \{"allowance": 1000, "minimum": 5.00, "cap": 200.00, "pricing": "graduated",
      "tiers": [\{"up_to": 10000, "price": 0.01}, \{"price": 0.0025}]}
  }
  """

fn waiving(amount: Str) -> Text { "\{\"waive_under\": {amount}, {small_plans}}" }

fn expect_waived_bills(rows: Str, bills: Str) {
  expect_output(rows, bill_example, CommandResult { stdout: bills }, current: waiving("0.50"))
}

test "a bill of more than nothing and less than waive_under is written off" {
  rows = """
    hal,payg,130,30
    ivy,payg,150,30
    jo,payg,99,15
    kit,payg,100,30
    ada,starter,12500,30

    """

  bills = """
    customer,plan,item,units,unit_price,amount
    hal,payg,allowance,100,0.00,0.00
    hal,payg,tier 1,30,0.01,0.30
    hal,payg,waived,0,,-0.30
    hal,payg,total,130,,0.00
    ivy,payg,allowance,100,0.00,0.00
    ivy,payg,tier 1,50,0.01,0.50
    ivy,payg,total,150,,0.50
    jo,payg,allowance,50,0.00,0.00
    jo,payg,tier 1,49,0.01,0.49
    jo,payg,waived,0,,-0.49
    jo,payg,total,99,,0.00
    kit,payg,allowance,100,0.00,0.00
    kit,payg,total,100,,0.00
    ada,starter,allowance,1000,0.00,0.00
    ada,starter,tier 1,10000,0.01,100.00
    ada,starter,tier 2,1500,0.0025,3.75
    ada,starter,total,12500,,103.75

    """

  expect_waived_bills(rows, bills)
}

test "it's the total after rounding and the cap that's waived" {
  bills = """
    customer,plan,item,units,unit_price,amount
    lou,bulk,tier 1,123,0.004,0.49
    lou,bulk,waived,0,,-0.49
    lou,bulk,total,123,,0.00
    max,bulk,tier 1,124,0.004,0.50
    max,bulk,total,124,,0.50
    ned,bulk,tier 1,1,0.004,0.00
    ned,bulk,total,1,,0.00
    oz,trial,tier 1,500,0.01,5.00
    oz,trial,cap,0,,-4.60
    oz,trial,waived,0,,-0.40
    oz,trial,total,500,,0.00

    """

  expect_waived_bills("lou,bulk,123,30\nmax,bulk,124,30\nned,bulk,1,30\noz,trial,500,30\n", bills)
}

test "it's the whole bill that's waived, and never one part" {
  rows = """
    "Dee, Inc.",payg,70,15
    "Dee, Inc.",bulk,50,15
    eve,bulk,75,15
    eve,payg,80,15

    """

  bills = """
    customer,plan,item,units,unit_price,amount
    "Dee, Inc.",payg,15 of 30 days,0,,0.00
    "Dee, Inc.",payg,allowance,50,0.00,0.00
    "Dee, Inc.",payg,tier 1,20,0.01,0.20
    "Dee, Inc.",bulk,15 of 30 days,0,,0.00
    "Dee, Inc.",bulk,tier 1,50,0.004,0.20
    "Dee, Inc.",bulk,waived,0,,-0.40
    "Dee, Inc.",bulk,total,120,,0.00
    eve,bulk,15 of 30 days,0,,0.00
    eve,bulk,tier 1,75,0.004,0.30
    eve,payg,15 of 30 days,0,,0.00
    eve,payg,allowance,50,0.00,0.00
    eve,payg,tier 1,30,0.01,0.30
    eve,payg,total,155,,0.60

    """

  expect_waived_bills(rows, bills)
}

// Each is charged less than 0.50. Only sy has no minimum, since it shrinks to nothing.
const rows_with_minimums = """
  pam,tiny,5,30
  quin,tiny,45,30
  ro,starter,0,1
  ro,payg,0,29
  sy,tiny,3,1
  sy,payg,0,29

  """

test "waiving leaves nobody paying less than their minimum" {
  bills = """
    customer,plan,item,units,unit_price,amount
    pam,tiny,tier 1,5,0.01,0.05
    pam,tiny,minimum,0,,0.15
    pam,tiny,total,5,,0.20
    quin,tiny,tier 1,45,0.01,0.45
    quin,tiny,total,45,,0.45
    ro,starter,1 of 30 days,0,,0.00
    ro,starter,minimum,0,,0.16
    ro,payg,29 of 30 days,0,,0.00
    ro,payg,total,0,,0.16
    sy,tiny,1 of 30 days,0,,0.00
    sy,tiny,tier 1,3,0.01,0.03
    sy,payg,29 of 30 days,0,,0.00
    sy,payg,waived,0,,-0.03
    sy,payg,total,3,,0.00

    """

  expect_waived_bills(rows_with_minimums, bills)
}

test "a comparison shows what waiving would cost" {
  rows = """
    hal,payg,130,30
    ivy,payg,150,30
    jo,payg,99,15
    kit,payg,100,30
    ada,starter,12500,30
    "Dee, Inc.",payg,70,15
    "Dee, Inc.",bulk,50,15
    eve,bulk,75,15
    eve,payg,80,15

    """

  stdout = """
    customer,plan,units,current,proposed,change,outcome
    hal,payg,130,0.30,0.00,-0.30,gains
    ivy,payg,150,0.50,0.50,0.00,same
    jo,payg,99,0.49,0.00,-0.49,gains
    kit,payg,100,0.00,0.00,0.00,same
    ada,starter,12500,103.75,103.75,0.00,same
    "Dee, Inc.",bulk,120,0.40,0.00,-0.40,gains
    eve,payg,155,0.60,0.60,0.00,same

    """

  stderr = """
    Gain:    3 customers, paying 1.19 less in all. The most is 0.49, for jo.
    Lose:    0 customers
    Same:    4 customers
    Revenue: 106.04 now, 104.85 proposed (-1.19)

    """

  result = CommandResult { stdout, stderr }
  expect_output(rows, compare_example, result, waiving("0.00"), waiving("0.50"))
}

test "each list in a comparison has its own waive_under" {
  rows = "hal,payg,110,30\nivy,payg,149,30\njo,payg,150,30\nkit,payg,120,30\nlou,bulk,200,30\n"
  stdout = """
    customer,plan,units,current,proposed,change,outcome
    hal,payg,110,0.00,0.00,0.00,same
    ivy,payg,149,0.49,0.00,-0.49,gains
    jo,payg,150,0.50,1.00,0.50,loses
    kit,payg,120,0.00,0.00,0.00,same
    lou,bulk,200,0.80,0.00,-0.80,gains

    """

  stderr = """
    Gain:    2 customers, paying 1.29 less in all. The most is 0.80, for lou.
    Lose:    1 customer, paying 0.50 more in all. The most is 0.50, for jo.
    Same:    2 customers
    Revenue: 1.79 now, 1.00 proposed (-0.79)

    """

  proposed = waiving("1.00").replace(`1000, "price": 0.01`, `1000, "price": 0.02`)
  expect_output(rows, compare_example, CommandResult { stdout, stderr }, waiving("0.25"), proposed)
}

test "a comparison doesn't waive a bill that has a minimum either" {
  stdout = """
    customer,plan,units,current,proposed,change,outcome
    pam,tiny,5,0.20,0.20,0.00,same
    quin,tiny,45,0.45,0.45,0.00,same
    ro,payg,0,0.16,0.16,0.00,same
    sy,payg,3,0.03,0.00,-0.03,gains

    """

  stderr = """
    Gain:    1 customer, paying 0.03 less in all. The most is 0.03, for sy.
    Lose:    0 customers
    Same:    3 customers
    Revenue: 0.84 now, 0.81 proposed (-0.03)

    """

  result = CommandResult { stdout, stderr }
  expect_output(rows_with_minimums, compare_example, result, waiving("0"), waiving("0.50"))
}
