// Rules 1 to 6: the bills of customers who were on one plan.
import server/scenarios { CommandResult, read_file, run_command, write_file }
import ./commands {
  bill_example, example_bills, example_prices, expect_bills, expect_output, with_example,
}

with scenarios

test "the example's bills are printed or saved" {
  with_example(() => {
    expect run_command(bill_example) == CommandResult { stdout: example_bills }
    expect run_command("{bill_example} -o bills.csv") == CommandResult {}
    expect read_file("bills.csv") == example_bills
  })
}

test "the month's length decides a partial month's allowance" {
  with_example(() => {
    write_file("usage.csv", "customer,plan,units,days\nada,starter,5000,28\n")
    for (month, free) in [("2027-02", 1000), ("2028-02", 965), ("2027-04", 933), ("2027-01", 903)] {
      bills = run_command("bill usage.csv current.json -m {month}").stdout
      expect bills.lines()[1] == "ada,starter,allowance,{free},0.00,0.00"
    }
  })
}

test "a name may have other control characters" {
  bills = """
    customer,plan,item,units,unit_price,amount
    a\u{1}b,starter,allowance,1000,0.00,0.00
    a\u{1}b,starter,tier 1,10000,0.01,100.00
    a\u{1}b,starter,tier 2,1500,0.0025,3.75
    a\u{1}b,starter,total,12500,,103.75
    c\td\u{7f},bulk,tier 1,1000,0.004,4.00
    c\td\u{7f},bulk,total,1000,,4.00

    """

  expect_bills("a\u{1}b,starter,12500,30\nc\td\u{7f},bulk,1000,30\n", bills)
}

test "any other name is billed as it's written" {
  rows = [
    "customer,plan,units,days",
    "ada,starter,12500,30",
    "Ada,starter,700,15",
    `"Dee, Inc.",bulk,1100,30`,
    "a\tb c,bulk,1101,30",
    "=1+1,bulk,4,1",
    "+4477009,starter,0,1",
  ]

  bills = """
    customer,plan,item,units,unit_price,amount
    ada,starter,allowance,1000,0.00,0.00
    ada,starter,tier 1,10000,0.01,100.00
    ada,starter,tier 2,1500,0.0025,3.75
    ada,starter,total,12500,,103.75
    Ada,starter,allowance,500,0.00,0.00
    Ada,starter,tier 1,200,0.01,2.00
    Ada,starter,minimum,0,,3.00
    Ada,starter,total,700,,5.00
    "Dee, Inc.",bulk,allowance,100,0.00,0.00
    "Dee, Inc.",bulk,tier 1,1000,0.004,4.00
    "Dee, Inc.",bulk,total,1100,,4.00
    a\tb c,bulk,allowance,100,0.00,0.00
    a\tb c,bulk,tier 2,1001,0.003,3.00
    a\tb c,bulk,total,1101,,3.00
    =1+1,bulk,allowance,3,0.00,0.00
    =1+1,bulk,tier 1,1,0.004,0.00
    =1+1,bulk,total,4,,0.00
    +4477009,starter,minimum,0,,5.00
    +4477009,starter,total,0,,5.00

    """

  with_example(() => {
    write_file("usage.csv", rows.join("\r\n") + "\r\n")
    write_file(
      "current.json",
      example_prices.replace("100000", "1000").replace(`"volume",`, `"volume", "allowance": 100,`),
    )
    expect run_command(bill_example) == CommandResult { stdout: bills }
  })
}

test "a boundary, a half cent and a cap are billed exactly, in a leap February" {
  prices = `{"plans": {`
    + `"bulk": {"allowance": 1000, "pricing": "volume",`
    + `  "tiers": [{"up_to": 100000, "price": 0.004}, {"price": 0.003}]},`
    + `"half": {"pricing": "graduated", "tiers": [{"up_to": 1, "price": 0.005}, {"price": 0.005}]},`
    + `"flat": {"minimum": 9.00, "cap": 9.00, "pricing": "graduated", "tiers": [{"price": 0.01}]}}}`

  rows = "a,bulk,101000,29\nb,bulk,100966,28\nc,half,2,29\nd,flat,900,1\ne,flat,901,1\n"
  bills = """
    customer,plan,item,units,unit_price,amount
    a,bulk,allowance,1000,0.00,0.00
    a,bulk,tier 1,100000,0.004,400.00
    a,bulk,total,101000,,400.00
    b,bulk,allowance,965,0.00,0.00
    b,bulk,tier 2,100001,0.003,300.00
    b,bulk,total,100966,,300.00
    c,half,tier 1,1,0.005,0.01
    c,half,tier 2,1,0.005,0.01
    c,half,total,2,,0.02
    d,flat,tier 1,900,0.01,9.00
    d,flat,total,900,,9.00
    e,flat,tier 1,901,0.01,9.01
    e,flat,cap,0,,-0.01
    e,flat,total,901,,9.00

    """

  in_february = "bill usage.csv current.json -m 2028-02"
  expect_output(rows, in_february, CommandResult { stdout: bills }, prices)
}
