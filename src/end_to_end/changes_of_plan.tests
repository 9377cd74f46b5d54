// Rule 8: the bills and comparisons of customers who change plans.
import server/scenarios { CommandResult, run_command, write_file }
import ./commands {
  bill_example, compare_example, example_prices, expect_bills, expect_output, with_example,
}

with scenarios

const four_plans = """
  \{"plans": \{
    "starter": \{"allowance": 1000, "minimum": 5.00, "cap": 200.00, "pricing": "graduated",
      "tiers": [\{"up_to": 10000, "price": 0.01}, \{"price": 0.0025}]},
    "pro": \{"allowance": 6000, "minimum": 50.00, "pricing": "graduated",
      "tiers": [\{"up_to": 30000, "price": 0.004}, \{"price": 0.002}]},
    "bulk": \{"pricing": "volume", "tiers": [\{"up_to": 100000, "price": 0.004}, \{"price": 0.003}]},
    "seats": \{"pricing": "graduated", "tiers": [\{"up_to": 2, "price": 9.00},
      \{"up_to": 30, "price": 5.00}, \{"up_to": 35, "price": 4.00}, \{"price": 1.00}]}
  }}
  """

const four_proposed =
  four_plans.replace(`"minimum": 5.00`, `"minimum": 8.00`).replace("6000", "9000")

test "a customer who changes plans gets one bill, with each part on its own plan" {
  rows = """
    ada,starter,5000,10
    ada,pro,30000,20
    bo,starter,700,15
    cy,starter,90000,5
    cy,pro,0,10

    """

  bills = """
    customer,plan,item,units,unit_price,amount
    ada,starter,10 of 30 days,0,,0.00
    ada,starter,allowance,333,0.00,0.00
    ada,starter,tier 1,3333,0.01,33.33
    ada,starter,tier 2,1334,0.0025,3.34
    ada,pro,20 of 30 days,0,,0.00
    ada,pro,allowance,4000,0.00,0.00
    ada,pro,tier 1,20000,0.004,80.00
    ada,pro,tier 2,6000,0.002,12.00
    ada,pro,total,35000,,128.67
    bo,starter,allowance,500,0.00,0.00
    bo,starter,tier 1,200,0.01,2.00
    bo,starter,minimum,0,,3.00
    bo,starter,total,700,,5.00
    cy,starter,5 of 15 days,0,,0.00
    cy,starter,allowance,166,0.00,0.00
    cy,starter,tier 1,3333,0.01,33.33
    cy,starter,tier 2,86501,0.0025,216.25
    cy,starter,cap,0,,-182.92
    cy,pro,10 of 15 days,0,,0.00
    cy,pro,minimum,0,,33.33
    cy,pro,total,90000,,99.99

    """

  expect_bills(rows, bills, four_plans)
}

test "a part's volume tiers shrink, and a name is the same with or without quotes" {
  rows = """
    "Dee, Inc.",bulk,50000,15
    "Dee, Inc.",starter,100,15
    eve,starter,0,15
    "eve",bulk,50001,15

    """

  bills = """
    customer,plan,item,units,unit_price,amount
    "Dee, Inc.",bulk,15 of 30 days,0,,0.00
    "Dee, Inc.",bulk,tier 1,50000,0.004,200.00
    "Dee, Inc.",starter,15 of 30 days,0,,0.00
    "Dee, Inc.",starter,allowance,100,0.00,0.00
    "Dee, Inc.",starter,minimum,0,,2.50
    "Dee, Inc.",starter,total,50100,,202.50
    eve,starter,15 of 30 days,0,,0.00
    eve,starter,minimum,0,,2.50
    eve,bulk,15 of 30 days,0,,0.00
    eve,bulk,tier 2,50001,0.003,150.00
    eve,bulk,total,50001,,152.50

    """

  expect_bills(rows, bills, four_plans)
}

test "a part with no lines still has its days, and a tier may shrink to nothing" {
  rows = "fay,seats,5,3\r\nfay,bulk,0,7\r\nfay,pro,4100,21\r\n"

  bills = """
    customer,plan,item,units,unit_price,amount
    fay,seats,3 of 31 days,0,,0.00
    fay,seats,tier 2,2,5.00,10.00
    fay,seats,tier 3,1,4.00,4.00
    fay,seats,tier 4,2,1.00,2.00
    fay,bulk,7 of 31 days,0,,0.00
    fay,pro,21 of 31 days,0,,0.00
    fay,pro,allowance,4064,0.00,0.00
    fay,pro,tier 1,36,0.004,0.14
    fay,pro,minimum,0,,33.73
    fay,pro,total,4105,,49.87

    """

  in_january = "bill usage.csv current.json -m 2027-01"
  expect_output(rows, in_january, CommandResult { stdout: bills }, four_plans)
}

test "a short part's cap shrinks by its days, however much was used" {
  bills = """
    customer,plan,item,units,unit_price,amount
    b,starter,1 of 30 days,0,,0.00
    b,starter,allowance,33,0.00,0.00
    b,starter,tier 1,333,0.01,3.33
    b,starter,tier 2,89634,0.0025,224.09
    b,starter,cap,0,,-220.76
    b,bulk,29 of 30 days,0,,0.00
    b,bulk,total,90000,,6.66

    """

  expect_bills("b,starter,90000,1\nb,bulk,0,29\n", bills)
}

test "a comparison has one row for a customer who changes plans, and counts them once" {
  rows = """
    ada,starter,0,10
    ada,pro,30000,20
    bo,starter,700,15
    gus,pro,0,15
    gus,bulk,1000,15

    """

  comparison = """
    customer,plan,units,current,proposed,change,outcome
    ada,pro,30000,93.66,90.66,-3.00,gains
    bo,starter,700,5.00,8.00,3.00,loses
    gus,bulk,1000,29.00,29.00,0.00,same

    """

  summary = """
    Gain:    1 customer, paying 3.00 less in all. The most is 3.00, for ada.
    Lose:    1 customer, paying 3.00 more in all. The most is 3.00, for bo.
    Same:    1 customer
    Revenue: 127.66 now, 127.66 proposed (+0.00)

    """

  result = CommandResult { stdout: comparison, stderr: summary }
  expect_output(rows, compare_example, result, four_plans, four_proposed)
}

test "a long name's parts are joined across a blank line, on a plan that needs quotes" {
  name = "Northern and Southern Widgets and Sprockets Holdings International Limited"
  rows = "{name},starter,400,12\n\n\"{name}\",\"bulk, 2027\",60001,18\n"
  bills = """
    customer,plan,item,units,unit_price,amount
    {name},starter,12 of 30 days,0,,0.00
    {name},starter,allowance,400,0.00,0.00
    {name},starter,minimum,0,,2.00
    {name},"bulk, 2027",18 of 30 days,0,,0.00
    {name},"bulk, 2027",tier 2,60001,0.003,180.00
    {name},"bulk, 2027",total,60401,,182.00

    """

  with_example(() => {
    write_file("usage.csv", "\u{feff}customer,plan,units,days\n{rows}")
    write_file("current.json", example_prices.replace("bulk", "bulk, 2027"))
    expect run_command(bill_example) == CommandResult { stdout: bills }
  })
}
