// Rules 5 and 9: which bills are written off, and how.
import server/scenarios { CommandResult }
import ./commands { compare_example, expect_bills, expect_output }

with scenarios

const small_plans = """
  "plans": \{
    "payg": \{"allowance": 100, "pricing": "graduated",
      "tiers": [\{"up_to": 1000, "price": 0.01}, \{"price": 0.005}]},
    "bulk": \{"pricing": "volume", "tiers": [\{"up_to": 100000, "price": 0.004}, \{"price": 0.003}]},
    "trial": \{"cap": 0.40, "pricing": "graduated", "tiers": [\{"price": 0.01}]},
    "tiny": \{"minimum": 0.20, "pricing": "graduated", "tiers": [\{"price": 0.01}]},
    "starter": \{"allowance": 1000, "minimum": 5.00, "cap": 200.00, "pricing": "graduated",
      "tiers": [\{"up_to": 10000, "price": 0.01}, \{"price": 0.0025}]}
  }
  """

fn waiving(amount: Str) -> Text { "\{\"waive_under\": {amount}, {small_plans}}" }

// Each is charged less than 0.50. Only sy has no minimum, since it shrinks to nothing.
const rows_with_minimums = """
  pam,tiny,5,30
  quin,tiny,45,30
  ro,starter,0,1
  ro,payg,0,29
  sy,tiny,3,1
  sy,payg,0,29

  """

test "a bill of more than nothing and less than waive_under is written off" {
  rows = """
    hal,payg,130,30
    ivy,payg,150,30
    jo,payg,99,15
    kit,payg,100,30
    ada,starter,12500,30

    """

  bills = """
    customer,plan,item,units,unit_price,amount
    hal,payg,allowance,100,0.00,0.00
    hal,payg,tier 1,30,0.01,0.30
    hal,payg,waived,0,,-0.30
    hal,payg,total,130,,0.00
    ivy,payg,allowance,100,0.00,0.00
    ivy,payg,tier 1,50,0.01,0.50
    ivy,payg,total,150,,0.50
    jo,payg,allowance,50,0.00,0.00
    jo,payg,tier 1,49,0.01,0.49
    jo,payg,waived,0,,-0.49
    jo,payg,total,99,,0.00
    kit,payg,allowance,100,0.00,0.00
    kit,payg,total,100,,0.00
    ada,starter,allowance,1000,0.00,0.00
    ada,starter,tier 1,10000,0.01,100.00
    ada,starter,tier 2,1500,0.0025,3.75
    ada,starter,total,12500,,103.75

    """

  expect_bills(rows, bills, waiving("0.50"))
}

test "it's the total after rounding and the cap that's waived" {
  bills = """
    customer,plan,item,units,unit_price,amount
    lou,bulk,tier 1,123,0.004,0.49
    lou,bulk,waived,0,,-0.49
    lou,bulk,total,123,,0.00
    max,bulk,tier 1,124,0.004,0.50
    max,bulk,total,124,,0.50
    ned,bulk,tier 1,1,0.004,0.00
    ned,bulk,total,1,,0.00
    oz,trial,tier 1,500,0.01,5.00
    oz,trial,cap,0,,-4.60
    oz,trial,waived,0,,-0.40
    oz,trial,total,500,,0.00

    """

  expect_bills(
    "lou,bulk,123,30\nmax,bulk,124,30\nned,bulk,1,30\noz,trial,500,30\n",
    bills,
    waiving("0.50"),
  )
}

test "it's the whole bill that's waived, and never one part" {
  rows = """
    "Dee, Inc.",payg,70,15
    "Dee, Inc.",bulk,50,15
    eve,bulk,75,15
    eve,payg,80,15

    """

  bills = """
    customer,plan,item,units,unit_price,amount
    "Dee, Inc.",payg,15 of 30 days,0,,0.00
    "Dee, Inc.",payg,allowance,50,0.00,0.00
    "Dee, Inc.",payg,tier 1,20,0.01,0.20
    "Dee, Inc.",bulk,15 of 30 days,0,,0.00
    "Dee, Inc.",bulk,tier 1,50,0.004,0.20
    "Dee, Inc.",bulk,waived,0,,-0.40
    "Dee, Inc.",bulk,total,120,,0.00
    eve,bulk,15 of 30 days,0,,0.00
    eve,bulk,tier 1,75,0.004,0.30
    eve,payg,15 of 30 days,0,,0.00
    eve,payg,allowance,50,0.00,0.00
    eve,payg,tier 1,30,0.01,0.30
    eve,payg,total,155,,0.60

    """

  expect_bills(rows, bills, waiving("0.50"))
}

test "waiving leaves nobody paying less than their minimum" {
  bills = """
    customer,plan,item,units,unit_price,amount
    pam,tiny,tier 1,5,0.01,0.05
    pam,tiny,minimum,0,,0.15
    pam,tiny,total,5,,0.20
    quin,tiny,tier 1,45,0.01,0.45
    quin,tiny,total,45,,0.45
    ro,starter,1 of 30 days,0,,0.00
    ro,starter,minimum,0,,0.16
    ro,payg,29 of 30 days,0,,0.00
    ro,payg,total,0,,0.16
    sy,tiny,1 of 30 days,0,,0.00
    sy,tiny,tier 1,3,0.01,0.03
    sy,payg,29 of 30 days,0,,0.00
    sy,payg,waived,0,,-0.03
    sy,payg,total,3,,0.00

    """

  expect_bills(rows_with_minimums, bills, waiving("0.50"))
}

test "a comparison shows what waiving would cost" {
  rows = """
    hal,payg,130,30
    ivy,payg,150,30
    jo,payg,99,15
    kit,payg,100,30
    ada,starter,12500,30
    "Dee, Inc.",payg,70,15
    "Dee, Inc.",bulk,50,15
    eve,bulk,75,15
    eve,payg,80,15

    """

  stdout = """
    customer,plan,units,current,proposed,change,outcome
    hal,payg,130,0.30,0.00,-0.30,gains
    ivy,payg,150,0.50,0.50,0.00,same
    jo,payg,99,0.49,0.00,-0.49,gains
    kit,payg,100,0.00,0.00,0.00,same
    ada,starter,12500,103.75,103.75,0.00,same
    "Dee, Inc.",bulk,120,0.40,0.00,-0.40,gains
    eve,payg,155,0.60,0.60,0.00,same

    """

  stderr = """
    Gain:    3 customers, paying 1.19 less in all. The most is 0.49, for jo.
    Lose:    0 customers
    Same:    4 customers
    Revenue: 106.04 now, 104.85 proposed (-1.19)

    """

  result = CommandResult { stdout, stderr }
  expect_output(rows, compare_example, result, waiving("0.00"), waiving("0.50"))
}

test "each list in a comparison has its own waive_under" {
  rows = "hal,payg,110,30\nivy,payg,149,30\njo,payg,150,30\nkit,payg,120,30\nlou,bulk,200,30\n"
  stdout = """
    customer,plan,units,current,proposed,change,outcome
    hal,payg,110,0.00,0.00,0.00,same
    ivy,payg,149,0.49,0.00,-0.49,gains
    jo,payg,150,0.50,1.00,0.50,loses
    kit,payg,120,0.00,0.00,0.00,same
    lou,bulk,200,0.80,0.00,-0.80,gains

    """

  stderr = """
    Gain:    2 customers, paying 1.29 less in all. The most is 0.80, for lou.
    Lose:    1 customer, paying 0.50 more in all. The most is 0.50, for jo.
    Same:    2 customers
    Revenue: 1.79 now, 1.00 proposed (-0.79)

    """

  proposed = waiving("1.00").replace(`1000, "price": 0.01`, `1000, "price": 0.02`)
  expect_output(rows, compare_example, CommandResult { stdout, stderr }, waiving("0.25"), proposed)
}

test "a comparison doesn't waive a bill that has a minimum either" {
  stdout = """
    customer,plan,units,current,proposed,change,outcome
    pam,tiny,5,0.20,0.20,0.00,same
    quin,tiny,45,0.45,0.45,0.00,same
    ro,payg,0,0.16,0.16,0.00,same
    sy,payg,3,0.03,0.00,-0.03,gains

    """

  stderr = """
    Gain:    1 customer, paying 0.03 less in all. The most is 0.03, for sy.
    Lose:    0 customers
    Same:    3 customers
    Revenue: 0.84 now, 0.81 proposed (-0.03)

    """

  result = CommandResult { stdout, stderr }
  expect_output(rows_with_minimums, compare_example, result, waiving("0"), waiving("0.50"))
}
