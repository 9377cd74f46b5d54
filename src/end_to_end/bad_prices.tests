// Rule 7: a price list that has a mistake, or lacks a plan that's in use, gives no bills.
import sim
import server/scenarios { read_file, run_command, write_file }
import ./bad_usage { expect_usage_refused }
import ./commands {
  bill_example, compare_example, example_prices, example_proposal, refusal, with_example,
}

with scenarios

fn free_plans(names: [Text]) -> Text {
  plans = names.map(name => "\"{name}\": " + `{"pricing": "volume", "tiers": [{"price": 0}]}`)
  "\{\"plans\": \{{plans.join(", ")}}}"
}

test "a bad price list is refused, with the place" {
  with_example(() => {
    write_file("current.json", example_prices.replace("200.00", "4.00"))
    expect run_command(bill_example)
      == refusal(1, `current.json: plan "starter": its cap is below its minimum`)
    write_file("current.json", example_prices.replace("0.004", "-1"))
    expect run_command(bill_example) == refusal(
      1,
      `current.json: plan "bulk": "plans.*.tiers[0].price, line 12": must be 0 to 10000`,
    )
  })
}

test "a mistake in a price list that's all on one line names its plan" {
  (fields, message) = each(
    (
      `"tiers":[{"price":0.0000001}]`,
      `"plans.*.tiers[0].price": must have at most 6 digits after the point`,
    ),
    (
      `"capp":100,"tiers":[{"price":1}]`,
      `"plans.*": line 1: capp isn't allowed here. Did you mean cap?`,
    ),
  )

  list = `{"plans":{"starter":{"pricing":"volume","tiers":[{"price":1}]},`
    + `"enterprise":{"pricing":"volume",`
    + fields
    + "}}}\n"

  (command, file) = each((bill_example, "current.json"), (compare_example, "proposed.json"))
  with_example(() => {
    write_file(file, list)
    expect run_command(command) == refusal(1, "{file}: plan \"enterprise\": {message}")
  })
}

test "a bad waive_under gives no rows" {
  (command, file) = each((bill_example, "current.json"), (compare_example, "proposed.json"))
  (amount, reason) = each(
    ("0.505", "must have at most 2 digits after the point"),
    ("-0.50", "must be 0 to 10000000000000000"),
  )

  with_example(() => {
    write_file(file, example_prices.replace(`"plans"`, "\"waive_under\": {amount}, \"plans\""))
    expect run_command("{command}{each("", " -o out.csv")}")
      == refusal(1, "{file}: \"waive_under\": {reason}")

    expect read_file("out.csv") is none
  })
}

test "a proposal must have every plan that's in use, and can't be overwritten" {
  with_example(() => {
    expect run_command("{compare_example} -o proposed.json")
      == refusal(2, "--out is one of the inputs")
    write_file("proposed.json", example_proposal.replace("bulk", "wholesale"))
    expect run_command(compare_example)
      == refusal(1, `usage.csv: line 5: plan "bulk" isn't in proposed.json`)
  })
}

test "both lists must have a plan that a customer has left" {
  (list, out) = (each("current.json", "proposed.json"), each("", " -o out.csv"))
  with_example(() => {
    write_file("usage.csv", "customer,plan,units,days\nada,bulk,1,1\nada,starter,1,1\n")
    write_file(list, example_prices.replace("bulk", "wholesale"))
    expect run_command("{compare_example}{out}")
      == refusal(1, "usage.csv: line 2: plan \"bulk\" isn't in {list}")

    expect read_file("out.csv") is none
  })
}

test "a comparison reports the first plan that's missing from either list" {
  (rows, current, proposed, message) = each(
    (
      "ada,starter,1,30\nhal,payg,1,30\n",
      free_plans(["starter"]),
      free_plans(["payg"]),
      `line 2: plan "starter" isn't in proposed.json`,
    ),
    (
      "ada,bulk,1,10\nada,starter,1,10\nada,payg,1,10\n",
      free_plans(["starter", "bulk"]),
      free_plans(["bulk", "payg"]),
      `line 3: plan "starter" isn't in proposed.json`,
    ),
    (
      "ada,bulk,1,30\nbo,gone,1,30\ncy,starter,1,30\n",
      free_plans(["starter", "bulk"]),
      free_plans(["bulk"]),
      `line 3: plan "gone" isn't in current.json`,
    ),
  )

  usage = "customer,plan,units,days\n{rows}"
  expect_usage_refused(usage, message, [compare_example], current, proposed)
}

test "whichever plans each list lacks, the first part that's on one is reported" (_seed: u8) {
  set_time_limit(120s)
  names: List<Text> = ["a", "b", "c", "d"]
  (current, proposed) = (names.filter(_ => Sim.below(4) > 0), names.filter(_ => Sim.below(4) > 0))
  var parts = List<(Int, Text)>()
  for customer in 0..Sim.below(4) {
    var unused = copy names
    for _ in 0..=Sim.below(3) {
      parts.push((customer, unused.remove(Sim.below(unused.size))))
    }
  }

  parts.push((4, "unlisted"))
  rows = parts.map(((customer, plan)) => "{customer},{plan},1,1\n").join("")
  trace((rows, current, proposed))
  for index, (_, plan) in parts {
    if current.has(plan) and proposed.has(plan) { continue }
    list = if current.has(plan) { "proposed.json" } else { "current.json" }
    return expect_usage_refused(
      "customer,plan,units,days\n{rows}",
      "line {index + 2}: plan \"{plan}\" isn't in {list}",
      [compare_example],
      free_plans(current + ["unused"]),
      free_plans(proposed + ["unused"]),
    )
  }
}
