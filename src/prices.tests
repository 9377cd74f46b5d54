import sim

fn read_plan(fields: Str) -> Plan {
  read(`{"plans": {"p": {"pricing": "volume", ` + fields + `}}}`).plans["p"]
}

test "a plan is read exactly" {
  plan = read_plan(`
    "allowance": 50, "minimum": 4.99, "cap": 100,
    "tiers": [{"up_to": 10, "price": 0.07}, {"price": 0.000001}]
    `)

  expect plan == Plan {
    allowance: 50,
    minimum: 499,
    cap: 10_000,
    pricing: :volume,
    tiers: [
      Tier { above: 0, up_to: 10, price: 70_000 },
      Tier { above: 10, up_to: max_units, price: 1 },
    ],
  }
}

test "a plan needs no allowance, minimum or cap" {
  plan = read_plan(`"tiers": [{"price": 10000}]`)
  expect (plan.allowance, plan.minimum, plan.cap) == (0, 0, none)
  expect plan.tiers[0].price == max_price
}

test "tiers must give every unit exactly one price" {
  expect read_plan(`"tiers": []`) fails BadPlan { name: "p", flaw: :no_tiers }
  expect read_plan(`"tiers": [{"up_to": 5, "price": 1}]`) fails BadPlan {
    flaw: :last_tier_ends,
    ..,
  }

  expect read_plan(`"tiers": [{"price": 1}, {"price": 2}]`) fails BadPlan {
    flaw: :missing_boundary,
    ..,
  }

  expect read_plan(
    `"tiers": [{"up_to": 5, "price": 1}, {"up_to": 5, "price": 2}, {"price": 3}]`
  ) fails BadPlan { flaw: :unordered_tiers, .. }
}

test "a cap may equal the minimum, but not be below it" {
  expect read_plan(`"minimum": 5, "cap": 5, "tiers": [{"price": 1}]`).cap == 500
  expect read_plan(`"minimum": 5, "cap": 4.99, "tiers": [{"price": 1}]`) fails BadPlan {
    flaw: :cap_below_minimum,
    ..,
  }
}

test "a number is never rounded or cut to fit, and no name is ignored" {
  fields = each(
    `"tiers": [{"price": 0.0000001}]`,
    `"tiers": [{"price": -1}]`,
    `"tiers": [{"price": 10000.000001}]`,
    `"tiers": [{"up_to": 0, "price": 1}, {"price": 1}]`,
    `"tiers": [{"up_to": 1000000000000, "price": 1}, {"price": 1}]`,
    `"minimum": 0.005, "tiers": [{"price": 1}]`,
    `"allowance": -1, "tiers": [{"price": 1}]`,
    `"caps": 5, "tiers": [{"price": 1}]`,
  )

  expect read_plan(fields) fails UnreadablePlan { name: "p", .. }
}

test "a plan can't be listed twice" {
  plan = `"p": {"pricing": "volume", "tiers": [{"price": 1}]}`
  expect read(`{"plans": {` + plan + "," + plan + `}}`) fails UnreadablePlan { name: "p", .. }
}

const good_fields = `"pricing": "volume", "tiers": [{"up_to": 5, "price": 1}, {"price": 2}]`
const good_plan = "\{{good_fields}}"

fn list_of(plans: [(Text, Text)]) -> Text {
  `{"plans": {` + plans.map(((name, plan)) => "{json.quote(name)}: {plan}").join(", ") + "}}"
}

// The error must be the one that the decoder gives.
fn expect_plan_named(source: Str, name: Str) {
  _ = json.decode_strict<WrittenList>(source) catch error {
    expect read(source) fails UnreadablePlan { name: Text(name), error }
    return
  }

  panic("the list has a mistake")
}

test "each kind of mistake names its plan, wherever that is in the list" {
  var plans = ["a", "b", "c"].map(name => (Text(name), Text(good_plan)))
  at = each(0..3)
  plans[at].1 = each(
    good_plan.replace("2", "0.0000001"),
    good_plan.replace("volume", "flat"),
    good_plan.replace("volume", `\ud800`),
    good_plan.replace(`"pricing": "volume", `, ""),
    good_plan.replace(`"price": 2`, ""),
    good_plan.replace("up_to", "upto"),
    "\{{good_fields}, \"capp\": 1}",
    "\{{good_fields}, {good_fields}}",
    "\{}",
    "[]",
    "5",
    "null",
    `"other"`,
  )

  expect_plan_named(
    each("", "\u{feff}") + list_of(plans).replace(", ", each(",", ",\n")),
    plans[at].0,
  )
}

test "a plan is named exactly, whatever its name and its neighbors' are" (name: Text, other: Text) {
  odd = sim.one_of(["", ".tiers[0]", `"}, "x": {`, `\`, "\n", "é".repeat(100)])
  neighbor = ("{name}{odd}{other}!", Text(good_plan))
  expect_plan_named(list_of([neighbor, (name + odd, "\{}")]), name + odd)
  expect_plan_named(list_of([neighbor, (name + odd, good_plan), neighbor]), neighbor.0)
}

test "a plan's name is shown without its escapes" {
  expect_plan_named(`{"plans": {"caf\u00e9": 5}}`, "café")
}

test "no plan is blamed for text that isn't JSON, or for a mistake outside the plans" {
  good = list_of([("p", good_plan)])
  source = each(
    good[..good.size - 4],
    good.replace("5", "05"),
    good.replace("5", "-5") + "x",
    good[..good.size - 1] + `, "plans": {"q": 5}}`,
    good[..good.size - 1] + `, "plans.p": {"q": 5}}`,
    good[..good.size - 2] + `, "\ud800": 5}}`,
    `{"other": {"q": 5}, "plans": {"p": 5}}`,
    `{"plans": ["p"]}`,
    `{}`,
  )

  expect read(source) fails json.Error { .. }
}

// The field may come before the plans or after them.
fn list_waiving(amount: Str) -> Text {
  (plans, field) = ("\"plans\": \{\"p\": {good_plan}}", "\"waive_under\": {amount}")
  each("\{{field}, {plans}}", "\{{plans}, {field}}")
}

test "waive_under is read as a cap is, and is 0 if it's left out" {
  (amount, cents) = each(
    ("0.50", 50),
    ("0.5", 50),
    ("3", 300),
    ("0", 0),
    ("null", 0),
    ("10000000000000000", max_cents),
  )

  expect read(list_waiving(amount)).waive_under == cents
  expect read(list_of([("p", good_plan)])).waive_under == 0
}

test "a bad waive_under is named, and no plan is blamed for it" {
  amount = each(
    "0.505",
    "-0.50",
    "10000000000000000.01",
    "1e99",
    "true",
    `"half"`,
    `["p"]`,
    `{"p": 1}`,
    `1, "waive_under": 2`,
  )

  _ = read(list_waiving(amount)) catch json.Error(error) {
    expect "{error}".contains("waive_under")
    return
  }

  panic("the list has a mistake")
}
