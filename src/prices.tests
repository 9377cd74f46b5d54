fn read_plan(fields: Str) -> Plan {
  read(`{"plans": {"p": {"pricing": "volume", ` + fields + `}}}`).get("p") else panic("it's there")
}

test "a plan is read exactly" {
  plan = read_plan(`
    "allowance": 50, "minimum": 4.99, "cap": 100,
    "tiers": [{"up_to": 10, "price": 0.07}, {"price": 0.000001}]
    `)

  expect plan == Plan {
    allowance: 50,
    minimum: 499,
    cap: 10_000,
    pricing: :volume,
    tiers: [
      Tier { above: 0, up_to: 10, price: 70_000 },
      Tier { above: 10, up_to: max_units, price: 1 },
    ],
  }
}

test "a plan needs no allowance, minimum or cap" {
  plan = read_plan(`"tiers": [{"price": 10000}]`)
  expect (plan.allowance, plan.minimum, plan.cap) == (0, 0, none)
  expect plan.tiers[0].price == max_price
}

test "tiers must give every unit exactly one price" {
  expect read_plan(`"tiers": []`) fails BadPlan { name: "p", flaw: :no_tiers }
  expect read_plan(`"tiers": [{"up_to": 5, "price": 1}]`) fails BadPlan {
    flaw: :last_tier_ends,
    ..,
  }

  expect read_plan(`"tiers": [{"price": 1}, {"price": 2}]`) fails BadPlan {
    flaw: :missing_boundary,
    ..,
  }

  expect read_plan(
    `"tiers": [{"up_to": 5, "price": 1}, {"up_to": 5, "price": 2}, {"price": 3}]`
  ) fails BadPlan { flaw: :unordered_tiers, .. }
}

test "a cap may equal the minimum, but not be below it" {
  expect read_plan(`"minimum": 5, "cap": 5, "tiers": [{"price": 1}]`).cap == 500
  expect read_plan(`"minimum": 5, "cap": 4.99, "tiers": [{"price": 1}]`) fails BadPlan {
    flaw: :cap_below_minimum,
    ..,
  }
}

test "a number is never rounded or cut to fit, and no name is ignored" {
  fields = each(
    `"tiers": [{"price": 0.0000001}]`,
    `"tiers": [{"price": -1}]`,
    `"tiers": [{"price": 10000.000001}]`,
    `"tiers": [{"up_to": 0, "price": 1}, {"price": 1}]`,
    `"tiers": [{"up_to": 1000000000000, "price": 1}, {"price": 1}]`,
    `"minimum": 0.005, "tiers": [{"price": 1}]`,
    `"allowance": -1, "tiers": [{"price": 1}]`,
    `"caps": 5, "tiers": [{"price": 1}]`,
  )

  expect read_plan(fields) fails json.Error { .. }
}

test "a plan can't be listed twice" {
  plan = `"p": {"pricing": "volume", "tiers": [{"price": 1}]}`
  expect read(`{"plans": {` + plan + "," + plan + `}}`) fails json.Error { .. }
}
