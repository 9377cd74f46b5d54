// Every expected number here was worked out by hand.
import ./bill { Days, Item }
import ./prices { max_cents, max_price }
import ./samples { three_tiers }

fn lines(plan: Plan, units: Units, days: Days = 30) -> List<(Item, Int, Int)> {
  bill_for(plan, 30, Usage { units, days }).lines.map(line => (line.item, line.units, line.cents))
}

test "graduated tiers price each slice, and a boundary belongs to the lower tier" {
  plan = three_tiers(:graduated)
  expect lines(plan, 0) == []
  expect lines(plan, 100) == [(:allowance, 100, 0)]
  expect lines(plan, 1100) == [(:allowance, 100, 0), (:tier(0), 1000, 10_000)]
  expect lines(plan, 1101) == [(:allowance, 100, 0), (:tier(0), 1000, 10_000), (:tier(1), 1, 5)]
  expect lines(plan, 5103)[2..] == [(:tier(1), 4000, 20_000), (:tier(2), 3, 2)]
}

test "the final volume tier prices everything, and a boundary belongs to the lower tier" {
  plan = three_tiers(:volume)
  expect lines(plan, 1100) == [(:allowance, 100, 0), (:tier(0), 1000, 10_000)]
  expect lines(plan, 1101) == [(:allowance, 100, 0), (:tier(1), 1001, 5005)]
  expect lines(plan, 5101) == [(:allowance, 100, 0), (:tier(2), 5001, 2501)]
}

test "a partial month shrinks the allowance, rounding down" {
  plan = three_tiers(:graduated)
  expect lines(plan, 100, days: 15) == [(:allowance, 50, 0), (:tier(0), 50, 500)]
  expect lines(plan, 100, days: 20) == [(:allowance, 66, 0), (:tier(0), 34, 340)]
}

test "the minimum and the cap get a line only when they change the total" {
  plan = Plan { ..three_tiers(:graduated), minimum: 500, cap: 900 }
  expect lines(plan, 0, days: 1) == [(:minimum, 0, 500)]
  expect lines(plan, 149)[1..] == [(:tier(0), 49, 490), (:minimum, 0, 10)]
  expect lines(plan, 150)[1..] == [(:tier(0), 50, 500)]
  expect lines(plan, 190)[1..] == [(:tier(0), 90, 900)]
  expect lines(plan, 191)[1..] == [(:tier(0), 91, 910), (:cap, 0, -10)]
}

test "a part's minimum, cap and boundaries shrink, rounding down, and its last tier has no end" {
  whole = Plan { ..three_tiers(:graduated), minimum: 500, cap: 20_000 }
  plan = part_plan(whole, Portion { days: 10, active_days: 30 })
  expect (plan.allowance, plan.minimum, plan.cap) == (100, 166, some(6666))
  expect plan.tiers.map(tier => tier.up_to) == [333, 1666, max_units]
  expect part_plan(whole, Portion { days: 7, active_days: 7 }) == whole
}

test "the largest minimum shrinks without overflow" {
  whole = Plan { ..three_tiers(:volume), minimum: max_cents }
  expect part_plan(whole, Portion { days: 30, active_days: 31 }).minimum == 967_741_935_483_870_967
}

test "a tier that shrinks to nothing has no line, and the others keep their numbers" {
  tiers = [(0, 2), (2, 30), (30, 32), (32, max_units)].map(((above, up_to)) => Tier {
    above,
    up_to,
    price: 10_000,
  })

  whole = Plan { ..three_tiers(:graduated), allowance: 0, tiers }
  plan = part_plan(whole, Portion { days: 3, active_days: 30 })
  expect lines(plan, 5) == [(:tier(1), 3, 3), (:tier(3), 2, 2)]
  expect lines(Plan { ..plan, pricing: :volume }, 3) == [(:tier(1), 3, 3)]
  expect lines(Plan { ..plan, pricing: :volume }, 4) == [(:tier(3), 4, 4)]
}

test cents_for {
  1, 4999              => 0
  1, 5000              => 1
  5, 5000              => 3
  max_units, max_price => 1_000_000_000_000_000_000
}

test waived {
  0, [0], 50         => 0
  1, [0], 50         => 1
  49, [0, 0], 50     => 49
  50, [0], 50        => 0
  1, [0], 0          => 0
  30, [30], 50       => 0
  49, [1], 50        => 0
  16, [0, 16, 0], 50 => 0
}
