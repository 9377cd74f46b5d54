// Plans for the tests of several modules.
import ./prices { Plan, Pricing, Tier, max_units }

// The first 1,000 billable units cost 10 cents each, the next 4,000 cost 5, and the rest half a
// cent.
pub fn three_tiers(pricing: Pricing) -> Plan {
  Plan {
    allowance: 100,
    minimum: 0,
    cap: none,
    pricing,
    tiers: [
      Tier { above: 0, up_to: 1000, price: 100_000 },
      Tier { above: 1000, up_to: 5000, price: 50_000 },
      Tier { above: 5000, up_to: max_units, price: 5000 },
    ],
  }
}
