{
  "plans": {
    "starter": {
      "allowance": 2000,
      "minimum": 8.00,
      "cap": 200.00,
      "pricing": "graduated",
      "tiers": [{"up_to": 10000, "price": 0.01}, {"price": 0.0025}]
    },
    "bulk": {
      "pricing": "graduated",
      "tiers": [{"up_to": 50000, "price": 0.004}, {"price": 0.003}]
    }
  }
}
