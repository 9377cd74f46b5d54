{
  "plans": {
    "starter": {
      "allowance": 1000,
      "minimum": 5.00,
      "cap": 200.00,
      "pricing": "graduated",
      "tiers": [{"up_to": 10000, "price": 0.01}, {"price": 0.0025}]
    },
    "bulk": {
      "pricing": "volume",
      "tiers": [{"up_to": 100000, "price": 0.004}, {"price": 0.003}]
    }
  }
}
