{
  "waive_under": 0.50,
  "plans": {
    "payg": {
      "allowance": 100,
      "pricing": "graduated",
      "tiers": [{"up_to": 1000, "price": 0.01}, {"price": 0.005}]
    }
  }
}
