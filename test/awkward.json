{
  "rounding": {
    "protein": {"places": 1, "mode": "down"},
    "moisture": {"places": 1, "mode": "half_even"},
    "undersized": {"places": 0, "mode": "up"}
  },
  "grades": [
    {"name": "Soft", "price": 300, "min_protein": 9, "max_protein": 10.5},
    {
      "name": "Mill", "price": 300, "min_protein": 10.6, "max_protein": 13, "max_moisture": 13,
      "deductions": [
        {"reading": "protein", "side": "above", "from": 11.8, "to": 12, "per_point": 50}
      ],
      "bonuses": [{"reading": "protein", "side": "above", "from": 12, "per_point": 100}]
    },
    {
      "name": "Clean", "price": 320, "min_protein": 14,
      "deductions": [
        {"reading": "undersized", "side": "above", "from": 2, "per_point": 15},
        {"reading": "moisture", "side": "below", "from": 1, "per_point": 10}
      ]
    },
    {"name": "Strong", "price": 305, "min_protein": 14}
  ]
}
