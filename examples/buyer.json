{
  "rounding": {
    "protein": {"places": 1, "mode": "half_up"},
    "moisture": {"places": 1, "mode": "half_up"},
    "undersized": {"places": 1, "mode": "half_up"}
  },
  "grades": [
    {
      "name": "Hard", "price": 340.00,
      "min_protein": 13.0, "max_moisture": 13.5, "max_undersized": 5.0,
      "bonuses": [
        {"reading": "protein", "side": "above", "from": 13.0, "to": 15.0, "per_point": 5.00}
      ],
      "deductions": [
        {"reading": "moisture", "side": "above", "from": 12.5, "per_point": 8.00}
      ]
    },
    {
      "name": "Noodle", "price": 330.00,
      "min_protein": 9.5, "max_protein": 11.5, "max_moisture": 12.5, "max_undersized": 5.0
    },
    {
      "name": "Standard", "price": 290.00,
      "min_protein": 9.0, "max_moisture": 13.5, "max_undersized": 5.0
    },
    {"name": "Feed", "price": 230.00, "max_moisture": 14.0, "max_undersized": 15.0}
  ]
}
