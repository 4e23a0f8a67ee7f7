{
  "components": [{"name": "gas"}],
  "terminal": {
    "name": "Shore",
    "products": [{"name": "sales", "kg": 1300, "composition": {"mass_percent": {"gas": 100}}}],
    "stock": {"kg": 100, "uncertainty_percent": 1}
  },
  "fields": [
    {"name": "East", "flows_to": "Shore", "owners": {"Ann": 100},
     "meters": [{"kg": 1000, "uncertainty_percent": 1, "composition": {"mass_percent": {"gas": 100}}}],
     "wells": [{"name": "E1", "hours_open": 10, "test": {"kg_per_hour": 100, "uncertainty_percent": 10}}]},
    {"name": "West", "flows_to": "Shore", "owners": {"Ann": 25, "Bo": 75},
     "meters": [{"kg": 0, "uncertainty_percent": 5, "composition": {"mass_percent": {"gas": 100}}}],
     "wells": [{"name": "W1", "hours_open": 0}]}
  ]
}
