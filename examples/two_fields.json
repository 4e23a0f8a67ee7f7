{
  "components": [{"name": "gas"}],
  "terminal": {"name": "Shore", "products": [
    {"name": "sales", "kg": 1850, "composition": {"mass_percent": {"gas": 100}}}
  ]},
  "junctions": [{"name": "Booster", "flows_to": "Shore", "fuel": {"kg": 100}}],
  "fields": [
    {"name": "East", "flows_to": "Booster", "owners": {"Ann": 100},
     "meters": [{"kg": 1000, "uncertainty_percent": 1, "composition": {"mass_percent": {"gas": 100}}}],
     "wells": [
       {"name": "E1", "hours_open": 10, "test": {"kg_per_hour": 90, "uncertainty_percent": 9}},
       {"name": "E2", "hours_open": 0}
     ]},
    {"name": "West", "flows_to": "Shore", "owners": {"Ann": 25, "Bo": 75},
     "wells": [
       {"name": "W1", "hours_open": 10,
        "test": {"kg_per_hour": 100, "uncertainty_percent": 2, "composition": {"mass_percent": {"gas": 100}}}}
     ]}
  ]
}
