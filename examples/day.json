{
  "components": [
    {"name": "methane", "molar_mass": 16.043},
    {"name": "ethane", "molar_mass": 30.07},
    {"name": "propane", "molar_mass": 44.097},
    {"name": "C4+", "molar_mass": 78.5},
    {"name": "CO2", "molar_mass": 44.01}
  ],
  "terminal": {
    "name": "Shore",
    "products": [
      {"name": "sales gas", "kg": 6480000,
       "composition": {"mole_percent": {"methane": 94.3, "ethane": 5.2, "propane": 0.5}}},
      {"name": "liquids", "kg": 1085000,
       "composition": {"mass_percent": {"ethane": 2, "propane": 33, "C4+": 65}}},
      {"name": "vent", "kg": 118000, "saleable": false,
       "composition": {"mass_percent": {"CO2": 100}}}
    ]
  },
  "junctions": [
    {"name": "Tee", "flows_to": "Shore"},
    {"name": "North hub", "flows_to": "Tee",
     "fuel": {"kg": 90000, "composition": {"mass_percent": {"methane": 90, "ethane": 10}}},
     "meter": {"kg": 4830000, "uncertainty_percent": 1.5}}
  ],
  "fields": [
    {
      "name": "Alder", "flows_to": "North hub",
      "owners": {"Boreal": 60, "Corvus": 40},
      "meters": [
        {"kg": 3500000, "uncertainty_percent": 1,
         "composition": {"mass_percent": {"methane": 80, "ethane": 10, "propane": 6, "C4+": 4}}},
        {"kg": 400000, "uncertainty_percent": 0.5,
         "composition": {"mass_percent": {"propane": 10, "C4+": 90}}}
      ],
      "wells": [
        {"name": "A1", "hours_open": 24, "test": {"kg_per_hour": 110000, "uncertainty_percent": 5}},
        {"name": "A2", "hours_open": 18, "test": {"kg_per_hour": 75000, "uncertainty_percent": 10}},
        {"name": "A3", "hours_open": 0, "test": {"kg_per_hour": 60000, "uncertainty_percent": 10}}
      ]
    },
    {
      "name": "Birch", "flows_to": "North hub",
      "owners": {"Corvus": 100},
      "wells": [
        {"name": "B1", "hours_open": 24,
         "test": {"kg_per_hour": 45000, "uncertainty_percent": 8,
                  "composition": {"mass_percent": {"methane": 70, "ethane": 10, "propane": 8, "C4+": 12}}}}
      ]
    },
    {
      "name": "Cedar", "flows_to": "Tee",
      "owners": {"Boreal": 25, "Dunlin": 75},
      "meters": [
        {"kg": 2900000, "uncertainty_percent": 1,
         "composition": {"mass_percent": {"methane": 82, "ethane": 7, "propane": 4, "C4+": 3, "CO2": 4}}}
      ],
      "wells": [
        {"name": "C1", "hours_open": 24, "test": {"kg_per_hour": 80000, "uncertainty_percent": 5}},
        {"name": "C2", "hours_open": 24, "test": {"kg_per_hour": 42000, "uncertainty_percent": 5}}
      ]
    }
  ]
}
