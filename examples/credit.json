{
  "lease": {
    "base_years": [2021],
    "audit_clause": {"landlord_pays_above": 3}
  },
  "first_open_year": 2022,
  "years": [
    {
      "year": 2021, "store_area": 25, "center_area": 100, "occupancy": 100,
      "expenses": [
        {"name": "Upkeep", "amount": 100000},
        {"name": "Roof", "amount": 300000}
      ]
    },
    {
      "year": 2022, "store_area": 25, "center_area": 100, "occupancy": 100,
      "expenses": [{"name": "Upkeep", "amount": 120000}]
    },
    {
      "year": 2023, "store_area": 25, "center_area": 100, "occupancy": 100,
      "expenses": [{"name": "Upkeep", "amount": 126000}]
    }
  ],
  "findings": [
    {"finding": "major_work", "year": 2021, "expense": "Roof", "life_years": 20}
  ]
}
