{
  "lease": {
    "base_years": [2021],
    "cap": {"kind": "year_over_year", "percent": 5},
    "audit_clause": {"landlord_pays_above": 3}
  },
  "first_open_year": 2022,
  "years": [
    {
      "year": 2021, "store_area": 25, "center_area": 100, "occupancy": 100,
      "expenses": [
        {"name": "Upkeep", "amount": 100000},
        {"name": "Commissions", "amount": 20000}
      ]
    },
    {
      "year": 2022, "store_area": 25, "center_area": 100, "occupancy": 100,
      "expenses": [{"name": "Upkeep", "amount": 120000}]
    },
    {
      "year": 2023, "store_area": 25, "center_area": 100, "occupancy": 100,
      "expenses": [{"name": "Upkeep", "amount": 126000}]
    }
  ],
  "findings": [
    {"finding": "excluded", "year": 2021, "expense": "Commissions"}
  ]
}
