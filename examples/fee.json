{
  "lease": {
    "gross_up_to": 95,
    "base_years": [2022],
    "cap": {"kind": "year_over_year", "percent": 5},
    "audit_clause": {"landlord_pays_above": 3},
    "admin_fee": {"percent": 10}
  },
  "years": [
    {
      "year": 2022, "store_area": 50000, "center_area": 200000, "occupancy": 76,
      "expenses": [
        {"name": "Cleaning", "amount": 80000, "varies_with_occupancy": true},
        {"name": "Repairs", "amount": 340000},
        {"name": "Taxes", "amount": 200000, "is_capped": false, "bears_fee": false}
      ]
    },
    {
      "year": 2023, "store_area": 50000, "center_area": 200000, "occupancy": 95,
      "expenses": [
        {"name": "Cleaning", "amount": 110000, "varies_with_occupancy": true},
        {"name": "Repairs", "amount": 70000},
        {"name": "Leasing commissions", "amount": 24000},
        {"name": "Taxes", "amount": 210000, "is_capped": false, "bears_fee": false}
      ]
    }
  ],
  "findings": [
    {"finding": "major_work", "year": 2022, "expense": "Repairs", "amount": 300000,
     "life_years": 20, "note": "A new roof, billed as a repair"},
    {"finding": "excluded", "year": 2023, "expense": "Leasing commissions"}
  ]
}
