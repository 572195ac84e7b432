#!/usr/bin/env python3
# Runs two very large audits through the built program, $PROGRAM, and checks their totals.
import json
import os
import subprocess


def restate(year_count, expense_count, life_years):
    """Each expense is 400.00, of which a finding spreads half. The store has a quarter."""
    years = range(year_count)
    names = [f"Expense {number}" for number in range(expense_count)]
    audit = {
        "lease": {"base_years": [0], "cap": {"kind": "compounded", "percent": 100}},
        "years": [
            {"year": year, "store_area": 1, "center_area": 4, "occupancy": 90,
             "expenses": [{"name": name, "amount": 400} for name in names]}
            for year in years
        ],
        "findings": [
            {"finding": "major_work", "year": year, "expense": name, "amount": 200,
             "life_years": life_years}
            for year in years for name in names
        ],
    }
    run = subprocess.run([os.environ["PROGRAM"]], input=json.dumps(audit), text=True,
                         stdout=subprocess.PIPE, check=True)

    # The net refund is the store's share of what's still deferred at the end.
    years_left = sum(max(life_years - 1 - age, 0) for age in years)
    refund = expense_count * 50 * years_left / life_years
    expected = f"The landlord owes the store {refund:,.2f}."
    assert expected in run.stdout, f"expected {expected!r}, but got {run.stdout[-200:]!r}"


restate(year_count=50, expense_count=2000, life_years=25)
restate(year_count=10_000, expense_count=1, life_years=5000)  # every year that's allowed
