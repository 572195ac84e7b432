#!/usr/bin/env python3
# Runs two very large audits through the built program, $PROGRAM, with and without a fee and closed
# years, and checks their totals.
import json
import os
import subprocess


def restate(year_count, expense_count, life_years, fee_percent, first_open_year):
    """Each expense is 400.00, of which a finding spreads half. The store has a quarter."""
    years = range(year_count)
    names = [f"Expense {number}" for number in range(expense_count)]
    audit = {
        "lease": {"base_years": [0], "cap": {"kind": "compounded", "percent": 100}},
        "years": [
            {"year": year, "store_area": 1, "center_area": 4, "occupancy": 90,
             "expenses": [{"name": name, "amount": 400} for name in names]}
            for year in years
        ],
        "findings": [
            {"finding": "major_work", "year": year, "expense": name, "amount": 200,
             "life_years": life_years}
            for year in years for name in names
        ],
    }
    if fee_percent is not None:
        audit["lease"]["admin_fee"] = {"percent": fee_percent, "on_major_works": True}
    if first_open_year is not None:
        audit["first_open_year"] = first_open_year
    run = subprocess.run([os.environ["PROGRAM"]], input=json.dumps(audit), text=True,
                         stdout=subprocess.PIPE, check=True)

    def share(cents):
        fee = cents * (fee_percent or 0) // 100
        return (cents + fee + 2) // 4

    # Each year has its own upkeep, and an installment from every year whose work is still alive.
    def owed(year, works_from=0):
        installments = min(year - works_from + 1, life_years)
        return share(expense_count * (20_000 + 20_000 // life_years * installments))

    closed = first_open_year or 0
    paid = share(expense_count * 40_000)
    ahead = sum(paid - owed(year) for year in years[:closed])
    extras = sum(owed(year) - owed(year, works_from=closed) for year in years[closed:])
    refund = sum(paid - owed(year) for year in years[closed:]) + min(ahead, extras)
    expected = f"The landlord owes the store {refund / 100:,.2f}."
    assert expected in run.stdout, f"expected {expected!r}, but got {run.stdout[-200:]!r}"


for fee, first_open in [(None, None), (10, None), (10, 20)]:
    terms = {"fee_percent": fee, "first_open_year": first_open}
    restate(year_count=50, expense_count=2000, life_years=25, **terms)
    restate(year_count=10_000, expense_count=1, life_years=5000, **terms)  # every year
