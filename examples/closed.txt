2021 expenses      Amount  Recoverable  Deferred   Excluded  For vacancies
Upkeep         100,000.00   100,000.00      0.00       0.00           0.00
Commissions     20,000.00         0.00      0.00  20,000.00           0.00

2021 charge        Stated    Restated
Capped costs   120,000.00  100,000.00
Shared costs   120,000.00  100,000.00
Store's share   30,000.00   25,000.00

2022 expenses      Amount  Recoverable  Deferred  Excluded  For vacancies
Upkeep         120,000.00   120,000.00      0.00      0.00           0.00

2022 charge                   Stated    Restated
Capped costs              120,000.00  120,000.00
Cap                       126,000.00  105,000.00
Less costs above the cap           -   15,000.00
Shared costs              120,000.00  105,000.00
Store's share              30,000.00   26,250.00

2023 expenses      Amount  Recoverable  Deferred  Excluded  For vacancies
Upkeep         126,000.00   126,000.00      0.00      0.00           0.00

2023 charge                   Stated    Restated
Capped costs              126,000.00  126,000.00
Cap                       126,000.00  110,250.00
Less costs above the cap           -   15,750.00
Shared costs              126,000.00  110,250.00
Store's share              31,500.00   27,562.50

Year       Paid       Owed    Refund
2021  30,000.00  25,000.00    closed
2022  30,000.00  26,250.00  3,750.00
2023  31,500.00  27,562.50  3,937.50

The landlord owes the store 7,687.50.
The landlord pays for the audit.
Paid is assumed, not given, for 2021, 2022, 2023.
