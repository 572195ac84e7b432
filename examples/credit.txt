2021 expenses      Amount  Recoverable    Deferred  Excluded  For vacancies
Upkeep         100,000.00   100,000.00        0.00      0.00           0.00
Roof           300,000.00    15,000.00  285,000.00      0.00           0.00

2021 charge                        Stated    Restated
Capped costs                   400,000.00  115,000.00
Shared costs                   400,000.00  115,000.00
Store's share                  100,000.00   28,750.00
Center's works still deferred           -  285,000.00

2022 expenses      Amount  Recoverable  Deferred  Excluded  For vacancies
Upkeep         120,000.00   120,000.00      0.00      0.00           0.00

2022 charge                                      Stated    Restated
Earlier works' installments, included below           -   15,000.00
Capped costs                                 120,000.00  135,000.00
Shared costs                                 120,000.00  135,000.00
Store's share                                 30,000.00   33,750.00
Center's works still deferred                         -  270,000.00

2023 expenses      Amount  Recoverable  Deferred  Excluded  For vacancies
Upkeep         126,000.00   126,000.00      0.00      0.00           0.00

2023 charge                                      Stated    Restated
Earlier works' installments, included below           -   15,000.00
Capped costs                                 126,000.00  141,000.00
Shared costs                                 126,000.00  141,000.00
Store's share                                 31,500.00   35,250.00
Center's works still deferred                         -  255,000.00

Year        Paid       Owed    Credit  Refund
2021  100,000.00  28,750.00      0.00  closed
2022   30,000.00  33,750.00  3,750.00    0.00
2023   31,500.00  35,250.00  3,750.00    0.00

Neither side owes the other.
The store pays for the audit.
Paid is assumed, not given, for 2021, 2022, 2023.
