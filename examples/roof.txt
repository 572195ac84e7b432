2022 expenses      Amount  Recoverable    Deferred  Excluded  For vacancies
Cleaning        80,000.00    80,000.00        0.00      0.00      20,000.00
Repairs        340,000.00    55,000.00  285,000.00      0.00           0.00
Taxes          200,000.00   200,000.00        0.00      0.00           0.00

2022 charge                        Stated    Restated
Capped costs                   440,000.00  155,000.00
Uncapped costs                 200,000.00  200,000.00
Shared costs                   640,000.00  355,000.00
Store's share                  160,000.00   88,750.00
Center's works still deferred           -  285,000.00

2023 expenses            Amount  Recoverable  Deferred   Excluded  For vacancies
Cleaning             110,000.00   110,000.00      0.00       0.00           0.00
Repairs               70,000.00    70,000.00      0.00       0.00           0.00
Leasing commissions   24,000.00         0.00      0.00  24,000.00           0.00
Taxes                210,000.00   210,000.00      0.00       0.00           0.00

2023 charge                                      Stated    Restated
Earlier works' installments, included below           -   15,000.00
Capped costs                                 204,000.00  195,000.00
Cap                                          462,000.00  162,750.00
Less costs above the cap                              -   32,250.00
Uncapped costs                               210,000.00  210,000.00
Shared costs                                 414,000.00  372,750.00
Store's share                                103,500.00   93,187.50
Center's works still deferred                         -  270,000.00

Year        Paid       Owed     Refund
2022  160,000.00  88,750.00  71,250.00
2023  103,500.00  93,187.50  10,312.50

The landlord owes the store 81,562.50.
The landlord pays for the audit.
Paid is assumed, not given, for 2022, 2023.
