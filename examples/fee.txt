2022 expenses      Amount  Recoverable    Deferred  Excluded  For vacancies
Cleaning        80,000.00    80,000.00        0.00      0.00      20,000.00
Repairs        340,000.00    55,000.00  285,000.00      0.00           0.00
Taxes          200,000.00   200,000.00        0.00      0.00           0.00

2022 charge                             Stated    Restated
Fee-bearing costs                   440,000.00  140,000.00
Fee rate                                   10%         10%
Administrative fee, included below   44,000.00   14,000.00
Capped costs                        484,000.00  169,000.00
Uncapped costs                      200,000.00  200,000.00
Shared costs                        684,000.00  369,000.00
Store's share                       171,000.00   92,250.00
Center's works still deferred                -  285,000.00

2023 expenses            Amount  Recoverable  Deferred   Excluded  For vacancies
Cleaning             110,000.00   110,000.00      0.00       0.00           0.00
Repairs               70,000.00    70,000.00      0.00       0.00           0.00
Leasing commissions   24,000.00         0.00      0.00  24,000.00           0.00
Taxes                210,000.00   210,000.00      0.00       0.00           0.00

2023 charge                                      Stated    Restated
Fee-bearing costs                            204,000.00  180,000.00
Fee rate                                            10%         10%
Administrative fee, included below            20,400.00   18,000.00
Earlier works' installments, included below           -   15,000.00
Capped costs                                 224,400.00  213,000.00
Cap                                          508,200.00  177,450.00
Less costs above the cap                              -   35,550.00
Uncapped costs                               210,000.00  210,000.00
Shared costs                                 434,400.00  387,450.00
Store's share                                108,600.00   96,862.50
Center's works still deferred                         -  270,000.00

Year        Paid       Owed     Refund
2022  171,000.00  92,250.00  78,750.00
2023  108,600.00  96,862.50  11,737.50

The landlord owes the store 90,487.50.
The landlord pays for the audit.
Paid is assumed, not given, for 2022, 2023.
