Renewal     Rung was  Rung now  Ordinary  Premium was  Premium now
2023-01-01         3         3    600.00       600.00       600.00
2024-01-01         4         4    550.00       550.00       550.00
2025-01-01         2         5    520.00       880.00       520.00
2026-01-01         0         5    500.00      1250.00       500.00
Total                            2170.00      3280.00      2170.00

Accident    Date        Driver  Decision     Surcharge was  Surcharge now
roundabout  2024-10-14  Ann     now cleared         610.00           0.00
car-park    2025-03-08  Bo      at fault            500.00           0.00

car-park costs Bo 500.00 less, since the decision on an earlier accident changed.

Member  Ordinary  Surcharge     Paid  To settle
Ann       529.17       0.00  1139.17  gets 610.00
Bo       1039.17       0.00  1539.17  gets 500.00
Cy        601.66       0.00   601.66  nothing

The insurer refunds 1110.00.
