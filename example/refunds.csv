order,parcel,goods,date,amount
1001,,,2026-02-20,500.00
1002,2,furniture,2026-04-02,1250.00
