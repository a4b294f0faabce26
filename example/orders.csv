order,parcel,date,region,channel,goods,amount
1001,1,2026-02-03,Northland,direct,furniture,61000.00
1002,1,2026-03-11,Eastland,direct,furniture,30000.00
1002,1,2026-03-11,Eastland,direct,food,9000.00
1002,2,2026-03-14,Eastland,direct,furniture,12500.00
1003,1,2026-04-20,Eastland,marketplace,furniture,25000.00
1004,1,2026-06-08,Northland,marketplace,furniture,22000.00
1004,2,2026-06-10,Northland,marketplace,furniture,18000.00
1005,1,2026-07-01,Southland,direct,furniture,7400.00
1006,1,2026-08-19,Westland,direct,furniture,3100.00
