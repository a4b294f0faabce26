As of 2026-09-30

Northland: required
  Trigger:  marketplace order 1004, parcel 2, on 2026-06-10
  Counted:  100,500.00 in 2 transactions, from 2026-01-01 to 2026-06-10
  Deadline: 2026-08-01

Eastland: approaching
  Counted:  41,250.00 in 1 transaction, since 2025-10-01
  Headroom: 8,749.99 of sales

Southland: below threshold
  Counted:  7,400.00 in 1 transaction, since 2025-12-01
  Headroom: 492,600.00 of sales; 99 transactions

Westland: required
  Trigger:  staff (Ann Lee) since 2026-09-01
  Deadline: 2026-09-01
