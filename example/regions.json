[
  {
    "name": "Northland",
    "threshold": {"sales": {"more_than": 100000}, "transactions": {"at_least": 200}},
    "period": {"kind": "year_to_date"},
    "deadline": {"first_of_month_after_days": 30},
    "refunds": "deducted"
  },
  {
    "name": "Eastland",
    "threshold": {"sales": {"at_least": 50000}},
    "period": {"kind": "rolling", "months": 12},
    "deadline": {"days_after": 30},
    "marketplace_sales": "excluded",
    "excluded_goods": ["food"],
    "refunds": "deducted"
  },
  {
    "name": "Southland",
    "threshold": {"sales": {"more_than": 500000}, "transactions": {"more_than": 100}, "needs": "both"},
    "period": {"kind": "completed", "months": 12, "tested": "quarterly", "first_month": 3},
    "deadline": {"days_after": 30},
    "presence": ["staff", "stock"]
  },
  {
    "name": "Westland",
    "threshold": {"sales": {"more_than": 100000}},
    "period": {"kind": "completed", "months": 12, "tested": "yearly"},
    "deadline": "first_of_next_year"
  }
]
