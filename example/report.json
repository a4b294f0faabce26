{
  "as_of": "2026-09-30",
  "reports": [
    {
      "region": "Northland",
      "standing": {
        "status": "required",
        "trigger": {
          "type": "sale",
          "sale": {
            "order": "1004",
            "parcel": "2",
            "date": "2026-06-10",
            "region": "Northland",
            "channel": "marketplace",
            "goods": "furniture",
            "amount": 18000.00
          },
          "measured_from": "2026-01-01",
          "met_on": "2026-06-10",
          "totals": {
            "sales": 100500.00,
            "transactions": 2
          }
        },
        "deadline": "2026-08-01"
      }
    },
    {
      "region": "Eastland",
      "standing": {
        "status": "approaching",
        "measured_from": "2025-10-01",
        "totals": {
          "sales": 41250.00,
          "transactions": 1
        },
        "headroom": {
          "sales": {
            "left": 8749.99
          },
          "transactions": "no_limit"
        }
      }
    },
    {
      "region": "Southland",
      "standing": {
        "status": "below",
        "measured_from": "2025-12-01",
        "totals": {
          "sales": 7400.00,
          "transactions": 1
        },
        "headroom": {
          "sales": {
            "left": 492600.00
          },
          "transactions": {
            "left": 99
          }
        }
      }
    },
    {
      "region": "Westland",
      "standing": {
        "status": "required",
        "trigger": {
          "type": "presence",
          "region": "Westland",
          "kind": "staff",
          "since": "2026-09-01",
          "label": "Ann Lee"
        },
        "deadline": "2026-09-01"
      }
    }
  ]
}
