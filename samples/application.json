{
  "date": "2027-01-08",
  "rent": 1900,
  "vouchers": [{ "monthly": 450, "expires": "2027-12-31" }],
  "applicants": [
    {
      "name": "Ann Okafor",
      "stubs": [
        { "employer": "Acme Inc.", "date": "2026-12-04", "gross": 1200, "net": 961.18 },
        { "employer": "Acme Inc.", "date": "2026-12-18", "gross": 1700, "net": 1322.40, "bonus": 500 },
        { "employer": "Acme Inc.", "date": "2026-12-31", "gross": 1200, "net": 961.18 }
      ],
      "statements": [
        {
          "account_number": "CU 4471",
          "date": "2027-01-05",
          "balance": 2150.75,
          "deposits": [
            { "from": "ADP WAGES 1204", "date": "2026-12-04", "amount": 961.18 },
            { "from": "ADP WAGES 1218", "date": "2026-12-18", "amount": 1322.40 },
            { "from": "ADP WAGES 1231", "date": "2027-01-04", "amount": 961.18 },
            { "from": "Holiday gift", "date": "2026-12-24", "amount": 300, "one_time": true }
          ]
        }
      ]
    },
    {
      "name": "Bo Lindqvist",
      "statements": [
        {
          "account_number": "FN 0923",
          "date": "2027-01-06",
          "balance": 640,
          "deposits": [
            { "from": "CITY RIDES", "date": "2026-10-14", "amount": 512.30 },
            { "from": "CITY RIDES", "date": "2026-10-19", "amount": 288.15 },
            { "from": "CITY RIDES", "date": "2026-11-23", "amount": 701 },
            { "from": "CITY RIDES", "date": "2026-12-12", "amount": 455.80 },
            { "from": "CITY RIDES", "date": "2027-01-02", "amount": 530.45 }
          ]
        }
      ]
    }
  ],
  "guarantors": [
    {
      "name": "Cy Okafor",
      "stubs": [
        { "employer": "County Schools", "date": "2026-10-30", "gross": 7400, "net": 5310.22 },
        { "employer": "County Schools", "date": "2026-11-30", "gross": 7400, "net": 5310.22 },
        { "employer": "County Schools", "date": "2026-12-31", "gross": 7400, "net": 5310.22 }
      ]
    }
  ]
}
