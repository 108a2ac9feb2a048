{
  "on": "2027-01-08",
  "term": {
    "granted_until": "2039-12-31",
    "ends": "2038-12-31",
    "has_ended": false
  },
  "obligations": [
    {
      "id": "national",
      "standing": "met",
      "population": 200000,
      "credited": 190000.0000,
      "current": {
        "due": "2025-12-31",
        "required": 140000.0000,
        "gap": 0.0000,
        "districts": []
      },
      "next": {
        "due": "2027-12-31",
        "required": 195000.0000,
        "gap": 5000.0000,
        "districts": [
          {
            "id": "Birchdale",
            "is_unserved": true,
            "gain": 6000.0000
          }
        ]
      },
      "shortfalls": [
        {
          "milestone": "2025-12-31",
          "began": "2026-03-10",
          "stage": "in_notice",
          "cured_on": "2026-03-15",
          "term_cut_days": 0
        }
      ]
    },
    {
      "id": "rural",
      "standing": "in_cure",
      "population": 20000,
      "credited": 10000.0000,
      "current": {
        "due": "2026-11-30",
        "required": 15000.0000,
        "gap": 5000.0000,
        "districts": [
          {
            "id": "Birchdale",
            "is_unserved": true,
            "gain": 6000.0000
          }
        ]
      },
      "shortfalls": [
        {
          "milestone": "2025-12-31",
          "began": "2025-12-31",
          "stage": "sanctioned",
          "warning_on": "2026-01-30",
          "cure_by": "2026-05-30",
          "cured_on": "2026-06-30",
          "term_cut_days": 365
        },
        {
          "milestone": "2026-11-30",
          "began": "2026-11-30",
          "stage": "warned",
          "warning_on": "2026-12-30",
          "cure_by": "2027-04-29",
          "term_cut_days": 0
        }
      ]
    }
  ],
  "sites": [
    {
      "id": "tower",
      "status": "credited"
    },
    {
      "id": "rooftop",
      "status": "credited"
    },
    {
      "id": "ashby-mast",
      "status": "credited"
    },
    {
      "id": "trailer",
      "status": "off"
    },
    {
      "id": "ridge",
      "status": "shared"
    },
    {
      "id": "birchdale-mast",
      "status": "proving",
      "counts_from": "2027-03-01"
    }
  ]
}
