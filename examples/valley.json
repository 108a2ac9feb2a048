{
  "license": {
    "ends": "2039-12-31",
    "proving_days": 90,
    "repair_days": 14,
    "shared_credit_percent": 50,
    "obligations": [
      {
        "id": "national",
        "scope": "all",
        "milestones": [
          {"due": "2025-12-31", "target": {"percent": 70}},
          {"due": "2027-12-31", "target": {"percent": 97.5}}
        ],
        "sanctions": {"notice_days": 30, "cure_days": 180, "term_cut_days": 730}
      },
      {
        "id": "rural",
        "scope": {"districts": ["Ashby", "Birchdale", "Coldwater", "Dunmoor"]},
        "milestones": [
          {"due": "2025-12-31", "target": {"people": 10000}},
          {"due": "2026-11-30", "target": {"percent": 75}}
        ],
        "sanctions": {"notice_days": 30, "cure_days": 120, "term_cut_days": 365}
      }
    ]
  },
  "districts": [
    {"id": "Central", "population": 120000},
    {"id": "Harbor", "population": 60000},
    {"id": "Ashby", "population": 8000},
    {"id": "Birchdale", "population": 6000},
    {"id": "Coldwater", "population": 4000},
    {"id": "Dunmoor", "population": 2000}
  ],
  "sites": [
    {"id": "tower", "serves": ["Central", "Harbor"], "history": [
      {"on": "2025-02-01", "event": "opened"},
      {"on": "2026-03-10", "event": "failed"},
      {"on": "2026-03-15", "event": "restored"}
    ]},
    {"id": "rooftop", "serves": ["Central"], "history": [
      {"on": "2025-04-01", "event": "opened"}
    ]},
    {"id": "ashby-mast", "serves": ["Ashby"], "history": [
      {"on": "2025-06-01", "event": "opened"}
    ]},
    {"id": "trailer", "serves": ["Birchdale"], "history": [
      {"on": "2025-12-20", "event": "opened"},
      {"on": "2026-01-15", "event": "closed"}
    ]},
    {"id": "ridge", "serves": ["Coldwater"], "history": [
      {"on": "2026-04-01", "event": "opened"},
      {"on": "2026-04-01", "event": "shared"}
    ]},
    {"id": "birchdale-mast", "serves": ["Birchdale"], "history": [
      {"on": "2026-12-01", "event": "opened"}
    ]}
  ]
}
