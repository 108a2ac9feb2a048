{
  "license": {
    "ends": "2035-12-31",
    "proving_days": 30,
    "repair_days": 60,
    "shared_credit_percent": 50,
    "obligations": [
      {
        "id": "rural",
        "scope": "all",
        "milestones": [{"due": "2026-01-01", "target": {"percent": 100}}],
        "sanctions": {
          "notice_days": 10, "cure_days": 20, "term_cut_days": 365, "hold_days": 30, "repeat_days": 20
        }
      }
    ]
  },
  "districts": [
    {"id": "Ashby", "population": 600},
    {"id": "Birchdale", "population": 400}
  ],
  "sites": [
    {"id": "mast", "serves": ["Ashby"], "history": [
      {"on": "2025-01-01", "event": "opened"},
      {"on": "2026-03-01", "event": "failed"},
      {"on": "2026-04-10", "event": "restored"},
      {"on": "2026-04-15", "event": "failed"},
      {"on": "2026-05-20", "event": "restored"}
    ]},
    {"id": "ridge", "serves": ["Birchdale"], "history": [
      {"on": "2025-01-01", "event": "opened"},
      {"on": "2026-05-28", "event": "failed", "excused_through": "2026-06-30"}
    ]}
  ]
}
