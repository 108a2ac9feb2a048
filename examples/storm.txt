As of 2026-06-01
The license ends on 2032-12-31, shortened from 2035-12-31

rural: met
  Credited: 1,000 of 1,000 people
  Required since 2026-01-01: 1,000
  Shortfall from 2026-03-01 (milestone 2026-01-01): warned on 2026-03-11, term cut by 365 days on 2026-03-31, cured on 2026-05-20 if it holds through 2026-06-19
    Reopened on 2026-04-15
    Cut again on 2026-04-25, 2026-05-15

Excused sites
  ridge: through 2026-06-30
