As of 2027-01-08
The license ends on 2038-12-31, shortened from 2039-12-31

national: met
  Credited: 190,000 of 200,000 people
  Required since 2025-12-31: 140,000
  Required from 2027-12-31: 195,000, a gap of 5,000, which these districts would close:
    Birchdale +6,000 (unserved)
  Shortfall from 2026-03-10 (milestone 2025-12-31): no warning, cured on 2026-03-15

rural: warned, in its cure period
  Credited: 10,000 of 20,000 people
  Required since 2026-11-30: 15,000, a gap of 5,000, which these districts would close:
    Birchdale +6,000 (unserved)
  Shortfall from 2025-12-31 (milestone 2025-12-31): warned on 2026-01-30, term cut by 365 days on 2026-05-30, cured on 2026-06-30
  Shortfall from 2026-11-30 (milestone 2026-11-30): warned on 2026-12-30, cure period ending on 2027-04-29

Sites without full credit
  trailer: off
  ridge: shared
  birchdale-mast: proving, counts from 2027-03-01
