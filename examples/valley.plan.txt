As of 2026-07-01
The license ends on 2038-12-31, shortened from 2039-12-31

rural (milestone 2026-11-30): 15,000 by 2026-11-30
  Expected: 10,000
  Open trailer by 2026-09-01: +6,000

national (milestone 2027-12-31): 195,000 by 2027-12-31
  Expected: 196,000
