// Works out when the license ends, once its sanctions are taken off.
import ./enforcement { Shortfall, days_lost_before }
import ./units { Day, earliest_day }

// Returns the license's last day. A cut that's longer than what's left ends the license on the day
// of the cut, and one that's dated after the license has ended does nothing.
pub fn end_after_cuts(granted_until: Day, shortfalls: [Shortfall]) -> Day {
  // The license lasts for exactly as long as the cuts already made allow.
  claim result <= granted_until - days_lost_before(shortfalls, result)
  claim result + 1 > granted_until - days_lost_before(shortfalls, result + 1)

  // It's never lengthened, and never ends before a cut has been made.
  claim result <= granted_until
  claim result == granted_until or days_lost_before(shortfalls, result + 1) > 0

  // A search only has to count the cuts, so those after the license has ended cost no time.
  var reached: Day = earliest_day, unreached = granted_until + 1
  while unreached - reached > 1 {
    // The license lasts until the one day, and not until the other.
    invariant reached <= granted_until - days_lost_before(shortfalls, reached)
    invariant unreached > granted_until - days_lost_before(shortfalls, unreached)

    day = reached + (unreached - reached) / 2
    if lasts_until(day, granted_until, shortfalls) { reached = day } else { unreached = day }
  }

  reached
}

fn lasts_until(day: Day, granted_until: Day, shortfalls: [Shortfall]) -> Bool {
  claim result == (day <= granted_until - days_lost_before(shortfalls, day))

  var spare = granted_until - day
  for at, shortfall in shortfalls {
    invariant spare == granted_until - day - days_lost_before(shortfalls[..at], day)

    if spare < 0 { return false }
    spare -= shortfall.cuts_before(day) * shortfall.sanctions.term_cut_days
  }

  spare >= 0
}
