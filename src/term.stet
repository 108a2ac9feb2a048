// Works out when the license ends, once its sanctions are taken off.
import ./units { Day, Days }

pub data Cut { on: Day, days: Days }

pub spec fn days_lost_before(cuts: [Cut], day: Int) -> Int {
  cuts.sum(cut => if cut.on < day { cut.days } else { 0 })
}

// Returns the license's last day. A cut that's longer than what's left ends the license on the day
// of the cut, and one that's dated after the license has ended does nothing.
pub fn last_day(granted_until: Day, cuts: [Cut]) -> Day {
  // The license lasts for exactly as long as the cuts already made allow.
  claim result <= granted_until - days_lost_before(cuts, result)
  claim result + 1 > granted_until - days_lost_before(cuts, result + 1)

  // It's never lengthened, and never ends before a cut has been made.
  claim result <= granted_until
  claim result == granted_until or any cut in cuts { cut.on <= result }

  in_order = cuts.sorted_by(cut => cut.on)
  var end = granted_until
  for at, cut in in_order {
    invariant end <= granted_until - days_lost_before(in_order[..at], end)
    invariant end + 1 > granted_until - days_lost_before(in_order[..at], end + 1)

    if cut.on <= end { end = max(end - cut.days, cut.on) }
  }

  end
}
