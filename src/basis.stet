// Works out what an audit and a plan both start from: the people so far, the term and the day.
part proofs/basis

import time { Date }
import ./accuracy { cost_before, is_last_day }
import ./enforcement { Shortfall, days_lost_before }
import ./license { License }
import ./obligations { Obligation }
import ./replay
import ./report { Term }
import ./term { end_after_cuts }
import ./timeline { Timeline }
import ./units { Day, date_of }

pub data Basis {
  timelines: List<Timeline>,  // Each obligation's people on every day.
  today: Day,                 // The day that was asked for, unless the license ended before it.
  ends: Day,                  // The license's last day.
  term: Term,                 // The term, as a report or a plan shows it.
}

pub fn Basis.new(license: License, on: Date) -> Basis {
  claim identical(result.timelines, replay.timelines(license))
  claim is_last_day(result.ends, license, result.timelines, on.day_number())
  claim result.today == min(on.day_number(), result.ends)

  asked = on.day_number()
  timelines = replay.timelines(license)
  ends = last_day(license, timelines, asked)
  term = Term {
    granted_until: date_of(license.granted_until),
    ends: date_of(ends),
    has_ended: asked > ends,
  }

  Basis { timelines, today: min(asked, ends), ends, term }
}

// Returns the license's last day, once the cuts of all its obligations are taken off.
fn last_day(license: License, timelines: [Timeline], asked: Day) -> Day {
  proved require timelines.size == license.obligations.size
  claim is_last_day(result, license, timelines, asked)

  var sanctioned = List<Shortfall>()
  for index, obligation in license.obligations {
    invariant every limit: Int {
      days_lost_before(sanctioned, limit)
        == cost_before(license.obligations[..index], timelines, min(limit, asked + 1))
    }

    found = obligation.shortfalls(timelines[index], asked)
    prove every limit: Int {
      days_lost_before(found, limit)
        == obligation.cost_before(timelines[index], min(limit, asked + 1))
    } by {
      obligations.cuts_add_up(obligation, found, timelines[index], asked, limit)
    }

    earned = found.filter(shortfall => shortfall.is_sanctioned())
    prove every limit: Int {
      days_lost_before(earned, limit) == days_lost_before(found, limit)
    } by {
      only_the_sanctioned_cost(obligation, found, timelines[index], asked, limit)
    }

    sanctioned.append(earned)
  }

  end_after_cuts(license.granted_until, sanctioned)
}
