// Follows a report all the way back to its dossier, and a plan on to its audits, and rules out the
// harms that the specification names. Nothing here runs.
part proofs/guarantees

import time { Date }
import ../rollout { audit }
import ./accuracy { cost_before, credit_on, is_right_report }
import ./coverage { worth }
import ./dossier { District, Dossier, Obligation, Scope, is_named }
import ./enforcement { Milestone }
import ./license { License, population_of }
import ./obligations
import ./promises { is_reached, is_sequel }
import ./replay { people_on, timelines }
import ./report { Report }
import ./sites { Credit }
import ./timeline { Timeline }
import ./units { Day, days_before }
import ./work { Aim }

// `found` is the right report on the dossier, which was read as `license` and replayed as `lines`.
pub spec fn is_sound(
  found: Report,
  given: Dossier,
  license: License,
  lines: [Timeline],
  asked: Day,
) -> Bool {
  license.is_drawn_from(given)
    and is_replay(lines, license)
    and is_right_report(found, license, lines, asked)
}

spec fn is_replay(lines: [Timeline], license: License) -> Bool {
  lines.size == license.obligations.size and every index, line in lines {
    every day: Day { line.on(day).units == people_on(license, index, day) }
  }
}

// So the lemmas below hold for every report that the library makes.
pub proof fn every_audit_is_sound(given: Dossier, on: Date) {
  claim if License.new(given) returns license {
    if timelines(license) returns lines {
      if audit(license, on) returns found {
        is_sound(found, given, license, lines, on.day_number())
      }
    }
  }
}

// One of the dossier's sites names the district, and has this credit on the day.
spec fn is_served(given: Dossier, license: License, id: Str, credit: Credit, day: Day) -> Bool {
  any position, site in given.sites {
    is_named(id, site.serves)
      and position < license.histories.size
      and license.histories[position].credit_on(day) == credit
  }
}

// Each district in the scope counts once, and no other counts at all. The answer is in the units of
// `People`.
spec fn credited_in(given: Dossier, license: License, scope: Scope, day: Day) -> Int {
  opaque
  given.districts.sum(district => credited_for(given, license, district, scope, day))
}

spec fn credited_for(
  given: Dossier,
  license: License,
  district: District,
  scope: Scope,
  day: Day,
) -> Int {
  if not scope.includes(district.id) { return 0 }
  if is_served(given, license, district.id, :full, day) { return district.population * 10_000 }
  if not is_served(given, license, district.id, :discounted, day) { return 0 }
  district.population * given.license.shared_credit_percent.units
}

// The figures behind every standing and cut are the dossier's own, on every day.
pub proof fn each_day_follows_the_dossier(given: Dossier, license: License, index: Size, day: Day) {
  require license.is_drawn_from(given), index < given.license.obligations.size

  spec scope = given.license.obligations[index].scope

  claim people_on(license, index, day) == credited_in(given, license, scope, day)

  prove every at, district in given.districts {
    worth(license.districts[at], credit_on(license, at, day), index, license.shared_percent)
      == credited_for(given, license, district, scope, day)
  } by {
    districts_are_worth_what_is_listed(given, license, index, at, day)
  }
}

pub proof fn reported_figures_follow_the_dossier(
  found: Report,
  given: Dossier,
  license: License,
  lines: [Timeline],
  asked: Day,
  index: Size,
) {
  require is_sound(found, given, license, lines, asked), index < given.license.obligations.size

  spec obligation = given.license.obligations[index]
  spec row = found.obligations[index]

  claim row.id == obligation.id and row.population == given.people_in(obligation.scope)
  claim row.credited.units == credited_in(given, license, obligation.scope, found.on.day_number())

  each_day_follows_the_dossier(given, license, index, found.on.day_number())
}

// Surplus city coverage never cures a rural obligation. One is called met only if its own districts
// reach every target that has fallen due.
pub proof fn only_its_own_districts_meet_an_obligation(
  found: Report,
  given: Dossier,
  license: License,
  lines: [Timeline],
  asked: Day,
  index: Size,
) {
  require is_sound(found, given, license, lines, asked), index < given.license.obligations.size
  require found.obligations[index].standing is :met

  spec obligation = given.license.obligations[index]
  spec day = found.on.day_number()

  claim every milestone in obligation.milestones {
    if milestone.due.day_number() <= day {
      credited_in(given, license, obligation.scope, day)
        >= milestone.target.required_of(given.people_in(obligation.scope))
    }
  }

  each_day_follows_the_dossier(given, license, index, day)
}

// A target that was due was missed for too long, up to `last`.
spec fn is_neglected(given: Dossier, license: License, obligation: Obligation, last: Day) -> Bool {
  opaque
  any milestone in obligation.milestones {
    required = milestone.target.required_of(given.people_in(obligation.scope))
    any first: Day {
      milestone.due.day_number() <= first
        and is_missed_too_long(given, license, obligation, required, first, last)
    }
  }
}

// It was missed on the last day, and on a whole notice and cure period of days since the first. In
// between, it was never met for more than `hold_days` days at a time.
spec fn is_missed_too_long(
  given: Dossier,
  license: License,
  obligation: Obligation,
  required: Int,
  first: Day,
  last: Day,
) -> Bool {
  opaque
  scope = obligation.scope
  sanctions = obligation.sanctions
  first <= last
    and credited_in(given, license, scope, last) < required
    and days_before(last)
        .count(day => day >= first and credited_in(given, license, scope, day) < required)
      >= sanctions.notice_days + sanctions.cure_days
    and every from: Day, through: Day {
      if first <= from and from + sanctions.hold_days <= through <= last {
        any day: Day {
          from <= day <= through and credited_in(given, license, scope, day) < required
        }
      }
    }
}

// A term is never lengthened, and is shortened only for such neglect, on or before the report's
// day.
pub proof fn no_term_is_cut_without_cause(
  found: Report,
  given: Dossier,
  license: License,
  lines: [Timeline],
  asked: Day,
) {
  require is_sound(found, given, license, lines, asked)

  spec granted_until = given.license.ends.day_number()
  spec ends = found.term.ends.day_number()

  claim ends <= granted_until
  claim if ends < granted_until {
    any obligation in given.license.obligations {
      any last: Day {
        last <= found.on.day_number() and is_neglected(given, license, obligation, last)
      }
    }
  }

  costs_come_from_cuts(license.obligations, lines, min(ends, asked + 1), asked)
  costs_come_from_cuts(license.obligations, lines, min(ends + 1, asked + 1), asked)
  prove every index, obligation in given.license.obligations {
    every first: Day, last: Day {
      if license.obligations[index].earns_cut(lines[index], first, last) {
        is_neglected(given, license, obligation, last)
      }
    }
  } by {
    cuts_are_for_neglect(given, license, lines, index)
  }
}

// `plan` claims that its aims are reached once its jobs are done. An audit on an aim's day then
// finds its target met, while the license lasts.
pub proof fn audits_find_aims_reached(
  found: Report,
  later: License,
  lines: [Timeline],
  license: License,
  today: Day,
  aim: Aim,
  day: Date,
) {
  require is_sequel(later, license, today),
    is_reached(aim, later, license, today),
    aim.reached_by == day
  require is_right_report(found, later, lines, day.day_number()), not found.term.has_ended
  claim any row in found.obligations { row.id == aim.obligation and row.credited >= aim.required }
}
