// Lemmas for the claims in ../guarantees.stet.
part of guarantees

proof fn sites_serve_what_is_listed(
  given: Dossier,
  license: License,
  at: Size,
  day: Day,
  credit: Credit,
) {
  require license.has_sites_of(given), at < given.districts.size
  claim replay.sites_on(license, day).any(site => site.credit == credit and site.serves.has(at))
    == is_served(given, license, given.districts[at].id, credit, day)
}

proof fn districts_are_worth_what_is_listed(
  given: Dossier,
  license: License,
  index: Size,
  at: Size,
  day: Day,
) {
  require license.is_drawn_from(given),
    index < given.license.obligations.size,
    at < given.districts.size

  spec scope = given.license.obligations[index].scope

  claim worth(license.districts[at], credit_on(license, at, day), index, license.shared_percent)
    == credited_for(given, license, given.districts[at], scope, day)

  sites_serve_what_is_listed(given, license, at, day, :full)
  sites_serve_what_is_listed(given, license, at, day, :discounted)
}

proof fn costs_come_from_cuts(
  duties: [obligations.Obligation],
  lines: [Timeline],
  limit: Int,
  asked: Day,
) {
  require duties.size == lines.size, limit <= asked + 1
  claim cost_before(duties, lines, limit) >= 0
  claim cost_before(duties, lines, limit) == 0 or any index, duty in duties {
    any first: Day, day: Day { day < limit and duty.earns_cut(lines[index], first, day) }
  }
}

proof fn it_was_missed_too_long(
  given: Dossier,
  license: License,
  obligation: Obligation,
  milestone: Milestone,
  line: Timeline,
  first: Day,
  last: Day,
) {
  spec sanctions = obligation.sanctions
  spec required = milestone.required.units

  require every day: Day {
    line.on(day).units == credited_in(given, license, obligation.scope, day)
  }

  require milestone.stays_missed(line, sanctions.hold_days, first, last)
  require milestone.days_missed(line, first, last) >= sanctions.notice_days + sanctions.cure_days

  claim is_missed_too_long(given, license, obligation, required, first, last)
}

proof fn cuts_are_for_neglect(given: Dossier, license: License, lines: [Timeline], index: Size) {
  require license.is_drawn_from(given),
    is_replay(lines, license),
    index < given.license.obligations.size

  spec obligation = given.license.obligations[index]

  claim every first: Day, last: Day {
    if license.obligations[index].earns_cut(lines[index], first, last) {
      is_neglected(given, license, obligation, last)
    }
  }

  prove every day: Day {
    people_on(license, index, day) == credited_in(given, license, obligation.scope, day)
  } by {
    each_day_follows_the_dossier(given, license, index, day)
  }

  prove every first: Day, last: Day {
    if license.obligations[index].earns_cut(lines[index], first, last) {
      is_neglected(given, license, obligation, last)
    }
  } by {
    if license.obligations[index].milestone_on(first) is some(milestone) {
      it_was_missed_too_long(given, license, obligation, milestone, lines[index], first, last)
      prove any listed in obligation.milestones {
        listed.due.day_number() == milestone.due
          and listed.target.required_of(given.people_in(obligation.scope))
            == milestone.required.units
      }
    }
  }
}
