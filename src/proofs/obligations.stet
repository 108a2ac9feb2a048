// Lemmas for the claims in ../obligations.stet.
part of obligations

// The rules, which go by a shortfall's first day alone, agree with what was found of it.
pub proof fn it_follows_the_rules(
  obligation: Obligation,
  found: Shortfall,
  timeline: Timeline,
  day: Day,
) {
  require obligation.has_shortfall(found, timeline, day)

  spec began = found.began()
  spec clock = obligation.clock(timeline, began, found.last())

  claim obligation.milestone_on(began) == found.milestone
  claim every each: Day {
    if each <= day {
      obligation.falls_short(timeline, began, each)
        == (began <= each <= found.last() and timeline.is_short(each, found.milestone.required))
    }
  }

  claim found.clock_on(found.last() + 1) == clock + 1
  claim found.is_warned() == (clock >= obligation.sanctions.notice_days)
  claim found.is_sanctioned()
    == (clock >= obligation.sanctions.notice_days + obligation.sanctions.cure_days)

  enforcement.its_clock_is_right(found, timeline, found.last() + 1)
  enforcement.one_more_day(found.milestone, timeline, began, found.last())
}

proof fn its_cuts_are_earned(
  obligation: Obligation,
  found: Shortfall,
  timeline: Timeline,
  day: Day,
  limit: Int,
) {
  require obligation.has_shortfall(found, timeline, day), limit <= day + 1
  claim found.cuts_before(limit) == obligation.cuts_before(timeline, found.began(), limit)
  decreases limit - found.began()

  if limit > found.began() {
    its_cuts_are_earned(obligation, found, timeline, day, limit - 1)
    it_follows_the_rules(obligation, found, timeline, day)
    units.days_go_by(limit - 1)
    prove obligation.cuts_before(timeline, found.began(), limit)
      == obligation.cuts_before(timeline, found.began(), limit - 1)
        + if obligation.earns_cut(timeline, found.began(), limit - 1) { 1 } else { 0 }
    enforcement.its_clock_is_right(found, timeline, limit - 1)
    enforcement.one_more_day(found.milestone, timeline, found.began(), limit - 1)
    enforcement.cuts_are_counted(found.sanctions, found.clock_on(limit - 1))
  }
}

// Adding up the shortfalls is the same as adding up the days on which they began.
proof fn sum_by_first_day(found: [Shortfall], cost: fn(Day) -> Int, limit: Int) {
  require every j in 0..found.size {
    every i in 0..j { found[i].began() < found[j].began() }
  }

  require limit <= units.earliest_day or Day.of(limit - 1) is not none
  require every day: Day {
    day >= limit or cost(day) == 0 or any each in found { each.began() == day }
  }

  claim days_before(limit).sum(cost)
    == found.sum(each => if each.began() < limit { cost(each.began()) } else { 0 })
  decreases limit - units.earliest_day

  if limit > units.earliest_day {
    sum_by_first_day(found, cost, limit - 1)
    units.days_go_by(limit - 1)
    if found.find_where(each => each.began() == limit - 1) is some(at) {
      sum_differs_at(
        found,
        at,
        each => if each.began() < limit { cost(each.began()) } else { 0 },
        each => if each.began() < limit - 1 { cost(each.began()) } else { 0 },
      )
    }
  }
}
