// Lemmas for the claims in ../audit.stet.
part of audit

// Serving every district would reach all of an obligation's people.
proof fn gains_make_up_the_rest(license: License, obligation: Int, day: Day) {
  claim people_on(license, obligation, day)
      + range_list(0, license.districts.size).sum(index => gain_on(license, obligation, index, day))
    == population_of(license.districts, obligation) * 10_000
}

// Adding up the chosen openings is the same as adding up the districts that they're in.
proof fn gains_by_district(chosen: [Opening], license: License, obligation: Int, day: Day) {
  require are_openings(chosen, license, obligation, day)
  claim total_gain(chosen) == range_list(0, license.districts.size).sum(index => {
    if chosen.any(each => each.district == index) {
      gain_on(license, obligation, index, day)
    } else {
      0
    }
  })

  if chosen.last() is some(last) {
    before = chosen[..chosen.size - 1]
    gains_by_district(before, license, obligation, day)
    sum_differs_at(
      range_list(0, license.districts.size),
      last.district,
      index => if chosen.any(each => each.district == index) {
        gain_on(license, obligation, index, day)
      } else {
        0
      },
      index => if before.any(each => each.district == index) {
        gain_on(license, obligation, index, day)
      } else {
        0
      },
    )
  }
}

proof fn serving_adds_the_gains(
  chosen: [Opening],
  suggested: [report.District],
  license: License,
  obligation: Int,
  day: Day,
) {
  require are_openings(chosen, license, obligation, day), suggested.size == chosen.size
  require every at, each in chosen { suggested[at].id == license.district_ids[each.district] }
  claim people_if_served(license, obligation, day, suggested)
    == people_on(license, obligation, day) + total_gain(chosen)

  gains_by_district(chosen, license, obligation, day)
  prove every index, id in license.district_ids {
    suggested.any(each => each.id == id) == chosen.any(each => each.district == index)
  }
}

proof fn reopenings_are_right(
  dates: [Date],
  obligation: Obligation,
  found: Shortfall,
  timeline: Timeline,
  day: Day,
) {
  require obligation.has_shortfall(found, timeline, day), dates.size == found.spells.size - 1
  require every index, date in dates { date.day_number() == found.spells[index + 1].first }
  claim are_reopenings(dates, obligation, timeline, found.began(), found.last())

  prove every each: Day {
    (any date in dates { date.day_number() == each })
      == (found.began() < each <= found.last()
        and timeline.is_short(each, found.milestone.required)
        and not timeline.is_short(each - 1, found.milestone.required))
  } by {
    enforcement.spells_begin_at_relapses(found, timeline, each)
  }
}

proof fn further_cuts_are_right(
  dates: [Date],
  obligation: Obligation,
  found: Shortfall,
  timeline: Timeline,
  day: Day,
) {
  require obligation.has_shortfall(found, timeline, day)
  require dates.size == max(found.cuts_before(found.last() + 1) - 1, 0)
  require found.sanctions.repeat_days is not some(interval) or every index, date in dates {
    date.day_number() == found.day_at(
      found.sanctions.notice_days + found.sanctions.cure_days + (index + 1) * interval
    )
  }

  spec clock = obligation.clock(timeline, found.began(), found.last())

  claim are_further_cuts(dates, obligation, timeline, found.began(), clock)

  obligations.it_follows_the_rules(obligation, found, timeline, day)
  if found.sanctions.repeat_days is some(interval) {
    allowance = found.sanctions.notice_days + found.sanctions.cure_days
    prove dates.size == max(clock - allowance, 0) / interval
    prove every index, date in dates {
      days = allowance + (index + 1) * interval
      days <= clock
        and obligation.falls_short(timeline, found.began(), date.day_number())
        and obligation.clock(timeline, found.began(), date.day_number()) == days
    } by {
      enforcement.its_dates_are_right(found, timeline, allowance + (index + 1) * interval)
    }
  }
}
