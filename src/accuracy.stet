// Says what it means for a report to be right about a license. Only claims use these definitions.
import time { Date }
import ./coverage { best_credit, credited_units, worth }
import ./enforcement { Milestone }
import ./license { License, population_of }
import ./obligations { Obligation }
import ./replay { people_on, sites_on }
import ./report { Report }
import ./sites { Credit }
import ./timeline { Timeline }
import ./units { Day }

// `timelines` has each obligation's people on every day.
pub spec fn is_right_report(
  found: Report,
  license: License,
  timelines: [Timeline],
  asked: Day,
) -> Bool {
  day = found.on.day_number()
  ends = found.term.ends.day_number()
  found.term.granted_until.day_number() == license.granted_until
    and is_last_day(ends, license, timelines, asked)
    and found.term.has_ended == (asked > ends)
    and day == min(asked, ends)
    and found.obligations.size == license.obligations.size == timelines.size
    and (every index, each in found.obligations {
      is_right_obligation(each, license, index, timelines[index], day, ends)
    })
    and found.sites.size == license.histories.size
    and every index, each in found.sites { is_right_site(each, license, index, day) }
}

// The license lasts for exactly as long as the cuts earned by the day that was asked for allow.
pub spec fn is_last_day(ends: Day, license: License, timelines: [Timeline], asked: Day) -> Bool {
  ends <= license.granted_until - cost_before(license.obligations, timelines, min(ends, asked + 1))
    and ends + 1
      > license.granted_until
        - cost_before(license.obligations, timelines, min(ends + 1, asked + 1))
}

pub spec fn cost_before(obligations: [Obligation], timelines: [Timeline], day: Int) -> Int {
  range_list(0, min(obligations.size, timelines.size))
    .sum(index => obligations[index].cost_before(timelines[index], day))
}

// A running site is called credited just if one person whom it served would count as a whole
// person. Any other that has credit is called excused, and has the last day of its excuse.
pub spec fn is_right_site(found: report.Site, license: License, index: Int, day: Day) -> Bool {
  history = license.histories.get(index) else return false
  credit = history.credit_on(day)
  is_whole = credited_units(1, credit, license.shared_percent) == 10_000
  is_running = history.runs_on(day)
  found.id == license.site_ids[index]
    and (found.status is :credited) == (is_running and is_whole)
    and (found.status is :shared) == (is_running and credit is :discounted and not is_whole)
    and (found.status is :excused) == (not is_running and credit is not :nothing)
    and (found.status is :excused) == (found.excused_through is not none)
    and if found.excused_through is some(last) {
      history.has_excuse_as_of(day, last.day_number())
        and not history.has_excuse_as_of(day, last.day_number() + 1)
    }
}

// `timeline` has the obligation's people on every day, and `ends` is the license's last day.
pub spec fn is_right_obligation(
  found: report.Obligation,
  license: License,
  index: Int,
  timeline: Timeline,
  day: Day,
  ends: Day,
) -> Bool {
  obligation = license.obligations.get(index) else return false
  found.id == license.obligation_ids[index]
    and found.population == population_of(license.districts, index)
    and found.credited.units == people_on(license, index, day)
    and found.standing == obligation.standing_earned(timeline, day)
    and (every milestone in obligation.milestones {
      if found.standing is :met and milestone.due <= day { timeline.on(day) >= milestone.required }
    })
    and match obligation.milestone_on(day) {
      some(milestone) =>
        found.current is some(goal) and is_right_goal(goal, milestone, license, index, day)
      none => found.current is none
    }
    and match obligation.milestone_after(day) {
      some(milestone) if milestone.due <= ends =>
        found.next is some(goal) and is_right_goal(goal, milestone, license, index, day)
      else => found.next is none
    }
    and are_right_shortfalls(found.shortfalls, obligation, timeline, day, ends)
}

// Every shortfall that has begun is listed once, oldest first.
pub spec fn are_right_shortfalls(
  rows: [report.Shortfall],
  obligation: Obligation,
  timeline: Timeline,
  day: Day,
  ends: Day,
) -> Bool {
  opaque
  (every row in rows { is_right_shortfall(row, obligation, timeline, day, ends) })
    and (every j in 0..rows.size {
      every i in 0..j { rows[i].began.day_number() < rows[j].began.day_number() }
    })
    and every began: Day {
      if began <= day and obligation.falls_short(timeline, began, began) {
        any row in rows { row.began.day_number() == began }
      }
    }
}

pub spec fn is_right_shortfall(
  row: report.Shortfall,
  obligation: Obligation,
  timeline: Timeline,
  day: Day,
  ends: Day,
) -> Bool {
  began = row.began.day_number()
  notice = obligation.sanctions.notice_days
  allowance = notice + obligation.sanctions.cure_days

  // This is its last day below the target so far.
  last =
    Day.of(if row.cured_on is some(cured) { cured.day_number() - 1 } else { day }) else return false
  clock = obligation.clock(timeline, began, last)
  has_dates = row.cured_on is none or notice <= clock
  holds_through = min(last + 1 + obligation.sanctions.hold_days, ends)
  obligation.falls_short(timeline, began, last)
    and (row.cured_on is none or last < day)
    and (every later: Day {
      if last < later <= day { not obligation.falls_short(timeline, began, later) }
    })
    and obligation.milestone_on(began)?.due == row.milestone.day_number()
    and (row.stage is :in_notice) == (clock < notice)
    and (row.stage is :sanctioned) == (allowance <= clock)
    and row.term_cut_days
      == (if allowance <= clock { obligation.sanctions.term_cut_days } else { 0 })
    and is_dated(
      row.must_hold_through,
      holds_through,
      row.cured_on is not none and day < holds_through,
    )
    and are_reopenings(row.reopened_on, obligation, timeline, began, last)
    and are_further_cuts(row.cut_again_on, obligation, timeline, began, clock)
    and every (date, days) in [(row.warning_on, notice), (row.cure_by, allowance)] {
      if days <= clock {
        date is some(past) and has_clock(past, days, obligation, timeline, began)
      } else {
        is_dated(date, last + days - clock, has_dates and last + days - clock <= ends)
      }
    }
}

// They're in order, and are just the days up to the last on which it was open again.
pub spec fn are_reopenings(
  dates: [Date],
  obligation: Obligation,
  timeline: Timeline,
  began: Day,
  last: Day,
) -> Bool {
  (every j in 0..dates.size {
    every i in 0..j { dates[i].day_number() < dates[j].day_number() }
  })
    and every day: Day {
      (any date in dates { date.day_number() == day })
        == (began < day <= last
          and obligation.falls_short(timeline, began, day)
          and not obligation.falls_short(timeline, began, day - 1))
    }
}

// After its first cut, there's one for each whole `repeat_days` that its clock has run.
pub spec fn are_further_cuts(
  dates: [Date],
  obligation: Obligation,
  timeline: Timeline,
  began: Day,
  clock: Int,
) -> Bool {
  interval = obligation.sanctions.repeat_days else return dates.is_empty()
  allowance = obligation.sanctions.notice_days + obligation.sanctions.cure_days
  clock < allowance + (dates.size + 1) * interval and every index, date in dates {
    days = allowance + (index + 1) * interval
    days <= clock and has_clock(date, days, obligation, timeline, began)
  }
}

// The shortfall is open on that date, and has had this many days below its target before it.
spec fn has_clock(
  date: Date,
  days: Int,
  obligation: Obligation,
  timeline: Timeline,
  began: Day,
) -> Bool {
  obligation.falls_short(timeline, began, date.day_number())
    and obligation.clock(timeline, began, date.day_number()) == days
}

spec fn is_dated(date: Date?, day: Int, is_given: Bool) -> Bool {
  if date is some(given) { is_given and given.day_number() == day } else { not is_given }
}

pub spec fn credit_on(license: License, district: Int, day: Day) -> Credit {
  best_credit(sites_on(license, day), district)
}

// What a proven, unshared site in the district would add to the obligation, in the units of
// `People`. That's nothing if the district isn't one of its own.
pub spec fn gain_on(license: License, obligation: Int, district: Int, day: Day) -> Int {
  found = license.districts.get(district) else return 0
  worth(found, :full, obligation, license.shared_percent)
    - worth(found, credit_on(license, district, day), obligation, license.shared_percent)
}

// What the obligation would be credited with, if such a site served each of the suggested
// districts.
pub spec fn people_if_served(
  license: License,
  obligation: Int,
  day: Day,
  suggested: [report.District],
) -> Int {
  range_list(0, license.districts.size).sum(index => {
    is_suggested = suggested.any(each => each.id == license.district_ids[index])
    credit = if is_suggested { Credit.full } else { credit_on(license, index, day) }
    worth(license.districts[index], credit, obligation, license.shared_percent)
  })
}

pub spec fn is_right_goal(
  goal: report.Goal,
  milestone: Milestone,
  license: License,
  obligation: Int,
  day: Day,
) -> Bool {
  opaque
  credited = people_on(license, obligation, day)
  served = people_if_served(license, obligation, day, goal.districts)
  goal.due.day_number() == milestone.due
    and goal.required == milestone.required
    and goal.gap.units == max(milestone.required.units - credited, 0)
    and (every each in goal.districts { is_right_district(each, license, obligation, day) })
    // Serving them would add just what they promise, and would meet the target.
    and served == credited + promised(goal.districts)
    and served >= milestone.required.units
    // The last of them is needed.
    and (goal.districts.is_empty()
      or promised(goal.districts[..goal.districts.size - 1]) < goal.gap.units)
}

pub spec fn promised(suggested: [report.District]) -> Int { suggested.sum(each => each.gain.units) }

spec fn is_right_district(
  suggested: report.District,
  license: License,
  obligation: Int,
  day: Day,
) -> Bool {
  suggested.gain > 0 and any index, id in license.district_ids {
    suggested.id == id
      and suggested.gain.units == gain_on(license, obligation, index, day)
      and suggested.is_unserved == (credit_on(license, index, day) is :nothing)
  }
}
