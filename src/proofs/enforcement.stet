// Lemmas about counting a shortfall's days, for ../enforcement.stet and its callers.
part of enforcement

pub proof fn counts_add_up(
  milestone: Milestone,
  timeline: Timeline,
  first: Day,
  from: Day,
  day: Int,
) {
  require first <= from <= day
  claim milestone.days_missed(timeline, first, day)
    == milestone.days_missed(timeline, first, from) + milestone.days_missed(timeline, from, day)
}

pub proof fn one_more_day(milestone: Milestone, timeline: Timeline, first: Day, day: Day) {
  require first <= day
  claim milestone.days_missed(timeline, first, day + 1)
    == milestone.days_missed(timeline, first, day)
      + if timeline.is_short(day, milestone.required) { 1 } else { 0 }
}

// The clock runs on each day below the target, and stands still on each day at it.
proof fn runs_are_counted(
  milestone: Milestone,
  timeline: Timeline,
  first: Day,
  from: Day,
  until: Int,
) {
  require first <= from <= until, Day.of(until - 1) is not none or until == from

  spec counted =
    milestone.days_missed(timeline, first, until) - milestone.days_missed(timeline, first, from)

  claim if milestone.is_missed(timeline, from, until - 1) { counted == until - from }
  claim if milestone.is_met(timeline, from, until - 1) { counted == 0 }

  decreases until - from

  if from < until {
    runs_are_counted(milestone, timeline, first, from, until - 1)
  }
}

// The clock skips no number.
pub proof fn each_count_has_its_day(
  milestone: Milestone,
  timeline: Timeline,
  first: Day,
  last: Day,
  days: Int,
) {
  require first <= last, 0 <= days < milestone.days_missed(timeline, first, last + 1)
  claim any day: Day {
    first <= day <= last
      and timeline.is_short(day, milestone.required)
      and milestone.days_missed(timeline, first, day) == days
  }

  decreases last - first

  one_more_day(milestone, timeline, first, last)
  if days < milestone.days_missed(timeline, first, last) {
    each_count_has_its_day(milestone, timeline, first, last - 1, days)
  }
}

// A spell's clock holds for each of its days, and for those at the target until the next spell.
proof fn spells_keep_time(shortfall: Shortfall, timeline: Timeline, index: Size, day: Int) {
  spec spells = shortfall.spells

  require shortfall.milestone.has_spells(spells, timeline), index < spells.size
  require spells[index].first <= day
  require day
    <= if index + 1 < spells.size { spells[index + 1].first } else { spells[index].last + 1 }

  spec spell = spells[index]

  claim shortfall.milestone.days_missed(timeline, shortfall.began(), day)
    == spell.clock + min(day, spell.last + 1) - spell.first

  runs_are_counted(
    shortfall.milestone,
    timeline,
    shortfall.began(),
    spell.first,
    min(day, spell.last + 1),
  )
  if day > spell.last + 1 {
    runs_are_counted(shortfall.milestone, timeline, shortfall.began(), spell.last + 1, day)
  }
}

pub proof fn its_clock_is_right(shortfall: Shortfall, timeline: Timeline, day: Int) {
  require shortfall.milestone.has_spells(shortfall.spells, timeline)
  claim shortfall.clock_on(day)
    == shortfall.milestone.days_missed(timeline, shortfall.began(), min(day, shortfall.last() + 1))

  if shortfall.spells.find_last_where(each => each.first < day) is some(index) {
    spells_keep_time(shortfall, timeline, index, min(day, shortfall.last() + 1))
  }
}

pub proof fn its_dates_are_right(shortfall: Shortfall, timeline: Timeline, clock: Int) {
  require shortfall.milestone.has_spells(shortfall.spells, timeline), 0 <= clock <= 1 << 32

  spec milestone = shortfall.milestone
  spec so_far = milestone.days_missed(timeline, shortfall.began(), shortfall.last())
  spec day = shortfall.day_at(clock)

  claim if clock <= so_far {
    shortfall.began() <= day <= shortfall.last()
      and timeline.is_short(day, milestone.required)
      and milestone.days_missed(timeline, shortfall.began(), day) == clock
  } else {
    day == shortfall.last() + clock - so_far
  }

  index = shortfall.spells.partition_point(each => each.clock <= clock) - 1
  prove index >= 0
  spells_keep_time(shortfall, timeline, shortfall.spells.size - 1, shortfall.last())
  if index + 1 < shortfall.spells.size {
    spells_keep_time(shortfall, timeline, index, shortfall.spells[index + 1].first)
    prove day <= shortfall.spells[index].last
  }

  if day <= shortfall.last() {
    spells_keep_time(shortfall, timeline, index, day)
    counts_add_up(milestone, timeline, shortfall.began(), day, shortfall.last())
  }
}

// Its later spells begin on just the days on which it fell below the target again.
pub proof fn spells_begin_at_relapses(shortfall: Shortfall, timeline: Timeline, day: Day) {
  require shortfall.milestone.has_spells(shortfall.spells, timeline)
  claim (any spell in shortfall.spells[1..] { spell.first == day })
    == (shortfall.began() < day <= shortfall.last()
      and timeline.is_short(day, shortfall.milestone.required)
      and not timeline.is_short(day - 1, shortfall.milestone.required))
}

pub proof fn cuts_are_counted(sanctions: Sanctions, clock: Int) {
  require 0 <= clock <= 1 << 32
  claim sanctions.cuts_in(clock + 1)
    == sanctions.cuts_in(clock) + if sanctions.is_cut_at(clock) { 1 } else { 0 }
}

// Two stretches that share a day below the target make one.
proof fn stretches_join(
  milestone: Milestone,
  timeline: Timeline,
  hold_days: Days,
  first: Day,
  middle: Day,
  last: Day,
) {
  require first <= middle <= last, timeline.is_short(middle, milestone.required)
  claim milestone.stays_missed(timeline, hold_days, first, last)
    == (milestone.stays_missed(timeline, hold_days, first, middle)
      and milestone.stays_missed(timeline, hold_days, middle, last))
}

// Any stretch below the target goes back to a day on which a shortfall began.
pub proof fn stretches_have_a_start(
  milestone: Milestone,
  timeline: Timeline,
  hold_days: Days,
  from: Day,
  last: Day,
) {
  require milestone.stays_missed(timeline, hold_days, from, last)

  spec has_start = any first: Day {
    first <= from
      and milestone.is_fresh(timeline, hold_days, first)
      and milestone.stays_missed(timeline, hold_days, first, last)
  }

  claim has_start

  decreases from - milestone.due

  earliest = max(milestone.due, from - 1 - hold_days)
  if timeline.first_day(earliest, from - 1, milestone.required, is_short: true) is some(earlier) {
    stretches_have_a_start(milestone, timeline, hold_days, earlier, last)
  }
}

pub proof fn each_day_is_met_or_missed(
  milestone: Milestone,
  timeline: Timeline,
  first: Day,
  day: Day,
) {
  require first <= day
  claim milestone.days_missed(timeline, first, day) + milestone.days_met(timeline, first, day)
    == day - first
  decreases day - first

  if first < day {
    each_day_is_met_or_missed(milestone, timeline, first, day - 1)
  }
}
