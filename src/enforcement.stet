// Follows one shortfall through notice, cure and relapse, and says when it's warned and cut.
part proofs/enforcement

import json { Json }
import ./timeline { Timeline }
import ./units { Day, Days, Interval, People, days_before }

// The target holds from the day that it's due until the next one replaces it.
pub data Milestone { due: Day, required: People }

pub data Sanctions {
  notice_days: Days,    // From the first day of a shortfall to its warning.
  cure_days: Days,      // From the warning to the last day on which it can be cured.
  term_cut_days: Days,  // What the license loses if it isn't.
  hold_days: Days = 0,  // A relapse at most this long after a cure undoes it.
  // From one of a shortfall's cuts to the next, if it has more than one.
  repeat_days: Interval? = none,
}

Sanctions is Json { null_is_none = false }

// A shortfall is cut on the day that has this many of its days below the target before it.
pub spec fn Sanctions.is_cut_at(self, clock: Int) -> Bool {
  overdue = clock - @notice_days - @cure_days
  overdue == 0 or (overdue > 0 and @repeat_days is some(interval) and overdue % interval == 0)
}

// Returns how many cuts a shortfall earns in this many days below the target.
pub fn Sanctions.cuts_in(self, days: Int) -> Int {
  allowance = @notice_days + @cure_days
  if days <= allowance { return 0 }
  if @repeat_days is some(interval) { 1 + (days - 1 - allowance) / interval } else { 1 }
}

// An unbroken run of days below a target. `clock` is how many such days its shortfall had before
// it.
pub data Spell { first: Day, last: Day, clock: Days }

// The spells below one milestone's target, up to a report's day, with no cure between them that
// held. It can outlast the next milestone's date. If it ends before the report's day, it stands
// cured.
pub data Shortfall { milestone: Milestone, sanctions: Sanctions, spells: List<Spell> }
  where not spells.is_empty()

pub fn Shortfall.began(self) -> Day { @spells[0].first }

pub fn Shortfall.last(self) -> Day { @spells[@spells.size - 1].last }

// Returns how many of its days below the target came before this day.
pub fn Shortfall.clock_on(self, day: Int) -> Int {
  spell = @spells.last_where(each => each.first < day) else return 0
  spell.clock + min(day, spell.last + 1) - spell.first
}

// Returns the day below the target that has this many before it. If that's still to come, it
// assumes that the last spell goes on.
pub fn Shortfall.day_at(self, clock: Int) -> Int {
  spell = @spells[@spells.partition_point(each => each.clock <= clock) - 1]
  spell.first + clock - spell.clock
}

pub fn Shortfall.warning_day(self) -> Int { @day_at(@sanctions.notice_days) }

pub fn Shortfall.last_cure_day(self) -> Int {
  @day_at(@sanctions.notice_days + @sanctions.cure_days)
}

pub fn Shortfall.is_warned(self) -> Bool { @clock_on(@last() + 1) > @sanctions.notice_days }

pub fn Shortfall.is_sanctioned(self) -> Bool { @cuts_before(@last() + 1) > 0 }

pub fn Shortfall.cuts_before(self, day: Int) -> Int { @sanctions.cuts_in(@clock_on(day)) }

// Returns the days of its cuts after the first.
pub fn Shortfall.further_cuts(self) -> List<Int> {
  interval = @sanctions.repeat_days else return []
  if not @is_sanctioned() { return [] }
  List.filled_by(@cuts_before(@last() + 1) - 1, index => {
    @day_at(@sanctions.notice_days + @sanctions.cure_days + (index + 1) * interval)
  })
}

// Returns the day on which it will next be cut if its last spell goes on, or none if it won't be.
pub fn Shortfall.next_cut(self) -> Int? {
  so_far = @cuts_before(@last() + 1)
  if so_far == 0 { return @last_cure_day() }
  interval = try @sanctions.repeat_days
  @day_at(@sanctions.notice_days + @sanctions.cure_days + so_far * interval)
}

pub spec fn days_lost_before(shortfalls: [Shortfall], day: Int) -> Int {
  shortfalls.sum(shortfall => shortfall.cuts_before(day) * shortfall.sanctions.term_cut_days)
}

// The spells are in order, and are just the runs below the target from their first day to their
// last.
pub spec fn Milestone.has_spells(self, spells: [Spell], timeline: Timeline) -> Bool {
  (every spell in spells {
    spell.first <= spell.last
      and @is_missed(timeline, spell.first, spell.last)
      and spell.clock == @days_missed(timeline, spells[0].first, spell.first)
  })
    and (every j in 0..spells.size {
      every i in 0..j { spells[i].last + 1 < spells[j].first }
    })
    and every i in 1..spells.size {
      @is_met(timeline, spells[i - 1].last + 1, spells[i].first - 1)
    }
}

// It has been followed up to the day, and its last cure, if any, hasn't been undone by then.
pub spec fn Shortfall.is_true_of(self, timeline: Timeline, day: Day) -> Bool {
  @last() <= day
    and @milestone.has_spells(@spells, timeline)
    and @milestone.stays_missed(timeline, @sanctions.hold_days, @began(), @last())
    and @milestone.is_met(timeline, @last() + 1, min(day, @last() + 1 + @sanctions.hold_days))
}

// Follows a shortfall from its first day, until a cure has held or `day` has come.
pub fn Milestone.follow(
  self,
  timeline: Timeline,
  sanctions: Sanctions,
  began: Day,
  day: Day,
) -> Shortfall {
  proved require @due <= began <= day and timeline.is_short(began, @required)
  claim result.milestone == self and result.sanctions == sanctions and result.began() == began
  claim result.is_true_of(timeline, day)

  var spells = List<Spell>(), first = began, clock = 0
  loop {
    invariant first <= day and @stays_missed(timeline, sanctions.hold_days, began, first)
    invariant clock == @days_missed(timeline, began, first) and @has_spells(spells, timeline)
    invariant if spells.last() is some(previous) {
      spells[0].first == began
        and previous.last + 1 < first
        and @is_met(timeline, previous.last + 1, first - 1)
    } else {
      first == began
    }

    cured = timeline.first_day(first, day, @required, is_short: false) else day + 1
    prove @is_missed(timeline, first, cured - 1)
    proof stretches_join(self, timeline, sanctions.hold_days, began, first, cured - 1)
    proof runs_are_counted(self, timeline, began, first, cured)
    spells.push(Spell { first, last: cured - 1, clock })
    prove @has_spells(spells, timeline)
    clock += cured - first
    holds_through = min(day, cured + sanctions.hold_days)
    first = timeline.first_day(cured, holds_through, @required, is_short: true) else break
    proof runs_are_counted(self, timeline, began, cured, first)
  }

  Shortfall { milestone: self, sanctions, spells }
}

spec fn Milestone.is_missed(self, timeline: Timeline, first: Int, last: Int) -> Bool {
  every day: Day {
    if first <= day <= last { timeline.is_short(day, @required) }
  }
}

pub spec fn Milestone.is_met(self, timeline: Timeline, first: Int, last: Int) -> Bool {
  every day: Day {
    if first <= day <= last { not timeline.is_short(day, @required) }
  }
}

// How many days were below the target, from the first and before this one.
pub spec fn Milestone.days_missed(self, timeline: Timeline, first: Day, day: Int) -> Int {
  claim 0 <= result and (day > first or result == 0)
  claim result <= max(day - units.earliest_day, 0)

  days_before(day).count(each => each >= first and timeline.is_short(each, @required))
}

pub spec fn Milestone.days_met(self, timeline: Timeline, first: Day, day: Int) -> Int {
  days_before(day).count(each => each >= first and not timeline.is_short(each, @required))
}

// Missing the target on this day wouldn't go on with an earlier shortfall, or reopen one.
pub spec fn Milestone.is_fresh(self, timeline: Timeline, hold_days: Days, day: Day) -> Bool {
  @is_met(timeline, max(@due, day - 1 - hold_days), day - 1)
}

// The target is due and missed on both days, and between them it's never met for more than
// `hold_days` days at a time.
pub spec fn Milestone.stays_missed(
  self,
  timeline: Timeline,
  hold_days: Days,
  first: Day,
  last: Day,
) -> Bool {
  @due <= first <= last
    and timeline.is_short(first, @required)
    and timeline.is_short(last, @required)
    and every from: Day, through: Day {
      if first <= from <= through <= last and @is_met(timeline, from, through) {
        through - from < hold_days
      }
    }
}
