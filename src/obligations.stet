// Finds where an obligation fell short of its milestones, and how it stands.
part proofs/obligations

import ./enforcement { Milestone, Sanctions, Shortfall, days_lost_before }
import ./timeline { Timeline }
import ./units { Day, People, days_before }

pub type Obligation { pub readonly milestones: List<Milestone>, pub readonly sanctions: Sanctions }
  claim is_rising(@milestones)

// Each milestone is due after those before it, and asks for at least as many people.
pub spec fn is_rising(milestones: [Milestone]) -> Bool {
  every j in 0..milestones.size {
    every i in 0..j {
      milestones[i].due < milestones[j].due and milestones[i].required <= milestones[j].required
    }
  }
}

pub fn Obligation.new(take milestones: List<Milestone>, sanctions: Sanctions) -> Obligation {
  proved require is_rising(milestones)

  Obligation { milestones, sanctions }
}

pub type Standing =
  | pending  // No milestone is due yet.
  | met
  | short      // Below the target, with no warning yet.
  | in_cure    // Warned, and the cure period is running.
  | in_breach  // The term has been cut for a shortfall that's still open.

// Returns the shortfalls that the milestone at `index` has started by this day.
fn Obligation.shortfalls_of(self, index: Size, timeline: Timeline, day: Day) -> List<Shortfall> {
  claim every found in result {
    @is_in_force(index, found.began()) and @has_shortfall(found, timeline, day)
  }

  claim every j in 0..result.size {
    every i in 0..j { result[i].began() < result[j].began() }
  }

  claim every each: Day {
    if each <= day
        and @is_in_force(index, each)
        and timeline.is_short(each, @milestones[index].required) {
      any found in result { found.began() <= each <= found.last() }
    }
  }

  milestone = @milestones[index]
  through = if @milestones.get(index + 1) is some(next) { min(day, next.due - 1) } else { day }
  var shortfalls = List<Shortfall>(), from: Int = milestone.due
  loop {
    invariant from == milestone.due
      or (from > milestone.due
        and milestone.is_met(timeline, from, min(day, from + @sanctions.hold_days)))
    invariant every found in shortfalls {
      @is_in_force(index, found.began())
        and @has_shortfall(found, timeline, day)
        and found.began() < from
    }

    invariant every each: Day {
      if milestone.due <= each < from and timeline.is_short(each, milestone.required) {
        any found in shortfalls { found.began() <= each <= found.last() }
      }
    }

    began = timeline.first_day(from, through, milestone.required, is_short: true) else break
    shortfall = milestone.follow(timeline, @sanctions, began, day)
    from = shortfall.last() + 1
    shortfalls.push(shortfall)
  }

  shortfalls
}

// Returns every shortfall that has begun by this day, oldest first. Only the milestone in force can
// start one, so an outage that drops below several past targets is still a single shortfall.
pub fn Obligation.shortfalls(self, timeline: Timeline, day: Day) -> List<Shortfall> {
  claim @has_shortfalls(result, timeline, day)

  // No day below the target in force goes unnoticed.
  claim every index, milestone in @milestones {
    every each: Day {
      if each <= day and @is_in_force(index, each) and timeline.is_short(each, milestone.required) {
        any found in result {
          found.milestone == milestone and found.began() <= each <= found.last()
        }
      }
    }
  }

  var shortfalls = List<Shortfall>()
  for index in 0..@milestones.size {
    invariant every found in shortfalls {
      index == @milestones.size or found.began() < @milestones[index].due
    }

    invariant every found in shortfalls { @has_shortfall(found, timeline, day) }

    invariant every done in 0..index {
      every each: Day {
        if each <= day
            and @is_in_force(done, each)
            and timeline.is_short(each, @milestones[done].required) {
          any found in shortfalls {
            found.milestone == @milestones[done] and found.began() <= each <= found.last()
          }
        }
      }
    }

    shortfalls.append(@shortfalls_of(index, timeline, day))
  }

  prove every found in shortfalls {
    every first: Day, last: Day {
      if last <= day
          and @falls_short(timeline, first, last)
          and @milestone_on(first) == found.milestone
          and found.began() <= first <= found.last() {
        found.began() == first and last <= found.last()
      }
    }
  }

  shortfalls
}

spec fn Obligation.is_in_force(self, index: Int, day: Int) -> Bool {
  0 <= index < @milestones.size
    and @milestones[index].due <= day
    and (index + 1 == @milestones.size or day < @milestones[index + 1].due)
}

pub spec fn Obligation.has_shortfall(self, found: Shortfall, timeline: Timeline, day: Day) -> Bool {
  found.sanctions == @sanctions
    and found.is_true_of(timeline, day)
    and found.milestone.is_fresh(timeline, @sanctions.hold_days, found.began())
    and any index, milestone in @milestones {
      milestone == found.milestone and @is_in_force(index, found.began())
    }
}

// These are its shortfalls up to the day. None is listed twice, and none is left out.
pub spec fn Obligation.has_shortfalls(
  self,
  found: [Shortfall],
  timeline: Timeline,
  day: Day,
) -> Bool {
  (every each in found { @has_shortfall(each, timeline, day) })
    and (every j in 0..found.size {
      every i in 0..j { found[i].began() < found[j].began() }
    })
    and every first: Day, last: Day {
      if last <= day and @falls_short(timeline, first, last) {
        any each in found { each.began() == first and last <= each.last() }
      }
    }
}

// A shortfall of the milestone in force begins on the first day, and is open on the last.
pub spec fn Obligation.falls_short(self, timeline: Timeline, first: Day, last: Day) -> Bool {
  @milestone_on(first) is some(milestone)
    and milestone.is_fresh(timeline, @sanctions.hold_days, first)
    and milestone.stays_missed(timeline, @sanctions.hold_days, first, last)
}

// How many days a shortfall that began on the first day has been below its target, before this one.
pub spec fn Obligation.clock(self, timeline: Timeline, first: Day, day: Int) -> Int {
  if @milestone_on(first) is some(milestone) {
    milestone.days_missed(timeline, first, day)
  } else {
    0
  }
}

// A shortfall that began on the first day is cut on this one.
pub spec fn Obligation.earns_cut(self, timeline: Timeline, first: Day, day: Day) -> Bool {
  @falls_short(timeline, first, day) and @sanctions.is_cut_at(@clock(timeline, first, day))
}

pub spec fn Obligation.cuts_before(self, timeline: Timeline, first: Day, day: Int) -> Int {
  claim result >= 0
  claim result == 0 or any each: Day { each < day and @earns_cut(timeline, first, each) }

  days_before(day).count(each => @earns_cut(timeline, first, each))
}

// What the obligation has cost the term before this day, found by trying every day there is.
pub spec fn Obligation.cost_before(self, timeline: Timeline, day: Int) -> Int {
  days_before(day).sum(first => @cuts_before(timeline, first, day) * @sanctions.term_cut_days)
}

// Each shortfall has had just the cuts that it has earned.
pub proof fn cuts_add_up(
  obligation: Obligation,
  found: [Shortfall],
  timeline: Timeline,
  day: Day,
  limit: Int,
) {
  require obligation.has_shortfalls(found, timeline, day)
  claim days_lost_before(found, limit) == obligation.cost_before(timeline, min(limit, day + 1))

  until = min(limit, day + 1)
  size = obligation.sanctions.term_cut_days
  prove every each in found {
    each.cuts_before(limit) == obligation.cuts_before(timeline, each.began(), until)
  } by {
    its_cuts_are_earned(obligation, each, timeline, day, until)
  }

  sum_by_first_day(found, first => obligation.cuts_before(timeline, first, until) * size, until)
  sum_same(
    found,
    each => each.cuts_before(limit) * each.sanctions.term_cut_days,
    each => if each.began() < until {
      obligation.cuts_before(timeline, each.began(), until) * size
    } else {
      0
    },
  )
}

// Nobody is cut except on a day below the target, after a warning and then a whole cure period of
// such days, with no cure that held.
pub proof fn sanctions_are_earned(
  obligation: Obligation,
  timeline: Timeline,
  milestone: Milestone,
  first: Day,
  day: Day,
) {
  require obligation.earns_cut(timeline, first, day), obligation.milestone_on(first) == milestone

  spec sanctions = obligation.sanctions

  claim milestone.stays_missed(timeline, sanctions.hold_days, first, day)
  claim any warned: Day {
    first <= warned <= day
      and timeline.is_short(warned, milestone.required)
      and milestone.days_missed(timeline, first, warned) == sanctions.notice_days
      and milestone.days_missed(timeline, warned, day) >= sanctions.cure_days
  }

  enforcement.each_count_has_its_day(milestone, timeline, first, day, sanctions.notice_days)
  prove every warned: Day {
    if first <= warned <= day {
      milestone.days_missed(timeline, first, day)
        == milestone.days_missed(timeline, first, warned)
          + milestone.days_missed(timeline, warned, day)
    }
  } by {
    enforcement.counts_add_up(milestone, timeline, first, warned, day)
  }
}

// Reaching the target for `hold_days` or fewer at a time escapes nothing. Whatever falls due after
// this many days below the target, be it a warning or any cut, comes later by just the days spent
// at it.
pub proof fn brief_cures_escape_nothing(
  obligation: Obligation,
  timeline: Timeline,
  milestone: Milestone,
  from: Day,
  last: Day,
  days: Int,
) {
  require obligation.milestone_on(from) == milestone
  require milestone.stays_missed(timeline, obligation.sanctions.hold_days, from, last)
  require 0 <= days <= milestone.days_missed(timeline, from, last)

  spec is_reached = any first: Day, on: Day {
    milestone.due <= first <= from
      and on <= last
      and on == first + days + milestone.days_met(timeline, first, on)
      and obligation.falls_short(timeline, first, on)
      and obligation.clock(timeline, first, on) == days
      and obligation.earns_cut(timeline, first, on) == obligation.sanctions.is_cut_at(days)
  }

  claim is_reached

  hold_days = obligation.sanctions.hold_days
  enforcement.stretches_have_a_start(milestone, timeline, hold_days, from, last)
  prove every first: Day {
    if first <= from
        and milestone.is_fresh(timeline, hold_days, first)
        and milestone.stays_missed(timeline, hold_days, first, last) {
      is_reached
    }
  } by {
    prove obligation.milestone_on(first) == milestone
    enforcement.each_count_has_its_day(milestone, timeline, first, last, days)
    prove every on: Day {
      if first <= on <= last
          and timeline.is_short(on, milestone.required)
          and milestone.days_missed(timeline, first, on) == days {
        is_reached
      }
    } by {
      enforcement.each_day_is_met_or_missed(milestone, timeline, first, on)
    }
  }
}

// Nobody is cut more often than the license says. Between two cuts for one milestone, either a cure
// has held, or the target was missed for `repeat_days` more days.
pub proof fn no_cut_comes_too_soon(
  obligation: Obligation,
  timeline: Timeline,
  milestone: Milestone,
  first: Day,
  cut: Day,
  other_first: Day,
  later_cut: Day,
) {
  require obligation.milestone_on(first) == milestone,
    obligation.milestone_on(other_first) == milestone
  require obligation.earns_cut(timeline, first, cut),
    obligation.earns_cut(timeline, other_first, later_cut)
  require cut < later_cut or (cut == later_cut and first != other_first)

  spec sanctions = obligation.sanctions

  claim not milestone.stays_missed(timeline, sanctions.hold_days, cut, later_cut)
    or (sanctions.repeat_days is some(interval)
      and milestone.days_missed(timeline, cut, later_cut) >= interval)

  if milestone.stays_missed(timeline, sanctions.hold_days, cut, later_cut) {
    enforcement.counts_add_up(milestone, timeline, first, cut, later_cut)
    enforcement.one_more_day(milestone, timeline, cut, cut)
    enforcement.counts_add_up(milestone, timeline, cut, cut + 1, later_cut)
  }
}

pub fn Obligation.milestone_on(self, day: Day) -> Milestone? {
  claim (result is none) == @milestones.all(milestone => milestone.due > day)
  claim if result is some(latest) { @milestones.has(latest) and latest.due <= day }
  claim every index, milestone in @milestones { @is_in_force(index, day) == (result == milestone) }

  @milestones.last_where(milestone => milestone.due <= day)
}

pub fn Obligation.milestone_after(self, day: Day) -> Milestone? {
  claim if result is some(next) { @milestones.has(next) and next.due > day }
  claim every milestone in @milestones {
    if milestone.due > day { result is some(next) and next.due <= milestone.due }
  }

  @milestones.first_where(milestone => milestone.due > day)
}

// Returns the latest milestone that's due and reached on the day, which may not be the one in
// force.
pub fn Obligation.milestone_reached(self, timeline: Timeline, day: Day) -> Milestone? {
  claim if result is some(latest) { @milestones.has(latest) }
  claim every milestone in @milestones {
    if milestone.due <= day and not timeline.is_short(day, milestone.required) {
      result is some(latest) and milestone.required <= latest.required
    }
  }

  @milestones.last_where(
    milestone => milestone.due <= day and not timeline.is_short(day, milestone.required)
  )
}

// A shortfall is open on the day, and has had at least that many days below its target before it.
spec fn Obligation.is_short_for(self, timeline: Timeline, day: Day, days: Int) -> Bool {
  any began: Day {
    @falls_short(timeline, began, day) and @clock(timeline, began, day) >= days
  }
}

// With several shortfalls open, the one that has gone furthest decides.
pub spec fn Obligation.standing_earned(self, timeline: Timeline, day: Day) -> Standing {
  notice = @sanctions.notice_days
  if @is_short_for(timeline, day, notice + @sanctions.cure_days) { return :in_breach }
  if @is_short_for(timeline, day, notice) { return :in_cure }
  if @is_short_for(timeline, day, 0) { return :short }
  if @milestones.any(milestone => milestone.due <= day) { :met } else { :pending }
}

pub fn Obligation.standing_on(self, day: Day, timeline: Timeline) -> Standing {
  claim result == @standing_earned(timeline, day)
  claim (result is :pending) == @milestones.all(milestone => milestone.due > day)
  claim (result is :met)
    == (@milestone_on(day) is some(latest) and timeline.on(day) >= latest.required)

  // An obligation is never called met while any target that has fallen due is missed.
  claim every milestone in @milestones {
    if result is :met and milestone.due <= day { timeline.on(day) >= milestone.required }
  }

  milestone = @milestone_on(day) else return :pending
  if not timeline.is_short(day, milestone.required) { return :met }

  open = @shortfalls(timeline, day).filter(shortfall => shortfall.last() == day)
  prove every shortfall in open {
    clock = @clock(timeline, shortfall.began(), day)
    @falls_short(timeline, shortfall.began(), day)
      and shortfall.is_warned() == (clock >= @sanctions.notice_days)
      and shortfall.is_sanctioned() == (clock >= @sanctions.notice_days + @sanctions.cure_days)
  } by {
    it_follows_the_rules(self, shortfall, timeline, day)
  }

  prove every began: Day {
    if @falls_short(timeline, began, day) {
      any shortfall in open { shortfall.began() == began }
    }
  }

  prove not open.is_empty()
  if open.any(shortfall => shortfall.is_sanctioned()) { return :in_breach }
  if open.any(shortfall => shortfall.is_warned()) { :in_cure } else { :short }
}
