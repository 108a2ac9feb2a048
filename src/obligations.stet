// Finds where an obligation fell short, and follows each shortfall through notice and cure.
import ./term { Cut, days_lost_before }
import ./timeline { Timeline }
import ./units { Day, Days, People, earliest_day }

// The target holds from the day that it's due until the next one replaces it.
pub data Milestone { due: Day, required: People }

pub data Sanctions {
  notice_days: Days,    // From the first day of a shortfall to its warning.
  cure_days: Days,      // From the warning to the last day on which it can be cured.
  term_cut_days: Days,  // What the license loses if it isn't.
}

pub type Obligation { pub readonly milestones: List<Milestone>, pub readonly sanctions: Sanctions }
  claim is_rising(@milestones)

// Each milestone is due after those before it, and asks for at least as many people.
pub spec fn is_rising(milestones: [Milestone]) -> Bool {
  every j in 0..milestones.size {
    every i in 0..j {
      milestones[i].due < milestones[j].due and milestones[i].required <= milestones[j].required
    }
  }
}

pub fn Obligation.new(take milestones: List<Milestone>, sanctions: Sanctions) -> Obligation {
  proved require is_rising(milestones)

  Obligation { milestones, sanctions }
}

pub type Standing =
  | pending  // No milestone is due yet.
  | met
  | short      // Below the target, with no warning yet.
  | in_cure    // Warned, and the cure period is running.
  | in_breach  // The term has been cut for a shortfall that's still open.

// An unbroken run of days below one milestone's target. It can outlast the next milestone's date.
pub data Shortfall { milestone: Milestone, began: Day, cured_on: Day? }

pub fn Shortfall.is_open_on(self, day: Int) -> Bool {
  @began <= day and (@cured_on is not some(cured) or day < cured)
}

pub fn Shortfall.warning_day(self, sanctions: Sanctions) -> Int { @began + sanctions.notice_days }

pub fn Shortfall.last_cure_day(self, sanctions: Sanctions) -> Int {
  @warning_day(sanctions) + sanctions.cure_days
}

pub fn Shortfall.is_warned_by(self, day: Day, sanctions: Sanctions) -> Bool {
  @warning_day(sanctions) <= day and @is_open_on(@warning_day(sanctions))
}

pub fn Shortfall.is_sanctioned_by(self, day: Day, sanctions: Sanctions) -> Bool {
  @last_cure_day(sanctions) <= day and @is_open_on(@last_cure_day(sanctions))
}

// The target was due, and was missed on every day of the shortfall but not on the days around it.
pub spec fn Shortfall.is_true_of(self, timeline: Timeline) -> Bool {
  required = @milestone.required
  @began >= @milestone.due
    and (@began == @milestone.due or not timeline.is_short(@began - 1, required))
    and (every day: Day {
      if @is_open_on(day) { timeline.is_short(day, required) }
    })
    and if @cured_on is some(cured) { cured > @began and not timeline.is_short(cured, required) }
}

// Returns the shortfalls that begin before the next milestone is due.
fn Milestone.shortfalls(self, timeline: Timeline, next_due: Day?) -> List<Shortfall> {
  claim every found in result {
    found.milestone == self and found.is_true_of(timeline) and is_before(found.began, next_due)
  }

  claim every j in 0..result.size {
    every i in 0..j { result[i].began < result[j].began }
  }

  claim every day: Day {
    if day >= @due and is_before(day, next_due) and timeline.is_short(day, @required) {
      any found in result { found.is_open_on(day) }
    }
  }

  var shortfalls = List<Shortfall>(), from = @due
  loop {
    invariant from == @due or (from > @due and not timeline.is_short(from, @required))
    invariant every found in shortfalls {
      found.milestone == self
        and found.is_true_of(timeline)
        and is_before(found.began, next_due)
        and found.began < from
    }

    invariant every day: Day {
      if @due <= day < from and timeline.is_short(day, @required) {
        any found in shortfalls { found.is_open_on(day) }
      }
    }

    began = timeline.first_day(from, @required, is_short: true) else break
    if not is_before(began, next_due) { break }
    cured_on = timeline.first_day(began, @required, is_short: false)
    shortfalls.push(Shortfall { milestone: self, began, cured_on })
    from = cured_on else break
  }

  shortfalls
}

fn is_before(day: Day, limit: Day?) -> Bool { limit is not some(end) or day < end }

// Returns every shortfall, oldest first. Only the milestone in force can start one, so an outage
// that drops below several past targets is still a single shortfall.
pub fn Obligation.shortfalls(self, timeline: Timeline) -> List<Shortfall> {
  claim every found in result { @has_shortfall(found, timeline) }

  // None is listed twice, and none is left out.
  claim every j in 0..result.size {
    every i in 0..j { result[i].began < result[j].began }
  }

  claim every first: Day, last: Day {
    if @falls_short(timeline, first, last) {
      any found in result { found.began == first and found.is_open_on(last) }
    }
  }

  // No day below the target in force goes unnoticed.
  claim every index, milestone in @milestones {
    every day: Day {
      if @is_in_force(index, day) and timeline.is_short(day, milestone.required) {
        any found in result { found.milestone == milestone and found.is_open_on(day) }
      }
    }
  }

  var shortfalls = List<Shortfall>()
  for index, milestone in @milestones {
    invariant every found in shortfalls {
      index == @milestones.size or found.began < @milestones[index].due
    }

    shortfalls.append(milestone.shortfalls(timeline, @milestones.get(index + 1)?.due))
  }

  shortfalls
}

spec fn Obligation.is_in_force(self, index: Int, day: Int) -> Bool {
  0 <= index < @milestones.size
    and @milestones[index].due <= day
    and (index + 1 == @milestones.size or day < @milestones[index + 1].due)
}

pub spec fn Obligation.has_shortfall(self, shortfall: Shortfall, timeline: Timeline) -> Bool {
  shortfall.is_true_of(timeline) and any index, milestone in @milestones {
    milestone == shortfall.milestone and @is_in_force(index, shortfall.began)
  }
}

// A run of days below the target in force begins on the first day, and hasn't ended by the last.
pub spec fn Obligation.falls_short(self, timeline: Timeline, first: Int, last: Int) -> Bool {
  first <= last and any index, milestone in @milestones {
    @is_in_force(index, first)
      and (first == milestone.due or not timeline.is_short(first - 1, milestone.required))
      and milestone.is_missed(timeline, first, last)
  }
}

// A shortfall's cure period ends on this day, and it hasn't been cured.
pub spec fn Obligation.earns_cut(self, timeline: Timeline, day: Int) -> Bool {
  @falls_short(timeline, day - @sanctions.notice_days - @sanctions.cure_days, day)
}

// What the obligation has cost the term before this day, found by trying every day there is.
pub spec fn Obligation.cost_before(self, timeline: Timeline, day: Int) -> Int {
  range_list(earliest_day, day)
    .sum(each => if @earns_cut(timeline, each) { @sanctions.term_cut_days } else { 0 })
}

// Nobody is sanctioned without a warning and then a whole cure period, or if the target was met on
// any day of the notice or cure periods.
pub proof fn sanctions_are_earned(
  shortfall: Shortfall,
  timeline: Timeline,
  sanctions: Sanctions,
  day: Day,
) {
  require shortfall.is_true_of(timeline), shortfall.is_sanctioned_by(day, sanctions)

  claim any warned: Day {
    warned == day - sanctions.cure_days and shortfall.is_warned_by(warned, sanctions)
  }

  claim shortfall.milestone.due + sanctions.notice_days + sanctions.cure_days <= day
  claim every each: Day {
    if 0 <= each - shortfall.began <= sanctions.notice_days + sanctions.cure_days {
      timeline.on(each) < shortfall.milestone.required
    }
  }
}

// Each shortfall that has outlasted its cure period by this day is cut just once, on that period's
// last day.
pub spec fn Obligation.has_cuts(self, cuts: [Cut], timeline: Timeline, day: Day) -> Bool {
  (every cut in cuts {
    cut.on <= day and cut.days == @sanctions.term_cut_days and @earns_cut(timeline, cut.on)
  })
    and (every on: Day {
      if on <= day and @earns_cut(timeline, on) {
        any cut in cuts { cut.on == on }
      }
    })
    and every j in 0..cuts.size {
      every i in 0..j { cuts[i].on < cuts[j].on }
    }
}

// Returns the cuts that have been earned by this day, one for each shortfall that outlasted its
// cure period.
pub fn Obligation.cuts_by(self, day: Day, timeline: Timeline) -> List<Cut> {
  spec allowance = @sanctions.notice_days + @sanctions.cure_days

  claim @has_cuts(result, timeline, day)

  // Each cut ends a full notice and cure period of days below a target that was due.
  claim every cut in result {
    cut.on <= day
      and cut.days == @sanctions.term_cut_days
      and any milestone in @milestones { milestone.is_missed(timeline, cut.on - allowance, cut.on) }
  }

  // Nobody misses the target in force for that long without a cut.
  claim every index, milestone in @milestones {
    every from: Day {
      if @is_in_force(index, from)
          and from + allowance <= day
          and milestone.is_missed(timeline, from, from + allowance) {
        any cut in result { milestone.due + allowance <= cut.on <= from + allowance }
      }
    }
  }

  @shortfalls(timeline)
    .filter(shortfall => shortfall.is_sanctioned_by(day, @sanctions))
    .map(shortfall => Cut {
      on: shortfall.last_cure_day(@sanctions),
      days: @sanctions.term_cut_days,
    })
}

pub proof fn cuts_add_up(
  obligation: Obligation,
  cuts: [Cut],
  timeline: Timeline,
  day: Day,
  limit: Int,
) {
  require obligation.has_cuts(cuts, timeline, day)
  claim days_lost_before(cuts, limit) == obligation.cost_before(timeline, min(limit, day + 1))
  decreases limit - earliest_day

  if limit > earliest_day {
    cuts_add_up(obligation, cuts, timeline, day, limit - 1)
    prove days_lost_before(cuts, limit)
      == days_lost_before(cuts, limit - 1)
        + cuts.sum(cut => if cut.on == limit - 1 { cut.days } else { 0 })
  }
}

// Nobody is cut twice for one lapse: between two cuts, either the target was reached or a new
// milestone fell due.
pub proof fn no_lapse_is_cut_twice(
  obligation: Obligation,
  timeline: Timeline,
  first: Day,
  second: Day,
) {
  require first < second,
    obligation.earns_cut(timeline, first),
    obligation.earns_cut(timeline, second)

  spec allowance = obligation.sanctions.notice_days + obligation.sanctions.cure_days

  claim every index, milestone in obligation.milestones {
    if obligation.is_in_force(index, first - allowance)
        and obligation.is_in_force(index, second - allowance) {
      any day: Day {
        first < day < second and timeline.on(day) >= milestone.required
      }
    }
  }
}

spec fn Milestone.is_missed(self, timeline: Timeline, first: Int, last: Int) -> Bool {
  @due <= first and every day: Day {
    if first <= day <= last { timeline.is_short(day, @required) }
  }
}

pub fn Obligation.milestone_on(self, day: Day) -> Milestone? {
  claim (result is none) == @milestones.all(milestone => milestone.due > day)
  claim if result is some(latest) { @milestones.has(latest) and latest.due <= day }
  claim every index, milestone in @milestones { @is_in_force(index, day) == (result == milestone) }

  @milestones.last_where(milestone => milestone.due <= day)
}

pub fn Obligation.milestone_after(self, day: Day) -> Milestone? {
  claim if result is some(next) { @milestones.has(next) and next.due > day }
  claim every milestone in @milestones {
    if milestone.due > day { result is some(next) and next.due <= milestone.due }
  }

  @milestones.first_where(milestone => milestone.due > day)
}

// A shortfall is open on the day, and began at least that many days before it.
spec fn Obligation.is_short_for(self, timeline: Timeline, day: Day, days: Int) -> Bool {
  any began: Day { began + days <= day and @falls_short(timeline, began, day) }
}

// With several shortfalls open, the one that has gone furthest decides.
pub spec fn Obligation.standing_earned(self, timeline: Timeline, day: Day) -> Standing {
  notice = @sanctions.notice_days
  if @is_short_for(timeline, day, notice + @sanctions.cure_days) { return :in_breach }
  if @is_short_for(timeline, day, notice) { return :in_cure }
  if @is_short_for(timeline, day, 0) { return :short }
  if @milestones.any(milestone => milestone.due <= day) { :met } else { :pending }
}

pub fn Obligation.standing_on(self, day: Day, timeline: Timeline) -> Standing {
  claim result == @standing_earned(timeline, day)
  claim (result is :pending) == @milestones.all(milestone => milestone.due > day)
  claim (result is :met)
    == (@milestone_on(day) is some(latest) and timeline.on(day) >= latest.required)

  // An obligation is never called met while any target that has fallen due is missed.
  claim every milestone in @milestones {
    if result is :met and milestone.due <= day { timeline.on(day) >= milestone.required }
  }

  milestone = @milestone_on(day) else return :pending
  if not timeline.is_short(day, milestone.required) { return :met }

  open = @shortfalls(timeline).filter(shortfall => shortfall.is_open_on(day))
  if open.any(shortfall => shortfall.is_sanctioned_by(day, @sanctions)) { return :in_breach }
  if open.any(shortfall => shortfall.is_warned_by(day, @sanctions)) { :in_cure } else { :short }
}
