// Finds where an obligation fell short, and follows each shortfall through notice and cure.
import ./timeline { Timeline }
import ./units { Day, Days, People, earliest_day }

// The target holds from the day that it's due until the next one replaces it.
pub data Milestone { due: Day, required: People }

pub data Sanctions {
  notice_days: Days,    // From the first day of a shortfall to its warning.
  cure_days: Days,      // From the warning to the last day on which it can be cured.
  term_cut_days: Days,  // What the license loses if it isn't.
}

pub type Obligation { pub readonly milestones: List<Milestone>, pub readonly sanctions: Sanctions }
  claim is_rising(@milestones)

// Each milestone is due after those before it, and asks for at least as many people.
pub spec fn is_rising(milestones: [Milestone]) -> Bool {
  every j in 0..milestones.size {
    every i in 0..j {
      milestones[i].due < milestones[j].due and milestones[i].required <= milestones[j].required
    }
  }
}

pub fn Obligation.new(take milestones: List<Milestone>, sanctions: Sanctions) -> Obligation {
  proved require is_rising(milestones)

  Obligation { milestones, sanctions }
}

pub type Standing =
  | pending  // No milestone is due yet.
  | met
  | short      // Below the target, with no warning yet.
  | in_cure    // Warned, and the cure period is running.
  | in_breach  // The term has been cut for a shortfall that's still open.

// An unbroken run of days below one milestone's target, as far as it's known on the day of a
// report. It can outlast the next milestone's date. If it ends before that day, it has been cured.
pub data Shortfall { milestone: Milestone, sanctions: Sanctions, began: Day, last: Day }

pub fn Shortfall.warning_day(self) -> Int { @began + @sanctions.notice_days }

pub fn Shortfall.last_cure_day(self) -> Int { @warning_day() + @sanctions.cure_days }

pub fn Shortfall.is_warned(self) -> Bool { @warning_day() <= @last }

pub fn Shortfall.is_sanctioned(self) -> Bool { @last_cure_day() <= @last }

pub fn Shortfall.cuts_before(self, day: Int) -> Int {
  if @is_sanctioned() and @last_cure_day() < day { 1 } else { 0 }
}

pub spec fn days_lost_before(shortfalls: [Shortfall], day: Int) -> Int {
  shortfalls.sum(shortfall => shortfall.cuts_before(day) * shortfall.sanctions.term_cut_days)
}

// The target was due, and was missed on every day of the shortfall but not on the days around it.
pub spec fn Shortfall.is_true_of(self, timeline: Timeline, day: Day) -> Bool {
  required = @milestone.required
  @began <= @last <= day
    and (@began == @milestone.due or not timeline.is_short(@began - 1, required))
    and @milestone.is_missed(timeline, @began, @last)
    and (@last == day or not timeline.is_short(@last + 1, required))
}

// Follows the shortfall that began on `began`, up to `day`.
fn Milestone.follow(
  self,
  timeline: Timeline,
  sanctions: Sanctions,
  began: Day,
  day: Day,
) -> Shortfall {
  cured = timeline.first_day(began, day, @required, is_short: false) else day + 1
  Shortfall { milestone: self, sanctions, began, last: cured - 1 }
}

// Returns the shortfalls that the milestone at `index` has started by this day.
fn Obligation.shortfalls_of(self, index: Size, timeline: Timeline, day: Day) -> List<Shortfall> {
  claim every found in result {
    @is_in_force(index, found.began) and @has_shortfall(found, timeline, day)
  }

  claim every j in 0..result.size {
    every i in 0..j { result[i].began < result[j].began }
  }

  claim every each: Day {
    if each <= day
        and @is_in_force(index, each)
        and timeline.is_short(each, @milestones[index].required) {
      any found in result { found.began <= each <= found.last }
    }
  }

  milestone = @milestones[index]
  through = if @milestones.get(index + 1) is some(next) { min(day, next.due - 1) } else { day }
  var shortfalls = List<Shortfall>(), from: Int = milestone.due
  loop {
    began = timeline.first_day(from, through, milestone.required, is_short: true) else break
    shortfall = milestone.follow(timeline, @sanctions, began, day)
    from = shortfall.last + 1
    shortfalls.push(shortfall)
  }

  shortfalls
}

// Returns every shortfall that has begun by this day, oldest first. Only the milestone in force can
// start one, so an outage that drops below several past targets is still a single shortfall.
pub fn Obligation.shortfalls(self, timeline: Timeline, day: Day) -> List<Shortfall> {
  claim @has_shortfalls(result, timeline, day)

  // No day below the target in force goes unnoticed.
  claim every index, milestone in @milestones {
    every each: Day {
      if each <= day and @is_in_force(index, each) and timeline.is_short(each, milestone.required) {
        any found in result {
          found.milestone == milestone and found.began <= each <= found.last
        }
      }
    }
  }

  var shortfalls = List<Shortfall>()
  for index in 0..@milestones.size {
    invariant every found in shortfalls {
      index == @milestones.size or found.began < @milestones[index].due
    }

    shortfalls.append(@shortfalls_of(index, timeline, day))
  }

  shortfalls
}

spec fn Obligation.is_in_force(self, index: Int, day: Int) -> Bool {
  0 <= index < @milestones.size
    and @milestones[index].due <= day
    and (index + 1 == @milestones.size or day < @milestones[index + 1].due)
}

pub spec fn Obligation.has_shortfall(self, found: Shortfall, timeline: Timeline, day: Day) -> Bool {
  found.sanctions == @sanctions
    and found.is_true_of(timeline, day)
    and any index, milestone in @milestones {
      milestone == found.milestone and @is_in_force(index, found.began)
    }
}

// These are its shortfalls up to the day. None is listed twice, and none is left out.
pub spec fn Obligation.has_shortfalls(
  self,
  found: [Shortfall],
  timeline: Timeline,
  day: Day,
) -> Bool {
  (every each in found { @has_shortfall(each, timeline, day) })
    and (every j in 0..found.size {
      every i in 0..j { found[i].began < found[j].began }
    })
    and every first: Day, last: Day {
      if last <= day and @falls_short(timeline, first, last) {
        any each in found { each.began == first and last <= each.last }
      }
    }
}

// A run of days below the target in force begins on the first day, and hasn't ended by the last.
pub spec fn Obligation.falls_short(self, timeline: Timeline, first: Int, last: Int) -> Bool {
  first <= last and any index, milestone in @milestones {
    @is_in_force(index, first)
      and (first == milestone.due or not timeline.is_short(first - 1, milestone.required))
      and milestone.is_missed(timeline, first, last)
  }
}

// A shortfall's cure period ends on this day, and it hasn't been cured.
pub spec fn Obligation.earns_cut(self, timeline: Timeline, day: Int) -> Bool {
  @falls_short(timeline, day - @sanctions.notice_days - @sanctions.cure_days, day)
}

// What the obligation has cost the term before this day, found by trying every day there is.
pub spec fn Obligation.cost_before(self, timeline: Timeline, day: Int) -> Int {
  range_list(earliest_day, day)
    .sum(each => if @earns_cut(timeline, each) { @sanctions.term_cut_days } else { 0 })
}

// Nobody is sanctioned without a warning and then a whole cure period, or if the target was met on
// any day of the notice or cure periods.
pub proof fn sanctions_are_earned(shortfall: Shortfall, timeline: Timeline, day: Day) {
  require shortfall.is_true_of(timeline, day), shortfall.is_sanctioned()

  spec allowance = shortfall.sanctions.notice_days + shortfall.sanctions.cure_days

  claim shortfall.is_warned() and shortfall.warning_day() + shortfall.sanctions.cure_days <= day
  claim shortfall.milestone.is_missed(timeline, shortfall.began, shortfall.began + allowance)
}

// Nobody misses the target in force for a whole notice and cure period without a cut.
pub proof fn no_cut_is_escaped(obligation: Obligation, timeline: Timeline, index: Size, from: Day) {
  spec allowance = obligation.sanctions.notice_days + obligation.sanctions.cure_days

  require obligation.is_in_force(index, from)
  require obligation.milestones[index].is_missed(timeline, from, from + allowance)

  claim any on: Int {
    obligation.milestones[index].due + allowance <= on <= from + allowance
      and obligation.earns_cut(timeline, on)
  }
}

// Each shortfall that has outlasted its cure period by this day is cut just once, on that period's
// last day.
pub proof fn cuts_add_up(
  obligation: Obligation,
  found: [Shortfall],
  timeline: Timeline,
  day: Day,
  limit: Int,
) {
  require obligation.has_shortfalls(found, timeline, day)
  claim days_lost_before(found, limit) == obligation.cost_before(timeline, min(limit, day + 1))
  decreases limit - earliest_day

  if limit > earliest_day { cuts_add_up(obligation, found, timeline, day, limit - 1) }
}

// Nobody is cut twice for one lapse: between two cuts, either the target was reached or a new
// milestone fell due.
pub proof fn no_lapse_is_cut_twice(
  obligation: Obligation,
  timeline: Timeline,
  first: Day,
  second: Day,
) {
  require first < second,
    obligation.earns_cut(timeline, first),
    obligation.earns_cut(timeline, second)

  spec allowance = obligation.sanctions.notice_days + obligation.sanctions.cure_days

  claim every index, milestone in obligation.milestones {
    if obligation.is_in_force(index, first - allowance)
        and obligation.is_in_force(index, second - allowance) {
      any day: Day {
        first < day < second and timeline.on(day) >= milestone.required
      }
    }
  }
}

spec fn Milestone.is_missed(self, timeline: Timeline, first: Int, last: Int) -> Bool {
  @due <= first and every day: Day {
    if first <= day <= last { timeline.is_short(day, @required) }
  }
}

pub fn Obligation.milestone_on(self, day: Day) -> Milestone? {
  claim (result is none) == @milestones.all(milestone => milestone.due > day)
  claim if result is some(latest) { @milestones.has(latest) and latest.due <= day }
  claim every index, milestone in @milestones { @is_in_force(index, day) == (result == milestone) }

  @milestones.last_where(milestone => milestone.due <= day)
}

pub fn Obligation.milestone_after(self, day: Day) -> Milestone? {
  claim if result is some(next) { @milestones.has(next) and next.due > day }
  claim every milestone in @milestones {
    if milestone.due > day { result is some(next) and next.due <= milestone.due }
  }

  @milestones.first_where(milestone => milestone.due > day)
}

// A shortfall is open on the day, and began at least that many days before it.
spec fn Obligation.is_short_for(self, timeline: Timeline, day: Day, days: Int) -> Bool {
  any began: Day { began + days <= day and @falls_short(timeline, began, day) }
}

// With several shortfalls open, the one that has gone furthest decides.
pub spec fn Obligation.standing_earned(self, timeline: Timeline, day: Day) -> Standing {
  notice = @sanctions.notice_days
  if @is_short_for(timeline, day, notice + @sanctions.cure_days) { return :in_breach }
  if @is_short_for(timeline, day, notice) { return :in_cure }
  if @is_short_for(timeline, day, 0) { return :short }
  if @milestones.any(milestone => milestone.due <= day) { :met } else { :pending }
}

pub fn Obligation.standing_on(self, day: Day, timeline: Timeline) -> Standing {
  claim result == @standing_earned(timeline, day)
  claim (result is :pending) == @milestones.all(milestone => milestone.due > day)
  claim (result is :met)
    == (@milestone_on(day) is some(latest) and timeline.on(day) >= latest.required)

  // An obligation is never called met while any target that has fallen due is missed.
  claim every milestone in @milestones {
    if result is :met and milestone.due <= day { timeline.on(day) >= milestone.required }
  }

  milestone = @milestone_on(day) else return :pending
  if not timeline.is_short(day, milestone.required) { return :met }

  open = @shortfalls(timeline, day).filter(shortfall => shortfall.last == day)
  if open.any(shortfall => shortfall.is_sanctioned()) { return :in_breach }
  if open.any(shortfall => shortfall.is_warned()) { :in_cure } else { :short }
}
