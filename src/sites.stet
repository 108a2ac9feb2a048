// Follows one transmitter through its operating history, and says what it earns on each day.
part proofs/sites

import ./units { Day, Days }

pub table Action | is_start: Bool | is_stop: Bool {
  opened         | true           | false
  failed         | false          | true
  restored       | true           | false
  closed         | false          | true
  shared         | false          | false
  unshared       | false          | false
}

// Only a failure's excuse has any effect.
pub data Event { on: Day, action: Action, excused_through: Day? = none }

pub spec fn Event.is_well_dated(self) -> Bool { @excused_through is not some(last) or @on <= last }

pub data Rules {
  proving_days: Days,  // How long a site has to run without a break before it counts.
  repair_days: Days,   // The longest outage after which a proven site counts again at once.
}

// What a site earns for each district that it serves.
pub type Credit = nothing | discounted | full

pub type Power = off | running(since: Day) | down

pub data State {
  power: Power = :off,
  is_shared: Bool = false,
  trial_began: Day? = none,   // The first day of the run that proved the site, or is proving it.
  outage_began: Day? = none,  // The first day of its latest outage.
  // The last day of that outage's excuse, unless it has closed since.
  excused_through: Day? = none,
}

pub data ImpossibleEvent { event: Event }

fn State.allows(self, action: Action) -> Bool {
  match action {
    :opened => @power is :off
    :failed => @power is :running(_)
    :restored => @power is :down
    :closed => @power is not :off
    :shared => not @is_shared
    :unshared => @is_shared
  }
}

// This is none if no trial is under way or complete, or if it would outlast the calendar.
pub fn State.proven_from(self, rules: Rules) -> Day? {
  Day.of((try @trial_began) + rules.proving_days)
}

fn State.is_proven(self, day: Day, rules: Rules) -> Bool {
  @proven_from(rules) is some(first) and first <= day
}

// Returns the last day of the excuse for the outage that the site is in.
fn State.last_excused_day(self) -> Day? {
  if @power is :down { @excused_through } else { none }
}

// Returns the day after that, unless the calendar ends first.
pub fn State.lapse_day(self) -> Day? { Day.of((try @last_excused_day()) + 1) }

pub fn State.is_excused(self, day: Day) -> Bool {
  @last_excused_day() is some(last) and day <= last
}

// Returns the last day on which a site that's down can be restored without a new trial.
fn State.last_day_to_repair(self, rules: Rules) -> Int? {
  began: Int = if @excused_through is some(last) { last + 1 } else { try @outage_began }
  began + rules.repair_days
}

// Returns what the site earns on the day, if nothing more has happened to it.
pub fn State.credit_on(self, day: Day, rules: Rules) -> Credit {
  if @power is not :running(_) and not @is_excused(day) { return :nothing }
  if not @is_proven(day, rules) { return :nothing }
  if @is_shared { :discounted } else { :full }
}

// Returns the first day after today on which the site can count, if one that isn't running is
// switched on tomorrow. This is none if the calendar ends first.
pub fn State.ready_day(self, today: Day, rules: Rules) -> Day? {
  tomorrow = try Day.of(today + 1)
  started = match @power {
    :running(_) => self
    :down => @after(Event { on: tomorrow, action: :restored }, rules)
    :off => @after(Event { on: tomorrow, action: :opened }, rules)
  }

  max(tomorrow, try started.proven_from(rules))
}

// Returns the last day on which the site can be switched on, or unshared if it's running, and still
// count on `day`.
pub fn State.last_day_to_work(self, day: Day, rules: Rules) -> Int {
  if @power is :running(_) { return day }
  in_time_to_prove = day - rules.proving_days
  if @is_proven(day, rules) and @last_day_to_repair(rules) is some(last) {
    max(in_time_to_prove, min(day, last))
  } else {
    in_time_to_prove
  }
}

fn State.after(self, event: Event, rules: Rules) -> State {
  match event.action {
    :opened => State { ..self, power: :running(event.on), trial_began: event.on }
    :failed => {
      // Even with no proving period, a trial has to last to the end of its first day.
      has_passed = @is_proven(event.on, rules) and @trial_began != event.on
      trial_began = if has_passed { @trial_began } else { none }

      // An outage isn't over until the site has been running at the end of a day.
      is_new = @power is :running(since) and since < event.on
      outage_began = if is_new { event.on } else { @outage_began }
      standing = if is_new { none } else { @excused_through }
      excused_through = later_of(standing, event.excused_through)
      State { ..self, power: :down, trial_began, outage_began, excused_through }
    }
    :restored => {
      is_prompt = @last_day_to_repair(rules) is some(last) and event.on <= last
      trial_began = if is_prompt { @trial_began else event.on } else { event.on }
      State { ..self, power: :running(event.on), trial_began }
    }
    :closed => State { ..self, power: :off, trial_began: none, excused_through: none }
    :shared => State { ..self, is_shared: true }
    :unshared => State { ..self, is_shared: false }
  }
}

fn later_of(a: Day?, b: Day?) -> Day? {
  if a is some(first) and b is some(second) { max(first, second) } else { a else b }
}

// The event at `at` undoes a proving period that began on that day: it's a closure or a new
// opening, a failure that day or before the period is over, or the end of an outage that lasted too
// long.
spec fn voids_trial(events: [Event], at: Int, began: Day, rules: Rules) -> Bool {
  0 <= at < events.size and match events[at].action {
    :closed | :opened => true
    :failed => events[at].on < began + max(rules.proving_days, 1)
    :restored => not is_prompt_repair(events, at, rules)
    :shared | :unshared => false
  }
}

// It comes at most `repair_days` after its outage began, or after the day that follows its excuse.
spec fn is_prompt_repair(events: [Event], at: Int, rules: Rules) -> Bool {
  0 <= at < events.size
    and (is_excused(events, at, events[at].on - rules.repair_days - 1) or any failure in 0..at {
      begins_outage(events, failure) and events[at].on - events[failure].on <= rules.repair_days
    })
}

// The site failed at `failure`, and none of the first `count` events has since closed it or begun
// another outage.
spec fn is_in_latest_outage(events: [Event], failure: Int, count: Int) -> Bool {
  0 <= failure < count <= events.size
    and events[failure].action is :failed
    and every later in failure + 1..count {
      events[later].action is not :closed and not begins_outage(events, later)
    }
}

// After the first `count` events, the latest outage has an excuse through this day or a later one.
spec fn is_excused(events: [Event], count: Int, day: Int) -> Bool {
  any failure in 0..count {
    is_in_latest_outage(events, failure, count)
      and events[failure].excused_through is some(last)
      and day <= last
  }
}

// The site fails, having been running since an earlier day. If it only came back that day, the
// failure is part of the outage before.
spec fn begins_outage(events: [Event], at: Int) -> Bool {
  0 <= at < events.size and events[at].action is :failed and any start in 0..at {
    runs_since(events, start, at) and events[start].on < events[at].on
  }
}

// The event at `start` switched the site on, and none of the first `count` has voided the proving
// period that it began.
spec fn trial_stands(events: [Event], start: Int, count: Int, rules: Rules) -> Bool {
  0 <= start < count <= events.size
    and events[start].action.is_start
    and every later in start + 1..count { not voids_trial(events, later, events[start].on, rules) }
}

// The event at `start` switched the site on, and none of the first `count` has stopped it since.
spec fn runs_since(events: [Event], start: Int, count: Int) -> Bool {
  0 <= start < count <= events.size
    and events[start].action.is_start
    and every later in start + 1..count { not events[later].action.is_stop }
}

// The event at `start` shared the site, and none of the first `count` has undone that.
spec fn shared_since(events: [Event], start: Int, count: Int) -> Bool {
  0 <= start < count <= events.size
    and events[start].action is :shared
    and every later in start + 1..count { events[later].action is not :unshared }
}

// The first `count` events bear out the state.
spec fn State.follows_from(self, events: [Event], count: Int, rules: Rules) -> Bool {
  0 <= count <= events.size
    and @has_oldest_trial(events, count, rules)
    and (@power is :running(_)) == (any start in 0..count { runs_since(events, start, count) })
    and (every start in 0..count {
      if runs_since(events, start, count) {
        @power == :running(events[start].on) and trial_stands(events, start, count, rules)
      }
    })
    and @is_shared == (any start in 0..count { shared_since(events, start, count) })
    and (if @power is :off { @trial_began is none and @excused_through is none })
    and @has_latest_outage(events, count)
    and @has_longest_excuse(events, count)
}

// The state has the first day of the oldest proving period that still stands, if any does.
spec fn State.has_oldest_trial(self, events: [Event], count: Int, rules: Rules) -> Bool {
  (if @trial_began is some(began) {
    any start in 0..count {
      trial_stands(events, start, count, rules) and events[start].on == began
    }
  })
    and every start in 0..count {
      if trial_stands(events, start, count, rules) {
        @trial_began is some(began) and began <= events[start].on
      }
    }
}

spec fn State.has_latest_outage(self, events: [Event], count: Int) -> Bool {
  (if @outage_began is some(began) {
    any at in 0..count { begins_outage(events, at) and events[at].on == began }
  })
    and every at in 0..count {
      if begins_outage(events, at) { @outage_began is some(began) and events[at].on <= began }
    }
}

// The state has the latest date that its latest outage is excused through, if there's any.
spec fn State.has_longest_excuse(self, events: [Event], count: Int) -> Bool {
  (if @excused_through is some(last) {
    any at in 0..count {
      is_in_latest_outage(events, at, count) and events[at].excused_through == last
    }
  })
    and (every at in 0..count {
      if is_in_latest_outage(events, at, count) and events[at].excused_through is some(own) {
        @excused_through is some(last) and own <= last
      }
    })
    and (if @excused_through is some(last) and @outage_began is some(began) { began <= last })
}

// The state that the first `count` events lead to.
spec fn state_after(events: [Event], count: Int, rules: Rules) -> State {
  if count <= 0 or count > events.size { return State {} }
  state_after(events, count - 1, rules).after(events[count - 1], rules)
}

// Each event was possible, and the states are those that they led to.
spec fn are_states_of(states: [State], events: [Event], rules: Rules) -> Bool {
  opaque
  states.size <= events.size and every i in 0..states.size {
    state_after(events, i, rules).allows(events[i].action)
      and states[i] == state_after(events, i + 1, rules)
  }
}

// A site's events in order of date, with the state that each one left it in.
pub type History {
  pub readonly rules: Rules,
  pub readonly events: List<Event>,
  states: List<State>,
}
  claim @states.size == @events.size
  claim every j in 0..@events.size {
    every i in 0..j { @events[i].on <= @events[j].on }
  }
  claim every event in @events { event.is_well_dated() }
  claim every i in 0..@events.size { @states[i].follows_from(@events, i + 1, @rules) }
  claim are_states_of(@states, @events, @rules)

// These are the listed events in order of date, with those of one day as they were listed.
pub spec fn is_by_date(events: [Event], listed: [Event]) -> Bool {
  events.sorted((a, b) => a.on < b.on) and keeps_ties(events, listed, (a, b) => a.on < b.on)
}

// Events may come in any order, but those of one day are taken as they're listed.
pub fn History.new(events: [Event], rules: Rules) -> History fails ImpossibleEvent {
  proved require every event in events { event.is_well_dated() }
  claim if succeeds { is_by_date(result.events, events) and result.rules == rules }

  in_order = events.sorted_by(event => event.on)
  var states = List<State>(), state = State {}
  for at, event in in_order {
    invariant states.size == at and state.follows_from(in_order, at, rules)
    invariant every i in 0..at { states[i].follows_from(in_order, i + 1, rules) }
    invariant state == state_after(in_order, at, rules) and are_states_of(states, in_order, rules)

    if not state.allows(event.action) { fail ImpossibleEvent { event } }
    state = state.after(event, rules)
    states.push(state)
  }

  History { rules, events: in_order, states }
}

// Returns how many of the events have happened by the end of the day.
fn History.count_by(self, day: Day) -> Int {
  claim 0 <= result <= @events.size
  claim every i in 0..@events.size { (i < result) == (@events[i].on <= day) }

  @events.partition_point(event => event.on <= day)
}

// Returns the state at the end of the day.
pub fn History.state_on(self, day: Day) -> State {
  count = @count_by(day)
  if count == 0 { State {} } else { @states[count - 1] }
}

pub fn History.credit_on(self, day: Day) -> Credit {
  spec count = @count_by(day)
  spec is_running = any start in 0..count { runs_since(@events, start, count) }
  spec is_proven = any start in 0..count {
    trial_stands(@events, start, count, @rules) and @events[start].on + @rules.proving_days <= day
  }

  // A site counts just when it's running or excused, and has completed a proving period that still
  // stands.
  claim (result is not :nothing) == ((is_running or is_excused(@events, count, day)) and is_proven)

  // One that has been running for the whole period always counts.
  claim every start in 0..count {
    if runs_since(@events, start, count) and @events[start].on + @rules.proving_days <= day {
      result is not :nothing
    }
  }

  // One that's opened just for a deadline doesn't, however long it ran before it was closed.
  claim every at in 0..count {
    if @events[at].action is :opened and day < @events[at].on + @rules.proving_days {
      result is :nothing
    }
  }

  // Its credit is discounted just when it's shared.
  claim if result is not :nothing {
    (result is :discounted) == any start in 0..count { shared_since(@events, start, count) }
  }

  @state_on(day).credit_on(day, @rules)
}

// The site is running at the end of the day.
pub spec fn History.runs_on(self, day: Day) -> Bool {
  count = @count_by(day)
  any start in 0..count { runs_since(@events, start, count) }
}

// As things stand at the end of `today`, its latest outage has an excuse that reaches the day.
pub spec fn History.has_excuse(self, today: Day, day: Int) -> Bool {
  is_excused(@events, @count_by(today), day)
}

// The site has been out without an excuse for more than `repair_days` days in a row, up to and
// including this one.
spec fn History.is_long_out(self, last: Day) -> Bool {
  every day: Day {
    if last - @rules.repair_days <= day <= last { not @runs_on(day) and not @has_excuse(day, day) }
  }
}

// Whatever its events were, a site that has been out for that long earns nothing until a whole new
// proving period has gone by.
pub proof fn long_outages_void_credit(history: History, last: Day, day: Day) {
  require history.is_long_out(last), last < day <= last + history.rules.proving_days
  claim history.credit_on(day) is :nothing

  count = history.count_by(day)
  prove every start in 0..count {
    if trial_stands(history.events, start, count, history.rules)
        and history.events[start].on <= last {
      not history.runs_on(day) and not history.has_excuse(day, day)
    }
  } by {
    no_restart_keeps_the_trial(history, last, start, count)
    no_excuse_reaches_it(history, last, count)
  }
}

// The site was running at the end of the first day, and of each other day of a proving period that
// began then. It hasn't been closed since, or out for long.
spec fn History.has_proved_itself(self, first: Day, day: Day) -> Bool {
  first + @rules.proving_days <= day
    and @runs_on(first)
    and (every each: Day {
      if first < each < first + @rules.proving_days { @runs_on(each) }
    })
    and not @has_event(:closed, first, day)
    and every last: Day {
      if first <= last <= day { not @is_long_out(last) }
    }
}

// Nothing gives credit to a site that still has to prove itself, whatever its events and excuses.
pub proof fn only_proven_sites_count(history: History, day: Day) {
  require history.credit_on(day) is not :nothing
  claim any first: Day { history.has_proved_itself(first, day) }

  count = history.count_by(day)
  prove every start in 0..count {
    if trial_stands(history.events, start, count, history.rules)
        and history.events[start].on + history.rules.proving_days <= day {
      history.has_proved_itself(history.events[start].on, day)
    }
  } by {
    standing_trials_were_run(history, start, day)
  }
}

// A site that had credit the day before an excused failure has it on each day of the excuse, up to
// and including one on which it's restored, unless it has been closed.
pub proof fn excused_outages_cost_nothing(history: History, failure: Event, eve: Day, day: Day) {
  require history.events.has(failure), failure.action is :failed
  require failure.excused_through is some(last) and failure.on <= day <= last
  require eve + 1 == failure.on, history.credit_on(eve) is not :nothing
  require not history.has_event(:closed, eve, day)
  require every earlier: Day {
    if eve < earlier < day { not history.runs_on(earlier) }
  }

  claim history.credit_on(day) is not :nothing

  excuses_keep_the_trial(history, failure, eve, day, history.count_by(day))
}

// Returns the days on which the site's credit may change: those of its events, those on which a
// proving period would end, and those just after an excuse.
pub fn History.turning_days(self) -> List<Day> {
  claim every day: Day {
    if @credit_on(day) is not :nothing {
      any turn in result { turn <= day }
    }
  }

  claim every day: Day, later: Day {
    if day < later and @credit_on(day) != @credit_on(later) {
      any turn in result { day < turn <= later }
    }
  }

  prove every day: Day, later: Day {
    if day < later and @credit_on(day) != @credit_on(later) and @count_by(day) == @count_by(later) {
      @count_by(day) > 0
        and ((@states[@count_by(day) - 1].proven_from(@rules) is some(first)
            and day < first <= later)
          or (@states[@count_by(day) - 1].last_excused_day() is some(last) and day <= last < later))
    }
  }

  @events.map(event => event.on)
    + @states.filter_map(state => state.proven_from(@rules))
    + @states.filter_map(state => state.lapse_day())
}

// Its events up to the end of the day.
pub spec fn History.past(self, today: Day) -> [Event] { @events[..@count_by(today)] }

// The site doesn't fail, close or become shared after today.
pub spec fn History.is_undisturbed(self, today: Day) -> Bool {
  every event in @events {
    event.on <= today or event.action is :opened | :restored | :unshared
  }
}

// This happens to the site after today, and by the last day.
pub spec fn History.has_event(self, action: Action, today: Day, last: Int) -> Bool {
  any event in @events { event.action == action and today < event.on <= last }
}

// Whatever is done to a site after today, it doesn't count before its ready day.
pub proof fn no_site_counts_sooner(history: History, today: Day, day: Day) {
  require today < day, history.credit_on(day) is not :nothing
  claim history.state_on(today).ready_day(today, history.rules) is some(ready) and ready <= day

  old_trials_need_prompt_repairs(history, today, history.count_by(day))
}

// A site that's ready by a day counts from then on, if it's running or is switched on in time. One
// that's proven also counts while it's excused. Neither is discounted if it's unshared by then.
pub proof fn timely_work_counts(history: History, today: Day, day: Day, later: Day) {
  spec state = history.state_on(today)
  spec last = state.last_day_to_work(day, history.rules)

  require history.is_undisturbed(today), day <= later
  require state.ready_day(today, history.rules) is some(ready) and ready <= day
  require state.power is :running(_)
    or (state.is_excused(later) and state.credit_on(day, history.rules) is not :nothing)
    or history.has_event(:opened, today, last)
    or history.has_event(:restored, today, last)

  claim history.credit_on(later) is not :nothing
  claim if not state.is_shared or history.has_event(:unshared, today, day) {
    history.credit_on(later) is :full
  }

  calm_days_undo_nothing(history, today, history.count_by(later))
}

// An undisturbed site has at least today's credit, unless its excuse runs out.
pub proof fn calm_days_keep_credit(history: History, today: Day, day: Day) {
  spec state = history.state_on(today)

  require history.is_undisturbed(today), today <= day
  require state.is_excused(day) or not state.is_excused(today)

  claim if history.credit_on(today) is not :nothing { history.credit_on(day) is not :nothing }
  claim if history.credit_on(today) is :full { history.credit_on(day) is :full }

  if today < day and history.credit_on(today) is not :nothing {
    timely_work_counts(history, today, today + 1, day)
  }
}
