// Follows one transmitter through its operating history, and says what it earns on each day.
part sites/definitions, sites/harms, sites/readiness, proofs/sites

import ./units { Day, Days }

pub table Action | is_start: Bool | is_stop: Bool {
  opened         | true           | false
  failed         | false          | true
  restored       | true           | false
  closed         | false          | true
  shared         | false          | false
  unshared       | false          | false
}

// Only a failure's excuse has any effect.
pub data Event { on: Day, action: Action, excused_through: Day? = none }

pub data Rules {
  proving_days: Days,  // How long a site has to run without a break before it counts.
  repair_days: Days,   // The longest outage after which a proven site counts again at once.
}

// What a site earns for each district that it serves.
pub type Credit = nothing | discounted | full

pub type Power = off | running(since: Day) | down

pub data State {
  power: Power = :off,
  is_shared: Bool = false,
  proving_began: Day? = none,  // The first day of the run that proved the site, or is proving it.
  outage_began: Day? = none,   // The first day of its latest outage.
  // The last day of that outage's excuse, unless it has closed since.
  excused_through: Day? = none,
}

pub data ImpossibleEvent { event: Event }

fn State.allows(self, action: Action) -> Bool {
  match action {
    :opened => @power is :off
    :failed => @power is :running(_)
    :restored => @power is :down
    :closed => @power is not :off
    :shared => not @is_shared
    :unshared => @is_shared
  }
}

// This is none if no proving period is under way or complete, or if it would outlast the calendar.
pub fn State.proven_from(self, rules: Rules) -> Day? {
  Day.of((try @proving_began) + rules.proving_days)
}

fn State.is_proven(self, day: Day, rules: Rules) -> Bool {
  @proven_from(rules) is some(first) and first <= day
}

// Returns the last day of the excuse for the outage that the site is in.
fn State.last_excused_day(self) -> Day? {
  if @power is :down { @excused_through } else { none }
}

// Returns the day after that, unless the calendar ends first.
pub fn State.lapse_day(self) -> Day? { Day.of((try @last_excused_day()) + 1) }

pub fn State.is_excused(self, day: Day) -> Bool {
  @last_excused_day() is some(last) and day <= last
}

// Returns the last day on which a site that's down can be restored without a new proving period.
fn State.last_day_to_repair(self, rules: Rules) -> Int? {
  began: Int = if @excused_through is some(last) { last + 1 } else { try @outage_began }
  began + rules.repair_days
}

// Returns what the site earns on the day, if nothing more has happened to it.
pub fn State.credit_on(self, day: Day, rules: Rules) -> Credit {
  if @power is not :running(_) and not @is_excused(day) { return :nothing }
  if not @is_proven(day, rules) { return :nothing }
  if @is_shared { :discounted } else { :full }
}

fn State.after(self, event: Event, rules: Rules) -> State {
  match event.action {
    :opened => State { ..self, power: :running(event.on), proving_began: event.on }
    :failed => State {
      ..self,
      power: :down,
      proving_began: @proving_after_failure(event.on, rules),
      outage_began: @outage_after_failure(event.on),
      excused_through: @excuse_after_failure(event),
    }
    :restored => {
      is_prompt = @last_day_to_repair(rules) is some(last) and event.on <= last
      proving_began = if is_prompt { @proving_began else event.on } else { event.on }
      State { ..self, power: :running(event.on), proving_began }
    }
    :closed => State { ..self, power: :off, proving_began: none, excused_through: none }
    :shared => State { ..self, is_shared: true }
    :unshared => State { ..self, is_shared: false }
  }
}

// A failure voids a proving period that isn't over. Even one of no days has to last to the end of
// the day on which it began.
fn State.proving_after_failure(self, on: Day, rules: Rules) -> Day? {
  if @is_proven(on, rules) and @proving_began != on { @proving_began } else { none }
}

// An outage isn't over until the site has been running at the end of a day.
fn State.is_new_outage(self, on: Day) -> Bool { @power is :running(since) and since < on }

fn State.outage_after_failure(self, on: Day) -> Day? {
  if @is_new_outage(on) { on } else { @outage_began }
}

// An excuse covers only its own outage. If that has two, the later date holds.
fn State.excuse_after_failure(self, failure: Event) -> Day? {
  if @is_new_outage(failure.on) { return failure.excused_through }
  later_of(@excused_through, failure.excused_through)
}

fn later_of(a: Day?, b: Day?) -> Day? {
  if a is some(first) and b is some(second) { max(first, second) } else { a else b }
}

// A site's events in order of date, with the state that each one left it in.
pub type History {
  pub readonly rules: Rules,
  pub readonly events: List<Event>,
  states: List<State>,
}
  claim @states.size == @events.size
  claim every j in 0..@events.size {
    every i in 0..j { @events[i].on <= @events[j].on }
  }
  claim every event in @events { event.is_well_dated() }
  claim every i in 0..@events.size { @states[i].follows_from(@events, i + 1, @rules) }
  claim are_states_of(@states, @events, @rules)

// Events may come in any order, but those of one day are taken as they're listed.
pub fn History.new(events: [Event], rules: Rules) -> History fails ImpossibleEvent {
  proved require every event in events { event.is_well_dated() }
  claim if succeeds { is_by_date(result.events, events) and result.rules == rules }

  in_order = events.sorted_by(event => event.on)
  var states = List<State>(), state = State {}
  for at, event in in_order {
    invariant states.size == at and state.follows_from(in_order, at, rules)
    invariant every i in 0..at { states[i].follows_from(in_order, i + 1, rules) }
    invariant state == state_after(in_order, at, rules) and are_states_of(states, in_order, rules)

    if not state.allows(event.action) { fail ImpossibleEvent { event } }
    state = state.after(event, rules)
    states.push(state)
  }

  History { rules, events: in_order, states }
}

// Returns how many of the events have happened by the end of the day.
fn History.count_by(self, day: Day) -> Int {
  claim 0 <= result <= @events.size
  claim every i in 0..@events.size { (i < result) == (@events[i].on <= day) }

  @events.partition_point(event => event.on <= day)
}

// Returns the state at the end of the day.
pub fn History.state_on(self, day: Day) -> State {
  count = @count_by(day)
  if count == 0 { State {} } else { @states[count - 1] }
}

pub fn History.credit_on(self, day: Day) -> Credit {
  spec count = @count_by(day)
  spec is_running = any start in 0..count { runs_since(@events, start, count) }
  spec is_proven = any start in 0..count {
    proving_stands(@events, start, count, @rules) and @events[start].on + @rules.proving_days <= day
  }

  // A site counts just when it's running or excused, and has completed a proving period that still
  // stands.
  claim (result is not :nothing)
    == ((is_running or has_excuse_among(@events, count, day)) and is_proven)

  // One that has been running for the whole period always counts.
  claim every start in 0..count {
    if runs_since(@events, start, count) and @events[start].on + @rules.proving_days <= day {
      result is not :nothing
    }
  }

  // One that's opened just for a deadline doesn't, however long it ran before it was closed.
  claim every at in 0..count {
    if @events[at].action is :opened and day < @events[at].on + @rules.proving_days {
      result is :nothing
    }
  }

  // Its credit is discounted just when it's shared.
  claim if result is not :nothing {
    (result is :discounted) == any start in 0..count { shared_since(@events, start, count) }
  }

  @state_on(day).credit_on(day, @rules)
}

// Returns the days on which the site's credit may change: those of its events, those on which a
// proving period would end, and those just after an excuse.
pub fn History.turning_days(self) -> List<Day> {
  claim every day: Day {
    if @credit_on(day) is not :nothing {
      any turn in result { turn <= day }
    }
  }

  claim every day: Day, later: Day {
    if day < later and @credit_on(day) != @credit_on(later) {
      any turn in result { day < turn <= later }
    }
  }

  prove every day: Day, later: Day {
    if day < later and @credit_on(day) != @credit_on(later) and @count_by(day) == @count_by(later) {
      @count_by(day) > 0
        and ((@states[@count_by(day) - 1].proven_from(@rules) is some(first)
            and day < first <= later)
          or (@states[@count_by(day) - 1].last_excused_day() is some(last) and day <= last < later))
    }
  }

  @events.map(event => event.on)
    + @states.filter_map(state => state.proven_from(@rules))
    + @states.filter_map(state => state.lapse_day())
}
