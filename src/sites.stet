// Follows one transmitter through its operating history, and says what it earns on each day.
import ./units { Day, Days }

pub table Action | is_start: Bool | is_stop: Bool {
  opened         | true           | false
  failed         | false          | true
  restored       | true           | false
  closed         | false          | true
  shared         | false          | false
  unshared       | false          | false
}

pub data Event { on: Day, action: Action }

pub data Rules {
  proving_days: Days,  // How long a site has to run without a break before it counts.
  repair_days: Days,   // The longest outage after which a proven site counts again at once.
}

// What a site earns for each district that it serves.
pub type Credit = nothing | discounted | full

pub type Power = off | running | down(since: Day)

pub data State {
  power: Power = :off,
  is_shared: Bool = false,
  trial_began: Day? = none,  // The first day of the run that proved the site, or is proving it.
}

pub data ImpossibleEvent { event: Event }

fn State.allows(self, action: Action) -> Bool {
  match action {
    :opened => @power is :off
    :failed => @power is :running
    :restored => @power is :down(_)
    :closed => @power is not :off
    :shared => not @is_shared
    :unshared => @is_shared
  }
}

// This is none if no trial is under way or complete, or if it would outlast the calendar.
pub fn State.proven_from(self, rules: Rules) -> Day? {
  Day.of((try @trial_began) + rules.proving_days)
}

fn State.is_proven(self, day: Day, rules: Rules) -> Bool {
  @proven_from(rules) is some(first) and first <= day
}

fn State.after(self, event: Event, rules: Rules) -> State {
  match event.action {
    :opened => State { ..self, power: :running, trial_began: event.on }
    :failed => {
      trial_began = if @is_proven(event.on, rules) { @trial_began } else { none }
      State { ..self, power: :down(event.on), trial_began }
    }
    :restored => {
      is_prompt = @power is :down(since) and event.on - since <= rules.repair_days
      trial_began = if is_prompt { @trial_began else event.on } else { event.on }
      State { ..self, power: :running, trial_began }
    }
    :closed => State { ..self, power: :off, trial_began: none }
    :shared => State { ..self, is_shared: true }
    :unshared => State { ..self, is_shared: false }
  }
}

// The event at `start` switched the site on, and none of the first `count` events cut its proving
// period short.
spec fn began_trial(events: [Event], start: Int, count: Int, rules: Rules) -> Bool {
  0 <= start < count <= events.size
    and events[start].action.is_start
    and every later in start + 1..count {
      if events[later].action.is_stop { events[later].on >= events[start].on + rules.proving_days }
    }
}

// The event at `start` switched the site on, and none of the first `count` has stopped it since.
spec fn runs_since(events: [Event], start: Int, count: Int) -> Bool {
  0 <= start < count <= events.size
    and events[start].action.is_start
    and every later in start + 1..count { not events[later].action.is_stop }
}

// The event at `start` shared the site, and none of the first `count` has undone that.
spec fn shared_since(events: [Event], start: Int, count: Int) -> Bool {
  0 <= start < count <= events.size
    and events[start].action is :shared
    and every later in start + 1..count { events[later].action is not :unshared }
}

// The first `count` events bear out the state.
spec fn State.follows_from(self, events: [Event], count: Int, rules: Rules) -> Bool {
  (if @trial_began is some(began) {
    any start in 0..count {
      began_trial(events, start, count, rules) and events[start].on == began
    }
  })
    and (@power is :running) == (any start in 0..count { runs_since(events, start, count) })
    and @is_shared == (any start in 0..count { shared_since(events, start, count) })
    and every start in 0..count {
      if runs_since(events, start, count) {
        @trial_began is some(began) and began <= events[start].on
      }
    }
}

// A site's events in order of date, with the state that each one left it in.
pub type History {
  pub readonly rules: Rules,
  pub readonly events: List<Event>,
  states: List<State>,
}
  claim @states.size == @events.size
  claim every j in 0..@events.size {
    every i in 0..j { @events[i].on <= @events[j].on }
  }
  claim every i in 0..@events.size { @states[i].follows_from(@events, i + 1, @rules) }

// Events may come in any order, but those of one day are taken as they're listed.
pub fn History.new(events: [Event], rules: Rules) -> History fails ImpossibleEvent {
  claim if succeeds {
    is_permutation(result.events, events) and result.rules == rules
  }

  in_order = events.sorted_by(event => event.on)
  var states = List<State>(), state = State {}
  for at, event in in_order {
    invariant states.size == at and state.follows_from(in_order, at, rules)
    invariant every i in 0..at { states[i].follows_from(in_order, i + 1, rules) }

    if not state.allows(event.action) { fail ImpossibleEvent { event } }
    state = state.after(event, rules)
    states.push(state)
  }

  History { rules, events: in_order, states }
}

// Returns how many of the events have happened by the end of the day.
fn History.count_by(self, day: Day) -> Int {
  claim 0 <= result <= @events.size
  claim every i in 0..@events.size { (i < result) == (@events[i].on <= day) }

  @events.partition_point(event => event.on <= day)
}

// Returns the state at the end of the day.
pub fn History.state_on(self, day: Day) -> State {
  count = @count_by(day)
  if count == 0 { State {} } else { @states[count - 1] }
}

pub fn History.credit_on(self, day: Day) -> Credit {
  spec count = @count_by(day)

  // A site earns nothing unless it has completed a proving period, and is running.
  claim if result is not :nothing {
    any start in 0..count {
      began_trial(@events, start, @events.size, @rules)
        and @events[start].on + @rules.proving_days <= day
    }
  }

  claim if result is not :nothing {
    any start in 0..count { runs_since(@events, start, count) }
  }

  // One that has been running for the whole period always counts.
  claim every start in 0..count {
    if runs_since(@events, start, count) and @events[start].on + @rules.proving_days <= day {
      result is not :nothing
    }
  }

  // Its credit is discounted just when it's shared.
  claim if result is not :nothing {
    (result is :discounted) == any start in 0..count { shared_since(@events, start, count) }
  }

  state = @state_on(day)
  if state.power is not :running or not state.is_proven(day, @rules) { return :nothing }
  if state.is_shared { :discounted } else { :full }
}

// Returns the days on which the site's credit may change: those of its events, and those on which a
// proving period would end.
pub fn History.turning_days(self) -> List<Day> {
  claim every day: Day {
    if @credit_on(day) is not :nothing {
      any turn in result { turn <= day }
    }
  }

  claim every day: Day, later: Day {
    if day < later and @credit_on(day) != @credit_on(later) {
      any turn in result { day < turn <= later }
    }
  }

  @events.map(event => event.on) + @states.filter_map(state => state.proven_from(@rules))
}
