// Says what a site's events mean, by looking back over them. Only claims use these definitions,
// which check the state that ../sites.stet carries forward.
part of sites

pub spec fn Event.is_well_dated(self) -> Bool { @excused_through is not some(last) or @on <= last }

// These are the listed events in order of date, with those of one day as they were listed.
pub spec fn is_by_date(events: [Event], listed: [Event]) -> Bool {
  events.sorted((a, b) => a.on < b.on) and keeps_ties(events, listed, (a, b) => a.on < b.on)
}

// The event at `at` undoes a proving period that began on that day: it's a closure or a new
// opening, a failure that day or before the period is over, or the end of an outage that lasted too
// long.
spec fn voids_proving(events: [Event], at: Int, began: Day, rules: Rules) -> Bool {
  0 <= at < events.size and match events[at].action {
    :closed | :opened => true
    :failed => events[at].on < began + max(rules.proving_days, 1)
    :restored => not is_prompt_repair(events, at, rules)
    :shared | :unshared => false
  }
}

// It comes at most `repair_days` after its outage began, or after the day that follows its excuse.
spec fn is_prompt_repair(events: [Event], at: Int, rules: Rules) -> Bool {
  0 <= at < events.size
    and (has_excuse_among(events, at, events[at].on - rules.repair_days - 1)
      or any failure in 0..at {
        begins_outage(events, failure) and events[at].on - events[failure].on <= rules.repair_days
      })
}

// The site failed at `failure`, and none of the first `count` events has since closed it or begun
// another outage.
spec fn is_in_latest_outage(events: [Event], failure: Int, count: Int) -> Bool {
  0 <= failure < count <= events.size
    and events[failure].action is :failed
    and every later in failure + 1..count {
      events[later].action is not :closed and not begins_outage(events, later)
    }
}

// After the first `count` events, the latest outage has an excuse through this day or a later one.
spec fn has_excuse_among(events: [Event], count: Int, day: Int) -> Bool {
  any failure in 0..count {
    is_in_latest_outage(events, failure, count)
      and events[failure].excused_through is some(last)
      and day <= last
  }
}

// The site fails, having been running since an earlier day. If it only came back that day, the
// failure is part of the outage before.
spec fn begins_outage(events: [Event], at: Int) -> Bool {
  0 <= at < events.size and events[at].action is :failed and any start in 0..at {
    runs_since(events, start, at) and events[start].on < events[at].on
  }
}

// The event at `start` switched the site on, and none of the first `count` has voided the proving
// period that it began.
spec fn proving_stands(events: [Event], start: Int, count: Int, rules: Rules) -> Bool {
  0 <= start < count <= events.size
    and events[start].action.is_start
    and every later in start + 1..count {
      not voids_proving(events, later, events[start].on, rules)
    }
}

// The event at `start` switched the site on, and none of the first `count` has stopped it since.
spec fn runs_since(events: [Event], start: Int, count: Int) -> Bool {
  0 <= start < count <= events.size
    and events[start].action.is_start
    and every later in start + 1..count { not events[later].action.is_stop }
}

// The event at `start` shared the site, and none of the first `count` has undone that.
spec fn shared_since(events: [Event], start: Int, count: Int) -> Bool {
  0 <= start < count <= events.size
    and events[start].action is :shared
    and every later in start + 1..count { events[later].action is not :unshared }
}

// The site is running at the end of the day.
pub spec fn History.runs_on(self, day: Day) -> Bool {
  count = @count_by(day)
  any start in 0..count { runs_since(@events, start, count) }
}

// As things stand at the end of `today`, its latest outage has an excuse that reaches the day.
pub spec fn History.has_excuse_as_of(self, today: Day, day: Int) -> Bool {
  has_excuse_among(@events, @count_by(today), day)
}

// The first `count` events bear out the state.
spec fn State.follows_from(self, events: [Event], count: Int, rules: Rules) -> Bool {
  0 <= count <= events.size
    and @has_oldest_proving(events, count, rules)
    and (@power is :running(_)) == (any start in 0..count { runs_since(events, start, count) })
    and (every start in 0..count {
      if runs_since(events, start, count) {
        @power == :running(events[start].on) and proving_stands(events, start, count, rules)
      }
    })
    and @is_shared == (any start in 0..count { shared_since(events, start, count) })
    and (if @power is :off { @proving_began is none and @excused_through is none })
    and @has_latest_outage(events, count)
    and @has_longest_excuse(events, count)
}

// The state has the first day of the oldest proving period that still stands, if any does.
spec fn State.has_oldest_proving(self, events: [Event], count: Int, rules: Rules) -> Bool {
  (if @proving_began is some(began) {
    any start in 0..count {
      proving_stands(events, start, count, rules) and events[start].on == began
    }
  })
    and every start in 0..count {
      if proving_stands(events, start, count, rules) {
        @proving_began is some(began) and began <= events[start].on
      }
    }
}

spec fn State.has_latest_outage(self, events: [Event], count: Int) -> Bool {
  (if @outage_began is some(began) {
    any at in 0..count { begins_outage(events, at) and events[at].on == began }
  })
    and every at in 0..count {
      if begins_outage(events, at) { @outage_began is some(began) and events[at].on <= began }
    }
}

// The state has the latest date that its latest outage is excused through, if there's any.
spec fn State.has_longest_excuse(self, events: [Event], count: Int) -> Bool {
  (if @excused_through is some(last) {
    any at in 0..count {
      is_in_latest_outage(events, at, count) and events[at].excused_through == last
    }
  })
    and (every at in 0..count {
      if is_in_latest_outage(events, at, count) and events[at].excused_through is some(own) {
        @excused_through is some(last) and own <= last
      }
    })
    and (if @excused_through is some(last) and @outage_began is some(began) { began <= last })
}

// The state that the first `count` events lead to.
spec fn state_after(events: [Event], count: Int, rules: Rules) -> State {
  if count <= 0 or count > events.size { return State {} }
  state_after(events, count - 1, rules).after(events[count - 1], rules)
}

// Each event was possible, and the states are those that they led to.
spec fn are_states_of(states: [State], events: [Event], rules: Rules) -> Bool {
  opaque
  states.size <= events.size and every i in 0..states.size {
    state_after(events, i, rules).allows(events[i].action)
      and states[i] == state_after(events, i + 1, rules)
  }
}
