// Lemmas for the claims in ../sites.stet.
part of sites

// If a proving period from before the end of a long outage still stands, the site hasn't been
// restarted.
proof fn no_restart_keeps_old_proving(history: History, last: Day, start: Int, count: Int) {
  require history.is_long_out(last)
  require proving_stands(history.events, start, count, history.rules),
    history.events[start].on <= last
  claim every at in 0..count {
    if history.events[at].action is :opened | :restored | :failed { history.events[at].on <= last }
  }

  if count > start + 1 {
    no_restart_keeps_old_proving(history, last, start, count - 1)

    // No repair after it is prompt, since an outage begins only after a day of running.
    events = history.events
    prove every failure in 0..count {
      if begins_outage(events, failure) { events[failure].on <= last - history.rules.repair_days }
    } by {
      prove every run in 0..failure {
        if runs_since(events, run, failure) and events[run].on < events[failure].on {
          history.runs_on(min(events[failure].on - 1, last))
        }
      }
    }

    // Nor does an excuse make it prompt, since that would have covered one of those days.
    prove if last < events[count - 1].on {
      not has_excuse_among(events, count - 1, last - history.rules.repair_days)
    } by {
      no_excuse_reaches_it(history, last, count - 1)
    }
  }
}

proof fn no_excuse_reaches_it(history: History, last: Day, count: Int) {
  require history.is_long_out(last), history.count_by(last) <= count <= history.events.size
  require every at in 0..count {
    if history.events[at].action is :failed { history.events[at].on <= last }
  }

  claim not has_excuse_among(history.events, count, last - history.rules.repair_days)

  prove every failure in 0..count {
    if is_in_latest_outage(history.events, failure, count)
        and history.events[failure].excused_through is some(through)
        and last - history.rules.repair_days <= through {
      history.has_excuse_as_of(min(through, last), min(through, last))
    }
  }
}

proof fn counted_proving_was_run(history: History, start: Int, day: Day) {
  spec count = history.count_by(day)

  require history.credit_on(day) is not :nothing
  require proving_stands(history.events, start, count, history.rules)
  require history.events[start].on + history.rules.proving_days <= day

  claim history.has_proved_itself(history.events[start].on, day)

  first = history.events[start].on
  prove every last: Day {
    if first <= last <= day and history.is_long_out(last) {
      not history.runs_on(day) and not history.has_excuse_as_of(day, day)
    }
  } by {
    no_restart_keeps_old_proving(history, last, start, count)
  }
}

// From the eve of an excused failure to the day, the site keeps its proving period, and then that
// excuse.
proof fn excuses_keep_sites_proven(
  history: History,
  failure: Event,
  eve: Day,
  day: Day,
  count: Int,
) {
  require failure.action is :failed
  require failure.excused_through is some(last) and failure.on <= day <= last
  require history.events.has(failure)
  require eve + 1 == failure.on, history.credit_on(eve) is not :nothing
  require not history.has_event(:closed, eve, day)
  require every earlier: Day {
    if eve < earlier < day { not history.runs_on(earlier) }
  }

  require history.count_by(eve) <= count <= history.count_by(day)

  spec was = state_after(history.events, history.count_by(eve), history.rules)
  spec now = state_after(history.events, count, history.rules)

  claim now.proving_began == was.proving_began and now.power is not :off
  claim now.power is :running(_)
    or (now.last_day_to_repair(history.rules) is some(limit) and failure.on <= limit)
  claim if now.power is :running(since) and failure.on <= since {
    now.last_day_to_repair(history.rules) is some(limit) and failure.on <= limit
  }

  claim every at in 0..count {
    if history.events[at] == failure {
      now.excused_through is some(last)
        and day <= last
        and (now.power is not :running(since) or failure.on <= since)
    }
  }

  if count > history.count_by(eve) {
    excuses_keep_sites_proven(history, failure, eve, day, count - 1)
    before = state_after(history.events, count - 1, history.rules)
    event = history.events[count - 1]
    prove if before.power is :running(since) and failure.on <= since < event.on {
      history.runs_on(event.on - 1)
    }
  }
}

proof fn same_events_same_state(a: [Event], b: [Event], count: Int, rules: Rules) {
  require 0 <= count <= min(a.size, b.size), every i in 0..count { a[i] == b[i] }
  claim state_after(a, count, rules) == state_after(b, count, rules)

  if count > 0 { same_events_same_state(a, b, count - 1, rules) }
}

pub proof fn same_past_same_state(a: History, b: History, today: Day) {
  require a.rules == b.rules, a.past(today) == b.past(today)
  claim a.state_on(today) == b.state_on(today)

  same_events_same_state(a.events, b.events, a.count_by(today), a.rules)
}

// A site that's down keeps today's proving period only if a repair tomorrow would have been prompt.
proof fn old_proving_needs_prompt_repair(history: History, today: Day, count: Int) {
  require history.count_by(today) <= count <= history.events.size

  spec was = state_after(history.events, history.count_by(today), history.rules)
  spec now = state_after(history.events, count, history.rules)

  claim if now.proving_began is some(began) and began <= today {
    now.proving_began == was.proving_began
      and (was.power is :running(_)
        or (was.last_day_to_repair(history.rules) is some(last) and today < last)
        or (now.power is not :running(_)
          and now.outage_began == was.outage_began
          and now.excused_through == was.excused_through))
  }

  if count > history.count_by(today) { old_proving_needs_prompt_repair(history, today, count - 1) }
}

// If nothing disturbs a site, it's switched on at most once, and stays unshared once it is.
proof fn calm_days_undo_nothing(history: History, today: Day, count: Int) {
  require history.is_undisturbed(today), history.count_by(today) <= count <= history.events.size

  spec events = history.events
  spec first = history.count_by(today)
  spec was = state_after(events, first, history.rules)
  spec now = state_after(events, count, history.rules)

  claim now.outage_began == was.outage_began and now.excused_through == was.excused_through
  claim if now.is_shared {
    was.is_shared and every at in first..count { events[at].action is not :unshared }
  }

  claim if was.power is :running(_) or now.power is not :running(_) {
    now.power == was.power and now.proving_began == was.proving_began
  }

  claim every at in first..count {
    if events[at].action.is_start {
      now.power is :running(_)
        and was.allows(events[at].action)
        and now.proving_began == was.after(events[at], history.rules).proving_began
    }
  }

  if count > first { calm_days_undo_nothing(history, today, count - 1) }
}
