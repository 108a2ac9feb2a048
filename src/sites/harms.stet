// Rules out the ways in which a site could be wrongly given or denied credit. Nothing here runs.
part of sites

// The site has been out without an excuse for more than `repair_days` days in a row, up to and
// including this one.
spec fn History.is_long_out(self, last: Day) -> Bool {
  every day: Day {
    if last - @rules.repair_days <= day <= last {
      not @runs_on(day) and not @has_excuse_as_of(day, day)
    }
  }
}

// Whatever its events were, a site that has been out for that long earns nothing until a whole new
// proving period has gone by.
pub proof fn long_outages_void_credit(history: History, last: Day, day: Day) {
  require history.is_long_out(last), last < day <= last + history.rules.proving_days
  claim history.credit_on(day) is :nothing

  count = history.count_by(day)
  prove every start in 0..count {
    if proving_stands(history.events, start, count, history.rules)
        and history.events[start].on <= last {
      not history.runs_on(day) and not history.has_excuse_as_of(day, day)
    }
  } by {
    no_restart_keeps_old_proving(history, last, start, count)
    no_excuse_reaches_it(history, last, count)
  }
}

// The site was running at the end of the first day, and of each other day of a proving period that
// began then. It hasn't been closed since, or out for long.
spec fn History.has_proved_itself(self, first: Day, day: Day) -> Bool {
  first + @rules.proving_days <= day
    and @runs_on(first)
    and (every each: Day {
      if first < each < first + @rules.proving_days { @runs_on(each) }
    })
    and not @has_event(:closed, first, day)
    and every last: Day {
      if first <= last <= day { not @is_long_out(last) }
    }
}

// Nothing gives credit to a site that still has to prove itself, whatever its events and excuses.
pub proof fn only_proven_sites_count(history: History, day: Day) {
  require history.credit_on(day) is not :nothing
  claim any first: Day { history.has_proved_itself(first, day) }

  count = history.count_by(day)
  prove every start in 0..count {
    if proving_stands(history.events, start, count, history.rules)
        and history.events[start].on + history.rules.proving_days <= day {
      history.has_proved_itself(history.events[start].on, day)
    }
  } by {
    counted_proving_was_run(history, start, day)
  }
}

// A site that had credit the day before an excused failure has it on each day of the excuse, up to
// and including one on which it's restored, unless it has been closed.
pub proof fn excused_outages_cost_nothing(history: History, failure: Event, eve: Day, day: Day) {
  require history.events.has(failure), failure.action is :failed
  require failure.excused_through is some(last) and failure.on <= day <= last
  require eve + 1 == failure.on, history.credit_on(eve) is not :nothing
  require not history.has_event(:closed, eve, day)
  require every earlier: Day {
    if eve < earlier < day { not history.runs_on(earlier) }
  }

  claim history.credit_on(day) is not :nothing

  excuses_keep_sites_proven(history, failure, eve, day, history.count_by(day))
}
