// Lemmas for the claims in ../sites.stet.
part of sites

// If a trial from before the end of a long outage still stands, the site hasn't been restarted.
proof fn no_restart_keeps_the_trial(history: History, last: Day, start: Int, count: Int) {
  require history.is_long_out(last)
  require trial_stands(history.events, start, count, history.rules),
    history.events[start].on <= last
  claim every at in 0..count {
    if history.events[at].action.is_start { history.events[at].on <= last }
  }

  if count > start + 1 {
    no_restart_keeps_the_trial(history, last, start, count - 1)

    // No repair after it is prompt, since an outage begins only after a day of running.
    events = history.events
    prove every failure in 0..count {
      if begins_outage(events, failure) { events[failure].on <= last - history.rules.repair_days }
    } by {
      prove every run in 0..failure {
        if runs_since(events, run, failure) and events[run].on < events[failure].on {
          history.runs_on(min(events[failure].on - 1, last))
        }
      }
    }
  }
}
