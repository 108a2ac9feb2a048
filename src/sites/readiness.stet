// Says how soon a site could count, and how late work on it can be left. Only plans need this.
part of sites

// Returns the first day after today on which the site can count, if one that isn't running is
// switched on tomorrow. This is none if the calendar ends first.
pub fn State.ready_day(self, today: Day, rules: Rules) -> Day? {
  tomorrow = try Day.of(today + 1)
  started = match @power {
    :running(_) => self
    :down => @after(Event { on: tomorrow, action: :restored }, rules)
    :off => @after(Event { on: tomorrow, action: :opened }, rules)
  }

  max(tomorrow, try started.proven_from(rules))
}

// Returns the last day on which the site can be switched on, or unshared if it's running, and still
// count on `day`.
pub fn State.last_day_to_work(self, day: Day, rules: Rules) -> Int {
  if @power is :running(_) { return day }
  in_time_to_prove = day - rules.proving_days
  if @is_proven(day, rules) and @last_day_to_repair(rules) is some(last) {
    max(in_time_to_prove, min(day, last))
  } else {
    in_time_to_prove
  }
}

// Its events up to the end of the day.
pub spec fn History.past(self, today: Day) -> [Event] { @events[..@count_by(today)] }

// The site doesn't fail, close or become shared after today.
pub spec fn History.is_undisturbed(self, today: Day) -> Bool {
  every event in @events {
    event.on <= today or event.action is :opened | :restored | :unshared
  }
}

// This happens to the site after today, and by the last day.
pub spec fn History.has_event(self, action: Action, today: Day, last: Int) -> Bool {
  any event in @events { event.action == action and today < event.on <= last }
}

// Whatever is done to a site after today, it doesn't count before its ready day.
pub proof fn no_site_counts_sooner(history: History, today: Day, day: Day) {
  require today < day, history.credit_on(day) is not :nothing
  claim history.state_on(today).ready_day(today, history.rules) is some(ready) and ready <= day

  old_proving_needs_prompt_repair(history, today, history.count_by(day))
}

// A site that's ready by a day counts from then on, if it's running or is switched on in time. One
// that's proven also counts while it's excused. Neither is discounted if it's unshared by then.
pub proof fn timely_work_counts(history: History, today: Day, day: Day, later: Day) {
  spec state = history.state_on(today)
  spec last = state.last_day_to_work(day, history.rules)

  require history.is_undisturbed(today), day <= later
  require state.ready_day(today, history.rules) is some(ready) and ready <= day
  require state.power is :running(_)
    or (state.is_excused(later) and state.credit_on(day, history.rules) is not :nothing)
    or history.has_event(:opened, today, last)
    or history.has_event(:restored, today, last)

  claim history.credit_on(later) is not :nothing
  claim if not state.is_shared or history.has_event(:unshared, today, day) {
    history.credit_on(later) is :full
  }

  calm_days_undo_nothing(history, today, history.count_by(later))
}

// An undisturbed site has at least today's credit, unless its excuse runs out.
pub proof fn calm_days_keep_credit(history: History, today: Day, day: Day) {
  spec state = history.state_on(today)

  require history.is_undisturbed(today), today <= day
  require state.is_excused(day) or not state.is_excused(today)

  claim if history.credit_on(today) is not :nothing { history.credit_on(day) is not :nothing }
  claim if history.credit_on(today) is :full { history.credit_on(day) is :full }

  if today < day and history.credit_on(today) is not :nothing {
    timely_work_counts(history, today, today + 1, day)
  }
}
