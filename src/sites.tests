const ten_day_trial = Rules { proving_days: 10, repair_days: 3 }

fn history(events: [(Day, Action)], rules: Rules = ten_day_trial) -> History {
  History.new(events.map(((on, action)) => Event { on, action }), rules)
}

test "a site counts from the day after its proving period" {
  site = history([(100, :opened)])
  expect site.credit_on(each(99, 100, 109)) == :nothing
  expect site.credit_on(each(110, 9000)) == :full
}

test "with no proving period, a site counts on the day that it opens" {
  site = history([(100, :opened)], Rules { proving_days: 0, repair_days: 0 })
  expect site.credit_on(99) == :nothing and site.credit_on(100) == :full
}

test "a site that's switched on just for a deadline never earns anything" {
  site = history([(100, :opened), (109, each(Action.failed, Action.closed))])
  expect site.credit_on(each(95..125)) == :nothing
}

test "any failure during the proving period starts it again" {
  restored = each(109, 110)
  site = history([(100, :opened), (109, :failed), (restored, :restored)])
  expect site.credit_on(restored + 9) == :nothing and site.credit_on(restored + 10) == :full
}

test "a proven site earns nothing while it's down, and counts at once after a prompt repair" {
  site = history([(100, :opened), (110, :failed), (113, :restored)])
  expect site.credit_on(each(110..113)) == :nothing
  expect site.credit_on(113) == :full
}

test "after a long outage, a site has to prove itself again" {
  site = history([(100, :opened), (200, :failed), (204, :restored)])
  expect site.credit_on(213) == :nothing and site.credit_on(214) == :full
}

test "after any closure, a site has to prove itself again" {
  site = history([(100, :opened), (200, :closed), (200, :opened)])
  expect site.credit_on(209) == :nothing and site.credit_on(210) == :full
}

test "a site that was proven years ago earns nothing by coming back for a deadline" {
  (stop, start) = each((Action.closed, Action.opened), (Action.failed, Action.restored))
  site = history([(100, :opened), (200, stop), (2000, start), (2009, :closed)])
  expect site.credit_on(each(1999..2020)) == :nothing
}

test "a restoration that doesn't last the day doesn't end an outage" {
  site =
    history([(100, :opened), (200, :failed), (203, :restored), (203, :failed), (206, :restored)])
  expect site.credit_on(each(203, 206, 215)) == :nothing
  expect site.credit_on(216) == :full
}

test "one that lasts the day does, and the next outage is timed by itself" {
  site =
    history([(100, :opened), (200, :failed), (203, :restored), (204, :failed), (207, :restored)])
  expect site.credit_on(each(203, 207)) == :full
}

test "a site may fail again on the day of a repair, if the whole outage is short" {
  again = each(200, 201, 203)
  site = history([
    (100, :opened),
    (200, :failed),
    (again, :restored),
    (again, :failed),
    (203, :restored),
  ])
  expect site.credit_on(203) == :full
}

test "sharing discounts a site without interrupting its proving period" {
  site = history([(100, :opened), (105, :shared), (120, :unshared)])
  expect site.credit_on(109) == :nothing
  expect site.credit_on(each(110, 119)) == :discounted
  expect site.credit_on(120) == :full
}

test "events may be listed in any order of dates" {
  site = history([(120, :failed), (100, :opened)])
  expect site.credit_on(119) == :full and site.credit_on(120) == :nothing
}

test "an event that can't have happened is refused" {
  early = each(Action.failed, Action.restored, Action.closed, Action.unshared)
  expect history([(1, early)]) fails ImpossibleEvent { event: Event { on: 1, .. } }

  repeated = each(Action.opened, Action.restored, Action.shared)
  expect history([(1, :opened), (1, :shared), (2, repeated)]) fails ImpossibleEvent {
    event: Event { on: 2, .. },
  }
}

// A site that's off is in stage 0, one that's running in 1, and one that's down in 2.
table stage_after(stage: Int, action: Action) -> Int? {
  0      | :opened              => 1
  1      | :failed              => 2
  2      | :restored            => 1
  1 or 2 | :closed              => 0
  _      | :shared or :unshared => stage
  _      | _                    => none
}

fn is_possible(actions: [Action]) -> Bool {
  var stage = 0, shares = 0
  for action in actions {
    stage = stage_after(stage, action) else return false
    if action is :shared { shares += 1 }
    if action is :unshared { shares -= 1 }
    if not (0 <= shares <= 1) { return false }
  }

  true
}

fn is_accepted(actions: [Action]) -> Bool {
  _ = history(actions.map(action => (Day(1), action))) catch _ { return false }
  true
}

test "every history of up to five events is accepted just if it could have happened" {
  var histories: List<List<Action>> = [[]]
  for _ in 0..5 {
    histories = histories.flat_map(before => Action.all.map(action => before + [action]))
    for actions in histories { expect is_accepted(actions) == is_possible(actions) }
  }
}

fn ready_day(events: [(Day, Action)], today: Day) -> Day? {
  history(events).state_on(today).ready_day(today, ten_day_trial)
}

fn last_day_to_work(events: [(Day, Action)], day: Day) -> Int {
  history(events).state_on(day).last_day_to_work(day, ten_day_trial)
}

test "a running site is ready once it's proven, and can be unshared on the day itself" {
  expect ready_day([(100, :opened)], each(100, 109)) == 110
  expect ready_day([(100, :opened)], 110) == 111
  expect last_day_to_work([(100, :opened), (100, :shared)], 150) == 150
}

test "a site that's off, or that failed while proving, needs a whole proving period" {
  stop = each((Day(200), Action.closed), (Day(109), Action.failed))
  expect ready_day([(100, :opened), stop], stop.0) == stop.0 + 11
  expect last_day_to_work([(100, :opened), stop], stop.0 + 11) == stop.0 + 1
}

test "a proven site that's down is ready tomorrow, until it's too late for a prompt repair" {
  events: List<(Day, Action)> = [(100, :opened), (200, :failed)]
  expect ready_day(events, 202) == 203 and ready_day(events, 203) == 214
  expect [202, 203, 204, 213, 214].map(day => last_day_to_work(events, day))
    == [202, 203, 203, 203, 204]
}

test "a restoration that didn't last the day gives no more time for a repair" {
  expect last_day_to_work([(100, :opened), (200, :failed), (202, :restored), (202, :failed)], 210)
    == 203
}

test "no site is ready after the calendar has ended" {
  expect ready_day([], 2_932_885) == 2_932_896 and ready_day([], 2_932_886) is none
  expect ready_day([(100, :opened)], 2_932_896) is none
}
