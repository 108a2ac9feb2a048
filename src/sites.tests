const ten_day_proving = Rules { proving_days: 10, repair_days: 3 }

fn history(events: [(Day, Action)], rules: Rules = ten_day_proving) -> History {
  History.new(events.map(((on, action)) => Event { on, action }), rules)
}

test "a site counts from the day after its proving period" {
  site = history([(100, :opened)])
  expect site.credit_on(each(99, 100, 109)) == :nothing
  expect site.credit_on(each(110, 9000)) == :full
}

test "with no proving period, a site counts on the day that it opens" {
  site = history([(100, :opened)], Rules { proving_days: 0, repair_days: 0 })
  expect site.credit_on(99) == :nothing and site.credit_on(100) == :full
}

test "a site that's switched on just for a deadline never earns anything" {
  site = history([(100, :opened), (109, each(Action.failed, Action.closed))])
  expect site.credit_on(each(95..125)) == :nothing
}

test "any failure during the proving period starts it again" {
  restored = each(109, 110)
  site = history([(100, :opened), (109, :failed), (restored, :restored)])
  expect site.credit_on(restored + 9) == :nothing and site.credit_on(restored + 10) == :full
}

test "a proven site earns nothing while it's down, and counts at once after a prompt repair" {
  site = history([(100, :opened), (110, :failed), (113, :restored)])
  expect site.credit_on(each(110..113)) == :nothing
  expect site.credit_on(113) == :full
}

test "after a long outage, a site has to prove itself again" {
  site = history([(100, :opened), (200, :failed), (204, :restored)])
  expect site.credit_on(213) == :nothing and site.credit_on(214) == :full
}

test "after any closure, a site has to prove itself again" {
  site = history([(100, :opened), (200, :closed), (200, :opened)])
  expect site.credit_on(209) == :nothing and site.credit_on(210) == :full
}

test "a site that was proven years ago earns nothing by coming back for a deadline" {
  (stop, start) = each((Action.closed, Action.opened), (Action.failed, Action.restored))
  site = history([(100, :opened), (200, stop), (2000, start), (2009, :closed)])
  expect site.credit_on(each(1999..2020)) == :nothing
}

test "a restoration that doesn't last the day doesn't end an outage" {
  site =
    history([(100, :opened), (200, :failed), (203, :restored), (203, :failed), (206, :restored)])
  expect site.credit_on(each(203, 206, 215)) == :nothing
  expect site.credit_on(216) == :full
}

test "one that lasts the day does, and the next outage is timed by itself" {
  site =
    history([(100, :opened), (200, :failed), (203, :restored), (204, :failed), (207, :restored)])
  expect site.credit_on(each(203, 207)) == :full
}

test "a site may fail again on the day of a repair, if the whole outage is short" {
  again = each(200, 201, 203)
  site = history([
    (100, :opened),
    (200, :failed),
    (again, :restored),
    (again, :failed),
    (203, :restored),
  ])
  expect site.credit_on(203) == :full
}

test "sharing discounts a site without interrupting its proving period" {
  site = history([(100, :opened), (105, :shared), (120, :unshared)])
  expect site.credit_on(109) == :nothing
  expect site.credit_on(each(110, 119)) == :discounted
  expect site.credit_on(120) == :full
}

test "events may be listed in any order of dates" {
  site = history([(120, :failed), (100, :opened)])
  expect site.credit_on(119) == :full and site.credit_on(120) == :nothing
}

test "an event that can't have happened is refused" {
  early = each(Action.failed, Action.restored, Action.closed, Action.unshared)
  expect history([(1, early)]) fails ImpossibleEvent { event: Event { on: 1, .. } }

  repeated = each(Action.opened, Action.restored, Action.shared)
  expect history([(1, :opened), (1, :shared), (2, repeated)]) fails ImpossibleEvent {
    event: Event { on: 2, .. },
  }
}

// A site that's off is in stage 0, one that's running in 1, and one that's down in 2.
table stage_after(stage: Int, action: Action) -> Int? {
  0      | :opened              => 1
  1      | :failed              => 2
  2      | :restored            => 1
  1 or 2 | :closed              => 0
  _      | :shared or :unshared => stage
  _      | _                    => none
}

fn is_possible(actions: [Action]) -> Bool {
  var stage = 0, shares = 0
  for action in actions {
    stage = stage_after(stage, action) else return false
    if action is :shared { shares += 1 }
    if action is :unshared { shares -= 1 }
    if not (0 <= shares <= 1) { return false }
  }

  true
}

fn is_accepted(actions: [Action]) -> Bool {
  _ = history(actions.map(action => (Day(1), action))) catch _ { return false }
  true
}

test "every history of up to five events is accepted just if it could have happened" {
  var histories: List<List<Action>> = [[]]
  for _ in 0..5 {
    histories = histories.flat_map(before => Action.all.map(action => before + [action]))
    for actions in histories { expect is_accepted(actions) == is_possible(actions) }
  }
}

fn ready_day(events: [(Day, Action)], today: Day) -> Day? {
  history(events).state_on(today).ready_day(today, ten_day_proving)
}

fn last_day_to_work(events: [(Day, Action)], day: Day) -> Int {
  history(events).state_on(day).last_day_to_work(day, ten_day_proving)
}

test "a running site is ready once it's proven, and can be unshared on the day itself" {
  expect ready_day([(100, :opened)], each(100, 109)) == 110
  expect ready_day([(100, :opened)], 110) == 111
  expect last_day_to_work([(100, :opened), (100, :shared)], 150) == 150
}

test "a site that's off, or that failed while proving, needs a whole proving period" {
  stop = each((Day(200), Action.closed), (Day(109), Action.failed))
  expect ready_day([(100, :opened), stop], stop.0) == stop.0 + 11
  expect last_day_to_work([(100, :opened), stop], stop.0 + 11) == stop.0 + 1
}

test "a proven site that's down is ready tomorrow, until it's too late for a prompt repair" {
  events: List<(Day, Action)> = [(100, :opened), (200, :failed)]
  expect ready_day(events, 202) == 203 and ready_day(events, 203) == 214
  expect [202, 203, 204, 213, 214].map(day => last_day_to_work(events, day))
    == [202, 203, 203, 203, 204]
}

test "a restoration that didn't last the day gives no more time for a repair" {
  expect last_day_to_work([(100, :opened), (200, :failed), (202, :restored), (202, :failed)], 210)
    == 203
}

test "no site is ready after the calendar has ended" {
  expect ready_day([], 2_932_885) == 2_932_896 and ready_day([], 2_932_886) is none
  expect ready_day([(100, :opened)], 2_932_896) is none
}

fn storm(on: Day, through: Day) -> Event { Event { on, action: :failed, excused_through: through } }

// The site opened on day 100. The events of one day come before that day's storms.
fn stormy(
  storms: [Event],
  events: [(Day, Action)] = [],
  rules: Rules = ten_day_proving,
) -> History {
  ordinary = events.map(((on, action)) => Event { on, action })
  History.new([Event { on: 100, action: :opened }] + ordinary + storms, rules)
}

test "an excused site keeps its credit through the excuse's last day, and no longer" {
  through = each(200, 230)
  site = stormy([storm(200, through)])
  expect site.credit_on(each(199, 200, through)) == :full
  expect site.credit_on(through + 1) == :nothing and site.turning_days().has(through + 1)
}

test "repair_days run from the day after the excuse" {
  restored = each(201, 230, 231, 234)
  expect stormy([storm(200, 230)], [(restored, :restored)]).credit_on(restored) == :full

  late = stormy([storm(200, 230)], [(235, :restored)])
  expect late.credit_on(244) == :nothing and late.credit_on(245) == :full
}

test "an excused site can be shared, unshared and closed" {
  site = stormy([storm(200, 230)], [(205, :shared), (210, :unshared), (215, :closed)])
  expect [204, 205, 210, 215].map(day => site.credit_on(day))
    == [:full, :discounted, :full, :nothing]
}

test "an excuse gives nothing to a site that's still proving, which has to start again" {
  site = stormy([storm(109, 230)], [(120, :restored)])
  expect site.credit_on(each(100..130)) == :nothing and site.credit_on(130) == :full
}

test "a site that fails on the first day that it would count is excused" {
  expect stormy([storm(110, 230)]).credit_on(each(110, 230)) == :full
}

test "a failure on a day after the restoration has neither the excuse nor its time for repair" {
  site = stormy([storm(200, 230)], [(205, :restored), (206, :failed), (210, :restored)])
  expect site.credit_on(each(206..220)) == :nothing and site.credit_on(220) == :full
}

test "its own excuse replaces the old one, even if it's shorter" {
  site = stormy([storm(200, 230), storm(206, 210)], [(205, :restored)])
  expect site.credit_on(210) == :full and site.credit_on(211) == :nothing
}

test "a restoration that doesn't last the day neither ends an excuse nor extends it" {
  again = each(205, 230, 231, 233)
  site = stormy([storm(200, 230)], [(again, :restored), (again, :failed), (235, :restored)])
  expect site.credit_on(each(200..231)) == :full and site.credit_on(each(231..245)) == :nothing
}

test "of two excuses for one outage, the later date holds" {
  (second, last) = each((210, 230), (240, 240))
  site = stormy([storm(200, 230), storm(205, second)], [(205, :restored)])
  expect site.credit_on(last) == :full and site.credit_on(last + 1) == :nothing
}

test "an excuse partway through an outage holds from that day, if the repair was prompt" {
  prompt = stormy([storm(203, 230)], [(200, :failed), (203, :restored)])
  expect prompt.credit_on(202) == :nothing and prompt.credit_on(each(203, 230)) == :full

  late = stormy([storm(204, 230)], [(200, :failed), (204, :restored)])
  expect late.credit_on(each(200..240)) == :nothing
}

test "an excuse doesn't outlast a closure, even with no proving period" {
  events: List<(Day, Action)> = [(205, :closed), (210, :opened), (210, :failed)]
  site = stormy([storm(200, 230)], events, Rules { proving_days: 0, repair_days: 0 })
  expect site.credit_on(each(205, 210)) == :nothing
}

test "with no proving period, a site has to end a day running before an excuse helps it" {
  rules = Rules { proving_days: 0, repair_days: 3 }
  expect stormy([storm(100, 230)], [], rules).credit_on(each(100, 230)) == :nothing
  expect stormy([storm(101, 230)], [], rules).credit_on(each(101, 230)) == :full

  late: List<(Day, Action)> = [(200, :failed), (204, :restored)]
  expect stormy([storm(204, 230)], late, rules).credit_on(204) == :nothing
  expect stormy([storm(205, 230)], late, rules).credit_on(205) == :full
}

test "nor does a prompt repair help it, unless that lasts the day" {
  rules = Rules { proving_days: 0, repair_days: 3 }
  storms = [storm(100, 230), storm(102, 230), storm(105, 230)]
  site = stormy(storms, [(102, :restored), (104, :restored)], rules)
  expect site.credit_on(each(100..104)) == :nothing and site.credit_on(each(104, 230)) == :full
}

test "an excused site is ready tomorrow, until it's too late to repair it after its excuse" {
  state = stormy([storm(200, 230)]).state_on(200)
  expect state.ready_day(233, ten_day_proving) == 234
    and state.ready_day(234, ten_day_proving) == 245
  expect [220, 234, 235, 244, 245].map(day => state.last_day_to_work(day, ten_day_proving))
    == [220, 234, 234, 234, 235]
}

test "an excuse may run to the end of the calendar" {
  site = stormy([storm(200, 2_932_896)])
  expect site.credit_on(2_932_896) == :full and site.turning_days().max() == 200
}
