// Checks that excuses add little to the memory that a plan takes.
import tasks
import time { Date }
import ./dossier { District, Dossier, Event, Milestone, Obligation, Scope, Site, Terms }
import ./enforcement { Sanctions }
import ./planning { plan }
import ./units { Percent }

// The storm is on day 0.
fn date(day: Int) -> Date {
  Date.of(2026, 3, 1)?.plus_days(day) else panic("it's in the calendar")
}

fn duty(id: dossier.Id, scope: Scope, due: Int, percent: Percent) -> Obligation {
  Obligation {
    id,
    scope,
    milestones: [Milestone { due: date(due), target: :percent(percent) }],
    sanctions: Sanctions { notice_days: 10, cure_days: 20, term_cut_days: 365 },
  }
}

// A site that was proved long before the storm.
fn site(id: dossier.Id, serves: List<dossier.Id>, later: [Event]) -> Site {
  Site { id, serves, history: [Event { on: date(-400), event: :opened }] + later }
}

// One site serves 5,000 districts, and has these events after it opens. The first 500 have a mast
// each, whose excuses run out on one day after another, and each of those has to be served in full
// the next day.
fn country(events: [Event]) -> Dossier {
  ids: List<dossier.Id> = List.filled_by(5000, n => "d{n}")
  var obligations = List.filled_by(5, n => duty("national {n}", :all, 1400, 50))
  var sites: List<Site> = [site("wide", ids, events)]
  for n, id in ids[..500] {
    obligations.push(duty(id, :districts([id]), n + 1, 100))
    sites.push(site(id, [id], [Event { on: date(0), event: :failed, excused_through: date(n) }]))
  }

  Dossier {
    license: Terms {
      ends: date(3000),
      proving_days: 30,
      repair_days: 10,
      shared_credit_percent: 50,
      obligations,
    },
    districts: ids.map(id => District { id, population: 1000 }),
    sites,
  }
}

// Fails if the plan takes more than a few times the memory that it would without excuses.
fn jobs_in_little_memory(given: Dossier) -> Int {
  checked = License.new(given)
  tasks.isolated(limits: tasks.Limits { memory: 16 << 20 }, () => {
    plan(checked, date(0)).aims.sum(aim => aim.jobs.size)
  })
}

test "a wide shared site takes no more memory for each day on which an excuse runs out" {
  expect jobs_in_little_memory(country([Event { on: date(-400), event: :shared }])) == 500
}

fn without_excuses(take given: Dossier) -> Dossier {
  for edit each in given.sites {
    for edit event in each.history { event.excused_through = none }
  }

  given
}

// Has the first national obligation ask for a little more on each day of the storm.
fn with_daily_milestones(take given: Dossier) -> Dossier {
  given.license.obligations[0].milestones = List.filled_by(500, n => {
    Milestone { due: date(n + 1), target: :people(2_500_000 + 1000 * n) }
  })

  given
}

test "nor does a wide site in any other state, whether or not the nation needs work" {
  shared = Event { on: date(-400), event: :shared }
  events: List<Event> = each(
    [shared],
    [Event { on: date(0), event: :closed }],
    [Event { on: date(-100), event: :failed }],
    [shared, Event { on: date(0), event: :closed }, Event { on: date(0), event: :opened }],
    [shared, Event { on: date(0), event: :failed, excused_through: date(2000) }],
    [Event { on: date(0), event: :failed, excused_through: date(250) }],
  )

  given = each(country(events), with_daily_milestones(country(events)))
  expect jobs_in_little_memory(without_excuses(given)) > 0
  expect jobs_in_little_memory(given) > 0
}
