// Checks that excuses add little to the memory that a plan takes.
import tasks
import time { Date }
import ./dossier { District, Dossier, Event, Milestone, Obligation, Scope, Site, Terms }
import ./enforcement { Sanctions }
import ./planning { plan }
import ./units { Percent }

// The storm is on day 0.
fn date(day: Int) -> Date {
  Date.of(2026, 3, 1)?.plus_days(day) else panic("it's in the calendar")
}

fn duty(id: dossier.Id, scope: Scope, due: Int, percent: Percent) -> Obligation {
  Obligation {
    id,
    scope,
    milestones: [Milestone { due: date(due), target: :percent(percent) }],
    sanctions: Sanctions { notice_days: 10, cure_days: 20, term_cut_days: 365 },
  }
}

// A site that was proved long before the storm.
fn site(id: dossier.Id, serves: List<dossier.Id>, later: [Event]) -> Site {
  Site { id, serves, history: [Event { on: date(-400), event: :opened }] + later }
}

// One shared site serves 5,000 districts. The first 500 have a mast each, whose excuses run out on
// one day after another, and each of those has to be served in full the next day.
fn country() -> Dossier {
  ids: List<dossier.Id> = List.filled_by(5000, n => "d{n}")
  var obligations = List.filled_by(5, n => duty("national {n}", :all, 1400, 50))
  var sites: List<Site> = [site("wide", ids, [Event { on: date(-400), event: :shared }])]
  for n, id in ids[..500] {
    obligations.push(duty(id, :districts([id]), n + 1, 100))
    sites.push(site(id, [id], [Event { on: date(0), event: :failed, excused_through: date(n) }]))
  }

  Dossier {
    license: Terms {
      ends: date(3000),
      proving_days: 30,
      repair_days: 10,
      shared_credit_percent: 50,
      obligations,
    },
    districts: ids.map(id => District { id, population: 1000 }),
    sites,
  }
}

// Fails if the plan takes more than a few times the memory that it would without excuses.
fn jobs_in_little_memory(given: Dossier) -> Int {
  checked = License.new(given)
  tasks.isolated(limits: tasks.Limits { memory: 16 << 20 }, () => {
    plan(checked, date(0)).aims.sum(aim => aim.jobs.size)
  })
}

test "a wide shared site takes no more memory for each day on which an excuse runs out" {
  expect jobs_in_little_memory(country()) == 500
}
