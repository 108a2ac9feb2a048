// Checks that excuses add little to the memory that a plan takes.
import tasks
import ./dossier { Dossier, Event, Id, Milestone, Site }
import ./fixtures {
  closed, date, district, dossier_of, duty, excused, failed, opened, proven_site, shared,
  without_excuses,
}
import ./planning { plan }

const storm = "2026-03-01"

fn after_storm(days: Int) -> Text {
  later = date(storm).plus_days(days) else panic("it's in the calendar")
  "{later}"
}

// One site serves 5,000 districts, and has these events after it opens. The first 500 have a mast
// each, whose excuses run out on one day after another, and each of those has to be served in full
// the next day.
fn country(events: [Event]) -> Dossier {
  ids: List<Id> = List.filled_by(5000, n => "d{n}")
  var obligations = List.filled_by(5, n => duty("national {n}", [("2029-12-30", :percent(50))]))
  var sites: List<Site> = [proven_site("wide", ids, events)]
  for n, id in ids[..500] {
    obligations.push(duty(id, [(after_storm(n + 1), :percent(100))], :districts([id])))
    sites.push(proven_site(id, [id], [excused(storm, through: after_storm(n))]))
  }

  dossier_of(ids.map(id => district(id, 1000)), obligations, sites)
}

// Fails if the plan takes more than a few times the memory that it would without excuses.
fn jobs_in_little_memory(given: Dossier) -> Int {
  checked = License.new(given)
  tasks.isolated(limits: tasks.Limits { memory: 16 << 20 }, () => {
    plan(checked, date(storm)).aims.sum(aim => aim.jobs.size)
  })
}

test "a wide shared site takes no more memory for each day on which an excuse runs out" {
  expect jobs_in_little_memory(country([shared("2025-01-01")])) == 500
}

// Has the first national obligation ask for a little more on each day of the storm.
fn with_daily_milestones(take given: Dossier) -> Dossier {
  given.license.obligations[0].milestones = List.filled_by(500, n => {
    Milestone { due: date(after_storm(n + 1)), target: :people(2_500_000 + 1000 * n) }
  })

  given
}

test "nor does a wide site in any other state, whether or not the nation needs work" {
  sharing = shared("2025-01-01")
  events: List<Event> = each(
    [sharing],
    [closed(storm)],
    [failed(after_storm(-100))],
    [sharing, closed(storm), opened(storm)],
    [sharing, excused(storm, through: after_storm(2000))],
    [excused(storm, through: after_storm(250))],
  )

  given = each(country(events), with_daily_milestones(country(events)))
  expect jobs_in_little_memory(without_excuses(given)) > 0
  expect jobs_in_little_memory(given) > 0
}
