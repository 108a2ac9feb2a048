// Uses the library with only the names that another project can see.
import rollout { District, Dossier, Event, License, Milestone, Obligation, Sanctions, Site, Terms }
import time { Date }

fn january(day: Int) -> Date { Date.of(2027, 1, day) else panic("it's in the month") }

fn village(serves: rollout.Id) -> Dossier {
  rural = Obligation {
    id: "rural",
    scope: :districts(["Ashby"]),
    milestones: [Milestone { due: january(10), target: :percent(100) }],
    sanctions: Sanctions { notice_days: 2, cure_days: 3, term_cut_days: 7 },
  }

  history = [Event { on: january(9), event: :opened }]
  Dossier {
    license: Terms {
      ends: january(31),
      proving_days: 10,
      shared_credit_percent: 50,
      obligations: [rural],
    },
    districts: [District { id: "Ashby", population: 800 }],
    sites: [Site { id: "mast", serves: [serves], history }],
  }
}

test "a caller can build a dossier in code, and read its report" {
  found = rollout.audit(License.new(village("Ashby")), january(15))
  expect found.term.ends == january(24) and found.sites[0].status == :proving

  [rural] = found.obligations else panic("there's one")
  expect rural.standing == :in_breach and rural.shortfalls[0].stage == :sanctioned
  expect rural.current?.districts
    == [rollout.SuggestedDistrict { id: "Ashby", is_unserved: true, gain: 800 }]
}

test "a caller can ask for a plan" {
  var given = village("Ashby")
  given.sites.clear()
  found = rollout.plan(License.new(given), january(1))
  expect found.on == january(1) and found.term.ends == january(31)
  expect found.aims == [
    rollout.Aim {
      obligation: "rural",
      milestone: january(10),
      required: 800,
      deadline: january(10),
      reached_by: january(12),
      expected: 0,
      jobs: [rollout.Job { action: :build, id: "Ashby", by: january(2), gain: 800 }],
    },
  ]
}

test "a caller can tell why a dossier is refused" {
  expect License.new(village("Asby")) fails rollout.Problem.unknown_district(:site, "mast", "Asby")
}
