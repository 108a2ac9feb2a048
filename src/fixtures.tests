// What the tests share: the example dossier, dates, and the parts to build other dossiers from.
import time { Date }
import ./dossier { District, Dossier, Event, Id, Milestone, Obligation, Scope, Site, Target, Terms }
import ./enforcement { Sanctions }
import ./units { Day, Population }

pub const valley: Str = embed "../examples/valley.json"

pub fn date(text: Str) -> Date { Date.read(text) else panic("a test's date is valid") }

pub fn day_of(text: Str) -> Day { date(text).day_number() }

pub const ashby = district("Ashby", 400)
pub const birchdale = district("Birchdale", 350)
pub const cole = district("Cole", 250)

pub const county: List<District> = [ashby, birchdale, cole]

// A test that needs other terms or sanctions sets those fields afterward.
pub fn dossier_of(
  districts: List<District>,
  obligations: List<Obligation>,
  sites: List<Site>,
) -> Dossier {
  license = Terms {
    ends: date("2035-12-31"),
    proving_days: 30,
    repair_days: 10,
    shared_credit_percent: 50,
    obligations,
  }

  Dossier { license, districts, sites }
}

pub fn district(id: Id, population: Population) -> District { District { id, population } }

pub fn duty(id: Id, milestones: [(Str, Target)], scope: Scope = :all) -> Obligation {
  Obligation {
    id,
    scope,
    milestones: milestones.map(((due, target)) => Milestone { due: date(due), target }),
    sanctions: Sanctions { notice_days: 10, cure_days: 20, term_cut_days: 365 },
  }
}

pub fn site(id: Id, serves: List<Id>, history: List<Event>) -> Site { Site { id, serves, history } }

// It opened on 2025-01-01, and has these events afterward.
pub fn proven_site(id: Id, serves: List<Id>, later: [Event] = []) -> Site {
  site(id, serves, [opened("2025-01-01")] + later)
}

pub fn opened(on: Str) -> Event { Event { on: date(on), event: :opened } }

pub fn failed(on: Str) -> Event { Event { on: date(on), event: :failed } }

// A failure that has an excuse.
pub fn excused(on: Str, through: Str) -> Event {
  Event { ..failed(on), excused_through: date(through) }
}

pub fn restored(on: Str) -> Event { Event { on: date(on), event: :restored } }

pub fn closed(on: Str) -> Event { Event { on: date(on), event: :closed } }

pub fn shared(on: Str) -> Event { Event { on: date(on), event: :shared } }

pub fn unshared(on: Str) -> Event { Event { on: date(on), event: :unshared } }

pub fn without_excuses(take given: Dossier) -> Dossier {
  for edit each in given.sites {
    for edit event in each.history { event.excused_through = none }
  }

  given
}
