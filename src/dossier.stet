// What an auditor supplies. Build a Dossier in code, or read one from JSON.
import json { Json }
import time { Date }
import ./obligations { Sanctions }
import ./sites { Action }
import ./units { Days, Percent, Population }

pub data Dossier is Json { license: Terms, districts: List<District>, sites: List<Site> }

pub data Terms is Json {
  ends: Date,  // The last day of the term, before any cuts.
  proving_days: Days,
  repair_days: Days = 0,
  shared_credit_percent: Percent,
  obligations: List<Obligation>,
}

pub data Obligation is Json {
  id: Id,
  scope: Scope,
  milestones: List<Milestone>,
  sanctions: Sanctions,
}

pub type Scope = all | districts(List<Id>)

pub data Milestone is Json { due: Date, target: Target }

// A percentage is of the people in the obligation's scope.
pub type Target = percent(Percent) | people(Population)

pub data District is Json { id: Id, population: Population }

pub data Site is Json { id: Id, serves: List<Id>, history: List<Event> }

pub data Event is Json { on: Date, event: Action }

pub type Id = Text where not it.is_blank(), "can't be blank"

// An unknown field is refused, since a misspelled one would otherwise change a verdict unnoticed.
pub fn Dossier.from_json(source: [u8]) -> Dossier fails json.Error {
  json.decode_strict<Dossier>(source)
}
