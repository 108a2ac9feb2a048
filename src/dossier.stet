// What an auditor supplies. Build a Dossier in code, or read one from JSON.
import json { Json }
import time { Date }
import unicode
import ./enforcement { Sanctions }
import ./sites { Action }
import ./units { Days, Percent, Population }

pub data Dossier is Json { license: Terms, districts: List<District>, sites: List<Site> }

pub data Terms is Json {
  ends: Date,  // The last day of the term, before any cuts.
  proving_days: Days,
  repair_days: Days = 0,
  shared_credit_percent: Percent,
  obligations: List<Obligation>,
}

pub data Obligation is Json {
  id: Id,
  scope: Scope,
  milestones: List<Milestone>,
  sanctions: Sanctions,
}

pub type Scope = all | districts(List<Id>)

pub data Milestone is Json { due: Date, target: Target }

// A percentage is of the people in the obligation's scope.
pub type Target = percent(Percent) | people(Population)

pub data District is Json { id: Id, population: Population }

pub data Site is Json { id: Id, serves: List<Id>, history: List<Event> }

// Only a failure may be excused, through its own day or a later one.
pub data Event { on: Date, event: Action, excused_through: Date? = none }

Event is Json { null_is_none = false }

pub type Id = Text where not it.is_blank(), "can't be blank"

// Ids are compared without regard to case or outer spaces.
pub spec fn is_named(id: Str, ids: [Id]) -> Bool {
  opaque
  any each in ids { unicode.name_key(each) == unicode.name_key(id) }
}

// No two of the ids name the same thing.
pub spec fn are_distinct(ids: [Text]) -> Bool {
  every j in 0..ids.size {
    every i in 0..j { unicode.name_key(ids[i]) != unicode.name_key(ids[j]) }
  }
}

pub spec fn Scope.includes(self, id: Str) -> Bool {
  self is not :districts(ids) or is_named(id, ids)
}

pub spec fn Dossier.people_in(self, scope: Scope) -> Int {
  @districts.sum(district => if scope.includes(district.id) { district.population } else { 0 })
}

// The answer is in the units of `People`.
pub spec fn Target.required_of(self, population: Int) -> Int {
  match self {
    :percent(percent) => population * percent.units
    :people(count) => count * 10_000
  }
}

// An unknown field is refused, since a misspelled one would otherwise change a verdict unnoticed.
pub fn Dossier.from_json(source: [u8]) -> Dossier fails json.Error {
  json.decode_strict<Dossier>(source)
}
