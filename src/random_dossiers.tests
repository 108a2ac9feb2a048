// Draws small random dossiers, for the tests that compare reports and plans with their models.
import random
import time { Date }
import ./dossier { Dossier }
import ./enforcement { Sanctions }
import ./fixtures { without_excuses }
import ./model { Mast, date_at, granted_days, in_scope }
import ./sites { Action }
import ./units

// A day to report on, which may be after the term.
pub type AuditDay = Int where 0 <= it <= 60

// Names one of the districts, though not always as it's spelled in their list.
fn random_name(edit rng: random.Rng, districts: [dossier.District]) -> dossier.Id {
  id = districts[rng.below(districts.size)].id
  if rng.below(4) == 0 { " {id.upper_ascii()} " } else { id }
}

// Mixes up the dates. Each day's events stay in their order, since that has a meaning.
fn out_of_order(edit rng: random.Rng, take history: List<dossier.Event>) -> List<dossier.Event> {
  var dates = history.map(event => event.on)
  rng.shuffle(edit dates)
  dates.map(
    on => history.remove(history.find_where(event => event.on == on) else panic("it's left"))
  )
}

// Most failures are excused, some for a few days and some until after the term.
fn random_excuse(edit rng: random.Rng, failed_on: Int) -> Date? {
  if rng.below(4) == 0 { return none }
  date_at(failed_on + rng.below([3, 12, 40][rng.below(3)]))
}

// Everything in these worlds is small, so that periods, deadlines and events often coincide.
fn random_site(
  edit rng: random.Rng,
  id: Str,
  districts: [dossier.District],
  terms: dossier.Terms,
) -> dossier.Site {
  var mast = Mast {}, history = List<dossier.Event>(), day = 0
  for _ in 0..rng.below(12) {
    day += rng.below(if mast.is_on { 12 } else { 5 })
    var choices: List<Action> = [if mast.is_shared { :unshared } else { :shared }]
    if mast.is_on or mast.is_down { choices.push(:closed) }
    choices.grow_by(
      3,
      if mast.is_on { :failed } else if mast.is_down { :restored } else { :opened },
    )
    action = choices[rng.below(choices.size)]
    mast.apply(action, terms)
    var event = dossier.Event { on: date_at(day), event: action }
    if action is :failed { event.excused_through = random_excuse(edit rng, day) }
    history.push(event)
  }

  dossier.Site {
    id,
    serves: List.filled_by(rng.below(4), _ => random_name(edit rng, districts)),
    history: if rng.below(2) == 0 { history } else { out_of_order(edit rng, history) },
  }
}

// It has at least one district with people, since a dossier is refused otherwise.
fn random_scope(edit rng: random.Rng, districts: [dossier.District]) -> dossier.Scope {
  if rng.below(3) == 0 { return :all }
  var ids = List.filled_by(rng.below(3), _ => random_name(edit rng, districts))
  ids.push(random_name(edit rng, districts.filter(district => district.population > 0)))
  :districts(ids)
}

fn random_obligation(
  edit rng: random.Rng,
  id: Str,
  districts: [dossier.District],
) -> dossier.Obligation {
  scope = random_scope(edit rng, districts)
  population = in_scope(districts, scope).sum(district => district.population)
  var milestones = List<dossier.Milestone>(), day = -1, percent = 0
  for _ in 0..=rng.below(3) {
    day += 1 + rng.below(17)
    percent = min(percent + 25 * rng.below(3), 100)
    var target = dossier.Target.percent(units.Hundredths.units(percent * 100))
    if rng.below(3) == 0 {
      // Both are rounded up, so that no target is below the one before it.
      people = (population * percent).ceil_div(100)
      percent = (people * 100).ceil_div(population)
      target = :people(people)
    }

    milestones.push(dossier.Milestone { due: date_at(day), target })
  }

  rng.shuffle(edit milestones)
  dossier.Obligation { id, scope, milestones, sanctions: random_sanctions(edit rng) }
}

fn random_sanctions(edit rng: random.Rng) -> Sanctions {
  var sanctions = Sanctions {
    notice_days: rng.below(4),
    cure_days: rng.below(8),
    term_cut_days: rng.below(12),
  }

  if rng.below(3) > 0 { sanctions.hold_days = rng.below(15) }
  if rng.below(2) > 0 { sanctions.repeat_days = 1 + rng.below(9) }
  sanctions
}

// It may use every field that a dossier has. `scale` multiplies its districts and sites.
pub fn random_dossier(seed: u64, scale: Int = 1) -> Dossier {
  var rng = random.new(seed)
  var districts = List.filled_by(scale * (1 + rng.below(5)), index => {
    dossier.District { id: "district {index}", population: rng.below(4) }
  })

  // Somebody has to live somewhere.
  districts[rng.below(districts.size)].population += 1
  terms = dossier.Terms {
    ends: date_at(granted_days),
    proving_days: rng.below(6),
    repair_days: rng.below(4),
    shared_credit_percent: units.Hundredths.units([0, 3333, 5000, 10_000][rng.below(4)]),
    obligations: List.filled_by(
      1 + rng.below(3),
      index => random_obligation(edit rng, "duty {index}", districts),
    ),
  }

  sites = List.filled_by(
    scale * rng.below(7),
    index => random_site(edit rng, "site {index}", districts, terms),
  )
  Dossier { license: terms, districts, sites }
}

pub fn with_and_without_excuses(given: Dossier) -> List<Dossier> { [given, without_excuses(given)] }

fn are_apart(given: Dossier, a: dossier.Obligation, b: dossier.Obligation) -> Bool {
  in_scope(in_scope(given.districts, a.scope), b.scope).is_empty()
}

test "the random worlds have separate obligations, targets in people and unsorted histories" {
  worlds = List.filled_by(300, seed => random_dossier(u64(seed)))
  expect worlds.count(given => {
    duties = given.license.obligations
    duties.any(a => duties.any(b => are_apart(given, a, b)))
  }) >= 20

  expect worlds.count(given => {
    given.license.obligations.any(duty => duty.milestones.any(each => each.target is :people(_)))
  }) >= 20

  expect worlds.count(given => {
    given.sites.any(site => not site.history.map(event => event.on).is_sorted())
  }) >= 20
}
