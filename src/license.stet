// Checks that a dossier makes sense, and links up its districts, obligations and sites.
import time { Date }
import unicode
import ./coverage
import ./dossier { Dossier, are_distinct, is_named }
import ./enforcement { Milestone }
import ./obligations { Obligation, is_rising }
import ./sites { Action, History, Rules }
import ./units { Day, Percent, Population, max_population, share_of }

pub type Kind = district | obligation | site

pub type Problem =
  | repeated_id(kind: Kind, id: Text)
  | unknown_district(kind: Kind, id: Text, district: Text)
  | too_many_people
  | nobody_in_scope(obligation: Text)
  | no_milestones(obligation: Text)
  | bad_milestone(obligation: Text, due: Date, flaw: Flaw)
  | impossible_event(site: Text, on: Date, action: Action)
  | misplaced_excuse(site: Text, on: Date, action: Action)
  | early_excuse(site: Text, on: Date, through: Date)

pub table Flaw | text: Str {
  same_date    | "shares its date with another"
  after_term   | "is after the license ends"
  unreachable  | "asks for more people than its districts have"
  lowered      | "asks for fewer people than the one before it"
}

pub Problem is Shown {
  fn text(self) -> Text {
    match self {
      :repeated_id(kind, id) => "{kind} \"{id}\" is listed twice"
      :unknown_district(kind, id, district) =>
        "{kind} \"{id}\" names an unknown district, \"{district}\""
      :too_many_people =>
        "an obligation's districts have more than {max_population.with_commas()} people"
      :nobody_in_scope(id) => "obligation \"{id}\" has no people in its scope"
      :no_milestones(id) => "obligation \"{id}\" has no milestones"
      :bad_milestone(id, due, flaw) => "obligation \"{id}\": the milestone of {due} {flaw.text}"
      :impossible_event(id, on, action) =>
        "site \"{id}\" can't be {action} on {on}, given its history until then"
      :misplaced_excuse(id, on, action) =>
        "site \"{id}\" was {action} on {on}, and only a failure can have excused_through"
      :early_excuse(id, on, through) =>
        "site \"{id}\" failed on {on}, which is after its excused_through, {through}"
    }
  }
}

// Each list of ids is in the same order as the lists that follow it.
pub type License {
  internal readonly granted_until: Day,
  internal readonly shared_percent: Percent,
  internal readonly rules: Rules,
  internal readonly district_ids: List<Text>,
  internal readonly districts: List<coverage.District>,
  internal readonly obligation_ids: List<Text>,
  internal readonly obligations: List<Obligation>,
  internal readonly populations: List<Population>,
  internal readonly site_ids: List<Text>,
  internal readonly reach: List<Set<Size>>,
  internal readonly histories: List<History>,
}
  claim @district_ids.size == @districts.size and @obligation_ids.size == @obligations.size
  claim @site_ids.size == @histories.size and @reach.size == @histories.size
  claim every history in @histories { history.rules == @rules }
  claim are_distinct(@district_ids) and are_distinct(@obligation_ids)
  claim @populations.size == @obligations.size
  claim every index, population in @populations { population == population_of(@districts, index) }

  // Every target can be met.
  claim every index, obligation in @obligations {
    are_reachable(obligation.milestones, population_of(@districts, index))
  }

pub spec fn population_of(districts: [coverage.District], obligation: Int) -> Int {
  districts.sum(district => if district.obligations.has(obligation) {
    district.population
  } else {
    0
  })
}

spec fn are_reachable(milestones: [Milestone], population: Int) -> Bool {
  every milestone in milestones { milestone.required.units <= population * 10_000 }
}

// The license says what the dossier says, with positions in place of ids.
pub spec fn License.is_drawn_from(self, given: Dossier) -> Bool {
  @granted_until == given.license.ends.day_number()
    and @shared_percent == given.license.shared_credit_percent
    and @rules.proving_days == given.license.proving_days
    and @rules.repair_days == given.license.repair_days
    and @has_districts_of(given)
    and @has_obligations_of(given)
    and @has_sites_of(given)
}

// Each district has the dossier's people, and counts toward just the obligations that include it.
pub spec fn License.has_districts_of(self, given: Dossier) -> Bool {
  @districts.size == given.districts.size and every index, district in given.districts {
    @district_ids[index] == district.id
      and @districts[index].population == district.population
      and every position, obligation in given.license.obligations {
        @districts[index].obligations.has(position) == obligation.scope.includes(district.id)
      }
  }
}

// Each obligation has the dossier's sanctions and milestones, with percentages of its own people.
spec fn License.has_obligations_of(self, given: Dossier) -> Bool {
  @obligations.size == given.license.obligations.size
    and every position, obligation in given.license.obligations {
      @obligation_ids[position] == obligation.id
        and is_obligation_of(@obligations[position], obligation, given.people_in(obligation.scope))
    }
}

spec fn is_obligation_of(checked: Obligation, given: dossier.Obligation, population: Int) -> Bool {
  checked.sanctions == given.sanctions
    and are_milestones_of(checked.milestones, given.milestones, population)
}

spec fn are_milestones_of(
  checked: [Milestone],
  listed: [dossier.Milestone],
  population: Int,
) -> Bool {
  checked.size == listed.size
    and (every given in listed {
      any each in checked { is_milestone_of(each, given, population) }
    })
    and every each in checked {
      any given in listed { is_milestone_of(each, given, population) }
    }
}

spec fn is_milestone_of(checked: Milestone, given: dossier.Milestone, population: Int) -> Bool {
  checked.due == given.due.day_number()
    and checked.required.units == given.target.required_of(population)
}

// Each site has the dossier's history, and reaches just the districts that it names.
pub spec fn License.has_sites_of(self, given: Dossier) -> Bool {
  @histories.size == given.sites.size and every position, site in given.sites {
    @site_ids[position] == site.id
      and is_history_of(@histories[position], site, given.license)
      and every index, district in given.districts {
        @reach[position].has(index) == is_named(district.id, site.serves)
      }
  }
}

spec fn is_history_of(history: History, site: dossier.Site, terms: dossier.Terms) -> Bool {
  opaque
  listed = site.history.map(each => sites.Event {
    on: each.on.day_number(),
    action: each.event,
    excused_through: each.excused_through.map(date => date.day_number()),
  })

  sites.is_by_date(history.events, listed)
    and history.rules.proving_days == terms.proving_days
    and history.rules.repair_days == terms.repair_days
}

pub fn License.new(given: Dossier) -> License fails Problem {
  claim if succeeds { result.is_drawn_from(given) }

  terms = given.license
  district_ids: List<Text> = given.districts.map(district => district.id)
  obligation_ids: List<Text> = terms.obligations.map(obligation => obligation.id)
  site_ids: List<Text> = given.sites.map(site => site.id)
  directory = Directory.new(:district, district_ids)
  _ = Directory.new(:obligation, obligation_ids)
  _ = Directory.new(:site, site_ids)

  var districts = given.districts.map(district => {
    coverage.District { population: district.population, obligations: Set() }
  })

  var checked = List<Obligation>(), populations = List<Population>()
  for index, obligation in terms.obligations {
    invariant checked.size == index and districts.size == given.districts.size
    invariant every at, district in districts {
      district.population == given.districts[at].population
        and every position, each in terms.obligations {
          district.obligations.has(position)
            == (position < index and each.scope.includes(district_ids[at]))
        }
    }

    invariant populations.size == index and every position, population in populations {
      population == given.people_in(terms.obligations[position].scope)
    }

    invariant every position, each in checked {
      people = given.people_in(terms.obligations[position].scope)
      is_obligation_of(each, terms.obligations[position], people)
        and are_reachable(each.milestones, people)
    }

    members = match obligation.scope {
      :all => Set.of(List.filled_by(districts.size, district => Size(district)))
      :districts(ids) => directory.find_all(ids, :obligation, obligation.id)
    }

    prove every at, id in district_ids { members.has(at) == obligation.scope.includes(id) }
    population = enroll(edit districts, members, index)
    prove population == given.people_in(obligation.scope)
    if population == 0 { fail :nobody_in_scope(obligation.id) }
    milestones = checked_milestones(obligation, population, terms.ends)
    checked.push(Obligation.new(milestones, obligation.sanctions))
    populations.push(population)
  }

  prove every position, each in terms.obligations {
    population_of(districts, position) == given.people_in(each.scope)
  }

  License {
    granted_until: terms.ends.day_number(),
    shared_percent: terms.shared_credit_percent,
    rules: rules_of(terms),
    district_ids,
    districts,
    obligation_ids,
    obligations: checked,
    populations,
    site_ids,
    reach: given.sites.map(site => directory.find_all(site.serves, :site, site.id)),
    histories: given.sites.map(site => checked_history(site, terms)),
  }
}

// Has these districts count toward the obligation, and returns how many people they have.
fn enroll(
  edit districts: List<coverage.District>,
  members: Set<Size>,
  obligation: Size,
) -> Population fails Problem {
  proved require every district in districts { not district.obligations.has(obligation) }
  claim districts.size == (old districts).size
  claim if succeeds {
    every index, district in districts {
      is_enrolled(district, (old districts)[index], obligation, members.has(index))
    }
  }

  claim if succeeds { result == population_of(districts, obligation) }

  var population: Population = 0
  for member in members {
    invariant population == population_of(districts, obligation)
    invariant districts.size == (old districts).size
    invariant every index, district in districts {
      is_enrolled(
        district,
        (old districts)[index],
        obligation,
        members.has(index) and not _rest.has(index),
      )
    }

    districts[member].obligations.add(obligation)
    population = Population.of(population + districts[member].population) else fail :too_many_people
  }

  population
}

// The district is as it was, except that a member has gained the obligation.
spec fn is_enrolled(
  district: coverage.District,
  was: coverage.District,
  obligation: Int,
  is_member: Bool,
) -> Bool {
  district.population == was.population and every each: Size {
    district.obligations.has(each)
      == (was.obligations.has(each) or (is_member and each == obligation))
  }
}

// Finds things by id, ignoring case and outer spaces, so that "Ashby" and "ashby " can't be counted
// as two districts.
type Directory { ids: [Text], positions: Map<Text, Size> }
  claim every position, id in @ids { @positions.get(unicode.name_key(id)) == position }
  claim every key, position in @positions {
    position < @ids.size and unicode.name_key(@ids[position]) == key
  }

fn Directory.new(kind: Kind, ids: [Text]) -> Directory fails Problem {
  claim if succeeds { result.ids == ids and are_distinct(ids) }

  var positions = Map<Text, Size>()
  for position, id in ids {
    key = unicode.name_key(id)
    if positions.has(key) { fail :repeated_id(kind, id) }
    positions[key] = position
  }

  Directory { ids, positions }
}

// Looks up the districts that a site or an obligation names.
fn Directory.find_all(self, ids: [dossier.Id], kind: Kind, owner: Str) -> Set<Size> fails Problem {
  claim if succeeds {
    every position, id in @ids { result.has(position) == is_named(id, ids) }
  }

  var found = Set<Size>()
  for id in ids {
    position = @positions.get(unicode.name_key(id)) else fail :unknown_district(kind, owner, id)
    found.add(position)
  }

  found
}

fn checked_milestones(
  obligation: dossier.Obligation,
  population: Population,
  ends: Date,
) -> List<Milestone> fails Problem {
  claim if succeeds { is_rising(result) and are_reachable(result, population) }
  claim if succeeds { are_milestones_of(result, obligation.milestones, population) }

  if obligation.milestones.is_empty() { fail :no_milestones(obligation.id) }

  var milestones = List<Milestone>()
  for given in obligation.milestones.sorted_by(milestone => milestone.due) {
    required = match given.target {
      :percent(percent) => share_of(population, percent)
      :people(count) => share_of(count, 100)
    }

    milestone = Milestone { due: given.due.day_number(), required }
    if flaw_of(milestone, milestones.last(), population, ends.day_number()) is some(flaw) {
      fail :bad_milestone(obligation.id, given.due, flaw)
    }

    milestones.push(milestone)
  }

  milestones
}

fn flaw_of(milestone: Milestone, previous: Milestone?, population: Population, ends: Day) -> Flaw? {
  if milestone.due > ends { return :after_term }
  if milestone.required > share_of(population, 100) { return :unreachable }
  before = try previous
  if milestone.due == before.due { return :same_date }
  if milestone.required < before.required { :lowered } else { none }
}

fn rules_of(terms: dossier.Terms) -> Rules {
  Rules { proving_days: terms.proving_days, repair_days: terms.repair_days }
}

fn checked_history(site: dossier.Site, terms: dossier.Terms) -> History fails Problem {
  claim if succeeds {
    is_history_of(result, site, terms) and result.rules == rules_of(terms)
  }

  for each in site.history {
    through = each.excused_through else continue
    if each.event is not :failed { fail :misplaced_excuse(site.id, each.on, each.event) }
    if through < each.on { fail :early_excuse(site.id, each.on, through) }
  }

  events = site.history.map(each => sites.Event {
    on: each.on.day_number(),
    action: each.event,
    excused_through: each.excused_through.map(date => date.day_number()),
  })

  History.new(events, rules_of(terms)) catch e {
    fail :impossible_event(site.id, Date.from_day_number(e.event.on), e.event.action)
  }
}
