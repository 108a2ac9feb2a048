// Checks that a dossier makes sense, and links up its districts, obligations and sites.
import time { Date }
import unicode
import ./coverage
import ./dossier { Dossier }
import ./obligations { Milestone, Obligation, is_rising }
import ./sites { Action, History }
import ./units { Day, Percent, Population, max_population, share_of }

pub type Kind = district | obligation | site

pub type Problem =
  | repeated_id(kind: Kind, id: Text)
  | unknown_district(kind: Kind, id: Text, district: Text)
  | too_many_people
  | nobody_in_scope(obligation: Text)
  | no_milestones(obligation: Text)
  | bad_milestone(obligation: Text, due: Date, flaw: Flaw)
  | impossible_event(site: Text, on: Date, action: Action)

pub table Flaw | text: Str {
  same_date    | "shares its date with another"
  after_term   | "is after the license ends"
  unreachable  | "asks for more people than its districts have"
  lowered      | "asks for fewer people than the one before it"
}

pub Problem is Shown {
  fn text(self) -> Text {
    match self {
      :repeated_id(kind, id) => "{kind} \"{id}\" is listed twice"
      :unknown_district(kind, id, district) =>
        "{kind} \"{id}\" names an unknown district, \"{district}\""
      :too_many_people =>
        "an obligation's districts have more than {max_population.with_commas()} people"
      :nobody_in_scope(id) => "obligation \"{id}\" has no people in its scope"
      :no_milestones(id) => "obligation \"{id}\" has no milestones"
      :bad_milestone(id, due, flaw) => "obligation \"{id}\": the milestone of {due} {flaw.text}"
      :impossible_event(id, on, action) =>
        "site \"{id}\" can't be {action} on {on}, given its history until then"
    }
  }
}

// Each list of ids is in the same order as the lists that follow it.
pub type License {
  pub readonly granted_until: Day,
  pub readonly shared_percent: Percent,
  pub readonly district_ids: List<Text>,
  pub readonly districts: List<coverage.District>,
  pub readonly obligation_ids: List<Text>,
  pub readonly obligations: List<Obligation>,
  pub readonly site_ids: List<Text>,
  pub readonly reach: List<Set<Size>>,
  pub readonly histories: List<History>,
}
  claim @reach.size == @histories.size

pub fn License.new(given: Dossier) -> License fails Problem {
  terms = given.license
  district_ids: List<Text> = given.districts.map(district => district.id)
  obligation_ids: List<Text> = terms.obligations.map(obligation => obligation.id)
  site_ids: List<Text> = given.sites.map(site => site.id)
  directory = Directory.new(:district, district_ids)
  _ = Directory.new(:obligation, obligation_ids)
  _ = Directory.new(:site, site_ids)

  var districts = given.districts.map(district => {
    coverage.District { population: district.population, obligations: Set() }
  })

  var checked = List<Obligation>()
  for index, obligation in terms.obligations {
    members = match obligation.scope {
      :all => Set.of(List.filled_by(districts.size, district => Size(district)))
      :districts(ids) => directory.find_all(ids, :obligation, obligation.id)
    }

    var population: Population = 0
    for member in members {
      districts[member].obligations.add(index)
      population =
        Population.of(population + districts[member].population) else fail :too_many_people
    }

    if population == 0 { fail :nobody_in_scope(obligation.id) }
    milestones = checked_milestones(obligation, population, terms.ends)
    checked.push(Obligation.new(milestones, obligation.sanctions))
  }

  rules = sites.Rules { proving_days: terms.proving_days, repair_days: terms.repair_days }
  License {
    granted_until: terms.ends.day_number(),
    shared_percent: terms.shared_credit_percent,
    district_ids,
    districts,
    obligation_ids,
    obligations: checked,
    site_ids,
    reach: given.sites.map(site => directory.find_all(site.serves, :site, site.id)),
    histories: given.sites.map(site => checked_history(site, rules)),
  }
}

// Finds things by id, ignoring case and outer spaces, so that "Ashby" and "ashby " can't be counted
// as two districts.
type Directory { positions: Map<Text, Size> }

fn Directory.new(kind: Kind, ids: [Text]) -> Directory fails Problem {
  var positions = Map<Text, Size>()
  for position, id in ids {
    key = unicode.name_key(id)
    if positions.has(key) { fail :repeated_id(kind, id) }
    positions[key] = position
  }

  Directory { positions }
}

// Looks up the districts that a site or an obligation names.
fn Directory.find_all(self, ids: [dossier.Id], kind: Kind, owner: Str) -> Set<Size> fails Problem {
  var found = Set<Size>()
  for id in ids {
    position = @positions.get(unicode.name_key(id)) else fail :unknown_district(kind, owner, id)
    found.add(position)
  }

  found
}

fn checked_milestones(
  obligation: dossier.Obligation,
  population: Population,
  ends: Date,
) -> List<Milestone> fails Problem {
  claim if succeeds { is_rising(result) }

  if obligation.milestones.is_empty() { fail :no_milestones(obligation.id) }

  var milestones = List<Milestone>()
  for given in obligation.milestones.sorted_by(milestone => milestone.due) {
    required = match given.target {
      :percent(percent) => share_of(population, percent)
      :people(count) => share_of(count, 100)
    }

    milestone = Milestone { due: given.due.day_number(), required }
    if flaw_of(milestone, milestones.last(), population, ends.day_number()) is some(flaw) {
      fail :bad_milestone(obligation.id, given.due, flaw)
    }

    milestones.push(milestone)
  }

  milestones
}

fn flaw_of(milestone: Milestone, previous: Milestone?, population: Population, ends: Day) -> Flaw? {
  if milestone.due > ends { return :after_term }
  if milestone.required > share_of(population, 100) { return :unreachable }
  before = try previous
  if milestone.due == before.due { return :same_date }
  if milestone.required < before.required { :lowered } else { none }
}

fn checked_history(site: dossier.Site, rules: sites.Rules) -> History fails Problem {
  events = site.history.map(each => sites.Event { on: each.on.day_number(), action: each.event })
  History.new(events, rules) catch e {
    fail :impossible_event(site.id, Date.from_day_number(e.event.on), e.event.action)
  }
}
