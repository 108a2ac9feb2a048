// Compares whole reports with a slow model, which lives through each day in turn and counts down
// every period. It shares only the types of the dossier and the report with the real code.
import random
import time { Date }
import ./audit { audit }
import ./dossier { Dossier }
import ./enforcement { Sanctions }
import ./fixtures {
  closed, date, district, dossier_of, duty, failed, opened, restored, shared, site, unshared,
}
import ./license { License }
import ./report { Report }
import ./sites { Action }
import ./obligations { Standing }
import ./units { People }

// The model numbers its days, from a day 0 that has a leap day soon after it.
pub fn date_at(day: Int) -> Date {
  Date.of(2028, 2, 1)?.plus_days(day) else panic("it's in the calendar")
}

fn is_named(id: Str, ids: [dossier.Id]) -> Bool {
  ids.any(each => each.trim().equals_no_case_ascii(id))
}

fn in_scope(districts: [dossier.District], scope: dossier.Scope) -> List<dossier.District> {
  districts.filter(district => scope is not :districts(ids) or is_named(district.id, ids))
}

pub data Mast {
  is_on: Bool = false,
  is_down: Bool = false,
  is_shared: Bool = false,
  days_run: Int = 0,
  days_down: Int = 0,     // It leaves out those that were excused.
  days_excused: Int = 0,  // What's left of its excuse, counting today.
}

pub fn Mast.apply(edit self, action: Action, terms: dossier.Terms) {
  match action {
    :opened => {
      @is_on = true
      @days_run = 0
    }
    :failed => {
      @is_on = false
      @is_down = true
    }
    :restored => {
      if @days_run < terms.proving_days or @days_down > terms.repair_days { @days_run = 0 }
      @is_on = true
      @is_down = false
    }
    :closed => {
      @is_on = false
      @is_down = false
      @days_excused = 0
    }
    :shared => @is_shared = true
    :unshared => @is_shared = false
  }
}

// Even with no proving period, an excuse helps only a mast that has been on at the end of a day.
fn Mast.is_excused(self, terms: dossier.Terms) -> Bool {
  @is_down and @days_excused > 0 and @days_run > 0 and @days_run >= terms.proving_days
}

// A new day begins.
pub fn Mast.age(edit self) {
  if @is_on { @days_run += 1 }
  @days_down = if @is_on or @days_excused > 0 { 0 } else { @days_down + 1 }
  @days_excused = if @is_on { 0 } else { max(@days_excused - 1, 0) }
}

// A shortfall, with the days since its cure, and those below the target since its last cut. The
// days of its warning and its first cut are put off whenever it reopens before them.
pub data Case {
  required: People,
  days_held: Int = 0,
  days_since_cut: Int = 0,
  warning: Int,
  deadline: Int,
  row: report.Shortfall,
}

pub data Model { given: Dossier, masts: List<Mast>, cases: List<List<Case>>, ends: Int, today: Int }

// The hundredths of a percent that a running, proven mast earns.
fn Model.rate_of(self, mast: Mast) -> Int {
  if mast.is_shared { @given.license.shared_credit_percent.units } else { 10_000 }
}

// The hundredths of a percent that a district is credited with, or none if it's unserved.
fn Model.rate(self, district: dossier.District) -> Int? {
  var rates = List<Int>()
  for index, mast in @masts {
    if not mast.is_on and not mast.is_excused(@given.license) { continue }
    if mast.days_run < @given.license.proving_days { continue }
    if not is_named(district.id, @given.sites[index].serves) { continue }
    rates.push(@rate_of(mast))
  }

  rates.max()
}

pub fn Model.scope(self, obligation: dossier.Obligation) -> List<dossier.District> {
  in_scope(@given.districts, obligation.scope)
}

pub fn Model.credited(self, obligation: dossier.Obligation) -> People {
  People.units(@scope(obligation).sum(district => district.population * (@rate(district) else 0)))
}

pub fn Model.required(
  self,
  obligation: dossier.Obligation,
  milestone: dossier.Milestone,
) -> People {
  People.units(match milestone.target {
    :people(count) => count * 10_000
    :percent(percent) => @scope(obligation).sum(district => district.population) * percent.units
  })
}

fn Model.in_force(self, obligation: dossier.Obligation) -> dossier.Milestone? {
  obligation.milestones.filter(each => each.due <= date_at(@today)).max_by(each => each.due)
}

pub fn Model.enforce(edit self, index: Int) {
  obligation = @given.license.obligations[index]
  credited = @credited(obligation)
  sanctions = obligation.sanctions
  for edit case in @cases[index] {
    if case.row.cured_on is none {
      if credited >= case.required { case.row.cured_on = date_at(@today) }
      continue
    }

    case.days_held += 1
    if credited < case.required and case.days_held <= sanctions.hold_days {
      if case.row.stage is :in_notice { case.warning += case.days_held }
      if case.row.stage is not :sanctioned { case.deadline += case.days_held }
      case.row.cured_on = none
      case.row.reopened_on.push(date_at(@today))
      case.days_held = 0
    }
  }

  if @in_force(obligation) is some(milestone) {
    required = @required(obligation, milestone)
    is_known =
      @cases[index].any(case => case.row.milestone == milestone.due and case.row.cured_on is none)
    if credited < required and not is_known {
      row = report.Shortfall {
        milestone: milestone.due,
        began: date_at(@today),
        stage: :in_notice,
        warning_on: none,
        cure_by: none,
        cured_on: none,
        term_cut_days: 0,
      }

      warning = @today + sanctions.notice_days
      @cases[index].push(Case { required, warning, deadline: warning + sanctions.cure_days, row })
    }
  }

  for edit case in @cases[index] {
    if case.row.cured_on is not none { continue }
    if case.row.stage is :sanctioned {
      case.days_since_cut += 1
      if case.days_since_cut == sanctions.repeat_days {
        case.row.cut_again_on.push(date_at(@today))
        case.days_since_cut = 0
        @ends = max(@ends - sanctions.term_cut_days, @today)
      }
    }

    if @today == case.warning { case.row.stage = :warned }
    if @today == case.deadline {
      case.row.stage = :sanctioned
      case.row.term_cut_days = sanctions.term_cut_days
      @ends = max(@ends - sanctions.term_cut_days, @today)
    }
  }
}

fn Model.live_one_day(edit self) {
  @today += 1
  for index, edit mast in @masts {
    mast.age()
    for event in @given.sites[index].history {
      if event.on != date_at(@today) { continue }
      mast.apply(event.event, @given.license)
      if event.excused_through is some(last) {
        mast.days_excused = max(mast.days_excused, last.day_number() - event.on.day_number() + 1)
      }
    }
  }

  for index in 0..@cases.size { @enforce(index) }
}

pub fn Model.in_term(self, day: Int) -> Date? {
  if day <= @ends { date_at(day) } else { none }
}

fn Model.goal(self, obligation: dossier.Obligation, milestone: dossier.Milestone) -> report.Goal {
  required = @required(obligation, milestone)
  gap = max(required.units - @credited(obligation).units, 0)
  var left = @scope(obligation).map(district => {
    gain = People.units(district.population * (10_000 - (@rate(district) else 0)))
    report.District { id: district.id, is_unserved: @rate(district) is none, gain }
  })

  left.retain(district => district.gain > 0)
  var districts = List<report.District>()
  while districts.sum(district => district.gain.units) < gap {
    best = left.find_min_by(district => (not district.is_unserved, -district.gain.units))
      else panic("every gap can be closed")
    districts.push(left.remove(best))
  }

  report.Goal { due: milestone.due, required, gap: People.units(gap), districts }
}

fn Model.obligation(self, index: Int) -> report.Obligation {
  obligation = @given.license.obligations[index]
  open = @cases[index].filter(case => case.row.cured_on is none).map(case => case.row.stage)
  var standing: Standing = if @in_force(obligation) is none { :pending } else { :met }
  if open.has(:in_notice) { standing = :short }
  if open.has(:warned) { standing = :in_cure }
  if open.has(:sanctioned) { standing = :in_breach }

  coming = obligation.milestones.filter(each => date_at(@today) < each.due <= date_at(@ends))
  report.Obligation {
    id: obligation.id,
    standing,
    population: @scope(obligation).sum(district => district.population),
    credited: @credited(obligation),
    current: @in_force(obligation).map(milestone => @goal(obligation, milestone)),
    next: coming.min_by(each => each.due).map(milestone => @goal(obligation, milestone)),
    shortfalls: @cases[index].map(case => @shortfall(case, obligation.sanctions)),
  }
}

fn Model.shortfall(self, case: Case, sanctions: Sanctions) -> report.Shortfall {
  var row = case.row
  if row.stage is not :in_notice or row.cured_on is none {
    row.warning_on = @in_term(case.warning)
    row.cure_by = @in_term(case.deadline)
  }

  days_left = min(sanctions.hold_days - case.days_held, @ends - @today)
  if row.cured_on is not none and days_left > 0 {
    row.must_hold_through = date_at(@today + days_left)
  }

  row
}

pub fn Model.site(self, index: Int) -> report.Site {
  id = @given.sites[index].id
  mast = @masts[index]
  days_left = @given.license.proving_days - mast.days_run
  if mast.is_excused(@given.license) {
    excused_through = date_at(@today + mast.days_excused - 1)
    return report.Site { id, status: :excused, excused_through }
  }

  if not mast.is_on {
    return report.Site { id, status: if mast.is_down { :down } else { :off } }
  }

  if days_left > 0 {
    return report.Site { id, status: :proving, counts_from: @in_term(@today + days_left) }
  }

  report.Site { id, status: if @rate_of(mast) < 10_000 { :shared } else { :credited } }
}

const granted_days = 50

// Lives until the day, or until the license has ended.
pub fn model_on(given: Dossier, day: Int) -> Model {
  var model = Model {
    given,
    masts: List.filled(given.sites.size, Mast {}),
    cases: List.filled(given.license.obligations.size, List<Case>()),
    ends: granted_days,
    today: -1,
  }

  while model.today < min(day, model.ends) { model.live_one_day() }

  model
}

pub fn expected_report(given: Dossier, day: Int) -> Report {
  model = model_on(given, day)
  Report {
    on: date_at(model.today),
    term: report.Term {
      granted_until: date_at(granted_days),
      ends: date_at(model.ends),
      has_ended: day > model.ends,
    },
    obligations: List.filled_by(model.cases.size, index => model.obligation(index)),
    sites: List.filled_by(model.masts.size, index => model.site(index)),
  }
}

// Names one of the districts, though not always as it's spelled in their list.
fn random_name(edit rng: random.Rng, districts: [dossier.District]) -> dossier.Id {
  id = districts[rng.below(districts.size)].id
  if rng.below(4) == 0 { " {id.upper_ascii()} " } else { id }
}

// Mixes up the dates. Each day's events stay in their order, since that has a meaning.
fn out_of_order(edit rng: random.Rng, take history: List<dossier.Event>) -> List<dossier.Event> {
  var dates = history.map(event => event.on)
  rng.shuffle(edit dates)
  dates.map(
    on => history.remove(history.find_where(event => event.on == on) else panic("it's left"))
  )
}

// Everything in these worlds is small, so that periods, deadlines and events often coincide.
fn random_site(
  edit rng: random.Rng,
  id: Str,
  districts: [dossier.District],
  terms: dossier.Terms,
) -> dossier.Site {
  var mast = Mast {}, history = List<dossier.Event>(), day = 0
  for _ in 0..rng.below(12) {
    day += rng.below(if mast.is_on { 12 } else { 5 })
    var choices: List<Action> = [if mast.is_shared { :unshared } else { :shared }]
    if mast.is_on or mast.is_down { choices.push(:closed) }
    choices.grow_by(
      3,
      if mast.is_on { :failed } else if mast.is_down { :restored } else { :opened },
    )
    action = choices[rng.below(choices.size)]
    mast.apply(action, terms)
    history.push(dossier.Event { on: date_at(day), event: action })
  }

  dossier.Site {
    id,
    serves: List.filled_by(rng.below(4), _ => random_name(edit rng, districts)),
    history: if rng.below(2) == 0 { history } else { out_of_order(edit rng, history) },
  }
}

// It has at least one district with people, since a dossier is refused otherwise.
fn random_scope(edit rng: random.Rng, districts: [dossier.District]) -> dossier.Scope {
  if rng.below(3) == 0 { return :all }
  var ids = List.filled_by(rng.below(3), _ => random_name(edit rng, districts))
  ids.push(random_name(edit rng, districts.filter(district => district.population > 0)))
  :districts(ids)
}

fn random_obligation(
  edit rng: random.Rng,
  id: Str,
  districts: [dossier.District],
) -> dossier.Obligation {
  scope = random_scope(edit rng, districts)
  population = in_scope(districts, scope).sum(district => district.population)
  var milestones = List<dossier.Milestone>(), day = -1, percent = 0
  for _ in 0..=rng.below(3) {
    day += 1 + rng.below(17)
    percent = min(percent + 25 * rng.below(3), 100)
    var target = dossier.Target.percent(units.Hundredths.units(percent * 100))
    if rng.below(3) == 0 {
      // Both are rounded up, so that no target is below the one before it.
      people = (population * percent).ceil_div(100)
      percent = (people * 100).ceil_div(population)
      target = :people(people)
    }

    milestones.push(dossier.Milestone { due: date_at(day), target })
  }

  rng.shuffle(edit milestones)
  dossier.Obligation {
    id,
    scope,
    milestones,
    sanctions: Sanctions {
      notice_days: rng.below(4),
      cure_days: rng.below(8),
      term_cut_days: rng.below(12),
    },
  }
}

// Its sanctions have no optional fields. `scale` multiplies its districts and sites.
fn plain_dossier(seed: u64, scale: Int = 1) -> Dossier {
  var rng = random.new(seed)
  var districts = List.filled_by(scale * (1 + rng.below(5)), index => {
    dossier.District { id: "district {index}", population: rng.below(4) }
  })

  // Somebody has to live somewhere.
  districts[rng.below(districts.size)].population += 1
  terms = dossier.Terms {
    ends: date_at(granted_days),
    proving_days: rng.below(6),
    repair_days: rng.below(4),
    shared_credit_percent: units.Hundredths.units([0, 3333, 5000, 10_000][rng.below(4)]),
    obligations: List.filled_by(
      1 + rng.below(3),
      index => random_obligation(edit rng, "duty {index}", districts),
    ),
  }

  sites = List.filled_by(
    scale * rng.below(7),
    index => random_site(edit rng, "site {index}", districts, terms),
  )
  Dossier { license: terms, districts, sites }
}

pub fn random_dossier(seed: u64, scale: Int = 1) -> Dossier {
  var given = plain_dossier(seed, scale), rng = random.new(~seed)
  for edit obligation in given.license.obligations {
    if rng.below(3) > 0 { obligation.sanctions.hold_days = rng.below(15) }
    if rng.below(2) > 0 { obligation.sanctions.repeat_days = 1 + rng.below(9) }
  }

  given
}

// Excuses most of the failures, some for a few days and some until after the term.
pub fn stormy_dossier(seed: u64, scale: Int = 1) -> Dossier {
  var given = random_dossier(seed, scale), rng = random.new(seed +% 1)
  for edit site in given.sites {
    for edit event in site.history {
      if event.event is not :failed or rng.below(4) == 0 { continue }
      event.excused_through = event.on.plus_days(rng.below([3, 12, 40][rng.below(3)]))
    }
  }

  given
}

// The same world, without excuses and with them.
pub fn both_dossiers(seed: u64, scale: Int = 1) -> List<Dossier> {
  [random_dossier(seed, scale), stormy_dossier(seed, scale)]
}

pub type AuditDay = Int where 0 <= it <= 60

test "a report matches the model's" (seed: u64, day: AuditDay) {
  given = each(both_dossiers(seed))
  expect audit(License.new(given), date_at(day)) == expected_report(given, day)
}

test "so does one whose sanctions have no optional fields" (seed: u64, day: AuditDay) {
  given = plain_dossier(seed)
  expect audit(License.new(given), date_at(day)) == expected_report(given, day)
}

test "later events never change a report" (seed: u64, day: AuditDay) {
  given = each(both_dossiers(seed))
  var known = copy given
  for edit site in known.sites { site.history.retain(event => event.on <= date_at(day)) }
  expect audit(License.new(given), date_at(day)) == audit(License.new(known), date_at(day))
}

// Adds a site that was proved long ago, and has been running ever since.
fn with_site(take given: Dossier, serves: List<dossier.Id>) -> Dossier {
  history = [dossier.Event { on: date_at(-10), event: :opened }]
  given.sites.push(dossier.Site { id: "new site", serves, history })
  given
}

// A new site changes the past cuts too, and can even end the license sooner (see NOTES.md).
// Without them, two reports for one day within the term describe that same day.
fn without_cuts(take given: Dossier) -> Dossier {
  for edit obligation in given.license.obligations { obligation.sanctions.term_cut_days = 0 }
  given
}

fn check_suggestions(given: Dossier, on: Date) {
  found = audit(License.new(given), on)
  for index, obligation in found.obligations {
    for goal in [obligation.current, obligation.next].filter_map(each => each) {
      built = with_site(without_cuts(given), goal.districts.map(district => district.id))
      after = audit(License.new(built), found.on).obligations[index]
      gained = goal.districts.sum(district => district.gain.units)
      expect after.credited.units == obligation.credited.units + gained
      expect after.credited >= goal.required
      expect after.standing == if obligation.current is none { :pending } else { :met }
    }
  }
}

test "serving the suggested districts closes the gap, now or at the next milestone" (
  seed: u64,
  day: AuditDay,
) {
  check_suggestions(each(both_dossiers(seed)), date_at(day))
}

test "they close it even where serving them earlier would have ended the license sooner" {
  var national = duty("national", [("2028-02-16", :percent(50)), ("2028-03-03", :percent(50))])
  national.sanctions = Sanctions { notice_days: 2, cure_days: 0, term_cut_days: 10 }
  mast = site(
    "mast",
    ["b", "a"],
    [
      opened("2028-02-02"),
      failed("2028-02-10"),
      restored("2028-02-11"),
      closed("2028-02-11"),
      shared("2028-02-15"),
      opened("2028-02-17"),
      unshared("2028-02-25"),
      failed("2028-02-29"),
      restored("2028-03-03"),
    ],
  )

  tower = site(
    "tower",
    ["d", "c", "b"],
    [opened("2028-02-02"), closed("2028-02-08"), opened("2028-02-12"), failed("2028-02-14")],
  )

  districts = [
    district("a", 1),
    district("b", 1),
    district("c", 3),
    district("d", 1),
    district("e", 1),
  ]
  var given = dossier_of(districts, [national], [mast, tower])
  given.license.ends = date("2028-03-22")
  given.license.proving_days = 5
  given.license.repair_days = 3
  given.license.shared_credit_percent = 0

  // With "c" served, the mast cures the shortfall on 02-25, and its relapse on 02-29 is cut anew.
  on = date("2028-03-21")
  found = audit(License.new(given), on)
  goal = found.obligations[0].current else panic("a milestone is due")
  expect goal.districts.map(suggested => suggested.id) == ["c"]
  expect found.term.ends == date("2028-03-05")
  expect audit(License.new(with_site(given, ["c"])), on).term.ends == date("2028-03-02")

  check_suggestions(given, on)
}

test "serving every other district changes nothing in an obligation" (seed: u64, day: AuditDay) {
  given = without_cuts(each(both_dossiers(seed)))
  found = audit(License.new(given), date_at(day))
  for index, obligation in given.license.obligations {
    own = in_scope(given.districts, obligation.scope)
    others = given.districts.filter(district => not own.has(district))
    built = with_site(given, others.map(district => district.id))
    expect audit(License.new(built), date_at(day)).obligations[index] == found.obligations[index]
  }
}

test "the random worlds reach every standing and status, and the model agrees there" {
  var standings = Set<Standing>(), statuses = Set<report.Status>(), ended_early = 0
  for seed in 0..300 {
    for given in both_dossiers(u64(seed)) {
      found = audit(License.new(given), date_at(seed % 50))
      expect found == expected_report(given, seed % 50)
      for obligation in found.obligations { standings.add(obligation.standing) }
      for site in found.sites { statuses.add(site.status) }
      if found.term.has_ended { ended_early += 1 }
    }
  }

  expect standings.size == Standing.all.size and statuses.size == report.Status.all.size
  expect ended_early > 0
}

test "the random worlds reopen shortfalls and cut them again, and the model agrees there" {
  var rows = List<report.Shortfall>()
  for seed in 0..1000 {
    given = random_dossier(u64(seed))
    found = audit(License.new(given), date_at(20 + seed % 30))
    expect found == expected_report(given, 20 + seed % 30)
    for obligation in found.obligations { rows.extend(obligation.shortfalls) }
  }

  expect rows.count(row => row.reopened_on.size > 1) >= 5
  expect rows.count(row => row.must_hold_through is not none) >= 20
  expect rows.count(row => {
    row.reopened_on.any(reopened => row.cut_again_on.any(cut => cut >= reopened))
  }) >= 20
}

test "in stormy worlds, the model agrees on each day that a site is excused, and the day after" {
  var excused = 0, ran_out = 0
  for seed in 0..200 {
    given = stormy_dossier(u64(seed))
    checked = License.new(given)
    for day in 0..granted_days {
      found = audit(checked, date_at(day))
      if not found.sites.any(site => site.status is :excused) { continue }
      next = audit(checked, date_at(day + 1))
      expect found == expected_report(given, day) and next == expected_report(given, day + 1)
      for index, site in found.sites {
        if site.status is :excused { excused += 1 }
        if site.excused_through == found.on and next.sites[index].status is :down { ran_out += 1 }
      }
    }
  }

  expect excused >= 500 and ran_out >= 20
}

fn are_apart(given: Dossier, a: dossier.Obligation, b: dossier.Obligation) -> Bool {
  in_scope(in_scope(given.districts, a.scope), b.scope).is_empty()
}

test "the random worlds have separate obligations, targets in people and unsorted histories" {
  worlds = List.filled_by(300, seed => random_dossier(u64(seed)))
  expect worlds.count(given => {
    duties = given.license.obligations
    duties.any(a => duties.any(b => are_apart(given, a, b)))
  }) >= 20

  expect worlds.count(given => {
    given.license.obligations.any(duty => duty.milestones.any(each => each.target is :people(_)))
  }) >= 20

  expect worlds.count(given => {
    given.sites.any(site => not site.history.map(event => event.on).is_sorted())
  }) >= 20
}
