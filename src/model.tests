// A slow model of an audit, which lives through each day in turn and counts down every period. It
// shares only the types of the dossier and the report with the real code.
import time { Date }
import ./dossier { Dossier }
import ./enforcement { Sanctions }
import ./report { Report }
import ./sites { Action }
import ./obligations { Standing }
import ./units { People }

// The model numbers its days, from a day 0 that has a leap day soon after it.
pub fn date_at(day: Int) -> Date {
  Date.of(2028, 2, 1)?.plus_days(day) else panic("it's in the calendar")
}

fn is_named(id: Str, ids: [dossier.Id]) -> Bool {
  ids.any(each => each.trim().equals_no_case_ascii(id))
}

pub fn in_scope(districts: [dossier.District], scope: dossier.Scope) -> List<dossier.District> {
  districts.filter(district => scope is not :districts(ids) or is_named(district.id, ids))
}

pub data Mast {
  is_on: Bool = false,
  is_down: Bool = false,
  is_shared: Bool = false,
  days_run: Int = 0,
  days_down: Int = 0,     // It leaves out those that were excused.
  days_excused: Int = 0,  // What's left of its excuse, counting today.
}

pub fn Mast.apply(edit self, action: Action, terms: dossier.Terms) {
  match action {
    :opened => {
      @is_on = true
      @days_run = 0
    }
    :failed => {
      @is_on = false
      @is_down = true
    }
    :restored => {
      if @days_run < terms.proving_days or @days_down > terms.repair_days { @days_run = 0 }
      @is_on = true
      @is_down = false
    }
    :closed => {
      @is_on = false
      @is_down = false
      @days_excused = 0
    }
    :shared => @is_shared = true
    :unshared => @is_shared = false
  }
}

// Even with no proving period, an excuse helps only a mast that has been on at the end of a day.
fn Mast.is_excused(self, terms: dossier.Terms) -> Bool {
  @is_down and @days_excused > 0 and @days_run > 0 and @days_run >= terms.proving_days
}

// A new day begins.
pub fn Mast.age(edit self) {
  if @is_on { @days_run += 1 }
  @days_down = if @is_on or @days_excused > 0 { 0 } else { @days_down + 1 }
  @days_excused = if @is_on { 0 } else { max(@days_excused - 1, 0) }
}

// A shortfall, with the days since its cure, and those below the target since its last cut. The
// days of its warning and its first cut are put off whenever it reopens before them.
pub data Case {
  required: People,
  days_held: Int = 0,
  days_since_cut: Int = 0,
  warning: Int,
  deadline: Int,
  row: report.Shortfall,
}

pub data Model { given: Dossier, masts: List<Mast>, cases: List<List<Case>>, ends: Int, today: Int }

// The hundredths of a percent that a running, proven mast earns.
fn Model.rate_of(self, mast: Mast) -> Int {
  if mast.is_shared { @given.license.shared_credit_percent.units } else { 10_000 }
}

// The hundredths of a percent that a district is credited with, or none if it's unserved.
fn Model.rate(self, district: dossier.District) -> Int? {
  var rates = List<Int>()
  for index, mast in @masts {
    if not mast.is_on and not mast.is_excused(@given.license) { continue }
    if mast.days_run < @given.license.proving_days { continue }
    if not is_named(district.id, @given.sites[index].serves) { continue }
    rates.push(@rate_of(mast))
  }

  rates.max()
}

pub fn Model.scope(self, obligation: dossier.Obligation) -> List<dossier.District> {
  in_scope(@given.districts, obligation.scope)
}

pub fn Model.credited(self, obligation: dossier.Obligation) -> People {
  People.units(@scope(obligation).sum(district => district.population * (@rate(district) else 0)))
}

pub fn Model.required(
  self,
  obligation: dossier.Obligation,
  milestone: dossier.Milestone,
) -> People {
  People.units(match milestone.target {
    :people(count) => count * 10_000
    :percent(percent) => @scope(obligation).sum(district => district.population) * percent.units
  })
}

fn Model.in_force(self, obligation: dossier.Obligation) -> dossier.Milestone? {
  obligation.milestones.filter(each => each.due <= date_at(@today)).max_by(each => each.due)
}

pub fn Model.enforce(edit self, index: Int) {
  obligation = @given.license.obligations[index]
  credited = @credited(obligation)
  sanctions = obligation.sanctions
  for edit case in @cases[index] {
    if case.row.cured_on is none {
      if credited >= case.required { case.row.cured_on = date_at(@today) }
      continue
    }

    case.days_held += 1
    if credited < case.required and case.days_held <= sanctions.hold_days {
      if case.row.stage is :in_notice { case.warning += case.days_held }
      if case.row.stage is not :sanctioned { case.deadline += case.days_held }
      case.row.cured_on = none
      case.row.reopened_on.push(date_at(@today))
      case.days_held = 0
    }
  }

  if @in_force(obligation) is some(milestone) {
    required = @required(obligation, milestone)
    is_known =
      @cases[index].any(case => case.row.milestone == milestone.due and case.row.cured_on is none)
    if credited < required and not is_known {
      row = report.Shortfall {
        milestone: milestone.due,
        began: date_at(@today),
        stage: :in_notice,
        warning_on: none,
        cure_by: none,
        cured_on: none,
        term_cut_days: 0,
      }

      warning = @today + sanctions.notice_days
      @cases[index].push(Case { required, warning, deadline: warning + sanctions.cure_days, row })
    }
  }

  for edit case in @cases[index] {
    if case.row.cured_on is not none { continue }
    if case.row.stage is :sanctioned {
      case.days_since_cut += 1
      if case.days_since_cut == sanctions.repeat_days {
        case.row.cut_again_on.push(date_at(@today))
        case.days_since_cut = 0
        @ends = max(@ends - sanctions.term_cut_days, @today)
      }
    }

    if @today == case.warning { case.row.stage = :warned }
    if @today == case.deadline {
      case.row.stage = :sanctioned
      case.row.term_cut_days = sanctions.term_cut_days
      @ends = max(@ends - sanctions.term_cut_days, @today)
    }
  }
}

fn Model.live_one_day(edit self) {
  @today += 1
  for index, edit mast in @masts {
    mast.age()
    for event in @given.sites[index].history {
      if event.on != date_at(@today) { continue }
      mast.apply(event.event, @given.license)
      if event.excused_through is some(last) {
        mast.days_excused = max(mast.days_excused, last.day_number() - event.on.day_number() + 1)
      }
    }
  }

  for index in 0..@cases.size { @enforce(index) }
}

pub fn Model.in_term(self, day: Int) -> Date? {
  if day <= @ends { date_at(day) } else { none }
}

fn Model.goal(self, obligation: dossier.Obligation, milestone: dossier.Milestone) -> report.Goal {
  required = @required(obligation, milestone)
  gap = max(required.units - @credited(obligation).units, 0)
  var left = @scope(obligation).map(district => {
    gain = People.units(district.population * (10_000 - (@rate(district) else 0)))
    report.District { id: district.id, is_unserved: @rate(district) is none, gain }
  })

  left.retain(district => district.gain > 0)
  var districts = List<report.District>()
  while districts.sum(district => district.gain.units) < gap {
    best = left.find_min_by(district => (not district.is_unserved, -district.gain.units))
      else panic("every gap can be closed")
    districts.push(left.remove(best))
  }

  report.Goal { due: milestone.due, required, gap: People.units(gap), districts }
}

fn Model.obligation(self, index: Int) -> report.Obligation {
  obligation = @given.license.obligations[index]
  open = @cases[index].filter(case => case.row.cured_on is none).map(case => case.row.stage)
  var standing: Standing = if @in_force(obligation) is none { :pending } else { :met }
  if open.has(:in_notice) { standing = :short }
  if open.has(:warned) { standing = :in_cure }
  if open.has(:sanctioned) { standing = :in_breach }

  coming = obligation.milestones.filter(each => date_at(@today) < each.due <= date_at(@ends))
  report.Obligation {
    id: obligation.id,
    standing,
    population: @scope(obligation).sum(district => district.population),
    credited: @credited(obligation),
    current: @in_force(obligation).map(milestone => @goal(obligation, milestone)),
    next: coming.min_by(each => each.due).map(milestone => @goal(obligation, milestone)),
    shortfalls: @cases[index].map(case => @shortfall(case, obligation.sanctions)),
  }
}

fn Model.shortfall(self, case: Case, sanctions: Sanctions) -> report.Shortfall {
  var row = case.row
  if row.stage is not :in_notice or row.cured_on is none {
    row.warning_on = @in_term(case.warning)
    row.cure_by = @in_term(case.deadline)
  }

  days_left = min(sanctions.hold_days - case.days_held, @ends - @today)
  if row.cured_on is not none and days_left > 0 {
    row.must_hold_through = date_at(@today + days_left)
  }

  row
}

pub fn Model.site(self, index: Int) -> report.Site {
  id = @given.sites[index].id
  mast = @masts[index]
  days_left = @given.license.proving_days - mast.days_run
  if mast.is_excused(@given.license) {
    excused_through = date_at(@today + mast.days_excused - 1)
    return report.Site { id, status: :excused, excused_through }
  }

  if not mast.is_on {
    return report.Site { id, status: if mast.is_down { :down } else { :off } }
  }

  if days_left > 0 {
    return report.Site { id, status: :proving, counts_from: @in_term(@today + days_left) }
  }

  report.Site { id, status: if @rate_of(mast) < 10_000 { :shared } else { :credited } }
}

// Every dossier that the model is given has to end on this day.
pub const granted_days = 50

// Lives until the day, or until the license has ended.
pub fn model_on(given: Dossier, day: Int) -> Model {
  var model = Model {
    given,
    masts: List.filled(given.sites.size, Mast {}),
    cases: List.filled(given.license.obligations.size, List<Case>()),
    ends: granted_days,
    today: -1,
  }

  while model.today < min(day, model.ends) { model.live_one_day() }

  model
}

pub fn expected_report(given: Dossier, day: Int) -> Report {
  model = model_on(given, day)
  Report {
    on: date_at(model.today),
    term: report.Term {
      granted_until: date_at(granted_days),
      ends: date_at(model.ends),
      has_ended: day > model.ends,
    },
    obligations: List.filled_by(model.cases.size, index => model.obligation(index)),
    sites: List.filled_by(model.masts.size, index => model.site(index)),
  }
}
