// Compares whole plans with a slow model. It finds each date by trying every day, and each gain by
// doing the job and counting again, in the day-by-day world of model.tests.
import random
import time { Date }
import ./audit { audit }
import ./dossier { Dossier }
import ./fixtures { without_excuses }
import ./license { License }
import ./model { Mast, Model, date_at, expected_report, model_on }
import ./planning { plan }
import ./random_dossiers { AuditDay, random_dossier, with_and_without_excuses }
import ./report
import ./sites { Action }
import ./work { Aim, Job, Plan }
import ./units

table events_of(action: work.Action) -> List<Action> {
  :restore             => [:restored]
  :restore_and_unshare => [:restored, :unshared]
  :unshare             => [:unshared]
  :open or :build      => [:opened]
  :open_and_unshare    => [:opened, :unshared]
}

// A job, with the mast that it's done to and the day on which it's done.
data Errand { action: work.Action, mast: Int, on: Int }

// Adds a mast for each district, which is off until it's built.
fn with_plots(take world: Model) -> Model {
  for district in copy world.given.districts {
    world.given.sites.push(dossier.Site { id: district.id, serves: [district.id], history: [] })
    world.masts.push(Mast {})
  }

  world
}

// Returns the world on a later day, if nothing but the errands has happened.
fn after(world: Model, errands: [Errand], day: Int) -> Model {
  var later = copy world
  while later.today < day {
    later.today += 1
    for edit mast in later.masts { mast.age() }
    for errand in errands {
      if errand.on != later.today { continue }
      for event in events_of(errand.action) {
        later.masts[errand.mast].apply(event, world.given.license)
      }
    }
  }

  later
}

fn action_for(world: Model, mast: Int, day: Int) -> work.Action? {
  if mast >= world.masts.size - world.given.districts.size { return :build }
  unshares = world.masts[mast].is_shared and world.given.license.shared_credit_percent != 100
  match after(world, [], day).site(mast).status {
    :down | :excused => if unshares { :restore_and_unshare } else { :restore }
    :off => if unshares { :open_and_unshare } else { :open }
    :shared => :unshare
    :proving | :credited => none
  }
}

// Returns each job that can be done in time to count on the day, on the last day that allows that.
fn usable(world: Model, day: Int) -> List<Errand> {
  var errands = List<Errand>()
  for mast in 0..world.masts.size {
    action = action_for(world, mast, day) else continue
    for on in reverse world.today + 1..=day {
      errand = Errand { action, mast, on }
      if after(world, [errand], day).site(mast).status is :credited {
        errands.push(errand)
        break
      }
    }
  }

  errands
}

// Lives on with every mast off, so that the shortfall stays open, until it's cut.
fn next_cut(world: Model, obligation: Int, case: Int) -> Int? {
  var dark = copy world
  for edit mast in dark.masts { mast = Mast {} }
  was = world.cases[obligation][case].row
  while dark.today < world.ends {
    dark.today += 1
    dark.enforce(obligation)
    row = dark.cases[obligation][case].row
    is_first_cut = row.stage is :sanctioned and was.stage is not :sanctioned
    if is_first_cut or row.cut_again_on != was.cut_again_on { return dark.today }
  }

  none
}

data Target { obligation: Int, due: Date, required: units.People, deadline: Int?, day: Int? = none }

fn targets(world: Model) -> List<Target> {
  var found = List<Target>()
  for obligation, duty in world.given.license.obligations {
    for at, case in world.cases[obligation] {
      if case.row.cured_on is not none { continue }
      deadline = next_cut(world, obligation, at)
      found.push(Target { obligation, due: case.row.milestone, required: case.required, deadline })
    }

    for day in world.today + 1..=world.ends {
      next = duty.milestones.first_where(each => each.due == date_at(day)) else continue
      required = world.required(duty, next)
      found.push(Target { obligation, due: next.due, required, deadline: day })
    }
  }

  found
}

fn can_reach(world: Model, target: Target, day: Int) -> Bool {
  duty = world.given.license.obligations[target.obligation]
  after(world, usable(world, day), day).credited(duty) >= target.required
}

fn day_for(world: Model, target: Target) -> Int? {
  if target.deadline is some(day) and can_reach(world, target, day) { return day }
  for day in world.today + 1..=world.ends {
    if can_reach(world, target, day) { return day }
  }

  none
}

// Adds the aim's jobs to those that are `done`.
fn aim_for(world: Model, target: Target, edit done: List<Errand>) -> Aim {
  duty = world.given.license.obligations[target.obligation]
  var aim = Aim {
    obligation: duty.id,
    milestone: target.due,
    required: target.required,
    deadline: target.deadline.map(day => date_at(day)),
    reached_by: target.day.map(day => date_at(day)),
    expected: none,
    jobs: [],
  }

  day = target.day else return aim
  aim.expected = after(world, done, day).credited(duty)
  options = usable(world, day)
  while after(world, done, day).credited(duty) < target.required {
    before = after(world, done, day).credited(duty)
    gains = options
      .filter(option => not done.any(errand => errand.mast == option.mast))
      .map(option => (option, after(world, done + [option], day).credited(duty) - before))
      .filter(((_, gain)) => gain > 0)
    (best, gain) = gains.min_by(((option, gain)) => {
      event = events_of(option.action)[0]
      (event is not :restored, -gain.units, event is not :unshared, option.action is :build)
    }) else panic("the target can be reached")

    id = world.given.sites[best.mast].id
    aim.jobs.push(Job { action: best.action, id, by: date_at(best.on), gain })
    done.push(best)
  }

  aim
}

// Returns the latest milestone that's due and reached today, or that one of the aims has reached.
fn held(world: Model, obligation: Int, aims: [Aim]) -> dossier.Milestone? {
  duty = world.given.license.obligations[obligation]
  reached = duty.milestones.filter(milestone => {
    (milestone.due <= date_at(world.today)
        and world.credited(duty) >= world.required(duty, milestone))
      or aims.any(aim => {
        aim.obligation == duty.id and aim.milestone == milestone.due and aim.reached_by is not none
      })
  })

  reached.max_by(milestone => milestone.due)
}

// Returns the targets that are held, if the day is the first after an excuse.
fn targets_to_keep(world: Model, day: Int, aims: [Aim]) -> List<Target> {
  var found = List<Target>()
  if not world.masts.any(mast => mast.is_down and world.today + mast.days_excused == day) {
    return found
  }

  for obligation, duty in world.given.license.obligations {
    milestone = held(world, obligation, aims) else continue
    required = world.required(duty, milestone)
    found.push(Target { obligation, due: milestone.due, required, deadline: day, day })
  }

  found
}

fn with_ties_broken(world: Model, tied: [Target]) -> List<Target> {
  tied.sorted_by(target => {
    scope = world.scope(world.given.license.obligations[target.obligation])
    (scope.sum(district => district.population), target.obligation, target.due)
  })
}

fn expected_plan(given: Dossier, day: Int) -> Plan {
  world = with_plots(model_on(given, day))
  dated = targets(world).map(target => Target { ..target, day: day_for(world, target) })
  var done = List<Errand>(), aims = List<Aim>()
  for on in world.today + 1..=world.ends {
    for target in with_ties_broken(world, dated.filter(each => each.day == on)) {
      aims.push(aim_for(world, target, edit done))
    }

    for target in with_ties_broken(world, targets_to_keep(world, on, aims)) {
      duty = given.license.obligations[target.obligation]
      if after(world, done, on).credited(duty) < target.required {
        aims.push(aim_for(world, target, edit done))
      }
    }
  }

  for target in with_ties_broken(world, dated.filter(each => each.day is none)) {
    aims.push(aim_for(world, target, edit done))
  }

  found = expected_report(given, day)
  Plan { on: found.on, term: found.term, aims }
}

test "a plan matches the model's" (seed: u64, day: AuditDay) {
  given = each(with_and_without_excuses(random_dossier(seed)))
  expect plan(License.new(given), date_at(day)) == expected_plan(given, day)
}

test "so does one for a crowded country, where jobs often take from each other's gains" (
  seed: u64,
  day: AuditDay,
) {
  given = each(with_and_without_excuses(random_dossier(seed, scale: 4)))
  expect plan(License.new(given), date_at(day)) == expected_plan(given, day)
}

test "the random worlds have every kind of aim and job, and the model agrees there" {
  var aims = List<Aim>()
  for seed in 0..1000 {
    given = without_excuses(random_dossier(u64(seed)))
    found = plan(License.new(given), date_at(seed % 50))
    expect found == expected_plan(given, seed % 50)
    aims.extend(found.aims)
  }

  for action in work.Action.all {
    expect aims.count(aim => aim.jobs.any(job => job.action == action)) >= 5
  }

  expect aims.count(aim => aim.jobs.size > 1) >= 20
  expect aims.count(aim => aim.reached_by is none) >= 20
  expect aims.count(aim => aim.reached_by is not none and aim.deadline is none) >= 20
  expect aims.count(aim => aim.reached_by is some(day) and aim.deadline is some(due) and day > due)
    >= 20
}

// The site's excuse covers one aim's day, and runs out before another's.
fn runs_out_between(site: report.Site, aims: [Aim]) -> Bool {
  last = site.excused_through else return false
  days = aims.filter_map(aim => aim.reached_by)
  days.any(day => day <= last) and days.any(day => day > last)
}

test "in stormy worlds, excuses run out between aims, and the model agrees there" {
  var between = 0, restored = 0
  for seed in 0..400 {
    given = random_dossier(u64(seed), scale: 1 + seed % 3)
    checked = License.new(given)
    for day in 5..40 by 2 {
      found = plan(checked, date_at(day))
      sites = audit(checked, date_at(day)).sites.filter(site => runs_out_between(site, found.aims))
      if sites.is_empty() { continue }
      expect found == expected_plan(given, day)
      check_targets_are_reached(given, found, u64(seed))
      check_targets_are_kept(given, found, u64(seed))
      between += 1
      jobs = found.aims.flat_map(aim => aim.jobs)
      if jobs.any(job => sites.any(site => site.id == job.id)) { restored += 1 }
    }
  }

  expect between >= 100 and restored >= 20
}

fn known_on(take given: Dossier, on: Date) -> Dossier {
  for edit site in given.sites { site.history.retain(event => event.on <= on) }
  given
}

test "later events never change a plan" (seed: u64, day: AuditDay) {
  given = each(with_and_without_excuses(random_dossier(seed)))
  expect plan(License.new(given), date_at(day))
    == plan(License.new(known_on(given, date_at(day))), date_at(day))
}

// Does each job on its last day, or on any day before that. `License.new` refuses an impossible
// one.
fn carried_out(given: Dossier, found: Plan, edit rng: random.Rng) -> License {
  var done = known_on(given, found.on)
  for job in found.aims.flat_map(aim => aim.jobs) {
    spare_days = job.by.day_number() - found.on.day_number() - 1
    expect spare_days >= 0
    on = Date.from_day_number(job.by.day_number() - rng.below(2) * rng.below(spare_days + 1))
    history = events_of(job.action).map(event => dossier.Event { on, event })
    if job.action is :build {
      done.sites.push(dossier.Site { id: "new in {job.id}", serves: [job.id], history })
    } else {
      edit site = done.sites.first_where(each => each.id == job.id) else panic("it's a site")
      site.history.append(history)
    }
  }

  License.new(done)
}

fn check_targets_are_reached(given: Dossier, found: Plan, seed: u64) {
  var rng = random.new(seed)
  done = carried_out(given, found, edit rng)
  for aim in found.aims {
    later = audit(done, aim.reached_by else continue)
    row = later.obligations.first_where(each => each.id == aim.obligation) else panic("it's there")
    expect later.term.has_ended or row.credited >= aim.required
  }
}

test "once the jobs are done, an audit finds each target reached on its day" (
  seed: u64,
  day: AuditDay,
) {
  given = each(with_and_without_excuses(random_dossier(seed)))
  check_targets_are_reached(given, plan(License.new(given), date_at(day)), seed)
}

// Every target that's due and reached on the report's day, or reached by an aim, is still reached
// on each later day of the license.
fn check_targets_are_kept(given: Dossier, found: Plan, seed: u64) {
  var rng = random.new(seed)
  done = carried_out(given, found, edit rng)
  world = model_on(given, found.on.day_number() - date_at(0).day_number())
  for day in world.today..=world.ends {
    later = audit(done, date_at(day))
    if later.term.has_ended { return }
    for index, duty in given.license.obligations {
      credited = later.obligations[index].credited
      for milestone in duty.milestones {
        required = world.required(duty, milestone)
        expect milestone.due > found.on or world.credited(duty) < required or credited >= required
      }

      for aim in found.aims {
        if aim.obligation == duty.id and aim.reached_by is some(own) and own <= later.on {
          expect credited >= aim.required
        }
      }
    }
  }
}

test "once the jobs are done, no audit finds a target lost" (seed: u64, day: AuditDay) {
  given = each(with_and_without_excuses(random_dossier(seed, scale: each(1, 3))))
  check_targets_are_kept(given, plan(License.new(given), date_at(day)), seed)
}

// A shortfall could be cured before its aim's day and relapse, and then be cut sooner than it would
// have been cut again. README.md gives that as a limit of plans.
fn can_relapse_sooner(duty: dossier.Obligation) -> Bool {
  sanctions = duty.sanctions
  sanctions.repeat_days is some(days) and days > sanctions.notice_days + sanctions.cure_days
}

test "following a plan that meets every deadline costs no more of the term" (
  seed: u64,
  day: AuditDay,
) {
  given = each(with_and_without_excuses(random_dossier(seed, scale: each(1, 3))))
  found = plan(License.new(given), date_at(day))
  if found.aims.any(aim => aim.deadline is not none and aim.reached_by != aim.deadline) { return }
  if given.license.obligations.any(duty => can_relapse_sooner(duty)) { return }

  var rng = random.new(seed)
  expect audit(carried_out(given, found, edit rng), found.term.ends).term.ends == found.term.ends
}
