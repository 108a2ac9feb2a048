// Audits random dossiers, compares the reports with model.tests, and checks what they promise.
import time { Date }
import ./audit { audit }
import ./dossier { Dossier }
import ./enforcement { Sanctions }
import ./fixtures {
  closed, date, district, dossier_of, duty, failed, opened, restored, shared, site, unshared,
  without_excuses,
}
import ./license { License }
import ./model { date_at, expected_report, granted_days, in_scope }
import ./obligations { Standing }
import ./random_dossiers { AuditDay, random_dossier, with_and_without_excuses }
import ./report

test "a report matches the model's" (seed: u64, day: AuditDay) {
  given = each(with_and_without_excuses(random_dossier(seed)))
  expect audit(License.new(given), date_at(day)) == expected_report(given, day)
}

test "so does one whose sanctions have no optional fields" (seed: u64, day: AuditDay) {
  var given = without_excuses(random_dossier(seed))
  for edit obligation in given.license.obligations {
    obligation.sanctions.hold_days = 0
    obligation.sanctions.repeat_days = none
  }

  expect audit(License.new(given), date_at(day)) == expected_report(given, day)
}

test "later events never change a report" (seed: u64, day: AuditDay) {
  given = each(with_and_without_excuses(random_dossier(seed)))
  var known = copy given
  for edit site in known.sites { site.history.retain(event => event.on <= date_at(day)) }
  expect audit(License.new(given), date_at(day)) == audit(License.new(known), date_at(day))
}

// Adds a site that was proved long ago, and has been running ever since.
fn with_site(take given: Dossier, serves: List<dossier.Id>) -> Dossier {
  history = [dossier.Event { on: date_at(-10), event: :opened }]
  given.sites.push(dossier.Site { id: "new site", serves, history })
  given
}

// A new site changes the past cuts too, and can even end the license sooner (see README.md).
// Without them, two reports for one day within the term describe that same day.
fn without_cuts(take given: Dossier) -> Dossier {
  for edit obligation in given.license.obligations { obligation.sanctions.term_cut_days = 0 }
  given
}

fn check_suggestions(given: Dossier, on: Date) {
  found = audit(License.new(given), on)
  for index, obligation in found.obligations {
    for goal in [obligation.current, obligation.next].filter_map(each => each) {
      built = with_site(without_cuts(given), goal.districts.map(district => district.id))
      after = audit(License.new(built), found.on).obligations[index]
      gained = goal.districts.sum(district => district.gain.units)
      expect after.credited.units == obligation.credited.units + gained
      expect after.credited >= goal.required
      expect after.standing == if obligation.current is none { :pending } else { :met }
    }
  }
}

test "serving the suggested districts closes the gap, now or at the next milestone" (
  seed: u64,
  day: AuditDay,
) {
  check_suggestions(each(with_and_without_excuses(random_dossier(seed))), date_at(day))
}

test "they close it even where serving them earlier would have ended the license sooner" {
  var national = duty("national", [("2028-02-16", :percent(50)), ("2028-03-03", :percent(50))])
  national.sanctions = Sanctions { notice_days: 2, cure_days: 0, term_cut_days: 10 }
  mast = site(
    "mast",
    ["b", "a"],
    [
      opened("2028-02-02"),
      failed("2028-02-10"),
      restored("2028-02-11"),
      closed("2028-02-11"),
      shared("2028-02-15"),
      opened("2028-02-17"),
      unshared("2028-02-25"),
      failed("2028-02-29"),
      restored("2028-03-03"),
    ],
  )

  tower = site(
    "tower",
    ["d", "c", "b"],
    [opened("2028-02-02"), closed("2028-02-08"), opened("2028-02-12"), failed("2028-02-14")],
  )

  districts = [
    district("a", 1),
    district("b", 1),
    district("c", 3),
    district("d", 1),
    district("e", 1),
  ]
  var given = dossier_of(districts, [national], [mast, tower])
  given.license.ends = date("2028-03-22")
  given.license.proving_days = 5
  given.license.repair_days = 3
  given.license.shared_credit_percent = 0

  // With "c" served, the mast cures the shortfall on 02-25, and its relapse on 02-29 is cut anew.
  on = date("2028-03-21")
  found = audit(License.new(given), on)
  goal = found.obligations[0].current else panic("a milestone is due")
  expect goal.districts.map(suggested => suggested.id) == ["c"]
  expect found.term.ends == date("2028-03-05")
  expect audit(License.new(with_site(given, ["c"])), on).term.ends == date("2028-03-02")

  check_suggestions(given, on)
}

test "serving every other district changes nothing in an obligation" (seed: u64, day: AuditDay) {
  given = without_cuts(each(with_and_without_excuses(random_dossier(seed))))
  found = audit(License.new(given), date_at(day))
  for index, obligation in given.license.obligations {
    own = in_scope(given.districts, obligation.scope)
    others = given.districts.filter(district => not own.has(district))
    built = with_site(given, others.map(district => district.id))
    expect audit(License.new(built), date_at(day)).obligations[index] == found.obligations[index]
  }
}

test "the random worlds reach every standing and status, and the model agrees there" {
  var standings = Set<Standing>(), statuses = Set<report.Status>(), ended_early = 0
  for seed in 0..300 {
    for given in with_and_without_excuses(random_dossier(u64(seed))) {
      found = audit(License.new(given), date_at(seed % 50))
      expect found == expected_report(given, seed % 50)
      for obligation in found.obligations { standings.add(obligation.standing) }
      for site in found.sites { statuses.add(site.status) }
      if found.term.has_ended { ended_early += 1 }
    }
  }

  expect standings.size == Standing.all.size and statuses.size == report.Status.all.size
  expect ended_early > 0
}

test "the random worlds reopen shortfalls and cut them again, and the model agrees there" {
  var rows = List<report.Shortfall>()
  for seed in 0..1000 {
    given = without_excuses(random_dossier(u64(seed)))
    found = audit(License.new(given), date_at(20 + seed % 30))
    expect found == expected_report(given, 20 + seed % 30)
    for obligation in found.obligations { rows.extend(obligation.shortfalls) }
  }

  expect rows.count(row => row.reopened_on.size > 1) >= 5
  expect rows.count(row => row.must_hold_through is not none) >= 20
  expect rows.count(row => {
    row.reopened_on.any(reopened => row.cut_again_on.any(cut => cut >= reopened))
  }) >= 20
}

test "in stormy worlds, the model agrees on each day that a site is excused, and the day after" {
  var excused = 0, ran_out = 0
  for seed in 0..200 {
    given = random_dossier(u64(seed))
    checked = License.new(given)
    for day in 0..granted_days {
      found = audit(checked, date_at(day))
      if not found.sites.any(site => site.status is :excused) { continue }
      next = audit(checked, date_at(day + 1))
      expect found == expected_report(given, day) and next == expected_report(given, day + 1)
      for index, site in found.sites {
        if site.status is :excused { excused += 1 }
        if site.excused_through == found.on and next.sites[index].status is :down { ran_out += 1 }
      }
    }
  }

  expect excused >= 500 and ran_out >= 20
}
