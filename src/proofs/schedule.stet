// A lemma for the callers of ../schedule.stet.
part of schedule

pub proof fn its_credit_is_real(scheduled: Schedule, later: License, obligation: Size, day: Day) {
  require is_calm_sequel(later, scheduled.ahead.license, scheduled.ahead.today)
  require scheduled.is_kept_by(later), scheduled.day <= day
  require excuses_last(scheduled.ahead.license, scheduled.ahead.today, scheduled.day, day)
  claim if scheduled.credited(obligation) returns people {
    people_on(later, obligation, day) >= people.units
  }

  prove every district in 0..later.districts.size {
    is_as_good(
      credit_on(later, district, day),
      best_credit(scheduled.covered.sites, district),
      later.shared_percent,
    )
  }

  coverage.more_credit_reaches_more(
    scheduled.covered.districts(),
    replay.sites_on(later, day),
    scheduled.covered.sites,
    obligation,
    later.shared_percent,
  )
}
