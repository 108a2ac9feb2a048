// Lemmas for the claims in ../outlook.stet.
part of outlook

proof fn sites_keep_their_credit(ahead: Outlook, later: License, site: Size, from: Day) {
  require ahead.is_ready(site, from), is_calm_sequel(later, ahead.license, ahead.today)

  spec credit = ahead.states[site].credit_on(from, ahead.license.rules)
  spec needs_excuse = ahead.states[site].is_excused(from)

  claim ahead.is_assured(site, credit, later, from, needs_excuse)

  if credit is not :nothing {
    history = later.histories[site]
    sites.same_past_same_state(history, ahead.license.histories[site], ahead.today)
    prove every day: Day {
      if from <= day and (not needs_excuse or ahead.states[site].is_excused(day)) {
        is_as_good(history.credit_on(day), credit, later.shared_percent)
      }
    } by {
      sites.timely_work_counts(history, ahead.today, from, day)
    }

    one_site_is_enough(ahead, later, site, site, credit, from, needs_excuse)
  }
}

proof fn jobs_give_full_credit(ahead: Outlook, later: License, job: Job, site: Size, from: Day) {
  require ahead.is_ready(site, from), ahead.sees_done([job], later)
  require job.action == ahead.action_for(site), job.id == ahead.id_of(site)
  require job.by.day_number() == ahead.states[site].last_day_to_work(from, ahead.license.rules)
  claim ahead.is_assured(site, :full, later, from, false)

  count = ahead.license.histories.size
  prove every other, history in later.histories {
    if stands_for(ahead, later, other, site) and promises.has_job(history, job, ahead.today) {
      ahead.is_assured(site, :full, later, from, false)
    }
  } by {
    if site < count {
      sites.same_past_same_state(history, ahead.license.histories[site], ahead.today)
    }

    prove history.state_on(ahead.today) == ahead.states[site]
    prove every day: Day {
      if from <= day {
        is_as_good(history.credit_on(day), :full, later.shared_percent)
      }
    } by {
      sites.timely_work_counts(history, ahead.today, from, day)
    }

    one_site_is_enough(ahead, later, site, other, :full, from, false)
  }
}

// The site `other` of `later` is this one of the outlook's, or was built in its place.
spec fn stands_for(ahead: Outlook, later: License, other: Int, site: Int) -> Bool {
  count = ahead.license.histories.size
  if site < count { return other == site }
  count <= other < later.reach.size and later.reach[other].has(site - count)
}

proof fn one_site_is_enough(
  ahead: Outlook,
  later: License,
  site: Size,
  other: Size,
  credit: Credit,
  from: Day,
  needs_excuse: Bool,
) {
  require site < ahead.reach.size, other < later.histories.size
  require is_sequel(later, ahead.license, ahead.today), stands_for(ahead, later, other, site)
  require every day: Day {
    if from <= day and (not needs_excuse or ahead.states[site].is_excused(day)) {
      is_as_good(later.histories[other].credit_on(day), credit, later.shared_percent)
    }
  }

  claim ahead.is_assured(site, credit, later, from, needs_excuse)

  prove every day: Day {
    sites_on(later, day)[other].credit == later.histories[other].credit_on(day)
  }
}
