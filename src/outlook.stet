// Looks ahead from a report's day, to how soon each site could count and what they could all reach.
part proofs/outlook

import ./accuracy { credit_on }
import ./coverage { best_credit, is_as_good, people_reached }
import ./license { License }
import ./promises { excuses_last, is_calm_sequel, is_done, is_sequel }
import ./replay { people_on, sites_on }
import ./sites { Credit, Rules, State }
import ./timeline { Timeline }
import ./turns { Turn, sites_by, timelines_from }
import ./units { Day, People, date_of }
import ./work { Action, Job }

// The first day on which the site can count, with whatever work it needs.
pub data ReadyDay { on: Day, site: Size }

// The day after the site's excuse runs out.
pub data Lapse { on: Day, site: Size }

// Its sites are the dossier's, followed by one for each district that could be built there. Those
// are off and unshared, so building one follows the same rules as opening any other.
pub type Outlook {
  pub readonly license: read License,
  pub readonly today: Day,
  pub readonly states: List<State>,
  pub readonly reach: List<Set<Size>>,
  pub readonly ready_days: List<ReadyDay>,  // In order of date.
  lapses: List<Lapse>,                      // In order of date.
}
  claim @states.size == @reach.size == @license.histories.size + @license.districts.size
  claim every site, state in @states {
    built = site - @license.histories.size
    if built < 0 {
      state == @license.histories[site].state_on(@today)
        and identical(@reach[site], @license.reach[site])
    } else {
      state == State {}
        and every district: Size { @reach[site].has(district) == (district == built) }
    }
  }
  claim every j in 0..@ready_days.size {
    every i in 0..j { @ready_days[i].on <= @ready_days[j].on }
  }
  claim has_ready_days(@ready_days, @states, @today, @license.rules)
  claim every j in 0..@lapses.size {
    every i in 0..j { @lapses[i].on <= @lapses[j].on }
  }
  claim has_lapse_days(@lapses, @states)

spec fn has_ready_days(ready_days: [ReadyDay], states: [State], today: Day, rules: Rules) -> Bool {
  (every ready in ready_days {
    ready.site < states.size and states[ready.site].ready_day(today, rules) == ready.on
  })
    and every site, state in states {
      state.ready_day(today, rules) is none or any ready in ready_days { ready.site == site }
    }
}

spec fn has_lapse_days(lapses: [Lapse], states: [State]) -> Bool {
  every site, state in states {
    state.lapse_day() is not some(on)
      or any lapse in lapses { lapse.site == site and lapse.on == on }
  }
}

pub fn Outlook.new(license: License, today: Day) -> Outlook {
  claim identical(result.license, license) and result.today == today

  states = license.histories.map(history => history.state_on(today))
    + List.filled(license.districts.size, State {})
  reach = license.reach + List.filled_by(license.districts.size, index => Set.of([Size(index)]))

  var ready_days = List<ReadyDay>(), lapses = List<Lapse>()
  for site, state in states {
    invariant has_ready_days(ready_days, states[..site], today, license.rules)
    invariant has_lapse_days(lapses, states[..site])

    if state.ready_day(today, license.rules) is some(on) { ready_days.push(ReadyDay { on, site }) }
    if state.lapse_day() is some(on) { lapses.push(Lapse { on, site }) }
  }

  ready_days.sort_by_int(ready => ready.on)
  lapses.sort_by_int(lapse => lapse.on)
  Outlook { license, today, states, reach, ready_days, lapses }
}

// Returns the lapses of the sites that are excused on the one day, and not on the other.
pub fn Outlook.lapses_between(self, from: Day, day: Day) -> [Lapse] {
  require from <= day
  claim every site, state in @states {
    if state.is_excused(from) and not state.is_excused(day) {
      any lapse in result { lapse.site == site }
    }
  }

  first = @lapses.partition_point(lapse => lapse.on <= from)
  @lapses[first..@lapses.partition_point(lapse => lapse.on <= day)]
}

// Returns the first day after this one that follows the end of an excuse.
pub fn Outlook.next_lapse(self, from: Day) -> Day? {
  claim result is not some(lapse) or from < lapse
  claim every day: Day {
    if result is not some(lapse) or day < lapse { excuses_last(@license, @today, from, day) }
  }

  @lapses.get(@lapses.partition_point(lapse => lapse.on <= from))?.on
}

pub spec fn Outlook.is_ready(self, site: Int, day: Day) -> Bool {
  0 <= site < @states.size
    and @states[site].ready_day(@today, @license.rules) is some(ready)
    and ready <= day
}

spec fn Outlook.best_sites(self, day: Day) -> [coverage.Site] {
  range_list(0, @states.size).map(site => {
    coverage.Site {
      serves: @reach[site],
      credit: if @is_ready(site, day) { :full } else { :nothing },
    }
  })
}

// What the obligation would have if every site that's ready had full credit.
pub spec fn Outlook.most_people(self, obligation: Int, day: Day) -> Int {
  people_reached(@license.districts, @best_sites(day), obligation, @license.shared_percent)
}

// Returns, for each obligation, the most people that work could reach on each day after today.
pub fn Outlook.best_timelines(self) -> List<Timeline> {
  claim result.size == @license.obligations.size
  claim every obligation, line in result {
    every day: Day { line.on(day).units == @most_people(obligation, day) }
  }

  turns = @ready_days.map(ready => Turn { on: ready.on, site: ready.site, credit: :full })
  prove every day: Day { identical(sites_by(turns, @reach, day), @best_sites(day)) }
  timelines_from(turns, @license, @reach)
}

// No work beats the best timelines, whatever is done to the sites and whatever else is built.
pub proof fn no_work_reaches_more(ahead: Outlook, later: License, obligation: Int, day: Day) {
  require is_sequel(later, ahead.license, ahead.today), ahead.today < day
  claim people_on(later, obligation, day) <= ahead.most_people(obligation, day)

  license = ahead.license
  prove every site, history in later.histories {
    every district in 0..license.districts.size {
      if history.credit_on(day) is not :nothing and later.reach[site].has(district) {
        best_credit(ahead.best_sites(day), district) is :full
      }
    }
  } by {
    sites.no_site_counts_sooner(history, ahead.today, day)
    if site < license.histories.size {
      sites.same_past_same_state(history, license.histories[site], ahead.today)
      prove ahead.best_sites(day)[site].credit is :full
    } else {
      prove ahead.best_sites(day)[license.histories.size + district].credit is :full
    }
  }

  coverage.more_credit_reaches_more(
    license.districts,
    ahead.best_sites(day),
    sites_on(later, day),
    obligation,
    license.shared_percent,
  )
}

// From the day on, each of the site's districts has at least this credit in `later`. If it rests on
// the site's excuse, that's only for as long as the excuse lasts.
pub spec fn Outlook.is_assured(
  self,
  site: Int,
  credit: Credit,
  later: License,
  from: Day,
  needs_excuse: Bool,
) -> Bool {
  0 <= site < @reach.size and every day: Day {
    every district in 0..@license.districts.size {
      if from <= day
          and (not needs_excuse or @states[site].is_excused(day))
          and @reach[site].has(district) {
        is_as_good(credit_on(later, district, day), credit, @license.shared_percent)
      }
    }
  }
}

// If nothing goes wrong, an obligation has all that it has today until an excuse runs out.
pub proof fn only_lapses_lose_people(
  license: License,
  later: License,
  obligation: Int,
  today: Day,
  day: Day,
) {
  require is_calm_sequel(later, license, today),
    today <= day,
    excuses_last(license, today, today, day)
  claim people_on(later, obligation, day) >= people_on(license, obligation, today)

  prove every site, history in license.histories {
    is_as_good(
      later.histories[site].credit_on(day),
      history.credit_on(today),
      license.shared_percent,
    )
  } by {
    sites.same_past_same_state(later.histories[site], history, today)
    sites.calm_days_keep_credit(later.histories[site], today, day)
  }

  prove every site in 0..license.histories.size {
    sites_on(later, day)[site].credit == later.histories[site].credit_on(day)
  }

  coverage.more_credit_reaches_more(
    license.districts,
    sites_on(later, day),
    sites_on(license, today),
    obligation,
    license.shared_percent,
  )
}

// These jobs are done in `later`, and nothing goes wrong.
pub spec fn Outlook.sees_done(self, jobs: [Job], later: License) -> Bool {
  is_calm_sequel(later, @license, @today)
    and every job in jobs { is_done(job, later, @license, @today) }
}

pub fn Outlook.credit_if_left_alone(self, site: Size, day: Day) -> Credit {
  proved require @is_ready(site, day)
  claim every later: License {
    if is_calm_sequel(later, @license, @today) {
      @is_assured(site, result, later, day, @states[site].is_excused(day))
    }
  } by {
    if is_calm_sequel(later, @license, @today) { sites_keep_their_credit(self, later, site, day) }
  }

  @states[site].credit_on(day, @license.rules)
}

pub fn Outlook.action_for(self, site: Size) -> Action {
  if site >= @license.histories.size { return :build }
  state = @states[site]
  is_discounted = state.is_shared and @license.shared_percent < 100
  match state.power {
    :running(_) => :unshare
    :down => if is_discounted { :restore_and_unshare } else { :restore }
    :off => if is_discounted { :open_and_unshare } else { :open }
  }
}

// Returns the job that has the site earn full credit on the day.
pub fn Outlook.job_for(self, site: Size, day: Day, gain: People) -> Job {
  proved require @is_ready(site, day)
  claim @today < result.by.day_number() <= day
  claim every later: License {
    if @sees_done([result], later) { @is_assured(site, :full, later, day, false) }
  } by {
    if @sees_done([result], later) { jobs_give_full_credit(self, later, result, site, day) }
  }

  by = @states[site].last_day_to_work(day, @license.rules)
  Job { action: @action_for(site), id: @id_of(site), by: date_of(by), gain }
}

// A site that could be built goes by its district's id.
fn Outlook.id_of(self, site: Size) -> Text {
  district = site - @license.histories.size
  if district < 0 { @license.site_ids[site] } else { @license.district_ids[district] }
}
