// Chooses the jobs for one aim after another, and keeps the coverage that they lead to.
part proofs/schedule

import ./accuracy { credit_on }
import ./coverage { Coverage, best_credit, is_as_good }
import ./license { License }
import ./outlook { Outlook }
import ./promises { excuses_last, is_calm_sequel }
import ./replay { people_on }
import ./shortlist { Shortlist }
import ./turns { no_coverage }
import ./units { Day, People }
import ./work { Job }

// What full credit would add to a district, and the sites that are ready to serve it.
data Need { gain: People = 0, sites: List<Size> = [] }

pub type Schedule {
  pub readonly ahead: read Outlook,
  pub readonly day: Day,
  done: Size,  // How many of the outlook's ready days have come by that day.
  covered: Coverage,
  excused: Set<Size>,           // The sites that are excused on that day, and that no job restores.
  needs: List<Need>,            // One for each district.
  shortlists: List<Shortlist>,  // One for each obligation.
}
  claim identical(@covered.districts(), @ahead.license.districts)
  claim @covered.shared_percent == @ahead.license.shared_percent
  claim @covered.sites.size == @ahead.reach.size
  claim every site, each in @covered.sites { identical(each.serves, @ahead.reach[site]) }
  claim every need in @needs {
    every site in need.sites { @ahead.is_ready(site, @day) }
  }
  claim every shortlist in @shortlists {
    every site, _ in shortlist.scores { @ahead.is_ready(site, @day) }
  }
  claim every at, ready in @ahead.ready_days { at >= @done or ready.on <= @day }
  claim every site in @excused {
    site < @ahead.states.size and @ahead.states[site].is_excused(@day)
  }

// From the schedule's day on, `later` has all the credit that the schedule counts on, though an
// excused site's may end with its excuse.
pub spec fn Schedule.is_kept_by(self, later: License) -> Bool {
  every site, each in @covered.sites {
    @ahead.is_assured(site, each.credit, later, @day, @excused.has(site))
  }
}

pub fn Schedule.new(ahead: Outlook) -> Schedule {
  claim identical(result.ahead, ahead)
  claim every later: License { result.is_kept_by(later) }

  Schedule {
    ahead,
    day: ahead.today,
    done: 0,
    covered: no_coverage(ahead.license, ahead.reach),
    excused: Set(),
    needs: List.filled(ahead.license.districts.size, Need {}),
    shortlists: List.filled_by(ahead.license.obligations.size, _ => Shortlist.new()),
  }
}

pub fn Schedule.credited(self, obligation: Size) -> People { @covered.credited(obligation) }

// Moves on to an aim's day. A site that can count by then gets what it earns if it's left alone,
// and can be worked on from now on.
pub fn Schedule.advance(edit self, day: Day) {
  require @day <= day
  claim identical(@ahead, old @ahead) and @day == day
  claim every later: License {
    if is_calm_sequel(later, @ahead.license, @ahead.today) and (old self).is_kept_by(later) {
      @is_kept_by(later)
    }
  }

  if day == @day { return }
  @end_excuses(day)
  ready_days = @ahead.ready_days
  newly_ready = ready_days[@done..ready_days.partition_point(ready => ready.on <= day)]
  @day = day
  @done += newly_ready.size
  for ready in newly_ready {
    @covered.set_credit(ready.site, @ahead.credit_if_left_alone(ready.site, day))
    if @ahead.states[ready.site].is_excused(day) { @excused.add(ready.site) }
  }

  for ready in newly_ready {
    @recount(ready.site)
    @offer(ready.site)
  }
}

// Takes away the credit of each site whose excuse runs out before the day.
fn Schedule.end_excuses(edit self, day: Day) {
  claim identical(@ahead, old @ahead) and @day == old @day and @done == old @done
  claim every site in @excused { @ahead.states[site].is_excused(day) }
  claim every later: License {
    if (old self).is_kept_by(later) { @is_kept_by(later) }
  }

  lapses = @ahead.lapses_between(@day, day)
  for at, lapse in lapses {
    invariant every site in @excused {
      @ahead.states[site].is_excused(day) or any each in lapses[at..] { each.site == site }
    }

    if not @excused.has(lapse.site) { continue }
    @covered.set_credit(lapse.site, :nothing)
    @excused.swap_remove(lapse.site)
    @recount(lapse.site)
  }
}

// Lists the site for each obligation that it could add to, now or after an excuse runs out.
fn Schedule.offer(edit self, site: Size) {
  proved require @ahead.is_ready(site, @day)

  for district in @ahead.reach[site] {
    @needs[district].sites.push(site)
    @add_gain(site, district, @needs[district].gain)
  }
}

// Passes a change in this site's credit on to the gains of the sites that share its districts. A
// district's credit changes only a few times, so this costs about as much in all as offering them.
fn Schedule.recount(edit self, site: Size) {
  for district in @ahead.reach[site] {
    gain = @gain_in(district)
    change = gain - replace(edit @needs[district].gain, gain)
    if change == 0 { continue }
    for other in copy @needs[district].sites { @add_gain(other, district, change) }
  }
}

fn Schedule.add_gain(edit self, site: Size, district: Size, change: People) {
  proved require @ahead.is_ready(site, @day)

  if change == 0 { return }
  for obligation in @ahead.license.districts[district].obligations {
    @shortlists[obligation].add(site, change)
  }
}

fn Schedule.gain_in(self, district: Size) -> People {
  @ahead.license.districts[district].gain_from(
    @covered.credit_of(district),
    @covered.shared_percent,
  )
}

// Adds jobs until the obligation has its target, which work has to be able to reach by this day.
pub fn Schedule.reach(edit self, obligation: Size, required: People) -> List<Job> {
  claim identical(@ahead, old @ahead) and @day == old @day and @credited(obligation) >= required
  claim every job in result { @ahead.today < job.by.day_number() <= @day }
  claim every later: License {
    if @ahead.sees_done(result, later) and (old self).is_kept_by(later) { @is_kept_by(later) }
  }

  var jobs = List<Job>()
  while @credited(obligation) < required {
    best = @shortlists[obligation].best(@ahead) else panic("the target is within reach")
    jobs.push(@ahead.job_for(best.site, @day, best.gain))
    @covered.set_credit(best.site, :full)
    @excused.swap_remove(best.site)
    @recount(best.site)
  }

  jobs
}
