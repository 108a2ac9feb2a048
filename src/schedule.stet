// Chooses the jobs for one aim after another, and keeps the coverage that they lead to.
part proofs/schedule

import ./accuracy { credit_on }
import ./coverage { Coverage, best_credit, is_as_good }
import ./license { License }
import ./outlook { Outlook }
import ./promises { excuses_last, is_calm_sequel, is_done }
import ./replay { people_on }
import ./units { Day, People }
import ./work { Action, Job }

// A site that could be worked on for one obligation. Its `gain` may have become too high. When an
// excuse runs out it may be too low, and then the site is queued again, ahead of this entry.
data Candidate {
  site: Size,
  action: Action,
  districts: List<Size>,  // The obligation's districts that it had something to add to.
  gain: People,
}

table rank(action: Action) -> Int {
  :restore or :restore_and_unshare => 0
  :unshare                         => 1
  :open or :open_and_unshare       => 2
  :build                           => 3
}

fn Candidate.order(self) -> (Bool, Int, Int, Size) {
  (@action is not :restore | :restore_and_unshare, -@gain.units, rank(@action), @site)
}

fn comes_first(a: Candidate, b: Candidate) -> Bool { a.order() < b.order() }

pub type Schedule {
  pub readonly ahead: read Outlook,
  pub readonly day: Day,
  done: Size,  // How many of the outlook's turns have come by that day.
  covered: Coverage,
  excused: Set<Size>,  // The sites that are excused on that day, and that no job restores.
  queues: List<Heap<Candidate>>,  // One for each obligation.
}
  claim identical(@covered.districts(), @ahead.license.districts)
  claim @covered.shared_percent == @ahead.license.shared_percent
  claim @covered.sites.size == @ahead.reach.size
  claim every site, each in @covered.sites { identical(each.serves, @ahead.reach[site]) }
  claim every queue in @queues {
    every candidate in queue.items() { @ahead.is_ready(candidate.site, @day) }
  }
  claim every at, turn in @ahead.agenda { at >= @done or turn.on <= @day }
  claim every site in @excused {
    site < @ahead.states.size and @ahead.states[site].is_excused(@day)
  }

// From the schedule's day on, `later` has all the credit that the schedule counts on, though an
// excused site's may end with its excuse.
pub spec fn Schedule.is_kept_by(self, later: License) -> Bool {
  every site, each in @covered.sites {
    @ahead.is_assured(site, each.credit, later, @day, @excused.has(site))
  }
}

pub fn Schedule.new(ahead: Outlook) -> Schedule {
  claim identical(result.ahead, ahead)
  claim every later: License { result.is_kept_by(later) }

  queues = List.filled_by(ahead.license.obligations.size, _ => Heap<Candidate>())
  Schedule {
    ahead,
    day: ahead.today,
    done: 0,
    covered: ahead.no_coverage(),
    excused: Set(),
    queues,
  }
}

pub fn Schedule.credited(self, obligation: Size) -> People { @covered.credited(obligation) }

// Moves on to an aim's day. A site that can count by then gets what it earns if it's left alone,
// and can be worked on from now on.
pub fn Schedule.advance(edit self, day: Day) {
  require @day <= day
  claim identical(@ahead, old @ahead) and @day == day
  claim every later: License {
    if is_calm_sequel(later, @ahead.license, @ahead.today) and (old self).is_kept_by(later) {
      @is_kept_by(later)
    }
  }

  if day == @day { return }
  @end_excuses(day)
  agenda = @ahead.agenda
  turns = agenda[@done..agenda.partition_point(turn => turn.on <= day)]
  @day = day
  @done += turns.size
  for turn in turns {
    @covered.set_credit(turn.site, @ahead.credit_if_left_alone(turn.site, day))
    if @ahead.states[turn.site].is_excused(day) { @excused.add(turn.site) }
  }

  for turn in turns { @offer(turn.site) }
}

// Takes away the credit of each site whose excuse runs out before the day. The sites that serve its
// districts then have more to add.
fn Schedule.end_excuses(edit self, day: Day) {
  claim identical(@ahead, old @ahead) and @day == old @day and @done == old @done
  claim every site in @excused { @ahead.states[site].is_excused(day) }
  claim every later: License {
    if (old self).is_kept_by(later) { @is_kept_by(later) }
  }

  ended = @excused.filter(site => not @ahead.states[site].is_excused(day))
  var lost = Set<Size>()
  for site in ended {
    invariant every each in @excused { @ahead.states[each].is_excused(day) or _rest.has(each) }

    @covered.set_credit(site, :nothing)
    @excused.swap_remove(site)
    lost.add_all(@ahead.reach[site].filter(district => @gain_in(district) > 0))
  }

  if lost.is_empty() { return }
  for turn in @ahead.agenda[..@done] {
    if @ahead.reach[turn.site].any(district => lost.has(district)) { @offer(turn.site) }
  }
}

// Queues the site for each obligation that it could add to.
fn Schedule.offer(edit self, site: Size) {
  proved require @ahead.is_ready(site, @day)

  var helped = Map<Size, List<Size>>()
  for district in @ahead.reach[site] {
    if @gain_in(district) == 0 { continue }
    for obligation in @ahead.license.districts[district].obligations {
      helped.get_or_insert(obligation, []).push(district)
    }
  }

  action = @ahead.action_for(site)
  for obligation, districts in helped {
    candidate = Candidate { site, action, districts, gain: @gain_of(districts) }
    @queues[obligation].push(candidate, comes_first)
  }
}

fn Schedule.gain_in(self, district: Size) -> People {
  @ahead.license.districts[district].gain_from(
    @covered.credit_of(district),
    @covered.shared_percent,
  )
}

fn Schedule.gain_of(self, districts: [Size]) -> People {
  People.units(districts.sum(district => @gain_in(district).units))
}

// Adds jobs until the obligation has its target, which work has to be able to reach by this day.
pub fn Schedule.reach(edit self, obligation: Size, required: People) -> List<Job> {
  claim identical(@ahead, old @ahead) and @day == old @day and @credited(obligation) >= required
  claim every job in result { @ahead.today < job.by.day_number() <= @day }
  claim every later: License {
    if @ahead.sees_done(result, later) and (old self).is_kept_by(later) { @is_kept_by(later) }
  }

  var jobs = List<Job>()
  while @credited(obligation) < required {
    var best = @queues[obligation].pop(comes_first) else panic("the target is within reach")
    gain = @gain_of(best.districts)
    if gain == best.gain {
      // Every site is queued with at least its real gain, so this one really does come first.
      jobs.push(@ahead.job_for(best.site, @day, gain))
      @covered.set_credit(best.site, :full)
      @excused.swap_remove(best.site)
    } else if gain > 0 {
      best.gain = gain
      @queues[obligation].push(best, comes_first)
    }
  }

  jobs
}
