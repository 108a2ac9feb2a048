// Chooses the jobs for one aim after another, and keeps the coverage that they lead to.
import ./audit { date_of }
import ./coverage { Coverage }
import ./outlook { Outlook }
import ./units { Day, People }
import ./work { Action, Job }

// A site that could be worked on for one obligation. Coverage only grows, so `gain` may have become
// too high, but never too low.
data Candidate {
  site: Size,
  action: Action,
  districts: List<Size>,  // The obligation's districts that it had something to add to.
  gain: People,
}

table rank(action: Action) -> Int {
  :restore or :restore_and_unshare => 0
  :unshare                         => 1
  :open or :open_and_unshare       => 2
  :build                           => 3
}

fn Candidate.order(self) -> (Bool, Int, Int, Size) {
  (@action is not :restore | :restore_and_unshare, -@gain.units, rank(@action), @site)
}

fn comes_first(a: Candidate, b: Candidate) -> Bool { a.order() < b.order() }

pub type Schedule {
  ahead: read Outlook,
  day: Day,
  done: Size,  // How many of the outlook's turns have come by that day.
  covered: Coverage,
  queues: List<Heap<Candidate>>,  // One for each obligation.
}

pub fn Schedule.new(ahead: Outlook) -> Schedule {
  queues = List.filled_by(ahead.license.obligations.size, _ => Heap<Candidate>())
  Schedule { ahead, day: ahead.today, done: 0, covered: ahead.no_coverage(), queues }
}

pub fn Schedule.credited(self, obligation: Size) -> People { @covered.credited(obligation) }

// Moves on to an aim's day. A site that can count by then gets what it earns if it's left alone,
// and can be worked on from now on.
pub fn Schedule.advance(edit self, day: Day) {
  require @day <= day

  agenda = @ahead.agenda
  turns = agenda[@done..agenda.partition_point(turn => turn.on <= day)]
  @day = day
  @done += turns.size
  for turn in turns {
    @covered.set_credit(turn.site, @ahead.states[turn.site].credit_on(day, @ahead.license.rules))
  }

  for turn in turns { @offer(turn.site) }
}

// Queues the site for each obligation that it could add to.
fn Schedule.offer(edit self, site: Size) {
  var helped = Map<Size, List<Size>>()
  for district in @ahead.reach[site] {
    if @gain_in(district) == 0 { continue }
    for obligation in @ahead.license.districts[district].obligations {
      helped.get_or_insert(obligation, []).push(district)
    }
  }

  action = @action_for(site)
  for obligation, districts in helped {
    candidate = Candidate { site, action, districts, gain: @gain_of(districts) }
    @queues[obligation].push(candidate, comes_first)
  }
}

fn Schedule.action_for(self, site: Size) -> Action {
  if site >= @ahead.license.histories.size { return :build }
  state = @ahead.states[site]
  is_discounted = state.is_shared and @ahead.license.shared_percent < 100
  match state.power {
    :running(_) => :unshare
    :down => if is_discounted { :restore_and_unshare } else { :restore }
    :off => if is_discounted { :open_and_unshare } else { :open }
  }
}

fn Schedule.gain_in(self, district: Size) -> People {
  @ahead.license.districts[district].gain_from(
    @covered.credit_of(district),
    @covered.shared_percent,
  )
}

fn Schedule.gain_of(self, districts: [Size]) -> People {
  People.units(districts.sum(district => @gain_in(district).units))
}

// Adds jobs until the obligation has its target, which work has to be able to reach by this day.
pub fn Schedule.reach(edit self, obligation: Size, required: People) -> List<Job> {
  var jobs = List<Job>()
  while @credited(obligation) < required {
    var best = @queues[obligation].pop(comes_first) else panic("the target is within reach")
    gain = @gain_of(best.districts)
    if gain == best.gain {
      // No other candidate's gain can have risen, so this one really does come first.
      jobs.push(@job_for(best))
      @covered.set_credit(best.site, :full)
    } else if gain > 0 {
      best.gain = gain
      @queues[obligation].push(best, comes_first)
    }
  }

  jobs
}

fn Schedule.job_for(self, chosen: Candidate) -> Job {
  license = @ahead.license
  id = if chosen.action is :build {
    license.district_ids[chosen.site - license.histories.size]
  } else {
    license.site_ids[chosen.site]
  }

  by = @ahead.states[chosen.site].last_day_to_work(@day, license.rules)
  Job { action: chosen.action, id, by: date_of(by), gain: chosen.gain }
}
