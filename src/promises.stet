// Says what a plan promises, whatever comes after it. Only claims use these definitions.
import ./enforcement { Milestone }
import ./license { License }
import ./replay { people_on }
import ./sites { History }
import ./units { Day }
import ./work { Aim, Job }

// `later` is the same license, and the same things have happened to its sites by today. Anything at
// all may happen to them afterward, and any other sites may be added.
pub spec fn is_sequel(later: License, license: License, today: Day) -> Bool {
  later.districts == license.districts
    and later.obligation_ids == license.obligation_ids
    and later.shared_percent == license.shared_percent
    and later.rules == license.rules
    and later.histories.size >= license.histories.size
    and every site, history in later.histories {
      if site < license.histories.size {
        later.reach[site] == license.reach[site]
          and history.past(today) == license.histories[site].past(today)
      } else {
        history.past(today).is_empty()
      }
    }
}

// The aim has the id of the obligation at `index`, and the milestone's date and target.
pub spec fn names(aim: Aim, license: License, index: Int, milestone: Milestone) -> Bool {
  0 <= index < license.obligation_ids.size
    and aim.obligation == license.obligation_ids[index]
    and aim.milestone.day_number() == milestone.due
    and aim.required == milestone.required
}

// It names one of that obligation's milestones.
pub spec fn is_aim_of(aim: Aim, license: License, index: Int) -> Bool {
  obligation = license.obligations.get(index) else return false
  any milestone in obligation.milestones { names(aim, license, index, milestone) }
}

// Each milestone after today and within the term is an aim, with its date as the deadline.
pub spec fn has_every_milestone(aims: [Aim], license: License, today: Day, ends: Day) -> Bool {
  every index, obligation in license.obligations {
    every milestone in obligation.milestones {
      if today < milestone.due <= ends {
        any aim in aims {
          names(aim, license, index, milestone) and aim.deadline == aim.milestone
        }
      }
    }
  }
}

// Unless the aim's day is its deadline, no work could reach its target on an earlier day. If it has
// no day, none could within the term.
pub spec fn is_never_put_off(aim: Aim, license: License, today: Day, ends: Day) -> Bool {
  opaque
  any index in 0..license.obligations.size {
    is_aim_of(aim, license, index) and every later: License, day: Day {
      is_passed_over = aim.reached_by is not some(own)
        or (day < own.day_number() and aim.reached_by != aim.deadline)
      if is_sequel(later, license, today) and today < day <= ends and is_passed_over {
        people_on(later, index, day) < aim.required.units
      }
    }
  }
}

// No site fails, closes or becomes shared after today.
pub spec fn is_calm_sequel(later: License, license: License, today: Day) -> Bool {
  is_sequel(later, license, today)
    and every history in later.histories { history.is_undisturbed(today) }
}

// The site's history has the job's events, after today and by the job's day.
pub spec fn has_job(history: History, job: Job, today: Day) -> Bool {
  by = job.by.day_number()
  match job.action {
    :restore => history.has_event(:restored, today, by)
    :open | :build => history.has_event(:opened, today, by)
    :unshare => history.has_event(:unshared, today, by)
    :restore_and_unshare =>
      history.has_event(:restored, today, by) and history.has_event(:unshared, today, by)
    :open_and_unshare =>
      history.has_event(:opened, today, by) and history.has_event(:unshared, today, by)
  }
}

// It's done to the site that it names, or to a new one that serves the district that it names.
pub spec fn is_done(job: Job, later: License, license: License, today: Day) -> Bool {
  opaque
  if job.action is :build {
    every district, id in license.district_ids {
      id != job.id or any site in license.histories.size..later.histories.size {
        later.reach[site].has(district) and has_job(later.histories[site], job, today)
      }
    }
  } else {
    every site, id in license.site_ids {
      id != job.id or (site < later.histories.size and has_job(later.histories[site], job, today))
    }
  }
}

// Every job is done by its day, and nothing goes wrong.
pub spec fn carries_out(later: License, aims: [Aim], license: License, today: Day) -> Bool {
  is_calm_sequel(later, license, today) and every aim in aims {
    every job in aim.jobs { is_done(job, later, license, today) }
  }
}

// Each site that's excused today through the one day is excused through the other too.
pub spec fn excuses_last(license: License, today: Day, from: Day, day: Day) -> Bool {
  every history in license.histories {
    if history.state_on(today).is_excused(from) { history.state_on(today).is_excused(day) }
  }
}

// If the aim has a day, its obligation has its target on that day, and on every day after it until
// an excuse runs out.
pub spec fn is_reached(aim: Aim, later: License, license: License, today: Day) -> Bool {
  opaque
  own = aim.reached_by else return true
  any index in 0..license.obligations.size {
    is_aim_of(aim, license, index) and every day: Day {
      if own.day_number() <= day and excuses_last(license, today, own.day_number(), day) {
        people_on(later, index, day) >= aim.required.units
      }
    }
  }
}

// The milestone's target is due and reached today, or else an aim has reached it by the day.
pub spec fn is_held(
  milestone: Milestone,
  index: Int,
  aims: [Aim],
  license: License,
  today: Day,
  day: Day,
) -> Bool {
  (milestone.due <= today and people_on(license, index, today) >= milestone.required.units)
    or any aim in aims {
      names(aim, license, index, milestone)
        and aim.reached_by is some(own)
        and own.day_number() <= day
    }
}

// On the day, each obligation has every target that it holds.
pub spec fn has_held_targets(
  later: License,
  aims: [Aim],
  license: License,
  today: Day,
  day: Day,
) -> Bool {
  every index, obligation in license.obligations {
    every milestone in obligation.milestones {
      if is_held(milestone, index, aims, license, today, day) {
        people_on(later, index, day) >= milestone.required.units
      }
    }
  }
}

// There's time for each of its jobs, after today and by the aim's day.
pub spec fn leaves_time(aim: Aim, today: Day) -> Bool {
  every job in aim.jobs {
    aim.reached_by is some(own) and today < job.by.day_number() <= own.day_number()
  }
}
