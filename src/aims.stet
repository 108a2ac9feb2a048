// Finds the targets that a plan has to reach, and the day for each.
import ./enforcement { Milestone }
import ./obligations { Obligation }
import ./outlook { Outlook }
import ./timeline { Timeline }
import ./units { Day, People }

// An aim before its jobs are chosen, which makes it a `work.Aim`. It has no day if it's out of
// reach.
pub data UnplannedAim { obligation: Size, milestone: Milestone, deadline: Day?, day: Day? }

// It's one of its obligation's milestones. Unless its day is its deadline, no earlier day in the
// term would do.
pub spec fn UnplannedAim.is_timely(self, ahead: Outlook, ends: Day) -> Bool {
  @obligation < ahead.license.obligations.size
    and ahead.license.obligations[@obligation].milestones.has(@milestone)
    and every day: Day {
      if ahead.today < day <= ends
          and (@day is not some(own) or (day < own and @day != @deadline)) {
        ahead.most_people(@obligation, day) < @milestone.required.units
      }
    }
}

// Each of the obligation's milestones after today and within the term is an aim, by its date.
pub spec fn has_milestones_of(aims: [UnplannedAim], index: Int, ahead: Outlook, ends: Day) -> Bool {
  obligation = ahead.license.obligations.get(index) else return false
  every milestone in obligation.milestones {
    if ahead.today < milestone.due <= ends {
      any aim in aims {
        aim.obligation == index and aim.milestone == milestone and aim.deadline == milestone.due
      }
    }
  }
}

// Returns an aim for each open shortfall, and each milestone to come. `timelines` has each
// obligation's people so far, and `ends` is the license's last day.
pub fn aims_of(ahead: Outlook, timelines: [Timeline], ends: Day) -> List<UnplannedAim> {
  claim every aim in result { aim.is_timely(ahead, ends) }
  claim every index in 0..ahead.license.obligations.size {
    has_milestones_of(result, index, ahead, ends)
  }

  best = ahead.best_timelines()
  var aims = List<UnplannedAim>()
  for index, obligation in ahead.license.obligations {
    invariant every aim in aims { aim.is_timely(ahead, ends) }
    invariant every done in 0..index { has_milestones_of(aims, done, ahead, ends) }

    due = deadlines(obligation, timelines[index], ahead.today, ends)
    aims += due.map(((milestone, deadline)) => {
      day = day_to_reach(milestone.required, deadline, best[index], ahead.today, ends)
      UnplannedAim { obligation: index, milestone, deadline, day }
    })
  }

  aims
}

// Returns the milestone of each open shortfall with its next cut, and each to come with its date.
fn deadlines(
  obligation: Obligation,
  timeline: Timeline,
  today: Day,
  ends: Day,
) -> List<(Milestone, Day?)> {
  claim every (milestone, _) in result { obligation.milestones.has(milestone) }
  claim every milestone in obligation.milestones {
    if today < milestone.due <= ends { result.has((milestone, milestone.due)) }
  }

  var found = List<(Milestone, Day?)>()
  for shortfall in obligation.shortfalls(timeline, today) {
    if shortfall.last() < today { continue }
    cut: Day? = if shortfall.next_cut() is some(day) and day <= ends { day } else { none }
    found.push((shortfall.milestone, cut))
  }

  for milestone in obligation.milestones {
    if today < milestone.due <= ends { found.push((milestone, milestone.due)) }
  }

  found
}

// `best` has the most people that work could reach on each day.
fn day_to_reach(required: People, deadline: Day?, best: Timeline, today: Day, ends: Day) -> Day? {
  if deadline is some(day) and not best.is_short(day, required) { return day }
  Day(try best.first_day(today + 1, ends, required, is_short: false))
}
