// Builds up a plan's aims in order of date, and adds one wherever an excuse would lose a target.
import ./aims { UnplannedAim }
import ./enforcement { Milestone }
import ./license { License }
import ./outlook { Outlook }
import ./promises {
  carries_out, excuses_last, has_held_targets, is_calm_sequel, is_held, is_never_put_off,
  is_reached, is_sequel, leaves_time, names,
}
import ./replay { people_on }
import ./schedule { Schedule }
import ./timeline { Timeline }
import ./units { Day, date_of }
import ./work { Aim }

pub type Draft {
  pub readonly ahead: read Outlook,
  pub readonly ends: Day,
  pub readonly aims: List<Aim>,
  scheduled: Schedule,
  held: List<Milestone?>,     // The latest milestone that each obligation has reached.
  pub readonly checked: Day,  // Every excuse that runs out before this day has been allowed for.
}
  claim identical(@scheduled.ahead, @ahead) and @ahead.today <= @checked <= @scheduled.day
  claim @held.size == @ahead.license.obligations.size
  claim every index in 0..@held.size { holds_latest(@held[index], index, @aims, @ahead) }
  claim every aim in @aims { is_never_put_off(aim, @ahead.license, @ahead.today, @ends) }
  claim every aim in @aims { leaves_time(aim, @ahead.today) }

  // Doing the jobs gives all that's been counted on, reaches each aim, and keeps each target as far
  // as has been checked.
  claim every later: License {
    if carries_out(later, @aims, @ahead.license, @ahead.today) {
      @scheduled.is_kept_by(later)
        and every aim in @aims { is_reached(aim, later, @ahead.license, @ahead.today) }
    }
  }
  claim every later: License, day: Day {
    if carries_out(later, @aims, @ahead.license, @ahead.today)
        and @ahead.today <= day
        and is_checked(@ahead, @checked, day) {
      has_held_targets(later, @aims, @ahead.license, @ahead.today, day)
    }
  }

// It's one of the obligation's milestones, and none that the obligation holds asks for more.
spec fn holds_latest(held: Milestone?, index: Int, aims: [Aim], ahead: Outlook) -> Bool {
  obligation = ahead.license.obligations.get(index) else return false
  (held is not some(latest) or obligation.milestones.has(latest))
    and every milestone in obligation.milestones {
      every day: Day {
        if is_held(milestone, index, aims, ahead.license, ahead.today, day) {
          held is some(latest) and milestone.required <= latest.required
        }
      }
    }
}

// No excuse runs out after the one day and before the other.
pub spec fn is_checked(ahead: Outlook, checked: Day, day: Day) -> Bool {
  day <= checked or excuses_last(ahead.license, ahead.today, checked, day)
}

// It's for the same outlook and term as the earlier draft, and has all its aims.
pub spec fn Draft.extends(self, earlier: Draft) -> Bool {
  identical(@ahead, earlier.ahead)
    and @ends == earlier.ends
    and every aim in earlier.aims { @aims.has(aim) }
}

// `timelines` has each obligation's people so far, and `ends` is the license's last day.
pub fn Draft.new(ahead: Outlook, timelines: [Timeline], ends: Day) -> Draft {
  proved require timelines.size == ahead.license.obligations.size
  proved require every index, line in timelines {
    line.on(ahead.today).units == people_on(ahead.license, index, ahead.today)
  }

  claim identical(result.ahead, ahead) and result.ends == ends

  prove every later: License, index: Int, day: Day {
    if is_calm_sequel(later, ahead.license, ahead.today)
        and ahead.today <= day
        and excuses_last(ahead.license, ahead.today, ahead.today, day) {
      people_on(later, index, day) >= people_on(ahead.license, index, ahead.today)
    }
  } by {
    outlook.only_lapses_lose_people(ahead.license, later, index, ahead.today, day)
  }

  held = List.filled_by(ahead.license.obligations.size, index => {
    ahead.license.obligations[index].milestone_reached(timelines[index], ahead.today)
  })

  Draft { ahead, ends, aims: [], scheduled: Schedule.new(ahead), held, checked: ahead.today }
}

// Adds the aim, with the jobs that it needs. Its obligation then holds its target.
pub fn Draft.add(edit self, unplanned: UnplannedAim) {
  proved require unplanned.is_timely(@ahead, @ends)
  claim @extends(old self) and @checked == old @checked
  claim if (old @held)[unplanned.obligation] == unplanned.milestone { @held == old @held }
  claim any aim in @aims { is_planned_as(unplanned, aim, @ahead.license) }
  claim if unplanned.day is some(day) {
    @scheduled.day == day
      and @scheduled.credited(unplanned.obligation) >= unplanned.milestone.required
  }

  spec license = @ahead.license
  spec today = @ahead.today
  var aim = without_jobs(unplanned, @ahead.license)
  if unplanned.day is some(day) {
    @scheduled.advance(day)
    aim.expected = @scheduled.credited(unplanned.obligation)
    aim.jobs = @scheduled.reach(unplanned.obligation, aim.required)
    if @held[unplanned.obligation] is not some(held) or held.due < unplanned.milestone.due {
      @held[unplanned.obligation] = unplanned.milestone
    }
  }

  prove is_never_put_off(aim, license, today, @ends) by {
    prove every later: License, day: Day {
      if is_sequel(later, license, today) and today < day {
        people_on(later, unplanned.obligation, day) <= @ahead.most_people(unplanned.obligation, day)
      }
    } by {
      outlook.no_work_reaches_more(@ahead, later, unplanned.obligation, day)
    }
  }

  prove every later: License, day: Day {
    if is_calm_sequel(later, license, today)
        and @scheduled.is_kept_by(later)
        and unplanned.day is some(own)
        and own <= day
        and excuses_last(license, today, own, day) {
      people_on(later, unplanned.obligation, day) >= aim.required.units
    }
  } by {
    schedule.its_credit_is_real(@scheduled, later, unplanned.obligation, day)
  }

  prove every later: License {
    if is_calm_sequel(later, license, today) and @scheduled.is_kept_by(later) {
      is_reached(aim, later, license, today)
    }
  }

  // No other obligation has its id, so the aim's target is the only one that's newly held.
  prove every index, id in license.obligation_ids {
    id != aim.obligation or index == unplanned.obligation
  }

  prove every later: License, day: Day {
    if carries_out(later, @aims + [aim], license, today)
        and today <= day
        and is_checked(@ahead, @checked, day) {
      has_held_targets(later, @aims + [aim], license, today, day)
    }
  } by {
    prove carries_out(later, @aims, license, today) and @scheduled.is_kept_by(later)
    prove has_held_targets(later, @aims, license, today, day)
    prove if unplanned.day is some(own) and own <= day { excuses_last(license, today, own, day) }
    prove if unplanned.day is some(own) and own <= day {
      people_on(later, unplanned.obligation, day) >= aim.required.units
    }
  }

  @aims.push(aim)
}

// Adds an aim for each target that would be lost before the limit. Only the day after an excuse can
// lose one, and restoring the excused sites would always win it back that day. `order` has all the
// obligations, as they're to be taken on one day.
pub fn Draft.allow_for_lapses_before(edit self, limit: Int, order: [Size]) {
  proved require every index in 0..@ahead.license.obligations.size { order.has(index) }
  claim @extends(old self)
  claim every day: Day {
    if day < limit { is_checked(@ahead, @checked, day) }
  }

  while @ahead.next_lapse(@checked) is some(day) and day < limit { @allow_for_lapse(day, order) }
}

fn Draft.allow_for_lapse(edit self, lapse: Day, order: [Size]) {
  proved require every index in 0..@ahead.license.obligations.size { order.has(index) }
  proved require @checked < lapse
  proved require every day: Day {
    if day < lapse { is_checked(@ahead, @checked, day) }
  }

  claim @extends(old self)

  @scheduled.advance(lapse)
  for at, index in order {
    invariant @extends(old self) and @checked == old @checked and @scheduled.day == lapse
    invariant every done in order[..at] { @is_target_safe(done) }

    @add_aim_if_lost(index)
  }

  prove every index in 0..@held.size { @is_target_safe(index) }
  prove every later: License, day: Day {
    if carries_out(later, @aims, @ahead.license, @ahead.today)
        and lapse <= day
        and excuses_last(@ahead.license, @ahead.today, lapse, day) {
      has_held_targets(later, @aims, @ahead.license, @ahead.today, day)
    }
  }

  @checked = lapse
}

// Doing the jobs keeps the obligation's target from the schedule's day, until an excuse runs out.
spec fn Draft.is_target_safe(self, index: Int) -> Bool {
  0 <= index < @held.size and every later: License, day: Day {
    if @held[index] is some(milestone)
        and carries_out(later, @aims, @ahead.license, @ahead.today)
        and @scheduled.day <= day
        and excuses_last(@ahead.license, @ahead.today, @scheduled.day, day) {
      people_on(later, index, day) >= milestone.required.units
    }
  }
}

// Makes an aim of the target that the obligation holds, if it's below that on the schedule's day.
fn Draft.add_aim_if_lost(edit self, index: Size) {
  claim @extends(old self) and @checked == old @checked and @scheduled.day == old @scheduled.day
  claim @held == old @held and @is_target_safe(index)

  if @held[index] is some(milestone) and @scheduled.credited(index) < milestone.required {
    @add(UnplannedAim {
      obligation: index,
      milestone,
      deadline: @scheduled.day,
      day: @scheduled.day,
    })
  }

  prove every later: License, day: Day {
    if @held[index] is some(milestone)
        and carries_out(later, @aims, @ahead.license, @ahead.today)
        and @scheduled.day <= day
        and excuses_last(@ahead.license, @ahead.today, @scheduled.day, day) {
      people_on(later, index, day) >= milestone.required.units
    }
  } by {
    schedule.its_credit_is_real(@scheduled, later, index, day)
  }
}

// The two have the same obligation, milestone and deadline.
pub spec fn is_planned_as(unplanned: UnplannedAim, aim: Aim, license: License) -> Bool {
  names(aim, license, unplanned.obligation, unplanned.milestone)
    and aim.deadline.map(date => date.day_number()) == unplanned.deadline
}

// Returns the aim as a plan shows it, before any jobs are chosen.
fn without_jobs(unplanned: UnplannedAim, license: License) -> Aim {
  Aim {
    obligation: license.obligation_ids[unplanned.obligation],
    milestone: date_of(unplanned.milestone.due),
    required: unplanned.milestone.required,
    deadline: unplanned.deadline.map(day => date_of(day)),
    reached_by: unplanned.day.map(day => date_of(day)),
    expected: none,
    jobs: [],
  }
}
