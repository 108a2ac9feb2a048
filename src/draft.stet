// Builds up a plan's aims in order of date, and adds one wherever an excuse would lose a target.
import ./aims { Aim, obligations_in_order }
import ./audit { date_of }
import ./enforcement { Milestone }
import ./license { License }
import ./outlook { Outlook }
import ./promises {
  carries_out, excuses_last, is_calm_sequel, is_held, is_never_put_off, is_reached, is_sequel,
  keeps_targets, leaves_time, names,
}
import ./replay { people_on }
import ./schedule { Schedule }
import ./timeline { Timeline }
import ./units { Day }
import ./work

pub type Draft {
  pub readonly ahead: read Outlook,
  pub readonly ends: Day,
  pub readonly rows: List<work.Aim>,
  scheduled: Schedule,
  held: List<Milestone?>,     // The latest milestone that each obligation has reached.
  order: List<Size>,          // The obligations, in the order that breaks ties.
  pub readonly checked: Day,  // Every excuse that runs out before this day has been allowed for.
}
  claim identical(@scheduled.ahead, @ahead) and @ahead.today <= @checked <= @scheduled.day
  claim @held.size == @ahead.license.obligations.size
  claim every index in 0..@held.size { @order.has(index) }
  claim every index in 0..@held.size { holds_latest(@held[index], index, @rows, @ahead) }
  claim every row in @rows { is_never_put_off(row, @ahead.license, @ahead.today, @ends) }
  claim every row in @rows { leaves_time(row, @ahead.today) }

  // Doing the jobs gives all that's been counted on, reaches each aim, and keeps each target as far
  // as has been checked.
  claim every later: License {
    if carries_out(later, @rows, @ahead.license, @ahead.today) {
      @scheduled.is_kept_by(later)
        and every row in @rows { is_reached(row, later, @ahead.license, @ahead.today) }
    }
  }
  claim every later: License, day: Day {
    if carries_out(later, @rows, @ahead.license, @ahead.today)
        and @ahead.today <= day
        and is_checked(@ahead, @checked, day) {
      keeps_targets(later, @rows, @ahead.license, @ahead.today, day)
    }
  }

// It's one of the obligation's milestones, and none that the obligation holds asks for more.
spec fn holds_latest(held: Milestone?, index: Int, rows: [work.Aim], ahead: Outlook) -> Bool {
  obligation = ahead.license.obligations.get(index) else return false
  (held is not some(latest) or obligation.milestones.has(latest))
    and every milestone in obligation.milestones {
      every day: Day {
        if is_held(milestone, index, rows, ahead.license, ahead.today, day) {
          held is some(latest) and milestone.required <= latest.required
        }
      }
    }
}

// No excuse runs out after the one day and before the other.
pub spec fn is_checked(ahead: Outlook, checked: Day, day: Day) -> Bool {
  day <= checked or excuses_last(ahead.license, ahead.today, checked, day)
}

// It's for the same outlook and term as the earlier draft, and has all its aims.
pub spec fn Draft.extends(self, earlier: Draft) -> Bool {
  identical(@ahead, earlier.ahead)
    and @ends == earlier.ends
    and every row in earlier.rows { @rows.has(row) }
}

// `timelines` has each obligation's people so far, and `ends` is the license's last day.
pub fn Draft.new(ahead: Outlook, timelines: [Timeline], ends: Day) -> Draft {
  proved require timelines.size == ahead.license.obligations.size
  proved require every index, line in timelines {
    line.on(ahead.today).units == people_on(ahead.license, index, ahead.today)
  }

  claim identical(result.ahead, ahead) and result.ends == ends

  prove every later: License, index: Int, day: Day {
    if is_calm_sequel(later, ahead.license, ahead.today)
        and ahead.today <= day
        and excuses_last(ahead.license, ahead.today, ahead.today, day) {
      people_on(later, index, day) >= people_on(ahead.license, index, ahead.today)
    }
  } by {
    outlook.only_lapses_lose_people(ahead.license, later, index, ahead.today, day)
  }

  held = List.filled_by(ahead.license.obligations.size, index => {
    ahead.license.obligations[index].milestone_reached(timelines[index], ahead.today)
  })

  Draft {
    ahead,
    ends,
    rows: [],
    scheduled: Schedule.new(ahead),
    held,
    order: obligations_in_order(ahead.license),
    checked: ahead.today,
  }
}

// Adds the aim, with the jobs that it needs. Its obligation then holds its target.
pub fn Draft.add(edit self, aim: Aim) {
  proved require aim.is_timely(@ahead, @ends)
  claim @extends(old self) and @checked == old @checked
  claim if (old @held)[aim.obligation] == aim.milestone { @held == old @held }
  claim any row in @rows { shows(row, aim, @ahead.license) }
  claim if aim.day is some(day) {
    @scheduled.day == day and @scheduled.credited(aim.obligation) >= aim.milestone.required
  }

  spec license = @ahead.license
  spec today = @ahead.today
  var row = row_for(aim, @ahead.license)
  if aim.day is some(day) {
    @scheduled.advance(day)
    row.expected = @scheduled.credited(aim.obligation)
    row.jobs = @scheduled.reach(aim.obligation, row.required)
    if @held[aim.obligation] is not some(held) or held.due < aim.milestone.due {
      @held[aim.obligation] = aim.milestone
    }
  }

  prove is_never_put_off(row, license, today, @ends) by {
    prove every later: License, day: Day {
      if is_sequel(later, license, today) and today < day {
        people_on(later, aim.obligation, day) <= @ahead.most_people(aim.obligation, day)
      }
    } by {
      outlook.no_work_reaches_more(@ahead, later, aim.obligation, day)
    }
  }

  prove every later: License, day: Day {
    if is_calm_sequel(later, license, today)
        and @scheduled.is_kept_by(later)
        and aim.day is some(own)
        and own <= day
        and excuses_last(license, today, own, day) {
      people_on(later, aim.obligation, day) >= row.required.units
    }
  } by {
    schedule.its_credit_is_real(@scheduled, later, aim.obligation, day)
  }

  prove every later: License {
    if is_calm_sequel(later, license, today) and @scheduled.is_kept_by(later) {
      is_reached(row, later, license, today)
    }
  }

  // No other obligation has its id, so the aim's target is the only one that's newly held.
  prove every index, id in license.obligation_ids {
    id != row.obligation or index == aim.obligation
  }

  prove every later: License, day: Day {
    if carries_out(later, @rows + [row], license, today)
        and today <= day
        and is_checked(@ahead, @checked, day) {
      keeps_targets(later, @rows + [row], license, today, day)
    }
  } by {
    prove carries_out(later, @rows, license, today) and @scheduled.is_kept_by(later)
    prove keeps_targets(later, @rows, license, today, day)
    prove if aim.day is some(own) and own <= day { excuses_last(license, today, own, day) }
    prove if aim.day is some(own) and own <= day {
      people_on(later, aim.obligation, day) >= row.required.units
    }
  }

  @rows.push(row)
}

// Adds an aim for each target that would be lost by the last day. Only the day after an excuse can
// lose one, and restoring the excused sites would always win it back that day.
pub fn Draft.keep_targets_through(edit self, last: Day) {
  claim @extends(old self)
  claim every day: Day {
    if day <= last { is_checked(@ahead, @checked, day) }
  }

  while @ahead.next_lapse(@checked) is some(day) and day <= last { @keep_targets_on(day) }
}

fn Draft.keep_targets_on(edit self, lapse: Day) {
  proved require @checked < lapse
  proved require every day: Day {
    if day < lapse { is_checked(@ahead, @checked, day) }
  }

  claim @extends(old self)

  @scheduled.advance(lapse)
  order = copy @order
  for at, index in order {
    invariant @extends(old self) and @checked == old @checked and @scheduled.day == lapse
    invariant every done in order[..at] { @keeps_target(done) }

    @keep_target(index)
  }

  prove every index in 0..@held.size { @keeps_target(index) }
  prove every later: License, day: Day {
    if carries_out(later, @rows, @ahead.license, @ahead.today)
        and lapse <= day
        and excuses_last(@ahead.license, @ahead.today, lapse, day) {
      keeps_targets(later, @rows, @ahead.license, @ahead.today, day)
    }
  }

  @checked = lapse
}

// Doing the jobs keeps the obligation's target from the schedule's day, until an excuse runs out.
spec fn Draft.keeps_target(self, index: Int) -> Bool {
  0 <= index < @held.size and every later: License, day: Day {
    if @held[index] is some(milestone)
        and carries_out(later, @rows, @ahead.license, @ahead.today)
        and @scheduled.day <= day
        and excuses_last(@ahead.license, @ahead.today, @scheduled.day, day) {
      people_on(later, index, day) >= milestone.required.units
    }
  }
}

fn Draft.keep_target(edit self, index: Size) {
  claim @extends(old self) and @checked == old @checked and @scheduled.day == old @scheduled.day
  claim @held == old @held and @keeps_target(index)

  if @held[index] is some(milestone) and @scheduled.credited(index) < milestone.required {
    @add(Aim { obligation: index, milestone, deadline: @scheduled.day, day: @scheduled.day })
  }

  prove every later: License, day: Day {
    if @held[index] is some(milestone)
        and carries_out(later, @rows, @ahead.license, @ahead.today)
        and @scheduled.day <= day
        and excuses_last(@ahead.license, @ahead.today, @scheduled.day, day) {
      people_on(later, index, day) >= milestone.required.units
    }
  } by {
    schedule.its_credit_is_real(@scheduled, later, index, day)
  }
}

pub spec fn shows(row: work.Aim, aim: Aim, license: License) -> Bool {
  names(row, license, aim.obligation, aim.milestone)
    and row.deadline.map(date => date.day_number()) == aim.deadline
}

// Returns the aim as it's shown, before any jobs are chosen.
fn row_for(aim: Aim, license: License) -> work.Aim {
  work.Aim {
    obligation: license.obligation_ids[aim.obligation],
    milestone: date_of(aim.milestone.due),
    required: aim.milestone.required,
    deadline: aim.deadline.map(day => date_of(day)),
    reached_by: aim.day.map(day => date_of(day)),
    expected: none,
    jobs: [],
  }
}
