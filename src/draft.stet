// Builds up a plan's aims in order of date, and adds one wherever an excuse would lose a target.
import ./aims { Aim, obligations_in_order }
import ./audit { date_of }
import ./enforcement { Milestone }
import ./license { License }
import ./outlook { Outlook }
import ./promises {
  carries_out, excuses_last, is_calm_sequel, is_held, is_never_put_off, is_reached, is_sequel,
  keeps_targets, leaves_time, names,
}
import ./replay { people_on }
import ./schedule { Schedule }
import ./timeline { Timeline }
import ./units { Day }
import ./work

pub type Draft {
  pub readonly ahead: read Outlook,
  pub readonly ends: Day,
  pub readonly rows: List<work.Aim>,
  scheduled: Schedule,
  held: List<Milestone?>,  // The latest milestone that each obligation has reached.
  order: List<Size>,       // The obligations, in the order that breaks ties.
  checked: Day,            // Every excuse that runs out before this day has been allowed for.
}

// `timelines` has each obligation's people so far, and `ends` is the license's last day.
pub fn Draft.new(ahead: Outlook, timelines: [Timeline], ends: Day) -> Draft {
  held = List.filled_by(ahead.license.obligations.size, index => {
    ahead.license.obligations[index].milestone_reached(timelines[index], ahead.today)
  })

  Draft {
    ahead,
    ends,
    rows: [],
    scheduled: Schedule.new(ahead),
    held,
    order: obligations_in_order(ahead.license),
    checked: ahead.today,
  }
}

// Adds the aim, with the jobs that it needs. Its obligation then holds its target.
pub fn Draft.add(edit self, aim: Aim) {
  var row = row_for(aim, @ahead.license)
  if aim.day is some(day) {
    @scheduled.advance(day)
    row.expected = @scheduled.credited(aim.obligation)
    row.jobs = @scheduled.reach(aim.obligation, row.required)
    if @held[aim.obligation] is not some(held) or held.due < aim.milestone.due {
      @held[aim.obligation] = aim.milestone
    }
  }

  @rows.push(row)
}

// Adds an aim for each target that would be lost by the last day. Only the day after an excuse can
// lose one, and restoring the excused sites would always win it back that day.
pub fn Draft.keep_targets_through(edit self, last: Day) {
  while @ahead.next_lapse(@checked) is some(day) and day <= last {
    @scheduled.advance(day)
    for index in copy @order { @keep_target(index) }

    @checked = day
  }
}

fn Draft.keep_target(edit self, index: Size) {
  milestone = @held[index] else return
  if @scheduled.credited(index) < milestone.required {
    @add(Aim { obligation: index, milestone, deadline: @scheduled.day, day: @scheduled.day })
  }
}

pub spec fn shows(row: work.Aim, aim: Aim, license: License) -> Bool {
  names(row, license, aim.obligation, aim.milestone)
    and row.deadline.map(date => date.day_number()) == aim.deadline
}

// Returns the aim as it's shown, before any jobs are chosen.
fn row_for(aim: Aim, license: License) -> work.Aim {
  work.Aim {
    obligation: license.obligation_ids[aim.obligation],
    milestone: date_of(aim.milestone.due),
    required: aim.milestone.required,
    deadline: aim.deadline.map(day => date_of(day)),
    reached_by: aim.day.map(day => date_of(day)),
    expected: none,
    jobs: [],
  }
}
