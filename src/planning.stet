// Plans the work for a whole license, from the day of a report.
import time { Date }
import ./accuracy { is_last_day }
import ./aims { Aim, aims_of }
import ./audit { date_of, last_day, term_of }
import ./license { License }
import ./outlook { Outlook }
import ./promises {
  carries_out, excuses_last, has_every_milestone, is_calm_sequel, is_never_put_off, is_reached,
  is_sequel, keeps_targets, leaves_time, names,
}
import ./replay { people_on }
import ./schedule { Schedule }
import ./units { Day }
import ./work { Plan }

pub fn plan(license: License, on: Date) -> Plan {
  spec today = result.on.day_number()
  spec last = result.term.ends.day_number()

  // It has the day and the term of the report.
  claim is_last_day(last, license, replay.timelines(license), on.day_number())
  claim today == min(on.day_number(), last)

  // No milestone that's still to come is left out.
  claim has_every_milestone(result.aims, license, today, last)

  // If every job is done by its day, each aim's target is reached on the aim's day.
  claim every aim in result.aims { leaves_time(aim, today) }
  claim every later: License {
    if carries_out(later, result.aims, license, today) {
      every aim in result.aims { is_reached(aim, later, license, today) }
    }
  }

  // Then no target that's reached today or by an aim is lost while the license lasts.
  claim every later: License, day: Day {
    if carries_out(later, result.aims, license, today) and today <= day <= last {
      keeps_targets(later, result.aims, license, today, day)
    }
  }

  // An aim is late or out of reach only if no work could reach its target in time.
  claim every aim in result.aims { is_never_put_off(aim, license, today, last) }

  asked = on.day_number()
  timelines = replay.timelines(license)
  ends = last_day(license, timelines, asked)
  ahead = Outlook.new(license, min(asked, ends))
  var scheduled = Schedule.new(ahead), rows = List<work.Aim>()
  aims = aims_of(ahead, timelines, ends)
  for at, aim in aims {
    invariant every done in aims[..at] {
      any row in rows { shows(row, done, license) }
    }

    // Each claim holds of the aims so far, and doing their jobs gives all that's been counted on.
    invariant every row in rows { is_never_put_off(row, license, ahead.today, ends) }
    invariant every row in rows { leaves_time(row, ahead.today) }
    invariant identical(scheduled.ahead, ahead) and every later: License {
      if carries_out(later, rows, license, ahead.today) {
        scheduled.is_kept_by(later)
          and every row in rows { is_reached(row, later, license, ahead.today) }
      }
    }

    var row = row_for(aim, license)
    if aim.day is some(day) {
      scheduled.advance(day)
      row.expected = scheduled.credited(aim.obligation)
      row.jobs = scheduled.reach(aim.obligation, row.required)
    }

    prove is_never_put_off(row, license, ahead.today, ends) by {
      prove every later: License, day: Day {
        if is_sequel(later, license, ahead.today) and ahead.today < day {
          people_on(later, aim.obligation, day) <= ahead.most_people(aim.obligation, day)
        }
      } by {
        outlook.no_work_reaches_more(ahead, later, aim.obligation, day)
      }
    }

    prove every later: License {
      if is_calm_sequel(later, license, ahead.today) and scheduled.is_kept_by(later) {
        is_reached(row, later, license, ahead.today)
      }
    } by {
      prove every day: Day {
        if aim.day is some(own) and own <= day and excuses_last(license, ahead.today, own, day) {
          people_on(later, aim.obligation, day) >= row.required.units
        }
      } by {
        schedule.its_credit_is_real(scheduled, later, aim.obligation, day)
      }
    }

    rows.push(row)
  }

  Plan { on: date_of(ahead.today), term: term_of(license, ends, asked), aims: rows }
}

spec fn shows(row: work.Aim, aim: Aim, license: License) -> Bool {
  names(row, license, aim.obligation, aim.milestone)
    and row.deadline.map(date => date.day_number()) == aim.deadline
}

// Returns the aim as it's shown, before any jobs are chosen.
fn row_for(aim: Aim, license: License) -> work.Aim {
  work.Aim {
    obligation: license.obligation_ids[aim.obligation],
    milestone: date_of(aim.milestone.due),
    required: aim.milestone.required,
    deadline: aim.deadline.map(day => date_of(day)),
    reached_by: aim.day.map(day => date_of(day)),
    expected: none,
    jobs: [],
  }
}
