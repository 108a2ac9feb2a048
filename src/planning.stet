// Plans the work for a whole license, from the day of a report.
import time { Date }
import ./accuracy { is_last_day }
import ./aims { UnplannedAim, aims_of }
import ./audit { date_of, last_day, term_of }
import ./draft { Draft }
import ./license { License }
import ./order
import ./outlook { Outlook }
import ./promises {
  carries_out, excuses_last, has_every_milestone, is_calm_sequel, is_never_put_off, is_reached,
  is_sequel, has_held_targets, leaves_time, names,
}
import ./replay { people_on }
import ./schedule { Schedule }
import ./units { Day }
import ./work { Plan }

pub fn plan(license: License, on: Date) -> Plan {
  spec today = result.on.day_number()
  spec last = result.term.ends.day_number()

  // It has the day and the term of the report.
  claim is_last_day(last, license, replay.timelines(license), on.day_number())
  claim today == min(on.day_number(), last)

  // No milestone that's still to come is left out.
  claim has_every_milestone(result.aims, license, today, last)

  // If every job is done by its day, each aim's target is reached on the aim's day.
  claim every aim in result.aims { leaves_time(aim, today) }
  claim every later: License {
    if carries_out(later, result.aims, license, today) {
      every aim in result.aims { is_reached(aim, later, license, today) }
    }
  }

  // Then no target that's reached today or by an aim is lost while the license lasts.
  claim every later: License, day: Day {
    if carries_out(later, result.aims, license, today) and today <= day <= last {
      has_held_targets(later, result.aims, license, today, day)
    }
  }

  // An aim is late or out of reach only if no work could reach its target in time.
  claim every aim in result.aims { is_never_put_off(aim, license, today, last) }

  asked = on.day_number()
  timelines = replay.timelines(license)
  ends = last_day(license, timelines, asked)
  ahead = Outlook.new(license, min(asked, ends))
  var planned = Draft.new(ahead, timelines, ends)
  aims = aims_of(ahead, timelines, ends)
  order.add_in_order(edit planned, aims)
  prove every index, obligation in license.obligations {
    every milestone in obligation.milestones {
      if ahead.today < milestone.due <= ends {
        any aim in aims {
          aim.obligation == index and aim.milestone == milestone and aim.deadline == milestone.due
        }
      }
    }
  }

  Plan { on: date_of(ahead.today), term: term_of(license, ends, asked), aims: planned.aims }
}
