// Plans the work for a whole license, from the day of a report.
import time { Date }
import ./accuracy { is_last_day }
import ./aims { aims_of }
import ./basis { Basis }
import ./draft { Draft }
import ./license { License }
import ./order
import ./outlook { Outlook }
import ./promises {
  carries_out, has_every_milestone, has_held_targets, is_never_put_off, is_reached, leaves_time,
}
import ./replay
import ./units { Day, date_of }
import ./work { Plan }

pub fn plan(license: License, on: Date) -> Plan {
  spec today = result.on.day_number()
  spec last = result.term.ends.day_number()

  // It has the day and the term of the report.
  claim is_last_day(last, license, replay.timelines(license), on.day_number())
  claim today == min(on.day_number(), last)

  // No milestone that's still to come is left out.
  claim has_every_milestone(result.aims, license, today, last)

  // If every job is done by its day, each aim's target is reached on the aim's day.
  claim every aim in result.aims { leaves_time(aim, today) }
  claim every later: License {
    if carries_out(later, result.aims, license, today) {
      every aim in result.aims { is_reached(aim, later, license, today) }
    }
  }

  // Then no target that's reached today or by an aim is lost while the license lasts.
  claim every later: License, day: Day {
    if carries_out(later, result.aims, license, today) and today <= day <= last {
      has_held_targets(later, result.aims, license, today, day)
    }
  }

  // An aim is late or out of reach only if no work could reach its target in time.
  claim every aim in result.aims { is_never_put_off(aim, license, today, last) }

  basis = Basis.new(license, on)
  ahead = Outlook.new(license, basis.today)
  var planned = Draft.new(ahead, basis.timelines, basis.ends)
  aims = aims_of(ahead, basis.timelines, basis.ends)
  order.add_in_order(edit planned, aims)
  prove every index, obligation in license.obligations {
    every milestone in obligation.milestones {
      if basis.today < milestone.due <= basis.ends {
        any aim in aims {
          aim.obligation == index and aim.milestone == milestone and aim.deadline == milestone.due
        }
      }
    }
  }

  Plan { on: date_of(basis.today), term: basis.term, aims: planned.aims }
}
