// Plans the work for a whole license, from the day of a report.
import time { Date }
import ./aims { aims_of }
import ./audit { date_of, last_day, term_of }
import ./license { License }
import ./outlook { Outlook }
import ./replay
import ./schedule { Schedule }
import ./work { Plan }

pub fn plan(license: License, on: Date) -> Plan {
  asked = on.day_number()
  timelines = replay.timelines(license)
  ends = last_day(license, timelines, asked)
  ahead = Outlook.new(license, min(asked, ends))
  var scheduled = Schedule.new(ahead), rows = List<work.Aim>()
  for aim in aims_of(ahead, timelines, ends) {
    var row = work.Aim {
      obligation: license.obligation_ids[aim.obligation],
      milestone: date_of(aim.milestone.due),
      required: aim.milestone.required,
      deadline: aim.deadline.map(day => date_of(day)),
      reached_by: aim.day.map(day => date_of(day)),
      expected: none,
      jobs: [],
    }

    if aim.day is some(day) {
      scheduled.advance(day)
      row.expected = scheduled.credited(aim.obligation)
      row.jobs = scheduled.reach(aim.obligation, row.required)
    }

    rows.push(row)
  }

  Plan { on: date_of(ahead.today), term: term_of(license, ends, asked), aims: rows }
}
