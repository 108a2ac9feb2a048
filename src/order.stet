// Takes a plan's aims in order, which matters because each one counts the jobs of those before it.
//
// 1. They go by day, with those that are out of reach last.
// 2. On one day, shortfalls and milestones come before the aims that keep a target after an excuse.
// 3. Then the obligation with fewer people comes first, and then the one that's listed first.
// 4. Within an obligation, the earlier milestone comes first.
import ./aims { UnplannedAim }
import ./draft { Draft, is_checked, is_planned_as }
import ./license { License }
import ./units { Day, Population }

// Adds these aims to the draft, and among them, those that keep a target. The second kind can't be
// sorted in beforehand, since whether one is needed depends on the jobs before it.
pub fn add_in_order(edit planned: Draft, aims: [UnplannedAim]) {
  proved require every aim in aims { aim.is_timely(planned.ahead, planned.ends) }
  claim planned.extends(old planned)
  claim every aim in aims {
    any each in planned.aims { is_planned_as(aim, each, planned.ahead.license) }
  }

  claim every day: Day {
    if day <= planned.ends { is_checked(planned.ahead, planned.checked, day) }
  }

  license = planned.ahead.license
  ends = planned.ends
  obligations = obligations_in_order(license)
  sorted = aims_in_order(aims, license, ends)
  for at, aim in sorted {
    invariant every done in sorted[..at] {
      any each in planned.aims { is_planned_as(done, each, license) }
    }

    planned.allow_for_lapses_before(day_in_order(aim, ends), obligations)
    planned.add(aim)
  }

  planned.allow_for_lapses_before(ends + 1, obligations)
}

pub fn aims_in_order(aims: [UnplannedAim], license: License, ends: Day) -> List<UnplannedAim> {
  aims.sorted_by(aim => {
    (day_in_order(aim, ends), priority(license, aim.obligation), aim.milestone.due)
  })
}

fn obligations_in_order(license: License) -> List<Size> {
  claim every index in 0..license.obligations.size { result.has(index) }

  List
    .filled_by(license.obligations.size, index => Size(index))
    .sorted_by(index => priority(license, index))
}

// An aim that's out of reach goes after every day of the term.
fn day_in_order(aim: UnplannedAim, ends: Day) -> Int { aim.day else ends + 1 }

fn priority(license: License, obligation: Size) -> (Population, Size) {
  (license.populations[obligation], obligation)
}
