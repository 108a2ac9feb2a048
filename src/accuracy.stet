// Says what it means for a report to be right about a license. Only claims use these definitions.
import ./coverage { best_credit, worth }
import ./license { License }
import ./obligations { Milestone }
import ./replay { people_on, sites_on }
import ./report
import ./sites { Credit }
import ./units { Day }

pub spec fn credit_on(license: License, district: Int, day: Day) -> Credit {
  best_credit(sites_on(license, day), district)
}

// What a proven, unshared site in the district would add to the obligation, in the units of
// `People`. That's nothing if the district isn't one of its own.
pub spec fn gain_on(license: License, obligation: Int, district: Int, day: Day) -> Int {
  found = license.districts.get(district) else return 0
  worth(found, :full, obligation, license.shared_percent)
    - worth(found, credit_on(license, district, day), obligation, license.shared_percent)
}

// What the obligation would be credited with, if such a site served each of the suggested
// districts.
pub spec fn people_if_served(
  license: License,
  obligation: Int,
  day: Day,
  suggested: [report.District],
) -> Int {
  range_list(0, license.districts.size).sum(index => {
    is_suggested = suggested.any(each => each.id == license.district_ids[index])
    credit = if is_suggested { Credit.full } else { credit_on(license, index, day) }
    worth(license.districts[index], credit, obligation, license.shared_percent)
  })
}

pub spec fn is_right_goal(
  goal: report.Goal,
  milestone: Milestone,
  license: License,
  obligation: Int,
  day: Day,
) -> Bool {
  credited = people_on(license, obligation, day)
  served = people_if_served(license, obligation, day, goal.districts)
  goal.due.day_number() == milestone.due
    and goal.required == milestone.required
    and goal.gap.units == max(milestone.required.units - credited, 0)
    and (every each in goal.districts { is_right_district(each, license, obligation, day) })
    // Serving them would add just what they promise, and would meet the target.
    and served == credited + promised(goal.districts)
    and served >= milestone.required.units
    // The last of them is needed.
    and (goal.districts.is_empty()
      or promised(goal.districts[..goal.districts.size - 1]) < goal.gap.units)
}

pub spec fn promised(suggested: [report.District]) -> Int { suggested.sum(each => each.gain.units) }

spec fn is_right_district(
  suggested: report.District,
  license: License,
  obligation: Int,
  day: Day,
) -> Bool {
  suggested.gain > 0 and any index, id in license.district_ids {
    suggested.id == id
      and suggested.gain.units == gain_on(license, obligation, index, day)
      and suggested.is_unserved == (credit_on(license, index, day) is :nothing)
  }
}
