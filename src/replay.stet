// Replays the sites' histories into the people credited to each obligation.
import ./coverage { Coverage, people_reached }
import ./license { License }
import ./sites { History }
import ./timeline { Timeline }
import ./turns { Turn, credit_by, is_by_day, no_coverage, sites_by, timelines_from }
import ./units { Day }

pub spec fn sites_on(license: License, day: Day) -> [coverage.Site] {
  range_list(0, license.histories.size).map(site => {
    coverage.Site { serves: license.reach[site], credit: license.histories[site].credit_on(day) }
  })
}

// What the rules give an obligation on a day, worked out from nothing.
pub spec fn people_on(license: License, obligation: Int, day: Day) -> Int {
  people_reached(license.districts, sites_on(license, day), obligation, license.shared_percent)
}

pub fn coverage_on(license: License, day: Day) -> Coverage {
  claim identical(result.sites, sites_on(license, day))
  claim identical(result.districts(), license.districts)
  claim result.shared_percent == license.shared_percent

  var covered = no_coverage(license, license.reach)
  for site, history in license.histories { covered.set_credit(site, history.credit_on(day)) }
  covered
}

// Returns a turn for each day on which a site's credit may change, in order of date.
fn turns_of(histories: [History]) -> List<Turn> {
  claim is_by_day(result)
  claim every site, history in histories {
    every day: Day { credit_by(result, site, day) == history.credit_on(day) }
  }

  var turns = List<Turn>()
  for site, history in histories {
    invariant is_complete(turns, histories, site) and are_true(turns, histories)

    days = history.turning_days()
    turns.append(days.map(on => Turn { on, site, credit: history.credit_on(on) }))
  }

  turns.sort_by_int(turn => turn.on)
  prove is_complete(turns, histories, histories.size) and are_true(turns, histories)
  turns
}

// Each turn has the credit that its site's history gives for that day.
spec fn are_true(turns: [Turn], histories: [History]) -> Bool {
  every turn in turns {
    turn.site < histories.size and turn.credit == histories[turn.site].credit_on(turn.on)
  }
}

// None of the first `count` sites gains or loses credit without a turn.
spec fn is_complete(turns: [Turn], histories: [History], count: Int) -> Bool {
  every site in 0..min(count, histories.size) {
    (every day: Day {
      if histories[site].credit_on(day) is not :nothing {
        any turn in turns { turn.site == site and turn.on <= day }
      }
    })
      and every day: Day, later: Day {
        if day < later and histories[site].credit_on(day) != histories[site].credit_on(later) {
          any turn in turns { turn.site == site and day < turn.on <= later }
        }
      }
  }
}

// Returns a timeline for each obligation. It visits only the days and the sites that may change.
pub fn timelines(license: License) -> List<Timeline> {
  claim result.size == license.obligations.size
  claim every obligation, line in result {
    every day: Day { line.on(day).units == people_on(license, obligation, day) }
  }

  turns = turns_of(license.histories)
  prove every day: Day {
    identical(sites_by(turns, license.reach, day), sites_on(license, day))
  }

  timelines_from(turns, license, license.reach)
}
