// Replays the sites' histories into the people credited to each obligation.
import ./coverage { Coverage, people_reached }
import ./license { License }
import ./sites { History }
import ./timeline { Timeline }
import ./units { Day }

pub spec fn sites_on(license: License, day: Day) -> [coverage.Site] {
  range_list(0, license.histories.size).map(site => {
    coverage.Site { serves: license.reach[site], credit: license.histories[site].credit_on(day) }
  })
}

// What the rules give an obligation on a day, worked out from nothing.
pub spec fn people_on(license: License, obligation: Int, day: Day) -> Int {
  people_reached(license.districts, sites_on(license, day), obligation, license.shared_percent)
}

fn no_coverage(license: License) -> Coverage {
  Coverage.new(license.districts, license.reach, license.obligations.size, license.shared_percent)
}

pub fn coverage_on(license: License, day: Day) -> Coverage {
  claim identical(result.sites, sites_on(license, day))
  claim identical(result.districts(), license.districts)
  claim result.shared_percent == license.shared_percent

  var covered = no_coverage(license)
  for site, history in license.histories { covered.set_credit(site, history.credit_on(day)) }
  covered
}

// The site's credit may change on that day.
pub data Turn { on: Day, site: Size }

// Returns the turns of all the sites, in order of date.
fn agenda_of(histories: [History]) -> List<Turn> {
  claim every j in 0..result.size {
    every i in 0..j { result[i].on <= result[j].on }
  }

  claim is_complete(result, histories, histories.size)

  var agenda = List<Turn>()
  for site, history in histories {
    invariant is_complete(agenda, histories, site)

    agenda.append(history.turning_days().map(on => Turn { on, site }))
  }

  agenda.sort_by_int(turn => turn.on)
  agenda
}

// None of the first `count` sites gains or loses credit without a turn.
spec fn is_complete(agenda: [Turn], histories: [History], count: Int) -> Bool {
  every site in 0..min(count, histories.size) {
    (every day: Day {
      if histories[site].credit_on(day) is not :nothing {
        any turn in agenda { turn.site == site and turn.on <= day }
      }
    })
      and every day: Day, later: Day {
        if day < later and histories[site].credit_on(day) != histories[site].credit_on(later) {
          any turn in agenda { turn.site == site and day < turn.on <= later }
        }
      }
  }
}

// The site has no turn left by this day, once the first `done` have been taken.
spec fn is_settled(agenda: [Turn], done: Int, site: Int, day: Day) -> Bool {
  every at in max(done, 0)..agenda.size { agenda[at].site != site or day < agenda[at].on }
}

pub fn record_all(edit lines: List<Timeline>, covered: Coverage, from: Day) {
  claim lines.size == (old lines).size
  claim every obligation, line in lines {
    every day: Day {
      if day < from {
        line.on(day) == (old lines)[obligation].on(day)
      } else {
        line.on(day).units
          == people_reached(covered.districts(), covered.sites, obligation, covered.shared_percent)
      }
    }
  }

  for obligation, edit line in lines { line.record(from, covered.credited(obligation)) }
}

// Returns a timeline for each obligation. It visits only the days and the sites that may change.
pub fn timelines(license: License) -> List<Timeline> {
  claim result.size == license.obligations.size
  claim every obligation, line in result {
    every day: Day { line.on(day).units == people_on(license, obligation, day) }
  }

  agenda = agenda_of(license.histories)
  var covered = no_coverage(license)
  var lines = List.filled(license.obligations.size, Timeline.new())
  prove every obligation: Int, day: Day {
    if agenda.is_empty() or day < agenda[0].on { people_on(license, obligation, day) == 0 }
  }

  for at, turn in agenda {
    invariant identical(covered.districts(), license.districts)
      and covered.shared_percent == license.shared_percent
    invariant covered.sites.size == license.reach.size and lines.size == license.obligations.size
    invariant every site, each in covered.sites { identical(each.serves, license.reach[site]) }
    invariant every site, each in covered.sites {
      every day: Day {
        if (at == 0 or agenda[at - 1].on <= day) and is_settled(agenda, at, site, day) {
          each.credit == license.histories[site].credit_on(day)
        }
      }
    }

    invariant every obligation, line in lines {
      every day: Day {
        if at == agenda.size or day < agenda[at].on {
          line.on(day).units == people_on(license, obligation, day)
        }
      }
    }

    covered.set_credit(turn.site, license.histories[turn.site].credit_on(turn.on))
    is_last_of_day = at + 1 == agenda.size or agenda[at + 1].on > turn.on
    prove every day: Day {
      if turn.on <= day and (at + 1 == agenda.size or day < agenda[at + 1].on) {
        identical(covered.sites, sites_on(license, day))
      }
    }

    if is_last_of_day { record_all(edit lines, covered, turn.on) }
  }

  lines
}
