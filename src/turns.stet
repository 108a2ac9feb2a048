// Works out each obligation's timeline from the days on which sites gain and lose credit. An audit
// takes those from the sites' histories, and a plan from the best that work could do.
import ./coverage { Coverage, people_reached }
import ./license { License }
import ./sites { Credit }
import ./timeline { Timeline }
import ./units { Day }

// The site has this credit from that day until its next turn. It has none before its first.
pub data Turn { on: Day, site: Size, credit: Credit }

// `reach` has the districts that each site serves, since a plan has more sites than its license.
pub fn no_coverage(license: License, reach: [Set<Size>]) -> Coverage {
  Coverage.new(license.districts, reach, license.obligations.size, license.shared_percent)
}

pub spec fn is_by_day(turns: [Turn]) -> Bool {
  every j in 0..turns.size {
    every i in 0..j { turns[i].on <= turns[j].on }
  }
}

// The credit that the site has from its last turn up to the day.
pub spec fn credit_by(turns: [Turn], site: Int, day: Day) -> Credit {
  turns.last_where(turn => turn.site == site and turn.on <= day)?.credit else :nothing
}

pub spec fn sites_by(turns: [Turn], reach: [Set<Size>], day: Day) -> [coverage.Site] {
  range_list(0, reach.size).map(site => {
    coverage.Site { serves: reach[site], credit: credit_by(turns, site, day) }
  })
}

pub spec fn people_by(
  turns: [Turn],
  license: License,
  reach: [Set<Size>],
  obligation: Int,
  day: Day,
) -> Int {
  people_reached(license.districts, sites_by(turns, reach, day), obligation, license.shared_percent)
}

// Returns a timeline for each of the license's obligations.
pub fn timelines_from(turns: [Turn], license: License, reach: [Set<Size>]) -> List<Timeline> {
  proved require is_by_day(turns)
  claim result.size == license.obligations.size
  claim every obligation, line in result {
    every day: Day {
      line.on(day).units == people_by(turns, license, reach, obligation, day)
    }
  }

  var covered = no_coverage(license, reach)
  var lines = List.filled(license.obligations.size, Timeline.new())
  prove every obligation: Int, day: Day {
    if turns.is_empty() or day < turns[0].on {
      people_by(turns, license, reach, obligation, day) == 0
    }
  }

  for at, turn in turns {
    invariant identical(covered.districts(), license.districts)
      and covered.shared_percent == license.shared_percent
    invariant every site, each in covered.sites {
      identical(each.serves, reach[site]) and every day: Day {
        if at == 0 or turns[at - 1].on <= day { each.credit == credit_by(turns[..at], site, day) }
      }
    }

    invariant every obligation, line in lines {
      every day: Day {
        if at == turns.size or day < turns[at].on {
          line.on(day).units == people_by(turns, license, reach, obligation, day)
        }
      }
    }

    covered.set_credit(turn.site, turn.credit)
    is_last_of_day = at + 1 == turns.size or turns[at + 1].on > turn.on
    prove every day: Day {
      if turn.on <= day and (at + 1 == turns.size or day < turns[at + 1].on) {
        identical(covered.sites, sites_by(turns, reach, day))
      }
    }

    if is_last_of_day { record_all(edit lines, covered, turn.on) }
  }

  lines
}

fn record_all(edit lines: List<Timeline>, covered: Coverage, from: Day) {
  claim lines.size == (old lines).size
  claim every obligation, line in lines {
    every day: Day {
      if day < from {
        line.on(day) == (old lines)[obligation].on(day)
      } else {
        line.on(day).units
          == people_reached(covered.districts(), covered.sites, obligation, covered.shared_percent)
      }
    }
  }

  for obligation, edit line in lines { line.record(from, covered.credited(obligation)) }
}
