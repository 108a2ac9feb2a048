// Audits a license as of one day.
part proofs/audit

import time { Date }
import ./accuracy {
  are_further_cuts, are_reopenings, are_right_shortfalls, credit_on, gain_on, is_right_goal,
  is_right_obligation, is_right_report, is_right_shortfall, is_right_site, people_if_served,
}
import ./basis { Basis }
import ./coverage { Coverage }
import ./enforcement { Milestone, Shortfall }
import ./gap { Opening, districts_to_close, total_gain }
import ./license { License, population_of }
import ./obligations { Obligation }
import ./replay { people_on, sites_on }
import ./report { Report }
import ./timeline { Timeline }
import ./units { Day, People, date_of }

// Events after the day are ignored, and so is everything after the license has ended.
pub fn audit(license: License, on: Date) -> Report {
  claim is_right_report(result, license, replay.timelines(license), on.day_number())

  basis = Basis.new(license, on)
  covered = replay.coverage_on(license, basis.today)
  view = View { license, day: basis.today, ends: basis.ends, covered }
  openings = view.openings()
  Report {
    on: date_of(basis.today),
    term: basis.term,
    obligations: List.filled_by(basis.timelines.size, index => {
      view.obligation(index, basis.timelines[index], openings[index])
    }),
    sites: List.filled_by(license.histories.size, index => view.site(index)),
  }
}

// The license as it stands on the report's day.
type View { license: read License, day: Day, ends: Day, covered: Coverage }
  claim identical(@covered.sites, sites_on(@license, @day))
  claim identical(@covered.districts(), @license.districts)
  claim @covered.shared_percent == @license.shared_percent
  claim @day <= @ends

fn View.obligation(
  self,
  index: Size,
  timeline: Timeline,
  openings: [Opening],
) -> report.Obligation {
  proved require @are_all_openings(openings, index)
  claim is_right_obligation(result, @license, index, timeline, @day, @ends)

  obligation = @license.obligations[index]
  credited = @covered.credited(index)
  next = obligation.milestone_after(@day)
  report.Obligation {
    id: @license.obligation_ids[index],
    standing: obligation.standing_on(@day, timeline),
    population: @license.populations[index],
    credited,
    current: obligation.milestone_on(@day).map(milestone => @goal(index, milestone, openings)),
    next: if next is some(milestone) and milestone.due <= @ends {
      @goal(index, milestone, openings)
    } else {
      none
    },
    shortfalls: @shortfalls(obligation, timeline),
  }
}

// Each is a different district, with what it has to gain for the obligation.
spec fn are_openings(openings: [Opening], license: License, obligation: Int, day: Day) -> Bool {
  openings.all_distinct(each => each.district) and every each in openings {
    each.district < license.districts.size
      and each.gain > 0
      and each.gain.units == gain_on(license, obligation, each.district, day)
      and each.is_unserved == (credit_on(license, each.district, day) is :nothing)
  }
}

// Together they have all that the obligation lacks.
spec fn View.are_all_openings(self, openings: [Opening], obligation: Int) -> Bool {
  are_openings(openings, @license, obligation, @day)
    and people_on(@license, obligation, @day) + total_gain(openings)
      == population_of(@license.districts, obligation) * 10_000
}

// Returns, for each obligation, its districts that have anything left to gain.
fn View.openings(self) -> List<List<Opening>> {
  claim result.size == @license.obligations.size
  claim every obligation, openings in result { @are_all_openings(openings, obligation) } by {
    gains_make_up_the_rest(@license, obligation, @day)
  }

  var lists = List.filled(@license.obligations.size, List<Opening>())
  for index, district in @license.districts {
    invariant every obligation, openings in lists {
      are_openings(openings, @license, obligation, @day)
        and (every each in openings { each.district < index })
        and total_gain(openings)
          == range_list(0, index).sum(at => gain_on(@license, obligation, at, @day))
    }

    credit = @covered.credit_of(index)
    gain = district.gain_from(credit, @license.shared_percent)
    if gain > 0 {
      opening = Opening { district: index, is_unserved: credit is :nothing, gain }
      push_to_each(edit lists, district.obligations, opening)
    }
  }

  lists
}

fn push_to_each(edit lists: List<List<Opening>>, obligations: Set<Size>, opening: Opening) {
  claim lists.size == (old lists).size
  claim every index, list in lists {
    list == if obligations.has(index) { (old lists)[index] + [opening] } else { (old lists)[index] }
  }

  for obligation in obligations {
    invariant every index, list in lists {
      is_done = obligations.has(index) and not _rest.has(index)
      list == if is_done { (old lists)[index] + [opening] } else { (old lists)[index] }
    }

    lists[obligation].push(opening)
  }
}

fn View.goal(self, obligation: Size, milestone: Milestone, openings: [Opening]) -> report.Goal {
  proved require obligation < @license.obligations.size
    and @license.obligations[obligation].milestones.has(milestone)
  proved require @are_all_openings(openings, obligation)
  claim is_right_goal(result, milestone, @license, obligation, @day)

  credited = @covered.credited(obligation)
  missing: People = if credited < milestone.required { milestone.required - credited } else { 0 }
  chosen = districts_to_close(missing, openings)
  districts = chosen.map(opening => {
    id = @license.district_ids[opening.district]
    report.District { id, is_unserved: opening.is_unserved, gain: opening.gain }
  })

  proof serving_adds_the_gains(chosen, districts, @license, obligation, @day)
  report.Goal { due: date_of(milestone.due), required: milestone.required, gap: missing, districts }
}

fn View.shortfalls(self, obligation: Obligation, timeline: Timeline) -> List<report.Shortfall> {
  claim are_right_shortfalls(result, obligation, timeline, @day, @ends)

  obligation.shortfalls(timeline, @day).map(shortfall => @shortfall(shortfall))
}

fn View.shortfall(self, shortfall: Shortfall) -> report.Shortfall {
  claim result.began.day_number() == shortfall.began()
  claim every obligation: Obligation, timeline: Timeline {
    if obligation.has_shortfall(shortfall, timeline, @day) {
      is_right_shortfall(result, obligation, timeline, @day, @ends)
    }
  } by {
    if obligation.has_shortfall(shortfall, timeline, @day) {
      obligations.it_follows_the_rules(obligation, shortfall, timeline, @day)
      enforcement.its_dates_are_right(shortfall, timeline, shortfall.sanctions.notice_days)
      enforcement.its_dates_are_right(
        shortfall,
        timeline,
        shortfall.sanctions.notice_days + shortfall.sanctions.cure_days,
      )
      reopenings_are_right(result.reopened_on, obligation, shortfall, timeline, @day)
      further_cuts_are_right(result.cut_again_on, obligation, shortfall, timeline, @day)
    }
  }

  stage: report.Stage = if shortfall.is_sanctioned() {
    :sanctioned
  } else if shortfall.is_warned() {
    :warned
  } else {
    :in_notice
  }

  is_open = shortfall.last() == @day
  has_dates = is_open or stage is not :in_notice
  holds_through = min(shortfall.last() + 1 + shortfall.sanctions.hold_days, @ends)
  report.Shortfall {
    milestone: date_of(shortfall.milestone.due),
    began: date_of(shortfall.began()),
    stage,
    warning_on: if has_dates { @date_in_term(shortfall.warning_day()) } else { none },
    cure_by: if has_dates { @date_in_term(shortfall.last_cure_day()) } else { none },
    cured_on: if is_open { none } else { date_of(shortfall.last() + 1) },
    term_cut_days: if stage is :sanctioned { shortfall.sanctions.term_cut_days } else { 0 },
    reopened_on: shortfall.spells[1..].map(spell => date_of(spell.first)),
    cut_again_on: shortfall.further_cuts().map(day => date_of(day)),
    must_hold_through: if is_open or holds_through <= @day { none } else { date_of(holds_through) },
  }
}

fn View.site(self, index: Size) -> report.Site {
  claim is_right_site(result, @license, index, @day)

  history = @license.histories[index]
  state = history.state_on(@day)
  status: report.Status = match (history.credit_on(@day), state.power) {
    (:full | :discounted, :down) => :excused
    (:full, _) => :credited
    (:discounted, _) => if @license.shared_percent < 100 { :shared } else { :credited }
    (:nothing, :running(_)) => :proving
    (:nothing, :down) => :down
    (:nothing, :off) => :off
  }

  var site = report.Site { id: @license.site_ids[index], status }
  if status is :excused {
    site.excused_through = state.excused_through.map(day => date_of(day))
  }

  if status is :proving and state.proven_from(history.rules) is some(first) {
    site.counts_from = @date_in_term(first)
  }

  site
}

fn View.date_in_term(self, day: Int) -> Date? {
  if day <= @ends { date_of(day) } else { none }
}
