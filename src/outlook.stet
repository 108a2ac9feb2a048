// Looks ahead from a report's day, to how soon each site could count and what they could all reach.
import ./coverage { Coverage }
import ./license { License }
import ./replay { Turn, record_all }
import ./sites { State }
import ./timeline { Timeline }
import ./units { Day }

// Its sites are the dossier's, followed by one for each district that could be built there. Those
// are off and unshared, so building one follows the same rules as opening any other.
pub type Outlook {
  pub readonly license: read License,
  pub readonly today: Day,
  pub readonly states: List<State>,
  pub readonly reach: List<Set<Size>>,
  // The first day on which each site can count, in order of date.
  pub readonly agenda: List<Turn>,
}

pub fn Outlook.new(license: License, today: Day) -> Outlook {
  states = license.histories.map(history => history.state_on(today))
    + List.filled(license.districts.size, State {})
  reach = license.reach + List.filled_by(license.districts.size, index => Set.of([Size(index)]))

  var agenda = List<Turn>()
  for site, state in states {
    if state.ready_day(today, license.rules) is some(on) { agenda.push(Turn { on, site }) }
  }

  agenda.sort_by_int(turn => turn.on)
  Outlook { license, today, states, reach, agenda }
}

pub fn Outlook.no_coverage(self) -> Coverage {
  Coverage.new(@license.districts, @reach, @license.obligations.size, @license.shared_percent)
}

// Returns, for each obligation, the most people that work could reach on each day after today.
pub fn Outlook.best_timelines(self) -> List<Timeline> {
  var covered = @no_coverage()
  var lines = List.filled(@license.obligations.size, Timeline.new())
  for at, turn in @agenda {
    covered.set_credit(turn.site, :full)
    is_last_of_day = at + 1 == @agenda.size or @agenda[at + 1].on > turn.on
    if is_last_of_day { record_all(edit lines, covered, turn.on) }
  }

  lines
}
