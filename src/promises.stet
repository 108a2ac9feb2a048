// Says what a plan promises, whatever comes after it. Only claims use these definitions.
import ./license { License }
import ./replay { people_on }
import ./units { Day }
import ./work { Aim }

// `later` is the same license, and the same things have happened to its sites by today. Anything at
// all may happen to them afterward, and any other sites may be added.
pub spec fn is_sequel(later: License, license: License, today: Day) -> Bool {
  later.districts == license.districts
    and later.obligation_ids == license.obligation_ids
    and later.shared_percent == license.shared_percent
    and later.rules == license.rules
    and later.histories.size >= license.histories.size
    and every site, history in later.histories {
      if site < license.histories.size {
        later.reach[site] == license.reach[site]
          and history.past(today) == license.histories[site].past(today)
      } else {
        history.past(today).is_empty()
      }
    }
}

// The aim has the id of the obligation at `index`, and the date and target of one of its
// milestones.
pub spec fn is_aim_of(aim: Aim, license: License, index: Int) -> Bool {
  obligation = license.obligations.get(index) else return false
  aim.obligation == license.obligation_ids[index] and any milestone in obligation.milestones {
    milestone.due == aim.milestone.day_number() and milestone.required == aim.required
  }
}

// Unless the aim's day is its deadline, no work could reach its target on an earlier day. If it has
// no day, none could within the term.
pub spec fn is_never_put_off(aim: Aim, license: License, today: Day, ends: Day) -> Bool {
  opaque
  any index in 0..license.obligations.size {
    is_aim_of(aim, license, index) and every later: License, day: Day {
      is_passed_over = aim.reached_by is not some(own)
        or (day < own.day_number() and aim.reached_by != aim.deadline)
      if is_sequel(later, license, today) and today < day <= ends and is_passed_over {
        people_on(later, index, day) < aim.required.units
      }
    }
  }
}
