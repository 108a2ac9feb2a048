import ./enforcement { Milestone, Sanctions, Spell }
import ./units { Days }

// Each cut is for a shortfall that had no notice or cure period.
fn end_after(cuts: [(Day, Days)]) -> Day {
  end_after_cuts(1000, cuts.map(((on, days)) => Shortfall {
    milestone: Milestone { due: on, required: 1 },
    sanctions: Sanctions { notice_days: 0, cure_days: 0, term_cut_days: days },
    spells: [Spell { first: on, last: on, clock: 0 }],
  }))
}

test "cuts add up" {
  expect end_after([]) == 1000
  expect end_after([(10, 100), (10, 100), (500, 50)]) == 750
}

test "a cut that's longer than what's left ends the license that day" {
  expect end_after([(900, 365)]) == 900
  expect end_after([(900, 365), (900, 365)]) == 900
}

test "a cut after the license has ended does nothing, however it's listed" {
  expect end_after([(1001, 365)]) == 1000
  expect end_after([(950, 300), (10, 100)]) == 900
}
