const sanctions = Sanctions { notice_days: 5, cure_days: 20, term_cut_days: 100 }
const first = Milestone { due: 100, required: 50 }
const second = Milestone { due: 200, required: 80 }

fn shortfalls(steps: [(Day, People)]) -> List<Shortfall> {
  var timeline = Timeline.new()
  for (from, credited) in steps { timeline.record(from, credited) }
  Obligation { milestones: [first, second], sanctions }.shortfalls(timeline)
}

test "reaching each target exactly, on the day, is no shortfall" {
  expect shortfalls([(100, 50), (200, 80)]).is_empty()
}

test "the smallest miss is a shortfall" {
  expect shortfalls([(0, 79.9999)]) == [Shortfall { milestone: second, began: 200, cured_on: none }]
}

test "a target has to be kept after its date" {
  expect shortfalls([(0, 80), (900, 79), (910, 80), (911, 0)]) == [
    Shortfall { milestone: second, began: 900, cured_on: 910 },
    Shortfall { milestone: second, began: 911, cured_on: none },
  ]
}

test "each missed milestone is followed and cured separately" {
  expect shortfalls([(205, 50), (300, 80)]) == [
    Shortfall { milestone: first, began: 100, cured_on: 205 },
    Shortfall { milestone: second, began: 200, cured_on: 300 },
  ]
}

test "an outage on the day that a milestone is replaced counts only against the new one" {
  expect shortfalls([(0, 50), (200, 0)])
    == [Shortfall { milestone: second, began: 200, cured_on: none }]
}

test "a warning and a sanction come on their days" {
  open = Shortfall { milestone: first, began: 100, cured_on: none }
  expect not open.is_warned_by(104, sanctions) and open.is_warned_by(105, sanctions)
  expect not open.is_sanctioned_by(124, sanctions) and open.is_sanctioned_by(125, sanctions)
}

test "a cure on the day itself avoids the warning or the sanction" {
  cured = each(101..130)
  shortfall = Shortfall { milestone: first, began: 100, cured_on: cured }
  expect shortfall.is_warned_by(999, sanctions) == (cured > 105)
  expect shortfall.is_sanctioned_by(999, sanctions) == (cured > 125)
}
