const sanctions = Sanctions { notice_days: 5, cure_days: 20, term_cut_days: 100 }
const first = Milestone { due: 100, required: 50 }
const second = Milestone { due: 200, required: 80 }

const obligation = Obligation { milestones: [first, second], sanctions }

fn timeline_of(steps: [(Day, People)]) -> Timeline {
  var timeline = Timeline.new()
  for (from, credited) in steps { timeline.record(from, credited) }
  timeline
}

fn shortfalls(steps: [(Day, People)]) -> List<Shortfall> {
  obligation.shortfalls(timeline_of(steps))
}

test "reaching each target exactly, on the day, is no shortfall" {
  expect shortfalls([(100, 50), (200, 80)]).is_empty()
}

test "the smallest miss is a shortfall" {
  expect shortfalls([(0, 79.9999)]) == [Shortfall { milestone: second, began: 200, cured_on: none }]
}

test "a target has to be kept after its date" {
  expect shortfalls([(0, 80), (900, 79), (910, 80), (911, 0)]) == [
    Shortfall { milestone: second, began: 900, cured_on: 910 },
    Shortfall { milestone: second, began: 911, cured_on: none },
  ]
}

test "each missed milestone is followed and cured separately" {
  expect shortfalls([(205, 50), (300, 80)]) == [
    Shortfall { milestone: first, began: 100, cured_on: 205 },
    Shortfall { milestone: second, began: 200, cured_on: 300 },
  ]
}

test "an outage on the day that a milestone is replaced counts only against the new one" {
  expect shortfalls([(0, 50), (200, 0)])
    == [Shortfall { milestone: second, began: 200, cured_on: none }]
}

test "a warning and a sanction come on their days" {
  open = Shortfall { milestone: first, began: 100, cured_on: none }
  expect not open.is_warned_by(104, sanctions) and open.is_warned_by(105, sanctions)
  expect not open.is_sanctioned_by(124, sanctions) and open.is_sanctioned_by(125, sanctions)
}

test "a cure on the day itself avoids the warning or the sanction" {
  cured = each(101..130)
  shortfall = Shortfall { milestone: first, began: 100, cured_on: cured }
  expect shortfall.is_warned_by(999, sanctions) == (cured > 105)
  expect shortfall.is_sanctioned_by(999, sanctions) == (cured > 125)
}

test "the standing goes from pending to breach, and back to met" {
  timeline = timeline_of([(150, 80)])
  expect obligation.standing_on(99, timeline) == :pending
  expect obligation.standing_on(each(100, 104), timeline) == :short
  expect obligation.standing_on(each(105, 124), timeline) == :in_cure
  expect obligation.standing_on(each(125, 149), timeline) == :in_breach
  expect obligation.standing_on(150, timeline) == :met
}

test "a new milestone doesn't hide an old breach" {
  expect obligation.standing_on(200, timeline_of([])) == :in_breach
  expect obligation.standing_on(200, timeline_of([(200, 50)])) == :short
}

test "never building costs one cut for each milestone" {
  expect obligation.cuts_by(224, timeline_of([])) == [Cut { on: 125, days: 100 }]
  expect obligation.cuts_by(9000, timeline_of([])).map(cut => cut.on) == [125, 225]
}

test "one outage costs one cut, however many past targets it misses" {
  expect obligation.cuts_by(9000, timeline_of([(0, 80), (500, 0)])).map(cut => cut.on) == [525]
}

test "a relapse after a late cure is cut again, where staying short isn't" {
  expect obligation.cuts_by(199, timeline_of([])).map(cut => cut.on) == [125]
  expect obligation.cuts_by(199, timeline_of([(130, 50), (140, 0)])).map(cut => cut.on)
    == [125, 165]
}
