const sanctions = Sanctions { notice_days: 5, cure_days: 20, term_cut_days: 100 }
const first = Milestone { due: 100, required: 50 }
const second = Milestone { due: 200, required: 80 }

const obligation = Obligation { milestones: [first, second], sanctions }

fn timeline_of(steps: [(Day, People)]) -> Timeline {
  var timeline = Timeline.new()
  for (from, credited) in steps { timeline.record(from, credited) }
  timeline
}

const late = 9000

// Returns each shortfall's milestone, first day and cure.
fn shortfalls(
  steps: [(Day, People)],
  duty: Obligation = obligation,
) -> List<(Milestone, Day, Int?)> {
  duty.shortfalls(timeline_of(steps), late).map(found => {
    cured_on: Int? = if found.last() < late { found.last() + 1 } else { none }
    (found.milestone, found.began(), cured_on)
  })
}

// Returns the day of each cut so far, in order.
fn cuts_by(day: Day, steps: [(Day, People)], duty: Obligation = obligation) -> List<Int> {
  found = duty.shortfalls(timeline_of(steps), day)
  var days = List<Int>()
  for on in 0..=late {
    days.grow_to(found.sum(each => each.cuts_before(on + 1)), on)
  }

  days
}

test "reaching each target exactly, on the day, is no shortfall" {
  expect shortfalls([(100, 50), (200, 80)]).is_empty()
}

test "the smallest miss is a shortfall" {
  expect shortfalls([(0, 79.9999)]) == [(second, 200, none)]
}

test "a target has to be kept after its date" {
  expect shortfalls([(0, 80), (900, 79), (910, 80), (911, 0)])
    == [(second, 900, 910), (second, 911, none)]
}

test "each missed milestone is followed and cured separately" {
  expect shortfalls([(205, 50), (300, 80)]) == [(first, 100, 205), (second, 200, 300)]
}

test "an outage on the day that a milestone is replaced counts only against the new one" {
  expect shortfalls([(0, 50), (200, 0)]) == [(second, 200, none)]
}

fn oldest(day: Day, steps: [(Day, People)]) -> Shortfall {
  obligation.shortfalls(timeline_of(steps), day)[0]
}

test "a warning and a sanction come on their days" {
  expect not oldest(104, []).is_warned() and oldest(105, []).is_warned()
  expect not oldest(124, []).is_sanctioned() and oldest(125, []).is_sanctioned()
}

test "a cure on the day itself avoids the warning or the sanction" {
  cured = each(101..130)
  shortfall = oldest(999, [(cured, 50)])
  expect shortfall.is_warned() == (cured > 105)
  expect shortfall.is_sanctioned() == (cured > 125)
}

test "the standing goes from pending to breach, and back to met" {
  timeline = timeline_of([(150, 80)])
  expect obligation.standing_on(99, timeline) == :pending
  expect obligation.standing_on(each(100, 104), timeline) == :short
  expect obligation.standing_on(each(105, 124), timeline) == :in_cure
  expect obligation.standing_on(each(125, 149), timeline) == :in_breach
  expect obligation.standing_on(150, timeline) == :met
}

test "a new milestone doesn't hide an old breach" {
  expect obligation.standing_on(200, timeline_of([])) == :in_breach
  expect obligation.standing_on(200, timeline_of([(200, 50)])) == :short
}

test "never building costs one cut for each milestone" {
  expect cuts_by(224, []) == [125] and oldest(224, []).sanctions.term_cut_days == 100
  expect cuts_by(9000, []) == [125, 225]
}

test "one outage costs one cut, however many past targets it misses" {
  expect cuts_by(9000, [(0, 80), (500, 0)]) == [525]
}

test "a relapse after a late cure is cut again, where staying short isn't" {
  expect cuts_by(199, []) == [125]
  expect cuts_by(199, [(130, 50), (140, 0)]) == [125, 165]
}

const holding = Obligation {
  milestones: [first, second],
  sanctions: Sanctions { ..sanctions, hold_days: 30 },
}

test "a cure is undone up to hold_days after it, and no later" {
  expect shortfalls([(0, 80), (500, 0), (505, 80), (535, 0)], holding) == [(second, 500, none)]
  expect shortfalls([(0, 80), (500, 0), (505, 80), (536, 0)], holding)
    == [(second, 500, 505), (second, 536, none)]
}

test "a shortfall reopens after a later milestone, and doesn't stand in for that one's" {
  expect shortfalls([(190, 50), (200, 80), (210, 0)], holding)
    == [(first, 100, none), (second, 210, none)]
  expect shortfalls([(190, 50), (200, 80), (210, 50)], holding)
    == [(first, 100, 190), (second, 210, none)]
}

test "days at the target put off a warning or a cut that hasn't come, by just that many" {
  cured = each(101..130)
  [shortfall] =
    holding.shortfalls(timeline_of([(cured, 50), (cured + 7, 0)]), 199) else panic("there's one")
  expect shortfall.warning_day() == if cured > 105 { 105 } else { 112 }
  expect shortfall.last_cure_day() == if cured > 125 { 125 } else { 132 }
}

test "an operator who's on the air one day in 15 is cut" {
  var steps: List<(Day, People)> = [(0, 80), (500, 0)]
  for day in 514..late by 15 { steps.extend([(day, 80), (day + 1, 0)]) }
  expect cuts_by(late, steps).is_empty()
  expect cuts_by(late, steps, holding) == [526]
}

test "a reopened shortfall keeps its stage, and isn't cut a second time" {
  steps: List<(Day, People)> = [(130, 50), (140, 0)]
  expect holding.standing_on(139, timeline_of(steps)) == :met
  expect holding.standing_on(140, timeline_of(steps)) == :in_breach
  expect cuts_by(199, steps, holding) == [125]
}

test "two shortfalls can be cut on one day, and both cuts count" {
  expect cuts_by(late, [(0, 50), (195, 0), (200, 50), (205, 0)], holding) == [225, 225]
}

const repeating = Obligation {
  milestones: [first, second],
  sanctions: Sanctions { ..sanctions, hold_days: 30, repeat_days: 60 },
}

test "each shortfall is cut again by its own clock" {
  expect cuts_by(304, [], repeating) == [125, 185, 225, 245, 285]
  expect cuts_by(305, [], repeating) == [125, 185, 225, 245, 285, 305]
}

test "days at the target put off a further cut too" {
  cured = each(126..190)
  found = repeating.shortfalls(timeline_of([(cured, 50), (cured + 7, 0)]), 260)[0]
  expect found.further_cuts() == if cured > 185 { [185, 252] } else { [192, 252] }
}

test "once a cure has held, a relapse has to be warned before it's cut again" {
  expect cuts_by(700, [(0, 80), (500, 0), (580, 80), (611, 0)], repeating) == [525, 636, 696]
}

fn next_cut(day: Day, steps: [(Day, People)], duty: Obligation) -> Int? {
  duty.shortfalls(timeline_of(steps), day)[0].next_cut()
}

test "the next cut is the first that comes after the report's day" {
  expect next_cut(each(100, 124), [], each(obligation, repeating)) == 125
  expect next_cut(each(125, 184), [], repeating) == 185
  expect next_cut(185, [], repeating) == 245
  expect next_cut(125, [], obligation) is none
}

test "days at the target put off the next cut" {
  expect next_cut(120, [(110, 50), (117, 0)], repeating) == 132
  expect next_cut(150, [(130, 50), (137, 0)], repeating) == 192
}
