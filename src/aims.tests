import time { Date }
import ./dossier { Dossier }
import ./fixtures { day_of, valley }
import ./license { License }
import ./order { aims_in_order }
import ./replay

fn shown(on: Day?) -> Text {
  if on is some(number) { "{Date.from_day_number(number)}" } else { "none" }
}

// Returns each aim's obligation, deadline and day, in the order that a plan takes them.
fn aims(today: Str, ends: Str = "2038-12-31", source: Str = valley) -> List<Text> {
  checked = License.new(Dossier.from_json(source))
  found = aims_of(Outlook.new(checked, day_of(today)), replay.timelines(checked), day_of(ends))
  aims_in_order(found, checked, day_of(ends)).map(aim => {
    "{checked.obligation_ids[aim.obligation]} {shown(aim.deadline)} {shown(aim.day)}"
  })
}

test "an open shortfall is due by its next cut, and a milestone to come by its date" {
  expect aims("2027-01-08") == ["rural 2027-04-29 2027-04-29", "national 2027-12-31 2027-12-31"]
}

test "an aim is late just when there's no time left to prove a new site" {
  expect aims("2025-10-01").has("rural 2025-12-31 2025-12-31")
  expect aims("2025-10-02").has("rural 2025-12-31 2026-01-01")
}

test "with no cut to come, the day is the first on which the target can be reached" {
  expect aims("2026-05-30")[0] == "rural none 2026-06-30"
  expect aims("2027-01-08", "2027-04-28") == ["rural none 2027-03-01"]
}

test "a target that can't be reached within the term has no day, and comes last" {
  expect aims("2027-01-08", "2027-03-01") == ["rural none 2027-03-01"]
  expect aims("2027-01-08", "2027-02-28") == ["rural none none"]
  expect aims("2025-10-02", "2025-12-31")
    == ["national 2025-12-31 2025-12-31", "rural 2025-12-31 none"]
}

test "on one day, the obligation with fewer people comes first" {
  expect aims("2025-01-01") == [
    "rural 2025-12-31 2025-12-31",
    "national 2025-12-31 2025-12-31",
    "rural 2026-11-30 2026-11-30",
    "national 2027-12-31 2027-12-31",
  ]
}

test "a milestone on the license's last day is an aim, and one after it isn't" {
  expect aims("2025-01-01", "2027-12-31").last() == "national 2027-12-31 2027-12-31"
  expect aims("2025-01-01", "2027-12-30").last() == "rural 2026-11-30 2026-11-30"
}
