import json
import ./fixtures { valley }

// Reads the example with one piece of its text replaced.
fn edited(from: Str, to: Str) -> License {
  expect valley.contains(from)
  License.new(Dossier.from_json(valley.replace(from, to)))
}

fn refusal(from: Str, to: Str) -> Text {
  _ = edited(from, to) catch e { return "{e}" }
  "accepted"
}

test "a percentage is of the obligation's own districts" {
  license = License.new(Dossier.from_json(valley))
  expect license.obligations[0].milestones.map(each => each.required) == [140_000, 195_000]
  expect license.obligations[1].milestones.map(each => each.required) == [10_000, 15_000]
}

test "a district that's named twice in a list counts once" {
  expect edited(`["Ashby"]`, `["Ashby", " ASHBY"]`).reach[2] == Set.of([2])
  expect edited(`"Dunmoor"]`, `"Dunmoor", "Ashby"]`).obligations[1].milestones[1].required == 15_000
}

test "milestones may be listed in any order" {
  license =
    edited(`"2027-12-31", "target": {"percent": 97.5}`, `"2024-12-31", "target": {"percent": 1}`)
  expect license.obligations[0].milestones.map(each => each.required) == [2000, 140_000]
}

test "ids have to be distinct and known" {
  expect refusal(`"id": "Harbor"`, `"id": "central "`) == `district "central " is listed twice`
  expect refusal(`"rural"`, `"national"`) == `obligation "national" is listed twice`
  expect refusal(`"rooftop"`, `"tower"`) == `site "tower" is listed twice`
  expect refusal(`["Ashby"]`, `["Asby"]`) == `site "ashby-mast" names an unknown district, "Asby"`
  expect refusal(`"Dunmoor"]`, `"Dun"]`) == `obligation "rural" names an unknown district, "Dun"`
}

test "milestones have to be reachable, rising and inside the term" {
  expect edited("2026-11-30", "2025-12-31") fails :bad_milestone("rural", _, :same_date)
  expect edited("2026-11-30", "2040-01-01") fails :bad_milestone("rural", _, :after_term)
  expect edited("10000", "20001") fails :bad_milestone("rural", _, :unreachable)
  expect edited("10000", "15001") fails :bad_milestone("rural", _, :lowered)
  expect refusal("2026-11-30", "2039-12-31") == "accepted"
  expect refusal("10000", "15000") == "accepted"
}

test "an obligation needs people and a milestone" {
  expect edited(`"all"`, `{"districts": []}`) fails :nobody_in_scope("national")

  var given = Dossier.from_json(valley)
  given.license.obligations[1].milestones.clear()
  expect License.new(given) fails :no_milestones("rural")
}

test "a population too large to count is refused" {
  expect edited("120000", "{max_population}") fails :too_many_people
}

test "a refusal says what's wrong with an obligation" {
  expect refusal(`"all"`, `{"districts": []}`) == `obligation "national" has no people in its scope`
  expect refusal("10000", "15001")
    == `obligation "rural": the milestone of 2026-11-30 asks for fewer people than the one before it`
  expect refusal("120000", "{max_population}")
    == "an obligation's districts have more than 922,337,203,685,477 people"
  expect "{Problem.no_milestones("rural")}" == `obligation "rural" has no milestones`
}

test "an impossible history names its site" {
  expect refusal(`"failed"`, `"closed"`)
    == `site "tower" can't be restored on 2026-03-15, given its history until then`
}

// Puts this JSON on each of the example's events of one kind, as its `excused_through`.
fn refusal_of_excuse(action: Action, value: Str) -> Text {
  refusal("\"{action}\"", "\"{action}\", \"excused_through\": {value}")
}

test "an excuse may end on the day of its failure or after the term, but no earlier" {
  expect refusal_of_excuse(:failed, each(`"2026-03-10"`, `"9999-12-31"`)) == "accepted"
  expect refusal_of_excuse(:failed, `"2026-03-09"`)
    == `site "tower" failed on 2026-03-10, which is after its excused_through, 2026-03-09`
}

test "no other kind of event may have one" {
  action = each(Action.all.filter(action => action is not :failed))
  var given = Dossier.from_json(valley)
  on = given.license.ends
  given.sites[0].history.push(dossier.Event { on, event: action, excused_through: on })
  expect License.new(given) fails :misplaced_excuse("tower", _, _)
  expect refusal_of_excuse(:restored, `"2026-03-31"`)
    == `site "tower" was restored on 2026-03-15, and only a failure can have excused_through`
}

test "an excused_through that isn't a date is refused by name" {
  value = each("null", "30", "true", `""`, `"2026-04-31"`)
  expect refusal_of_excuse(each(Action.failed, Action.opened), value).contains(".excused_through")
}

test "a misspelled field or a number out of range is refused where it's read" {
  expect refusal("repair_days", "repair_day").contains("repair_day")
  expect refusal("120000", "-1").contains("districts[0].population")
  expect refusal("97.5", each("100.01", "97.555")).contains("milestones[1].target")
  expect refusal(`"cure_days": 120`, `"cure_days": -1`).contains("cure_days")
}

test "hold_days and repeat_days are read by name" {
  rural = edited(`: 365`, `: 365, "hold_days": 30, "repeat_days": 20`).obligations[1]
  expect rural.sanctions.hold_days == 30 and rural.sanctions.repeat_days == 20
}

test "a bad hold_days is refused by name" {
  value = each("-1", "1.5", `"30"`, "null", "3652426")
  expect refusal(`: 365`, `: 365, "hold_days": ` + value).contains("sanctions.hold_days")
}

test "so is a bad repeat_days" {
  value = each("0", "-1", "1.5", `"30"`, "null", "3652426")
  expect refusal(`: 365`, `: 365, "repeat_days": ` + value).contains("sanctions.repeat_days")
}

test "the least and the greatest of each are accepted" {
  fields = each(`"hold_days": 0, "repeat_days": 1`, `"hold_days": 3652425, "repeat_days": 3652425`)
  expect refusal(`: 365`, `: 365, ` + fields) == "accepted"
}

test "without repair_days, no outage is forgiven" {
  expect Dossier.from_json(valley.replace(`"repair_days": 14,`, "")).license.repair_days == 0
}

// Every field that can't be left out, in the smallest dossier that has them all.
const smallest = """
  \{"license": \{"ends": "2030-01-01", "proving_days": 1, "shared_credit_percent": 2, "obligations": [
    \{"id": "o", "scope": "all", "milestones": [\{"due": "2029-01-01", "target": \{"people": 3}}],
     "sanctions": \{"notice_days": 4, "cure_days": 5, "term_cut_days": 6}}]},
   "districts": [\{"id": "d", "population": 7}],
   "sites": [\{"id": "s", "serves": [], "history": [\{"on": "2028-01-01", "event": "opened"}]}]}
  """

test "no other field may be left out" {
  _ = License.new(Dossier.from_json(smallest))

  // Each name in turn is changed to one that a lenient reader skips.
  for at in 0..smallest.size {
    if not smallest.bytes[at..].starts_with(`":`) { continue }
    renamed = "{smallest[..at]}_gone{smallest[at..]}"
    expect json.try_decode<Dossier>(renamed) is none
  }
}

test "an id can't be blank" {
  id = each(`"rural"`, `"Harbor"`, `"tower"`)
  expect refusal(id, each(`""`, `" "`)).ends_with("can't be blank")
}
