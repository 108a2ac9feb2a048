import ./dossier { Dossier }
import ./fixtures { day_of, valley }
import ./units { People }

// Returns the most that the national and the rural obligation could reach.
fn best(today: Str, on: Str, source: Str = valley) -> List<People> {
  checked = License.new(Dossier.from_json(source))
  Outlook.new(checked, day_of(today)).best_timelines().map(line => line.on(day_of(on)))
}

test "unsharing helps at once, a proving site in its own time, and a new one last" {
  expect best("2027-01-08", each("2027-01-09", "2027-02-28")) == [192_000, 12_000]
  expect best("2027-01-08", each("2027-03-01", "2027-04-08")) == [198_000, 18_000]
  expect best("2027-01-08", "2027-04-09") == [200_000, 20_000]
}

test "a site that's down helps at once only if it can still be repaired promptly" {
  unrepaired = valley.replace("2026-03-15", "2026-12-15")
  expect best("2026-03-23", "2026-03-24", unrepaired)[0] == 188_000
  expect best("2026-03-24", each("2026-03-25", "2026-06-22"), unrepaired)[0] == 128_000
}

test "what happens after the report's day is ignored" {
  // The trailer is closed on 15 January, before it's proven.
  expect best("2026-01-14", "2026-03-20")[1] == 14_000
  expect best("2026-01-15", "2026-03-20")[1] == 8000
}
