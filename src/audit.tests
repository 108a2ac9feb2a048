import ./dossier { Dossier }
import ./fixtures { date, valley }

fn audited(source: Str, on: Str) -> Report {
  audit(License.new(Dossier.from_json(source)), date(on))
}

fn suggested(goal: report.Goal?) -> List<Text> {
  (goal else panic("there's a milestone")).districts.map(district => district.id)
}

test "before the first deadline, the report looks ahead to it" {
  rural = audited(valley, "2025-12-30").obligations[1]
  expect rural.standing == :pending and rural.current is none and rural.shortfalls.is_empty()
  expect rural.next?.gap == 2000 and suggested(rural.next) == ["Birchdale"]
}

test "neither the city's surplus nor a site switched on for the deadline meets the rural target" {
  found = audited(valley, "2025-12-31")
  expect found.obligations.map(each => each.standing) == [:met, :short]
  expect found.obligations.map(each => each.credited) == [188_000, 8000]
  expect found.sites[3]
    == report.Site { id: "trailer", status: :proving, counts_from: date("2026-03-20") }
}

test "the term is cut on the last day of the cure period, and a late cure doesn't restore it" {
  expect audited(valley, "2026-05-29").term.ends == date("2039-12-31")
  expect audited(valley, "2026-05-30").term.ends == date("2038-12-31")

  found = audited(valley, "2026-06-30")
  expect found.term.ends == date("2038-12-31") and found.obligations[1].standing == :met
  expect found.obligations[1].shortfalls == [
    report.Shortfall {
      milestone: date("2025-12-31"),
      began: date("2025-12-31"),
      stage: :sanctioned,
      warning_on: date("2026-01-30"),
      cure_by: date("2026-05-30"),
      cured_on: date("2026-06-30"),
      term_cut_days: 365,
    },
  ]
}

test "a report doesn't know of a later cure" {
  expect audited(valley, "2026-06-29").obligations[1].shortfalls[0].cured_on is none
}

test "a short outage is recorded, but draws no warning" {
  [outage] = audited(valley, "2027-01-08").obligations[0].shortfalls else panic("there's one")
  expect outage.stage == :in_notice and outage.warning_on is none and outage.cure_by is none
  expect outage.began == date("2026-03-10") and outage.cured_on == date("2026-03-15")
}

test "a district with only a shared site is suggested when the unserved ones aren't enough" {
  rural = audited(valley.replace(`"percent": 75`, `"percent": 100`), "2027-01-08").obligations[1]
  expect suggested(rural.current) == ["Birchdale", "Dunmoor", "Coldwater"]
}

test "a cut under one obligation ends the license for all of them" {
  found = audited(valley.replace(`"term_cut_days": 365`, `"term_cut_days": 36500`), "2030-01-01")
  expect found.on == date("2026-05-30") and found.term.ends == found.on and found.term.has_ended
  expect found.obligations.map(each => each.standing) == [:met, :in_breach]
  expect found.obligations.all(each => each.next is none)
}

test "dates and periods may run to the ends of the calendar" {
  source = valley
    .replace("2039-12-31", "9999-12-31")
    .replace("2025-02-01", "0000-01-01")
    .replace(`"proving_days": 90`, `"proving_days": 3652425`)
    .replace(`"notice_days": 30`, `"notice_days": 3652425`)

  expect audited(source, "0000-01-01").sites[0] == report.Site { id: "tower", status: :proving }

  found = audited(source, "9999-12-31")
  expect found.obligations.all(each => each.standing == :short and each.credited == 0)
  expect found.obligations[0].shortfalls.all(each => each.warning_on is none)
  expect not found.term.has_ended
}

test "the largest population that's allowed is counted exactly" {
  central = units.max_population - 80_000
  national = audited(valley.replace("120000", "{central}"), "2025-01-01").obligations[0]
  expect national.population == units.max_population and national.credited == 0
  expect national.next?.gap == 645_636_042_579_833.9 and suggested(national.next) == ["Central"]

  served = audited(valley.replace("120000", "{central}"), "2027-03-01").obligations[0]
  expect served.credited == 922_337_203_681_477 and served.standing == :met
}

test "a dossier with no obligations, districts or sites keeps its whole term" {
  var given = Dossier.from_json(valley)
  given.license.obligations.clear()
  given.districts.clear()
  given.sites.clear()
  found = audit(License.new(given), date("2040-01-01"))
  expect found.on == date("2039-12-31") and found.term.ends == found.on and found.term.has_ended
  expect found.obligations.is_empty() and found.sites.is_empty()
}

test "a cure may have to hold, and a cut may wait, for the whole calendar" {
  longest = `: 365, "hold_days": 3652425, "repeat_days": 3652425`
  source = valley.replace("2039-12-31", "9999-12-31").replace(": 365", longest)

  // The first milestone's shortfall is cured late, and the second's never is.
  found = audited(source.replace(`"percent": 75`, `"percent": 100`), "9997-12-30")
  [cured, open] = found.obligations[1].shortfalls else panic("there are two")
  expect found.term.ends == date("9997-12-31") and cured.must_hold_through == found.term.ends
  expect open.cured_on is none and open.cut_again_on.is_empty()
}
