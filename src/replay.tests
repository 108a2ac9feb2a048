import ./dossier { Dossier }
import ./fixtures { day_of, valley }

test "the rural timeline rises as each site proves itself, and ignores the trailer" {
  rural = timelines(License.new(Dossier.from_json(valley)))[1]
  expect rural.on(day_of("2025-08-29")) == 0
  expect rural.on(day_of(each("2025-08-30", "2025-12-31", "2026-06-29"))) == 8000
  expect rural.on(day_of("2026-06-30")) == 10_000
  expect rural.on(day_of("2027-03-01")) == 16_000
}

test "a failure loses only the districts that no other site serves" {
  national = timelines(License.new(Dossier.from_json(valley)))[0]
  expect national.on(day_of(each("2026-03-09", "2026-03-15"))) == 188_000
  expect national.on(day_of(each("2026-03-10", "2026-03-14"))) == 128_000
}

test "the timelines agree with a fresh count on every day" {
  license = License.new(Dossier.from_json(valley))
  lines = timelines(license)
  for day in day_of("2025-01-01")..day_of("2027-06-01") {
    covered = coverage_on(license, day)
    for obligation, line in lines { expect line.on(day) == covered.credited(obligation) }
  }
}
