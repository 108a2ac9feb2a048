import ./dossier { Dossier }
import ./fixtures { date, valley }
import ./units

fn planned(source: Str, on: Str) -> Plan { plan(License.new(Dossier.from_json(source)), date(on)) }

fn jobs(aim: work.Aim) -> List<Text> {
  aim.jobs.map(job => "{job.action} {job.id} {job.by} {job.gain.text().without_trailing_zeros()}")
}

test "nothing is built where a site will finish proving in time" {
  found = planned(valley, "2027-01-08")
  expect found.aims.map(aim => aim.expected) == [16_000, 196_000]
  expect found.aims.all(aim => aim.jobs.is_empty())
}

test "unsharing wins a tie with building, and a later aim counts an earlier one's jobs" {
  [rural, national] =
    planned(valley.replace(`: 75}`, `: 100}`), "2027-01-08").aims else panic("there are two")
  expect jobs(rural) == ["unshare ridge 2027-04-29 2000", "build Dunmoor 2027-01-29 2000"]
  expect national.expected == 200_000 and national.jobs.is_empty()
}

test "a site's gain leaves out what the jobs before it have added" {
  overlapping = valley
    .replace(`: 75}`, `: 100}`)
    .replace(`"serves": ["Birchdale"]`, `"serves": ["Birchdale", "Dunmoor"]`)

  // Before the trailer is opened, the mast would add 8,000 too.
  expect jobs(planned(overlapping, "2026-07-01").aims[0])
    == ["open trailer 2026-09-01 8000", "unshare ridge 2026-11-30 2000"]
}

test "once the license has ended, its open shortfalls are out of reach" {
  found = planned(valley.replace(`"term_cut_days": 365`, `"term_cut_days": 36500`), "2030-01-01")
  [rural] = found.aims else panic("there's one")
  expect found.on == date("2026-05-30") and found.term.has_ended
  expect rural.deadline is none and rural.reached_by is none and rural.expected is none
  expect rural.jobs.is_empty()
}

test "a plan may run to the ends of the calendar" {
  source = valley
    .replace("2039-12-31", "9999-12-31")
    .replace(`"proving_days": 90`, `"proving_days": 3652423`)
    .replace(`"notice_days": 30`, `"notice_days": 3652425`)

  first = planned(source, "0000-01-01").aims[0]
  expect first.reached_by == date("9999-12-31") and first.jobs[0].by == date("0000-01-02")
  expect planned(source, each("0000-01-02", "9999-12-31")).aims.all(aim => aim.reached_by is none)
}

test "the largest population that's allowed is planned for exactly" {
  source = valley.replace("120000", "{units.max_population - 80_000}")
  expect jobs(planned(source, "2025-01-01").aims[1]) == ["open tower 2025-10-02 922337203665477"]
}
