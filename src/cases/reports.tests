// Runs the command for reports on who is credited, and on what the term loses.
import server/scenarios { CommandResult }
import ../fixtures {
  ashby, birchdale, closed, cole, date, district, dossier_of, duty, opened, proven_site, restored,
  shared, site,
}
import ../main { expect_output, run_on, with_tool }

test "a city counts once, and neither it nor a brief opening helps the villages" with scenarios {
  national = duty("national", [("2026-01-01", :percent(80))])
  rural = duty("rural", [("2026-01-01", :people(650))], :districts(["Ashby", "Cole"]))
  sites = [
    proven_site("tower", ["Eton"]),
    proven_site("rooftop", ["Eton", "eton "]),
    proven_site("mast", ["Ashby"]),
    site("hill", ["Cole"], [opened("2025-12-31"), closed("2026-01-05")]),
  ]

  given = dossier_of([district("Eton", 9000), ashby, cole], [national, rural], sites)
  expect_output(
    given,
    "--on 2026-01-15",
    """
      As of 2026-01-15
      The license ends on 2035-12-31

      national: met
        Credited: 9,400 of 9,650 people
        Required since 2026-01-01: 7,720

      rural: warned, in its cure period
        Credited: 400 of 650 people
        Required since 2026-01-01: 650, a gap of 250, which these districts would close:
          Cole +250 (unserved)
        Shortfall from 2026-01-01 (milestone 2026-01-01): warned on 2026-01-11, cure period ending on 2026-01-31

      Sites without full credit
        hill: off

      """,
  )
}

test "two shared sites earn the discount once, and nothing is rounded" with scenarios {
  rural = duty("rural", [("2026-06-01", :percent(97.5))])
  sites = [
    proven_site("mast", ["Ashby"], [shared("2025-01-01")]),
    proven_site("tower", ["Ashby"], [shared("2025-01-01")]),
    proven_site("ridge", ["Birchdale"]),
    site("hill", ["Cole"], [opened("2026-02-20")]),
  ]

  var given = dossier_of([district("Ashby", 401), birchdale, cole], [rural], sites)
  given.license.shared_credit_percent = 33.33
  expect_output(
    given,
    "--on 2026-03-01",
    """
      As of 2026-03-01
      The license ends on 2035-12-31

      rural: not yet due
        Credited: 483.6533 of 1,001 people
        Required from 2026-06-01: 975.975, a gap of 492.3217, which these districts would close:
          Cole +250 (unserved)
          Ashby +267.3467 (shared sites only)

      Sites without full credit
        mast: shared
        tower: shared
        hill: proving, counts from 2026-03-22

      """,
  )
}

test "two obligations' cuts on one day add up, and can end the license that day" with scenarios {
  national = duty("national", [("2026-01-01", :people(650))])
  rural = duty("rural", [("2026-01-01", :people(250))], :districts(["Cole"]))
  var given = dossier_of([ashby, cole], [national, rural], [proven_site("mast", ["Ashby"])])
  given.license.ends = date("2027-06-30")
  expect_output(
    given,
    "--on 2026-12-31",
    """
      As of 2026-01-31
      The license ended on 2026-01-31, shortened from 2027-06-30

      national: in breach
        Credited: 400 of 650 people
        Required since 2026-01-01: 650, a gap of 250, which these districts would close:
          Cole +250 (unserved)
        Shortfall from 2026-01-01 (milestone 2026-01-01): warned on 2026-01-11, term cut by 365 days on 2026-01-31

      rural: in breach
        Credited: 0 of 250 people
        Required since 2026-01-01: 250, a gap of 250, which these districts would close:
          Cole +250 (unserved)
        Shortfall from 2026-01-01 (milestone 2026-01-01): warned on 2026-01-11, term cut by 365 days on 2026-01-31

      """,
  )
}

test "an impossible event is refused, even after the report's day" with scenarios {
  mast = proven_site("mast", ["Ashby"], [restored("2027-01-01")])
  given = dossier_of([ashby, cole], [duty("rural", [("2026-01-01", :people(400))])], [mast])
  stderr = "rollout: site \"mast\" can't be restored on 2027-01-01, given its history until then\n"
  with_tool(() => {
    expect run_on(given, "--on 2026-03-01") == CommandResult { exit_code: 1, stderr }
  })
}
