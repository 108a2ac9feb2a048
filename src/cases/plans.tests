// Runs the command for plans: their aims, their jobs, and the days for each.
import server/scenarios
import ../fixtures {
  ashby, closed, cole, county, date, district, dossier_of, duty, failed, opened, proven_site,
  restored, shared, site, unshared,
}
import ../main { expect_output, run_on, with_tool }

test "a plan counts a site that's proving, and ignores a later failure" with scenarios {
  rural = duty("rural", [("2026-03-01", :people(750)), ("2026-12-31", :people(1000))])
  sites = [
    proven_site("mast", ["Ashby"], [failed("2026-04-01")]),
    site("ridge", ["Birchdale"], [opened("2026-03-01")]),
  ]

  given = dossier_of(county, [rural], sites)
  expect_output(
    given,
    "--on 2026-03-12 --plan",
    """
      As of 2026-03-12
      The license ends on 2035-12-31

      rural (milestone 2026-03-01): 750 by 2026-03-31
        Expected: 750

      rural (milestone 2026-12-31): 1,000 by 2026-12-31
        Expected: 750
        Build in Cole by 2026-12-01: +250

      """,
  )
}

test "restores come first, each by the last day that proving or repair allows" with scenarios {
  rural = duty("rural", [("2026-04-05", :people(3500))])
  sites = [
    proven_site("mast", ["Ashby"], [failed("2026-02-01")]),
    proven_site("ridge", ["Ashby", "Cole"], [shared("2025-01-01"), failed("2026-03-01")]),
    proven_site("tower", ["Birchdale"], [failed("2026-02-01")]),
  ]

  given = dossier_of(county + [district("Dale", 300), district("Eton", 2500)], [rural], sites)
  expect_output(
    given,
    "--on 2026-03-02 --plan",
    """
      As of 2026-03-02
      The license ends on 2035-12-31

      rural (milestone 2026-04-05): 3,500 by 2026-04-05
        Expected: 0
        Restore and unshare ridge by 2026-03-11: +650
        Restore tower by 2026-03-06: +350
        Build in Eton by 2026-03-06: +2,500

      """,
  )
}

test "a plan sees past the next milestone, in time to build for the one after" with scenarios {
  rural = duty("rural", [("2026-06-01", :people(400)), ("2026-06-15", :people(650))])
  var given = dossier_of([ashby, cole], [rural], [proven_site("mast", ["Ashby"])])
  given.license.proving_days = 90
  expect_output(
    given,
    "--on 2026-01-01 --plan",
    """
      As of 2026-01-01
      The license ends on 2035-12-31

      rural (milestone 2026-06-01): 400 by 2026-06-01
        Expected: 400

      rural (milestone 2026-06-15): 650 by 2026-06-15
        Expected: 400
        Build in Cole by 2026-03-17: +250

      """,
  )
}

test "a job that couldn't count in time isn't used, however much it would add" with scenarios {
  rural = duty("rural", [("2026-03-01", :people(1000))])
  sites = [
    proven_site("mast", ["Ashby"], [shared("2025-01-01")]),
    proven_site("ridge", ["Birchdale"], [failed("2026-03-22")]),
    proven_site("tower", ["Cole"]),
    proven_site("trailer", ["Dale"], [failed("2026-02-01")]),
  ]

  given = dossier_of(county + [district("Dale", 5000)], [rural], sites)
  expect_output(
    given,
    "--on 2026-03-25 --plan",
    """
      As of 2026-03-25
      The license ends on 2035-12-31

      rural (milestone 2026-03-01): 1,000 by 2026-03-31
        Expected: 450
        Restore ridge by 2026-03-31: +350
        Unshare mast by 2026-03-31: +200

      """,
  )
}

test "a late aim has the first day on which it can be reached" with scenarios {
  rural = duty("rural", [("2026-03-01", :people(750)), ("2026-04-15", :people(1000))])
  sites = [proven_site("mast", ["Ashby"]), site("ridge", ["Birchdale"], [opened("2026-03-10")])]

  given = dossier_of(county, [rural], sites)
  expect_output(
    given,
    "--on 2026-03-20 --plan",
    """
      As of 2026-03-20
      The license ends on 2035-12-31

      rural (milestone 2026-03-01): 750 by 2026-04-09, too late for 2026-03-31
        Expected: 750

      rural (milestone 2026-04-15): 1,000 by 2026-04-20, too late for 2026-04-15
        Expected: 750
        Build in Cole by 2026-03-21: +250

      """,
  )
}

test "the smaller obligation goes first, and its jobs count for the larger" with scenarios {
  national = duty("national", [("2026-12-31", :people(3400))])
  rural = duty("rural", [("2026-12-31", :people(1000))], :districts(["Ashby", "Birchdale", "Cole"]))
  sites = [
    site("planned", ["Birchdale", "Cole", "Dale"], []),
    proven_site("spare", ["Ford"], [shared("2025-01-01"), closed("2025-06-01")]),
    proven_site("city", ["Eton"], [shared("2025-01-01")]),
  ]

  given = dossier_of(
    county + [district("Dale", 600), district("Eton", 1200), district("Ford", 600)],
    [national, rural],
    sites,
  )
  expect_output(
    given,
    "--on 2026-06-01 --plan",
    """
      As of 2026-06-01
      The license ends on 2035-12-31

      rural (milestone 2026-12-31): 1,000 by 2026-12-31
        Expected: 0
        Open planned by 2026-12-01: +600
        Build in Ashby by 2026-12-01: +400

      national (milestone 2026-12-31): 3,400 by 2026-12-31
        Expected: 2,200
        Unshare city by 2026-12-31: +600
        Open and unshare spare by 2026-12-01: +600

      """,
  )
}

test "a plan in JSON has a repeated cut as a deadline, and an aim that's out of reach"
    with scenarios {
  var rural = duty("rural", [("2026-01-01", :people(400))], :districts(["Ashby"]))
  rural.sanctions.term_cut_days = 1
  rural.sanctions.hold_days = 30
  rural.sanctions.repeat_days = 20
  var national = duty("national", [("2026-05-10", :people(1000))])
  national.sanctions.term_cut_days = 1
  sites = [
    proven_site(
      "mast",
      ["Ashby"],
      [shared("2026-03-01"), unshared("2026-04-10"), shared("2026-04-15")],
    ),
  ]

  var given = dossier_of(county, [rural, national], sites)
  given.license.ends = date("2026-05-15")
  expect_output(
    given,
    "--on 2026-04-16 --plan --json",
    """
      \{
        "on": "2026-04-16",
        "term": \{
          "granted_until": "2026-05-15",
          "ends": "2026-05-14",
          "has_ended": false
        },
        "aims": [
          \{
            "obligation": "rural",
            "milestone": "2026-01-01",
            "required": 400.0000,
            "deadline": "2026-04-25",
            "reached_by": "2026-04-25",
            "expected": 200.0000,
            "jobs": [
              \{
                "action": "unshare",
                "id": "mast",
                "by": "2026-04-25",
                "gain": 200.0000
              }
            ]
          },
          \{
            "obligation": "national",
            "milestone": "2026-05-10",
            "required": 1000.0000,
            "deadline": "2026-05-10",
            "jobs": []
          }
        ]
      }

      """,
  )
}

test "nothing is unshared if shared sites earn 100%, and a past cut is no deadline" with scenarios {
  rural = duty("rural", [("2026-01-01", :people(750))])
  sites = [
    proven_site("mast", ["Ashby"], [shared("2025-01-01")]),
    proven_site("ridge", ["Birchdale"], [shared("2025-01-01"), failed("2026-03-01")]),
  ]

  var given = dossier_of(county, [rural], sites)
  given.license.shared_credit_percent = 100
  expect_output(
    given,
    "--on 2026-06-01 --plan",
    """
      As of 2026-06-01
      The license ends on 2034-12-31, shortened from 2035-12-31

      rural (milestone 2026-01-01): 750 by 2026-07-02, with no cut to come
        Expected: 400
        Restore ridge by 2026-06-02: +350

      """,
  )
}

test "a cure that has yet to hold leaves nothing to plan" with scenarios {
  var rural = duty("rural", [("2026-01-01", :people(400))])
  rural.sanctions.hold_days = 30
  sites = [proven_site("mast", ["Ashby"], [failed("2026-03-01"), restored("2026-03-06")])]

  given = dossier_of(county, [rural], sites)
  expect_output(
    given,
    "--on 2026-03-10 --plan",
    """
      As of 2026-03-10
      The license ends on 2035-12-31

      Nothing to plan

      """,
  )
}

test "the summary gives one line to an aim that's out of reach" with scenarios {
  var given = dossier_of(county, [duty("rural", [("2026-01-01", :people(1000))])], [])
  given.license.ends = date("2026-01-20")
  expect_output(
    given,
    "--on 2026-01-05 --plan",
    """
      As of 2026-01-05
      The license ends on 2026-01-20

      rural (milestone 2026-01-01): 1,000 can't be reached within the term

      """,
  )
}

test "a plan in JSON names each action, and leaves out a deadline that isn't to come"
    with scenarios {
  sites = [
    proven_site("mast", ["Ashby"], [shared("2025-01-01"), failed("2025-02-01")]),
    site("ridge", ["Birchdale"], [shared("2025-01-01")]),
  ]

  given = dossier_of(county, [duty("rural", [("2026-01-01", :people(1000))])], sites)
  with_tool(() => {
    written = run_on(given, "--on 2026-06-01 --json --plan").stdout
    expect ["restore_and_unshare", "open_and_unshare", "build"].all(
      name => written.contains("\"action\": \"{name}\"")
    )
    expect written.contains(`"reached_by": "2026-07-02"`) and not written.contains("deadline")
  })
}
