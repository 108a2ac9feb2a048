// Runs the command for plans in which an excuse runs out.
import server/scenarios
import ../dossier { Dossier }
import ../fixtures {
  ashby, cole, county, date, dossier_of, duty, excused, failed, opened, proven_site, shared, site,
}
import ../main { expect_output }

test "a plan counts a site while it's excused, and then restores it to keep that target"
    with scenarios {
  first = duty("first", [("2026-03-31", :people(400))])
  second = duty("second", [("2026-04-20", :people(400))])
  mast = proven_site("mast", ["Ashby"], [excused("2026-03-01", through: "2026-03-31")])
  expect_output(
    dossier_of(county, [first, second], [mast]),
    "--on 2026-03-15 --plan",
    """
      As of 2026-03-15
      The license ends on 2035-12-31

      first (milestone 2026-03-31): 400 by 2026-03-31
        Expected: 400

      first (milestone 2026-03-31): 400 by 2026-04-01
        Expected: 0
        Restore mast by 2026-04-01: +400

      second (milestone 2026-04-20): 400 by 2026-04-20
        Expected: 400

      """,
  )
}

test "with no target to keep, it's restored only for a later aim" with scenarios {
  rural = duty("rural", [("2026-04-20", :people(400))])
  mast = proven_site("mast", ["Ashby"], [excused("2026-03-01", through: "2026-03-31")])
  expect_output(
    dossier_of(county, [rural], [mast]),
    "--on 2026-03-15 --plan",
    """
      As of 2026-03-15
      The license ends on 2035-12-31

      rural (milestone 2026-04-20): 400 by 2026-04-20
        Expected: 0
        Restore mast by 2026-04-11: +400

      """,
  )
}

test "a shared site that's excused is restored too, and so outlasts its excuse" with scenarios {
  first = duty("first", [("2026-03-31", :people(400))])
  second = duty("second", [("2026-04-20", :people(400))])
  mast = proven_site(
    "mast",
    ["Ashby"],
    [excused("2026-03-01", through: "2026-03-31"), shared("2026-03-10")],
  )
  expect_output(
    dossier_of(county, [first, second], [mast]),
    "--on 2026-03-15 --plan",
    """
      As of 2026-03-15
      The license ends on 2035-12-31

      first (milestone 2026-03-31): 400 by 2026-03-31
        Expected: 200
        Restore and unshare mast by 2026-03-31: +200

      second (milestone 2026-04-20): 400 by 2026-04-20
        Expected: 400

      """,
  )
}

test "once an excuse has run out, another site gains what the excused one had" with scenarios {
  first = duty("first", [("2026-03-20", :people(400))])
  second = duty("second", [("2026-06-01", :people(650))])
  sites = [
    proven_site("mast", ["Ashby"], [excused("2026-03-01", through: "2026-03-31")]),
    proven_site("ridge", ["Ashby", "Cole"], [failed("2026-03-10")]),
  ]

  expect_output(
    dossier_of(county, [first, second], sites),
    "--on 2026-03-15 --plan",
    """
      As of 2026-03-15
      The license ends on 2035-12-31

      first (milestone 2026-03-20): 400 by 2026-03-20
        Expected: 400

      first (milestone 2026-03-20): 400 by 2026-04-01
        Expected: 0
        Restore ridge by 2026-03-20: +650

      second (milestone 2026-06-01): 650 by 2026-06-01
        Expected: 650

      """,
  )
}

test "a plan restores a site before its excuse runs out, and not just for a milestone"
    with scenarios {
  rural = duty("rural", [("2026-01-01", :people(400)), ("2027-01-01", :people(400))])
  mast = proven_site("mast", ["Ashby"], [excused("2026-03-01", through: "2026-03-31")])
  expect_output(
    dossier_of([ashby, cole], [rural], [mast]),
    "--on 2026-03-15 --plan",
    """
      As of 2026-03-15
      The license ends on 2035-12-31

      rural (milestone 2026-01-01): 400 by 2026-04-01
        Expected: 0
        Restore mast by 2026-04-01: +400

      rural (milestone 2027-01-01): 400 by 2027-01-01
        Expected: 400

      """,
  )
}

test "on an excuse's last day, the next is an aim like any other in JSON" with scenarios {
  rural = duty("rural", [("2026-01-01", :people(400))])
  mast = proven_site("mast", ["Ashby"], [excused("2026-03-01", through: "2026-03-31")])
  expect_output(
    dossier_of([ashby, cole], [rural], [mast]),
    "--on 2026-03-31 --plan --json",
    """
      \{
        "on": "2026-03-31",
        "term": \{
          "granted_until": "2035-12-31",
          "ends": "2035-12-31",
          "has_ended": false
        },
        "aims": [
          \{
            "obligation": "rural",
            "milestone": "2026-01-01",
            "required": 400.0000,
            "deadline": "2026-04-01",
            "reached_by": "2026-04-01",
            "expected": 0.0000,
            "jobs": [
              \{
                "action": "restore",
                "id": "mast",
                "by": "2026-04-01",
                "gain": 400.0000
              }
            ]
          }
        ]
      }

      """,
  )
}

test "a planned cure that rests on an excuse is made to hold" with scenarios {
  var rural = duty("rural", [("2026-01-01", :people(650))])
  rural.sanctions.hold_days = 30
  sites = [
    proven_site("mast", ["Ashby"], [excused("2026-01-05", through: "2026-01-31")]),
    proven_site("hill", ["Cole"], [failed("2025-12-30")]),
  ]

  expect_output(
    dossier_of([ashby, cole], [rural], sites),
    "--on 2026-01-06 --plan",
    """
      As of 2026-01-06
      The license ends on 2035-12-31

      rural (milestone 2026-01-01): 650 by 2026-01-31
        Expected: 400
        Restore hill by 2026-01-09: +250

      rural (milestone 2026-01-01): 650 by 2026-02-01
        Expected: 250
        Restore mast by 2026-02-01: +400

      """,
  )
}

test "an excuse is no aim if it loses no target, or lasts through the term" with scenarios {
  sites = [
    proven_site("hill", ["Cole"], [excused("2026-03-01", through: "2026-03-10")]),
    proven_site("mast", ["Ashby"], [excused("2026-03-01", through: "2026-03-31")]),
    proven_site("ridge", ["Birchdale"], [excused("2026-03-01", through: "2035-12-31")]),
  ]

  expect_output(
    dossier_of(county, [duty("rural", [("2026-01-01", :people(600))])], sites),
    "--on 2026-03-05 --plan",
    """
      As of 2026-03-05
      The license ends on 2035-12-31

      rural (milestone 2026-01-01): 600 by 2026-04-01
        Expected: 350
        Restore mast by 2026-04-01: +400

      """,
  )
}

test "an aim that keeps a target comes after that day's others, and counts their jobs"
    with scenarios {
  rural = duty("rural", [("2026-01-01", :people(600))], :districts(["Birchdale", "Cole"]))
  sites = [
    proven_site("mast", ["Ashby"]),
    proven_site("ridge", ["Birchdale"], [excused("2026-03-01", through: "2026-03-31")]),
    proven_site("hill", ["Cole"], [excused("2026-03-01", through: "2026-03-31")]),
  ]

  expect_output(
    dossier_of(county, [rural, duty("national", [("2026-04-01", :people(750))])], sites),
    "--on 2026-03-15 --plan",
    """
      As of 2026-03-15
      The license ends on 2035-12-31

      national (milestone 2026-04-01): 750 by 2026-04-01
        Expected: 400
        Restore ridge by 2026-04-01: +350

      rural (milestone 2026-01-01): 600 by 2026-04-01
        Expected: 350
        Restore hill by 2026-04-01: +250

      """,
  )
}

test "an obligation that's short keeps the earlier target that it has" with scenarios {
  rural = duty("rural", [("2026-01-01", :people(400)), ("2026-03-10", :people(650))])
  mast = proven_site("mast", ["Ashby"], [excused("2026-03-01", through: "2026-03-31")])
  var given = dossier_of([ashby, cole], [rural], [mast])
  given.license.ends = date("2026-04-01")
  expect_output(
    given,
    "--on 2026-03-15 --plan",
    """
      As of 2026-03-15
      The license ends on 2026-04-01

      rural (milestone 2026-01-01): 400 by 2026-04-01
        Expected: 0
        Restore mast by 2026-04-01: +400

      rural (milestone 2026-03-10): 650 can't be reached within the term

      """,
  )
}

test "the smaller obligation keeps its target first, which may keep the larger's too"
    with scenarios {
  rural = duty("rural", [("2026-01-01", :people(250))], :districts(["Cole"]))
  sites = [
    proven_site("mast", ["Ashby"], [excused("2026-03-01", through: "2026-03-31")]),
    proven_site("hill", ["Cole"], [excused("2026-03-01", through: "2026-03-31")]),
  ]

  expect_output(
    dossier_of([ashby, cole], [duty("national", [("2026-01-01", :people(250))]), rural], sites),
    "--on 2026-03-15 --plan",
    """
      As of 2026-03-15
      The license ends on 2035-12-31

      rural (milestone 2026-01-01): 250 by 2026-04-01
        Expected: 0
        Restore hill by 2026-04-01: +250

      """,
  )
}

// The shortfall was cut on 01-31, and its next cut is on 08-19. The hill cures it by itself on
// 03-03, but the mast's excuse runs out on 03-31, and a new shortfall would then be cut on 05-01.
fn curing_itself() -> Dossier {
  var rural = duty("rural", [("2026-01-01", :people(650))])
  rural.sanctions.repeat_days = 200
  sites = [
    proven_site("mast", ["Ashby"], [excused("2026-01-20", through: "2026-03-31")]),
    site("hill", ["Cole"], [opened("2026-02-01")]),
  ]

  dossier_of([ashby, cole], [rural], sites)
}

test "a target that's reached by itself before its aim's day isn't held" with scenarios {
  expect_output(
    curing_itself(),
    "--on 2026-02-02 --plan",
    """
      As of 2026-02-02
      The license ends on 2034-12-31, shortened from 2035-12-31

      rural (milestone 2026-01-01): 650 by 2026-08-19
        Expected: 250
        Restore mast by 2026-07-20: +400

      """,
  )
}

test "planning again once it's reached shows the job that keeps it" with scenarios {
  expect_output(
    curing_itself(),
    "--on 2026-03-03 --plan",
    """
      As of 2026-03-03
      The license ends on 2034-12-31, shortened from 2035-12-31

      rural (milestone 2026-01-01): 650 by 2026-04-01
        Expected: 250
        Restore mast by 2026-04-01: +400

      """,
  )
}
