// Runs the command on cures that don't hold, and on shortfalls that are cut again.
import server/scenarios
import ../dossier { Dossier, Event }
import ../fixtures {
  date, district, dossier_of, duty, failed, opened, proven_site, restored, shared, site, unshared,
}
import ../main { run_on, with_tool }
import ../units { Days, Interval }

// All of Ashby has to be served from 2026. Its one mast opened a year before that, has these events
// afterward, and counts at once after any repair within 60 days.
fn one_mast(events: [Event], hold_days: Days = 0, repeat_days: Interval? = none) -> Dossier {
  var rural = duty("rural", [("2026-01-01", :percent(100))])
  rural.sanctions.hold_days = hold_days
  rural.sanctions.repeat_days = repeat_days
  mast = proven_site("mast", ["Ashby"], events)
  var given = dossier_of([district("Ashby", 1000)], [rural], [mast])
  given.license.repair_days = 60
  given
}

test "a day on the air now and then only puts off the cut" with scenarios {
  with_tool(() => {
    events = [
      failed("2026-03-01"),
      restored("2026-03-15"),
      failed("2026-03-16"),
      restored("2026-03-30"),
      failed("2026-03-31"),
      restored("2026-04-14"),
    ]

    given = one_mast(events, hold_days: 30)
    expect run_on(given, "--on 2026-04-20").stdout == """
      As of 2026-04-20
      The license ends on 2034-12-31, shortened from 2035-12-31

      rural: met
        Credited: 1,000 of 1,000 people
        Required since 2026-01-01: 1,000
        Shortfall from 2026-03-01 (milestone 2026-01-01): warned on 2026-03-11, term cut by 365 days on 2026-04-02, cured on 2026-04-14 if it holds through 2026-05-14
          Reopened on 2026-03-16, 2026-03-31

      """
  })
}

test "a cure is undone on the last of its hold_days, and not on the day after" with scenarios {
  with_tool(() => {
    events = [
      failed("2026-03-01"),
      restored("2026-03-06"),
      failed("2026-04-05"),
      restored("2026-04-07"),
      failed("2026-05-08"),
    ]

    given = one_mast(events, hold_days: 30)
    expect run_on(given, "--on 2026-05-09").stdout == """
      As of 2026-05-09
      The license ends on 2035-12-31

      rural: short, not yet warned
        Credited: 0 of 1,000 people
        Required since 2026-01-01: 1,000, a gap of 1,000, which these districts would close:
          Ashby +1,000 (unserved)
        Shortfall from 2026-03-01 (milestone 2026-01-01): no warning, cured on 2026-04-07
          Reopened on 2026-04-05
        Shortfall from 2026-05-08 (milestone 2026-01-01): warning due on 2026-05-18

      Sites without full credit
        mast: down

      """
  })
}

test "a pause in sharing only puts off the warning" with scenarios {
  with_tool(() => {
    events = [shared("2026-03-01"), unshared("2026-03-06"), shared("2026-03-26")]
    given = one_mast(events, hold_days: 30)
    expect run_on(given, "--on 2026-03-27").stdout == """
      As of 2026-03-27
      The license ends on 2035-12-31

      rural: short, not yet warned
        Credited: 500 of 1,000 people
        Required since 2026-01-01: 1,000, a gap of 500, which these districts would close:
          Ashby +500 (shared sites only)
        Shortfall from 2026-03-01 (milestone 2026-01-01): warning due on 2026-03-31
          Reopened on 2026-03-26

      Sites without full credit
        mast: shared

      """
  })
}

test "a shortfall reopens beside a new one of a later milestone" with scenarios {
  var rural = duty("rural", [("2026-01-01", :percent(60)), ("2026-06-01", :percent(100))])
  rural.sanctions.hold_days = 30
  sites = [
    proven_site(
      "mast",
      ["Ashby"],
      [failed("2026-05-20"), restored("2026-05-25"), failed("2026-06-10")],
    ),
    site("ridge", ["Birchdale"], [opened("2026-04-28"), failed("2026-06-10")]),
  ]

  var given = dossier_of([district("Ashby", 600), district("Birchdale", 400)], [rural], sites)
  given.license.repair_days = 60
  with_tool(() => {
    expect run_on(given, "--on 2026-06-16").stdout == """
      As of 2026-06-16
      The license ends on 2035-12-31

      rural: warned, in its cure period
        Credited: 0 of 1,000 people
        Required since 2026-06-01: 1,000, a gap of 1,000, which these districts would close:
          Ashby +600 (unserved)
          Birchdale +400 (unserved)
        Shortfall from 2026-05-20 (milestone 2026-01-01): warned on 2026-06-15, cure period ending on 2026-07-05
          Reopened on 2026-06-10
        Shortfall from 2026-06-10 (milestone 2026-06-01): warning due on 2026-06-20

      Sites without full credit
        mast: down
        ridge: down

      """
  })
}

test "a cure has to hold only within the term, and is final once it has" with scenarios {
  (ends, on, ending) = each(
    ("2035-12-31", "2026-04-04", "cured on 2026-03-06 if it holds through 2026-04-05\n"),
    ("2035-12-31", "2026-04-05", "cured on 2026-03-06\n"),
    ("2026-03-20", "2026-03-19", "cured on 2026-03-06 if it holds through 2026-03-20\n"),
    ("2026-03-20", "2026-03-21", "cured on 2026-03-06\n"),
  )

  with_tool(() => {
    var given = one_mast([failed("2026-03-01"), restored("2026-03-06")], hold_days: 30)
    given.license.ends = date(ends)
    expect run_on(given, "--on {on}").stdout.ends_with(ending)
  })
}

test "never building goes on costing, until the license ends" with scenarios {
  with_tool(() => {
    var given = one_mast([], repeat_days: 100)
    given.license.ends = date("2029-06-30")
    given.sites.clear()
    expect run_on(given, "--on 2027-01-09").stdout == """
      As of 2026-08-19
      The license ended on 2026-08-19, shortened from 2029-06-30

      rural: in breach
        Credited: 0 of 1,000 people
        Required since 2026-01-01: 1,000, a gap of 1,000, which these districts would close:
          Ashby +1,000 (unserved)
        Shortfall from 2026-01-01 (milestone 2026-01-01): warned on 2026-01-11, term cut by 365 days on 2026-01-31
          Cut again on 2026-05-11, 2026-08-19

      """
  })
}

test "a shortfall's reopenings, further cuts and unheld cure are shown in that order"
    with scenarios {
  with_tool(() => {
    events = [
      failed("2026-03-01"),
      restored("2026-04-10"),
      failed("2026-04-15"),
      restored("2026-05-20"),
    ]

    given = one_mast(events, hold_days: 30, repeat_days: 20)
    expect run_on(given, "--on 2026-06-01").stdout.ends_with(
      "2026-06-19\n    Reopened on 2026-04-15\n    Cut again on 2026-04-25, 2026-05-15\n"
    )
    expect run_on(given, "--on 2026-06-01 --json").stdout == """
      \{
        "on": "2026-06-01",
        "term": \{
          "granted_until": "2035-12-31",
          "ends": "2032-12-31",
          "has_ended": false
        },
        "obligations": [
          \{
            "id": "rural",
            "standing": "met",
            "population": 1000,
            "credited": 1000.0000,
            "current": \{
              "due": "2026-01-01",
              "required": 1000.0000,
              "gap": 0.0000,
              "districts": []
            },
            "shortfalls": [
              \{
                "milestone": "2026-01-01",
                "began": "2026-03-01",
                "stage": "sanctioned",
                "warning_on": "2026-03-11",
                "cure_by": "2026-03-31",
                "cured_on": "2026-05-20",
                "term_cut_days": 365,
                "reopened_on": [
                  "2026-04-15"
                ],
                "cut_again_on": [
                  "2026-04-25",
                  "2026-05-15"
                ],
                "must_hold_through": "2026-06-19"
              }
            ]
          }
        ],
        "sites": [
          \{
            "id": "mast",
            "status": "credited"
          }
        ]
      }

      """
  })
}
