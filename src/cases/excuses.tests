// Runs the command for reports on outages that the regulator has excused.
import server/scenarios { CommandResult }
import ../dossier { Dossier, Event, Site }
import ../fixtures {
  closed, county, date, dossier_of, duty, excused, failed, opened, proven_site, restored, shared,
  site,
}
import ../main { expect_output, run_on, with_tool }
import ../units { Population }

// The county has one obligation, to serve this many people from 2026.
fn county_needing(people: Population, sites: List<Site>) -> Dossier {
  dossier_of(county, [duty("rural", [("2026-01-01", :people(people))])], sites)
}

test "a site that's restored within its excuse loses nothing" with scenarios {
  sites = [
    proven_site(
      "mast",
      ["Ashby"],
      [excused("2026-03-01", through: "2026-03-31"), restored("2026-03-25")],
    ),
  ]
  stdout = """
    As of 2026-04-10
    The license ends on 2035-12-31

    rural: met
      Credited: 400 of 1,000 people
      Required since 2026-01-01: 400

    """

  expect_output(county_needing(400, sites), "--on 2026-04-10", stdout)
}

test "excused sites are listed last and apart, and sharing still discounts them" with scenarios {
  sites = [
    proven_site(
      "ridge",
      ["Birchdale"],
      [excused("2026-03-01", through: "2026-03-31"), shared("2026-03-10")],
    ),
    proven_site("tower", ["Cole"], [failed("2026-03-01")]),
    proven_site("mast", ["Ashby"], [excused("2026-03-02", through: "2026-04-15")]),
  ]

  stdout = """
    As of 2026-03-15
    The license ends on 2035-12-31

    rural: short, not yet warned
      Credited: 575 of 1,000 people
      Required since 2026-01-01: 750, a gap of 175, which these districts would close:
        Cole +250 (unserved)
      Shortfall from 2026-03-10 (milestone 2026-01-01): warning due on 2026-03-20

    Sites without full credit
      tower: down

    Excused sites
      ridge: through 2026-03-31
      mast: through 2026-04-15

    """

  expect_output(county_needing(750, sites), "--on 2026-03-15", stdout)
}

test "in JSON, an excused site has its date, and one whose excuse is over is down" with scenarios {
  sites = [
    proven_site("mast", ["Ashby"], [excused("2026-03-01", through: "2026-03-31")]),
    proven_site("ridge", ["Birchdale"], [excused("2026-03-30", through: "2026-03-30")]),
  ]

  stdout = """
    \{
      "on": "2026-03-31",
      "term": \{
        "granted_until": "2035-12-31",
        "ends": "2035-12-31",
        "has_ended": false
      },
      "obligations": [
        \{
          "id": "rural",
          "standing": "met",
          "population": 1000,
          "credited": 400.0000,
          "current": \{
            "due": "2026-01-01",
            "required": 400.0000,
            "gap": 0.0000,
            "districts": []
          },
          "shortfalls": []
        }
      ],
      "sites": [
        \{
          "id": "mast",
          "status": "excused",
          "excused_through": "2026-03-31"
        },
        \{
          "id": "ridge",
          "status": "down"
        }
      ]
    }

    """

  expect_output(county_needing(400, sites), "--on 2026-03-31 --json", stdout)
}

test "a shortfall begins on the day after the excuse" with scenarios {
  sites = [proven_site("mast", ["Ashby"], [excused("2026-03-01", through: "2026-03-31")])]
  stdout = """
    As of 2026-05-01
    The license ends on 2034-12-31, shortened from 2035-12-31

    rural: in breach
      Credited: 0 of 1,000 people
      Required since 2026-01-01: 400, a gap of 400, which these districts would close:
        Ashby +400 (unserved)
      Shortfall from 2026-04-01 (milestone 2026-01-01): warned on 2026-04-11, term cut by 365 days on 2026-05-01

    Sites without full credit
      mast: down

    """

  expect_output(county_needing(400, sites), "--on 2026-05-01", stdout)
}

test "after an excuse, a site has its repair_days and no more" with scenarios {
  sites = [
    proven_site(
      "mast",
      ["Ashby"],
      [excused("2026-03-01", through: "2026-03-31"), restored("2026-04-11")],
    ),
    proven_site(
      "ridge",
      ["Birchdale"],
      [excused("2026-03-01", through: "2026-03-31"), restored("2026-04-12")],
    ),
  ]

  stdout = """
    As of 2026-04-20
    The license ends on 2035-12-31

    rural: met
      Credited: 400 of 1,000 people
      Required since 2026-01-01: 400
      Shortfall from 2026-04-01 (milestone 2026-01-01): no warning, cured on 2026-04-11

    Sites without full credit
      ridge: proving, counts from 2026-05-12

    """

  expect_output(county_needing(400, sites), "--on 2026-04-20", stdout)
}

test "an excuse covers neither a closure nor a later outage" with scenarios {
  sites = [
    proven_site(
      "mast",
      ["Ashby"],
      [excused("2026-03-01", through: "2026-03-31"), closed("2026-03-10")],
    ),
    proven_site(
      "ridge",
      ["Birchdale"],
      [excused("2026-03-01", through: "2026-03-31"), restored("2026-03-05"), failed("2026-03-12")],
    ),
  ]

  stdout = """
    As of 2026-03-15
    The license ends on 2035-12-31

    rural: short, not yet warned
      Credited: 0 of 1,000 people
      Required since 2026-01-01: 750, a gap of 750, which these districts would close:
        Ashby +400 (unserved)
        Birchdale +350 (unserved)
      Shortfall from 2026-03-10 (milestone 2026-01-01): warning due on 2026-03-20

    Sites without full credit
      mast: off
      ridge: down

    """

  expect_output(county_needing(750, sites), "--on 2026-03-15", stdout)
}

test "an excuse that ends before its failure is refused" with scenarios {
  sites = [proven_site("mast", ["Ashby"], [excused("2026-03-01", through: "2026-02-28")])]
  stderr =
    "rollout: site \"mast\" failed on 2026-03-01, which is after its excused_through, 2026-02-28\n"
  with_tool(() => {
    expect run_on(county_needing(400, sites), "--on 2026-03-15")
      == CommandResult { exit_code: 1, stderr }
  })
}

test "so is one on a closure, even after the report's day" with scenarios {
  closure = Event { ..closed("2026-03-01"), excused_through: date("2026-03-31") }
  sites = [proven_site("mast", ["Ashby"], [closure])]
  stderr =
    "rollout: site \"mast\" was closed on 2026-03-01, and only a failure can have excused_through\n"
  with_tool(() => {
    expect run_on(county_needing(400, sites), "--on 2026-02-01")
      == CommandResult { exit_code: 1, stderr }
  })
}

test "an excused site's date may be after the term, and its id can't forge a line" with scenarios {
  sites = [proven_site("x\nrural: met", ["Ashby"], [excused("2026-03-01", through: "9999-12-31")])]
  with_tool(() => {
    expect run_on(county_needing(400, sites), "--on 2040-01-01").stdout
      .ends_with("2026-01-01: 400\n\nExcused sites\n  x\u{fffd}rural: met: through 9999-12-31\n")
  })
}

test "a site that was still proving is down, whatever its excuse" with scenarios {
  sites = [
    site("mast", ["Ashby"], [opened("2025-01-01"), excused("2025-01-30", through: "2026-03-31")]),
  ]
  with_tool(() => {
    expect run_on(county_needing(400, sites), "--on 2025-06-01").stdout
      .ends_with("\nSites without full credit\n  mast: down\n")
  })
}

test "with no proving period, an excuse helps only a site that has run for a day" with scenarios {
  var sites = [
    proven_site("mast", ["Ashby"], [failed("2025-02-01"), restored("2026-01-01")]),
    site("ridge", ["Birchdale"], [opened("2026-01-01")]),
    site("hill", ["Cole"], [opened("2025-12-31")]),
    proven_site("tower", ["Cole"], [failed("2025-12-22"), restored("2026-01-01")]),
  ]

  for edit each in sites {
    each.history.push(excused("2026-01-01", through: "2026-12-31"))
  }

  var given = county_needing(1000, sites)
  given.license.proving_days = 0
  stdout = """
    As of 2026-01-05
    The license ends on 2035-12-31

    rural: short, not yet warned
      Credited: 250 of 1,000 people
      Required since 2026-01-01: 1,000, a gap of 750, which these districts would close:
        Ashby +400 (unserved)
        Birchdale +350 (unserved)
      Shortfall from 2026-01-01 (milestone 2026-01-01): warning due on 2026-01-11

    Sites without full credit
      mast: down
      ridge: down

    Excused sites
      hill: through 2026-12-31
      tower: through 2026-12-31

    """

  expect_output(given, "--on 2026-01-05", stdout)
}
