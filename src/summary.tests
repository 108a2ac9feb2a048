// Runs the command, and reads the words of its summaries.
import rollout { Dossier }
import server/scenarios { run_command }
import ./fixtures { district, dossier_of, duty, proven_site, shared, valley }
import ./main { run_on, valley_summary, with_tool }

test "the summary tells of a coming warning, a fraction and an ended license" with scenarios {
  with_tool(() => {
    expect run_command("valley.json --on 2025-12-31").stdout.contains("warning due on 2026-01-30\n")
    expect run_command("- --on 2027-01-08", input: valley.replace("4000", "4001")).stdout
      .contains("Credited: 10,000.5 of 20,001 people\n")
    expect run_command("valley.json --on 2040-01-01").stdout
      .starts_with("As of 2038-12-31\nThe license ended on 2038-12-31, shortened from 2039-12-31\n")
    expect run_command("- --on 2027-01-08", input: valley.replace(`: 120,`, `: 9000,`)).stdout
      .contains("cure period ending after the term\n")
  })
}

test "the summary has its own words for each standing" with scenarios {
  (on, words) = each(
    ("2025-12-30", "not yet due"),
    ("2025-12-31", "short, not yet warned"),
    ("2026-01-30", "warned, in its cure period"),
    ("2026-05-30", "in breach"),
    ("2026-06-30", "met"),
  )

  with_tool(() => {
    expect run_command("valley.json --on {on}").stdout.contains("\nrural: {words}\n")
  })
}

test "the summary lists every suggested district, and says which are shared" with scenarios {
  with_tool(() => {
    strict = valley.replace(`"percent": 75`, `"percent": 100`)
    expect run_command("- --on 2027-04-29", input: strict).stdout.contains(
      "20,000, a gap of 4,000, which these districts would close:\n"
        + "    Dunmoor +2,000 (unserved)\n"
        + "    Coldwater +2,000 (shared sites only)\n"
    )
  })
}

test "the summary tells of no cut or uncredited site where there's none" with scenarios {
  with_tool(() => {
    expect run_command("valley.json --on 2026-05-29").stdout
      .starts_with("As of 2026-05-29\nThe license ends on 2039-12-31\n\n")

    var given = Dossier.from_json(valley)
    given.sites.truncate(3)
    expect run_on(given, "--on 2025-12-31").stdout.ends_with("warning due on 2026-01-30\n")
  })
}

test "the summary shows a gap of less than one person" with scenarios {
  with_tool(() => {
    narrow = valley.replace("4000", "4001").replace(`"percent": 75`, `"percent": 50.01`)
    expect run_command("- --on 2027-01-08", input: narrow.replace("2000}", "1998}")).stdout
      .contains("10,001.4999, a gap of 0.9999, which these districts would close:\n")
  })
}

test "a shared site isn't said to lack credit if the license gives it all" with scenarios {
  with_tool(() => {
    rural = duty("rural", [("2026-01-01", :percent(100))])
    mast = proven_site("mast", ["Ashby"], [shared("2025-06-01")])
    var given = dossier_of([district("Ashby", 1000)], [rural], [mast])
    given.license.shared_credit_percent = 100
    expect run_on(given, "--on 2026-06-01").stdout == """
      As of 2026-06-01
      The license ends on 2035-12-31

      rural: met
        Credited: 1,000 of 1,000 people
        Required since 2026-01-01: 1,000

      """

    given.license.shared_credit_percent = 99.99
    expect run_on(given, "--on 2026-06-01").stdout
      .ends_with("Sites without full credit\n  mast: shared\n")
  })
}

test "an id can't forge a line of the summary" with scenarios {
  with_tool(() => {
    id = each("trailer", "Birchdale", "national")
    forged = valley.replace("\"{id}\"", `"x\nrural: met"`)
    expect run_command("- --on 2027-01-08", input: forged).stdout
      == valley_summary.replace(id, "x\u{fffd}rural: met")
  })
}

test "an id can't forge a line of a plan" with scenarios {
  with_tool(() => {
    strict = valley.replace(`"percent": 75`, `"percent": 100`)
    id = each("ridge", "Dunmoor", "rural")
    forged = strict.replace("\"{id}\"", `"x\nNothing to plan"`)
    honest = run_command("- --on 2027-01-08 --plan", input: strict).stdout
    expect honest.contains(id)
    expect run_command("- --on 2027-01-08 --plan", input: forged).stdout
      == honest.replace(id, "x\u{fffd}Nothing to plan")
  })
}
