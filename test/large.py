#!/usr/bin/env python3
"""Runs the program on the largest dossiers, and checks its figures against counts made here.

Each check makes its own dossier, and uses no other's answers. People are counted in hundredths, so
that a percentage of them is a whole number.
"""
import collections
import datetime
import decimal
import json
import os
import random
import subprocess
import time

DISTRICTS, SITES, REGIONS = 100_000, 50_000, 50
SCOPES = {"national": range(DISTRICTS)}
SCOPES.update({f"region {n}": range(n, DISTRICTS, REGIONS) for n in range(REGIONS)})

REPORT_DAY = 10_958  # This is 2030-01-01.
STORM_DAY = REPORT_DAY - 1

# `percent` is how much of each district it's credited with, once its history is over.
Site = collections.namedtuple("Site", "serves events percent")
Country = collections.namedtuple("Country", "populations sites")


def date(day):
    return str(datetime.date(2000, 1, 1) + datetime.timedelta(day))


def run(title, dossier, on, is_plan=False):
    """A report reads a file and a plan reads a pipe, so that both are tried at this size."""
    source = json.dumps(dossier).encode()
    if is_plan:
        name, piped = "-", source
    else:
        name, piped = "large.json", None
        with open(name, "wb") as file:
            file.write(source)

    began = time.monotonic()
    command = [os.environ["PROGRAM"], name, "--on", on, "--json"] + (["--plan"] if is_plan else [])
    output = subprocess.check_output(command, input=piped)
    print(f"{title}: {len(source) // 10**6} MB in {time.monotonic() - began:.1f} s")
    return json.loads(output, parse_float=decimal.Decimal)


def random_site(rng):
    day = rng.randrange(5000)
    events = [{"on": date(day), "event": "opened"}]
    for event in ["failed", "restored"] * 9:
        day += rng.randrange(200)
        events.append({"on": date(day), "event": event})

    # Every history is over long before the audit, so its last event decides the site's credit.
    last, percent = rng.choice([("closed", 0), ("shared", 50), (None, 100), (None, 100)])
    if last:
        events.append({"on": date(day), "event": last})
    return Site(tuple(rng.sample(range(DISTRICTS), 10)), tuple(events), percent)


def random_country(rng):
    populations = tuple(rng.randrange(20_000) for _ in range(DISTRICTS))
    return Country(populations, tuple(random_site(rng) for _ in range(SITES)))


# Every obligation has these targets, which are all due before the report's day.
PAST_MILESTONES = [(700 * n, 9 * n) for n in range(1, 11)]


def obligation(name, everyone_by):
    milestones = PAST_MILESTONES + ([(everyone_by, 100)] if everyone_by else [])
    return {
        "id": name,
        "scope": "all" if name == "national" else {"districts": [f"d{d}" for d in SCOPES[name]]},
        "milestones": [{"due": date(day), "target": {"percent": p}} for day, p in milestones],
        "sanctions": {"notice_days": 30, "cure_days": 180, "term_cut_days": 1},
    }


def dossier_of(country, everyone_by={}, excuses={}):
    """`everyone_by` gives obligations a last milestone of 100%, on those days. The sites in
    `excuses` fail in the storm, and are excused through those days."""
    sites = []
    for number, site in enumerate(country.sites):
        history = list(site.events)
        if number in excuses:
            through = date(excuses[number])
            history.append({"on": date(STORM_DAY), "event": "failed", "excused_through": through})
        sites.append({"id": f"s{number}", "serves": [f"d{d}" for d in site.serves], "history": history})

    return {
        "license": {
            "ends": "2059-12-31",
            "proving_days": 90,
            "repair_days": 14,
            "shared_credit_percent": 50,
            "obligations": [obligation(name, everyone_by.get(name)) for name in SCOPES],
        },
        "districts": [{"id": f"d{d}", "population": p} for d, p in enumerate(country.populations)],
        "sites": sites,
    }


def storm_excuses(country):
    """The storm brings down every running site, with excuses that run out over a hundred days."""
    rng = random.Random(2)
    running = [number for number, site in enumerate(country.sites) if site.percent > 0]
    return {number: STORM_DAY + 200 + rng.randrange(100) for number in running}


# The obligations' last milestones fall among the ends of those excuses.
STORM_DEADLINES = {name: STORM_DAY + 200 + 2 * number for number, name in enumerate(SCOPES)}


def credited_by_district(country):
    """Returns the hundredths that each district is credited with on the report's day."""
    credited = [0] * DISTRICTS
    for site in country.sites:
        for district in site.serves:
            credited[district] = max(credited[district], country.populations[district] * site.percent)
    return credited


def total_in(name, by_district):
    return sum(by_district[SCOPES[name].start :: SCOPES[name].step])


def served_by(job, country):
    number = int(job["id"][1:])
    return [number] if job["action"] == "build" else country.sites[number].serves


def check_report(country):
    report = run("a report", dossier_of(country), date(REPORT_DAY))
    assert report["on"] == "2030-01-01", report["term"]

    credited = credited_by_district(country)
    for found, name in zip(report["obligations"], SCOPES, strict=True):
        is_met = total_in(name, credited) >= 90 * total_in(name, country.populations)
        assert found["credited"] * 100 == total_in(name, credited), name
        assert (found["standing"] == "met") == is_met, name
        goal = found["current"]
        assert sum(district["gain"] for district in goal["districts"]) >= goal["gap"], name


def check_plan(country):
    """With everyone to be served within a year, a plan needs thousands of jobs."""
    dossier = dossier_of(country, everyone_by=dict.fromkeys(SCOPES, REPORT_DAY + 365))
    aims = run("a plan", dossier, date(REPORT_DAY), is_plan=True)["aims"]
    assert sum(len(aim["jobs"]) for aim in aims) > 5000 and len(aims) >= len(SCOPES)

    credited = credited_by_district(country)
    for aim in aims:
        name = aim["obligation"]
        assert aim["expected"] * 100 == total_in(name, credited), name
        gains = [job["gain"] for job in aim["jobs"]]
        assert gains == sorted(gains, reverse=True), name
        for job in aim["jobs"]:
            gain = 0
            for district in served_by(job, country):
                everyone = country.populations[district] * 100
                if district in SCOPES[name]:
                    gain += everyone - credited[district]
                credited[district] = everyone
            assert job["gain"] * 100 == gain > 0, job
        assert total_in(name, credited) >= aim["required"] * 100, name


def check_report_after_storm(country):
    """While the excuses last, the storm changes nothing but the sites' statuses."""
    excuses = storm_excuses(country)
    calm = run("a report with no storm", dossier_of(country), date(REPORT_DAY))
    stormy = run("a report after a storm", dossier_of(country, STORM_DEADLINES, excuses), date(REPORT_DAY))
    for found, was in zip(stormy["obligations"], calm["obligations"], strict=True):
        assert (found["credited"], found["shortfalls"]) == (was["credited"], was["shortfalls"])

    assert [row for row in stormy["sites"] if row["status"] != "off"] == [
        {"id": f"s{number}", "status": "excused", "excused_through": date(through)}
        for number, through in excuses.items()
    ]


def highest_target_reached(name, country, credited):
    targets = [total_in(name, country.populations) * percent for _, percent in PAST_MILESTONES]
    return max(target for target in targets if target <= total_in(name, credited))


def check_plan_after_storm(country):
    """The days go by one at a time, and no target may be lost once it's been reached."""
    excuses = storm_excuses(country)
    dossier = dossier_of(country, STORM_DEADLINES, excuses)
    aims = collections.deque(run("a plan after a storm", dossier, date(REPORT_DAY), is_plan=True)["aims"])
    assert sum(job["action"] == "restore" for aim in aims for job in aim["jobs"]) > 1000

    # For each district, these are the percentages that it's given, each with its last day.
    offers = [[] for _ in range(DISTRICTS)]
    lapsing = collections.defaultdict(list)
    for number, through in excuses.items():
        site = country.sites[number]
        lapsing[through + 1] += site.serves
        for district in site.serves:
            offers[district].append((site.percent, through))

    credited = credited_by_district(country)
    held = {name: highest_target_reached(name, country, credited) for name in SCOPES}
    last_day = STORM_DAY + 301
    for day in range(REPORT_DAY + 1, last_day + 1):
        for district in lapsing[day]:
            best = max((percent for percent, last in offers[district] if day <= last), default=0)
            credited[district] = country.populations[district] * best

        while aims and aims[0]["reached_by"] == date(day):
            aim = aims.popleft()
            name = aim["obligation"]
            assert aim["expected"] * 100 == total_in(name, credited), name
            for job in aim["jobs"]:
                for district in served_by(job, country):
                    offers[district].append((100, last_day))
                    credited[district] = country.populations[district] * 100
            assert total_in(name, credited) >= aim["required"] * 100, name
            held[name] = max(held[name], aim["required"] * 100)

        assert all(total_in(name, credited) >= target for name, target in held.items()), date(day)

    assert not aims


def check_daily_cuts():
    """The longest list of cuts that a shortfall can have is one for every day of the calendar."""
    daily = {
        "id": "daily",
        "scope": "all",
        "milestones": [{"due": "0000-01-01", "target": {"percent": 100}}],
        "sanctions": {"notice_days": 0, "cure_days": 0, "term_cut_days": 0, "repeat_days": 1},
    }

    terms = {"ends": "9999-12-31", "proving_days": 0, "shared_credit_percent": 50, "obligations": [daily]}
    dossier = {"license": terms, "districts": [{"id": "d", "population": 1}], "sites": []}
    report = run("a cut on every day", dossier, "9999-12-31")
    cuts = report["obligations"][0]["shortfalls"][0]["cut_again_on"]
    assert (len(cuts), cuts[0], cuts[-1]) == (3_652_424, "0000-01-02", "9999-12-31")


def main():
    country = random_country(random.Random(1))
    check_report(country)
    check_plan(country)
    check_report_after_storm(country)
    check_plan_after_storm(country)
    check_daily_cuts()


main()
