#!/usr/bin/env python3
"""Audits a large country and plans for it, and checks the figures against a count made here."""
import collections
import datetime
import decimal
import json
import os
import random
import subprocess
import time

DISTRICTS, SITES, REGIONS = 100_000, 50_000, 50
rng = random.Random(1)


def date(day):
    return str(datetime.date(2000, 1, 1) + datetime.timedelta(day))


def obligation(name, scope):
    return {
        "id": name,
        "scope": scope,
        "milestones": [{"due": date(700 * n), "target": {"percent": 9 * n}} for n in range(1, 11)],
        "sanctions": {"notice_days": 30, "cure_days": 180, "term_cut_days": 1},
    }


populations = [rng.randrange(20_000) for _ in range(DISTRICTS)]
percents = [0] * DISTRICTS
sites = []
for number in range(SITES):
    day = rng.randrange(5000)
    history = [{"on": date(day), "event": "opened"}]
    for event in ["failed", "restored"] * 9:
        day += rng.randrange(200)
        history.append({"on": date(day), "event": event})

    # Every history is over long before the audit, so its last event decides the site's credit.
    last, percent = rng.choice([("closed", 0), ("shared", 50), (None, 100), (None, 100)])
    if last:
        history.append({"on": date(day), "event": last})
    serves = rng.sample(range(DISTRICTS), 10)
    for district in serves:
        percents[district] = max(percents[district], percent)
    sites.append({"id": f"s{number}", "serves": [f"d{d}" for d in serves], "history": history})

regions = [range(first, DISTRICTS, REGIONS) for first in range(REGIONS)]
obligations = [obligation("national", "all")] + [
    obligation(f"region {n}", {"districts": [f"d{d}" for d in region]})
    for n, region in enumerate(regions)
]
country = {
    "license": {
        "ends": "2059-12-31",
        "proving_days": 90,
        "repair_days": 14,
        "shared_credit_percent": 50,
        "obligations": obligations,
    },
    "districts": [{"id": f"d{d}", "population": p} for d, p in enumerate(populations)],
    "sites": sites,
}
dossier = json.dumps(country)
with open("large.json", "w") as file:
    file.write(dossier)

began = time.monotonic()
output = subprocess.check_output([os.environ["PROGRAM"], "large.json", "--on", "2030-01-01", "--json"])
print(f"audited {len(dossier) // 10**6} MB in {time.monotonic() - began:.1f} s")

report = json.loads(output)
assert report["on"] == "2030-01-01", report["term"]
assert len(report["obligations"]) == len(obligations)
for found, scope in zip(report["obligations"], [range(DISTRICTS)] + regions):
    hundredths = sum(populations[d] * percents[d] for d in scope)
    is_met = hundredths >= 90 * sum(populations[d] for d in scope)
    assert found["credited"] * 100 == hundredths, found["id"]
    assert (found["standing"] == "met") == is_met, found["id"]
    goal = found["current"]
    assert sum(district["gain"] for district in goal["districts"]) >= goal["gap"], found["id"]

# With everyone to be served by the next milestone, a plan needs thousands of jobs.
for each in obligations:
    each["milestones"].append({"due": "2031-01-01", "target": {"percent": 100}})
command = [os.environ["PROGRAM"], "-", "--on", "2030-01-01", "--plan", "--json"]
dossier = json.dumps(country).encode()
began = time.monotonic()
aims = json.loads(subprocess.check_output(command, input=dossier))["aims"]
jobs = [job for aim in aims for job in aim["jobs"]]
print(f"planned {len(jobs)} jobs in {time.monotonic() - began:.1f} s")

assert len(jobs) > 5000 and len(aims) >= len(obligations)
scopes = dict(zip([each["id"] for each in obligations], [range(DISTRICTS)] + regions))
for aim in aims:
    scope = scopes[aim["obligation"]]
    hundredths = sum(populations[d] * percents[d] for d in scope)
    assert aim["expected"] * 100 == hundredths, aim["obligation"]
    gains = [job["gain"] for job in aim["jobs"]]
    assert gains == sorted(gains, reverse=True), aim["obligation"]
    for job in aim["jobs"]:
        names = [job["id"]] if job["action"] == "build" else sites[int(job["id"][1:])]["serves"]
        served = [int(name[1:]) for name in names]
        gain = sum(populations[d] * (100 - percents[d]) for d in served if d in scope)
        assert job["gain"] * 100 == gain > 0, job
        hundredths += gain
        for district in served:
            percents[district] = 100
    assert hundredths >= aim["required"] * 100, aim["obligation"]

# A storm brings down every running site, with excuses that run out among the regions' next dates.
STORM = 10_957  # This is 2029-12-31.
for number, each in enumerate(obligations):
    each["milestones"][-1]["due"] = date(STORM + 200 + 2 * number)
struck = [site for site in sites if site["history"][-1]["event"] != "closed"]
for site in struck:
    through = date(STORM + 200 + rng.randrange(100))
    site["history"].append({"on": date(STORM), "event": "failed", "excused_through": through})
dossier = json.dumps(country).encode()
command = [os.environ["PROGRAM"], "-", "--on", "2030-01-01", "--json"]
stormy = json.loads(subprocess.check_output(command, input=dossier))
for found, calm in zip(stormy["obligations"], report["obligations"], strict=True):
    assert (found["credited"], found["shortfalls"]) == (calm["credited"], calm["shortfalls"])
assert [row for row in stormy["sites"] if row["status"] != "off"] == [
    {"id": site["id"], "status": "excused", "excused_through": site["history"][-1]["excused_through"]}
    for site in struck
]

began = time.monotonic()
output = subprocess.check_output(command + ["--plan"], input=dossier)
aims = json.loads(output, parse_float=decimal.Decimal)["aims"]
jobs = [job for aim in aims for job in aim["jobs"]]
print(f"planned {len(jobs)} jobs after a storm in {time.monotonic() - began:.1f} s")

# Each district has a list of what the struck sites give it, and until when.
credits = [[] for _ in range(DISTRICTS)]
for site in struck:
    percent = 50 if site["history"][-2]["event"] == "shared" else 100
    for name in site["serves"]:
        credits[int(name[1:])].append((percent, site["history"][-1]["excused_through"]))


def worth_on(day, district):
    percents = (percent for percent, last in credits[district] if day <= last)
    return populations[district] * max(percents, default=0)


def hundredths_in(name):
    return sum(worth[scopes[name].start :: scopes[name].step])


# The days go by one at a time, and no target may be lost once it's been reached.
assert sum(job["action"] == "restore" for job in jobs) > 1000
held = {}
for found, each in zip(stormy["obligations"], obligations):
    targets = [found["population"] * due["target"]["percent"] for due in each["milestones"][:-1]]
    held[found["id"]] = max(target for target in targets if target <= found["credited"] * 100)
worth = [worth_on("2030-01-01", d) for d in range(DISTRICTS)]
lapsing = collections.defaultdict(list)
for site in struck:
    lapsing[site["history"][-1]["excused_through"]] += site["serves"]
for number in range(STORM + 2, STORM + 302):
    day = date(number)
    for name in lapsing[date(number - 1)]:
        worth[int(name[1:])] = worth_on(day, int(name[1:]))
    while aims and aims[0]["reached_by"] == day:
        aim = aims.pop(0)
        assert aim["expected"] * 100 == hundredths_in(aim["obligation"]), aim["obligation"]
        for job in aim["jobs"]:
            names = [job["id"]] if job["action"] == "build" else sites[int(job["id"][1:])]["serves"]
            for district in (int(name[1:]) for name in names):
                credits[district].append((100, "9999-12-31"))
                worth[district] = worth_on(day, district)
        assert hundredths_in(aim["obligation"]) >= aim["required"] * 100, aim["obligation"]
        held[aim["obligation"]] = max(held[aim["obligation"]], aim["required"] * 100)
    assert all(hundredths_in(name) >= target for name, target in held.items()), day
assert not aims

# The longest list of cuts that a shortfall can have is one for every day of the calendar.
daily = obligation("daily", "all")
daily["milestones"] = [{"due": "0000-01-01", "target": {"percent": 100}}]
daily["sanctions"] = {"notice_days": 0, "cure_days": 0, "term_cut_days": 0, "repeat_days": 1}
terms = {"ends": "9999-12-31", "proving_days": 0, "shared_credit_percent": 50, "obligations": [daily]}
dossier = json.dumps({"license": terms, "districts": [{"id": "d", "population": 1}], "sites": []})
command = [os.environ["PROGRAM"], "-", "--on", "9999-12-31", "--json"]
report = json.loads(subprocess.check_output(command, input=dossier.encode()))
cuts = report["obligations"][0]["shortfalls"][0]["cut_again_on"]
assert (len(cuts), cuts[0], cuts[-1]) == (3_652_424, "0000-01-02", "9999-12-31")
