#!/usr/bin/env python3
"""Checks that the time of an audit or a plan grows with the size of its dossier, and not its square."""
import datetime
import json
import os
import resource
import subprocess

# With 16 times the input, an audit should take about 16 times as long, and a quadratic one 256.
SMALL, LARGE, MOST_GROWTH = 4_000, 64_000, 64
REPORT_DAY = 182_622  # This is 2500-01-01.


def date(day):
    return str(datetime.date(2000, 1, 1) + datetime.timedelta(day))


def obligation(name, scope, days=(0,), **sanctions):
    return {
        "id": name,
        "scope": scope,
        "milestones": [{"due": date(day), "target": {"percent": 100}} for day in days],
        "sanctions": {"notice_days": 0, "cure_days": 0, "term_cut_days": 1, **sanctions},
    }


def districts(count):
    return [{"id": f"d{n}", "population": 1 + n % 97} for n in range(count)]


def an_obligation_for_each_district(count):
    obligations = [obligation(f"o{n}", {"districts": [f"d{n}"]}) for n in range(count)]
    return obligations, districts(count), []


def site(name, serves, events):
    history = [{"on": date(day), "event": event} for day, event in events]
    return {"id": name, "serves": serves, "history": history}


def unserved_districts(count):
    scope = {"districts": [f"d{n}" for n in range(count)]}
    return [obligation("listed", scope)], districts(count), []


def a_site_for_each_district(count):
    sites = [site(f"s{n}", [f"d{n}"], [(n, "opened")]) for n in range(count)]
    return [obligation("national", "all")], districts(count), sites


def sites_in_one_district(count):
    sites = [site(f"s{n}", ["d0"], [(2 * n, "opened"), (2 * n + 1, "closed")]) for n in range(count)]
    return [obligation("national", "all")], districts(1), sites


def one_long_history(count):
    events = [(0, "opened")] + [(1 + n, ["failed", "restored"][n % 2]) for n in range(count)]
    return [obligation("national", "all")], districts(1), [site("s", ["d0"], events)]


def missed_milestones(count):
    return [obligation("national", "all", range(count))], districts(1), []


def a_shortfall_that_keeps_reopening(count):
    _, places, sites = one_long_history(count)
    return [obligation("national", "all", hold_days=1, repeat_days=1)], places, sites


def daily_cuts_that_end_the_license(count):
    """It ends on its first day, so the centuries of cuts that would follow should cost nothing."""
    sanctions = {"repeat_days": 1, "term_cut_days": 3_652_425}
    return [obligation(f"o{n}", "all", **sanctions) for n in range(count)], districts(1), []


def a_job_for_each_missed_milestone(count):
    national = obligation("national", "all", range(count))
    for number, milestone in enumerate(national["milestones"]):
        milestone["target"] = {"people": 1 + number}
    return [national], [{"id": f"d{n}", "population": 1} for n in range(count)], []


def overlapping_sites_to_open(count):
    sites = [site(f"s{n}", [f"d{(n + k) % count}" for k in range(5)], []) for n in range(count)]
    return [obligation("national", "all")], districts(count), sites


def two_wide_sites_for_many_obligations(count):
    """Once one of them is opened, each obligation has to find that the other adds nothing."""
    pairs = [[f"d{n}", f"d{n + 1}"] for n in range(0, count, 2)]
    obligations = [obligation(f"o{n}", {"districts": pair}) for n, pair in enumerate(pairs)]
    sites = [site(name, [pair[1] for pair in pairs], []) for name in ["east", "west"]]
    return obligations, districts(count), sites


def excused_site(number, through):
    found = site(f"s{number}", [f"d{number}"], [(0, "opened"), (1, "failed")])
    found["history"][1]["excused_through"] = date(through)
    return found


def excuses_that_run_out_one_by_one(count):
    """Half of them have run out by the report's day."""
    sites = [excused_site(n, REPORT_DAY - count // 2 + n) for n in range(count)]
    return [obligation("national", "all")], districts(count), sites


def excuses_that_run_out_between_aims(count):
    """The aims share ten days, and so do the excuses."""
    sites = [excused_site(n, REPORT_DAY + 1 + n // 10 % 10) for n in range(count)]
    obligations = [
        obligation(f"o{n}", {"districts": [f"d{n}"]}, [REPORT_DAY + 1 + n % 10]) for n in range(count)
    ]
    return obligations, districts(count), sites


def excuses_that_run_out_beside_a_wide_site(count):
    """There's an aim on each day that one runs out, and the wide site has more to add after each."""
    days = count // 16
    national = obligation("national", "all", range(REPORT_DAY + 1, REPORT_DAY + 1 + days))
    for milestone in national["milestones"]:
        milestone["target"] = {"percent": 50}
    wide = site("wide", [f"d{n}" for n in range(count)], [(0, "opened"), (0, "shared")])
    return [national], districts(count), [wide] + [excused_site(n, REPORT_DAY + n) for n in range(days)]


def an_aim_on_each_day_that_an_excuse_runs_out(count):
    national = obligation("national", "all", range(REPORT_DAY + 1, REPORT_DAY + 1 + count))
    return [national], districts(count), [excused_site(n, REPORT_DAY + n) for n in range(count)]


def a_target_to_keep_after_each_excuse(count):
    sites = [excused_site(n, REPORT_DAY + n) for n in range(count)]
    return [obligation("national", "all")], districts(count), sites


PLAN_SHAPES = [
    an_obligation_for_each_district,
    unserved_districts,
    missed_milestones,
    a_job_for_each_missed_milestone,
    overlapping_sites_to_open,
    two_wide_sites_for_many_obligations,
    excuses_that_run_out_between_aims,
    excuses_that_run_out_beside_a_wide_site,
    an_aim_on_each_day_that_an_excuse_runs_out,
    a_target_to_keep_after_each_excuse,
]

AUDIT_SHAPES = [
    an_obligation_for_each_district,
    unserved_districts,
    a_site_for_each_district,
    sites_in_one_district,
    one_long_history,
    missed_milestones,
    a_shortfall_that_keeps_reopening,
    daily_cuts_that_end_the_license,
    excuses_that_run_out_one_by_one,
]


def cpu_so_far():
    usage = resource.getrusage(resource.RUSAGE_CHILDREN)
    return usage.ru_utime + usage.ru_stime


def cpu_seconds(shape, count, options):
    """Returns the least of three runs, since a busy machine only adds to it."""
    obligations, places, sites = shape(count)
    terms = {"ends": "9999-12-31", "proving_days": 0, "shared_credit_percent": 50}
    dossier = {"license": {**terms, "obligations": obligations}, "districts": places, "sites": sites}
    with open("dossier.json", "w") as file:
        file.write(json.dumps(dossier))

    times = []
    for _ in range(3):
        before = cpu_so_far()
        command = [os.environ["PROGRAM"], "dossier.json", "--on", date(REPORT_DAY), *options]
        subprocess.run(command, stdout=subprocess.DEVNULL, check=True)
        times.append(cpu_so_far() - before)

    return min(times)


def check_growth(shape, *options):
    name = " ".join([shape.__name__, *options])

    # A shorter time than this can't be measured well.
    small = max(cpu_seconds(shape, SMALL, options), 0.01)
    large = cpu_seconds(shape, LARGE, options)
    print(f"{name}: {small:.2f} s, and then {large:.2f} s")
    assert large <= MOST_GROWTH * small, f"{name} took {large / small:.0f} times as long"


for shape in AUDIT_SHAPES:
    check_growth(shape)

for shape in PLAN_SHAPES:
    check_growth(shape, "--plan")
