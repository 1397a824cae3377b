#!/usr/bin/env python3
"""Runs the built program, $PROGRAM, on logs that are large, deep or tangled."""
import csv
import random

from harness import HEADER, WEIGHED_HEADER, day, run, save


def verdicts_of(command, name, rows, header):
    """Returns each listed job's verdict, and checks that no job is listed twice."""
    save(f"{name}.csv", rows, header)
    output, _ = run(command, f"{name}.csv", "--csv")
    csv.field_size_limit(len(output))
    listed = list(csv.DictReader(output.splitlines()))
    verdicts = {row["job"]: row["verdict"] for row in listed}
    assert len(verdicts) == len(listed)
    return verdicts


def recall(name, rows):
    return verdicts_of("recall", name, rows, HEADER)


def assess(name, rows):
    return verdicts_of("assess", name, rows, WEIGHED_HEADER)


def ten_years():
    """5,000 instruments under 50 standards and one master, with a million uses."""
    rng = random.Random(1)
    rows, spans, expected = [], [], {}
    for _ in range(5000):
        low = 5 * rng.randrange(80)
        spans.append((low, low + 5 * rng.randrange(1, 21)))
    for start in range(0, 3600, 180):
        rows.append(f"{day(start)},MASTER,{'fail' if start == 1800 else 'pass'},400..500 mm,,")
        rows.append(f"{day(start)},MASTER,pass,0..399 mm,,")
        rows += [f"{day(start + 1)},S{n},pass,0..500 mm,MASTER," for n in range(50)]
        for n, (low, high) in enumerate(spans):
            rows.append(f"{day(start + 2)},G{n},pass,{low}..{high} mm,S{n % 50},")
    for use in range(1_000_000):
        n, on = rng.randrange(5000), rng.randrange(3, 3600)
        low, high = sorted(rng.randint(*spans[n]) for _ in range(2))
        rows.append(f"{day(on)},G{n},use,{low}..{high} mm,,J{use // 4}")
        # The master is in doubt from day 1620 to day 1980, and its instruments two days later.
        if high >= 400 and 1622 <= on <= 1982:
            expected[f"J{use // 4}"] = "recall"
    assert recall("ten_years", rows) == expected


def weighed_ten_years():
    """2,500 gauges on three levels, with yearly checks, 300 failures and 300,000 uses."""
    rng = random.Random(2)
    gauges = [("MASTER", "", 0, 0, 500)] + [(f"S{n}", "MASTER", 1, 0, 500) for n in range(49)]
    for n in range(2450):
        low = 5 * rng.randrange(80)
        gauges.append((f"G{n}", f"S{n % 49}", 2, low, low + 5 * rng.randrange(1, 21)))
    checks = [(gauge[0], year) for gauge in gauges for year in range(10)]
    failed = [("MASTER", 4), *rng.sample(checks[10:500], 30), *rng.sample(checks[500:], 269)]
    errors = {check: rng.randrange(1, 9) for check in failed}

    # Each failure is found at an outside laboratory, and followed by an adjustment and a pass.
    # reaching[gauge, year] has the failures that reach the gauge's work after that year's check.
    rows, reaching = [], {}
    for name, reference, level, low, high in gauges:
        inherited = [reaching.get((reference, year), set()) for year in range(10)]
        lasting = set()
        for year in range(10):
            start, span = f"{day(360 * year + level)},{name}", f"{low}..{high} mm"
            if (name, year) in errors:
                rows += [f"{start},fail,{span},,,{errors[name, year]} mm,", f"{start},adjust,,,,,"]
                lasting = lasting | {(name, year)}
            rows.append(f"{start},pass,{span},{reference},,,")
            lasting = lasting | inherited[year] if inherited[year] else set()
            stops = (at for at in range(year + 1, 10) if (name, at) in errors or not inherited[at])
            reaching[name, year] = lasting | ({(name, next(stops, None))} & errors.keys())

    expected = {}
    for use in range(300_000):
        name, _, _, *span = rng.choice(gauges[50:])
        low, high = sorted(rng.randint(*span) for _ in range(2))
        year, margin, job = rng.randrange(10), rng.randrange(20), f"J{use // 3}"
        on = day(360 * year + rng.randrange(3, 360))
        rows.append(f"{on},{name},use,{low}..{high} mm,,{job},,{margin} mm")
        by_size = sorted(reaching[name, year], key=errors.get)
        largest = {check[0]: errors[check] for check in by_size}
        if sum(largest.values()) > margin:
            expected[job] = "recall"
        elif largest:
            expected.setdefault(job, "accept")
    assert assess("weighed_ten_years", rows) == expected


def with_amounts(rows, error, margin):
    cells = {"fail": f"{error} V,", "use": f",{margin} V"}
    return [f"{row},{cells.get(row.split(',')[2], ',')}" for row in rows]


def deep_chain():
    """Doubt, and then trust, handed down through 2,000 gauges."""
    rows = [f"{day(0)},G0,fail,0..9 V,,", f"{day(3000)},G0,pass,0..9 V,,"]
    for n in range(1, 2000):
        rows += [f"{day(start + n)},G{n},pass,0..9 V,G{n - 1}," for start in (0, 3000)]
    rows += [f"{day(2500)},G1999,use,5 V,,during", f"{day(6000)},G1999,use,5 V,,after"]
    assert recall("deep_chain", rows) == {"during": "recall"}
    assert assess("deep_chain", with_amounts(rows, 1, 1)) == {"during": "accept"}


def many_chains():
    """Each level is checked against both gauges of the one above, so 2^200 chains reach the job."""
    rows = [f"{day(0)},{side}0,fail,0..9 V,," for side in "AB"]
    for n in range(1, 200):
        rows += [f"{day(n)},{side}{n},pass,0..9 V,A{n - 1};B{n - 1}," for side in "AB"]
    rows += [f"{day(300)},{side}199,use,5 V,,J" for side in "AB"]
    assert recall("many_chains", rows) == {"J": "recall"}
    assert assess("many_chains", with_amounts(rows, 1, 2)) == {"J": "accept"}


def repeated_failures():
    """A master that fails 300 times and never passes, so each failure reaches 300,000 uses."""
    rows = [f"{day(12 * n)},MASTER,fail,0..500 mm,,,{n + 1} mm," for n in range(300)]
    rows += [f"{day(0)},G{n},pass,{10 * (n % 50)}..500 mm,MASTER,,," for n in range(2499)]
    for use in range(300_000):
        job, margin = use // 3, 299 + use // 3 % 2
        rows.append(f"{day(use // 100)},G{use % 2499},use,0..500 mm,,J{job},,{margin} mm")
    expected = {f"J{job}": "accept" if job % 2 else "recall" for job in range(100_000)}
    assert assess("repeated_failures", rows) == expected


def many_overturns():
    """5,000 gauges that fail every year, and one that fails 100,000 times in a day."""
    rows, expected, ending = [], {}, []
    for year in range(10):
        for n in range(5000):
            start, job = 360 * year, f"J{year}-{n}"
            rows += [f"{day(start + on)},G{n},use,5 V,,{job}" for on in range(10, 190, 10)]
            rows.append(f"{day(start + 300)},G{n},fail,0..9 V,,")
            if (n + year) % 50:
                rows.append(f"{day(start + 310)},G{n},overturn,0..9 V,,")
                ending.append((f"G{n}", len(rows), len(rows) + 1))
            else:
                rows.append(f"{day(start + 310)},G{n},pass,0..9 V,,")
                expected[job] = "recall"
    for _ in range(100_000):
        rows.append(f"{day(1)},LOGGER,fail,0..9 V,,")
    rows.append(f"{day(2)},LOGGER,overturn,0..9 V,,")
    ending += [("LOGGER", line, len(rows) + 1) for line in range(len(rows) - 99_999, len(rows) + 1)]
    assert recall("many_overturns", rows) == expected
    assert assess("weighed_overturns", with_amounts(rows, 2, 1)) == expected

    sentence = "The failure of {} on line {} was overturned by line {}.\n"
    for command in ["recall", "periods"]:
        output, _ = run(command, "many_overturns.csv")
        assert output[output.index("The failure") :] == "".join(sentence.format(*x) for x in ending)


ten_years()
weighed_ten_years()
deep_chain()
many_chains()
repeated_failures()
many_overturns()
