#!/usr/bin/env python3
"""Runs the built program, $PROGRAM, on years of a workshop's routine, and limits its time.

Each limit is a multiple of the time that a plainer run takes, so that it suits any machine.
"""
from harness import day, run, save


def micrometers():
    """Fifty that are checked and used daily for ten years."""
    yield f"{day(-31)},BLOCKS,pass,0..25 mm"
    for n in range(3653):
        for g in range(50):
            yield f"{day(n)},M{g},pass,0..25 mm,BLOCKS"
            yield f"{day(n)},M{g},use,10 mm,,J{n}-{g}"


def pins():
    """2,000 pins, each of its own size, that are checked yearly."""
    for n in range(0, 3653, 365):
        yield from (f"{day(n)},PIN{p},pass,{1 + p / 100:.2f} mm" for p in range(2000))


def pins_beside_micrometers():
    save("micrometers.csv", micrometers())
    save("pins.csv", pins())
    save("both.csv", [*micrometers(), *pins()])
    apart, seconds = run("periods", "micrometers.csv")
    apart += run("periods", "pins.csv")[0].split("\n", 1)[1]
    limit = 2 + 8 * seconds
    assert run("periods", "both.csv", limit=limit)[0].split() == apart.split()
    report, _ = run("recall", "both.csv", limit=limit)
    assert report == "Of 182,650 jobs, 0 to recall and 0 to review.\n"


def balances(count, days, disturbance="adjust"):
    """They're checked yearly, and zeroed before each of five uses a day."""
    for n in range(days):
        for g in range(count):
            if n % 365 == 0:
                yield f"{day(n)} 07:00,S{g},pass,0..200 g"
            for u in range(5):
                yield f"{day(n)} 1{u}:00,S{g},{disturbance}"
                yield f"{day(n)} 1{u}:05,S{g},use,10 g,,J{n}-{g}-{u},,0.01 g"


def weights(count, days):
    """Each is checked daily against a balance, and then used."""
    for n in range(days):
        for g in range(count):
            yield f"{day(n)} 16:00,W{g},pass,10 g,S{g}"
            yield f"{day(n)} 17:00,W{g},use,10 g,,K{n}-{g},,0.01 g"


def zeroed_each_morning():
    for n in range(3653):
        for g in range(10):
            yield f"{day(n)} 08:00,C{g},adjust"
            yield f"{day(n)} 08:05,C{g},pass,0..{25 * (g + 1)} mm"
            yield f"{day(n)} 10:00,C{g},use,10 mm,,J{n}-{g},,0.01 mm"


def many_unknown_causes():
    """However many drops and adjustments there are, assess costs a few times what recall does."""
    logs = {
        "balances.csv": balances(20, 1826),
        "newest_first.csv": reversed([*balances(4, 1826)]),
        "never_checked.csv": (row for row in balances(4, 1826, "drop") if ",pass," not in row),
        "references.csv": [*balances(4, 1826), *weights(4, 1826)],
        "mornings.csv": zeroed_each_morning(),
    }
    for name, rows in logs.items():
        save(name, rows)
        recalled, seconds = run("recall", name)
        assessed, _ = run("assess", name, limit=2 + 8 * seconds)
        assert len(assessed) < 2 * len(recalled)
        assert assessed.count("\nREVIEW ") == recalled.count("\nREVIEW ") > 0


pins_beside_micrometers()
many_unknown_causes()
