#!/usr/bin/env python3
"""Checks the built program's text, on random plans, against Floyd-Warshall and Python's calendar."""
import datetime
import math
import os
import random
import re
import subprocess

START = datetime.date(2028, 2, 20)
CALENDAR = "the calendar"


def date(day):
    return START + datetime.timedelta(days=day)


def shown(day):
    return "open-ended" if math.isinf(day) else date(day).strftime("%a %Y-%m-%d")


def days(count):
    return f"{count} day" if abs(count) == 1 else f"{count} days"


def random_plan(rng):
    """Returns the steps, the lines, and each line's meanings as {(line, words): (a, b, n)}, where b is
    at least n days after a."""
    steps = [f"hive #{n}" for n in range(rng.randint(1, 9))]
    near = {step: rng.randint(0, 40) for step in steps} | {CALENDAR: 0}
    lines, meanings = [f"step {step}" for step in steps], {}
    for _ in range(rng.randint(0, 14)):
        a, b = rng.choice(steps + [CALENDAR] * 2), rng.choice(steps)
        low = near[b] - near[a] - rng.randint(-1, 5)
        high = near[b] - near[a] + rng.randint(-1, 5)
        form = rng.choices(["exact", "both", "low", "high"], [1, 4, 4, 4])[0]
        if form == "exact":
            high = low
        if a == CALENDAR:
            forms = {"exact": date(low), "both": f"{date(low)} to {date(high)}",
                     "low": f"on or after {date(low)}", "high": f"on or before {date(high)}"}
            lines.append(f"date {b}: {forms[form]}")
            lower, upper = f"{b} is on or after {shown(low)}", f"{b} is on or before {shown(high)}"
        else:
            forms = {"exact": days(low), "both": f"{low} to {days(high)}",
                     "low": f"at least {days(low)}", "high": f"at most {days(high)}"}
            lines.append(f"gap {a} -> {b}: {forms[form]}")
            lower, upper = f"{b} is at least {days(low)} after {a}", f"{b} is at most {days(high)} after {a}"
        if form != "high":
            meanings[f"line {len(lines)}", lower] = (a, b, low)
        if form != "low":
            meanings[f"line {len(lines)}", upper] = (b, a, -high)
    return steps, lines, meanings


def least_gaps(points, meanings):
    """The fewest days from each of these points to each other, by the constraints among them."""
    least = {(a, b): 0 if a == b else -math.inf for a in points for b in points}
    for a, b, n in meanings.values():
        if (a, b) in least:
            least[a, b] = max(least[a, b], n)
    for via in points:
        for a, b in least:
            least[a, b] = max(least[a, b], least[a, via] + least[via, b])
    return least


def has_loop(least):
    return any(least[a, a] > 0 for a, _ in least)


def check(steps, lines, meanings, jobs):
    """If there are jobs, it lists those steps as jobs and asks for just them."""
    least = least_gaps(steps + [CALENDAR], meanings)
    wanted, options = jobs or steps, ["--jobs"] if jobs else []
    text = "\n".join([f"{'job' if step in jobs else 'step'} {step}" for step in steps] + lines[len(steps):])
    run = subprocess.run([os.environ["PROGRAM"], *options], input=text, capture_output=True, text=True, timeout=60)
    rows = [tuple(re.split("  +", row)) for row in run.stdout.splitlines()]
    context = f"{options}\n{text}\n{run.stdout}{run.stderr}"
    if not has_loop(least):
        expected = [(step, shown(least[CALENDAR, step]), shown(-least[step, CALENDAR])) for step in wanted]
        assert run.returncode == 0 and rows[1:] == expected, context
    else:
        assert run.returncode == 1, context
        starts, ends, gaps = zip(*(meanings[row] for row in rows[2:-2]))
        assert ends == starts[1:] + starts[:1] and len(set(starts)) == len(starts), context
        assert sum(gaps) > 0 and rows[0][0].endswith(f"out by {days(sum(gaps))}:"), context
        if has_loop(least_gaps(wanted + [CALENDAR], meanings)):
            assert set(starts) <= {*wanted, CALENDAR}, context
    return run.returncode


rng = random.Random(1)
plans = [random_plan(rng) for _ in range(600)]
codes = [check(*plan, []) for plan in plans]
assert min(codes.count(0), codes.count(1)) >= 100, "too few plans of one kind"
for steps, lines, meanings in plans:
    check(steps, lines, meanings, [step for step in steps if rng.random() < 0.6] or steps[:1])
