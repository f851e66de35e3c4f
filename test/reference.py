#!/usr/bin/env python3
"""Checks the built program's text, on random plans, against Floyd-Warshall and Python's calendar."""
import datetime
import math
import random
from typing import NamedTuple

from program import Run

START = datetime.date(2028, 2, 20)
CALENDAR = "the calendar"


class Plan(NamedTuple):
    steps: list
    lines: list  # the gap and date lines, which come after a line for each step
    meanings: dict  # {(line, words): (a, b, n)}, where b is at least n days after a


def date(day):
    return START + datetime.timedelta(days=day)


def shown(day):
    return "open-ended" if math.isinf(day) else date(day).strftime("%a %Y-%m-%d")


def days(count):
    return f"{count} day" if abs(count) == 1 else f"{count} days"


def random_plan(rng):
    steps = [f"hive #{n}" for n in range(rng.randint(1, 9))]
    near = {step: rng.randint(0, 40) for step in steps} | {CALENDAR: 0}
    lines, meanings = [], {}
    for _ in range(rng.randint(0, 14)):
        a, b = rng.choice(steps + [CALENDAR] * 2), rng.choice(steps)
        low = near[b] - near[a] - rng.randint(-1, 5)
        high = near[b] - near[a] + rng.randint(-1, 5)
        form = rng.choices(["exact", "both", "low", "high"], [1, 4, 4, 4])[0]
        if form == "exact":
            high = low
        if a == CALENDAR:
            forms = {"exact": date(low), "both": f"{date(low)} to {date(high)}",
                     "low": f"on or after {date(low)}", "high": f"on or before {date(high)}"}
            lines.append(f"date {b}: {forms[form]}")
            lower, upper = f"{b} is on or after {shown(low)}", f"{b} is on or before {shown(high)}"
        else:
            forms = {"exact": days(low), "both": f"{low} to {days(high)}",
                     "low": f"at least {days(low)}", "high": f"at most {days(high)}"}
            lines.append(f"gap {a} -> {b}: {forms[form]}")
            lower, upper = f"{b} is at least {days(low)} after {a}", f"{b} is at most {days(high)} after {a}"
        line = f"line {len(steps) + len(lines)}"
        if form != "high":
            meanings[line, lower] = (a, b, low)
        if form != "low":
            meanings[line, upper] = (b, a, -high)
    return Plan(steps, lines, meanings)


def least_gaps(points, meanings):
    """The fewest days from each of these points to each other, by the constraints among them."""
    least = {(a, b): 0 if a == b else -math.inf for a in points for b in points}
    for a, b, n in meanings.values():
        if (a, b) in least:
            least[a, b] = max(least[a, b], n)
    for via in points:
        for a, b in least:
            least[a, b] = max(least[a, b], least[a, via] + least[via, b])
    return least


def has_loop(least):
    return any(least[a, a] > 0 for a, _ in least)


def check_table(run, least, wanted):
    expected = [(step, shown(least[CALENDAR, step]), shown(-least[step, CALENDAR])) for step in wanted]
    assert run.exit_code == 0 and run.window_rows() == expected, run.context


def check_loop(run, meanings, wanted):
    assert run.exit_code == 1, run.context
    starts, ends, gaps = zip(*(meanings[row] for row in run.conflict_rows()))
    assert ends == starts[1:] + starts[:1] and len(set(starts)) == len(starts), run.context
    assert sum(gaps) > 0 and run.heading().endswith(f"out by {days(sum(gaps))}:"), run.context
    if has_loop(least_gaps(wanted + [CALENDAR], meanings)):
        assert set(starts) <= {*wanted, CALENDAR}, run.context


def check(plan, jobs, only_jobs):
    """Returns the exit code."""
    run = Run(plan.steps, jobs, plan.lines, only_jobs)
    wanted = jobs if only_jobs else plan.steps
    least = least_gaps(plan.steps + [CALENDAR], plan.meanings)
    if has_loop(least):
        check_loop(run, plan.meanings, wanted)
    else:
        check_table(run, least, wanted)
    return run.exit_code


rng = random.Random(1)
plans = [random_plan(rng) for _ in range(600)]
codes = [check(plan, jobs=[], only_jobs=False) for plan in plans]
assert min(codes.count(0), codes.count(1)) >= 100, "too few plans of one kind"
for plan in plans:
    jobs = [step for step in plan.steps if rng.random() < 0.6] or plan.steps[:1]
    check(plan, jobs, only_jobs=True)
