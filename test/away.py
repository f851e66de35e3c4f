#!/usr/bin/env python3
"""Checks the built program on random plans with away days, against a search that tries day by day."""
import datetime
import os
import random
import re
import subprocess

START = datetime.date(2028, 2, 20)
WEEKDAYS = "Mon Tue Wed Thu Fri Sat Sun".split()

# Dates and away days are from day 0 to 30, and a chain of gaps covers at most 20 days. So all the
# days beyond FIRST or LAST are alike, and no step is forced more than 20 days further.
FIRST, LAST = -25, 55
DAYS = range(FIRST - 20, LAST + 21)


def date(day):
    return START + datetime.timedelta(days=day)


def random_plan(rng):
    """Returns the steps, the jobs, and the other lines as (text, kind, meaning)."""
    steps = [f"s{n}" for n in range(rng.randint(1, 5))]
    jobs = {step for step in steps if rng.random() < 0.7} | {rng.choice(steps)}
    near = {step: rng.randint(12, 16) for step in steps}
    lines = []
    for _ in range(rng.randint(0, 6)):
        a, b = rng.choice(steps), rng.choice(steps)
        low, high = near[b] - near[a] - rng.randint(0, 1), near[b] - near[a] + rng.randint(0, 1)
        text, low, high = rng.choice([(f"{low} to {high}", low, high)] * 3 + [
            (f"at least {low}", low, 999), (f"at most {high}", -999, high)])
        lines.append((f"gap {a} -> {b}: {text} days", "gap", (a, b, low, high)))
    for step in rng.sample(steps, rng.randint(0, min(2, len(steps)))):
        low, high = near[step] - rng.randint(0, 8), near[step] + rng.randint(0, 8)
        text, low, high = rng.choice([(f"{date(low)} to {date(high)}", low, high)] * 3 + [
            (f"on or after {date(low)}", low, 999), (f"on or before {date(high)}", -999, high)])
        lines.append((f"date {step}: {text}", "date", (step, low, high)))
    for _ in range(rng.randint(1, 6)):
        low, high = sorted([rng.randint(0, 30), rng.randint(0, 30)])
        listed = rng.choices(WEEKDAYS, k=rng.randint(1, 6))
        span = range(low, high + 1)
        text, days = rng.choice([
            (f"{date(low)}", {low}),
            (f"{date(low)} to {date(high)}", set(span)),
            (f"{date(low)} to {date(high)} on {' '.join(listed)}",
             {day for day in span if WEEKDAYS[date(day).weekday()] in listed})])
        lines.append((f"away {text}", "away", days))
    rng.shuffle(lines)
    return steps, jobs, lines


def can_finish(choices, gaps):
    """True if each step can take one of its choices. It picks the step that has the fewest."""
    if not choices:
        return True
    step = min(choices, key=lambda name: len(choices[name]))
    is_alone = not any(step in (a, b) and a != b and {a, b} <= choices.keys() for a, b, _, _ in gaps)
    for day in choices[step][:1] if is_alone else choices[step]:
        rest = {name: days for name, days in choices.items() if name != step}
        for a, b, low, high in gaps:
            if a == step and b in rest:
                rest[b] = [other for other in rest[b] if low <= other - day <= high]
            if b == step and a in rest:
                rest[a] = [other for other in rest[a] if low <= day - other <= high]
        if can_finish(rest, gaps):
            return True
    return False


def problem(steps, jobs, lines):
    away = set().union(*(days for _, kind, days in lines if kind == "away"))
    choices = {step: [day for day in DAYS if step not in jobs or day not in away] for step in steps}
    for step, low, high in (meaning for _, kind, meaning in lines if kind == "date"):
        choices[step] = [day for day in choices[step] if low <= day <= high]
    return choices, [meaning for _, kind, meaning in lines if kind == "gap"]


def shown(day):
    return "open-ended" if day in (FIRST, LAST) else date(day).strftime("%a %Y-%m-%d")


def named(kind, meaning):
    return set() if kind == "away" else set(meaning[:2] if kind == "gap" else meaning[:1])


def run_plan(steps, jobs, lines, options):
    """Returns the finished run, and what to show if it's wrong."""
    listed = [f"{'job' if step in jobs else 'step'} {step}" for step in steps]
    text = "\n".join(listed + [line[0] for line in lines])
    run = subprocess.run([os.environ["PROGRAM"], *options], input=text, capture_output=True, text=True, timeout=60)
    return run, f"{options}\n{text}\n{run.stdout}{run.stderr}"


def drop_empty_aways(steps, jobs, lines):
    """Checks that each away line that covers no day is refused in turn, and takes it out."""
    for line in [line for line in lines if line[1:] == ("away", set())]:
        run, context = run_plan(steps, jobs, lines, [])
        reason = f"line {len(steps) + lines.index(line) + 1}: this away line covers no day"
        assert run.returncode == 2 and not run.stdout and reason in run.stderr, context
        lines.remove(line)


def check(steps, jobs, lines, options):
    """Returns the exit code, the output, and whether a clash in it names a plain step."""
    run, context = run_plan(steps, jobs, lines, options)
    rows = [tuple(re.split("  +", row)) for row in run.stdout.splitlines()]
    choices, gaps = problem(steps, jobs, lines)
    names_plain = False
    if can_finish(choices, gaps):
        expected = []
        for step in steps:
            if options and step not in jobs:
                continue
            days = [day for day in choices[step]
                    if FIRST <= day <= LAST and can_finish(choices | {step: [day]}, gaps)]
            runs = zip([day for day in days if day - 1 not in days], [day for day in days if day + 1 not in days])
            expected += [("" if at else step, shown(first), shown(last)) for at, (first, last) in enumerate(runs)]
        assert run.returncode == 0 and rows[1:] == expected, context
    else:
        # The gaps and dates all allow the days in `near`, so only the away days can be at fault.
        assert run.returncode == 1 and "with your away days" in rows[0][0], context
        numbers = [int(number.removeprefix("line ")) for number, _ in rows[2:-2]]
        clash = [lines[number - len(steps) - 1] for number in numbers]
        assert numbers == sorted(set(numbers)) and numbers[0] > len(steps), context
        assert [quote for _, quote in rows[2:-2]] == [line[0] for line in clash], context
        assert not can_finish(*problem(steps, jobs, clash)), context
        for at in range(len(clash)):
            assert can_finish(*problem(steps, jobs, clash[:at] + clash[at + 1:])), context
        names_plain = any(named(*line[1:]) - jobs for line in clash)
        if options and names_plain:
            assert can_finish(*problem(steps, jobs, [line for line in lines if named(*line[1:]) <= jobs])), context
    return run.returncode, run.stdout, names_plain


rng = random.Random(1)
codes = []
for _ in range(600):
    plan = random_plan(rng)
    drop_empty_aways(*plan)
    code, output, names_plain = check(*plan, [])
    _, jobs_output, jobs_names_plain = check(*plan, ["--jobs"])
    if code == 1 and names_plain == jobs_names_plain:
        assert jobs_output == output, plan
    codes.append(code)
assert min(codes.count(0), codes.count(1)) >= 50, "too few plans of one kind"
