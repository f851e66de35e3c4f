#!/usr/bin/env python3
"""Checks the built program on random plans with away days, against a search that tries day by day."""
import datetime
import random
from collections import namedtuple

from program import Run

START = datetime.date(2028, 2, 20)
WEEKDAYS = "Mon Tue Wed Thu Fri Sat Sun".split()

# Dates and away days are from day 0 to 30, and a chain of gaps covers at most 20 days. So all the
# days beyond FIRST or LAST are alike, and no step is forced more than 20 days further.
FIRST, LAST = -25, 55
DAYS = range(FIRST - 20, LAST + 21)

# A plan's `lines` come after a line for each step. Each has its text, and the steps that it names.
Plan = namedtuple("Plan", "steps jobs lines")
GapLine = namedtuple("GapLine", "text steps low high")
DateLine = namedtuple("DateLine", "text steps low high")
AwayLine = namedtuple("AwayLine", "text steps days")


def date(day):
    return START + datetime.timedelta(days=day)


def random_plan(rng):
    steps = [f"s{n}" for n in range(rng.randint(1, 5))]
    jobs = {step for step in steps if rng.random() < 0.7} | {rng.choice(steps)}
    near = {step: rng.randint(12, 16) for step in steps}
    lines = []
    for _ in range(rng.randint(0, 6)):
        a, b = rng.choice(steps), rng.choice(steps)
        low, high = near[b] - near[a] - rng.randint(0, 1), near[b] - near[a] + rng.randint(0, 1)
        text, low, high = rng.choice([(f"{low} to {high}", low, high)] * 3 + [
            (f"at least {low}", low, 999), (f"at most {high}", -999, high)])
        lines.append(GapLine(f"gap {a} -> {b}: {text} days", [a, b], low, high))
    for step in rng.sample(steps, rng.randint(0, min(2, len(steps)))):
        low, high = near[step] - rng.randint(0, 8), near[step] + rng.randint(0, 8)
        text, low, high = rng.choice([(f"{date(low)} to {date(high)}", low, high)] * 3 + [
            (f"on or after {date(low)}", low, 999), (f"on or before {date(high)}", -999, high)])
        lines.append(DateLine(f"date {step}: {text}", [step], low, high))
    for _ in range(rng.randint(1, 6)):
        low, high = sorted([rng.randint(0, 30), rng.randint(0, 30)])
        listed = rng.choices(WEEKDAYS, k=rng.randint(1, 6))
        span = range(low, high + 1)
        text, days = rng.choice([
            (f"{date(low)}", {low}),
            (f"{date(low)} to {date(high)}", set(span)),
            (f"{date(low)} to {date(high)} on {' '.join(listed)}",
             {day for day in span if WEEKDAYS[date(day).weekday()] in listed})])
        lines.append(AwayLine(f"away {text}", [], days))
    rng.shuffle(lines)
    return Plan(steps, jobs, lines)


def can_finish(choices, gaps):
    """True if each step can take one of its choices. It picks the step that has the fewest."""
    if not choices:
        return True
    step = min(choices, key=lambda name: len(choices[name]))
    is_alone = not any(step in (a, b) and a != b and {a, b} <= choices.keys() for a, b, _, _ in gaps)
    for day in choices[step][:1] if is_alone else choices[step]:
        rest = {name: days for name, days in choices.items() if name != step}
        for a, b, low, high in gaps:
            if a == step and b in rest:
                rest[b] = [other for other in rest[b] if low <= other - day <= high]
            if b == step and a in rest:
                rest[a] = [other for other in rest[a] if low <= day - other <= high]
        if can_finish(rest, gaps):
            return True
    return False


def problem(plan, lines):
    """Returns each step's choices and the gaps, as `can_finish` takes them, going by just these lines."""
    away = set().union(*(line.days for line in lines if isinstance(line, AwayLine)))
    choices = {step: [day for day in DAYS if step not in plan.jobs or day not in away] for step in plan.steps}
    for line in lines:
        if isinstance(line, DateLine):
            [step] = line.steps
            choices[step] = [day for day in choices[step] if line.low <= day <= line.high]
    return choices, [(*line.steps, line.low, line.high) for line in lines if isinstance(line, GapLine)]


def can_meet(plan, lines):
    return can_finish(*problem(plan, lines))


def shown(day):
    return "open-ended" if day in (FIRST, LAST) else date(day).strftime("%a %Y-%m-%d")


def names_plain_step(plan, lines):
    return any(step not in plan.jobs for line in lines for step in line.steps)


def run_plan(plan, only_jobs=False):
    return Run(plan.steps, plan.jobs, [line.text for line in plan.lines], only_jobs)


def drop_empty_aways(plan):
    """Checks that each away line that covers no day is refused in turn, and takes it out."""
    for line in [line for line in plan.lines if isinstance(line, AwayLine) and not line.days]:
        run = run_plan(plan)
        reason = f"line {len(plan.steps) + plan.lines.index(line) + 1}: this away line covers no day"
        assert run.exit_code == 2 and not run.stdout and reason in run.stderr, run.context
        plan.lines.remove(line)


def check_table(plan, run, wanted):
    choices, gaps = problem(plan, plan.lines)
    expected = []
    for step in wanted:
        days = [day for day in choices[step] if FIRST <= day <= LAST and can_finish(choices | {step: [day]}, gaps)]
        windows = zip([day for day in days if day - 1 not in days], [day for day in days if day + 1 not in days])
        expected += [("" if at else step, shown(first), shown(last)) for at, (first, last) in enumerate(windows)]
    assert run.exit_code == 0 and run.window_rows() == expected, run.context


def check_clash(plan, run):
    """Returns the lines that are shown."""
    assert run.exit_code == 1 and "with your away days" in run.heading(), run.context
    numbers = [int(number.removeprefix("line ")) for number, _ in run.conflict_rows()]
    clash = [plan.lines[number - len(plan.steps) - 1] for number in numbers]
    assert numbers == sorted(set(numbers)) and numbers[0] > len(plan.steps), run.context
    assert [quote for _, quote in run.conflict_rows()] == [line.text for line in clash], run.context
    assert not can_meet(plan, clash), run.context
    for at in range(len(clash)):
        assert can_meet(plan, clash[:at] + clash[at + 1:]), run.context
    return clash


def check_jobs_clash(plan, jobs_run, usual_run, usual_clash):
    """With --jobs, a clash names a plain step only if it has to, and changes only to avoid one."""
    names_plain = names_plain_step(plan, check_clash(plan, jobs_run))
    if names_plain:
        job_lines = [line for line in plan.lines if not names_plain_step(plan, [line])]
        assert can_meet(plan, job_lines), jobs_run.context
    if names_plain == names_plain_step(plan, usual_clash):
        assert jobs_run.stdout == usual_run.stdout, jobs_run.context


def check(plan):
    """Checks the answers with --jobs and without, and returns the exit code."""
    run, jobs_run = run_plan(plan), run_plan(plan, only_jobs=True)
    if can_meet(plan, plan.lines):
        check_table(plan, run, plan.steps)
        check_table(plan, jobs_run, [step for step in plan.steps if step in plan.jobs])
    else:
        # The gaps and dates all allow the days in `near`, so only the away days can be at fault.
        clash = check_clash(plan, run)
        check_jobs_clash(plan, jobs_run, run, clash)
    return run.exit_code


rng = random.Random(1)
codes = []
for _ in range(600):
    plan = random_plan(rng)
    drop_empty_aways(plan)
    codes.append(check(plan))
assert min(codes.count(0), codes.count(1)) >= 50, "too few plans of one kind"
