# queen-windows

This command works out the earliest and latest date for each step of raising queen bees, around the days that you're away. If your plan can't work, it shows which of your own lines are at odds. You supply all the numbers.

A plan lists the steps, the gaps between them, and any dates that you've fixed:

    $ cat examples/spring.plan
    # The first batch of the year. The numbers are only an example.
    step graft
    step transfer cells
    step emergence
    step mating flights
    step check for eggs

    gap graft -> transfer cells: 9 to 10 days
    gap graft -> emergence: 11 to 12 days
    gap transfer cells -> emergence: at least 1 day
    gap emergence -> mating flights: 5 to 14 days
    gap mating flights -> check for eggs: at least 3 days

    date graft: on or after 2027-05-01
    date transfer cells: on or before 2027-05-14

Build the command with `stet release -o out/queen-windows`, and give it the plan, as a file or on standard input:

    $ out/queen-windows examples/spring.plan
    Step            Earliest        Latest
    graft           Sat 2027-05-01  Wed 2027-05-05
    transfer cells  Mon 2027-05-10  Fri 2027-05-14
    emergence       Wed 2027-05-12  Mon 2027-05-17
    mating flights  Mon 2027-05-17  Mon 2027-05-31
    check for eggs  Thu 2027-05-20  open-ended

Any date in a window can work, but choosing one may narrow the other windows. Once you've chosen, add the date to the plan and run it again. Here the date comes too soon, so you get a loop of constraints that contradict one another:

    $ (cat examples/spring.plan; echo; echo 'date check for eggs: 2027-05-18') | out/queen-windows
    This plan can't work. This loop of constraints is out by 2 days:

    line 14  graft is on or after Sat 2027-05-01
    line 9   emergence is at least 11 days after graft
    line 11  mating flights is at least 5 days after emergence
    line 12  check for eggs is at least 3 days after mating flights
    line 17  check for eggs is on or before Tue 2027-05-18

    To mend this loop, loosen it by 2 days in all.

It shows one loop at a time.

## Writing a plan

| Line | Meaning |
|-|-|
| `step graft` | A step. List it before you use it. Its name may have spaces, but no `:` or `->`. |
| `job graft` | A step that needs you there, so it's kept off your away days. In every other way it's a `step` line. |
| `gap graft -> transfer: 9 to 10 days` | Transfer is 9 or 10 days after graft. |
| `gap graft -> transfer: 9 days` | Exactly 9 days after. |
| `gap graft -> transfer: at least 9 days` | 9 or more days after. |
| `gap graft -> transfer: at most 10 days` | No more than 10 days after, and perhaps before. To rule that out, write `0 to 10 days`. |
| `date graft: 2027-05-01` | A fixed date. |
| `date graft: 2027-05-01 to 2027-05-03` | Any of these three days. |
| `date graft: on or after 2027-05-01` | No earlier than this. There's also `on or before`. |
| `away 2027-05-08` | One day away. |
| `away 2027-05-08 to 2027-05-16` | Away on all of these days, including both ends. |
| `away 2027-04-01 to 2027-08-31 on Mon Tue Fri` | Away on just these weekdays within the range. List one or more of Mon, Tue, Wed, Thu, Fri, Sat and Sun, in any order or case. `on` follows only a range. |
| `# First batch` | A comment, which takes a whole line. On a `step` or `job` line, a `#` is part of the name. |

A negative number of days means before. With no date or away line at all, every step is open-ended.

Spaces and invisible characters at the start of a line are ignored, such as a byte-order mark or a pasted zero-width space.

Plans that you join need a line break between them, which a bare `echo` supplies, as in `(cat steps.plan; echo; cat holidays.plan) | out/queen-windows`. A file may end without one, and a comment runs to the end of its line, so it would silently swallow the next line.

## Planning around away days

Away lines may stand anywhere, may overlap, and all apply. No job may fall on an away day, even one with a fixed date, but a plain step may. A plan with away lines and no job is refused, since they would do nothing. So is an away line that covers no day, because its range has none of its weekdays.

End each away range with your season, and give the last job a deadline, as in `date cage queens: on or before 2027-06-20`. Don't end a range in 9999 to mean "from now on". Every workable date is listed, so with no deadline that can print millions of rows. And if your jobs never fit between the away days, it can take minutes to offer you the year +10000. Every day after your last range counts as free, so it's the deadline that gets you the clashing lines in place of a date after the season.

Away days can leave holes in a window, even a plain step's. A step then gets a row for each unbroken run of workable days:

    $ out/queen-windows examples/away.plan
    Step            Earliest        Latest
    drone comb in   Thu 2027-04-01  Thu 2027-04-01
    set up builder  Sat 2027-04-24  Sat 2027-04-24
                    Sat 2027-05-01  Sat 2027-05-01
    graft           Sun 2027-04-25  Sun 2027-04-25
                    Sun 2027-05-02  Sun 2027-05-02
    ...

If the gaps and dates contradict one another by themselves, you get the loop. If it takes the away days too, you get a set of lines that can't all be met. This plan leaves only the weekends free:

    $ cat examples/weekends.plan
    job graft
    job move cells
    gap graft -> move cells: 9 to 10 days
    date graft: 2027-05-01 to 2027-05-16
    away 2027-07-10 to 2027-07-18
    away 2027-04-01 to 2027-08-31 on Mon Tue Wed Thu Fri

Nine or ten days after a Saturday or a Sunday is never a weekend, so three of its lines clash:

    $ out/queen-windows examples/weekends.plan
    This plan can't work with your away days. These lines clash:

    line 3  gap graft -> move cells: 9 to 10 days
    line 4  date graft: 2027-05-01 to 2027-05-16
    line 6  away 2027-04-01 to 2027-08-31 on Mon Tue Wed Thu Fri

    Without any one of them, the others fit.

It shows one such set at a time, so mending it may uncover another.

## Showing just your jobs

With `--jobs`, the plain steps are left out, so the answer can be pinned up as a work list. They still count in working out the dates. The option may stand before or after the file, and works with standard input too.

    $ out/queen-windows --jobs examples/away.plan
    Step            Earliest        Latest
    drone comb in   Thu 2027-04-01  Thu 2027-04-01
    set up builder  Sat 2027-04-24  Sat 2027-04-24
                    Sat 2027-05-01  Sat 2027-05-01
    graft           Sun 2027-04-25  Sun 2027-04-25
                    Sun 2027-05-02  Sun 2027-05-02
    check take      Mon 2027-04-26  Tue 2027-04-27
                    Mon 2027-05-03  Tue 2027-05-04
    make nucs       Sun 2027-05-02  Mon 2027-05-03
    ...

If the plan can't work, you get a loop or clashing lines that name only jobs, if there are any. But when every loop, or every clash, needs a plain step, you get one whole, plain steps and all. The lines that were left wouldn't contradict one another, and the line to mend might be a hidden one.

With `--jobs`, a plan with no job is refused.

## Exit codes

| Code | Meaning |
|-|-|
| 0 | The plan works. |
| 1 | The plan can't work, and you get a loop or clashing lines. |
| 2 | The plan can't be read, or is refused. |
| 3 | The answer or the help can't be written. |
| 141 | The output was piped into a program that stopped reading, such as `head`. There's no message. |

## What's proved, and what's tested

These are proved for every plan, from its text to the answer that's printed:

- **Your plan is read as it's written** (src/parser.stet). It has just the steps, gaps, dates and away days that its lines give, and only blank lines and comments are skipped. Spaces and invisible characters at the start of a line change nothing. It's refused at the first line that isn't understood, which includes a date that isn't real and an away line that covers no day.
- **The windows are exact** (src/solver.stet). Every day in them belongs to some schedule that meets all the gaps and dates and puts no job on an away day, and no such day is left out. A step's windows are earliest first, and each is as long as it can be.
- **You get windows just when the plan can work.** Otherwise you get a loop if the gaps and dates can't be met by themselves, and clashing lines if they can.
- **A loop is out by just the days shown.** It's made of your own constraints, and visits no step twice.
- **Clashing lines can't all be met,** and without any one of them the others can.
- **`--jobs` changes none of a job's rows,** and gives a plain step none. A loop then names a plain step only if every loop does, and the same goes for a clash.
- **The answer that's printed is the one that was found** (src/report.stet), with each day as its own date and weekday.
- **The command answers the whole of its input** (src/main.stet), with the exit codes from 0 to 3 above, unless a closed pipe ends it first. A plan that's refused gets no answer. The solver always finishes, and no input makes the command crash, unless memory runs out.

The proofs stop at Stet's libraries. They rely on them to find a line's spaces, to match names that differ only in case or in how an accent was typed, and to line up a table and replace its control characters. They suppose that those calls return, and what the calls do is only tested here.

Also only tested are which file is opened, where `--jobs` may stand, what the help says, the text of an error message and the line number in it, which of a loop's lines is shown first, and exit code 141. Nothing is proved about speed.

The tests try every schedule of small plans, and compare the parser with a separate reader on some 17,000 damaged ones. Two separate solvers each check the built program on 600 random plans, and the commands that are shown above with their output are run too. To check it all, run `stet prove --thorough` and `stet test --thorough --scripts`.

## How long it takes

A hundred steps with a year of away days take under a second, if each has a gap or two of up to two weeks. Larger plans may be slow.

| Plan | Away days | Time |
|-|-|-|
| A chain of 5,000 steps | None | About 0.2 seconds |
| A chain of 50,000 steps, even if it's listed in order | None | 10 to 30 seconds |
| A chain of 100 jobs, each `360 to 370 days` after the last | A year | About 2 seconds |
| 100 steps with a gap between every two, which is 4,950 lines | A year | Up to 4 seconds |
| 100 steps whose gaps are so long that there are two million rows | A year | About 5 seconds |
| A chain of 2,000 steps | Any | About 20 seconds |
| 100 jobs with no deadline | Weekdays until 9999 | Up to about 3 minutes |

With no away lines, the time grows at worst with steps × constraints, and a contradiction can take as long as a table, however short its loop is. With away lines, it also grows with the gaps and with the rows that are printed.
