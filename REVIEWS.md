# Reviews

## 2027-01-06, at bef1bd1
**No bug found.**

### What I tried
- 2,500 random plans of up to 6 steps, with `--jobs` and without, against a day-by-day solver of my own. It checked the windows, each loop's days, that no clash has a line to spare, and that `--jobs` names a plain step only if it must. All agreed.
- Odd text: byte order marks, CR LF, control and direction characters, accents, wide characters, `a-->>b`, trailing comments, near misses of dates, numbers and weekdays, a 5 MB name, and the ends of the calendar.
- `--jobs` in each place, twice and misspelled. A link, a named pipe, a folder, a file name that isn't UTF-8, a file cut short, the same plan twice, the program's own output, closed input and output, and a full disk.
- The times of some 300 plans, most with 100 jobs and a year of away days.

### For the owner to decide
1. **`--jobs` can still name a plain step**, though the ticket says "whichever answer I get". In examples/away.plan, change 2027-06-20 to 2027-05-15, and two of the loop's five lines name `mating`. A deadline that's too early will often do this. It's the open question in NOTES.md. I'd keep it, since the other three lines don't contradict one another.
2. **An away line that covers no day is accepted without a word.** With `job graft`, `date graft: 2027-05-08` and `away 2027-05-03 to 2027-05-07 on Sat`, the graft is offered Sat 2027-05-08. If the range's end was mistyped, that's a day away. NOTES.md allows this, though away lines with no job are refused because they would do nothing. Should this be refused too?
3. **Ending an away range in 9999, to mean "from now on", can be slow and give useless dates.** Take jobs s0 to s99, each exactly 3 days after the last, with `date s0: on or after 2027-05-01` and `away 2027-01-01 to 9999-12-31 on Mon Tue Wed Thu Fri`. After 137 seconds it prints 100 rows in the year +10000, with exit code 0. That's exact, but the user would rather hear that weekends never fit. With 11 jobs it takes 2 seconds, and with a deadline on the last job the clash comes at once. I don't count it as a bug, since the ticket lets huge plans be slow, and this one spans 8,000 years.
4. **"A hundred steps with a year of away days take under a second" (NOTES.md) fails if the gaps are very long.** Jobs s0 to s99, each `360 to 370 days` after the last, with `away 2027-01-01 to 2027-12-31 on Mon Wed Fri`, take 1.3 to 1.6 seconds for 15,800 rows. That plan lasts a century, so no beekeeper would have it. With gaps of `30 to 60 days` it takes 0.25 seconds.

## 2027-01-06, at 325f0ec
**No bug found.** This second review looked where the first didn't, and mostly ran the release build.

### What I tried
- 1,500 random seasons of 7 to 45 steps, some across leap days and 1970, against a solver of my own, with `--jobs` and without. It checked whether each plan works, 260 days for each of three of its steps, each loop's days, and that no clash has a line to spare. All agreed.
- Rule 9, against old builds. Those plans get the same bytes and exit codes as at d9bc9e2, before `--jobs`. With their away lines dropped and every job a step, they get the same as at 2654e6a, before away days.
- The README's way of working, on 293 of them: choose a day at the edge of a row, add it as a date and run again, until every step is fixed. None came to a dead end. Shuffling and doubling the gap, date and away lines changed no table.
- Typing at a narrow terminal, input that comes a byte at a time, non-blocking pipes, a slow reader, signals while it reads, Ctrl-C while it solves, a limit on the output file's size, and the answer appended to its own plan. No partial input was answered, and no partial output got exit code 0.
- `--jobs=false`, `--`, files called `--jobs` and `true`, other locales and time zones, UTF-16, UTF-32, Latin-1 and trailing NULs. Steps named like keywords or dates, with a `#`, or in Persian, Hindi, Thai or emoji.
- A search of 2,400 runs for the slowest plan of 100 steps with a year of away days, with gaps of up to about two months. The worst took 0.9 seconds of processor time, for 167,000 rows.

### For the owner to decide
The four points above still stand.

5. **The README's `(cat plan; echo 'date …')` loses the added line if the plan ends in a comment with no line break.** Put `# end of batch` at the end of examples/spring.plan with no line break, as some editors save it, and run the README's second command. The date becomes part of the comment, so you get the old table and exit code 0, and not the loop that's out by 2 days. The program reads its input correctly, so this isn't a bug in it. Should the README's example have an `echo;` before the date?
6. **Point 3 also reaches a plan of ordinary size, as millions of rows.** In examples/away.plan, change 2027-06-30 to 9999-12-31 and remove the date for `cage queens`. Its 11 steps then give 3.7 million rows, in 6 seconds and 880 MB. SPEC.md wants no workable date left out, so that's the answer it asks for, but nobody could pin it up. With the deadline kept, it's the usual table at once. Should the README advise a deadline, or ending away ranges with the season?
