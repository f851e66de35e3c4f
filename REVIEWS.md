# Reviews

## 2027-01-06, at bef1bd1
**No bug found.**

### What I tried
- 2,500 random plans of up to 6 steps, with `--jobs` and without, against a day-by-day solver of my own. It checked the windows, each loop's days, that no clash has a line to spare, and that `--jobs` names a plain step only if it must. All agreed.
- Odd text: byte order marks, CR LF, control and direction characters, accents, wide characters, `a-->>b`, trailing comments, near misses of dates, numbers and weekdays, a 5 MB name, and the ends of the calendar.
- `--jobs` in each place, twice and misspelled. A link, a named pipe, a folder, a file name that isn't UTF-8, a file cut short, the same plan twice, the program's own output, closed input and output, and a full disk.
- The times of some 300 plans, most with 100 jobs and a year of away days.

### For the owner to decide
1. **`--jobs` can still name a plain step**, though the ticket says "whichever answer I get". In examples/away.plan, change 2027-06-20 to 2027-05-15, and two of the loop's five lines name `mating`. A deadline that's too early will often do this. It's the open question in NOTES.md. I'd keep it, since the other three lines don't contradict one another.
2. **An away line that covers no day is accepted without a word.** With `job graft`, `date graft: 2027-05-08` and `away 2027-05-03 to 2027-05-07 on Sat`, the graft is offered Sat 2027-05-08. If the range's end was mistyped, that's a day away. NOTES.md allows this, though away lines with no job are refused because they would do nothing. Should this be refused too?
3. **Ending an away range in 9999, to mean "from now on", can be slow and give useless dates.** Take jobs s0 to s99, each exactly 3 days after the last, with `date s0: on or after 2027-05-01` and `away 2027-01-01 to 9999-12-31 on Mon Tue Wed Thu Fri`. After 137 seconds it prints 100 rows in the year +10000, with exit code 0. That's exact, but the user would rather hear that weekends never fit. With 11 jobs it takes 2 seconds, and with a deadline on the last job the clash comes at once. I don't count it as a bug, since the ticket lets huge plans be slow, and this one spans 8,000 years.
4. **"A hundred steps with a year of away days take under a second" (NOTES.md) fails if the gaps are very long.** Jobs s0 to s99, each `360 to 370 days` after the last, with `away 2027-01-01 to 2027-12-31 on Mon Wed Fri`, take 1.3 to 1.6 seconds for 15,800 rows. That plan lasts a century, so no beekeeper would have it. With gaps of `30 to 60 days` it takes 0.25 seconds.
