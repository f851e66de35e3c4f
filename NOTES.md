# Notes

## Rules that must always hold
A schedule works if it meets all my gaps and dates, and puts no job on an away day.

1. A step's rows are exact: every date in them belongs to some schedule that works, and no workable date is left out. So a side of a row is open-ended just when nothing limits it.
2. I get windows just when some schedule works. Otherwise I get a contradiction if my gaps and dates can't be met by themselves, and clashing lines if they can.
3. A contradiction is one loop of my own constraints, and it's out by just the number of days shown.
4. The lines shown as clashing can't all be met, and without any one of them the others can.
5. No line of my plan is skipped or guessed at. A line that can't be understood, or a misspelled step, stops the run.
6. With `--jobs`, every job has just the rows that it has without it.
7. Every away line of a plan that's answered covers at least one day.
8. Invisible characters, such as a zero-width space or a direction mark, never change the answer at the start of a line, and never tell one name from another. So a line with only those and spaces is blank, and a name needs something more. Anywhere else but in a comment, they're refused.

## Other rules
- Case, extra spaces and the way an accent was typed don't matter in a name, and case doesn't in the other words. Names that only look alike are different steps: `queen's` differs from `queen’s`, and a Latin `a` from a Cyrillic `а`. Case follows Unicode's default, so the Turkish `İLK` and `ilk` differ too.
- A step can be listed only once, whether by `step` or by `job`. It's printed as that line spells it, in the order of those lines. Several gaps or dates for the same steps all apply.
- A line, even a comment, ends at any of Unicode's line breaks: LF, CR LF, CR, VT, FF, U+0085, U+2028 or U+2029. Every line counts in line numbers, even a blank one.
- Dates in a plan have years from 0000 to 9999, and a gap is at most 3,652,424 days either way, which is the length of that calendar. A window that runs outside it is still exact, as in `+10000-01-01` or `-0001-12-31`.
- A backward range in a gap or a date, such as `10 to 9 days`, is a contradiction and not a mistake in the file. In an away line it's refused as backward, and not for covering no day. A gap from a step to itself is allowed, and is a contradiction unless it allows 0 days.
- An away line may repeat a weekday, or name one that its range doesn't have. The day that it has to cover may be on other away lines too, or outside the season.
- A plan is refused for just the first of these reasons that applies, even if it also can't work:
  1. It isn't UTF-8 text.
  2. A line has a mistake. Only the first is reported, and a number, date or weekday that can't be read is quoted in lower case.
  3. It has away lines and no job. This is reported at its first away line.
  4. It has no steps.
  5. It has no jobs, and `--jobs` is given.
- The loop that's shown is any one of them, and not always the worst. The number of days belongs to that loop, so mending it may uncover another. Nor are the clashing lines always the fewest.
- A loop is printed from its "on or after" date, or if it has none, from the first of its "at least" gaps in the file. Only the side of a range that's part of the loop is shown.
- Clashing lines are whole lines, in the plan's order. Each is quoted as written, from its first visible character, with single spaces between its words, and is as safe to print as a name.
- `--jobs` changes a loop or a clash only to swap one that names a plain step for one that doesn't, so a loop's number of days may differ. A loop is never swapped for a clash (rule 2).
