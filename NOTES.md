# Notes

## Open questions about the spec
None.

## Rules that must always hold
A schedule works if it meets all my gaps and dates, and puts no job on an away day.

1. Every date in any of a step's rows belongs to some schedule that works.
2. No workable date is left out of a step's rows.
3. A side of a row is open-ended only when nothing limits it, and always then.
4. I get windows just when some schedule works. Otherwise I get a contradiction if my gaps and dates can't be met by themselves, and clashing lines if they can.
5. A contradiction is one loop of my own constraints, and it's out by just the number of days shown.
6. The lines shown as clashing can't all be met, and without any one of them the others can.
7. No line of my plan is skipped or guessed at. A line that can't be understood, or a misspelled step, stops the run.
8. With `--jobs`, every job has just the rows that it has without it.
9. Without `--jobs`, every plan gets the answer that it got before there was such an option, unless rule 10 or 11 changes it.
10. Every away line of a plan that's answered covers at least one day.
11. Invisible characters at the start of a line never change the answer.

## Other rules
- Case, extra spaces, invisible characters (such as a zero-width space or a direction mark) and the way an accent was typed don't matter in a name, and case doesn't in the other words. A name needs a character that isn't invisible. A step is printed as its `step` or `job` line spells it, in the order of those lines.
- Names that only look alike are different steps: `queen's` differs from `queen’s`, and a Latin `a` from a Cyrillic `а`. Case follows Unicode's default, so the Turkish `İLK` and `ilk` differ too.
- A line with only spaces and invisible characters is blank, and counts in line numbers. After a line's first visible character, an invisible one is refused unless it's in a name or a comment.
- A step can be listed only once, whether by `step` or by `job`. Several gaps or dates for the same steps all apply.
- A backward range in a gap or a date, such as `10 to 9 days`, is a contradiction and not a mistake in the file. In an away line it's a mistake. A gap from a step to itself is allowed, and is a contradiction unless it allows 0 days.
- An away line may repeat a weekday, or name one that its range doesn't have, so long as it covers a day. That day may be on other away lines too, or outside the season. A backward range is refused as backward, and not for covering no day.
- A plan with away lines and no job is refused at its first away line, even if it has no steps either. Any line that can't be read is reported in its place, wherever that stands.
- The loop that's shown is any one of them, and not always the worst. The number of days belongs to that loop, so mending it may uncover another. The same goes for clashing lines, which aren't always the fewest.
- With `--jobs`, a loop or a clash that names no plain step is the same one as without it. One that does is swapped for one that doesn't, if there is one, so a loop's number of days may differ. If every one needs a plain step, the answer is the same as without `--jobs` (rules 5 and 6). A loop is never swapped for a clash (rule 4).
- With `--jobs`, "the plan has no jobs" is the last reason to refuse a plan, after no steps and after away lines with no job. It's given even if the plan also can't work.
- A loop is printed from its "on or after" date, or if it has none, from the first of its "at least" gaps in the file. Only the side of a range that's part of the loop is shown.
- Clashing lines are whole lines, in the plan's order. Each is quoted as written, from its first visible character, with single spaces between its words, and is as safe to print as a name.
- Dates in a plan have years from 0000 to 9999, and a gap is at most 3,652,424 days either way, which is the length of that calendar. A window that runs outside it is still exact, as in `+10000-01-01` or `-0001-12-31`.
- A plan is UTF-8 text with at least one step. A line, even a comment, ends at any of Unicode's line breaks: LF, CR LF, CR, VT, FF, U+0085, U+2028 or U+2029. Each counts in line numbers. Only its first mistake is reported, and a number, date or weekday that can't be read is quoted in lower case.
- A hundred steps with a year of away days take under a second, if each has a gap or two of up to two weeks. Longer gaps can take several seconds, and a chain of jobs `360 to 370 days` apart takes about two. Huge plans may be slow, and that includes thousands of gaps among those steps, or a million rows.
