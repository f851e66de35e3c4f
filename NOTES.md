# Notes

## Open questions about the spec
- **Does "at most 3 days" also mean "not before"?** Here it doesn't, since the beekeeper supplies all the numbers and the program adds no 0 of its own. Writing `0 to 3 days` says both.
- **Which loop is shown when there are several?** Any one of them, and not always the worst. The number of days belongs to that loop, so mending it may uncover another.
- **Does a rare line break, such as U+2028 or a form feed, end a comment?** Here it does, so that a comment can't hide a line. In an editor that shows no break there, the rest of the comment is read as a line of the plan, and later lines have higher numbers than the editor gives them. So `# old:`, a form feed and `date graft: 2027-05-01` fix that date, with no warning. The alternative is to refuse a plan that has such a break.
- **Are names that only look alike the same step?** Here they aren't: `queen's` differs from `queen’s`, and a Latin `a` from a Cyrillic `а`. Using the wrong one stops the run, but both can be listed, and then each has its own gaps and dates. Case follows Unicode's default, so the Turkish `İLK` and `ilk` differ too.

## Rules that must always hold
1. Every date in a step's window belongs to some schedule that meets all my gaps and dates.
2. No workable date is left out of a step's window.
3. A side of a window is open-ended only when nothing limits it, and always then.
4. I get windows if my plan can work, and a contradiction if it can't.
5. A contradiction is one loop of my own constraints, and it's out by just the number of days shown.
6. No line of my plan is skipped or guessed at. A line that can't be understood, or a misspelled step, stops the run.

## Other rules
- Case, extra spaces, invisible characters (such as a zero-width space or a direction mark) and the way an accent was typed don't matter in a name, and case doesn't in the other words. A name needs a character that isn't invisible. A step is printed as its `step` line spells it, in the order of those lines.
- A step can be listed only once. Several gaps or dates for the same steps all apply.
- A backward range, such as `10 to 9 days`, is a contradiction and not a mistake in the file. A gap from a step to itself is allowed, and is a contradiction unless it allows 0 days.
- A loop is printed from its "on or after" date, or if it has none, from the first of its "at least" gaps in the file. Only the side of a range that's part of the loop is shown.
- Dates in a plan have years from 0000 to 9999, and a gap is at most 3,652,424 days either way, which is the length of that calendar. A window that runs outside it is still exact, as in `+10000-01-01` or `-0001-12-31`.
- A plan is UTF-8 text with at least one step. A line ends at any of Unicode's line breaks: LF, CR LF, CR, VT, FF, U+0085, U+2028 or U+2029. Each counts in line numbers. Only its first mistake is reported, and a number or date that can't be read is quoted in lower case.
