# Notes

## Open questions about the spec
- **Does "at most 3 days" also mean "not before"?** Here it doesn't, since the beekeeper supplies all the numbers and the program adds no 0 of its own. Writing `0 to 3 days` says both.
- **Which loop is shown when there are several?** Any one of them, and not always the worst. The number of days belongs to that loop, so mending it may uncover another.

## Rules that must always hold
1. Every date in a step's window belongs to some schedule that meets all my gaps and dates.
2. No workable date is left out of a step's window.
3. A side of a window is open-ended only when nothing limits it, and always then.
4. I get windows if my plan can work, and a contradiction if it can't.
5. A contradiction is one loop of my own constraints, and it's out by just the number of days shown.
6. No line of my plan is skipped or guessed at. A line that can't be understood, or a misspelled step, stops the run.
