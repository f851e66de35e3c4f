#!/bin/sh
# A hundred steps with short gaps and a year of away days have to take under a second. That's counted
# in processor time, so that a busy machine doesn't fail the test. The limits are for the optimized
# build that `stet test --thorough --scripts` makes. Without --thorough, it's three times as slow.
set -eu
. "$(dirname "$0")/helpers.sh"

# Runs a command, and kills it after this many seconds of processor time.
within() (
  ulimit -t "$1"
  shift
  exec "$@"
)

# A chain of 100 jobs, with this gap between each and the next.
chain() {
  awk -v gap="$1" 'BEGIN {
    for (n = 0; n < 100; n++) print "job s" n
    for (n = 99; n > 0; n--) print "gap s" (n - 1) " -> s" n ": " gap " days"
  }'
}

# A line for every day of 2027, or for every second one, and so on.
away_every() {
  awk -v stride="$1" 'BEGIN {
    split("31 28 31 30 31 30 31 31 30 31 30 31", sizes)
    for (month = 1; month <= 12; month++)
      for (day = 1; day <= sizes[month]; day++)
        if (count++ % stride == 0) printf "away 2027-%02d-%02d\n", month, day
  }'
}

# Each job can take any of the 182 free days in the year, or any day outside it.
{ chain '1 to 3'; away_every 2; } > plan
expect_exit 0 within 1 "$PROGRAM" plan
[ "$(wc -l < out)" -eq $((1 + 100 * 184)) ]
[ "$(sed -n 3p out)" = '      Sat 2027-01-02  Sat 2027-01-02' ]

# Gaps of two weeks are the longest that count as short.
{ chain 14; away_every 2; } > plan
expect_exit 0 within 1 "$PROGRAM" plan
[ "$(wc -l < out)" -eq $((1 + 100 * (184 + 99 * 7))) ]

# Every gap, date and away line is part of the clash.
{
  chain 0
  away_every 1
  echo 'date s0: on or after 2027-01-01'
  echo 'date s99: on or before 2027-12-31'
} | sed '1,99s/^job/step/' > plan
expect_exit 1 within 1 "$PROGRAM" plan
[ "$(grep -c '^line ' out)" -eq $((99 + 365 + 2)) ]

# A date on the one job makes a second clash, which names no plain step.
{ echo 'job s99'; echo 'date s99: on or after 2027-01-01'; grep -v '^job' plan; } > two_clashes
mv two_clashes plan
expect_exit 1 within 1 "$PROGRAM" plan
grep -q ' s0' out
expect_exit 1 within 1 "$PROGRAM" plan --jobs
[ "$(grep -c '^line ' out)" -eq $((365 + 2)) ]

# Away days that go on to the end of the calendar cost nothing where no job can reach them.
{
  chain 7
  echo 'away 0000-01-01 to 9999-12-31 on Mon Tue Wed Thu Fri'
  echo 'date s0: 2027-01-01 to 2027-01-31'
} > plan
expect_exit 0 within 1 "$PROGRAM" plan
[ "$(wc -l < out)" -eq $((1 + 100 * 5)) ]

# Gaps of a year may take several seconds.
{ chain '360 to 370'; echo 'away 2027-01-01 to 2027-12-31 on Mon Wed Fri'; } > plan
expect_exit 0 within 8 "$PROGRAM" plan
[ "$(wc -l < out)" -eq $((1 + 100 * 158)) ]
