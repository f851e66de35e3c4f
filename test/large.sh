#!/bin/sh
# Runs a chain of 5,000 steps, listed last gap first, which makes the solver take the most rounds.
set -eu
. "$(dirname "$0")/helpers.sh"

awk 'BEGIN {
  for (n = 0; n < 5000; n++) print "step s" n
  for (n = 4999; n > 0; n--) print "gap s" (n - 1) " -> s" n ": 1 to 2 days"
  print "date s0: 2027-01-01"
}' > plan
expect_exit 0 "$PROGRAM" plan
[ "$(wc -l < out)" -eq 5001 ]
[ "$(tail -n 1 out)" = 's4999  Sat 2040-09-08  Sun 2054-05-17' ]

echo 'date s4999: on or before 2040-09-07' >> plan
expect_exit 1 "$PROGRAM" plan
expect_text out 'out by 1 day:'
[ "$(grep -c '^line ' out)" -eq 5001 ]

# With every second step a job, the loop needs the plain steps, and the table doesn't.
sed '1,5000s/^step \(.*[13579]\)$/job \1/' plan > jobs
mv out whole_loop
expect_exit 1 "$PROGRAM" --jobs jobs
cmp whole_loop out
sed '$d' jobs | expect_exit 0 "$PROGRAM" --jobs
[ "$(wc -l < out)" -eq 2501 ]
[ "$(tail -n 1 out)" = 's4999  Sat 2040-09-08  Sun 2054-05-17' ]

# Going round these loops once for every step would overflow 64 bits.
awk 'BEGIN {
  for (n = 0; n < 1600000; n++) print "step " n
  for (n = 0; n < 1600000; n++) print "gap 0 -> 0: at least 3652424 days"
}' > plan
expect_exit 1 "$PROGRAM" plan
expect_text out 'out by 3652424 days:'
[ "$(grep -c '^line ' out)" -eq 1 ]
