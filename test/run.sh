#!/bin/sh
# Tests the output and exit codes of the built program, $PROGRAM. It runs in an empty folder.
set -eu
. "$(dirname "$0")/helpers.sh"

printf 'step graft\nstep transfer\ngap graft -> transfer: 9 to 10 days\ndate graft: 2028-02-20\n' > plan
cat > expected <<END
Step      Earliest        Latest
graft     Sun 2028-02-20  Sun 2028-02-20
transfer  Tue 2028-02-29  Wed 2028-03-01
END
expect_exit 0 "$PROGRAM" plan
diff expected out
expect_exit 0 "$PROGRAM" < plan
diff expected out

if [ -w /dev/full ]; then
  expect_exit 3 sh -c '"$PROGRAM" plan > /dev/full'
  expect_text err 'the output is incomplete'
  mv err expected
  expect_exit 3 sh -c '"$PROGRAM" --help > /dev/full'
  diff expected err
fi

echo 'date transfer: 2028-03-04' >> plan
expect_exit 1 "$PROGRAM" plan
expect_text out 'out by 3 days'

expect_exit 2 "$PROGRAM" missing
expect_text err 'no such file or folder'

# A second plan is refused, and not ignored.
expect_exit 2 "$PROGRAM" plan plan
[ ! -s out ]

expect_exit 0 "$PROGRAM" --help
expect_text out usage
