#!/bin/sh
# Checks that the built program, $PROGRAM, prints the sample trace in README.md.
set -eu

# The sample is the indented block that begins with a prompt.
sed -n '/^    \$ out\/centrifuge /,/^[^ ]/p' "$(dirname "$0")/../README.md" \
  | sed -e '$d' -e 's/^    //' > sample
options=$(sed -n '1s/^\$ out\/centrifuge //p' sample)
sed -e '1d' -e '$d' sample > expected
grep -q '^limits ' expected

code=0
"$PROGRAM" $options > trace || code=$?
diff expected trace
[ "$code" = 3 ]
