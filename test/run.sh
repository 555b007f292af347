#!/bin/sh
# Runs the built program, $PROGRAM, through a cycle of ten minutes: some twelve million ticks.
set -eu

timeout 20 "$PROGRAM" --hold 500s > trace
grep -q '^ *500.000  hold  *12000 ' trace
grep -q '^result  *completed$' trace
grep -q '^drive off .* after 12,...,... ticks$' trace
grep -q '^limits  *kept$' trace

# The trace doesn't depend on how many cores there are.
STET_CORES=1 timeout 20 "$PROGRAM" --hold 500s | cmp - trace
