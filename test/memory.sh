#!/bin/sh
# Checks that the built program, $PROGRAM, needs no more memory late in a long cycle than early on.
set -eu

if [ ! -r /proc/self/status ]; then
  echo "there's no /proc to read a program's memory from" > "$SKIP_FILE"
  exit 0
fi

# Reads the trace up to the row for second $1, and prints the most memory used so far, in KB. The
# program is still running then, since the rest of its trace doesn't fit in the pipe.
peak_at() {
  grep -q "^ *$1\.0*  " <&3
  awk '$1 == "VmHWM:" { print $2 }' "/proc/$pid/status"
}

# Compares the peak at second $1 with that at second $2. The other arguments are the options.
expect_level() {
  first=$1 last=$2
  shift 2
  "$PROGRAM" "$@" > pipe &
  pid=$!
  exec 3< pipe
  early=$(peak_at "$first")
  late=$(peak_at "$last")
  grep '^limits  *kept$' <&3 > /dev/null
  exec 3<&-
  wait $pid

  if [ $((late - early)) -gt 128 ]; then
    echo "$*: memory grew from $early KB to $late KB"
    exit 1
  fi
}

mkfifo pipe

# With cores to spare, the runtime may start another thread at any time, which takes 100 KB once.
export STET_CORES=2

# These 25 minutes are 29,000 blocks, so it would show if each of them kept 8 bytes.
expect_level 300 1800 --hold 35m --every 100ms

# Here every tick has a row.
expect_level 15 100 --hold 60s --every 50us
