#!/bin/sh
# Checks that the built program, $PROGRAM, says so and exits with 74 if it can't write its trace.
set -eu

if [ ! -c /dev/full ]; then
  echo "there's no /dev/full to stand in for a full disk" > "$SKIP_FILE"
  exit 0
fi

# A short trace is only written at the end, and a long one as the cycle runs. A fault's exit code
# mustn't hide the loss.
for options in '--speed 2000 --hold 0s --brief' '--every 1ms' '--drag 200'; do
  code=0
  "$PROGRAM" $options > /dev/full 2> errors || code=$?
  if [ $code != 74 ] || ! grep -q '^centrifuge: the trace is incomplete: ' errors; then
    echo "$options: expected exit code 74 and a message, but got $code:"
    cat errors
    exit 1
  fi
done
