#!/bin/sh
# Runs the built program, $PROGRAM, on the README's example. It starts in an empty folder.
set -eu
examples=$(dirname "$0")/../examples

"$PROGRAM" "$examples/outage.txt" > out
diff "$examples/outage.out" out

# Another seed may choose other leaders, but a job's runs and skips stay the same.
for seed in 2 3 4 5; do
  "$PROGRAM" --seed "$seed" < "$examples/outage.txt" | tail -1 > summary
  tail -1 out | diff - summary
done
