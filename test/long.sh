#!/bin/sh
# Runs the built program, $PROGRAM, on a whole year with a job that's due every minute.
set -eu

"$PROGRAM" > out <<'END'
nodes a b c d e
2028-01-01 00:00 job tick latest * * * * *
2028-01-01 00:00 job leap all 0 0 29 2 *
2028-02-01 00:00 crash all
2028-03-01 00:00:01 recover a b c
2028-06-01 00:00 recover all
2028-09-01 00:00:30 clock followers -1h
2028-09-01 00:00:30 crash leader
2028-09-01 01:00 clock all 0s
2029-01-01 00:00 end
END

# Of the 366 * 1440 ticks, February's 29 * 1440 and 59 in September are missed. The latest of each
# lot runs late, as does the leap day's job.
echo '527,041 due times: 485,221 fired, 3 fired late, 41,817 skipped, 0 pending' > expected
tail -1 out | diff expected -
test -z "$(cut -c 1-22 out | uniq -d)"
