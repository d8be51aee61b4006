# Reviews

## 2027-01-07, of 271f285
Three bugs. None loses a due time or fires one twice. Every input below follows `nodes a b c`, and
uses the default seed.

### What I tried
- 8,200 random scenarios against a separate model in Python, with 1 to 7 nodes, renames, moves, real
  clock changes, cron's rarer forms, outages and bad networks. Every due time, name, policy, `LOCAL`
  and row order matched. So did `LOCAL` in 598 zones, twice a month through 2020.
- 107,000 scenarios with and without a minority's wrong clocks. Fates differed in 24, most of which
  also had other election times. I put those down to the seed's luck. Bug 2 has the same elections.
- Odd text, names, schedules, zones, durations and seeds, the years 1 and 9999, a file that's cut
  short, doubled or linked, the output as input, and a full disk. Nothing panicked.
- Year-long runs with many jobs, changes, failovers and poor networks, and each gap that's documented.

### Bugs
**1. Many changes or failovers take minutes, where seconds would do.** README.md says that a year with
a few jobs takes a few seconds, and a third of a second more for each further job. The totals were
right in each run that finished. All start at 2027-01-01 00:00, and "nightly" is `all 0 2 * * *`.

| Input | Without those events | With them |
|-|-|-|
| 300 nightly jobs for a year. Every 288 s the next job gets `policy jN skip`, so each has one a day | 15 s | stopped after 450 s |
| The same for 30 days, which is 9,300 lines. It takes 1.7 s if each day's lines come together | 1.3 s | 33 s |
| `job tick all * * * * *` for a year. Every ten minutes `crash leader`, and 2 minutes later `recover all` | 5 s | 253 s |
| The same job, with a crash every hour and `recover all` 10 minutes later | 5 s | 46 s |
| One nightly job, `crash all` from 00:01 until five minutes before the year ends, and a `policy` line every ten minutes. It takes 6 s with no outage | 4 s | 162 s |
| One nightly job for two days, with 100,000 `policy` lines a second apart. 20,000 take 1 s, and 40,000 take 24 s | under 1 s | stopped after 120 s |

**2. One wrong clock of three can turn a fired run into a skipped one, on a good network.**

    2027-03-01 01:00 job digest skip 0 2 * * *
    2027-03-01 01:00 clock b 1h
    2027-03-01 01:36 crash all
    2027-03-01 02:00:40 recover all
    2027-03-01 03:00 end

The run is `skipped`. Without the `clock` line it's `fired`, by the same leader in the same second.
Both should agree, by rule 8 in NOTES.md: all three nodes are up, two have right clocks, and the
network is good. It needs a recovery whose first answers come as the due minute ends. Moving the
recovery 2 ms at a time, I found windows up to 50 ms wide with each of three seeds. A slow clock does
it too, and can also turn `skipped` into `fired`.

**3. Two jobs can show the same name at one due time, if the names differ by an invisible mark.**
Here `<U+200E>` stands for that character, which can come along with pasted text.

    2027-03-01 00:00 job billing all 0 2 * * *
    2027-03-01 00:00 job x all 0 2 * * *
    2027-03-01 01:00 rename x billing<U+200E>
    2027-03-01 03:00 end

It exits with 0 and prints this row twice, byte for byte, which reads as a night billed twice:

    2027-03-01 02:00  billing  all     fired  2027-03-01 02:00:04  b

By rule 12, the line should be refused or the names should look different. Two `job` lines do the
same, and so do names that differ only in which control character they have.

### For the owner to decide
These follow README.md and NOTES.md, but could hurt. I saw each with a job that's due at 02:00 daily.
- **Should `latest` fire only once for an outage, however the nodes come back?** It can fire twice. On
  1 March at 12:00, `crash all` and `clock a -48h`. On 6 March, `recover a b` at 12:00 and `recover c`
  at 12:01. The runs of 4 and 6 March are both `fired late`, 40 s apart. `recover all` under `lose 30%`
  did the same. README.md didn't mention this, and now does.
- **Should there be a way back from a majority that was briefly ahead?** `clock a b 1y` for one minute
  skips a `skip` job's next 365 nights. A `policy` line on the next day waits a year, with no warning,
  while a `rename` shows at once on the rows that were already recorded.
- **Two clocks that are never ahead together can do the same.** `clock a 1y` at 12:00, then
  `clock a 0s` and `clock c 1y` at 12:00:14.100, and `clock c 0s` at 12:01, skips 365 nights.
- **A `skip` job can run days late, and show as `fired`.** With `crash c` and `clock a -72h`, the run
  of 2 March is `fired` on 5 March. With `crash all` at 02:00:04.150 on 1 March, that night's run is
  `fired` at the recovery on 4 March.
- **A `job` line can repeat a night with no warning.** After the 02:00 UTC run, a `job` line at 05:00
  with `in America/New_York` fires again at 07:00.
- **A job that's never due in its zone is accepted with no warning,** and has no rows. One such is
  `*/30 2 8-14 3 */7 in America/New_York`.
