# Reviews

## 2027-01-07, of 271f285
Three bugs. None loses a due time or fires one twice. Every input below follows `nodes a b c`, and
uses the default seed.

### What I tried
- 8,200 random scenarios against a separate model in Python, with 1 to 7 nodes, renames, moves, real
  clock changes, cron's rarer forms, outages and bad networks. Every due time, name, policy, `LOCAL`
  and row order matched. So did `LOCAL` in 598 zones, twice a month through 2020.
- 107,000 scenarios with and without a minority's wrong clocks. Fates differed in 24, most of which
  also had other election times. I put those down to the seed's luck. Bug 2 has the same elections.
- Odd text, names, schedules, zones, durations and seeds, the years 1 and 9999, a file that's cut
  short, doubled or linked, the output as input, and a full disk. Nothing panicked.
- Year-long runs with many jobs, changes, failovers and poor networks, and each gap that's documented.

### Bugs
**1. Many changes or failovers take minutes, where seconds would do.** README.md says that a year with
a few jobs takes a few seconds, and a third of a second more for each further job. The totals were
right in each run that finished. All start at 2027-01-01 00:00, and "nightly" is `all 0 2 * * *`.

| Input | Without those events | With them |
|-|-|-|
| 300 nightly jobs for a year. Every 288 s the next job gets `policy jN skip`, so each has one a day | 15 s | stopped after 450 s |
| The same for 30 days, which is 9,300 lines. It takes 1.7 s if each day's lines come together | 1.3 s | 33 s |
| `job tick all * * * * *` for a year. Every ten minutes `crash leader`, and 2 minutes later `recover all` | 5 s | 253 s |
| The same job, with a crash every hour and `recover all` 10 minutes later | 5 s | 46 s |
| One nightly job, `crash all` from 00:01 until five minutes before the year ends, and a `policy` line every ten minutes. It takes 6 s with no outage | 4 s | 162 s |
| One nightly job for two days, with 100,000 `policy` lines a second apart. 20,000 take 1 s, and 40,000 take 24 s | under 1 s | stopped after 120 s |

**2. One wrong clock of three can turn a fired run into a skipped one, on a good network.**

    2027-03-01 01:00 job digest skip 0 2 * * *
    2027-03-01 01:00 clock b 1h
    2027-03-01 01:36 crash all
    2027-03-01 02:00:40 recover all
    2027-03-01 03:00 end

The run is `skipped`. Without the `clock` line it's `fired`, by the same leader in the same second.
Both should agree, by rule 8 in NOTES.md: all three nodes are up, two have right clocks, and the
network is good. It needs a recovery whose first answers come as the due minute ends. Moving the
recovery 2 ms at a time, I found windows up to 50 ms wide with each of three seeds. A slow clock does
it too, and can also turn `skipped` into `fired`.

**3. Two jobs can show the same name at one due time, if the names differ by an invisible mark.**
Here `<U+200E>` stands for that character, which can come along with pasted text.

    2027-03-01 00:00 job billing all 0 2 * * *
    2027-03-01 00:00 job x all 0 2 * * *
    2027-03-01 01:00 rename x billing<U+200E>
    2027-03-01 03:00 end

It exits with 0 and prints this row twice, byte for byte, which reads as a night billed twice:

    2027-03-01 02:00  billing  all     fired  2027-03-01 02:00:04  b

By rule 12, the line should be refused or the names should look different. Two `job` lines do the
same, and so do names that differ only in which control character they have.

### For the owner to decide
These follow README.md and NOTES.md, but could hurt. I saw each with a job that's due at 02:00 daily.
- **Should `latest` fire only once for an outage, however the nodes come back?** It can fire twice. On
  1 March at 12:00, `crash all` and `clock a -48h`. On 6 March, `recover a b` at 12:00 and `recover c`
  at 12:01. The runs of 4 and 6 March are both `fired late`, 40 s apart. `recover all` under `lose 30%`
  did the same. README.md didn't mention this, and now does.
- **Should there be a way back from a majority that was briefly ahead?** `clock a b 1y` for one minute
  skips a `skip` job's next 365 nights. A `policy` line on the next day waits a year, with no warning,
  while a `rename` shows at once on the rows that were already recorded.
- **Two clocks that are never ahead together can do the same.** `clock a 1y` at 12:00, then
  `clock a 0s` and `clock c 1y` at 12:00:14.100, and `clock c 0s` at 12:01, skips 365 nights.
- **A `skip` job can run days late, and show as `fired`.** With `crash c` and `clock a -72h`, the run
  of 2 March is `fired` on 5 March. With `crash all` at 02:00:04.150 on 1 March, that night's run is
  `fired` at the recovery on 4 March.
- **A `job` line can repeat a night with no warning.** After the 02:00 UTC run, a `job` line at 05:00
  with `in America/New_York` fires again at 07:00.
- **A job that's never due in its zone is accepted with no warning,** and has no rows. One such is
  `*/30 2 8-14 3 */7 in America/New_York`.

## 2027-01-07, of c5ecee7
The same code as above, so those bugs still stand. Three more, each of which skips a run that should
have fired. None loses a row or fires one twice. Every input below follows `nodes a b c`, and uses the
default seed, unless it says otherwise.

### What I tried
- Lines that arrive while the leader is busy, and each way that the wait for a silent node can end.
- Delays from 2 s to 20 s with 3 to 15 nodes, and lossy networks with and without a wrong clock.
- 22,317 changes of the clocks in 447 zones, against a model in Python: all from 1973 to 2037, and
  eight years up to 9999. All matched but 264 in ten zones, nearly all of those from November 2026 on
  or in Chisinau. Python had the edition 2025b, so I take them as newer rules, but couldn't check that.
- Years with up to 31 nodes, 10 million rows, `lose 90%`, `delay 30d` and clocks decades out. All
  finished, in at most 90 s. Other line endings, huge durations and `?` in a schedule. Nothing panicked.

### Bugs
**1. A stream of lines about other jobs makes a healthy cluster skip a run.** Here a script adds 180
jobs, one a second, none of which is due.

    2027-03-01 01:00 job digest skip 0 2 * * *
    2027-03-01 01:00 delay 2s
    2027-03-01 01:59:00 job j0 all @yearly
    2027-03-01 01:59:01 job j1 all @yearly
    (and so on, up to j179 at 02:01:59)
    2027-03-01 03:00 end

`digest` is `skipped`, at 02:01:18. It should be `fired`, as it is at 02:00:04 without those lines.
There's no outage: every node is up, the clocks are right, nothing is lost, and one leader commits all
along. README.md says that a new schedule changes no other job, and NOTES.md that runs start to be
missed at about `delay 20s`. `policy` lines do the same. Of 100 seeds, this many skip the run, and none
does without the lines:

| | `delay 2s` | `delay 5s` |
|-|-|-|
| Three nodes | 7 | 89 |
| Five nodes | 68 | 100 |

It lasts as long as the lines do. At `delay 5s`, an hour of them skips 51 runs of an every-minute job.
I didn't see it at the default 50ms, even with 200 lines a second.

**2. A run that was put off can be skipped if one heartbeat is lost.**

    2027-03-01 01:00 job digest skip 0 2 * * *
    2027-03-01 01:00 clock b 1h
    2027-03-01 01:30 crash all
    2027-03-01 02:00:30 recover a b
    2027-03-01 02:00:56 lose 100%
    2027-03-01 02:00:59 lose 0%
    2027-03-01 03:00 end

The run is put off at 02:00:52, to wait for `c`, and is `skipped` at 02:01:08. It should be `fired`, as
it is without the loss or without the `clock` line. NOTES.md says that such a run keeps its fate, and
waits longer only if the schedulers' time has gone back. README.md says that it waits one heartbeat.

It needs no special timing on a poor network. These are the skipped runs of `job t skip * * * * *` in
a week, from 2027-03-01 00:00, with `c` down throughout. The schedulers' time is right in both columns.

| | Right clocks | `clock b 1h` |
|-|-|-|
| `lose 20%` | 10 | 145 |
| `lose 30%` | 186 | 1,216 |
| `delay 10s` | 1 | 86 |

**3. A run that was put off can be skipped if the silent node comes back.**

    2027-03-01 01:00 job digest skip 0 2 * * *
    2027-03-01 01:00 clock b 1h
    2027-03-01 01:30 crash all
    2027-03-01 02:00:36 recover a b
    2027-03-01 02:01 recover c
    2027-03-01 03:00 end

The run is put off at 02:00:58, and is `skipped` at 02:01:01. If `c` stays down, it's `fired` at
02:01:03, by the same leader. It should be `fired` both times, since by NOTES.md it keeps the fate that
it had when it was put off. The network is good, and any first recovery from 02:00:34.6 to 02:00:37
does it. That's 2.5 s, where the last review's bug 2 had 50 ms.

### For the owner to decide
These follow README.md and NOTES.md, but could hurt.
- **Should `recover leader` bring back the node that `crash leader` stopped?** Ten minutes later
  `leader` is its successor, so the line does nothing, with no warning. With `crash leader` at 00:10,
  `recover leader` at 00:20 and `crash a` at 01:00, two nodes are down and every night is `pending`.
- **Should a run that's fired early say so?** After `clock all 3d` at 01:00 on 1 March, the run of
  3 March under `all` reads `fired late`, though it was committed two days before it was due.
- **Should "runs start to be missed at about `delay 20s`" hold for more than three nodes?** At that
  delay three nodes miss 2% of their runs, five 17%, seven 43% and nine 74%. With two of five down,
  the first is missed at `delay 8s`.
- **Is half a kilobyte of memory for each row too much?** Ten every-minute jobs take 2.7 GB for a year,
  and twenty take 5.4 GB. README.md gives only the time.
