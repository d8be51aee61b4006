# Notes

## Open questions about the spec
- **Does "the policy in force then" mean at the due time, or when it's recorded?** Taken as the due
  time. A policy that's changed in the middle of an outage covers only the due times from then on.
- **When is a due time missed?** Taken as: no leader logged it within its own minute, by that
  leader's clock. So a quick failover misses nothing.
- **Which one does "run the latest" run?** Taken as the last of the missed due times that were under
  that policy. It runs even if the job is also due, on time, in the minute of the recovery.
- **Should a leader whose clock is ahead be believed?** The spec only speaks of one that's behind.
  It is believed, so it fires or skips due times early, and they aren't decided again. One minute of
  `clock leader 1y` skips a year of a nightly `skip` job. The alternative is for a leader to go no
  further than a majority's clocks, which would let slow followers make its runs late.
- **May a run that was logged just before an outage fire after it, even under `skip`?** It does, and
  is printed as `fired`, with the later time under `COMMITTED`. Under `latest`, the catch-up's run
  follows it at once. A fate is decided when it's logged, and the next leader can't tell whether the
  entry was committed. A leader only logs just after a majority has answered it, so the outage has to
  start within about one round trip. The alternative is to commit a run first, and start it only if
  it's still on time, which would leave some runs with an unknown fate.

## Rules that must always hold
1. No job fires twice for one due time, even when the new leader's clock is behind.
2. No due time vanishes: each one that the schedulers have passed is recorded as fired or skipped.
3. A job never fires for a time at which it wasn't due.
4. A missed run is treated by the policy in force at its due time, and a run that's on time is never
   skipped.
5. What's committed stays committed, and every node agrees on it, whatever crashes or is lost.
6. Once a majority is up and can talk, the jobs run again.

## Other rules
- A rule starts at the first whole minute at or after it was asked for, by the true time. If a fast
  clock has already recorded that job beyond then, it starts just after the job's last record.
- The operator's requests wait until there's a leader, and reach it whatever the network does.
- A leader sends a heartbeat every 5 s, and looks for due jobs when a majority has answered. A
  follower stands for election after 15 to 30 s of silence. Setting a clock doesn't move these.
- So a slow network is an outage too. Runs start to be missed at about `delay 20s`, and at `delay 5m`
  hardly anything is committed.
- A crash keeps a node's term, vote, log and clock offset, and loses the rest. Disks don't fail.
- Recovering a node that's up, or crashing one that's down, does nothing.
- Events at the same time happen in the file's order, and before the nodes act at that time. A due
  time at exactly the `end` isn't listed, unless a fast clock has recorded it.
- A scenario is refused if a schedule is never due, a date is outside the years 1 to 9999, a clock
  would leave the years 0 to 9999, or it names `leader` or `followers` before any election.
- Jobs can't be removed, and the set of nodes is fixed.
