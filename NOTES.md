# Notes

## Open questions about the spec
- **Does "the policy in force then" mean at the due time, or when it's recorded?** Taken as the due
  time. A policy that's changed in the middle of an outage covers only the due times from then on.
- **When is a due time missed?** Taken as: no leader logged it within its own minute, by that
  leader's clock. So a quick failover misses nothing.
- **Which one does "run the latest" run?** Taken as the last of the missed due times that were under
  that policy. It runs even if the job is also due, on time, in the minute of the recovery.
- **Should a leader whose clock is ahead be believed?** The spec only speaks of one that's behind.
  It is believed, so it fires or skips due times early, and they aren't decided again.

## Rules that must always hold
1. No job fires twice for one due time, even when the new leader's clock is behind.
2. No due time vanishes: each one that the schedulers have passed is recorded as fired or skipped.
3. A job never fires for a time at which it wasn't due.
4. A missed run is treated by the policy in force at its due time, and a run that's on time is never
   skipped.
5. What's committed stays committed, and every node agrees on it, whatever crashes or is lost.
6. Once a majority is up and can talk, the jobs run again.

## Other rules
- A fate is decided when it's logged. If the majority is lost between logging a run and committing
  it, the run may be committed after the outage, still as `fired`, even under `skip`. A leader only
  logs just after a majority has answered it, which keeps that window to about one round trip.
- A rule starts at the first whole minute at or after it was asked for, by the true time. If a fast
  clock has already recorded that job beyond then, it starts just after the job's last record.
- The operator's requests wait until there's a leader, and reach it whatever the network does.
- A leader sends a heartbeat every 5 s, and looks for due jobs when a majority has answered. A
  follower stands for election after 15 to 30 s of silence. Setting a clock doesn't move these.
- A crash keeps a node's term, vote, log and clock offset, and loses the rest. Disks don't fail.
- Recovering a node that's up, or crashing one that's down, does nothing.
- Events at the same time happen in the file's order, and before the nodes act at that time. A due
  time at exactly the `end` isn't listed, unless a fast clock has recorded it.
- A scenario is refused if a schedule is never due, a date is outside the years 1 to 9999, a clock
  would leave the years 0 to 9999, or it names `leader` or `followers` before any election.
- Jobs can't be removed, and the set of nodes is fixed.
