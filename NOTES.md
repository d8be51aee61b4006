# Notes

## Open questions about the spec
- **Does "the policy in force then" mean at the due time, or when it's recorded?** Taken as the due
  time. A policy that's changed in the middle of an outage covers only the due times from then on.
- **When is a due time missed?** Taken as: no leader logged it within its own minute, by that
  leader's clock. So a quick failover misses nothing.
- **Which one does "run the latest" run?** Taken as the last of the missed due times that were under
  that policy. It runs even if the job is also due, on time, in the minute of the recovery.
- **Should a leader whose clock is ahead be believed?** The spec only speaks of one that's behind.
  It is believed, so it fires or skips due times early, and they aren't decided again.

## Rules that must always hold
1. No job fires twice for one due time, even when the new leader's clock is behind.
2. No due time vanishes: each one that the schedulers have passed is recorded as fired or skipped.
3. A job never fires for a time at which it wasn't due.
4. A missed run is treated by the policy in force at its due time, and a run that's on time is never
   skipped.
5. What's committed stays committed, and every node agrees on it, whatever crashes or is lost.
6. Once a majority is up and can talk, the jobs run again.
