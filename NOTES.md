# Notes

## Open questions about the spec
- Should a name with U+2028, U+2029 or U+10FE80 to U+10FEFF be refused outright? Those are neither
  control characters nor default-ignorable, but the table prints each as U+FFFD. To keep rule 14, such
  a name is refused only if an earlier job's or node's name prints the same.
- Should a silent node that comes back just before the heartbeat that ends a wait be able to show that
  the time was later? It can't today, so the fate doesn't depend on which answer comes first. With a
  slow clock among the others, `latest` can then fire twice.

## Rules that must always hold
1. No job fires twice for one due time, even when the schedulers' time goes backwards.
2. No due time vanishes: each one that the schedulers have passed is recorded as fired or skipped.
3. A job never fires for a time at which it wasn't due.
4. A missed run is treated by the policy in force at its due time, and a run that's on time is never
   skipped.
5. What's committed stays committed, and every node agrees on it, whatever crashes or is lost.
6. Once a majority is up and can talk, the jobs run again.
7. No due time is fired or skipped before the clocks of a majority of the nodes have reached it,
   whatever crashes, is lost, comes late or comes twice.
8. While a majority of the nodes have right clocks, are up and can talk over a good network (no loss,
   and a delay of at most 50ms), the other nodes' clocks change no fate. The one exception is when a
   new leader's first answers straddle the end of the due minute.
9. From one `job` line to that job's next, each local date and time that a fixed-time schedule names,
   and that the job's clock newly reaches or passes, belongs to exactly one due time, however clocks
   change or the job moves. The job has no other due times.
10. A move changes no earlier due time or its `LOCAL`, and no other job's.
11. A rename changes no earlier due time or the name that it shows, and no other job's.
12. No two jobs show the same name at one due time.
13. Renames change only the names in the table, and so the order of its rows. A scenario with no
    `rename` prints the same tables as it did before there was that event.
14. No two different names print as the same bytes.
15. Neither a wait of up to 60 s under one leader, nor lines about other jobs, turns a run that's on
    time into a missed one.

## Other rules
- The policy in force is the one at the due time. One that's changed in the middle of an outage
  covers only the due times from then on.
- A due time is missed if it isn't logged or put off within its own minute, by the schedulers' time.
  So a quick failover misses nothing.
- `latest` runs the last of the missed due times that were under that policy. It does so even if the
  job is also due, on time, in the minute of the recovery.
- A run that's logged just before an outage may be committed after it, as `fired`, even under `skip`.
  Under `latest`, the catch-up's run then follows it at once.
- A leader decides as soon as no silent node's clock could change the schedulers' minute. Otherwise
  it puts the run off, asks those nodes again after 2.5 s, and goes on without them once a majority
  has answered a later heartbeat. It waits longer only if their clocks haven't reached the run's
  minute. If the schedulers' time has gone back to an earlier minute, the wait is dropped.
- A run that's put off keeps its fate if the same leader hears from a majority again within 60 s,
  that moment included. After longer, or any new election, even of the same node, it's an outage.
- A silent node that comes back counts by what its clock showed when the wait began. If that makes the
  schedulers' time later, the later time counts. But it has no say once a majority of the others has
  ended the wait, nor in its answer to the first heartbeat after the wait began.
- A reading of a clock counts until the next heartbeat, and not at all if a newer one has overtaken
  it, or if it comes more than 30 s after it was asked for. So two clocks that are ahead one after the
  other can count together if the change falls between their answers. That takes under 5 s on a good
  network, and at most 30 s on a slow one. A run that was put off still needs a majority of such
  readings to have reached its minute.
- A `job`, `policy` or `zone` line starts at the first whole minute at or after it was asked for, by
  the true time. If fast clocks have already recorded that job beyond then, it starts just after the
  job's last record.
- A fixed-time job is due when its clock first reaches or passes a time that its schedule names. Any
  other job is due whenever its clock shows one. `zone` and `policy` keep how far that clock has been.
- A `job` line forgets that, and starts as if the job had always been in the zone that it has in its
  first minute. Of the changes that start in one minute, only the last zone counts, even if they were
  asked for hours apart and fast clocks put them off to the same minute.
- A `rename` starts at the first whole minute at or after its line, by the true time, whatever the
  nodes and their clocks are doing. So it also covers a run that fast clocks recorded early. Of a
  job's renames that start in one minute, only the last shows.
- A renamed job is the same job. It keeps how far its clock has been, and `latest` fires once for an
  outage in which it had several names. A new job that takes its old name inherits nothing.
- A line that only refers to a job or a node is also refused for an invisible character in its name.
- If both of a `rename` line's names are wrong, the message is about the old one.
- A local date may be in the year 10000, in the last hours of 9999 in UTC. It's due like any other.
- The operator's requests wait until there's a leader, and reach it whatever the network does. A run
  is logged after every request so far. One that's on time doesn't wait for them to be committed, and
  a catch-up waits for at most one batch of them.
- A leader sends a heartbeat every 5 s, and looks for due jobs when a majority has answered. A
  follower stands for election after 15 to 30 s of silence. These timers are fixed, and setting a
  clock doesn't move them.
- So a slow network is an outage too. Runs start to be missed at about `delay 20s`, and at `delay 5m`
  hardly anything is committed.
- A crash keeps a node's term, vote, log and clock offset, and loses the rest. The log includes how
  far it's known to be committed, and a snapshot of that part. Disks don't fail.
- Recovering a node that's up, or crashing one that's down, does nothing.
- Events at the same time happen in the file's order, and before the nodes act at that time. A due
  time at exactly the `end` isn't listed, unless fast clocks have recorded it.
- A scenario is refused if a schedule is never due, a date is outside the years 1 to 9999, a clock
  would leave the years 0 to 9999, or it names `leader` or `followers` before any election.
- Any zone is refused on a line dated before 1973, even `UTC`. A job from before then may move later.
- "Never due" goes by the calendar alone. A schedule that only names an hour which its zone leaves out
  is accepted, since the job may move.
- Jobs can't be removed, and the set of nodes is fixed.
