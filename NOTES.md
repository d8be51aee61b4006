# Notes

## Rules that must always hold
1. No job fires twice for one due time, even when the schedulers' time goes backwards.
2. No due time vanishes: each one that the schedulers have passed is recorded as fired or skipped.
3. A job never fires for a time at which it wasn't due.
4. A missed run is treated by the policy in force at its due time, and a run that's on time is never
   skipped.
5. What's committed stays committed, and every node agrees on it, whatever crashes or is lost.
6. Once a majority is up and can talk, the jobs run again.
7. No due time is fired or skipped before the clocks of a majority of the nodes have reached it,
   whatever crashes, is lost, comes late or comes twice.
8. While a majority of the nodes have right clocks, are up and can talk over a good network (no loss,
   and a delay of at most 50ms), the other nodes' clocks change no fate. The one exception is when a
   new leader's first answers straddle the end of the due minute.
9. From one `job` line to that job's next, each local date and time that a fixed-time schedule names,
   and that the job's clock newly reaches or passes, belongs to exactly one due time, however clocks
   change or the job moves. The job has no other due times.
10. A move or a rename changes no earlier due time, nor its `LOCAL` or its name, and no other job's.
    All that a rename changes is the names in the table, and so the order of its rows.
11. No two jobs show the same name at one due time, and no two different names print as the same bytes.
12. A wait of up to 60 s under one leader never turns a run that's on time into a missed one. Nor do
    lines about other jobs, except on a network that loses messages. There they can make an election
    take longer, and a run can be missed in that outage.

## Other rules
These are the ones that neither SPEC.md nor README.md gives.

### Catching up
- `latest` runs the last of the missed due times that were under that policy. It does so even if the
  job is also due, on time, in the minute of the recovery, or if a run that was logged just before the
  outage is only committed then.
- The operator's requests wait until there's a leader, and reach it whatever the network does. A
  catch-up waits for at most one batch of them to be committed.

### Clocks and waits
- A reading of a clock counts until the next heartbeat, and not at all if a newer one has overtaken
  it, or if it comes more than 30 s after it was asked for. So two clocks that are ahead one after the
  other can count together if the change falls between their answers. That takes under 5 s on a good
  network, and at most 30 s on a slow one.
- A leader decides as soon as no silent node's clock could change the schedulers' minute. Until then,
  it asks the silent nodes again 2.5 s after its heartbeat.
- A wait only ends once a majority of the readings that still count have reached the run's minute. If
  the schedulers' time has gone back to an earlier minute, the wait is dropped.
- A wait of exactly 60 s isn't an outage. A new election is one, even if the same node wins it.
- A silent node that comes back counts by what its clock showed when the wait began. If that makes the
  schedulers' time later, the later time counts. But it can't make the time later if it first answers
  at the first heartbeat after the wait began, or once a majority of the others has ended the wait.

### Changes and names
- A `job`, `policy`, `zone` or `rename` line starts at the first whole minute at or after it, by the
  true time. If fast clocks have already recorded the job beyond then, a rename still starts there, and
  covers those runs. The other three start just after the job's last record.
- Changes that fast clocks put off to the same minute count as starting together, even if they were
  asked for hours apart. So only the last one's zone counts.
- `policy` and `rename` keep how far the job's clock has been. `latest` fires once for an outage in
  which the job had several names, and a new job that takes an old name inherits nothing.
- A name with U+2028, U+2029 or U+10FE80 to U+10FEFF, each of which prints as U+FFFD, is refused only
  if an earlier job's or node's name prints the same.
- A line that only refers to a job or a node is also refused for an invisible character in its name.
- If both of a `rename` line's names are wrong, the message is about the old one.
- Jobs can't be removed.

### Nodes
- A leader sends a heartbeat every 5 s, and looks for due jobs when a majority has answered. A
  follower stands for election after 15 to 30 s of silence. These timers are fixed, and setting a
  clock doesn't move them.
- A crash keeps a node's term, vote, log and clock offset, and loses the rest. The log includes how
  far it's known to be committed, and a snapshot of that part. Disks don't fail.
- Recovering a node that's up, or crashing one that's down, does nothing.

### Scenarios
- Events at the same time happen in the file's order, and before the nodes act at that time. A due
  time at exactly the `end` isn't listed, unless fast clocks have recorded it.
- A scenario is refused if a schedule is never due, a date is outside the years 1 to 9999, a clock
  would leave the years 0 to 9999, or it names `leader` or `followers` before any election.
- "Never due" goes by the calendar alone. A schedule that only names an hour which its zone leaves out
  is accepted, since the job may move.
- A job from before 1973, when no line may name a zone, may move to one later.
- A local date may be in the year 10000, in the last hours of 9999 in UTC. It's due like any other.
