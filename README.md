# jobcal: a replicated job calendar

jobcal shows what becomes of recurring jobs, such as nightly billing, when the schedulers that run
them crash, lose touch or have wrong clocks. It's a simulation, and starts no real jobs.

The schedulers are the nodes of a cluster. They elect a leader by Raft, and the leader records each
run in a log, which it copies to the others. An entry is *committed* once the leader knows that a
majority has it. After an outage, the new leader works out what was missed and applies each job's
policy. So a failover neither repeats a run nor silently skips one.

## Running it
You write a scenario of jobs and faults, and the command prints every due time and its fate. To build
it and run the example, type this in the project's top folder:

    stet build
    tmp/main examples/outage.txt

That scenario is:

    # Three nightly jobs, one for each policy, and a bad week.
    nodes ada bo cy

    2027-03-01 00:00 job billing all    0 2 * * *
    2027-03-01 00:00 job backup  latest 0 2 * * *
    2027-03-01 00:00 job digest  skip   0 2 * * *

    # Just after Monday's runs, a node whose clock is an hour behind takes over.
    2027-03-01 02:10 clock followers -1h
    2027-03-01 02:10 crash leader
    2027-03-01 09:00 clock all 0s

    # Everything is down for three nights. Before the third, the team changes digest's policy.
    2027-03-01 22:00 crash all
    2027-03-03 12:00 policy digest all
    2027-03-04 09:30 recover all

    # The leader is cut off, and the other two carry on over a poor network.
    2027-03-05 01:00 isolate leader
    2027-03-05 01:00 lose 10%
    2027-03-05 12:00 end

It prints:

    DUE               JOB      POLICY  FATE        COMMITTED            BY
    2027-03-01 02:00  backup   latest  fired       2027-03-01 02:00:04  bo
    2027-03-01 02:00  billing  all     fired       2027-03-01 02:00:04  bo
    2027-03-01 02:00  digest   skip    fired       2027-03-01 02:00:04  bo
    2027-03-02 02:00  backup   latest  skipped     2027-03-04 09:30:16  ada
    2027-03-02 02:00  billing  all     fired late  2027-03-04 09:30:16  ada
    2027-03-02 02:00  digest   skip    skipped     2027-03-04 09:30:16  ada
    2027-03-03 02:00  backup   latest  skipped     2027-03-04 09:30:16  ada
    2027-03-03 02:00  billing  all     fired late  2027-03-04 09:30:16  ada
    2027-03-03 02:00  digest   skip    skipped     2027-03-04 09:30:16  ada
    2027-03-04 02:00  backup   latest  fired late  2027-03-04 09:30:16  ada
    2027-03-04 02:00  billing  all     fired late  2027-03-04 09:30:16  ada
    2027-03-04 02:00  digest   all     fired late  2027-03-04 09:30:16  ada
    2027-03-05 02:00  backup   latest  fired       2027-03-05 02:00:02  cy
    2027-03-05 02:00  billing  all     fired       2027-03-05 02:00:02  cy
    2027-03-05 02:00  digest   all     fired       2027-03-05 02:00:02  cy

    15 due times: 6 fired, 5 fired late, 4 skipped, 0 pending

A due time is missed if, within its minute, no leader logs it or puts it off (see Clocks). The job's
policy then decides: `all` fires each missed run, `latest` fires only the last, and `skip` fires none.
That gives each row one of four fates:

| Fate | What it means |
|-|-|
| `fired` | The run was on time. |
| `fired late` | The run was missed, and its policy fired it anyway. |
| `skipped` | The run was missed, and its policy left it out. |
| `pending` | The schedulers hadn't passed it by the end, because they were down or their time was behind. |

`COMMITTED` is the true time at which that was committed, whatever the nodes' clocks showed, and `BY`
is the leader that committed it.

With no file, the scenario is read from standard input. `--elections` also lists the leaders, and
`--seed N` draws other timeouts and network luck. The same scenario and seed always print the same.
The exit code is 1 for a mistake in the scenario, 2 for a bad option or a file that can't be read, and
3 if the output can't be written.

## Scenarios
The first line names the nodes. Each other line is a date, a time and an event, in order of time.
Those times are in UTC, and may have seconds, as in `02:00:04.250`. A word that starts with `#`
begins a comment.

| Event | What it does |
|-|-|
| `job NAME POLICY SCHEDULE` | Adds a job, or replaces its policy and schedule. A schedule is cron's five fields, or a word such as `@daily`. It's read in UTC, even if the job had a zone |
| `job NAME POLICY SCHEDULE in ZONE` | The same, but the whole schedule, days included, is read by that zone's clock |
| `policy NAME POLICY` | Changes a job's policy, for its due times from then on, and keeps its zone |
| `zone NAME ZONE` | Moves a job to a zone from then on, and keeps its schedule and policy |
| `rename OLD NEW` | Lists a job's due times under a new name from then on, and keeps its schedule, policy and zone |
| `crash NODES`, `recover NODES` | Stops nodes, or starts them again from what they had saved |
| `clock NODES OFFSET` | Sets clocks this far from the true time, such as `-3h`, `90s` or `0s` |
| `isolate NODES`, `heal` | Lets these nodes talk only to each other, or joins all nodes again |
| `lose 20%`, `repeat 5%` | Loses or repeats this share of messages. Both start at 0% |
| `delay 2s` | Delays each message by up to this long. It starts at 50ms |
| `end` | Ends the scenario |

`NODES` is one or more of: a node's name, `leader` (the winner of the latest term that has had
one), `followers` (all the others) and `all`.

A job's or a node's name can't have a control character, or an invisible one that Unicode calls
default-ignorable, such as U+200E. Nor may two names print as the same bytes. Visible letters that only
look alike, such as the Latin and the Cyrillic `a`, still make different names.

A run that's on time never waits for `job`, `policy` or `zone` lines about other jobs, however many
keep coming. NOTES.md has the finer points.

## Renaming a job
After `rename OLD NEW`, later lines call the job `NEW`, and `OLD` is free: a `job` line with it adds a
new job, and any job may be renamed to it. The line is refused if no job has the name `OLD`, or if any
job has the name `NEW`.

A row shows the name that its job had at the due time, whenever the run was recorded, and also if it's
pending. So a rename at 02:00:00 covers the 02:00 run, and one at 02:00:01 doesn't. Rows with the same
due time are in order of those names. Of a job's renames that start in the same minute, only the last
name shows, so two jobs can swap names by way of a third.

## Local time
`ZONE` is an exact IANA name, such as `Europe/Berlin` or `UTC`, on a line dated 1973 or later. The
zone rules are IANA's edition **2026f**, which is built in. The machine's zone and its zone files
aren't used, so newer rules need a new build.

If any line names a zone, the table has a column `LOCAL` after `DUE`. It shows the due time in the
zone that the job had then, as in `2027-03-14 03:00 -04:00`. The other times stay in UTC.

A schedule is *fixed-time* if neither its minute nor its hour begins with `*`. Every `@` word but
`@hourly` is.
- A fixed-time job is due when its clock first reaches or passes a date and time that it names. So a
  repeated time is due only the first time, and times that are jumped over are due once, at the jump.
  The day that counts is the named time's.
- Any other job follows what its clock shows. It's due both times in a repeated hour, and never in a
  missing one.

A move changes the job's clock, under the same rules. Going west, a fixed-time job isn't due again for
times that it has reached. Going east over times that it hadn't, it's due once, as the move starts. Of
a job's changes that start in the same minute, only the last zone counts.

**Move a job with `zone`, and not with a new `job` line, which can repeat or lose a night.** A `job`
line starts afresh, as if the job had always been in the zone that it has in that first minute. Say a
job ran at 02:00 UTC, and at 05:00 a `job` line puts it in New York. It runs again at 07:00, which is
02:00 there. After `zone`, it waits for the next night.

## Clocks
Which due times are reached, on time or missed goes by **the schedulers' time**: the latest time that
the clocks of a majority of all the nodes have reached. With three nodes in touch that's the middle
clock, with four the second earliest, with two the earlier, and a lone node goes by its own. The
leader's clock counts as one, and it learns the others from the answers to its heartbeats. A node
that's down or cut off has no say.

If a silent node's clock could matter, the leader puts a run off until that node answers, or a majority
answers a later heartbeat. The run is decided by the schedulers' time when the wait began, so the wait
doesn't make it late. But a wait of more than 60 s, or a new election, is an outage.

## Limits
Nobody can tell which clocks are right, which has these effects:
- **A majority that's ahead is believed.** Runs are fired or skipped early, and aren't decided again.
- **A run that fast clocks fire early can read `fired late`.** If the clocks jump past its minute, it
  counts as missed, though `COMMITTED` is before `DUE`.
- **A run can read `fired` though it's days late,** even under `skip`. That happens if the schedulers'
  time is behind, or if the run was decided just before an outage and committed after it.
- **If only two of three nodes are up, the slower clock holds the jobs back.** So does the slowest of
  any bare majority.
- **`latest` can fire twice for one outage,** if a node with a slow clock is back before one with a
  right clock.
- **One wrong clock can change a fate if a new leader's first answers straddle the end of the due
  minute.** The run is then on time or missed by which answers came before that moment. On a good
  network, that window is about 50ms.

A poor network can make runs be missed while every node is up:
- **A slow network is an outage too, and larger clusters suffer more.** At `delay 20s`, an every-minute
  job missed about 2% of a week's runs with three nodes, 16% with five and 47% with seven. At
  `delay 5m`, hardly anything is committed.
- **On a network that loses messages, lines about other jobs can cost a run.** They're more entries to
  copy, so they change the network's luck and can make an election take longer. A run can be missed in
  that outage.

When you write a scenario, keep these in mind:
- **After a failover, `recover leader` does nothing.** `leader` is the latest winner, and no longer the
  node that `crash leader` stopped. Write `recover all`, or name the node.
- **Each row takes a little over half a kilobyte of memory,** and an every-minute job has 525,600 rows
  in a year.
- **A simulated year with a few jobs takes a few seconds.** Each further job adds about a third of a
  second. Changes and failovers add time only in step with their number.

## How sure it is
### What's proved
These hold of the code that runs, for any number of nodes, and whatever crashes, is lost, comes late
or comes twice. A *record* is a committed decision to fire or skip one due time. A *rule* is what a
`job`, `policy` or `zone` line asks for, and a *catch-up* is one entry of the log that decides missed
runs.

The log and its records:
- The nodes agree. No election has two winners, and no two nodes commit different things at one place
  in the log. What's committed stays committed.
- Each due time that the log has passed has exactly one record, and there are no other records. None
  ever changes, even if the schedulers' time goes backwards.
- No due time is fired or skipped before the clocks of a majority of the nodes have reached it.
- Each record follows the policy that was in force at its due time. A run that's logged on time is
  never skipped. Of the missed runs in one catch-up, `all` fires each, `skip` fires none, and `latest`
  fires just the last.
- The pending runs are just the due times before `end` that the log hasn't passed.

What a leader does:
- It logs a rule or a run only if a majority, itself included, has answered since its last heartbeat.
  At each heartbeat, it forgets the other nodes' clocks.
- It decides runs only up to a *safe time*, which a majority's clocks had reached when it last read
  them. A safe time is either the schedulers' time, when no silent node could change that, or the time
  of a wait that's over. It's never past a run that's still put off.
- Once a majority has answered and its whole log is committed, it logs every run up to a safe time.
- If it's only waiting for rules to be committed, it still logs each run that's on time by the rules
  that are committed already.
- It logs each run after all the rules that have been asked for.

Changes, zones and names:
- A rule applies from its date, or from just after its job's last record if that's later. It changes
  no earlier due time, nor its policy or zone, and no other job.
- From one `job` line to the next, a fixed-time job is due just when its clock first reaches or passes
  a time that its schedule names. That happens once for each such time, however clocks change or the
  job moves.
- Any other job is due just when its clock shows a time that its schedule names. So is a fixed-time job
  that has only been in UTC.
- A rename gives its job the new name from its minute on, and frees the old one. It changes no earlier
  minute's name, and no other job's.
- A free name that's added gets a new job, and no two jobs have the same name in one minute.

### Where the proofs stop
- They say that nothing wrong is committed, and not that anything is.
- They're about each catch-up, and one outage can have several.
- A clock has "reached" a time if it has ever shown it, even if it was corrected later.
- "On time" goes by the clocks as the leader last read them, or as they were when it put the run off.
  It doesn't go by the true time, or by when the run is committed.
- Names count as different if any character is, however they print.
- They assume that a node keeps its term, vote and log through a crash, with a snapshot of the part
  that it knew to be committed, and that the set of nodes is fixed.
- They're about simulations that finish. One could still be slow, run out of memory, or stop at a bad
  index or an overflow. So `stet prove` lists two of the calendar's functions as assumed to return.

Four things are proved never to happen, and every run also checks for them and would panic. They are
two leaders in one term, two different entries committed at one place, a committed entry that's
dropped, and records that don't follow from the log before them.

### What's only tested
- A leader is elected, and the jobs run again once a majority is back.
- The scenario is read rightly, and each event does what the table above says. That includes the minute
  in which a change starts, what `policy` and `zone` keep, and that only a `job` line starts afresh.
- Each schedule names the right times and is rightly taken as fixed-time or not, and each zone's clock
  shows the right time.
- Rules take effect once each and in order. They count toward `pending` if no leader had committed them
  by the end.
- The timers go off when they should, a run is put off when it should be, and it then keeps its fate
  for 60 s. That includes what a returning node's clock counts as.
- An old reading stops counting once its clock is corrected. NOTES.md says how soon.
- On a good network, a minority's clocks change no fate, within the limits above. `latest` then fires
  once for an outage if the nodes come back together.
- Renames change no due time or fate, and different names print differently.
- The printed table is right, with `LOCAL`, each row's name and their order.
- Long and busy scenarios finish in good time.

Random scenarios mix crashes, splits, clock jumps, lost, late or repeated messages, renames, and
changes of policy, schedule and zone, and end either in calm or in trouble. Their tables are compared
with a separate model, which takes from the run only how far fast clocks had recorded each job, at each
change and at the end. Random moves around real changes of the clocks are compared with a model that
goes a minute at a time.

To check all of this, run `stet prove --thorough` and then `stet test --thorough --scripts`.

## The code
The modules are in src/. Those that make up a node use no real clock or network:
- `scheduler` is one node, and joins the others in this list. `raft` keeps its log, and `timer` says
  when it wakes.
- `agenda` is its copy of the `calendar`, with a memory of the minutes in which nothing is due.
- `timekeeper` keeps what it has read of the `clocks`, and the `waits` of the runs that it has put off.
- `planner` chooses what a leader logs next, and `job` gives each due time its fate.
- A job's `timeline` works out its due times from each rule's `schedule` and `time_zone`.
  `timeline_proofs` shows that they follow the job's clock.

`scenario` reads the input, and `spelling` says which names it may use. `simulation` drives the nodes
over a `network`, `audit` collects what they commit in a `history`, and `report` prints it by way of
`layout`. The nodes know a job only by an id, and never hear of a rename. The parser keeps each job's
`names` over time, and `report` looks them up.

A module's tests are beside it. src/cases/ has scenarios with the tables that they print, by subject,
and src/whole_program.tests has the random scenarios and their model. The scripts in test/ run the built
program on the example and on long scenarios.

The proof of agreement has three layers, none of which runs:
1. `raft_rules` says what one step of a node may do and send, and `replay` says what a log means.
   Each step of a `scheduler` is proved to keep to both. A change to how a node works needs no more
   than that, as long as it keeps those rules.
2. `agreement` says what stays true of a cluster, and that this makes its nodes agree.
   `agreement_steps` proves that every step which keeps the rules keeps it true.
3. `simulation_proofs` applies that to the simulation, whose type has the claims that result.

`clock_proofs` builds on those, to follow each reading from its clock to the committed records.
