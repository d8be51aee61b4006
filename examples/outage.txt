# Three nightly jobs, one for each policy, and a bad week.
nodes ada bo cy

2027-03-01 00:00 job billing all    0 2 * * *
2027-03-01 00:00 job backup  latest 0 2 * * *
2027-03-01 00:00 job digest  skip   0 2 * * *

# Just after Monday's runs, a node whose clock is an hour behind takes over.
2027-03-01 02:10 clock followers -1h
2027-03-01 02:10 crash leader
2027-03-01 09:00 clock all 0s

# Everything is down for three nights. Before the third, the team changes digest's policy.
2027-03-01 22:00 crash all
2027-03-03 12:00 policy digest all
2027-03-04 09:30 recover all

# The leader is cut off, and the other two carry on over a poor network.
2027-03-05 01:00 isolate leader
2027-03-05 01:00 lose 10%
2027-03-05 12:00 end
