// What the command prints for jobs that are renamed, and which names it refuses.
import server/scenarios
import /src/main { expect_refusal, expect_table }

with scenarios

test "a renamed job's later due times show its new name, and are sorted by that" {
  events = """
    2027-03-01 00:00 job billing all 0 2 * * *
    2027-03-01 00:00 job digest skip 0 2 * * *
    2027-03-01 12:00 rename billing eu-billing
    2027-03-03 12:00 end
    """
  output = """
    DUE               JOB         POLICY  FATE   COMMITTED            BY
    2027-03-01 02:00  billing     all     fired  2027-03-01 02:00:04  bo
    2027-03-01 02:00  digest      skip    fired  2027-03-01 02:00:04  bo
    2027-03-02 02:00  digest      skip    fired  2027-03-02 02:00:04  bo
    2027-03-02 02:00  eu-billing  all     fired  2027-03-02 02:00:04  bo
    2027-03-03 02:00  digest      skip    fired  2027-03-03 02:00:04  bo
    2027-03-03 02:00  eu-billing  all     fired  2027-03-03 02:00:04  bo

    6 due times: 6 fired, 0 fired late, 0 skipped, 0 pending
    """
  expect_table(events, output)
}

test "a rename covers a due time at its own moment, but not one a second before" {
  events = """
    2027-03-01 00:00 job backup latest 0 2 * * *
    2027-03-01 00:00 job digest skip 0 2 * * *
    2027-03-01 02:00:00 rename backup snapshot
    2027-03-01 02:00:01 rename digest news
    2027-03-02 12:00 rename snapshot backup
    2027-03-03 12:00 end
    """
  output = """
    DUE               JOB       POLICY  FATE   COMMITTED            BY
    2027-03-01 02:00  digest    skip    fired  2027-03-01 02:00:04  bo
    2027-03-01 02:00  snapshot  latest  fired  2027-03-01 02:00:04  bo
    2027-03-02 02:00  news      skip    fired  2027-03-02 02:00:04  bo
    2027-03-02 02:00  snapshot  latest  fired  2027-03-02 02:00:04  bo
    2027-03-03 02:00  backup    latest  fired  2027-03-03 02:00:04  bo
    2027-03-03 02:00  news      skip    fired  2027-03-03 02:00:04  bo

    6 due times: 6 fired, 0 fired late, 0 skipped, 0 pending
    """
  expect_table(events, output)
}

test "a renamed job keeps its schedule, policy and zone, and later lines use its new name" {
  events = """
    2027-03-01 00:00 job billing all 0 2 * * * in Europe/Berlin
    2027-03-01 12:00 rename billing billing-eu
    2027-03-02 12:00 policy billing-eu latest
    2027-03-02 12:00 zone billing-eu Europe/Helsinki
    2027-03-03 12:00 job billing-eu skip 0 4 * * *
    2027-03-04 12:00 end
    """
  output = """
    DUE               LOCAL                    JOB         POLICY  FATE   COMMITTED            BY
    2027-03-01 01:00  2027-03-01 02:00 +01:00  billing     all     fired  2027-03-01 01:00:04  bo
    2027-03-02 01:00  2027-03-02 02:00 +01:00  billing-eu  all     fired  2027-03-02 01:00:04  bo
    2027-03-03 00:00  2027-03-03 02:00 +02:00  billing-eu  latest  fired  2027-03-03 00:00:04  bo
    2027-03-04 04:00  2027-03-04 04:00 +00:00  billing-eu  skip    fired  2027-03-04 04:00:04  bo

    4 due times: 4 fired, 0 fired late, 0 skipped, 0 pending
    """
  expect_table(events, output)
}

test "a rename in an outage goes by the due time, for late, skipped and pending runs" {
  events = """
    2027-03-01 00:00 job billing all 0 2 * * *
    2027-03-01 00:00 job digest skip 0 2 * * *
    2027-03-01 00:00 crash all
    2027-03-01 12:00 rename billing billing-eu
    2027-03-01 12:00 rename digest news
    2027-03-02 09:30 recover all
    2027-03-02 22:00 crash all
    2027-03-03 12:00 rename news alerts
    2027-03-04 12:00 end
    """
  output = """
    DUE               JOB         POLICY  FATE        COMMITTED            BY
    2027-03-01 02:00  billing     all     fired late  2027-03-02 09:30:21  cy
    2027-03-01 02:00  digest      skip    skipped     2027-03-02 09:30:21  cy
    2027-03-02 02:00  billing-eu  all     fired late  2027-03-02 09:30:21  cy
    2027-03-02 02:00  news        skip    skipped     2027-03-02 09:30:21  cy
    2027-03-03 02:00  billing-eu  all     pending
    2027-03-03 02:00  news        skip    pending
    2027-03-04 02:00  alerts      skip    pending
    2027-03-04 02:00  billing-eu  all     pending

    8 due times: 0 fired, 2 fired late, 2 skipped, 4 pending
    """
  expect_table(events, output)
}

test "a `job` line with a freed name adds a new job" {
  events = """
    2027-03-01 00:00 job billing all 0 2 * * *
    2027-03-01 12:00 rename billing billing-old
    2027-03-01 12:00 job billing latest 0 3 * * *
    2027-03-02 12:00 policy billing skip
    2027-03-03 12:00 end
    """
  output = """
    DUE               JOB          POLICY  FATE   COMMITTED            BY
    2027-03-01 02:00  billing      all     fired  2027-03-01 02:00:04  bo
    2027-03-02 02:00  billing-old  all     fired  2027-03-02 02:00:04  bo
    2027-03-02 03:00  billing      latest  fired  2027-03-02 03:00:04  bo
    2027-03-03 02:00  billing-old  all     fired  2027-03-03 02:00:04  bo
    2027-03-03 03:00  billing      skip    fired  2027-03-03 03:00:04  bo

    5 due times: 5 fired, 0 fired late, 0 skipped, 0 pending
    """
  expect_table(events, output)
}

test "two jobs can swap names in one minute, by way of a third" {
  events = """
    2027-03-01 00:00 job blue all 0 2 * * *
    2027-03-01 00:00 job green skip 0 3 * * *
    2027-03-02 01:59:10 rename blue spare
    2027-03-02 01:59:20 rename green blue
    2027-03-02 01:59:30 rename spare green
    2027-03-02 12:00 end
    """
  output = """
    DUE               JOB    POLICY  FATE   COMMITTED            BY
    2027-03-01 02:00  blue   all     fired  2027-03-01 02:00:04  bo
    2027-03-01 03:00  green  skip    fired  2027-03-01 03:00:04  bo
    2027-03-02 02:00  green  all     fired  2027-03-02 02:00:04  bo
    2027-03-02 03:00  blue   skip    fired  2027-03-02 03:00:04  bo

    4 due times: 4 fired, 0 fired late, 0 skipped, 0 pending
    """
  expect_table(events, output)
}

test "a rename to a name that's taken is refused" {
  input = """
    nodes ada bo cy
    2027-03-01 00:00 delay 0s
    2027-03-01 00:00 job billing all 0 2 * * *
    2027-03-01 00:00 job digest skip 0 2 * * *
    2027-03-01 12:00 rename billing digest
    2027-03-02 12:00 end
    """
  expect_refusal(input, "line 5: there's already a job named `digest`")
}

test "a renamed job's old name is unknown" {
  input = """
    nodes ada bo cy
    2027-03-01 00:00 delay 0s
    2027-03-01 00:00 job billing all 0 2 * * *
    2027-03-01 12:00 rename billing invoices
    2027-03-01 12:00 policy billing skip
    2027-03-02 12:00 end
    """
  expect_refusal(input, "line 5: there's no job named `billing`")
}

test "a rename covers a run that fast clocks fired early, so its old name is free then" {
  events = """
    2027-03-01 00:00 job billing all 0 2 * * *
    2027-03-01 00:30 clock all 1h
    2027-03-01 01:10 clock all 0s
    2027-03-01 01:20 rename billing billing-old
    2027-03-01 01:20 job billing skip 0 2 * * *
    2027-03-01 12:00 end
    """
  output = """
    DUE               JOB          POLICY  FATE   COMMITTED            BY
    2027-03-01 02:00  billing      skip    fired  2027-03-01 02:00:04  bo
    2027-03-01 02:00  billing-old  all     fired  2027-03-01 01:00:04  bo

    2 due times: 2 fired, 0 fired late, 0 skipped, 0 pending
    """
  expect_table(events, output)
}

test "`latest` fires once for a job that's renamed in an outage, and once for its namesake" {
  events = """
    2027-03-01 00:00 job backup latest 0 2 * * *
    2027-03-01 00:00 crash all
    2027-03-01 12:00 rename backup snapshot
    2027-03-01 12:00 job backup latest 0 3 * * *
    2027-03-02 09:30 recover all
    2027-03-02 12:00 end
    """
  output = """
    DUE               JOB       POLICY  FATE        COMMITTED            BY
    2027-03-01 02:00  backup    latest  skipped     2027-03-02 09:30:21  cy
    2027-03-02 02:00  snapshot  latest  fired late  2027-03-02 09:30:21  cy
    2027-03-02 03:00  backup    latest  fired late  2027-03-02 09:30:21  cy

    3 due times: 0 fired, 2 fired late, 1 skipped, 0 pending
    """
  expect_table(events, output)
}

test "a job that has gone west repeats no time under a new name" {
  events = """
    2027-03-01 00:00 job billing all 0 2 * * *
    2027-03-01 03:00 zone billing America/New_York
    2027-03-01 04:00 rename billing billing-us
    2027-03-02 12:00 end
    """
  output = """
    DUE               LOCAL                    JOB         POLICY  FATE   COMMITTED            BY
    2027-03-01 02:00  2027-03-01 02:00 +00:00  billing     all     fired  2027-03-01 02:00:04  bo
    2027-03-02 07:00  2027-03-02 02:00 -05:00  billing-us  all     fired  2027-03-02 07:00:04  bo

    2 due times: 2 fired, 0 fired late, 0 skipped, 0 pending
    """
  expect_table(events, output)
}

test "a name with an invisible mark is refused, so no night seems billed twice" {
  input = """
    nodes a b c
    2027-03-01 00:00 job billing all 0 2 * * *
    2027-03-01 00:00 job x all 0 2 * * *
    2027-03-01 01:00 rename x billing\u{200e}
    2027-03-01 03:00 end
    """
  expect_refusal(input, "line 4: a name can't have the invisible character U+200E")
}

test "names needn't be ASCII, and a comment may have an invisible mark" {
  events = """
    2027-03-01 01:00 job größe all 0 2 * * *  # pasted\u{200e}
    2027-03-01 01:00 job x skip 0 2 * * *
    2027-03-01 01:30 rename x счёт
    2027-03-01 03:00 end
    """
  output = """
    DUE               JOB    POLICY  FATE   COMMITTED            BY
    2027-03-01 02:00  größe  all     fired  2027-03-01 02:00:04  bo
    2027-03-01 02:00  счёт   skip    fired  2027-03-01 02:00:04  bo

    2 due times: 2 fired, 0 fired late, 0 skipped, 0 pending
    """
  expect_table(events, output, nodes: "zoë bo cy")
}

test "a name is refused if an earlier one prints the same" {
  input = """
    nodes ada bo cy
    2027-03-01 00:00 job billing\u{2028} all 0 2 * * *
    2027-03-01 00:00 job billing\u{2029} all 0 2 * * *
    2027-03-01 03:00 end
    """
  expect_refusal(
    input,
    "line 3: the name `billing<U+2029>` would print the same as `billing<U+2028>`",
  )
}
