// What the command prints when a run is put off for a silent node.
import server/scenarios
import /src/main { expect_table }

with scenarios

const nightly_jobs = """
  2027-03-01 01:00 job backup latest 0 2 * * *
  2027-03-01 01:00 job billing all 0 2 * * *
  2027-03-01 01:00 job digest skip 0 2 * * *
  """

fn expect_nightly_table(events: Str, output: Str) {
  expect_table("{nightly_jobs}\n{events}", output, nodes: "a b c")
}

test "a run that's put off keeps its fate if a heartbeat is lost" {
  events = """
    2027-03-01 01:00 clock b 1h
    2027-03-01 01:30 crash all
    2027-03-01 02:00:30 recover a b
    2027-03-01 02:00:56 lose 100%
    2027-03-01 02:01:01 lose 0%
    2027-03-01 03:00 end
    """
  output = """
    DUE               JOB      POLICY  FATE   COMMITTED            BY
    2027-03-01 02:00  backup   latest  fired  2027-03-01 02:01:02  a
    2027-03-01 02:00  billing  all     fired  2027-03-01 02:01:02  a
    2027-03-01 02:00  digest   skip    fired  2027-03-01 02:01:02  a

    3 due times: 3 fired, 0 fired late, 0 skipped, 0 pending
    """
  expect_nightly_table(events, output)
}

test "a run that's put off is decided when a majority is back within 60 s" {
  events = """
    2027-03-01 01:00 clock b 1h
    2027-03-01 01:30 crash all
    2027-03-01 02:00:30 recover a b
    2027-03-01 02:00:56 crash b
    2027-03-01 02:01:40 recover b
    2027-03-01 03:00 end
    """
  output = """
    DUE               JOB      POLICY  FATE   COMMITTED            BY
    2027-03-01 02:00  backup   latest  fired  2027-03-01 02:01:42  a
    2027-03-01 02:00  billing  all     fired  2027-03-01 02:01:42  a
    2027-03-01 02:00  digest   skip    fired  2027-03-01 02:01:42  a

    3 due times: 3 fired, 0 fired late, 0 skipped, 0 pending
    """
  expect_nightly_table(events, output)
}

test "a run that's put off is missed if a majority is away for longer" {
  events = """
    2027-03-01 01:00 clock b 1h
    2027-03-01 01:30 crash all
    2027-03-01 02:00:30 recover a b
    2027-03-01 02:00:56 crash b
    2027-03-01 09:00 recover b
    2027-03-01 10:00 end
    """
  output = """
    DUE               JOB      POLICY  FATE        COMMITTED            BY
    2027-03-01 02:00  backup   latest  fired late  2027-03-01 09:00:07  a
    2027-03-01 02:00  billing  all     fired late  2027-03-01 09:00:07  a
    2027-03-01 02:00  digest   skip    skipped     2027-03-01 09:00:07  a

    3 due times: 0 fired, 2 fired late, 1 skipped, 0 pending
    """
  expect_nightly_table(events, output)
}

test "a run that's put off keeps its fate when the silent node comes back" {
  events = """
    2027-03-01 01:00 clock b 1h
    2027-03-01 01:30 crash all
    2027-03-01 02:00:36 recover a b
    2027-03-01 02:01 recover c
    2027-03-01 03:00 end
    """
  output = """
    DUE               JOB      POLICY  FATE   COMMITTED            BY
    2027-03-01 02:00  backup   latest  fired  2027-03-01 02:01:01  a
    2027-03-01 02:00  billing  all     fired  2027-03-01 02:01:01  a
    2027-03-01 02:00  digest   skip    fired  2027-03-01 02:01:01  a

    3 due times: 3 fired, 0 fired late, 0 skipped, 0 pending
    """
  expect_nightly_table(events, output)
}

test "a silent node that comes back can show that days had already passed" {
  events = """
    2027-03-01 01:00 clock b -24h
    2027-03-01 01:30 crash all
    2027-03-03 12:00:00 recover a b
    2027-03-03 12:00:24 recover c
    2027-03-03 13:00 end
    """
  output = """
    DUE               JOB      POLICY  FATE        COMMITTED            BY
    2027-03-01 02:00  backup   latest  skipped     2027-03-03 12:00:25  a
    2027-03-01 02:00  billing  all     fired late  2027-03-03 12:00:25  a
    2027-03-01 02:00  digest   skip    skipped     2027-03-03 12:00:25  a
    2027-03-02 02:00  backup   latest  skipped     2027-03-03 12:00:25  a
    2027-03-02 02:00  billing  all     fired late  2027-03-03 12:00:25  a
    2027-03-02 02:00  digest   skip    skipped     2027-03-03 12:00:25  a
    2027-03-03 02:00  backup   latest  fired late  2027-03-03 12:00:25  a
    2027-03-03 02:00  billing  all     fired late  2027-03-03 12:00:25  a
    2027-03-03 02:00  digest   skip    skipped     2027-03-03 12:00:25  a

    9 due times: 0 fired, 4 fired late, 5 skipped, 0 pending
    """
  expect_nightly_table(events, output)
}

test "a silent node that comes back can show that the minute had already passed" {
  events = """
    2027-03-01 01:00 clock b -30s
    2027-03-01 01:30 crash all
    2027-03-01 02:00:50 recover a b
    2027-03-01 02:01:14 recover c
    2027-03-01 03:00 end
    """
  output = """
    DUE               JOB      POLICY  FATE        COMMITTED            BY
    2027-03-01 02:00  backup   latest  fired late  2027-03-01 02:01:15  a
    2027-03-01 02:00  billing  all     fired late  2027-03-01 02:01:15  a
    2027-03-01 02:00  digest   skip    skipped     2027-03-01 02:01:15  a

    3 due times: 0 fired, 2 fired late, 1 skipped, 0 pending
    """
  expect_nightly_table(events, output)
}

test "a node that first answers at the heartbeat that ends a wait can't make the time later" {
  events = """
    2027-03-01 01:00 job backup latest 0 2 * * *
    2027-03-01 01:00 clock b -24h
    2027-03-01 01:30 crash all
    2027-03-03 12:00:00 recover a b
    2027-03-03 12:00:26 recover c
    2027-03-03 13:00 end
    """
  output = """
    DUE               JOB     POLICY  FATE        COMMITTED            BY
    2027-03-01 02:00  backup  latest  skipped     2027-03-03 12:00:27  a
    2027-03-02 02:00  backup  latest  fired late  2027-03-03 12:00:27  a
    2027-03-03 02:00  backup  latest  fired late  2027-03-03 12:00:27  a

    3 due times: 0 fired, 2 fired late, 1 skipped, 0 pending
    """
  expect_table(events, output, nodes: "a b c")
}
