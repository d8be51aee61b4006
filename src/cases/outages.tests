// What the command prints when nodes crash and recover.
import server/scenarios
import /src/main { expect_refusal, expect_table }

with scenarios

test "each missed run follows the policy of its due time, and one at the recovery is on time" {
  events = """
    2027-03-01 00:00 job backup all 0 2 * * *
    2027-03-01 01:00 crash all
    2027-03-01 12:00 policy backup skip
    2027-03-02 12:00 policy backup latest
    2027-03-05 02:00 recover all
    2027-03-05 12:00 end
    """
  output = """
    DUE               JOB     POLICY  FATE        COMMITTED            BY
    2027-03-01 02:00  backup  all     fired late  2027-03-05 02:00:17  ada
    2027-03-02 02:00  backup  skip    skipped     2027-03-05 02:00:17  ada
    2027-03-03 02:00  backup  latest  skipped     2027-03-05 02:00:17  ada
    2027-03-04 02:00  backup  latest  fired late  2027-03-05 02:00:17  ada
    2027-03-05 02:00  backup  latest  fired       2027-03-05 02:00:17  ada

    5 due times: 1 fired, 2 fired late, 2 skipped, 0 pending
    """
  expect_table(events, output)
}

test "after a failover, `recover leader` doesn't bring back the node that crashed" {
  events = """
    2027-03-01 00:00 job billing all 0 2 * * *
    2027-03-01 00:10 crash leader
    2027-03-01 00:20 recover leader
    2027-03-01 12:00 crash leader
    2027-03-02 12:00 end
    """
  output = """
    DUE               JOB      POLICY  FATE     COMMITTED            BY
    2027-03-01 02:00  billing  all     fired    2027-03-01 02:00:02  ada
    2027-03-02 02:00  billing  all     pending

    2 due times: 1 fired, 0 fired late, 0 skipped, 1 pending
    """
  expect_table(events, output)
}

test "`leader` is refused before any election" {
  input = """
    nodes ada bo cy
    2027-03-01 00:00 job billing all 0 2 * * *
    2027-03-01 00:00:10 crash leader
    2027-03-01 03:00 end
    """
  expect_refusal(input, "line 3: no leader has been elected yet")
}
