// These tests run the real main on a simulated machine.
import server/scenarios { CommandResult, run_command, start_command, write_file }

// The outage lasts to the end, so one due time is never passed, and one job is never logged.
const outage = """
  nodes ada bo cy
  2027-03-01 00:30 job backup latest @hourly
  2027-03-01 01:30 crash all
  2027-03-01 03:30 recover ada bo
  2027-03-01 03:40 crash leader
  2027-03-01 03:50 job audit skip @hourly
  2027-03-01 05:00 end
  """

const fates = """
  DUE               JOB     POLICY  FATE        COMMITTED            BY
  2027-03-01 01:00  backup  latest  fired       2027-03-01 01:00:04  bo
  2027-03-01 02:00  backup  latest  skipped     2027-03-01 03:30:18  ada
  2027-03-01 03:00  backup  latest  fired late  2027-03-01 03:30:18  ada
  2027-03-01 04:00  audit   skip    pending
  2027-03-01 04:00  backup  latest  pending

  5 due times: 1 fired, 1 fired late, 1 skipped, 2 pending

  """

fn with_tool(scene: fn()) {
  scenarios.run(main, autostart: false, files: [("outage", outage)], scene)
}

test "every due time is printed with its fate, from a file or from standard input" with scenarios {
  with_tool(() => {
    expect run_command("outage") == CommandResult { stdout: fates }
    expect run_command("", input: outage) == CommandResult { stdout: fates }
  })
}

test "the elections can be listed, and depend on the seed" with scenarios {
  elections = """
    ELECTED              TERM  LEADER
    2027-03-01 00:30:19  1     bo
    2027-03-01 03:30:17  2     ada

    """
  with_tool(() => {
    expect run_command("outage --elections") == CommandResult { stdout: "{elections}\n{fates}" }
    expect not run_command("outage --elections --seed 2").stdout.starts_with(elections)
  })
}

test "a mistake in the scenario exits with 1, and one in the command line with 2" with scenarios {
  with_tool(() => {
    expect run_command("", input: "nodes a a")
      == CommandResult { exit_code: 1, stderr: "jobcal: line 1: the name `a` is taken\n" }
    write_file("binary", [u8(255)])
    expect run_command("binary")
      == CommandResult { exit_code: 1, stderr: "jobcal: the scenario isn't UTF-8\n" }
    expect run_command("x")
      == CommandResult { exit_code: 2, stderr: "jobcal: \"x\": no such file or folder\n" }
    expect run_command("outage --seed many").exit_code == 2
  })
}

test "the first and last minutes of the calendar can be simulated" with scenarios {
  (start, end) =
    each(("0001-01-01 00:00", "0001-01-01 00:02"), ("9999-12-31 23:58", "9999-12-31 23:59:59.999"))
  with_tool(() => {
    result = run_command("", input: "nodes a\n{start} job tick all * * * * *\n{end} end")
    expect result.stdout.ends_with("2 due times: 2 fired, 0 fired late, 0 skipped, 0 pending\n")
  })
}

test "a reader that goes away ends the tool with 141" with scenarios {
  with_tool(() => {
    process = start_command("outage")
    process.close_output()
    expect process.wait_for_exit(1m) == 141
  })
}

fn expect_output(input: Str, output: Str) {
  with_tool(() => {
    expect run_command("", input: input) == CommandResult { stdout: "{output}\n" }
  })
}

fn expect_refusal(input: Str, message: Str) {
  with_tool(() => {
    expect run_command("", input: input)
      == CommandResult { exit_code: 1, stderr: "jobcal: {message}\n" }
  })
}

test "a leader whose clock is a year ahead for a minute skips nothing" with scenarios {
  input = """
    nodes ada bo cy
    2027-03-01 00:00 delay 0s
    2027-03-01 00:00 job digest skip 0 2 * * *
    2027-03-01 12:00 clock leader 1y
    2027-03-01 12:01 clock all 0s
    2027-03-03 12:00 end
    """
  output = """
    DUE               JOB     POLICY  FATE   COMMITTED            BY
    2027-03-01 02:00  digest  skip    fired  2027-03-01 02:00:04  bo
    2027-03-02 02:00  digest  skip    fired  2027-03-02 02:00:04  bo
    2027-03-03 02:00  digest  skip    fired  2027-03-03 02:00:04  bo

    3 due times: 3 fired, 0 fired late, 0 skipped, 0 pending
    """
  expect_output(input, output)
}

test "a leader whose clock is days behind holds nothing back" with scenarios {
  input = """
    nodes ada bo cy
    2027-03-01 00:00 delay 0s
    2027-03-01 00:00 job digest skip 0 2 * * *
    2027-03-01 12:00 clock leader -72h
    2027-03-05 12:00 end
    """
  output = """
    DUE               JOB     POLICY  FATE   COMMITTED            BY
    2027-03-01 02:00  digest  skip    fired  2027-03-01 02:00:04  bo
    2027-03-02 02:00  digest  skip    fired  2027-03-02 02:00:04  bo
    2027-03-03 02:00  digest  skip    fired  2027-03-03 02:00:04  bo
    2027-03-04 02:00  digest  skip    fired  2027-03-04 02:00:04  bo
    2027-03-05 02:00  digest  skip    fired  2027-03-05 02:00:04  bo

    5 due times: 5 fired, 0 fired late, 0 skipped, 0 pending
    """
  expect_output(input, output)
}

test "five nodes go by the middle clock" with scenarios {
  input = """
    nodes ada bo cy di ed
    2027-03-01 00:00 delay 0s
    2027-03-01 00:00 job billing all 0 2 * * *
    2027-03-01 01:30 clock leader ada 1h
    2027-03-01 01:30 clock bo cy -1h
    2027-03-02 12:00 end
    """
  output = """
    DUE               JOB      POLICY  FATE   COMMITTED            BY
    2027-03-01 02:00  billing  all     fired  2027-03-01 02:00:03  di
    2027-03-02 02:00  billing  all     fired  2027-03-02 02:00:03  di

    2 due times: 2 fired, 0 fired late, 0 skipped, 0 pending
    """
  expect_output(input, output)
}

test "a majority that's ahead is believed" with scenarios {
  input = """
    nodes ada bo cy
    2027-03-01 00:00 delay 0s
    2027-03-01 00:00 job digest skip 0 2 * * *
    2027-03-01 00:30 clock followers 1h
    2027-03-01 01:30 clock all 0s
    2027-03-02 12:00 end
    """
  output = """
    DUE               JOB     POLICY  FATE   COMMITTED            BY
    2027-03-01 02:00  digest  skip    fired  2027-03-01 01:00:04  bo
    2027-03-02 02:00  digest  skip    fired  2027-03-02 02:00:04  bo

    2 due times: 2 fired, 0 fired late, 0 skipped, 0 pending
    """
  expect_output(input, output)
}

test "with two of three nodes up, the slower clock holds the jobs back" with scenarios {
  input = """
    nodes ada bo cy
    2027-03-01 00:00 delay 0s
    2027-03-01 00:00 job digest skip 0 2 * * *
    2027-03-01 12:00 crash cy
    2027-03-01 12:00 clock ada -1h
    2027-03-02 02:30 end
    """
  output = """
    DUE               JOB     POLICY  FATE     COMMITTED            BY
    2027-03-01 02:00  digest  skip    fired    2027-03-01 02:00:04  bo
    2027-03-02 02:00  digest  skip    pending

    2 due times: 1 fired, 0 fired late, 0 skipped, 1 pending
    """
  expect_output(input, output)
}

test "after an outage with one slow clock, `latest` fires just once" with scenarios {
  input = """
    nodes ada bo cy
    2027-03-01 00:00 delay 0s
    2027-03-01 00:00 job backup latest 0 2 * * *
    2027-03-01 00:00 job digest skip 0 2 * * *
    2027-03-01 00:00 clock {each("ada", "cy")} -1890m
    2027-03-01 00:00 crash all
    2027-03-04 09:30 recover all
    2027-03-04 12:00 end
    """
  output = """
    DUE               JOB     POLICY  FATE        COMMITTED            BY
    2027-03-01 02:00  backup  latest  skipped     2027-03-04 09:30:21  cy
    2027-03-01 02:00  digest  skip    skipped     2027-03-04 09:30:21  cy
    2027-03-02 02:00  backup  latest  skipped     2027-03-04 09:30:21  cy
    2027-03-02 02:00  digest  skip    skipped     2027-03-04 09:30:21  cy
    2027-03-03 02:00  backup  latest  skipped     2027-03-04 09:30:21  cy
    2027-03-03 02:00  digest  skip    skipped     2027-03-04 09:30:21  cy
    2027-03-04 02:00  backup  latest  fired late  2027-03-04 09:30:21  cy
    2027-03-04 02:00  digest  skip    skipped     2027-03-04 09:30:21  cy

    8 due times: 0 fired, 1 fired late, 7 skipped, 0 pending
    """
  expect_output(input, output)
}

test "the clock of a node that's down has no say" with scenarios {
  input = """
    nodes ada bo cy
    2027-03-01 00:00 delay 0s
    2027-03-01 00:00 job digest skip 0 2 * * *
    2027-03-01 12:00 clock ada 48h
    2027-03-01 12:10 crash ada
    2027-03-01 12:20 clock cy 48h
    2027-03-01 12:30 clock all 0s
    2027-03-01 12:40 recover ada
    2027-03-02 01:00 end
    """
  output = """
    DUE               JOB     POLICY  FATE   COMMITTED            BY
    2027-03-01 02:00  digest  skip    fired  2027-03-01 02:00:04  bo

    1 due time: 1 fired, 0 fired late, 0 skipped, 0 pending
    """
  expect_output(input, output)
}

test "a fixed time that the clocks jump over is due at the jump, and no other is" with scenarios {
  input = """
    nodes ada bo cy
    2027-03-13 00:00 delay 0s
    2027-03-13 00:00 job billing skip 30 2 * * * in America/New_York
    2027-03-13 00:00 job sweep all 0,30 2,3 14 3 * in America/New_York
    2027-03-13 00:00 job poll all */30 2 * * * in America/New_York
    2027-03-13 00:00 job noon all 0 12 14 * *
    2027-03-15 12:00 end
    """
  output = """
    DUE               LOCAL                    JOB      POLICY  FATE   COMMITTED            BY
    2027-03-13 07:00  2027-03-13 02:00 -05:00  poll     all     fired  2027-03-13 07:00:04  bo
    2027-03-13 07:30  2027-03-13 02:30 -05:00  billing  skip    fired  2027-03-13 07:30:04  bo
    2027-03-13 07:30  2027-03-13 02:30 -05:00  poll     all     fired  2027-03-13 07:30:04  bo
    2027-03-14 07:00  2027-03-14 03:00 -04:00  billing  skip    fired  2027-03-14 07:00:04  bo
    2027-03-14 07:00  2027-03-14 03:00 -04:00  sweep    all     fired  2027-03-14 07:00:04  bo
    2027-03-14 07:30  2027-03-14 03:30 -04:00  sweep    all     fired  2027-03-14 07:30:04  bo
    2027-03-14 12:00  2027-03-14 12:00 +00:00  noon     all     fired  2027-03-14 12:00:04  bo
    2027-03-15 06:00  2027-03-15 02:00 -04:00  poll     all     fired  2027-03-15 06:00:04  bo
    2027-03-15 06:30  2027-03-15 02:30 -04:00  billing  skip    fired  2027-03-15 06:30:04  bo
    2027-03-15 06:30  2027-03-15 02:30 -04:00  poll     all     fired  2027-03-15 06:30:04  bo

    10 due times: 10 fired, 0 fired late, 0 skipped, 0 pending
    """
  expect_output(input, output)
}

test "in a repeated hour, a fixed time is due once and any other twice" with scenarios {
  input = """
    nodes ada bo cy
    2027-10-31 00:00 delay 0s
    2027-10-31 00:00 job billing all 30 2 * * * in Europe/Berlin
    2027-10-31 00:00 job poll skip 30 * * * * in Europe/Berlin
    2027-10-31 01:10 policy billing latest
    2027-10-31 01:10 policy poll all
    2027-10-31 01:10 job newer all 30 2,3 * * * in Europe/Berlin
    2027-10-31 03:00 end
    """
  output = """
    DUE               LOCAL                    JOB      POLICY  FATE   COMMITTED            BY
    2027-10-31 00:30  2027-10-31 02:30 +02:00  billing  all     fired  2027-10-31 00:30:04  bo
    2027-10-31 00:30  2027-10-31 02:30 +02:00  poll     skip    fired  2027-10-31 00:30:04  bo
    2027-10-31 01:30  2027-10-31 02:30 +01:00  poll     all     fired  2027-10-31 01:30:04  bo
    2027-10-31 02:30  2027-10-31 03:30 +01:00  newer    all     fired  2027-10-31 02:30:04  bo
    2027-10-31 02:30  2027-10-31 03:30 +01:00  poll     all     fired  2027-10-31 02:30:04  bo

    5 due times: 5 fired, 0 fired late, 0 skipped, 0 pending
    """
  expect_output(input, output)
}

test "the day that counts is the named time's, even if the jump crosses midnight" with scenarios {
  input = """
    nodes ada bo cy
    2027-03-27 00:00 delay 0s
    2027-03-27 00:00 job saturday all 30 23 * * 6 in America/Nuuk
    2027-03-27 00:00 job sunday all 30 23 * * 0 in America/Nuuk
    2027-03-27 00:00 job weekly all @weekly in Asia/Kathmandu
    2027-03-29 12:00 end
    """
  output = """
    DUE               LOCAL                    JOB       POLICY  FATE   COMMITTED            BY
    2027-03-27 18:15  2027-03-28 00:00 +05:45  weekly    all     fired  2027-03-27 18:15:04  bo
    2027-03-28 01:00  2027-03-28 00:00 -01:00  saturday  all     fired  2027-03-28 01:00:04  bo
    2027-03-29 00:30  2027-03-28 23:30 -01:00  sunday    all     fired  2027-03-29 00:30:04  bo

    3 due times: 3 fired, 0 fired late, 0 skipped, 0 pending
    """
  expect_output(input, output)
}

test "a `job` line starts afresh, and without `in` means UTC" with scenarios {
  input = """
    nodes ada bo cy
    2027-03-01 00:00 delay 0s
    2027-03-01 00:00 job billing all 0 7 * * *
    2027-03-01 00:00 job digest all 0 2 * * * in Europe/Berlin
    2027-03-01 05:00 job billing all 0 2 * * * in America/New_York
    2027-03-01 05:00 job digest all 0 2 * * *
    2027-03-02 03:00 end
    """
  output = """
    DUE               LOCAL                    JOB      POLICY  FATE   COMMITTED            BY
    2027-03-01 01:00  2027-03-01 02:00 +01:00  digest   all     fired  2027-03-01 01:00:04  bo
    2027-03-01 07:00  2027-03-01 02:00 -05:00  billing  all     fired  2027-03-01 07:00:04  bo
    2027-03-02 02:00  2027-03-02 02:00 +00:00  digest   all     fired  2027-03-02 02:00:04  bo

    3 due times: 3 fired, 0 fired late, 0 skipped, 0 pending
    """
  expect_output(input, output)
}

test "an unknown zone is refused by its name and line" with scenarios {
  input = """
    nodes ada bo cy
    2027-03-01 00:00 job billing all 0 2 * * * in Europe/Atlantis
    2027-03-02 00:00 end
    """
  expect_refusal(input, "line 2: there's no zone named `Europe/Atlantis`")
}

test "a local date may be in the year 10000" with scenarios {
  input = """
    nodes ada
    9999-12-31 00:00 crash all
    9999-12-31 00:00 job party all 0 2 * 1 sat in Asia/Tokyo
    9999-12-31 23:59 end
    """
  output = """
    DUE               LOCAL                     JOB    POLICY  FATE     COMMITTED  BY
    9999-12-31 17:00  10000-01-01 02:00 +09:00  party  all     pending

    1 due time: 0 fired, 0 fired late, 0 skipped, 1 pending
    """
  expect_output(input, output)
}

test "going west repeats no time, however many changes follow" with scenarios {
  input = """
    nodes ada bo cy
    2027-03-01 00:00 delay 0s
    2027-03-01 00:00 job billing all 0 2 * * *
    2027-03-01 03:00 zone billing America/New_York
    2027-03-01 04:00 policy billing skip
    2027-03-01 05:00 zone billing America/Chicago
    2027-03-02 12:00 end
    """
  output = """
    DUE               LOCAL                    JOB      POLICY  FATE   COMMITTED            BY
    2027-03-01 02:00  2027-03-01 02:00 +00:00  billing  all     fired  2027-03-01 02:00:04  bo
    2027-03-02 08:00  2027-03-02 02:00 -06:00  billing  skip    fired  2027-03-02 08:00:04  bo

    2 due times: 2 fired, 0 fired late, 0 skipped, 0 pending
    """
  expect_output(input, output)
}

test "going east over a time makes it due once, but not in a job's first minute" with scenarios {
  input = """
    nodes ada bo cy
    2027-03-01 00:00 delay 0s
    2027-03-01 00:00 job billing skip 0 2 * * * in America/New_York
    2027-03-01 00:00 job fresh all 0 2 * * *
    2027-03-01 00:00 zone fresh Asia/Tokyo
    2027-03-01 05:00:30 zone billing Europe/Berlin
    2027-03-02 12:00 end
    """
  output = """
    DUE               LOCAL                    JOB      POLICY  FATE   COMMITTED            BY
    2027-03-01 05:01  2027-03-01 06:01 +01:00  billing  skip    fired  2027-03-01 05:01:04  bo
    2027-03-01 17:00  2027-03-02 02:00 +09:00  fresh    all     fired  2027-03-01 17:00:04  bo
    2027-03-02 01:00  2027-03-02 02:00 +01:00  billing  skip    fired  2027-03-02 01:00:04  bo

    3 due times: 3 fired, 0 fired late, 0 skipped, 0 pending
    """
  expect_output(input, output)
}

test "a move in an outage starts at its date, and pending rows show it too" with scenarios {
  input = """
    nodes ada bo cy
    2027-03-13 00:00 delay 0s
    2027-03-13 00:00 crash all
    2027-03-13 00:00 job backup latest 30 2 * * * in America/New_York
    2027-03-13 00:00 job digest skip 30 2 * * * in America/New_York
    2027-03-14 05:00 zone digest Europe/Berlin
    2027-03-14 09:30 recover all
    2027-03-14 12:00 crash all
    2027-03-14 13:00 zone backup Asia/Tokyo
    2027-03-15 12:00 end
    """
  output = """
    DUE               LOCAL                    JOB     POLICY  FATE        COMMITTED            BY
    2027-03-13 07:30  2027-03-13 02:30 -05:00  backup  latest  skipped     2027-03-14 09:30:21  cy
    2027-03-13 07:30  2027-03-13 02:30 -05:00  digest  skip    skipped     2027-03-14 09:30:21  cy
    2027-03-14 05:00  2027-03-14 06:00 +01:00  digest  skip    skipped     2027-03-14 09:30:21  cy
    2027-03-14 07:00  2027-03-14 03:00 -04:00  backup  latest  fired late  2027-03-14 09:30:21  cy
    2027-03-14 17:30  2027-03-15 02:30 +09:00  backup  latest  pending
    2027-03-15 01:30  2027-03-15 02:30 +01:00  digest  skip    pending

    6 due times: 0 fired, 1 fired late, 3 skipped, 2 pending
    """
  expect_output(input, output)
}

test "moves that fast clocks put off to one minute count as one, and change no earlier row"
    with scenarios {
  input = """
    nodes ada bo cy
    2027-03-01 00:00 delay 0s
    2027-03-01 00:00 job billing all 0 2,5 * * *
    2027-03-01 00:30 clock all 1h
    2027-03-01 01:10 clock all 0s
    2027-03-01 01:20 zone billing Asia/Tokyo
    2027-03-01 01:40 zone billing Europe/Berlin
    2027-03-01 12:00 end
    """
  output = """
    DUE               LOCAL                    JOB      POLICY  FATE   COMMITTED            BY
    2027-03-01 02:00  2027-03-01 02:00 +00:00  billing  all     fired  2027-03-01 01:00:04  bo
    2027-03-01 04:00  2027-03-01 05:00 +01:00  billing  all     fired  2027-03-01 04:00:04  bo

    2 due times: 2 fired, 0 fired late, 0 skipped, 0 pending
    """
  expect_output(input, output)
}

test "a renamed job's later due times show its new name, and are sorted by that" with scenarios {
  input = """
    nodes ada bo cy
    2027-03-01 00:00 delay 0s
    2027-03-01 00:00 job billing all 0 2 * * *
    2027-03-01 00:00 job digest skip 0 2 * * *
    2027-03-01 12:00 rename billing eu-billing
    2027-03-03 12:00 end
    """
  output = """
    DUE               JOB         POLICY  FATE   COMMITTED            BY
    2027-03-01 02:00  billing     all     fired  2027-03-01 02:00:04  bo
    2027-03-01 02:00  digest      skip    fired  2027-03-01 02:00:04  bo
    2027-03-02 02:00  digest      skip    fired  2027-03-02 02:00:04  bo
    2027-03-02 02:00  eu-billing  all     fired  2027-03-02 02:00:04  bo
    2027-03-03 02:00  digest      skip    fired  2027-03-03 02:00:04  bo
    2027-03-03 02:00  eu-billing  all     fired  2027-03-03 02:00:04  bo

    6 due times: 6 fired, 0 fired late, 0 skipped, 0 pending
    """
  expect_output(input, output)
}

test "a rename covers a due time at its own moment, but not one a second before" with scenarios {
  input = """
    nodes ada bo cy
    2027-03-01 00:00 delay 0s
    2027-03-01 00:00 job backup latest 0 2 * * *
    2027-03-01 00:00 job digest skip 0 2 * * *
    2027-03-01 02:00:00 rename backup snapshot
    2027-03-01 02:00:01 rename digest news
    2027-03-02 12:00 rename snapshot backup
    2027-03-03 12:00 end
    """
  output = """
    DUE               JOB       POLICY  FATE   COMMITTED            BY
    2027-03-01 02:00  digest    skip    fired  2027-03-01 02:00:04  bo
    2027-03-01 02:00  snapshot  latest  fired  2027-03-01 02:00:04  bo
    2027-03-02 02:00  news      skip    fired  2027-03-02 02:00:04  bo
    2027-03-02 02:00  snapshot  latest  fired  2027-03-02 02:00:04  bo
    2027-03-03 02:00  backup    latest  fired  2027-03-03 02:00:04  bo
    2027-03-03 02:00  news      skip    fired  2027-03-03 02:00:04  bo

    6 due times: 6 fired, 0 fired late, 0 skipped, 0 pending
    """
  expect_output(input, output)
}

test "a renamed job keeps its schedule, policy and zone, and later lines use its new name"
    with scenarios {
  input = """
    nodes ada bo cy
    2027-03-01 00:00 delay 0s
    2027-03-01 00:00 job billing all 0 2 * * * in Europe/Berlin
    2027-03-01 12:00 rename billing billing-eu
    2027-03-02 12:00 policy billing-eu latest
    2027-03-02 12:00 zone billing-eu Europe/Helsinki
    2027-03-03 12:00 job billing-eu skip 0 4 * * *
    2027-03-04 12:00 end
    """
  output = """
    DUE               LOCAL                    JOB         POLICY  FATE   COMMITTED            BY
    2027-03-01 01:00  2027-03-01 02:00 +01:00  billing     all     fired  2027-03-01 01:00:04  bo
    2027-03-02 01:00  2027-03-02 02:00 +01:00  billing-eu  all     fired  2027-03-02 01:00:04  bo
    2027-03-03 00:00  2027-03-03 02:00 +02:00  billing-eu  latest  fired  2027-03-03 00:00:04  bo
    2027-03-04 04:00  2027-03-04 04:00 +00:00  billing-eu  skip    fired  2027-03-04 04:00:04  bo

    4 due times: 4 fired, 0 fired late, 0 skipped, 0 pending
    """
  expect_output(input, output)
}

test "a rename in an outage goes by the due time, for late, skipped and pending runs"
    with scenarios {
  input = """
    nodes ada bo cy
    2027-03-01 00:00 delay 0s
    2027-03-01 00:00 job billing all 0 2 * * *
    2027-03-01 00:00 job digest skip 0 2 * * *
    2027-03-01 00:00 crash all
    2027-03-01 12:00 rename billing billing-eu
    2027-03-01 12:00 rename digest news
    2027-03-02 09:30 recover all
    2027-03-02 22:00 crash all
    2027-03-03 12:00 rename news alerts
    2027-03-04 12:00 end
    """
  output = """
    DUE               JOB         POLICY  FATE        COMMITTED            BY
    2027-03-01 02:00  billing     all     fired late  2027-03-02 09:30:21  cy
    2027-03-01 02:00  digest      skip    skipped     2027-03-02 09:30:21  cy
    2027-03-02 02:00  billing-eu  all     fired late  2027-03-02 09:30:21  cy
    2027-03-02 02:00  news        skip    skipped     2027-03-02 09:30:21  cy
    2027-03-03 02:00  billing-eu  all     pending
    2027-03-03 02:00  news        skip    pending
    2027-03-04 02:00  alerts      skip    pending
    2027-03-04 02:00  billing-eu  all     pending

    8 due times: 0 fired, 2 fired late, 2 skipped, 4 pending
    """
  expect_output(input, output)
}

test "a `job` line with a freed name adds a new job" with scenarios {
  input = """
    nodes ada bo cy
    2027-03-01 00:00 delay 0s
    2027-03-01 00:00 job billing all 0 2 * * *
    2027-03-01 12:00 rename billing billing-old
    2027-03-01 12:00 job billing latest 0 3 * * *
    2027-03-02 12:00 policy billing skip
    2027-03-03 12:00 end
    """
  output = """
    DUE               JOB          POLICY  FATE   COMMITTED            BY
    2027-03-01 02:00  billing      all     fired  2027-03-01 02:00:04  bo
    2027-03-02 02:00  billing-old  all     fired  2027-03-02 02:00:04  bo
    2027-03-02 03:00  billing      latest  fired  2027-03-02 03:00:04  bo
    2027-03-03 02:00  billing-old  all     fired  2027-03-03 02:00:04  bo
    2027-03-03 03:00  billing      skip    fired  2027-03-03 03:00:04  bo

    5 due times: 5 fired, 0 fired late, 0 skipped, 0 pending
    """
  expect_output(input, output)
}

test "two jobs can swap names in one minute, by way of a third" with scenarios {
  input = """
    nodes ada bo cy
    2027-03-01 00:00 delay 0s
    2027-03-01 00:00 job blue all 0 2 * * *
    2027-03-01 00:00 job green skip 0 3 * * *
    2027-03-02 01:59:10 rename blue spare
    2027-03-02 01:59:20 rename green blue
    2027-03-02 01:59:30 rename spare green
    2027-03-02 12:00 end
    """
  output = """
    DUE               JOB    POLICY  FATE   COMMITTED            BY
    2027-03-01 02:00  blue   all     fired  2027-03-01 02:00:04  bo
    2027-03-01 03:00  green  skip    fired  2027-03-01 03:00:04  bo
    2027-03-02 02:00  green  all     fired  2027-03-02 02:00:04  bo
    2027-03-02 03:00  blue   skip    fired  2027-03-02 03:00:04  bo

    4 due times: 4 fired, 0 fired late, 0 skipped, 0 pending
    """
  expect_output(input, output)
}

test "a rename to a name that's taken is refused" with scenarios {
  input = """
    nodes ada bo cy
    2027-03-01 00:00 delay 0s
    2027-03-01 00:00 job billing all 0 2 * * *
    2027-03-01 00:00 job digest skip 0 2 * * *
    2027-03-01 12:00 rename billing digest
    2027-03-02 12:00 end
    """
  expect_refusal(input, "line 5: there's already a job named `digest`")
}

test "a renamed job's old name is unknown" with scenarios {
  input = """
    nodes ada bo cy
    2027-03-01 00:00 delay 0s
    2027-03-01 00:00 job billing all 0 2 * * *
    2027-03-01 12:00 rename billing invoices
    2027-03-01 12:00 policy billing skip
    2027-03-02 12:00 end
    """
  expect_refusal(input, "line 5: there's no job named `billing`")
}

test "a rename covers a run that fast clocks fired early, so its old name is free then"
    with scenarios {
  input = """
    nodes ada bo cy
    2027-03-01 00:00 delay 0s
    2027-03-01 00:00 job billing all 0 2 * * *
    2027-03-01 00:30 clock all 1h
    2027-03-01 01:10 clock all 0s
    2027-03-01 01:20 rename billing billing-old
    2027-03-01 01:20 job billing skip 0 2 * * *
    2027-03-01 12:00 end
    """
  output = """
    DUE               JOB          POLICY  FATE   COMMITTED            BY
    2027-03-01 02:00  billing      skip    fired  2027-03-01 02:00:04  bo
    2027-03-01 02:00  billing-old  all     fired  2027-03-01 01:00:04  bo

    2 due times: 2 fired, 0 fired late, 0 skipped, 0 pending
    """
  expect_output(input, output)
}

test "`latest` fires once for a job that's renamed in an outage, and once for its namesake"
    with scenarios {
  input = """
    nodes ada bo cy
    2027-03-01 00:00 delay 0s
    2027-03-01 00:00 job backup latest 0 2 * * *
    2027-03-01 00:00 crash all
    2027-03-01 12:00 rename backup snapshot
    2027-03-01 12:00 job backup latest 0 3 * * *
    2027-03-02 09:30 recover all
    2027-03-02 12:00 end
    """
  output = """
    DUE               JOB       POLICY  FATE        COMMITTED            BY
    2027-03-01 02:00  backup    latest  skipped     2027-03-02 09:30:21  cy
    2027-03-02 02:00  snapshot  latest  fired late  2027-03-02 09:30:21  cy
    2027-03-02 03:00  backup    latest  fired late  2027-03-02 09:30:21  cy

    3 due times: 0 fired, 2 fired late, 1 skipped, 0 pending
    """
  expect_output(input, output)
}

test "a job that has gone west repeats no time under a new name" with scenarios {
  input = """
    nodes ada bo cy
    2027-03-01 00:00 delay 0s
    2027-03-01 00:00 job billing all 0 2 * * *
    2027-03-01 03:00 zone billing America/New_York
    2027-03-01 04:00 rename billing billing-us
    2027-03-02 12:00 end
    """
  output = """
    DUE               LOCAL                    JOB         POLICY  FATE   COMMITTED            BY
    2027-03-01 02:00  2027-03-01 02:00 +00:00  billing     all     fired  2027-03-01 02:00:04  bo
    2027-03-02 07:00  2027-03-02 02:00 -05:00  billing-us  all     fired  2027-03-02 07:00:04  bo

    2 due times: 2 fired, 0 fired late, 0 skipped, 0 pending
    """
  expect_output(input, output)
}

test "a name with an invisible mark is refused, so no night seems billed twice" with scenarios {
  input = """
    nodes a b c
    2027-03-01 00:00 job billing all 0 2 * * *
    2027-03-01 00:00 job x all 0 2 * * *
    2027-03-01 01:00 rename x billing\u{200e}
    2027-03-01 03:00 end
    """
  expect_refusal(input, "line 4: a name can't have the invisible character U+200E")
}

test "names needn't be ASCII, and a comment may have an invisible mark" with scenarios {
  input = """
    nodes zoë bo cy
    2027-03-01 01:00 delay 0s
    2027-03-01 01:00 job größe all 0 2 * * *  # pasted\u{200e}
    2027-03-01 01:00 job x skip 0 2 * * *
    2027-03-01 01:30 rename x счёт
    2027-03-01 03:00 end
    """
  output = """
    DUE               JOB    POLICY  FATE   COMMITTED            BY
    2027-03-01 02:00  größe  all     fired  2027-03-01 02:00:04  bo
    2027-03-01 02:00  счёт   skip    fired  2027-03-01 02:00:04  bo

    2 due times: 2 fired, 0 fired late, 0 skipped, 0 pending
    """
  expect_output(input, output)
}

const nightly_jobs = """
  nodes a b c
  2027-03-01 01:00 delay 0s
  2027-03-01 01:00 job backup latest 0 2 * * *
  2027-03-01 01:00 job billing all 0 2 * * *
  2027-03-01 01:00 job digest skip 0 2 * * *
  """

test "a run that's put off keeps its fate if a heartbeat is lost" with scenarios {
  events = """
    2027-03-01 01:00 clock b 1h
    2027-03-01 01:30 crash all
    2027-03-01 02:00:30 recover a b
    2027-03-01 02:00:56 lose 100%
    2027-03-01 02:01:01 lose 0%
    2027-03-01 03:00 end
    """
  output = """
    DUE               JOB      POLICY  FATE   COMMITTED            BY
    2027-03-01 02:00  backup   latest  fired  2027-03-01 02:01:02  a
    2027-03-01 02:00  billing  all     fired  2027-03-01 02:01:02  a
    2027-03-01 02:00  digest   skip    fired  2027-03-01 02:01:02  a

    3 due times: 3 fired, 0 fired late, 0 skipped, 0 pending
    """
  expect_output("{nightly_jobs}\n{events}", output)
}

test "a run that's put off is decided when a majority is back within 60 s" with scenarios {
  events = """
    2027-03-01 01:00 clock b 1h
    2027-03-01 01:30 crash all
    2027-03-01 02:00:30 recover a b
    2027-03-01 02:00:56 crash b
    2027-03-01 02:01:40 recover b
    2027-03-01 03:00 end
    """
  output = """
    DUE               JOB      POLICY  FATE   COMMITTED            BY
    2027-03-01 02:00  backup   latest  fired  2027-03-01 02:01:42  a
    2027-03-01 02:00  billing  all     fired  2027-03-01 02:01:42  a
    2027-03-01 02:00  digest   skip    fired  2027-03-01 02:01:42  a

    3 due times: 3 fired, 0 fired late, 0 skipped, 0 pending
    """
  expect_output("{nightly_jobs}\n{events}", output)
}

test "a run that's put off is missed if a majority is away for longer" with scenarios {
  events = """
    2027-03-01 01:00 clock b 1h
    2027-03-01 01:30 crash all
    2027-03-01 02:00:30 recover a b
    2027-03-01 02:00:56 crash b
    2027-03-01 09:00 recover b
    2027-03-01 10:00 end
    """
  output = """
    DUE               JOB      POLICY  FATE        COMMITTED            BY
    2027-03-01 02:00  backup   latest  fired late  2027-03-01 09:00:07  a
    2027-03-01 02:00  billing  all     fired late  2027-03-01 09:00:07  a
    2027-03-01 02:00  digest   skip    skipped     2027-03-01 09:00:07  a

    3 due times: 0 fired, 2 fired late, 1 skipped, 0 pending
    """
  expect_output("{nightly_jobs}\n{events}", output)
}

test "a run that's put off keeps its fate when the silent node comes back" with scenarios {
  events = """
    2027-03-01 01:00 clock b 1h
    2027-03-01 01:30 crash all
    2027-03-01 02:00:36 recover a b
    2027-03-01 02:01 recover c
    2027-03-01 03:00 end
    """
  output = """
    DUE               JOB      POLICY  FATE   COMMITTED            BY
    2027-03-01 02:00  backup   latest  fired  2027-03-01 02:01:01  a
    2027-03-01 02:00  billing  all     fired  2027-03-01 02:01:01  a
    2027-03-01 02:00  digest   skip    fired  2027-03-01 02:01:01  a

    3 due times: 3 fired, 0 fired late, 0 skipped, 0 pending
    """
  expect_output("{nightly_jobs}\n{events}", output)
}

test "a silent node that comes back can show that days had already passed" with scenarios {
  events = """
    2027-03-01 01:00 clock b -24h
    2027-03-01 01:30 crash all
    2027-03-03 12:00:00 recover a b
    2027-03-03 12:00:24 recover c
    2027-03-03 13:00 end
    """
  output = """
    DUE               JOB      POLICY  FATE        COMMITTED            BY
    2027-03-01 02:00  backup   latest  skipped     2027-03-03 12:00:25  a
    2027-03-01 02:00  billing  all     fired late  2027-03-03 12:00:25  a
    2027-03-01 02:00  digest   skip    skipped     2027-03-03 12:00:25  a
    2027-03-02 02:00  backup   latest  skipped     2027-03-03 12:00:25  a
    2027-03-02 02:00  billing  all     fired late  2027-03-03 12:00:25  a
    2027-03-02 02:00  digest   skip    skipped     2027-03-03 12:00:25  a
    2027-03-03 02:00  backup   latest  fired late  2027-03-03 12:00:25  a
    2027-03-03 02:00  billing  all     fired late  2027-03-03 12:00:25  a
    2027-03-03 02:00  digest   skip    skipped     2027-03-03 12:00:25  a

    9 due times: 0 fired, 4 fired late, 5 skipped, 0 pending
    """
  expect_output("{nightly_jobs}\n{events}", output)
}

test "a silent node that comes back can show that the minute had already passed" with scenarios {
  events = """
    2027-03-01 01:00 clock b -30s
    2027-03-01 01:30 crash all
    2027-03-01 02:00:50 recover a b
    2027-03-01 02:01:14 recover c
    2027-03-01 03:00 end
    """
  output = """
    DUE               JOB      POLICY  FATE        COMMITTED            BY
    2027-03-01 02:00  backup   latest  fired late  2027-03-01 02:01:15  a
    2027-03-01 02:00  billing  all     fired late  2027-03-01 02:01:15  a
    2027-03-01 02:00  digest   skip    skipped     2027-03-01 02:01:15  a

    3 due times: 0 fired, 2 fired late, 1 skipped, 0 pending
    """
  expect_output("{nightly_jobs}\n{events}", output)
}
