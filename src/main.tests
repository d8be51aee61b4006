// These tests run the real main on a simulated machine.
import server/scenarios { CommandResult, run_command, start_command, write_file }

// The outage lasts to the end, so one due time is never passed, and one job is never logged.
const outage = """
  nodes ada bo cy
  2027-03-01 00:30 job backup latest @hourly
  2027-03-01 01:30 crash all
  2027-03-01 03:30 recover ada bo
  2027-03-01 03:40 crash leader
  2027-03-01 03:50 job audit skip @hourly
  2027-03-01 05:00 end
  """

const fates = """
  DUE               JOB     POLICY  FATE        COMMITTED            BY
  2027-03-01 01:00  backup  latest  fired       2027-03-01 01:00:04  bo
  2027-03-01 02:00  backup  latest  skipped     2027-03-01 03:30:18  ada
  2027-03-01 03:00  backup  latest  fired late  2027-03-01 03:30:18  ada
  2027-03-01 04:00  audit   skip    pending
  2027-03-01 04:00  backup  latest  pending

  5 due times: 1 fired, 1 fired late, 1 skipped, 2 pending

  """

fn with_tool(scene: fn()) {
  scenarios.run(main, autostart: false, files: [("outage", outage)], scene)
}

test "every due time is printed with its fate, from a file or from standard input" with scenarios {
  with_tool(() => {
    expect run_command("outage") == CommandResult { stdout: fates }
    expect run_command("", input: outage) == CommandResult { stdout: fates }
  })
}

test "the elections can be listed, and depend on the seed" with scenarios {
  elections = """
    ELECTED              TERM  LEADER
    2027-03-01 00:30:19  1     bo
    2027-03-01 03:30:17  2     ada

    """
  with_tool(() => {
    expect run_command("outage --elections") == CommandResult { stdout: "{elections}\n{fates}" }
    expect not run_command("outage --elections --seed 2").stdout.starts_with(elections)
  })
}

test "a mistake in the scenario exits with 1, and one in the command line with 2" with scenarios {
  with_tool(() => {
    expect run_command("", input: "nodes a a")
      == CommandResult { exit_code: 1, stderr: "jobcal: line 1: the name `a` is taken\n" }
    write_file("binary", [u8(255)])
    expect run_command("binary")
      == CommandResult { exit_code: 1, stderr: "jobcal: the scenario isn't UTF-8\n" }
    expect run_command("x")
      == CommandResult { exit_code: 2, stderr: "jobcal: \"x\": no such file or folder\n" }
    expect run_command("outage --seed many").exit_code == 2
  })
}

test "the first and last minutes of the calendar can be simulated" with scenarios {
  (start, end) =
    each(("0001-01-01 00:00", "0001-01-01 00:02"), ("9999-12-31 23:58", "9999-12-31 23:59:59.999"))
  with_tool(() => {
    result = run_command("", input: "nodes a\n{start} job tick all * * * * *\n{end} end")
    expect result.stdout.ends_with("2 due times: 2 fired, 0 fired late, 0 skipped, 0 pending\n")
  })
}

test "a reader that goes away ends the tool with 141" with scenarios {
  with_tool(() => {
    process = start_command("outage")
    process.close_output()
    expect process.wait_for_exit(1m) == 141
  })
}

fn expect_output(input: Str, output: Str) {
  with_tool(() => {
    expect run_command("", input: input) == CommandResult { stdout: "{output}\n" }
  })
}

test "a leader whose clock is a year ahead for a minute skips nothing" with scenarios {
  input = """
    nodes ada bo cy
    2027-03-01 00:00 delay 0s
    2027-03-01 00:00 job digest skip 0 2 * * *
    2027-03-01 12:00 clock leader 1y
    2027-03-01 12:01 clock all 0s
    2027-03-03 12:00 end
    """
  output = """
    DUE               JOB     POLICY  FATE   COMMITTED            BY
    2027-03-01 02:00  digest  skip    fired  2027-03-01 02:00:04  bo
    2027-03-02 02:00  digest  skip    fired  2027-03-02 02:00:04  bo
    2027-03-03 02:00  digest  skip    fired  2027-03-03 02:00:04  bo

    3 due times: 3 fired, 0 fired late, 0 skipped, 0 pending
    """
  expect_output(input, output)
}

test "a leader whose clock is days behind holds nothing back" with scenarios {
  input = """
    nodes ada bo cy
    2027-03-01 00:00 delay 0s
    2027-03-01 00:00 job digest skip 0 2 * * *
    2027-03-01 12:00 clock leader -72h
    2027-03-05 12:00 end
    """
  output = """
    DUE               JOB     POLICY  FATE   COMMITTED            BY
    2027-03-01 02:00  digest  skip    fired  2027-03-01 02:00:04  bo
    2027-03-02 02:00  digest  skip    fired  2027-03-02 02:00:04  bo
    2027-03-03 02:00  digest  skip    fired  2027-03-03 02:00:04  bo
    2027-03-04 02:00  digest  skip    fired  2027-03-04 02:00:04  bo
    2027-03-05 02:00  digest  skip    fired  2027-03-05 02:00:04  bo

    5 due times: 5 fired, 0 fired late, 0 skipped, 0 pending
    """
  expect_output(input, output)
}

test "five nodes go by the middle clock" with scenarios {
  input = """
    nodes ada bo cy di ed
    2027-03-01 00:00 delay 0s
    2027-03-01 00:00 job billing all 0 2 * * *
    2027-03-01 01:30 clock leader ada 1h
    2027-03-01 01:30 clock bo cy -1h
    2027-03-02 12:00 end
    """
  output = """
    DUE               JOB      POLICY  FATE   COMMITTED            BY
    2027-03-01 02:00  billing  all     fired  2027-03-01 02:00:03  di
    2027-03-02 02:00  billing  all     fired  2027-03-02 02:00:03  di

    2 due times: 2 fired, 0 fired late, 0 skipped, 0 pending
    """
  expect_output(input, output)
}

test "a majority that's ahead is believed" with scenarios {
  input = """
    nodes ada bo cy
    2027-03-01 00:00 delay 0s
    2027-03-01 00:00 job digest skip 0 2 * * *
    2027-03-01 00:30 clock followers 1h
    2027-03-01 01:30 clock all 0s
    2027-03-02 12:00 end
    """
  output = """
    DUE               JOB     POLICY  FATE   COMMITTED            BY
    2027-03-01 02:00  digest  skip    fired  2027-03-01 01:00:04  bo
    2027-03-02 02:00  digest  skip    fired  2027-03-02 02:00:04  bo

    2 due times: 2 fired, 0 fired late, 0 skipped, 0 pending
    """
  expect_output(input, output)
}

test "with two of three nodes up, the slower clock holds the jobs back" with scenarios {
  input = """
    nodes ada bo cy
    2027-03-01 00:00 delay 0s
    2027-03-01 00:00 job digest skip 0 2 * * *
    2027-03-01 12:00 crash cy
    2027-03-01 12:00 clock ada -1h
    2027-03-02 02:30 end
    """
  output = """
    DUE               JOB     POLICY  FATE     COMMITTED            BY
    2027-03-01 02:00  digest  skip    fired    2027-03-01 02:00:04  bo
    2027-03-02 02:00  digest  skip    pending

    2 due times: 1 fired, 0 fired late, 0 skipped, 1 pending
    """
  expect_output(input, output)
}

test "after an outage with one slow clock, `latest` fires just once" with scenarios {
  input = """
    nodes ada bo cy
    2027-03-01 00:00 delay 0s
    2027-03-01 00:00 job backup latest 0 2 * * *
    2027-03-01 00:00 job digest skip 0 2 * * *
    2027-03-01 00:00 clock {each("ada", "cy")} -1890m
    2027-03-01 00:00 crash all
    2027-03-04 09:30 recover all
    2027-03-04 12:00 end
    """
  output = """
    DUE               JOB     POLICY  FATE        COMMITTED            BY
    2027-03-01 02:00  backup  latest  skipped     2027-03-04 09:30:21  cy
    2027-03-01 02:00  digest  skip    skipped     2027-03-04 09:30:21  cy
    2027-03-02 02:00  backup  latest  skipped     2027-03-04 09:30:21  cy
    2027-03-02 02:00  digest  skip    skipped     2027-03-04 09:30:21  cy
    2027-03-03 02:00  backup  latest  skipped     2027-03-04 09:30:21  cy
    2027-03-03 02:00  digest  skip    skipped     2027-03-04 09:30:21  cy
    2027-03-04 02:00  backup  latest  fired late  2027-03-04 09:30:21  cy
    2027-03-04 02:00  digest  skip    skipped     2027-03-04 09:30:21  cy

    8 due times: 0 fired, 1 fired late, 7 skipped, 0 pending
    """
  expect_output(input, output)
}

test "the clock of a node that's down has no say" with scenarios {
  input = """
    nodes ada bo cy
    2027-03-01 00:00 delay 0s
    2027-03-01 00:00 job digest skip 0 2 * * *
    2027-03-01 12:00 clock ada 48h
    2027-03-01 12:10 crash ada
    2027-03-01 12:20 clock cy 48h
    2027-03-01 12:30 clock all 0s
    2027-03-01 12:40 recover ada
    2027-03-02 01:00 end
    """
  output = """
    DUE               JOB     POLICY  FATE   COMMITTED            BY
    2027-03-01 02:00  digest  skip    fired  2027-03-01 02:00:04  bo

    1 due time: 1 fired, 0 fired late, 0 skipped, 0 pending
    """
  expect_output(input, output)
}
