// These tests run the real main on a simulated machine. Those here are about the command itself,
// and those in cases/ use the helpers at the end to check what it prints for each kind of scenario.
import server/scenarios { CommandResult, run_command, start_command, write_file }

// The outage lasts to the end, so one due time is never passed, and one job is never logged.
const outage = """
  nodes ada bo cy
  2027-03-01 00:30 job backup latest @hourly
  2027-03-01 01:30 crash all
  2027-03-01 03:30 recover ada bo
  2027-03-01 03:40 crash leader
  2027-03-01 03:50 job audit skip @hourly
  2027-03-01 05:00 end
  """

const fates = """
  DUE               JOB     POLICY  FATE        COMMITTED            BY
  2027-03-01 01:00  backup  latest  fired       2027-03-01 01:00:04  bo
  2027-03-01 02:00  backup  latest  skipped     2027-03-01 03:30:18  ada
  2027-03-01 03:00  backup  latest  fired late  2027-03-01 03:30:18  ada
  2027-03-01 04:00  audit   skip    pending
  2027-03-01 04:00  backup  latest  pending

  5 due times: 1 fired, 1 fired late, 1 skipped, 2 pending

  """

fn with_tool(scene: fn()) {
  scenarios.run(main, autostart: false, files: [("outage", outage)], scene)
}

test "every due time is printed with its fate, from a file or from standard input" with scenarios {
  with_tool(() => {
    expect run_command("outage") == CommandResult { stdout: fates }
    expect run_command("", input: outage) == CommandResult { stdout: fates }
  })
}

test "the elections can be listed, and depend on the seed" with scenarios {
  elections = """
    ELECTED              TERM  LEADER
    2027-03-01 00:30:19  1     bo
    2027-03-01 03:30:17  2     ada

    """
  with_tool(() => {
    expect run_command("outage --elections") == CommandResult { stdout: "{elections}\n{fates}" }
    expect not run_command("outage --elections --seed 2").stdout.starts_with(elections)
  })
}

test "a leader that's cut off is replaced, and both elections are listed" with scenarios {
  input = """
    nodes ada bo cy
    2027-03-01 00:00 delay 0s
    2027-03-01 00:00 job billing all 0 2 * * *
    2027-03-01 01:00 isolate leader
    2027-03-01 12:00 heal
    2027-03-02 12:00 end
    """
  output = """
    ELECTED              TERM  LEADER
    2027-03-01 00:00:25  1     cy
    2027-03-01 01:00:15  2     bo

    DUE               JOB      POLICY  FATE   COMMITTED            BY
    2027-03-01 02:00  billing  all     fired  2027-03-01 02:00:00  bo
    2027-03-02 02:00  billing  all     fired  2027-03-02 02:00:00  bo

    2 due times: 2 fired, 0 fired late, 0 skipped, 0 pending
    """
  with_tool(() => {
    expect run_command("--elections --seed 7", input: input)
      == CommandResult { stdout: "{output}\n" }
  })
}

test "a mistake in the scenario exits with 1, and one in the command line with 2" with scenarios {
  with_tool(() => {
    expect run_command("", input: "nodes a a")
      == CommandResult { exit_code: 1, stderr: "jobcal: line 1: the name `a` is taken\n" }
    write_file("binary", [u8(255)])
    expect run_command("binary")
      == CommandResult { exit_code: 1, stderr: "jobcal: the scenario isn't UTF-8\n" }
    expect run_command("x")
      == CommandResult { exit_code: 2, stderr: "jobcal: \"x\": no such file or folder\n" }
    expect run_command("outage --seed many").exit_code == 2
  })
}

test "the first and last minutes of the calendar can be simulated" with scenarios {
  (start, end) =
    each(("0001-01-01 00:00", "0001-01-01 00:02"), ("9999-12-31 23:58", "9999-12-31 23:59:59.999"))
  with_tool(() => {
    result = run_command("", input: "nodes a\n{start} job tick all * * * * *\n{end} end")
    expect result.stdout.ends_with("2 due times: 2 fired, 0 fired late, 0 skipped, 0 pending\n")
  })
}

test "a schedule may name the last day of a month, or its third Friday" with scenarios {
  input = """
    nodes solo
    2027-02-18 00:00 job close all 0 2 L * *
    2027-02-18 00:00 job patch skip 0 2 * * 5#3  # the third Friday
    2027-02-18 00:00 job month latest @monthly
    2027-03-19 02:00 end
    """
  output = """
    DUE               JOB    POLICY  FATE   COMMITTED            BY
    2027-02-19 02:00  patch  skip    fired  2027-02-19 02:00:00  solo
    2027-02-28 02:00  close  all     fired  2027-02-28 02:00:00  solo
    2027-03-01 00:00  month  latest  fired  2027-03-01 00:00:00  solo

    3 due times: 3 fired, 0 fired late, 0 skipped, 0 pending
    """
  expect_output(input, output)
}

test "a reader that goes away ends the tool with 141" with scenarios {
  with_tool(() => {
    process = start_command("outage")
    process.close_output()
    expect process.wait_for_exit(1m) == 141
  })
}

pub fn expect_output(input: Str, output: Str) {
  with_tool(() => {
    expect run_command("", input: input) == CommandResult { stdout: "{output}\n" }
  })
}

// Runs the events on these nodes, with a network that has no delay from the first event on.
pub fn expect_table(events: Str, output: Str, nodes: Str = "ada bo cy") {
  start = events.words().list()[..2].join(" ")
  expect_output("nodes {nodes}\n{start} delay 0s\n{events}", output)
}

pub fn expect_refusal(input: Str, message: Str) {
  with_tool(() => {
    expect run_command("", input: input)
      == CommandResult { exit_code: 1, stderr: "jobcal: {message}\n" }
  })
}
