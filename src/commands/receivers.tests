// What `receivers` prints. selection.tests has its options --event and --channel.
import server/scenarios { CommandResult, run_command }
import ../main { with_tool }
import ./link_file { Channel, Event, LinkFile, Span, line, off, small }

with scenarios

pub const soft_receivers = """
  Setting soft, event "drop"
  receiver  node         window  before  overshoot  undershoot  after  settling  result
                            dBm     dBm         dB          dB    dBm        µs
  kept         3  9.00 to 11.00   10.00       1.45        0.00  10.00        96  TOO BRIGHT
  busy.1       3  9.00 to 11.00   10.00          -           -      -         -  lost
  busy.2       3  9.00 to 11.00   10.00          -           -      -         -  lost
  spare        2  -1.00 to 1.00       -          -           -      -         -  dark

  Setting soft, event "grow"
  receiver  node         window  before  overshoot  undershoot  after  settling  result
                            dBm     dBm         dB          dB    dBm        µs
  kept         3  9.00 to 11.00   10.00       0.00        0.02  10.00         0  ok
  busy.1       3  9.00 to 11.00   10.00       0.00        0.02  10.00         0  ok
  busy.2       3  9.00 to 11.00   10.00       0.00        0.02  10.00         0  ok
  spare        2  -1.00 to 1.00       -       0.00           -   0.00         5  added

  Setting soft FAILS on 3 spans: kept rises to 11.45 dBm at node 3 in "drop".

  """

test "receivers shows every receiver in every event, and the verdict" {
  with_tool(() => {
    expect run_command("receivers link --setting soft")
      == CommandResult { exit_code: 1, stdout: soft_receivers }

    all = run_command("receivers link")
    expect all.exit_code == 0 and all.stdout.contains(soft_receivers)
    expect all.stdout.ends_with("Setting hard passes on 3 spans.\n")
  })
}

test "options have to name parts of the link" {
  with_tool(() => {
    expect run_command("receivers link --spans {each(0, 4)}")
      == CommandResult { exit_code: 2, stderr: "surge: --spans must be 1 to 3\n" }
    expect run_command("receivers link --setting x")
      == CommandResult { exit_code: 2, stderr: "surge: there's no setting named x\n" }
  })
}

test "a survivor that falls below its window is too dim" {
  var link = copy small
  link.events[0] = Event { name: "drop", add: ["busy"] }
  with_tool(() => {
    result = link.run("receivers - --setting off")
    expect result.exit_code == 1 and result.stdout.contains("TOO DIM")
    expect result.stdout.ends_with("kept falls to 4.36 dBm at node 3 in \"drop\".\n")
  })
}

const dim_receivers = """
  Setting off, event "grow"
  receiver  node        window  before  overshoot  undershoot  after  settling  result
                           dBm     dBm         dB          dB    dBm        µs
  bank         2  1.00 to 5.00    3.00       0.00        5.01  -1.49      1404  TOO DIM
  video.1      2  1.00 to 5.00       -       4.36           -  -1.87      1435  added
  video.2      2  1.00 to 5.00       -       4.30           -  -1.81      1430  added
  spare        2  1.00 to 5.00       -          -           -      -         -  dark

  Setting off FAILS on 2 spans: bank falls to -2.01 dBm at node 2 in "grow".

  """

test "a survivor that's too dim is shown beside the added channels that dim it" {
  link = LinkFile {
    amplifiers: [line],
    spans: [Span { count: 2, km: 10.0 }],
    channels: [
      Channel { name: "bank", nm: 1555.0 },
      Channel { name: "video", nm: 1550.0, count: 2 },
      Channel { name: "spare", nm: 1545.0, entry: 1, dark: true },
    ],
    events: [Event { name: "grow", add: ["video"], ramp_us: 20.0 }],
    settings: [off],
    watch_us: 2000.0,
  }

  with_tool(
    () => expect link.run("receivers -") == CommandResult { exit_code: 1, stdout: dim_receivers }
  )
}
