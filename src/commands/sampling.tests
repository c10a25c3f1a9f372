// When the changes come against the controllers' readings, and which of those runs count.
import server/scenarios { CommandResult, run_command }
import ../main { with_tool }
import ./link_file {
  Channel, Event, LinkFile, Setting, Span, Window, budget_link, feedforward, line, off, small,
}
import ./trace_table { Trace }

with scenarios

// The spare is cut at node 1, 49 µs before the other cut gets there.
test "trace shows each timing, and receivers reports the worst" {
  var link = LinkFile {
    ..small,
    settings: [Setting { name: "hard", feedforward: 2.0, sample_us: 50.0 }],
  }

  link.channel("spare").dark = none
  link.channel("spare").launch_dbm = 15.0
  link.event("drop").cut = ["busy", "spare"]
  with_tool(() => {
    var options: List<Text> = [""]
    for eighths in 0..8 {
      for node in 0..2 { options.push(" --timed-to {node} --eighths {eighths}") }
    }

    peaks = options.map(option => {
      Trace(link.run("trace - --setting hard --event drop{option}").stdout).peak("kept_dbm")
    })

    expect peaks[0] == peaks[1] and (peaks[1] - peaks[2]).abs() > 0.05
    expect link.run("receivers - --setting hard").stdout
      .contains("kept rises to {(peaks.max() else F64.nan()).to_fixed(2)} dBm")
    expect run_command("trace link --setting hard --event drop --timed-to 1") == CommandResult {
      exit_code: 2,
      stderr: "surge: event drop has no change that begins at node 1\n",
    }
  })
}

test "a slow sampler gets no head start on its pump's slew limit" {
  row = `budget   FAIL               3 of 4  bank rises to 5.63 dBm at node 4 in "express fails"`
  with_tool(() => budget_link.expect_chains(1, [row]))
}

// One channel has the first span to itself. Six more and a survivor enter after it.
const local = Channel { name: "local", nm: 1550.0, exit: 1 }
const six = Channel { name: "six", nm: 1543.0, count: 6, entry: 1 }
const survivor = Channel { name: "bank", nm: 1555.0, entry: 1 }

test "a dip shows between two changes that arrive under a microsecond apart" {
  leaving = Channel { name: "old", nm: 1550.0, launch_dbm: 17.0, window: Window(-30.0, 30.0) }
  link = LinkFile {
    amplifiers: [line],
    spans: [Span { count: 2, km: 0.09 }],
    channels: [
      leaving,
      Channel { ..leaving, name: "new", nm: 1550.1, entry: 1 },
      Channel { ..survivor, launch_dbm: 0.0, window: Window(-0.1, 3.0) },
    ],
    events: [Event { name: "swap", cut: ["old"], add: ["new"] }],
    settings: [off, Setting { name: "quick", sample_us: 0.1 }],
    watch_us: 200.0,
  }

  with_tool(() => link.expect_chains(1, [
    `off      FAIL               1 of 2  bank falls to -0.14 dBm at node 2 in "swap"`,
    `quick    FAIL               1 of 2  bank falls to -0.14 dBm at node 2 in "swap"`,
    "Note: off has no survivor to protect on 1 span.",
    "Note: quick has no survivor to protect on 1 span.",
  ]))
}

// In the run that's timed to node 0, the six are read 0.15 µs after they're cut.
test "each change gets its own run, even with a reading every microsecond" {
  link = LinkFile {
    amplifiers: [line],
    spans: [Span { km: 80.08 }, Span { count: 7 }],
    channels: [local, six, Channel { ..survivor, window: Window(1.0, 3.45) }],
    events: [Event { name: "both fail", cut: ["local", "six"] }],
    settings: [Setting { ..feedforward, name: "s", delay_us: none }],
    watch_us: 1500.0,
  }

  row = `s        FAIL               7 of 8  bank rises to 3.49 dBm at node 8 in "both fail"`
  with_tool(() => link.expect_chains(1, [row]))
}

const seldom = Setting {
  name: "s",
  feedforward: 2.0,
  proportional_mw_per_db: 5.0,
  integral_mw_per_db_ms: 100.0,
  sample_us: 50.0,
}

// Just after a reading, the cut takes it to 9.11 dBm at node 9.
test "a surge fails a setting, though it needs a cut between two readings" {
  link = LinkFile {
    amplifiers: [line],
    spans: [Span { km: 5.4 }, Span { count: 8 }],
    channels: [six, survivor].map(each => Channel { ..each, window: Window(-2.0, 10.0) }),
    events: [Event { name: "e", cut: ["six"], ramp_us: 50.0 }],
    settings: [seldom],
  }

  row = `s        FAIL               7 of 9  bank rises to 10.38 dBm at node 8 in "e"`
  with_tool(() => link.expect_chains(1, [row]))
}

test "a dip fails a setting, though it needs two cuts between readings" {
  var link = LinkFile {
    amplifiers: [line],
    spans: [Span { count: 6 }],
    channels: [local, six, survivor].map(each => Channel { ..each, window: Window(-2.0, 14.0) }),
    events: [Event { name: "both fail", cut: ["local", "six"], ramp_us: 5.0 }],
    settings: [Setting { ..seldom, feedforward: 2.5, proportional_mw_per_db: 8.0 }],
    watch_us: 4000.0,
  }

  link.channel("bank").window.min_dbm = 0.3
  row = `s        FAIL               5 of 6  bank falls to 0.24 dBm at node 6 in "both fail"`
  with_tool(() => link.expect_chains(1, [row]))
}
