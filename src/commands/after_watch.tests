// A survivor has to hold after the watch too. noise.tests has what fading noise does then.
import server/scenarios
import ../main { with_tool }
import ./link_file {
  Amplifier, Channel, CurvePoint, Event, LinkFile, Pump, Setting, Span, Window, line_with,
}

with scenarios

// Beside a channel that's kept, a faint one enters at node 0 and another at node 1. Both are cut,
// and the watch ends before any controller answers.
fn three_channel_link(span_count: Int, west_dbm: F64, east_dbm: F64, setting: Setting) -> LinkFile {
  wide = Window(-40.0, 10.0)
  LinkFile {
    amplifiers: [line_with(min_mw: 2.0, slew_mw_per_us: none)],
    spans: [Span { count: span_count }],
    channels: [
      Channel { name: "kept", nm: 1550.0, window: Window(2.7, 3.3) },
      Channel { name: "west", nm: 1551.0, launch_dbm: west_dbm, window: wide },
      Channel { name: "east", nm: 1552.0, entry: 1, launch_dbm: east_dbm, window: wide },
    ],
    events: [Event { name: "both fail", cut: ["west", "east"] }],
    settings: [setting],
    watch_us: 20.0,
    settle_db: 0.5,
  }
}

const sleepy = Setting {
  name: "sleepy",
  feedforward: 2.7,
  proportional_mw_per_db: 0.5,
  sample_us: 5000.0,
}

// It reaches 3.49 dBm in the run that's timed to node 1.
test "a survivor that strays after the watch in only the second timing fails" {
  row = `sleepy   FAIL               1 of 2  kept doesn't settle at node 2 in "both fail"`
  with_tool(() => three_channel_link(2, -11.0, -8.0, sleepy).expect_chains(1, [row]))
}

// At node 3, it later swings by 0.68 dB.
test "a survivor whose ringing builds up slowly isn't cleared before it shows" {
  edgy = Setting { ..sleepy, name: "edgy", integral_mw_per_db_ms: 10.0, sample_us: 200.0 }
  row = `edgy     FAIL               2 of 4  kept doesn't settle at node 3 in "both fail"`
  with_tool(() => three_channel_link(4, -22.0, -22.0, edgy).expect_chains(1, [row]))
}

test "a survivor that creeps home is followed for long enough to pass" {
  creep = Setting { name: "creep", integral_mw_per_db_ms: 0.005, sample_us: 100.0 }
  var link = LinkFile {
    ..three_channel_link(2, -14.0, -14.0, creep),
    events: [Event { name: "swap", cut: ["west"], add: ["east"] }],
    settle_db: 0.1,
  }

  link.channel("kept").launch_dbm = 6.0
  link.channel("kept").window = Window(5.95, 6.05)
  with_tool(() => link.expect_chains(0, ["creep    pass               2 of 2  -"]))
}

// Its curve is the same at 1550 nm and 1551 nm.
fn flat_amplifier(name: Str, ions: F64, pump: Pump, absorption_db: F64, gain_db: F64) -> Amplifier {
  curve = [1550.0, 1551.0].map(nm => CurvePoint { nm, absorption_db, gain_db })
  Amplifier { name, ions, pump, curve }
}

// At its first reading, which is after the watch in every run, the second amplifier's gain leaps.
// The third then empties its great store into the fourth. None of that touches the channel on the
// first span.
test "a flash after the watch doesn't unsettle a receiver upstream of it" {
  huge_pump = Pump { absorption_db: 300.0, max_mw: 100_000.0 }
  (snug, wide) = (Window(-1.0, 1.0), Window(-100.0, 50.0))
  link = LinkFile {
    amplifiers: [
      flat_amplifier("line", 2e14, Pump { absorption_db: 50.0, max_mw: 200.0 }, 37.0, 54.0),
      flat_amplifier("tiny", 1e12, huge_pump, 300.0, 300.0),
      flat_amplifier("vast", 1e18, huge_pump, 10.0, 300.0),
    ],
    spans: [
      Span { km: 0.0 },
      Span { km: 0.0, loss_db: 0.0, amplifier: "tiny" },
      Span { km: 0.0, loss_db: 0.0, gain_db: 100.0, amplifier: "vast" },
      Span { km: 0.0, loss_db: 0.0, gain_db: 3.0, amplifier: "tiny" },
      Span { km: 0.0 },
    ],
    channels: [
      Channel { name: "near", nm: 1550.0, exit: 1, launch_dbm: 0.0, window: snug },
      Channel { name: "far", nm: 1550.0, entry: 1, exit: 4, launch_dbm: -80.0, window: wide },
      Channel { name: "new", nm: 1551.0, entry: 1, exit: 2, launch_dbm: -40.0, window: wide },
      Channel { name: "last", nm: 1550.0, entry: 4, launch_dbm: 0.0, window: snug },
    ],
    events: [Event { name: "e", add: ["new"] }],
    settings: [Setting { name: "s", feedforward: 1e9, sample_us: 8.1 }],
    watch_us: 1.0,
  }

  row = `s        FAIL               1 of 5  far doesn't settle at node 2 in "e"`
  with_tool(() => link.expect_chains(1, [row]))
}
