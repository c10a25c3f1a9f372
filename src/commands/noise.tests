// What noise does to the controllers and the survivors' powers. osnr.tests has what it does to
// their OSNRs.
import server/scenarios { CommandResult }
import ../main { with_tool }
import ./link_file {
  Amplifier, Channel, Event, LinkFile, Noise, Setting, Span, Window, coast, example, express,
  express_fails, feedforward, line_with, off, trimmed,
}

with scenarios

const bare = Setting { ..feedforward, name: "bare" }

test "noise fools a controller once few channels are left, unless it has an offset" {
  link = LinkFile {
    ..example,
    events: [express_fails],
    settings: [bare, trimmed],
    noise: Noise {},
    watch_us: 1500.0,
  }

  with_tool(() => link.expect_chains(0, [
    `bare     FAIL              9 of 24  bank falls to 0.83 dBm at node 10 in "express fails"`,
    `trimmed  pass             24 of 24  -`,
  ]))
}

// Before the event, only noise lights its first six amplifiers.
const glowing_link = LinkFile {
  amplifiers: [line_with(min_mw: 5.0)],
  spans: [Span { count: 8 }],
  channels: [express, Channel { ..coast, entry: 6, launch_dbm: 3.5, window: Window(2.4, 5.0) }],
  events: [Event { name: "relight", add: ["express"] }],
  settings: [off],
  noise: Noise { slices: 6 },
  watch_us: 3000.0,
}

test "amplifiers that only noise has lit can be relit" {
  row = `off      FAIL               7 of 8  coast falls to 2.12 dBm at node 8 in "relight"`
  with_tool(() => glowing_link.expect_chains(1, [row]))
}

test "noise beyond the curve is refused, though a shorter chain is asked for" {
  link = LinkFile { ..glowing_link, noise: Noise { max_nm: 1565.0, slices: 6 } }
  with_tool(() => {
    expect link.run(each("chains -", "receivers - --spans 1")) == CommandResult {
      exit_code: 2,
      stderr: "surge: the range of noise goes beyond the gain curve of amplifier line, on span 1\n",
    }
  })
}

// The second of its six spans is cut.
fn severed_link(min_mw: F64, survivor: Channel) -> LinkFile {
  LinkFile {
    amplifiers: [line_with(min_mw)],
    spans: [Span { count: 6 }],
    channels: [express, survivor],
    events: [example.event("backhoe")],
    settings: [Setting { ..bare, sample_us: 2.0 }],
    noise: Noise { slices: 6 },
    watch_us: 3000.0,
  }
}

test "an amplifier that a cut leaves dark goes on making noise" {
  link = severed_link(2.0, Channel { ..coast, window: Window(1.6, 5.0) })
  row = `bare     FAIL               5 of 6  coast falls to 1.45 dBm at node 6 in "backhoe"`
  with_tool(() => link.expect_chains(1, [row]))
}

// The cut span's pump goes off, and its noise takes 75 ms to leave the next amplifier dark.
fn fading_link(entry: Int) -> LinkFile {
  severed_link(0.0, Channel { ..coast, entry, window: Window(-9.0, 5.0) })
}

test "a survivor that's at rest passes, though the noise that feeds it fades after the watch" {
  set_time_limit(120s)
  with_tool(() => fading_link(3).expect_chains(0, ["bare     pass               6 of 6  -"]))
}

// The third amplifier's pump ends just above 0, so the fourth is barely lit, and hunts for ever.
test "a loop that's unstable once the noise has faded fails" {
  set_time_limit(120s)
  var link = fading_link(4)
  edit setting = link.setting("bare")
  setting.feedforward = 4.0
  setting.proportional_mw_per_db = 10.0
  setting.integral_mw_per_db_ms = 100.0
  with_tool(() => link.expect_chains(1, [
    `bare     FAIL               4 of 6  coast doesn't settle at node 5 in "backhoe"`,
    "Note: bare has no survivor to protect on 4 spans.",
  ]))
}

// The first span is cut, and the survivors are on just the last.
fn flaring_link(first_lifetime_ms: F64, span_count: Int, min_mw: F64) -> LinkFile {
  (usual, join) = (line_with(min_mw), span_count - 1)
  LinkFile {
    amplifiers: [usual, Amplifier { ..usual, name: "first", lifetime_ms: first_lifetime_ms }],
    spans: [Span { amplifier: "first" }, Span { count: span_count - 1 }],
    channels: [
      Channel { name: "a", nm: 1543.0, count: 12, exit: join },
      Channel { name: "late", nm: 1550.0, count: 8, entry: join },
    ],
    events: [Event { name: "backhoe", cut_spans: [1], ramp_us: 2000.0 }],
    settings: [
      Setting {
        name: "s",
        feedforward: 3.5,
        proportional_mw_per_db: 10.0,
        sample_us: 20.0,
        delay_us: 80.0,
      },
    ],
    noise: Noise { slices: 2 },
  }
}

// The pumps behind the cut go off, and their noise all but fades. At 60 ms, it takes the survivors
// to 8.7 dBm.
test "a burst of noise long after a cut fails the setting" {
  with_tool(() => flaring_link(12.0, 11, min_mw: 0.0).expect_chains(1, [
    `s        FAIL             10 of 11  late.1 doesn't settle at node 11 in "backhoe"`,
    "Note: s has no survivor to protect on 10 spans.",
  ]))
}

test "a setting passes if the noise behind a cut is kept up, or only fades" {
  set_time_limit(120s)
  link = each(flaring_link(12.0, 5, min_mw: 0.5), flaring_link(10.0, 5, min_mw: 0.0))
  with_tool(() => link.expect_chains(0, ["s        pass               5 of 5  -"]))
}
