// The OSNRs that are shown, and the floors that survivors have to keep.
import server/scenarios { CommandResult }
import ../main { with_tool }
import ./link_file {
  Channel, Event, LinkFile, Noise, Setting, Span, Window, bank, example, express, line, small,
  trimmed,
}

with scenarios

// The slices are far from the channels. With no gain in its curve, an amplifier emits nothing.
test "receivers shows an OSNR whatever the slices cover, or - if no noise was emitted" {
  active = LinkFile { ..small, noise: Noise { min_nm: 1559.0, slices: 1 } }
  var passive = copy active
  for edit point in passive.amplifiers[0].curve { point.gain_db = 0.0 }
  with_tool(() => {
    columns = [active, passive].map(link => {
      rows = link.run("receivers - --setting hard").stdout.lines()
      rows
        .filter(row => row.contains(" to ") and not row.starts_with("Setting"))
        .map(row => "{row.words().get(9) else ""}")
    })

    // By the usual rule of thumb, it's 58 dB, plus the input in dBm, less a noise figure of 4.7 dB,
    // and less 4.8 dB for three spans.
    expect columns[0] == ["38.56", "-", "-", "-", "38.56", "38.58", "38.60", "33.22"]
    expect columns[1] == List.filled(8, "-")
  })
}

const swap_receivers = """
  Setting trimmed, event "swap"
  receiver  node         window  before  overshoot  undershoot  after   OSNR  settling  result
                            dBm     dBm         dB          dB    dBm     dB        µs
  loud         4  0.00 to 12.00    8.02          -           -      -      -         -  lost
  far          4  -4.00 to 4.00    1.49       0.07        0.19   1.52  28.72         0  TOO NOISY
  near         4  -4.00 to 4.00    1.50       0.02        0.05   1.51  34.56         0  ok
  hot          3  -4.00 to 3.00    2.99       0.05        0.15   3.01  31.34         0  TOO BRIGHT
  new          4  -6.00 to 0.00       -       0.00           -  -3.97  22.90         2  added
  spare        4  -4.00 to 4.00       -          -           -      -      -         -  dark

  Setting trimmed FAILS on 4 spans: hot rises to 3.05 dBm at node 3 in "swap".

  """

test "a survivor below its floor is too noisy, unless it's also outside its window" {
  far = Channel {
    name: "far",
    nm: 1555.75,
    launch_dbm: 1.5,
    window: Window(-4.0, 4.0, min_osnr_db: 30.0),
  }

  link = LinkFile {
    amplifiers: [line],
    spans: [Span { count: 4 }],
    channels: [
      Channel { name: "loud", nm: 1543.73, launch_dbm: 8.0, window: Window(0.0, 12.0) },
      far,
      Channel { ..far, name: "near", nm: 1550.12, entry: 3 },
      Channel { name: "hot", nm: 1552.52, exit: 3, window: Window(-4.0, 3.0, min_osnr_db: 40.0) },
      Channel {
        name: "new",
        nm: 1547.72,
        launch_dbm: -4.0,
        window: Window(-6.0, 0.0, min_osnr_db: 40.0),
      },
      Channel {
        name: "spare",
        nm: 1548.51,
        dark: true,
        launch_dbm: 0.0,
        window: Window(-4.0, 4.0),
      },
    ],
    events: [Event { name: "swap", cut: ["loud"], add: ["new"], ramp_us: 18.0 }],
    settings: [trimmed],
    noise: Noise { slices: 6 },
    watch_us: 500.0,
    settle_db: 10.0,
  }

  with_tool(() => {
    expect link.run("receivers -") == CommandResult { exit_code: 1, stdout: swap_receivers }
  })
}

// Its two survivors have floors, and wide windows.
const drowned_link = LinkFile {
  amplifiers: [line],
  spans: [Span { count: 8 }],
  channels: [
    express,
    Channel { ..bank, window: Window(-9.0, 9.0, min_osnr_db: 26.0) },
    Channel {
      name: "metro",
      nm: 1550.12,
      launch_dbm: 0.0,
      window: Window(-9.0, 9.0, min_osnr_db: 22.4),
    },
  ],
  events: [example.event("express returns")],
  settings: [Setting { ..example.setting("gentle"), noise_offset_uw: 1.7 }, trimmed],
  noise: Noise { slices: 6 },
  watch_us: 3000.0,
}

test "chains names the receiver that's furthest below its floor" {
  with_tool(() => drowned_link.expect_chains(0, [
    `gentle   FAIL               6 of 8  bank has an OSNR of 25.53 dB at node 7 in "express returns"`,
    `trimmed  pass               8 of 8  -`,
  ]))
}

test "a floor is refused in a file with no noise" {
  with_tool(() => {
    expect LinkFile { ..drowned_link, noise: none }.run("chains -") == CommandResult {
      exit_code: 2,
      stderr: "surge: channel bank has min_osnr_db, but the file has no noise\n",
    }
  })
}
