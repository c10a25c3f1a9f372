// These tests run the real main on a simulated machine.
import json
import server/scenarios { CommandResult, run_command, start_command }
import ./commands/receivers { soft_receivers }

const small_link: [u8] = embed "../test/small.json"

// Runs a scene on a machine that has the tool, and test/small.json in the file "link".
pub fn with_tool(scene: fn()) {
  scenarios.run(main, autostart: false, files: [("link", small_link.utf8_lossy())], scene)
}

// The small link with one thing changed.
fn changed(from: Str, to: Str) -> Text { small_link.utf8_lossy().replace(from, to) }

test "it exits with 1 if no setting passes" with scenarios {
  with_tool(() => {
    result = run_command("chains -", input: changed(`"feedforward": 2`, `"delay_us": 30`))
    expect result.exit_code == 1 and not result.stdout.contains("pass")
  })
}

test "bad input exits with 2, and says why" with scenarios {
  with_tool(() => {
    expect run_command("chains x")
      == CommandResult { exit_code: 2, stderr: "surge: \"x\": no such file or folder\n" }
    expect run_command("chains -", input: changed("1545", "1550")) == CommandResult {
      exit_code: 2,
      stderr: "surge: channels kept and spare share a wavelength on span 2\n",
    }

    expect run_command("").exit_code == 2
  })
}

test "a reader that goes away ends the tool with 141" with scenarios {
  with_tool(() => {
    process = start_command("chains link")
    process.close_output()
    expect process.wait_for_exit(1m) == 141
  })
}

const line_template = `
  {
    "amplifiers": [{
      "name": "line", "ions": 2e14, "pump": {"absorption_db": 54, "max_mw": 250, PUMP},
      "curve": [
        {"nm": 1540, "absorption_db": 48.0, "gain_db": 56.4, "filter_db": 0.9},
        {"nm": 1545, "absorption_db": 43.2, "gain_db": 55.2, "filter_db": 1.75},
        {"nm": 1550, "absorption_db": 37.2, "gain_db": 54.0, "filter_db": 3.0},
        {"nm": 1555, "absorption_db": 32.4, "gain_db": 51.6, "filter_db": 3.05},
        {"nm": 1560, "absorption_db": 26.4, "gain_db": 48.0, "filter_db": 2.7}
      ]
    }],
    "spans": [{"count": COUNT, "km": 80, "loss_db": 20, "amplifier": "line"}],
    REST
  }
  `

// A link file with the README's amplifier. `pump` has its pump's lower limit and any slew limit,
// and `rest` has the fields that follow the spans.
fn line_link(pump: Str, span_count: Int, rest: Str) -> Text {
  line_template.replace("PUMP", pump).replace("COUNT", "{span_count}").replace("REST", rest)
}

type Node = Int where 0 <= it <= 3
type Change = stay | cut | add
data Route { entry: Node, extra_spans: Node, change: Change }

const drawn_channel = `
  {"name": "NAME", "nm": NM, "entry": ENTRY, "exit": EXIT, "launch_dbm": 6,
    "window": {"min_dbm": 4, "max_dbm": 8}}
  `

// The first spans of a link of twelve, as its owner would write them out. Its event always cuts
// the first channel. The last is added from node 3 to the end, and its flash is too fast to follow.
fn drawn_link(routes: [Route], cut_span: Node, setting: Str, length: Int) -> Text {
  plans = [(0, 2, Change.cut)]
    + routes.map(route => (route.entry, min(route.entry + 1 + route.extra_spans, 4), route.change))
    + [(3, 12, Change.add)]
  var channels = List<Text>(), cut = List<Text>(), add = List<Text>()
  for id, (entry, exit, change) in plans {
    if entry >= length { continue }
    channels.push(
      drawn_channel
        .replace("NAME", "c{id}")
        .replace("NM", "{1545 + id}")
        .replace("ENTRY", "{entry}")
        .replace("EXIT", "{min(exit, length)}")
    )
    if change is :cut { cut.push("c{id}") }
    if change is :add { add.push("c{id}") }
  }

  cut_spans = [cut_span].filter(span => 1 <= span <= length)
  line_link(`"min_mw": 10, "slew_mw_per_us": 2`, length, """
    "channels": [{channels.join(", ")}],
    "events": [\{"name": "e", "cut": {json.encode(cut)}, "add": {json.encode(add)},
      "cut_spans": {json.encode(cut_spans)}}],
    "settings": [\{"name": "s", {setting}}],
    "watch_us": 200
    """)
}

table Control | fields: Str {
  off         | `"sample_us": 1`
  firm        | `"feedforward": 2.7, "proportional_mw_per_db": 40, "integral_mw_per_db_ms": 500`
  slow        | `"feedforward": 2.7, "proportional_mw_per_db": 2, "sample_us": 50`
}

const wide_amplifier = `
  {
    "name": "NAME", "ions": IONS, "lifetime_ms": LIFETIME,
    "pump": {"absorption_db": 54, "min_mw": 2, "max_mw": 250, "slew_mw_per_us": 50},
    "curve": [
      {"nm": 1530, "absorption_db": 75.6, "gain_db": 72.0, "filter_db": 1.8},
      {"nm": 1535, "absorption_db": 67.2, "gain_db": 70.8, "filter_db": 3.9},
      {"nm": 1540, "absorption_db": 48.0, "gain_db": 56.4, "filter_db": 0.9},
      {"nm": 1545, "absorption_db": 43.2, "gain_db": 55.2, "filter_db": 1.75},
      {"nm": 1550, "absorption_db": 37.2, "gain_db": 54.0, "filter_db": 3.0},
      {"nm": 1555, "absorption_db": 32.4, "gain_db": 51.6, "filter_db": 3.05},
      {"nm": 1560, "absorption_db": 26.4, "gain_db": 48.0, "filter_db": 2.7}
    ]
  }
  `

// A link file with the README's amplifier and its whole curve. "short" has a fifth of its ions,
// and those of "slow" last a fifth longer.
fn wide_link(amplifiers: [Str], rest: Str) -> Text {
  kinds = [("line", "2e14", "10"), ("short", "4e13", "10"), ("slow", "2e14", "12")].map(
    ((name, ions, lifetime)) => {
      wide_amplifier.replace("NAME", name).replace("IONS", ions).replace("LIFETIME", lifetime)
    }
  )
  spans =
    amplifiers.map(name => `{"km": 80, "loss_db": 20, "amplifier": "NAME"}`.replace("NAME", name))
  "\{\"amplifiers\": [{kinds.join(", ")}], \"spans\": [{spans.join(", ")}], {rest}}"
}

const four_settings = `
  "settings": [
    {"name": "off"},
    {"name": "gentle", "proportional_mw_per_db": 10, "integral_mw_per_db_ms": 100, "delay_us": 2},
    {"name": "firm", "proportional_mw_per_db": 40, "integral_mw_per_db_ms": 500, "delay_us": 2},
    {"name": "feedforward", "feedforward": 2.7, "proportional_mw_per_db": 40,
      "integral_mw_per_db_ms": 500, "delay_us": 2}
  ]
  `

const backbone_fields = `
  "channels": [
    {"name": "express", "nm": 1543.73, "count": 6, "launch_dbm": 3,
      "window": {"min_dbm": 1, "max_dbm": 5}},
    {"name": "metro", "nm": 1550.12, "exit": 2, "launch_dbm": 3,
      "window": {"min_dbm": 1, "max_dbm": 5}},
    {"name": "coast", "nm": 1550.12, "entry": 2, "launch_dbm": 3,
      "window": {"min_dbm": 1, "max_dbm": 5}},
    {"name": "bank", "nm": 1555.75, "launch_dbm": 3, "window": {"min_dbm": 1, "max_dbm": 5}}
  ],
  "events": [
    {"name": "express fails", "cut": ["express"], "ramp_us": 10},
    {"name": "express returns", "add": ["express"], "ramp_us": 100},
    {"name": "backhoe", "cut_spans": [2], "ramp_us": 50}
  ],
  "watch_us": 2000,
  `

fn backbone_receivers(options: Str) -> CommandResult {
  input = wide_link(["line"; 4], backbone_fields + four_settings)
  run_command("receivers - {options}", input: input)
}

const backhoe_receivers = """
  Setting feedforward, event "backhoe"
  receiver   node        window  before  overshoot  undershoot  after  settling  result
                            dBm     dBm         dB          dB    dBm        µs
  express.1     4  1.00 to 5.00    3.01          -           -      -         -  lost
  express.2     4  1.00 to 5.00    3.01          -           -      -         -  lost
  express.3     4  1.00 to 5.00    3.00          -           -      -         -  lost
  express.4     4  1.00 to 5.00    3.00          -           -      -         -  lost
  express.5     4  1.00 to 5.00    3.00          -           -      -         -  lost
  express.6     4  1.00 to 5.00    3.00          -           -      -         -  lost
  metro         2  1.00 to 5.00    3.00          -           -      -         -  lost
  coast         4  1.00 to 5.00    3.00       0.05        0.07   3.00         0  ok
  bank          4  1.00 to 5.00    2.99          -           -      -         -  lost

  Setting feedforward passes on 4 spans.

  """

test "--event shows just that event's table" with scenarios {
  with_tool(() => {
    expect backbone_receivers("--setting feedforward --event backhoe")
      == CommandResult { stdout: backhoe_receivers }
  })
}

test "--event has to be the whole name of an event" with scenarios {
  name = each("shark", "express")
  with_tool(() => {
    expect backbone_receivers("--event {name}")
      == CommandResult { exit_code: 2, stderr: "surge: there's no event named {name}\n" }
  })
}

test "a setting fails for an event that isn't shown" with scenarios {
  (_, some(rest)) = soft_receivers.cut_text("\n\n") else panic("it has two tables")
  with_tool(() => {
    expect run_command("receivers link --setting soft --event grow")
      == CommandResult { exit_code: 1, stdout: rest }
  })
}

const bank_receivers = """
  Setting firm, event "express fails"
  receiver  node        window  before  overshoot  undershoot  after  settling  result
                           dBm     dBm         dB          dB    dBm        µs
  bank         4  1.00 to 5.00    2.99       2.13        0.00   3.00       285  TOO BRIGHT

  Setting firm, event "express returns"
  receiver  node        window  before  overshoot  undershoot  after  settling  result
                           dBm     dBm         dB          dB    dBm        µs
  bank         4  1.00 to 5.00    3.00       0.00        1.17   2.99       391  ok

  Setting firm, event "backhoe"
  receiver  node        window  before  overshoot  undershoot  after  settling  result
                           dBm     dBm         dB          dB    dBm        µs
  bank         4  1.00 to 5.00    2.99          -           -      -         -  lost

  Setting firm FAILS on 4 spans: bank rises to 5.12 dBm at node 4 in "express fails".

  """

test "--channel shows just that channel's row in each event" with scenarios {
  with_tool(() => {
    expect backbone_receivers("--setting firm --channel bank")
      == CommandResult { exit_code: 1, stdout: bank_receivers }
  })
}

const metro_receivers = """
  Setting off, event "express fails"
  receiver  node        window  before  overshoot  undershoot  after  settling  result
                           dBm     dBm         dB          dB    dBm        µs
  metro        2  1.00 to 5.00    3.00       6.15        0.00   8.50       289  TOO BRIGHT

  Setting off FAILS on 2 spans: metro rises to 9.15 dBm at node 2 in "express fails".

  Setting gentle, event "express fails"
  receiver  node        window  before  overshoot  undershoot  after  settling  result
                           dBm     dBm         dB          dB    dBm        µs
  metro        2  1.00 to 5.00    3.00       3.07        0.00   3.00       497  TOO BRIGHT

  Setting gentle FAILS on 2 spans: metro rises to 6.07 dBm at node 2 in "express fails".

  Setting firm, event "express fails"
  receiver  node        window  before  overshoot  undershoot  after  settling  result
                           dBm     dBm         dB          dB    dBm        µs
  metro        2  1.00 to 5.00    3.00       1.21        0.00   3.00       231  ok

  Setting firm passes on 2 spans.

  Setting feedforward, event "express fails"
  receiver  node        window  before  overshoot  undershoot  after  settling  result
                           dBm     dBm         dB          dB    dBm        µs
  metro        2  1.00 to 5.00    3.00       0.20        0.12   3.00        66  ok

  Setting feedforward passes on 2 spans.

  """

test "--event and --channel work together, for each setting on a shorter chain" with scenarios {
  with_tool(() => {
    expect backbone_receivers(`--spans 2 --event "express fails" --channel metro`)
      == CommandResult { stdout: metro_receivers }
  })
}

// The first channel isn't on a chain of three spans, so the others have new positions there.
const video_fields = `
  "channels": [
    {"name": "late", "nm": 1558, "entry": 3, "launch_dbm": 3,
      "window": {"min_dbm": 1, "max_dbm": 5}},
    {"name": "express", "nm": 1543.73, "count": 6, "launch_dbm": 3,
      "window": {"min_dbm": 1, "max_dbm": 5}},
    {"name": "video", "nm": 1550.12, "count": 2, "launch_dbm": 3,
      "window": {"min_dbm": 1, "max_dbm": 5 FLOOR}},
    {"name": "videolink", "nm": 1555.75, "launch_dbm": 3, "window": {"min_dbm": 1, "max_dbm": 5}}
  ],
  "events": [
    {"name": "express fails", "cut": ["express"], "ramp_us": 10},
    {"name": "express returns", "add": ["express"], "ramp_us": 100}
  ],
  "watch_us": 2000,
  `

const video_receivers = """
  Setting feedforward, event "express fails"
  receiver  node        window  before  overshoot  undershoot  after  settling  result
                           dBm     dBm         dB          dB    dBm        µs
  video.1      3  1.00 to 5.00    2.99       0.29        0.17   3.00        94  ok
  video.2      3  1.00 to 5.00    2.99       0.29        0.16   3.00        93  ok

  Setting feedforward, event "express returns"
  receiver  node        window  before  overshoot  undershoot  after  settling  result
                           dBm     dBm         dB          dB    dBm        µs
  video.1      3  1.00 to 5.00    3.00       0.10        0.03   2.99       127  ok
  video.2      3  1.00 to 5.00    3.00       0.10        0.03   2.99       125  ok

  Setting feedforward passes on 3 spans.

  """

test "a group's name stands for its own channels, and not for others that are named like them"
    with scenarios {
  fields = video_fields.replace("FLOOR", "").replace("videolink", each("videolink", "video.3"))
  input = wide_link(["line"; 4], fields + four_settings)
  with_tool(() => {
    expect run_command("receivers - --setting feedforward --spans 3 --channel video", input: input)
      == CommandResult { stdout: video_receivers }
  })
}

const noisy_video_fields = `
  "settings": [{"name": "feedforward", "feedforward": 2.7, "proportional_mw_per_db": 40,
    "integral_mw_per_db_ms": 500, "delay_us": 2, "noise_offset_uw": 2}],
  "noise": {"min_nm": 1530, "max_nm": 1560, "slices": 6}
  `

const noisy_video_receivers = """
  Setting feedforward, event "express fails"
  receiver  node        window  before  overshoot  undershoot  after   OSNR  settling  result
                           dBm     dBm         dB          dB    dBm     dB        µs
  video.1      4  1.00 to 5.00    3.02       0.39        0.15   3.09  30.00       114  TOO NOISY

  Setting feedforward FAILS on 4 spans: video.1 has an OSNR of 30.00 dB at node 4 in "express fails".

  """

test "--channel can name one of a group, which keeps its OSNR" with scenarios {
  fields = video_fields.replace("FLOOR", `, "min_osnr_db": 31`) + noisy_video_fields
  input = wide_link(["line"; 4], fields)
  with_tool(() => {
    expect run_command(`receivers - --event "express fails" --channel video.1`, input: input)
      == CommandResult { exit_code: 1, stdout: noisy_video_receivers }
  })
}

test "--channel has to be the whole name of a channel or a group" with scenarios {
  name = each("express.7", "expres", "express.", "bank.1")
  with_tool(() => {
    expect backbone_receivers("--channel {name}")
      == CommandResult { exit_code: 2, stderr: "surge: there's no channel named {name}\n" }
  })
}

test "a channel or a group has to have entered before the chain's end" with scenarios {
  late_group = changed(`"count": 2`, `"count": 2, "entry": 2`)
  (name, length) = (each("busy", "busy.2"), each(1, 2))
  with_tool(() => {
    expect backbone_receivers("--spans 2 --channel coast") == CommandResult {
      exit_code: 2,
      stderr: "surge: channel coast doesn't enter before node 2, where the chain ends\n",
    }

    expect run_command("receivers - --spans {length} --channel {name}", input: late_group)
      == CommandResult {
        exit_code: 2,
        stderr: "surge: channel {name} doesn't enter before node {length}, where the chain ends\n",
      }
  })
}

const spare_receivers = """
  Setting soft, event "drop"
  receiver  node         window  before  overshoot  undershoot  after  settling  result
                            dBm     dBm         dB          dB    dBm        µs
  spare        2  -1.00 to 1.00       -          -           -      -         -  dark

  Setting soft, event "grow"
  receiver  node         window  before  overshoot  undershoot  after  settling  result
                            dBm     dBm         dB          dB    dBm        µs
  spare        2  -1.00 to 1.00       -       0.00           -   0.00         5  added

  Setting soft FAILS on 3 spans: kept rises to 11.45 dBm at node 3 in "drop".

  """

test "a dark or added channel has its row, and a setting fails for one that isn't shown"
    with scenarios {
  with_tool(() => {
    expect run_command("receivers link --setting soft --channel spare")
      == CommandResult { exit_code: 1, stdout: spare_receivers }
  })
}

test "the help gives both options, and the other commands don't gain them" with scenarios {
  with_tool(() => {
    help = run_command("receivers --help").stdout
    expect help.contains("--event NAME") and help.contains("--channel NAME")
    for command in [
      "chains link --event drop",
      "chains link --channel kept",
      "trace link --setting off --event drop --channel kept",
    ] {
      result = run_command(command)
      expect (result.exit_code, result.stdout) == (2, "")
    }
  })
}

test "an option that's given twice is refused by name, in every command" with scenarios {
  traced = "trace link --setting off --event drop"
  (command, option) = each(
    ("receivers link --channel kept --channel busy", "--channel"),
    ("receivers link --event drop --event=grow", "--event"),
    ("receivers --setting off link --setting off", "--setting"),
    ("receivers link --spans 1 --spans 2", "--spans"),
    ("{traced} --setting soft", "--setting"),
    ("{traced} --event grow", "--event"),
    ("{traced} --node 1 --node 2", "--node"),
    ("{traced} --timed-to 0 --timed-to 0", "--timed-to"),
    ("{traced} --eighths 0 --eighths 1", "--eighths"),
  )
  with_tool(() => {
    result = run_command(command)
    expect (result.exit_code, result.stdout) == (2, "")
    expect result.stderr.contains("{option} was given twice")
  })
}

// Each line's words, so that the columns' widths don't count.
fn words_by_line(report: Str) -> List<List<Text>> {
  report.lines().map(line => line.words().map(word => "{word}"))
}

// Strikes out the other events' tables, and the other channels' rows. Only a row begins with "c".
fn narrowed(report: Str, event: Str?, channel: Str?) -> List<List<Text>> {
  parts = report.split_text("\n\n").filter(part => {
    event is none or not part.contains(", event ") or part.contains(", event \"{event else ""}\"")
  })

  words_by_line(parts.join("\n\n")).filter(words => {
    channel is none or words.is_empty() or not words[0].starts_with("c") or words[0] == channel
  })
}

test "--event and --channel leave rows out, and change no figure, verdict or exit code" (
  routes: [Route; 3],
  cut_span: Node,
  control: Control,
  last: Node,
  is_first_event: Bool?,
  chosen: Node?,
) with scenarios {
  set_time_limit(120s)
  input = drawn_link(routes, cut_span, control.fields, 4)
    .replace(`"events": [`, `"events": [{"name": "dig", "cut_spans": [2]}, `)
  event = is_first_event.map(is_first => if is_first { "dig" } else { "e" })
  channel = chosen.map(id => "c{id}")
  has_entered = if chosen is some(id) and id > 0 { routes[id - 1].entry <= last } else { true }

  command = "receivers - --spans {last + 1}"
  var options = ""
  if event is some(name) { options.add(" --event {name}") }
  if channel is some(name) { options.add(" --channel {name}") }
  with_tool(() => {
    shown = run_command(command + options, input: input)
    if not has_entered {
      expect (shown.exit_code, shown.stdout) == (2, "")
      expect shown.stderr.contains("doesn't enter")
      return
    }

    all = run_command(command, input: input)
    expect (all.stderr, shown.stderr, shown.exit_code) == ("", "", all.exit_code)
    expect words_by_line(shown.stdout) == narrowed(all.stdout, event, channel)
  })
}
