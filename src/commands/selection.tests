// `receivers --event` and `--channel` choose what's shown, and change nothing else.
import server/scenarios { CommandResult, run_command }
import ../main { with_tool }
import ./drawn { Control, CutSpan, Node, Route, drawn_link }
import ./link_file {
  Channel, Event, LinkFile, Noise, Setting, Span, example, express, express_fails, feedforward,
  small,
}
import ./receivers { soft_receivers }

with scenarios

// The first four spans of the README's example.
const backbone_link = LinkFile { ..example, spans: [Span { count: 4 }], watch_us: 2000.0 }

fn backbone_receivers(options: Str) -> CommandResult { backbone_link.run("receivers - {options}") }

const backhoe_receivers = """
  Setting feedforward, event "backhoe"
  receiver   node        window  before  overshoot  undershoot  after  settling  result
                            dBm     dBm         dB          dB    dBm        µs
  express.1     4  1.00 to 5.00    3.01          -           -      -         -  lost
  express.2     4  1.00 to 5.00    3.01          -           -      -         -  lost
  express.3     4  1.00 to 5.00    3.00          -           -      -         -  lost
  express.4     4  1.00 to 5.00    3.00          -           -      -         -  lost
  express.5     4  1.00 to 5.00    3.00          -           -      -         -  lost
  express.6     4  1.00 to 5.00    3.00          -           -      -         -  lost
  metro         2  1.00 to 5.00    3.00          -           -      -         -  lost
  coast         4  1.00 to 5.00    3.00       0.05        0.07   3.00         0  ok
  bank          4  1.00 to 5.00    2.99          -           -      -         -  lost

  Setting feedforward passes on 4 spans.

  """

test "--event shows just that event's table" {
  with_tool(() => {
    expect backbone_receivers("--setting feedforward --event backhoe")
      == CommandResult { stdout: backhoe_receivers }
  })
}

test "--event has to be the whole name of an event" {
  name = each("shark", "express")
  with_tool(() => {
    expect backbone_receivers("--event {name}")
      == CommandResult { exit_code: 2, stderr: "surge: there's no event named {name}\n" }
  })
}

test "a setting fails for an event that isn't shown" {
  (_, some(rest)) = soft_receivers.cut_text("\n\n") else panic("it has two tables")
  with_tool(() => {
    expect run_command("receivers link --setting soft --event grow")
      == CommandResult { exit_code: 1, stdout: rest }
  })
}

const bank_receivers = """
  Setting firm, event "express fails"
  receiver  node        window  before  overshoot  undershoot  after  settling  result
                           dBm     dBm         dB          dB    dBm        µs
  bank         4  1.00 to 5.00    2.99       2.13        0.00   3.00       285  TOO BRIGHT

  Setting firm, event "express returns"
  receiver  node        window  before  overshoot  undershoot  after  settling  result
                           dBm     dBm         dB          dB    dBm        µs
  bank         4  1.00 to 5.00    3.00       0.00        1.17   2.99       391  ok

  Setting firm, event "backhoe"
  receiver  node        window  before  overshoot  undershoot  after  settling  result
                           dBm     dBm         dB          dB    dBm        µs
  bank         4  1.00 to 5.00    2.99          -           -      -         -  lost

  Setting firm FAILS on 4 spans: bank rises to 5.12 dBm at node 4 in "express fails".

  """

test "--channel shows just that channel's row in each event" {
  with_tool(() => {
    expect backbone_receivers("--setting firm --channel bank")
      == CommandResult { exit_code: 1, stdout: bank_receivers }
  })
}

const spare_receivers = """
  Setting soft, event "drop"
  receiver  node         window  before  overshoot  undershoot  after  settling  result
                            dBm     dBm         dB          dB    dBm        µs
  spare        2  -1.00 to 1.00       -          -           -      -         -  dark

  Setting soft, event "grow"
  receiver  node         window  before  overshoot  undershoot  after  settling  result
                            dBm     dBm         dB          dB    dBm        µs
  spare        2  -1.00 to 1.00       -       0.00           -   0.00         5  added

  Setting soft FAILS on 3 spans: kept rises to 11.45 dBm at node 3 in "drop".

  """

test "a dark or added channel has its row, and a setting fails for one that isn't shown" {
  with_tool(() => {
    expect run_command("receivers link --setting soft --channel spare")
      == CommandResult { exit_code: 1, stdout: spare_receivers }
  })
}

test "--channel has to be the whole name of a channel or a group" {
  name = each("express.7", "expres", "express.", "bank.1")
  with_tool(() => {
    expect backbone_receivers("--channel {name}")
      == CommandResult { exit_code: 2, stderr: "surge: there's no channel named {name}\n" }
  })
}

test "a channel or a group has to have entered before the chain's end" {
  var late_group = copy small
  late_group.channel("busy").entry = 2
  (name, length) = (each("busy", "busy.2"), each(1, 2))
  with_tool(() => {
    expect backbone_receivers("--spans 2 --channel coast") == CommandResult {
      exit_code: 2,
      stderr: "surge: channel coast doesn't enter before node 2, where the chain ends\n",
    }

    expect late_group.run("receivers - --spans {length} --channel {name}") == CommandResult {
      exit_code: 2,
      stderr: "surge: channel {name} doesn't enter before node {length}, where the chain ends\n",
    }
  })
}

const metro_receivers = """
  Setting off, event "express fails"
  receiver  node        window  before  overshoot  undershoot  after  settling  result
                           dBm     dBm         dB          dB    dBm        µs
  metro        2  1.00 to 5.00    3.00       6.15        0.00   8.50       289  TOO BRIGHT

  Setting off FAILS on 2 spans: metro rises to 9.15 dBm at node 2 in "express fails".

  Setting gentle, event "express fails"
  receiver  node        window  before  overshoot  undershoot  after  settling  result
                           dBm     dBm         dB          dB    dBm        µs
  metro        2  1.00 to 5.00    3.00       3.07        0.00   3.00       497  TOO BRIGHT

  Setting gentle FAILS on 2 spans: metro rises to 6.07 dBm at node 2 in "express fails".

  Setting firm, event "express fails"
  receiver  node        window  before  overshoot  undershoot  after  settling  result
                           dBm     dBm         dB          dB    dBm        µs
  metro        2  1.00 to 5.00    3.00       1.21        0.00   3.00       231  ok

  Setting firm passes on 2 spans.

  Setting feedforward, event "express fails"
  receiver  node        window  before  overshoot  undershoot  after  settling  result
                           dBm     dBm         dB          dB    dBm        µs
  metro        2  1.00 to 5.00    3.00       0.20        0.12   3.00        66  ok

  Setting feedforward passes on 2 spans.

  """

test "--event and --channel work together, for each setting on a shorter chain" {
  with_tool(() => {
    expect backbone_receivers(`--spans 2 --event "express fails" --channel metro`)
      == CommandResult { stdout: metro_receivers }
  })
}

// The first channel isn't on a chain of three spans, so the others have new positions there.
const video_link = LinkFile {
  ..backbone_link,
  channels: [
    Channel { name: "late", nm: 1558.0, entry: 3 },
    express,
    Channel { name: "video", nm: 1550.12, count: 2 },
    Channel { name: "videolink", nm: 1555.75 },
  ],
  events: [express_fails, example.event("express returns")],
}

const video_receivers = """
  Setting feedforward, event "express fails"
  receiver  node        window  before  overshoot  undershoot  after  settling  result
                           dBm     dBm         dB          dB    dBm        µs
  video.1      3  1.00 to 5.00    2.99       0.29        0.17   3.00        94  ok
  video.2      3  1.00 to 5.00    2.99       0.29        0.16   3.00        93  ok

  Setting feedforward, event "express returns"
  receiver  node        window  before  overshoot  undershoot  after  settling  result
                           dBm     dBm         dB          dB    dBm        µs
  video.1      3  1.00 to 5.00    3.00       0.10        0.03   2.99       127  ok
  video.2      3  1.00 to 5.00    3.00       0.10        0.03   2.99       125  ok

  Setting feedforward passes on 3 spans.

  """

test "a group's name stands for its own channels, and not for others that are named like them" {
  var link = copy video_link
  link.channel("videolink").name = each("videolink", "video.3")
  with_tool(() => {
    expect link.run("receivers - --setting feedforward --spans 3 --channel video")
      == CommandResult { stdout: video_receivers }
  })
}

const noisy_video_receivers = """
  Setting feedforward, event "express fails"
  receiver  node        window  before  overshoot  undershoot  after   OSNR  settling  result
                           dBm     dBm         dB          dB    dBm     dB        µs
  video.1      4  1.00 to 5.00    3.02       0.39        0.15   3.09  30.00       114  TOO NOISY

  Setting feedforward FAILS on 4 spans: video.1 has an OSNR of 30.00 dB at node 4 in "express fails".

  """

test "--channel can name one of a group, which keeps its OSNR" {
  var link = LinkFile {
    ..video_link,
    settings: [Setting { ..feedforward, noise_offset_uw: 2.0 }],
    noise: Noise { slices: 6 },
  }

  link.channel("video").window.min_osnr_db = 31.0
  with_tool(() => {
    expect link.run(`receivers - --event "express fails" --channel video.1`)
      == CommandResult { exit_code: 1, stdout: noisy_video_receivers }
  })
}

// Each line's words, so that the columns' widths don't count.
fn words_by_line(report: Str) -> List<List<Text>> {
  report.lines().map(line => line.words().map(word => "{word}"))
}

// Strikes out the other events' tables, and the other channels' rows. Only a row begins with "c".
fn narrowed(report: Str, event: Str?, channel: Str?) -> List<List<Text>> {
  parts = report.split_text("\n\n").filter(part => {
    event is none or not part.contains(", event ") or part.contains(", event \"{event else ""}\"")
  })

  words_by_line(parts.join("\n\n")).filter(words => {
    channel is none or words.is_empty() or not words[0].starts_with("c") or words[0] == channel
  })
}

type ChannelNumber = Int where 0 <= it <= 3

test "--event and --channel leave rows out, and change no figure, verdict or exit code" (
  routes: [Route; 3],
  cut_span: CutSpan,
  control: Control,
  last: Node,
  is_first_event: Bool?,
  chosen: ChannelNumber?,
) {
  set_time_limit(120s)
  var link = drawn_link(routes, cut_span, control, 4)
  link.events.insert(0, Event { name: "dig", cut_spans: [2] })
  event = is_first_event.map(is_first => if is_first { "dig" } else { "e" })
  channel = chosen.map(id => "c{id}")
  has_entered = if chosen is some(id) and id > 0 { routes[id - 1].entry <= last } else { true }

  command = "receivers - --spans {last + 1}"
  var options = ""
  if event is some(name) { options.add(" --event {name}") }
  if channel is some(name) { options.add(" --channel {name}") }
  with_tool(() => {
    shown = link.run(command + options)
    if not has_entered {
      expect (shown.exit_code, shown.stdout) == (2, "")
      expect shown.stderr.contains("doesn't enter")
      return
    }

    all = link.run(command)
    expect (all.stderr, shown.stderr, shown.exit_code) == ("", "", all.exit_code)
    expect words_by_line(shown.stdout) == narrowed(all.stdout, event, channel)
  })
}
