// An event that's too fast to follow is refused, and shorter chains still get their answers.
import server/scenarios { CommandResult }
import ../main { with_tool }
import ./drawn { Control, ExtraSpans, Route, drawn_link }
import ./link_file { Channel, Event, LinkFile, Span, Window, line_with, off, small }

with scenarios

test "an event that's too fast to follow exits with 2, and gives no verdict" {
  var link = copy small
  link.events[0] = Event { name: "drop", add: ["kept", "busy"] }
  link.amplifiers[0].pump.min_mw = 200.0
  link.amplifiers[0].curve[0].gain_db = 300.0
  with_tool(() => {
    expect link.run("receivers - --setting off") == CommandResult {
      exit_code: 2,
      stderr: "surge: event drop is too fast to follow with setting off, first at node 1\n",
    }
  })
}

test "a refusal names the first node that can't be followed" (
  routes: [Route; 3],
  control: Control,
  beyond: ExtraSpans,
) {
  set_time_limit(120s)
  link = LinkFile { ..drawn_link(routes, 0, control, 12), watch_us: 1.0 }
  with_tool(() => {
    refusal = link.run("chains -")
    prefix = "surge: event e is too fast to follow with setting s, first at node "
    node = refusal.stderr.strip_prefix(prefix)?.trim().to_int() else panic("it names a node")
    expect refusal.exit_code == 2 and refusal.stdout == ""
    expect link.run("receivers - --spans {node - 1}").stderr == ""

    length = min(node + beyond, 12)
    expect link.run("receivers - --spans {length}") == refusal
    traced = link.run("trace - --setting s --event e --node {length}")
    expect (traced.exit_code, traced.stderr) == (2, refusal.stderr)
  })
}

// Its event relights a long chain of dark amplifiers.
const relight_link = LinkFile {
  amplifiers: [line_with(min_mw: 10.0, slew_mw_per_us: none)],
  spans: [Span { count: 12 }],
  channels: [
    Channel { name: "local", nm: 1555.0, exit: 1, launch_dbm: 6.0, window: Window(4.0, 8.0) },
    Channel { name: "long", nm: 1550.0, launch_dbm: -20.0, window: Window(-22.0, -18.0) },
  ],
  events: [Event { name: "relight", add: ["long"] }],
  settings: [off],
  settle_db: 0.5,
}

test "chains refuses the whole file if an event is too fast to follow" {
  link = LinkFile {
    amplifiers: [line_with(min_mw: 10.0)],
    spans: [Span { count: 12, km: 10.0 }],
    channels: [relight_link.channel("long")],
    events: relight_link.events,
    settings: [off],
  }

  with_tool(() => {
    result = link.run("chains -")
    expect (result.exit_code, result.stdout) == (2, "")
      and result.stderr.contains("too fast to follow")
  })
}

const relight_receivers = """
  Setting off, event "relight"
  receiver  node            window  before  overshoot  undershoot   after  settling  result
                               dBm     dBm         dB          dB     dBm        µs
  local        1      4.00 to 8.00    6.00       0.00        0.01    5.99         0  ok
  long         1  -22.00 to -18.00       -       0.01           -  -20.01         1  added

  Setting off passes on 1 span.

  """

test "spans that are too fast to follow don't cost a shorter chain its answer" {
  with_tool(() => {
    expect relight_link.run("receivers - --spans 1") == CommandResult { stdout: relight_receivers }
    expect relight_link.run("trace - --setting off --event relight --node 1").exit_code == 0
  })
}

test "there's no verdict if an event that isn't shown is too fast to follow" {
  var link = copy relight_link
  link.events.insert(0, Event { name: "calm", cut: ["local"] })
  with_tool(() => {
    result = link.run("receivers - --event calm")
    expect (result.exit_code, result.stdout) == (2, "")
    expect result.stderr.starts_with("surge: event relight is too fast to follow")
  })
}
