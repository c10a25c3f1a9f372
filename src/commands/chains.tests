// What `chains` prints, and the notes on shorter chains and on chains with no survivor.
import server/scenarios { CommandResult, run_command }
import ../main { with_tool }
import ./link_file {
  Channel, Event, LinkFile, Setting, Span, Window, example, express, feedforward, line, off,
  relay_link, small,
}

with scenarios

const chain_table = """
  setting  whole link  longest chain  with one more span
  off      FAIL               0 of 3  kept rises to 14.47 dBm at node 1 in "drop"
  soft     FAIL               2 of 3  kept rises to 11.45 dBm at node 3 in "drop"
  hard     pass               3 of 3  -

  """

test "chains gives each setting's longest chain, and what limits it" {
  with_tool(() => expect run_command("chains link") == CommandResult { stdout: chain_table })
}

test "shorter chains that fail are named" {
  link = LinkFile {
    ..small,
    spans: [Span { km: 0.0, gain_db: 18.0 }, Span { km: 10.0, gain_db: 22.0 }],
  }

  with_tool(() => {
    expect link.run("chains -").stdout
      .contains("Note: hard fails on shorter chains, of length 1.\n")
  })
}

const uneven_table = """
  setting  whole link  longest chain  with one more span
  off      FAIL               0 of 5  bank falls to 0.08 dBm at node 1 in "drop"
  firm     pass               5 of 5  -
  Note: firm fails on shorter chains, of length 1-2.

  """

test "a run of shorter chains that fail is named as a range" {
  span = Span { km: 10.0 }
  link = LinkFile {
    amplifiers: [line],
    spans: [
      Span { ..span, gain_db: 17.0 },
      span,
      Span { ..span, gain_db: 23.0 },
      Span { ..span, count: 2 },
    ],
    channels: [
      Channel { name: "bank", nm: 1555.0 },
      Channel { name: "metro", nm: 1550.0, launch_dbm: 0.0, window: Window(-2.0, 2.0) },
    ],
    events: [Event { name: "drop", cut: ["metro"], ramp_us: 20.0 }],
    settings: [off, Setting { ..feedforward, name: "firm", delay_us: none }],
    watch_us: 2000.0,
  }

  with_tool(() => expect link.run("chains -") == CommandResult { stdout: uneven_table })
}

// The event cuts one span of the only channels' route.
fn backhoe_link(span_count: Int, cut_span: Int) -> LinkFile {
  LinkFile {
    ..example,
    spans: [Span { count: span_count }],
    channels: [express],
    events: [Event { name: "backhoe", cut_spans: [cut_span], ramp_us: 50.0 }],
    settings: [off, example.setting("firm")],
  }
}

test "a chain with no survivors passes, with a note" {
  link = backhoe_link(3, cut_span: 1)
  with_tool(() => {
    link.expect_chains(0, [
      "off      pass               3 of 3  -",
      "firm     pass               3 of 3  -",
      "Note: off has no survivor to protect on 3 spans.",
      "Note: firm has no survivor to protect on 3 spans.",
    ])

    result = link.run("receivers - --setting off --spans 1")
    expect result.exit_code == 0
    expect result.stdout.ends_with(
      "Setting off passes on 1 span.\nNote: off has no survivor to protect on 1 span.\n"
    )
  })
}

// The channels are too dim at node 1, and never reach node 2.
test "the note goes by the chain's own receivers, and follows its setting's other note" {
  var link = backhoe_link(2, cut_span: 2)
  link.channel("express").window.min_dbm = 4.0
  with_tool(() => {
    link.expect_chains(0, [
      "off      pass               2 of 2  -",
      "firm     pass               2 of 2  -",
      "Note: off fails on shorter chains, of length 1.",
      "Note: off has no survivor to protect on 2 spans.",
      "Note: firm fails on shorter chains, of length 1.",
      "Note: firm has no survivor to protect on 2 spans.",
    ])

    expect not link.run("receivers - --spans 1").stdout.contains("Note")
  })
}

test "the note is for the longest chain, and one survivor in one event is enough" {
  var link = LinkFile { ..relay_link, events: [Event { name: "near fails", cut: ["near"] }] }
  with_tool(() => {
    link.expect_chains(0, [
      `eager    FAIL               1 of 2  far doesn't settle at node 2 in "near fails"`,
      "mild     pass               2 of 2  -",
      "Note: eager has no survivor to protect on 1 span.",
    ])

    link.events.push(Event { name: "all fail", cut: ["near", "far"] })
    expect link.run("chains -").stdout.count("Note") == 1
  })
}
