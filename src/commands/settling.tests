// A survivor has to settle within the watch, and no unstable amplifier may feed it.
import server/scenarios
import ../main { with_tool }
import ./link_file {
  Amplifier, Channel, Event, LinkFile, Setting, Span, Window, bank, coast, example, express,
  feedforward, line, relay_link, small,
}

with scenarios

test "a receiver that's still moving when the watch ends fails" {
  with_tool(() => {
    result = LinkFile { ..small, watch_us: 10.0 }.run("receivers - --setting hard")
    expect result.exit_code == 1 and result.stdout.contains("not yet  UNSETTLED")
    expect result.stdout.contains("kept doesn't settle at node 3")
  })
}

// Its pumps are still swinging when each watch ends, though the survivor hardly is.
test "a survivor that has settled passes, whenever the watch ends" {
  watch_us = each(4000.0, 4500.0, 4900.0, 5000.0, 5500.0, 6000.0)
  link = LinkFile {
    ..example,
    spans: [Span { count: 10 }],
    settings: [
      Setting {
        ..feedforward,
        name: "s",
        proportional_mw_per_db: 5.0,
        integral_mw_per_db_ms: 2000.0,
      },
    ],
    watch_us,
  }

  with_tool(() => {
    result = link.run("receivers - --spans 4 --event backhoe --channel coast")
    expect result.exit_code == 0 and result.stdout.contains(" 1251  ok\n")
    if watch_us == 5000.0 {
      link.expect_chains(0, ["s        pass             10 of 10  -"])
    }
  })
}

test "an unstable controller fails though no event nudges it" {
  with_tool(() => relay_link.expect_chains(0, [
    `eager    FAIL               0 of 2  near doesn't settle at node 1 in "far fails"`,
    `mild     pass               2 of 2  -`,
  ]))
}

test "a controller that's unstable before the event fails" {
  eager = Setting { name: "eager", feedforward: 2.7, integral_mw_per_db_ms: 500.0, delay_us: 10.0 }
  link = LinkFile {
    ..example,
    spans: [Span {}],
    channels: [express, bank],
    events: [example.event("express returns")],
    settings: [eager, Setting { ..eager, name: "damped", proportional_mw_per_db: 15.0 }],
  }

  with_tool(() => link.expect_chains(0, [
    `eager    FAIL               0 of 1  bank doesn't settle at node 1 in "express returns"`,
    `damped   pass               1 of 1  -`,
  ]))
}

test "an unstable amplifier unsettles a receiver that its light reaches only before the event" {
  eager = Setting { ..feedforward, name: "eager", delay_us: 4.0 }
  mild = Setting {
    ..eager,
    name: "mild",
    proportional_mw_per_db: 10.0,
    integral_mw_per_db_ms: 100.0,
  }

  link = LinkFile {
    amplifiers: [line, Amplifier { ..line, name: "short", ions: 4e13 }],
    spans: [Span { amplifier: "short" }, Span {}],
    channels: [express, Channel { ..coast, entry: 1, window: Window(-3.0, 9.0) }],
    events: [Event { name: "express fails", cut: ["express"], ramp_us: 100.0 }],
    settings: [eager, mild],
    watch_us: 3000.0,
  }

  with_tool(() => link.expect_chains(0, [
    `eager    FAIL               1 of 2  coast doesn't settle at node 2 in "express fails"`,
    `mild     pass               2 of 2  -`,
    `Note: eager has no survivor to protect on 1 span.`,
  ]))
}
