// The command line and its exit codes. These tests run the real main on a simulated machine, and so
// do those in commands/, which has a file for each report and each rule.
import server/scenarios { CommandResult, run_command, start_command }
import ./commands/link_file { Channel, Event, LinkFile, Span, line, off, small, small_source }

// Runs a scene on a machine that has the tool, and test/small.json in the file "link".
pub fn with_tool(scene: fn()) {
  scenarios.run(main, autostart: false, files: [("link", small_source.utf8_lossy())], scene)
}

test "it exits with 1 if no setting passes" with scenarios {
  var link = copy small
  link.setting("hard").feedforward = none
  link.setting("hard").delay_us = 30.0
  with_tool(() => {
    result = link.run("chains -")
    expect result.exit_code == 1 and not result.stdout.contains("pass")
  })
}

test "bad input exits with 2, and says why" with scenarios {
  var clashing = copy small
  clashing.channel("spare").nm = 1550.0
  with_tool(() => {
    expect run_command("chains x")
      == CommandResult { exit_code: 2, stderr: "surge: \"x\": no such file or folder\n" }
    expect clashing.run("chains -") == CommandResult {
      exit_code: 2,
      stderr: "surge: channels kept and spare share a wavelength on span 2\n",
    }

    expect run_command("").exit_code == 2
  })
}

test "wavelengths under 0.01 nm apart are refused on the span where they meet" with scenarios {
  link = LinkFile {
    amplifiers: [line],
    spans: [Span { count: 3, km: 10.0 }],
    channels: [
      Channel { name: "metro", nm: 1550.12, exit: 2 },
      Channel { name: "coast", nm: 1550.125, entry: 1 },
    ],
    events: [Event { name: "drop", cut: ["metro"] }],
    settings: [off],
  }

  with_tool(() => {
    expect link.run("chains -") == CommandResult {
      exit_code: 2,
      stderr: "surge: channels metro and coast share a wavelength on span 2\n",
    }
  })
}

test "a reader that goes away ends the tool with 141" with scenarios {
  with_tool(() => {
    process = start_command("chains link")
    process.close_output()
    expect process.wait_for_exit(1m) == 141
  })
}

test "the help gives --event and --channel, and the other commands don't gain them" with scenarios {
  with_tool(() => {
    help = run_command("receivers --help").stdout
    expect help.contains("--event NAME") and help.contains("--channel NAME")
    for command in [
      "chains link --event drop",
      "chains link --channel kept",
      "trace link --setting off --event drop --channel kept",
    ] {
      result = run_command(command)
      expect (result.exit_code, result.stdout) == (2, "")
    }
  })
}

test "an option that's given twice is refused by name, in every command" with scenarios {
  traced = "trace link --setting off --event drop"
  (command, option) = each(
    ("receivers link --channel kept --channel busy", "--channel"),
    ("receivers link --event drop --event=grow", "--event"),
    ("receivers --setting off link --setting off", "--setting"),
    ("receivers link --spans 1 --spans 2", "--spans"),
    ("{traced} --setting soft", "--setting"),
    ("{traced} --event grow", "--event"),
    ("{traced} --node 1 --node 2", "--node"),
    ("{traced} --timed-to 0 --timed-to 0", "--timed-to"),
    ("{traced} --eighths 0 --eighths 1", "--eighths"),
  )
  with_tool(() => {
    result = run_command(command)
    expect (result.exit_code, result.stdout) == (2, "")
    expect result.stderr.contains("{option} was given twice")
  })
}
