// These tests run the real main on a simulated machine.
import server/scenarios { CommandResult, run_command, start_command }

const small_link: [u8] = embed "../test/small.json"

fn with_tool(scene: fn()) {
  scenarios.run(main, autostart: false, files: [("link", small_link.utf8_lossy())], scene)
}

// The small link with one thing changed.
fn changed(from: Str, to: Str) -> Text { small_link.utf8_lossy().replace(from, to) }

const chain_table = """
  setting  whole link  longest chain  with one more span
  off      FAIL               0 of 3  kept rises to 14.47 dBm at node 1 in "drop"
  soft     FAIL               2 of 3  kept rises to 11.45 dBm at node 3 in "drop"
  hard     pass               3 of 3  -

  """

test "chains gives each setting's longest chain, and what limits it" with scenarios {
  with_tool(() => expect run_command("chains link") == CommandResult { stdout: chain_table })
}

test "it exits with 1 if no setting passes" with scenarios {
  with_tool(() => {
    result = run_command("chains -", input: changed(`"feedforward": 2`, `"delay_us": 30`))
    expect result.exit_code == 1 and not result.stdout.contains("pass")
  })
}

test "shorter chains that fail are named" with scenarios {
  spans = `"gain_db": 18, "km": 0, "loss_db": 20, "amplifier": "line"}, {"gain_db": 22`
  with_tool(() => {
    result = run_command("chains -", input: changed(`"count": 3`, spans))
    expect result.stdout.contains("Note: hard fails on shorter chains, of length 1.\n")
  })
}

test "bad input exits with 2, and says why" with scenarios {
  with_tool(() => {
    expect run_command("chains x")
      == CommandResult { exit_code: 2, stderr: "surge: \"x\": no such file or folder\n" }
    expect run_command("chains -", input: changed("1545", "1550")) == CommandResult {
      exit_code: 2,
      stderr: "surge: channels kept and spare share a wavelength on span 2\n",
    }

    expect run_command("").exit_code == 2
  })
}

test "a reader that goes away ends the tool with 141" with scenarios {
  with_tool(() => {
    process = start_command("chains link")
    process.close_output()
    expect process.wait_for_exit(1m) == 141
  })
}
