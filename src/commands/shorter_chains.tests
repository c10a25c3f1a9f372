// `receivers --spans` and `trace --node` run a link as if it ended there.
import server/scenarios { run_command }
import ../main { with_tool }
import ./drawn { Control, CutSpan, Node, Route, drawn_link }
import ./link_file { Channel, Event, LinkFile, relay_link }
import ./trace_table { Trace }

with scenarios

test "a shorter chain has its own receivers and its own verdict" {
  with_tool(() => {
    result = run_command("receivers link --setting soft --spans 1")
    expect result.exit_code == 0 and result.stdout.ends_with("Setting soft passes on 1 span.\n")
    expect result.stdout.contains("kept         1") and not result.stdout.contains("spare")
  })
}

test "a shorter chain is shown just as a link that ends there is" (
  routes: [Route; 3],
  cut_span: CutSpan,
  control: Control,
  last: Node,
) {
  set_time_limit(120s)
  length = last + 1
  whole = drawn_link(routes, cut_span, control, 12)
  short = drawn_link(routes, cut_span, control, length)
  with_tool(() => {
    for (command, option) in [
      ("receivers -", "--spans"),
      ("trace - --setting s --event e", "--node"),
    ] {
      alone = short.run(command)
      expect alone.stderr == ""
      expect whole.run("{command} {option} {length}") == alone
    }
  })
}

test "a chain that ends before any change, or before any channel, gets an answer" {
  calm = LinkFile { ..relay_link, events: [Event { name: "e", cut: ["far"] }] }
  var empty = copy calm
  edit near = empty.channel("near")
  near = Channel { ..near, nm: 1551.0, entry: 1, exit: none }
  with_tool(() => {
    for link in [calm, empty] {
      expect link.run("receivers - --setting mild --spans 1").stdout
        .contains("Setting mild passes on 1 span.\n")
      expect link.run("trace - --setting mild --event e --node 1").exit_code == 0
    }
  })
}

// Light takes 391.76 µs to node 1, and 1,175.28 µs to node 3. With a reading every 50 µs, the cut
// at node 0 is then first read after 24.72 µs.
test "trace can be timed to a change beyond its node, on spans that can't be followed" {
  link = drawn_link([Route { entry: 0, extra_spans: 0, change: :stay }], 0, :slow, 12)
  with_tool(() => {
    result = link.run("trace - --setting s --event e --node 1 --timed-to 3")
    expect result.exit_code == 0
    expect Trace(result.stdout).last_resting_us() == 416.48
  })
}
