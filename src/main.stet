// The command line. This is the only module that reads or prints anything.
import cli
import io
import parallel
import system
import ./controller { Setting }
import ./report { Selection }
import ./simulation { Simulation, TooFast }
import ./study { Invalid, Study }
import ./timing { Eighths, Phase }
import ./verdict { Verdict, judge }
import ./watch { first_too_fast_node }
import ./waveform

// Follows power surges down a chain of optical amplifiers, and tests whether each setting of their
// gain controllers protects the channels that survive. LINK is a JSON file, or - for standard
// input. It exits with 0 if any setting passes, 1 if none does, and 2 for bad input.
data Options { command: Command }

type Command =
  | chains(link: cli.FileOrDash)                // find the longest chain that each setting protects
  | receivers(link: cli.FileOrDash, Receivers)  // show every receiver's overshoot and settling
  | trace(link: cli.FileOrDash, Trace)          // print one amplifier's response over time, as CSV

data Receivers {
  setting: Text?,  // show only this setting
  event: Text?,    // show only this event, though the verdict covers them all
  channel: Text?,  // show only this channel or group, though the verdict covers them all
  spans: Int?,     // show the chain of the first N spans, and not the whole link
}

data Trace {
  setting: Text,
  event: Text,
  node: Int?,            // follow the amplifier at this node, and not the last
  timed_to: Int?,        // time the controllers to the change that begins at this node
  eighths: Eighths = 0,  // make the changes this many eighths of a sample period later
}

Options is cli.Cli { command as "COMMAND" }

Receivers is cli.Cli {
  setting as "--setting NAME",
  event as "--event NAME",
  channel as "--channel NAME",
  spans as "--spans N"
}

Trace is cli.Cli {
  setting as "--setting NAME",
  event as "--event NAME",
  node as "--node N",
  timed_to as "--timed-to N",
  eighths as "--eighths K"
}

fn read_study(file: cli.FileOrDash) -> Study {
  source = io.reader_or_stdin(file.path()).read_all() catch e { fail Invalid { message: "{e}" } }
  study.parse(source)
}

fn find_setting(plan: Study, name: Str) -> Setting {
  plan.settings.first_where(setting => setting.name == name)
    else fail Invalid { message: "there's no setting named {name}" }
}

fn find_event(plan: Study, name: Str) -> Size {
  plan.events.find_where(event => event.name == name)
    else fail Invalid { message: "there's no event named {name}" }
}

fn find_channels(plan: Study, name: Str) -> List<Int> {
  ids = plan.directory.ids.get(name)
    else fail Invalid { message: "there's no channel named {name}" }
  if ids.is_empty() {
    end = plan.link.spans.size
    fail Invalid { message: "channel {name} doesn't enter before node {end}, where the chain ends" }
  }

  ids
}

fn refusal(plan: Study, failure: TooFast) -> Invalid {
  (event, setting) = (failure.event, failure.setting)
  node = first_too_fast_node(plan, find_event(plan, event), find_setting(plan, setting))
  Invalid {
    message: "event {event} is too fast to follow with setting {setting}, first at node {node}",
  }
}

// An option that counts spans, and is the whole link if it's left out.
fn span_option(plan: Study, option: Str, given: Int?) -> Size {
  last = plan.link.spans.size
  number = given else last
  if number < 1 or number > last { fail Invalid { message: "{option} must be 1 to {last}" } }
  number
}

fn exit_code(verdicts: [Verdict], length: Int) -> u8 {
  claim (result == 0) == verdicts.any(each => each.protects(length))

  if verdicts.any(each => each.protects(length)) { 0 } else { 1 }
}

fn judge_each(plan: Study, settings: [Setting]) -> List<Verdict> {
  claim if succeeds {
    every verdict in result { verdict.is_of(plan) }
  }

  parallel.map(settings, setting => judge(plan, setting)) catch TooFast(e) { fail refusal(plan, e) }
}

fn print_chains(plan: Study) -> u8 {
  verdicts = judge_each(plan, plan.settings)
  io.with_stdout(add => add(report.chains(plan, verdicts)))
  exit_code(verdicts, plan.link.spans.size)
}

fn print_receivers(whole: Study, options: Receivers) -> u8 {
  // Whatever is shown, the exit code goes by every event and every channel of the chain.
  claim if succeeds {
    spans = options.spans else whole.link.spans.size
    any judge_each returned judged {
      (every verdict in judged { verdict.is_of(whole.ending_at(spans)) })
        and (result == 0) == judged.any(verdict => verdict.protects(spans))
    }
  }

  length = span_option(whole, "--spans", options.spans)
  plan = whole.ending_at(length)
  settings: List<Setting> = if options.setting is some(name) {
    [find_setting(plan, name)]
  } else {
    copy plan.settings
  }

  selection = Selection {
    event: options.event.map(name => find_event(plan, name)),
    channels: options.channel.map(name => find_channels(plan, name)),
  }

  // A setting has to protect what isn't shown too, so the whole plan is judged.
  verdicts = judge_each(plan, settings)
  reports = verdicts.map(each => report.receivers(plan, each, length, selection))
  io.with_stdout(add => add(reports.join("\n")))
  exit_code(verdicts, length)
}

fn print_trace(whole: Study, options: Trace) -> u8 {
  node = span_option(whole, "--node", options.node)
  setting = find_setting(whole, options.setting)
  event = find_event(whole, options.event)
  origins = whole.events[event].origins(whole.link.channels)
  if options.timed_to is some(origin) and not origins.has(origin) {
    fail Invalid { message: "event {options.event} has no change that begins at node {origin}" }
  }

  // Any spans beyond the node only give the light's time to the change that the run is timed to.
  plan = whole.ending_at(max(node, options.timed_to else 0))
  phase = Phase { node: options.timed_to, eighths: options.eighths }
  var simulation = Simulation(plan.link, plan.events[event], setting, plan.watch_us, phase)
  simulation.truncate(node)
  io.with_stdout(add => waveform.write(plan.link, simulation, node, add)) catch TooFast(e) {
    fail refusal(whole.ending_at(node), e)
  }

  0
}

fn run(command: Command) -> u8 {
  match command {
    :chains(file) => print_chains(read_study(file))
    :receivers(file, options) => print_receivers(read_study(file), options)
    :trace(file, options) => print_trace(read_study(file), options)
  }
}

fn report_error(code: u8, message: Str) -> u8 {
  io.report(code, "surge: {system.unquoted_line(message)}")
}

fn main() -> u8 {
  options = cli.read<Options>("surge", reject_repeats: true) catch e { return cli.report(e) }
  run(options.command) catch failure {
    match failure {
      Invalid(e) => report_error(2, e.message)
      io.Error(e) => report_error(3, "the output is incomplete: {e}")
    }
  }
}
