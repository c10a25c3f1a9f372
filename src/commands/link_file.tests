// Link files as values, for the tests in this folder, which run the whole command. Each of its
// other files has the tests of one report or one rule.
//
// These types aren't the program's own, so that the tests spell each field for themselves. A field
// that's none is left out of the file, and gets the program's default.
import json { Json }
import server/scenarios { CommandResult, run_command }

pub data Pump {
  nm: F64? = none,
  absorption_db: F64,
  min_mw: F64? = none,
  max_mw: F64,
  slew_mw_per_us: F64? = none,
}

pub data CurvePoint { nm: F64, absorption_db: F64, gain_db: F64, filter_db: F64? = none }

pub data Amplifier {
  name: Text,
  ions: F64,
  lifetime_ms: F64? = none,
  pump: Pump,
  curve: List<CurvePoint>,
}

// By default, a span and a channel are like those of the README's example.
pub data Span {
  count: Int? = none,
  km: F64 = 80.0,
  loss_db: F64 = 20.0,
  gain_db: F64? = none,
  amplifier: Text = "line",
}

pub data Channel {
  name: Text,
  nm: F64,
  count: Int? = none,
  spacing_nm: F64? = none,
  entry: Int? = none,
  exit: Int? = none,
  dark: Bool? = none,
  launch_dbm: F64 = 3.0,
  window: Window = Window(1.0, 5.0),
}

pub data Window { min_dbm: F64, max_dbm: F64, min_osnr_db: F64? = none }

pub fn Window.new(min_dbm: F64, max_dbm: F64, min_osnr_db: F64? = none) -> Window {
  Window { min_dbm, max_dbm, min_osnr_db }
}

pub data Event {
  name: Text,
  cut: List<Text>? = none,
  add: List<Text>? = none,
  cut_spans: List<Int>? = none,
  ramp_us: F64? = none,
}

pub data Setting {
  name: Text,
  feedforward: F64? = none,
  proportional_mw_per_db: F64? = none,
  integral_mw_per_db_ms: F64? = none,
  sample_us: F64? = none,
  delay_us: F64? = none,
  noise_offset_uw: F64? = none,
}

// By default, it covers the whole curve of the README's amplifier.
pub data Noise { min_nm: F64 = 1530.0, max_nm: F64 = 1560.0, slices: Int? = none }

pub data LinkFile {
  amplifiers: List<Amplifier>,
  spans: List<Span>,
  channels: List<Channel>,
  events: List<Event>,
  settings: List<Setting>,
  noise: Noise? = none,
  watch_us: F64? = none,
  settle_db: F64? = none,
}

LinkFile is Json

// Each of these finds a part by its name, to read it or to change it.
pub fn LinkFile.channel(self, name: Str) -> edit Channel {
  @channels.first_where(each => each.name == name) else panic("there's no such channel")
}

pub fn LinkFile.event(self, name: Str) -> edit Event {
  @events.first_where(each => each.name == name) else panic("there's no such event")
}

pub fn LinkFile.setting(self, name: Str) -> edit Setting {
  @settings.first_where(each => each.name == name) else panic("there's no such setting")
}

// Runs a command with this file on its standard input.
pub fn LinkFile.run(self, command: Str) -> CommandResult {
  run_command(command, input: json.encode(self))
}

// `lines` are those below the table's heading.
pub fn LinkFile.expect_chains(self, exit_code: u8, lines: [Str]) {
  result = @run("chains -")
  expect result.stdout.lines()[1..] == lines
  expect (result.exit_code, result.stderr) == (exit_code, "")
}

fn read_file(source: [u8]) -> LinkFile {
  json.decode_strict<LinkFile>(source) catch _ { panic("it's a link file") }
}

pub const small_source: [u8] = embed "../../test/small.json"
const example_source: [u8] = embed "../../examples/backbone.json"

// The link that `with_tool` puts in the file "link".
pub const small: LinkFile = read_file(small_source)

// The README's example, and its parts.
pub const example: LinkFile = read_file(example_source)
pub const line: Amplifier = example.amplifiers[0]
pub const express: Channel = example.channel("express")
pub const coast: Channel = example.channel("coast")
pub const bank: Channel = example.channel("bank")
pub const express_fails: Event = example.event("express fails")
pub const off: Setting = example.setting("off")
pub const feedforward: Setting = example.setting("feedforward")

// Its offset allows for the noise of the README's amplifier.
pub const trimmed = Setting { ..feedforward, name: "trimmed", noise_offset_uw: 1.7 }

// The README's amplifier, with other limits on its pump.
pub fn line_with(min_mw: F64, slew_mw_per_us: F64? = line.pump.slew_mw_per_us) -> Amplifier {
  Amplifier { ..line, pump: Pump { ..line.pump, min_mw, slew_mw_per_us } }
}

// Each of its two spans has a channel of its own. "eager" is unstable on both, and "mild" isn't.
pub const relay_link = LinkFile {
  ..example,
  spans: [Span { count: 2 }],
  channels: [
    Channel { name: "near", nm: 1550.0, exit: 1, launch_dbm: 6.0, window: Window(4.0, 8.0) },
    Channel { name: "far", nm: 1550.0, entry: 1, launch_dbm: 6.0, window: Window(4.0, 8.0) },
  ],
  events: [Event { name: "far fails", cut: ["far"] }],
  settings: [
    Setting { name: "eager", proportional_mw_per_db: 10.0, sample_us: 1000.0 },
    Setting { name: "mild", proportional_mw_per_db: 1.0, sample_us: 1000.0 },
  ],
}

// Its pumps are slow, and so are its readings.
pub const budget_link = LinkFile {
  amplifiers: [line_with(min_mw: 2.0, slew_mw_per_us: 2.0)],
  spans: [Span { count: 4 }],
  channels: [express, bank].map(each => Channel { ..each, window: Window(1.0, 5.5) }),
  events: [express_fails],
  settings: [
    Setting {
      name: "budget",
      feedforward: 2.7,
      proportional_mw_per_db: 10.0,
      integral_mw_per_db_ms: 100.0,
      sample_us: 10.0,
    },
  ],
  watch_us: 2000.0,
}
