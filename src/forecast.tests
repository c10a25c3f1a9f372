import ./controller { Setting }
import ./event { Event }
import ./link { Channel, Link }
import ./samples {
  feedback, no_control, sample_channel, sample_link, sample_noise, sample_spans, three_cut,
}
import ./units { to_db }

// Runs it to its end, and returns how far the first power at its last node is from the forecast.
pub fn miss_db(take simulation: Simulation) -> F64 {
  forecast = Forecast(simulation)
  while not simulation.is_finished() { simulation.step() }
  last = simulation.chain.stages.size - 1
  to_db(simulation.state.lights[last].powers[0] / forecast.destination.lights[last].powers[0]).abs()
}

test "a run ends where it was predicted to" {
  proportional = Setting { name: "p", feedforward: 1.0, proportional_mw_per_db: 5.0 }
  setting = each(no_control, feedback, proportional)
  expect miss_db(Simulation(sample_link(4), three_cut, setting, 6000.0)) <= 1e-4
}

// How far from its predicted power a survivor ends, when the strong channel beside it is cut.
fn prediction_error_db(launch_dbm: F64, ramp_us: F64, setting: Setting) -> F64 {
  var spans = sample_spans(2)
  for edit span in spans { span.amplifier.lifetime_ms = 0.2 }  // so that it soon rests
  link = Link(spans, [
    Channel { ..sample_channel("kept", 1_550_000, 0, 2), launch_dbm },
    Channel { ..sample_channel("strong", 1_551_000, 0, 2), launch_dbm: 10.0 },
  ])

  miss_db(Simulation(link, Event { name: "e", cut: [1], ramp_us }, setting, 5000.0))
}

test "a survivor that's too faint for its controllers ends where it was predicted to" {
  expect prediction_error_db(-75.0, 1000.0, feedback) < 0.001
}

type Tenth = Int where 0 <= it <= 10

test "a run ends where it was predicted to, for a survivor of any power" (
  power: Tenth,
  ramp: Tenth,
  feedforward: Tenth,
  has_integral: Bool,
) {
  var setting = Setting { ..feedback, feedforward: F64(feedforward) / 4.0 }
  if not has_integral { setting.integral_mw_per_db_ms = 0.0 }
  expect prediction_error_db(F64(power) * 10.0 - 95.0, F64(ramp) * 100.0, setting) < 0.001
}

// The first span is cut, and the survivor enters after the second. Returns how far any amplifier is
// from its predicted inversion, long after the watch.
fn error_behind_a_cut(setting: Setting, min_mw: F64, ramp_us: F64) -> F64 {
  var spans = sample_spans(3)
  for edit span in spans {
    span.amplifier.lifetime_ms = 0.2  // so that it soon rests
    span.amplifier.ions = 2e13
    span.amplifier.pump.min_mw = min_mw
  }

  link = Link(
    spans,
    [
      Channel { ..sample_channel("lost", 1_551_000, 0, 3), launch_dbm: 10.0 },
      sample_channel("kept", 1_550_000, 2, 3),
    ],
    sample_noise,
  )

  var simulation = Simulation(link, Event { name: "e", cut_spans: [1], ramp_us }, setting, 20.0)
  destination = Forecast(simulation).destination
  simulation.extend(10_000.0)
  while not simulation.is_finished() { simulation.step() }
  errors = List.filled_by(3, k => simulation.state.inversions[k] - destination.inversions[k])
  errors.map(error => error.abs()).max() else panic("there are three")
}

const gentle = Setting { name: "gentle", proportional_mw_per_db: 2.0, integral_mw_per_db_ms: 50.0 }

test "a dark amplifier's noise ends where its integrator leaves it" {
  expect error_behind_a_cut(gentle, 2.0, 200.0) < 1e-6
}

// The first pump goes off, and its noise keeps the second amplifier lit for long after the watch.
test "an integrator that ends in the dark is followed until the noise that lights it has faded" (
  feedforward: Tenth,
  ramp: Tenth,
  has_offset: Bool,
) {
  set_time_limit(120s)
  setting = Setting {
    ..gentle,
    feedforward: 4.0 + F64(feedforward) / 5.0,
    noise_offset_uw: if has_offset { 1.7 } else { 0.0 },
  }

  expect error_behind_a_cut(setting, 0.0, 10.0 * F64(ramp)) < 1e-6
}
