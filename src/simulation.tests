import ./amplifier { Amplifier, Flow, Pump }
import ./forecast { miss_db }
import ./link { Channel, Span }
import ./samples {
  feedback, flashing_link, no_control, sample_channel, sample_link, sample_spans, three_cut,
}
import ./units { from_db, to_db }

fn finished(link: Link, event: Event, setting: Setting, watch_us: F64) -> Simulation {
  var simulation = Simulation(link, event, setting, watch_us)
  while not simulation.is_finished() { simulation.step() }
  simulation
}

fn Simulation.survivor_dbm(self, node: Int) -> F64 { to_db(@state.lights[node - 1].powers[0]) }

test "amplifiers upstream of an event stay at rest" {
  channels = [sample_channel("a", 1_550_000, 0, 3), sample_channel("b", 1_551_000, 2, 3)]
  link = Link(sample_spans(3), channels)
  simulation = finished(link, Event { name: "e", cut: [1] }, each(no_control, feedback), 20.0)
  expect simulation.survivor_dbm(2).is_near(0.0, 1e-9)
  expect simulation.survivor_dbm(3) > 0.01
}

// Zyskind and others measured this in 1996.
test "at first, the surge after n amplifiers rises n times as fast as after one" {
  link = sample_link(8)
  before = Simulation(link, three_cut, no_control, 1.0)
  after = finished(link, three_cut, no_control, 0.05)
  rises = [1, 8].map(node => after.survivor_dbm(node) - before.survivor_dbm(node))
  expect (rises[1] / rises[0]).is_near(8.0, 0.1)
}

test "an amplifier that's far faster than the longest step stays steady" {
  spans = sample_spans(3)
    .map(span => Span { ..span, amplifier: Amplifier { ..span.amplifier, ions: 1e12 } })
  link = Link(spans, sample_link(3).channels)
  expect miss_db(Simulation(link, three_cut, no_control, 50.0)) <= 0.002
}

// An idle pump that can't be turned down leaves a great deal of gain for the first light.
test "a flash into a fully charged amplifier is followed" {
  var spans = sample_spans(2)
  for edit span in spans { span.amplifier.pump.min_mw = 200.0 }
  link = Link(spans, [Channel { ..sample_channel("a", 1_540_000, 0, 2), launch_dbm: 10.0 }])
  expect miss_db(Simulation(link, Event { name: "e", add: [0] }, no_control, 200.0)) <= 0.002
}

test "a change that no step can follow is an error" {
  expect finished(flashing_link(), Event { name: "e", add: [0] }, no_control, 1.0) fails TooFast {
    event: "e",
    setting: "off",
  }
}

type Hundredths = Int where 0 <= it <= 500

// The event is on the last span, so only rounding moves the others. The first amplifier is free,
// and its jitter reaches their feedforward. An integrator that ran for even one sample would hold
// its pump on the limit for longer.
test "a pump that rests on a limit leaves it as soon as its gain crosses the target" (
  limit: Hundredths,
  is_too_weak: Bool,
  has_feedforward: Bool,
) {
  var spans = sample_spans(6)
  limit_mw = (if is_too_weak { 10.0 } else { 60.0 }) + F64(limit) / 100.0
  excess_db = if is_too_weak { 1.0 } else { -1.0 }
  for k in 1..6 {
    spans[k].gain_db += F64(k) * excess_db
    spans[k].amplifier.pump = Pump {
      absorption_db: 50.0,
      min_mw: if is_too_weak { 0.0 } else { limit_mw },
      max_mw: if is_too_weak { limit_mw } else { 200.0 },
    }
  }

  through = Channel { ..sample_channel("a", 1_550_000, 0, 6), launch_dbm: 10.0 }
  link = Link(spans, [through, sample_channel("b", 1_551_000, 5, 6)])
  feedforward = if has_feedforward { 2.0 } else { 0.0 }
  setting = Setting { name: "i", feedforward, integral_mw_per_db_ms: 1000.0 }
  simulation = finished(link, Event { name: "e", cut: [1] }, setting, 3000.0)

  for k in 1..5 {
    input_mw = simulation.state.lights[k].flow.input_mw
    crossed = Flow { input_mw, output_mw: input_mw * from_db(spans[k].gain_db + excess_db) }
    var controller = copy simulation.controllers[k]
    for _ in 0..2 { controller.sample(crossed) }
    expect controller.laser.power_mw.is_near(limit_mw - excess_db, 1e-9)
  }
}

type Tenth = Int where 0 <= it <= 10

// The pump is driven hard, so that it's often sloping, turning back or on a limit. With the longer
// steps, it's as it would be after the watch.
test "between any two moments, a pump keeps to its slew limit and its range" (
  slew: Tenth,
  period: Tenth,
  delay: Tenth,
  proportional: Tenth,
  has_long_steps: Bool,
) {
  slew_mw_per_us = 0.01 * (3.0).powi(slew)
  var spans = sample_spans(2)
  for edit span in spans {
    span.amplifier.pump = Pump { absorption_db: 50.0, min_mw: 5.0, max_mw: 20.0, slew_mw_per_us }
  }

  setting = Setting {
    ..feedback,
    feedforward: 2.0,
    proportional_mw_per_db: 30.0 * F64(proportional),
    sample_us: 0.3 + 2.5 * F64(period),
    delay_us: F64(delay),
  }

  var simulation = Simulation(Link(spans, sample_link(2).channels), three_cut, setting, 60.0)
  if has_long_steps {
    simulation.extend(100.0)
    simulation.set_longest_step(20.0)
  }

  var moments = List<(F64, List<F64>)>()
  while not simulation.is_finished() {
    moments.push((simulation.time_us, simulation.controllers.map(each => each.laser.power_mw)))
    simulation.step()
    for k, controller in simulation.controllers {
      power_mw = controller.laser.power_mw
      expect 5.0 <= power_mw <= 20.0
      expect moments.all(((time_us, powers)) => {
        (power_mw - powers[k]).abs() <= slew_mw_per_us * (simulation.time_us - time_us) + 1e-9
      })
    }
  }
}

// The feedforward overdoes it, so each gain turns back while its pump is still sloping.
test "with sloping pumps, a surge doesn't depend on the step" (slew: Tenth, period: Tenth) {
  set_time_limit(120s)
  var spans = sample_spans(8)
  for edit span in spans { span.amplifier.pump.slew_mw_per_us = 5.0 * (1.6).powi(slew) }
  link = Link(spans, sample_link(8).channels.map(each => Channel { ..each, launch_dbm: 10.0 }))
  setting = Setting { ..feedback, feedforward: 2.6, sample_us: 1.0 + F64(period) }
  extremes = [longest_watched_step_us, 0.01].map(longest_step_us => {
    var simulation = Simulation(link, three_cut, setting, 25.0), levels = List<F64>()
    simulation.set_longest_step(longest_step_us)
    while not simulation.is_finished() {
      simulation.step()
      levels.push(simulation.survivor_dbm(8))
    }

    [levels.min(), levels.max(), levels.last()].map(level => level else panic("it took a step"))
  })

  for i, level in extremes[0] { expect level.is_near(extremes[1][i], 0.005) }
}
