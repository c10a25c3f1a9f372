// Runs one event, and records what each channel does at each node on its route.
import ./aftermath { confirm_settling }
import ./chain { Chain, Light }
import ./controller { Setting }
import ./forecast { Forecast }
import ./link { Channel }
import ./outlook { Horizon, no_aftermath }
import ./receiver { Outcome }
import ./simulation { Simulation, TooFast }
import ./study { Study }
import ./timing { Phase, phases }
import ./units { from_db, to_dbm, to_osnr_db }

// A receiver has settled only if it's still for this much of the watch, at its end. Otherwise one
// that's ringing could be caught as it passes through its final power.
const still_share = 0.25

// Follows one power, in milliwatts, and the noise around it.
type Meter {
  lowest: F64,
  highest: F64,
  band_low: F64,
  band_high: F64,
  entered_band_us: F64?,  // since when it has been in the band, or none if it's outside
  highest_noise_ratio: F64 = 0.0,
}

// The extremes count the final power too, so that a slow drift can't outlast the run unseen.
fn Meter.new(before: F64, after: F64, band: F64) -> Meter {
  var meter = Meter {
    lowest: after,
    highest: after,
    band_low: after / band,
    band_high: after * band,
    entered_band_us: none,
  }

  meter.observe(0.0, before)
  meter
}

fn Meter.observe(edit self, time_us: F64, power: F64) {
  // No power is ever outside the extremes, and they never draw in.
  claim not (power < @lowest or power > @highest)
  claim not (old @lowest < @lowest or old @highest > @highest)

  @lowest = min(@lowest, power)
  @highest = max(@highest, power)
  if not (@band_low <= power <= @band_high) {
    @entered_band_us = none
  } else if @entered_band_us is none {
    @entered_band_us = time_us
  }
}

// Counts from when the receiver's node first saw a change.
fn Meter.settling_us(self, first_change_us: F64?, deadline_us: F64) -> F64? {
  entered_us = try @entered_band_us
  if entered_us > deadline_us { return none }
  max(entered_us - (first_change_us else 0.0), 0.0)
}

// Whether it's of a node on its channel's route, with that channel's own exit, window and fate.
pub spec fn is_labeled(outcome: Outcome, study: Study) -> Bool {
  study.events.get(outcome.event) is some(event)
    and study.link.channels.get(outcome.channel) is some(channel)
    and channel.entry < outcome.node <= channel.exit
    and outcome.exit == channel.exit
    and identical(outcome.window, channel.window)
    and outcome.fate == event.fate(outcome.channel, channel, outcome.node)
}

pub spec fn has_outcome(outcomes: [Outcome], event: Int, channel: Int, node: Int) -> Bool {
  any outcome in outcomes { outcome.is_for(event, channel, node) }
}

// Whether every channel is read in this event, at every node that it reaches.
pub spec fn are_complete(outcomes: [Outcome], event: Int, channels: [Channel]) -> Bool {
  every id, channel in channels {
    every node in channel.entry + 1..=channel.exit { has_outcome(outcomes, event, id, node) }
  }
}

// The power at one stage and position wasn't outside its extremes at any of these moments.
spec fn Meter.has_seen(self, history: [List<Light>], k: Int, i: Int) -> Bool {
  every lights in history {
    lights.get(k) is some(light)
      and light.powers.get(i) is some(power)
      and not (power < @lowest or power > @highest)
  }
}

// Nor was the noise around it ever above its highest.
spec fn Meter.has_heard(self, history: [List<Light>], k: Int, i: Int) -> Bool {
  every lights in history {
    if lights.get(k) is some(light) and light.noise_ratios.get(i) is some(ratio) {
      not (ratio > @highest_noise_ratio)
    }
  }
}

spec fn have_heard(meters: [List<Meter>], history: [List<Light>]) -> Bool {
  every k, row in meters {
    every i, meter in row { meter.has_heard(history, k, i) }
  }
}

spec fn have_seen(meters: [List<Meter>], history: [List<Light>]) -> Bool {
  every k, row in meters {
    every i, meter in row { meter.has_seen(history, k, i) }
  }
}

// The light that it has now, and where that would come to rest.
spec fn ends(simulation: Simulation, forecast: Forecast) -> [List<Light>] {
  [simulation.state.lights, forecast.destination.lights]
}

fn observe_all(edit meters: [List<Meter>], time_us: F64, lights: [Light]) {
  proved require lights.size == meters.size
  proved require every k, row in meters { lights[k].powers.size == row.size }
  claim every k, row in old meters {
    meters[k].size == row.size and every i, meter in row {
      power = lights[k].powers[i]
      identical(meters[k][i].lowest, min(meter.lowest, power))
        and identical(meters[k][i].highest, max(meter.highest, power))
        and identical(meters[k][i].highest_noise_ratio, meter.highest_noise_ratio)
    }
  }

  for k, edit row in meters {
    for i, edit meter in row { meter.observe(time_us, lights[k].powers[i]) }
  }
}

fn observe_noise(edit meters: [List<Meter>], lights: [Light]) {
  proved require lights.size == meters.size
  claim every k, row in old meters {
    meters[k].size == row.size and every i, meter in row {
      highest = if lights[k].noise_ratios.get(i) is some(ratio) {
        max(meter.highest_noise_ratio, ratio)
      } else {
        meter.highest_noise_ratio
      }

      identical(meters[k][i], Meter { ..meter, highest_noise_ratio: highest })
    }
  }

  for k, edit row in meters {
    for i, ratio in lights[k].noise_ratios {
      row[i].highest_noise_ratio = max(row[i].highest_noise_ratio, ratio)
    }
  }
}

// Runs the simulation to its end. The meters are laid out as its powers are, by stage and position.
fn run_meters(edit simulation: Simulation, forecast: Forecast, band: F64) -> List<List<Meter>> {
  proved require simulation.history.is_empty()
    and simulation.chain.fits(forecast.destination.lights)
  claim identical(simulation.chain, old simulation.chain)
  claim if succeeds {
    simulation.is_finished() and identical(simulation.end_us, old simulation.end_us)
  }

  claim if succeeds { have_seen(result, ends(old simulation, forecast)) }
  claim if succeeds { have_seen(result, simulation.history) }
  claim if succeeds { have_heard(result, ends(old simulation, forecast)) }
  claim if succeeds { have_heard(result, simulation.history) }

  var meters = List.filled_by(simulation.state.lights.size, k => {
    (before, after) = (simulation.state.lights[k].powers, forecast.destination.lights[k].powers)
    List.filled_by(before.size, i => Meter(before[i], after[i], band))
  })

  observe_noise(edit meters, simulation.state.lights)
  observe_noise(edit meters, forecast.destination.lights)
  while not simulation.is_finished() {
    invariant have_seen(meters, ends(old simulation, forecast))
      and have_seen(meters, simulation.history)
    invariant have_heard(meters, ends(old simulation, forecast))
      and have_heard(meters, simulation.history)

    simulation.step()
    observe_all(edit meters, simulation.time_us, simulation.state.lights)
    observe_noise(edit meters, simulation.state.lights)
  }

  meters
}

// There's a row of outcomes for each stage, with one for each channel that it holds.
spec fn are_laid_out(rows: [List<Outcome>], chain: Chain, study: Study, event: Int) -> Bool {
  rows.size == chain.stages.size and every k, stage in chain.stages {
    rows[k].size == stage.ids.size and every i, outcome in rows[k] {
      outcome.is_for(event, stage.ids[i], k + 1) and is_labeled(outcome, study)
    }
  }
}

fn measure(
  study: Study,
  event: Size,
  edit simulation: Simulation,
  forecast: Forecast,
) -> List<List<Outcome>> {
  proved require event < study.events.size and simulation.chain.carries(study.link.channels)
  proved require simulation.history.is_empty()
    and simulation.chain.fits(forecast.destination.lights)
  claim identical(simulation.chain, old simulation.chain)
  claim if succeeds { are_laid_out(result, simulation.chain, study, event) }

  // An outcome's extremes take in the power before the event, after each step, and at the last.
  claim if succeeds {
    simulation.is_finished() and every k, row in result {
      every i, outcome in row {
        any meter: Meter {
          identical(
            (outcome.lowest, outcome.highest),
            (to_dbm(meter.lowest), to_dbm(meter.highest)),
          )
            and meter.has_seen(ends(old simulation, forecast), k, i)
            and meter.has_seen(simulation.history, k, i)
        }
      }
    }
  }

  // So does its lowest OSNR.
  claim if succeeds {
    every k, row in result {
      every i, outcome in row {
        any meter: Meter {
          identical(outcome.lowest_osnr_db, to_osnr_db(meter.highest_noise_ratio))
            and meter.has_heard(ends(old simulation, forecast), k, i)
            and meter.has_heard(simulation.history, k, i)
        }
      }
    }
  }

  before = copy simulation.state.lights
  meters = run_meters(edit simulation, forecast, from_db(study.settle_db))
  deadline_us = simulation.end_us - still_share * study.watch_us
  List.filled_by(simulation.chain.stages.size, k => {
    node = k + 1
    ids = simulation.chain.stages[k].ids
    final = forecast.destination.lights[k]
    first_change_us = simulation.timing.first_change_us(node)
    List.filled_by(ids.size, i => {
      channel = study.link.channels[ids[i]]
      Outcome {
        event,
        channel: ids[i],
        node,
        exit: channel.exit,
        window: channel.window,
        fate: study.events[event].fate(ids[i], channel, node),
        before: to_dbm(before[k].powers[i]),
        lowest: to_dbm(meters[k][i].lowest),
        highest: to_dbm(meters[k][i].highest),
        after: to_dbm(final.powers[i]),
        settling_us: meters[k][i].settling_us(first_change_us, deadline_us),
        lowest_osnr_db: to_osnr_db(meters[k][i].highest_noise_ratio),
        after_osnr_db: to_osnr_db(final.noise_ratios.get(i) else 0.0),
      }
    })
  })
}

proof fn rows_are_complete(
  rows: [List<Outcome>],
  outcomes: [Outcome],
  chain: Chain,
  study: Study,
  event: Int,
) {
  require chain.stages.size == study.link.spans.size, chain.carries(study.link.channels)
  require are_laid_out(rows, chain, study, event)
  require every row in rows {
    every outcome in row {
      any each in outcomes { identical(each, outcome) }
    }
  }

  claim are_complete(outcomes, event, study.link.channels)

  prove every id, channel in study.link.channels {
    every node in channel.entry + 1..=channel.exit { has_outcome(outcomes, event, id, node) }
  } by {
    prove chain.stages[node - 1].ids.find(id) is some(i)
      and rows[node - 1][i].is_for(event, id, node)
  }
}

// Runs the event with one timing of the controllers' readings.
pub fn watch_once(
  study: Study,
  event: Size,
  setting: Setting,
  phase: Phase,
  horizon: Horizon,
) -> List<Outcome> {
  claim if succeeds { are_complete(result, event, study.link.channels) }
  claim if succeeds {
    every outcome in result { outcome.event == event and is_labeled(outcome, study) }
  }

  // Whatever the timing, an outcome that ends up lit is settled only if it was cleared after the
  // watch, with this horizon.
  claim if succeeds {
    any confirm_settling(horizon: limit) returned cleared {
      identical(limit, horizon) and every outcome in result {
        if outcome.settling_us is not none and outcome.after.is_finite() {
          any each in cleared { each.is_for(outcome, study.settle_db) }
        }
      }
    }
  }

  var simulation = Simulation(study.link, study.events[event], setting, study.watch_us, phase)
  spec chain = simulation.chain
  forecast = Forecast(simulation)
  var rows = measure(study, event, edit simulation, forecast)
  _ = confirm_settling(edit rows, simulation, forecast, study.settle_db, horizon)
  outcomes = rows.flat_map(row => row)
  proof rows_are_complete(rows, outcomes, chain, study, event)
  outcomes
}

// Returns each receiver's worst over the event's runs, in order of node.
// `event` is a position in the study's list.
pub fn watch(
  study: Study,
  event: Size,
  setting: Setting,
  horizon: Horizon = Horizon {},
) -> List<Outcome> {
  claim if succeeds { are_complete(result, event, study.link.channels) }
  claim if succeeds {
    every outcome in result { outcome.event == event and is_labeled(outcome, study) }
  }

  runs = phases(study.events[event].origins(study.link.channels), setting.sample_us)
  var outcomes = watch_once(study, event, setting, runs.first() else Phase {}, horizon)
  for turn in 1..runs.size {
    // Taking in another run neither drops a receiver nor relabels one.
    invariant are_complete(outcomes, event, study.link.channels)
    invariant every outcome in outcomes { outcome.event == event and is_labeled(outcome, study) }

    others = watch_once(study, event, setting, runs[turn], horizon)
    take_in(edit outcomes, others, runs[turn].node else panic("each run is timed to a change"))
  }

  outcomes
}

// A run counts only beyond the node that it's timed to, so that a chain is judged the same whatever
// comes after it.
fn take_in(edit outcomes: [Outcome], others: [Outcome], timed_to: Int) {
  claim every i, before in old outcomes {
    outcomes[i].is_for(before.event, before.channel, before.node)
      and (outcomes[i].exit, outcomes[i].fate) == (before.exit, before.fate)
      and identical(outcomes[i].window, before.window)
  }

  // No fault in either run is lost, and none is made up.
  claim every i, before in old outcomes {
    if others.get(i) is some(other) and identical(other.window, before.window) {
      outcomes[i].is_safe() == (before.is_safe() and (before.node <= timed_to or other.is_safe()))
    }
  }

  for i, edit outcome in outcomes {
    if outcome.node > timed_to { outcome = outcome.worst_with(others[i]) }
  }
}

// For an event that's too fast to follow on the whole link, finds the node where that begins. A
// longer chain only adds to a step's error, so it can go by halves. Nothing after the watch is
// refused, so that isn't run.
pub fn first_too_fast_node(study: Study, event: Size, setting: Setting) -> Size {
  var followed = 0, refused = study.link.spans.size
  while refused - followed > 1 {
    node = (followed + refused) / 2
    _ = watch(study.ending_at(node), event, setting, no_aftermath) catch TooFast(_) {
      refused = node
      continue
    }

    followed = node
  }

  refused
}
