// Runs one event, and records what each channel does at each node on its route.
import ./aftermath { Horizon, confirm_settling }
import ./controller { Setting }
import ./receiver { Reading }
import ./simulation { Simulation }
import ./study { Study }
import ./units { from_db, to_db }

// A receiver has settled only if it's still for this much of the watch, at its end. Otherwise one
// that's ringing could be caught as it passes through its final power.
const still_share = 0.25

// Follows one power, in milliwatts.
type Meter {
  lowest: F64,
  highest: F64,
  band_low: F64,
  band_high: F64,
  entered_band_us: F64?,  // since when it has been in the band, or none if it's outside
}

// The extremes count the final power too, so that a slow drift can't outlast the run unseen.
fn Meter.new(before: F64, after: F64, band: F64) -> Meter {
  var meter = Meter {
    lowest: after,
    highest: after,
    band_low: after / band,
    band_high: after * band,
    entered_band_us: none,
  }

  meter.observe(0.0, before)
  meter
}

fn Meter.observe(edit self, time_us: F64, power: F64) {
  // No power is ever outside the extremes, and they never draw in.
  claim not (power < @lowest or power > @highest)
  claim not (old @lowest < @lowest or old @highest > @highest)

  @lowest = min(@lowest, power)
  @highest = max(@highest, power)
  @check_band(time_us, power)
}

fn Meter.check_band(edit self, time_us: F64, power: F64) {
  if not (@band_low <= power <= @band_high) {
    @entered_band_us = none
  } else if @entered_band_us is none {
    @entered_band_us = time_us
  }
}

// Counts from when the receiver's node first saw a change.
fn Meter.settling_us(self, first_change_us: F64?, deadline_us: F64) -> F64? {
  entered_us = try @entered_band_us
  if entered_us > deadline_us { return none }
  max(entered_us - (first_change_us else 0.0), 0.0)
}

// Returns the readings in order of node. `event` is a position in the study's list.
pub fn watch(
  study: Study,
  event: Size,
  setting: Setting,
  horizon: Horizon = Horizon {},
) -> List<Reading> {
  var simulation = Simulation(study.link, study.events[event], setting, study.watch_us)
  before = copy simulation.state.lights
  after = copy simulation.destination.lights
  band = from_db(study.settle_db)
  var meters = List.filled_by(before.size, k => {
    List.filled_by(before[k].powers.size, i => Meter(before[k].powers[i], after[k].powers[i], band))
  })

  while not simulation.is_finished() {
    simulation.step()
    for k, light in simulation.state.lights {
      for i, power in light.powers { meters[k][i].observe(simulation.time_us, power) }
    }
  }

  // A power can be in its band just because its surge hasn't grown yet. If so, the pumps are still
  // far from where they'll end, and would take it out of the band.
  for k, light in simulation.chain.coasting(simulation.controllers).lights {
    for i, power in light.powers { meters[k][i].check_band(simulation.time_us, power) }
  }

  deadline_us = simulation.end_us - still_share * study.watch_us
  var readings = List.filled(before.size, List<Reading>())
  for k, stage in simulation.chain.stages {
    node = k + 1
    first_change_us = simulation.chain.first_change_us(node)
    for i, id in stage.ids {
      channel = study.link.channels[id]
      readings[k].push(Reading {
        event,
        channel: id,
        node,
        exit: channel.exit,
        window: channel.window,
        fate: study.events[event].fate(id, channel, node),
        before: to_db(before[k].powers[i]),
        lowest: to_db(meters[k][i].lowest),
        highest: to_db(meters[k][i].highest),
        after: to_db(after[k].powers[i]),
        settling_us: meters[k][i].settling_us(first_change_us, deadline_us),
      })
    }
  }

  confirm_settling(edit readings, simulation, setting, study.settle_db, horizon)
  readings.flat_map(row => row)
}
