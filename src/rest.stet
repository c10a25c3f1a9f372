// Finds where a chain's amplifiers rest, before an event and after it.
import ./amplifier { Flow }
import ./chain { Chain, Light, Stage, State }
import ./controller { Controller, Laser, Setting, has_light, limit_for, shortfall_db }
import ./units { rounding_db }

// Before an event, an amplifier has its target gain, or the nearest that its pump allows. If it's
// dark, it's ready to give that gain to an even mix of its channels.
fn commissioning_shortfall_db(stage: Stage, inversion: F64, flow: Flow, offset_mw: F64) -> F64 {
  if has_light(flow) { return shortfall_db(stage.span.gain_db, flow, offset_mw) }
  even_mix = stage.coil.channel_flow(inversion, List.filled(stage.ids.size, 1.0))
  shortfall_db(stage.span.gain_db, even_mix, 0.0)
}

fn commissioned_inversion(stage: Stage, inputs: [F64], noise: [F64], offset_mw: F64) -> F64 {
  stage.coil.resting_inversion(inputs, noise, inversion => {
    flow = stage.coil.flow(inversion, inputs, noise)
    shortfall = commissioning_shortfall_db(stage, inversion, flow, offset_mw)
    limit_for(stage.span.amplifier.pump, shortfall)
  })
}

// A pump that can't reach its target rests exactly on its limit, though the power that's worked out
// from the inversion can be a rounding error short of it.
pub fn commissioned_pump_mw(stage: Stage, inversion: F64, flow: Flow, offset_mw: F64) -> F64 {
  shortfall = commissioning_shortfall_db(stage, inversion, flow, offset_mw)
  if shortfall.abs() > rounding_db { return limit_for(stage.span.amplifier.pump, shortfall) }
  stage.coil.holding_pump(inversion, flow)
}

fn at_rest(chain: Chain, time_us: F64, inversion_of: fn(Int, [F64], [F64]) -> F64) -> State {
  claim chain.fits(result.lights) and chain.is_gauged(result.lights)

  var inversions = List<F64>()
  var lights =
    chain.stages.map(stage => Light { noise: List.filled(stage.coil.slice_count(), 0.0) })
  chain.pass_light(time_us, edit lights, (k, inputs, noise) => {
    inversions.push(inversion_of(k, inputs, noise))
    inversions[k]
  })

  chain.gauge_noise(inversions, edit lights)
  State { inversions, lights }
}

// The state before the event, which depends on nothing in a setting but its offset.
pub fn rest_before(chain: Chain, offset_mw: F64) -> State {
  at_rest(chain, -F64.infinity(), (k, inputs, noise) => {
    commissioned_inversion(chain.stages[k], inputs, noise, offset_mw)
  })
}

// Each amplifier has one controller, whose laser has the limits of that amplifier's pump.
pub spec fn is_driven_by(chain: Chain, controllers: [Controller], sample_us: F64) -> Bool {
  controllers.size == chain.stages.size and every k, controller in controllers {
    identical(controller.laser.limits, chain.stages[k].span.amplifier.pump)
      and controller.setting.sample_us == sample_us
  }
}

// A controller for each amplifier, with its pump set to hold it in the state before the event.
pub fn resting_controllers(chain: Chain, setting: Setting, before: State) -> List<Controller> {
  claim is_driven_by(chain, result, setting.sample_us)

  List.filled_by(chain.stages.size, k => {
    stage = chain.stages[k]
    flow = before.lights[k].flow
    pump_mw = commissioned_pump_mw(stage, before.inversions[k], flow, setting.offset_mw())
    laser = Laser(stage.span.amplifier.pump, pump_mw)
    Controller(setting, stage.span.gain_db, laser, flow.input_mw)
  })
}

// The state in which these controllers would end, if they're stable, and if no integrator that ends
// in the dark moves any more.
pub fn rest_after(chain: Chain, controllers: [Controller]) -> State {
  at_rest(chain, F64.infinity(), (k, inputs, noise) => {
    coil = chain.stages[k].coil
    coil.resting_inversion(inputs, noise, each => {
      controllers[k].eventual_pump_mw(coil.flow(each, inputs, noise))
    })
  })
}
