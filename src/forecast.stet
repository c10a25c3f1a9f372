// What's worked out before a run is measured: where it will come to rest, and which of its
// amplifiers are unstable.
import ./chain { Chain, State }
import ./controller { has_light }
import ./rest { rest_after }
import ./simulation { Simulation, TooFast }
import ./stability { Instability, fed_at_rest_by, feeds_at_rest, find_instabilities }

// Noise that no pump keeps up is gone in a few dozen lifetimes. An amplifier that's lit for longer
// than this is kept so by a controller that's hunting or creeping, which may never stop.
const longest_fade_lifetimes = 100

pub type Forecast {
  pub readonly start: State,                      // where it rests before the event
  pub readonly destination: State,                // where it would come to rest
  pub readonly instabilities: List<Instability>,  // for each amplifier
}

pub fn Forecast.new(simulation: Simulation) -> Forecast {
  proved require simulation.history.is_empty()
  claim simulation.chain.fits(result.destination.lights)
  claim simulation.chain.is_gauged(result.destination.lights)

  (chain, controllers, start) = (simulation.chain, simulation.controllers, simulation.state)
  guess = rest_after(chain, controllers)
  destination = if depends_on_path(simulation, guess) { rehearse(simulation) } else { guess }
  instabilities = find_instabilities(chain, controllers, start, destination)
  Forecast { start, destination, instabilities }
}

// Whether any light, at this rest, is amplified or emitted by a pump that depends on the past.
fn depends_on_path(simulation: Simulation, rest: State) -> Bool {
  for k, light in rest.lights {
    gives_light = simulation.chain.stages[k].gives_light(light.flow)
    if gives_light and simulation.controllers[k].remembers_at(light.flow) { return true }
  }

  false
}

// Whether an integrator that will end in the dark is still being moved by noise that's dying away.
fn is_fading_to(simulation: Simulation, rest: State) -> Bool {
  for k, light in simulation.state.lights {
    ends_dark = simulation.controllers[k].remembers_at(rest.lights[k].flow)
    is_noisy = simulation.chain.stages[k].coil.is_noisy()
    if ends_dark and has_light(light.flow) and is_noisy { return true }
  }

  false
}

// Returns where it comes to rest, with what its integrators have gathered by the end of the watch.
// Behind a cut, noise can take much longer than that to fade, so it waits for that too, a lifetime
// at a time.
fn rehearse(take simulation: Simulation) -> State {
  claim (old simulation.chain).fits(result.lights)
  claim (old simulation.chain).is_gauged(result.lights)

  lifetime_ms = simulation.chain.stages.map(stage => stage.span.amplifier.lifetime_ms).max()
    else panic("it has an amplifier that remembers")
  wait_us = simulation.setting.reaction_us() + lifetime_ms * 1000.0
  var waits = 0
  loop {
    while not simulation.is_finished() {
      // If a step is too fast to follow, the real run will get no further.
      simulation.step() catch TooFast(_) {
        return rest_after(simulation.chain, simulation.controllers)
      }
    }

    rest = rest_after(simulation.chain, simulation.controllers)
    if waits == longest_fade_lifetimes or not is_fading_to(simulation, rest) { return rest }
    simulation.extend(wait_us)
    waits += 1
  }
}

// Light from before the event counts only if its amplifier is unstable then.
pub spec fn Forecast.has_unstable_feeder(self, chain: Chain, stage: Int) -> Bool {
  any k, unstable in @instabilities {
    (unstable.before and feeds_at_rest(chain, @start, k, stage))
      or ((unstable.before or unstable.after) and feeds_at_rest(chain, @destination, k, stage))
  }
}

// For each stage, whether its own amplifier is unstable, or any that feeds it at either rest.
pub fn Forecast.fed_by_unstable(self, chain: Chain) -> List<Bool> {
  claim every k, is_fed in result { is_fed == @has_unstable_feeder(chain, k) }

  before = fed_at_rest_by(chain, @start, @instabilities.map(each => each.before))
  after = fed_at_rest_by(chain, @destination, @instabilities.map(each => each.before or each.after))
  List.filled_by(@instabilities.size, k => before[k] or after[k])
}
