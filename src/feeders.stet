// What the final rest says about the amplifiers that can disturb a receiver after the watch.
import ./amplifier { Sensitivity }
import ./chain { State }
import ./controller { has_light }
import ./simulation { Simulation, longest_watched_step_us }
import ./stability { final_sensitivities }

// An amplifier that gives light, at its final rest.
pub data Feeder {
  sensitivity: Sensitivity,
  inversion: F64,
  noise_mw: F64,
  is_fading: Bool,  // It ends with little but noise, and no stable feedback.
}

// An amplifier, with all those before it whose light can reach it, if only as their noise fades.
pub data Feeders {
  last: Feeder? = none,  // the amplifier itself, or none if it ends up giving no light
  has_upstream: Bool = false,
  // the longest that any of them, with its controller, takes to answer a change
  round_us: F64 = 0.0,
  are_stable: Bool = true,
}

// Returns the feeders of each stage. Unlike `stability.feeds_at_rest`, it counts an amplifier whose
// noise will fade to nothing, since that noise can do harm on its way.
pub fn feeders_with_fading_noise(simulation: Simulation, destination: State) -> List<Feeders> {
  var all = List<Feeders>()
  for k, found in final_sensitivities(simulation.chain, destination) {
    (stage, light) = (simulation.chain.stages[k], destination.lights[k])
    var feeders = if stage.relays(light) or (k > 0 and stage.lets_noise_in()) {
      Feeders { ..all[k - 1], last: none, has_upstream: true }
    } else {
      Feeders {}
    }

    if found is some(sensitivity) {
      is_stable = simulation.controllers[k].is_stable_at(light.flow, sensitivity)
      noise_mw = light.noise_flow.output_mw
      is_fading = stage.coil.is_noisy()
        and noise_mw >= light.powers.sum()
        and not (has_light(light.flow) and is_stable)
      feeders.last = Feeder {
        sensitivity,
        inversion: destination.inversions[k],
        noise_mw,
        is_fading,
      }

      feeders.are_stable = feeders.are_stable and is_stable
      round_us = simulation.setting.reaction_us() + sensitivity.time_constant_us
      feeders.round_us = max(feeders.round_us, round_us)
    }

    all.push(feeders)
  }

  all
}

// No time is reported after the watch, so a step need only be short beside the amplifiers' time
// constants. Its error grows as its square and adds up along the chain, so a longer chain takes
// shorter steps, down to the watch's own.
pub fn longest_step_us(feeders: [Feeders]) -> F64 {
  quickest_us = feeders.filter_map(each => each.last?.sensitivity.time_constant_us).min()
    else panic("a power that has bounds is lit")
  alone_us = quickest_us / 4.0
  min(alone_us, max(alone_us / F64(feeders.size).sqrt(), longest_watched_step_us))
}
