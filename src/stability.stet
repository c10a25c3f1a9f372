// Finds the amplifiers whose feedback is unstable where they rest, and the stages that they feed.
import ./amplifier { Sensitivity }
import ./chain { Chain, State }
import ./controller { Controller }
import ./rest { commissioned_pump_mw }

fn sensitivities_at(chain: Chain, time_us: F64, rest: State) -> List<Sensitivity?> {
  List.filled_by(chain.stages.size, k => {
    stage = chain.stages[k]
    if not stage.gives_light(rest.lights[k].flow) { return none }
    (inputs, noise) = chain.inputs(k, time_us, rest.lights)
    stage.coil.sensitivity(rest.inversions[k], inputs, noise)
  })
}

// Each amplifier's sensitivity as it rests after the event, or none if it gives no light.
pub fn final_sensitivities(chain: Chain, after: State) -> List<Sensitivity?> {
  sensitivities_at(chain, F64.infinity(), after)
}

// Whether the least nudge of an amplifier would grow, where it rests before the event and after it.
// A rest in the dark, or with the pump on a limit, doesn't count.
pub data Instability { before: Bool, after: Bool }

pub fn find_instabilities(
  chain: Chain,
  controllers: [Controller],
  before: State,
  after: State,
) -> List<Instability> {
  earlier = sensitivities_at(chain, -F64.infinity(), before)
  later = final_sensitivities(chain, after)
  List.filled_by(chain.stages.size, k => {
    (stage, controller) = (chain.stages[k], controllers[k])
    (first, final) = (before.lights[k].flow, after.lights[k].flow)
    offset_mw = controller.setting.offset_mw()

    // An integrator ends as it began: at its target gain, or on the limit that's nearest to it.
    final_mw = if controller.setting.has_integrator() {
      commissioned_pump_mw(stage, after.inversions[k], final, offset_mw)
    } else {
      controller.eventual_pump_mw(final)
    }

    first_mw = commissioned_pump_mw(stage, before.inversions[k], first, offset_mw)
    Instability {
      before: controller.is_unstable_off_limits(first_mw, first, earlier[k]),
      after: controller.is_unstable_off_limits(final_mw, final, later[k]),
    }
  })
}

// Whether, at this rest, each amplifier from the first passes some light to the next, up to the
// last. Noise that has faded to nothing by then doesn't count.
pub spec fn feeds_at_rest(chain: Chain, rest: State, first: Int, last: Int) -> Bool {
  first <= last and every k, stage in chain.stages {
    if first < k <= last { rest.lights.get(k) is some(light) and stage.relays(light) }
  }
}

// For each stage, whether its own amplifier is marked, or any that feeds it at this rest.
pub fn fed_at_rest_by(chain: Chain, rest: State, marked: [Bool]) -> List<Bool> {
  claim result.size == marked.size
  claim every last, is_fed in result {
    is_fed == any k, is_marked in marked { is_marked and feeds_at_rest(chain, rest, k, last) }
  }

  var found = List<Bool>()
  for k, is_marked in marked {
    found.push(is_marked or (chain.stages[k].relays(rest.lights[k]) and found[k - 1]))
  }

  found
}
