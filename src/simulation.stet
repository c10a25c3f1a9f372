// Steps every amplifier's inversion and controller through one event.
//
// It uses Heun's method, and shortens a step until its error is small, so no link file has to
// choose one. Steps end at each reading of the controllers and at both ends of each change, where
// rates jump. They needn't end where a pump stops sloping, since its light is added up exactly.
import ./chain { Chain, Light, State }
import ./controller { Controller, Setting }
import ./event { Event }
import ./link { Link }
import ./rest { is_driven_by, rest_before, resting_controllers }
import ./timing { Phase, Timing }

// The most by which a step's inversions may differ from those of Euler's method, which is much less
// exact. In typical amplifiers, that's 0.001 dB of gain. It's a total for the whole chain, since a
// receiver sees the errors of all the amplifiers before it.
const tolerance = 1e-5

pub const longest_watched_step_us = 1.0  // This is also how finely a settling time is known.
const shortest_step_us = 1e-9

// The amplifiers change too fast for even the shortest step.
pub data TooFast { event: Text, setting: Text }

pub type Simulation {
  pub readonly setting: Setting,
  pub readonly timing: Timing,
  pub readonly chain: Chain,
  pub readonly controllers: List<Controller>,
  pub readonly state: State,
  pub readonly time_us: F64,
  pub readonly end_us: F64,
  pub readonly history: ProofOnly<List<List<Light>>> = proof_only([]),  // the light after each step
  event_name: Text,
  sample_count: Int = 0,
  step_us: F64 = longest_watched_step_us,
  longest_step_us: F64 = longest_watched_step_us,
  trial: State,  // This and `rates` are scratch space for `step`.
  rates: List<F64>,
}
  claim is_driven_by(@chain, @controllers, @setting.sample_us)
  claim @chain.fits(@state.lights)

// It runs from the first change until `watch_us` after the last has arrived. Nothing moves between
// time 0 and that change, so the reading of time 0 is taken as it starts.
pub fn Simulation.new(
  link: Link,
  event: Event,
  setting: Setting,
  watch_us: F64,
  phase: Phase = Phase {},
) -> Simulation {
  claim result.chain.stages.size == link.spans.size and result.chain.carries(link.channels)
  claim every k, stage in result.chain.stages { identical(stage.span, link.spans[k]) }
  claim result.history.is_empty()
  claim result.chain.is_gauged(result.state.lights)

  timing = Timing(link, event, setting.sample_us, phase)
  chain = Chain(link, event, timing)
  before = rest_before(chain, setting.offset_mw())
  first_change_us = timing.first_change_us(link.spans.size) else 0.0
  Simulation {
    time_us: min(first_change_us, setting.sample_us),  // Rounding mustn't take it past a reading.
    end_us: timing.last_change_us() + watch_us,
    setting,
    timing,
    controllers: resting_controllers(chain, setting, before),
    chain,
    state: before,
    trial: before,
    rates: List.filled(link.spans.size, 0.0),
    event_name: event.name,
  }
}

pub fn Simulation.is_finished(self) -> Bool { @time_us >= @end_us }

// Keeps just the first spans, which the others can't affect. The timing stays that of the whole
// link, since the readings may be timed to a change that's beyond them, and the watch counts from
// the last change.
pub fn Simulation.truncate(edit self, span_count: Size) {
  claim every k, stage in @chain.stages { identical(stage, (old @chain.stages)[k]) }
  claim every k, controller in @controllers { identical(controller, (old @controllers)[k]) }
  claim identical(@time_us, old @time_us) and @sample_count == old @sample_count
  claim identical(@history, old @history)

  @chain.truncate(span_count)
  @controllers.truncate(span_count)
  @state.truncate(span_count)
  @trial.truncate(span_count)
  @rates.truncate(span_count)
}

// Puts off the end.
pub fn Simulation.extend(edit self, extra_us: F64) {
  claim identical(self, Simulation { ..old self, end_us: @end_us })

  @end_us += extra_us
}

pub fn Simulation.set_longest_step(edit self, step_us: F64) {
  claim identical(self, Simulation { ..old self, longest_step_us: step_us })

  @longest_step_us = step_us
}

fn Simulation.next_sample_us(self) -> F64 { F64(@sample_count) * @setting.sample_us }

fn Simulation.rate(self, k: Int, state: State, pump_mw: F64) -> F64 {
  @chain.stages[k].coil.rate(state.inversions[k], pump_mw, state.lights[k].flow)
}

// Leaves the inversions for a later time in `trial`, and returns their error. That's infinite if
// one isn't a share from 0 to 1, which also catches a NaN.
//
// Both rates take each pump as it is at the end of the step. What it gave on its way there is a
// second correction, which counts as error too, or a peak could hide inside a step.
fn Simulation.try_step(edit self, until_us: F64) -> F64 {
  length = until_us - @time_us
  for k, inversion in @state.inversions {
    @rates[k] = @rate(k, @state, @controllers[k].laser.power_after(length))
    @trial.inversions[k] = inversion + length * @rates[k]
  }

  @chain.shine(until_us, @trial.inversions, edit @trial.lights)

  var error = 0.0
  for k, controller in @controllers {
    laser = controller.laser
    correction = length * (@rate(k, @trial, laser.power_after(length)) - @rates[k]) / 2.0
    surplus =
      laser.surplus_nanojoules(length) * @chain.stages[k].coil.pump_yield(@state.inversions[k])
    @trial.inversions[k] += correction + surplus
    if not (0.0 <= @trial.inversions[k] <= 1.0) { return F64.infinity() }
    error += correction.abs() + surplus.abs()
  }

  error
}

fn sample_all(edit controllers: [Controller], lights: [Light]) {
  claim every k, before in old controllers {
    identical(controllers[k].setting, before.setting)
      and controllers[k].laser.is_as_it_was(before.laser)
  }

  for k, edit controller in controllers { controller.sample(lights[k].flow) }
}

fn advance_all(edit controllers: [Controller], elapsed_us: F64) {
  claim every k, before in old controllers {
    laser = controllers[k].laser
    controllers[k].has_only_waited(before)
      and before.laser.can_reach(laser.power_mw, elapsed_us)
      and laser.has_sloped_from(before.laser.power_mw, elapsed_us)
  }

  for edit controller in controllers { controller.advance(elapsed_us) }
}

pub fn Simulation.step(edit self) {
  claim identical(@chain, old @chain) and identical(@end_us, old @end_us)
  claim identical(@history, if succeeds { old @history + [@state.lights] } else { old @history })

  // The light that's read after a step is the light of that moment.
  claim if succeeds { @chain.is_lit(@time_us, @state.inversions, @state.lights) }
  claim if succeeds { @chain.is_gauged(@state.lights) }

  // A controller and its pump's goal change only when a reading is due.
  spec is_due = old @time_us >= F64(old @sample_count) * old @setting.sample_us
  claim identical(@setting, old @setting)
  claim @sample_count == old @sample_count + if is_due { 1 } else { 0 }
  claim @controllers.size == (old @controllers).size
  claim every k, controller in old @controllers {
    is_due or @controllers[k].has_only_waited(controller)
  }

  // Each pump heads for its goal, and no further than its slew limit allows in the time that
  // passes.
  claim if succeeds {
    every k, controller in old @controllers {
      (laser, elapsed_us) = (@controllers[k].laser, @time_us - old @time_us)
      controller.laser.can_reach(laser.power_mw, elapsed_us)
        and laser.has_sloped_from(controller.laser.power_mw, elapsed_us)
    }
  }

  claim if fails {
    every k, controller in old @controllers { @controllers[k].laser.is_as_it_was(controller.laser) }
  }

  // No step passes the time of the next reading, so they're never taken in a rush.
  claim if succeeds { not (@time_us > F64(@sample_count) * @setting.sample_us) }

  if @time_us >= @next_sample_us() {
    sample_all(edit @controllers, @state.lights)
    @sample_count += 1
  }

  stop_us = min(min(@next_sample_us(), @timing.next_corner_us(@time_us)), @end_us)
  loop {
    until_us = min(@time_us + @step_us, stop_us)
    error = @try_step(until_us)
    if error <= tolerance {
      // The error grows as the square of the step.
      if error <= tolerance / 4.0 { @step_us = min(@step_us * 2.0, @longest_step_us) }
      advance_all(edit @controllers, until_us - @time_us)
      @time_us = until_us
      swap(edit @state.inversions, edit @trial.inversions)
      @chain.shine(@time_us, @state.inversions, edit @state.lights)
      @chain.gauge_noise(@state.inversions, edit @state.lights)
      @history = proof_only(@history + [@state.lights])
      return
    }

    shorter_us = (until_us - @time_us) / 2.0
    if shorter_us < shortest_step_us or @time_us + shorter_us * 0.25 == @time_us {
      fail TooFast { event: @event_name, setting: @setting.name }
    }

    @step_us = shorter_us
  }
}
