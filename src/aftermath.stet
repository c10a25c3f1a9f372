// Runs an event on after its watch, with the controllers still working, to find which powers stay
// where they should.
//
// It goes in stretches, each as long as all those before it. A power is cleared once the swing of
// the amplifiers that feed it has stopped growing, and is too small to take it out of its bounds.
// One that leaves them, that's fed by a flare of noise, or that isn't cleared by the horizon,
// hasn't settled. Nor has one that's fed by an unstable amplifier, and that isn't followed
// at all.
import ./amplifier { Sensitivity }
import ./chain { Light, State }
import ./controller { Setting, has_light }
import ./forecast { Forecast }
import ./receiver { Outcome }
import ./simulation { Simulation, TooFast, longest_watched_step_us }
import ./stability { final_sensitivities }
import ./units { from_db, rounding_db, to_db }

// A round is the time in which an amplifier and its controller answer a change. After this many,
// the last stretch is long enough to show a whole cycle of their ringing.
const rounds_to_ring = 20.0

const steady_growth = 1.01  // A swing that grows by no more than this in a stretch is steady.

// A swing that has paused can grow again further down the chain. So before the horizon, it has to
// be within this share of a power's room.
const early_share = 0.1

// Behind an unstable loop, a swing that grows can be chaotic: the least change to the steps moves
// its peak by a quarter. So it has to have been within this share of a power's room.
const hunting_share = 0.5

// A controller that hunts as its noise fades can set off a burst in the next amplifier, and a
// bigger one in the next. That's so chaotic that one run can have no trace of a burst that another
// has. So noise that rises again by a tenth counts as a flare, whatever comes of it.
const flare_growth = 1.1

// How long a power is followed before it's given up on. Both have to have passed.
pub data Horizon { time_us: F64 = 200_000.0, rounds: F64 = 1000.0 }

// The controllers react at least twice in the first stretch, and a later one ends at `time_us`.
fn Horizon.first_stretch_us(self, setting: Setting) -> F64 {
  var stretch_us = @time_us
  while stretch_us > 4.0 * setting.reaction_us() { stretch_us /= 2.0 }
  stretch_us
}

// Where one channel has to stay as it leaves one amplifier, in milliwatts.
type Bounds { stage: Size, position: Size, low: F64, final: F64, high: F64 }

// A survivor that rests outside its window has failed already, and keeps its settling time.
fn Bounds.new(stage: Size, position: Size, outcome: Outcome, settle_db: F64) -> Bounds {
  var low = outcome.after - settle_db, high = outcome.after + settle_db
  window = outcome.window
  if outcome.fate is :survives and window.min_dbm <= outcome.after <= window.max_dbm {
    low = max(low, window.min_dbm)
    high = min(high, window.max_dbm)
  }

  Bounds {
    stage,
    position,
    low: from_db(low - rounding_db),
    final: from_db(outcome.after),
    high: from_db(high + rounding_db),
  }
}

fn Bounds.are_kept(self, simulation: Simulation) -> Bool {
  @low <= simulation.state.lights[@stage].powers[@position] <= @high
}

fn Bounds.room_db(self) -> F64 { to_db(min(@high / @final, @final / @low)) }

spec fn Bounds.hold_in(self, lights: [Light]) -> Bool {
  lights.get(@stage) is some(light)
    and light.powers.get(@position) is some(power)
    and @low <= power <= @high
}

// Whether they held after every step of a history but the first few.
spec fn Bounds.hold_since(self, history: [List<Light>], first: Int) -> Bool {
  every step, lights in history { step < first or @hold_in(lights) }
}

spec fn Bounds.are_for(self, outcomes: [List<Outcome>], settle_db: F64) -> Bool {
  outcomes.get(@stage) is some(row)
    and row.get(@position) is some(outcome)
    and identical(self, Bounds(@stage, @position, outcome, settle_db))
}

spec fn Bounds.are_among(self, all: [Bounds]) -> Bool {
  any each in all { identical(each, self) }
}

// A power that needn't be followed any further, with the simulation's history up to that moment.
pub type Clearance { bounds: Bounds, history: ProofOnly<List<List<Light>>> }

pub spec fn Clearance.is_for(self, outcome: Outcome, settle_db: F64) -> Bool {
  @bounds.stage + 1 == outcome.node
    and identical(@bounds, Bounds(@bounds.stage, @bounds.position, outcome, settle_db))
}

spec fn Clearance.is_earned(self, followed: [Bounds], first: Int) -> Bool {
  @bounds.are_among(followed) and @bounds.hold_since(@history, first)
}

// An amplifier, with all those before it whose light can reach it, if only as their noise fades.
type Feeders {
  last: Sensitivity?,  // the amplifier itself, or none if it ends up giving no light
  has_upstream: Bool = false,
  round_us: F64 = 0.0,  // the slowest one's
  are_stable: Bool = true,
  // How far their gains are from their final gains, added up, at the worst moment of a stretch. No
  // power that they pass on was further than this from its final power.
  swing_db: F64 = 0.0,
  previous_swing_db: F64 = 0.0,
  grown_swing_db: F64 = 0.0,  // the most that it has grown to, from one stretch to the next
  is_fading: Bool = false,  // The last ends with little but noise, and no stable feedback.
  least_noise_mw: F64 = F64.infinity(),  // the least that the last has given while it was lit
  have_flared: Bool = false,
}

// Takes in the light that leaves the last amplifier. Noise may rise to its final level.
fn Feeders.look_for_flare(edit self, light: Light, final: Light) {
  noise_mw = max(light.noise_flow.output_mw, final.noise_flow.output_mw)
  if noise_mw > @least_noise_mw * flare_growth { @have_flared = true }
  if has_light(light.flow) { @least_noise_mw = min(@least_noise_mw, noise_mw) }
}

fn Feeders.are_steady(self) -> Bool {
  @swing_db <= @previous_swing_db * steady_growth + rounding_db
}

fn Feeders.are_at(self, horizon: Horizon, followed_us: F64) -> Bool {
  // The limit that users get is the README's: 200 ms, or 1,000 rounds if that's longer.
  claim if identical(horizon, Horizon {}) {
    result == (followed_us >= 200_000.0 and followed_us >= 1000.0 * @round_us)
  }

  followed_us >= horizon.time_us and followed_us >= horizon.rounds * @round_us
}

// Whether a power that has kept its bounds so far, and has this much room, can be trusted to go on.
fn Feeders.clear(self, room_db: F64, horizon: Horizon, followed_us: F64) -> Bool {
  // Before the horizon, nothing that has moved is cleared until its ringing has had time to show.
  claim if result and not @are_at(horizon, followed_us) and @swing_db > 1e-9 {
    followed_us >= 20.0 * @round_us
  }

  if not @are_steady() { return false }
  if not @are_stable and @grown_swing_db > room_db * hunting_share { return false }

  // By now, an unstable controller whose swing is steady is held in check by its pump's limit.
  if @are_at(horizon, followed_us) { return @swing_db <= room_db }

  shows_trend = followed_us >= rounds_to_ring * @round_us or @swing_db <= rounding_db
  @are_stable and shows_trend and @swing_db <= room_db * early_share
}

fn feeders_of(simulation: Simulation, destination: State) -> List<Feeders> {
  var all = List<Feeders>()
  for k, last in final_sensitivities(simulation.chain, destination) {
    (stage, light) = (simulation.chain.stages[k], destination.lights[k])
    var feeders = if stage.relays(light) or (k > 0 and stage.lets_noise_in()) {
      Feeders { ..all[k - 1], last, has_upstream: true }
    } else {
      Feeders { last }
    }

    if last is some(amplifier) {
      is_stable = simulation.controllers[k].is_stable_at(light.flow, amplifier)
      feeders.are_stable = feeders.are_stable and is_stable
      feeders.is_fading = stage.coil.is_noisy()
        and light.noise_flow.output_mw >= light.powers.sum()
        and not (has_light(light.flow) and is_stable)
      feeders.round_us =
        max(feeders.round_us, simulation.setting.reaction_us() + amplifier.time_constant_us)
    }

    all.push(feeders)
  }

  all
}

// No time is reported after the watch, so a step need only be short beside the amplifiers' time
// constants. Its error grows as its square and adds up along the chain, so a longer chain takes
// shorter steps, down to the watch's own.
fn longest_step_us(feeders: [Feeders]) -> F64 {
  quickest_us = feeders.filter_map(each => each.last?.time_constant_us).min()
    else panic("a power that has bounds is lit")
  alone_us = quickest_us / 4.0
  min(alone_us, max(alone_us / F64(feeders.size).sqrt(), longest_watched_step_us))
}

spec fn extends(history: [List<Light>], earlier: [List<Light>]) -> Bool {
  earlier.size <= history.size
    and every step, lights in earlier { identical(history[step], lights) }
}

// Keeps just the spans that these bounds need, with steps as long as those spans allow.
fn narrow_to(edit simulation: Simulation, feeders: [Feeders], pending: [Bounds]) {
  span_count = pending.map(bounds => bounds.stage + 1).max() else return
  simulation.truncate(span_count)
  simulation.set_longest_step(longest_step_us(feeders[..span_count]))
}

fn observe_swings(edit feeders: [Feeders], state: State, destination: State) {
  var total_db = 0.0, has_flare = false
  for k, inversion in state.inversions {
    edit each = feeders[k]
    amplifier = each.last else continue
    if not each.has_upstream {
      total_db = 0.0
      has_flare = false
    }

    total_db += (inversion - destination.inversions[k]).abs() * amplifier.db_per_inversion
    each.swing_db = max(each.swing_db, total_db)
    if each.is_fading { each.look_for_flare(state.lights[k], destination.lights[k]) }
    has_flare = has_flare or each.have_flared
    each.have_flared = has_flare
  }
}

// Runs to the simulation's end, measures the swings, and drops the bounds that are broken or that
// can't be followed.
fn run_stretch(
  edit simulation: Simulation,
  destination: State,
  edit feeders: [Feeders],
  edit pending: List<Bounds>,
) {
  spec first = (old simulation.history).size
  claim extends(simulation.history, old simulation.history)
  claim pending.is_empty() or simulation.is_finished()

  // It keeps just those that held at every step.
  claim every bounds in pending {
    bounds.are_among(old pending) and bounds.hold_since(simulation.history, first)
  }

  claim Simulation.step failed TooFast or every bounds in old pending {
    bounds.are_among(pending) or not bounds.hold_since(simulation.history, first)
  }

  for edit each in feeders { each.previous_swing_db = replace(edit each.swing_db, 0.0) }
  while not simulation.is_finished() and not pending.is_empty() {
    simulation.step() catch TooFast(_) {
      // The last span is given up on, and the step is tried again for those before it.
      pending.retain(bounds => bounds.stage + 1 < simulation.chain.stages.size)
      narrow_to(edit simulation, feeders, pending)
      continue
    }

    pending.retain(bounds => bounds.are_kept(simulation))
    observe_swings(edit feeders, simulation.state, destination)
  }
}

// Follows each power until it breaks its bounds, is fed by a flare, is cleared, or reaches the
// horizon.
fn cleared_bounds(
  take simulation: Simulation,
  destination: State,
  take pending: List<Bounds>,
  horizon: Horizon,
) -> List<Clearance> {
  // A power that has broken its bounds is never cleared, even if it comes back.
  spec first = (old simulation.history).size
  claim every each in result { each.is_earned(old pending, first) }

  var feeders = feeders_of(simulation, destination), cleared = List<Clearance>()
  var followed_us = 0.0, stretch_us = horizon.first_stretch_us(simulation.setting)
  while not pending.is_empty() {
    invariant every bounds in pending {
      bounds.are_among(old pending) and bounds.hold_since(simulation.history, first)
    }

    narrow_to(edit simulation, feeders, pending)
    simulation.extend(stretch_us)
    run_stretch(edit simulation, destination, edit feeders, edit pending)
    for edit each in feeders {
      if followed_us > 0.0 and not each.are_steady() {
        each.grown_swing_db = max(each.grown_swing_db, each.swing_db)
      }
    }

    followed_us += stretch_us
    stretch_us = followed_us

    for bounds in replace(edit pending, []) {
      invariant every each in cleared { each.is_earned(old pending, first) }

      source = feeders[bounds.stage]
      if source.have_flared { continue }
      if source.clear(bounds.room_db(), horizon, followed_us) {
        cleared.push(Clearance { bounds, history: simulation.history })
      } else if not source.are_at(horizon, followed_us) {
        pending.push(bounds)
      }
    }
  }

  cleared
}

// An outcome is followed if it has settled within the watch, and ends up with some light.
fn bounds_to_follow(outcomes: [List<Outcome>], settle_db: F64) -> List<Bounds> {
  claim every bounds in result { bounds.are_for(outcomes, settle_db) }
  claim every k, row in outcomes {
    every i, outcome in row {
      if outcome.settling_us is not none and outcome.after.is_finite() {
        any bounds in result { bounds.stage == k and bounds.position == i }
      }
    }
  }

  var followed = List<Bounds>()
  for k, row in outcomes {
    for i, outcome in row {
      if outcome.settling_us is not none and outcome.after.is_finite() {
        followed.push(Bounds(k, i, outcome, settle_db))
      }
    }
  }

  followed
}

// Takes the settling time away from each outcome that doesn't hold after the simulation's watch.
// The outcomes are laid out as its powers are, by stage and position. The result is for its claims.
pub fn confirm_settling(
  edit outcomes: [List<Outcome>],
  take simulation: Simulation,
  forecast: Forecast,
  settle_db: F64,
  horizon: Horizon,
) -> ProofOnly<List<Clearance>> {
  // No outcome is lost, and all that can happen to one is that it loses its settling time.
  claim every k, row in old outcomes {
    outcomes[k].size == row.size and every i, outcome in row {
      identical(outcomes[k][i], outcome)
        or identical(outcomes[k][i], Outcome { ..outcome, settling_us: none })
    }
  }

  // One that ends up lit keeps it just if it's cleared.
  claim every k, row in old outcomes {
    every i, outcome in row {
      if outcome.settling_us is not none and outcome.after.is_finite() {
        (outcomes[k][i].settling_us is not none)
          == any each in result { each.bounds.stage == k and each.bounds.position == i }
      }
    }
  }

  // For that, it has to have kept its own bounds at every step from the end of the watch.
  claim every each in result {
    each.bounds.are_for(old outcomes, settle_db)
      and each.bounds.hold_since(each.history, (old simulation.history).size)
  }

  // And no amplifier that feeds it may be unstable, however still it has been.
  claim every each in result {
    not forecast.has_unstable_feeder(old simulation.chain, each.bounds.stage)
  }

  followed = bounds_to_follow(outcomes, settle_db)
  is_ruled_out = forecast.fed_by_unstable(simulation.chain)
  hopeful = followed.filter(bounds => not is_ruled_out[bounds.stage])
  cleared = cleared_bounds(simulation, forecast.destination, hopeful, horizon)
  places = Set.of(cleared.map(each => (each.bounds.stage, each.bounds.position)))
  for bounds in followed {
    invariant every k, row in old outcomes {
      outcomes[k].size == row.size
        and every i, outcome in row { not places.has((k, i)) or identical(outcomes[k][i], outcome) }
    }

    if not places.has((bounds.stage, bounds.position)) {
      outcomes[bounds.stage][bounds.position].settling_us = none
    }
  }

  proof_only(cleared)
}
