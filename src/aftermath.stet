// Runs an event on after its watch, with the controllers still working, to find which powers stay
// where they should.
//
// It goes in stretches, each as long as all those before it. A power that leaves its bounds hasn't
// settled. After each stretch, outlook.stet rules on the others. One that's fed by an unstable
// amplifier hasn't settled either, and isn't followed at all.
import ./chain { Light, State }
import ./feeders { feeders_with_fading_noise, longest_step_us }
import ./forecast { Forecast }
import ./outlook { Horizon, Outlook, end_stretch, observe_step }
import ./receiver { Outcome }
import ./simulation { Simulation, TooFast }
import ./units { from_db, rounding_db, to_db }

// Where one channel has to stay as it leaves one amplifier, in milliwatts.
type Bounds { stage: Size, position: Size, low: F64, final: F64, high: F64 }

// A survivor that rests outside its window has failed already, and keeps its settling time.
fn Bounds.new(stage: Size, position: Size, outcome: Outcome, settle_db: F64) -> Bounds {
  var low = outcome.after - settle_db, high = outcome.after + settle_db
  window = outcome.window
  if outcome.fate is :survives and window.min_dbm <= outcome.after <= window.max_dbm {
    low = max(low, window.min_dbm)
    high = min(high, window.max_dbm)
  }

  Bounds {
    stage,
    position,
    low: from_db(low - rounding_db),
    final: from_db(outcome.after),
    high: from_db(high + rounding_db),
  }
}

fn Bounds.are_kept(self, simulation: Simulation) -> Bool {
  @low <= simulation.state.lights[@stage].powers[@position] <= @high
}

fn Bounds.room_db(self) -> F64 { to_db(min(@high / @final, @final / @low)) }

spec fn Bounds.hold_in(self, lights: [Light]) -> Bool {
  lights.get(@stage) is some(light)
    and light.powers.get(@position) is some(power)
    and @low <= power <= @high
}

// Whether they held after every step of a history but the first few.
spec fn Bounds.hold_since(self, history: [List<Light>], first: Int) -> Bool {
  every step, lights in history { step < first or @hold_in(lights) }
}

spec fn Bounds.are_for(self, outcomes: [List<Outcome>], settle_db: F64) -> Bool {
  outcomes.get(@stage) is some(row)
    and row.get(@position) is some(outcome)
    and identical(self, Bounds(@stage, @position, outcome, settle_db))
}

spec fn Bounds.are_among(self, all: [Bounds]) -> Bool {
  any each in all { identical(each, self) }
}

// A power that needn't be followed any further, with the simulation's history up to that moment.
pub type Clearance { bounds: Bounds, history: ProofOnly<List<List<Light>>> }

pub spec fn Clearance.is_for(self, outcome: Outcome, settle_db: F64) -> Bool {
  @bounds.stage + 1 == outcome.node
    and identical(@bounds, Bounds(@bounds.stage, @bounds.position, outcome, settle_db))
}

spec fn Clearance.is_earned(self, followed: [Bounds], first: Int) -> Bool {
  @bounds.are_among(followed) and @bounds.hold_since(@history, first)
}

spec fn extends(history: [List<Light>], earlier: [List<Light>]) -> Bool {
  earlier.size <= history.size
    and every step, lights in earlier { identical(history[step], lights) }
}

// Keeps just the spans that these bounds need, with steps as long as those spans allow.
fn narrow_to(edit simulation: Simulation, outlooks: [Outlook], pending: [Bounds]) {
  span_count = pending.map(bounds => bounds.stage + 1).max() else return
  simulation.truncate(span_count)
  simulation.set_longest_step(longest_step_us(outlooks[..span_count].map(each => each.feeders)))
}

// Runs to the simulation's end, keeps the outlooks up to date, and drops the bounds that are broken
// or that can't be followed.
fn run_stretch(edit simulation: Simulation, edit outlooks: [Outlook], edit pending: List<Bounds>) {
  spec first = (old simulation.history).size
  claim extends(simulation.history, old simulation.history)
  claim pending.is_empty() or simulation.is_finished()

  // It keeps just those that held at every step.
  claim every bounds in pending {
    bounds.are_among(old pending) and bounds.hold_since(simulation.history, first)
  }

  claim Simulation.step failed TooFast or every bounds in old pending {
    bounds.are_among(pending) or not bounds.hold_since(simulation.history, first)
  }

  while not simulation.is_finished() and not pending.is_empty() {
    simulation.step() catch TooFast(_) {
      // The last span is given up on, and the step is tried again for those before it.
      pending.retain(bounds => bounds.stage + 1 < simulation.chain.stages.size)
      narrow_to(edit simulation, outlooks, pending)
      continue
    }

    pending.retain(bounds => bounds.are_kept(simulation))
    observe_step(edit outlooks, simulation.state)
  }
}

// Follows each power until it breaks its bounds, or is ruled to be cleared or unsettled.
fn cleared_bounds(
  take simulation: Simulation,
  destination: State,
  take pending: List<Bounds>,
  horizon: Horizon,
) -> List<Clearance> {
  // A power that has broken its bounds is never cleared, even if it comes back.
  spec first = (old simulation.history).size
  claim every each in result { each.is_earned(old pending, first) }

  var outlooks = feeders_with_fading_noise(simulation, destination).map(each => Outlook(each))
  var cleared = List<Clearance>()
  var followed_us = 0.0, stretch_us = horizon.first_stretch_us(simulation.setting)
  while not pending.is_empty() {
    invariant every bounds in pending {
      bounds.are_among(old pending) and bounds.hold_since(simulation.history, first)
    }

    narrow_to(edit simulation, outlooks, pending)
    simulation.extend(stretch_us)
    run_stretch(edit simulation, edit outlooks, edit pending)
    end_stretch(edit outlooks, is_first: followed_us == 0.0)
    followed_us += stretch_us
    stretch_us = followed_us

    for bounds in replace(edit pending, []) {
      invariant every each in cleared { each.is_earned(old pending, first) }

      match outlooks[bounds.stage].ruling(bounds.room_db(), horizon, followed_us) {
        :cleared => cleared.push(Clearance { bounds, history: simulation.history })
        :undecided => pending.push(bounds)
        :unsettled => {}
      }
    }
  }

  cleared
}

// An outcome is followed if it has settled within the watch, and ends up with some light.
fn bounds_to_follow(outcomes: [List<Outcome>], settle_db: F64) -> List<Bounds> {
  claim every bounds in result { bounds.are_for(outcomes, settle_db) }
  claim every k, row in outcomes {
    every i, outcome in row {
      if outcome.settling_us is not none and outcome.after.is_finite() {
        any bounds in result { bounds.stage == k and bounds.position == i }
      }
    }
  }

  var followed = List<Bounds>()
  for k, row in outcomes {
    for i, outcome in row {
      if outcome.settling_us is not none and outcome.after.is_finite() {
        followed.push(Bounds(k, i, outcome, settle_db))
      }
    }
  }

  followed
}

// Takes the settling time away from each outcome that doesn't hold after the simulation's watch.
// The outcomes are laid out as its powers are, by stage and position. The result is for its claims.
pub fn confirm_settling(
  edit outcomes: [List<Outcome>],
  take simulation: Simulation,
  forecast: Forecast,
  settle_db: F64,
  horizon: Horizon,
) -> ProofOnly<List<Clearance>> {
  // No outcome is lost, and all that can happen to one is that it loses its settling time.
  claim every k, row in old outcomes {
    outcomes[k].size == row.size and every i, outcome in row {
      identical(outcomes[k][i], outcome)
        or identical(outcomes[k][i], Outcome { ..outcome, settling_us: none })
    }
  }

  // One that ends up lit keeps it just if it's cleared.
  claim every k, row in old outcomes {
    every i, outcome in row {
      if outcome.settling_us is not none and outcome.after.is_finite() {
        (outcomes[k][i].settling_us is not none)
          == any each in result { each.bounds.stage == k and each.bounds.position == i }
      }
    }
  }

  // For that, it has to have kept its own bounds at every step from the end of the watch.
  claim every each in result {
    each.bounds.are_for(old outcomes, settle_db)
      and each.bounds.hold_since(each.history, (old simulation.history).size)
  }

  // And no amplifier that feeds it may be unstable, however still it has been.
  claim every each in result {
    not forecast.has_unstable_feeder(old simulation.chain, each.bounds.stage)
  }

  followed = bounds_to_follow(outcomes, settle_db)
  is_ruled_out = forecast.fed_by_unstable(simulation.chain)
  hopeful = followed.filter(bounds => not is_ruled_out[bounds.stage])
  cleared = cleared_bounds(simulation, forecast.destination, hopeful, horizon)
  places = Set.of(cleared.map(each => (each.bounds.stage, each.bounds.position)))
  for bounds in followed {
    invariant every k, row in old outcomes {
      outcomes[k].size == row.size
        and every i, outcome in row { not places.has((k, i)) or identical(outcomes[k][i], outcome) }
    }

    if not places.has((bounds.stage, bounds.position)) {
      outcomes[bounds.stage][bounds.position].settling_us = none
    }
  }

  proof_only(cleared)
}
