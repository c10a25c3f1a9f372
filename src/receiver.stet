// What a receiver sees during one event, and whether that's acceptable.
import ./event { Fate }
import ./link { Window }

// One channel at one node on its route, in one event. Powers are in dBm.
pub data Outcome {
  event: Int,
  channel: Int,
  node: Int,
  exit: Int,  // where the channel leaves the whole link
  window: Window,
  fate: Fate,
  before: F64,
  lowest: F64,
  highest: F64,
  after: F64,           // where it would come to rest
  settling_us: F64?,    // This is none if it didn't settle.
  lowest_osnr_db: F64,  // An OSNR is infinite if there's no noise.
  after_osnr_db: F64,
}

pub spec fn Outcome.is_for(self, event: Int, channel: Int, node: Int) -> Bool {
  @event == event and @channel == channel and @node == node
}

// An added channel had no power before, so it's measured from where it comes to rest.
pub fn Outcome.overshoot_db(self) -> F64 {
  @highest - if @fate is :added { @after } else { @before }
}

pub fn Outcome.undershoot_db(self) -> F64 { @before - @lowest }

// How near it came to the edge of its window. This is negative if it left the window.
pub fn Outcome.margin_db(self) -> F64 { min(@window.max_dbm - @highest, @lowest - @window.min_dbm) }

pub type Fault = too_bright | too_dim | too_noisy | unsettled

pub spec fn Outcome.keeps_floor(self, window: Window) -> Bool {
  if window.min_osnr_db is some(floor) { floor <= @lowest_osnr_db }
}

pub spec fn Outcome.is_safe(self) -> Bool {
  @window.min_dbm <= @lowest
    and @highest <= @window.max_dbm
    and @keeps_floor(@window)
    and @settling_us is not none
}

// Takes in another run's outcome for the same receiver.
pub fn Outcome.worst_with(self, other: Outcome) -> Outcome {
  claim if identical(other.window, @window) { result.is_safe() == (@is_safe() and other.is_safe()) }

  Outcome {
    ..self,
    lowest: min(@lowest, other.lowest),
    highest: max(@highest, other.highest),
    lowest_osnr_db: min(@lowest_osnr_db, other.lowest_osnr_db),
    settling_us: later(@settling_us, other.settling_us),
  }
}

fn later(first_us: F64?, second_us: F64?) -> F64? { max(try first_us, try second_us) }

// The tests are written so that a NaN is a fault.
pub fn Outcome.fault(self) -> Fault? {
  claim (result is none) == (@fate != :survives or @is_safe())

  if @fate is not :survives { return none }
  if not (@highest <= @window.max_dbm) { return :too_bright }
  if not (@lowest >= @window.min_dbm) { return :too_dim }
  if @window.min_osnr_db is some(floor) and not (@lowest_osnr_db >= floor) { return :too_noisy }
  if @settling_us is none { return :unsettled }
  none
}

// A key that puts the gravest of several faults first.
pub fn Outcome.fault_order(self) -> (Int, F64) {
  match @fault() {
    some(:too_bright | :too_dim) => (0, @margin_db())
    some(:too_noisy) => (1, @lowest_osnr_db - (@window.min_osnr_db else panic("it's below one")))
    some(:unsettled) | none => (2, @margin_db())
  }
}
