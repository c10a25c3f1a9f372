// Decides when a power that's followed after the watch can be cleared, and when to give up on it.
//
// That goes by the amplifiers that feed it: how they'll rest, how far they swing in each stretch of
// the run, and whether their noise flares.
import ./chain { Light, State }
import ./controller { Setting, has_light }
import ./feeders { Feeders }
import ./units { rounding_db }

// After this many rounds, the last stretch is long enough to show a whole cycle of any ringing.
const rounds_to_show_trend = 20.0

const steady_growth = 1.01  // A swing that grows by no more than this in a stretch is steady.

// A swing that has paused can grow again further down the chain. So before the horizon, it has to
// be within this share of a power's room.
const early_share = 0.1

// Behind an unstable loop, a swing that grows can be chaotic: the least change to the steps moves
// its peak by a quarter. So it has to have been within this share of a power's room.
const hunting_share = 0.5

// A controller that hunts as its noise fades can set off a burst in the next amplifier, and a
// bigger one in the next. That's so chaotic that one run can have no trace of a burst that another
// has. So noise that rises again by a tenth counts as a flare, whatever comes of it.
const flare_growth = 1.1

// How long a power is followed before it's given up on. Both have to have passed.
pub data Horizon { time_us: F64 = 200_000.0, rounds: F64 = 1000.0 }

// Nothing is followed after the watch. It's for when only the watch's own figures are wanted.
pub const no_aftermath = Horizon { time_us: 0.0, rounds: 0.0 }

// The controllers react at least twice in the first stretch, and a later one ends at `time_us`.
pub fn Horizon.first_stretch_us(self, setting: Setting) -> F64 {
  var stretch_us = @time_us
  while stretch_us > 4.0 * setting.reaction_us() { stretch_us /= 2.0 }
  stretch_us
}

fn Horizon.is_reached(self, followed_us: F64, round_us: F64) -> Bool {
  // The limit that users get is the README's: 200 ms, or 1,000 rounds if that's longer.
  claim if identical(self, Horizon {}) {
    result == (followed_us >= 200_000.0 and followed_us >= 1000.0 * round_us)
  }

  followed_us >= @time_us and followed_us >= @rounds * round_us
}

// How far the feeders' gains are from their final gains, added up. No power that they pass on is
// further than that from its final power.
type Swing {
  running_peak_db: F64 = 0.0,  // in the stretch that's under way
  peak_db: F64 = 0.0,          // in the last whole stretch
  is_steady: Bool = false,     // That peak was hardly above the one before it.
  grown_db: F64 = 0.0,         // the most that it has grown to, from one stretch to the next
}

fn Swing.observe(edit self, swing_db: F64) { @running_peak_db = max(@running_peak_db, swing_db) }

fn Swing.end_stretch(edit self, is_first: Bool) {
  @is_steady = @running_peak_db <= @peak_db * steady_growth + rounding_db
  @peak_db = replace(edit @running_peak_db, 0.0)
  if not is_first and not @is_steady { @grown_db = max(@grown_db, @peak_db) }
}

// Whether any of the feeders' fading noise has risen again.
type Flare {
  least_noise_mw: F64 = F64.infinity(),  // the least that the last has given while it was lit
  has_happened: Bool = false,
}

// Takes in the light that leaves the last amplifier. Noise may rise to its final level.
fn Flare.observe(edit self, light: Light, final_noise_mw: F64) {
  noise_mw = max(light.noise_flow.output_mw, final_noise_mw)
  if noise_mw > @least_noise_mw * flare_growth { @has_happened = true }
  if has_light(light.flow) { @least_noise_mw = min(@least_noise_mw, noise_mw) }
}

// One stage's feeders, and what they've done since the watch.
pub type Outlook { pub readonly feeders: Feeders, swing: Swing, flare: Flare }

pub fn Outlook.new(feeders: Feeders) -> Outlook {
  Outlook { feeders, swing: Swing {}, flare: Flare {} }
}

fn observe_swings(edit outlooks: [Outlook], inversions: [F64]) {
  var total_db = 0.0
  for k, inversion in inversions {
    edit outlook = outlooks[k]
    last = outlook.feeders.last else continue
    if not outlook.feeders.has_upstream { total_db = 0.0 }
    total_db += (inversion - last.inversion).abs() * last.sensitivity.db_per_inversion
    outlook.swing.observe(total_db)
  }
}

fn observe_flares(edit outlooks: [Outlook], lights: [Light]) {
  for k, light in lights {
    edit outlook = outlooks[k]
    if outlook.feeders.last is some(last) and last.is_fading {
      outlook.flare.observe(light, last.noise_mw)
    }
  }
}

// Takes in the state after one step. There's an outlook for each of its stages.
pub fn observe_step(edit outlooks: [Outlook], state: State) {
  observe_swings(edit outlooks, state.inversions)
  observe_flares(edit outlooks, state.lights)
}

// Sums up a stretch, so that it can be ruled on. A flare counts for every stage that it feeds.
pub fn end_stretch(edit outlooks: [Outlook], is_first: Bool) {
  var has_flare = false
  for edit outlook in outlooks {
    outlook.swing.end_stretch(is_first)
    has_flare = outlook.flare.has_happened or (outlook.feeders.has_upstream and has_flare)
    outlook.flare.has_happened = has_flare
  }
}

pub type Ruling = cleared | unsettled | undecided

// Rules on a power that has kept its bounds so far, and has this much room.
pub fn Outlook.ruling(self, room_db: F64, horizon: Horizon, followed_us: F64) -> Ruling {
  // Before the horizon, nothing that has moved is cleared until any ringing has had time to show.
  claim if result is :cleared
      and not horizon.is_reached(followed_us, @feeders.round_us)
      and @swing.peak_db > 1e-9 {
    followed_us >= 20.0 * @feeders.round_us
  }

  if @flare.has_happened { return :unsettled }

  if horizon.is_reached(followed_us, @feeders.round_us) {
    // By now, an unstable controller whose swing is steady is held in check by its pump's limit.
    may_be_chaotic = not @feeders.are_stable and @swing.grown_db > room_db * hunting_share
    holds = @swing.is_steady and not may_be_chaotic and @swing.peak_db <= room_db
    return if holds { :cleared } else { :unsettled }
  }

  shows_trend =
    followed_us >= rounds_to_show_trend * @feeders.round_us or @swing.peak_db <= rounding_db
  is_small = @swing.peak_db <= room_db * early_share
  if @feeders.are_stable and @swing.is_steady and shows_trend and is_small {
    :cleared
  } else {
    :undecided
  }
}
