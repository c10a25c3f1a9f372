// Takes a small study to the ends of the ranges that a link file allows, one value at a time.
import ./amplifier { CurvePoint, Pump }
import ./controller { Setting }
import ./event { Event }
import ./link { Channel, Link, Window }
import ./samples { sample_channel, sample_noise, sample_spans }
import ./study { Study }

pub type Extreme =
  | few_ions
  | many_ions
  | short_life
  | long_life
  | blue_pump
  | red_pump
  | clear_to_pump
  | opaque_to_pump
  | no_pump
  | huge_pump
  | stuck_pump
  | crawling_pump
  | no_gain
  | huge_gain
  | no_absorption
  | huge_absorption
  | black_filter
  | no_loss
  | huge_loss
  | no_target
  | huge_target
  | faint_survivor
  | bright_survivor
  | faint_change
  | bright_change
  | huge_feedforward
  | huge_proportional
  | huge_integral
  | quick_sample
  | slow_sample
  | long_delay
  | huge_offset
  | narrow_band
  | wide_band

// Two spans carry a strong channel and a faint one, which the event cuts or adds. Their windows
// are out of reach, so only the band decides whether they settle.
pub fn extreme_study(
  extremes: [Extreme],
  take setting: Setting,
  is_added: Bool,
  is_noisy: Bool = false,
) -> Study {
  var span = sample_spans(1)[0], launches = [10.0, -20.0], settle_db = 0.1
  var amplifier = copy span.amplifier, point = amplifier.curve[0]
  for extreme in extremes {
    match extreme {
      :few_ions => amplifier.ions = 1e12
      :many_ions => amplifier.ions = 1e18
      :short_life => amplifier.lifetime_ms = 0.001
      :long_life => amplifier.lifetime_ms = 1000.0
      :blue_pump => amplifier.pump.nm = 100.0
      :red_pump => amplifier.pump.nm = 10_000.0
      :clear_to_pump => amplifier.pump.absorption_db = 0.01
      :opaque_to_pump => amplifier.pump.absorption_db = 300.0
      :no_pump => amplifier.pump = Pump { ..amplifier.pump, min_mw: 0.0, max_mw: 0.0 }
      :huge_pump => amplifier.pump.max_mw = 100_000.0
      :stuck_pump => amplifier.pump.min_mw = amplifier.pump.max_mw
      :crawling_pump => amplifier.pump.slew_mw_per_us = 1e-6
      :no_gain => point.gain_db = 0.0
      :huge_gain => point.gain_db = 300.0
      :no_absorption => point.absorption_db = 0.0
      :huge_absorption => point.absorption_db = 300.0
      :black_filter => point.filter_db = 300.0
      :no_loss => span.loss_db = 0.0
      :huge_loss => span.loss_db = 300.0
      :no_target => span.gain_db = 0.0
      :huge_target => span.gain_db = 300.0
      :faint_survivor => launches[0] = -100.0
      :bright_survivor => launches[0] = 50.0
      :faint_change => launches[1] = -100.0
      :bright_change => launches[1] = 50.0
      :huge_feedforward => setting.feedforward = 1e9
      :huge_proportional => setting.proportional_mw_per_db = 1e9
      :huge_integral => setting.integral_mw_per_db_ms = 1e9
      :quick_sample => setting.sample_us = 0.01
      :slow_sample => setting.sample_us = 10_000.0
      :long_delay => setting.delay_us = 10_000.0
      :huge_offset => setting.noise_offset_uw = F64.max_value()
      :narrow_band => settle_db = 0.01
      :wide_band => settle_db = 10.0
    }
  }

  amplifier.curve = [point, CurvePoint { ..point, nm: 1560.0 }]
  span.amplifier = amplifier
  window = Window { min_dbm: -100.0, max_dbm: -100.0 }
  channels = List.filled_by(2, id => {
    Channel {
      ..sample_channel("c{id}", 1_550_000 + 800 * id, 0, 2),
      launch_dbm: launches[id],
      window,
    }
  })

  event = if is_added { Event { name: "e", add: [1] } } else { Event { name: "e", cut: [1] } }
  link = Link([span, span], channels, if is_noisy { sample_noise } else { none })
  Study { link, events: [event], settings: [setting], watch_us: 20.0, settle_db }
}
