// Equipment that several modules' tests share.
import ./amplifier { Amplifier, CurvePoint, Pump }
import ./chain { Chain }
import ./controller { Setting }
import ./event { Event }
import ./link { Channel, Link, Span, Window }
import ./noise { Band }
import ./study { Study }
import ./timing { Timing }

// It has 20 dB of gain at both ends of its curve when 70% of its ions are excited.
pub fn sample_amplifier() -> Amplifier {
  Amplifier {
    name: "line",
    ions: 2e14,
    pump: Pump { absorption_db: 50.0, max_mw: 200.0 },
    curve: [
      CurvePoint { nm: 1540.0, absorption_db: 40.0, gain_db: 50.0, filter_db: 3.0 },
      CurvePoint { nm: 1560.0, absorption_db: 26.0, gain_db: 40.0, filter_db: 0.2 },
    ],
  }
}

// It stores so much in the dark that the first light at 1540 nm makes a flash that's too fast to
// follow.
pub fn flashing_amplifier() -> Amplifier {
  var amplifier = sample_amplifier()
  amplifier.pump.min_mw = 200.0
  amplifier.curve[0].gain_db = 300.0
  amplifier
}

// Each has no length, so that a change reaches every node at once.
pub fn sample_spans(count: Size) -> List<Span> {
  List.filled(count, Span { km: 0.0, loss_db: 20.0, gain_db: 20.0, amplifier: sample_amplifier() })
}

// It's launched at 0 dBm, and may stray by 1 dB.
pub fn sample_channel(name: Str, picometers: Int, entry: Size, exit: Size) -> Channel {
  window = Window { min_dbm: -1.0, max_dbm: 1.0 }
  Channel { name, picometers, entry, exit, launch_dbm: 0.0, window }
}

// Four channels from end to end.
pub fn sample_link(span_count: Size) -> Link {
  Link(
    sample_spans(span_count),
    List.filled_by(4, id => sample_channel("c{id}", 1_547_000 + 2000 * id, 0, span_count)),
  )
}

// One span, which flashes when its one channel is added.
pub fn flashing_link() -> Link {
  span = Span { ..sample_spans(1)[0], amplifier: flashing_amplifier() }
  Link([span], [sample_channel("a", 1_540_000, 0, 1)])
}

pub fn sample_chain(link: Link, event: Event) -> Chain {
  Chain(link, event, Timing(link, event, 1.0))
}

pub const sample_noise = Band { min_nm: 1540.0, max_nm: 1560.0, slices: 4 }

// Only the first of `sample_link`'s channels survives.
pub const three_cut = Event { name: "three cut", cut: [1, 2, 3] }

pub const no_control = Setting { name: "off" }

pub const feedback = Setting {
  name: "pi",
  proportional_mw_per_db: 20.0,
  integral_mw_per_db_ms: 500.0,
}

pub fn sample_study(link: Link, events: [Event], watch_us: F64 = 3000.0) -> Study {
  Study { link, events, settings: [no_control, feedback], watch_us, settle_db: 0.1 }
}
