// Equipment that several modules' tests share.
import ./amplifier { Amplifier, CurvePoint, Pump }
import ./link { Channel, Span, Window }

// It has 20 dB of gain at both ends of its curve when 70% of its ions are excited.
pub fn sample_amplifier() -> Amplifier {
  Amplifier {
    name: "line",
    ions: 2e14,
    pump: Pump { absorption_db: 50.0, max_mw: 200.0 },
    curve: [
      CurvePoint { nm: 1540.0, absorption_db: 40.0, gain_db: 50.0, filter_db: 3.0 },
      CurvePoint { nm: 1560.0, absorption_db: 26.0, gain_db: 40.0, filter_db: 0.2 },
    ],
  }
}

// Each has no length, so that a change reaches every node at once.
pub fn sample_spans(count: Size) -> List<Span> {
  List.filled(count, Span { km: 0.0, loss_db: 20.0, gain_db: 20.0, amplifier: sample_amplifier() })
}

// It's launched at 0 dBm, and may stray by 1 dB.
pub fn sample_channel(name: Str, picometers: Int, entry: Size, exit: Size) -> Channel {
  window = Window { min_dbm: -1.0, max_dbm: 1.0 }
  Channel { name, picometers, entry, exit, launch_dbm: 0.0, window }
}
