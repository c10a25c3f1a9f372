// Equipment that several modules' tests share.
import ./amplifier { Amplifier, CurvePoint, Pump }

// It has 20 dB of gain at both ends of its curve when 70% of its ions are excited.
pub fn sample_amplifier() -> Amplifier {
  Amplifier {
    name: "line",
    ions: 2e14,
    pump: Pump { absorption_db: 50.0, max_mw: 200.0 },
    curve: [
      CurvePoint { nm: 1540.0, absorption_db: 40.0, gain_db: 50.0, filter_db: 3.0 },
      CurvePoint { nm: 1560.0, absorption_db: 26.0, gain_db: 40.0, filter_db: 0.2 },
    ],
  }
}
