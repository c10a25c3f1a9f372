const pump = Pump { absorption_db: 50.0, min_mw: 10.0, max_mw: 200.0 }

// It rests at 100 mW of pump, with 1 mW going in and a gain of 20 dB.
fn resting(setting: Setting, limits: Pump = pump) -> Controller {
  Controller(setting, 20.0, Laser(limits, 100.0), 1.0)
}

fn reading(input_mw: F64, gain_db: F64) -> Flow {
  Flow { input_mw, output_mw: input_mw * from_db(gain_db) }
}

// The pump's power one period after each reading.
fn pump_powers(take controller: Controller, readings: [Flow]) -> List<F64> {
  var powers = List<F64>()
  for flow in readings {
    controller.sample(flow)
    controller.advance(controller.setting.sample_us)
    powers.push(controller.laser.power_mw.round_to(6))
  }

  powers
}

test "with no coefficients, the pump never moves" {
  expect pump_powers(resting(Setting { name: "off" }), [reading(0.1, 25.0)]) == [100.0]
}

test "each term moves the pump by its own units" {
  fed = resting(Setting { name: "f", feedforward: 1.5 })
  expect pump_powers(fed, [reading(0.5, 23.0)]) == [25.0]

  proportional = resting(Setting { name: "p", proportional_mw_per_db: 8.0 })
  expect pump_powers(proportional, [reading(0.5, 23.0), reading(0.5, 19.0)]) == [76.0, 108.0]

  integral = resting(Setting { name: "i", integral_mw_per_db_ms: 500.0, sample_us: 4.0 })
  expect pump_powers(integral, [reading(1.0, 21.0); 3]) == [100.0, 98.0, 96.0]
}

test "feedback adds the offset to the input, but darkness doesn't" {
  setting = Setting { name: "p", proportional_mw_per_db: 1.0, noise_offset_uw: 9000.0 }
  expect pump_powers(resting(setting), [
    reading(1.0, 30.0),
    reading(1.0, 20.0),
    reading(1e-10, 20.0),
  ]) == [100.0, 110.0, 100.0]
}

test "no offset is too great for a gain to be measured" {
  setting = Setting { name: "off", noise_offset_uw: F64.max_value() }
  expect pump_powers(resting(setting), [reading(1e-9, -600.0)]) == [100.0]
}

test "a delay is rounded up to whole samples" {
  setting = Setting { name: "late", proportional_mw_per_db: 1.0, delay_us: 1.2 }
  expect pump_powers(resting(setting), [reading(1.0, 21.0); 3]) == [100.0, 100.0, 99.0]
  expect Setting { name: "exact", sample_us: 0.1, delay_us: 1.1 }.delay_samples() == 11
}

test "the pump moves no faster than its slew rate, and stops at its limits" {
  setting = Setting { name: "hard", proportional_mw_per_db: 1000.0, sample_us: 2.0 }
  controller = resting(setting, Pump { ..pump, slew_mw_per_us: 20.0 })
  expect pump_powers(controller, [reading(1.0, 25.0); 3]) == [60.0, 20.0, 10.0]
  expect pump_powers(controller, [reading(1.0, 15.0); 3]) == [140.0, 180.0, 200.0]
}

test "a pump slopes to its goal in a straight line, and stays there" {
  var laser = Laser(Pump { ..pump, slew_mw_per_us: 20.0 }, 100.0)
  laser.aim(-500.0)
  expect [0.0, 1.0, 4.5, 9.0].map(time_us => laser.power_after(time_us))
    == [100.0, 80.0, 10.0, 10.0]
  expect [0.0, 1.0, 4.5, 9.0].map(time_us => laser.surplus_nanojoules(time_us))
    == [0.0, 10.0, 202.5, 202.5]
}

test "the integrator doesn't wind up at a limit" {
  var controller = resting(Setting { name: "i", integral_mw_per_db_ms: 10_000.0 })
  for _ in 0..1000 { controller.sample(reading(1.0, 19.0)) }
  expect pump_powers(controller, [reading(1.0, 22.5); 3])[2] <= 160.0
}

// Each reading is 1 dB from the target, and moves an integrator that's running by 1 mW.
test "the integrator stops at a limit, or a rounding error short of it, but no sooner" {
  (limit_mw, inward) = each((10.0, 1.0), (200.0, -1.0))
  (gap_mw, is_stopped) = each((0.0, true), (1e-12, true), (0.001, false))
  setting = Setting { name: "i", integral_mw_per_db_ms: 1000.0 }
  controller = Controller(setting, 20.0, Laser(pump, limit_mw + inward * gap_mw), 1.0)
  (pushed, released) = (reading(1.0, 20.0 + inward), reading(1.0, 20.0 - inward))
  moved_mw = pump_powers(controller, [pushed, pushed, released, released])[3] - limit_mw
  expect moved_mw.is_near(inward * if is_stopped { 1.0 } else { gap_mw }, 1e-6)
}

test "in the dark, the feedback holds still" {
  setting = Setting { name: "pi", proportional_mw_per_db: 50.0, integral_mw_per_db_ms: 500.0 }
  expect pump_powers(resting(setting), [Flow {}; 2]) == [100.0, 100.0]
  expect resting(setting).eventual_pump_mw(Flow {}) == 100.0
}

test "no setting and no readings drive a pump outside its limits" (
  setting: Setting,
  limits: Pump,
  readings: List<(u16, i8)>,
) {
  var controller = resting(setting, limits)
  for (microwatts, gain_db) in readings {
    controller.sample(reading(F64(microwatts) / 1000.0, F64(gain_db)))
    expect limits.min_mw <= controller.laser.power_mw <= limits.max_mw
    controller.advance(setting.sample_us)
    expect limits.min_mw <= controller.laser.power_mw <= limits.max_mw
  }
}

test "a setting is called stable just if a small swing dies away" {
  setting = Setting {
    name: "s",
    proportional_mw_per_db: each(0.0, 6.0, 13.0, 300.0),
    integral_mw_per_db_ms: each(0.0, 7.0, 40.0, 9000.0),
    sample_us: each(2.0, 1000.0),
    delay_us: each(0.0, 20.0),
  }

  amplifier = Sensitivity { time_constant_us: 50.0, db_per_pump_mw: 0.1, db_per_inversion: 90.0 }

  kept = (-setting.sample_us / 50.0).exp()
  var controller = resting(setting), excess_db = 0.001, last_swing_db = 0.0
  for sample in 0..2000 {
    controller.sample(reading(1.0, 20.0 + excess_db))
    excess_db = kept * excess_db + (1.0 - kept) * 0.1 * (controller.laser.power_mw - 100.0)
    if sample >= 1800 { last_swing_db = max(last_swing_db, excess_db.abs()) }
  }

  expect setting.is_stable_on(amplifier) == (last_swing_db < 0.001)
}

test "a controller can't be unstable in the dark, but can with its pump at a limit" {
  wild = Setting { name: "wild", proportional_mw_per_db: 20.0, sample_us: 1000.0 }
  controller = Controller(wild, 20.0, Laser(pump, each(10.0, 100.0, 200.0)), 1.0)
  amplifier = Sensitivity { time_constant_us: 50.0, db_per_pump_mw: 0.1, db_per_inversion: 90.0 }

  expect not controller.is_stable_at(reading(1.0, 19.0), amplifier)
  expect controller.is_stable_at(reading(1e-10, 19.0), amplifier)
}
