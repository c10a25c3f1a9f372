import ./samples { sample_amplifier }
import ./units { to_db }

fn coil_for(wavelengths: [F64]) -> Coil {
  amplifier = sample_amplifier()
  Coil(amplifier, wavelengths.map(nm => amplifier.response(nm) else panic("it's on the curve")))
}

fn gain_db(nm: F64, inversion: F64) -> F64 {
  to_db(coil_for([nm]).flow(inversion, [1.0]).output_mw)
}

test "the gain runs from the absorption to the full gain, less the filter" {
  expect gain_db(1540.0, 0.0).is_near(-43.0, 1e-9)
  expect gain_db(1540.0, 0.7).is_near(20.0, 1e-9)
  expect gain_db(1540.0, 1.0).is_near(47.0, 1e-9)
}

test "the curve is interpolated, and never extended" {
  expect gain_db(1545.0, 1.0).is_near(47.5 - 2.3, 1e-9)
  expect gain_db(1560.0, 1.0).is_near(39.8, 1e-9)
  expect sample_amplifier().response(each(1539.9, 1560.1)) is none
}

test "with no light, the stored energy decays over its lifetime" {
  expect coil_for([]).rate(0.5, 0.0, Flow {}).is_near(-0.5 / 10_000.0, 1e-15)
  expect sample_amplifier().stored_microjoules(0.5).is_near(12.983, 0.001)
}

test "at rest, each pump photon that's absorbed leaves as signal or as glow" {
  pump_mw = each(5.0, 50.0, 200.0)
  input_mw = each(0.0, 0.001, 1.0)
  inversion = coil_for([1540.0]).resting_inversion([input_mw], [], _ => pump_mw)

  // These are photons in each second, worked out by hand from the sample's figures.
  absorbed = pump_mw * 4.93343e15 * (1.0 - from_db(-50.0 * (1.0 - inversion)))
  signal = input_mw * 7.75254e15 * (from_db(90.0 * inversion - 40.0) - 1.0)
  glow = 2e14 * inversion / 0.01
  expect ((signal + glow) / absorbed).is_near(1.0, 1e-5)
}

test "a channel gets brighter when the one beside it goes" {
  coil = coil_for([1540.0, 1560.0])
  shared = coil.resting_inversion([0.1, 0.1], [], _ => 60.0)
  alone = coil.resting_inversion([0.1, 0.0], [], _ => 60.0)

  // It had two thirds of the photons, and now has nearly all, which is 1.7 dB more.
  expect (gain_db(1540.0, alone) - gain_db(1540.0, shared)).is_near(1.7, 0.05)
  expect coil.holding_pump(shared, coil.flow(shared, [0.1, 0.1])).is_near(60.0, 1e-6)
}

test "an amplifier's sensitivity says what a little more pump does" {
  coil = coil_for([1560.0, 1540.0])
  inputs = [each(0.001, 0.1), 0.01]
  (rest, raised) =
    (coil.resting_inversion(inputs, [], _ => 60.0), coil.resting_inversion(inputs, [], _ => 60.001))
  rise_db = to_db(coil.flow(raised, inputs).output_mw / coil.flow(rest, inputs).output_mw)
  first_rate = coil.rate(rest, 60.001, coil.flow(rest, inputs))

  sensitivity = coil.sensitivity(rest, inputs)
  expect coil.holding_pump(rest, coil.flow(rest, inputs)).is_near(60.0, 1e-6)
  expect (sensitivity.db_per_pump_mw * 0.001 / rise_db).is_near(1.0, 1e-3)
  expect (sensitivity.time_constant_us * first_rate / (raised - rest)).is_near(1.0, 1e-3)
  expect sensitivity.db_per_inversion.is_near(90.0, 1e-9)
}

// It has no channels, and one slice of 1 THz at 1540 nm.
fn noisy_coil() -> Coil {
  amplifier = sample_amplifier()
  response = amplifier.response(1540.0) else panic("it's on the curve")
  Coil(amplifier, [], [SliceResponse(response, 1540.0, 1e12)])
}

test "an amplifier emits 2n(G - 1) photons for each hertz, each way" {
  inversion = each(0.1, 0.7, 1.0)
  fiber_db = 90.0 * inversion - 40.0
  photons = 2.0 * (50.0 * inversion / fiber_db) * (from_db(fiber_db) - 1.0) * 1e12
  flow = noisy_coil().flow(inversion, [], [0.0])
  expect (flow.output_mw * 7.75254e15 / (photons * from_db(-3.0))).is_near(1.0, 1e-5)
  expect (flow.drain * 2e14 * 1e6 / (2.0 * photons)).is_near(1.0, 1e-9)
}

test "where the fiber has neither gain nor loss, the noise is the limit from either side" {
  inversion = 4.0 / 9.0 + each(-1e-6, -1e-9, 0.0, 1e-16, 1e-9, 1e-6)
  photons = 2.0 * 50.0 * (4.0 / 9.0) * 0.230_258_5 * 1e12
  output_mw = noisy_coil().flow(inversion, [], [0.0]).output_mw
  expect (output_mw * 7.75254e15 / (photons * from_db(-3.0))).is_near(1.0, 2e-5)
}

test "noise that comes in is amplified as a channel is" {
  (own, both) = (noisy_coil().flow(0.7, [], [0.0]), noisy_coil().flow(0.7, [], [0.01]))
  expected = coil_for([1540.0]).flow(0.7, [0.01]).plus(own)
  expect both.input_mw == expected.input_mw
  expect both.output_mw.is_near(expected.output_mw, 1e-12)
  expect both.drain.is_near(expected.drain, 1e-15)
}
