import ./event { Event }
import ./link { Channel, Link }
import ./samples {
  feedback, no_control, sample_chain, sample_channel, sample_link, sample_noise, sample_spans,
  three_cut,
}
import ./units { to_db }

fn gain_db(light: Light) -> F64 { to_db(light.flow.output_mw / light.flow.input_mw) }

fn after(link: Link, setting: Setting) -> State {
  chain = sample_chain(link, three_cut)
  rest_after(chain, resting_controllers(chain, setting, rest_before(chain, 0.0)))
}

test "before an event, each amplifier has its target gain" {
  for light in rest_before(sample_chain(sample_link(3), three_cut), 0.0).lights {
    expect gain_db(light).is_near(20.0, 1e-9)
  }
}

test "an amplifier whose pump is too weak rests below its target" {
  channels = sample_link(1).channels.map(each => Channel { ..each, launch_dbm: 20.0 })
  chain = sample_chain(Link(sample_spans(1), channels), three_cut)
  expect gain_db(rest_before(chain, 0.0).lights[0]) < 15.0
  expect resting_controllers(chain, feedback, rest_before(chain, 0.0))[0].laser.power_mw == 200.0
}

// Nearly all its ions are excited, so the inversion says little about the pump that holds it.
test "a pump rests exactly on its limit, in faint light or none" {
  var spans = sample_spans(1)
  spans[0].gain_db = 60.0
  spans[0].amplifier.ions = 1e12
  spans[0].amplifier.pump.max_mw = each(200.0, 777.0, 100_000.0)
  channel = Channel { ..sample_channel("a", 1_550_000, 0, 1), launch_dbm: -60.0 }
  event = each(Event { name: "e", cut: [0] }, Event { name: "e", add: [0] })
  chain = sample_chain(Link(spans, [channel]), event)
  laser = resting_controllers(chain, feedback, rest_before(chain, 0.0))[0].laser
  expect laser.power_mw == laser.limits.max_mw
}

test "an amplifier with no light is ready to give its target gain" {
  chain = sample_chain(sample_link(1), Event { name: "all on", add: [0, 1, 2, 3] })
  lit = sample_chain(sample_link(1), three_cut)
  expect rest_before(chain, 0.0).lights[0].flow.input_mw == 0.0
  expect rest_before(chain, 0.0).inversions[0].is_near(rest_before(lit, 0.0).inversions[0], 1e-9)
}

test "an integrator ends at the target gain, and with no control the survivor takes all the power" {
  expect gain_db(after(sample_link(12), feedback).lights[11]).is_near(20.0, 1e-9)

  // That's 4 mW, less the 0.42 dB by which its filter loss is above the mean of the four.
  expect after(sample_link(12), no_control).lights[11].powers[0].is_near(3.63, 0.03)
}

// The four channels bring 40 µW.
test "an offset raises the gain before an event, unless the amplifier is dark" {
  lit = sample_chain(sample_link(1), three_cut)
  expect gain_db(rest_before(lit, 0.04).lights[0]).is_near(20.0 + to_db(2.0), 1e-9)

  dark = sample_chain(sample_link(1), Event { name: "all on", add: [0, 1, 2, 3] })
  expect rest_before(dark, 0.04).inversions == rest_before(dark, 0.0).inversions
}

test "with noise, a dark amplifier is readied by its channels' own gain, or idles if it has none" {
  var spans = sample_spans(1)
  spans[0].amplifier.pump.min_mw = 1.0
  all_on = Event { name: "all on", add: [0, 1, 2, 3] }
  noisy = sample_chain(Link(spans, sample_link(1).channels, sample_noise), all_on)
  quiet = sample_chain(sample_link(1), all_on)
  expect rest_before(noisy, 0.04).inversions[0]
    .is_near(rest_before(quiet, 0.0).inversions[0], 1e-12)

  empty = sample_chain(Link(spans, [], sample_noise), Event { name: "e", cut_spans: [1] })
  expect resting_controllers(empty, feedback, rest_before(empty, 0.0))[0].laser.power_mw
    .is_near(1.0, 1e-9)
}

// Its own noise is nearly all its output, so a millionth of its ions is enough.
test "an amplifier that's barely lit rests on its target, and not on a limit" {
  var spans = sample_spans(1)
  spans[0].gain_db = 0.0
  channel = Channel {
    ..sample_channel("a", 1_550_000, 0, 1),
    launch_dbm: -69.0 - F64(each(0..9)) / 10.0,
  }

  chain = sample_chain(Link(spans, [channel], sample_noise), Event { name: "e", cut: [0] })
  expect 0.0
    < resting_controllers(chain, feedback, rest_before(chain, 0.0))[0].laser.power_mw
    < 0.001
}
