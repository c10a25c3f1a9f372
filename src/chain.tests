import ./link { Channel }
import ./samples {
  feedback, no_control, sample_chain, sample_channel, sample_link, sample_noise, sample_spans,
  three_cut,
}
import ./units { to_db }

fn gain_db(light: Light) -> F64 { to_db(light.flow.output_mw / light.flow.input_mw) }

fn after(link: Link, setting: Setting) -> State {
  chain = sample_chain(link, three_cut)
  chain.after(chain.controllers(setting, chain.before(0.0)))
}

test "before an event, each amplifier has its target gain" {
  for light in sample_chain(sample_link(3), three_cut).before(0.0).lights {
    expect gain_db(light).is_near(20.0, 1e-9)
  }
}

test "an amplifier whose pump is too weak rests below its target" {
  channels = sample_link(1).channels.map(each => Channel { ..each, launch_dbm: 20.0 })
  chain = sample_chain(Link(sample_spans(1), channels), three_cut)
  expect gain_db(chain.before(0.0).lights[0]) < 15.0
  expect chain.controllers(feedback, chain.before(0.0))[0].laser.power_mw == 200.0
}

// Nearly all its ions are excited, so the inversion says little about the pump that holds it.
test "a pump rests exactly on its limit, in faint light or none" {
  var spans = sample_spans(1)
  spans[0].gain_db = 60.0
  spans[0].amplifier.ions = 1e12
  spans[0].amplifier.pump.max_mw = each(200.0, 777.0, 100_000.0)
  channel = Channel { ..sample_channel("a", 1_550_000, 0, 1), launch_dbm: -60.0 }
  event = each(Event { name: "e", cut: [0] }, Event { name: "e", add: [0] })
  chain = sample_chain(Link(spans, [channel]), event)
  laser = chain.controllers(feedback, chain.before(0.0))[0].laser
  expect laser.power_mw == laser.limits.max_mw
}

test "an amplifier with no light is ready to give its target gain" {
  chain = sample_chain(sample_link(1), Event { name: "all on", add: [0, 1, 2, 3] })
  lit = sample_chain(sample_link(1), three_cut)
  expect chain.before(0.0).lights[0].flow.input_mw == 0.0
  expect chain.before(0.0).inversions[0].is_near(lit.before(0.0).inversions[0], 1e-9)
}

test "an integrator ends at the target gain, and with no control the survivor takes all the power" {
  expect gain_db(after(sample_link(12), feedback).lights[11]).is_near(20.0, 1e-9)

  // That's 4 mW, less the 0.42 dB by which its filter loss is above the mean of the four.
  expect after(sample_link(12), no_control).lights[11].powers[0].is_near(3.63, 0.03)
}

test "a channel lights only the spans of its route, and its wavelength's next user starts afresh" {
  first = sample_channel("first", 1_550_000, 1, 3)
  next = Channel { ..sample_channel("next", 1_550_000, 3, 4), launch_dbm: -10.0 }
  chain = sample_chain(Link(sample_spans(5), [first, next]), Event { name: "e", cut: [0] })
  expect chain.stages.map(stage => stage.ids) == [[], [0], [0], [1], []]
  expect chain.before(0.0).lights.map(light => light.flow.output_mw.round_to(9))
    == [0.0, 1.0, 1.0, 0.1, 0.0]
}

// The four channels bring 40 µW.
test "an offset raises the gain before an event, unless the amplifier is dark" {
  lit = sample_chain(sample_link(1), three_cut)
  expect gain_db(lit.before(0.04).lights[0]).is_near(20.0 + to_db(2.0), 1e-9)

  dark = sample_chain(sample_link(1), Event { name: "all on", add: [0, 1, 2, 3] })
  expect dark.before(0.04).inversions == dark.before(0.0).inversions
}

test "noise goes on past every exit to the link's end, unless a span is cut" {
  link = Link(sample_spans(3), [sample_channel("a", 1_550_000, 0, 1)], sample_noise)
  chain = sample_chain(link, Event { name: "e", cut_spans: [3] })
  before = chain.before(0.0)
  for k in 1..3 {
    sent_mw = before.lights[k - 1].noise_flow.output_mw
    expect sent_mw > 0.0 and (before.lights[k].flow.input_mw / sent_mw).is_near(0.01, 1e-12)
    expect gain_db(before.lights[k]).is_near(20.0, 1e-9)
  }

  last = chain.after(chain.controllers(no_control, before)).lights[2]
  expect last.flow.input_mw == 0.0 and last.flow.output_mw > 0.0
}

test "with noise, a dark amplifier is readied by its channels' own gain, or idles if it has none" {
  var spans = sample_spans(1)
  spans[0].amplifier.pump.min_mw = 1.0
  all_on = Event { name: "all on", add: [0, 1, 2, 3] }
  noisy = sample_chain(Link(spans, sample_link(1).channels, sample_noise), all_on)
  quiet = sample_chain(sample_link(1), all_on)
  expect noisy.before(0.04).inversions[0].is_near(quiet.before(0.0).inversions[0], 1e-12)

  empty = sample_chain(Link(spans, [], sample_noise), Event { name: "e", cut_spans: [1] })
  expect empty.controllers(feedback, empty.before(0.0))[0].laser.power_mw.is_near(1.0, 1e-9)
}

// Its own noise is nearly all its output, so a millionth of its ions is enough.
test "an amplifier that's barely lit rests on its target, and not on a limit" {
  var spans = sample_spans(1)
  spans[0].gain_db = 0.0
  channel = Channel {
    ..sample_channel("a", 1_550_000, 0, 1),
    launch_dbm: -69.0 - F64(each(0..9)) / 10.0,
  }

  chain = sample_chain(Link(spans, [channel], sample_noise), Event { name: "e", cut: [0] })
  expect 0.0 < chain.controllers(feedback, chain.before(0.0))[0].laser.power_mw < 0.001
}
