import ./rest { rest_after, rest_before, resting_controllers }
import ./samples { no_control, sample_chain, sample_channel, sample_noise, sample_spans }
import ./units { to_db }

test "a channel lights only the spans of its route, and its wavelength's next user starts afresh" {
  first = sample_channel("first", 1_550_000, 1, 3)
  next = Channel { ..sample_channel("next", 1_550_000, 3, 4), launch_dbm: -10.0 }
  chain = sample_chain(Link(sample_spans(5), [first, next]), Event { name: "e", cut: [0] })
  expect chain.stages.map(stage => stage.ids) == [[], [0], [0], [1], []]
  expect rest_before(chain, 0.0).lights.map(light => light.flow.output_mw.round_to(9))
    == [0.0, 1.0, 1.0, 0.1, 0.0]
}

test "noise goes on past every exit to the link's end, unless a span is cut" {
  link = Link(sample_spans(3), [sample_channel("a", 1_550_000, 0, 1)], sample_noise)
  chain = sample_chain(link, Event { name: "e", cut_spans: [3] })
  before = rest_before(chain, 0.0)
  for k in 1..3 {
    sent_mw = before.lights[k - 1].noise_flow.output_mw
    flow = before.lights[k].flow
    expect sent_mw > 0.0 and (flow.input_mw / sent_mw).is_near(0.01, 1e-12)
    expect to_db(flow.output_mw / flow.input_mw).is_near(20.0, 1e-9)
  }

  last = rest_after(chain, resting_controllers(chain, no_control, before)).lights[2]
  expect last.flow.input_mw == 0.0 and last.flow.output_mw > 0.0
}
