import ./aftermath { faint_cut, pair_link, settled, unstable }
import ./controller { Setting }
import ./event { Event }
import ./extremes { Extreme, extreme_study }
import ./feeders { feeders_with_fading_noise }
import ./forecast { Forecast }
import ./link { Channel, Link }
import ./model { Action, Model, ModelAmplifier, ModelChannel, ModelSpan }
import ./modeled { SpanNumber, study_for }
import ./outlook { Horizon }
import ./samples { no_control, sample_channel, sample_noise, sample_spans, sample_study }
import ./simulation { Simulation }
import ./study { Study }
import ./units { to_db }
import ./watch { watch }

test "an unstable controller doesn't settle, however faint the event" {
  expect settled(pair_link(sample_spans(1), each(-10.0, -100.0)), faint_cut, unstable) == [false]
}

test "an unstable controller unsettles only the receivers that its light reaches" {
  own = Channel { ..sample_channel("own", 1_555_000, 1, 2), launch_dbm: 18.0 }
  exit = each(1, 2)
  channels = pair_link(sample_spans(exit), -10.0).channels + [own]
  expect settled(Link(sample_spans(2), channels), faint_cut, unstable, channel: 2) == [exit == 1]
}

// The first amplifier is unstable, and the third has load enough not to be. The second has no
// channels, and its pump rests on a limit. No channel joins any two of them.
test "an unstable amplifier's noise unsettles the receivers that it reaches" {
  var spans = sample_spans(3)
  spans[1].amplifier.pump.min_mw = 20.0
  own = Channel { ..sample_channel("own", 1_555_000, 2, 3), launch_dbm: 18.0 }
  channels = pair_link(spans[..1], -10.0).channels + [own]
  event = each(faint_cut, Event { name: "dig", cut_spans: [2] })
  expect settled(Link(spans, channels), event, unstable, channel: 2) == [true]
  expect settled(Link(spans, channels, sample_noise), event, unstable, channel: 2) == [false]
  expect settled(Link(spans, channels, sample_noise), event, no_control, channel: 2) == [true]
}

// With no integrator, the pump ends where its other terms put it, if its limit allows.
// The loop is stable at the load before the event, and unstable at the load after it.
test "an unstable loop isn't ruled out where its pump rests on a limit" {
  (min_mw, is_settled) = each((0.0, false), (12.0, true))
  var spans = sample_spans(1)
  spans[0].amplifier.pump.min_mw = min_mw
  link = Link(spans, [
    Channel { ..sample_channel("kept", 1_550_000, 0, 1), launch_dbm: 0.0 },
    Channel { ..sample_channel("cut", 1_551_000, 0, 1), launch_dbm: 13.0 },
  ])

  setting = Setting { name: "s", feedforward: 2.2, proportional_mw_per_db: 6.0, sample_us: 1000.0 }
  simulation = Simulation(link, faint_cut, setting, 1.0)
  forecast = Forecast(simulation)
  expect not feeders_with_fading_noise(simulation, forecast.destination)[0].are_stable
  expect forecast.instabilities == [Instability { before: false, after: not is_settled }]
  outcome = watch(sample_study(link, [faint_cut], 20_000.0), 0, setting)[0]
  expect (outcome.settling_us is not none) == is_settled
}

test "with no feedback, no mixture of extremes is unstable" (
  extremes: [Extreme; 3],
  is_added: Bool,
  is_noisy: Bool,
) {
  study = extreme_study(extremes, no_control, is_added, is_noisy)
  setting = Setting { ..study.settings[0], proportional_mw_per_db: 0.0, integral_mw_per_db_ms: 0.0 }
  expect Forecast(Simulation(study.link, study.events[0], setting, 1.0)).instabilities
    == List.filled(2, Instability { before: false, after: false })
}

// Whether a nudge sets the plain model of one span ringing, alone, with these channels lit on it.
fn rings_when_nudged(model: Model, span: Int, lit: [Int]) -> Bool {
  if lit.is_empty() { return false }
  nudge = ModelChannel { nm: 1555.0, entry: 0, exit: 1, action: :cut, launch_mw: 1e-6 }
  channels = lit.map(id => ModelChannel { ..model.channels[id], entry: 0, exit: 1, action: :stay })
  alone = Model {
    ..model,
    spans: [model.spans[span - 1]],
    channels: channels + [nudge],
    cut_span: none,
  }

  powers = alone.run(3000.0)[1].powers
  powers[2500..].any(step => to_db(step[0] / powers[0][0]).abs() > 0.001)
}

// These are stable at both of the next test's loads, at just the heavy one, and at neither.
table Eagerness | proportional: F64 {
  mild          | 1.0
  keen          | 7.0
  wild          | 30.0
}

// Each span has its own steady 2 mW, and may have 18 mW more. A faint channel may join it to the
// next. A pump that can't go below 20 mW rests on that limit at the light load.
test "a receiver settles just if no nudge would set ringing any amplifier that feeds it" (
  loads: [Action?; 3],
  joins: [Action?; 2],
  are_idling: [Bool; 3],
  eagerness: Eagerness,
  cut_span: SpanNumber?,
) {
  set_time_limit(120s)
  var channels = List<ModelChannel>()
  for entry, load in loads {
    steady = ModelChannel { nm: 1549.0, entry, exit: entry + 1, action: :stay, launch_mw: 2.0 }
    channels.push(steady)
    if load is some(action) {
      channels.push(ModelChannel { ..steady, nm: 1551.0, action, launch_mw: 18.0 })
    }
  }

  for entry, join in joins {
    action = join else continue
    channels.push(ModelChannel {
      nm: 1545.0 + F64(entry),
      entry,
      exit: entry + 2,
      action,
      launch_mw: 0.001,
    })
  }

  quick = ModelAmplifier { ions: 2e13, lifetime_ms: 1.0 }
  model = Model {
    cut_span,
    spans: are_idling.map(is_idling => ModelSpan {
      amplifier: ModelAmplifier { ..quick, min_mw: if is_idling { 20.0 } else { 0.0 } },
    }),
    channels,
    proportional: eagerness.proportional,
    integral: 20.0,
    sample_us: 50.0,
    steps_per_us: 1,
  }

  study = Study { ..study_for(model, 3000.0, leeway_db: 30.0), settle_db: 10.0 }
  outcomes = watch(study, 0, study.settings[0], Horizon { time_us: 4000.0, rounds: 0.0 })
  var is_fed_before = false, is_fed_after = false
  for node in 1..=3 {
    here = outcomes.filter(each => each.node == node)
    before = here.filter(each => each.fate is :survives | :lost).map(each => each.channel)
    after = here.filter(each => each.fate is :survives | :added).map(each => each.channel)
    was_joined = before.any(id => channels[id].entry < node - 1)
    is_joined = after.any(id => channels[id].entry < node - 1)
    rang = rings_when_nudged(model, node, before)
    is_fed_before = (was_joined and is_fed_before) or rang
    is_fed_after = (is_joined and is_fed_after) or rang or rings_when_nudged(model, node, after)
    for outcome in here.filter(each => after.has(each.channel)) {
      expect (outcome.settling_us is none) == (is_fed_before or is_fed_after)
    }
  }
}
