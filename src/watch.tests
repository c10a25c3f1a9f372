// What's measured during the watch. aftermath.tests has what happens after it.
import ./event { Event }
import ./link { Channel, Link, Span, Window }
import ./model { Action, Model, ModelAmplifier, ModelChannel, ModelSpan }
import ./modeled {
  Distance, Notch, Route, SpanNumber, about_km, channels_on, expect_outcomes_to_match, origins_of,
  outcomes_for, study_for, timed_outcomes_for,
}
import ./samples {
  feedback, no_control, sample_channel, sample_link, sample_spans, sample_study, three_cut,
}
import ./units { to_db }

// The outcome of the first channel at the link's last node.
fn last_outcome(link: Link, event: Event, setting: Setting, watch_us: F64 = 3000.0) -> Outcome {
  outcomes = watch(sample_study(link, [event], watch_us), 0, setting)
  outcomes.last_where(outcome => outcome.channel == 0) else panic("there's always a first channel")
}

test "a meter settles when it enters its band for the last time" {
  var meter = Meter(1.0, 2.0, 1.1)
  for time, power in [1.0, 2.0, 3.0, 2.1, 1.9] { meter.observe(F64(time), power) }
  expect (meter.lowest, meter.highest) == (1.0, 3.0)
  expect meter.settling_us(1.0, 3.0) == 2.0
  expect meter.settling_us(1.0, 2.5) is none
}

test "with no control, a survivor leaves its window, and feedback keeps it in" {
  loose = last_outcome(sample_link(4), three_cut, no_control)
  expect loose.fault() == :too_bright
  expect loose.overshoot_db() > 6.0

  held = last_outcome(sample_link(4), three_cut, feedback)
  expect held.fault() is none
  expect 0.1 < held.overshoot_db() < 1.0
}

test "an addition dims the survivor, and the added channels aren't judged" {
  study = sample_study(sample_link(1), [Event { name: "e", add: [1, 2, 3] }])
  outcomes = watch(study, 0, no_control)
  expect outcomes.map(outcome => outcome.fate) == [:survives, :added, :added, :added]
  expect outcomes.map(outcome => outcome.fault()) == [:too_dim, none, none, none]
  expect outcomes[1].overshoot_db() > 4.0
}

test "a run that ends before the surge has grown doesn't pass" {
  expect last_outcome(sample_link(1), three_cut, no_control, watch_us: 1.0).fault() == :too_bright
}

test "a controller that rings for ever doesn't pass, even inside a wide window" {
  window = Window { min_dbm: -50.0, max_dbm: 50.0 }
  link = Link(sample_spans(1), sample_link(1).channels.map(each => Channel { ..each, window }))
  ringing = Setting { name: "late", proportional_mw_per_db: 100.0, delay_us: 50.0 }
  expect last_outcome(link, three_cut, ringing).fault() == :unsettled
  expect last_outcome(link, three_cut, Setting { ..ringing, delay_us: 0.0 }).fault() is none
}

test "settling doesn't count the time that light spends in the fiber" {
  far = Link(sample_spans(4).map(span => Span { ..span, km: 500.0 }), sample_link(4).channels)
  near = last_outcome(sample_link(4), three_cut, feedback).settling_us else panic("it settles")
  expect near > 10.0
  expect last_outcome(far, three_cut, feedback).settling_us == near
}

// The power is still where it began, and an integrator would bring it back there in the end.
test "a surge that hasn't begun isn't taken for one that has settled" {
  slow = Setting { name: "slow", integral_mw_per_db_ms: 5.0 }
  expect last_outcome(sample_link(1), three_cut, slow).fault() == :too_bright
  expect last_outcome(sample_link(1), three_cut, slow, watch_us: 1.0).fault() is not none
  expect last_outcome(sample_link(1), three_cut, feedback, watch_us: 1.0).fault() == :unsettled
}

// An integrator that took one step beyond the limit before the event would make it 2.79 dB.
test "the overshoot from a pump that rests on its limit doesn't depend on rounding" {
  var spans = sample_spans(1)
  spans[0].amplifier.pump.max_mw = 50.0 + F64(each(0..8)) / 1000.0
  channels = [1_550_000, 1_551_000, 1_551_800].map(pm => Channel {
    ..sample_channel("c{pm}", pm, 0, 1),
    launch_dbm: 10.0,
  })

  link = Link(spans, channels)
  setting = Setting { name: "i", integral_mw_per_db_ms: 1000.0, sample_us: 5.0 }
  outcome = last_outcome(link, Event { name: "e", cut: [1, 2] }, setting, watch_us: 200.0)
  expect outcome.overshoot_db().is_near(2.55, 0.01)
}

table Control | feedforward: F64 | proportional: F64 | integral: F64 | delay_us: Int {
  off         | 0.0              | 0.0               | 0.0           | 0
  drooping    | 0.0              | 10.0              | 0.0           | 3
  feedback    | 0.0              | 20.0              | 500.0         | 0
  combined    | 2.0              | 30.0              | 1000.0        | 2
}

type ShortTime = Int where 0 <= it <= 30

test "every outcome matches the plain model's" (
  routes: [(Route, Action); 4],
  control: Control,
  cut_span: SpanNumber?,
  flight_us: ShortTime,
  ramp_us: ShortTime,
) {
  set_time_limit(120s)
  expect_outcomes_to_match(Model {
    spans: List.filled(3, ModelSpan { km: F64(flight_us) / 4.897 }),
    channels: channels_on(routes),
    cut_span,
    ramp_us: F64(ramp_us),
    feedforward: control.feedforward,
    proportional: control.proportional,
    integral: control.integral,
    delay_us: F64(control.delay_us),
  })
}

type Kind = usual | sluggish | weak | idling

// With 10 mW in each channel, a weak pump is at its top with two, and an idling one is at its
// bottom with one.
fn Kind.amplifier(self) -> ModelAmplifier {
  match self {
    :usual => ModelAmplifier {}
    :sluggish => ModelAmplifier { min_mw: 1.0, slew_mw_per_us: 1.5 }
    :weak => ModelAmplifier { ions: 1.5e14, pump_absorption_db: 30.0, max_mw: 40.0 }
    :idling => ModelAmplifier {
      ions: 3e14,
      lifetime_ms: 6.0,
      absorption_db: (20.0, 14.0),
      gain_db: (26.0, 25.0),
      filter_db: (1.0, 1.5),
      pump_nm: 1480.0,
      pump_absorption_db: 25.0,
      min_mw: 30.0,
      max_mw: 150.0,
      slew_mw_per_us: 4.0,
    }
  }
}

table Tuning | sample_us: F64 | delay_us: F64 | feedforward: F64 | proportional: F64
    | integral: F64 {
  rapid    | 0.25 | 0.6 | 2.0 | 30.0 | 1000.0
  steady   | 1.0  | 0.0 | 0.0 | 20.0 | 500.0
  drooping | 3.0  | 4.0 | 1.0 | 10.0 | 0.0
  lagging  | 5.0  | 2.0 | 0.0 | 12.0 | 200.0
  rare     | 20.0 | 0.0 | 1.5 | 5.0  | 100.0
}

type Origin = Int where 0 <= it <= 2
type Offset = Int where -2 <= it <= 2
type SmallPower = Int where 1 <= it <= 30

test "on unlike spans, with pumps at their limits, every outcome matches the plain model's" (
  spans: [(Kind, Distance, Offset, Offset); 3],
  routes: [(Route, Action); 4],
  tuning: Tuning,
  timed_to: Origin,
  offset_uw: SmallPower?,
  cut_span: SpanNumber?,
  ramp_us: ShortTime,
) {
  set_time_limit(120s)
  expect_outcomes_to_match(Model {
    spans: spans.map(((kind, km, loss, gain)) => ModelSpan {
      km: about_km(km),
      loss_db: 20.0 + F64(loss),
      gain_db: 20.0 + F64(gain),
      amplifier: kind.amplifier(),
    }),
    channels: channels_on(routes),
    cut_span,
    ramp_us: F64(ramp_us),
    feedforward: tuning.feedforward,
    proportional: tuning.proportional,
    integral: tuning.integral,
    delay_us: tuning.delay_us,
    sample_us: tuning.sample_us,
    timed_to,
    offset_uw: F64(offset_uw else 0),
  })
}

type FewSlices = Int where 1 <= it <= 3
type FewMicrowatts = Int where 1 <= it <= 3

// The channels are faint enough for noise to matter. Every pump idles above 0, since the plain
// model isn't run for long enough to see noise fade to nothing.
test "with noise, every outcome matches the plain model's" (
  spans: [(Kind, Distance, Offset); 3],
  routes: [(Route, Action); 3],
  tuning: Tuning,
  slices: FewSlices,
  offset_uw: FewMicrowatts?,
  cut_span: SpanNumber?,
  ramp_us: ShortTime,
) {
  set_time_limit(120s)
  expect_outcomes_to_match(Model {
    spans: spans.map(((kind, km, gain)) => ModelSpan {
      km: about_km(km),
      gain_db: 20.0 + F64(gain),
      amplifier: ModelAmplifier { ..kind.amplifier(), min_mw: max(kind.amplifier().min_mw, 2.0) },
    }),
    channels: channels_on(routes).map(each => ModelChannel { ..each, launch_mw: 2.0 }),
    cut_span,
    ramp_us: F64(ramp_us),
    feedforward: tuning.feedforward,
    proportional: tuning.proportional,
    integral: tuning.integral,
    delay_us: tuning.delay_us,
    sample_us: tuning.sample_us,
    offset_uw: F64(offset_uw else 0),
    slices,
  })
}

// It's within 0.08 dB of its final power from 650 µs on.
test "an added receiver has settled, though its pump is still swinging" {
  model = Model {
    spans: [5, 6, 0].map(km => ModelSpan { km: about_km(km), loss_db: 22.0, gain_db: 19.0 }),
    channels: channels_on([(:last, :cut), (:first, :cut), (:whole, :add), (:middle, :stay)]),
    feedforward: 1.5,
    proportional: 5.0,
    integral: 100.0,
    sample_us: 20.0,
  }

  expect_outcomes_to_match(model)
  expect outcomes_for(model, 1000.0)[5].settling_us is not none
}

// With no control, a shorter sample period changes nothing but the steps.
test "at the end of a long chain, the surge doesn't depend on the step" {
  link = Link(
    sample_spans(100),
    sample_link(100).channels.map(each => Channel { ..each, launch_dbm: 10.0 }),
  )
  event = Event { ..three_cut, ramp_us: 20.0 }
  usual = last_outcome(link, event, no_control, watch_us: 100.0)
  fine = last_outcome(link, event, Setting { ..no_control, sample_us: 0.01 }, watch_us: 100.0)
  expect usual.highest.is_near(fine.highest, 0.01)
}

type Extra = Int where 0 <= it <= 1000

// The integrator rings as it brings the powers home, so a watch can end anywhere in a swing.
test "any watch that's long enough gives the settling time that a far longer one does" (
  proportional: Notch,
  integral: Notch,
  is_added: Bool,
  extra_us: Extra,
) {
  set_time_limit(120s)
  action: Action = if is_added { :add } else { :cut }
  model = Model {
    channels: channels_on([(:whole, :stay), (:whole, action)])
      .map(each => ModelChannel { ..each, launch_mw: 2.0 }),
    proportional: 3.0 + F64(proportional),
    integral: 500.0 * F64(integral + 1),
  }

  seen = outcomes_for(model, 10_000.0).filter(each => each.fate is not :lost)
  slowest_us = seen.map(each => each.settling_us else panic("it's stable")).max() else 0.0
  watch_us = slowest_us / 0.75 + 1.0 + F64(extra_us)
  expect outcomes_for(model, watch_us)
      .filter(each => each.fate is not :lost)
      .map(each => each.settling_us)
    == seen.map(each => each.settling_us)
}

// The addition reaches node 2 a span's flight, 392 µs, before the cut that makes room for it.
test "a slow controller doesn't hide the dip between two changes that arrive apart" {
  link = Link(sample_spans(2).map(span => Span { ..span, km: 80.0 }), [
    sample_channel("kept", 1_550_000, 1, 2),
    Channel { ..sample_channel("old", 1_551_000, 0, 2), launch_dbm: 6.0 },
    Channel { ..sample_channel("new", 1_551_400, 1, 2), launch_dbm: 6.0 },
  ])

  setting = Setting { ..no_control, sample_us: each(1.0, 1000.0) }
  expect last_outcome(link, Event { name: "swap", cut: [1], add: [2] }, setting).fault() == :too_dim
}

type Flight = Int where 0 <= it <= 600
type Period = Int where 2 <= it <= 10_000

fn expect_same_extremes(first: [Outcome], second: [Outcome]) {
  expect first.size == second.size
  for i, outcome in first {
    if outcome.fate is not :survives { continue }
    expect outcome.lowest.is_near(second[i].lowest, 0.005)
    expect outcome.highest.is_near(second[i].highest, 0.005)
  }
}

test "if the pumps never move, no surge depends on how seldom the controllers read" (
  routes: [(Route, Action); 4],
  flights_us: [Flight; 3],
  cut_span: SpanNumber?,
  ramp_us: ShortTime,
  sample_us: Period,
) {
  var model = Model { channels: channels_on(routes), cut_span, ramp_us: F64(ramp_us) }
  model.spans = flights_us.map(flight_us => ModelSpan { km: F64(flight_us) / 4.897 })
  expect_same_extremes(
    outcomes_for(model, 500.0),
    outcomes_for(Model { ..model, sample_us: F64(sample_us) }, 500.0),
  )
}

type Meters = Int where 0 <= it <= 1000
type Octave = Int where -6 <= it <= 6

// The channels are strong, so that a few nanoseconds between two changes count.
test "if the pumps never move, no surge depends on the readings, however close the changes are" (
  routes: [(Route, Action); 2],
  lengths: [Meters; 3],
  period: Octave,
) {
  set_time_limit(120s)
  var model = Model {
    channels: channels_on([(:late, :stay), (:whole, :cut), (:late, :add)] + routes),
  }

  model.spans = lengths.map(meters => ModelSpan { km: F64(meters) / 1000.0 })
  for edit channel in model.channels[1..] { channel.launch_mw = 50.0 }
  study = study_for(model, 20.0, leeway_db: 10.0)
  expect_same_extremes(
    watch(study, 0, no_control, no_aftermath),
    watch(study, 0, Setting { ..no_control, sample_us: (2.1).powi(period) }, no_aftermath),
  )
}

test "an outcome is the worst of the runs that are timed to each change upstream of it, at each eighth" (
  routes: [(Route, Action); 4],
  distances: [Distance; 3],
  tuning: Tuning,
  is_noisy: Bool,
) {
  set_time_limit(120s)
  model = Model {
    channels: channels_on([(:whole, :cut)] + routes),
    spans: distances.map(km => ModelSpan { km: F64(km + 1) }),
    feedforward: tuning.feedforward,
    proportional: tuning.proportional,
    integral: tuning.integral,
    delay_us: tuning.delay_us,
    sample_us: tuning.sample_us,
    slices: if is_noisy { 1 } else { 0 },
  }

  runs = List.filled_by(3, timed_to => {
    List.filled_by(if model.sample_us > 1.0 { 8 } else { 1 }, eighths => {
      early_us = model.sample_us * F64(eighths) / 8.0
      timed_outcomes_for(Model { ..model, timed_to, early_us }, 500.0)
    })
  })

  for i, outcome in outcomes_for(model, 500.0) {
    if outcome.fate is not :survives { continue }
    upstream = origins_of(model)
      .filter(node => node < outcome.node)
      .flat_map(node => runs[node].map(run => run[i]))
    expect upstream.map(each => each.lowest).min() == outcome.lowest
    expect upstream.map(each => each.highest).max() == outcome.highest
    expect upstream.map(each => each.lowest_osnr_db).min() == outcome.lowest_osnr_db
    expect upstream.map(each => each.settling_us else F64.infinity()).max()
      == (outcome.settling_us else F64.infinity())
  }
}

// An eighth of each period is a whole number of the plain model's steps.
test "a survivor's extremes are the plain model's, over every eighth of a period" (
  actions: [Action; 2],
  distance: Distance,
  period: Notch,
  feedforward: Notch,
  ramp_us: ShortTime,
) {
  set_time_limit(120s)
  changes = [(Route.early, actions[0]), (Route.middle, actions[1])]
  model = Model {
    channels: channels_on([(:early, :stay), (:early, :cut)] + changes),
    ramp_us: F64(ramp_us),
    spans: List.filled(2, ModelSpan { km: about_km(distance) }),
    feedforward: F64(feedforward),
    proportional: 5.0,
    integral: 100.0,
    sample_us: [1.2, 6.0, 20.0, 30.0][period],
  }

  study = study_for(model, 100.0)
  outcomes = watch(study, 0, study.settings[0], no_aftermath)
  var levels = outcomes.map(outcome => List.filled(1, outcome.after))
  for timed_to in Set.of(origins_of(model)) {
    for eighths in 0..8 {
      early_us = model.sample_us * F64(eighths) / 8.0
      nodes = Model { ..model, timed_to, early_us }.run(220.0)
      for i, outcome in outcomes {
        if outcome.node <= timed_to { continue }
        end = model.steps_in(model.flight_us(outcome.node) + model.ramp_us + 100.0)
        for step in nodes[outcome.node].powers[..end + 1] {
          levels[i].push(to_db(step[outcome.channel]))
        }
      }
    }
  }

  for i, outcome in outcomes {
    if outcome.fate is not :survives { continue }
    expect outcome.lowest.is_near(levels[i].min() else F64.nan(), 0.02)
    expect outcome.highest.is_near(levels[i].max() else F64.nan(), 0.02)
  }
}

// The added light gets through only while the cut is under way.
test "a pulse that's over within one step still dims a survivor" {
  link = Link(sample_spans(2), [
    sample_channel("kept", 1_550_000, 1, 2),
    Channel { ..sample_channel("pulse", 1_551_000, 0, 2), launch_dbm: 20.0 },
  ])

  event = Event { name: "e", add: [1], cut_spans: [1], ramp_us: 1.0 }
  setting = Setting { ..no_control, sample_us: each(0.05, 1.0) }
  expect last_outcome(link, event, setting, watch_us: 5.0).undershoot_db().is_near(0.072, 0.003)
}

type Tenths = Int where 0 <= it <= 20

// With no control, a shorter sample period changes nothing but the steps.
test "no surge depends on the step, whatever is cut and added in a brief ramp" (
  routes: [(Route, Action); 2],
  ramp: Tenths,
) {
  set_time_limit(120s)
  var model = Model {
    channels: channels_on([(:last, :stay), (:whole, :add)] + routes),
    ramp_us: F64(ramp) / 10.0,
  }

  model.channels[1].launch_mw = 100.0
  var study = study_for(model, 1.0, leeway_db: 1.0)
  for cuts in 0..8 {
    study.events[0].cut_spans = [1, 2, 3].filter(span => (cuts >> (span - 1)) % 2 == 1)
    expect_same_extremes(
      watch(study, 0, no_control, no_aftermath),
      watch(study, 0, Setting { ..no_control, sample_us: 0.01 }, no_aftermath),
    )
  }
}

// At node 1 it has just the 0 dBm that it was launched with, and the cut is further on.
test "a survivor that rests on the bottom edge of its window isn't too dim" {
  channels = [sample_channel("kept", 1_550_000, 0, 2), sample_channel("cut", 1_551_000, 1, 2)]
  link = Link(
    sample_spans(2),
    channels.map(each => Channel { ..each, window: Window { min_dbm: 0.0, max_dbm: 5.0 } }),
  )

  expect watch(sample_study(link, [Event { name: "e", cut: [1] }]), 0, no_control)[0].fault()
    is none
}

type Hundredths = Int where -300 <= it <= 300

// Each amplifier holds a lone channel's gain exactly, so its power is just a sum of decibels.
test "a power is in a window that just touches it, and outside one that misses by a millionth" (
  launch: Hundredths,
  excesses: [Hundredths; 3],
  has_feedback: Bool,
) {
  var spans = sample_spans(4)
  for k, excess in excesses { spans[k].gain_db += F64(excess) / 100.0 }
  kept = Channel { ..sample_channel("kept", 1_550_000, 0, 3), launch_dbm: F64(launch) / 100.0 }
  setting = if has_feedback { feedback } else { no_control }
  for miss_db in [-1e-6, 0.0, 1e-6] {
    edge_dbm = F64(launch + excesses.sum()) / 100.0 + miss_db
    window = Window { min_dbm: edge_dbm, max_dbm: edge_dbm }
    link = Link(spans, [Channel { ..kept, window }, sample_channel("cut", 1_551_000, 3, 4)])
    fault = last_outcome(link, Event { name: "e", cut: [1] }, setting, watch_us: 100.0).fault()
    expect (fault is none) == (miss_db == 0.0)
  }
}

test "a channel's OSNR never improves along its route" (
  spans: [(Kind, Distance, Offset, Offset); 3],
  routes: [(Route, Action); 4],
  tuning: Tuning,
  cut_span: SpanNumber?,
) {
  set_time_limit(120s)
  model = Model {
    channels: channels_on(routes),
    cut_span,
    spans: spans.map(((kind, km, loss, gain)) => ModelSpan {
      km: F64(km),
      loss_db: 20.0 + 10.0 * F64(loss),
      gain_db: 20.0 + 10.0 * F64(gain),
      amplifier: kind.amplifier(),
    }),
    feedforward: tuning.feedforward,
    proportional: tuning.proportional,
    integral: tuning.integral,
    sample_us: tuning.sample_us,
    slices: 1,
  }

  study = study_for(model, 100.0)
  outcomes = watch(study, 0, study.settings[0], no_aftermath)
  for later in outcomes {
    for earlier in outcomes.filter(
      each => each.channel == later.channel and each.node < later.node
    ) {
      if later.fate is :survives { expect later.lowest_osnr_db <= earlier.lowest_osnr_db }
      if later.fate is :survives | :added { expect later.after_osnr_db <= earlier.after_osnr_db }
    }
  }
}
