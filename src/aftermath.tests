// What happens after the watch: which powers are followed, for how long, and what is cleared.
import ./amplifier { CurvePoint, Pump }
import ./controller { Setting }
import ./event { Event }
import ./extremes { Extreme, extreme_study }
import ./link { Channel, Link, Span, Window }
import ./model { Action, Model, ModelAmplifier, ModelChannel, ModelSpan }
import ./modeled { Distance, Notch, channels_on, expect_outcomes_to_match, outcomes_for, study_for }
import ./noise { Band }
import ./outlook { no_aftermath }
import ./samples {
  flashing_amplifier, flashing_link, no_control, sample_channel, sample_noise, sample_spans,
  sample_study,
}
import ./stability { final_sensitivities }
import ./study { Study }
import ./timing { Eighths, Phase }
import ./verdict { judge }
import ./watch { watch, watch_once }

// A 10 dBm channel from end to end, with a wide window, and a faint one beside it.
pub fn pair_link(spans: [Span], faint_dbm: F64) -> Link {
  window = Window { min_dbm: 0.0, max_dbm: 20.0 }
  Link(spans, [
    Channel { ..sample_channel("strong", 1_550_000, 0, spans.size), launch_dbm: 10.0, window },
    Channel { ..sample_channel("faint", 1_550_100, 0, spans.size), launch_dbm: faint_dbm },
  ])
}

const line_curve: List<CurvePoint> = [
  CurvePoint { nm: 1550.0, absorption_db: 37.2, gain_db: 54.0, filter_db: 3.0 },
  CurvePoint { nm: 1555.0, absorption_db: 32.4, gain_db: 51.6, filter_db: 3.05 },
]

pub const faint_cut = Event { name: "cut", cut: [1] }
const faint_added = Event { name: "added", add: [1] }

// On `pair_link`, its swing doubles with each sample.
pub const unstable = Setting { name: "unstable", proportional_mw_per_db: 11.0, sample_us: 5000.0 }

// The same study, with this window for its first channel.
fn with_window(study: Study, window: Window) -> Study {
  var channels = copy study.link.channels
  channels[0].window = window
  Study { ..study, link: Link(study.link.spans, channels, study.link.noise) }
}

// Whether a channel has settled, at each node on its route.
pub fn settled(link: Link, event: Event, setting: Setting, channel: Int = 0) -> List<Bool> {
  watch(sample_study(link, [event]), 0, setting)
    .filter(outcome => outcome.channel == channel)
    .map(outcome => outcome.settling_us is not none)
}

test "a swing that's still growing at the horizon doesn't settle, and one that's shrinking does" {
  link = pair_link(sample_spans(1), -50.0)
  simulation = Simulation(link, faint_cut, no_control, 1.0)
  amplifier = final_sensitivities(simulation.chain, Forecast(simulation).destination)[0]
    else panic("it's lit")
  growth = each(0.9995, 1.0005)  // in each sample
  setting = Setting { ..unstable, proportional_mw_per_db: growth / amplifier.db_per_pump_mw }
  expect settled(link, faint_cut, setting) == [growth < 1.0]
}

test "a controller that hunts for ever hasn't settled, even well inside the band" {
  var spans = sample_spans(1)
  spans[0].amplifier.pump.slew_mw_per_us = 2e-5
  expect settled(pair_link(spans, -20.0), faint_cut, unstable) == [false]
}

test "a slow integrator that creeps on inside the band has settled, all down the chain" {
  slow = Setting { name: "slow", integral_mw_per_db_ms: each(0.001, 0.1), sample_us: 100.0 }
  expect settled(pair_link(sample_spans(12), -7.5), faint_cut, slow) == List.filled(12, true)
}

test "an added channel has to stay in its band, but not in its window" {
  link = pair_link(sample_spans(1), -20.0)
  expect settled(link, faint_added, no_control, channel: 1) == [true]
  expect settled(link, faint_added, unstable, channel: 1) == [false]
}

// The cut raises the survivor by 0.04 dB. After the watch, the integrator takes it 0.01 dB too low.
test "a survivor that leaves its window after the watch is unsettled, even inside its band" {
  (min_dbm, is_kept) = each((9.997, false), (9.97, true))
  study = sample_study(pair_link(sample_spans(1), -10.0), [faint_cut])
  setting = Setting { name: "s", integral_mw_per_db_ms: 0.55, sample_us: 5000.0 }
  outcome = watch(with_window(study, Window { min_dbm, max_dbm: 11.0 }), 0, setting)[0]
  expect outcome.fault() == if is_kept { none } else { :unsettled }
  expect outcome.lowest.is_near(10.0, 0.001)
}

// The pumps are slow, so the first swing is only just inside the band, and shrinks for a while.
test "a swing that pauses before it grows isn't cleared early" {
  var spans = sample_spans(4)
  for edit span in spans {
    span.amplifier.pump = Pump {
      absorption_db: 54.0,
      min_mw: 2.0,
      max_mw: 250.0,
      slew_mw_per_us: 0.0026,
    }

    span.amplifier.curve = line_curve
  }

  local = Channel { ..sample_channel("local", 1_550_400, 2, 4), launch_dbm: 7.0 }
  link = Link(spans, pair_link(spans, 10.0).channels + [local])
  var study = sample_study(link, [Event { ..faint_added, ramp_us: 5000.0 }], 5000.0)
  study.settle_db = 0.92
  setting = Setting {
    name: "s",
    feedforward: 2.5,
    proportional_mw_per_db: 7.15,
    integral_mw_per_db_ms: 98.0,
    sample_us: 100.0,
  }

  outcomes = watch(study, 0, setting).filter(outcome => outcome.channel == 0)
  expect outcomes.map(outcome => outcome.fault()) == [none, none, none, :unsettled]
}

test "what's too fast to follow after the watch isn't cleared" {
  flash = Simulation(flashing_link(), Event { name: "e", add: [0] }, no_control, 1.0)
  anywhere = Bounds { stage: 0, position: 0, low: 0.0, final: 1.0, high: F64.infinity() }
  expect cleared_bounds(flash, Forecast(flash).destination, [anywhere], Horizon {}).is_empty()
}

test "at the end of a long chain that rings, a late swing is as high as a longer watch shows" {
  link = pair_link(sample_spans(40), -45.0)
  setting = Setting {
    name: "s",
    feedforward: 2.0,
    proportional_mw_per_db: 2.0,
    sample_us: 200.0,
    delay_us: 10.0,
  }

  seen = watch(sample_study(link, [faint_cut], 40_000.0), 0, setting)[78]
  expect seen.settling_us is not none and 0.0001 < seen.overshoot_db() < 0.09

  share = each(0.99, 1.01)
  window = Window { min_dbm: 0.0, max_dbm: seen.before + share * seen.overshoot_db() }
  unseen = watch(with_window(sample_study(link, [faint_cut], 20.0), window), 0, setting)[78]
  expect unseen.fault() == if share < 1.0 { :unsettled } else { none }
}

// How far each power gets from its final power, in the order of the outcomes.
type Strays { phase: Phase, db: List<F64>, reached_limit: Bool }

// Follows every power in one run, from the last quarter of the watch to the README's limit, with no
// stopping early, unless that takes more steps than a test can afford.
fn strays_of(study: Study, eighths: Eighths = 0) -> Strays {
  phase = Phase { eighths }
  var simulation = Simulation(study.link, study.events[0], study.settings[0], study.watch_us, phase)
  destination = Forecast(simulation).destination
  feeders = feeders_with_fading_noise(simulation, destination)
  watch_end_us = simulation.end_us
  still_us = watch_end_us - study.watch_us / 4.0 - 1.0
  limits_us = feeders.map(each => watch_end_us + max(200_000.0, 1000.0 * each.round_us))
  finals = destination.lights.map(light => copy light.powers)
  var lows = copy finals, highs = copy finals
  for _ in 0..100_000 {
    if simulation.time_us == watch_end_us and feeders.any(each => each.last is not none) {
      simulation.extend((limits_us.max() else watch_end_us) - watch_end_us)
      simulation.set_longest_step(longest_step_us(feeders))
    }

    if simulation.is_finished() { break }
    simulation.step() catch TooFast(_) { break }
    for k, light in simulation.state.lights {
      if not (still_us <= simulation.time_us <= limits_us[k]) { continue }
      for i, power in light.powers {
        lows[k][i] = min(lows[k][i], power)
        highs[k][i] = max(highs[k][i], power)
      }
    }
  }

  var db = List<F64>()
  for k, row in finals {
    for i, final in row { db.push(to_db(max(highs[k][i] / final, final / lows[k][i]))) }
  }

  Strays { phase, db, reached_limit: simulation.is_finished() }
}

// That run's outcomes that are called settled though they stray, or unsettled though they're at
// rest.
fn misjudged(study: Study, strays: Strays) -> List<Outcome> {
  var wrong = List<Outcome>()
  for i, outcome in watch_once(study, 0, study.settings[0], strays.phase, Horizon {}) {
    if outcome.fate is :lost { continue }
    is_right = if outcome.settling_us is none {
      not (strays.reached_limit and strays.db[i] < 1e-10)
    } else {
      strays.db[i] <= study.settle_db * 1.01
    }

    if not is_right { wrong.push(outcome) }
  }

  wrong
}

table Temper | proportional: F64 | integral: F64 | sample_us: F64 {
  idle       | 0.0               | 0.0           | 100.0
  calm       | 2.0               | 10.0          | 50.0
  creeping   | 0.0               | 0.001         | 100.0
  ringing    | 11.0              | 0.0           | 200.0
}

fn Temper.setting(self) -> Setting {
  Setting {
    name: "s",
    proportional_mw_per_db: @proportional,
    integral_mw_per_db_ms: @integral,
    sample_us: @sample_us,
  }
}

test "each extreme of the equipment is judged rightly, with the limit that users get" {
  set_time_limit(120s)
  study = extreme_study([each(Extreme.all)], each(Temper.all).setting(), is_added: false)
  expect misjudged(study, strays_of(study)).is_empty()
}

test "so is each extreme with noise" {
  set_time_limit(120s)
  setting = each(Temper.all).setting()
  study = extreme_study([each(Extreme.all)], setting, is_added: false, is_noisy: true)
  expect misjudged(study, strays_of(study)).is_empty()
}

// Some mixtures need billions of steps, such as a lifetime of a second in faint light, with a
// reading every 10 ns. So only those that `strays_of` can follow to the limit are judged.
test "any mixture of extremes is judged rightly, with the limit that users get" (
  extremes: [Extreme; 3],
  temper: Temper,
  is_added: Bool,
  is_noisy: Bool,
  eighths: Eighths,
) {
  set_time_limit(120s)
  study = extreme_study(extremes, temper.setting(), is_added, is_noisy)
  strays = strays_of(study, eighths)
  if strays.reached_limit { expect misjudged(study, strays).is_empty() }
}

// Each pump's least power is just more than the light needs. So after the first few spans, every
// amplifier rests both on that limit and all but on its target.
fn idling_study(launch_dbm: F64, faint_dbm: F64, setting: Setting, settle_db: F64) -> Study {
  var spans = sample_spans(30)
  for edit span in spans {
    span.amplifier.pump = Pump { absorption_db: 54.0, min_mw: 8.0, max_mw: 250.0 }
    span.amplifier.curve = line_curve
  }

  window = Window { min_dbm: 0.0, max_dbm: 4.2 }
  link = Link(spans, [
    Channel { ..sample_channel("kept", 1_550_000, 0, 30), launch_dbm, window },
    Channel { ..sample_channel("faint", 1_550_400, 0, 30), launch_dbm: faint_dbm },
  ])

  events: List<Event> = [Event { ..faint_cut, ramp_us: 3000.0 }]
  Study { link, events, settings: [setting], watch_us: 1000.0, settle_db }
}

const twitchy = Setting {
  name: "twitchy",
  proportional_mw_per_db: 12.0,
  integral_mw_per_db_ms: 1.1,
  sample_us: 100.0,
  delay_us: 100.0,
}

// Its swing pauses after 12 ms, and takes the survivor out of its window after 100 ms.
test "an unstable controller doesn't pass because its pumps would rest on their limit" {
  set_time_limit(120s)
  study = idling_study(2.08, -17.0, twitchy, 2.0)
  expect watch(Study { ..study, watch_us: 200_000.0 }, 0, twitchy)[58].fault() == :too_bright
  expect watch(study, 0, twitchy)[58].fault() == :unsettled
}

type Level = Int where 0 <= it <= 10

test "on a long chain of pumps at their limit, whatever strays is unsettled, for any band" (
  launch: Level,
  faint: Level,
  proportional: Level,
  integral: Level,
  eighths: Eighths,
) {
  set_time_limit(120s)
  setting = Setting {
    ..twitchy,
    proportional_mw_per_db: 2.0 * F64(proportional),
    integral_mw_per_db_ms: F64(integral) / 4.0,
  }

  study = idling_study(2.0 + F64(launch) / 50.0, F64(faint) - 25.0, setting, 0.1)
  strays = strays_of(study, eighths)
  for settle_db in [0.01, 0.03, 0.1, 0.3, 1.0, 3.0] {
    expect misjudged(Study { ..study, settle_db }, strays).is_empty()
  }
}

// At node 22 it strays by 0.04 dB, about 50 ms after the watch.
test "longer steps after the watch don't hide an unstable chain's swing" {
  setting = Setting { ..twitchy, integral_mw_per_db_ms: 2.5 }
  expect watch(idling_study(2.18, -24.0, setting, 0.03), 0, setting)[42].fault() == :unsettled
}

test "stable or not, all down a chain, what a longer watch would fail does not pass" {
  set_time_limit(120s)
  setting = Setting {
    ..twitchy,
    proportional_mw_per_db: each(4.0, 12.0),
    integral_mw_per_db_ms: each(2.5, 20.0),
  }

  study = idling_study(each(2.08, 2.18), -24.0, setting, 10.0)
  seen = watch(Study { ..study, watch_us: 100_000.0 }, 0, setting, no_aftermath)
  for node in [10, 16, 22, 28] {
    outcome = seen[2 * (node - 1)]
    if outcome.highest - outcome.after < 1e-4 { continue }
    max_dbm = outcome.after + 0.97 * (outcome.highest - outcome.after)
    unseen = watch(with_window(study, Window { ..outcome.window, max_dbm }), 0, setting)
    expect unseen[2 * (node - 1)].fault() is not none
  }
}

type Place = Int where 0 <= it <= 3

// Each span has a channel of its own. Those that are added flash, as soon as the run goes on.
test "after the watch, a power is cleared just if the spans up to it can be followed" (
  flashes: [Bool; 4],
  unfollowed: Place,
) {
  var spans = sample_spans(4), event = Event { name: "e" }
  for k, has_flash in flashes {
    if not has_flash { continue }
    spans[k].amplifier = flashing_amplifier()
    event.add.push(k)
  }

  link = Link(spans, List.filled_by(4, k => sample_channel("c{k}", 1_540_000, k, k + 1)))
  stages = [0, 1, 2, 3].filter(stage => stage != unfollowed)
  pending =
    stages.map(stage => Bounds { stage, position: 0, low: 0.0, final: 1.0, high: F64.infinity() })
  simulation = Simulation(link, event, no_control, 1.0)
  cleared = cleared_bounds(simulation, Forecast(simulation).destination, pending, Horizon {})
  expect cleared.map(each => each.bounds.stage).sorted()
    == stages.filter(stage => not flashes[..stage + 1].has(true))
}

// The cut raises the survivor, and a slow integrator brings it back from above, so it never strays.
// The bottom of its window gives it just the room for its swing at some moment. The last stretch
// begins no sooner than half way to the limit, and no later than the limit.
test "a creeping power is followed for 200 ms or 1,000 rounds, and for less than twice that" (
  period: Level,
  delay_samples: Notch,
  brightness: Notch,
) {
  set_time_limit(120s)
  launch_dbm = 7.0 + 3.0 * F64(brightness)
  var channels = copy pair_link(sample_spans(1), launch_dbm - 20.0).channels
  channels[0].launch_dbm = launch_dbm
  study = sample_study(Link(sample_spans(1), channels), [faint_cut], 20.0)
  idle = Simulation(study.link, faint_cut, no_control, 1.0)
  destination = Forecast(idle).destination
  amplifier = final_sensitivities(idle.chain, destination)[0] else panic("it's lit")
  rise_db = to_db(destination.lights[0].powers[0]) - launch_dbm

  sample_us = 10.0 * (1.5).powi(period)
  delay_us = F64(delay_samples) * sample_us
  limit_us = max(200_000.0, 1000.0 * (sample_us + delay_us + amplifier.time_constant_us))

  // With this integrator, the rise falls by a factor of e on the way to the limit.
  integral_mw_per_db_ms = 1000.0 / limit_us / amplifier.db_per_pump_mw
  setting = Setting { name: "s", integral_mw_per_db_ms, sample_us, delay_us }
  for (share_of_limit, passes) in [(0.47, true), (1.03, false)] {
    window = Window {
      ..channels[0].window,
      min_dbm: launch_dbm - rise_db * (-share_of_limit).exp(),
    }

    expect judge(with_window(study, window), setting).protects(1) == passes
  }
}

// The first span is cut, and eight survivors are on just the last. The amplifiers are ten times as
// quick as usual, only so that their noise soon fades.
fn fading_study(span_count: Size, first_lifetime_ms: F64, min_mw: F64, setting: Setting) -> Study {
  var spans = sample_spans(span_count)
  for k, edit span in spans {
    span.amplifier.ions = 2e13
    span.amplifier.lifetime_ms = if k == 0 { first_lifetime_ms } else { 1.0 }
    span.amplifier.pump.min_mw = min_mw
  }

  join = span_count - 1
  channels = List
    .filled_by(20, id => {
      (entry, exit) = if id < 8 { (join, span_count) } else { (0, join) }
      Channel { ..sample_channel("c{id}", 1_543_000 + 800 * id, entry, exit), launch_dbm: 3.0 }
    })
    .map(each => Channel { ..each, window: Window { min_dbm: 1.0, max_dbm: 5.0 } })

  link = Link(spans, channels, Band { ..sample_noise, slices: 1 })
  events: List<Event> = [Event { name: "e", cut_spans: [1], ramp_us: 300.0 }]
  Study { link, events, settings: [setting], watch_us: 500.0, settle_db: 1.5 }
}

// Whether the first channel at the last node leaves its window in a watch of ten lifetimes.
fn leaves_window(study: Study, extra_ramp_us: F64) -> Bool {
  event = Event { ..study.events[0], ramp_us: study.events[0].ramp_us + extra_ramp_us }
  var simulation = Simulation(study.link, event, study.settings[0], 10_000.0)
  window = study.link.channels[0].window
  while not simulation.is_finished() {
    simulation.step()
    level = to_db(simulation.state.lights[study.link.spans.size - 1].powers[0])
    if not (window.min_dbm <= level <= window.max_dbm) { return true }
  }

  false
}

const jumpy = Setting {
  name: "jumpy",
  feedforward: 4.0,
  proportional_mw_per_db: 10.0,
  sample_us: 2.0,
  delay_us: 8.0,
}

// With the steps that are taken after the watch, no gain turns back by even 1 dB.
test "a slight flare fails a setting, since other steps can make a burst of it" {
  study = fading_study(9, 1.2, 0.0, jumpy)
  expect leaves_window(study, 0.0)
  expect not judge(study, jumpy).protects(9)
}

// Bursts of noise are chaotic, so a ramp that's a nanosecond longer can have quite different ones.
test "behind a cut, no survivor passes that a burst of noise could take out of its window" (
  length: Level,
  slowness: Notch,
  idling: Notch,
  feedforward: Level,
  has_offset: Bool,
) {
  set_time_limit(120s)
  setting = Setting {
    ..jumpy,
    feedforward: 3.0 + F64(feedforward) / 10.0,
    noise_offset_uw: if has_offset { 1e-4 } else { 0.0 },
  }

  min_mw = [0.0, 0.0, 1e-5, 1e-3][idling]
  study = fading_study(6 + length, 1.0 + F64(slowness) / 10.0, min_mw, setting)
  if [0.0, 0.001, 0.002].any(extra_us => leaves_window(study, extra_us)) {
    expect not judge(study, setting).protects(study.link.spans.size)
  }
}

// The first amplifier is still draining, so the power at node 2 is only crossing its band.
test "a receiver that leaves its band soon after the watch hasn't settled" {
  model = Model {
    channels: channels_on([(:early, :add), (:last, :stay), (:late, :cut), (:last, :add)]),
  }

  expect_outcomes_to_match(model)
  expect outcomes_for(model, 1000.0)[1].settling_us is none
}

table Pace | sample_us: Int | delay_us: Int {
  quick    | 1              | 0
  late     | 1              | 700
  slow     | 500            | 0
  sluggish | 1000           | 10
}

// The event is so small that a bad controller can take far longer than the watch to do harm.
test "what has settled stays put after the watch, and what's at rest has settled" (
  pace: Pace,
  feedforward: Notch,
  proportional: Notch,
  integral: Notch,
  faintness: Notch,
  is_added: Bool,
  is_brief: Bool,
  is_narrow: Bool,
) {
  set_time_limit(120s)
  changed = ModelChannel {
    nm: 1548.0,
    entry: 0,
    exit: 3,
    action: if is_added { :add } else { :cut },
    launch_mw: [0.001, 0.02, 0.1, 0.2][faintness],
  }

  model = Model {
    channels: [ModelChannel { nm: 1544.0, entry: 0, exit: 3, action: :stay }, changed],
    feedforward: F64(feedforward),
    proportional: [0.0, 2.0, 6.0, 12.0][proportional],
    integral: [30.0, 6.0, 1.0, 0.0][integral],
    delay_us: F64(pace.delay_us),
    sample_us: F64(pace.sample_us),
    steps_per_us: 1,
  }

  watch_us = if is_brief { 20 } else { 3000 }
  nodes = model.run(60_000.0)
  for outcome in outcomes_for(model, F64(watch_us), leeway_db: if is_narrow { 0.05 } else { 1.0 }) {
    if outcome.fate is :lost { continue }
    levels = nodes[outcome.node].powers.map(step => to_db(step[outcome.channel]))
    if outcome.settling_us is none {
      expect levels[watch_us * 3 / 4..].any(level => (level - outcome.after).abs() > 0.001)
    } else {
      expect levels[watch_us..].all(level => (level - outcome.after).abs() <= 0.105)
    }

    if outcome.fate is :survives and outcome.fault() is none {
      window = outcome.window
      expect levels.all(level => window.min_dbm - 0.005 <= level <= window.max_dbm + 0.005)
    }
  }
}

// Narrows the first channel's window at each node, so that a longer watch would just fail it.
fn expect_late_strays_to_fail(study: Study, long_watch_us: F64) {
  setting = study.settings[0]
  for i, seen in watch(Study { ..study, watch_us: long_watch_us }, 0, setting, no_aftermath) {
    if seen.channel != 0 { continue }
    for window in [
      Window { ..seen.window, max_dbm: seen.highest - 0.03 * (seen.highest - seen.after) - 1e-4 },
      Window { ..seen.window, min_dbm: seen.lowest + 0.03 * (seen.after - seen.lowest) + 1e-4 },
    ] {
      expect watch(with_window(study, window), 0, setting)[i].fault() is not none
    }
  }
}

// A change begins at each node, and the watch ends long before any controller answers. In each
// window, the survivor is a little short of room for the worst that a longer watch shows.
test "whichever timing would take a survivor out of its window after the watch, it fails" (
  changes: [(Notch, Bool); 3],
  distances: [Distance; 3],
  feedforward: Notch,
) {
  set_time_limit(120s)
  var model = Model {
    channels: channels_on([(:whole, :stay), (:whole, :cut), (:late, :cut), (:last, :cut)]),
    spans: distances.map(km => ModelSpan { km: F64(km + 1) }),
    feedforward: 1.5 + 0.3 * F64(feedforward),
    proportional: 0.5,
    sample_us: 400.0,
  }

  for k, (level, is_added) in changes {
    model.channels[k + 1].launch_mw = 0.1 * F64(level + 1)
    if is_added { model.channels[k + 1].action = :add }
  }

  study = Study { ..study_for(model, 1.0, leeway_db: 10.0), settle_db: 10.0 }
  expect_late_strays_to_fail(study, long_watch_us: 1500.0)
}

// Each loop is stable, but only just, so a faint event's ringing grows from node to node for many
// rounds. The amplifiers are ten times as quick as usual, only so that the longer watch is brief.
test "however late a stable chain's ringing would take a survivor out of its window, it fails" (
  feedforward: Notch,
  proportional: Notch,
  integral: Notch,
  is_added: Bool,
) {
  set_time_limit(120s)
  kept = ModelChannel { nm: 1550.0, entry: 0, exit: 4, action: :stay, launch_mw: 2.0 }
  action: Action = if is_added { :add } else { :cut }
  critical_integral = 58.8 + 12.5 * F64(proportional)  // With any more, it's unstable.
  model = Model {
    spans: List.filled(4, ModelSpan { amplifier: ModelAmplifier { ions: 2e13, lifetime_ms: 1.0 } }),
    channels: [kept, ModelChannel { ..kept, nm: 1551.0, action, launch_mw: 0.002 }],
    feedforward: 1.1 * F64(feedforward),
    proportional: 0.25 * F64(proportional),
    integral: (0.9 + 0.02 * F64(integral)) * critical_integral,
    sample_us: 20.0,
  }

  study = Study { ..study_for(model, 1.0, leeway_db: 10.0), settle_db: 10.0 }
  expect watch(study, 0, study.settings[0]).all(outcome => outcome.fault() is none)
  expect_late_strays_to_fail(study, long_watch_us: 6000.0)
}
