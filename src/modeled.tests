// Runs the program on a link that's written for the plain model, and compares the two.
import ./amplifier { Amplifier, CurvePoint, Pump }
import ./controller { Setting }
import ./event { Event }
import ./link { Channel, Link, Span, Window }
import ./model { Action, Model, ModelAmplifier, ModelChannel }
import ./noise { Band }
import ./outlook { Horizon }
import ./receiver { Outcome }
import ./samples { sample_channel, sample_noise, sample_study }
import ./study { Study }
import ./timing { Phase }
import ./units { to_db }
import ./watch { watch, watch_once }

pub type SpanNumber = Int where 1 <= it <= 3
pub type Distance = Int where 0 <= it <= 8  // in kilometers
pub type Notch = Int where 0 <= it <= 3     // one of four levels of something

pub table Route | entry: Int | exit: Int {
  whole         | 0          | 3
  first         | 0          | 1
  early         | 0          | 2
  middle        | 1          | 2
  late          | 1          | 3
  last          | 2          | 3
}

pub fn channels_on(routes: [(Route, Action)]) -> List<ModelChannel> {
  List.filled_by(routes.size, id => {
    (route, action) = routes[id]
    ModelChannel { nm: 1544.0 + 4.0 * F64(id), entry: route.entry, exit: route.exit, action }
  })
}

// Light crosses each of these in 4.9 µs, which is a whole number of the plain model's steps.
pub fn about_km(count: Int) -> F64 { F64(count) * 4.9 / 4.897 }

fn amplifier_for(model: ModelAmplifier) -> Amplifier {
  (absorption, gain, filter) = (model.absorption_db, model.gain_db, model.filter_db)
  Amplifier {
    name: "a",
    ions: model.ions,
    lifetime_ms: model.lifetime_ms,
    pump: Pump {
      nm: model.pump_nm,
      absorption_db: model.pump_absorption_db,
      min_mw: model.min_mw,
      max_mw: model.max_mw,
      slew_mw_per_us: model.slew_mw_per_us,
    },
    curve: [
      CurvePoint { nm: 1540.0, absorption_db: absorption.0, gain_db: gain.0, filter_db: filter.0 },
      CurvePoint { nm: 1560.0, absorption_db: absorption.1, gain_db: gain.1, filter_db: filter.1 },
    ],
  }
}

// Each window reaches `leeway_db` either way from its channel's launch power.
pub fn study_for(model: Model, watch_us: F64, leeway_db: F64 = 40.0) -> Study {
  spans = model.spans.map(span => {
    amplifier = amplifier_for(span.amplifier)
    Span { km: span.km, loss_db: span.loss_db, gain_db: span.gain_db, amplifier }
  })

  var channels = List<Channel>(), event = Event { name: "e", ramp_us: model.ramp_us }
  for id, each in model.channels {
    picometers = (each.nm * 1000.0).round().to_int() else panic("it's a wavelength")
    channel = sample_channel("c{id}", picometers, each.entry, each.exit)
    launch_dbm = to_db(each.launch_mw)
    window = Window { min_dbm: launch_dbm - leeway_db, max_dbm: launch_dbm + leeway_db }
    channels.push(Channel { ..channel, launch_dbm, window })
    if each.action is :cut { event.cut.push(id) }
    if each.action is :add { event.add.push(id) }
  }

  if model.cut_span is some(span) { event.cut_spans.push(span) }
  setting = Setting {
    name: "s",
    feedforward: model.feedforward,
    proportional_mw_per_db: model.proportional,
    integral_mw_per_db_ms: model.integral,
    sample_us: model.sample_us,
    delay_us: model.delay_us,
    noise_offset_uw: model.offset_uw,
  }

  noise = if model.slices > 0 { Band { ..sample_noise, slices: model.slices } } else { none }
  Study { ..sample_study(Link(spans, channels, noise), [event], watch_us), settings: [setting] }
}

pub fn outcomes_for(model: Model, watch_us: F64, leeway_db: F64 = 40.0) -> List<Outcome> {
  study = study_for(model, watch_us, leeway_db)
  watch(study, 0, study.settings[0])
}

// The outcomes of just the run that's timed as the model is.
pub fn timed_outcomes_for(model: Model, watch_us: F64) -> List<Outcome> {
  eighths = (model.early_us / model.sample_us * 8.0).round().to_int() else panic("it's 0 to 7")
  study = study_for(model, watch_us)
  watch_once(study, 0, study.settings[0], Phase { node: model.timed_to, eighths }, Horizon {})
}

pub fn origins_of(model: Model) -> List<Int> {
  var origins = model.channels.filter(each => each.action is not :stay).map(each => each.entry)
  if model.cut_span is some(span) { origins.push(span - 1) }
  origins
}

// The time from a change's first arrival at the node until the power was last `band_db` from
// `final`.
fn modeled_settling_us(model: Model, node: Int, powers: [F64], final: F64, band_db: F64) -> F64 {
  step = powers.find_last_where(power => to_db(power / final).abs() > band_db) else return 0.0
  nearest = origins_of(model).filter(origin => origin < node).max() else panic("something moved it")
  F64(step) / F64(model.steps_per_us) - (model.flight_us(node) - model.flight_us(nearest))
}

pub fn expect_outcomes_to_match(model: Model) {
  nodes = model.run(1200.0)
  var coarse = Model { ..model, steps_per_us: 1, sample_us: model.sample_us.ceil() }

  // A dark amplifier's noise goes by what its integrator gathered, which coarser samples would
  // change.
  for k, edit span in coarse.spans { span.dark_pump_mw = nodes[k + 1].pumps.last() }
  tails = coarse.run(60_000.0)  // Faint light takes this long to rest.

  // The watch ends 1 ms after the last change has arrived. A sudden change takes a moment too.
  end_steps = List.filled_by(nodes.size, node => {
    flight_us = model.flight_us(node) - model.flight_us(origins_of(model).min() else 0)
    model.steps_in(flight_us + 1000.0) + max(model.steps_in(model.ramp_us), 1)
  })

  outcomes = timed_outcomes_for(model, 1000.0)
  expect outcomes.size == model.channels.sum(each => each.exit - each.entry)
  for outcome in outcomes {
    powers =
      nodes[outcome.node].powers[..end_steps[outcome.node]].map(step => step[outcome.channel])
    (first, final) = (powers[0], tails[outcome.node].powers[59_999][outcome.channel])
    expect (outcome.fate is :survives) == (first > 0.0 and final > 0.0)
    expect (outcome.fate is :added) == (first == 0.0 and final > 0.0)
    if final == 0.0 { continue }

    expect outcome.after.is_near(to_db(final), 0.01)
    expect outcome.highest.is_near(to_db(max(powers.max() else final, final)), 0.02)
    if first > 0.0 {
      expect outcome.before.is_near(to_db(first), 1e-6)
      expect outcome.lowest.is_near(to_db(min(powers.min() else final, final)), 0.02)
    }

    if model.slices > 0 {
      (c, around) = (outcome.channel, model.beam_count() + outcome.channel)
      rest = tails[outcome.node].powers[59_999]
      osnrs = (nodes[outcome.node].powers[..end_steps[outcome.node]] + [rest]).map(
        step => to_db(step[c] / step[around])
      )
      expect outcome.after_osnr_db.is_near(to_db(rest[c] / rest[around]), 0.01)
      if first > 0.0 {
        expect outcome.lowest_osnr_db.is_near(osnrs.min() else F64.nan(), 0.02)
      }
    }

    // A power may only graze the edge of its band, so the time is held between those of two others.
    earliest_us = modeled_settling_us(model, outcome.node, powers, final, 0.12) - 1.0
    latest_us = modeled_settling_us(model, outcome.node, powers, final, 0.08) + 1.1

    // It also has to stay in its band after the watch.
    var drift_db = 0.0
    for step in tails[outcome.node].powers[end_steps[outcome.node] / model.steps_per_us..] {
      drift_db = max(drift_db, to_db(step[outcome.channel] / final).abs())
    }

    match outcome.settling_us {
      some(settling_us) => expect earliest_us <= settling_us <= latest_us and drift_db < 0.12
      none => expect latest_us > 750.0 or drift_db > 0.08
    }
  }
}
