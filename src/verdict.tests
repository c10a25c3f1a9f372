import ./amplifier { Amplifier, CurvePoint, Ions, Lifetime, Pump }
import ./simulation { TooFast }
import ./units { Dbm, Decibels }
import ./event { Event }
import ./link { Channel, Link, Span, Window }
import ./samples {
  feedback, no_control, sample_channel, sample_link, sample_noise, sample_spans, sample_study,
  three_cut,
}

const weak = Setting {
  name: "weak",
  proportional_mw_per_db: 20.0,
  integral_mw_per_db_ms: 100.0,
  delay_us: 5.0,
}

test "a better setting protects a longer chain" {
  study = sample_study(sample_link(12), [three_cut])
  expect judge(study, no_control).longest_chain() == 0
  expect 0 < judge(study, weak).longest_chain() < judge(study, feedback).longest_chain()
}

test "one bad event among good ones fails a setting, wherever it's listed" {
  position = each(0, 1, 2)
  faint = Channel { ..sample_channel("faint", 1_541_000, 0, 2), launch_dbm: -30.0, is_dark: true }
  link = Link(sample_spans(2), sample_link(2).channels + [faint])
  var events = List.filled(2, Event { name: "gentle", add: [4] })
  expect judge(sample_study(link, events), no_control).longest_chain() > 0

  events.insert(position, three_cut)
  verdict = judge(sample_study(link, events), no_control)
  expect verdict.longest_chain() == 0
  expect verdict.worst_fault(2)?.event == position
}

test "a chain can pass although a shorter one fails" {
  var spans = sample_spans(3)
  spans[0].gain_db = 23.0
  spans[1].gain_db = 17.0
  channels = [sample_channel("a", 1_550_000, 0, 3), sample_channel("b", 1_550_400, 0, 3)]
  verdict = judge(sample_study(Link(spans, channels), [Event { name: "e", cut: [1] }]), feedback)
  expect [1, 2, 3].map(length => verdict.protects(length)) == [false, true, true]
  expect verdict.longest_chain() == 3
}

test "a receiver that fails early fails every longer chain" {
  fussy = Channel {
    ..sample_channel("fussy", 1_548_000, 1, 2),
    window: Window { min_dbm: 5.0, max_dbm: 6.0 },
  }

  link = Link(sample_spans(4), sample_link(4).channels + [fussy])
  verdict = judge(sample_study(link, [three_cut]), feedback)
  expect verdict.longest_chain() == 1
  expect verdict.worst_fault(4)?.channel == 4
}

test "a chain's receivers see what they would on a link that ends there" {
  length = each(1..5)
  spans = sample_spans(5).map(span => Span { ..span, km: 7.3 })
  routes = [(0, 5), (0, 5), (0, 2), (1, 4), (3, 5), (2, 5)]
  channels = List.filled_by(
    6,
    id => sample_channel("c{id}", 1_547_000 + 1000 * id, routes[id].0, routes[id].1),
  )
  whole = Link(spans, channels)
  kept = channels.filter(each => each.entry < length)
  short =
    Link(copy spans[..length], kept.map(each => Channel { ..each, exit: min(each.exit, length) }))

  seen = [whole, short].map(link => {
    ids = ["c1", "c4"].filter_map(name => link.channels.find_where(each => each.name == name))
    outcomes = judge(sample_study(link, [Event { name: "e", cut: ids }]), feedback).outcomes
    outcomes.filter(outcome => is_receiver(outcome, length))
  })

  expect seen[0].size == kept.size and seen[1].size == kept.size
  for i, outcome in seen[0] {
    alone = seen[1][i]
    expect (outcome.node, outcome.fate, outcome.fault()) == (alone.node, alone.fate, alone.fault())
    if outcome.fate is :survives {
      expect outcome.highest.is_near(alone.highest, 0.001)
      expect outcome.lowest.is_near(alone.lowest, 0.001)
    }
  }
}

type Change = stay | cut | add

// The spans have no length, and the watch and the horizon are short, only so that each run is
// quick.
test "any equipment that a file can describe gets a verdict, or is too fast to follow" (
  ions: Ions,
  lifetime_ms: Lifetime,
  pump: Pump,
  point: CurvePoint,
  spans: [(Decibels, Decibels); 3],
  channels: [(Dbm, Change); 2],
  setting: Setting,
  is_noisy: Bool,
) {
  set_time_limit(120s)
  curve: List<CurvePoint> = [CurvePoint { ..point, nm: 1500.0 }, CurvePoint { ..point, nm: 1600.0 }]
  amplifier = Amplifier { name: "any", ions, lifetime_ms, pump, curve }
  link = Link(
    spans.map(((loss_db, gain_db)) => Span { km: 0.0, loss_db, gain_db, amplifier }),
    List.filled_by(2, id => {
      Channel { ..sample_channel("c{id}", 1_550_000 + 800 * id, id, 3), launch_dbm: channels[id].0 }
    }),
    if is_noisy { sample_noise } else { none },
  )

  cut = [0, 1].filter(id => channels[id].1 is :cut)
  add = [0, 1].filter(id => channels[id].1 is :add)
  study = sample_study(link, [Event { name: "e", cut, add }], watch_us: 2.0)
  verdict = judge(study, setting, Horizon { time_us: 2.0, rounds: 0.0 }) catch TooFast(_) { return }
  expect verdict.outcomes.size == 5
  for outcome in verdict.outcomes {
    expect outcome.lowest <= outcome.before <= outcome.highest < F64.infinity()
    expect outcome.lowest <= outcome.after <= outcome.highest
    if outcome.fate is :survives { expect outcome.lowest_osnr_db <= outcome.after_osnr_db }
  }
}

type Node = Int where 0 <= it <= 3
type ExtraSpans = Int where 0 <= it <= 3
type SettingNumber = Int where 0 <= it <= 3

test "one run of the whole link judges each chain as its own run does" (
  routes: [(Node, ExtraSpans, Change); 4],
  cut_span: Node?,
  control: SettingNumber,
) {
  set_time_limit(120s)
  spans = sample_spans(4).map(span => Span { ..span, km: 7.3 })
  channels = List.filled_by(4, id => {
    (entry, extra_spans, _) = routes[id]
    sample_channel("c{id}", 1_547_000 + 2000 * id, entry, min(entry + 1 + extra_spans, 4))
  })

  event = Event {
    name: "e",
    cut: [0, 1, 2, 3].filter(id => routes[id].2 is :cut),
    add: [0, 1, 2, 3].filter(id => routes[id].2 is :add),
    cut_spans: if cut_span is some(node) { [node + 1] } else { [] },
  }

  slow = Setting { name: "slow", feedforward: 2.0, proportional_mw_per_db: 3.0, sample_us: 50.0 }
  setting = [no_control, weak, feedback, slow][control]
  study = sample_study(Link(spans, channels), [event], watch_us: 1500.0)
  whole = judge(study, setting)
  for length in 1..4 {
    expect whole.protects(length) == judge(study.ending_at(length), setting).protects(length)
  }
}

// A survivor at node 1, whose window is -1 to 1 dBm.
fn outcome_of(channel: Int, highest: F64, osnr_db: F64, floor: F64?, settling_us: F64?) -> Outcome {
  Outcome {
    event: 0,
    channel,
    node: 1,
    exit: 1,
    window: Window { min_dbm: -1.0, max_dbm: 1.0, min_osnr_db: floor },
    fate: :survives,
    before: 0.0,
    lowest: 0.0,
    highest,
    after: 0.0,
    settling_us,
    lowest_osnr_db: osnr_db,
    after_osnr_db: 40.0,
  }
}

test "noise ranks after a power outside its window, and before not settling" {
  gravest_first = [
    outcome_of(0, 1.01, 29.9, 30.0, none),
    outcome_of(1, 0.0, 25.0, 30.0, 0.0),
    outcome_of(2, 0.5, 10.0, 11.0, none),
    outcome_of(3, 0.99, 30.0, 30.0, none),
  ]

  expect gravest_first.map(each => each.fault())
    == [:too_bright, :too_noisy, :too_noisy, :unsettled]
  first = each(0..4)
  verdict = Verdict {
    setting: no_control,
    span_count: 1,
    outcomes: gravest_first[first..].reversed(),
  }

  expect verdict.worst_fault(1)?.channel == first
}

// The first channel's lowest OSNR is before the event if the others are cut. If they're added, it's
// during the watch with feedback, and at rest without it.
test "a survivor passes with a floor at its lowest OSNR, whenever that is, and not with a higher one" {
  added = Event { name: "added", add: [1, 2, 3] }
  (event, setting, watch_us) =
    each((three_cut, no_control, 9000.0), (added, weak, 9000.0), (added, no_control, 1.0))
  var channels = copy sample_link(3).channels
  for edit channel in channels { channel.window = Window { min_dbm: -20.0, max_dbm: 20.0 } }
  study = Study {
    ..sample_study(Link(sample_spans(3), channels, sample_noise), [event], watch_us),
    settle_db: 10.0,
  }

  seen =
    judge(study, setting).outcomes.last_where(each => each.channel == 0) else panic("it's read")
  expect (seen.lowest_osnr_db == seen.after_osnr_db) == (watch_us == 1.0)
  for excess_db in [0.0, 1e-6] {
    channels[0].window.min_osnr_db = seen.lowest_osnr_db + excess_db
    verdict = judge(Study { ..study, link: Link(sample_spans(3), channels, sample_noise) }, setting)
    expect verdict.longest_chain() == if excess_db == 0.0 { 3 } else { 2 }
  }
}
