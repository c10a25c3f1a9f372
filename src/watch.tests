import ./event { Event }
import ./link { Channel, Link, Span, Window }
import ./samples { feedback, no_control, sample_link, sample_spans, sample_study, three_cut }

// The reading of the first channel at the link's last node.
fn last_reading(link: Link, event: Event, setting: Setting, watch_us: F64 = 3000.0) -> Reading {
  readings = watch(sample_study(link, [event], watch_us), 0, setting)
  readings.last_where(reading => reading.channel == 0) else panic("there's always a first channel")
}

test "a meter settles when it enters its band for the last time" {
  var meter = Meter(1.0, 2.0, 1.1)
  for time, power in [1.0, 2.0, 3.0, 2.1, 1.9] { meter.observe(F64(time), power) }
  expect (meter.lowest, meter.highest) == (1.0, 3.0)
  expect meter.settling_us(1.0, 3.0) == 2.0
  expect meter.settling_us(1.0, 2.5) is none
}

test "with no control, a survivor leaves its window, and feedback keeps it in" {
  loose = last_reading(sample_link(4), three_cut, no_control)
  expect loose.fault() == :too_bright
  expect loose.overshoot_db() > 6.0

  held = last_reading(sample_link(4), three_cut, feedback)
  expect held.fault() is none
  expect 0.1 < held.overshoot_db() < 1.0
}

test "an addition dims the survivor, and the added channels aren't judged" {
  study = sample_study(sample_link(1), [Event { name: "e", add: [1, 2, 3] }])
  readings = watch(study, 0, no_control)
  expect readings.map(reading => reading.fate) == [:survives, :added, :added, :added]
  expect readings.map(reading => reading.fault()) == [:too_dim, none, none, none]
  expect readings[1].overshoot_db() > 4.0
}

test "a run that ends before the surge has grown doesn't pass" {
  expect last_reading(sample_link(1), three_cut, no_control, watch_us: 1.0).fault() == :too_bright
}

test "a controller that rings for ever doesn't pass, even inside a wide window" {
  window = Window { min_dbm: -50.0, max_dbm: 50.0 }
  link = Link(sample_spans(1), sample_link(1).channels.map(each => Channel { ..each, window }))
  ringing = Setting { name: "late", proportional_mw_per_db: 100.0, delay_us: 50.0 }
  expect last_reading(link, three_cut, ringing).fault() == :unsettled
  expect last_reading(link, three_cut, Setting { ..ringing, delay_us: 0.0 }).fault() is none
}

test "settling doesn't count the time that light spends in the fiber" {
  far = Link(sample_spans(4).map(span => Span { ..span, km: 500.0 }), sample_link(4).channels)
  near = last_reading(sample_link(4), three_cut, feedback).settling_us else panic("it settles")
  expect near > 10.0
  expect last_reading(far, three_cut, feedback).settling_us == near
}

// The power is still where it began, and an integrator would bring it back there in the end.
test "a surge that hasn't begun isn't taken for one that has settled" {
  slow = Setting { name: "slow", integral_mw_per_db_ms: 5.0 }
  expect last_reading(sample_link(1), three_cut, slow).fault() == :too_bright
  expect last_reading(sample_link(1), three_cut, slow, watch_us: 1.0).fault() is not none
  expect last_reading(sample_link(1), three_cut, feedback, watch_us: 1.0).fault() == :unsettled
}
