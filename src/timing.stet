// When an event's changes come in one run, against the controllers' readings.
//
// Light only goes downstream, so each node keeps its own clock, which is behind the one before it
// by the time that light takes to cross the span. On those clocks a change crosses the whole chain
// at once, and no span has to remember the light that's in flight. Time 0 is the controllers' last
// reading before any change.
import ./controller { SamplePeriod }
import ./event { Event }
import ./link { Link, Span }

const fiber_us_per_km = 4.897  // for a group index of 1.468

// A sudden change takes this long, so that the light never has two values at one time.
const shortest_ramp_us = 0.001

pub type Eighths = Int where 0 <= it <= 7, "must be 0 to 7"

// When the changes come, against the controllers' readings. The one that begins at `node` reaches
// them this many eighths of a period after they've read. Another node's change may then come at any
// point in their period.
pub data Phase {
  node: Int? = none,  // If it's none, it's that of the change that's furthest upstream.
  eighths: Eighths = 0,
}

// The runs that an event needs, in the order of the nodes where its changes begin.
// Controllers that read every microsecond, or more often, are tried at just one moment.
pub fn phases(origins: [Int], sample_us: SamplePeriod) -> List<Phase> {
  claim every phase in result { phase.node is some(node) and origins.has(node) }
  claim every node in origins {
    every eighths in 0..8 {
      result.has(Phase { node, eighths }) == (eighths == 0 or sample_us > 1.0)
    }
  }

  count = if sample_us > 1.0 { 8 } else { 1 }
  origins.flat_map(node => List.filled_by(count, eighths => Phase { node, eighths }))
}

// The time that light takes from node 0 to each node.
fn flight_times_us(spans: [Span]) -> List<F64> {
  var times_us: List<F64> = [0.0], km = 0.0
  for span in spans {
    km += span.km
    times_us.push(km * fiber_us_per_km)
  }

  times_us
}

// When the event begins, on each node's own clock.
fn event_starts_us(
  spans: [Span],
  origins: [Int],
  sample_us: SamplePeriod,
  phase: Phase,
) -> List<F64> {
  flights_us = flight_times_us(spans)
  timed_flight_us = flights_us[phase.node else origins.min() else 0]

  // The change that's furthest downstream comes first on these clocks. The timed one is counted
  // from a whole number of periods, so that with no eighths it's exactly on a reading.
  lead_us = flights_us[origins.max() else 0] - timed_flight_us
  late_us = F64(phase.eighths) / 8.0 * sample_us
  timed_us = ((lead_us - late_us) / sample_us).ceil() * sample_us + late_us
  flights_us.map(flight_us => timed_us + (timed_flight_us - flight_us))
}

// Steps end where a change begins and ends. But light that's added while n spans on its way are cut
// is dark at both ends, and peaks 1 / (n + 1) of the way through. So they end in between too.
fn corners_of(event: Event, start_us: F64, end_us: F64) -> List<F64> {
  pieces = if event.add.is_empty() { 1 } else { event.cut_spans.size + 1 }
  piece_us = (end_us - start_us) / F64(pieces)
  List.filled_by(pieces, piece => start_us + F64(piece) * piece_us) + [end_us]
}

pub type Timing {
  starts_us: List<F64>,  // for each node
  ramp_us: F64,
  origins: List<Int>,     // the nodes where something changes
  corners_us: List<F64>,  // in rising order
}

pub fn Timing.new(
  link: Link,
  event: Event,
  sample_us: SamplePeriod,
  phase: Phase = Phase {},
) -> Timing {
  origins = event.origins(link.channels)
  starts_us = event_starts_us(link.spans, origins, sample_us, phase)
  ramp_us = max(event.ramp_us, shortest_ramp_us)
  corners_us =
    origins.flat_map(node => corners_of(event, starts_us[node], starts_us[node] + ramp_us))
  Timing { starts_us, ramp_us, origins, corners_us: corners_us.sorted() }
}

// The time since the event, at this node's time 0.
pub fn Timing.clock_offset_us(self, node: Int) -> F64 { -@starts_us[node] }

// When a node first sees a change, or none if they all happen at it or beyond it.
pub fn Timing.first_change_us(self, node: Int) -> F64? {
  @origins.filter(origin => origin < node).map(origin => @starts_us[origin]).min()
}

pub fn Timing.last_change_us(self) -> F64 {
  @origins.map(origin => @starts_us[origin] + @ramp_us).max() else 0.0
}

// The next time that no step may cross.
pub fn Timing.next_corner_us(self, time_us: F64) -> F64 {
  @corners_us.get(@corners_us.partition_point(corner_us => corner_us <= time_us))
    else F64.infinity()
}

// A level that goes from one value to another in a straight line.
pub data Ramp { before: F64, after: F64, start_us: F64, end_us: F64 }

pub fn Ramp.at(self, time_us: F64) -> F64 {
  if time_us <= @start_us { return @before }
  if time_us >= @end_us { return @after }
  @before + (@after - @before) * (time_us - @start_us) / (@end_us - @start_us)
}

// The course of something at this node that the event may turn on or off.
pub fn Timing.ramp(self, node: Int, level: F64, is_on_before: Bool, is_on_after: Bool) -> Ramp {
  Ramp {
    before: if is_on_before { level } else { 0.0 },
    after: if is_on_after { level } else { 0.0 },
    start_us: @starts_us[node],
    end_us: @starts_us[node] + @ramp_us,
  }
}
