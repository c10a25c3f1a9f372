// A chain of spans, and the channels that are routed along it.
//
// Nodes are numbered from 0. Span 1 runs from node 0 to node 1, and ends in an amplifier. So
// `spans[k]` is the span that leaves node k, which users know as span k + 1.
import ./amplifier { Amplifier, Coil, Response, SliceResponse }
import ./noise { Band }
import ./units { Dbm, Decibels, Name }

// Wavelengths that are closer than this are two spellings of the same one.
const min_spacing_pm = 10

pub type Kilometers = F64 where 0.0 <= it <= 20_000.0, "must be 0 to 20000"
pub type Picometers = Int where 0 <= it <= 10_000_000

pub data Span { km: Kilometers, loss_db: Decibels, gain_db: Decibels, amplifier: Amplifier }

pub type OsnrFloor = F64 where it.is_finite(), "must be a finite number"

// The powers that a receiver can work with, and any floor on their OSNR.
pub data Window { min_dbm: Dbm, max_dbm: Dbm, min_osnr_db: OsnrFloor? = none }
  where min_dbm <= max_dbm, "has min_dbm above max_dbm"

pub data Channel {
  name: Name,
  picometers: Picometers,
  entry: Size,
  exit: Size,
  launch_dbm: Dbm,
  window: Window,
  is_dark: Bool = false,  // Its transmitter is off, unless an event adds it.
}

pub fn Channel.nm(self) -> F64 { F64(@picometers) / 1000.0 }

pub fn Channel.leaves(self, node: Int) -> Bool { @entry <= node < @exit }

// Returns the first node that both channels leave on the same wavelength.
fn clash(a: Channel, b: Channel) -> Size? {
  first = max(a.entry, b.entry)
  is_same_wavelength = (a.picometers - b.picometers).abs() < min_spacing_pm
  if is_same_wavelength and a.leaves(first) and b.leaves(first) { first } else { none }
}

// Two channels may come within 0.01 nm only if one has left by the time the other enters.
spec fn are_apart(a: Channel, b: Channel) -> Bool {
  a.picometers + 10 <= b.picometers
    or b.picometers + 10 <= a.picometers
    or a.exit <= b.entry
    or b.exit <= a.entry
}

spec fn are_routable(channels: [Channel], span_count: Int) -> Bool {
  (every channel in channels { channel.entry < channel.exit <= span_count })
    and every i in 0..channels.size {
      every j in 0..i { are_apart(channels[j], channels[i]) }
    }
}

pub type RouteError =
  | bad_route(channel: Text, last_node: Int)
  | shared_wavelength(first: Text, second: Text, span: Int)
  | off_curve(channel: Text, amplifier: Text, span: Int)
  | noise_off_curve(amplifier: Text, span: Int)

pub fn RouteError.message(self) -> Text {
  match self {
    :bad_route(channel, last_node) =>
      "channel {channel} must exit after it enters, and by node {last_node}"
    :shared_wavelength(first, second, span) =>
      "channels {first} and {second} share a wavelength on span {span}"
    :off_curve(channel, amplifier, span) =>
      "channel {channel} is outside the gain curve of amplifier {amplifier}, on span {span}"
    :noise_off_curve(amplifier, span) =>
      "the range of noise goes beyond the gain curve of amplifier {amplifier}, on span {span}"
  }
}

fn check_routes(channels: [Channel], span_count: Size) {
  claim succeeds == are_routable(channels, span_count)

  for channel in channels {
    if not (channel.entry < channel.exit <= span_count) {
      fail RouteError.bad_route(channel.name, span_count)
    }
  }

  for i, later in channels {
    for earlier in channels[..i] {
      if clash(earlier, later) is some(node) {
        fail RouteError.shared_wavelength(earlier.name, later.name, node + 1)
      }
    }
  }
}

// They're just the channels that have entered by this node and not yet exited, once each.
pub spec fn are_leaving(ids: [Int], channels: [Channel], node: Int) -> Bool {
  (every id in ids { 0 <= id < channels.size })
    and (every id, channel in channels { ids.has(id) == (channel.entry <= node < channel.exit) })
    and every i in 1..ids.size { ids[i - 1] < ids[i] }
}

// The positions in `channels` of those on the span that leaves this node.
pub fn leaving(channels: [Channel], node: Int) -> List<Int> {
  claim are_leaving(result, channels, node)

  var ids = List<Int>()
  for id, channel in channels {
    if channel.leaves(node) { ids.push(id) }
  }

  ids
}

fn slices_for(amplifier: Amplifier, band: Band, node: Size) -> List<SliceResponse> {
  if band.ends_nm().any(nm => amplifier.response(nm) is none) {
    fail RouteError.noise_off_curve(amplifier.name, node + 1)
  }

  band.cut().map(slice => {
    response = amplifier.response(slice.nm) else panic("it's between the ends")
    SliceResponse(response, slice.nm, slice.width_hz)
  })
}

// Makes the coil at the end of the span that leaves this node, for the channels that `leaving`
// lists.
fn coil_for(amplifier: Amplifier, channels: [Channel], noise: Band?, node: Size) -> Coil {
  var responses = List<Response>()
  for id in leaving(channels, node) {
    response = amplifier.response(channels[id].nm())
      else fail RouteError.off_curve(channels[id].name, amplifier.name, node + 1)
    responses.push(response)
  }

  Coil(
    amplifier,
    responses,
    if noise is some(band) { slices_for(amplifier, band, node) } else { [] },
  )
}

pub type Link {
  pub readonly spans: List<Span>,
  pub readonly channels: List<Channel>,
  pub readonly noise: Band?,       // This is none if its amplifiers make no noise.
  pub readonly coils: List<Coil>,  // one for each span
}
  claim are_routable(@channels, @spans.size)

pub fn Link.new(take spans: List<Span>, take channels: List<Channel>, noise: Band? = none) -> Link {
  check_routes(channels, spans.size)
  var coils = List<Coil>()
  for node, span in spans { coils.push(coil_for(span.amplifier, channels, noise, node)) }
  Link { spans, channels, noise, coils }
}

// The positions of the channels that have entered before this node.
pub fn Link.entered_before(self, node: Int) -> List<Int> {
  List.filled_by(@channels.size, id => id).filter(id => @channels[id].entry < node)
}

// The link that ends at this node. It has the channels that `entered_before` lists, and those that
// would go further exit there.
pub fn Link.ending_at(self, node: Size) -> Link {
  require node <= @spans.size

  channels = @entered_before(node)
    .map(id => Channel { ..@channels[id], exit: min(@channels[id].exit, node) })
  Link(copy @spans[..node], channels, @noise) catch _ { panic("a shorter route breaks no rule") }
}

// No span of any link carries one wavelength twice.
pub proof fn no_span_is_shared(link: Link, node: Int, first: Size, second: Size) {
  require first < second < link.channels.size
  require link.channels[first].picometers == link.channels[second].picometers
  claim not (link.channels[first].leaves(node) and link.channels[second].leaves(node))
}
