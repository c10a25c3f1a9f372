// Reads a link file, which is JSON, and checks that its parts fit together.
import json { Json }
import ./amplifier { Amplifier }
import ./controller { Setting }
import ./event { Event, RampTime }
import ./link { Channel, Kilometers, Link, Picometers, Span, Window }
import ./noise { Band }
import ./units { Dbm, Decibels, Name, Nanometers }

pub type WatchTime = F64 where 1.0 <= it <= 1e7, "must be 1 to 10000000"
pub type SettleBand = F64 where 0.01 <= it <= 10.0, "must be 0.01 to 10"
type Count = Int where 1 <= it <= 10_000
type Spacing = F64 where 0.0 <= it <= 1000.0, "must be 0 to 1000"

// Everything that a link file asks about.
pub data Study {
  link: Link,
  events: List<Event>,
  settings: List<Setting>,
  watch_us: WatchTime,    // how long powers are measured after the last change has arrived
  settle_db: SettleBand,  // how near its final power a receiver has to stay to have settled
  directory: Directory = Directory {},
}

// The same study of a link that ends at this node. An event may be left with nothing to change.
pub fn Study.ending_at(self, node: Size) -> Study {
  kept = @link.entered_before(node)
  events = @events.map(event => Event {
    ..event,
    cut: event.cut.filter_map(id => kept.find(id)),
    add: event.add.filter_map(id => kept.find(id)),
    cut_spans: event.cut_spans.filter(span => span <= node),
  })

  Study { ..self, link: @link.ending_at(node), events, directory: @directory.keeping(kept) }
}

pub data Invalid { message: Text }

fn invalid(message: Str) -> Invalid { Invalid { message } }

data SpanEntry {
  count: Count = 1,
  km: Kilometers,
  loss_db: Decibels,
  amplifier: Name,
  gain_db: Decibels? = none,
}

data ChannelEntry {
  name: Name,
  nm: Nanometers,
  count: Count = 1,
  spacing_nm: Spacing = 0.8,
  entry: Size = 0,
  exit: Size? = none,
  launch_dbm: Dbm,
  window: Window,
  dark: Bool = false,
}

data EventEntry {
  name: Name,
  cut: List<Name> = [],
  add: List<Name> = [],
  cut_spans: List<Int> = [],
  ramp_us: RampTime = 0.0,
}

data LinkFile {
  amplifiers: List<Amplifier>,
  spans: List<SpanEntry>,
  channels: List<ChannelEntry>,
  events: List<EventEntry>,
  settings: List<Setting>,
  noise: Band? = none,
  watch_us: WatchTime = 5000.0,
  settle_db: SettleBand = 0.1,
}

LinkFile is Json

// An empty list is refused, since every setting would pass a study with no events or no channels.
fn check_names(kind: Str, names: [Text]) {
  if names.is_empty() { fail invalid("there are no {kind}") }
  var seen = Set<Text>()
  for name in names {
    if seen.has(name) { fail invalid("two {kind} are named {name}") }
    seen.add(name)
  }
}

fn spans_of(file: LinkFile) -> List<Span> {
  if file.spans.is_empty() { fail invalid("there are no spans") }
  var spans = List<Span>()
  for entry in file.spans {
    amplifier = file.amplifiers.first_where(each => each.name == entry.amplifier)
      else fail invalid("span {spans.size + 1} has an unknown amplifier, {entry.amplifier}")
    gain_db = entry.gain_db else entry.loss_db
    spans.grow_by(entry.count, Span { km: entry.km, loss_db: entry.loss_db, gain_db, amplifier })
  }

  spans
}

// An entry with a count stands for evenly spaced channels, which are called NAME.1, NAME.2 and so
// on.
fn ChannelEntry.member(self, index: Size, last_node: Size) -> Channel {
  name = if @count == 1 { @name } else { "{@name}.{index + 1}" }
  picometers = ((@nm + F64(index) * @spacing_nm) * 1000.0).round().to_int(0, 10_000_000)
    else fail invalid("channel {name} is beyond 10000 nm")
  Channel {
    name,
    picometers,
    entry: @entry,
    exit: @exit else last_node,
    launch_dbm: @launch_dbm,
    window: @window,
    is_dark: @dark,
  }
}

// The channels that each name stands for, by their positions in the link's list.
pub data Directory { ids: Map<Text, List<Int>> = Map() }

// The same names for a link with only the channels in `kept`. A name may be left with none.
fn Directory.keeping(self, kept: [Int]) -> Directory {
  Directory {
    ids: Map.of_pairs(@ids.map((name, ids) => (name, ids.filter_map(id => kept.find(id))))),
  }
}

fn Directory.define(edit self, name: Str, take ids: List<Int>) {
  if @ids.has(name) { fail invalid("two channels are named {name}") }
  @ids[name] = ids
}

fn Directory.look_up(self, names: [Name], event: Str) -> List<Int> {
  var ids = List<Int>()
  for name in names {
    ids.extend(@ids.get(name) else fail invalid("event {event} has an unknown channel, {name}"))
  }

  ids
}

fn channels_of(entries: [ChannelEntry], last_node: Size) -> (List<Channel>, Directory) {
  if entries.is_empty() { fail invalid("there are no channels") }
  var channels = List<Channel>(), directory = Directory {}
  for entry in entries {
    first = channels.size
    directory.define(entry.name, List.filled_by(entry.count, index => first + index))
    for index in 0..entry.count {
      channel = entry.member(index, last_node)
      if entry.count > 1 { directory.define(channel.name, [channels.size]) }
      channels.push(channel)
    }
  }

  (channels, directory)
}

fn EventEntry.resolve(self, link: Link, directory: Directory) -> Event {
  cut = directory.look_up(@cut, @name)
  add = directory.look_up(@add, @name)
  if cut.first_where(id => add.has(id)) is some(both) {
    fail invalid("event {@name} both cuts and adds channel {link.channels[both].name}")
  }

  if @cut_spans.first_where(span => span < 1 or span > link.spans.size) is some(span) {
    fail invalid("event {@name} cuts span {span}, but the spans are 1 to {link.spans.size}")
  }

  event = Event { name: @name, cut, add, cut_spans: @cut_spans, ramp_us: @ramp_us }
  if event.origins(link.channels).is_empty() { fail invalid("event {@name} changes nothing") }
  event
}

pub fn parse(source: [u8]) -> Study {
  file = json.decode_strict<LinkFile>(source) catch e { fail invalid("{e}") }
  check_names("amplifiers", file.amplifiers.map(each => each.name))
  check_names("events", file.events.map(each => each.name))
  check_names("settings", file.settings.map(each => each.name))

  spans = spans_of(file)
  (channels, directory) = channels_of(file.channels, spans.size)
  if file.noise is none
      and file.channels.first_where(each => each.window.min_osnr_db is not none) is some(entry) {
    fail invalid("channel {entry.name} has min_osnr_db, but the file has no noise")
  }

  link = Link(spans, channels, file.noise) catch e { fail invalid(e.message()) }
  events = file.events.map(entry => entry.resolve(link, directory))
  Study {
    link,
    events,
    settings: file.settings,
    watch_us: file.watch_us,
    settle_db: file.settle_db,
    directory,
  }
}
