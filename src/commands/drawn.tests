// Link files that are built from a test's generated values.
import ./link_file { Channel, Event, LinkFile, Setting, Span, Window, feedforward, line_with }

pub type Node = Int where 0 <= it <= 3
pub type ExtraSpans = Int where 0 <= it <= 3
pub type CutSpan = Int where 0 <= it <= 3  // If it's 0, no span is cut.
pub type Change = stay | cut | add
pub data Route { entry: Node, extra_spans: ExtraSpans, change: Change }

pub type Control = off | firm | slow

fn Control.setting(self) -> Setting {
  match self {
    :off => Setting { name: "s", sample_us: 1.0 }
    :firm => Setting { ..feedforward, name: "s", delay_us: none }
    :slow => Setting { name: "s", feedforward: 2.7, proportional_mw_per_db: 2.0, sample_us: 50.0 }
  }
}

// The first spans of a link of twelve, as its owner would write them out. Its event always cuts
// the first channel. The last is added from node 3 to the end, and its flash is too fast to follow.
pub fn drawn_link(routes: [Route], cut_span: CutSpan, control: Control, length: Int) -> LinkFile {
  plans = [(0, 2, Change.cut)]
    + routes.map(route => (route.entry, min(route.entry + 1 + route.extra_spans, 4), route.change))
    + [(3, 12, Change.add)]
  var channels = List<Channel>(), cut = List<Text>(), add = List<Text>()
  for id, (entry, exit, change) in plans {
    if entry >= length { continue }
    name = "c{id}"
    channels.push(Channel {
      name,
      nm: 1545.0 + F64(id),
      entry,
      exit: min(exit, length),
      launch_dbm: 6.0,
      window: Window(4.0, 8.0),
    })

    if change is :cut { cut.push(name) }
    if change is :add { add.push(name) }
  }

  cut_spans = [Int(cut_span)].filter(span => 1 <= span <= length)
  LinkFile {
    amplifiers: [line_with(min_mw: 10.0, slew_mw_per_us: 2.0)],
    spans: [Span { count: length }],
    channels,
    events: [Event { name: "e", cut, add, cut_spans }],
    settings: [control.setting()],
    watch_us: 200.0,
  }
}
