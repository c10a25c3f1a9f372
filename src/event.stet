// Cuts and additions, and what each does to a channel.
import ./link { Channel }
import ./units { Name }

pub type RampTime = F64 where 0.0 <= it <= 1e6, "must be 0 to 1000000"

// Changes that all begin at the same moment, on a link that's at rest. Channels are named by their
// positions in the link's list, and spans by their numbers, which start at 1.
pub data Event {
  name: Name,
  cut: List<Int> = [],
  add: List<Int> = [],
  cut_spans: List<Int> = [],
  ramp_us: RampTime = 0.0,
}

pub fn Event.sends_before(self, id: Int, channel: Channel) -> Bool {
  not channel.is_dark and not @add.has(id)
}

pub fn Event.sends_after(self, id: Int, channel: Channel) -> Bool {
  @add.has(id) or (not channel.is_dark and not @cut.has(id))
}

// What an event does to a channel, as seen from one node on its route.
pub type Fate = survives | lost | added | dark

table fate_of(arrived_before: Bool, arrives_after: Bool) -> Fate {
  true  | true  => :survives
  true  | false => :lost
  false | true  => :added
  false | false => :dark
}

pub fn Event.fate(self, id: Int, channel: Channel, node: Int) -> Fate {
  // A lit channel is let off only if the event names it, or cuts a span on its way to this node.
  claim (result == :survives)
    == (not channel.is_dark
      and not @cut.has(id)
      and not @add.has(id)
      and every span in @cut_spans { span <= channel.entry or span > node })

  is_severed = @cut_spans.any(span => channel.entry < span <= node)
  fate_of(@sends_before(id, channel), @sends_after(id, channel) and not is_severed)
}

// The nodes where something changes, once each, from upstream. A fiber is cut at the start of its
// span.
pub fn Event.origins(self, channels: [Channel]) -> List<Int> {
  var nodes = @cut_spans.map(span => span - 1)
  for id, channel in channels {
    if @sends_before(id, channel) != @sends_after(id, channel) { nodes.push(channel.entry) }
  }

  nodes.sort()
  nodes.dedup()
  nodes
}
