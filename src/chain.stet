// The light along a link during one event, for given inversions of its amplifiers. Times are on the
// nodes' own clocks, on which a change crosses the whole chain at once (see timing.stet).
import ./amplifier { Coil, Flow }
import ./event { Event }
import ./link { Channel, Link, Span, are_leaving, leaving }
import ./timing { Ramp, Timing }
import ./units { from_db }

// A channel comes from its transmitter, or from a position in the previous amplifier's outputs.
type Feed = launched(Ramp) | passed(Size)

// A span and the amplifier at its end. It holds only the channels that are routed through it.
pub type Stage {
  pub readonly span: Span,
  pub readonly coil: Coil,
  pub readonly ids: List<Int>,
  feeds: List<Feed>,
  transmission: Ramp,
}
  claim @feeds.size == @ids.size

// Each channel comes from its own place upstream, or from its transmitter if it has no such place.
spec fn Stage.continues(self, upstream_ids: [Int]) -> Bool {
  every i, feed in @feeds {
    match feed {
      :launched(_) => not upstream_ids.has(@ids[i])
      :passed(position) => position < upstream_ids.size and upstream_ids[position] == @ids[i]
    }
  }
}

// The power in one position that reaches the amplifier.
spec fn Stage.arriving(self, i: Int, time_us: F64, upstream: [F64]) -> F64 {
  feed = @feeds.get(i) else return 0.0
  sent = match feed {
    :launched(ramp) => ramp.at(time_us)
    :passed(position) => upstream.get(position) else 0.0
  }

  sent * @transmission.at(time_us)
}

// What comes out of one amplifier. `powers` has the same order as its stage's `ids`.
pub data Light {
  flow: Flow = Flow {},  // of the channels and the noise together
  powers: List<F64> = [],
  noise_flow: Flow = Flow {},
  noise: List<F64> = [],  // the power in each slice
  // For each channel, the noise in 12.5 GHz around it, over its power. It's empty if there's no
  // noise, and infinite for a dark channel.
  noise_ratios: List<F64> = [],
}

// Sets `powers` to what reaches the amplifier.
fn Stage.receive(self, time_us: F64, upstream: [F64], edit powers: List<F64>) {
  claim powers.size == @ids.size
  claim every i, power in powers { identical(power, @arriving(i, time_us, upstream)) }

  transmission = @transmission.at(time_us)
  powers.clear()
  for feed in @feeds {
    power = match feed {
      :launched(ramp) => ramp.at(time_us)
      :passed(position) => upstream[position]
    }

    powers.push(power * transmission)
  }
}

// Sets `noise` to what reaches the amplifier.
fn Stage.receive_noise(self, time_us: F64, upstream: [F64], edit noise: [F64]) {
  transmission = @transmission.at(time_us)
  for i, edit power in noise { power = upstream[i] * transmission }
}

// No channel that's passed on has less noise for its power than it had at the node before.
spec fn Stage.keeps_noise(self, ratios: [F64], upstream: [F64]) -> Bool {
  ratios.size == @feeds.size and every i, feed in @feeds {
    if feed is :passed(position) {
      upstream.get(position) is some(earlier) and not (ratios[i] < earlier)
    }
  }
}

// Spans and amplifiers treat a channel and the noise around it alike. So its ratio is the one that
// it came with, plus what this amplifier adds. It has none at its entry.
fn Stage.noise_ratios(self, inversion: F64, powers: [F64], upstream: [F64]) -> List<F64> {
  claim @keeps_noise(result, upstream)

  List.filled_by(@feeds.size, i => {
    carried = if @feeds[i] is :passed(position) { upstream[position] } else { 0.0 }
    carried + @coil.added_noise_ratio(i, inversion, powers[i])
  })
}

// Whether any of this light, which leaves its amplifier, came from the one before. Noise counts.
pub fn Stage.relays(self, light: Light) -> Bool {
  if light.noise_flow.input_mw > 0.0 { return true }
  for i, feed in @feeds {
    if feed is :passed(_) and light.powers[i] > 0.0 { return true }
  }

  false
}

// Whether its amplifier gives any light, with this flow through it. Its own noise counts.
pub fn Stage.gives_light(self, flow: Flow) -> Bool { flow.input_mw > 0.0 or @coil.is_noisy() }

// Whether noise that's sent down its span after the event would reach its amplifier.
pub fn Stage.lets_noise_in(self) -> Bool { @coil.is_noisy() and @transmission.after > 0.0 }

pub type Chain { pub readonly stages: List<Stage> }
  claim every k, stage in @stages {
    stage.continues(if k == 0 { [] } else { @stages[k - 1].ids })
  }

// Each span holds just the channels whose routes cross it.
pub spec fn Chain.carries(self, channels: [Channel]) -> Bool {
  every node, stage in @stages { are_leaving(stage.ids, channels, node) }
}

// There's one power for each channel on each span, and no other light.
pub spec fn Chain.fits(self, lights: [Light]) -> Bool {
  lights.size == @stages.size
    and every k, light in lights { light.powers.size == @stages[k].ids.size }
}

pub fn Chain.new(link: Link, event: Event, timing: Timing) -> Chain {
  claim result.stages.size == link.spans.size and result.carries(link.channels)
  claim every k, stage in result.stages { identical(stage.span, link.spans[k]) }

  var stages = List<Stage>()
  for node, span in link.spans {
    ids = leaving(link.channels, node)
    feeds = ids.map(id => {
      channel = link.channels[id]
      if channel.entry < node {
        return Feed.passed(stages[node - 1].ids.find(id) else panic("a route has no gaps"))
      }

      (before, after) = (event.sends_before(id, channel), event.sends_after(id, channel))
      :launched(timing.ramp(node, from_db(channel.launch_dbm), before, after))
    })

    is_cut = event.cut_spans.has(node + 1)
    transmission = timing.ramp(node, from_db(-span.loss_db), true, not is_cut)
    stages.push(Stage { span, coil: link.coils[node], ids, feeds, transmission })
  }

  Chain { stages }
}

pub fn Chain.truncate(edit self, span_count: Size) { @stages.truncate(span_count) }

// Passes the light down the chain. `inversion_of` is given each stage's position, and the channels
// and the noise that reach it.
pub fn Chain.pass_light(
  self,
  time_us: F64,
  edit lights: [Light],
  inversion_of: fn(Int, [F64], [F64]) -> F64,
) {
  for k, stage in @stages {
    if k == 0 {
      stage.receive(time_us, [], edit lights[0].powers)
      lights[0].noise.fill(0.0)
    } else {
      stage.receive(time_us, lights[k - 1].powers, edit lights[k].powers)
      stage.receive_noise(time_us, lights[k - 1].noise, edit lights[k].noise)
    }

    inversion = inversion_of(k, lights[k].powers, lights[k].noise)
    lights[k].flow = stage.coil.amplify(inversion, edit lights[k].powers)
    if stage.coil.is_noisy() {
      lights[k].noise_flow = stage.coil.amplify_noise(inversion, edit lights[k].noise)
      lights[k].flow = lights[k].flow.plus(lights[k].noise_flow)
    }
  }
}

// The channels and the noise that reach one amplifier, if those before it give these lights.
pub fn Chain.inputs(self, k: Size, time_us: F64, lights: [Light]) -> (List<F64>, List<F64>) {
  stage = @stages[k]
  var powers = List<F64>(), noise = List.filled(stage.coil.slice_count(), 0.0)
  if k == 0 {
    stage.receive(time_us, [], edit powers)
  } else {
    stage.receive(time_us, lights[k - 1].powers, edit powers)
    stage.receive_noise(time_us, lights[k - 1].noise, edit noise)
  }

  (powers, noise)
}

// Each power is its own channel's, from its transmitter or the node before, amplified.
pub spec fn Chain.is_lit(self, time_us: F64, inversions: [F64], lights: [Light]) -> Bool {
  @fits(lights) and every k, stage in @stages {
    every i, power in lights[k].powers {
      input = stage.arriving(i, time_us, if k == 0 { [] } else { lights[k - 1].powers })
      inversions.get(k) is some(inversion) and stage.coil.is_output(i, inversion, input, power)
    }
  }
}

pub fn Chain.shine(self, time_us: F64, inversions: [F64], edit lights: [Light]) {
  require lights.size == @stages.size
  claim @is_lit(time_us, inversions, lights)

  @pass_light(time_us, edit lights, (k, _, _) => inversions[k])
}

// With noise, each channel has an OSNR at each node of its route, and it never improves.
pub spec fn Chain.is_gauged(self, lights: [Light]) -> Bool {
  lights.size == @stages.size and every k, stage in @stages {
    if stage.coil.is_noisy() {
      stage.keeps_noise(
        lights[k].noise_ratios,
        if k == 0 { [] } else { lights[k - 1].noise_ratios },
      )
    }
  }
}

// Works out the noise ratios of light that `shine` has made. They don't act on anything, so a trial
// step can do without them.
pub fn Chain.gauge_noise(self, inversions: [F64], edit lights: [Light]) {
  require lights.size == @stages.size
  claim @is_gauged(lights)
  claim every k, before in old lights { identical(lights[k].powers, before.powers) }

  for k, stage in @stages {
    if not stage.coil.is_noisy() { continue }
    lights[k].noise_ratios = if k == 0 {
      stage.noise_ratios(inversions[k], lights[k].powers, [])
    } else {
      stage.noise_ratios(inversions[k], lights[k].powers, lights[k - 1].noise_ratios)
    }
  }
}

// Each amplifier's inversion, and the light that leaves it.
pub data State { inversions: List<F64>, lights: List<Light> }

pub fn State.truncate(edit self, span_count: Size) {
  @inversions.truncate(span_count)
  @lights.truncate(span_count)
}
