// A slow, plain model of a link of three sample amplifiers. It calls none of the program's code.
// It has one clock, real delays in the fiber, and Euler's method with a short, fixed step.

pub const model_spans = 3

pub type Action = stay | cut | add

pub data ModelChannel { nm: F64, entry: Int, exit: Int, action: Action, launch_mw: F64 = 10.0 }

// Every span loses 20 dB.
pub data Model {
  channels: List<ModelChannel>,
  flight_us: Int,  // across each span
  cut_span: Int?,
  ramp_us: F64,
  feedforward: F64,
  proportional: F64,
  integral: F64,
  delay_us: Int,
  sample_us: Int = 1,
  steps_per_us: Int = 20,
}

fn ratio(db: F64) -> F64 { (db * 0.230_258_509_299_404_6).exp() }

fn photons_per_second(mw: F64, nm: F64) -> F64 {
  mw * 1e-3 * nm * 1e-9 / (6.626_070_15e-34 * 299_792_458.0)
}

fn fiber_gain(nm: F64, excited: F64) -> F64 {
  along = (nm - 1540.0) / 20.0
  ratio(excited * (50.0 - 10.0 * along) - (1.0 - excited) * (40.0 - 14.0 * along))
}

fn filter(nm: F64) -> F64 { ratio(-3.0 + 2.8 * (nm - 1540.0) / 20.0) }

fn Model.outputs(self, inputs: [F64], excited: F64) -> List<F64> {
  List.filled_by(
    inputs.size,
    c => inputs[c] * fiber_gain(@channels[c].nm, excited) * filter(@channels[c].nm),
  )
}

fn Model.ions_lost_per_second(self, inputs: [F64], excited: F64) -> F64 {
  var lost = 2e14 * excited / 0.01
  for c, channel in @channels {
    lost += photons_per_second(inputs[c], channel.nm) * (fiber_gain(channel.nm, excited) - 1.0)
  }

  lost
}

fn ions_per_second_per_pump_mw(excited: F64) -> F64 {
  photons_per_second(1.0, 980.0) * (1.0 - ratio(-50.0 * (1.0 - excited)))
}

// What reaches the amplifier of a span, numbered from 1. `upstream` is the node before it, by step.
fn Model.inputs(self, span: Int, step: Int, upstream: [List<F64>]) -> List<F64> {
  sent_step = max(step - @flight_us * @steps_per_us, 0)
  sent_us = F64(sent_step) / F64(@steps_per_us)
  progress = if sent_step == 0 {
    0.0
  } else if sent_us >= @ramp_us {
    1.0
  } else {
    sent_us / @ramp_us
  }

  fiber = if @cut_span == span { 0.01 * (1.0 - progress) } else { 0.01 }
  List.filled_by(@channels.size, c => {
    channel = @channels[c]
    if span <= channel.entry or span > channel.exit { return 0.0 }
    if span > channel.entry + 1 { return fiber * upstream[sent_step][c] }
    fiber * channel.launch_mw * match channel.action {
      :stay => 1.0
      :cut => 1.0 - progress
      :add => progress
    }
  })
}

fn Model.excited_for_20_db(self, span: Int, inputs: [F64]) -> F64 {
  routed = @channels.map(each => if each.entry < span <= each.exit { 1.0 } else { 0.0 })
  mix = if inputs.sum() > 0.0 { copy inputs } else { routed }
  if mix.sum() == 0.0 { return 0.0 }
  var excited = 0.7
  for _ in 0..40 {
    excited += (20.0 - 10.0 * (@outputs(mix, excited).sum() / mix.sum()).log10()) / 80.0
  }

  excited
}

fn Model.run_span(self, span: Int, upstream: [List<F64>], steps: Int) -> List<List<F64>> {
  first = @inputs(span, 0, upstream)
  var excited = @excited_for_20_db(span, first)
  resting_pump = @ions_lost_per_second(first, excited) / ions_per_second_per_pump_mw(excited)
  steps_per_sample = @steps_per_us * @sample_us
  var commands = List.filled(@delay_us.ceil_div(@sample_us), resting_pump)
  var sum = 0.0, history = List<List<F64>>()
  for step in 0..steps {
    inputs = @inputs(span, step, upstream)
    history.push(@outputs(inputs, excited))
    if step % steps_per_sample == 0 {
      error = if inputs.sum() < 1e-9 {
        0.0
      } else {
        20.0 - 10.0 * (history[step].sum() / inputs.sum()).log10()
      }

      command = resting_pump
        + @feedforward * 100.0 * (inputs.sum() - first.sum())
        + @proportional * error
        + sum
      if (error > 0.0 and command < 200.0) or (error < 0.0 and command > 0.0) {
        sum += @integral * error * F64(@sample_us) / 1000.0
      }

      commands.push(command)
    }

    pump = commands[step / steps_per_sample].clamp(0.0, 200.0)
    gained = pump * ions_per_second_per_pump_mw(excited) - @ions_lost_per_second(inputs, excited)
    excited += gained * 1e-6 / F64(@steps_per_us) / 2e14
  }

  history
}

// The power in milliwatts, by node, step and channel.
pub fn Model.run(self, duration_us: Int) -> List<List<List<F64>>> {
  var nodes: List<List<List<F64>>> = [[]]
  for span in 1..=model_spans {
    nodes.push(@run_span(span, nodes[span - 1], duration_us * @steps_per_us))
  }

  nodes
}
