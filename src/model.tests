// A slow, plain model of a short link. It calls none of the program's code.
// It has one clock, real delays in the fiber, and a short, fixed step.

pub type Action = stay | cut | add

pub data ModelChannel { nm: F64, entry: Int, exit: Int, action: Action, launch_mw: F64 = 10.0 }

// Its defaults are those of the sample amplifier. Each pair is for 1540 nm and 1560 nm.
pub data ModelAmplifier {
  ions: F64 = 2e14,
  lifetime_ms: F64 = 10.0,
  absorption_db: (F64, F64) = (40.0, 26.0),
  gain_db: (F64, F64) = (50.0, 40.0),
  filter_db: (F64, F64) = (3.0, 0.2),
  pump_nm: F64 = 980.0,
  pump_absorption_db: F64 = 50.0,
  min_mw: F64 = 0.0,
  max_mw: F64 = 200.0,
  slew_mw_per_us: F64? = none,
}

pub data ModelSpan {
  km: F64 = 0.0,
  loss_db: F64 = 20.0,
  gain_db: F64 = 20.0,
  amplifier: ModelAmplifier = ModelAmplifier {},
  dark_pump_mw: F64? = none,  // If it's given, the pump is held there in the dark, after 200 µs.
}

// By default, it has three spans of no length, its changes are sudden, and its pumps never move.
pub data Model {
  spans: List<ModelSpan> = [ModelSpan {}, ModelSpan {}, ModelSpan {}],
  channels: List<ModelChannel>,
  cut_span: Int? = none,
  ramp_us: F64 = 0.0,
  feedforward: F64 = 0.0,
  proportional: F64 = 0.0,
  integral: F64 = 0.0,
  delay_us: F64 = 0.0,
  sample_us: F64 = 1.0,  // This has to be a whole number of steps.
  timed_to: Int = 0,     // The controllers read as the light arrives that left this node at time 0.
  early_us: F64 = 0.0,   // Or they read this much sooner.
  steps_per_us: Int = 20,
  offset_uw: F64 = 0.0,
  slices: Int = 0,  // of noise, from 1540 nm to 1560 nm
}

fn ratio(db: F64) -> F64 { (db * 0.230_258_509_299_404_6).exp() }

fn photons_per_second(mw: F64, nm: F64) -> F64 {
  mw * 1e-3 * nm * 1e-9 / (6.626_070_15e-34 * 299_792_458.0)
}

fn at_nm(ends: (F64, F64), nm: F64) -> F64 { ends.0 + (ends.1 - ends.0) * (nm - 1540.0) / 20.0 }

fn ModelAmplifier.fiber_gain(self, nm: F64, excited: F64) -> F64 {
  ratio(excited * at_nm(@gain_db, nm) - (1.0 - excited) * at_nm(@absorption_db, nm))
}

fn ModelAmplifier.ions_per_second_per_pump_mw(self, excited: F64) -> F64 {
  photons_per_second(1.0, @pump_nm) * (1.0 - ratio(-@pump_absorption_db * (1.0 - excited)))
}

// Photons in each second and each hertz, in one direction.
fn ModelAmplifier.emission(self, nm: F64, excited: F64) -> F64 {
  gain = @fiber_gain(nm, excited)
  n = at_nm(@gain_db, nm) * excited / (10.0 * gain.log10())
  if gain == 1.0 {
    2.0 * at_nm(@gain_db, nm) * excited * 0.230_258_5
  } else {
    2.0 * n * (gain - 1.0)
  }
}

// A list of powers has the channels, and then the slices. If there are any, it goes on with the
// noise in 12.5 GHz around each channel, which is only measured.
pub fn Model.beam_count(self) -> Int { @channels.size + @slices }

fn Model.total(self, powers: [F64]) -> F64 { powers[..@beam_count()].sum() }

// Returns a beam's wavelength, and the hertz of emission that it takes in.
fn Model.beam(self, b: Int) -> (F64, F64) {
  if b < @channels.size { return (@channels[b].nm, 0.0) }
  if b >= @beam_count() { return (@channels[b - @beam_count()].nm, 12.5e9) }
  low = 1540.0 + 20.0 * F64(b - @channels.size) / F64(@slices)
  high = low + 20.0 / F64(@slices)
  ((low + high) / 2.0, 299_792_458e9 / low - 299_792_458e9 / high)
}

fn Model.outputs(self, amplifier: ModelAmplifier, inputs: [F64], excited: F64) -> List<F64> {
  List.filled_by(inputs.size, b => {
    (nm, hertz) = @beam(b)
    var power = inputs[b] * amplifier.fiber_gain(nm, excited)
    if hertz > 0.0 {
      power += amplifier.emission(nm, excited) * hertz / photons_per_second(1.0, nm)
    }

    power * ratio(-at_nm(amplifier.filter_db, nm))
  })
}

fn Model.ions_lost_per_second(self, amplifier: ModelAmplifier, inputs: [F64], excited: F64) -> F64 {
  var lost = amplifier.ions * excited / (amplifier.lifetime_ms / 1000.0)
  for b in 0..@beam_count() {
    (nm, hertz) = @beam(b)
    lost += photons_per_second(inputs[b], nm) * (amplifier.fiber_gain(nm, excited) - 1.0)
    if hertz > 0.0 { lost += 2.0 * amplifier.emission(nm, excited) * hertz }
  }

  lost
}

fn Model.holding_pump(self, amplifier: ModelAmplifier, inputs: [F64], excited: F64) -> F64 {
  @ions_lost_per_second(amplifier, inputs, excited) / amplifier.ions_per_second_per_pump_mw(excited)
}

// How far the share of excited ions would rise in one step.
fn Model.rise(self, amplifier: ModelAmplifier, inputs: [F64], pump: F64, excited: F64) -> F64 {
  gained = pump * amplifier.ions_per_second_per_pump_mw(excited)
    - @ions_lost_per_second(amplifier, inputs, excited)
  gained * 1e-6 / F64(@steps_per_us) / amplifier.ions
}

pub fn Model.steps_in(self, time_us: F64) -> Int {
  (time_us * F64(@steps_per_us)).round().to_int() else panic("it's a short time")
}

// The time that light takes from node 0. That should be a whole number of steps, and is made one.
pub fn Model.flight_us(self, node: Int) -> F64 {
  F64(@steps_in(@spans[..node].map(span => span.km).sum() * 4.897)) / F64(@steps_per_us)
}

// What reaches the amplifier of a span, numbered from 1, if it left the node before at `sent_step`.
// `upstream` is what left that node, by step.
fn Model.inputs(self, span: Int, sent_step: Int, upstream: [List<F64>]) -> List<F64> {
  sent_us = F64(sent_step) / F64(@steps_per_us)
  progress = if sent_step == 0 {
    0.0
  } else if sent_us >= @ramp_us {
    1.0
  } else {
    sent_us / @ramp_us
  }

  fiber = ratio(-@spans[span - 1].loss_db) * if @cut_span == span { 1.0 - progress } else { 1.0 }
  List.filled_by(@beam_count() + if @slices > 0 { @channels.size } else { 0 }, c => {
    if c >= @beam_count() and span <= @channels[c - @beam_count()].entry + 1 { return 0.0 }
    if c >= @channels.size {
      return if span == 1 { 0.0 } else { fiber * upstream[sent_step][c] }
    }

    channel = @channels[c]
    if span <= channel.entry or span > channel.exit { return 0.0 }
    if span > channel.entry + 1 { return fiber * upstream[sent_step][c] }
    fiber * channel.launch_mw * match channel.action {
      :stay => 1.0
      :cut => 1.0 - progress
      :add => progress
    }
  })
}

// The share of excited ions at which something that rises with it reaches a level.
fn excited_for(level: F64, rising: fn(F64) -> F64) -> F64 {
  var excited = 0.5, move = 0.25
  for _ in 0..50 {
    excited += if rising(excited) < level { move } else { -move }
    move /= 2.0
  }

  excited
}

// The share of excited ions, and the pump's power, before the event.
fn Model.at_rest(self, span: Int, inputs: [F64]) -> (F64, F64) {
  amplifier = @spans[span - 1].amplifier
  routed = @channels.map(each => if each.entry < span <= each.exit { 1.0 } else { 0.0 })
  (mix, offset_mw) = if @total(inputs) >= 1e-9 {
    (copy inputs[..@beam_count()], @offset_uw / 1000.0)
  } else {
    (routed, 0.0)
  }

  wanted = excited_for(
    (mix.sum() + offset_mw) * ratio(@spans[span - 1].gain_db),
    excited => @outputs(amplifier, mix, excited).sum(),
  )

  pump = @holding_pump(amplifier, inputs, wanted).clamp(amplifier.min_mw, amplifier.max_mw)
  (excited_for(pump, excited => @holding_pump(amplifier, inputs, excited)), pump)
}

// One node's powers in milliwatts, by step and channel, and its pump's power after each step.
pub data Course { powers: List<List<F64>> = [], pumps: List<F64> = [] }

fn Model.run_span(self, span: Int, upstream: [List<F64>], steps: Int) -> Course {
  (amplifier, target_db) = (@spans[span - 1].amplifier, @spans[span - 1].gain_db)
  arrivals = List.filled_by(span, node => @steps_in(@flight_us(span) - @flight_us(node)))
  flight_steps = arrivals[span - 1]
  (sample_steps, delay_steps) = (@steps_in(@sample_us), @steps_in(@delay_us))
  reading_step = @steps_in(@flight_us(span) - @flight_us(@timed_to) - @early_us)
  hair_mw = amplifier.max_mw * 1e-9

  first = @inputs(span, 0, upstream)
  (resting_excited, resting_pump) = @at_rest(span, first)
  var commands = List.filled(delay_steps.ceil_div(sample_steps), resting_pump)
  var excited = resting_excited, pump = resting_pump, due = resting_pump
  var sum = 0.0, course = Course {}
  for step in 0..steps {
    inputs = @inputs(span, max(step - flight_steps, 0), upstream)
    course.powers.push(@outputs(amplifier, inputs, excited))
    if (step - reading_step) % sample_steps == 0 {
      error = if @total(inputs) < 1e-9 {
        0.0
      } else {
        target_db
          - 10.0 * (@total(course.powers[step]) / (@total(inputs) + @offset_uw / 1000.0)).log10()
      }

      command = resting_pump
        + @feedforward * ratio(target_db) * (@total(inputs) - @total(first))
        + @proportional * error
        + sum
      if (error > 0.0 and command < amplifier.max_mw - hair_mw)
          or (error < 0.0 and command > amplifier.min_mw + hair_mw) {
        sum += @integral * error * @sample_us / 1000.0
      }

      commands.push(command)
      due = commands[step / sample_steps].clamp(amplifier.min_mw, amplifier.max_mw)
    }

    if @spans[span - 1].dark_pump_mw is some(held_mw)
        and @total(inputs) < 1e-9
        and step >= @steps_in(200.0) {
      due = held_mw
    }

    // The pump slopes toward its latest due command, or jumps to it if it has no slew limit.
    first_pump = if amplifier.slew_mw_per_us is none { due } else { pump }
    reach_mw = (amplifier.slew_mw_per_us else F64.infinity()) / F64(@steps_per_us)
    pump += (due - pump).clamp(-reach_mw, reach_mw)
    course.pumps.push(pump)

    // It takes the mean of the rises at each end. With the first alone, its own error is 0.02 dB.
    // A sudden change comes at the very end of a step, so that the next one shows its full height.
    is_sudden = @ramp_us == 0.0 and arrivals.has(step)
    last_step = if is_sudden { step } else { step + 1 }
    next = @inputs(span, (last_step - flight_steps).clamp(0, steps - 1), upstream)
    guess = @rise(amplifier, inputs, first_pump, excited)
    excited += (guess + @rise(amplifier, next, pump, excited + guess)) / 2.0
  }

  course
}

// Returns a course for each node.
pub fn Model.run(self, duration_us: F64) -> List<Course> {
  var nodes: List<Course> = [Course {}]
  for span in 1..=@spans.size {
    nodes.push(@run_span(span, nodes[span - 1].powers, @steps_in(duration_us)))
  }

  nodes
}
