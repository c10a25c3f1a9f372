// An amplifier's gain controller. It's digital: it reads the total power going in and coming out
// once in each sample period, and its pump heads for the latest command that's due.
import math { pi }
import ./amplifier { Flow, Pump, Sensitivity }
import ./units { Name, from_db, to_db }

// Below this input power, which is -90 dBm, the controller has no gain to measure.
const dark_mw = 1e-9

// A command is at a limit if it's within this share of the pump's greatest power. One that rests
// there is moved by far less when the last digits of its input change.
const rounding_share = 1e-9

pub type Coefficient = F64 where 0.0 <= it <= 1e9, "must be 0 to 1e9"
pub type SamplePeriod = F64 where 0.01 <= it <= 10_000.0, "must be 0.01 to 10000"
pub type Delay = F64 where 0.0 <= it <= 10_000.0, "must be 0 to 10000"
pub type Microwatts = F64 where 0.0 <= it <= F64.max_value(), "must be 0 or more"

// With all three coefficients at 0, the pump never moves.
pub data Setting {
  name: Name,
  feedforward: Coefficient = 0.0,  // mW of pump for each mW of output that a new input calls for
  proportional_mw_per_db: Coefficient = 0.0,
  integral_mw_per_db_ms: Coefficient = 0.0,
  sample_us: SamplePeriod = 1.0,
  delay_us: Delay = 0.0,
  noise_offset_uw: Microwatts = 0.0,  // It's added to the input, to allow for noise in the output.
}

pub fn Setting.offset_mw(self) -> F64 { @noise_offset_uw / 1000.0 }

// Rounds up, but not for the error in a division such as 1.1 / 0.1.
fn Setting.delay_samples(self) -> Int {
  (@delay_us / @sample_us).round_to(6).ceil().to_int() else panic("both times have a range")
}

pub fn Setting.has_integrator(self) -> Bool { @integral_mw_per_db_ms > 0.0 }

// The longest that a change can go unanswered.
pub fn Setting.reaction_us(self) -> F64 { F64(@delay_samples() + 1) * @sample_us }

// Whether its feedback makes a small swing of this amplifier die away, if no limit holds the pump.
//
// The gain around the loop only falls as the frequency rises. So by Nyquist's criterion, the loop
// is stable if it lags by less than half a turn at the frequency where that gain falls to 1.
fn Setting.is_stable_on(self, amplifier: Sensitivity) -> Bool {
  var low = 0.0, high = pi
  for _ in 0..52 {  // One pass for each bit of an F64's fraction.
    middle = (low + high) / 2.0
    if @around_loop(amplifier, middle).gain < 1.0 { high = middle } else { low = middle }
  }

  @around_loop(amplifier, high).lag < pi
}

type LoopResponse { gain: F64, lag: F64 }

// What the amplifier, the feedback terms and the delay do to a sine wave. Its frequency is in
// radians for each sample, and the lag is in radians.
fn Setting.around_loop(self, amplifier: Sensitivity, frequency: F64) -> LoopResponse {
  // In one sample the amplifier recovers this share of the way, so it's share / (z - 1 + share).
  share = -(-@sample_us / amplifier.time_constant_us).expm1()
  (pole_real, pole_imaginary) = (frequency.cos() - 1.0 + share, frequency.sin())

  // The feedback is proportional + integral / (z - 1).
  integral = @integral_mw_per_db_ms * @sample_us / 1000.0
  prompt = @proportional_mw_per_db - integral / 2.0
  lagging = integral / 2.0 / (frequency / 2.0).tan()

  LoopResponse {
    gain: amplifier.db_per_pump_mw * share / pole_real.hypot(pole_imaginary)
      * prompt.hypot(lagging),
    lag: pole_imaginary.atan2(pole_real)
      + lagging.atan2(prompt)
      + F64(@delay_samples()) * frequency,
  }
}

pub fn has_light(flow: Flow) -> Bool { flow.input_mw >= dark_mw }

// The gain that a controller measures, which is output / (input + offset).
pub inline fn measured_gain_db(flow: Flow, offset_mw: F64) -> F64 {
  if offset_mw == 0.0 { return to_db(flow.output_mw / flow.input_mw) }
  to_db(flow.output_mw) - to_db(flow.input_mw + offset_mw)  // A quotient could underflow to 0.
}

// How far that gain is below its target.
pub fn shortfall_db(target_db: F64, flow: Flow, offset_mw: F64) -> F64 {
  if has_light(flow) { target_db - measured_gain_db(flow, offset_mw) } else { 0.0 }
}

// The pump power that an integrator heads for, for as long as this shortfall lasts.
pub fn limit_for(pump: Pump, shortfall: F64) -> F64 {
  if shortfall > 0.0 { pump.max_mw } else { pump.min_mw }
}

// A pump laser. It heads for its goal in a straight line, as fast as its slew limit allows, and
// then stays there. With no slew limit, it jumps.
pub type Laser { pub readonly limits: Pump, pub readonly power_mw: F64, pub readonly goal_mw: F64 }
  claim @limits.min_mw <= @power_mw <= @limits.max_mw
  claim @limits.min_mw <= @goal_mw <= @limits.max_mw
  claim @limits.slew_mw_per_us is not none or @power_mw == @goal_mw

fn within_limits(pump: Pump, command_mw: F64) -> F64 {
  require not command_mw.is_nan()

  command_mw.clamp(pump.min_mw, pump.max_mw)
}

pub fn Laser.new(limits: Pump, command_mw: F64) -> Laser {
  power_mw = within_limits(limits, command_mw)
  Laser { limits, power_mw, goal_mw: power_mw }
}

// Whether its slew limit lets it get to this power in this time.
pub spec fn Laser.can_reach(self, power_mw: F64, elapsed_us: F64) -> Bool {
  if @limits.slew_mw_per_us is some(slew) {
    @power_mw - slew * elapsed_us <= power_mw <= @power_mw + slew * elapsed_us
  }
}

// Whether it's now at its goal, or has gone toward it at full speed since it had this power.
pub spec fn Laser.has_sloped_from(self, power_mw: F64, elapsed_us: F64) -> Bool {
  slew = @limits.slew_mw_per_us else return @power_mw == @goal_mw
  @power_mw == @goal_mw
    or (@power_mw < @goal_mw and @power_mw == power_mw + slew * elapsed_us)
    or (@power_mw > @goal_mw and @power_mw == power_mw - slew * elapsed_us)
}

// Whether it's the same laser as an earlier one, and hasn't moved unless it can jump.
pub spec fn Laser.is_as_it_was(self, earlier: Laser) -> Bool {
  identical(@limits, earlier.limits)
    and (@limits.slew_mw_per_us is none or identical(@power_mw, earlier.power_mw))
}

fn Laser.aim(edit self, command_mw: F64) {
  claim @is_as_it_was(old self)

  // It takes any command that's within its limits.
  claim if @limits.min_mw <= command_mw <= @limits.max_mw { @goal_mw == command_mw }

  @goal_mw = within_limits(@limits, command_mw)
  if @limits.slew_mw_per_us is none { @power_mw = @goal_mw }
}

pub fn Laser.power_after(self, elapsed_us: F64) -> F64 {
  require elapsed_us >= 0.0

  slew = @limits.slew_mw_per_us else return @goal_mw
  @goal_mw.clamp(@power_mw - slew * elapsed_us, @power_mw + slew * elapsed_us)
}

// How much more light it gives in this time than if it had begun at the power that it ends at. A
// nanojoule is 1 mW for 1 µs.
pub fn Laser.surplus_nanojoules(self, elapsed_us: F64) -> F64 {
  slew = @limits.slew_mw_per_us else return 0.0
  fall_mw = @power_mw - @power_after(elapsed_us)
  sloping_us = fall_mw.abs() / slew
  fall_mw * sloping_us / 2.0
}

fn Laser.advance(edit self, elapsed_us: F64) {
  claim (old self).can_reach(@power_mw, elapsed_us)
  claim @has_sloped_from(old @power_mw, elapsed_us)

  @power_mw = @power_after(elapsed_us)
}

pub type Controller {
  pub readonly laser: Laser,
  pub readonly setting: Setting,
  target_db: F64,
  resting_pump_mw: F64,
  resting_input_mw: F64,
  pump_per_input: F64,
  integral_mw: F64 = 0.0,
  delay_samples: Int,
  delayed: Deque<F64> = Deque(),  // the commands that haven't reached the laser, oldest first
}

// Makes a controller whose amplifier is at rest, with this laser and this input.
pub fn Controller.new(setting: Setting, target_db: F64, laser: Laser, input_mw: F64) -> Controller {
  Controller {
    laser,
    setting,
    target_db,
    resting_pump_mw: laser.power_mw,
    resting_input_mw: input_mw,
    pump_per_input: setting.feedforward * from_db(target_db),
    delay_samples: setting.delay_samples(),
  }
}

fn Controller.command_mw(self, input_mw: F64, shortfall: F64) -> F64 {
  feedforward = @pump_per_input * (input_mw - @resting_input_mw)
  @resting_pump_mw + feedforward + @setting.proportional_mw_per_db * shortfall + @integral_mw
}

// Whether a command is at or beyond the limit that this shortfall pushes it toward.
fn is_pinned(pump: Pump, command_mw: F64, shortfall: F64) -> Bool {
  rounding_mw = rounding_share * pump.max_mw
  if shortfall > 0.0 {
    command_mw >= pump.max_mw - rounding_mw
  } else {
    command_mw <= pump.min_mw + rounding_mw
  }
}

fn is_on_limit(pump: Pump, power_mw: F64) -> Bool {
  is_pinned(pump, power_mw, 1.0) or is_pinned(pump, power_mw, -1.0)
}

// Takes one reading, and aims the pump until the next.
pub fn Controller.sample(edit self, flow: Flow) {
  claim identical(@setting, old @setting) and @laser.is_as_it_was(old @laser)

  shortfall = shortfall_db(@target_db, flow, @setting.offset_mw())
  command = @command_mw(flow.input_mw, shortfall)

  // An integrator that went on pushing a pump at its limit would have to unwind before it let go.
  if not is_pinned(@laser.limits, command, shortfall) {
    @integral_mw += @setting.integral_mw_per_db_ms * shortfall * @setting.sample_us / 1000.0
  }

  @delayed.push_back(command)
  if @delayed.size > @delay_samples and @delayed.pop_front() is some(due) { @laser.aim(due) }
}

// Whether nothing has changed since then, but for its pump's power.
pub spec fn Controller.has_only_waited(self, earlier: Controller) -> Bool {
  identical(self, Controller { ..earlier, laser: @laser })
    and identical((@laser.limits, @laser.goal_mw), (earlier.laser.limits, earlier.laser.goal_mw))
}

// Lets time pass with no reading, so that only the pump moves.
pub fn Controller.advance(edit self, elapsed_us: F64) { @laser.advance(elapsed_us) }

// The pump power that it would end at, if this reading never changed.
pub fn Controller.eventual_pump_mw(self, flow: Flow) -> F64 {
  shortfall = shortfall_db(@target_db, flow, @setting.offset_mw())
  if @setting.has_integrator() and has_light(flow) {
    limit_for(@laser.limits, shortfall)
  } else {
    within_limits(@laser.limits, @command_mw(flow.input_mw, shortfall))
  }
}

// Whether, with this flow, its pump depends on the past. In the dark, an integrator keeps whatever
// it has gathered.
pub fn Controller.remembers_at(self, flow: Flow) -> Bool {
  @setting.has_integrator() and not has_light(flow)
}

// Whether a small swing would die away, for an amplifier that rests with this flow. There's no
// feedback in the dark. A pump that rests on a limit isn't let off, since a swing can lift it.
pub fn Controller.is_stable_at(self, flow: Flow, amplifier: Sensitivity) -> Bool {
  not has_light(flow) or @setting.is_stable_on(amplifier)
}

// Whether it's unstable with its pump free to swing both ways, at a rest with this pump and flow.
pub fn Controller.is_unstable_off_limits(
  self,
  pump_mw: F64,
  flow: Flow,
  amplifier: Sensitivity?,
) -> Bool {
  amplifier is some(lit)
    and not is_on_limit(@laser.limits, pump_mw)
    and not @is_stable_at(flow, lit)
}
