// An erbium-doped fiber amplifier, as one reservoir of excited ions that the pump fills and all the
// channels drain (Bononi and Rusch, J. Lightwave Technol. 16(5), 1998). So does any noise, whether
// it comes from upstream or is the amplifier's own spontaneous emission.
//
// Its only state is the inversion, which is the share of its ions that are excited. Powers are in
// milliwatts, and times in microseconds.
import ./units { Decibels, Milliwatts, Name, Nanometers, from_db, to_db }

const planck_times_light_speed = 1.986_445_857e-25  // in joule meters
const excited_ion_nm = 1530.0  // An excited ion holds the energy of one photon of this wavelength.
const osnr_width_hz = 12.5e9

pub type Ions = F64 where 1e12 <= it <= 1e18, "must be 1e12 to 1e18"
pub type Lifetime = F64 where 0.001 <= it <= 1000.0, "must be 0.001 to 1000"
pub type Positive = F64 where 0.0 < it <= 1e6, "must be above 0, and at most 1000000"

// The fiber loses `absorption_db` with no ions excited, and gains `gain_db` with all of them
// excited. A flattening filter after it loses `filter_db`.
pub data CurvePoint {
  nm: Nanometers,
  absorption_db: Decibels,
  gain_db: Decibels,
  filter_db: Decibels = 0.0,
}

// It's rounded as a channel's is, so that a channel on the end of a curve stays on it.
fn CurvePoint.rounded_nm(self) -> F64 { @nm.round_to(3) }

pub type Curve = List<CurvePoint>
  where it.size > 0 and every i in 1..it.size { it[i - 1].nm < it[i].nm },
    "must have at least one point, in rising order of wavelength"

// Light that the fiber doesn't absorb can't pump it, and no power of it would hold an inversion.
pub type PumpAbsorption = F64 where 0.01 <= it <= 300.0, "must be 0.01 to 300"

pub data Pump {
  nm: Nanometers = 980.0,
  absorption_db: PumpAbsorption,
  min_mw: Milliwatts = 0.0,
  max_mw: Milliwatts,
  slew_mw_per_us: Positive? = none,
} where min_mw <= max_mw, "has min_mw above max_mw"

pub data Amplifier {
  name: Name,
  ions: Ions,
  lifetime_ms: Lifetime = 10.0,
  pump: Pump,
  curve: Curve,
}

// How an amplifier treats light of one wavelength. The fiber's gain is
// exp(slope * inversion - absorption).
pub type Response {
  slope: F64,
  absorption: F64,
  filter: F64,       // the share of the light that the filter passes
  photon_rate: F64,  // the photons that 1 mW brings in 1 µs, for each ion
}

fn photon_joules(nm: F64) -> F64 { planck_times_light_speed / (nm * 1e-9) }

fn Response.new(ions: F64, nm: F64, absorption_db: F64, gain_db: F64, filter_db: F64) -> Response {
  exponent_per_db = (10.0).ln() / 10.0
  Response {
    slope: (absorption_db + gain_db) * exponent_per_db,
    absorption: absorption_db * exponent_per_db,
    filter: from_db(-filter_db),
    photon_rate: 1e-9 / photon_joules(nm) / ions,
  }
}

fn Response.exponent(self, inversion: F64) -> F64 { @slope * inversion - @absorption }

fn Response.fiber_gain(self, inversion: F64) -> F64 { @exponent(inversion).exp() }

// The photons that the fiber emits each way, in each second and each hertz, which is 2n(G - 1). n
// is what the excited ions add to the exponent, over the whole exponent. `gain` is G, which callers
// have worked out already.
fn Response.emission(self, inversion: F64, gain: F64) -> F64 {
  // Where G is 1, n is infinite. Beside that, a series is more exact than the quotient.
  exponent = @exponent(inversion)
  mean_gain = if exponent.abs() < 1e-5 { 1.0 + exponent / 2.0 } else { (gain - 1.0) / exponent }
  2.0 * (@slope - @absorption) * inversion * mean_gain
}

fn between(low: F64, high: F64, share: F64) -> F64 { low + share * (high - low) }

// Interpolates the gain curve. Returns none outside it, where any answer would be a guess.
pub fn Amplifier.response(self, nm: F64) -> Response? {
  below = @curve[try @curve.find_last_where(point => point.rounded_nm() <= nm)]
  above = @curve[try @curve.find_where(point => point.rounded_nm() >= nm)]
  (low_nm, high_nm) = (below.rounded_nm(), above.rounded_nm())
  share = if high_nm == low_nm { 0.0 } else { (nm - low_nm) / (high_nm - low_nm) }
  Response(
    @ions,
    nm,
    between(below.absorption_db, above.absorption_db, share),
    between(below.gain_db, above.gain_db, share),
    between(below.filter_db, above.filter_db, share),
  )
}

pub fn Amplifier.stored_microjoules(self, inversion: F64) -> F64 {
  @ions * inversion * photon_joules(excited_ion_nm) * 1e6
}

// The total light through an amplifier, and the inversion that it uses up in each microsecond.
pub data Flow { input_mw: F64 = 0.0, output_mw: F64 = 0.0, drain: F64 = 0.0 }

pub fn Flow.plus(self, other: Flow) -> Flow {
  Flow {
    input_mw: @input_mw + other.input_mw,
    output_mw: @output_mw + other.output_mw,
    drain: @drain + other.drain,
  }
}

// How an amplifier treats one slice of the noise.
pub type SliceResponse {
  response: Response,
  photon_mw: F64,  // the power of one photon a second for each hertz of its width
}

pub fn SliceResponse.new(response: Response, nm: F64, width_hz: F64) -> SliceResponse {
  SliceResponse { response, photon_mw: photon_joules(nm) * width_hz * 1000.0 }
}

// An amplifier's doped fiber, with a response for each channel that passes through it, and for each
// slice of any noise.
pub type Coil {
  ions: F64,
  lifetime_us: F64,
  pump: Response,
  channels: List<Response>,
  slices: List<SliceResponse>,
}

pub fn Coil.new(
  amplifier: Amplifier,
  take channels: List<Response>,
  take slices: List<SliceResponse> = [],
) -> Coil {
  pump = Response(amplifier.ions, amplifier.pump.nm, amplifier.pump.absorption_db, 0.0, 0.0)
  Coil { ions: amplifier.ions, lifetime_us: amplifier.lifetime_ms * 1000.0, pump, channels, slices }
}

pub fn Coil.slice_count(self) -> Size { @slices.size }

pub fn Coil.is_noisy(self) -> Bool { not @slices.is_empty() }

// What comes out in one position, if this goes in there.
pub spec fn Coil.is_output(self, position: Int, inversion: F64, input: F64, output: F64) -> Bool {
  @channels.get(position) is some(channel)
    and identical(output, input * channel.fiber_gain(inversion) * channel.filter)
}

// Turns each channel's input power into its output power.
pub fn Coil.amplify(self, inversion: F64, edit powers: [F64]) -> Flow {
  require powers.size == @channels.size
  claim every i, power in powers { @is_output(i, inversion, (old powers)[i], power) }

  var flow = Flow {}
  for i, channel in @channels {
    input = powers[i]
    amplified = input * channel.fiber_gain(inversion)
    powers[i] = amplified * channel.filter
    flow.input_mw += input
    flow.output_mw += powers[i]
    flow.drain += (amplified - input) * channel.photon_rate
  }

  flow
}

// Turns the noise that comes in, slice by slice, into the noise that goes on.
pub fn Coil.amplify_noise(self, inversion: F64, edit noise: [F64]) -> Flow {
  require noise.size == @slices.size

  var flow = Flow {}
  for i, slice in @slices {
    (input, response) = (noise[i], slice.response)
    gain = response.fiber_gain(inversion)
    emitted = response.emission(inversion, gain) * slice.photon_mw
    noise[i] = (input * gain + emitted) * response.filter
    flow.input_mw += input
    flow.output_mw += noise[i]

    // As much is emitted backward. It's lost, but it uses up excited ions too.
    flow.drain += (input * gain - input + 2.0 * emitted) * response.photon_rate
  }

  flow
}

pub type AddedNoise = F64 where not (it < 0.0)

// The noise that it adds in 12.5 GHz around one channel, over that channel's output power.
pub fn Coil.added_noise_ratio(self, position: Int, inversion: F64, output_mw: F64) -> AddedNoise {
  if output_mw <= 0.0 { return F64.infinity() }  // There's no signal.
  channel = @channels[position]
  emitted = channel.emission(inversion, channel.fiber_gain(inversion)) * osnr_width_hz
  output = output_mw * channel.photon_rate * @ions * 1e6  // Both are photons a second.
  emitted * channel.filter / output
}

// What `amplify` would return, with the powers left as they are.
pub fn Coil.channel_flow(self, inversion: F64, inputs: [F64]) -> Flow {
  var powers = copy inputs
  @amplify(inversion, edit powers)
}

// The flow of the channels and the noise together.
pub fn Coil.flow(self, inversion: F64, inputs: [F64], noise: [F64] = []) -> Flow {
  var slices = copy noise
  @channel_flow(inversion, inputs).plus(@amplify_noise(inversion, edit slices))
}

// The inversion that 1 mW of pump light adds in each microsecond.
pub fn Coil.pump_yield(self, inversion: F64) -> F64 {
  (1.0 - @pump.fiber_gain(inversion)) * @pump.photon_rate
}

fn Coil.loss_rate(self, inversion: F64, flow: Flow) -> F64 { flow.drain + inversion / @lifetime_us }

// How fast the inversion rises, for each microsecond.
pub fn Coil.rate(self, inversion: F64, pump_mw: F64, flow: Flow) -> F64 {
  pump_mw * @pump_yield(inversion) - @loss_rate(inversion, flow)
}

// The pump power that would keep the inversion where it is, whatever the pump's limits.
pub fn Coil.holding_pump(self, inversion: F64, flow: Flow) -> F64 {
  @loss_rate(inversion, flow) / @pump_yield(inversion)
}

// Finds the inversion at which the amplifier comes to rest, by bisection. `pump_at` gives the pump
// power at an inversion, and mustn't rise with it, so that there's only one answer.
pub fn Coil.resting_inversion(self, inputs: [F64], noise: [F64], pump_at: fn(F64) -> F64) -> F64 {
  // There's a pass for each bit of an F64's fraction. Noise is in proportion to the inversion,
  // which can be tiny, so it needs as many again.
  var low = 0.0, high = 1.0
  for _ in 0..if @is_noisy() { 104 } else { 52 } {
    middle = (low + high) / 2.0
    is_rising = @rate(middle, pump_at(middle), @flow(middle, inputs, noise)) > 0.0
    if is_rising { low = middle } else { high = middle }
  }

  low
}

// How an amplifier that gives light answers small changes, when it's at rest.
pub data Sensitivity {
  time_constant_us: F64,  // how soon it recovers, with its pump held still
  db_per_pump_mw: F64,    // how far 1 mW more would move its total gain in the end
  db_per_inversion: F64,  // how steeply the gain rises, for the light where that's steepest
}

pub fn Coil.sensitivity(self, inversion: F64, inputs: [F64], noise: [F64] = []) -> Sensitivity {
  nudge = if inversion < 1e-6 { -1e-7 } else { 1e-7 }  // Below 0, the noise would be negative.
  (flow, nudged) = (@flow(inversion, inputs, noise), @flow(inversion - nudge, inputs, noise))
  pump_mw = @holding_pump(inversion, flow)
  time_constant_us = nudge / @rate(inversion - nudge, pump_mw, nudged)
  inversion_per_mw = @pump_yield(inversion) * time_constant_us
  slopes = @channels.map(channel => channel.slope) + @slices.map(slice => slice.response.slope)
  steepest = slopes.max() else panic("it gives light")
  Sensitivity {
    time_constant_us,
    db_per_pump_mw: to_db(flow.output_mw / nudged.output_mw) / nudge * inversion_per_mw,
    db_per_inversion: to_db(steepest.exp()),
  }
}
