// The quantities in a link file, and conversions between them. The ranges are far wider than any
// real equipment's, and only keep the arithmetic finite.

pub type Name = Text where is_name(it), "can't be blank, or have control characters"
pub type Nanometers = F64 where 100.0 <= it <= 10_000.0, "must be 100 to 10000"
pub type Decibels = F64 where 0.0 <= it <= 300.0, "must be 0 to 300"
pub type Milliwatts = F64 where 0.0 <= it <= 100_000.0, "must be 0 to 100000"
pub type Dbm = F64 where -100.0 <= it <= 50.0, "must be -100 to 50"

pub const rounding_db = 1e-9  // A difference this small is only the arithmetic's.

fn is_name(text: Str) -> Bool {
  not text.is_blank() and not text.char_list().any(char => char.is_unsafe_to_print())
}

// Also converts dBm to milliwatts.
pub fn from_db(db: F64) -> F64 { (10.0).pow(db / 10.0) }

// Also converts milliwatts to dBm.
pub fn to_db(ratio: F64) -> F64 { 10.0 * ratio.log10() }

// Converts milliwatts to dBm, to the nearest `rounding_db`. So a power that should be exactly on
// the edge of a window is, whatever its last digits.
pub fn to_dbm(power_mw: F64) -> F64 { to_db(power_mw).round_to(9) }

// Converts a channel's noise over its power to an OSNR, which is rounded in the same way.
pub fn to_osnr_db(noise_ratio: F64) -> F64 { -to_dbm(noise_ratio) }

expect from_db(20.0).is_near(100.0, 1e-12)
expect to_db(0.5).is_near(-3.0103, 1e-4)
