// The quantities in a link file, and conversions between them. The ranges are far wider than any
// real equipment's, and only keep the arithmetic finite.

pub type Name = Text where not it.is_blank(), "can't be blank"
pub type Nanometers = F64 where 100.0 <= it <= 10_000.0, "must be 100 to 10000"
pub type Decibels = F64 where 0.0 <= it <= 300.0, "must be 0 to 300"
pub type Milliwatts = F64 where 0.0 <= it <= 100_000.0, "must be 0 to 100000"
pub type Dbm = F64 where -100.0 <= it <= 50.0, "must be -100 to 50"

// Also converts dBm to milliwatts.
pub fn from_db(db: F64) -> F64 { (10.0).pow(db / 10.0) }

// Also converts milliwatts to dBm.
pub fn to_db(ratio: F64) -> F64 { 10.0 * ratio.log10() }

expect from_db(20.0).is_near(100.0, 1e-12)
expect to_db(0.5).is_near(-3.0103, 1e-4)
