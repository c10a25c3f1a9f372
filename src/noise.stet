// The range of wavelengths over which the amplifiers' noise is followed.
import ./units { Nanometers }

const light_speed = 299_792_458.0  // in meters a second

pub type SliceCount = Int where 1 <= it <= 1000

// Its ends are rounded as a curve's are, so that a range that ends where a curve does stays on it.
pub data Band { min_nm: Nanometers, max_nm: Nanometers, slices: SliceCount = 30 }
  where min_nm.round_to(3) < max_nm.round_to(3), "must have min_nm below max_nm"

pub fn Band.ends_nm(self) -> [F64; 2] { [@min_nm.round_to(3), @max_nm.round_to(3)] }

// A slice acts as light at its middle wavelength.
pub data Slice { nm: F64, width_hz: F64 }

fn hertz(nm: F64) -> F64 { light_speed / (nm * 1e-9) }

// Cuts it into equal steps of wavelength.
pub fn Band.cut(self) -> List<Slice> {
  [low_nm, high_nm] = @ends_nm()
  step_nm = (high_nm - low_nm) / F64(@slices)
  List.filled_by(@slices, index => {
    edge_nm = low_nm + F64(index) * step_nm
    Slice { nm: edge_nm + step_nm / 2.0, width_hz: hertz(edge_nm) - hertz(edge_nm + step_nm) }
  })
}
