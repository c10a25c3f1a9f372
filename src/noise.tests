test "slices are equal in wavelength, and so narrower in hertz toward the red" {
  slices = Band { min_nm: 1530.0, max_nm: 1560.0, slices: 3 }.cut()
  expect slices.map(slice => slice.nm) == [1535.0, 1545.0, 1555.0]
  expect slices.map(slice => (slice.width_hz / 1e9).round_to(1)) == [1272.4, 1255.9, 1239.8]
}

test "the slices of any range stay inside it, and none is empty" (band: Band) {
  [low_nm, high_nm] = band.ends_nm()
  expect band.cut().all(slice => low_nm < slice.nm < high_nm and slice.width_hz > 0.0)
}
