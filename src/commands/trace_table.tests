// Reads what `trace` prints.

// A cell that's empty, since there's no light to measure, is none.
pub type Trace { headings: List<Text>, rows: List<List<F64?>> }

pub fn Trace.new(output: Str) -> Trace {
  lines = output.lines()
  Trace {
    headings: lines[0].split(',').map(cell => "{cell}"),
    rows: lines[1..].map(line => line.split(',').map(cell => cell.to_float())),
  }
}

pub fn Trace.cells(self, heading: Str) -> List<F64?> {
  position = @headings.find_where(each => each == heading) else panic("there's no such column")
  @rows.map(row => row[position])
}

// A column that has a number in every row.
pub fn Trace.column(self, heading: Str) -> List<F64> {
  @cells(heading).map(cell => cell else panic("a cell is empty"))
}

pub fn Trace.peak(self, heading: Str) -> F64 {
  @column(heading).max() else panic("there are no rows")
}

// The last time at which the pump has the power that it began with.
pub fn Trace.last_resting_us(self) -> F64 {
  pumps_mw = @column("pump_mw")
  row = pumps_mw.find_last_where(power_mw => power_mw == pumps_mw[0]) else panic("it starts there")
  @column("time_us")[row]
}
