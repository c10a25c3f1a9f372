// Writes what one amplifier does during one event, as CSV with a row for each step.
import csv
import ./controller { measured_gain_db }
import ./simulation { Simulation }
import ./link { Link }
import ./units { to_db }

fn line(cells: [Text]) -> Text {
  var text = ""
  csv.add_exact_row(edit text, cells, ',', :lf)
  text
}

// The cell is empty where there's no light to measure.
fn decibel_cell(level: F64) -> Text {
  if level.is_finite() { level.round_to(4).to_fixed(4) } else { "" }
}

fn row(link: Link, simulation: Simulation, k: Size, time_us: F64) -> List<Text> {
  (light, controller) = (simulation.state.lights[k], simulation.controllers[k])
  stored =
    simulation.chain.stages[k].span.amplifier.stored_microjoules(simulation.state.inversions[k])
  var cells: List<Text> = [
    time_us.to_fixed(4),
    controller.laser.power_mw.to_fixed(4),
    stored.to_fixed(4),
    decibel_cell(measured_gain_db(light.flow, controller.setting.offset_mw())),
  ]

  if link.noise is not none { cells.push(decibel_cell(to_db(light.noise_flow.output_mw))) }
  cells + light.powers.map(power => decibel_cell(to_db(power)))
}

// Follows the amplifier at `node`. Times count from the event, so they include the light's flight.
pub fn write<E>(link: Link, take simulation: Simulation, node: Size, add: fn([u8]) fails E) {
  require 1 <= node <= link.spans.size

  k = node - 1
  var header: List<Text> = ["time_us", "pump_mw", "stored_uj", "gain_db"]
  if link.noise is not none { header.push("noise_dbm") }
  add(line(header + simulation.chain.stages[k].ids.map(id => "{link.channels[id].name}_dbm")))
  add(line(row(link, simulation, k, 0.0)))

  // The amplifier is at rest from the event until the simulation starts.
  offset_us = simulation.timing.clock_offset_us(node)
  start_us = simulation.time_us + offset_us
  if start_us > 0.0 { add(line(row(link, simulation, k, start_us))) }
  while not simulation.is_finished() {
    simulation.step()
    time_us = simulation.time_us + offset_us
    if time_us > 0.0 { add(line(row(link, simulation, k, time_us))) }
  }
}
