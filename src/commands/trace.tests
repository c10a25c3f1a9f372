// What `trace` prints, and its options.
import server/scenarios { CommandResult, run_command }
import ../main { with_tool }
import ../units { from_db, to_db }
import ./link_file {
  Channel, Event, LinkFile, Noise, Setting, Span, Window, budget_link, line, small,
}
import ./trace_table { Trace }

with scenarios

test "trace follows one amplifier, from the event until it's at rest again" {
  with_tool(() => {
    result = run_command("trace link --setting soft --event drop")
    lines = result.stdout.lines()
    expect result.exit_code == 0
    expect lines[0] == "time_us,pump_mw,stored_uj,gain_db,kept_dbm,busy.1_dbm,busy.2_dbm"
    expect lines[1] == "0.0000,71.2253,18.1766,20.0000,10.0000,10.0000,10.0000"
    expect lines[2].starts_with("146.9100,")  // Light takes this long to go 30 km.
    expect lines.last() == "746.9110,26.3752,18.1766,20.0000,10.0000,,"

    // Its peak is the one that the other commands report.
    expect Trace(result.stdout).peak("kept_dbm").is_near(11.45, 0.005)
  })
}

test "trace has a column for each channel at its node, and no other" {
  with_tool(() => {
    (node, has_spare) = each((1, false), (2, true), (3, false))
    result = run_command("trace link --setting off --event grow --node {node}")
    expect result.stdout.contains("spare_dbm") == has_spare
    expect result.stdout.lines()[1..].all(row => not row.starts_with("-"))
    expect run_command("trace link --setting off --event x")
      == CommandResult { exit_code: 2, stderr: "surge: there's no event named x\n" }
  })
}

test "trace has a column for the noise, which makes up the rest of the output" {
  link = LinkFile { ..small, noise: Noise { min_nm: 1540.0 } }
  with_tool(() => {
    output = link.run("trace - --setting off --event drop --node 1").stdout
    expect output.lines()[0]
      == "time_us,pump_mw,stored_uj,gain_db,noise_dbm,kept_dbm,busy.1_dbm,busy.2_dbm"

    traced = Trace(output)
    (gains_db, noise_dbm) = (traced.column("gain_db"), traced.column("noise_dbm"))
    beams = ["noise_dbm", "kept_dbm", "busy.1_dbm", "busy.2_dbm"].map(name => traced.cells(name))
    for (row, input_mw) in [(0, 0.3), (gains_db.size - 1, 0.1)] {
      output_mw = beams.filter_map(levels => levels[row]).map(level => from_db(level)).sum()
      expect noise_dbm[row] > -20.0 and to_db(output_mw / input_mw).is_near(gains_db[row], 2e-4)
    }
  })
}

// The three channels bring 300 µW, and the survivor alone brings 100.
test "trace shows the gain that a controller measures with its offset" {
  var link = copy small
  link.setting("soft").noise_offset_uw = 100.0
  with_tool(() => {
    rows = link.run("trace - --setting soft --event drop --node 1").stdout.lines()
    expect rows[1].ends_with(",20.0000,11.2676,11.2481,11.2325")  // Their mean is 4/3 of 10 mW.
    expect rows[rows.size - 1].ends_with(",20.0000,13.0103,,")
  })
}

test "trace shows a pump sloping at its slew limit between two readings" {
  with_tool(() => {
    traced =
      Trace(budget_link.run(`trace - --setting budget --event "express fails" --node 1`).stdout)
    (times_us, pumps_mw) = (traced.column("time_us"), traced.column("pump_mw"))

    // The cut arrives after 391.76 µs, and is first read 10 µs later.
    sloping =
      List.filled_by(times_us.size, row => row).filter(row => 401.76 < times_us[row] <= 411.76)
    expect sloping.size >= 10
    expect sloping.all(
      row => pumps_mw[row].is_near(pumps_mw[0] - 2.0 * (times_us[row] - 401.76), 0.001)
    )
  })
}

// The cut reaches node 1 after 48.97 µs, and the pump jumps as soon as it's read.
test "trace can make the changes later against the readings, with any period" {
  (sample_us, eighths) = (each(0.4, 1.0, 40.0), each(0..8))
  var link = copy small
  link.setting("hard").sample_us = sample_us
  with_tool(() => {
    traced =
      Trace(link.run("trace - --setting hard --event drop --node 1 --eighths {eighths}").stdout)
    expect traced.last_resting_us().is_near(48.97 + sample_us * F64(8 - eighths) / 8.0, 1e-4)
    expect traced.column("time_us").last() == 648.971  // The watch still counts from the cut.
  })
}

test "--eighths has to be a whole number from 0 to 7" {
  value = each("8", "-1", "1.5", "half", `""`)
  with_tool(() => {
    result = run_command("trace link --setting off --event drop --eighths {value}")
    expect (result.exit_code, result.stdout) == (2, "") and result.stderr.contains("--eighths")
  })
}

// A faint channel is cut beside a survivor, and the watch is over after a few rows.
const pilot_link = LinkFile {
  amplifiers: [line],
  spans: [Span { km: 10.0 }],
  channels: [
    Channel { name: "bank", nm: 1555.0 },
    Channel { name: "pilot", nm: 1550.0, launch_dbm: -10.0, window: Window(-12.0, -8.0) },
  ],
  events: [Event { name: "drop", cut: ["pilot"] }],
  settings: [Setting { name: "s", feedforward: 2.7, sample_us: 4.0 }],
  watch_us: 6.0,
}

const pilot_trace = """
  time_us,pump_mw,stored_uj,gain_db,bank_dbm,pilot_dbm
  0.0000,9.4871,17.1410,20.0000,2.9999,-9.9973
  48.9700,9.4871,17.1410,20.0000,2.9999,-9.9973
  48.9710,9.4871,17.1410,19.9999,2.9999,
  49.9710,9.4871,17.1412,20.0005,3.0005,
  50.9700,9.4871,17.1414,20.0012,3.0012,
  51.9700,9.2171,17.1414,20.0013,3.0013,
  52.9700,9.2171,17.1415,20.0014,3.0014,
  53.9700,9.2171,17.1415,20.0014,3.0014,
  54.9700,9.2171,17.1415,20.0015,3.0015,
  54.9710,9.2171,17.1415,20.0015,3.0015,

  """

test "trace prints a row for each step, with the cut half way between two readings" {
  with_tool(() => {
    expect pilot_link.run("trace - --setting s --event drop --eighths 4")
      == CommandResult { stdout: pilot_trace }
  })
}

test "trace prints nothing for a moment or a change that the event doesn't have" {
  (option, reason) =
    each(("--eighths 8", "--eighths"), ("--timed-to 1", "no change that begins at node 1"))
  with_tool(() => {
    result = pilot_link.run("trace - --setting s --event drop {option}")
    expect (result.exit_code, result.stdout) == (2, "") and result.stderr.contains(reason)
  })
}

const noisy_trace = """
  time_us,pump_mw,stored_uj,gain_db,noise_dbm,bank_dbm,west_dbm
  0.0000,10.5604,17.1620,20.0000,-7.7613,3.0679,-11.9234
  48.9700,10.5604,17.1620,20.0000,-7.7613,3.0679,-11.9234
  48.9710,10.5604,17.1620,19.9978,-7.7613,3.0679,
  49.9710,10.5604,17.1622,19.9982,-7.7608,3.0683,
  50.0000,10.5604,17.1622,19.9982,-7.7608,3.0683,
  51.0000,10.3900,17.1622,19.9983,-7.7607,3.0684,
  52.0000,10.3900,17.1622,19.9984,-7.7606,3.0685,
  52.9710,10.3900,17.1622,19.9984,-7.7606,3.0685,

  """

test "trace prints a noisy run that's timed to a change beyond its node" {
  west = Channel { name: "west", nm: 1550.0, launch_dbm: -12.0, window: Window(-14.0, -10.0) }
  link = LinkFile {
    amplifiers: [line],
    spans: [Span { count: 2, km: 10.0 }],
    channels: [
      pilot_link.channel("bank"),
      west,
      Channel { ..west, name: "east", nm: 1551.0, entry: 1 },
    ],
    events: [Event { name: "drop", cut: ["west", "east"] }],
    settings: [Setting { name: "s", feedforward: 2.7, sample_us: 5.0, noise_offset_uw: 2.0 }],
    noise: Noise { slices: 3 },
    watch_us: 4.0,
  }

  with_tool(() => {
    expect link.run("trace - --setting s --event drop --node 1 --timed-to 1")
      == CommandResult { stdout: noisy_trace }
  })
}
