const sample = """
  \{
    "amplifiers": [\{
      "name": "line", "ions": 2e14, "pump": \{"absorption_db": 50, "max_mw": 200},
      "curve": [
        \{"nm": 1540, "absorption_db": 40, "gain_db": 50, "filter_db": 3},
        \{"nm": 1560, "absorption_db": 26, "gain_db": 40}
      ]
    }],
    "spans": [
      \{"count": 2, "km": 80, "loss_db": 20, "amplifier": "line"},
      \{"km": 60, "loss_db": 15, "gain_db": 16, "amplifier": "line"}
    ],
    "channels": [
      \{"name": "bank", "nm": 1545, "count": 3, "exit": 2, "launch_dbm": 0,
        "window": \{"min_dbm": -2, "max_dbm": 2}},
      \{"name": "local", "nm": 1550.12, "entry": 1, "launch_dbm": -1, "dark": true,
        "window": \{"min_dbm": -3, "max_dbm": 1}}
    ],
    "events": [
      \{"name": "swap", "cut": ["bank"], "add": ["local"], "ramp_us": 5},
      \{"name": "dig", "cut": ["bank.2"], "cut_spans": [3]}
    ],
    "settings": [\{"name": "off"}, \{"name": "fast", "proportional_mw_per_db": 50}]
  }
  """

test "counts, names and defaults are filled in" {
  study = parse(sample)
  expect study.link.spans.map(span => span.gain_db) == [20.0, 20.0, 16.0]
  expect study.link.channels.map(each => (each.name, each.picometers, each.entry, each.exit)) == [
    ("bank.1", 1_545_000, 0, 2),
    ("bank.2", 1_545_800, 0, 2),
    ("bank.3", 1_546_600, 0, 2),
    ("local", 1_550_120, 1, 3),
  ]
  expect study.events == [
    Event { name: "swap", cut: [0, 1, 2], add: [3], ramp_us: 5.0 },
    Event { name: "dig", cut: [1], cut_spans: [3] },
  ]
}

// The message for the sample with one mistake put in.
fn refusal(right: Str, wrong: Str) -> Text {
  _ = parse(sample.replace(right, wrong)) catch e { return e.message }
  "accepted"
}

test "a bad value is refused, with its place in the file" {
  expect refusal(`"km": 60`, `"km": -1`) == `"spans[1].km": must be 0 to 20000`
  expect refusal(`"km": 60`, `"km": "NaN"`).starts_with(`"spans[1].km"`)
  expect refusal("ramp_us", "ramp").ends_with("Did you mean ramp_us?")
  expect refusal(`"nm": 1560`, `"nm": 1540`).contains("in rising order of wavelength")
  expect refusal(`"max_mw": 200`, `"max_mw": 2, "min_mw": 3`).contains("min_mw above max_mw")
  expect refusal(`"off"`, `"off", "noise_offset_uw": -1`)
    == `"settings[0].noise_offset_uw": must be 0 or more`
  expect refusal(`"max_dbm": 1`, `"max_dbm": -4`).contains("min_dbm above max_dbm")
}

test "names have to be known, and distinct" {
  expect refusal(`"name": "line"`, `"name": "x"`) == "span 1 has an unknown amplifier, line"
  expect refusal(`"bank.2"`, `"bank.4"`) == "event dig has an unknown channel, bank.4"
  expect refusal(`"local"`, `"bank.3"`) == "two channels are named bank.3"
  expect refusal("fast", `\u001b[2J`).contains("can't be blank, or have control characters")
  expect refusal(`"fast"`, `"off"`) == "two settings are named off"
}

test "routes are checked" {
  expect refusal("1550.12", "1545.8") == "channels bank.2 and local share a wavelength on span 2"
  expect refusal(`"exit": 2`, `"exit": 4`)
    == "channel bank.1 must exit after it enters, and by node 3"
  expect refusal("1550.12", "1570")
    == "channel local is outside the gain curve of amplifier line, on span 2"
}

test "an event has to make sense" {
  expect refusal(`["local"]`, `["bank.1"]`) == "event swap both cuts and adds channel bank.1"
  expect refusal("[3]", "[0]") == "event dig cuts span 0, but the spans are 1 to 3"
  expect refusal(`["bank"], "add": ["local"]`, `["local"]`) == "event swap changes nothing"
}

test "a study with nothing to test is refused" {
  (before, some(_)) = sample.cut_text(`"events"`) else panic("the sample has events")
  expect parse(before + `"events": [], "settings": [{"name": "off"}]}`) fails Invalid {
    message: "there are no events",
  }
}

test "a pump that the fiber doesn't absorb is refused" {
  expect refusal(`"absorption_db": 50`, `"absorption_db": 0`)
    == `"amplifiers[0].pump.absorption_db": must be 0.01 to 300`
}

test "a link needs spans and channels" {
  (list, next) = each(("spans", "channels"), ("channels", "events"))
  (before, _) = sample.cut_text("\"{list}\"")
  (_, some(after)) = sample.cut_text("\"{next}\"") else panic("the sample has every list")
  expect parse("{before}\"{list}\": [], \"{next}\"{after}") fails Invalid {
    message: "there are no {list}",
  }
}

test "a group can't run past the longest wavelength" {
  expect refusal(`"nm": 1545`, `"nm": 9999`) == "channel bank.3 is beyond 10000 nm"
}

// The sample, with `local` on an end of the gain curve, and moved by this much.
fn refusal_at_end(end_nm: F64, offset_nm: F64 = 0.0) -> Text {
  source = sample
    .replace("1550.12", "LOCAL")
    .replace(if end_nm < 1545.0 { "1540" } else { "1560" }, "{end_nm}")
    .replace("LOCAL", "{end_nm + offset_nm}")
  _ = parse(source) catch e { return e.message }
  "accepted"
}

test "a channel on the first point of a curve is accepted, with four decimals" {
  expect refusal_at_end(1530.3341) == "accepted"
}

type Fraction = Int where 0 <= it <= 99_999

test "a curve takes in both its ends and no more, however they're written" (fraction: Fraction) {
  for (whole_nm, outward) in [(1530.0, -1.0), (1560.0, 1.0)] {
    end_nm = whole_nm + F64(fraction) / 100_000.0
    expect refusal_at_end(end_nm) == "accepted"
    expect refusal_at_end(end_nm, outward * 0.0011).contains("outside the gain curve")
  }
}

// The message for the sample with these fields in its noise.
fn noise_refusal(fields: Str) -> Text {
  refusal(`"settings"`, `"noise": {FIELDS}, "settings"`.replace("FIELDS", fields))
}

test "noise has 30 slices unless it says otherwise, and a shorter link keeps it" {
  study =
    parse(sample.replace(`"settings"`, `"noise": {"min_nm": 1540, "max_nm": 1560}, "settings"`))
  expect study.ending_at(each(1, 3)).link.coils.all(coil => coil.slice_count() == 30)
  for (slices, is_accepted) in [(0, false), (1, true), (1000, true), (1001, false)] {
    message = noise_refusal(`"min_nm": 1540, "max_nm": 1560, "slices": ` + "{slices}")
    expect if is_accepted { message == "accepted" } else { message.starts_with(`"noise.slices"`) }
  }
}

test "the range of noise can't be empty" {
  expect noise_refusal(`"min_nm": 1550, "max_nm": ` + each("1550", "1549", "1550.0001"))
    == `"noise": must have min_nm below max_nm`
}

// The middle of the one slice is on the curve.
test "the range of noise has to be on the curve, to the nearest 0.001 nm" {
  expect noise_refusal(`"min_nm": 1539.9996, "max_nm": 1560.0004`) == "accepted"
  range = each(`"min_nm": 1539.999, "max_nm": 1560`, `"min_nm": 1540, "max_nm": 1560.001`)
  expect noise_refusal(range + `, "slices": 1`)
    == "the range of noise goes beyond the gain curve of amplifier line, on span 1"
}

test "on a shorter link, a name stands for the same channels, or for none if they haven't entered" {
  whole = parse(sample.replace(`"exit": 2`, `"entry": 2`))
  expect whole.ending_at(3).directory == whole.directory
  expect whole.ending_at(2).directory.ids.map((name, ids) => "{name} {ids}")
    == ["bank []", "bank.1 []", "bank.2 []", "bank.3 []", "local [0]"]
}
