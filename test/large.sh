#!/bin/sh
# Runs each command on an ocean crossing: 120 spans, with 96 channels.
set -eu

cat > ocean.json <<'END'
{
  "amplifiers": [{
    "name": "repeater", "ions": 2e14, "pump": {"absorption_db": 50, "max_mw": 400},
    "curve": [
      {"nm": 1525, "absorption_db": 40, "gain_db": 42, "filter_db": 2.4},
      {"nm": 1570, "absorption_db": 26, "gain_db": 33, "filter_db": 0.3}
    ]
  }],
  "spans": [{"count": 120, "km": 75, "loss_db": 15, "amplifier": "repeater"}],
  "channels": [
    {"name": "blue", "nm": 1528, "count": 48, "spacing_nm": 0.4, "launch_dbm": -2,
      "window": {"min_dbm": -5, "max_dbm": 0}},
    {"name": "red", "nm": 1548, "count": 48, "spacing_nm": 0.4, "launch_dbm": -2,
      "window": {"min_dbm": -5, "max_dbm": 0}}
  ],
  "events": [{"name": "drop", "cut": ["blue"], "ramp_us": 100}, {"name": "add", "add": ["blue"], "ramp_us": 100}],
  "settings": [
    {"name": "off"},
    {"name": "fed", "feedforward": 2.4, "proportional_mw_per_db": 100, "integral_mw_per_db_ms": 2000}
  ]
}
END

"$PROGRAM" chains ocean.json > chains
grep -q '^off  *FAIL  *0 of 120' chains
grep -q '^fed  *pass  *120 of 120' chains

"$PROGRAM" receivers ocean.json --setting fed > receivers
[ "$(grep -c ' ok$' receivers)" = 96 ]
[ "$(grep -c ' lost$' receivers)" = 48 ]
[ "$(grep -c ' added$' receivers)" = 48 ]

# With a tolerance 1,000 times as tight, the first survivor overshoots by 1.61 dB. Steps that are
# exact enough for each amplifier, but not for the whole chain, give 1.78.
awk '$1 == "red.1" { found = $7 > 1.595 && $7 < 1.625; exit } END { exit !found }' receivers

# One group in one event has the rows that it has in the whole report, and the same closing line.
"$PROGRAM" receivers ocean.json --setting fed --event add --channel red > chosen
sed -n '/event "add"/,$p' receivers | grep -v '^blue' | tr -s ' ' > expected
[ "$(grep -c '^red' chosen)" = 48 ]
tr -s ' ' < chosen | cmp - expected

"$PROGRAM" trace ocean.json --setting fed --event drop > trace.csv
[ "$(head -n 1 trace.csv | tr ',' '\n' | wc -l)" -eq 100 ]
tail -n 1 trace.csv | grep -q '^49173\.0000,'  # 44,073 µs of flight, the ramp and the watch

# With a reading every 2 µs, each event is run eight times.
sed 's/"name": "fed",/"name": "fed", "sample_us": 2,/' ocean.json > slower.json
"$PROGRAM" chains slower.json > chains || [ $? = 1 ]
grep -q '^fed  *FAIL  *91 of 120' chains

# With noise in the most slices that a file may ask for, the survivors sag on the last spans. Their
# OSNR is near the rule of thumb's 14 dB: 58, less 18.5 for the input, 4.5 for the noise figure and
# 21 for the spans.
sed 's/^  "settings"/  "noise": {"min_nm": 1525, "max_nm": 1570, "slices": 1000}, "settings"/' \
  ocean.json > noisy.json
"$PROGRAM" receivers noisy.json --setting fed > receivers || [ $? = 1 ]
grep -q '^Setting fed FAILS on 120 spans: red.1 falls to -5.8. dBm at node 120' receivers
awk '$1 == "red.1" { found = $10 > 13.6 && $10 < 13.8; exit } END { exit !found }' receivers
