#!/bin/sh
# Drops one of 48 channels on four spans, with controllers that do most of their work after the watch.
set -eu

# Writes link.json, given the bottom of the window, the settings and any other fields.
write_link() {
  cat > link.json <<END
{
  "amplifiers": [{
    "name": "line", "ions": 2e14, "lifetime_ms": 10,
    "pump": {"nm": 980, "absorption_db": 54, "min_mw": 2, "max_mw": 250, "slew_mw_per_us": 50},
    "curve": [
      {"nm": 1530, "absorption_db": 75.6, "gain_db": 72.0, "filter_db": 1.8},
      {"nm": 1535, "absorption_db": 67.2, "gain_db": 70.8, "filter_db": 3.9},
      {"nm": 1540, "absorption_db": 48.0, "gain_db": 56.4, "filter_db": 0.9},
      {"nm": 1545, "absorption_db": 43.2, "gain_db": 55.2, "filter_db": 1.75},
      {"nm": 1550, "absorption_db": 37.2, "gain_db": 54.0, "filter_db": 3.0},
      {"nm": 1555, "absorption_db": 32.4, "gain_db": 51.6, "filter_db": 3.05},
      {"nm": 1560, "absorption_db": 26.4, "gain_db": 48.0, "filter_db": 2.7}
    ]
  }],
  "spans": [{"count": 4, "km": 80, "loss_db": 20, "amplifier": "line"}],
  "channels": [{"name": "g", "nm": 1541, "count": 48, "spacing_nm": 0.4, "launch_dbm": -3,
    "window": {"min_dbm": $1, "max_dbm": -1.5}}],
  "events": [{"name": "one", "cut": ["g.1"]}],
  "settings": [$2]${3:+, $3}
}
END
}

# Checks the exit code of `chains`, and that it prints just what's on standard input.
expect_chains() {
  code=0
  "$PROGRAM" chains link.json > out || code=$?
  diff - out
  [ "$code" = "$1" ]
}

firmware='{"name": "firmware", "feedforward": 2.5, "proportional_mw_per_db": 5,
  "integral_mw_per_db_ms": 100, "sample_us": 1000, "delay_us": 10}'
creep='{"name": "creep", "feedforward": 2.7, "proportional_mw_per_db": 5,
  "integral_mw_per_db_ms": 10, "sample_us": 1000, "delay_us": 20}'

write_link -4.5 "$firmware"
expect_chains 1 <<'END'
setting   whole link  longest chain  with one more span
firmware  FAIL               0 of 4  g.2 doesn't settle at node 1 in "one"
END

"$PROGRAM" receivers link.json > out || [ $? = 1 ]
[ "$(grep -c 'not yet  UNSETTLED$' out)" = 47 ]

write_link -4.5 "$firmware, $creep" '"watch_us": 200000'
expect_chains 1 <<'END'
setting   whole link  longest chain  with one more span
firmware  FAIL               0 of 4  g.2 rises to 3.38 dBm at node 1 in "one"
creep     FAIL               2 of 4  g.2 rises to -1.47 dBm at node 3 in "one"
END

# It comes to rest in the end, but first its swings grow from node to node.
write_link -6 "$creep" '"settle_db": 0.2'
expect_chains 1 <<'END'
setting  whole link  longest chain  with one more span
creep    FAIL               1 of 4  g.2 doesn't settle at node 2 in "one"
END

write_link -4.5 '{"name": "sleepy", "integral_mw_per_db_ms": 10, "sample_us": 5000}'
expect_chains 1 <<'END'
setting  whole link  longest chain  with one more span
sleepy   FAIL               0 of 4  g.2 doesn't settle at node 1 in "one"
END

write_link -4.5 '{"name": "late", "feedforward": 100, "integral_mw_per_db_ms": 100, "delay_us": 50}' \
  '"watch_us": 20'
expect_chains 1 <<'END'
setting  whole link  longest chain  with one more span
late     FAIL               0 of 4  g.2 doesn't settle at node 1 in "one"
END

write_link -4.5 '
  {"name": "droop", "feedforward": 2.5, "proportional_mw_per_db": 20, "sample_us": 1000, "delay_us": 20},
  {"name": "calm", "feedforward": 2.0, "proportional_mw_per_db": 1, "integral_mw_per_db_ms": 1,
    "sample_us": 1000, "delay_us": 10},
  {"name": "lag", "feedforward": 2.7, "integral_mw_per_db_ms": 100, "delay_us": 80}'
expect_chains 0 <<'END'
setting  whole link  longest chain  with one more span
droop    FAIL               0 of 4  g.2 doesn't settle at node 1 in "one"
calm     pass               4 of 4  -
lag      pass               4 of 4  -
END
