{
  "amplifiers": [{
    "name": "line", "ions": 2e14, "pump": {"absorption_db": 50, "max_mw": 200},
    "curve": [
      {"nm": 1540, "absorption_db": 40, "gain_db": 50, "filter_db": 3},
      {"nm": 1560, "absorption_db": 26, "gain_db": 40, "filter_db": 0.2}
    ]
  }],
  "spans": [{"count": 3, "km": 10, "loss_db": 20, "amplifier": "line"}],
  "channels": [
    {"name": "kept", "nm": 1550, "launch_dbm": 10, "window": {"min_dbm": 9, "max_dbm": 11}},
    {"name": "busy", "nm": 1551, "count": 2, "launch_dbm": 10, "window": {"min_dbm": 9, "max_dbm": 11}},
    {"name": "spare", "nm": 1545, "entry": 1, "exit": 2, "dark": true, "launch_dbm": 0,
      "window": {"min_dbm": -1, "max_dbm": 1}}
  ],
  "events": [{"name": "drop", "cut": ["busy"]}, {"name": "grow", "add": ["spare"], "ramp_us": 5}],
  "settings": [
    {"name": "off"},
    {"name": "soft", "proportional_mw_per_db": 60, "integral_mw_per_db_ms": 2000},
    {"name": "hard", "feedforward": 2, "proportional_mw_per_db": 60, "integral_mw_per_db_ms": 2000}
  ],
  "watch_us": 600
}
