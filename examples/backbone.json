{
  "amplifiers": [
    {
      "name": "line",
      "ions": 2e14,
      "lifetime_ms": 10,
      "pump": {"nm": 980, "absorption_db": 54, "min_mw": 2, "max_mw": 250, "slew_mw_per_us": 50},
      "curve": [
        {"nm": 1530, "absorption_db": 75.6, "gain_db": 72.0, "filter_db": 1.8},
        {"nm": 1535, "absorption_db": 67.2, "gain_db": 70.8, "filter_db": 3.9},
        {"nm": 1540, "absorption_db": 48.0, "gain_db": 56.4, "filter_db": 0.9},
        {"nm": 1545, "absorption_db": 43.2, "gain_db": 55.2, "filter_db": 1.75},
        {"nm": 1550, "absorption_db": 37.2, "gain_db": 54.0, "filter_db": 3.0},
        {"nm": 1555, "absorption_db": 32.4, "gain_db": 51.6, "filter_db": 3.05},
        {"nm": 1560, "absorption_db": 26.4, "gain_db": 48.0, "filter_db": 2.7}
      ]
    }
  ],
  "spans": [{"count": 24, "km": 80, "loss_db": 20, "amplifier": "line"}],
  "channels": [
    {"name": "express", "nm": 1543.73, "count": 6, "spacing_nm": 0.8, "launch_dbm": 3,
      "window": {"min_dbm": 1, "max_dbm": 5}},
    {"name": "metro", "nm": 1550.12, "exit": 2, "launch_dbm": 3,
      "window": {"min_dbm": 1, "max_dbm": 5}},
    {"name": "coast", "nm": 1550.12, "entry": 2, "launch_dbm": 3,
      "window": {"min_dbm": 1, "max_dbm": 5}},
    {"name": "bank", "nm": 1555.75, "launch_dbm": 3,
      "window": {"min_dbm": 1, "max_dbm": 5}}
  ],
  "events": [
    {"name": "express fails", "cut": ["express"], "ramp_us": 10},
    {"name": "express returns", "add": ["express"], "ramp_us": 100},
    {"name": "backhoe", "cut_spans": [2], "ramp_us": 50}
  ],
  "settings": [
    {"name": "off"},
    {"name": "gentle", "proportional_mw_per_db": 10, "integral_mw_per_db_ms": 100, "delay_us": 2},
    {"name": "firm", "proportional_mw_per_db": 40, "integral_mw_per_db_ms": 500, "delay_us": 2},
    {"name": "feedforward", "feedforward": 2.7, "proportional_mw_per_db": 40,
      "integral_mw_per_db_ms": 500, "delay_us": 2}
  ]
}
