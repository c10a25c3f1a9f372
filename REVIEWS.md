# Reviews

## 2027-01-09, at e5e53d5
One bug, which fails a good setting. I found no wrong figure, no panic, and no wrong pass beyond the README's limits.

### Bug: a survivor that's at rest is UNSETTLED, if amplifiers that only noise lights are still ringing
**Input.** Take `amplifiers` from examples/backbone.json, with `min_mw` set to 0, and run `receivers` with:

    "spans": [{"count": 4, "km": 80, "loss_db": 20, "amplifier": "line"}],
    "channels": [
      {"name": "a", "nm": 1543, "count": 3, "launch_dbm": 3, "window": {"min_dbm": 0, "max_dbm": 6}},
      {"name": "late", "nm": 1555, "entry": 3, "launch_dbm": 3, "window": {"min_dbm": 0, "max_dbm": 6}}
    ],
    "events": [{"name": "e", "cut": ["a"]}],
    "settings": [{"name": "s", "feedforward": 2.7, "integral_mw_per_db_ms": 100}],
    "noise": {"min_nm": 1530, "max_nm": 1560, "slices": 3},
    "watch_us": 20000

**Right answer.** It passes, by rule 8 of NOTES.md. `late` never leaves its window, and `trace` shows it at 2.6597 or 2.6598 dBm from 16 ms to 10 s. It has no floor, and rule 9 doesn't apply: the loops at nodes 2 and 3 are stable, if barely, and `trace` shows their ringing dying away. A separate model agrees on both.

**What it did.** `Setting s FAILS on 4 spans: late doesn't settle at node 4 in "e".`, with exit code 1. It says the same with a `watch_us` of 1 s, and of 10 s, which is the most allowed.

**A second case,** with a gentle integrator: 6 spans, `entry` 5, `integral_mw_per_db_ms` 1 and 30 slices. `late` stays within 0.0001 dB from 17.5 ms to 500 ms, and is UNSETTLED. With a `watch_us` of 500000 it passes, and is said to have settled in 3800 µs, which is well inside the first watch.

The README's rule on the swing, and the notes' "if the pumps were then held still", allow such answers. But rule 8 is one that must always hold, and the README's limit on faint noise covers only unstable amplifiers. If you want these answers, then rule 8 and that limit should say so.

### Known gaps that could hurt, for the owner to decide
- **Rounded flights pass a setting that should fail.** Take two spans of 0.1 km with the example's amplifier, and no control. Cut 17 dBm at 1550 nm that enters at node 0, and add 17 dBm at 1550.1 nm at node 1. A 0 dBm survivor at 1555 nm that enters at node 1, with a window from -0.1 dBm, shows no dip and passes. With a `sample_us` of 0.1, the pumps still never move, but it dips by 0.16 dB and fails. Neither run warns.
- **An event that isn't shown can cost the answer.** In the example, set `min_mw` to 10, and add an event that adds every channel over 100 µs. `receivers --event backhoe` then exits with 2, since the new event is too fast to follow.
- **A setting can FAIL below rows that are all ok,** as in the example with `--setting firm --spans 4 --event backhoe --channel coast`. That's the notes' open question.
- **`--channel coast --channel bank` shows only `bank`,** with no warning.
- **Unstable hunting in faint noise fails a survivor that it doesn't move.** The bug's input with 30 slices is such a case. `late` stays at 2.6584 dBm from 2 s on.
- **One event on 24 spans can take two minutes, with nothing printed.** Take the bug's input with 24 spans, `entry` 23, `min_mw` 1, 30 slices and the default watch. Cut span 8 over 50 µs instead, and give the setting a `proportional_mw_per_db` of 0.1 and a `delay_us` of 2. It passes after 126 s, though `late` settles in 2750 µs.

### What I tried
- A separate model with fixed steps, on about 5,000 generated links of 2 to 16 spans, with and without noise, run for 0.4 to 1.5 s past the watch. No survivor that was called ok strayed, and final powers agreed. On the 4,000 links of up to 7 spans, so did settled survivors' peaks and OSNRs, to 0.04 dB. Five relit dark chains agreed only once my model took finer steps.
- `chains` against `receivers --spans` at every length, and `--event` with `--channel` against the full report, on over 1,000 generated links. They had dead and fixed pumps, dark channels, groups, floors, several cuts, and samples of 0.3 to 1000 µs. Nothing differed. Some with noise and a `max_mw` of 0 took up to a minute or so.
- `trace` against `receivers`, and against the slew and pump limits, on several hundred links.
- Odd names in the file and the options (dashes, commas, quotes, spaces, wide and combining characters), and names that nearly match.
- Files that are cut short, doubled, deeply nested, or have a repeated key, a byte order mark or CRLF. Also a folder, the program's own output, and a full disk.
- An OSNR that dips after the watch. I found no passing case that hid more than 0.1 dB.
