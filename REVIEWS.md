# Reviews

## 2027-01-09, at e5e53d5
One bug, which fails a good setting. I found no wrong figure, no panic, and no wrong pass beyond the README's limits.

### Bug: a survivor that's at rest is UNSETTLED, if amplifiers that only noise lights are still ringing
**Input.** Take `amplifiers` from examples/backbone.json, with `min_mw` set to 0, and run `receivers` with:

    "spans": [{"count": 4, "km": 80, "loss_db": 20, "amplifier": "line"}],
    "channels": [
      {"name": "a", "nm": 1543, "count": 3, "launch_dbm": 3, "window": {"min_dbm": 0, "max_dbm": 6}},
      {"name": "late", "nm": 1555, "entry": 3, "launch_dbm": 3, "window": {"min_dbm": 0, "max_dbm": 6}}
    ],
    "events": [{"name": "e", "cut": ["a"]}],
    "settings": [{"name": "s", "feedforward": 2.7, "integral_mw_per_db_ms": 100}],
    "noise": {"min_nm": 1530, "max_nm": 1560, "slices": 3},
    "watch_us": 20000

**Right answer.** It passes, by rule 8 of NOTES.md. `late` never leaves its window, and `trace` shows it at 2.6597 or 2.6598 dBm from 16 ms to 10 s. It has no floor, and rule 9 doesn't apply: the loops at nodes 2 and 3 are stable, if barely, and `trace` shows their ringing dying away. A separate model agrees on both.

**What it did.** `Setting s FAILS on 4 spans: late doesn't settle at node 4 in "e".`, with exit code 1. It says the same with a `watch_us` of 1 s, and of 10 s, which is the most allowed.

**A second case,** with a gentle integrator: 6 spans, `entry` 5, `integral_mw_per_db_ms` 1 and 30 slices. `late` stays within 0.0001 dB from 17.5 ms to 500 ms, and is UNSETTLED. With a `watch_us` of 500000 it passes, and is said to have settled in 3800 µs, which is well inside the first watch.

The README's rule on the swing, and the notes' "if the pumps were then held still", allow such answers. But rule 8 is one that must always hold, and the README's limit on faint noise covers only unstable amplifiers. If you want these answers, then rule 8 and that limit should say so.

### Known gaps that could hurt, for the owner to decide
- **Rounded flights pass a setting that should fail.** Take two spans of 0.1 km with the example's amplifier, and no control. Cut 17 dBm at 1550 nm that enters at node 0, and add 17 dBm at 1550.1 nm at node 1. A 0 dBm survivor at 1555 nm that enters at node 1, with a window from -0.1 dBm, shows no dip and passes. With a `sample_us` of 0.1, the pumps still never move, but it dips by 0.16 dB and fails. Neither run warns.
- **An event that isn't shown can cost the answer.** In the example, set `min_mw` to 10, and add an event that adds every channel over 100 µs. `receivers --event backhoe` then exits with 2, since the new event is too fast to follow.
- **A setting can FAIL below rows that are all ok,** as in the example with `--setting firm --spans 4 --event backhoe --channel coast`. That's the notes' open question.
- **`--channel coast --channel bank` shows only `bank`,** with no warning.
- **Unstable hunting in faint noise fails a survivor that it doesn't move.** The bug's input with 30 slices is such a case. `late` stays at 2.6584 dBm from 2 s on.
- **One event on 24 spans can take two minutes, with nothing printed.** Take the bug's input with 24 spans, `entry` 23, `min_mw` 1, 30 slices and the default watch. Cut span 8 over 50 µs instead, and give the setting a `proportional_mw_per_db` of 0.1 and a `delay_us` of 2. It passes after 126 s, though `late` settles in 2750 µs.

### What I tried
- A separate model with fixed steps, on about 5,000 generated links of 2 to 16 spans, with and without noise, run for 0.4 to 1.5 s past the watch. No survivor that was called ok strayed, and final powers agreed. On the 4,000 links of up to 7 spans, so did settled survivors' peaks and OSNRs, to 0.04 dB. Five relit dark chains agreed only once my model took finer steps.
- `chains` against `receivers --spans` at every length, and `--event` with `--channel` against the full report, on over 1,000 generated links. They had dead and fixed pumps, dark channels, groups, floors, several cuts, and samples of 0.3 to 1000 µs. Nothing differed. Some with noise and a `max_mw` of 0 took up to a minute or so.
- `trace` against `receivers`, and against the slew and pump limits, on several hundred links.
- Odd names in the file and the options (dashes, commas, quotes, spaces, wide and combining characters), and names that nearly match.
- Files that are cut short, doubled, deeply nested, or have a repeated key, a byte order mark or CRLF. Also a folder, the program's own output, and a full disk.
- An OSNR that dips after the watch. I found no passing case that hid more than 0.1 dB.

## 2027-01-09, at 9985b6a
Two bugs. The first passes a setting that should fail. The second fails a good one, and needs no noise. The review above is still open too.

### Bug 1: a setting passes, though its survivors leave their window 60 ms after a cut
**Input.** Take `amplifiers` from examples/backbone.json, with `min_mw` set to 0. Add a copy named `slow`, with a `lifetime_ms` of 12. Run `receivers` or `chains` with:

    "spans": [{"km": 80, "loss_db": 20, "amplifier": "slow"},
      {"count": 10, "km": 80, "loss_db": 20, "amplifier": "line"}],
    "channels": [
      {"name": "a", "nm": 1543, "count": 12, "exit": 10, "launch_dbm": 3, "window": {"min_dbm": 1, "max_dbm": 5}},
      {"name": "late", "nm": 1550, "count": 8, "entry": 10, "launch_dbm": 3, "window": {"min_dbm": 1, "max_dbm": 5}}
    ],
    "events": [{"name": "e", "cut_spans": [1], "ramp_us": 2000}],
    "settings": [{"name": "s", "feedforward": 3.5, "proportional_mw_per_db": 10, "sample_us": 20, "delay_us": 80}],
    "noise": {"min_nm": 1530, "max_nm": 1560}

**Right answer.** It fails, by SPEC.md and rule 7 of NOTES.md. The amplifiers behind the cut go quiet, and later send a burst of noise. With a longer `watch_us`, `trace` shows `late.1` swinging from -1.91 to 8.73 dBm at 62 ms, which is well inside the README's limit of 200 ms after the watch. A separate model with fixed steps gives about -1.8 to 8.8 dBm. Its bursts come between 50 and 100 ms, at moments that change with its step.

**What it did.** `Setting s passes on 11 spans.`, with exit code 0 and no warning. `late.1` is ok, with an overshoot of 0.44 dB, and `chains` says `pass`, `11 of 11`. It still passes with a `watch_us` of 50000. With 100000, it says `late.1 rises to 8.73 dBm at node 11`.

**How wide it is.** Over 40 of some 3,000 links that I generated around this one did the same. They had 5 to 16 spans, a `feedforward` of 2.8 to 4, and a `sample_us` of 20 to 200. Most had a first `lifetime_ms` of 11 or 12, and the rest had one kind of amplifier and a `noise_offset_uw` of 0.0001. All had a `min_mw` of 0, which is the default. With 0.5, this input has no such surge.

### Bug 2: a survivor that has settled is UNSETTLED with some watches, and ok with shorter ones
**Input.** examples/backbone.json, with this as its only setting. Run `receivers --spans 4`.

    {"name": "s", "feedforward": 2.7, "proportional_mw_per_db": 5, "integral_mw_per_db_ms": 2000, "delay_us": 2}

**Right answer.** It passes, by rule 8 of NOTES.md. In "backhoe", `trace` shows `coast` within `settle_db` (0.1 dB) of its final power from 1251 µs on. It's within 0.02 dB for the last quarter of the watch, and within 0.01 dB from then to 500 ms, as its ringing dies away. It never leaves its window, and no feeder is unstable.

**What it did.** `Setting s FAILS on 4 spans: coast doesn't settle at node 4 in "backhoe".`, with exit code 1. It passes with a `watch_us` of 4000, 4900, 5500 or 8000, and fails with 4500, 5000 (the default) or 6000. `chains` gives it 5 of 24 spans, and says that it fails on 4. With a `watch_us` of 20000, `chains` gives it 14.

The notes' "if the pumps were then held still" allows this, as it did the last review's bug. But that one needed faint noise, and this is ordinary tuning of the example. If you want it, rule 8 should say so.

### A gap that could hurt, for the owner to decide
**A change that comes just after a reading isn't always the worst.** The README gives that timing, but not that another moment can fail a setting that passes. Take the example's amplifier, a span of 5.4 km and then eight of 80 km, each with 20 dB of loss. Six channels from 1543 nm and a survivor at 1555 nm enter at node 1, at 3 dBm, with windows of -2 to 10 dBm. Cut the six over 50 µs, with `feedforward` 2, `proportional_mw_per_db` 5, `integral_mw_per_db_ms` 100 and `sample_us` 50. The survivor peaks at 9.11 dBm, and passes. Now also cut a channel that runs only from node 0 to node 1. It shares no amplifier with the survivor, and just adds a run with another timing. The survivor then peaks at 10.86 dBm, and fails. A real cut can come at either moment.

### What I tried
- Some 20,000 generated links with noise and a cut well upstream of the survivors. Each that passed quickly was run again with a watch of 100 to 200 ms. That found bug 1.
- The moment of a change between two readings, on 500 links.
- Larger jobs: 400 settings, a cut of every span, 1,000 channels, and the first 3 of 10,000 spans. Also a ramp of 1 s, and both ends of the ranges of `watch_us`, `settle_db` and `sample_us`. The slowest was the 10 s watch, at 28 s. The 400 settings showed bug 2.
- 200 spans with no control, at a `sample_us` of 1 and of 0.05. The survivor's figures were the same.
- Files reached through links, broken and looping links, pipes, a writer that stalls, closed input and output, and paths that start with a dash or aren't UTF-8.
- Numbers that are null, quoted, fractional, tiny or huge, in the file and the options, and repeats in an event's lists. Each was answered or refused with a message, and nothing panicked.
