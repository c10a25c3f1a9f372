# Notes

## Open questions about the spec
None.

## Rules that must always hold
1. A channel is present only between its entry and its exit.
2. No two channels share a wavelength on one span.
3. A setting passes on a chain only if every survivor stays in its power window in every run of every listed event, and after the watch too, up to the limit that the README gives. Nor may a survivor be below its OSNR floor before an event, during its watch or at rest after it.
4. No setting passes with an unstable loop, off its pump's limits, feeding a survivor.
5. A setting that has truly brought its survivors to rest within the watch, inside their windows throughout, passes, unless an OSNR floor (rule 3) or an unstable loop (rule 4) fails it, or the README's rule for after the watch does. That rule may call a resting survivor UNSETTLED, as when stable amplifiers that only noise lights keep ringing, or fading noise flares.
6. The longest chain that's reported is protected, and no longer one is.
7. A chain's verdict doesn't depend on the spans beyond it, but for the README's limit on `chains`.
8. The surge that's shown is the amplifiers' own. It comes neither from the size of the time step nor from a run that ended too soon. If the pumps never move, it doesn't depend on `sample_us` either, wherever the changes begin.
9. Between any two moments, a pump's power changes by no more than its slew limit allows in that time, and it's never outside its limits.
10. A channel's OSNR never improves along its route.
11. A row that `receivers` shows with `--event` or `--channel` has the same figures and result as it has without them. The closing line and the exit code go by every receiver in every event.

## Other rules
Neither SPEC.md nor README.md gives these.

### The link file
- A file is refused if it has an unknown field, a repeated name, or an empty list of amplifiers, spans, channels, events or settings.
- It's refused if an event changes nothing, or both cuts and adds a channel. Cutting a span counts as a change, even if it carries no light.
- It's refused if it has an OSNR floor but no `noise`, or if the noise's range is empty. A floor can be any finite number.
- Wavelengths are rounded to 0.001 nm, in channels, curves and the ends of the noise's range alike. Two are the same if they're less than 0.01 nm apart. Dark channels hold their wavelengths too.
- A gain curve is interpolated linearly in dB. A channel outside it is refused.

### Events and controllers
- Events don't follow one another. Each starts from a link at rest.
- The channels that an event adds are dark before it. All others are lit, unless they're marked `dark`.
- All of an event's changes begin together, and are linear in milliwatts. A `ramp_us` of 0 takes 1 ns. A span is cut at its start.
- Light takes 4.897 µs for each kilometer, and its time between nodes isn't rounded. `delay_us` is rounded up to whole samples.
- Before an event, every amplifier has its target gain as its controller measures it, or the nearest that its pump allows. Only `noise_offset_uw` makes that depend on the setting. One that's dark is ready to give that gain to an even mix of its channels, with no noise or offset counted, or idles at `min_mw` if it has none.
- The -90 dBm of input below which a controller sees no gain error includes noise, but not `noise_offset_uw`.
- An integrator stops while its controller asks for `max_mw` or more and the gain is too low, or for `min_mw` or less and the gain is too high. So it's stopped for a pump that rests exactly on its limit before the event. Within a billionth of `max_mw` counts as on a limit, here and for stability, so that rounding doesn't decide it.

### Judging a receiver
- A window applies before the event too.
- Powers and OSNRs are rounded to a billionth of a dB before they're judged.
- A survivor that rests outside its window keeps its settling time if it stays within `settle_db` and has no unstable feeder.
- TOO NOISY ranks after TOO BRIGHT and TOO DIM, and before UNSETTLED, in a row and in naming a chain's fault. Of noisy receivers, the one that's furthest below its floor is named.

### The commands
- The search for the longest chain never goes past the link that was supplied. A chain can pass where a shorter one fails. The longest that passes is the answer, and the shorter ones that fail are named beside it.
- A shorter chain gets an answer even if an event changes nothing on it, or no channel has entered yet. `trace --timed-to` can name a change beyond `--node`.
- `chains` refuses the whole file if any event is too fast to follow on the whole link, with any setting. `receivers` refuses such an event even if `--event` names another. `trace` keeps the rows that it printed before a refusal.
- `receivers` checks its options before it runs anything.
- For `--channel`, a group stands for its own members, and not for another channel whose name looks like one of theirs. A channel that enters at the chain's last node hasn't entered before its end.
- The table's columns are as wide as their headings and the rows that are shown need. The note that there's no survivor goes by all events and channels, shown or not.
- In `trace`, a channel that's named `noise` has the same heading as the noise, whose column comes first.
