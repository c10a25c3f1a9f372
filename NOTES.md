# Notes

## Open questions about the spec
None.

## Rules that must always hold
1. A channel is present only between its entry and its exit.
2. No two channels share a wavelength on one span.
3. A setting passes only if every surviving receiver stays within its power window in every listed event.
4. The longest chain that I'm told of is protected, and no longer one is.
5. Between any two moments, a pump's power changes by no more than its slew limit allows in that time, and it's never outside its limits.
6. The surge that I'm shown is the amplifiers' own: it comes neither from the size of the time step nor from a run that ended too soon.
7. A chain that I'm told is protected keeps every survivor in its window in every run of every event, and after the watch too, up to the limit that the README gives.
8. A setting that has truly brought its survivors to rest within the watch, inside their windows throughout, passes, unless rule 9 or 11 fails it, or the README's rule for after the watch does. That rule may call a resting survivor UNSETTLED, as when stable amplifiers that only noise lights keep ringing, or fading noise flares.
9. No setting passes with an unstable loop, off its pump's limits, feeding a survivor.
10. A chain's verdict doesn't depend on the spans beyond it, but for the README's limit on `chains`.
11. No setting passes with a survivor below its OSNR floor, before any listed event, during its watch or at rest after it.
12. A channel's OSNR never improves along its route.
13. Noise costs a file nothing, in its answers or its speed, unless it has `noise` or `noise_offset_uw`.
14. A row that `receivers` shows with `--event` or `--channel` has the same figures and result as it has without them. The closing line and the exit code go by every receiver in every event.
15. If the pumps never move, a survivor's surge doesn't depend on `sample_us`, wherever the changes begin.

## Other rules
- The search for the longest chain never goes past the link that was supplied. A chain can pass where a shorter one fails. The longest that passes is the answer, and the shorter ones that fail are named beside it.
- Events don't follow one another. Each starts from a link at rest.
- Two wavelengths are the same if they're less than 0.01 nm apart.
- A survivor that rests outside its window is TOO BRIGHT or TOO DIM. It keeps its settling time if it stays within `settle_db` and has no unstable feeder.
- Before an event, every amplifier has its target gain as its controller measures it, or the nearest that its pump allows. Only `noise_offset_uw` makes that depend on the setting. One that's dark is ready to give that gain to an even mix of its channels, with no noise or offset counted, or idles at `min_mw` if it has none.
- The channels that an event adds are dark before it. All others are lit, unless they're marked `dark`.
- A survivor is lit both before and after the event. Added, lost and dark receivers are shown but not judged.
- A window applies to the power that leaves the amplifier at the receiver's node. Its edges are inside it, and powers are rounded to a billionth of a dB first. It applies before the event too, and to the power at which the receiver would finally rest.
- Overshoot and undershoot are measured from the power before the event. An added channel's overshoot is measured from its final power.
- A settling time counts from when the first change reaches the receiver's node. A receiver has settled only if it's within `settle_db` of its final power for the last quarter of the watch, has no unstable feeder, and holds after the watch, as the README says. An added receiver has to stay within `settle_db` then, but not in its window.
- All of an event's changes begin together, and are linear in milliwatts. A `ramp_us` of 0 takes 1 ns. A span is cut at its start.
- Light takes 4.897 µs for each kilometer, and its time between nodes isn't rounded. `delay_us` is rounded up to whole samples.
- An amplifier that's unstable before the event unsettles the receivers that its light reaches before the event or after it. One that's unstable only after the event unsettles those that its light reaches then. Noise counts as light.
- Below -90 dBm of input, a controller sees no gain error. That input includes noise, but not `noise_offset_uw`.
- An OSNR is rounded to a billionth of a dB, and its floor is inside. A floor can be any finite number.
- TOO NOISY ranks after TOO BRIGHT and TOO DIM, and before UNSETTLED, in a row and in naming a chain's fault. Of noisy receivers, the one that's furthest below its floor is named.
- An integrator stops while its controller asks for `max_mw` or more and the gain is too low, or for `min_mw` or less and the gain is too high. So it's stopped for a pump that rests exactly on its limit before the event. Within a billionth of `max_mw` counts as on a limit, here and for stability, so that rounding doesn't decide it.
- Wavelengths are rounded to 0.001 nm, in channels, curves and the ends of the noise's range alike. Dark channels hold their wavelengths too.
- A gain curve is interpolated linearly in dB. A channel outside it is refused.
- A file is refused if it has an unknown field, a repeated name, an empty list of amplifiers, spans, channels, events or settings, or an event that changes nothing, or that both cuts and adds a channel. Cutting a span counts as a change, even if it carries no light.
- A file is refused if it has a floor but no `noise`, or if the noise's range is empty or goes beyond the curve of any span's amplifier.
- In `trace`, a channel that's named `noise` has the same heading as the noise, whose column comes first.
- A shorter chain gets an answer even if an event changes nothing on it, or no channel has entered yet. `trace --timed-to` can name a change beyond `--node`.
- `chains` refuses the whole file if any event is too fast to follow on the whole link, with any setting. `trace` keeps the rows that it printed before a refusal.
- `--channel` takes a name just as an event's `cut` does. So a group stands for its own members, and not for another channel whose name looks like one of theirs. A channel that enters at the chain's last node hasn't entered before its end, and is refused.
- `receivers` checks its options before it runs anything. It refuses an event that's too fast to follow even if `--event` names another.
- The table's columns are as wide as their headings and the rows that are shown need. The note that there's no survivor goes by all events and channels, shown or not.
