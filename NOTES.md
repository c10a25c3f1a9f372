# Notes

## Open questions about the spec
- **Which chains are tried?** The spec doesn't say how a chain is made longer or shorter. Here a chain of n spans is the first n spans of the link, and a channel that goes further is received at the end of it. The search never goes past the link that was supplied.
- **Can a chain pass when a shorter one fails?** Yes, since a shorter chain has receivers where the longer one has none. The longest that passes is the answer, and the shorter ones that fail are named beside it.
- **Does a receiver that never settles pass?** The spec only says "only if" it stays in its window. Here it fails, since nobody knows what it does after the run ends.
- **Has a survivor settled if it rests outside its window?** It has to "stay" in its window after the watch, but this one was never going to be there. Here it's TOO BRIGHT or TOO DIM, and keeps its settling time if it stays within `settle_db`, so that the README's example keeps its answers.
- **Should a run's work have a cap?** Here it has none. A lifetime of a second in faint light, with a 10 ns sample, needs billions of steps. A cap would fail some settings that should pass.
- **Does a fraction of a microsecond between two nodes' changes matter?** Here flights are rounded to as much as 1 µs, which hid a 0.3 dB dip when 50 mW was swapped across 100 m. Exact flights would cost a run for each node that changes, even at the default `sample_us`.
- **Do the events follow one another?** Here they don't. Each starts from a link at rest.
- **When are two wavelengths the same?** Here, when they're less than 0.01 nm apart, so that 1550.12 and 1550.116 aren't taken for two channels.

## Rules that must always hold
1. A channel is present only between its entry and its exit.
2. No two channels share a wavelength on one span.
3. A setting passes only if every surviving receiver stays within its power window in every listed event.
4. The longest chain that I'm told of is protected, and no longer one is.
5. Between any two moments, a pump's power changes by no more than its slew limit allows in that time, and it's never outside its limits.
6. The surge that I'm shown is the amplifiers' own: it comes neither from the size of the time step nor from a run that ended too soon.
7. A chain that I'm told is protected keeps every survivor in its window after the watch too, up to the limit that the README gives.
8. A setting that has truly brought its survivors to rest within the watch, inside their windows throughout, passes, unless rule 9 fails it.
9. No setting passes with an unstable loop, off its pump's limits, feeding a survivor.
10. A chain's verdict doesn't depend on the spans beyond it.

## Other rules
- Before an event, every amplifier has its target gain, or the nearest that its pump allows, whatever the setting. One with no light is ready to give that gain to an even mix of its channels.
- The channels that an event adds are dark before it. All others are lit, unless they're marked `dark`.
- A survivor is lit both before and after the event. Added, lost and dark receivers are shown but not judged.
- A window applies to the power that leaves the amplifier at the receiver's node. Its edges are inside it, and powers are rounded to a billionth of a dB first. It applies before the event too, and to the power at which the receiver would finally rest.
- Overshoot and undershoot are measured from the power before the event. An added channel's overshoot is measured from its final power.
- A settling time counts from when the first change reaches the receiver's node. A receiver has settled only if it's within `settle_db` of its final power for the last quarter of the watch, would stay there if the pumps were then held still, has no unstable feeder, and holds after the watch, as the README says. An added receiver has to stay within `settle_db` then, but not in its window.
- All of an event's changes begin together, and are linear in milliwatts. A `ramp_us` of 0 takes 1 ns. A span is cut at its start.
- Light takes 4.897 µs for each kilometer. Its time to each node is rounded to the nearest tick, which is the longest time that divides `sample_us` and is at most 1 µs. `delay_us` is rounded up to whole samples.
- Below -90 dBm of input, a controller sees no gain error.
- An integrator stops while its controller asks for `max_mw` or more and the gain is too low, or for `min_mw` or less and the gain is too high. So it's stopped for a pump that rests exactly on its limit before the event. Within a billionth of `max_mw` counts as on a limit, here and for stability, so that rounding doesn't decide it.
- Wavelengths are rounded to 0.001 nm, in channels and curves alike. Dark channels hold their wavelengths too.
- A gain curve is interpolated linearly in dB. A channel outside it is refused.
- A file is refused if it has an unknown field, a repeated name, an empty list of amplifiers, spans, channels, events or settings, or an event that changes nothing, or that both cuts and adds a channel. Cutting a span counts as a change, even if it carries no light.
- A shorter chain gets an answer even if an event changes nothing on it, or no channel has entered yet. `trace --timed-to` can name a change beyond `--node`.
- `chains` refuses the whole file if any event is too fast to follow on the whole link, with any setting. `trace` keeps the rows that it printed before a refusal.
