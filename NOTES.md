# Notes

## Open questions about the spec
- **Which chains are tried?** The spec doesn't say how a chain is made longer or shorter. Here a chain of n spans is the first n spans of the link, and a channel that goes further is received at the end of it. The search never goes past the link that was supplied.
- **Can a chain pass when a shorter one fails?** Yes, since a shorter chain has receivers where the longer one has none. The longest that passes is the answer, and the shorter ones that fail are named beside it.
- **Does a receiver that never settles pass?** The spec only says "only if" it stays in its window. Here it fails, since nobody knows what it does after the run ends.
- **Do the events follow one another?** Here they don't. Each starts from a link at rest.
- **When are two wavelengths the same?** Here, when they're less than 0.01 nm apart, so that 1550.12 and 1550.116 aren't taken for two channels.

## Rules that must always hold
1. A channel is present only between its entry and its exit.
2. No two channels share a wavelength on one span.
3. A setting passes only if every surviving receiver stays within its power window in every listed event.
4. The longest chain that I'm told of is protected, and no longer one is.
5. A pump is never driven outside its limits.
6. The surge that I'm shown is the amplifiers' own: it comes neither from the size of the time step nor from a run that ended too soon.
