# Notes

## Open questions
- **Is a tie legible?** The spec refuses a character that's *closer* to a different one. We also refuse one that's *as close*, since a driver could read it either way.
- **Which of two messages with the same priority shows?** The one that was activated last.
- **Does a lifetime run while its message is hidden?** It does. A warning that waited its turn would be stale.
- **Does a message count as shown when heat has dimmed it?** It does, as long as the sign is lit.
- **Should anything survive a restart?** Nothing does. The sign is a simulation, and each run starts with a new one.
- **Who may use the sign?** Anyone who can reach its port. The spec has no sign-in.

## Rules that must always hold
1. Failed pixels never make a character on the sign look like a different one.
2. A message shows with all of its words, whole and in order, or I'm told that it can't.
3. The sign shows the highest-priority message that's still valid and can be read, and never an expired one.
4. The time reported for a message is the time that it was on the sign. Hidden time never counts.
5. What I read back is exactly what a passerby sees.
6. A hot sign is never driven harder than its temperature allows.

## Other rules
- Nearness is the number of pixels that differ, among the characters of one font, including the space.
- The cell before and after each line has to read as a space. Stuck pixels elsewhere, including the gaps between characters and lines, show in `VIEW` but never refuse a layout.
- The font is the largest that needs at most two pages, or else the largest of those that need the fewest. A message may have six pages.
- Each line goes where the page has the fewest wrong pixels, and then as near as it can to its aligned place. Damage that's still legible doesn't change the font or the breaks.
- Repeated breaks count as the strongest of them, and one at either end is ignored. If a setting is repeated, the last one applies.
- `STORE` checks only the markup. Whether the message fits is settled by `PREVIEW` and `ACTIVATE`.
- A stored message can't be changed, and an active one can't be deleted. Its times add up over all of its activations.
- Activating an active message replaces its priority and lifetime, and counts as the latest activation. Canceling one that isn't active does nothing.
- An active message that becomes illegible gives way to the next, and returns if it's repaired within its lifetime.
- A message starts from its first page whenever it comes onto the sign, or failed pixels move its words to other pages. A short lifetime or an interruption can keep later pages from showing, and `passes` tells.
- The brightness is 10% below 10 lux, 20% below 100, 40% below 1,000, 70% below 10,000, and otherwise 100%. The sign starts at 10,000 lux and 20 °C.
- The heat limit falls from 100% by 2 points for each degree over 50 °C. At 85 °C the sign goes dark, stuck pixels included, until it has cooled to 75 °C.
- There's room for 10,000 messages, of which 64 may be active. A lifetime is at most a billion seconds. A connection that's idle for ten minutes is closed.
