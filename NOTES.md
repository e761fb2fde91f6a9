# Notes

## Open questions
- **Is a tie legible?** The spec refuses a character that's *closer* to a different one. We also refuse one that's *as close*, since a driver could read it either way.
- **Which of two messages with the same priority shows?** The one that was activated last.
- **Does a lifetime run while its message is hidden?** It does. A warning that waited its turn would be stale.
- **Does a message count as shown when heat has dimmed it?** It does, as long as the sign is lit.
- **Should anything survive a restart?** Nothing does. The sign is a simulation, and each run starts with a new one.
- **Who may use the sign?** Anyone who can reach its port. The spec has no sign-in.

## Rules that must always hold
1. Failed pixels never make a character on the sign look like a different one.
2. A message shows with all of its words, whole and in order, or I'm told that it can't.
3. The sign shows the highest-priority message that's still valid and can be read, and never an expired one.
4. The time reported for a message is the time that it was on the sign. Hidden time never counts.
5. What I read back is exactly what a passerby sees.
6. A hot sign is never driven harder than its temperature allows.
