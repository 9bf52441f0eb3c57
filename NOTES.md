# Notes

## Open questions about the spec
- **Where does one operating region end and the next begin?** The spec doesn't say. A junction counts as on once it's forward-biased enough to inject 100 nA, which is about 0.42 V in small-signal silicon. Going by the sign of the voltage alone would call a transistor with 50 mV on its base "active". The price is that a transistor biased below 100 nA on purpose is called cut off.
- **What is the tolerance?** A node's currents have to add up to within 1 pA plus a billionth of the largest current in any part on that node.
- **Does a reverse-biased junction conduct?** Yes: each junction leaks 1 pS, as in SPICE, so it counts as a path to ground. A current source doesn't.

## Rules that must always hold
1. I'm never shown voltages unless the currents balance at every node.
2. A node with no conducting path to ground is refused by name, and no other node is blamed.
3. A loop of voltage sources is refused, with the names of the sources in it.
4. Each transistor is in exactly one operating region.
5. I'm told of every part that dissipates more than its rating, and of no other.
6. Nothing that I wrote is ignored or guessed at: a line is understood, or refused by its number.
