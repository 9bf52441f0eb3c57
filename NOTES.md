# Notes

## Rules that must always hold
1. I'm never shown voltages unless the currents balance at every node, in the circuit as I listed it and at every corner.
2. A node with no conducting path to ground is refused by name, and no other node is blamed.
3. A loop of voltage sources, inductors or both is refused, with the names of the parts in it.
4. Each transistor is in exactly one operating region, and one whose collector junction isn't forward-biased is never called saturated.
5. I'm told of every part that dissipates more than its rating, nominally or at any corner, and of no other. Exit code 4 means such an overload, and never an estimate.
6. Nothing that I wrote is ignored or guessed at: a line is understood, or refused by its number.
7. Whenever I'm shown voltages, I'm warned of every node but ground that only one part is connected to, and no other node gets that warning.
8. Each lowest and highest is what the nominal circuit or some corner gives when solved by itself, and none of them gives a value beyond it.
9. A capacitor never shows a current, and an inductor never shows a voltage.
10. The size of a capacitor or an inductor changes no answer.

## Other rules that a user would notice

### Reading the netlist
- Lines end in LF or CR LF, and a lone CR or any other line break within a line is refused, even in a comment. Outside a comment, so is every invisible character but a space, a tab or a line ending, such as a no-break space, a control code, the blank Braille cell or a form feed at either end of a line.
- Those mistakes are reported first, then any in `.model` lines, and then those in other lines.
- Only comments may follow `.end`.
- An accented letter in a name may be typed as one character or two.
- A resistance and every constant must be above zero. A constant that the model doesn't have, such as `rs` in a vendor's model, is refused.
- A number other than zero is refused if it's smaller than about 2e-308, with or without its multiplier.
- A capacitor's `1F` or `1f` is accepted, since it makes no difference whether that's a farad or a femtofarad. `1MF` and `1MH` are refused, as `1M` is.
- A `.model` may have one pair of parentheses, around all of its constants.
- A `tol` is above 0% and below 100%, and the `%` is required. Low is the value times (1 − tol) and high times (1 + tol), even for a negative value.
- After a part's overrides, `bfmin` ≤ `bf` ≤ `bfmax` has to hold, or the transistor's line is refused. A model isn't judged by itself. A missing one is `bf`.
- Three temperatures have to rise strictly. A temperature may have a sign, a point and an exponent, but no multiplier or unit.

### Wiring and solving
- Each junction leaks 1 pS, as in SPICE, which is why it's a path to ground whichever way it's biased. An inductor is a path too.
- A loop is refused even if its voltages agree, as with an inductor across a source of 0 V, or with both ends on one node. Of several loops, one is named at a time.
- Floating nodes, a loop and too many things that vary are reported together, before anything is solved.
- A circuit has no answer if a voltage, a current or a power would be over about 1e308. A saturated transistor with some 2 V or more straight across its base may get none either, since its currents can't be made to add up.
- When there's no answer, any junction that's beyond 1 kA or 1 kV where the ramp stopped is named. If the nominal circuit solves but a corner doesn't, the first such corner is named.

### The report
- Values have six significant digits. Less than 1 pV, 1 fA or 1 fW is printed as 0.
- A part that's exactly at its rating isn't over it, and nor is an emitter junction at exactly 5 V. A source counts only the power that it takes in.
- Warnings come in this order: nodes with only one part, in the node table's order, then junctions beyond 1 kA or 1 kV, then emitter junctions, each in netlist order, and then instability. No kind hides another, and a run that prints no voltages has none.
- A capacitor or an inductor counts as a part on its nodes. A warning spells names as the tables do.
- Stages that share only ground, ideal supplies, chokes from those and coupling capacitors are judged for instability one at a time.

### Corners
- A part varies even if its low and high are equal. Transistors that share a model vary separately.
- Corners are ordered as in counting: low before high, parts in netlist order, and temperature last and fastest. Each is solved from scratch, so a circuit with several steady states may get a different one at each.
- The last lines are regions, then overloads, then warnings in the order above, and then estimates, with each kind in netlist order. A finding names the first corner that has it, but an overload names the first with the highest power as printed, of those at which the part is over its rating.
- A warning that the nominal report gives of a part, or of instability, isn't repeated for a corner. An overload is.
- A circuit in which nothing varies has no estimates. In choosing the largest Vce or Ic for one, a tie goes to the first, nominal before corners, and values within a trillionth of each other are a tie.
