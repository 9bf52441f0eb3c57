# Notes

## Rules that must always hold
1. I'm never shown voltages unless the currents balance at every node, in the circuit as I listed it and at every corner.
2. A node with no conducting path to ground is refused by name, and no other node is blamed.
3. A loop of voltage sources, inductors or both is refused, with the names of the parts in it.
4. Each transistor is in exactly one operating region, and one whose collector junction isn't forward-biased is never called saturated.
5. I'm told of every part that dissipates more than its rating, nominally or at any corner, and of no other. Exit code 4 means such an overload, and never an estimate.
6. Nothing that I wrote is ignored or guessed at: a line is understood, or refused by its number.
7. Whenever I'm shown voltages, I'm warned of every node but ground that only one part is connected to, and no other node gets that warning.
8. Each lowest and highest is what the nominal circuit or some corner gives when solved by itself, and none of them gives a value beyond it.
9. A capacitor never shows a current, and an inductor never shows a voltage.
10. The size of a capacitor or an inductor changes no answer.

## Other rules that a user would notice
- Each junction leaks 1 pS, as in SPICE, so it's a path to ground whichever way it's biased. An inductor is one too. A current source or a capacitor isn't.
- Floating nodes and a loop of sources or inductors are reported together. Of several loops, one is named at a time.
- A loop is refused even if its voltages agree, as with an inductor across a source of 0 V, or with both ends on one node.
- A resistance, a capacitance, an inductance and every constant must be above zero. A constant that the model doesn't have, such as `rs` in a vendor's model, is refused.
- A capacitor's `1F` or `1f` is accepted, since it makes no difference whether that's a farad or a femtofarad. `1MF` and `1MH` are refused, as `1M` is.
- A capacitor's or an inductor's power is exactly 0 W, so it's never over its rating.
- A number other than zero is refused if it's smaller than about 2e-308, with or without its multiplier.
- A `.model` may have one pair of parentheses, around all of its constants.
- Lines end in LF or CR LF. A lone CR or any other line break within a line is refused, even in a comment.
- A no-break space, a control code, the blank Braille cell or any other invisible character is refused, except in a comment. That includes a form feed at either end of a line, but not a tab or a line ending.
- Apart from those, mistakes in `.model` lines are reported before those in other lines. Only comments may follow `.end`.
- An accented letter in a name may be typed as one character or two.
- A part that's exactly at its rating isn't over it. A source counts only the power that it takes in.
- A node's currents have to add up to within 1 fA plus a billionth of the largest of them, so that they add up as printed. So a saturated transistor with some 2 V or more straight across its base may get no answer: the exit code is 3, and the overdriven junction is named.
- A circuit has no answer if a voltage, a current or a power would be over about 1e308.
- Values have six significant digits. Less than 1 pV, 1 fA or 1 fW is printed as 0.
- A capacitor or an inductor counts as a part on its nodes. The warnings of nodes with only one part come in the node table's order, above any other warnings. They spell names as the tables do, and a run that prints no voltages has none.
- A junction that carries over 1 kA, or is reverse-biased by over 1 kV, gets a warning, which doesn't change the exit code.
- An emitter junction that's reverse-biased by over 5 V gets a warning of its own, beside any such one. Exactly 5 V isn't over. These come in netlist order, after the other junction warnings and before instability. They don't change the exit code, and a run that prints no voltages has none.
- A circuit with several steady states, such as a flip-flop, gets one of them. An unstable one is still printed, with a warning that doesn't change the exit code. README.md gives that check's limit. Stages that share only ground, ideal supplies, chokes from those and coupling capacitors are judged one at a time.
- A resistor or source may have a `tol` above 0% and below 100%, and the `%` is required. Low is its value times (1 − tol) and high times (1 + tol), even for a negative value.
- After a part's overrides, `bfmin` ≤ `bf` ≤ `bfmax` has to hold, or the transistor's line is refused. A model isn't judged by itself. A missing one is `bf`.
- One `.temp` line gives a temperature, or three that strictly rise, from −100 to 200 °C. They may have a sign, a point and an exponent, but no multiplier or unit. Only `is` and Vt change with it.
- A part with `tol`, `bfmin` or `bfmax` varies, even if its low and high are equal, and so does a temperature with three values. Transistors that share a model vary separately.
- If over 16 things vary, the netlist is refused before anything is solved. Bad wiring is named in the same refusal.
- Corners are ordered as in counting: low before high, parts in netlist order, and temperature last and fastest. Each is solved from scratch, so a circuit with several steady states may get a different one at each.
- Lowest and highest go by signed value, and take in the nominal circuit.
- The findings at corners are regions other than the nominal one, then overloads, then junction warnings, then emitter warnings, each in netlist order, and then instability. Each names the first corner that has it, but an overload names the first with the highest power as printed, of those at which the part is over its rating.
- A warning that the nominal report gives, of a part's junctions, of its emitter or of instability, isn't repeated for a corner, and hides no warning of another kind. An overload is repeated, and one anywhere gives exit code 4.
- The estimates between corners come after all of those findings, in netlist order. A circuit in which nothing varies has none. Signs are ignored only in choosing an estimate's two points, and are kept along its line. In choosing the largest Vce or Ic, a tie goes to the first, nominal before corners, and values within a trillionth of each other are a tie.
- If the nominal circuit solves but a corner doesn't, there's no report, the first such corner is named, and the exit code is 3.
