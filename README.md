# bias

Finds where a circuit of resistors, capacitors, inductors, sources, diodes and bipolar transistors
rests with no signal applied. It reports voltages, currents, each transistor's operating region, and
any part that dissipates more than its rating. It can check every corner of tolerance, gain and
temperature too.

It uses Newton's method with limited junction steps. If that fails it ramps the supplies up from
zero, and if the ramp stalls where a latch snaps, it lets the circuit settle from there. If that
fails too, as it often does for an active filter, it puts a resistor across each junction and eases
those away. Getting that far takes some seconds for a filter of three op-amps, and as long again at
each corner. The report says which way worked.

## Running it

    stet build
    tmp/main examples/amplifier.cir    # or give the netlist on standard input

That file holds:

    * A common-emitter stage with divider bias
    VCC vcc 0 12
    R1  vcc b 47k
    R2  b   0 10k
    RC  vcc c 4.7k  pmax=250m
    RE  e   0 1k
    Q1  c b e small
    .model small npn (bf=200 vaf=100 pmax=500m)

and the command prints:

    Node    Voltage
    vcc   12.0000 V
    b     2.05023 V
    c     5.50944 V
    e     1.38764 V

    Part    Voltage      Current        Power
    VCC   12.0000 V  -1.59267 mA  -19.1120 mW
    R1    9.94977 V   211.697 uA   2.10634 mW
    R2    2.05023 V   205.023 uA   420.345 uW
    RC    6.49056 V   1.38097 mA   8.96328 mW
    RE    1.38764 V   1.38764 mA   1.92556 mW

    Transistor  Region         Vbe        Vce          Ib          Ic           Ie       Power
    Q1          active  662.587 mV  4.12179 V  6.67398 uA  1.38097 mA  -1.38764 mA  5.69650 mW

    Solved directly.

A part's voltage is its first node's minus its second's, and its current flows in at the first. A
transistor's currents flow into its pins. Negative power is power that's supplied.

A node other than ground that only one part is connected to, by however many of its pins, gets a
warning. It may be meant, as an open collector is, so the circuit is solved as written and the exit
code doesn't change.

    Warning: only R2 is connected to node bsae: is a name misspelled?

A transistor's emitter junction gets a warning if it's reverse-biased by over 5 V, since a real one
breaks down near 6 V. A diode or a collector junction gets one only beyond 1 kV.

    Warning: the emitter junction of Q1 is reverse-biased by 11.8812 V: breakdown isn't modeled

A balance that's found to be unstable, such as a flip-flop's midpoint, is printed with a warning too.
But **no warning doesn't mean stable.** Stability depends on capacitances and inductances, and the
check doesn't use their sizes. It misses oscillation, and can miss two unstable stages behind one
supply resistor.

| Exit code | Meaning |
|-|-|
| 0 | Solved |
| 1 | Refused: a bad line, a node with no conducting path to ground, a loop of voltage sources or inductors, or over 16 things that vary |
| 2 | A bad command line, or input or output failed |
| 3 | No steady state was found, nominally or at a corner, so no voltages are printed |
| 4 | Solved, but a part is over its rating, nominally or at a corner |

## Corners

A part with `tol`, `bfmin` or `bfmax` varies, and so does a temperature with three values. A corner
has each of them at its low or its high. Up to 16 may vary, and each one doubles the time that a run
takes. examples/corners.cir holds:

    * This stage looks fine, but saturates with a high-gain transistor
    VCC vcc 0 12
    RB  vcc b 200k
    RC  vcc c 510  tol=10% pmax=250m
    Q1  c b 0 npn  bf=200 bfmin=110 bfmax=450

After the nominal circuit's report, the command prints:

    Over the nominal circuit and 4 corners:

    Node      Lowest     Highest
    vcc    12.0000 V   12.0000 V
    b     702.367 mV  738.715 mV
    c     199.137 mV   9.14791 V

    Part  Lowest current  Highest current  Highest power
    VCC      -25.3879 mA      -6.27019 mA    -75.2422 mW
    RB        56.3064 uA       56.4882 uA     638.183 uW
    RC        6.21370 mA       25.3316 mA     294.536 mW

    Transistor  Lowest Vce  Highest Vce   Lowest Ic  Highest Ic  Highest power
    Q1          199.137 mV    9.14791 V  6.21370 mA  25.3316 mA     70.5100 mW

    At RC high, Q1 high: Q1's region is saturation
    At RC low, Q1 high: RC dissipates 294.536 mW, over its rating of 250.000 mW

Lowest and highest go by signed value. The last lines give each other region that a transistor
reaches, each part that's over its rating at a corner, and any new warning of a junction or of
instability.

But **a value can peak between corners,** where nothing is solved. A transistor's power does: it's
greatest with about half the supply across it, so above it's higher nominally than at any corner. So
there's one estimate, for each rated transistor that's over its rating neither nominally nor at a
corner. Of the nominal circuit and the corners, take the one with its largest Vce and the one with its
largest Ic, ignoring signs. If the greatest Vce × Ic on the straight line between those two points is
over the rating, the report ends with a line such as:

    Between corners: Q1 may dissipate 36.0000 mW, over its rating of 30.0000 mW

That's no overload, so it changes neither the tables nor the exit code. The estimate has limits:
- It can be too low, so **no such line doesn't mean safe.** It leaves out the power into the base, and
  the transistor may pass above the line, as it can when its supply or its load varies too, or peak
  beyond both ends.
- It can be too high, since no mix of values need put the transistor on the line. A latch jumps from
  one end to the other.
- Other parts get none, though a resistor's power can peak between corners too.

## The netlist

| Line | Constants, with their defaults |
|-|-|
| `Rname NODE NODE OHMS` | |
| `Cname NODE NODE FARADS` | |
| `Lname NODE NODE HENRIES` | |
| `Vname PLUS MINUS [DC] VOLTS` | |
| `Iname FROM TO [DC] AMPS`, which draws from FROM and feeds TO | |
| `Dname ANODE CATHODE [MODEL]` | `is=1e-14 n=1` |
| `Qname COLLECTOR BASE EMITTER npn`, or `pnp`, or a MODEL | `is=1e-14 bf=100 br=1`, and `vaf` for the Early effect |
| `.model MODEL D`, or `NPN`, or `PNP` | Those above. A part's own constants override its model's |
| `.temp CELSIUS`, or `.temp LOW NOMINAL HIGH` | 27. Plain numbers from -100 to 200, on one line at most |

- Any part or model may have a rating, as in `pmax=250m`.
- A resistor or source may have a tolerance, as in `tol=5%`. A transistor or its model may have a low
  gain `bfmin`, a high gain `bfmax`, or both.
- Ground is `0` or `gnd`. Case doesn't matter in names. `*` begins a comment line, and `;` a comment
  at the end of one. `.op` and `.end` are allowed, but unlike in SPICE there's no title line.
- A number may end in `f p n u m k meg g t`, and then in its unit (`V A ohm F H W`). `1M` is
  refused, since SPICE means milli by it and people mean mega. So is a current with a lower-case `a`
  straight after its number, which other simulators read as atto: write `100A` or `100e-18`, and not
  `100a`.
- A capacitor passes no steady current, so it's no path to ground: give the far end of an output
  capacitor its load. An electrolytic's plus goes to its first node if its voltage is positive.
- An inductor has no steady voltage, so a loop made only of inductors and voltage sources is refused,
  even two inductors in parallel. Put each winding's resistance in series with it.
- A capacitor's or an inductor's size has to be above zero, but changes no answer. Its power is 0 W,
  and it takes no `tol`.

Diodes follow Shockley's equation and transistors the Ebers-Moll model, with no series resistance
or breakdown. Constants are given for 27 °C. At T kelvin, with T0 = 300.15 and Vt = kT/q, junctions
use that Vt, and each `is` is multiplied by ((T/T0)^3 × exp((T/T0 − 1) × 1.11 / Vt))^(1/n), where a
transistor's n is 1. No other constant changes, not even the gain.

A junction is on once it injects 100 nA (0.42 V with the default `is`, at 27 °C). A transistor is in
`cutoff` with neither junction on, `active` with only the emitter's, `reverse-active` with only the
collector's, and in `saturation` with both. Where the emitter's junction is on, the collector's also
counts as on if what it injects, divided by `br`, is at least a tenth of what the emitter's injects,
divided by `bf`. With the default constants, that's below a Vce of about 179 mV at 27 °C. Leakage is
no part of what a junction injects.

## What's proved, checked and tested

The proofs begin after the netlist has been read, and end before the report is written. So where
something is proved to be found, or to be zero, it's only tested that the report then shows it. Nor
do they rule out a crash, an endless search, or giving up on a circuit that has an answer.

**Checked on every run.** An answer is dropped unless:
- The currents at each node add up, to within 1 fA plus a billionth of the largest of them.
- Ground is at 0 V, each voltage source has its voltage to within 1 pV plus a billionth, and each
  inductor has less than 1 pV.
- No power overflows.

**Proved of the answer:**
- The check keeps to those tolerances. No report is printed unless the nominal circuit and every
  corner have an answer that passed it. Nothing else goes to standard output, apart from `--help`.
- The answer is for the circuit as it was listed, at full supplies and with nothing added. Each
  part's currents are worked out from the answer's own voltages.
- A resistor follows Ohm's law, a current source passes its current, and a diode or a transistor
  passes what the program's equations for it give.
- A capacitor's current is exactly zero, and so is a capacitor's or an inductor's power.

**Proved of the wiring:**
- Wiring is refused exactly when a node has no conducting path to ground, or there's a loop of
  voltage sources, inductors or both. A capacitor or a current source is no path. A junction is one,
  even when it's off.
- The nodes that are blamed are exactly those with no such path. If there's a loop, one is named, and
  the parts that are named form that loop, with none to spare.
- The nodes that are found to have only one part are exactly those, other than ground, that do. Each
  is found once, in order, with that part.

**Proved of regions, ratings and corners:**
- Every transistor gets the one region whose definition fits what its junctions inject. None is
  saturated unless its collector's junction injects a forward current.
- Every part that's at least a millionth over its rating, nominally or at a corner, is found, for
  ratings from 1e-30 to 1e30 W. No part that's within its rating is. A run that prints its report
  ends as overloaded if one was found, and as solved otherwise, whatever is estimated between corners.
- An overload that's found at a corner gives the part's power at that corner.
- Each lowest and highest is what the nominal circuit or some corner gives when it's solved by
  itself, and none of them gives a value beyond it.
- No corner changes which nodes a part is on, or its rating.

**Only tested:**
- Reading the netlist. A sample with a character dropped, or a stray one put in, has to be refused or
  read differently, unless the change is to a capacitor's or an inductor's size.
- That such a size changes no answer. It's checked as it's read, and then thrown away.
- The formulas that the proofs take on trust: the diode's and the transistor's equations, the effect
  of temperature, a part's power, and the 32-digit arithmetic that voltages are worked out in. So it's
  only tested that a junction needs a forward bias to inject a forward current.
- That a voltage is right to its printed digits. A node that's held only by leakage can balance a
  volt from its answer, so the solver also waits until the voltages have stopped moving.
- That the corners are every mix of low and high, with the right values and nothing else changed.
- The regions and warnings at corners, which corner is named, and the estimates between corners. The
  tests draw circuits, edit the netlist for each corner, and compare the report with those of the
  edited netlists.
- The wording of the report and of refusals, the warnings, and the exit codes' numbers.
- That the solver finds an answer when there is one. It can miss, so **exit code 3 doesn't mean that
  the circuit has no steady state.** The tests draw power amplifiers, a fifth of which need the ramp,
  boards of thyristors and Schmitt triggers, many of which have to settle, and random circuits with
  and without resistors on their junctions. They're drawn from -100 to 200 °C too, and with
  capacitors and inductors. Active filters, which try the shunts, are drawn from -100 to 125 °C, and
  have to rest at their working points. Each answer is checked against separately written equations,
  and the printed currents have to add up at every node. A script solves circuits of up to 100,000
  parts, and one of 65,536 corners.
