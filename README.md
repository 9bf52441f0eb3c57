# bias

`bias` is a command that finds where a circuit rests with no signal applied. You might use it to
check an amplifier's bias before you build it. You list the resistors, capacitors, inductors,
sources, diodes and bipolar transistors in a text file, which is called a netlist. The command
reports the voltages, the currents, each transistor's operating region, and any part that dissipates
more than its rating. It can also check every corner of tolerance, gain and temperature.

Read [its limits](#limits) before you rely on a report.

## Running it

In this folder, build the command, and then give it a netlist:

    stet build
    tmp/main examples/amplifier.cir

If you name no file, it reads standard input. This file holds a part on each line, with its name, the
nodes that it joins, and its value or its model:

    * A common-emitter stage with divider bias
    VCC vcc 0 12
    R1  vcc b 47k
    R2  b   0 10k
    RC  vcc c 4.7k  pmax=250m
    RE  e   0 1k
    Q1  c b e small
    .model small npn (bf=200 vaf=100 pmax=500m)

and the command prints:

    Node    Voltage
    vcc   12.0000 V
    b     2.05023 V
    c     5.50944 V
    e     1.38764 V

    Part    Voltage      Current        Power
    VCC   12.0000 V  -1.59267 mA  -19.1120 mW
    R1    9.94977 V   211.697 uA   2.10634 mW
    R2    2.05023 V   205.023 uA   420.345 uW
    RC    6.49056 V   1.38097 mA   8.96328 mW
    RE    1.38764 V   1.38764 mA   1.92556 mW

    Transistor  Region         Vbe        Vce          Ib          Ic           Ie       Power
    Q1          active  662.587 mV  4.12179 V  6.67398 uA  1.38097 mA  -1.38764 mA  5.69650 mW

    Solved directly.

A part's voltage is its first node's minus its second's, and its current flows in at the first. A
transistor's currents flow into its pins. Negative power is power that's supplied.

The exit code says how the run ended.

| Exit code | Meaning |
|-|-|
| 0 | The circuit was solved. |
| 1 | The netlist was refused. It has a bad line, a node with no conducting path to ground, a loop of voltage sources or inductors, or over 16 things that vary. |
| 2 | The command line was wrong, or input or output failed. |
| 3 | No steady state was found, nominally or at a corner, so no voltages are printed. |
| 4 | The circuit was solved, but a part is over its rating, nominally or at a corner. |

## The netlist

Each line has one of these forms. Constants go at its end, as NAME=VALUE.

| Line | Constants, with their defaults |
|-|-|
| `Rname NODE NODE OHMS` | |
| `Cname NODE NODE FARADS` | |
| `Lname NODE NODE HENRIES` | |
| `Vname PLUS MINUS [DC] VOLTS` | |
| `Iname FROM TO [DC] AMPS`, which draws from FROM and feeds TO | |
| `Dname ANODE CATHODE [MODEL]` | `is=1e-14 n=1` |
| `Qname COLLECTOR BASE EMITTER npn`, or `pnp`, or a MODEL | `is=1e-14 bf=100 br=1`, and `vaf` for the Early effect |
| `.model MODEL D`, or `NPN`, or `PNP` | It takes those above. A part's own constants override its model's. |
| `.temp CELSIUS`, or `.temp LOW NOMINAL HIGH` | The default is 27. There may be one such line, of plain numbers from -100 to 200. |

- Any part or model may have a rating, as in `pmax=250m`.
- A resistor or source may have a tolerance, as in `tol=5%`. A transistor or its model may have a low
  gain `bfmin`, a high gain `bfmax`, or both.
- Ground is `0` or `gnd`. Case doesn't matter in names. `*` begins a comment line, and `;` a comment
  at the end of one. `.op` and `.end` are allowed, but unlike in SPICE there's no title line.
- A number may end in `f p n u m k meg g t`, and then in its unit (`V A ohm F H W`). `1M` is
  refused, since SPICE means milli by it and people mean mega. So is a current with a lower-case `a`
  straight after its number, which other simulators read as atto: write `100A` or `100e-18`, and not
  `100a`.
- A capacitor passes no steady current, so it's no path to ground: give the far end of an output
  capacitor its load. An electrolytic's plus goes to its first node if its voltage is positive.
- An inductor has no steady voltage, so a loop made only of inductors and voltage sources is refused,
  even two inductors in parallel. Put each winding's resistance in series with it.
- A capacitor's or an inductor's size has to be above zero, but changes no answer. Its power is 0 W,
  and it takes no `tol`.

## Warnings

A report may have four kinds of warning. None of them changes the exit code.

- A node other than ground gets one if only one part is connected to it, by however many of its pins.
  That may be meant, as an open collector is, so the circuit is solved as written.
- Any junction gets one if it carries over 1 kA, or is reverse-biased by over 1 kV.
- A transistor's emitter junction gets one if it's reverse-biased by over 5 V, since a real one breaks
  down near 6 V.
- A balance gets one if it's found to be unstable, as a flip-flop's midpoint is.

They look like this:

    Warning: only R2 is connected to node bsae: is a name misspelled?
    Warning: the emitter junction of Q1 is reverse-biased by 11.8812 V: breakdown isn't modeled

## Corners

A part with `tol`, `bfmin` or `bfmax` varies, and so does a temperature with three values. A corner
has each of them at its low or its high. The nominal circuit is the one with the values as listed.
For an example, run `tmp/main examples/corners.cir`. That file holds:

    * This stage looks fine, but saturates with a high-gain transistor
    VCC vcc 0 12
    RB  vcc b 200k
    RC  vcc c 510  tol=10% pmax=250m
    Q1  c b 0 npn  bf=200 bfmin=110 bfmax=450

After the nominal circuit's report, the command prints:

    Over the nominal circuit and 4 corners:

    Node      Lowest     Highest
    vcc    12.0000 V   12.0000 V
    b     702.367 mV  738.715 mV
    c     199.137 mV   9.14791 V

    Part  Lowest current  Highest current  Highest power
    VCC      -25.3879 mA      -6.27019 mA    -75.2422 mW
    RB        56.3064 uA       56.4882 uA     638.183 uW
    RC        6.21370 mA       25.3316 mA     294.536 mW

    Transistor  Lowest Vce  Highest Vce   Lowest Ic  Highest Ic  Highest power
    Q1          199.137 mV    9.14791 V  6.21370 mA  25.3316 mA     70.5100 mW

    At RC high, Q1 high: Q1's region is saturation
    At RC low, Q1 high: RC dissipates 294.536 mW, over its rating of 250.000 mW

Lowest and highest go by signed value. The last lines give each other region that a transistor
reaches, each part that's over its rating at a corner, and any new warning of a junction or of
instability.

A transistor's power can peak between corners. It's greatest with about half the supply across it, so
above it's higher nominally than at any corner. So the command makes an estimate for each rated
transistor that's over its rating neither nominally nor at a corner. Of the nominal circuit and the
corners, it takes the one with the largest Vce and the one with the largest Ic. Signs are ignored in
choosing those two points, but are kept along the straight line between them. If the greatest
Vce × Ic on that line is over the rating, the report ends with a line such as:

    Between corners: Q1 may dissipate 36.0000 mW, over its rating of 30.0000 mW

That's no overload, so it changes neither the tables nor the exit code.

## How a circuit is solved

Diodes follow Shockley's equation and transistors the Ebers-Moll model. Constants are given for
27 °C. At T kelvin, with T0 = 300.15 and Vt = kT/q, junctions use that Vt, and each `is` is multiplied
by ((T/T0)^3 × exp((T/T0 − 1) × 1.11 / Vt))^(1/n), where a transistor's n is 1. No other
constant changes, not even the gain.

A junction is on once it injects 100 nA (0.42 V with the default `is`, at 27 °C). A transistor is in
`cutoff` with neither junction on, `active` with only the emitter's, `reverse-active` with only the
collector's, and in `saturation` with both. Where the emitter's junction is on, the collector's also
counts as on if what it injects, divided by `br`, is at least a tenth of what the emitter's injects,
divided by `bf`. With the default constants, that's below a Vce of about 179 mV at 27 °C. Leakage is
no part of what a junction injects.

The command tries four methods in this order, and the report says which one worked.

1. It solves the circuit directly, by Newton's method with limited junction steps.
2. It ramps the supplies up from zero.
3. It lets the circuit settle from where the ramp stalled, as a ramp does where a latch snaps.
4. It puts a resistor across each junction, and eases those shunts away. Active filters often need this.

## Limits

**A report may not show what a real circuit would do.**
- A circuit may have a second stable state, and the report doesn't say so. A band-gap reference with a
  weak start-up resistor is shown working, though a real one could stick.
- A report with no warning of instability may still be of an unstable balance. Stability depends on
  capacitances and inductances, and the check doesn't use their sizes, so it misses oscillation.
- Two unstable stages can hide each other if any resistor joins them, whether or not it's in their
  supply.
- Junctions have no series resistance and no breakdown. So a Zener that's listed as a diode just
  blocks, with no warning below 1 kV.

**A value can peak between corners,** where nothing is solved.
- Only a transistor's power is estimated there, though a resistor's can peak too.
- The estimate can be too low, so a report without one doesn't mean that the transistor is safe. It
  leaves out the power into the base. The transistor may also pass above the line, as it can when its
  supply or its load varies too, or peak beyond both ends.
- The estimate can be too high, since no mix of values need put the transistor on the line. A latch
  jumps from one end to the other.

**A run can be slow, or find no answer.**
- Up to 16 things may vary, and each one doubles the time that a run takes. Many corners can take many
  minutes, and nothing is printed meanwhile.
- Getting as far as the shunts takes some seconds for a filter of three op-amps, and as long again at
  each corner.
- The solver can miss an answer, so exit code 3 doesn't mean that the circuit has no steady state.

## What's proved, checked and tested

The proofs begin after the netlist has been read, and end before the report is written. So where
something is proved to be found, or to be zero, it's only tested that the report then shows it. Nor
do they rule out a crash, an endless search, or giving up on a circuit that has an answer.

**Every answer is checked as the command runs,** and is dropped unless all of these hold:
- The currents at each node add up, to within 1 fA plus a billionth of the largest of them.
- Ground is at 0 V, each voltage source has its voltage to within 1 pV plus a billionth, and each
  inductor has less than 1 pV.
- No power overflows.

**These are proved of the answer:**
- The check keeps to those tolerances. No report is printed unless the nominal circuit and every
  corner have an answer that passed it. Nothing else goes to standard output, apart from `--help`.
- The answer is for the circuit as it was listed, at full supplies and with nothing added. Each
  part's currents are worked out from the answer's own voltages.
- A resistor follows Ohm's law, a current source passes its current, and a diode or a transistor
  passes what the program's equations for it give.
- A capacitor's current is exactly zero, and so is a capacitor's or an inductor's power.

**These are proved of the wiring:**
- Wiring is refused exactly when a node has no conducting path to ground, or there's a loop of
  voltage sources, inductors or both. A capacitor or a current source is no path. A junction is one,
  even when it's off.
- The nodes that are blamed are exactly those with no such path. If there's a loop, one is named, and
  the parts that are named form that loop, with none to spare.
- The nodes that are found to have only one part are exactly those, other than ground, that do. Each
  is found once, in order, with that part.

**These are proved of regions, ratings and corners:**
- Every transistor gets the one region whose definition fits what its junctions inject. None is
  saturated unless its collector's junction injects a forward current.
- Every part that's at least a millionth over its rating, nominally or at a corner, is found, for
  ratings from 1e-30 to 1e30 W. No part that's within its rating is. A run that prints its report
  ends as overloaded if one was found, and as solved otherwise, whatever is estimated between corners.
- An overload that's found at a corner gives the part's power at that corner.
- Each lowest and highest is what the nominal circuit or some corner gives when it's solved by
  itself, and none of them gives a value beyond it.
- No corner changes which nodes a part is on, or its rating.

**The rest is only tested:**
- Reading the netlist is tested. A sample with a character dropped, or a stray one put in, has to be
  refused or read differently, unless the change is to a capacitor's or an inductor's size.
- Tests show that such a size changes no answer. It's checked as it's read, and then thrown away.
- The proofs take some formulas on trust: the diode's and the transistor's equations, the effect of
  temperature, a part's power, and the 32-digit arithmetic that voltages are worked out in. So it's
  only tested that a junction needs a forward bias to inject a forward current.
- Tests show that a voltage is right to its printed digits. A node that's held only by leakage can
  balance a volt from its answer, so the solver also waits until the voltages have stopped moving.
- Tests show that the corners are every mix of low and high, with the right values and nothing else
  changed.
- The regions and warnings at corners, which corner is named, and the estimates between corners are
  tested. The tests draw circuits, edit the netlist for each corner, and compare the report with those
  of the edited netlists.
- The wording of the report and of refusals, the warnings, and the exit codes' numbers are tested.
- Whether the solver finds an answer is tested on random circuits. The tests draw power amplifiers, a
  fifth of which need the ramp, boards of thyristors and Schmitt triggers, many of which have to
  settle, and circuits with and without resistors on their junctions. They're drawn from -100 to
  200 °C too, and with capacitors and inductors. Active filters, which try the shunts, are drawn from
  -100 to 125 °C, and have to rest at their working points. Each answer is checked against separately
  written equations, and the printed currents have to add up at every node.
- A script solves circuits of up to 100,000 parts, and one of 65,536 corners.

To check all of this, run `stet prove --thorough`, and then `stet test --thorough --scripts`. A
module's tests are beside it in src/, the whole command's are in src/command/ by subject, and the
scripts are in test/. NOTES.md has the finer rules that this page leaves out.
