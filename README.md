# bias

Finds where a circuit of resistors, sources, diodes and bipolar transistors rests with no signal
applied. It reports voltages, currents, each transistor's operating region, and any part that
dissipates more than its rating.

It uses Newton's method with limited junction steps. If that fails it ramps the supplies up from
zero, and if the ramp stalls where a latch snaps, it lets the circuit settle from there.

## Running it

    stet build
    tmp/main examples/amplifier.cir    # or give the netlist on standard input

That file holds:

    * A common-emitter stage with divider bias
    VCC vcc 0 12
    R1  vcc b 47k
    R2  b   0 10k
    RC  vcc c 4.7k  pmax=250m
    RE  e   0 1k
    Q1  c b e small
    .model small npn (bf=200 vaf=100 pmax=500m)

and the command prints:

    Node    Voltage
    vcc   12.0000 V
    b     2.05023 V
    c     5.50944 V
    e     1.38764 V

    Part    Voltage      Current        Power
    VCC   12.0000 V  -1.59267 mA  -19.1120 mW
    R1    9.94977 V   211.697 uA   2.10634 mW
    R2    2.05023 V   205.023 uA   420.345 uW
    RC    6.49056 V   1.38097 mA   8.96328 mW
    RE    1.38764 V   1.38764 mA   1.92556 mW

    Transistor  Region         Vbe        Vce          Ib          Ic           Ie       Power
    Q1          active  662.587 mV  4.12179 V  6.67398 uA  1.38097 mA  -1.38764 mA  5.69650 mW

    Solved directly.

A part's voltage is its first node's minus its second's, and its current flows in at the first. A
transistor's currents flow into its pins. Negative power is power that's supplied.

A node other than ground that only one part is connected to, by however many of its pins, gets a
warning. It may be meant, as an open collector is, so the circuit is solved as written and the exit
code doesn't change.

    Warning: only R2 is connected to node bsae: is a name misspelled?

A balance that's found to be unstable, such as a flip-flop's midpoint, is printed with a warning too.
But **no warning doesn't mean stable.** Stability depends on capacitances that the netlist doesn't
give. The check misses oscillation, and can miss two unstable stages behind one supply resistor.

| Exit code | Meaning |
|-|-|
| 0 | Solved |
| 1 | Refused: a bad line, a node with no conducting path to ground, or a loop of voltage sources |
| 2 | A bad command line, or input or output failed |
| 3 | No steady state was found, so no voltages are printed |
| 4 | Solved, but a part is over its rating |

## The netlist

| Line | Constants, with their defaults |
|-|-|
| `Rname NODE NODE OHMS` | |
| `Vname PLUS MINUS [DC] VOLTS` | |
| `Iname FROM TO [DC] AMPS`, which draws from FROM and feeds TO | |
| `Dname ANODE CATHODE [MODEL]` | `is=1e-14 n=1` |
| `Qname COLLECTOR BASE EMITTER npn`, or `pnp`, or a MODEL | `is=1e-14 bf=100 br=1`, and `vaf` for the Early effect |
| `.model MODEL D`, or `NPN`, or `PNP` | Those above. A part's own constants override its model's |

- Any part or model may have a rating, as in `pmax=250m`.
- Ground is `0` or `gnd`. Case doesn't matter in names. `*` begins a comment line, and `;` a comment
  at the end of one. `.op` and `.end` are allowed, but unlike in SPICE there's no title line.
- A number may end in `f p n u m k meg g t`, and then in its unit (`V A ohm W`). `1M` is refused,
  since SPICE means milli by it and people mean mega. So is a current with a lower-case `a` straight
  after its number, which other simulators read as atto: write `100A` or `100e-18`, and not `100a`.
- Leave capacitors out, and list an inductor as a source of 0 V.

Diodes follow Shockley's equation and transistors the Ebers-Moll model, at 27 °C, with no series
resistance or breakdown. A junction is on once it injects 100 nA (0.42 V with the default `is`). A
transistor is in `cutoff` with neither junction on, `active` with only the emitter's,
`reverse-active` with only the collector's, and in `saturation` with both. Where the emitter's
junction is on, the collector's also counts as on if what it injects, divided by `br`, is at least a
tenth of what the emitter's injects, divided by `bf`. With the default constants, that's below a Vce
of about 179 mV. Leakage is no part of what a junction injects.

## What's proved, checked and tested

The proofs are about calls that return, so they don't rule out a panic or an endless search. They
begin at the circuit that the netlist's reader returns, and end at the values that the report is
worded from.

**Checked on every run:** the currents at each node add up to within 1 fA plus a billionth of the
largest of them, ground is at 0 V, each voltage source has its voltage to within 1 pV plus a
billionth, and no power overflows. An answer that fails this check is dropped. It's proved that:
- The check keeps to those tolerances, and nothing but the report of an answer that passed it goes
  to standard output, apart from `--help`.
- That answer is for the circuit as it was listed, at full supplies and with nothing added. It has
  one reading for each part, taken at the answer's own voltages.
- A resistor's current follows Ohm's law, and a current source passes its current. A diode's or a
  transistor's currents are what the device equations give, but those equations are only tested, as
  is the 32-digit arithmetic that they and the voltage across a part are worked out in.

**Proved:**
- The solver refuses a circuit's wiring exactly when a node has no conducting path to ground, or
  there's a loop of voltage sources.
- The nodes that it blames are exactly those with no such path. If there's a loop it names one, and
  the sources that it names form that loop, with none to spare.
- The nodes that are found to have only one part are exactly those, other than ground, that do. Each
  is found once, in order, with that part. That each then gets its warning is only tested.
- Every transistor gets a region, and the currents that its junctions inject fit that region's
  definition and no other. None is saturated unless its collector's junction injects a forward
  current. Working out those currents is only tested, as is that they take a forward bias.
- Every part that's a millionth over its rating is found, for ratings from 1e-30 to 1e30 W, and no
  part that's within its rating is. A run that prints its report counts as solved if none was found,
  and as overloaded otherwise. Working out the power is only tested.

**Only tested:**
- Reading the netlist. A sample with a character dropped, or a stray one put in, has to
  be refused or read differently.
- That a voltage is right to its printed digits. A node that's held only by leakage can balance a
  volt from its answer, so the solver also waits until the voltages have stopped moving.
- The wording of the report and of refusals, the warnings, and the exit codes' numbers.
- That the solver finds an answer when there is one. The tests draw power amplifiers, a fifth of
  which need the ramp, boards of thyristors and Schmitt triggers, many of which have to settle, and
  random circuits with and without resistors on their junctions. Each answer is checked against
  separately written equations, and the printed currents have to add up at every node. A script
  solves circuits of up to 100,000 parts.
