# bias

Finds where a circuit of resistors, sources, diodes and bipolar transistors rests with no signal
applied. It reports voltages, currents, each transistor's operating region, and any part that
dissipates more than its rating.

It uses Newton's method with limited junction steps. If that fails it ramps the supplies up from
zero, and if the ramp stalls where a latch snaps, it lets the circuit settle from there.

## Running it

    stet build
    tmp/main examples/amplifier.cir    # or give the netlist on standard input

That file holds:

    * A common-emitter stage with divider bias
    VCC vcc 0 12
    R1  vcc b 47k
    R2  b   0 10k
    RC  vcc c 4.7k  pmax=250m
    RE  e   0 1k
    Q1  c b e small
    .model small npn (bf=200 vaf=100 pmax=500m)

and the command prints:

    Node    Voltage
    vcc   12.0000 V
    b     2.05023 V
    c     5.50944 V
    e     1.38764 V

    Part    Voltage      Current        Power
    VCC   12.0000 V  -1.59267 mA  -19.1120 mW
    R1    9.94977 V   211.697 uA   2.10634 mW
    R2    2.05023 V   205.023 uA   420.345 uW
    RC    6.49056 V   1.38097 mA   8.96328 mW
    RE    1.38764 V   1.38764 mA   1.92556 mW

    Transistor  Region         Vbe        Vce          Ib          Ic           Ie       Power
    Q1          active  662.587 mV  4.12179 V  6.67398 uA  1.38097 mA  -1.38764 mA  5.69650 mW

    Solved directly.

A part's voltage is its first node's minus its second's, and its current flows in at the first. A
transistor's currents flow into its pins. Negative power is power that's supplied.

| Exit code | Meaning |
|-|-|
| 0 | Solved |
| 1 | Refused: a bad line, a node with no conducting path to ground, or a loop of voltage sources |
| 2 | A bad command line, or input or output failed |
| 3 | No steady state was found, so no voltages are printed |
| 4 | Solved, but a part is over its rating |

## The netlist

| Line | Constants, with their defaults |
|-|-|
| `Rname NODE NODE OHMS` | |
| `Vname PLUS MINUS [DC] VOLTS` | |
| `Iname FROM TO [DC] AMPS`, which draws from FROM and feeds TO | |
| `Dname ANODE CATHODE [MODEL]` | `is=1e-14 n=1` |
| `Qname COLLECTOR BASE EMITTER npn`, or `pnp`, or a MODEL | `is=1e-14 bf=100 br=1`, and `vaf` for the Early effect |
| `.model MODEL D`, or `NPN`, or `PNP` | Those above. A part's own constants override its model's |

- Any part or model may have a rating, as in `pmax=250m`.
- Ground is `0` or `gnd`. Case doesn't matter in names. `*` begins a comment line, and `;` a comment
  at the end of one. `.op` and `.end` are allowed, but unlike in SPICE there's no title line.
- A number may end in `f p n u m k meg g t`, and then in its unit (`V A ohm W`). `1M` is refused,
  since SPICE means milli by it and people mean mega.
- Leave capacitors out, and list an inductor as a source of 0 V.

Diodes follow Shockley's equation and transistors the Ebers-Moll model, at 27 °C, with no series
resistance or breakdown. A junction is on once it injects 100 nA (0.42 V with the default `is`). A
transistor is in `cutoff` with neither junction on, `active` with only the emitter's,
`reverse-active` with only the collector's, and in `saturation` with both.

## What's proved, checked and tested

Proved, for calls that return:
- The nodes that are found to be floating are exactly those with no conducting path to ground.
- The search for a loop of voltage sources never misses one. That the sources it names do form a
  loop is only tested.
- Every transistor gets a region, and the currents that its junctions inject fit that region's
  definition and no other. Working out those currents is only tested.
- A power that's within its rating is never called too high, and one that's a millionth over always
  is, for ratings from 1e-30 to 1e30 W. Working out the power is only tested.

Checked on every run: the currents at each node add up to within 1 fA plus a billionth of the
largest of them, and each voltage source has its voltage. It's proved that there's
no operating point to report without passing that check. The check's arithmetic is only tested.

Only tested: reading the netlist, the device equations, the warnings, what's printed with which exit
code, and that the solver finds an answer when there is one. Random circuits are checked against
separately written equations, and a script solves circuits of up to 100,000 parts.
