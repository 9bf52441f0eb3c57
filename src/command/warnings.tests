// The warnings, in the nominal report and at the corners.

import server/scenarios { CommandResult, run_command }
import ../main { divider, refusal, with_tool }

test "a misspelled node is solved as written, with a warning" with scenarios {
  input = """
    VCC vcc 0 12
    R1 vcc base 47k
    R2 bsae 0 10k
    RC vcc c 4.7k
    RE e 0 1k
    Q1 c base e npn
    """
  stdout = """
    Node    Voltage
    vcc   12.0000 V
    base  2.93008 V
    bsae        0 V
    c     2.32095 V
    e     2.25235 V

    Part    Voltage      Current        Power
    VCC   12.0000 V  -2.25235 mA  -27.0282 mW
    R1    9.06992 V   192.977 uA   1.75028 mW
    R2          0 V          0 A          0 W
    RC    9.67905 V   2.05937 mA   19.9328 mW
    RE    2.25235 V   2.25235 mA   5.07308 mW

    Transistor      Region         Vbe         Vce          Ib          Ic           Ie       Power
    Q1          saturation  677.734 mV  68.5993 mV  192.977 uA  2.05937 mA  -2.25235 mA  272.059 uW

    Warning: only R2 is connected to node bsae: is a name misspelled?

    Solved directly.

    """
  with_tool(() => {
    expect run_command("", input: input) == CommandResult { stdout }
  })
}

test "lone nodes are warned of first and in order, and leave the exit code alone" with scenarios {
  input = """
    V1 hv 0 1.2k
    R1 hv gnd 1meg pmax=1
    D1 0 hv
    V2 Spare 0 5
    R2 hv out, 10k
    """
  stdout = """
    Node      Voltage
    hv     1.20000 kV
    Spare   5.00000 V
    out,   1.20000 kV

    Part      Voltage      Current       Power
    V1     1.20000 kV  -1.20000 mA  -1.44000 W
    R1     1.20000 kV   1.20000 mA   1.44000 W
    D1    -1.20000 kV  -1.20001 nA  1.44001 uW
    V2      5.00000 V          0 A         0 W
    R2            0 V          0 A         0 W

    Over its rating      Power     Rating
    R1               1.44000 W  1.00000 W

    Warning: only V2 is connected to node Spare: is a name misspelled?
    Warning: only R2 is connected to node out,: is a name misspelled?
    Warning: a junction of D1 is reverse-biased by 1.20000 kV: breakdown isn't modeled

    Solved directly.

    """
  with_tool(() => {
    expect run_command("", input: input) == CommandResult { exit_code: 4, stdout }
  })
}

test "a part counts once on a node, and ground is never a lone node" with scenarios {
  input = """
    V1 p m 5
    R1 p Mid 1k
    R2 MID m 1k
    R3 mid 0 1k
    Q1 x x m npn
    """
  stdout = """
    Node     Voltage
    p      2.50000 V
    m     -2.50000 V
    Mid          0 V
    x     -2.50000 V

    Part    Voltage      Current        Power
    V1    5.00000 V  -2.50000 mA  -12.5000 mW
    R1    2.50000 V   2.50000 mA   6.25000 mW
    R2    2.50000 V   2.50000 mA   6.25000 mW
    R3          0 V          0 A          0 W

    Transistor  Region  Vbe  Vce   Ib   Ic   Ie  Power
    Q1          cutoff  0 V  0 V  0 A  0 A  0 A    0 W

    Warning: only Q1 is connected to node x: is a name misspelled?

    Solved directly.

    """
  with_tool(() => {
    expect run_command("", input: input) == CommandResult { stdout }
  })
}

test "a run that prints no voltages doesn't warn of a lone node" with scenarios {
  with_tool(() => {
    expect run_command("", input: "I1 0 a 1e200\nR1 a 0 1e200\nV1 spare 0 1") == CommandResult {
      exit_code: 3,
      stderr: "bias: no steady state was found: ramping the supplies stopped at 0.0%\n",
    }

    expect run_command("", input: divider + "R3 x y 1k")
      == refusal("no conducting path to ground from nodes x, y")
  })
}

test "a junction that's overdriven only at a corner is named" with scenarios {
  input = """
    V1 a 0 1 tol=5%
    D1 a 0
    R1 a spare 1k
    """
  stdout = """
    Node     Voltage
    a      1.00000 V
    spare  1.00000 V

    Part    Voltage     Current       Power
    V1    1.00000 V  -617.825 A  -617.825 W
    D1    1.00000 V   617.825 A   617.825 W
    R1          0 V         0 A         0 W

    Warning: only R1 is connected to node spare: is a name misspelled?

    Solved directly.

    Over the nominal circuit and 2 corners:

    Node       Lowest    Highest
    a      950.000 mV  1.05000 V
    spare  950.000 mV  1.05000 V

    Part  Lowest current  Highest current  Highest power
    V1       -4.26981 kA       -89.3968 A     -84.9270 W
    D1         89.3968 A       4.26981 kA     4.48330 kW
    R1               0 A              0 A            0 W

    At V1 high: a junction of D1 carries 4.26981 kA: is a series resistor missing?

    """
  with_tool(() => {
    expect run_command("", input: input) == CommandResult { stdout }
  })
}

test "an emitter junction that would break down gets a warning" with scenarios {
  input = """
    * Q1 is held off by the negative rail, and Q2 by the positive one
    VCC vcc 0 12
    VEE vee 0 -12
    RB1 vee b1 10k
    RC1 vcc c1 1k
    Q1 c1 b1 0 npn
    RB2 vcc b2 10k
    RC2 vee c2 1k
    Q2 c2 b2 0 pnp
    RD1 b1 0 1meg
    RD2 b2 0 10k
    RL1 c1 0 10k
    RL2 c2 0 10k
    """
  stdout = """
    Node     Voltage
    vcc    12.0000 V
    vee   -12.0000 V
    b1    -11.8812 V
    c1     10.9091 V
    b2     6.00000 V
    c2    -10.9091 V

    Part      Voltage      Current        Power
    VCC     12.0000 V  -1.69091 mA  -20.2909 mW
    VEE    -12.0000 V   1.10279 mA  -13.2335 mW
    RB1   -118.812 mV  -11.8812 uA   1.41163 uW
    RC1     1.09091 V   1.09091 mA   1.19008 mW
    RB2     6.00000 V   600.000 uA   3.60000 mW
    RC2    -1.09091 V  -1.09091 mA   1.19008 mW
    RD1    -11.8812 V  -11.8812 uA   141.163 uW
    RD2     6.00000 V   600.000 uA   3.60000 mW
    RL1     10.9091 V   1.09091 mA   11.9008 mW
    RL2    -10.9091 V  -1.09091 mA   11.9008 mW

    Transistor  Region         Vbe         Vce           Ib           Ic           Ie       Power
    Q1          cutoff  -11.8812 V   10.9091 V  -34.6816 pA   22.8003 pA   11.8813 pA  660.789 pW
    Q2          cutoff   6.00000 V  -10.9091 V   22.9192 pA  -16.9191 pA  -6.00010 pA  322.087 pW

    Warning: the emitter junction of Q1 is reverse-biased by 11.8812 V: breakdown isn't modeled
    Warning: the emitter junction of Q2 is reverse-biased by 6.00000 V: breakdown isn't modeled

    Solved directly.

    """
  with_tool(() => {
    expect run_command("", input: input) == CommandResult { stdout }
  })
}

test "an emitter junction that would break down only at a corner is named" with scenarios {
  input = """
    VCC vcc 0 12
    VB off 0 -5 tol=10%
    RB off b 1k
    RD b 0 100k
    RC vcc c 1k
    RL c 0 10k
    Q1 c b 0 npn
    """
  stdout = """
    Node     Voltage
    vcc    12.0000 V
    off   -5.00000 V
    b     -4.95050 V
    c      10.9091 V

    Part      Voltage      Current        Power
    VCC     12.0000 V  -1.09091 mA  -13.0909 mW
    VB     -5.00000 V   49.5050 uA  -247.525 uW
    RB    -49.5050 mV  -49.5050 uA   2.45074 uW
    RD     -4.95050 V  -49.5050 uA   245.074 uW
    RC      1.09091 V   1.09091 mA   1.19008 mW
    RL      10.9091 V   1.09091 mA   11.9008 mW

    Transistor  Region         Vbe        Vce           Ib          Ic          Ie       Power
    Q1          cutoff  -4.95050 V  10.9091 V  -20.8202 pA  15.8696 pA  4.95060 pA  276.193 pW

    Solved directly.

    Over the nominal circuit and 2 corners:

    Node      Lowest     Highest
    vcc    12.0000 V   12.0000 V
    off   -5.50000 V  -4.50000 V
    b     -5.44554 V  -4.45545 V
    c      10.9091 V   10.9091 V

    Part  Lowest current  Highest current  Highest power
    VCC      -1.09091 mA      -1.09091 mA    -13.0909 mW
    VB        44.5545 uA       54.4555 uA    -200.495 uW
    RB       -54.4555 uA      -44.5545 uA     2.96540 uW
    RD       -54.4554 uA      -44.5545 uA     296.540 uW
    RC        1.09091 mA       1.09091 mA     1.19008 mW
    RL        1.09091 mA       1.09091 mA     11.9008 mW

    Transistor  Lowest Vce  Highest Vce   Lowest Ic  Highest Ic  Highest power
    Q1           10.9091 V    10.9091 V  15.3745 pA  16.3646 pA     297.292 pW

    At VB high: the emitter junction of Q1 is reverse-biased by 5.44554 V: breakdown isn't modeled

    """
  with_tool(() => {
    expect run_command("", input: input) == CommandResult { stdout }
  })
}

test "a run that prints no voltages doesn't warn of an emitter junction" with scenarios {
  overdriven = "V1 a 0 100\nD1 a 0\n"
  with_tool(() => {
    expect run_command("", input: overdriven + "Q1 a 0 a npn") == run_command("", input: overdriven)
  })
}

test "the kinds of warning come in one order" with scenarios {
  input = """
    * One of each warning
    V1 top 0 5
    R1 top c1 1k
    R2 top c2 1k
    R3 c1 b2 10k
    R4 c2 b1 10k
    Q1 c1 b1 0 npn
    Q2 c2 b2 0 npn
    V2 off 0 9
    Q3 off 0 off npn
    V3 hv 0 1.3k
    D1 0 hv
    R5 top tpo 1k
    """
  stdout = """
    Node     Voltage
    top    5.00000 V
    c1     1.07847 V
    c2     1.07847 V
    b2    690.205 mV
    b1    690.205 mV
    off    9.00000 V
    hv    1.30000 kV
    tpo    5.00000 V

    Part      Voltage      Current        Power
    V1      5.00000 V  -7.84305 mA  -39.2153 mW
    R1      3.92153 V   3.92153 mA   15.3784 mW
    R2      3.92153 V   3.92153 mA   15.3784 mW
    R3     388.270 mV   38.8270 uA   15.0753 uW
    R4     388.270 mV   38.8270 uA   15.0753 uW
    V2      9.00000 V  -18.0101 pA  -162.091 pW
    V3     1.30000 kV  -1.30001 nA  -1.69001 uW
    D1    -1.30000 kV  -1.30001 nA   1.69001 uW
    R5            0 V          0 A          0 W

    Transistor  Region         Vbe        Vce           Ib          Ic           Ie       Power
    Q1          active  690.205 mV  1.07847 V   38.8270 uA  3.88270 mA  -3.92153 mA  4.21419 mW
    Q2          active  690.205 mV  1.07847 V   38.8270 uA  3.88270 mA  -3.92153 mA  4.21419 mW
    Q3          cutoff  -9.00000 V        0 V  -18.0101 pA  9.01000 pA   9.00010 pA  162.091 pW

    Warning: only R5 is connected to node tpo: is a name misspelled?
    Warning: a junction of D1 is reverse-biased by 1.30000 kV: breakdown isn't modeled
    Warning: the emitter junction of Q3 is reverse-biased by 9.00000 V: breakdown isn't modeled
    Warning: this balance is unstable: positive feedback would tip the circuit into another state

    Solved directly.

    """
  with_tool(() => {
    expect run_command("", input: input) == CommandResult { stdout }
  })
}

test "at the corners, warnings keep that order, and follow the overloads" with scenarios {
  input = """
    * Each warning comes only at a corner
    V1 top 0 5
    R1 top c1 1k
    R2 top c2 1k
    R3 c1 b2 98k
    R4 c2 b1 98k
    Q1 c1 b1 0 npn
    Q2 c2 b2 0 npn
    V2 off 0 4.9 tol=5%
    R5 off 0 1k pmax=25m
    Q3 off 0 off npn
    V3 hv 0 990 tol=5%
    D1 0 hv
    .temp -100 150 200
    """
  stdout = """
    Node     Voltage
    top    5.00000 V
    c1     2.69603 V
    c2     2.69603 V
    b2    461.211 mV
    b1    461.211 mV
    off    4.90000 V
    hv     990.000 V

    Part     Voltage      Current        Power
    V1     5.00000 V  -4.60795 mA  -23.0397 mW
    R1     2.30397 V   2.30397 mA   5.30830 mW
    R2     2.30397 V   2.30397 mA   5.30830 mW
    R3     2.23481 V   22.8042 uA   50.9632 uW
    R4     2.23481 V   22.8042 uA   50.9632 uW
    V2     4.90000 V  -4.90001 mA  -24.0100 mW
    R5     4.90000 V   4.90000 mA   24.0100 mW
    V3     990.000 V  -8.31937 nA  -8.23617 uW
    D1    -990.000 V  -8.31937 nA   8.23617 uW

    Transistor  Region         Vbe        Vce           Ib          Ic           Ie       Power
    Q1          active  461.211 mV  2.69603 V   22.8042 uA  2.28117 mA  -2.30397 mA  6.16061 mW
    Q2          active  461.211 mV  2.69603 V   22.8042 uA  2.28117 mA  -2.30397 mA  6.16061 mW
    Q3          cutoff  -4.90000 V        0 V  -7.41246 nA  7.33427 nA   78.1937 pA  36.3211 nW

    Solved directly.

    Over the nominal circuit and 8 corners:

    Node      Lowest     Highest
    top    5.00000 V   5.00000 V
    c1     2.63822 V   2.91050 V
    c2     2.63822 V   2.91050 V
    b2    371.898 mV  883.061 mV
    b1    371.898 mV  883.061 mV
    off    4.65500 V   5.14500 V
    hv     940.500 V  1.03950 kV

    Part  Lowest current  Highest current  Highest power
    V1       -4.72355 mA      -4.17900 mA    -20.8950 mW
    R1        2.08950 mA       2.36178 mA     5.57799 mW
    R2        2.08950 mA       2.36178 mA     5.57799 mW
    R3        20.6881 uA       23.1258 uA     52.4105 uW
    R4        20.6881 uA       23.1258 uA     52.4105 uW
    V2       -5.14526 mA      -4.65500 mA    -21.6690 mW
    R5        4.65500 mA       5.14500 mA     26.4710 mW
    V3       -256.679 nA      -940.500 pA    -884.540 nW
    D1       -256.679 nA      -940.500 pA     266.818 uW

    Transistor  Lowest Vce  Highest Vce   Lowest Ic  Highest Ic  Highest power
    Q1           2.63822 V    2.91050 V  2.06881 mA  2.33865 mA     6.17848 mW
    Q2           2.63822 V    2.91050 V  2.06881 mA  2.33865 mA     6.17848 mW
    Q3                 0 V          0 V  4.65500 pA  255.644 nA     1.32847 uW

    At V2 high, V3 low, temperature low: R5 dissipates 26.4710 mW, over its rating of 25.0000 mW
    At V2 low, V3 high, temperature low: a junction of D1 is reverse-biased by 1.03950 kV: breakdown isn't modeled
    At V2 high, V3 low, temperature low: the emitter junction of Q3 is reverse-biased by 5.14500 V: breakdown isn't modeled
    At V2 low, V3 low, temperature low: this balance is unstable: positive feedback would tip the circuit into another state

    """
  with_tool(() => {
    expect run_command("", input: input) == CommandResult { exit_code: 4, stdout }
  })
}
