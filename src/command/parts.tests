// What the nominal report shows of each kind of part.

import server/scenarios { CommandResult, run_command }
import ../main { with_tool }

const amplifier = """
  VCC vcc 0 12
  R1 vcc b 47k
  R2 b 0 10k
  RC vcc c 4.7k
  RE e 0 1k
  Q1 c b e npn bf=200 vaf=100
  """

test "an amplifier's bias is reported" with scenarios {
  stdout = """
    Node    Voltage
    vcc   12.0000 V
    b     2.05023 V
    c     5.50944 V
    e     1.38764 V

    Part    Voltage      Current        Power
    VCC   12.0000 V  -1.59267 mA  -19.1120 mW
    R1    9.94977 V   211.697 uA   2.10634 mW
    R2    2.05023 V   205.023 uA   420.345 uW
    RC    6.49056 V   1.38097 mA   8.96328 mW
    RE    1.38764 V   1.38764 mA   1.92556 mW

    Transistor  Region         Vbe        Vce          Ib          Ic           Ie       Power
    Q1          active  662.587 mV  4.12179 V  6.67398 uA  1.38097 mA  -1.38764 mA  5.69650 mW

    Solved directly.

    """
  with_tool(() => {
    expect run_command("", input: amplifier) == CommandResult { stdout }
  })
}

test "a switch that's hard on is saturated, even at a microamp" with scenarios {
  input = """
    V1 p 0 3
    RC p c 2.2meg
    RB p b 22meg
    Q1 c b 0 npn
    """
  stdout = """
    Node     Voltage
    p      3.00000 V
    c     70.8259 mV
    b     487.437 mV

    Part    Voltage      Current        Power
    V1    3.00000 V  -1.44565 uA  -4.33695 uW
    RC    2.92917 V   1.33144 uA   3.90003 uW
    RB    2.51256 V   114.207 nA   286.953 nW

    Transistor      Region         Vbe         Vce          Ib          Ic           Ie       Power
    Q1          saturation  487.437 mV  70.8259 mV  114.207 nA  1.33144 uA  -1.44565 uA  149.969 nW

    Solved directly.

    """
  with_tool(() => {
    expect run_command("", input: input) == CommandResult { stdout }
  })
}

test "at low currents, the edge of saturation moves with both gains" with scenarios {
  input = """
    VB b 0 -0.5
    VL b2 0 -0.4
    V1 c1 0 -0.175
    V2 c2 0 -0.182
    V3 c3 0 -0.05
    Q1 c1 b 0 pnp
    Q2 c2 b 0 pnp
    Q3 c1 b 0 pnp br=2
    Q4 c2 b 0 pnp bf=200
    Q5 c3 b2 0 pnp
    """
  stdout = """
    Node      Voltage
    b     -500.000 mV
    b2    -400.000 mV
    c1    -175.000 mV
    c2    -182.000 mV
    c3    -50.0000 mV

    Part      Voltage     Current        Power
    VB    -500.000 mV  95.6665 nA  -47.8333 nW
    VL    -400.000 mV  8.05129 nA  -3.22051 nW
    V1    -175.000 mV  4.96119 uA  -868.208 nW
    V2    -182.000 mV  4.96247 uA  -903.170 nW
    V3    -50.0000 mV  36.9804 nA  -1.84902 nW

    Transistor      Region          Vbe          Vce           Ib           Ic          Ie       Power
    Q1          saturation  -500.000 mV  -175.000 mV  -27.7213 nA  -2.47988 uA  2.50760 uA  447.839 nW
    Q2              active  -500.000 mV  -182.000 mV  -27.0421 nA  -2.48124 uA  2.50828 uA  465.106 nW
    Q3              active  -500.000 mV  -175.000 mV  -26.2891 nA  -2.48131 uA  2.50760 uA  447.374 nW
    Q4          saturation  -500.000 mV  -182.000 mV  -14.6141 nA  -2.48124 uA  2.49585 uA  458.892 nW
    Q5              cutoff  -400.000 mV  -50.0000 mV  -8.05129 nA  -36.9804 nA  45.0317 nA  5.06954 nW

    Solved directly.

    """
  with_tool(() => {
    expect run_command("", input: input) == CommandResult { stdout }
  })
}

test "a transistor that's in backwards is reverse-active, in a file with CR LF" with scenarios {
  input = """
    * Q1 is in backwards, and R9 is exactly at its rating
    V1 p 0 DC 5V
    RB p b 100kohm
    RE p e 10k ; meant for the collector
    Q1 gnd b e small br=3
    R9 p 0 100 pmax=250mW
    .model SMALL npn (bf=200 br=2 vaf=80)
    .op
    .end
    * done
    """
  stdout = """
    Node     Voltage
    p      5.00000 V
    b     602.727 mV
    e      3.69076 V

    Part    Voltage      Current        Power
    V1    5.00000 V  -50.1749 mA  -250.874 mW
    RB    4.39727 V   43.9727 uA   193.360 uW
    RE    1.30924 V   130.924 uA   171.412 uW
    R9    5.00000 V   50.0000 mA   250.000 mW

    Transistor          Region         Vbe         Vce          Ib           Ic          Ie       Power
    Q1          reverse-active  -3.08803 V  -3.69076 V  43.9727 uA  -174.897 uA  130.924 uA  509.713 uW

    Solved directly.

    """
  with_tool(() => {
    scenarios.write_file("stage.cir", "{input}\n".replace("\n", "\r\n"))
    expect run_command("stage.cir") == CommandResult { stdout }
  })
}

test "one temperature changes the junctions, and makes no corners" with scenarios {
  input = """
    .temp 85
    V1 p 0 9
    R1 p a 2.2k
    D1 a 0 is=2n n=1.8
    R2 p e 4.7k
    Q1 c a e pnp
    R3 c 0 330
    """
  stdout = """
    Node     Voltage
    p      9.00000 V
    a     572.990 mV
    e      1.13942 V
    c     546.449 mV

    Part     Voltage      Current        Power
    V1     9.00000 V  -5.50292 mA  -49.5263 mW
    R1     8.42701 V   3.83046 mA   32.2793 mW
    D1    572.990 mV   3.84702 mA   2.20430 mW
    R2     7.86058 V   1.67246 mA   13.1465 mW
    R3    546.449 mV   1.65591 mA   904.868 uW

    Transistor  Region          Vbe          Vce           Ib           Ic          Ie       Power
    Q1          active  -566.426 mV  -592.967 mV  -16.5590 uA  -1.65591 mA  1.67246 mA  991.277 uW

    Solved directly.

    """
  with_tool(() => {
    expect run_command("", input: input) == CommandResult { stdout }
  })
}

test "a capital A, or any a after a multiplier, is still amps" with scenarios {
  input = """
    I1 0 a 2A
    R1 a 0 1
    I2 0 b 2ma
    D1 b 0 is=1e-14A
    """
  stdout = """
    Node     Voltage
    a      2.00000 V
    b     673.046 mV

    Part      Voltage     Current        Power
    I1     -2.00000 V   2.00000 A   -4.00000 W
    R1      2.00000 V   2.00000 A    4.00000 W
    I2    -673.046 mV  2.00000 mA  -1.34609 mW
    D1     673.046 mV  2.00000 mA   1.34609 mW

    Solved directly.

    """
  with_tool(() => {
    expect run_command("", input: input) == CommandResult { stdout }
  })
}

test "coupling and bypass capacitors show their voltages, and no current" with scenarios {
  input = """
    * A common-emitter stage, as drawn
    VCC  vcc 0 12
    VIN  in  0 0
    RIN  in  0 100k
    CIN  b   in 10uF
    R1   vcc b 47k
    R2   b   0 10k
    RC   vcc c 4.7k
    RE   e   0 1k
    CE   e   0 100u
    Q1   c b e npn bf=200
    COUT c out 4.7uF
    RL   out 0 10k
    """
  stdout = """
    Node    Voltage
    vcc   12.0000 V
    in          0 V
    b     2.04845 V
    c     5.52274 V
    e     1.38503 V
    out         0 V

    Part    Voltage      Current        Power
    VCC   12.0000 V  -1.58988 mA  -19.0785 mW
    VIN         0 V          0 A          0 W
    RIN         0 V          0 A          0 W
    CIN   2.04845 V          0 A          0 W
    R1    9.95155 V   211.735 uA   2.10709 mW
    R2    2.04845 V   204.845 uA   419.613 uW
    RC    6.47726 V   1.37814 mA   8.92657 mW
    RE    1.38503 V   1.38503 mA   1.91831 mW
    CE    1.38503 V          0 A          0 W
    COUT  5.52274 V          0 A          0 W
    RL          0 V          0 A          0 W

    Transistor  Region         Vbe        Vce          Ib          Ic           Ie       Power
    Q1          active  663.414 mV  4.13771 V  6.89070 uA  1.37814 mA  -1.38503 mA  5.70691 mW

    Solved directly.

    """
  with_tool(() => {
    expect run_command("", input: input) == CommandResult { stdout }
  })
}

test "a choke and a coil show their currents, and no voltage" with scenarios {
  input = """
    * A tuned stage, with a choke in its supply and a coil as its load
    VCC vcc 0 9
    L1  vcc f 4.7mH
    CF  f   0 100nF
    R1  f   b 22k
    R2  b   0 6.8k
    LT  f   c 10uH
    CT  f   c 220p
    Q1  c b e npn
    RE  e   0 470
    """
  stdout = """
    Node    Voltage
    vcc   9.00000 V
    f     9.00000 V
    b     1.98259 V
    c     9.00000 V
    e     1.30139 V

    Part    Voltage      Current        Power
    VCC   9.00000 V  -3.06048 mA  -27.5443 mW
    L1          0 V   3.06048 mA          0 W
    CF    9.00000 V          0 A          0 W
    R1    7.01741 V   318.973 uA   2.23836 mW
    R2    1.98259 V   291.558 uA   578.041 uW
    LT          0 V   2.74150 mA          0 W
    CT          0 V          0 A          0 W
    RE    1.30139 V   2.76892 mA   3.60344 mW

    Transistor  Region         Vbe        Vce          Ib          Ic           Ie       Power
    Q1          active  681.203 mV  7.69861 V  27.4150 uA  2.74150 mA  -2.76892 mA  21.1244 mW

    Solved directly.

    """
  with_tool(() => {
    expect run_command("", input: input) == CommandResult { stdout }
  })
}

test "capacitors and inductors have a resistor's signs" with scenarios {
  input = """
    * A filter on a negative rail
    V1 raw 0 -15
    l1 raw mid 1h pmax=1m
    c1 mid 0 2.2mf pmax=1m
    R1 mid out 47
    C2 0 out 1e-3
    RL out 0 330
    """
  stdout = """
    Node     Voltage
    raw   -15.0000 V
    mid   -15.0000 V
    out   -13.1300 V

    Part     Voltage      Current        Power
    V1    -15.0000 V   39.7878 mA  -596.817 mW
    l1           0 V  -39.7878 mA          0 W
    c1    -15.0000 V          0 A          0 W
    R1    -1.87003 V  -39.7878 mA   74.4042 mW
    C2     13.1300 V          0 A          0 W
    RL    -13.1300 V  -39.7878 mA   522.413 mW

    Solved directly.

    """
  with_tool(() => {
    expect run_command("", input: input) == CommandResult { stdout }
  })
}
