// The tables of lowest and highest values, and the findings that follow them.

import server/scenarios { CommandResult, run_command }
import ../main { with_tool }

test "the lowest and highest over every corner follow the nominal report" with scenarios {
  input = """
    VCC vcc 0 12 tol=5%
    R1 vcc b 47k tol=5%
    R2 b 0 10k tol=5%
    RC vcc c 4.7k tol=5% pmax=250m
    RE e 0 1k tol=5%
    Q1 c b e small
    .model small npn (bf=200 bfmin=100 bfmax=400 vaf=100 pmax=500m)
    .temp -20 27 85
    """
  stdout = """
    Node    Voltage
    vcc   12.0000 V
    b     2.05023 V
    c     5.50944 V
    e     1.38764 V

    Part    Voltage      Current        Power
    VCC   12.0000 V  -1.59267 mA  -19.1120 mW
    R1    9.94977 V   211.697 uA   2.10634 mW
    R2    2.05023 V   205.023 uA   420.345 uW
    RC    6.49056 V   1.38097 mA   8.96328 mW
    RE    1.38764 V   1.38764 mA   1.92556 mW

    Transistor  Region         Vbe        Vce          Ib          Ic           Ie       Power
    Q1          active  662.587 mV  4.12179 V  6.67398 uA  1.38097 mA  -1.38764 mA  5.69650 mW

    Solved directly.

    Over the nominal circuit and 128 corners:

    Node     Lowest    Highest
    vcc   11.4000 V  12.6000 V
    b     1.74493 V  2.36724 V
    c     3.26508 V  7.50819 V
    e     1.02110 V  1.79698 V

    Part  Lowest current  Highest current  Highest power
    VCC      -2.10886 mA      -1.16741 mA    -13.3085 mW
    R1        190.970 uA       235.403 uA     2.47427 mW
    R2        179.398 uA       229.980 uA     533.699 uW
    RC        972.200 uA       1.87952 mA     17.4211 mW
    RE        981.474 uA       1.88413 mA     3.37245 mW

    Transistor  Lowest Vce  Highest Vce   Lowest Ic  Highest Ic  Highest power
    Q1           1.53848 V    6.29945 V  972.200 uA  1.87952 mA     7.28453 mW

    """
  with_tool(() => {
    expect run_command("", input: input) == CommandResult { stdout }
  })
}

test "a table of corners that has no rows is left out" with scenarios {
  stdout = """
    Part  Voltage     Current  Power
    I1        0 V  2.00000 mA    0 W

    Solved directly.

    Over the nominal circuit and 2 corners:

    Part  Lowest current  Highest current  Highest power
    I1        1.80000 mA       2.20000 mA            0 W

    """
  with_tool(() => {
    expect run_command("", input: "I1 0 gnd 2m tol=10%") == CommandResult { stdout }
  })
}

test "capacitors and inductors have rows at the corners" with scenarios {
  input = """
    V1 in 0 5 tol=10%
    L1 in a 100u
    C1 a 0 47u
    R1 a 0 110 pmax=250m
    """
  stdout = """
    Node    Voltage
    in    5.00000 V
    a     5.00000 V

    Part    Voltage      Current        Power
    V1    5.00000 V  -45.4545 mA  -227.273 mW
    L1          0 V   45.4545 mA          0 W
    C1    5.00000 V          0 A          0 W
    R1    5.00000 V   45.4545 mA   227.273 mW

    Solved directly.

    Over the nominal circuit and 2 corners:

    Node     Lowest    Highest
    in    4.50000 V  5.50000 V
    a     4.50000 V  5.50000 V

    Part  Lowest current  Highest current  Highest power
    V1       -50.0000 mA      -40.9091 mA    -184.091 mW
    L1        40.9091 mA       50.0000 mA            0 W
    C1               0 A              0 A            0 W
    R1        40.9091 mA       50.0000 mA     275.000 mW

    At V1 high: R1 dissipates 275.000 mW, over its rating of 250.000 mW

    """
  with_tool(() => {
    expect run_command("", input: input) == CommandResult { exit_code: 4, stdout }
  })
}

test "a stage that's fine nominally saturates and overheats at its corners" with scenarios {
  input = """
    VCC vcc 0 12
    RB vcc b 200k
    RC vcc c 510 tol=10% pmax=250m
    Q1 c b 0 npn bf=200 bfmin=110 bfmax=450
    """
  stdout = """
    Node     Voltage
    vcc    12.0000 V
    b     717.795 mV
    c      6.24607 V

    Part    Voltage      Current        Power
    VCC   12.0000 V  -11.3386 mA  -136.063 mW
    RB    11.2822 V   56.4110 uA   636.441 uW
    RC    5.75393 V   11.2822 mA   64.9170 mW

    Transistor  Region         Vbe        Vce          Ib          Ic           Ie       Power
    Q1          active  717.795 mV  6.24607 V  56.4110 uA  11.2822 mA  -11.3386 mA  70.5100 mW

    Solved directly.

    Over the nominal circuit and 4 corners:

    Node      Lowest     Highest
    vcc    12.0000 V   12.0000 V
    b     702.367 mV  738.715 mV
    c     199.137 mV   9.14791 V

    Part  Lowest current  Highest current  Highest power
    VCC      -25.3879 mA      -6.27019 mA    -75.2422 mW
    RB        56.3064 uA       56.4882 uA     638.183 uW
    RC        6.21370 mA       25.3316 mA     294.536 mW

    Transistor  Lowest Vce  Highest Vce   Lowest Ic  Highest Ic  Highest power
    Q1          199.137 mV    9.14791 V  6.21370 mA  25.3316 mA     70.5100 mW

    At RC high, Q1 high: Q1's region is saturation
    At RC low, Q1 high: RC dissipates 294.536 mW, over its rating of 250.000 mW

    """
  with_tool(() => {
    expect run_command("", input: input) == CommandResult { exit_code: 4, stdout }
  })
}

test "findings name the first corner that has them, with negative supplies too" with scenarios {
  input = """
    .TEMP 0 40 70
    VEE m 0 -9 TOL = 10%
    RX m 0 330 pmax=250m
    RB1 m b1 1meg
    RC1 m c1 4.7k
    Q1 c1 b1 0 lot
    IB b2 0 10u tol=2.5%
    RC2 m c2 10k
    Q2 c2 b2 0 lot bfmax=120
    .model lot pnp bf=100 bfmin=60 bfmax=300
    """
  stdout = """
    Node      Voltage
    m      -9.00000 V
    b1    -627.191 mV
    c1     -5.06478 V
    b2    -628.669 mV
    c2    -179.179 mV

    Part      Voltage      Current        Power
    VEE    -9.00000 V   29.0005 mA  -261.004 mW
    RX     -9.00000 V  -27.2727 mA   245.455 mW
    RB1    -8.37281 V  -8.37281 uA   70.1039 uW
    RC1    -3.93522 V  -837.281 uA   3.29489 mW
    IB    -628.669 mV   10.0000 uA  -6.28669 uW
    RC2    -8.82082 V  -882.082 uA   7.78069 mW

    Transistor      Region          Vbe          Vce           Ib           Ic          Ie       Power
    Q1              active  -627.191 mV   -5.06478 V  -8.37281 uA  -837.281 uA  845.654 uA  4.24590 mW
    Q2          saturation  -628.669 mV  -179.179 mV  -10.0000 uA  -882.082 uA  892.082 uA  164.337 uW

    Solved directly.

    Over the nominal circuit and 32 corners:

    Node       Lowest      Highest
    m      -9.90000 V   -8.10000 V
    b1    -719.895 mV  -554.640 mV
    c1     -7.30242 V  -160.630 mV
    b2    -702.210 mV  -562.220 mV
    c2     -4.05000 V  -127.667 mV

    Part  Lowest current  Highest current  Highest power
    VEE       25.5829 mA       33.0569 mA    -207.221 mW
    RX       -30.0000 mA      -24.5455 mA     297.000 mW
    RB1      -9.33905 uA      -7.38492 uA     87.2179 uW
    RC1      -2.07221 mA      -444.982 uA     20.1820 mW
    IB        9.75000 uA       10.2500 uA    -5.48164 uW
    RC2      -975.519 uA      -585.000 uA     9.51638 mW

    Transistor  Lowest Vce  Highest Vce    Lowest Ic   Highest Ic  Highest power
    Q1          -7.30242 V  -160.630 mV  -2.07221 mA  -444.982 uA     4.24590 mW
    Q2          -4.05000 V  -127.667 mV  -975.519 uA  -585.000 uA     2.37598 mW

    At VEE low, Q1 high, IB low, Q2 low, temperature low: Q1's region is saturation
    At VEE low, Q1 low, IB low, Q2 low, temperature low: Q2's region is active
    At VEE high, Q1 low, IB low, Q2 low, temperature low: RX dissipates 297.000 mW, over its rating of 250.000 mW

    """
  with_tool(() => {
    expect run_command("", input: input) == CommandResult { exit_code: 4, stdout }
  })
}
