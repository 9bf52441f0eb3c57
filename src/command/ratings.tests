// Overloads, which give exit code 4, and the estimates between corners, which don't.

import server/scenarios { CommandResult, run_command }
import ../main { with_tool }

test "a part that's over its rating is listed after the results" with scenarios {
  stdout = """
    Node    Voltage
    a     10.0000 V

    Part    Voltage      Current       Power
    V1    10.0000 V  -110.000 mA  -1.10000 W
    R1    10.0000 V   100.000 mA   1.00000 W
    R2    10.0000 V   10.0000 mA  100.000 mW

    Over its rating      Power      Rating
    R1               1.00000 W  250.000 mW

    Solved directly.

    """
  input = "V1 a 0 10\nR1 a 0 100 pmax=0.25\nR2 a 0 1k pmax=0.25"
  with_tool(() => {
    expect run_command("", input: input) == CommandResult { exit_code: 4, stdout }
  })
}

test "an overload counts even if no corner has it" with scenarios {
  // The load's power peaks where it matches the source's resistance.
  input = "V1 a 0 10\nR1 a b 100\nR2 b 0 100 tol=50% pmax=245m"
  with_tool(() => {
    printed = run_command("", input: input)
    expect printed.exit_code == 4 and printed.stdout.contains("\nOver its rating ")
    expect not printed.stdout.contains("\nAt ")
  })
}

test "a transistor that may overheat between corners is named, and isn't an overload"
    with scenarios {
  input = """
    VCC vcc 0 12
    RB vcc b 470k
    RC vcc c 1k
    Q1 c b 0 npn bf=120 bfmin=100 bfmax=450 pmax=30m
    """
  stdout = """
    Node     Voltage
    vcc    12.0000 V
    b     682.563 mV
    c      9.11044 V

    Part    Voltage      Current        Power
    VCC   12.0000 V  -2.91364 mA  -34.9637 mW
    RB    11.3174 V   24.0797 uA   272.520 uW
    RC    2.88956 V   2.88956 mA   8.34955 mW

    Transistor  Region         Vbe        Vce          Ib          Ic           Ie       Power
    Q1          active  682.563 mV  9.11044 V  24.0797 uA  2.88956 mA  -2.91364 mA  26.3416 mW

    Solved directly.

    Over the nominal circuit and 2 corners:

    Node      Lowest     Highest
    vcc    12.0000 V   12.0000 V
    b     677.859 mV  716.673 mV
    c      1.19681 V   9.59103 V

    Part  Lowest current  Highest current  Highest power
    VCC      -10.8272 mA      -2.43306 mA    -29.1967 mW
    RB        24.0071 uA       24.0897 uA     272.747 uW
    RC        2.40897 mA       10.8032 mA     116.709 mW

    Transistor  Lowest Vce  Highest Vce   Lowest Ic  Highest Ic  Highest power
    Q1           1.19681 V    9.59103 V  2.40897 mA  10.8032 mA     26.3416 mW

    Between corners: Q1 may dissipate 36.0000 mW, over its rating of 30.0000 mW

    """
  with_tool(() => {
    expect run_command("", input: input) == CommandResult { stdout }
  })
}

test "an estimate follows the findings, for a transistor that has no overload" with scenarios {
  input = """
    * Q1 peaks between corners, Q2 is over at one, and Q3 is safe
    VEE vee 0 -12 tol=5%
    .model p pnp bf=120 bfmin=100 bfmax=450
    RB1 vee b1 470k
    RC1 vee c1 1k
    Q1 c1 b1 0 p pmax=35m
    RB2 vee b2 470k
    RC2 vee c2 1k
    Q2 c2 b2 0 p pmax=25m
    RB3 vee b3 470k
    RC3 vee c3 1k
    Q3 c3 b3 0 p pmax=40m
    """
  stdout = """
    Node      Voltage
    vee    -12.0000 V
    b1    -682.563 mV
    c1     -9.11044 V
    b2    -682.563 mV
    c2     -9.11044 V
    b3    -682.563 mV
    c3     -9.11044 V

    Part     Voltage      Current        Power
    VEE   -12.0000 V   8.74092 mA  -104.891 mW
    RB1   -11.3174 V  -24.0797 uA   272.520 uW
    RC1   -2.88956 V  -2.88956 mA   8.34955 mW
    RB2   -11.3174 V  -24.0797 uA   272.520 uW
    RC2   -2.88956 V  -2.88956 mA   8.34955 mW
    RB3   -11.3174 V  -24.0797 uA   272.520 uW
    RC3   -2.88956 V  -2.88956 mA   8.34955 mW

    Transistor  Region          Vbe         Vce           Ib           Ic          Ie       Power
    Q1          active  -682.563 mV  -9.11044 V  -24.0797 uA  -2.88956 mA  2.91364 mA  26.3416 mW
    Q2          active  -682.563 mV  -9.11044 V  -24.0797 uA  -2.88956 mA  2.91364 mA  26.3416 mW
    Q3          active  -682.563 mV  -9.11044 V  -24.0797 uA  -2.88956 mA  2.91364 mA  26.3416 mW

    Over its rating       Power      Rating
    Q2               26.3416 mW  25.0000 mW

    Solved directly.

    Over the nominal circuit and 16 corners:

    Node       Lowest      Highest
    vee    -12.6000 V   -11.4000 V
    b1    -718.010 mV  -676.454 mV
    c1     -10.0637 V   -1.16993 V
    b2    -718.010 mV  -676.454 mV
    c2     -10.0637 V   -1.16993 V
    b3    -718.010 mV  -676.454 mV
    c3     -10.0637 V   -1.16993 V

    Part  Lowest current  Highest current  Highest power
    VEE       6.91327 mA       34.2050 mA    -78.8112 mW
    RB1      -25.3634 uA      -22.7335 uA     302.353 uW
    RC1      -11.3764 mA      -2.28161 mA     129.422 mW
    RB2      -25.3634 uA      -22.7335 uA     302.353 uW
    RC2      -11.3764 mA      -2.28161 mA     129.422 mW
    RB3      -25.3634 uA      -22.7335 uA     302.353 uW
    RC3      -11.3764 mA      -2.28161 mA     129.422 mW

    Transistor  Lowest Vce  Highest Vce    Lowest Ic   Highest Ic  Highest power
    Q1          -10.0637 V   -1.16993 V  -11.3764 mA  -2.28161 mA     26.3416 mW
    Q2          -10.0637 V   -1.16993 V  -11.3764 mA  -2.28161 mA     26.3416 mW
    Q3          -10.0637 V   -1.16993 V  -11.3764 mA  -2.28161 mA     26.3416 mW

    At VEE high, Q1 low, Q2 low, Q3 low: Q2 dissipates 25.5421 mW, over its rating of 25.0000 mW
    Between corners: Q1 may dissipate 39.6900 mW, over its rating of 35.0000 mW

    """
  with_tool(() => {
    expect run_command("", input: input) == CommandResult { exit_code: 4, stdout }
  })
}

test "an estimate keeps the signs of Vce and Ic along its line" with scenarios {
  input = """
    * Vce and Ic change sign between the corners, so there is no estimate
    V1 a 0 10 tol=90%
    V2 c a -6
    IB 0 b 100u
    Q1 c b 0 npn bf=10 br=39 pmax=21m
    """
  stdout = """
    Node     Voltage
    a      10.0000 V
    c      4.00000 V
    b     655.118 mV

    Part      Voltage      Current        Power
    V1      10.0000 V  -1.00000 mA  -10.0000 mW
    V2     -6.00000 V  -1.00000 mA   6.00000 mW
    IB    -655.118 mV   100.000 uA  -65.5118 uW

    Transistor  Region         Vbe        Vce          Ib          Ic           Ie       Power
    Q1          active  655.118 mV  4.00000 V  100.000 uA  1.00000 mA  -1.10000 mA  4.06551 mW

    Solved directly.

    Over the nominal circuit and 2 corners:

    Node      Lowest     Highest
    a      1.00000 V   19.0000 V
    c     -5.00000 V   13.0000 V
    b     -4.30968 V  655.118 mV

    Part  Lowest current  Highest current  Highest power
    V1       -1.00000 mA       4.00000 mA     4.00000 mW
    V2       -1.00000 mA       4.00000 mA     6.00000 mW
    IB        100.000 uA       100.000 uA     430.968 uW

    Transistor  Lowest Vce  Highest Vce    Lowest Ic  Highest Ic  Highest power
    Q1          -5.00000 V    13.0000 V  -4.00000 mA  1.00000 mA     19.5690 mW

    At V1 low: Q1's region is reverse-active

    """
  with_tool(() => {
    expect run_command("", input: input) == CommandResult { stdout }
  })
}
