// The report says which of the solver's methods worked. The shunts take seconds to get to, so
// test/filters.sh has those.

import server/scenarios { CommandResult, run_command }
import ../main { with_tool }

test "a latch is solved by ramping the supplies" with scenarios {
  input = """
    * A latch that needs the ramp
    V1 top 0 12
    V2 bottom 0 -5
    R1 top a 18.1k
    D1 a b
    R2 b c 45.4k
    R3 b b1 15.5
    R4 c b2 6.09k
    Q1 c b1 top pnp bf=50 vaf=60
    Q2 a b2 bottom npn bf=50 vaf=60
    """
  stdout = """
    Node       Voltage
    top      12.0000 V
    bottom  -5.00000 V
    a       -4.97678 V
    b        11.3246 V
    c        9.38534 V
    b1       11.3253 V
    b2      -4.30195 V

    Part      Voltage      Current        Power
    V1      12.0000 V  -3.18545 mA  -38.2254 mW
    V2     -5.00000 V   3.18545 mA  -15.9272 mW
    R1      16.9768 V   937.944 uA   15.9233 mW
    D1     -16.3014 V  -16.3114 pA   265.898 pW
    R2      1.93925 V   42.7147 uA   82.8345 uW
    R3    -662.078 uV  -42.7147 uA   28.2805 nW
    R4      13.6873 V   2.24750 mA   30.7623 mW

    Transistor      Region          Vbe         Vce           Ib           Ic           Ie       Power
    Q1              active  -674.745 mV  -2.61466 V  -42.7147 uA  -2.20479 mA   2.24750 mA  5.79358 mW
    Q2          saturation   698.046 mV  23.2212 mV   2.24750 mA   937.944 uA  -3.18545 mA  1.59064 mW

    Solved by ramping the supplies in 4 steps.

    """
  with_tool(() => {
    expect run_command("", input: input) == CommandResult { stdout }
  })
}

test "crowbars that snap on partway up the ramp are left to settle" with scenarios {
  input = """
    * Two crowbars, which snap on partway up the ramp
    .model n npn is=230f bf=56 br=5.5 vaf=47
    .model p pnp is=58f bf=90 br=5.2 vaf=53
    V1 top 0 57
    R1 top a1 12
    R2 top g1 10k
    R3 g1 0 1k
    R4 a1 n1 310
    Q1 g1 n1 a1 p
    Q2 n1 g1 0 n
    R5 top a2 3k
    R6 top g2 6.3k
    R7 g2 0 120
    Q3 g2 n2 a2 p
    Q4 n2 g2 0 n
    """
  stdout = """
    Node     Voltage
    top    57.0000 V
    a1    851.346 mV
    g1    833.212 mV
    n1    5.57102 mV
    a2    710.612 mV
    g2    694.485 mV
    n2    5.54389 mV

    Part     Voltage     Current       Power
    V1     57.0000 V  -4.71237 A  -268.605 W
    R1     56.1487 V   4.67905 A   262.723 W
    R2     56.1668 V  5.61668 mA  315.471 mW
    R3    833.212 mV  833.212 uA  694.243 uW
    R4    845.775 mV  2.72831 mA  2.30753 mW
    R5     56.2894 V  18.7631 mA   1.05617 W
    R6     56.3055 V  8.93738 mA  503.224 mW
    R7    694.485 mV  5.78738 mA  4.01925 mW

    Transistor      Region          Vbe          Vce           Ib           Ic           Ie       Power
    Q1          saturation  -845.775 mV  -18.1338 mV  -981.951 mA   -3.69438 A    4.67633 A  897.503 mW
    Q2          saturation   833.212 mV   5.57102 mV    3.69916 A   984.679 mA   -4.68384 A   3.08767 W
    Q3          saturation  -705.068 mV  -16.1264 mV  -4.56876 mA  -14.1944 mA   18.7631 mA  3.45019 mW
    Q4          saturation   694.485 mV   5.54389 mV   17.3444 mA   4.56876 mA  -21.9131 mA  12.0707 mW

    Solved by ramping the supplies, and then letting the circuit settle.

    """
  with_tool(() => {
    expect run_command("", input: input) == CommandResult { stdout }
  })
}
