// Characters that can't be seen, or that aren't safe to send to a terminal.

import server/scenarios { run_command }
import ../main { refusal, with_tool }

test "a control code or a blank Braille cell can't make a second node" with scenarios {
  with_tool(() => {
    expect run_command("", input: "V1 a 0 5\nR1 a b 1k\nR2 b\u{1} 0 1k\nR3 b 0 1k\n")
      == refusal("line 3: there's an invisible character, U+0001, in b\u{fffd}")
    expect run_command("", input: "V1 a 0 5\nR1 a b 1k\nR2 b\u{2800} 0 1k\nR3 b 0 1k\n")
      == refusal("line 3: there's an invisible character, U+2800, in b\u{2800}")
  })
}

test "a netlist can't send control codes to the terminal" with scenarios {
  with_tool(() => {
    printed =
      run_command("", input: each("X\u{1b}[31m", "V1 \u{1b}[31m 0 5\nD\u{1b}[31m \u{1b}[31m 0"))
    output = printed.stdout + printed.stderr
    expect output.contains("[31m") and not output.contains("\u{1b}")
  })
}

test "a finding can't send what's unsafe to print to the terminal" with scenarios {
  with_tool(() => {
    printed = run_command("", input: "V\u{10fe9b} a 0 1 tol=5%\nD\u{10fe9b} a 0").stdout
    expect printed.contains("\nAt V\u{fffd} high: a junction of D\u{fffd} carries ")
    expect not printed.contains("\u{10fe9b}")
  })
}

test "an estimate can't send what's unsafe to print to the terminal" with scenarios {
  input = "VCC vcc 0 12\nRB vcc b 470k\nRC vcc c 1k\nQ\u{10fe9b} c b 0 npn bfmax=450 pmax=30m"
  with_tool(() => {
    printed = run_command("", input: input).stdout
    expect printed.contains("\nBetween corners: Q\u{fffd} may dissipate ")
    expect not printed.contains("\u{10fe9b}")
  })
}
