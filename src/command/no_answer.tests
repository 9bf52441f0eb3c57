// Exit code 3, for a circuit or a corner in which no steady state is found.

import server/scenarios { CommandResult, run_command }
import ../main { with_tool }

test "no voltage is printed without a balance" with scenarios {
  with_tool(() => {
    expect run_command("", input: "I1 0 a 1e200\nR1 a 0 1e200") == CommandResult {
      exit_code: 3,
      stderr: "bias: no steady state was found: ramping the supplies stopped at 0.0%\n",
    }
  })
}

test "a power that overflows is no answer, and can't hide an overload" with scenarios {
  input = each("V1 a 0 1e200\nR1 a 0 1", "V1 c 0 -1e200\nV2 b 0 -2e200\nQ1 c b 0 npn pmax=1")
  with_tool(() => {
    expect run_command("", input: input) == CommandResult {
      exit_code: 3,
      stderr: "bias: no steady state was found: ramping the supplies stopped at 0.0%\n",
    }
  })
}

test "a junction that's across a supply is named, whether or not there's an answer" with scenarios {
  with_tool(() => {
    solved = run_command("", input: "V1 a 0 5\nD1 a 0")
    expect solved.exit_code == 0 and solved.stdout.contains("\nWarning: a junction of D1 carries ")

    failed = run_command("", input: "V1 a 0 100\nD1 a 0")
    expect failed.exit_code == 3 and failed.stdout == ""
    expect failed.stderr.contains("\nbias: at that point, a junction of D1 carries ")
  })
}

test "no voltage is printed if a collector's current is lost beside its base's" with scenarios {
  with_tool(() => {
    failed = run_command("", input: "VCC vcc 0 12\nVB b 0 {each(3, 5)}\nRC vcc c 1k\nQ1 c b 0 npn")
    expect failed.exit_code == 3 and failed.stdout == ""
    expect failed.stderr.contains("\nbias: at that point, a junction of Q1 carries ")
  })
}

test "no voltage is printed if a corner has no balance, and the first is named" with scenarios {
  with_tool(() => {
    failed = run_command("", input: "V1 a 0 12 tol=60%\nD1 a 0\nR1 a 0 1k tol=1%\n")
    expect failed.exit_code == 3 and failed.stdout == ""
    expect failed.stderr.starts_with("bias: at V1 high, R1 low: no steady state was found: ")
    expect failed.stderr.contains("\nbias: at that point, a junction of D1 carries ")
  })
}

test "no corner is named if the nominal circuit has no balance" with scenarios {
  with_tool(() => {
    expect run_command("", input: "V1 a 0 100 tol=99%\nD1 a 0")
      == run_command("", input: "V1 a 0 100\nD1 a 0")
  })
}
