// Runs the real main on a simulated machine. The tests here are of its input and output, and those
// in command/ have a file for each other subject.

import server/scenarios { CommandResult, run_command, start_command }

pub const divider = "V1 in 0 12\nR1 in out 2k\nR2 out 0 1k\n"

pub fn with_tool(scene: fn()) {
  scenarios.run(main, autostart: false, files: [("divider.cir", divider)], scene)
}

pub fn refusal(message: Str) -> CommandResult {
  CommandResult { exit_code: 1, stderr: "bias: {message}\n" }
}

test "a divider is reported, from a file or from standard input" with scenarios {
  stdout = """
    Node    Voltage
    in    12.0000 V
    out   4.00000 V

    Part    Voltage      Current        Power
    V1    12.0000 V  -4.00000 mA  -48.0000 mW
    R1    8.00000 V   4.00000 mA   32.0000 mW
    R2    4.00000 V   4.00000 mA   16.0000 mW

    Solved directly.

    """
  with_tool(() => {
    expect run_command("divider.cir") == CommandResult { stdout }
    expect run_command("", input: divider) == CommandResult { stdout }
    expect run_command("-", input: divider) == CommandResult { stdout }
  })
}

test "a file that's missing is named" with scenarios {
  with_tool(() => {
    expect run_command("x")
      == CommandResult { exit_code: 2, stderr: "bias: \"x\": no such file or folder\n" }
  })
}

test "output that's lost isn't a success" with scenarios {
  with_tool(() => {
    process = start_command("divider.cir")
    process.close_output()
    expect process.wait_for_exit(1m) == 2
  })
}
