// bias [FILE]
//
// Reads a netlist, and prints the circuit's steady state, and how far it moves at the corners.

import cli
import io
import printf
import ./balance { OperatingPoint }
import ./circuit { Circuit }
import ./corners
import ./netlist
import ./ratings
import ./refusals
import ./report
import ./solver { BadWiring, NoBalance }
import ./survey { Survey, UnsolvedCorner }

// Apart from --help, all that goes to standard output is the report of a steady state of the
// circuit that was read.
claim before io.write_stdout(printed) {
  any report.results(_, _, _) returned text { printed == text.bytes }
}

claim before report.results(reported, solution, _) {
  any netlist.parse(_) returned listed {
    identical(reported, listed) and balance.is_point_of(solution.point, listed)
  }
}

// The report comes only after every corner of that circuit has been solved, and has what they gave.
claim before report.results(reported, solution, surveyed) {
  any survey.of(listed, nominal) returned found {
    identical(listed, reported)
      and identical(nominal, solution.point)
      and identical(found, surveyed)
  }
}

claim never uses Stdout except [io.write_stdout, cli.read, cli.report]

// Finds the steady voltages and currents in a circuit. Reads the netlist from FILE, or from
// standard input.
data Options { file: cli.FileOrDash? }

Options is cli.Cli { file as "FILE" }

table Exit   | code: u8 {
  solved     | 0
  refused    | 1
  io_failed  | 2
  no_balance | 3
  overloaded | 4
}

type Stop { exit: Exit, messages: List<Text> }

fn stop(exit: Exit, message: Str) -> Stop { Stop { exit, messages: [message] } }

fn read_circuit(file: cli.FileOrDash?) -> Circuit {
  bytes = io.reader_or_stdin(file?.path()).read_all() catch e { fail stop(:io_failed, "{e}") }
  text = bytes.utf8() else fail stop(:refused, "the netlist isn't UTF-8 text")
  netlist.parse(text) catch e { fail stop(:refused, refusals.bad_netlist(e)) }
}

fn run(options: Options) -> Exit {
  // It succeeds only once the report is out, and the exit code says whether that lists an overload.
  claim if succeeds {
    io.write_stdout returned _ and result is :solved | :overloaded
  }

  claim if succeeds {
    any report.results(_, solution, surveyed) returned _ {
      (result == :solved)
        == (ratings.overloads(solution.point.readings).is_empty()
          and if surveyed is some(found) {
            every worst in found.findings.overloads { worst is none }
          } else {
            true
          })
    }
  }

  listed = read_circuit(options.file)
  if listed.variations.size > corners.max_variations {
    faults = refusals.wiring_faults(listed, solver.check_wiring(listed))
    fail Stop { exit: :refused, messages: faults + [refusals.too_many_variations(listed)] }
  }

  (solution, surveyed) = {
    nominal = solver.solve(listed)
    (nominal, survey.of(listed, nominal.point))
  } catch e {
    fail match e {
      BadWiring(wiring) => Stop { exit: :refused, messages: refusals.wiring_faults(listed, wiring) }
      NoBalance(failure) => Stop { exit: :no_balance, messages: refusals.no_balance(failure) }
      UnsolvedCorner(unsolved) => Stop {
        exit: :no_balance,
        messages: refusals.unsolved_corner(listed, unsolved),
      }
    }
  }

  io.write_stdout(report.results(listed, solution, surveyed)) catch e {
    fail stop(:io_failed, "the output is incomplete: {e.text()}")
  }

  if has_overload(solution.point, surveyed) { :overloaded } else { :solved }
}

fn has_overload(nominal: OperatingPoint, surveyed: Survey?) -> Bool {
  is_over_at_a_corner =
    surveyed is some(found) and found.findings.overloads.any(worst => worst is not none)
  is_over_at_a_corner or not ratings.overloads(nominal.readings).is_empty()
}

fn main() -> u8 {
  options = cli.read<Options>("bias") catch e { return cli.report(e) }
  exit = run(options) catch stopped {
    for message in stopped.messages {
      io.print_error("bias: {printf.replace_control_chars(message)}")
    }

    stopped.exit
  }

  exit.code
}
