// Takes a netlist through the steps that main does, without its input and output.

import ./circuit { Circuit }
import ./netlist
import ./report
import ./solver { Solution }
import ./survey { Survey }

pub data Run { circuit: Circuit, solution: Solution, surveyed: Survey? }

pub fn run_of(text: Str) -> Run {
  read = netlist.parse(text)
  solution = solver.solve(read)
  Run { circuit: read, solution, surveyed: survey.of(read, solution.point) }
}

pub fn report_of(text: Str) -> Text {
  run = run_of(text)
  report.results(run.circuit, run.solution, run.surveyed)
}
