// Words why a run has no report. Each message is one line.

import ./circuit { Circuit }
import ./corners
import ./netlist { BadNetlist }
import ./solver { BadWiring, NoBalance }
import ./survey { UnsolvedCorner }
import ./warnings

pub fn bad_netlist(failure: BadNetlist) -> Text {
  match failure {
    :no_parts => "the netlist has no parts"
    :bad_line(number, message) => "line {number}: {message}"
  }
}

pub fn wiring_faults(circuit: Circuit, wiring: BadWiring) -> List<Text> {
  var faults = List<Text>()
  if wiring.floating.size > 0 {
    noun = if wiring.floating.size == 1 { "node" } else { "nodes" }
    names = wiring.floating.map(node => circuit.node_names[node]).join(", ")
    faults.push("no conducting path to ground from {noun} {names}")
  }

  if wiring.source_loop is some(sources) {
    has_inductor = sources.any(at => circuit.parts[at].device is :inductor)
    kinds = if has_inductor { "voltage sources or inductors" } else { "voltage sources" }
    faults.push("a loop of {kinds}: {sources.map(at => circuit.parts[at].name).join(", ")}")
  }

  faults
}

pub fn too_many_variations(circuit: Circuit) -> Text {
  "too many things vary: {circuit.variations.size}, and the limit is {corners.max_variations}"
}

pub fn no_balance(failure: NoBalance) -> List<Text> {
  [where_it_stopped(failure)] + likely_causes(failure)
}

pub fn unsolved_corner(circuit: Circuit, unsolved: UnsolvedCorner) -> List<Text> {
  UnsolvedCorner { corner, failure } = unsolved
  ["at {corners.name(circuit, corner)}: {where_it_stopped(failure)}"] + likely_causes(failure)
}

fn where_it_stopped(failure: NoBalance) -> Text {
  percent = ((failure.reached * 1e3).floor() / 10.0).to_fixed(1)
  "no steady state was found: ramping the supplies stopped at {percent}%"
}

fn likely_causes(failure: NoBalance) -> List<Text> {
  failure.readings.filter_map(warnings.overstressed_junction)
    .map(warning => "at that point, {warning}")
}
