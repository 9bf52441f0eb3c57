// The solver's last resort, for a circuit such as an active filter, whose ramp stalls and which
// then oscillates instead of settling.
//
// With a small resistor across each junction, a circuit is nearly linear and has no gain. As those
// shunts grow, its amplifiers come to life at full supplies, and away from the rails.

import ./balance { Guess, OperatingPoint }
import ./circuit { Circuit, Part }
import ./devices
import ./newton
import ./wide { Wide }

// The shunts grow from an ohm until they pass less than the junctions leak.
const decades = 13
const stages_per_decade = 4

// How long a stage may creep. Each transistor adds to that, since they may switch one at a time.
const max_steps = 1000
const steps_per_transistor = 20

pub fn ease_away(circuit: Circuit) -> OperatingPoint? {
  claim if result is some(point) { balance.is_point_of(point, circuit) }

  // If even this fails, the trouble isn't gain, but something like a junction across a supply.
  first = try solve_stage(with_shunts(circuit, 1.0), Guess.all_zero(circuit).voltages)
  var voltages = first.voltages
  for stage in 1..decades * stages_per_decade {
    ohms = 10.0.pow(F64(stage) / F64(stages_per_decade))

    // A stage that fails is skipped, since the next often succeeds from the same start.
    if solve_stage(with_shunts(circuit, ohms), voltages) is some(point) {
      voltages = point.voltages
    }
  }

  solve_stage(circuit, voltages)
}

fn solve_stage(stage: Circuit, start: [Wide]) -> OperatingPoint? {
  claim if result is some(point) { balance.is_point_of(point, stage) }

  transistors = stage.parts.count(part => part.device is :transistor(_))
  newton.solve(stage, start)
    else newton.creep(stage, start, max_steps + steps_per_transistor * transistors)
}

fn with_shunts(circuit: Circuit, ohms: F64) -> Circuit {
  var parts = circuit.parts
  for part in circuit.parts {
    for junction in devices.junctions_of(part) {
      parts.push(Part {
        name: "shunt",
        pins: [part.pins[junction.anode], part.pins[junction.cathode]],
        device: :resistor(ohms),
      })
    }
  }

  Circuit { node_names: circuit.node_names, parts }
}
