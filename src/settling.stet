// Lets a circuit settle from where its ramp stalled.
//
// A ramp stalls where positive feedback snaps the circuit into another state, as in a latch. This
// follows the snap through time, as the charge in each transistor's base builds up or drains away.

import ./balance { OperatingPoint }
import ./circuit { Circuit, Part, Transistor }
import ./devices
import ./newton
import ./wide { Wide }

// The time steps are in units of the time that charge takes to cross a base.
const first_time_step = 0.1
const shortest_time_step = 1e-9
const longest_time_step = 1e9

// How many steps may be tried. Each transistor adds to that, since they may switch one at a time.
const max_attempts = 500
const attempts_per_transistor = 20

// The time step grows after a success, and shrinks after a failure.
pub fn settle(circuit: Circuit, start: [Wide]) -> OperatingPoint? {
  claim if result is some(point) { balance.is_point_of(point, circuit) }

  transistors = circuit.parts.count(part => part.device is :transistor(_))
  var voltages = copy start, time_step = first_time_step
  for _ in 0..max_attempts + attempts_per_transistor * transistors {
    if newton.solve(over_time_step(circuit, voltages, time_step), voltages) is some(point) {
      voltages = point.voltages

      // A step that grew quickly could leap over a snap, and land on an unstable balance.
      time_step *= 1.25
    } else {
      time_step /= 8.0
    }

    // By now the stored charge hardly matters, and can be left out.
    if time_step > longest_time_step { return newton.solve(circuit, voltages) }
    if time_step < shortest_time_step { break }
  }

  none
}

// The circuit whose steady state is where this one would be, a time step after it had `voltages`.
// A junction stores charge in proportion to what it injects, so the base has to supply an extra
// (injection after - injection before) / time_step. The first term acts as a lower gain, and the
// second as a current source. A short step leaves too little gain for anything to snap.
fn over_time_step(circuit: Circuit, voltages: [Wide], time_step: F64) -> Circuit {
  var parts = circuit.parts
  for at, part in circuit.parts {
    :transistor(transistor) = part.device else continue
    parts[at].device = :transistor(Transistor {
      ..transistor,
      forward_gain: 1.0 / (1.0 / transistor.forward_gain + 1.0 / time_step),
      reverse_gain: 1.0 / (1.0 / transistor.reverse_gain + 1.0 / time_step),
    })

    before = devices.measure(part, voltages, 0.0)
    for which, junction in devices.junctions_of(part) {
      parts.push(Part {
        name: "stored charge",
        pins: [part.pins[junction.cathode], part.pins[junction.anode]],
        device: :current_source(before.injection(which) / time_step),
      })
    }
  }

  Circuit { node_names: circuit.node_names, parts }
}
