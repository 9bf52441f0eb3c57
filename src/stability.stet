// Checks whether a circuit would stay at a balance that was found.

import ./balance { OperatingPoint }
import ./circuit { Circuit }
import ./devices
import ./newton
import ./sections

// Whether the slightest disturbance would grow, as at the midpoint of a flip-flop. An even number
// of modes that run away within one section goes unnoticed.
pub fn is_unstable(circuit: Circuit, point: OperatingPoint) -> Bool {
  sections.split(circuit).any(section => {
    biases = section.positions.map(at => devices.biases(circuit.parts[at], point.voltages))
    newton.has_odd_runaways(section.circuit, biases)
  })
}
