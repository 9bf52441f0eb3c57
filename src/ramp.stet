// Eases the supplies up from zero, where every voltage is zero, and starts each step from the
// answer to the one before.

import ./balance { Guess, OperatingPoint }
import ./circuit { Circuit }
import ./devices { Reading }
import ./newton
import ./wide { Wide }

// The strides are fractions of the supplies.
const first_stride = 0.1
const smallest_stride = 1e-6

const max_attempts = 500

// `reached` is the highest fraction of the supplies at which the circuit did balance, and the
// voltages and readings are from there.
pub data Stall { reached: F64, voltages: List<Wide>, readings: List<Reading> }

pub type Outcome = finished(point: OperatingPoint, steps: Int) | stalled(Stall)

// The stride grows after a success, and shrinks after a failure.
pub fn ease_up(circuit: Circuit) -> Outcome {
  claim if result is :finished(point, _) { balance.is_point_of(point, circuit) }

  var voltages = Guess.all_zero(circuit).voltages, readings = List<Reading>()
  var reached = 0.0, stride = first_stride, steps = 0
  for _ in 0..max_attempts {
    target = min(reached + stride, 1.0)
    stage = if target == 1.0 { circuit } else { circuit.with_supplies_at(target) }
    if newton.solve(stage, voltages) is some(point) {
      steps += 1
      if target == 1.0 { return :finished(point, steps) }
      voltages = point.voltages
      readings = point.readings
      reached = target
      stride *= 2.0
    } else {
      stride = (target - reached) / 4.0
      if stride < smallest_stride { break }
    }
  }

  :stalled(Stall { reached, voltages, readings })
}
