// The currents that each part passes at given voltages.

import ./circuit { Node, Part }
import ./wide { Wide }

// `current` flows from the node into the part.
pub data Pin { node: Node, voltage: Wide, current: F64 }

// What meters on a part's pins would show.
pub data Reading { part: Part, pins: List<Pin> } where pins.size == part.pins.size

// `source_current` matters only for a voltage source, whose current its voltage doesn't fix.
pub fn measure(part: Part, voltages: [Wide], source_current: F64) -> Reading {
  across = voltages[part.pins[0]].minus(voltages[part.pins[1]]).float()
  currents = match part.device {
    :resistor(ohms) => in_and_out(across / ohms)
    :voltage_source(_) => in_and_out(source_current)
    :current_source(amps) => in_and_out(amps)
  }

  pins = List.filled_by(part.pins.size, i => Pin {
    node: part.pins[i],
    voltage: voltages[part.pins[i]],
    current: currents[i],
  })

  Reading { part, pins }
}

fn in_and_out(current: F64) -> List<F64> { [current, -current] }

// How far one pin is above another.
pub fn Reading.voltage(self, pin: Int, reference: Int) -> F64 {
  @pins[pin].voltage.minus(@pins[reference].voltage).float()
}

// The power that the part takes in, which is negative if it supplies power.
pub fn Reading.power(self) -> F64 {
  last = @pins.size - 1
  var watts = 0.0
  for pin in 0..last { watts += @voltage(pin, last) * @pins[pin].current }
  watts
}
