// The currents that each part passes at given voltages.

import ./circuit { Node, Part }
import ./junctions { Junction, leakage, thermal_voltage }
import ./wide { Wide }

// `current` flows from the node into the part.
pub data Pin { node: Node, voltage: Wide, current: F64 }

// What meters on a part's pins would show.
pub data Reading { part: Part, pins: List<Pin> } where pins.size == part.pins.size

// `source_current` matters only for a voltage source, whose current its voltage doesn't fix.
pub fn measure(part: Part, voltages: [Wide], source_current: F64) -> Reading {
  across = voltages[part.pins[0]].minus(voltages[part.pins[1]]).float()
  currents = match part.device {
    :resistor(ohms) => in_and_out(across / ohms)
    :voltage_source(_) => in_and_out(source_current)
    :current_source(amps) => in_and_out(amps)
    :diode(_) => semiconductor_currents(part, voltages)
  }

  pins = List.filled_by(part.pins.size, i => Pin {
    node: part.pins[i],
    voltage: voltages[part.pins[i]],
    current: currents[i],
  })

  Reading { part, pins }
}

fn in_and_out(current: F64) -> List<F64> { [current, -current] }

fn semiconductor_currents(part: Part, voltages: [Wide]) -> List<F64> {
  var currents = List.filled(part.pins.size, 0.0)
  for flow in flows(part, biases(part, voltages)) {
    currents[flow.from] += flow.current
    currents[flow.to] -= flow.current
  }

  currents
}

pub fn junctions_of(part: Part) -> List<Junction> {
  match part.device {
    :resistor(_) | :voltage_source(_) | :current_source(_) => []
    :diode(diode) => [
      Junction {
        anode: 0,
        cathode: 1,
        saturation_current: diode.saturation_current,
        scale: diode.emission * thermal_voltage,
      },
    ]
  }
}

// The forward voltage on each of the part's junctions.
pub fn biases(part: Part, voltages: [Wide]) -> List<F64> {
  junctions_of(part).map(
    junction => voltages[part.pins[junction.anode]].minus(voltages[part.pins[junction.cathode]])
      .float()
  )
}

// A current between two of a part's pins, with its derivative by each junction's bias.
pub data Flow { from: Int, to: Int, current: F64, slopes: List<F64> }

// The currents that the part's junctions control, when they have these biases.
pub fn flows(part: Part, bias: [F64]) -> List<Flow> {
  match part.device {
    :resistor(_) | :voltage_source(_) | :current_source(_) => []
    :diode(_) => [flow_across(junctions_of(part), bias, 0)]
  }
}

fn flow_across(all: [Junction], bias: [F64], which: Int) -> Flow {
  junction = all[which]
  var slopes = List.filled(all.size, 0.0)
  slopes[which] = junction.slope(bias[which]) + leakage
  current = junction.current(bias[which]) + leakage * bias[which]
  Flow { from: junction.anode, to: junction.cathode, current, slopes }
}

// How far one pin is above another.
pub fn Reading.voltage(self, pin: Int, reference: Int) -> F64 {
  @pins[pin].voltage.minus(@pins[reference].voltage).float()
}

// The power that the part takes in, which is negative if it supplies power.
pub fn Reading.power(self) -> F64 {
  last = @pins.size - 1
  var watts = 0.0
  for pin in 0..last { watts += @voltage(pin, last) * @pins[pin].current }
  watts
}
