// The lowest and highest of each value, over several operating points of one circuit.

import ./balance { OperatingPoint }
import ./devices { Reading }

pub data Span { lowest: F64, highest: F64 }

fn Span.of(value: F64) -> Span { Span { lowest: value, highest: value } }

fn Span.including(self, value: F64) -> Span {
  Span {
    lowest: if value < @lowest { value } else { @lowest },
    highest: if value > @highest { value } else { @highest },
  }
}

// The voltage is the first pin's above the last's, and the current flows in at the first. For a
// transistor, those are Vce and Ic.
pub data PartSpans { voltage: Span, current: Span, power: Span }

fn voltage(reading: Reading) -> F64 { reading.voltage(0, reading.pins.size - 1) }
fn current(reading: Reading) -> F64 { reading.pins[0].current }

pub data Extremes { nodes: List<Span>, parts: List<PartSpans> }

pub fn Extremes.of(point: OperatingPoint) -> Extremes {
  Extremes {
    nodes: point.voltages.map(volts => Span.of(volts.float())),
    parts: point.readings.map(reading => PartSpans {
      voltage: Span.of(voltage(reading)),
      current: Span.of(current(reading)),
      power: Span.of(reading.power()),
    }),
  }
}

pub fn Extremes.take_in(edit self, point: OperatingPoint) {
  for node, volts in point.voltages { @nodes[node] = @nodes[node].including(volts.float()) }
  for at, reading in point.readings {
    @parts[at] = PartSpans {
      voltage: @parts[at].voltage.including(voltage(reading)),
      current: @parts[at].current.including(current(reading)),
      power: @parts[at].power.including(reading.power()),
    }
  }
}
