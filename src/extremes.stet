// The lowest and highest of each value, over several operating points of one circuit.

import ./balance { OperatingPoint }
import ./circuit { collector, emitter }

pub data Span { lowest: F64, highest: F64 }

fn Span.of(value: F64) -> Span { Span { lowest: value, highest: value } }

fn Span.including(self, value: F64) -> Span {
  Span {
    lowest: if value < @lowest { value } else { @lowest },
    highest: if value > @highest { value } else { @highest },
  }
}

// For a transistor, the voltage and the current are Vce and Ic.
pub data PartSpans { voltage: Span, current: Span, power: Span }

pub data Extremes { nodes: List<Span>, parts: List<PartSpans> }

// One of the values that have a span, by the position of its node or its part.
pub spec type Value = node(Int) | voltage(Int) | current(Int) | power(Int)

// Returns none if there's no such node or part. Keep this apart from `voltage_across` and
// `current_through`, which it's there to check.
pub spec fn value_at(point: OperatingPoint, value: Value) -> F64? {
  match value {
    :node(node) => point.voltages.get(node)?.float()
    :voltage(at) => {
      reading = try point.readings.get(at)
      if reading.part.device is :transistor(_) {
        reading.voltage(collector, emitter)
      } else {
        reading.voltage(0, 1)
      }
    }
    :current(at) => (try point.readings.get(at)).pins[0].current
    :power(at) => (try point.readings.get(at)).power()
  }
}

pub spec fn span_of(extremes: Extremes, value: Value) -> Span? {
  match value {
    :node(node) => extremes.nodes.get(node)
    :voltage(at) => extremes.parts.get(at)?.voltage
    :current(at) => extremes.parts.get(at)?.current
    :power(at) => extremes.parts.get(at)?.power
  }
}

// Whether each of the point's values has a span, and isn't beyond it.
pub spec fn covers(extremes: Extremes, point: OperatingPoint) -> Bool {
  every value: Value {
    if value_at(point, value) is some(amount) {
      span_of(extremes, value) is some(span) and not (amount < span.lowest or amount > span.highest)
    }
  }
}

pub fn Extremes.of(point: OperatingPoint) -> Extremes {
  claim result.nodes.size == point.voltages.size and result.parts.size == point.readings.size
  claim every value: Value {
    match span_of(result, value) {
      some(span) => identical(value_at(point, value), some(span.lowest))
        and identical(span.highest, span.lowest)
      none => value_at(point, value) is none
    }
  }

  Extremes {
    nodes: point.voltages.map(volts => Span.of(volts.float())),
    parts: point.readings.map(reading => PartSpans {
      voltage: Span.of(reading.voltage_across()),
      current: Span.of(reading.current_through()),
      power: Span.of(reading.power()),
    }),
  }
}

pub fn Extremes.take_in(edit self, point: OperatingPoint) {
  require @nodes.size == point.voltages.size, @parts.size == point.readings.size
  claim @nodes.size == point.voltages.size and @parts.size == point.readings.size
  claim every value: Value {
    match span_of(self, value) {
      some(span) => span_of(old self, value) is some(before)
        and value_at(point, value) is some(amount)
        and identical(span, before.including(amount))
      none => span_of(old self, value) is none and value_at(point, value) is none
    }
  }

  @nodes = List.filled_by(@nodes.size, node => @nodes[node].including(point.voltages[node].float()))
  @parts = List.filled_by(@parts.size, at => PartSpans {
    voltage: @parts[at].voltage.including(point.readings[at].voltage_across()),
    current: @parts[at].current.including(point.readings[at].current_through()),
    power: @parts[at].power.including(point.readings[at].power()),
  })
}
