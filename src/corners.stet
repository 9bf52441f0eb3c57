// A corner has each thing that varies in a circuit at its low or its high.

import ./circuit { Circuit, Part }

pub const max_variations = 16

// Corners are numbered from 0, as in counting. Each variation has a binary digit, which is 1 for
// high, and the last variation's changes fastest.
pub type Corner = Int

// A circuit in which nothing varies has no corners.
pub fn count(circuit: Circuit) -> Int {
  require circuit.variations.size <= max_variations

  if circuit.variations.is_empty() { 0 } else { 1 << circuit.variations.size }
}

// `which` is a position in the circuit's variations.
fn is_high(circuit: Circuit, corner: Corner, which: Int) -> Bool {
  ((corner >> (circuit.variations.size - 1 - which)) & 1) == 1
}

spec fn is_same_but_for_device(a: Part, b: Part) -> Bool {
  a.name == b.name and a.pins == b.pins and identical(a.rating, b.rating)
}

// The circuit with the corner's values in place of the nominal ones.
pub fn circuit_at(circuit: Circuit, corner: Corner) -> Circuit {
  // No corner changes the wiring, a name or a rating.
  claim result.node_names == circuit.node_names and result.parts.size == circuit.parts.size
  claim every at, part in result.parts { is_same_but_for_device(part, circuit.parts[at]) }

  var parts = circuit.parts
  for which, variation in circuit.variations {
    value = if is_high(circuit, corner, which) { variation.high } else { variation.low }
    match variation.subject {
      :part(at) => parts[at].device = parts[at].device.with_value(value)
      :temperature => for edit part in parts { part.device = part.device.at_temperature(value) }
    }
  }

  Circuit { node_names: circuit.node_names, parts }
}

// Such as "RC low, Q1 high, temperature low".
pub fn name(circuit: Circuit, corner: Corner) -> Text {
  var settings = List<Text>()
  for which, variation in circuit.variations {
    subject = match variation.subject {
      :part(at) => circuit.parts[at].name
      :temperature => "temperature"
    }

    settings.push("{subject} {if is_high(circuit, corner, which) { "high" } else { "low" }}")
  }

  settings.join(", ")
}
