// What goes wrong at the corners, with a corner at which it does.

import ./balance { OperatingPoint }
import ./circuit { Circuit }
import ./corners { Corner }
import ./devices { Reading }
import ./quantity
import ./ratings { Overload }
import ./regions { Region }
import ./warnings { Hazard }

pub data Finding<T> { corner: Corner, what: T }

// Each list has an item for each part, and the warnings are in the order that they're printed. The
// corners have to be taken in in order, since each finding is from the first that has it.
pub data Findings {
  regions: List<List<Finding<Region>>>,
  overloads: List<Finding<Overload>?>,
  warnings: Map<Hazard, Finding<Text>?>,
}

pub fn Findings.new(circuit: Circuit) -> Findings {
  Findings {
    regions: List.filled(circuit.parts.size, []),
    overloads: List.filled(circuit.parts.size, none),
    warnings: Map.of(warnings.hazards(circuit), hazard => (hazard, none)),
  }
}

// Whether a part's overload is either kept or replaced by a true one from this corner, and isn't
// missing if the part is over its rating here.
spec fn is_updated(
  before: Finding<Overload>?,
  after: Finding<Overload>?,
  corner: Corner,
  reading: Reading,
) -> Bool {
  match after {
    some(found) => identical(after, before)
      or (found.corner == corner
        and found.what.power > found.what.rating
        and ratings.describes(found.what, reading))
    none => before is none and not ratings.is_clearly_over(reading)
  }
}

// `varied` is the circuit at that corner, and `point` is its answer.
pub fn Findings.take_in(edit self, corner: Corner, varied: Circuit, point: OperatingPoint) {
  require @overloads.size == point.readings.size
  claim @overloads.size == point.readings.size
  claim every at, reading in point.readings {
    is_updated((old self).overloads[at], @overloads[at], corner, reading)
  }

  for at, reading in point.readings {
    if regions.region_of(reading) is some(region)
        and not @regions[at].any(known => known.what == region) {
      @regions[at].push(Finding { corner, what: region })
    }

    if ratings.overload(reading) is some(overload) and is_worse(overload, @overloads[at]) {
      @overloads[at] = Finding { corner, what: overload }
    }
  }

  for hazard, edit first in @warnings {
    if first is none and hazard.warning(varied, point) is some(warning) {
      first = Finding { corner, what: warning }
    }
  }
}

// Powers that print alike are a tie. Otherwise rounding noise would choose among the corners that
// differ only in what doesn't affect this part.
fn is_worse(overload: Overload, worst: Finding<Overload>?) -> Bool {
  highest = worst?.what.power else return true
  overload.power > highest
    and quantity.format(overload.power, :watts) != quantity.format(highest, :watts)
}

// Drops the regions and the warnings that the nominal report already has. Overloads all stay.
pub fn Findings.drop_nominal(edit self, circuit: Circuit, nominal: OperatingPoint) {
  for at, reading in nominal.readings {
    @regions[at].retain(found => found.what != regions.region_of(reading))
  }

  @warnings.retain((hazard, _) => hazard.warning(circuit, nominal) is none)
}
