// Finds a circuit's operating point, or says why it can't.

import ./balance { Guess, OperatingPoint }
import ./circuit { Circuit, Node, Part, Transistor }
import ./devices { Reading }
import ./grounding
import ./newton
import ./shunts
import ./source_loops
import ./wide { Wide }

// The wiring leaves the circuit without a single answer. `source_loop` has positions of parts.
pub data BadWiring { floating: List<Node>, source_loop: List<Int>? }

// `reached` is the highest fraction of the supplies at which the circuit did balance, and
// `readings` are from there.
pub data NoBalance { reached: F64, readings: List<Reading> }

pub type Method = direct | ramped(steps: Int) | settled | shunted

pub data Solution { point: OperatingPoint, method: Method }

// The ramp's strides, as fractions of the supplies.
const first_stride = 0.1
const smallest_stride = 1e-6

// The settling's time steps, in units of the time that charge takes to cross a base.
const first_time_step = 0.1
const shortest_time_step = 1e-9
const longest_time_step = 1e9

// The most steps that the ramp tries. The settling after it gets more for each transistor, since
// they may have to switch one after another.
const max_attempts = 500
const attempts_per_transistor = 20

spec fn is_badly_wired(circuit: Circuit) -> Bool {
  source_loops.has_loop(circuit.parts)
    or any node in 0..circuit.node_names.size { grounding.is_floating(circuit, node) }
}

pub fn solve(circuit: Circuit) -> Solution {
  // Exactly the badly wired circuits are refused, and the refusal names what's at fault.
  claim (fails BadWiring) == is_badly_wired(circuit)
  claim if fails BadWiring(wiring) {
    every node: Int {
      wiring.floating.has(node) == grounding.is_floating(circuit, node)
    }
      and match wiring.source_loop {
        some(sources) => source_loops.form_a_loop(circuit.parts, sources)
        none => not source_loops.has_loop(circuit.parts)
      }
  }

  // The answer is for the circuit as it was listed: at full supplies, and with nothing added.
  claim if succeeds { balance.is_point_of(result.point, circuit) }

  wiring = check_wiring(circuit)
  if wiring.floating.size > 0 or wiring.source_loop is not none { fail wiring }

  point = newton.solve(circuit, Guess.all_zero(circuit).voltages) else return ramp(circuit)
  Solution { point, method: :direct }
}

// Lists nothing if the wiring is sound.
pub fn check_wiring(circuit: Circuit) -> BadWiring {
  BadWiring { floating: grounding.floating_nodes(circuit), source_loop: source_loops.find(circuit) }
}

// Eases the supplies up from zero, where every voltage is zero, and starts each step from the
// answer to the one before. The stride grows after a success, and shrinks after a failure.
fn ramp(circuit: Circuit) -> Solution {
  claim if succeeds { balance.is_point_of(result.point, circuit) }

  var voltages = Guess.all_zero(circuit).voltages, readings = List<Reading>()
  var reached = 0.0, stride = first_stride, steps = 0
  for _ in 0..max_attempts {
    target = min(reached + stride, 1.0)
    stage = if target == 1.0 { circuit } else { circuit.with_supplies_at(target) }
    if newton.solve(stage, voltages) is some(point) {
      steps += 1
      if target == 1.0 { return Solution { point, method: :ramped(steps) } }
      voltages = point.voltages
      readings = point.readings
      reached = target
      stride *= 2.0
    } else {
      stride = (target - reached) / 4.0
      if stride < smallest_stride { break }
    }
  }

  if settle(circuit, voltages) is some(point) { return Solution { point, method: :settled } }

  // This is often quicker than settling. But if it came first, a circuit with several steady states
  // could get a different one.
  point = shunts.ease_away(circuit) else fail NoBalance { reached, readings }
  Solution { point, method: :shunted }
}

// A ramp stalls where positive feedback snaps the circuit into another state, as in a latch. This
// follows the snap through time, as the charge in each transistor's base builds up or drains away.
// The time step grows after a success, and shrinks after a failure.
fn settle(circuit: Circuit, start: [Wide]) -> OperatingPoint? {
  claim if result is some(point) { balance.is_point_of(point, circuit) }

  transistors = circuit.parts.count(part => part.device is :transistor(_))
  var voltages = copy start, time_step = first_time_step
  for _ in 0..max_attempts + attempts_per_transistor * transistors {
    if newton.solve(over_time_step(circuit, voltages, time_step), voltages) is some(point) {
      voltages = point.voltages

      // A step that grew quickly could leap over a snap, and land on an unstable balance.
      time_step *= 1.25
    } else {
      time_step /= 8.0
    }

    // By now the stored charge hardly matters, and can be left out.
    if time_step > longest_time_step { return newton.solve(circuit, voltages) }
    if time_step < shortest_time_step { break }
  }

  none
}

// The circuit whose steady state is where this one would be, a time step after it had `voltages`.
// A junction stores charge in proportion to what it injects, so the base has to supply an extra
// (injection after - injection before) / time_step. The first term acts as a lower gain, and the
// second as a current source. A short step leaves too little gain for anything to snap.
fn over_time_step(circuit: Circuit, voltages: [Wide], time_step: F64) -> Circuit {
  var parts = circuit.parts
  for at, part in circuit.parts {
    :transistor(transistor) = part.device else continue
    parts[at].device = :transistor(Transistor {
      ..transistor,
      forward_gain: 1.0 / (1.0 / transistor.forward_gain + 1.0 / time_step),
      reverse_gain: 1.0 / (1.0 / transistor.reverse_gain + 1.0 / time_step),
    })

    before = devices.measure(part, voltages, 0.0)
    for which, junction in devices.junctions_of(part) {
      parts.push(Part {
        name: "stored charge",
        pins: [part.pins[junction.cathode], part.pins[junction.anode]],
        device: :current_source(before.injection(which) / time_step),
      })
    }
  }

  Circuit { node_names: circuit.node_names, parts }
}
