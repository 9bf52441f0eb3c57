// Newton's method on the current balance at every node (modified nodal analysis).

import ./balance { Guess, OperatingPoint }
import ./circuit { Circuit, Node, Part, ground }
import ./devices
import ./linear
import ./wide { Wide }

const max_iterations = 100

// The circuit's tangent at some voltages. Its unknowns are the change in each node's voltage, and
// then the current in each voltage source. Throughout this module, an inductor is a source of 0 V.
type Tangent {
  system: linear.System,
  voltages: [Wide],
  // The position of each voltage source's part, in the order of their unknowns.
  sources: List<Int> = [],
}

// Iterates from the given node voltages. Returns none if they don't settle into a balance.
pub fn solve(circuit: Circuit, start: [Wide]) -> OperatingPoint? {
  claim if result is some(point) { balance.is_point_of(point, circuit) }

  var voltages = copy start, was_limited = false
  var biases = circuit.parts.map(part => devices.biases(part, start))
  for _ in 0..max_iterations {
    guess = try Tangent(circuit, voltages, biases).next_guess(circuit)
    if not was_limited
        and has_settled(voltages, guess.voltages)
        and balance.accept(circuit, guess) is some(point) {
      return point
    }

    voltages = guess.voltages
    was_limited = follow_voltages(edit biases, circuit, voltages)
  }

  none
}

// Like `solve`, but for a start from which that goes around in circles, as it does when amplifiers
// in a loop throw each other from rail to rail. Each step goes only as far as its tangent is good
// for, so the imbalance at every node shrinks in proportion. That path can fold back, with the
// imbalance growing for a while, and the determinant's sign says when (Branin's method).
pub fn creep(circuit: Circuit, start: [Wide], max_steps: Int) -> OperatingPoint? {
  claim if result is some(point) { balance.is_point_of(point, circuit) }

  var voltages = copy start
  for _ in 0..max_steps {
    biases = circuit.parts.map(part => devices.biases(part, voltages))
    guess = try Tangent(circuit, voltages, biases).next_guess(circuit)
    is_folded_back = has_odd_runaways(circuit, biases)
    changes = List.filled_by(voltages.size, node => {
      change = guess.voltages[node].minus(voltages[node])
      if is_folded_back { change.negated() } else { change }
    })

    fraction = trusted_fraction(circuit, biases, changes)
    if fraction == 1.0 and not is_folded_back { return solve(circuit, voltages) }
    for node, change in changes {
      voltages[node] = voltages[node].plus(change.times(Wide(fraction)))
    }
  }

  none
}

// How much of these changes in the nodes' voltages every junction's tangent is good for.
fn trusted_fraction(circuit: Circuit, biases: [List<Wide>], changes: [Wide]) -> F64 {
  var fraction = 1.0
  for at, part in circuit.parts {
    shifts = devices.biases(part, changes)
    for i, junction in devices.junctions_of(part) {
      fraction = min(fraction, junction.trusted_fraction(biases[at][i].float(), shifts[i].float()))
    }
  }

  fraction
}

// In a circuit without gain, the tangent's determinant has a factor of -1 for each voltage source.
// The opposite sign means an odd number of modes that run away, whatever the capacitances are.
pub fn has_odd_runaways(circuit: Circuit, biases: [List<Wide>]) -> Bool {
  // The biases alone fix the determinant, so any voltages will do.
  voltages = Guess.all_zero(circuit).voltages
  Tangent { system, sources, .. } = Tangent(circuit, voltages, biases)
  system.has_negative_determinant() is some(is_negative) and is_negative != (sources.size % 2 == 1)
}

// Moves each junction's bias toward what the node voltages give it. Returns true if any had to stop
// short.
fn follow_voltages(edit biases: [List<Wide>], circuit: Circuit, voltages: [Wide]) -> Bool {
  var was_limited = false
  for at, part in circuit.parts {
    proposed = devices.biases(part, voltages)
    for i, junction in devices.junctions_of(part) {
      limited = junction.limit_step(biases[at][i].float(), proposed[i].float())
      if limited == proposed[i].float() {
        biases[at][i] = proposed[i]
      } else {
        biases[at][i] = Wide(limited)
        was_limited = true
      }
    }
  }

  was_limited
}

// Balance alone isn't enough: a node that's held only by leakage balances a volt from its answer.
fn has_settled(before: [Wide], after: [Wide]) -> Bool {
  for node, voltage in after {
    step = voltage.minus(before[node]).float()
    if step.abs() > 1e-9 + 1e-7 * voltage.float().abs() { return false }
  }

  true
}

// `biases` says where to take the tangent of each junction of each part.
fn Tangent.new(circuit: Circuit, voltages: [Wide], biases: [List<Wide>]) -> Tangent {
  source_count = circuit.parts.count(part => part.fixes_voltage())
  var tangent = Tangent { system: linear.System(voltages.size + source_count), voltages }

  // Ground's balance follows from the others, so its equation says that it doesn't move.
  tangent.system.add(ground, ground, Wide(1.0))
  for at, part in circuit.parts { tangent.add_part(at, part, biases[at]) }
  tangent
}

fn Tangent.next_guess(take self, circuit: Circuit) -> Guess? {
  unknowns = try (take @system).solve()
  var guess = Guess.all_zero(circuit)
  for node, voltage in @voltages { guess.voltages[node] = voltage.plus(unknowns[node]) }
  for rank, at in @sources { guess.source_currents[at] = unknowns[@voltages.size + rank] }
  guess
}

// Two nodes, for a current from the first to the second, or the voltage of the first above it.
type Pair = (Node, Node)

fn Tangent.add_part(edit self, at: Int, part: Part, bias: [Wide]) {
  ends = (part.pins[0], part.pins[1])
  match part.device {
    :resistor(ohms) => {
      @add_current(ends, Wide(@across(ends).float() / ohms))
      @add_slope(ends, ends, 1.0 / ohms)
    }
    :voltage_source(volts) => @add_voltage_source(at, ends, volts)
    :current_source(amps) => @add_current(ends, Wide(amps))
    :capacitor => {}
    :inductor => @add_voltage_source(at, ends, 0.0)
    :diode(_) | :transistor(_) => @add_semiconductor(part, bias)
  }
}

fn Tangent.add_semiconductor(edit self, part: Part, bias: [Wide]) {
  controls = devices.junctions_of(part)
    .map(junction => (part.pins[junction.anode], part.pins[junction.cathode]))
  for flow in devices.flows(part, bias) {
    path = (part.pins[flow.from], part.pins[flow.to])
    @add_current(path, flow.current)
    for i, control in controls {
      @add_slope(path, control, flow.slopes[i])

      // If the bias was limited, the tangent runs on from there to the nodes' voltages.
      @add_current(path, Wide(flow.slopes[i] * @across(control).minus(bias[i]).float()))
    }
  }
}

fn Tangent.across(self, pair: Pair) -> Wide { @voltages[pair.0].minus(@voltages[pair.1]) }

fn Tangent.add_voltage_source(edit self, at: Int, ends: Pair, volts: F64) {
  unknown = @voltages.size + @sources.size
  @sources.push(at)
  @add_entry(ends.0, unknown, 1.0)
  @add_entry(ends.1, unknown, -1.0)
  @add_entry(unknown, ends.0, 1.0)
  @add_entry(unknown, ends.1, -1.0)
  @system.add_to_right_side(unknown, Wide(volts).minus(@across(ends)))
}

fn Tangent.add_current(edit self, path: Pair, amps: Wide) {
  if path.0 != ground { @system.add_to_right_side(path.0, amps.negated()) }
  if path.1 != ground { @system.add_to_right_side(path.1, amps) }
}

// The current along `path` rises by `siemens` for each volt across `control`.
fn Tangent.add_slope(edit self, path: Pair, control: Pair, siemens: F64) {
  @add_entry(path.0, control.0, siemens)
  @add_entry(path.0, control.1, -siemens)
  @add_entry(path.1, control.0, -siemens)
  @add_entry(path.1, control.1, siemens)
}

fn Tangent.add_entry(edit self, row: Int, column: Int, amount: F64) {
  if row != ground and column != ground { @system.add(row, column, Wide(amount)) }
}
