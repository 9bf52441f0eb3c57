// Solves random active filters. Their feedback runs through three or four op-amps, which turn on
// one by one as the supplies rise. So the ramp often stalls, and the settling then oscillates.

import random
import ./shunts
import ./sketches { Sketch, log_between }
import ./solver { Solution }
import ./textbook { Answer, Bipolar, npn, pnp }

const ground = 0
const upper_rail = 1
const lower_rail = 2
const input = 3

// `op_amp_inputs` has each op-amp's + and - nodes. The filter's resistors are all near `ohms`.
type Filter { sketch: Sketch, ohms: F64, op_amp_inputs: List<(Int, Int)> = [] }

fn Filter.resistor(edit self, from: Int, to: Int, low: F64 = 0.7, high: F64 = 1.4) {
  @sketch.resistor(from, to, low, high, @ohms)
}

// An LM358, with current sources for its bias.
fn Filter.op_amp(edit self, plus: Int, minus: Int, output: Int) {
  [tail, left, right, mirror, gain_in, buffered, gain_base, drive, upper_base, limit] =
    List.filled_by(10, _ => @sketch.new_node()) else panic("there are ten nodes")
  gain = log_between(edit @sketch.rng, 50.0, 200.0)
  early = log_between(edit @sketch.rng, 100.0, 1e4)
  for (sign, c, b, e) in [
    (pnp, lower_rail, minus, left),
    (pnp, mirror, left, tail),
    (pnp, gain_in, right, tail),
    (pnp, lower_rail, plus, right),
    (npn, mirror, mirror, lower_rail),
    (npn, gain_in, mirror, lower_rail),
    (pnp, lower_rail, gain_in, buffered),
    (npn, upper_rail, buffered, gain_base),
    (npn, drive, gain_base, lower_rail),
    (npn, upper_rail, drive, upper_base),
    (npn, upper_rail, upper_base, limit),
    (npn, drive, limit, output),
    (pnp, lower_rail, drive, output),
  ] {
    @sketch.elements.push(:bipolar(Bipolar { c, b, e, sign, gain, early }))
  }

  @sketch.elements.append([
    :pump(upper_rail, tail, 6e-6),
    :pump(upper_rail, buffered, 4e-6),
    :pump(upper_rail, drive, 100e-6),
    :pump(output, lower_rail, 50e-6),
    :resistor(gain_base, lower_rail, 40e3),
    :resistor(limit, output, 25.0),
  ])
  @op_amp_inputs.push((plus, minus))
}

// Returns the summing node and the output of an integrator that's fed from `from`.
fn Filter.integrator(edit self, from: Int) -> (Int, Int) {
  (sum, output) = (@sketch.new_node(), @sketch.new_node())
  @resistor(from, sum)
  @sketch.elements.push(:capacitor(sum, output, 10e-9))
  @op_amp(ground, sum, output)
  (sum, output)
}

// Returns the output.
fn Filter.inverter(edit self, from: Int) -> Int {
  (sum, output) = (@sketch.new_node(), @sketch.new_node())
  for node in [from, output] { @resistor(node, sum) }
  @op_amp(ground, sum, output)
  output
}

fn Filter.state_variable(edit self) {
  (sum, high_pass) = (@sketch.new_node(), @sketch.new_node())
  (_, band_pass) = @integrator(high_pass)
  (_, low_pass) = @integrator(band_pass)
  for node in [input, low_pass, high_pass] { @resistor(node, sum) }

  // The damping comes through a divider, or through a fourth op-amp.
  if @sketch.rng.chance(0.7) {
    divided = @sketch.new_node()
    @resistor(band_pass, divided, 0.5, 20.0)
    @resistor(divided, ground)
    @op_amp(divided, sum, high_pass)
  } else {
    inverted = @inverter(band_pass)
    @resistor(inverted, sum, 0.7, 10.0)
    @op_amp(ground, sum, high_pass)
  }
}

fn Filter.tow_thomas(edit self) {
  (sum, band_pass) = @integrator(input)
  (_, low_pass) = @integrator(band_pass)
  inverted = @inverter(low_pass)
  @resistor(band_pass, sum, 0.7, 20.0)
  @resistor(inverted, sum)
}

// The input is never so large that an op-amp clips.
fn random_filter(seed: u64) -> Filter {
  var rng = random.new(seed)
  ohms = log_between(edit rng, 5e3, 100e3)
  volts = log_between(edit rng, 5.0, 18.0)
  signal = if rng.chance(0.5) { 0.0 } else { 0.3 * volts * (rng.float() - 0.5) }

  var filter = Filter { sketch: Sketch { rng, node_count: 4 }, ohms }
  filter.sketch.elements = [
    :supply(upper_rail, volts),
    :supply(lower_rail, -volts),
    :supply(input, signal),
  ]
  if filter.sketch.rng.chance(0.5) { filter.state_variable() } else { filter.tow_thomas() }
  filter
}

// The feedback holds each op-amp's inputs together, which it wouldn't with an output at a rail.
fn Filter.is_working(self, answer: Answer) -> Bool {
  @op_amp_inputs.all(((plus, minus)) => answer.voltages[plus].is_near(answer.voltages[minus], 0.02))
}

// The ramp and the settling take many seconds to give up, so these seeds are few and fixed.
test "an active filter is solved, and rests where its feedback holds it" {
  set_time_limit(120s)
  (seed, celsius) = each((0, 27.0), (1, 27.0), (2, -40.0), (3, 85.0), (4, 125.0), (5, 27.0))
  filter = random_filter(u64(seed))
  expect filter.is_working(textbook.solve_and_check(filter.sketch.elements, celsius))
}

// Any hotter, and leakage can swamp an op-amp's bias currents.
type Celsius = Int where -100 <= it <= 125

test "the shunts alone find any filter's working point" (seed: u64, celsius: Celsius) {
  set_time_limit(120s)
  filter = random_filter(seed)
  answer = textbook.check_solver(filter.sketch.elements, F64(celsius), read => Solution {
    point: shunts.ease_away(read) else panic("no steady state was found"),
    method: :shunted,
  })

  expect filter.is_working(answer)
}
