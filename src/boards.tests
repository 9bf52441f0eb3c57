// Solves random boards, on which several switching stages share a supply. Each stage snaps at its
// own point of the ramp, so these are the circuits that try the settling.

import random
import ./sketches { Sketch, log_between }
import ./textbook { Answer, Bipolar, Element, npn, pnp }

const ground = 0
const supply = 1

// The stages are fed from the node `rail`.
type Board { sketch: Sketch, rail: Int = supply }

// Returns a new node, with a resistor between it and `from`.
fn Board.branch(edit self, from: Int, low: F64, high: F64) -> Int {
  node = @sketch.new_node()
  @sketch.resistor(from, node, low, high)
  node
}

fn Board.transistor(edit self, sign: F64, c: Int, b: Int, e: Int) {
  gain = log_between(edit @sketch.rng, 30.0, 500.0)
  early = log_between(edit @sketch.rng, 30.0, 3e3)
  @sketch.elements.push(:bipolar(Bipolar { c, b, e, sign, gain, early }))
}

fn Board.thyristor(edit self) {
  anode = @branch(@rail, 10.0, 10e3)
  gate = @branch(@rail, 1e3, 100e3)
  @sketch.resistor(gate, ground, 100.0, 10e3)
  inner = if @sketch.rng.chance(0.5) { @branch(anode, 100.0, 10e3) } else { @sketch.new_node() }
  @transistor(pnp, gate, inner, anode)
  @transistor(npn, inner, gate, ground)
}

fn Board.schmitt_trigger(edit self) {
  input = @branch(@rail, 3e3, 30e3)
  @sketch.resistor(input, ground, 3e3, 10e3)
  emitters = @branch(ground, 100.0, 1e3)
  inverted = @branch(@rail, 2e3, 10e3)
  divided = @branch(inverted, 3e3, 30e3)
  @sketch.resistor(divided, ground, 10e3, 50e3)
  output = @branch(@rail, 1e3, 3e3)
  @transistor(npn, inverted, input, emitters)
  @transistor(npn, output, divided, emitters)
}

fn Board.inverter_chain(edit self) {
  var input = @rail
  for _ in 0..@sketch.rng.between(1, 6) {
    base = @branch(input, 1e3, 50e3)
    output = @branch(@rail, 300.0, 10e3)
    @transistor(npn, output, base, ground)
    input = output
  }
}

// Every stage is fed through resistors, so there's always an answer.
fn random_board(seed: u64) -> List<Element> {
  var board = Board { sketch: Sketch { rng: random.new(seed), node_count: 2 } }
  volts = log_between(edit board.sketch.rng, 5.0, 60.0)
  board.sketch.elements.push(:supply(supply, volts))

  // A supply that sags lets each stage disturb the others.
  if board.sketch.rng.chance(0.5) { board.rail = board.branch(supply, 0.1, 30.0) }
  for _ in 0..board.sketch.rng.between(2, 12) {
    match board.sketch.rng.below(5) {
      0 => board.schmitt_trigger()
      1 => board.inverter_chain()
      else => board.thyristor()
    }
  }

  board.sketch.elements
}

fn check_board(seed: u64, celsius: F64? = none) -> Answer {
  textbook.solve_and_check(random_board(seed), celsius)
}

test "a board of switching stages is solved, and obeys the textbook" (seed: u64) {
  set_time_limit(120s)
  _ = check_board(seed)
}

test "a board is solved at the coldest and the hottest temperature" (seed: u64, is_hot: Bool) {
  set_time_limit(120s)
  _ = check_board(seed, if is_hot { 200.0 } else { -100.0 })
}

test "a board is solved with its capacitors and inductors in" (seed: u64) {
  set_time_limit(120s)
  _ = textbook.solve_and_check(sketches.with_capacitors_and_inductors(random_board(seed), seed))
}

// If hardly any did, the settling could break unnoticed.
test "many of the boards have to settle" {
  set_time_limit(120s)
  var settled = 0
  for seed in 0..30 {
    if check_board(u64(seed)).method is :settled { settled += 1 }
  }

  expect settled >= 4
}
