// Solves random power amplifiers. Their high gain and overall feedback often defeat a direct
// solution, so these are the circuits that try the ramp.

import random
import ./sketches { Sketch, log_between }
import ./textbook { Answer, Bipolar, Element, npn, pnp }

// The nodes. "Upper" and "lower" are as drawn with a PNP input pair.
const upper_rail = 1
const lower_rail = 2
const input = 3
const feedback = 4
const tail = 5
const mirror_in = 6
const mirror_out = 7
const gain_emitter = 8
const lower_drive = 9
const spreader_base = 10
const upper_drive = 11
const upper_base = 12
const lower_base = 13
const upper_emitter = 14
const lower_emitter = 15
const output = 16

// `sign` is -1 for the mirror image, in which NPN and PNP change places and the rails are reversed.
type Amplifier { sketch: Sketch, sign: F64, rail_volts: F64 }

fn Amplifier.transistor(edit self, sign: F64, c: Int, b: Int, e: Int) {
  gain = log_between(edit @sketch.rng, 40.0, 400.0)
  early = log_between(edit @sketch.rng, 50.0, 200.0)
  @sketch.elements.push(:bipolar(Bipolar { c, b, e, sign: sign * @sign, gain, early }))
}

// Feeds a node `low` to `high` amps from the upper rail, through a current source or a resistor.
fn Amplifier.feed(edit self, node: Int, low: F64, high: F64) {
  amps = log_between(edit @sketch.rng, low, high)
  @sketch.elements.push(
    if @sketch.rng.chance(0.5) {
      :pump(upper_rail, node, @sign * amps)
    } else {
      :resistor(upper_rail, node, @rail_volts / amps)
    }
  )
}

fn random_amplifier(seed: u64) -> List<Element> {
  var rng = random.new(seed)
  sign = if rng.chance(0.5) { 1.0 } else { -1.0 }
  volts = log_between(edit rng, 12.0, 70.0)
  var amp = Amplifier { sketch: Sketch { rng, node_count: output + 1 }, sign, rail_volts: volts }
  amp.sketch.elements = [:supply(upper_rail, sign * volts), :supply(lower_rail, -sign * volts)]

  // A differential pair, loaded by a current mirror.
  amp.sketch.resistor(input, 0, 1e3, 47e3)
  amp.feed(tail, 0.5e-3, 5e-3)
  amp.transistor(pnp, mirror_out, input, tail)
  amp.transistor(pnp, mirror_in, feedback, tail)
  amp.transistor(npn, mirror_in, mirror_in, lower_rail)
  amp.transistor(npn, mirror_out, mirror_in, lower_rail)

  // The gain stage, with a Vbe multiplier to spread the outputs' bases.
  amp.transistor(npn, lower_drive, mirror_out, gain_emitter)
  amp.sketch.resistor(gain_emitter, lower_rail, 1.0, 100.0)
  amp.feed(upper_drive, 3e-3, 15e-3)
  amp.transistor(npn, upper_drive, spreader_base, lower_drive)
  amp.sketch.resistor(upper_drive, spreader_base, 2e3, 3.6e3)
  amp.sketch.resistor(spreader_base, lower_drive, 900.0, 1.1e3)

  // Darlington outputs.
  amp.transistor(npn, upper_rail, upper_drive, upper_base)
  amp.transistor(pnp, lower_rail, lower_drive, lower_base)
  amp.sketch.resistor(upper_base, lower_base, 100.0, 1e3)
  amp.transistor(npn, upper_rail, upper_base, upper_emitter)
  amp.transistor(pnp, lower_rail, lower_base, lower_emitter)
  amp.sketch.resistor(upper_emitter, output, 0.1, 1.0)
  amp.sketch.resistor(lower_emitter, output, 0.1, 1.0)

  // The speaker, and the feedback, whose lower leg is left out if it has a capacitor in series.
  if amp.sketch.rng.chance(0.8) { amp.sketch.resistor(output, 0, 4.0, 16.0) }
  amp.sketch.resistor(output, feedback, 5e3, 47e3)
  if amp.sketch.rng.chance(0.5) { amp.sketch.resistor(feedback, 0, 1e3, 5e3) }
  amp.sketch.elements
}

fn check_amplifier(seed: u64) -> Answer {
  answer = textbook.solve_and_check(random_amplifier(seed))

  // The feedback holds the pair's bases together, which it wouldn't with the output at a rail.
  expect answer.voltages[feedback].is_near(answer.voltages[input], 0.1)
  answer
}

test "a power amplifier is solved, and rests where its feedback holds it" (seed: u64) {
  _ = check_amplifier(seed)
}

test "a power amplifier is solved at the coldest and the hottest temperature" (seed: u64) {
  _ = textbook.solve_and_check(random_amplifier(seed), each(-100.0, 200.0))
}

test "a power amplifier rests at the same voltages with its capacitors and inductors in" (
  seed: u64,
) {
  dressed = sketches.with_capacitors_and_inductors(random_amplifier(seed), seed)
  answer = textbook.solve_and_check(dressed)
  for node, volts in check_amplifier(seed).voltages {
    expect answer.voltages[node].is_near(volts, 1e-6)
  }
}

// About a fifth do. If hardly any did, the ramp could break unnoticed.
test "many of the amplifiers need the ramp" {
  var ramped = 0
  for seed in 0..100 {
    if check_amplifier(u64(seed)).method is :ramped(_) { ramped += 1 }
  }

  expect ramped >= 10
}
