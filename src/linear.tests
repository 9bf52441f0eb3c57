import random

fn system_of(entries: [(Int, Int, F64)], right_sides: [F64]) -> System {
  var equations = System(right_sides.size)
  for (row, column, amount) in entries { equations.add(row, column, Wide(amount)) }
  for row, amount in right_sides { equations.add_to_right_side(row, Wide(amount)) }
  equations
}

fn answer(entries: [(Int, Int, F64)], right_sides: [F64]) -> List<F64>? {
  (try system_of(entries, right_sides).solve()).map(unknown => unknown.float())
}

test "a zero on the diagonal is no obstacle" {
  expect answer([(0, 0, 0.0), (0, 1, 2.0), (1, 0, 4.0), (1, 1, 1.0)], [6.0, 11.0]) == [2.0, 3.0]
}

test "singular or overflowing equations have no answer" {
  expect answer([(0, 0, 1.0), (0, 1, 2.0), (1, 0, 2.0), (1, 1, 4.0)], [1.0, 1.0]) is none
  expect answer([(0, 0, 1.0), (1, 0, 1.0)], [1.0, 1.0]) is none
  expect answer([(0, 0, 1e-300)], [1e300]) is none
  expect answer([(0, 0, each(F64.nan(), F64.infinity()))], [1.0]) is none
}

test "a leak isn't lost beside a conductance that's 1e18 times larger" {
  strap = [(0, 0, 1e6), (0, 1, -1e6), (1, 0, -1e6), (1, 1, 1e6), (1, 1, 1e-12)]
  voltages = answer(strap, [5e-12, 0.0]) else panic("no answer")
  expect voltages.all(voltage => voltage.is_near(5.0, 1e-12))
}

test "a planted answer is found" (seed: u64) {
  var rng = random.new(seed)
  size = rng.between(1, 30)
  planted = List.filled_by(size, _ => F64(rng.between(-9, 9)))

  // Each row has one entry that outweighs its others, in a column of its own.
  var main_columns = List.filled_by(size, column => column)
  rng.shuffle(edit main_columns)
  var entries = List<(Int, Int, F64)>()
  for row in 0..size {
    entries.push((row, main_columns[row], 30.0))
    for _ in 0..3 {
      entries.push((row, rng.below(size), F64(rng.between(-9, 9))))
    }
  }

  var right_sides = List.filled(size, 0.0)
  for (row, column, amount) in entries { right_sides[row] += amount * planted[column] }

  found = answer(entries, right_sides) else panic("no answer")
  for column in 0..size { expect (found[column] - planted[column]).abs() <= 1e-20 }
}

type Small = Int where -3 <= it <= 3

test "the determinant's sign agrees with the rule of Sarrus" (m: [Small; 9]) {
  determinant = m[0] * m[4] * m[8]
    + m[1] * m[5] * m[6]
    + m[2] * m[3] * m[7]
    - m[2] * m[4] * m[6]
    - m[1] * m[3] * m[8]
    - m[0] * m[5] * m[7]
  entries = List.filled_by(9, i => (i / 3, i % 3, F64(m[i]))).filter(entry => entry.2 != 0.0)
  if determinant != 0 {
    expect system_of(entries, [0.0, 0.0, 0.0]).has_negative_determinant() == (determinant < 0)
  }
}
