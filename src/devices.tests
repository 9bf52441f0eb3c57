import ./netlist

type Millivolts = Int where -5000 <= it <= 900

// A wrong slope wouldn't change an answer, but Newton's method would crawl or fail.
test "each slope is its current's derivative" (first: Millivolts, second: Millivolts) {
  part = netlist.parse(each("D1 a k n=1.5", "Q1 c b e npn vaf=20 br=3", "Q1 c b e pnp")).parts[0]
  bias = [Wide(F64(first) / 1e3), Wide(F64(second) / 1e3)]
  for which in 0..junctions_of(part).size {
    var above = copy bias, below = copy bias
    above[which] = bias[which].plus(Wide(1e-5))
    below[which] = bias[which].minus(Wide(1e-5))
    for i, flow in flows(part, bias) {
      estimate = flows(part, above)[i].current.minus(flows(part, below)[i].current).float() / 2e-5
      rounding = 1e-9 * flow.current.float().abs()
      expect (estimate - flow.slopes[which]).abs() <= 1e-6 * estimate.abs() + rounding + 1e-24
    }
  }
}

test "a transistor never supplies power" (on_base: Millivolts, on_collector: Millivolts) {
  part = netlist.parse(each("Q1 c b 0 npn vaf=50", "Q1 c b 0 pnp br=10")).parts[0]
  voltages = [wide.zero, Wide(F64(on_collector) / 1e3), Wide(F64(on_base) / 1e3)]
  expect measure(part, voltages, 0.0).power() >= 0.0
}
