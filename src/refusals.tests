import ./netlist
import ./solver

type Place = Int where 0 <= it < 5
type Wire = resistor | voltage_source | current_source | capacitor | inductor
type Wiring = List<(Wire, Place, Place)> where 1 <= it.size <= 8

const place_names: List<Text> = ["0", "Top", "b", "7", "out"]

// Gives the places that these wires join the same label.
fn groups(wiring: [(Wire, Place, Place)]) -> List<Int> {
  var labels = List.filled_by(place_names.size, place => place)
  for (_, a, b) in wiring {
    (from, to) = (labels[a], labels[b])
    labels = labels.map(label => if label == from { to } else { label })
  }

  labels
}

// Without a loop, each source joins two groups into one.
fn has_loop(sources: [(Wire, Place, Place)]) -> Bool {
  Set.of(groups(sources)).size + sources.size > place_names.size
}

// The names in the message that begins with these words.
fn names_after(faults: [Text], start: Str) -> List<Text> {
  fault = faults.first_where(message => message.starts_with(start)) else return []
  fault[start.size..].cut(' ').1?.split_text(", ").map(name => "{name}") else []
}

test "a refusal names the floating nodes, and one loop's sources" (wiring: Wiring) {
  names = List.filled_by(wiring.size, i => "{"RVICL"[Int(wiring[i].0)..][..1]}{i}")
  lines = List.filled_by(
    wiring.size,
    i => "{names[i]} {place_names[wiring[i].1]} {place_names[wiring[i].2]} 1",
  )
  read = netlist.parse(lines.join("\n"))
  var faults = List<Text>()
  _ = solver.solve(read) catch BadWiring(found) { faults = wiring_faults(read, found) }

  labels = groups(wiring.filter(wire => wire.0 is not :current_source | :capacitor))
  var floating = List<Text>()
  for place, name in place_names {
    is_used = wiring.any(wire => wire.1 == place or wire.2 == place)
    if is_used and labels[place] != labels[0] { floating.push(name) }
  }

  expect names_after(faults, "no conducting path to ground from node").sorted() == floating.sorted()

  plain = names_after(faults, "a loop of voltage sources:")
  mixed = names_after(faults, "a loop of voltage sources or inductors:")
  expect plain.all(name => name.starts_with("V"))
  expect mixed.is_empty() or mixed.any(name => name.starts_with("L"))

  looped =
    (plain + mixed).map(name => wiring[names.find(name) else panic("no part is called {name}")])
  expect looped.all(wire => wire.0 is :voltage_source | :inductor)
  expect has_loop(looped) == has_loop(wiring.filter(wire => wire.0 is :voltage_source | :inductor))
  for spared in 0..looped.size { expect not has_loop(looped[..spared] + looped[spared + 1..]) }
}
