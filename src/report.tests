import ./netlist
import ./solver { BadWiring }

// Every source is zero, so any wiring that isn't refused has an answer.
table Kind       | letter: Str | pin_count: Size | value: Str {
  resistor       | "R"         | 2               | "1k"
  voltage_source | "V"         | 2               | "0"
  current_source | "I"         | 2               | "0"
  capacitor      | "C"         | 2               | "1u"
  inductor       | "L"         | 2               | "1m"
  diode          | "D"         | 2               | ""
  transistor     | "Q"         | 3               | "npn"
}

type Place = Int where 0 <= it < 5

// Two spellings of each place. A table can't show the last place's name as it was typed.
const spellings: List<List<Text>> = [
  ["0", "GND"],
  ["Top", "top"],
  ["b", "B"],
  ["out,", "Out,"],
  ["x\u{10fe9b}", "X\u{10fe9b}"],
]

data Listed { kind: Kind, places: [Place; 3], spelling: Int } where 0 <= spelling <= 1
type Listing = List<Listed> where 1 <= it.size <= 6

fn Listed.pins(self) -> List<Place> { copy @places[..@kind.pin_count] }

test "a report warns of exactly the nodes that one part has to itself" (listing: Listing) {
  var text = "", parts_on = Map<Int, Set<Text>>()
  for number, listed in listing {
    name = "{listed.kind.letter}{number}\u{10fe87}"
    nodes = listed.pins().map(place => spellings[place][listed.spelling])
    text.add("{name} {nodes.join(" ")} {listed.kind.value}\n")
    for place in listed.pins() {
      if place != 0 {
        parts_on.get_or_insert(place, Set()).add(name.replace("\u{10fe87}", "\u{fffd}"))
      }
    }
  }

  read = netlist.parse(text)
  solution = solver.solve(read) catch BadWiring(_) { return }
  lines = results(read, solution).lines().map(line => "{line}")

  // The node table comes first, and has the nodes in the order of their first mention.
  var expected = List<Text>()
  for row, parts in parts_on.values() {
    node = lines[row + 1].cut(' ').0
    if parts.keys() is [only] {
      expected.push("Warning: only {only} is connected to node {node}: is a name misspelled?")
    }
  }

  expect lines.filter(line => line.starts_with("Warning")) == expected
}
