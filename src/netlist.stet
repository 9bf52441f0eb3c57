// Reads a netlist, which lists a part on each line in a small dialect of SPICE.

import unicode
import ./circuit { Circuit, Device, Node, Part, ground }
import ./quantity { Unit }

pub type BadNetlist = no_parts | bad_line(number: Int, message: Text)

// What's wrong with the line that's being read.
type Mistake { message: Text }

fn mistake(message: Str) -> Mistake { Mistake { message } }

// The first letter of a part's name gives its kind.
table Kind       | letter: Str | pin_count: Size | form: Str {
  resistor       | "r"         | 2               | "Rname NODE NODE OHMS"
  voltage_source | "v"         | 2               | "Vname PLUS MINUS VOLTS"
  current_source | "i"         | 2               | "Iname FROM TO AMPS"
}

// What has been read so far. Names are compared in lower case, and keep their first spelling.
type Draft {
  node_names: List<Text> = ["0"],
  nodes: Map<Text, Node> = Map.of_pairs([("0", ground), ("gnd", ground)]),
  parts: List<Part> = [],
  part_names: Set<Text> = Set(),
  has_ended: Bool = false,
}

pub fn parse(text: Str) -> Circuit {
  var draft = Draft {}
  for index, line in text.lines() {
    draft.read_line(words_of(line)) catch e { fail BadNetlist.bad_line(index + 1, e.message) }
  }

  if draft.parts.is_empty() { fail BadNetlist.no_parts }
  Circuit { node_names: draft.node_names, parts: draft.parts }
}

// A line's words, without its comment.
fn words_of(line: Str) -> List<Text> {
  if line.trim_start().starts_with("*") { return [] }
  (content, _) = line.cut(';')
  content.words().map(word => "{word}")
}

fn Draft.read_line(edit self, words: [Text]) {
  first = words.first() else return
  if @has_ended { fail mistake("only comments may follow .end") }

  match first.lower_ascii() {
    ".op" | ".end" if words.size > 1 => fail mistake("nothing may follow {first} on its line")
    ".op" => {}
    ".end" => @has_ended = true
    else => @read_part(first, words[1..])
  }
}

fn Draft.read_part(edit self, name: Str, words: [Text]) {
  kind = kind_of(name)
  if not @part_names.add(unicode.lower(name)) {
    fail mistake("there's already a part called {name}")
  }

  if words.size < kind.pin_count { fail wrong_form(kind) }

  var pins = List<Node>()
  for word in words[..kind.pin_count] { pins.push(@node_called(word)) }
  @parts.push(Part { name, pins, device: read_device(kind, words[kind.pin_count..]) })
}

fn kind_of(name: Str) -> Kind {
  lower_name = name.lower_ascii()
  for kind in Kind.all {
    if lower_name.starts_with(kind.letter) { return kind }
  }

  fail mistake(match lower_name[0] {
    'c' => "{name}: a capacitor passes no steady current, so leave it out"
    'l' => "{name}: an inductor is a wire to steady current, so list it as a source of 0 V"
    '.' => "{name} isn't a command that's supported"
    else => "{name}: a part's name begins with R, V or I, and a comment with *"
  })
}

fn wrong_form(kind: Kind) -> Mistake { mistake("expected {kind.form}") }

fn Draft.node_called(edit self, name: Str) -> Node {
  key = unicode.lower(name)
  if @nodes.get(key) is some(known) { return known }

  node = @node_names.size
  @nodes[key] = node
  @node_names.push(name)
  node
}

// `words` are those after the pins.
fn read_device(kind: Kind, words: [Text]) -> Device {
  match kind {
    :resistor => :resistor(read_positive(value_word(kind, words), :ohms, "a resistance"))
    :voltage_source => :voltage_source(read_number(value_word(kind, words), :volts))
    :current_source => :current_source(read_number(value_word(kind, words), :amps))
  }
}

fn value_word(kind: Kind, words: [Text]) -> Text {
  match words {
    [value] => value
    [label, value] if kind != :resistor and label.equals_no_case_ascii("dc") => value
    else => fail wrong_form(kind)
  }
}

fn read_number(word: Str, unit: Unit) -> F64 {
  quantity.parse(word, unit) catch e {
    fail mistake(match e {
      :not_a_number => "{word} isn't a number such as 4.7k{unit.symbol} or 1e-3"
      :ambiguous_m => "{word} is ambiguous: write meg for mega, or m for milli"
    })
  }
}

fn read_positive(word: Str, unit: Unit, what: Str) -> F64 {
  value = read_number(word, unit)
  if value <= 0.0 {
    fail mistake("{what} has to be above zero, and {word} isn't")
  }

  value
}
