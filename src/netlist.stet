// Reads a netlist, which lists a part on each line in a small dialect of SPICE.

import unicode
import ./circuit { Circuit, Device, Diode, Node, Part, Polarity, Transistor, Variation, ground }
import ./lexer { Line }
import ./quantity { Unit }

pub type BadNetlist = no_parts | bad_line(number: Int, message: Text)

// What's wrong with the line that's being read.
type Mistake { message: Text }

fn mistake(message: Str) -> Mistake { Mistake { message } }

// The first letter of a part's name gives its kind.
table Kind       | letter: Str | pin_count: Size | form: Str {
  resistor       | "r"         | 2               | "Rname NODE NODE OHMS"
  voltage_source | "v"         | 2               | "Vname PLUS MINUS VOLTS"
  current_source | "i"         | 2               | "Iname FROM TO AMPS"
  capacitor      | "c"         | 2               | "Cname NODE NODE FARADS"
  inductor       | "l"         | 2               | "Lname NODE NODE HENRIES"
  diode          | "d"         | 2               | "Dname ANODE CATHODE [MODEL]"
  transistor     | "q"         | 3               | "Qname COLLECTOR BASE EMITTER npn|pnp|MODEL"
}

// What may follow a part as NAME=VALUE. Each has to be above zero.
table Constant       | key: Str | unit: Unit {
  saturation_current | "is"     | :amps
  emission           | "n"      | :ratio
  forward_gain       | "bf"     | :ratio
  low_gain           | "bfmin"  | :ratio
  high_gain          | "bfmax"  | :ratio
  reverse_gain       | "br"     | :ratio
  early_voltage      | "vaf"    | :volts
  tolerance          | "tol"    | :ratio
  rating             | "pmax"   | :watts
}

table takes(kind: Kind, constant: Constant) -> Bool {
  _           | :rating                          => true
  :diode      | :saturation_current or :emission => true
  :transistor | :saturation_current or :forward_gain or :reverse_gain or :early_voltage => true
  :transistor | :low_gain or :high_gain          => true
  :resistor or :voltage_source or :current_source | :tolerance => true
  _           | _                                => false
}

type Constants = Map<Constant, F64>

table Family | kind: Kind {
  d          | :diode
  npn        | :transistor
  pnp        | :transistor
}

type Model { family: Family, constants: Constants = Map() }

const default_saturation_current = 1e-14

// The limits of a temperature, in °C.
const coldest = -100.0
const hottest = 200.0

// The low and the high of something that varies.
type Limits = (F64, F64)

type Temperature { nominal: F64, limits: Limits? = none }

// What has been read so far. Names are compared by `name_key`, and keep their first spelling.
type Draft {
  node_names: List<Text> = ["0"],
  nodes: Map<Text, Node> = Map.of_pairs([("0", ground), ("gnd", ground)]),
  parts: List<Part> = [],
  part_names: Set<Text> = Set(),
  // Each family is also a model, with the default constants.
  models: Map<Text, Model> = Map.of(Family.all, family => (family.name, Model { family })),
  variations: List<Variation> = [],
  temperature: Temperature? = none,
  has_ended: Bool = false,
}

pub fn parse(text: Str) -> Circuit {
  lines = lexer.lines_of(text) catch e { fail BadNetlist.bad_line(e.line_number, e.message) }

  // The models are read first, since a part may use one that's defined below it.
  var draft = Draft {}
  for_each_line(lines, (first, rest) => {
    if first.equals_no_case_ascii(".model") { draft.read_model(rest) }
  })

  for_each_line(lines, (first, rest) => draft.read_line(first, rest))

  if draft.parts.is_empty() { fail BadNetlist.no_parts }
  if draft.temperature is some(Temperature { nominal, limits }) {
    for edit part in draft.parts { part.device = part.device.at_temperature(nominal) }
    if limits is some((low, high)) {
      draft.variations.push(Variation { subject: :temperature, low, high })
    }
  }

  Circuit { node_names: draft.node_names, parts: draft.parts, variations: draft.variations }
}

// Passes on the first word and the others of each line, and numbers a mistake.
fn for_each_line(lines: [Line], handle: fn(Text, [Text]) fails Mistake) {
  for line in lines {
    Line { number, words } = line
    handle(words[0], words[1..]) catch e { fail BadNetlist.bad_line(number, e.message) }
  }
}

fn Draft.read_line(edit self, first: Str, rest: [Text]) {
  if @has_ended { fail mistake("only comments may follow .end") }

  match first.lower_ascii() {
    ".op" | ".end" if rest.size > 0 => fail mistake("nothing may follow {first} on its line")
    ".op" | ".model" => {}
    ".temp" => @read_temperature(rest)
    ".end" => @has_ended = true
    else => @read_part(first, rest)
  }
}

// `rest` is what follows ".temp".
fn Draft.read_temperature(edit self, rest: [Text]) {
  if @temperature is not none { fail mistake("there's already a .temp line") }
  @temperature = match rest {
    [word] => Temperature { nominal: read_celsius(word) }
    [first, second, third] => {
      (low, nominal, high) = (read_celsius(first), read_celsius(second), read_celsius(third))
      if not (low < nominal < high) { fail mistake("each temperature has to be above the last") }
      Temperature { nominal, limits: (low, high) }
    }
    else => fail mistake("expected .temp CELSIUS, or .temp LOW NOMINAL HIGH")
  }
}

fn read_celsius(word: Str) -> F64 {
  not_celsius =
    mistake("a temperature is a plain number from {coldest} to {hottest}, and {word} isn't")
  if not quantity.is_plain(word) or word.to_float() is none { fail not_celsius }
  celsius = read_number(word, :ratio)
  if coldest <= celsius <= hottest { celsius } else { fail not_celsius }
}

fn Draft.read_part(edit self, name: Str, rest: [Text]) {
  kind = kind_of(name)
  (words, assignments) = split_at_constants(rest)
  if not @part_names.add(unicode.name_key(name)) {
    fail mistake("there's already a part called {name}")
  }

  if words.size < kind.pin_count { fail wrong_form(kind) }

  var pins = List<Node>()
  for word in words[..kind.pin_count] { pins.push(@node_called(word)) }
  own_constants = read_constants(kind, assignments)
  (device, constants) = @read_device(kind, words[kind.pin_count..], own_constants)
  if limits_of(device, constants) is some((low, high)) {
    @variations.push(Variation { subject: :part(@parts.size), low, high })
  }

  @parts.push(Part { name, pins, device, rating: constants.get(:rating) })
}

// Returns none if the device doesn't vary.
fn limits_of(device: Device, constants: Constants) -> Limits? {
  match device {
    :resistor(value) | :voltage_source(value) | :current_source(value) => {
      tolerance = try constants.get(:tolerance)
      (value * (1.0 - tolerance), value * (1.0 + tolerance))
    }
    :transistor(transistor) => gain_limits(transistor.forward_gain, constants)
    :capacitor | :inductor | :diode(_) => none
  }
}

fn gain_limits(gain: F64, constants: Constants) -> Limits? {
  if not constants.has(:low_gain) and not constants.has(:high_gain) { return none }

  (low, high) = (constants.get(:low_gain) else gain, constants.get(:high_gain) else gain)
  if low > gain {
    fail mistake("bfmin can't be above bf, but they're {low} and {gain}")
  }

  if high < gain {
    fail mistake("bfmax can't be below bf, but they're {high} and {gain}")
  }

  (low, high)
}

// The constants begin at the word before the first "=".
fn split_at_constants(words: [Text]) -> ([Text], [Text]) {
  start = if words.find("=") is some(equals) { max(equals - 1, 0) } else { words.size }
  (words[..start], words[start..])
}

fn read_constants(kind: Kind, words: [Text]) -> Constants {
  var constants = Constants()
  for assignment in words.chunks(3) {
    [key, "=", value] = assignment else fail mistake("expected NAME=VALUE at {assignment[0]}")
    constant = constant_called(key, kind)
    if constants.has(constant) { fail mistake("{key} is given twice") }
    constants[constant] = if constant == :tolerance {
      read_tolerance(value)
    } else {
      read_positive(value, constant.unit, key)
    }
  }

  constants
}

fn constant_called(key: Str, kind: Kind) -> Constant {
  for constant in Constant.all {
    if takes(kind, constant) and key.equals_no_case_ascii(constant.key) { return constant }
  }

  known = Constant.all.filter(constant => takes(kind, constant)).map(constant => constant.key)
  fail mistake("{key} isn't one of this part's constants ({known.join(", ")})")
}

fn kind_of(name: Str) -> Kind {
  lower_name = name.lower_ascii()
  for kind in Kind.all {
    if lower_name.starts_with(kind.letter) { return kind }
  }

  fail mistake(match lower_name[0] {
    '.' => "{name} isn't a command that's supported"
    else => "{name}: a part's name begins with R, C, L, V, I, D or Q, and a comment with *"
  })
}

fn wrong_form(kind: Kind) -> Mistake { mistake("expected {kind.form}") }

fn Draft.node_called(edit self, name: Str) -> Node {
  key = unicode.name_key(name)
  if @nodes.get(key) is some(known) { return known }

  node = @node_names.size
  @nodes[key] = node
  @node_names.push(name)
  node
}

// Returns the device and all of its constants, including its model's. `words` are those between the
// pins and the constants.
fn Draft.read_device(
  self,
  kind: Kind,
  words: [Text],
  take constants: Constants,
) -> (Device, Constants) {
  device: Device = match kind {
    :resistor => :resistor(read_positive(value_word(kind, words), :ohms, "a resistance"))
    :voltage_source => :voltage_source(read_number(value_word(kind, words), :volts))
    :current_source => :current_source(read_number(value_word(kind, words), :amps))

    // A size has no effect on a steady state, so a Device doesn't keep it. It's still read, so that
    // a slip such as a missing size or a wrong unit is refused and not ignored.
    :capacitor => {
      _ = read_positive(value_word(kind, words), :farads, "a capacitance")
      :capacitor
    }
    :inductor => {
      _ = read_positive(value_word(kind, words), :henries, "an inductance")
      :inductor
    }
    :diode | :transistor => {
      var model = @model_for(kind, words)
      for constant, value in constants { model.constants[constant] = value }
      return (model.device(), model.constants)
    }
  }

  (device, constants)
}

fn value_word(kind: Kind, words: [Text]) -> Text {
  is_source = kind is :voltage_source | :current_source
  match words {
    [value] => value
    [label, value] if is_source and label.equals_no_case_ascii("dc") => value
    else => fail wrong_form(kind)
  }
}

fn Draft.model_for(self, kind: Kind, words: [Text]) -> Model {
  name = match words {
    [] if kind == :diode => "d"
    [word] => word
    else => fail wrong_form(kind)
  }

  model = @models.get(unicode.name_key(name)) else fail mistake("there's no .model called {name}")
  if model.family.kind != kind { fail mistake("{name} isn't a model of a {kind.name}") }
  model
}

// `rest` is what follows ".model".
fn Draft.read_model(edit self, rest: [Text]) {
  (words, assignments) = split_model(rest)
  expected = mistake("expected .model NAME D|NPN|PNP")
  [name, family_name] = words else fail expected
  family = Family.from_name(family_name.lower_ascii()) else fail expected

  key = unicode.name_key(name)
  if @models.has(key) { fail mistake("there's already a model called {name}") }
  @models[key] = Model { family, constants: read_constants(family.kind, assignments) }
}

const parentheses = ascii_set("()")

// Like `split_at_constants`, but SPICE may put one pair of parentheses around all of them.
fn split_model(words: [Text]) -> (List<Text>, List<Text>) {
  text = words.join(" ")
  if text.find_in(parentheses) is none {
    (before, assignments) = split_at_constants(words)
    return (before, assignments)
  }

  if text.cut('(') is (before, some(after))
      and after.strip_suffix(")") is some(inside)
      and (before + inside).find_in(parentheses) is none {
    return (lexer.words_in(before), lexer.words_in(inside))
  }

  fail mistake("a model may have one pair of parentheses, around all of its constants")
}

fn Model.device(self) -> Device {
  match @family {
    :d => :diode(Diode {
      saturation_current: @constants.get(:saturation_current) else default_saturation_current,
      emission: @constants.get(:emission) else 1.0,
    })
    :npn => :transistor(@transistor(:npn))
    :pnp => :transistor(@transistor(:pnp))
  }
}

fn Model.transistor(self, polarity: Polarity) -> Transistor {
  Transistor {
    polarity,
    saturation_current: @constants.get(:saturation_current) else default_saturation_current,
    forward_gain: @constants.get(:forward_gain) else 100.0,
    reverse_gain: @constants.get(:reverse_gain) else 1.0,
    early_voltage: @constants.get(:early_voltage) else F64.infinity(),
  }
}

fn read_number(word: Str, unit: Unit) -> F64 {
  quantity.parse(word, unit) catch e {
    fail mistake(match e {
      :not_a_number => "{word} isn't a number such as 4.7k{unit.symbol} or 1e-3"
      :ambiguous_m => "{word} is ambiguous: write meg for mega, or m for milli"
      :ambiguous_a => "{word} is ambiguous: write 1A for an amp, or 1e-18 for an attoamp"
      :too_small => "{word} is too close to zero to work with"
    })
  }
}

fn read_positive(word: Str, unit: Unit, what: Str) -> F64 {
  value = read_number(word, unit)
  if value <= 0.0 {
    fail mistake("{what} has to be above zero, and {word} isn't")
  }

  value
}

// Reads a percentage, and returns it as a fraction.
fn read_tolerance(word: Str) -> F64 {
  not_tolerance = mistake("tol has to be a percentage above 0% and below 100%, and {word} isn't")
  number = word.strip_suffix("%") else fail not_tolerance
  percent = quantity.parse(number, :ratio) catch _ { fail not_tolerance }
  if 0.0 < percent < 100.0 { percent / 100.0 } else { fail not_tolerance }
}
