import ./netlist { complaint, parse, strict_sample }

test "a part can't be lost in a comment that ends in a lone CR" {
  comment = each("* load", "R2 a 0 1 ; load")
  expect complaint("R1 a 0 1\n{comment}\rR3 a 0 1")
    == "2: a line has to end in LF or CR LF, and not in CR alone"
  expect complaint("R1 a 0 1\r\r\n{comment}\r") == "accepted"
}

test "a part can't be lost in a comment that ends in Unicode's line separator" {
  expect complaint("R1 a 0 1\n* load\u{2028}R2 a 0 1")
    == "2: a line has to end in LF or CR LF, and not in U+2028"
}

test "nothing that Unicode calls a line break hides a part in a comment" {
  line_break = each("\n", "\r\n", "\r", "\u{b}", "\u{c}", "\u{85}", "\u{2028}", "\u{2029}")
  text = "R1 a 0 1 ; load{line_break}R2 a 0 1"
  expect complaint(text).starts_with("1: a line has to end in LF") or parse(text).parts.size == 2
}

test "a character that can't be seen doesn't split a node in two" {
  expect complaint("R1 in out 2k\nR2 out\u{a0} 0 1k")
    == "2: there's an invisible character, U+00A0, in out\u{a0}"
}

test "no invisible character changes the circuit, wherever it stands" {
  at = each(0..=strict_sample.size)
  (before, after) = (strict_sample[..at], strict_sample[at..])
  for unseen in "\u{a0}\u{ad}\u{2009}\u{200b}\u{200e}\u{202f}\u{2060}\u{3000}\u{fe0f}\u{feff}".chars {
    edited = "{before}{unseen}{after}"
    expect complaint(edited).starts_with("{before.count("\n") + 1}: ")
      or parse(edited) == parse(strict_sample)
    expect parse("{strict_sample} ; {unseen}\n* {unseen}") == parse(strict_sample)
  }
}

// Every control code, space and format character that Unicode has, apart from the signs that go
// over or under a number in Arabic, Syriac and Kaithi, which can be seen. Then the blank Braille
// cell.
fn unseen_characters() -> List<Char> {
  var unseen = List<Char>()
  for code in 0..0x110000 {
    c = Char.of(u32(code)) else continue
    if code is 0x600..=0x8ff | 0x110bd | 0x110cd and code != 0x61c { continue }
    if c.is_space() or unicode.category(c) is :control | :format { unseen.push(c) }
  }

  unseen + ['\u{2800}']
}

test "only a space, a tab or a line ending may go unseen, outside a comment" {
  for unseen in unseen_characters() {
    if unseen is ' ' | '\t' | '\r' | '\n' { continue }
    for line in ["#", "#* note", "#R2 b 0 1", "R#2 b 0 1", "R2 b# 0 1", "R2 b # 0 1", "R2 b 0 1#"] {
      expect complaint("R1 b 0 1\n{line.replace("#", "{unseen}")}\n").starts_with("2: ")
    }

    if unseen is '\u{b}' | '\u{c}' | '\u{85}' | '\u{2028}' | '\u{2029}' { continue }
    expect parse("\t* a{unseen}b\r\nR1\tb 0 1\t; a{unseen}b\r\n") == parse("R1 b 0 1")
  }
}

test "a name may have a Braille cell with dots, or any other character that can be seen" {
  name = each("\u{2801}", "\u{28ff}", "~", "\u{a1}", "\u{600}1", "\u{3a9}")
  expect parse("R1 b b{name} 1").node_names == ["0", "b", "b{name}"]
}

test "a form feed is a line break in the middle of a line, and invisible in its margins" {
  line_break = "1: a line has to end in LF or CR LF, and not in U+000C"
  expect complaint("R1 a\u{c}0 1") == line_break
  expect complaint("* a\u{c}b\nR1 a 0 1") == line_break
  expect complaint("R1 a 0 1\u{c} ") == "1: there's an invisible character, U+000C, in 1\u{c}"
  expect complaint(" \u{c}* a") == "1: there's an invisible character, U+000C, in \u{c}*"
  expect complaint("* a\u{c}\nR1 a 0 1") == "accepted"
}

test "a line break is reported first, then an invisible character, and then a model" {
  expect complaint("R1\n.model\nR2\u{a0}\nR3\ra").starts_with("4: a line has to end")
  expect complaint("R1\n.model\nR2\u{a0}").starts_with("3: there's an invisible")
  expect complaint("R1\n.model").starts_with("2: expected .model")
}
