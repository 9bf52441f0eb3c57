// Turns a netlist's text into lines of visible words, without their comments.

import unicode

// Lines are numbered from 1, and those that are blank or only a comment are left out.
pub data Line { number: Int, words: List<Text> } where words.size > 0

pub data BadCharacter { line_number: Int, message: Text }

// A line break is refused even in a comment, since an editor may show what follows it as a new
// line. An invisible character is refused only in a word, where it could make two nodes of what
// looks like one name.
type Role = visible | separator | line_break | invisible

// A line's margins are the ASCII white space at its two ends.
type Place = margin | middle

// What becomes of each character, once the text has been split at LF and CR LF. It's
// inline so that the search for line breaks doesn't pay for the last arm.
inline fn role(c: Char, place: Place) -> Role {
  match c {
    '!'..='~' => :visible  // Nearly every character is, so this comes first.
    ' ' | '\t' => :separator
    '\r' if place == :margin => :separator
    '\u{c}' if place == :margin => :invisible  // This is the form feed.
    '\r' | '\u{b}' | '\u{c}' | '\u{85}' | '\u{2028}' | '\u{2029}' => :line_break

    // These are the control codes, the blank Braille cell, which Unicode counts as a symbol, and
    // the format controls that it doesn't count as ignorable.
    '\u{0}'..='\u{1f}' | '\u{7f}'..='\u{9f}' => :invisible
    '\u{2800}' => :invisible
    '\u{fff9}'..='\u{fffb}' | '\u{13430}'..='\u{1343f}' => :invisible
    else => if c.is_space() or unicode.is_default_ignorable(c) { :invisible } else { :visible }
  }
}

// A stray line break anywhere is reported before any invisible character.
pub fn lines_of(text: Str) -> List<Line> {
  written = text.lines()
  for index, line in written { check_line_ending(index + 1, line) }

  var lines = List<Line>()
  for index, line in written {
    words = words_of(line)
    for word in words { check_is_visible(index + 1, word) }
    if words.size > 0 { lines.push(Line { number: index + 1, words }) }
  }

  lines
}

fn check_line_ending(line_number: Int, line: Str) {
  found = line.trim().chars.first_where(c => role(c, :middle) == :line_break) else return
  name = if found == '\r' { "CR alone" } else { code_point(found) }
  fail BadCharacter { line_number, message: "a line has to end in LF or CR LF, and not in {name}" }
}

// Only a margin can still hold a form feed, since each line's ending has been checked.
fn check_is_visible(line_number: Int, word: Str) {
  found = word.chars.first_where(c => role(c, :margin) != :visible) else return
  message = "there's an invisible character, {code_point(found)}, in {word}"
  fail BadCharacter { line_number, message }
}

fn code_point(c: Char) -> Text { "U+{Int(c).hex(4).upper_ascii()}" }

const separators = ascii_set_where(byte => role(Char(byte), :margin) == :separator)

// A line's words, without its comment.
fn words_of(line: Str) -> List<Text> {
  if line.trim_chars(separators).starts_with("*") { return [] }
  (content, _) = line.cut(';')
  words_in(content.replace("=", " = "))
}

pub fn words_in(text: Str) -> List<Text> {
  text.split_in(separators).filter(word => not word.is_empty()).map(word => "{word}")
}
