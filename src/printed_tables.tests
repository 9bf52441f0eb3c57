// Reads the tables of a printed report back in.

// Each row of the table whose heading begins with `title`, by its first word.
pub fn printed_table(printed: Str, title: Str) -> Map<Text, List<Text>> {
  var rows = Map<Text, List<Text>>()
  for section in printed.split_text("\n\n") {
    if not section.starts_with(title) { continue }
    for line in section.lines()[1..] {
      words = line.words().map(word => "{word}")
      expect not rows.has(words[0])
      rows[words[0]] = words[1..]
    }
  }

  rows
}

// The amount that's printed as two of a row's words, such as 1.50000 mA.
pub fn amount(row: [Text], at: Int) -> F64 {
  number = row[at].to_float() else panic("{row[at]} isn't a number")
  if row[at + 1].size == 1 { return number }
  rank = "fpnum kMGT".find(row[at + 1][0]) else panic("{row[at + 1]} has no known prefix")
  number * 1e3.powi(rank - 5)
}

// The two words of an amount, as it's printed in a row.
pub fn cell(row: [Text], at: Int) -> Text { "{row[at]} {row[at + 1]}" }
