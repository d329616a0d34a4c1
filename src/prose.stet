// Helpers for the text that the player reads.
import unicode
import unicode/wrapping
import ./goods { Usd }

pub fn dollars(amount: Usd) -> Text {
  "{if amount < 0 { "-" } else { "" }}${amount.abs().text().with_commas()}"
}

// Joins words as in "eggs, tofu and rice".
pub fn listed(words: [Text]) -> Text {
  if words.size < 2 { return words.join("") }
  "{words[..words.size - 1].join(", ")} and {words[words.size - 1]}"
}

// Wraps text to fit an 80-column terminal. Lines after the first begin with `indent`.
pub fn paragraph(text: Str, indent: Str = "") -> Text {
  wrapping.at_spaces(text, F64(78 - indent.size), word => F64(word.char_count())).join("\n{indent}")
}

// A table whose first column has names, and whose others have figures.
pub fn columns(rows: [List<Text>]) -> Text {
  var alignments = List.filled(rows[0].size, unicode.Align.right)
  alignments[0] = :left
  unicode.format_table(rows, alignments).trim_end()
}

expect dollars(-1234.5) == "-$1,234.50" and dollars(0) == "$0.00"
expect listed([]) == "" and listed(["a"]) == "a" and listed(["a", "b", "c"]) == "a, b and c"
expect columns([["good", "sold"], ["tomatoes", "7"]]) == "good      sold\ntomatoes     7"
expect paragraph("word ".repeat(16), "  ") == "{"word ".repeat(14)}word\n  word"
