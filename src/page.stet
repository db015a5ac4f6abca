// Lays text out for a plain 80-column terminal.
import unicode/wrapping

const text_width = 76

fn wrapped(text: Str, width: Int) -> List<Text> {
  wrapping.at_spaces(text, F64(width), word => F64(word.char_count()))
}

pub fn paragraph(text: Str) -> Text { wrapped(text, text_width).join("\n") }

// Puts the label before the first line, and indents the others to match.
pub fn hanging(label: Str, text: Str) -> Text {
  label + wrapped(text, text_width - label.size).join("\n" + " ".repeat(label.size))
}

// Joins blocks of lines, with a blank line between them.
pub fn blocks(parts: [Text]) -> Text { parts.join("\n\n") }

pub fn paragraphs(texts: [Text]) -> Text { blocks(texts.map(text => paragraph(text))) }

pub fn rows(lines: [Text]) -> Text { lines.map(line => Text(line.trim_end())).join("\n") }

pub fn capitalized(text: Str) -> Text { text[..1].upper_ascii() + text[1..] }

// Joins items as in "a, b and c".
pub fn listed(items: [Text]) -> Text {
  if items.size <= 1 { return items.join("") }
  "{items[..items.size - 1].join(", ")} and {items[items.size - 1]}"
}

expect listed(["a"]) == "a" and listed(["a", "b", "c"]) == "a, b and c"
expect hanging("1. ", "word ".repeat(15)) == "1. {"word ".repeat(13)}word\n   word"
