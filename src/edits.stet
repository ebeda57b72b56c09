// The only code that puts the output together.
import ./characters { Span }

pub data Edit { span: Span, text: Text }

pub fn apply(text: [u8], edits: [Edit]) -> List<u8> {
  require every change in edits { change.span.end <= text.size }
  require every i in 1..edits.size { edits[i - 1].span.end <= edits[i].span.start }

  // The output is the input with just these edits made.
  claim result == edited(text, edits, text.size)

  var output = List<u8>(), copied: Size = 0
  for i, change in edits {
    invariant copied == if i == 0 { 0 } else { edits[i - 1].span.end }
    invariant output == edited(text, edits[..i], copied)

    output.extend(text[copied..change.span.start])
    output.extend(change.text)
    copied = change.span.end
  }

  output.extend(text[copied..])
  output
}

// What the text before `end` becomes.
spec fn edited(text: [u8], edits: [Edit], end: Int) -> [u8] {
  last = edits.last() else return part(text, 0, end)
  edited(text, edits[..edits.size - 1], last.span.start)
    + last.text.bytes
    + part(text, last.span.end, end)
}

spec fn part(text: [u8], start: Int, end: Int) -> [u8] {
  if 0 <= start <= end <= text.size { text[start..end] } else { [] }
}

// Puts a backslash before each star, so that Markdown shows it and doesn't take it for emphasis.
pub fn escape_stars(word: Str) -> Text { word.replace("*", "\\*") }

test "edits may touch each other and the ends of the text" {
  expect apply("abcd", [
    Edit { span: Span { start: 0, end: 1 }, text: "xx" },
    Edit { span: Span { start: 1, end: 2 }, text: "" },
    Edit { span: Span { start: 3, end: 4 }, text: "y" },
  ]) == "xxcy".bytes
}
