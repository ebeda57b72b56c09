// Keeps the stars within words from opening emphasis when the output is shown as Markdown.
import ./characters { end_of_paragraph }
import ./edits { Edit }
import ./shields { Shield }

pub fn escape(word: Str) -> Text {
  // Every star has a backslash before it, and nothing else is added or lost.
  claim every at in 0..result.size {
    if result[at] == '*' { at > 0 and result[at - 1] == '\\' }
  }

  claim without_backslashes(result.bytes) == without_backslashes(word.bytes)

  var escaped = List<u8>()
  for at, byte in word.bytes {
    invariant without_backslashes(escaped) == without_backslashes(word.bytes[..at])

    if byte == '*' { escaped.push('\\') }
    escaped.push(byte)
  }

  escaped.into_text() else panic("a backslash before a star keeps UTF-8 valid")
}

spec fn without_backslashes(text: [u8]) -> [u8] { text.filter(byte => byte != '\\') }

// Returns the positions of the bare stars that are left after the edits, and that have another in
// their paragraph to pair up with. The edits have to be in order.
pub fn find_unsafe(text: Str, changes: [Edit], shields: [Shield]) -> Set<Size> {
  var found = Set<Size>(), previous: Size = 0, paragraph_end: Size = 0
  for at, byte in text.bytes {
    if byte != '*' or shields[at] == :markup or text.get(at - 1) == '\\' { continue }
    nearest = changes.partition_point(change => change.span.end <= at)
    if changes.get(nearest) is some(change) and change.span.start <= at { continue }

    if at < paragraph_end {
      found.extend([previous, at])
    } else {
      paragraph_end = end_of_paragraph(text, at)
    }

    previous = at
  }

  found
}

expect escape("Bürger*innenrät*in") == "Bürger\\*innenrät\\*in"
