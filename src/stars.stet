// Keeps the stars within words from opening emphasis when the output is shown as Markdown.
import ./characters { end_of_paragraph }
import ./edits { Edit }
import ./shields { Shield }

pub fn escape(word: Str) -> Text {
  // Each star or backslash gets exactly one backslash before it, and nothing else changes.
  claim result.bytes == with_escapes(word.bytes)

  // Markdown shows the whole word, so none of its stars is taken for emphasis.
  claim shown(result.bytes) == word.bytes

  var escaped = List<u8>()
  for byte in word.bytes {
    if byte is '*' | '\\' { escaped.push('\\') }
    escaped.push(byte)
  }

  proof escapes_read_back(word.bytes, [])
  escaped.into_text() else panic("a backslash before an ASCII character keeps UTF-8 valid")
}

// This is for the author's own spelling, whose other backslashes have to stay as they are.
pub fn escape_bare(source: Str) -> Text {
  var escaped = "", copied: Size = 0
  for at, byte in source.bytes {
    if byte != '*' or is_escaped(source, at) { continue }
    escaped.add("{source[copied..at]}\\")
    copied = at
  }

  escaped + source[copied..]
}

pub fn unescape(word: Str) -> Text { word.replace("\\*", "*") }

pub spec fn with_escapes(word: [u8]) -> [u8] {
  last = word.last() else return []
  with_escapes(word[..word.size - 1]) + if last is '*' | '\\' { ['\\', last] } else { [last] }
}

// What a reader sees, if every star that Markdown could take for emphasis is taken for it.
pub spec fn shown(markdown: [u8]) -> [u8] {
  first = markdown.first() else return []
  if first == '\\' and markdown.get(1) is some('*' | '\\') {
    return [markdown[1]] + shown(markdown[2..])
  }

  if first == '*' { shown(markdown[1..]) } else { [first] + shown(markdown[1..]) }
}

proof fn escapes_read_back(word: [u8], rest: [u8]) {
  claim shown(with_escapes(word) + rest) == word + shown(rest)

  if word.last() is some(last) {
    escapes_read_back(word[..word.size - 1], with_escapes([last]) + rest)
  }
}

// Returns the positions of the bare stars that are left after the edits, and that have another in
// their paragraph to pair up with. The edits have to be in order.
pub fn find_unsafe(text: Str, changes: [Edit], shields: [Shield]) -> Set<Size> {
  var found = Set<Size>(), previous: Size = 0, paragraph_end: Size = 0
  for at, byte in text.bytes {
    if byte != '*' or shields[at] == :markup or is_escaped(text, at) { continue }
    nearest = changes.partition_point(change => change.span.end <= at)
    if changes.get(nearest) is some(change) and change.span.start <= at { continue }

    if at < paragraph_end {
      found.extend([previous, at])
    } else {
      paragraph_end = end_of_paragraph(text, at)
    }

    previous = at
  }

  found
}

// Of two backslashes, the first escapes the second.
pub fn is_escaped(text: Str, at: Size) -> Bool {
  backslashes = at - text.bytes[..at].trim_end_chars("\\").size
  backslashes % 2 == 1
}

expect escape("Bürger*innenrät*in") == "Bürger\\*innenrät\\*in"
expect escape(`a\*b`) == `a\\\*b`
expect escape_bare(`a*b\*c\\*d\_e`) == `a\*b\*c\\\*d\_e`
