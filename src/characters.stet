// Positions in a text, and the kinds of character that the other modules look for.
import unicode

// A range of bytes, which includes its start but not its end.
pub data Span { start: Size, end: Size } where start <= end

pub const byte_order_mark = '\u{feff}'

// Returns where a file's text starts, which is after its byte order mark if it has one.
pub fn start_of_text(file: [u8]) -> Size {
  if file.decode_char(0) is some((first, size)) and first == byte_order_mark { size } else { 0 }
}

pub fn char_at(text: Str, at: Size) -> Char? {
  var rest = text[at..]
  rest.next_char()
}

pub fn last_char(text: Str) -> Char? {
  var rest = text
  rest.next_back()
}

// Markdown doesn't show emphasis marks and escapes.
pub const unseen_marks = ascii_set("*_\\")

// Returns the first character that a reader sees, or a space if there's none.
pub fn first_seen(text: Str) -> Char { char_at(text.trim_start_chars(unseen_marks), 0) else ' ' }

// Returns where the run of characters that starts at `start` and passes the test ends.
pub fn skip_while(text: Str, start: Size, passes: fn(Char) -> Bool) -> Size {
  start + unicode.split_prefix_where(text[start..], passes).0.size
}

pub const digits = ascii_set("0123456789")
pub const soft_hyphen = "\u{ad}"

// Soft hyphens count as parts of a word, and so do the dots of an umlaut that are stored apart.
pub fn is_word_char(c: Char) -> Bool {
  unicode.is_letter(c) or c.is_digit() or c is '\u{ad}' | '\u{300}'..='\u{36f}'
}

// A word includes its inner hyphens, and the last one of "Schüler- und Elternrat".
pub fn end_of_letters(text: Str, start: Size) -> Size {
  var end = skip_while(text, start, c => is_word_char(c))
  while end > start and text.get(end) == '-' and char_at(text, end + 1) is some(next) {
    if is_white(next) or next is ',' | '/' | ')' { return end + 1 }
    if not is_word_char(next) { break }
    end = skip_while(text, end + 1, c => is_word_char(c))
  }

  end
}

pub fn is_raised_digit(c: Char) -> Bool { c is '⁰' | '¹' | '²' | '³' | '⁴'..='⁹' }

pub fn is_white(c: Char) -> Bool { c.is_space() or unicode.category(c) == :space_separator }

pub fn is_capitalized(word: Str) -> Bool { char_at(word, 0) is some(c) and unicode.is_upper(c) }

pub fn is_all_capitals(word: Str) -> Bool {
  not word.chars.any(c => unicode.is_lower(c)) and word.chars.any(c => unicode.is_upper(c))
}

pub fn capitalized(word: Str) -> Text {
  first = word.first_chars(1)
  "{unicode.upper(first)}{word[first.size..]}"
}

pub fn uncapitalized(word: Str) -> Text {
  first = word.first_chars(1)
  "{unicode.lower(first)}{word[first.size..]}"
}

// Returns the position after the line's newline, or the end of the text.
pub fn end_of_line(text: Str, at: Size) -> Size {
  if text.bytes[at..].find('\n') is some(offset) { at + offset + 1 } else { text.size }
}

// Returns where the first blank line after this one starts, or the end of the text.
pub fn end_of_paragraph(text: Str, at: Size) -> Size {
  var end = end_of_line(text, at)
  while not text[end..end_of_line(text, end)].is_blank() { end = end_of_line(text, end) }
  end
}

// This is like `end_of_paragraph`, but also stops before and after a heading.
pub fn end_of_paragraph_or_heading(text: Str, at: Size) -> Size {
  var end = end_of_line(text, at)
  while not (borders_heading(text, end) or text[end..end_of_line(text, end)].is_blank()) {
    end = end_of_line(text, end)
  }

  end
}

// Tests whether a heading, or the line under one, starts after a newline at `at`.
pub fn borders_heading(text: [u8], at: Size) -> Bool {
  before = text[..at].strip_suffix("\n") else return false
  is_heading(text[at..]) or is_heading(before.cut_last('\n').1 else before[start_of_text(before)..])
}

pub fn is_heading(line: [u8]) -> Bool {
  indent = line.skip(0, " ")
  marks_end = line.skip(indent, "#")
  indent <= 3
    and is_heading_mark(line[indent..marks_end])
    and line.get(marks_end) is some(' ' | '\t')
}

pub fn is_heading_mark(word: [u8]) -> Bool { 1 <= word.size <= 6 and word.all(byte => byte == '#') }

test "a text starts after one byte order mark" {
  expect start_of_text(each("\u{feff}", "\u{feff}a", "\u{feff}\u{feff}")) == 3
  expect start_of_text(each("", "a\u{feff}")) == 0 and start_of_text([0xef, 0xbb]) == 0
}
