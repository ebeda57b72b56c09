// Reads the numbers that refer to footnotes. A function that skips them returns where those at
// `start` end, which is `start` if there are none.
import ./characters {
  borders_heading, char_at, digits, end_of_line, is_raised_digit, is_white, is_word_char,
  skip_while,
}
import ./tags { Tag }

// "<a href=a><sup>[[1]](b)</sup></a>" is this deep. With a limit, no search is repeated often.
const deepest = 4

// Returns where the number that ends a word starts, or else the word's size. It may have hyphens
// and single letters, as "1-3" and "1a" do.
pub fn start_of_digits(word: Str) -> Size {
  var start: Size = word.size
  if word.ends_with("-") { return start }
  for at, byte in reverse word.bytes {
    is_single_letter = byte.is_letter() and word.get(at + 1)?.is_letter() != true
    if byte.is_digit() { start = at } else if not (is_single_letter or byte == '-') { break }
  }

  start
}

// Reads plain digits, as in "12" and "1,2". Only what's before them can tell if they're a footnote.
pub fn skip_plain(text: Str, start: Size) -> Size {
  var end = start, next = start
  loop {
    digits_end = text.bytes.skip(next, digits)
    if digits_end == next or (char_at(text, digits_end) is some(c) and is_word_char(c)) { break }
    end = digits_end
    if text.get(end) != ',' { break }
    next = end + 1
  }

  end
}

// Reads any other kind, as in "¹", "[^a]", "[1, 2]" and "<sup>1</sup>,<sup>2</sup>".
pub fn skip(text: Str, start: Size) -> Size {
  var end = end_of_one(text, start, depth: 1) else return start
  loop {
    next = if text.get(end) == ',' { end + 1 } else { end }
    end = end_of_one(text, next, depth: 1) else return end
  }
}

fn end_of_one(text: Str, start: Size, depth: Int) -> Size? {
  if depth > deepest { return none }
  match try char_at(text, start) {
    '[' if text.get(start + 1) == '^' => end_of_name(text, start + 2, '[', ']')
    '[' => {
      end = try end_of_list(text, start + 1, "]", depth)
      if text.get(end) == '(' { end_of_name(text, end + 1, '(', ')') else end } else { end }
    }
    '\\' if text.get(start + 1) == '[' => end_of_list(text, start + 2, "\\]", depth)
    '<' => match try tags.read_simple(text, start) {
      Tag { name: "sup", is_closing: false, end } => end_of_superscript(text, end, depth)
      Tag { name: "a", is_closing: false, end } => end_of_list(text, end, "</a>", depth)
      else => none
    }
    c if is_raised_digit(c) => skip_while(text, start, next => is_raised_digit(next))
    else => none
  }
}

// Reads a footnote's name or a link's target, and the bracket after it.
fn end_of_name(text: Str, start: Size, opening: Char, closing: Char) -> Size? {
  last = skip_while(text, start, c => c != opening and c != closing and not is_white(c))
  if char_at(text, last) == closing { last + 1 } else { none }
}

// Reads a list such as "3–5; 7a", and the closing mark after it.
fn end_of_list(text: Str, start: Size, closing: Str, depth: Int) -> Size? {
  var at = start, has_item = false
  while not text[at..].first_bytes(closing.size).equals_no_case_ascii(closing) {
    c = try char_in_paragraph(text, at)
    is_suffix = c is 'a'..='z' and text[at - 1].is_digit()
    if is_suffix or is_white(c) or c is ',' | ';' | '-' | '–' | ')' {
      at += c.utf8_size()
    } else {
      at = if c.is_digit() { at + 1 } else { try end_of_one(text, at, depth + 1) }
      has_item = true
    }
  }

  if has_item { at + closing.size } else { none }
}

// Whatever is raised counts, unless it has a mark, and so may hold an inclusive form.
fn end_of_superscript(text: Str, start: Size, depth: Int) -> Size? {
  var at = start
  loop {
    c = try char_in_paragraph(text, at)
    if c is '*' | ':' | '/' | '_' { return none }
    if c == '<' {
      tag = try tags.read_simple(text, at)
      if tag.name == "sup" {
        return if tag.is_closing { tag.end } else { none }
      }

      at = tag.end
    } else {
      at = end_of_one(text, at, depth + 1) else (at + c.utf8_size())
    }
  }
}

// A footnote may be wrapped, but not around a blank line or a heading.
fn char_in_paragraph(text: Str, at: Size) -> Char? {
  c = try char_at(text, at)
  is_end = c == '\n'
    and (borders_heading(text, at + 1) or text[at + 1..end_of_line(text, at + 1)].is_blank())
  if is_end { none } else { c }
}
