// Reads the tags of HTML. There are three ways, since a mistake costs each caller something else.
// - `read` decides what's protected as markup, so it takes a tag in any shape, but no placeholder.
// - `read_simple` decides what's a footnote, which a sentence is then read without. It's strict, so
//   that no prose is dropped, and keeps to one line, since no paragraph's end is known yet.
// - `starts_with` decides what a title may have within it. It's lax, since a title that's missed is
//   rewritten.
import ./characters { skip_while }

const quoting_elements = ["blockquote", "q", "cite"]
const code_elements = ["code", "pre", "script", "style"]

// These may stand within a sentence or between its lines, and are tags even in capitals.
const text_elements = [
  "a", "abbr", "b", "big", "br", "del", "div", "em", "font", "h1", "h2", "h3", "h4", "h5", "h6",
  "hr", "i", "ins", "li", "mark", "nobr", "p", "s", "small", "span", "strong", "sub", "sup", "td",
  "th", "tr", "u", "wbr",
]

// The name is in lower case.
pub data Tag { name: Text, is_closing: Bool, end: Size }

pub fn Tag.is_quoting(self) -> Bool { quoting_elements.has(@name) }

pub fn Tag.is_code(self) -> Bool { code_elements.has(@name) }

// Reads the tag whose "<" is at `start`. It takes a text that ends where the tag has to.
pub fn read(text: Str, start: Size) -> Tag? {
  first = try text.get(start + 1)
  if not (first.is_letter() or first is '/' | '!') { return none }
  last = try find_tag_end(text, start + 1)
  inside = text[start + 1..last]
  name = (inside.trim_prefix("/").words().first() else "").lower_ascii()
  tag = Tag { name, is_closing: first == '/', end: last + 1 }
  if tag.is_quoting() or tag.is_code() or not is_placeholder(inside) { tag } else { none }
}

// Tests what's between angle brackets. "Name" passes, but "BR" and "A HREF=a" don't.
fn is_placeholder(inside: Str) -> Bool {
  inside[0] is 'A'..='Z'
    and not (inside.words().get(1) else "").has('=')
    and not text_elements.has(inside.trim_suffix("/").trim_end().lower_ascii())
}

// Returns the position of the first ">" that isn't within an attribute's value, or else of the
// first one at all.
fn find_tag_end(text: Str, start: Size) -> Size? {
  var quote: u8? = none, first: Size? = none
  for at in start..text.size {
    match text[at] {
      '<' => break
      '>' if quote is none => return at
      '>' => first = first else at
      '"' | '\'' if quote is none and text[at - 1] == '=' => quote = text[at]
      other => if quote == other { quote = none }
    }
  }

  first
}

// Reads a tag that's on one line, and that ends at its first ">".
pub fn read_simple(text: Str, start: Size) -> Tag? {
  is_closing = text.get(start + 1) == '/'
  name_start = if is_closing { start + 2 } else { start + 1 }
  name_end = skip_while(text, name_start, c => c is 'a'..='z' | 'A'..='Z' | '/')
  if text.get(name_end) is not some(' ' | '>') { return none }
  last = skip_while(text, name_end, c => c is not '<' | '>' | '\n')
  if text.get(last) != '>' { return none }
  Tag { name: text[name_start..name_end].lower_ascii(), is_closing, end: last + 1 }
}

// Tests for the start of a tag, such as "<sup", whatever follows it.
pub fn starts_with(text: Str, opening: Str) -> Bool {
  text.first_bytes(opening.size).equals_no_case_ascii(opening)
}
