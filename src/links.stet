// Reads the parts of Markdown's links. Each function takes a text that ends where the link has to.
import unicode
import ./characters { skip_while }

// Returns what's between the bracket at `start` and its partner, if no other bracket is.
pub fn label_at(text: Str, start: Size) -> Str? {
  if text.get(start) != '[' { return none }
  end = skip_while(text, start + 1, c => c is not '[' | ']')
  if text.get(end) == ']' { text[start + 1..end] } else { none }
}

// Markdown ignores a label's capitals and spacing.
pub fn key_of(label: Str) -> Text { unicode.fold_full(label.words().list().join(" ")) }

// Returns the label of a line such as `[Amt]: /amt "Zum Amt"`. A footnote's text is prose.
pub fn defined_by(line: Str) -> Str? {
  label = try label_at(line, 0)
  target = try line[label.size + 2..].strip_prefix(":")
  if label.starts_with("^") or target.is_blank() { return none }
  if end_of_title(target, 0) == target.size { label } else { none }
}

// Returns where the target that starts after a "](" ends, which is usually at its ")".
pub fn end_of_target(text: Str, start: Size) -> Size {
  end = end_of_title(text, start)
  if text.get(end) == ')' { end } else { end_of_destination(text, start) }
}

// Skips a link's destination, the title after it if there is one, and the space around them.
fn end_of_title(text: Str, start: Size) -> Size {
  first = skip_space(text, start)
  destination_end = end_of_enclosed(text, first, '<', '>') else end_of_destination(text, first)
  title = skip_space(text, destination_end)
  end = end_of_enclosed(text, title, '"', '"')
    else end_of_enclosed(text, title, '\'', '\'')
    else end_of_parentheses(text, title)
    else title
  skip_space(text, end)
}

// Unlike an address in prose, this may have any character but a space or an unpaired ")".
fn end_of_destination(text: Str, start: Size) -> Size {
  var depth = 1
  for at in start..text.size {
    if text[at] == '(' { depth += 1 } else if text[at] == ')' { depth -= 1 }
    if depth == 0 or text[at].is_space() { return at }
  }

  text.size
}

fn end_of_enclosed(text: Str, start: Size, opening: u8, closing: u8) -> Size? {
  if text.get(start) != opening { return none }
  last = skip_while(text, start + 1, c => c != Char(opening) and c != Char(closing))
  if text.get(last) == closing { last + 1 } else { none }
}

// They may hold others, but only one level deep, so that no search runs through all of a text.
fn end_of_parentheses(text: Str, start: Size) -> Size? {
  if text.get(start) != '(' { return none }
  var at = start + 1
  loop {
    at = skip_while(text, at, c => c is not '(' | ')')
    if text.get(at) == ')' { return at + 1 }
    at = try end_of_enclosed(text, at, '(', ')')
  }
}

fn skip_space(text: Str, start: Size) -> Size { skip_while(text, start, c => c.is_space()) }
