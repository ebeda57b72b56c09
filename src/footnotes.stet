// Everything that tells a footnote's number from the text around it. There are three kinds:
// - An *explicit* one shows what it is, as "¹", "[^a]", "[1, 2]", "[1](#a)" and "<sup>1</sup>" do.
// - A *plain* one is just digits, as in "1" and "1,2", so only its place can tell.
// - A *worded* one is anything else in brackets or raised, right after a word, as "[Fn. 1]" is.
//
// Where one ends up when `words.split` reads a text depends on what it follows:
//
//   It follows                    Explicit        Plain           See
//   an inclusive form             Word.footnote   Word.footnote   after_form
//   a closing quotation mark      dropped         dropped         skip_in_gap
//   an ordinary word              dropped         in that word    skip_in_gap
//   other punctuation             dropped         a word          skip_in_gap
//   white space                   words or gap    a word          asides.stet
//
// A form keeps its footnote, because the new wording has to go before it, and a phrase can't run
// across it. One that's dropped is in no word and no gap, so the sentence is read without it. The
// rest may be prose, such as a count, and so are split up like any other text, as a worded one is.
// The searches around a phrase then pass over the words that are numbers or markup.
//
// Titles accept all three kinds, even after a space. Taking prose for a footnote would spoil how a
// sentence is read, but at worst it makes a title protect too much. Missing one there would get a
// legal title rewritten.
//
// A function that skips footnotes returns where those at `start` end, or `start` if there are none.
import ./characters {
  Span, borders_heading, char_at, digits, end_of_letters, end_of_line, first_seen, is_raised_digit,
  is_white, is_word_char, last_char, skip_while,
}
import ./links
import ./quotation_marks
import ./tags { Tag }

const bracket_starts = ascii_set("[<\\")

// "<a href=a><sup>[[1]](b)</sup></a>" is this deep. With a limit, no search is repeated often.
const deepest = 4

// Returns the footnotes after the form that ends at `end`, with any stars before them, as in
// "Ärzt*in1" and "**Ärzt*in**[^1]".
pub fn after_form(text: Str, end: Size) -> Str {
  start = text.bytes.skip(end, "*")
  letters_end = end_of_letters(text, start)
  if start_of_digits(text[start..letters_end]) > 0 { return "" }
  footnote_end = skip_explicit(text, max(skip_plain(text, start), letters_end))
  if footnote_end > start { text[end..footnote_end] } else { "" }
}

// After a space, a number in brackets may count something, or start a footnote's own text.
pub fn skip_in_gap(text: Str, start: Size) -> Size {
  if is_white(last_char(text[..start]) else ' ') { return start }
  has_plain = text[start].is_digit() and ends_quotation(text[..start])
  skip_explicit(text, if has_plain { skip_plain(text, start) } else { start })
}

// This goes by the last two characters that are seen, since the marks haven't been paired up yet.
fn ends_quotation(text: Str) -> Bool {
  var rest = text.trim_end_chars("*")
  mark = rest.next_back() else return false
  rest.next_back() is some(before) and quotation_marks.looks_closing(mark, before)
}

// This and `can_end_with` are for a quotation mark, whose role depends on what's next to it.
pub fn may_start_at(text: Str, at: Size) -> Bool {
  first_seen(text[at..]).is_digit() or skip_explicit(text, at) > at
}

pub fn can_end_with(c: Char) -> Bool { c.is_digit() or is_raised_digit(c) or c is ']' | '>' | ')' }

// Returns, for titles, the footnotes in brackets or tags, wherever they stand.
pub fn find_possible(text: Str) -> List<Span> {
  var found = List<Span>(), at: Size = 0
  while text[at..].find_in(bracket_starts) is some(offset) {
    start = at + offset
    end = max(skip_explicit(text, start), end_of_worded(text, start) else start)
    if end > start { found.push(Span { start, end }) }
    at = max(end, start + 1)
  }

  found
}

// Tests, for titles, whether a word starts with the next of some plain footnotes, as in "Gesetz1,
// 2".
pub fn continues_list(before: Str, word: Str) -> Bool {
  word[0].is_digit() and before.trim_end().bytes is [.., '0'..='9', ',']
}

// Returns a word without the digits that may be its footnote. A number by itself or after a hyphen
// is none, as in "Ärzt*innen-2030".
pub fn without_digits(word: Str) -> Str {
  letters = word[..start_of_digits(word)]
  if letters.is_empty() or letters.ends_with("-") { word } else { letters }
}

// Returns where the number that ends a word starts, or else the word's size. It may have hyphens
// and single letters, as "1-3" and "1a" do.
pub fn start_of_digits(word: Str) -> Size {
  var start: Size = word.size
  if word.ends_with("-") { return start }
  for at, byte in reverse word.bytes {
    is_single_letter = byte.is_letter() and word.get(at + 1)?.is_letter() != true
    if byte.is_digit() { start = at } else if not (is_single_letter or byte == '-') { break }
  }

  start
}

fn skip_plain(text: Str, start: Size) -> Size {
  var end = start, next = start
  loop {
    digits_end = text.bytes.skip(next, digits)
    if digits_end == next or (char_at(text, digits_end) is some(c) and is_word_char(c)) { break }
    end = digits_end
    if text.get(end) != ',' { break }
    next = end + 1
  }

  end
}

// There may be several, as in "<sup>1</sup>,<sup>2</sup>".
pub fn skip_explicit(text: Str, start: Size) -> Size {
  var end = end_of_one(text, start, depth: 1) else return start
  loop {
    next = if text.get(end) == ',' { end + 1 } else { end }
    end = end_of_one(text, next, depth: 1) else return end
  }
}

fn end_of_one(text: Str, start: Size, depth: Int) -> Size? {
  if depth > deepest { return none }
  match try char_at(text, start) {
    '[' if text.get(start + 1) == '^' => end_of_name(text, start + 2, '[', ']')
    '[' => {
      end = try end_of_list(text, start + 1, "]", depth)
      if text.get(end) == '(' { end_of_name(text, end + 1, '(', ')') else end } else { end }
    }
    '\\' if text.get(start + 1) == '[' => end_of_list(text, start + 2, "\\]", depth)
    '<' => match try tags.read_simple(text, start) {
      Tag { name: "sup", is_closing: false, end } => end_of_superscript(text, end, depth)
      Tag { name: "a", is_closing: false, end } => end_of_list(text, end, "</a>", depth)
      else => none
    }
    c if is_raised_digit(c) => skip_while(text, start, next => is_raised_digit(next))
    else => none
  }
}

// Reads a footnote's name or a link's target, and the bracket after it.
fn end_of_name(text: Str, start: Size, opening: Char, closing: Char) -> Size? {
  last = skip_while(text, start, c => c != opening and c != closing and not is_white(c))
  if char_at(text, last) == closing { last + 1 } else { none }
}

// Reads a list such as "3–5; 7a", and the closing mark after it.
fn end_of_list(text: Str, start: Size, closing: Str, depth: Int) -> Size? {
  var at = start, has_item = false
  while not text[at..].first_bytes(closing.size).equals_no_case_ascii(closing) {
    c = try char_in_paragraph(text, at)
    is_suffix = c is 'a'..='z' and text[at - 1].is_digit()
    if is_suffix or is_white(c) or c is ',' | ';' | '-' | '–' | ')' {
      at += c.utf8_size()
    } else {
      at = if c.is_digit() { at + 1 } else { try end_of_one(text, at, depth + 1) }
      has_item = true
    }
  }

  if has_item { at + closing.size } else { none }
}

// Whatever is raised counts, unless it has a mark, and so may hold an inclusive form.
fn end_of_superscript(text: Str, start: Size, depth: Int) -> Size? {
  var at = start
  loop {
    c = try char_in_paragraph(text, at)
    if c is '*' | ':' | '/' | '_' { return none }
    if c == '<' {
      tag = try tags.read_simple(text, at)
      if tag.name == "sup" {
        return if tag.is_closing { tag.end } else { none }
      }

      at = tag.end
    } else {
      at = end_of_one(text, at, depth + 1) else (at + c.utf8_size())
    }
  }
}

fn end_of_worded(text: Str, start: Size) -> Size? {
  if not is_word_char(try last_char(text[..start])) { return none }
  if links.label_at(text, start) is some(label) {
    end = start + label.size + 2
    return if text.get(end) == '(' { none } else { end }  // A link's text may be the title's.
  }

  if not tags.starts_with(text[start..], "<sup") { return none }

  var at = start
  loop {
    at += 1 + try text[at + 1..].find('<')
    if tags.starts_with(text[at..], "</sup") { return at }
    if tags.starts_with(text[at..], "<sup") { return none }
  }
}

// A footnote may be wrapped, but not around a blank line or a heading.
fn char_in_paragraph(text: Str, at: Size) -> Char? {
  c = try char_at(text, at)
  is_end = c == '\n'
    and (borders_heading(text, at + 1) or text[at + 1..end_of_line(text, at + 1)].is_blank())
  if is_end { none } else { c }
}
