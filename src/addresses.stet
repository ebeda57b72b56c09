// Finds addresses in prose: URLs, mail addresses, paths, and the names of hosts and files.
//
// A *chunk* is a run of the characters that an address can have, which ordinary words are too. A
// *joint* is a bracket, an apostrophe or a dash. In prose it ends a word, but an address can go on
// after it. So "amt.example/Girls'Day" is two chunks and a joint, and all of it is one address.
import ./characters { char_at, is_white, is_word_char }
import ./links
import ./nouns
import ./shields { Stretch, stretch }
import ./word_list { WordList }
import ./words

// These are protected along with an address that they follow, though they're the sentence's.
pub const closing_marks = ascii_set(".,;:!?)*_")

type Kind = absolute | name

pub type Reader {
  text: Str,
  limit: Size = 0,       // What's in brackets has to end by here.
  joined_end: Size = 0,  // The chunks before this have been joined, and aren't tried again.
}

pub fn Reader.new(text: Str) -> Reader { Reader { text } }

// Reads the address at `start` and adds its stretches to `found`, or else passes over a chunk of
// prose. Returns where to go on.
pub fn Reader.read(
  edit self,
  start: Size,
  limit: Size,
  list: WordList,
  edit found: List<Stretch>,
) -> Size {
  @limit = limit
  end = end_of_chunk(@text, start)
  kind = kind_of(@text[start..end]) else @kind_of_joined(start, end) else return end

  var rest = start
  if kind == :name and @may_lack_space(start, list) {
    rest += @text[start..].first_chars(1).size
    found.push(stretch(start, rest, :address))
  }

  var at = skip_address_chars(@text, end)
  found.push(stretch(rest, at, :markup))

  // A joint gets no shield, since it may also close a quotation, or follow the star of emphasis.
  while @skip_joint(at) is some(next) {
    at = skip_address_chars(@text, next)
    if at > next { found.push(stretch(next, at, :markup)) }
  }

  at
}

// Judges a chunk together with those that follow it across joints, as in "Ärzt*in[1].pdf". What's
// in brackets is left out, since an address there says nothing about the word before it.
fn Reader.kind_of_joined(edit self, start: Size, first_end: Size) -> Kind? {
  if start < @joined_end or @skip_joint(first_end) is none { return none }
  var joined: Text = @text[start..first_end], end = first_end
  while @skip_joint(end) is some(after_joint) {
    next = if @label_at(end) is some(label) { end + label.size + 2 } else { after_joint }
    if starts_url(@text[next..]) { break }
    end = end_of_chunk(@text, next)

    // A hyphen is no sign of an address, and keeps the chunks apart. With nothing in the joint's
    // place, "so.[1]und" would look like the name "so.und".
    joined.add("-{@text[next..end]}")
  }

  @joined_end = end
  kind_of(joined)
}

// Returns the end of the joint at `at`, if there is one. An address doesn't run into or out of a
// link's text, or into a table's next cell.
fn Reader.skip_joint(self, at: Size) -> Size? {
  c = try char_at(@text, at)
  is_joint = match c {
    '[' if @label_at(at) is some(label) =>
      not (label.chars.any(next => is_white(next)) or @text.get(at + label.size + 2) == '(')
    '[' => true
    ']' => @text.get(at + 1) != '('
    '\\' if @text.get(at + 1) is some('[' | ']') => return at + 2
    '\'' | '’' | '‘' | '´' | '\u{2010}'..='\u{2015}' | '−' => true
    else => false
  }

  if is_joint and @text[at - 1] != '|' { at + c.utf8_size() } else { none }
}

fn Reader.label_at(self, start: Size) -> Str? { links.label_at(@text[..@limit], start) }

// Tests whether the name at `start` could be a listed noun at the end of a sentence, with the space
// after it missing. Nothing tells "Lehrer*innen.und" from "Lehrer*innen.pdf".
fn Reader.may_lack_space(self, start: Size, list: WordList) -> Bool {
  if @text[start] == '/' or @text[..start].ends_with("@") { return false }
  word = words.read_word(@text, start, :space, before: [])
  end = word.end_of_footnote()
  (@text.get(end) == '.' or @skip_joint(end) is not none)
    and word.is_marked()
    and nouns.recognize(word, list)?.recognition is some(:listed | :irregular)
}

// A chunk is cut short where prose may run up to an address, as in "so...und" and "so(www.".
fn end_of_chunk(text: Str, start: Size) -> Size {
  var end = start
  while skip_address_char(text, end) is some(next) {
    if text[end..].starts_with("...") or (text[end] == '(' and starts_url(text[next..])) { break }
    end = next
  }

  end
}

fn starts_url(text: Str) -> Bool { text.starts_with("www.") or text.starts_with("http") }

// Once a chunk is known for an address, nothing cuts it short.
fn skip_address_chars(text: Str, start: Size) -> Size {
  var end = start
  while skip_address_char(text, end) is some(next) { end = next }
  end
}

// Returns where the character at `at` ends, if an address can have it. In Markdown, a star or an
// underscore may be escaped.
fn skip_address_char(text: Str, at: Size) -> Size? {
  c = try char_at(text, at)
  if c == '\\' and text.get(at + 1) is some('*' | '_') { return at + 2 }
  is_allowed =
    is_word_char(c) or (c is '!'..='~' and c is not '<' | '>' | '"' | '\'' | '[' | ']' | '`' | '\\')
  if is_allowed { at + c.utf8_size() } else { none }
}

fn kind_of(chunk: Str) -> Kind? {
  if is_absolute(chunk) { :absolute } else if is_name(chunk) { :name } else { none }
}

// Tests for a URL, a mail address or an absolute path.
fn is_absolute(chunk: Str) -> Bool {
  chunk.contains("://") or chunk.has('@') or (chunk.starts_with("/") and chunk.count("/") >= 2)
}

// Tests for the name of a host or a file.
fn is_name(chunk: Str) -> Bool {
  chunk.split('.').list()[1..].any(piece => piece.bytes is ['a'..='z', 'a'..='z', ..])
    or (chunk.trim_end_chars(closing_marks).cut_last('.').1 is some(last) and is_extension(last))
}

// "PDF" and "m4a" pass, but a sentence's first word and a footnote's number don't.
fn is_extension(text: Str) -> Bool {
  2 <= text.size <= 4
    and text.bytes.all(byte => byte.is_letter() or byte.is_digit())
    and text.bytes.any(byte => byte.is_letter())
    and (text == text.lower_ascii() or text == text.upper_ascii())
}
