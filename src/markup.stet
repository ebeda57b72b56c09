// Finds the Markdown and HTML that has to be left alone: code, tags, addresses, the names of links
// and footnotes, and block quotes.
import ./characters {
  Span, char_at, digits, end_of_line, end_of_paragraph_or_heading, is_white, is_word_char,
  skip_while, start_of_text,
}
import ./links
import ./nouns
import ./shields { Stretch, stretch }
import ./tags
import ./word_list { WordList }
import ./words

pub const closing_marks = ascii_set(".,;:!?)*_")

type AddressKind = absolute | name

data Element { name: Text, start: Size }

type Scanner {
  text: Str,
  inline_limit: Size = 0,             // Code in backticks, tags and links have to end by here.
  comment_end: Size = 0,              // This is where the last search for a comment's end stopped.
  joined_end: Size = 0,               // This is where the last chunks that were joined end.
  open_elements: List<Element> = [],  // These are the quoting and code elements that are open.
  defined_labels: Set<Text> = Set(),
  bracketed: List<Span> = [],  // Each is a link, if its text is defined as a label.
  found: List<Stretch> = [],
}

pub fn find(text: Str, list: WordList) -> List<Stretch> {
  start = start_of_text(text)
  var scanner = Scanner { text }, at = start
  while at < text.size {
    if at >= scanner.inline_limit { scanner.inline_limit = end_of_paragraph_or_heading(text, at) }
    block_end = if at == start or text[at - 1] == '\n' { scanner.read_block(at) } else { none }
    at = block_end else scanner.read_inline(at, list)
  }

  if scanner.open_elements.first() is some(first) {
    scanner.found.push(stretch(first.start, text.size, :doubtful))
  }

  for span in scanner.bracketed {
    if scanner.defined_labels.has(links.key_of(text[span.start..span.end])) {
      scanner.found.push(Stretch { span, shield: :label })
    }
  }

  take scanner.found
}

// Reads the block that starts on this line, unless that's prose, and returns its end.
fn Scanner.read_block(edit self, start: Size) -> Size? {
  var end = end_of_line(@text, start)
  line = without_list_markers(@text[start..end])
  if line.starts_with(">") {
    // As in Markdown, a line with no > of its own continues the quote.
    while continues_quote(@text[end..end_of_line(@text, end)]) { end = end_of_line(@text, end) }
    @found.push(stretch(start, end, :quoted))
    return end
  }

  if links.defined_by(line) is some(label) {
    @defined_labels.add(links.key_of(label))
    return @keep(start, end)
  }

  if line.starts_with("<!--") {
    if @read_comment(end - line.size, @text.size) is some(comment_end) { return comment_end }
    @found.push(stretch(start, @text.size, :doubtful))
    return @text.size
  }

  fence = try fence_of(line)
  while end < @text.size {
    next = end_of_line(@text, end)
    marks = @text[end..next].trim()
    is_closing = marks.starts_with(fence) and marks.bytes.all(mark => mark == fence[0])
    end = next
    if is_closing { return @keep(start, end) }
  }

  @found.push(stretch(start, end, :doubtful))
  end
}

// A footnote's name counts as a marker too.
fn without_list_markers(line: Str) -> Str {
  var rest = line.trim_start()
  while rest.words().first() is some(marker)
      and (marker is "-" | "+" | "*"
        or marker.trim_start_chars(digits) is "." | ")"
        or (marker.starts_with("[^") and marker.ends_with("]:"))) {
    rest = rest[marker.size..].trim_start()
  }

  rest
}

fn continues_quote(line: Str) -> Bool {
  first = line.words().first() else return false
  starts_block = first is "-" | "*" | "+" | "#" | "##" | "###" | "####" | "#####" | "######"
    or fence_of(first) is not none
  not (starts_block and line.starts_with(first))
}

fn fence_of(line: Str) -> Str? {
  mark = try line.get(0)
  if mark is not '`' | '~' { return none }
  size = skip_while(line, 0, c => c == Char(mark))
  if size >= 3 and not line[size..].has('`') { line[..size] } else { none }
}

// Reads at least one character, and returns where to go on.
fn Scanner.read_inline(edit self, at: Size, list: WordList) -> Size {
  c = char_at(@text, at) else panic("the scan stops at the end")
  match c {
    '\\' if @text.get(at + 1) is some('`' | '<' | '[' | ']' | '\\') => at + 2
    '`' => @read_code(at)
    '<' if @text.get(at + 1) == '<' => at + 2  // It's a quotation mark.
    '<' => @read_comment(at, @inline_limit) else @read_tag(at) else at + 1
    '[' => @read_label(at) else at + 1
    ']' if @text.get(at + 1) == '(' =>
      @keep(at, links.end_of_target(@text[..@inline_limit], at + 2))
    _ if is_word_char(c) or c == '/' => @read_chunk(at, list)
    else => at + c.utf8_size()
  }
}

fn Scanner.keep(edit self, start: Size, end: Size) -> Size {
  @found.push(stretch(start, end, :markup))
  end
}

// Reads an address, or else the prose as far as the next space or joint.
fn Scanner.read_chunk(edit self, start: Size, list: WordList) -> Size {
  end = end_of_chunk(@text, start)
  var kind = address_kind(@text[start..end])
  if kind is none and @join_chunks(start, end) is some(joined) { kind = address_kind(joined) }
  if kind is none { return end }

  var rest = start
  if kind == :name and @may_lack_space(start, list) {
    rest += @text[start..].first_chars(1).size
    @found.push(stretch(start, rest, :address))
  }

  // A joint gets no shield, since it may also close a quotation, or follow the star of emphasis.
  var at = @keep(rest, end_of_address(@text, end))
  while @skip_joint(at) is some(next) {
    at = end_of_address(@text, next)
    if at > next { _ = @keep(next, at) }
  }

  at
}

// Returns a chunk and those that follow it across joints, if any do, as in "Ärzt*in[1].pdf". What's
// in brackets is left out, since an address there says nothing about the word before it.
fn Scanner.join_chunks(edit self, start: Size, first_end: Size) -> Text? {
  if start < @joined_end or @skip_joint(first_end) is none { return none }
  var joined: Text = @text[start..first_end], end = first_end
  while @skip_joint(end) is some(after_joint) {
    next = if @label_at(end) is some(label) { end + label.size + 2 } else { after_joint }
    if starts_url(@text[next..]) { break }
    end = end_of_chunk(@text, next)
    joined.add("-{@text[next..end]}")
  }

  @joined_end = end
  joined
}

// Returns the end of the bracket, apostrophe or dash at `at`, if an address can go on after it.
// It doesn't run into or out of a link's text, or into a table's next cell.
fn Scanner.skip_joint(self, at: Size) -> Size? {
  c = try char_at(@text, at)
  is_joint = match c {
    '[' if @label_at(at) is some(label) =>
      not (label.chars.any(next => is_white(next)) or @text.get(at + label.size + 2) == '(')
    '[' => true
    ']' => @text.get(at + 1) != '('
    '\\' if @text.get(at + 1) is some('[' | ']') => return at + 2
    '\'' | '’' | '‘' | '´' | '\u{2010}'..='\u{2015}' | '−' => true
    else => false
  }

  if is_joint and @text[at - 1] != '|' { at + c.utf8_size() } else { none }
}

fn Scanner.label_at(self, start: Size) -> Str? { links.label_at(@text[..@inline_limit], start) }

// Code ends at the next run of just as many backticks. Without one, the backticks are only text.
fn Scanner.read_code(edit self, start: Size) -> Size {
  opening_end = skip_while(@text, start, c => c == '`')
  var at = opening_end
  while @text[at..@inline_limit].find('`') is some(offset) {
    closing = at + offset
    at = skip_while(@text, closing, c => c == '`')
    if at - closing == opening_end - start { return @keep(start, at) }
  }

  opening_end
}

// Returns the end of a name that a reader doesn't see, as in "[^name]" and "[text][name]".
fn Scanner.read_label(edit self, start: Size) -> Size? {
  label = try @label_at(start)
  end = start + label.size + 2
  after = @text[end..]
  if after.starts_with("(") { return none }
  if label.starts_with("^") or @text[..start].ends_with("]") { return @keep(start, end) }
  if after.starts_with("[]") or not after.starts_with("[") {
    @bracketed.push(Span { start: start + 1, end: end - 1 })
  }

  none
}

fn Scanner.read_comment(edit self, start: Size, limit: Size) -> Size? {
  if not @text[start..].starts_with("<!--") { return none }
  if @comment_end <= start {
    @comment_end = if @text.bytes[start..].find_bytes("-->") is some(offset) {
      start + offset
    } else {
      @text.size
    }
  }

  if @comment_end < limit { @keep(start, @comment_end + "-->".size) } else { none }
}

fn Scanner.read_tag(edit self, start: Size) -> Size? {
  tag = try tags.read(@text[..@inline_limit], start)
  if not (tag.is_quoting() or tag.is_code()) { return @keep(start, tag.end) }

  if not tag.is_closing {
    @open_elements.push(Element { name: tag.name, start })
  } else if @open_elements.last()?.name == tag.name and @open_elements.pop() is some(element) {
    if tag.is_code() { return @keep(element.start, tag.end) }

    // Markdown still looks for emphasis here, as in any other quotation.
    @found.push(stretch(element.start, start, :quoted))
  }

  @keep(start, tag.end)
}

// Returns the end of what could be an address, or of the prose that runs up to one with no space.
fn end_of_chunk(text: Str, start: Size) -> Size {
  var end = start
  while skip_address_char(text, end) is some(next) {
    if text[end..].starts_with("...") or (text[end] == '(' and starts_url(text[next..])) { break }
    end = next
  }

  end
}

fn starts_url(text: Str) -> Bool { text.starts_with("www.") or text.starts_with("http") }

fn end_of_address(text: Str, start: Size) -> Size {
  var end = start
  while skip_address_char(text, end) is some(next) { end = next }
  end
}

// Returns where the character at `at` ends, if an address can have it. In Markdown, a star or an
// underscore may be escaped.
fn skip_address_char(text: Str, at: Size) -> Size? {
  c = try char_at(text, at)
  if c == '\\' and text.get(at + 1) is some('*' | '_') { return at + 2 }
  is_allowed =
    is_word_char(c) or (c is '!'..='~' and c is not '<' | '>' | '"' | '\'' | '[' | ']' | '`' | '\\')
  if is_allowed { at + c.utf8_size() } else { none }
}

fn address_kind(chunk: Str) -> AddressKind? {
  if is_absolute_address(chunk) { :absolute } else if is_name(chunk) { :name } else { none }
}

// Tests for a URL, a mail address or an absolute path.
fn is_absolute_address(chunk: Str) -> Bool {
  chunk.contains("://") or chunk.has('@') or (chunk.starts_with("/") and chunk.count("/") >= 2)
}

// Tests for the name of a host or a file.
fn is_name(chunk: Str) -> Bool {
  chunk.split('.').list()[1..].any(piece => piece.bytes is ['a'..='z', 'a'..='z', ..])
    or (chunk.trim_end_chars(closing_marks).cut_last('.').1 is some(last) and is_extension(last))
}

// "PDF" and "m4a" pass, but a sentence's first word and a footnote's number don't.
fn is_extension(text: Str) -> Bool {
  2 <= text.size <= 4
    and text.bytes.all(byte => byte.is_letter() or byte.is_digit())
    and text.bytes.any(byte => byte.is_letter())
    and (text == text.lower_ascii() or text == text.upper_ascii())
}

// Tests whether the name at `start` could be a listed noun at the end of a sentence, with the space
// after it missing. Nothing tells "Lehrer*innen.und" from "Lehrer*innen.pdf".
fn Scanner.may_lack_space(self, start: Size, list: WordList) -> Bool {
  if @text[start] == '/' or @text[..start].ends_with("@") { return false }
  word = words.read_word(@text, start, :space, before: [])
  end = word.end_of_footnote()
  (@text.get(end) == '.' or @skip_joint(end) is not none)
    and word.is_marked()
    and nouns.recognize(word, list)?.recognition is some(:listed | :irregular)
}
