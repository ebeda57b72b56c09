// Finds the Markdown and HTML that has to be left alone: code, tags, addresses, the names of links
// and footnotes, and block quotes.
import ./addresses
import ./characters {
  Span, char_at, digits, end_of_line, end_of_paragraph_or_heading, is_heading_mark, is_word_char,
  skip_while, start_of_text,
}
import ./links
import ./shields { Stretch, stretch }
import ./tags
import ./word_list { WordList }

data Element { name: Text, start: Size }

type Scanner {
  text: Str,
  address_reader: addresses.Reader,
  inline_limit: Size = 0,             // Code in backticks, tags and links have to end by here.
  comment_end: Size = 0,              // This is where the last search for a comment's end stopped.
  open_elements: List<Element> = [],  // These are the quoting and code elements that are open.
  defined_labels: Set<Text> = Set(),
  bracketed: List<Span> = [],  // Each is a link, if its text is defined as a label.
  found: List<Stretch> = [],
}

pub fn find(text: Str, list: WordList) -> List<Stretch> {
  start = start_of_text(text)
  var scanner = Scanner { text, address_reader: addresses.Reader(text) }, at = start
  while at < text.size {
    if at >= scanner.inline_limit { scanner.inline_limit = end_of_paragraph_or_heading(text, at) }
    block_end = if at == start or text[at - 1] == '\n' { scanner.read_block(at) } else { none }
    at = block_end else scanner.read_inline(at, list)
  }

  if scanner.open_elements.first() is some(first) {
    scanner.found.push(stretch(first.start, text.size, :doubtful))
  }

  for span in scanner.bracketed {
    if scanner.defined_labels.has(links.key_of(text[span.start..span.end])) {
      scanner.found.push(Stretch { span, shield: :label })
    }
  }

  take scanner.found
}

// Reads the block that starts on this line, unless that's prose, and returns its end.
fn Scanner.read_block(edit self, start: Size) -> Size? {
  var end = end_of_line(@text, start)
  line = without_list_markers(@text[start..end])
  if line.starts_with(">") {
    // As in Markdown, a line with no > of its own continues the quote.
    while continues_quote(@text[end..end_of_line(@text, end)]) { end = end_of_line(@text, end) }
    @found.push(stretch(start, end, :quoted))
    return end
  }

  if links.defined_by(line) is some(label) {
    @defined_labels.add(links.key_of(label))
    return @keep(start, end)
  }

  if line.starts_with("<!--") {
    if @read_comment(end - line.size, @text.size) is some(comment_end) { return comment_end }
    @found.push(stretch(start, @text.size, :doubtful))
    return @text.size
  }

  fence = try fence_of(line)
  while end < @text.size {
    next = end_of_line(@text, end)
    marks = @text[end..next].trim()
    is_closing = marks.starts_with(fence) and marks.bytes.all(mark => mark == fence[0])
    end = next
    if is_closing { return @keep(start, end) }
  }

  @found.push(stretch(start, end, :doubtful))
  end
}

// A footnote's name counts as a marker too.
fn without_list_markers(line: Str) -> Str {
  var rest = line.trim_start()
  while rest.words().first() is some(marker)
      and (marker is "-" | "+" | "*"
        or marker.trim_start_chars(digits) is "." | ")"
        or (marker.starts_with("[^") and marker.ends_with("]:"))) {
    rest = rest[marker.size..].trim_start()
  }

  rest
}

// This doesn't ask `is_heading`, for two reasons. An indented line is never taken to end a quote,
// which errs toward protecting too much. And a bare "#" does end one, as it does in Markdown,
// though it has no words that could make it a heading elsewhere.
fn continues_quote(line: Str) -> Bool {
  first = line.words().first() else return false
  starts_block = first is "-" | "*" | "+" or is_heading_mark(first) or fence_of(first) is not none
  not (starts_block and line.starts_with(first))
}

fn fence_of(line: Str) -> Str? {
  mark = try line.get(0)
  if mark is not '`' | '~' { return none }
  size = skip_while(line, 0, c => c == Char(mark))
  if size >= 3 and not line[size..].has('`') { line[..size] } else { none }
}

// Reads at least one character, and returns where to go on.
fn Scanner.read_inline(edit self, at: Size, list: WordList) -> Size {
  c = char_at(@text, at) else panic("the scan stops at the end")
  match c {
    '\\' if @text.get(at + 1) is some('`' | '<' | '[' | ']' | '\\') => at + 2
    '`' => @read_code(at)
    '<' if @text.get(at + 1) == '<' => at + 2  // It's a quotation mark.
    '<' => @read_comment(at, @inline_limit) else @read_tag(at) else at + 1
    '[' => @read_label(at) else at + 1
    ']' if @text.get(at + 1) == '(' =>
      @keep(at, links.end_of_target(@text[..@inline_limit], at + 2))
    _ if is_word_char(c) or c == '/' => @address_reader.read(at, @inline_limit, list, edit @found)
    else => at + c.utf8_size()
  }
}

fn Scanner.keep(edit self, start: Size, end: Size) -> Size {
  @found.push(stretch(start, end, :markup))
  end
}

// Code ends at the next run of just as many backticks. Without one, the backticks are only text.
fn Scanner.read_code(edit self, start: Size) -> Size {
  opening_end = skip_while(@text, start, c => c == '`')
  var at = opening_end
  while @text[at..@inline_limit].find('`') is some(offset) {
    closing = at + offset
    at = skip_while(@text, closing, c => c == '`')
    if at - closing == opening_end - start { return @keep(start, at) }
  }

  opening_end
}

// Returns the end of a name that a reader doesn't see, as in "[^name]" and "[text][name]".
fn Scanner.read_label(edit self, start: Size) -> Size? {
  label = try links.label_at(@text[..@inline_limit], start)
  end = start + label.size + 2
  after = @text[end..]
  if after.starts_with("(") { return none }
  if label.starts_with("^") or @text[..start].ends_with("]") { return @keep(start, end) }
  if after.starts_with("[]") or not after.starts_with("[") {
    @bracketed.push(Span { start: start + 1, end: end - 1 })
  }

  none
}

fn Scanner.read_comment(edit self, start: Size, limit: Size) -> Size? {
  if not @text[start..].starts_with("<!--") { return none }
  if @comment_end <= start {
    @comment_end = if @text.bytes[start..].find_bytes("-->") is some(offset) {
      start + offset
    } else {
      @text.size
    }
  }

  if @comment_end < limit { @keep(start, @comment_end + "-->".size) } else { none }
}

fn Scanner.read_tag(edit self, start: Size) -> Size? {
  tag = try tags.read(@text[..@inline_limit], start)
  if not (tag.is_quoting() or tag.is_code()) { return @keep(start, tag.end) }

  if not tag.is_closing {
    @open_elements.push(Element { name: tag.name, start })
  } else if @open_elements.last()?.name == tag.name and @open_elements.pop() is some(element) {
    if tag.is_code() { return @keep(element.start, tag.end) }

    // Markdown still looks for emphasis here, as in any other quotation.
    @found.push(stretch(element.start, start, :quoted))
  }

  @keep(start, tag.end)
}
