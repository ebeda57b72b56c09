// Finds the Markdown and HTML that has to be left alone: code, tags, addresses and block quotes.
import ./characters { char_at, end_of_line, end_of_paragraph_or_heading, is_word_char, skip_while }
import ./shields { Stretch, stretch }

const quoting_elements = ["blockquote", "q", "cite"]
const code_elements = ["code", "pre", "script", "style"]
const digits = ascii_set("0123456789")

type Scanner {
  text: Str,
  inline_limit: Size = 0,          // Code in backticks and tags have to end by here.
  open_elements: List<Size> = [],  // Where each of those elements that's still open starts.
  found: List<Stretch> = [],
}

pub fn find(text: Str) -> List<Stretch> {
  var scanner = Scanner { text }, at: Size = text.size - text.trim_prefix("\u{feff}").size
  start = at
  while at < text.size {
    if at >= scanner.inline_limit { scanner.inline_limit = end_of_paragraph_or_heading(text, at) }
    block_end = if at == start or text[at - 1] == '\n' { scanner.read_block(at) } else { none }
    at = block_end else scanner.read_inline(at)
  }

  if scanner.open_elements.first() is some(first) {
    scanner.found.push(stretch(first, text.size, :doubtful))
  }

  take scanner.found
}

// Reads the code block or block quote that starts on this line, if any, and returns its end.
fn Scanner.read_block(edit self, start: Size) -> Size? {
  var end = end_of_line(@text, start)
  line = without_list_markers(@text[start..end])
  if line.starts_with(">") {
    // As in Markdown, a line with no > of its own continues the quote.
    while continues_quote(@text[end..end_of_line(@text, end)]) { end = end_of_line(@text, end) }
    @found.push(stretch(start, end, :quoted))
    return end
  }

  fence = try fence_of(line)
  while end < @text.size {
    next = end_of_line(@text, end)
    is_closing = @text[end..next].trim_start().starts_with(fence)
    end = next
    if is_closing { return @keep(start, end) }
  }

  @found.push(stretch(start, end, :doubtful))
  end
}

fn without_list_markers(line: Str) -> Str {
  var rest = line.trim_start()
  while rest.cut(' ') is (marker, some(after))
      and (marker is "-" | "+" | "*" or marker.trim_start_chars(digits) is "." | ")") {
    rest = after.trim_start()
  }

  rest
}

fn continues_quote(line: Str) -> Bool {
  not line.is_blank()
    and not ["#", "- ", "* ", "+ ", "```", "~~~"].any(marker => line.starts_with(marker))
}

fn fence_of(line: Str) -> Str? {
  mark = try line.get(0)
  if mark is not '`' | '~' { return none }
  size = skip_while(line, 0, c => c == Char(mark))
  if size >= 3 and not line[size..].has('`') { line[..size] } else { none }
}

// Reads at least one character, and returns where to go on.
fn Scanner.read_inline(edit self, at: Size) -> Size {
  c = char_at(@text, at) else panic("the scan stops at the end")
  match c {
    '\\' if @text.get(at + 1) is some('`' | '<' | ']' | '\\') => at + 2
    '`' => @read_code(at)
    '<' => @read_tag(at) else at + 1
    ']' if @text.get(at + 1) == '(' => @keep(at, end_of_link_target(@text, at + 2))
    _ if is_word_char(c) or c == '/' => {
      end = skip_while(@text, at, next => is_address_char(next))
      if is_address(@text[at..end]) { @keep(at, end) } else { end }
    }
    else => at + c.utf8_size()
  }
}

fn Scanner.keep(edit self, start: Size, end: Size) -> Size {
  @found.push(stretch(start, end, :markup))
  end
}

// Code ends at the next run of just as many backticks. Without one, the backticks are only text.
fn Scanner.read_code(edit self, start: Size) -> Size {
  opening_end = skip_while(@text, start, c => c == '`')
  var at = opening_end
  while @text[at..@inline_limit].find('`') is some(offset) {
    closing = at + offset
    at = skip_while(@text, closing, c => c == '`')
    if at - closing == opening_end - start { return @keep(start, at) }
  }

  opening_end
}

// A tag's name is in lower case, which tells it from a placeholder such as <Name>.
fn Scanner.read_tag(edit self, start: Size) -> Size? {
  if @text.get(start + 1) is not some('a'..='z' | '/' | '!') { return none }
  last = skip_while(@text[..@inline_limit], start + 1, c => c is not '<' | '>')
  if @text.get(last) != '>' { return none }

  inside = @text[start + 1..last]
  name = inside.trim_prefix("/").words().first() else ""
  if quoting_elements.has(name) or code_elements.has(name) {
    if not inside.starts_with("/") {
      @open_elements.push(start)
    } else if @open_elements.pop() is some(opening) {
      if code_elements.has(name) { return @keep(opening, last + 1) }

      // Markdown still looks for emphasis here, as in any other quotation.
      @found.push(stretch(opening, start, :quoted))
    }
  }

  @keep(start, last + 1)
}

fn end_of_link_target(text: Str, start: Size) -> Size {
  var depth = 1
  for at in start..text.size {
    if text[at] == '(' { depth += 1 } else if text[at] == ')' { depth -= 1 }
    if depth == 0 or text[at].is_space() { return at }
  }

  text.size
}

fn is_address_char(c: Char) -> Bool {
  is_word_char(c) or (c is '!'..='~' and c is not '<' | '>' | '"' | '\'' | '[' | ']' | '`' | '\\')
}

// Tests for a URL, a mail address, an absolute path, or the name of a host or a file.
fn is_address(chunk: Str) -> Bool {
  chunk.contains("://")
    or chunk.has('@')
    or (chunk.starts_with("/") and chunk.count("/") >= 2)
    or chunk.split('.').list()[1..].any(piece => piece.bytes is ['a'..='z', 'a'..='z', ..])
}
