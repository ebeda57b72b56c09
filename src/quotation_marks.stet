// The quotation marks, their spellings, and what can be told about one without pairing it up.
import ./characters { char_at, is_white, is_word_char, skip_while }

// Marks of one family can pair up, since writers often mix them, as in „so".
pub type Family = double | single | double_angle | single_angle

pub table family_of(mark: Char) -> Family? {
  '„' or '“' or '”' or '"'  => :double
  '‚' or '‘' or '’' or '\'' => :single
  '»' or '«'                => :double_angle
  '›' or '‹'                => :single_angle
  else                      => none
}

// Any other mark can close a quotation in some country.
pub fn always_opens(mark: Char) -> Bool { mark is '„' | '‚' }

pub fn is_opening_bracket(c: Char) -> Bool { c is '(' | '[' }

// A mark after one of these stands where a word would start, as an opening mark does.
fn is_before_word(c: Char) -> Bool { is_white(c) or is_opening_bracket(c) }

// This is a first guess, for where it isn't known which quotations are open.
pub fn looks_closing(mark: Char, before: Char) -> Bool {
  family_of(mark) is not none and not always_opens(mark) and not is_before_word(before)
}

// Returns the character that `c`, which is at `at`, stands for, and where its spelling ends.
pub fn read(text: Str, at: Size, c: Char) -> (Char, Size) {
  if doubled_mark(c) is some(mark) and char_at(text, at + 1) == c { return (mark, at + 2) }
  if c == '&' {
    end = skip_while(text, at + 1, next => is_word_char(next) or next == '#')
    if text.get(end) == ';' and entity(text[at + 1..end]) is some(mark) { return (mark, end + 1) }
  }

  (c, at + c.utf8_size())
}

// These are typed twice, as in ,,so" and >>so<<.
table doubled_mark(c: Char) -> Char? {
  ','  => '„'
  '>'  => '»'
  '<'  => '«'
  else => none
}

fn entity(name: Str) -> Char? {
  number = name.strip_prefix("#") else return named_mark(name)
  code = if number.get(0) is some('x' | 'X') {
    number[1..].parse_digits(16)
  } else {
    number.parse_digits(10)
  }

  Char.of(try u32.of(try code))
}

table named_mark(name: Str) -> Char? {
  "bdquo"  => '„'
  "ldquo"  => '“'
  "rdquo"  => '”'
  "quot"   => '"'
  "sbquo"  => '‚'
  "lsquo"  => '‘'
  "rsquo"  => '’'
  "apos"   => '\''
  "raquo"  => '»'
  "laquo"  => '«'
  "rsaquo" => '›'
  "lsaquo" => '‹'
  else     => none
}

test "a mark looks like a closing one if it's attached to what's before it" {
  expect looks_closing(each('“', '"', '»', '«', '’', '‹'), each('o', '.', ')'))
  expect not looks_closing('“', each(' ', '\u{a0}', '(', '['))
  expect not looks_closing(each('„', '‚', ')'), 'o')
}
