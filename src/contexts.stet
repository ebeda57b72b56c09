// A phrase's context is its sentence, on one line. It's how a sheet's entry finds the phrase again
// after a revision, so a change here would make the ticks in existing sheets unused.
import unicode
import ./characters { Span, char_at, end_of_line, is_heading, is_white, start_of_text }

const most_characters = 200  // This is for each side of the phrase.

// A full stop after fewer letters may end an abbreviation, as in "z. B." and "bzw.".
const letters_before_end = 5

// `bounds` has each position between two sentences, in order, and the start and end of the text.
pub type Sentences { text: Str, bounds: List<Size> }

pub fn find_sentences(text: Str) -> Sentences {
  var start = start_of_text(text)
  var bounds: List<Size> = [start]
  while start < text.size {
    end = end_of_line(text, start)
    line = text[start..end]
    stands_alone = line.is_blank() or is_heading(line)
    if stands_alone { bounds.push(start) }
    for at in start..end {
      if ends_sentence(text, at) { bounds.push(at + 1) }
    }

    if stands_alone or end == text.size { bounds.push(end) }
    start = end
  }

  Sentences { text, bounds }
}

fn ends_sentence(text: Str, at: Size) -> Bool {
  if text[at] is not '.' | '!' | '?' { return false }
  letters = unicode.split_suffix_where(text[..at], c => unicode.is_letter(c)).1
  letters.char_count() >= letters_before_end and char_at(text, at + 1) is some(c) and is_white(c)
}

pub fn Sentences.context(self, phrase: Span) -> Text {
  start = @bounds[@bounds.partition_point(bound => bound <= phrase.start) - 1]
  end = @bounds[@bounds.partition_point(bound => bound < phrase.end)]
  before = last_part(@text[start..phrase.start])
  after = first_part(@text[phrase.end..end])
  line = with_single_spaces("{before}\{{@text[phrase.start..phrase.end]}}{after}")
  line.trim()
}

// This and `last_part` count a run of white space as one character.
fn first_part(side: Str) -> Str {
  var rest = side
  for _ in 0..most_characters {
    c = rest.next_char() else break
    if is_white(c) {
      rest = unicode.split_prefix_where(rest, next => is_white(next)).1
    }
  }

  side[..side.size - rest.size]
}

fn last_part(side: Str) -> Str {
  var rest = side
  for _ in 0..most_characters {
    c = rest.next_back() else break
    if is_white(c) {
      rest = unicode.split_suffix_where(rest, next => is_white(next)).0
    }
  }

  side[rest.size..]
}

fn with_single_spaces(text: Str) -> Text {
  var line = ""
  for c in text.chars {
    if not is_white(c) { line.push_char(c) } else if not line.ends_with(" ") { line.push(' ') }
  }

  line
}
