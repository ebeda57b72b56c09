// Follows the author's emphasis through a text, to find where a chosen wording could damage it.
import ./analyzer { Analysis }
import ./characters { char_at, end_of_paragraph_or_heading, is_white, is_word_char, last_char }
import ./modifiers
import ./stars
import ./words { Word }

pub type Emphasis {
  closers: Set<Size> = Set(),  // A word starts at each, whose star may close emphasis.
}

// Markdown tells what a mark can do by the kind of character on each side of it.
type Neighbor = white | punctuation | letter

type Scanner {
  text: Str,
  paragraph_end: Size = 0,
  open_stars: Size = 0,       // This many stars have opened emphasis that hasn't been closed.
  enclosed: List<Size> = [],  // These words have a star that's a closer if no other turns up.
  found: Emphasis = Emphasis {},
}

pub fn find(text: Str, analysis: Analysis) -> Emphasis {
  strays = Set.of(
    analysis.rulings.filter(next => next.decision is :review(:no_noun, _)).map(next => next.start)
  )

  var scanner = Scanner { text }, at: Size = 0
  for i in 0..=analysis.words.size {
    gap_end = analysis.words.get(i)?.span.start else text.size
    while at < gap_end {
      at = if analysis.protection[at] == :markup { at + 1 } else { scanner.read_marks(at) }
    }

    word = analysis.words.get(i) else break
    if word.shield != :markup { scanner.read_word(word, is_stray: strays.has(i)) }
    at = word.span.end
  }

  scanner.move_to(text.size)
  take scanner.found
}

// Tests whether emphasis may depend on a mark within the word.
pub fn Emphasis.may_use(self, word: Word) -> Bool {
  (word.has_odd_mark and has_emphasis_mark(word.source)) or @closers.has(word.span.start)
}

// An underscore between letters, as in "Lehrer_innen", is never emphasis.
fn has_emphasis_mark(word: Str) -> Bool {
  stars.count_bare(word) > 0 or any at in 0..word.size {
    word[at] == '_'
      and not stars.is_escaped(word, at)
      and (neighbor(last_char(word[..at])), neighbor(char_at(word, at + 1))) != (:letter, :letter)
  }
}

fn neighbor(next: Char?) -> Neighbor {
  c = next else return :white
  if is_white(c) or c == '\u{feff}' {
    :white
  } else if is_word_char(c) {
    :letter
  } else {
    :punctuation
  }
}

// No emphasis goes past the end of a paragraph or a heading.
fn Scanner.move_to(edit self, at: Size) {
  if at < @paragraph_end { return }
  @found.closers.extend(@enclosed)
  @enclosed.clear()
  @open_stars = 0
  @paragraph_end = end_of_paragraph_or_heading(@text, at)
}

// Reads the run of marks at `start`, or else one byte, and returns where to go on.
fn Scanner.read_marks(edit self, start: Size) -> Size {
  @move_to(start)
  if @text[start] != '*' or stars.is_escaped(@text, start) { return start + 1 }
  end = @text.bytes.skip(start, "*")
  (before, after) = (neighbor(last_char(@text[..start])), neighbor(char_at(@text, end)))
  can_close = before == :letter or (before == :punctuation and after != :letter)
  can_open = after == :letter or (after == :punctuation and before != :letter)
  is_multiplication = start > 0 and @text[start - 1].is_digit()
  if can_close and @open_stars > 0 {
    @close(end - start)
  } else if can_open and not is_multiplication {
    @open_stars += end - start
  }

  end
}

fn Scanner.read_word(edit self, word: Word, is_stray: Bool) {
  @move_to(word.span.start)
  count = stars.count_bare(word.source)
  if word.has_odd_mark { return @close(count) }
  if count == 0 or not @needs_single_star() { return }

  // "*Bürger*innen*" is known for a noun, but "*neue*n" may be an ordinary adjective.
  is_adjective =
    modifiers.determiner(word.key) is none and modifiers.genders(word.key)?.is_pronoun == false
  if is_stray and is_adjective {
    @found.closers.add(word.span.start)
    @close(count)
  } else {
    @enclosed.push(word.span.start)
  }
}

// A word's one star can't close the two of bold text.
fn Scanner.needs_single_star(self) -> Bool { @open_stars % 2 == 1 }

fn Scanner.close(edit self, count: Size) {
  @open_stars = max(@open_stars - count, 0)
  if not @needs_single_star() { @enclosed.clear() }
}
