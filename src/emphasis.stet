// Follows the author's emphasis through a text, to find where a chosen wording could damage it.
import unicode
import ./analyzer { Analysis }
import ./characters {
  Span, char_at, digits, end_of_paragraph_or_heading, is_white, last_char, skip_while,
}
import ./modifiers
import ./stars
import ./words { Word }

pub type Emphasis {
  entangled: Set<Size> = Set(),  // A word starts at each, with a mark that may belong to emphasis.
  edges: Set<Size> = Set(),      // The marks beside each depend on the kind of character there.
  wrapped: Set<Size> = Set(),    // A word starts a line at each, within emphasis.
}

// Markdown tells what a mark can do by the kind of character on each side of it.
type Neighbor = white | punctuation | letter

const indentation = ascii_set(" \t")

// Each kind of mark is followed by itself.
type Scanner {
  text: Str,
  mark: u8,
  found: Emphasis,
  paragraph_end: Size = 0,
  open_marks: Size = 0,       // This many have opened emphasis that hasn't been closed.
  enclosed: List<Size> = [],  // These words have a star that's a closer if no other turns up.
  odd_opener: Size? = none,   // This word's unusual mark opens emphasis if a closer turns up.
}

pub fn find(text: Str, analysis: Analysis) -> Emphasis {
  strays = Set.of(
    analysis.rulings.filter(next => next.decision is :review(:no_noun, _)).map(next => next.start)
  )

  var found = Emphasis {}
  for mark in "*_~".bytes {
    var scanner = Scanner { text, mark, found }
    scanner.read_all(analysis, strays)
    found = take scanner.found
  }

  found
}

// Tests whether emphasis may depend on a mark within the word.
pub fn Emphasis.may_use(self, word: Word) -> Bool { @entangled.has(word.span.start) }

// Tests whether putting a wording in a phrase's place could change what the marks around it do.
pub fn Emphasis.may_be_damaged(self, text: Str, phrase: Span, wording: Str) -> Bool {
  original = text[phrase.start..phrase.end]
  changes_start = neighbor(char_at(wording, 0)) != neighbor(char_at(original, 0))
  changes_end = neighbor(last_char(wording)) != neighbor(last_char(original))

  // A backslash before the phrase would cancel that of a star.
  (changes_start and (@edges.has(phrase.start) or text[..phrase.start].ends_with("\\")))
    or (changes_end and @edges.has(phrase.end))
    or (@wrapped.has(phrase.start) and may_start_list(wording))
}

fn may_start_list(line: Str) -> Bool {
  line.starts_with("-") or line.cut(' ').0.trim_start_chars(digits) is "." | ")"
}

fn neighbor(next: Char?) -> Neighbor {
  c = next else return :white
  if is_white(c) or c == '\u{feff}' { return :white }
  if unicode.is_punctuation_or_symbol(c) { :punctuation } else { :letter }
}

// `strays` has the positions of the words that are listed for having no noun.
fn Scanner.read_all(edit self, analysis: Analysis, strays: Set<Size>) {
  var at: Size = 0
  for i in 0..=analysis.words.size {
    gap_end = analysis.words.get(i)?.span.start else @text.size
    while at < gap_end {
      at = if @is_bare_mark(at) and analysis.protection[at] != :markup {
        @read_run(at)
      } else {
        at + 1
      }
    }

    word = analysis.words.get(i) else break
    if word.shield != :markup { @read_word(word, is_stray: strays.has(i)) }
    at = word.span.end
  }

  @move_to(@text.size)
}

// An underscore between letters, as in "Lehrer_innen", is never emphasis.
fn Scanner.is_bare_mark(self, at: Size) -> Bool {
  @text[at] == @mark
    and not stars.is_escaped(@text, at)
    and (@mark != '_' or @neighbors(at, at + 1) != (:letter, :letter))
}

fn Scanner.neighbors(self, start: Size, end: Size) -> (Neighbor, Neighbor) {
  (neighbor(last_char(@text[..start])), neighbor(char_at(@text, end)))
}

// No emphasis goes past the end of a paragraph or a heading.
fn Scanner.move_to(edit self, at: Size) {
  if at < @paragraph_end { return }
  @found.entangled.extend(@enclosed)
  @enclosed.clear()
  @odd_opener = none
  @open_marks = 0
  @paragraph_end = end_of_paragraph_or_heading(@text, at)
}

// Reads a run of marks between words, and returns its end.
fn Scanner.read_run(edit self, start: Size) -> Size {
  @move_to(start)
  end = skip_while(@text, start, c => c == Char(@mark))
  (before, after) = @neighbors(start, end)
  can_close = before == :letter or (before == :punctuation and after != :letter)
  can_open = after == :letter or (after == :punctuation and before != :letter)

  // "**(so)**," works as "**so**," does, but "**(so)**1" doesn't close, and "x**(so)**" doesn't
  // open.
  ignores_before = match after {
    :white => true
    :punctuation => @open_marks >= end - start
    :letter => before == :punctuation and @mark != '_'
  }

  ignores_after = before == :white or (before == :punctuation and not @may_be_open())
  if not ignores_before { @found.edges.add(start) }
  if not ignores_after { @found.edges.add(end) }

  is_multiplication = start > 0 and @text[start - 1].is_digit()
  if can_close and @may_be_open() {
    @close(end - start)
  } else if can_open and not is_multiplication {
    @open_marks += end - start
  }

  end
}

fn Scanner.read_word(edit self, word: Word, is_stray: Bool) {
  @move_to(word.span.start)
  if @open_marks > 0 and @text[..word.span.start].trim_end_chars(indentation).ends_with("\n") {
    @found.wrapped.add(word.span.start)
  }

  var count: Size = 0
  for at in word.span.start..word.span.end {
    if @is_bare_mark(at) { count += 1 }
  }

  if count == 0 { return }
  is_closer = if word.has_odd_mark {
    @may_be_open()
  } else {
    // "*Bürger*innen*" is known for a noun, but "*neue*n" may be an ordinary adjective.
    is_stray and is_adjective(word) and @needs_single_mark()
  }

  if is_closer {
    @found.entangled.add(word.span.start)
    @close(count)
  } else if word.has_odd_mark {
    @odd_opener = word.span.start
  } else if @needs_single_mark() {
    @enclosed.push(word.span.start)
  }
}

fn is_adjective(word: Word) -> Bool {
  modifiers.determiner(word.key) is none and modifiers.genders(word.key)?.is_pronoun == false
}

fn Scanner.may_be_open(self) -> Bool { @open_marks > 0 or @odd_opener is not none }

// A word's one star can't close the two of bold text.
fn Scanner.needs_single_mark(self) -> Bool { @open_marks % 2 == 1 }

fn Scanner.close(edit self, count: Size) {
  if count > @open_marks and @odd_opener.take() is some(opener) { @found.entangled.add(opener) }
  @open_marks = max(@open_marks - count, 0)
  if not @needs_single_mark() { @enclosed.clear() }
}
