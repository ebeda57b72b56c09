// Follows the author's emphasis through a text, to find where a chosen wording could damage it.
import unicode
import ./addresses
import ./analyzer { Analysis }
import ./characters {
  Span, byte_order_mark, char_at, digits, end_of_paragraph_or_heading, is_white, last_char,
  skip_while,
}
import ./modifiers
import ./shields { Shield }
import ./stars
import ./words { Word }

pub type Emphasis {
  entangled: Set<Size> = Set(),  // A word starts at each, with a mark that may belong to emphasis.
  edges: Set<Size> = Set(),      // The marks beside each depend on the kind of character there.
  wrapped: Set<Size> = Set(),    // A word starts a line at each, within emphasis.
}

// Markdown tells what a mark can do by the kind of character on each side of it.
type Neighbor = white | punctuation | letter

const indentation = ascii_set(" \t")

// This is all that decides whether two runs of marks can pair up. A two-sided run can both open and
// close, and `remainder` is what's left of its size after dividing by three.
data Kind { mark: u8, remainder: Int, is_two_sided: Bool }

data Run {
  kind: Kind,
  span: Span,
  unpaired: Size,
  word: Size?,                // If the run is within a word, this is where that starts.
  enclosed: List<Size> = [],  // These words have a star that closes this run if no other does.
}

type Scanner {
  text: Str,
  paragraph_end: Size = 0,
  openers: Map<Kind, List<Run>> = Map(),  // With a stack for each kind, no search is long.
  found: Emphasis = Emphasis {},
}

// Pairs the marks by CommonMark's rules, but leaves out the stars that are known to be a word's.
pub fn find(text: Str, analysis: Analysis) -> Emphasis {
  strays = Set.of(
    analysis.rulings.filter(next => next.decision is :review(:no_noun, _)).map(next => next.start)
  )

  is_hidden = find_hidden(text, analysis.protection)
  var scanner = Scanner { text }, at: Size = 0
  for i in 0..=analysis.words.size {
    gap_end = analysis.words.get(i)?.span.start else text.size
    while at < gap_end {
      run = if is_hidden[at] { none } else { run_at(text, at) }
      if run is some(found) { scanner.read_between_words(found) }
      at = run?.span.end else at + 1
    }

    word = analysis.words.get(i) else break
    if word.shield != :markup { scanner.read_word(word, is_stray: strays.has(i)) }
    at = word.span.end
  }

  scanner.move_to(text.size)
  take scanner.found
}

// Returns, for each byte, whether it's markup. An address is protected along with the punctuation
// after it, which is left out here, since it closes the emphasis in "*amt.example*".
fn find_hidden(text: Str, protection: [Shield]) -> List<Bool> {
  var is_hidden = List.filled(text.size + 1, false)
  for at, byte in reverse text.bytes {
    is_hidden[at] =
      protection[at] == :markup and (is_hidden[at + 1] or not addresses.closing_marks.has(byte))
  }

  is_hidden
}

// Tests whether emphasis may depend on a mark within the word.
pub fn Emphasis.may_use(self, word: Word) -> Bool { @entangled.has(word.span.start) }

// Tests whether putting a wording in a phrase's place could change what the marks around it do.
pub fn Emphasis.may_be_damaged(self, text: Str, phrase: Span, wording: Str) -> Bool {
  original = text[phrase.start..phrase.end]
  changes_start = neighbor(char_at(wording, 0)) != neighbor(char_at(original, 0))
  changes_end = neighbor(last_char(wording)) != neighbor(last_char(original))

  // A backslash before the phrase would cancel that of a star.
  (changes_start and (@edges.has(phrase.start) or text[..phrase.start].ends_with("\\")))
    or (changes_end and @edges.has(phrase.end))
    or (@wrapped.has(phrase.start) and may_start_list(wording))
}

fn may_start_list(line: Str) -> Bool {
  line.starts_with("-") or line.cut(' ').0.trim_start_chars(digits) is "." | ")"
}

fn neighbor(next: Char?) -> Neighbor {
  c = next else return :white
  if is_white(c) or c == byte_order_mark { return :white }
  if unicode.is_punctuation_or_symbol(c) { :punctuation } else { :letter }
}

fn neighbors(text: Str, span: Span) -> (Neighbor, Neighbor) {
  (neighbor(last_char(text[..span.start])), neighbor(char_at(text, span.end)))
}

fn run_at(text: Str, start: Size) -> Run? {
  mark = text[start]
  if mark is not '*' | '_' | '~' or stars.is_escaped(text, start) { return none }
  span = Span { start, end: skip_while(text, start, c => c == Char(mark)) }
  size = span.end - start

  // An underscore between letters, as in "Lehrer_innen", is never emphasis.
  if mark == '_' and size == 1 and neighbors(text, span) == (:letter, :letter) { return none }
  Run {
    kind: Kind { mark, remainder: size % 3, is_two_sided: false },
    span,
    unpaired: size,
    word: none,
  }
}

fn Kind.two_sided(self) -> Kind { Kind { ..self, is_two_sided: true } }

// By the "rule of three", a word's one star can't close the two of bold text.
fn can_pair(opener: Kind, closer: Kind) -> Bool {
  is_ambiguous = closer.remainder + opener.remainder == 3
  opener.mark == closer.mark and not (is_ambiguous and (opener.is_two_sided or closer.is_two_sided))
}

// No emphasis goes past the end of a paragraph, or into or out of a heading.
fn Scanner.move_to(edit self, at: Size) {
  if at < @paragraph_end { return }
  for _, edit runs in @openers {
    while runs.pop() is some(unclosed) { @found.entangled.extend(unclosed.enclosed) }
  }

  @paragraph_end = end_of_paragraph_or_heading(@text, at)
}

fn Scanner.read_between_words(edit self, take run: Run) {
  @move_to(run.span.start)
  (before, after) = neighbors(@text, run.span)
  can_close = before == :letter or (before == :punctuation and after != :letter)
  can_open = after == :letter or (after == :punctuation and before != :letter)
  run.kind.is_two_sided = can_open and can_close

  // "(**(so)**)" works as "(**so**)" does, but "x**(so)**" doesn't open, nor "**(so)**1" close.
  ignores_after = match before {
    :white => true
    :punctuation => @find_opener(run.kind.two_sided()) is none
    :letter => false
  }

  if can_close { @close(edit run) }
  ignores_before = match after {
    :white => true
    :punctuation => run.unpaired == 0
    :letter => before == :punctuation and run.kind.mark != '_'
  }

  if not ignores_before { @found.edges.add(run.span.start) }
  if not ignores_after { @found.edges.add(run.span.end) }
  if can_open { @open(run) }
}

fn Scanner.read_word(edit self, word: Word, is_stray: Bool) {
  start = word.span.start
  @move_to(start)
  if @text[..start].trim_end_chars(indentation).ends_with("\n")
      and @openers.any((_, runs) => not runs.is_empty()) {
    @found.wrapped.add(start)
  }

  var at = start
  while at < word.span.end {
    run = run_at(@text, at)
    if run is some(found) { @read_within(word, Run { ..found, word: start }, is_stray) }
    at = run?.span.end else at + 1
  }
}

fn Scanner.read_within(edit self, word: Word, take run: Run, is_stray: Bool) {
  if word.has_odd_mark {
    @close(edit run)
    return @open(run)
  }

  // "*Bürger*innen*" is known for a noun, but "*neue*n" may be an ordinary adjective.
  run.kind.is_two_sided = true
  if is_stray and is_adjective(word) { return @close(edit run) }

  kind = @find_opener(run.kind) else return
  edit opener = @openers[kind].last() else panic("it was just found")
  is_multiplication = last_char(@text[..opener.span.start]) is some('0'..='9')
  if opener.word is none and not is_multiplication { opener.enclosed.push(word.span.start) }
}

fn is_adjective(word: Word) -> Bool {
  modifiers.determiner(word.key) is none and modifiers.genders(word.key)?.is_pronoun == false
}

// Returns the kind of the nearest run that a closer of this kind can pair with.
fn Scanner.find_opener(self, closer: Kind) -> Kind? {
  var nearest: Kind? = none, nearest_end: Size = 0
  for kind, runs in @openers {
    if can_pair(kind, closer) and runs.last() is some(last) and last.span.end > nearest_end {
      (nearest, nearest_end) = (kind, last.span.end)
    }
  }

  nearest
}

fn Scanner.open(edit self, take run: Run) {
  if run.unpaired > 0 { @openers.get_or_insert(run.kind, []).push(run) }
}

fn Scanner.close(edit self, edit closer: Run) {
  while closer.unpaired > 0 and @find_opener(closer.kind) is some(kind) {
    var opener = @openers[kind].pop() else panic("it was just found")
    for _, edit runs in @openers {
      while runs.last() is some(inner) and inner.span.start > opener.span.start { _ = runs.pop() }
    }

    @found.entangled.extend([opener.word, closer.word].filter_map(word => word))
    if not can_pair(kind, closer.kind.two_sided()) {
      @found.edges.extend([opener.span.end, closer.span.start])
    }

    count = min(opener.unpaired, closer.unpaired)
    opener.unpaired -= count
    closer.unpaired -= count
    @open(opener)
  }
}
