// Splits a text into words. A star, colon or slash that can be part of an inclusive form goes into
// its word here, so that it's never taken for emphasis. Any other stays in the gap between words.
import unicode
import ./characters {
  Span, borders_heading, char_at, end_of_letters, is_all_capitals, is_capitalized, is_white,
  is_word_char, skip_while, soft_hyphen,
}
import ./conjunctions
import ./footnotes
import ./modifiers
import ./shields { Shield }

// What separates a word from the one before it.
pub type Gap =
  | space   // There's only white space, perhaps with emphasis marks or a link's brackets.
  | comma   // A clause may start here.
  | joined  // It's within a compound, as in "**Bürger*innen**büro" or "„Corona“-Hilfe".
  | sentence
  | paragraph  // There's a blank line, or the start or the end of a heading.
  | other

pub data Word {
  span: Span,
  source: Str,
  text: Text,     // It's in NFC, without soft hyphens, and has a bare star for each mark.
  key: Text,      // This is `text` in lower case.
  footnote: Str,  // Only an inclusive form has one. footnotes.stet says where the others go.
  gap: Gap,
  goes_on: Bool,           // It has a mark, and is the start of a longer word.
  has_odd_mark: Bool,      // Its mark is an underscore, or is mixed up with emphasis marks.
  shield: Shield = :open,  // This is set once the protected stretches are known.
}

pub fn Word.is_marked(self) -> Bool { @key.has('*') }

pub fn Word.end_of_footnote(self) -> Int { @span.end + @footnote.size }

// Returns as much of its footnote as could be the rest of the word, such as "1" or "1a".
pub fn Word.footnote_digits(self) -> Str {
  number = @footnote.trim_start_chars("*")
  number[..end_of_letters(number, 0)]
}

pub fn Word.starts_sentence(self) -> Bool { @gap is :sentence | :paragraph }

// What goes before this word when its phrase is written out again.
pub fn Word.separator(self) -> Str {
  if @gap == :comma { ", " } else { " " }
}

// Returns what goes from the first word to the last, without a footnote's number after it.
pub fn span_of(phrase: [Word]) -> Span {
  Span { start: phrase[0].span.start, end: phrase[phrase.size - 1].span.end }
}

// Returns the word that ends at `end`, together with its footnote if it has one.
pub fn ending_at(all_words: [Word], end: Size) -> read Word? {
  word = try all_words[..all_words.partition_point(next => next.span.end <= end)].last()
  if word.end_of_footnote() == end { word } else { none }
}

const marks = ["*", "\\*", ":", "/", "/-"]
const emphasis_marks = ascii_set("*_~[]")

// These follow "in" to leave the number open, as in "Bürger*in(nen)".
const optional_plurals = ["(nen)", "/nen", "/-nen", "/innen", "/-innen", "*nen", ":nen"]

// No article is looked for further back than this many words.
pub const reach = 12

// The words are within a text of this size, in order, and don't overlap.
pub spec fn are_in_order(words: [Word], text_size: Int) -> Bool {
  every i, word in words {
    word.span.end <= text_size and every j in 0..i { words[j].span.end <= word.span.start }
  }
}

pub fn split(text: Str) -> List<Word> {
  claim are_in_order(result, text.size)

  var words = List<Word>(), gap_start: Size = 0
  loop {
    invariant gap_start <= text.size and are_in_order(words, gap_start)

    (between, start) = read_gap(text, gap_start)
    if start == text.size { return words }
    is_at_heading = any at in gap_start..start { borders_heading(text, at + 1) }
    gap = if words.is_empty() or is_at_heading {
      Gap.paragraph
    } else {
      classify_after(words[words.size - 1], between)
    }

    // A word's footnote is in neither the word nor the next gap, so it has no say in either.
    word = read_word(text, start, gap, words)
    gap_start = word.end_of_footnote()
    words.push(word)
  }
}

// Returns what comes before the next word, without its footnotes, and where that word starts.
fn read_gap(text: Str, start: Size) -> (Text, Size) {
  claim start <= result.1 <= text.size

  var gap = "", at = start
  while char_at(text, at) is some(c) {
    end = footnotes.skip_in_gap(text, at)
    if end > at {
      at = end
      continue
    }

    if is_word_char(c) { break }
    gap.push_char(c)
    at += c.utf8_size()
  }

  (gap, at)
}

pub fn read_word(text: Str, start: Size, gap: Gap, before: [Word]) -> Word {
  from text

  claim result.span.start == start and result.end_of_footnote() <= text.size

  Parts { marked, last, has_odd_mark } = read_parts(text, start)
  bare = footnotes.without_digits(text[start..last.end])
  possible_footnote = footnotes.after_form(text, start + bare.size)

  // Only an inclusive form has a footnote. The digits that end any other word are its own.
  has_footnote = not possible_footnote.is_empty()
    and (not marked.is_empty() or may_need_no_mark(bare, gap, before))
  (end, footnote) = if has_footnote {
    (start + bare.size, possible_footnote)
  } else {
    (last.end, "")
  }

  ending = normalized(text[last.start..end])
  spelling = if marked.is_empty() { ending } else { marked + ending }
  key = unicode.lower_simple(spelling)
  Word {
    span: Span { start, end },
    source: text[start..end],
    text: spelling,
    key,
    footnote,
    gap,
    goes_on: key.has('*') and continues(key, text[end + footnote.size..]),
    has_odd_mark,
  }
}

// A word whose end isn't settled yet, since its last part may end in a footnote's digits. `marked`
// spells what comes before that part, and is empty if the word has no mark.
data Parts { marked: Text, last: Span, has_odd_mark: Bool = false }

fn read_parts(text: Str, start: Size) -> Parts {
  var parts = if read_contraction(text, start) is some((both, end)) {
    Parts { marked: both, last: Span { start: end, end } }
  } else {
    Parts { marked: "", last: Span { start, end: end_of_letters(text, start) } }
  }

  loop {
    mark_end = end_of_mark(text, parts.last.end)
    mark = text[parts.last.end..mark_end]
    if mark.is_empty() { return parts }

    letters = footnotes.without_digits(text[mark_end..end_of_letters(text, mark_end)])
    (left, right) = (normalized(text[parts.last.start..parts.last.end]), normalized(letters))
    if right.is_empty() { return parts }

    is_mark = marks.has(mark)
    if not (is_noun_ending(right) or (is_mark and is_gender_pair(parts.marked + left, right))) {
      return parts
    }

    end = mark_end + letters.size
    parts.marked.add("{left}*")
    parts.last = Span { start: mark_end, end }
    if not is_mark { parts.has_odd_mark = true }
    if right == "in" and optional_plural(text, end) is some(plural) {
      plural_end = end + plural.size
      return Parts {
        marked: "{parts.marked}in(nen)",
        last: Span { start: plural_end, end: plural_end },
        has_odd_mark: parts.has_odd_mark or may_hold_emphasis(mark, plural, text[plural_end..]),
      }
    }
  }
}

// Tests whether a word could be an inclusive noun all the same, as in "der*die Vorsitzende".
fn may_need_no_mark(word: Str, gap: Gap, before: [Word]) -> Bool {
  is_adjectival = is_capitalized(word) and modifiers.adjective_stem(word.lower_ascii()) is not none
  if not is_adjectival or gap != :space { return false }
  for other in reverse before.last_items(reach) {
    if modifiers.genders(other.key) is not none { return true }
    is_noun = is_capitalized(other.text) and not is_all_capitals(other.text)
    if is_noun or other.starts_sentence() or modifiers.determiner(other.key) is not none { break }
  }

  false
}

// Tests whether a word goes on in the text after it, as in "<b>Bürger*innen</b>büro".
fn continues(word: Str, after: Str) -> Bool {
  // "Bürger*in-" may be the start of a plural that's hyphenated.
  if word.ends_with("*in-") { return after.trim_start().starts_with("nen") }

  var rest = after
  while skip_unseen(rest) is some(shorter) { rest = shorter }
  if char_at(rest, 0) is some(c) and is_hyphen(c) { rest = rest[c.utf8_size()..] }
  char_at(rest.trim_prefix("("), 0) is some(next) and unicode.is_letter(next)
}

const unseen_markup = [
  "*", "_", "&shy;", "<wbr>", "</a>", "</b>", "</i>", "</u>", "</em>", "</strong>", "</span>",
]

// Drops one thing that can stand within a word without being seen.
fn skip_unseen(text: Str) -> Str? {
  if text.starts_with("](") {
    return text[skip_while(text, 2, c => c is not '(' | ')' | '\n')..].strip_prefix(")")
  }

  first = try char_at(text, 0)
  if unicode.is_default_ignorable(first) { return text[first.utf8_size()..] }
  text.strip_prefix(try unseen_markup.first_where(next => text.starts_with(next)))
}

fn is_hyphen(c: Char) -> Bool { c is '-' | '\u{2010}' | '\u{2011}' }

// "vom*von der" and "von der/vom" are each one word, despite the space.
fn read_contraction(text: Str, start: Size) -> (Text, Size)? {
  for (short, long) in modifiers.contractions {
    for (left, right) in [(short, long), (long, short)] {
      if text[start].lower_ascii() != left[0] { continue }  // This is only for speed.
      written = text.slice(start, start + left.size) else continue
      if not written.equals_no_case_ascii(left) { continue }
      mark_end = end_of_mark(text, start + left.size)
      end = mark_end + right.size
      if marks.has(text[start + left.size..mark_end])
          and text[mark_end..].starts_with(right)
          and end_of_letters(text, end) == end {
        return ("{written}*{right}", end)
      }
    }
  }

  none
}

fn is_gender_pair(left: Str, right: Str) -> Bool {
  modifiers.genders(unicode.lower_simple("{left}*{right}")) is not none
}

fn end_of_mark(text: Str, start: Size) -> Size {
  if text[start..].starts_with("/-") { return start + 2 }
  skip_while(text, start, c => c is '*' | ':' | '/' | '_' | '\\')
}

fn normalized(letters: Str) -> Text {
  if letters.bytes.is_ascii() { letters } else { unicode.nfc(letters.replace(soft_hyphen, "")) }
}

// The rest of a compound may follow the ending, but "Minister/Innenminister" is two words.
fn is_noun_ending(part: Str) -> Bool {
  lower = part.lower_ascii()
  lower.cut('-').0 is "in" | "innen"
    or part.starts_with("innen")
    or (lower.starts_with("innen") and is_all_capitals(part))
}

fn optional_plural(text: Str, at: Size) -> Str? {
  plural = try optional_plurals.first_where(ending => text[at..].starts_with(ending))
  end = at + plural.size
  rest = text[end..skip_while(text, end, c => is_word_char(c))]
  if footnotes.start_of_digits(rest) == 0 { plural } else { none }
}

// Tests whether writing an optional plural as "(nen)" could damage emphasis. That would lose the
// second star of "*Lehrer:in*nen", and in "*Lehrer/in/innen*team" no star can close after a ")".
fn may_hold_emphasis(mark: Str, plural: Str, after: Str) -> Bool {
  if plural.starts_with("*") and mark != "*" { return true }
  next = char_at(after.trim_start_chars(emphasis_marks), 0)
  plural != "(nen)"
    and after.get(0) is some('*' | '_' | '~')
    and next is some(c)
    and is_word_char(c)
}

// The full stop of "bzw." ends no sentence, but its gap is still no plain space, which a phrase
// could run across.
fn classify_after(previous: Word, gap: Str) -> Gap {
  if not (gap.starts_with(".") and conjunctions.is_abbreviation(previous)) { return classify(gap) }
  rest = classify(gap[1..])
  if rest is :space | :joined { :other } else { rest }
}

fn classify(gap: Str) -> Gap {
  if gap == " " { return :space }
  lines = gap.split('\n').list()
  if lines.size > 2 and lines[1..lines.size - 1].any(line => line.is_blank()) { return :paragraph }

  punctuation = gap.trim_chars(emphasis_marks)
  if not punctuation.is_empty() and punctuation.chars.all(c => is_white(c)) { return :space }

  if is_within_compound(gap) { return :joined }

  starts_list_item = lines.size > 1 and lines[lines.size - 1].chars.any(c => not is_white(c))
  if gap.chars.any(c => c is ',' | ';' | '(' | '–' | '—') { return :comma }
  if starts_list_item or gap.chars.any(c => c is '.' | '!' | '?' | ':' | '|') { return :sentence }
  if gap.has('-') { :comma } else { :other }
}

fn is_within_compound(gap: Str) -> Bool {
  gap.count("-") <= 1
    and gap.chars.all(c => is_hyphen(c) or c is '*' | '_' | '"' | '„' | '“' | '»' | '«')
}
