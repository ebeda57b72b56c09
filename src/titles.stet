// Finds the protected legal titles. A title is declined within a sentence, and may be spelled with
// another mark, so words are compared without their case, marks and endings. A word may also be
// broken, as at the end of a line, so several pieces in a row can make up one of a title's.
import html
import unicode
import ./characters { Span, digits, is_white, last_char, start_of_text }
import ./footnotes
import ./shields { Shield, Stretch, stretch }
import ./words { Word }

pub type Titles {
  by_first_stem: Map<Text, List<List<Text>>> = Map(),  // A value has each title's other stems.
  first_stem_starts: Set<Text> = Set(),
}

// A word, or one of the pieces of a word that has hyphens.
data Piece { letters: Text, word: Span, follows_space: Bool }

const endings = ascii_set("emnrs")

// No word is taken to be broken into more pieces than this.
const most_pieces = 16

// Each line is a title, unless it starts with #.
pub fn parse(text: Str) -> Titles {
  var titles = Titles {}
  for line in text[start_of_text(text)..].lines() {
    if line.trim_start().starts_with("#") { continue }
    no_markup = List.filled(line.size, Shield.open)
    stems = pieces_of(line, words.split(line), no_markup, word => with_digits(word))
      .map(piece => stem_of(piece.letters))
    first = stems.first() else continue
    titles.by_first_stem.get_or_insert(first, []).push(stems[1..])
    for count in 0..=first.char_count() { titles.first_stem_starts.add(first.first_chars(count)) }
  }

  titles
}

// `markup` has a shield for each byte of the text.
pub fn Titles.find(self, text: Str, all_words: [Word], markup: [Shield]) -> List<Stretch> {
  if @by_first_stem.is_empty() { return [] }

  // What looks like markup may really be a part of the title, so it's tried both ways.
  unseen = with_footnotes_hidden(text, markup)
  var found = @find_in(pieces_of(text, all_words, unseen, word => with_digits(word)))
  found.append(@find_in(pieces_of(text, all_words, unseen, word => as_seen(word, text, unseen))))
  found.sort_by_int(next => next.span.start)
  found.dedup()
  found
}

fn Titles.find_in(self, pieces: [Piece]) -> List<Stretch> {
  var found = List<Stretch>()
  for start, first in pieces {
    for next in start + 1..=furthest_end(pieces, start) {
      stems = possible_stems(pieces[start..next], stem => @first_stem_starts.has(stem))
      if stems.is_empty() { break }
      for stem in stems {
        for other_stems in @by_first_stem.get(stem) else continue {
          end = skip_stems(pieces, next, other_stems) else continue
          found.push(stretch(first.word.start, pieces[end - 1].word.end, :quoted))
        }
      }
    }
  }

  found
}

// Returns where the pieces from `start` have spelled all these stems, if they do.
fn skip_stems(pieces: [Piece], start: Size, stems: [Text]) -> Size? {
  wanted = stems.first() else return start
  for next in start + 1..=furthest_end(pieces, start) {
    possible = possible_stems(pieces[start..next], stem => wanted.starts_with(stem))
    if possible.is_empty() { break }
    if possible.has(wanted) and skip_stems(pieces, next, stems[1..]) is some(end) { return end }
  }

  none
}

// Returns how far a word that starts with this piece can go.
fn furthest_end(pieces: [Piece], start: Size) -> Size {
  limit = min(start + most_pieces, pieces.size)
  for at in start + 1..limit {
    if pieces[at].follows_space { return at }
  }

  limit
}

// What was taken for a footnote's number may be a title's own, as in "Programm Schüler*innen2030".
fn with_digits(word: Word) -> Text {
  if word.footnote.is_empty() { word.key } else { word.key + word.footnote_digits() }
}

fn with_footnotes_hidden(text: Str, markup: [Shield]) -> List<Shield> {
  var unseen = copy markup
  for span in footnotes.find_possible(text) {
    for at in span.start..span.end { unseen[at] = :markup }
  }

  unseen
}

// Returns what a reader sees of a word. That's nothing if it's markup, a footnote's number or the
// name of an entity such as "&nbsp;", and a letter if it's that of one such as "&uuml;".
fn as_seen(word: Word, text: Str, markup: [Shield]) -> Text {
  if markup[word.span.start] == :markup { return "" }

  before = text[..word.span.start]
  if footnotes.continues_list(before, word.source) {
    return with_digits(word).trim_start_chars(digits)
  }

  opening = ["&", "&#"].first_where(next => before.ends_with(next)) else return with_digits(word)
  seen = html.unescape("{opening}{word.source};")
  if seen.ends_with(";") { return with_digits(word) }
  if seen.chars.all(c => unicode.is_letter(c)) { seen } else { "" }
}

fn pieces_of(
  text: Str,
  all_words: [Word],
  markup: [Shield],
  spelling: fn(Word) -> Text,
) -> List<Piece> {
  var pieces = List<Piece>(), gap_start: Size = 0, follows_space = false
  for word in all_words {
    // A space in markup doesn't count, and nor does one after a hyphen, since a line may end there.
    has_space = unicode.char_indices(text[gap_start..word.span.start])
      .any(((offset, c)) => is_white(c) and markup[gap_start + offset] != :markup)
    is_hyphenated = last_char(text[..gap_start]) is some('-' | '\u{ad}')
    if has_space and not is_hyphenated { follows_space = true }
    gap_start = word.span.end

    spelled = unicode.fold_full(spelling(word).replace("*", ""))
    for letters in spelled.split('-') {
      if letters.is_empty() { continue }
      pieces.push(Piece { letters, word: word.span, follows_space })
      follows_space = false
    }
  }

  pieces
}

// Returns the stems that these pieces may spell, and that could begin the word that's looked for.
// Any of the digits at the end may be a footnote's number, so "G81" may be "G", "G8" or "G81".
fn possible_stems(pieces: [Piece], could_begin: fn(Str) -> Bool) -> List<Text> {
  var word = "", stems = List<Text>()
  for piece in pieces { word.add(piece.letters) }
  for end in max(footnotes.start_of_digits(word), 1)..=word.size {
    stem = stem_of(word[..end])
    if not could_begin(stem) { break }
    stems.push(stem)
  }

  stems
}

fn stem_of(word: Str) -> Text {
  if word is "die" | "das" { "d" } else { word.trim_end_chars(endings) }
}
