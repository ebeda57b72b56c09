// Finds the protected legal titles. A title is declined within a sentence, and may be spelled with
// another mark, so words are compared without their case, marks and endings.
import ./characters { Span }
import ./shields { Shield, Stretch, stretch }
import ./words { Word }

pub type Titles { by_first_stem: Map<Text, List<List<Text>>> = Map() }

// A word, or one of the pieces of a word that has hyphens.
data Piece { stem: Text, word: Span }

const endings = ascii_set("emnrs*")

// Each line is a title, unless it starts with #.
pub fn parse(text: Str) -> Titles {
  var titles = Titles {}
  for line in text.trim_prefix("\u{feff}").lines() {
    if line.trim_start().starts_with("#") { continue }
    stems = pieces_of(words.split(line)).map(piece => piece.stem)
    first = stems.first() else continue
    titles.by_first_stem.get_or_insert(first, []).push(stems)
  }

  titles
}

// `markup` has a shield for each byte of the text.
pub fn Titles.find(self, text: Str, all_words: [Word], markup: [Shield]) -> List<Stretch> {
  var found = List<Stretch>()
  if @by_first_stem.is_empty() { return found }

  pieces = pieces_of(all_words)
  for start, first in pieces {
    for title in @by_first_stem.get(first.stem) else continue {
      // A search that starts in a block of code mustn't run through all of it.
      may_skip = not is_insert(first.word, text, markup)
      rest = pieces[start..]
      last = find_last_word(rest, title, _ => false)
        else find_last_word(rest, title, word => may_skip and is_insert(word, text, markup))
      if last is some(word) { found.push(stretch(first.word.start, word.end, :quoted)) }
    }
  }

  found
}

// Returns the title's last word, if the pieces that aren't skipped start with that title.
fn find_last_word(pieces: [Piece], title: [Text], skips: fn(Span) -> Bool) -> Span? {
  var matched: Size = 0
  for piece in pieces {
    if skips(piece.word) { continue }
    if piece.stem != title[matched] { break }
    matched += 1
    if matched == title.size { return piece.word }
  }

  none
}

// Tests for a word that a reader doesn't see as a part of the title. It's in a tag or a link's
// target, or is the name of a footnote, a link or an entity such as "&nbsp;".
fn is_insert(word: Span, text: Str, markup: [Shield]) -> Bool {
  markup[word.start] == :markup
    or ["[^", "][", "&", "&#"].any(opening => text[..word.start].ends_with(opening))
}

fn pieces_of(text: [Word]) -> List<Piece> {
  var pieces = List<Piece>()
  for word in text {
    for piece in word.key.split('-') {
      if not piece.is_empty() { pieces.push(Piece { stem: stem_of(piece), word: word.span }) }
    }
  }

  pieces
}

fn stem_of(key: Str) -> Str {
  if key is "die" | "das" { "d" } else { key.trim_end_chars(endings) }
}
