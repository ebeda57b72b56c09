// Finds the protected legal titles. A title is declined within a sentence, and may be spelled with
// another mark, so words are compared without their case, marks and endings.
import ./characters { Span }
import ./shields { Stretch, stretch }
import ./words { Word }

pub type Titles { by_first_stem: Map<Text, List<List<Text>>> = Map() }

// A word, or one of the pieces of a word that has hyphens.
data Piece { stem: Text, word: Span }

const endings = ascii_set("emnrs*")

// Each line is a title, unless it starts with #.
pub fn parse(text: Str) -> Titles {
  var titles = Titles {}
  for line in text.trim_prefix("\u{feff}").lines() {
    if line.trim_start().starts_with("#") { continue }
    stems = pieces_of(words.split(line)).map(piece => piece.stem)
    first = stems.first() else continue
    titles.by_first_stem.get_or_insert(first, []).push(stems)
  }

  titles
}

pub fn Titles.find(self, text: [Word]) -> List<Stretch> {
  var found = List<Stretch>()
  if @by_first_stem.is_empty() { return found }

  pieces = pieces_of(text)
  for start, first in pieces {
    for title in @by_first_stem.get(first.stem) else continue {
      end = start + title.size
      if end <= pieces.size and every i in 0..title.size { pieces[start + i].stem == title[i] } {
        found.push(stretch(first.word.start, pieces[end - 1].word.end, :quoted))
      }
    }
  }

  found
}

fn pieces_of(text: [Word]) -> List<Piece> {
  var pieces = List<Piece>()
  for word in text {
    for piece in word.key.split('-') {
      if not piece.is_empty() { pieces.push(Piece { stem: stem_of(piece), word: word.span }) }
    }
  }

  pieces
}

fn stem_of(key: Str) -> Str {
  if key is "die" | "das" { "d" } else { key.trim_end_chars(endings) }
}
