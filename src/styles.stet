// The house styles, and how a phrase is worded in each.
import unicode
import ./characters { capitalized, is_all_capitals, is_capitalized }
import ./grammar { Gender, Inflection }
import ./modifiers { Modifier }
import ./phrases { Phrase, Reading }
import ./words { Word }

pub table Style | symbol: Str {
  star          | "*"
  colon         | ":"
  slash         | "/"
}

// Returns the text that takes the place of each word, so what's between words is never touched.
pub fn wording(phrase: Phrase, reading: Reading, style: Style) -> List<Text> {
  with_symbol(phrase, reading, style.symbol)
}

// A word that has a mark keeps its author's spelling. An article or an adjective that has only one
// gender gets the other.
fn with_symbol(phrase: Phrase, reading: Reading, symbol: Str) -> List<Text> {
  var texts = phrase.words.map(word => word.text)
  for i, modifier in phrase.modifiers {
    word = phrase.words[i]
    if reading.is_bare or word.is_marked() { continue }
    masculine = form_of(modifier, :masculine, reading.inflection)
    feminine = form_of(modifier, :feminine, reading.inflection)
    texts[i] = cased_like(word, modifiers.abbreviate(masculine, feminine))
  }

  texts.map(text => text.replace("*", symbol))
}

fn form_of(modifier: Modifier, gender: Gender, inflection: Inflection) -> Text {
  modifier.form(gender, inflection) else panic("a reading agrees with every modifier")
}

fn cased_like(word: Word, form: Str) -> Text {
  if form == word.key { return word.text }
  if is_all_capitals(word.text) { return unicode.upper(form) }
  if is_capitalized(word.text) { capitalized(form) } else { form }
}
