// The house styles, and how a phrase is worded in each.
import unicode
import ./characters { capitalized, is_all_capitals, is_capitalized }
import ./grammar { Gender, Inflection, adjective_ending }
import ./modifiers { Genders, Modifier }
import ./phrases { Phrase, Reading }
import ./word_list { NeutralTerm }
import ./words { Word }

pub table Style | symbol: Str? {
  pair          | none
  neutral       | none
  mixed         | none
  star          | "*"
  colon         | ":"
  slash         | "/"
}

// Returns the text that takes the place of each word, so what's between words is never touched.
pub fn wording(phrase: Phrase, reading: Reading, style: Style) -> List<Text> {
  if style.symbol is some(symbol) { return with_symbol(phrase, reading, symbol) }
  if style is :neutral | :mixed and neutral_term(phrase, reading) is some(term) {
    return with_term(phrase, reading, term)
  }

  // In place of a missing term, the mixed style writes paired words, and the neutral suggests them.
  paired(phrase, reading)
}

// Written or suggested, the mixed style's terms are the neutral style's, and its pairs are the pair
// style's.
pub proof fn mixed_has_no_wording_of_its_own(phrase: Phrase, reading: Reading) {
  claim wording(phrase, reading, :mixed) == wording(phrase, reading, :neutral)
  claim if neutral_term(phrase, reading) is none {
    wording(phrase, reading, :mixed) == wording(phrase, reading, :pair)
  }
}

// Words a pronoun, an article or an adjective that has no noun.
pub fn stray_wording(word: Word, genders: Genders, style: Style) -> Text {
  if style.symbol is some(symbol) { return word.text.replace("*", symbol) }
  conjunction = if speaks_of_both(modifiers.determiner(word.key)) { "und" } else { "oder" }
  cased_like(word, "{genders.feminine} {conjunction} {genders.masculine}")
}

// Returns none if the word list has no term that can stand here.
pub fn neutral_term(phrase: Phrase, reading: Reading) -> NeutralTerm? {
  term = try phrase.noun.entry.neutral

  // "Studierende" has a gender again in the singular.
  if term.noun.forms is :adjectival(_) and reading.inflection.number == :singular { return none }
  if term.adjective is not none and phrase.noun.is_compound() { none } else { term }
}

// A word that has a mark keeps its author's spelling. An article or an adjective that has only one
// gender gets the other.
fn with_symbol(phrase: Phrase, reading: Reading, symbol: Str) -> List<Text> {
  var texts = phrase.words.map(word => word.text)
  for i, modifier in phrase.modifiers {
    word = phrase.words[i]
    if reading.is_bare or word.is_marked() { continue }
    masculine = form_of(modifier, :masculine, reading.inflection)
    feminine = form_of(modifier, :feminine, reading.inflection)
    texts[i] = cased_like(word, modifiers.abbreviate(masculine, feminine))
  }

  texts.map(text => text.replace("*", symbol))
}

// A singular repeats its modifiers, as in "die neue Ärztin oder der neue Arzt". It's joined by
// "oder" so that the verb can stay as it is, but "jede" and "kein" speak of both, and take "und".
fn paired(phrase: Phrase, reading: Reading) -> List<Text> {
  noun = phrase.noun
  feminine = noun.with_head(noun.entry.feminine, reading.inflection)
  masculine = noun.with_head(noun.entry.masculine, reading.inflection)
  is_plural = reading.inflection.number == :plural
  means_both = not reading.is_bare and speaks_of_both(phrase.modifiers.first())

  var text = if noun.tail.is_empty() { feminine } else { "{feminine}-" }
  text.add(if is_plural or means_both { " und " } else { " oder " })
  if not (is_plural or reading.is_bare) { text.add(repeated_modifiers(phrase, reading.inflection)) }
  text.add("{masculine}{noun.tail}")
  with_noun(phrase, reading, :feminine, text)
}

fn speaks_of_both(determiner: Modifier?) -> Bool {
  determiner is some(:like_dieser("jed") | :like_ein("kein"))
}

fn with_term(phrase: Phrase, reading: Reading, term: NeutralTerm) -> List<Text> {
  var text = "{phrase.noun.with_head(term.noun, reading.inflection)}{phrase.noun.tail}"
  if term.adjective is some(stem) {
    text = "{stem}{adjective_ending(term.noun.gender, reading.inflection)} {text}"
    if phrase.noun_word().starts_sentence() { text = capitalized(text) }
  }

  with_noun(phrase, reading, term.noun.gender, text)
}

// Returns the masculine modifiers, with a space after each.
fn repeated_modifiers(phrase: Phrase, inflection: Inflection) -> Text {
  var text = ""
  for i, modifier in phrase.modifiers {
    word = phrase.words[i]
    form = form_of(modifier, :masculine, inflection)
    keeps_capital = match modifier {
      :like_ein("ihr") => true  // It's the polite form.
      :adjective(_) => not word.starts_sentence()
      else => false
    }

    text.add(if keeps_capital { cased_like(word, form) } else { form })
    text.add(phrase.words[i + 1].separator())
  }

  text
}

// Puts `text` in the noun's place, and makes the modifiers agree with `gender`.
fn with_noun(phrase: Phrase, reading: Reading, gender: Gender, text: Str) -> List<Text> {
  modifier_texts = List.filled_by(phrase.modifiers.size, i => {
    word = phrase.words[i]
    if reading.is_bare { return word.text }
    cased_like(word, form_of(phrase.modifiers[i], gender, reading.inflection))
  })

  is_shouted = is_all_capitals(phrase.noun_word().text)
  modifier_texts + [if is_shouted { unicode.upper(text) } else { text }]
}

fn form_of(modifier: Modifier, gender: Gender, inflection: Inflection) -> Text {
  modifier.form(gender, inflection) else panic("a reading agrees with every modifier")
}

fn cased_like(word: Word, form: Str) -> Text {
  if form == word.key { return word.text }
  if is_all_capitals(word.text) { return unicode.upper(form) }
  if is_capitalized(word.text) { capitalized(form) } else { form }
}
