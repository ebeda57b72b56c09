// The words before a noun that agree with it, and the inclusive ways of writing them. All the words
// that go in and out of this module are in lower case.
import ./grammar { Gender, Inflection, adjective_ending, all_inflections, determiner_ending }

pub type Modifier =
  | definite
  | like_ein(stem: Text)
  | like_dieser(stem: Text)
  | contraction(masculine: Text, feminine: Text)
  | adjective(stem: Text)
  | fixed(word: Text)  // It isn't declined, as "zwei" and "sehr" aren't.

pub const contractions = [
  ("zum", "zur"),
  ("vom", "von der"),
  ("beim", "bei der"),
  ("im", "in der"),
  ("am", "an der"),
]

const ein_stems = ["ein", "irgendein", "kein", "mein", "dein", "sein", "ihr", "unser", "eur"]
const dieser_stems = ["dies", "jen", "jed", "welch", "manch", "all", "sämtlich"]

// Returns none if the word has no such form, or if adjectives aren't declined that way after it.
pub fn Modifier.form(self, gender: Gender, inflection: Inflection) -> Text? {
  ending = determiner_ending(inflection.number, inflection.case, gender)
  is_plural = inflection.number == :plural
  match self {
    :adjective(stem) => "{stem}{adjective_ending(gender, inflection)}"
    :fixed(word) => word
    :like_ein(stem) => {
      if inflection.declension != :mixed or (is_plural and stem is "ein" | "irgendein") {
        return none
      }

      is_bare = inflection.case is :nominative | :accusative and ending is "er" | "es"
      if not is_bare { "{stem}{ending}" } else if stem == "eur" { "euer" } else { stem }
    }
    _ if inflection.declension != :weak => none
    :like_dieser(stem) => {
      if stem == (if is_plural { "jed" } else { "all" }) { return none }
      "{stem}{ending}"
    }
    :contraction(masculine, feminine) => {
      if is_plural or inflection.case != :dative { return none }
      if gender == :feminine { feminine } else { masculine }
    }
    :definite => {
      if ending == "e" { return "die" }
      if ending == "es" and inflection.case != :genitive { "das" } else { "d{ending}" }
    }
  }
}

const determiners: Map<Text, Modifier> = index_determiners()

fn index_determiners() -> Map<Text, Modifier> {
  all = [Modifier.definite]
    + ein_stems.map(stem => Modifier.like_ein(stem))
    + dieser_stems.map(stem => Modifier.like_dieser(stem))
    + contractions.map(((masculine, feminine)) => Modifier.contraction(masculine, feminine))

  var by_form = Map<Text, Modifier>()
  for modifier in all {
    for inflection in all_inflections {
      for gender in Gender.all {
        if modifier.form(gender, inflection) is some(form) { by_form[form] = modifier }
      }
    }
  }

  by_form
}

// This and `adjective` go by the part before the mark, if the word has one.
pub fn determiner(key: Str) -> Modifier? { determiners.get(key.cut('*').0) }

// Any word with an adjective's ending counts here, even if it's really a verb.
pub fn adjective(key: Str) -> Modifier? { :adjective(try adjective_stem(key)) }

pub fn adjective_stem(key: Str) -> Str? {
  word = key.cut('*').0
  ending = try ["e", "en", "em", "er", "es"].first_where(ending => word.ends_with(ending))
  stem = word.trim_suffix(ending)
  if stem.size >= 3 { stem } else { none }
}

// Tests whether a word is a way of writing these two forms. One with no mark is either of them, and
// "eine*m" only spells out the masculine.
pub fn stands_for(key: Str, masculine: Str, feminine: Str) -> Bool {
  (left, some(right)) = key.cut('*') else return key == masculine or key == feminine
  masculine != feminine
    and ((left == masculine and leads_to(left, right, feminine))
      or (left == feminine and leads_to(left, right, masculine))
      or ("{left}{right}" == masculine and feminine.starts_with(left)))
}

// What follows a mark is a whole word ("der*die"), an added ending ("ein*e") or another ending
// ("einem*r").
fn leads_to(left: Str, right: Str, other: Str) -> Bool {
  right == other
    or "{left}{right}" == other
    or (left, right, other) is ("euer", "e", "eure")
    or (right.size <= 2
      and left.size == other.size
      and other.strip_suffix(right) is some(stem)
      and left.starts_with(stem))
}

pub fn Modifier.fits(self, key: Str, inflection: Inflection) -> Bool {
  masculine = @form(:masculine, inflection) else return false
  feminine = @form(:feminine, inflection) else return false
  stands_for(key, masculine, feminine)
}

// The short form of two words, with a star: "ein*e", "jede*r", "einem*r" or "der*die".
pub fn abbreviate(masculine: Str, feminine: Str) -> Text {
  if masculine == feminine { return masculine }
  if feminine.strip_prefix(masculine) is some(rest) { return "{masculine}*{rest}" }
  if masculine.strip_prefix(feminine) is some(rest) { return "{feminine}*{rest}" }

  shared = masculine.common_prefix(feminine)
  if shared.size > "de".size and shared.size == feminine.size - 1 {
    return "{masculine}*{feminine[shared.size..]}"
  }

  "{masculine}*{feminine}"
}

pub data Genders { masculine: Text, feminine: Text, is_pronoun: Bool }

const pronouns = [
  ("er", "sie"),
  ("ihn", "sie"),
  ("ihm", "ihr"),
  ("dessen", "deren"),
  ("derjenige", "diejenige"),
  ("sein", "ihr"),
  ("seine", "ihre"),
  ("seinem", "ihrem"),
  ("seinen", "ihren"),
  ("seiner", "ihrer"),
  ("seines", "ihres"),
]

// Spells out a marked pronoun, determiner or adjective. Returns none for any other word.
pub fn genders(key: Str) -> Genders? {
  if key.count("*") != 1 { return none }
  for (masculine, feminine) in pronouns {
    if key == "{masculine}*{feminine}" or key == "{feminine}*{masculine}" {
      return Genders { masculine, feminine, is_pronoun: true }
    }
  }

  for candidate in [determiner(key), adjective(key)] {
    modifier = candidate else continue
    inflection = all_inflections.first_where(next => modifier.fits(key, next)) else continue
    return Genders {
      masculine: try modifier.form(:masculine, inflection),
      feminine: try modifier.form(:feminine, inflection),
      is_pronoun: false,
    }
  }

  none
}
