// Recognizes an inclusive personal noun in a word, by the word list.
import unicode
import ./characters { is_capitalized, uncapitalized }
import ./grammar { Forms, Inflection, Noun, Number, all_inflections }
import ./modifiers
import ./word_list { Entry, WordList, feminine_noun }
import ./words { Word }

pub type Recognition =
  | listed
  | unlisted   // It only looks like an inclusive form, and its entry is a guess.
  | irregular  // It has an odd mark, or lacks its capital letter.

// "Grundschullehrer*innenbildung" has the prefix "Grundschul", the head "lehrer" and the tail
// "bildung".
pub data PersonalNoun {
  entry: Entry,
  prefix: Text,
  head: Text,
  tail: Text,
  inflections: List<Inflection>,  // These are the ones that its spelling allows.
  recognition: Recognition,
}

// "Ex-" and "Amts" are prefixes, but one or two letters are more likely to be a coincidence.
const shortest_prefix = 3

pub fn recognize(word: Word, list: WordList) -> PersonalNoun? {
  (left, some(right)) = word.text.cut_last('*') else return none
  (numbers, tail) = read_ending(right) else return recognize_adjectival(word, list)
  has_capital = word.text != word.key
  is_regular = not word.has_odd_mark and (has_capital or not tail.is_empty() or word.gap == :joined)

  // "Schüler*innenvertreter*in" is only known if both of its nouns are.
  if left.split('*').all(part => find_head(part, list) is not none)
      and find_head(left, list) is some((at, entry)) {
    head = left[at..]
    inflections = inflections_before_mark(head, entry, numbers)
    if not inflections.is_empty() {
      recognition: Recognition = if is_regular { :listed } else { :irregular }
      return PersonalNoun { entry, prefix: left[..at], head, tail, inflections, recognition }
    }
  }

  // These are ordinary text, as "außen/innen" and "check_in" are.
  if not has_capital and (word.source.has('/') or word.has_odd_mark) { return none }

  PersonalNoun {
    entry: guess_entry(left),
    prefix: "",
    head: left,
    tail,
    inflections: all_inflections.filter(inflection => numbers.has(inflection.number)),
    recognition: :unlisted,
  }
}

// Recognizes a noun such as "Vorsitzende*r". It needs no mark of its own in "der*die Vorsitzende".
pub fn recognize_adjectival(word: Word, list: WordList) -> PersonalNoun? {
  if not is_capitalized(word.text) or modifiers.determiner(word.key) is not none { return none }
  if word.is_marked() and modifiers.genders(word.key)?.is_pronoun != false { return none }

  left = word.text.cut('*').0
  if find_head(left, list) is some((at, entry)) and entry.feminine.forms is :adjectival(_) {
    return adjectival(word, left[..at], left[at..], entry, :listed)
  }

  // "Seite/n" offers a choice of number, and not of gender.
  if not word.is_marked() or (word.source.has('/') and not word.key.ends_with("*r")) { return none }

  stem = left.first_chars((try modifiers.adjective_stem(word.key)).char_count())
  entry = Entry {
    masculine: Noun { gender: :masculine, forms: :adjectival(stem) },
    feminine: Noun { gender: :feminine, forms: :adjectival(stem) },
    neutral: none,
  }

  adjectival(word, "", left, entry, :unlisted)
}

fn adjectival(
  word: Word,
  prefix: Str,
  head: Str,
  entry: Entry,
  recognition: Recognition,
) -> PersonalNoun? {
  inflections = all_inflections.filter(inflection => {
    masculine = unicode.lower_simple("{prefix}{entry.masculine.form(inflection)}")
    feminine = unicode.lower_simple("{prefix}{entry.feminine.form(inflection)}")

    // Writers often add a mark that isn't needed, as in "der*die Vorsitzende*r".
    inflection.number == :singular
      and (modifiers.stands_for(word.key, masculine, feminine)
        or (word.is_marked() and masculine == feminine))
  })

  if inflections.is_empty() { return none }
  PersonalNoun { entry, prefix, head, tail: "", inflections, recognition }
}

pub fn PersonalNoun.is_compound(self) -> Bool { not (@prefix.is_empty() and @tail.is_empty()) }

// Tests whether the masculine's plural may be unable to start this compound. One in -e or -s seldom
// can, so there's "Anwaltsbüro" and "Chefsache", but also "Ärztekammer".
pub fn PersonalNoun.needs_other_stem(self) -> Bool {
  :regular(_, _, plural) = @entry.masculine.forms else return false
  has_own_hyphen = @tail.starts_with("-") and @tail != "-"
  not (@tail.is_empty() or has_own_hyphen)
    and (plural.ends_with("s") or (plural.ends_with("e") and not plural.ends_with("rzte")))
}

// Spells the word as far as its tail, with `noun` in place of its head.
pub fn PersonalNoun.with_head(self, noun: Noun, inflection: Inflection) -> Text {
  form = noun.form(inflection)
  is_capital = is_capitalized(@head) or not @is_compound()
  "{@prefix}{if is_capital { form } else { uncapitalized(form) }}"
}

// Returns the numbers that the text after a mark allows, and the rest of the compound.
fn read_ending(ending: Str) -> (List<Number>, Str)? {
  lower = ending.lower_ascii()
  if lower == "in(nen)" { return ([:singular, :plural], "") }
  if lower.starts_with("innen") { return ([:plural], ending["innen".size..]) }
  if lower.cut('-').0 == "in" { return ([:singular], ending["in".size..]) }
  none
}

// Finds the longest listed noun that the text ends with, and where it starts.
fn find_head(text: Str, list: WordList) -> (Size, read Entry)? {
  for at in max(text.size - list.longest_key, 0)..text.size {
    if not text.is_boundary(at) { continue }
    key = unicode.lower(text[at..])
    entry = list.find(key) else continue
    prefix = text[..at]
    if at == 0 or prefix.ends_with("-") { return (at, entry) }

    // The umlaut has to agree, or "Demokrat*in" would be a kind of "Rätin".
    if prefix.char_count() >= shortest_prefix and key.starts_with(entry.stem()) {
      return (at, entry)
    }
  }

  none
}

// Writers put the mark after the feminine's stem, as in "Ärzt*innen", or after the masculine's
// nominative, as in "Ärzte*innen", whatever the case. Only an ending such as "Ärzten" shows one.
fn inflections_before_mark(head: Str, entry: Entry, numbers: [Number]) -> List<Inflection> {
  if entry.feminine.forms is :adjectival(_) { return [] }
  possible = all_inflections.filter(inflection => numbers.has(inflection.number))
  if unicode.equals_no_case(head, entry.stem()) { return possible }

  spelled = possible.filter(next => unicode.equals_no_case(head, entry.masculine.form(next)))

  // The plural of "die Beamten" has a case ending, unlike "Beamte".
  is_nominative = spelled.any(next => {
    next.case == :nominative and (next.number == :singular or next.declension == :strong)
  })

  if is_nominative { possible } else { spelled }
}

// This is only ever used for a suggestion.
fn guess_entry(stem: Str) -> Entry {
  forms: Forms = if stem.ends_with("er") {
    :regular(stem, "{stem}s", stem)
  } else if stem.ends_with("eur") or stem.ends_with("är") {
    :regular(stem, "{stem}s", "{stem}e")
  } else if stem.ends_with("or") {
    :regular(stem, "{stem}s", "{stem}en")
  } else {
    :regular(stem, "{stem}en", "{stem}en")
  }

  Entry {
    masculine: Noun { gender: :masculine, forms },
    feminine: feminine_noun("{stem}in"),
    neutral: none,
  }
}
