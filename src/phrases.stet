// Finds the words that belong to a noun, and every case and number that the phrase could have.
// An extra reading only sends a phrase to review, but a missing one can spoil a sentence.
import ./asides { is_aside }
import ./characters { is_all_capitals, is_capitalized }
import ./conjunctions
import ./cues
import ./grammar { Inflection }
import ./modifiers { Modifier }
import ./nouns { PersonalNoun }
import ./word_list { WordList }
import ./words { Word, reach }

// In a bare reading, the words before the noun aren't its own, as in "Ämter, die Bürger*innen
// helfen".
pub data Reading { inflection: Inflection, is_bare: Bool }

pub data Phrase {
  words: [Word],              // The noun is the last.
  modifiers: List<Modifier>,  // There's one for each of the other words.
  noun: PersonalNoun,
  readings: List<Reading>,
  may_start_earlier: Bool,     // Words before it might have to change along with the noun.
  may_have_pronoun: Bool,      // It's a singular, and a relative pronoun may follow it.
  is_in_split_compound: Bool,  // The noun's word goes on beyond markup or a quotation mark.
  has_unclear_footnote: Bool,  // What follows the noun may or may not be a footnote, as "1a" may.
}

pub fn Phrase.noun_word(self) -> read Word { @words[@words.size - 1] }

// Returns the inclusive phrase that ends with `all_words[at]`, if there is one.
pub fn find(all_words: [Word], at: Size, list: WordList) -> Phrase? {
  claim if result is some(found) {
    1 <= found.words.size <= at + 1 and found.words == all_words[at + 1 - found.words.size..at + 1]
  }

  // With no reading there would be nothing to suggest, and the phrase wouldn't be listed.
  claim if result is some(found) { not found.readings.is_empty() }

  // No marked noun is passed over.
  claim if all_words[at].is_marked() and nouns.recognize(all_words[at], list) is not none {
    result is not none
  }

  if all_words[at].is_marked() {
    return read_phrase(all_words, at, try nouns.recognize(all_words[at], list))
  }

  if not all_words[..at].last_items(reach).any(word => word.is_marked()) { return none }

  // "Vorsitzende" is an adjective in "der*die Vorsitzende Richter".
  if all_words.get(at + 1) is some(next) and next.gap == :space and is_capitalized(next.text) {
    return none
  }

  phrase = read_phrase(all_words, at, try nouns.recognize_adjectival(all_words[at], list))
  if phrase.words.any(word => word.is_marked()) { phrase } else { none }
}

fn read_phrase(all_words: [Word], at: Size, noun: PersonalNoun) -> Phrase {
  from all_words

  (start, readings) = settle(all_words, at, noun)
  may_be_singular = noun.tail.is_empty() and noun.inflections[0].number == :singular
  Phrase {
    words: all_words[start..at + 1],
    modifiers: all_words[start..at].map(word => modifier_of(word)),
    noun,
    readings,
    may_start_earlier: shares_its_head(all_words[..at])
      or (may_be_singular and may_lack_modifiers(all_words, start, at)),
    may_have_pronoun: may_be_singular and precedes_relative_clause(all_words, at),
    is_in_split_compound: all_words[at].gap == :joined or is_joined_to_next(all_words, at),
    has_unclear_footnote: noun.tail.is_empty()
      and not all_words[at].footnote_digits().bytes.all(byte => byte.is_digit()),
  }
}

fn is_joined_to_next(all_words: [Word], at: Size) -> Bool {
  all_words[at].goes_on or all_words.get(at + 1)?.gap == :joined
}

// Returns where the phrase starts, and its readings.
fn settle(all_words: [Word], at: Size, noun: PersonalNoun) -> (Size, List<Reading>) {
  if not noun.tail.is_empty() or is_joined_to_next(all_words, at) {
    // Within a compound the noun isn't declined, and "Studierenden-" has its weak form.
    inflection = Inflection { ..noun.inflections[0], case: :nominative, declension: :weak }
    return (at, [Reading { inflection, is_bare: true }])
  }

  start = find_start(all_words, at)
  has_one_number = noun.inflections.all(next => next.number == noun.inflections[0].number)
  has_twin = noun.inflections[0].number == :singular and follows_twin(all_words, start)
  if start < at and has_one_number and not has_twin {
    var readings = agreeing_readings(all_words, start, at, noun)
    if not readings.is_empty() {
      if may_be_unrelated(all_words, start, at, readings) {
        readings.append(bare_readings(all_words, at, noun))
      }

      return (start, readings)
    }
  }

  // An article that's out of reach could call for any form.
  if noun.inflections[0].number == :singular and may_lack_modifiers(all_words, at, at) {
    return (at, noun.inflections.map(inflection => Reading { inflection, is_bare: true }))
  }

  (at, bare_readings(all_words, at, noun))
}

// Goes back to the determiner or the preposition, or else to the first word that's surely an
// adjective.
fn find_start(all_words: [Word], noun_at: Size) -> Size {
  var start = noun_at
  for at in reverse max(noun_at - reach, 0)..noun_at {
    word = all_words[at]
    next = all_words[at + 1]
    is_before_adjective =
      at + 1 < noun_at and (can_be_adjective(next) or cues.is_degree_adverb(next))

    // "Vorsitzende*r" is a noun in "als Vorsitzende*r und neue*r Leiter*in".
    can_list = can_be_adjective(word) and (word.starts_sentence() or not is_capitalized(word.text))
    is_listing =
      next.gap == :comma and is_before_adjective and can_list and cues.is_surely_adjective(word)

    // A footnote's number ends a phrase, or it would be left in the middle of the new wording.
    is_adjacent = next.gap == :space and word.footnote.is_empty()
    if word.shield != :open or not (is_adjacent or is_listing) { break }
    if conjunctions.joins(next) and not can_list { break }
    if is_determiner(word) {
      return if is_listing { start } else { at }
    }

    if cues.is_preposition(word) { return at + 1 }

    if can_be_adjective(word) {
      if cues.is_surely_adjective(word) { start = at }
      continue
    }

    is_filler = cues.is_numeral(word)
      or (conjunctions.joins(word) and is_before_adjective)
      or (cues.is_degree_adverb(word) and at + 1 < noun_at)
    if not is_filler { break }
    if cues.is_degree_adverb(word) and start == at + 1 { start = at }
  }

  start
}

// Tests whether the determiner at `at` follows one for the other gender, as in "der / die" and "für
// den neuen oder für die neue". Neither can be changed without the other.
fn follows_twin(all_words: [Word], at: Size) -> Bool {
  determiner = modifiers.determiner(all_words[at].key) else return false
  if all_words[at].is_marked() { return false }

  var end = if cues.follows_preposition(all_words, at) { at - 1 } else { at }
  if all_words[end].gap != :paragraph and conjunctions.find(all_words[..end]) is some(conjunction) {
    end = conjunction
  } else if all_words[end].gap is not :other | :joined {
    return false
  }

  for i in reverse max(end - reach, 0)..end {
    if all_words[i + 1].gap == :paragraph { break }
    if modifiers.determiner(all_words[i].key) is some(other) {
      return other == determiner or other is :contraction(_, _) or determiner is :contraction(_, _)
    }

    if not can_be_adjective(all_words[i]) { break }
  }

  false
}

// A word with a capital is taken for a noun, unless something else explains the capital.
fn can_be_adjective(word: Word) -> Bool {
  cues.looks_like_adjective(word)
    and (not is_capitalized(word.text)
      or word.is_marked()
      or ((word.starts_sentence() or is_all_capitals(word.text))
        and cues.is_surely_adjective(word)))
}

fn modifier_of(word: Word) -> Modifier {
  if modifiers.determiner(word.key) is some(determiner) { return determiner }
  if can_be_adjective(word) and modifiers.adjective(word.key) is some(adjective) {
    return adjective
  }

  :fixed(word.key)
}

fn agreeing_readings(
  all_words: [Word],
  start: Size,
  at: Size,
  noun: PersonalNoun,
) -> List<Reading> {
  phrase_modifiers = all_words[start..at].map(word => modifier_of(word))
  cases = cues.governed_cases(all_words[..start], all_words[start])

  // With no determiner or preposition in sight, there may be a determiner further back, as in "die
  // für Sie zuständigen Berater*innen".
  must_be_strong = phrase_modifiers[0] is :adjective(_) | :fixed(_)
    and (cases is not none
      or (noun.inflections[0].number == :singular and not may_lack_modifiers(all_words, start, at)))

  noun.inflections
    .filter(inflection => {
      (cases?.has(inflection.case) else true)
        and (inflection.declension == :strong or not must_be_strong)
        and every i in 0..phrase_modifiers.size {
          is_last = i == phrase_modifiers.size - 1
          agrees(all_words[start + i], phrase_modifiers[i], inflection, is_last)
        }
    })
    .map(inflection => Reading { inflection, is_bare: false })
}

fn agrees(word: Word, modifier: Modifier, inflection: Inflection, is_last: Bool) -> Bool {
  // In "mit 25 Lehrer*in werden", the number doesn't count the noun.
  if inflection.number == :singular and cues.is_numeral(word) and word.key != "1" { return false }

  // In "ein*e besser bezahlte*r", "besser" mustn't be taken for a masculine, and then be declined.
  may_be_adverb = modifier is :adjective(_) and not is_last and not cues.is_surely_adjective(word)
  modifier.fits(word.key, inflection)
    and not (may_be_adverb
      and modifier.form(:masculine, inflection) != modifier.form(:feminine, inflection))
}

fn bare_readings(all_words: [Word], at: Size, noun: PersonalNoun) -> List<Reading> {
  cases = if precedes_participle(all_words, at) {
    none
  } else {
    cues.governed_cases(all_words[..at], all_words[at])
  }

  // German has no genitive without a determiner or an adjective, but one such as "kluger" in
  // "Rechte kluger Bürger*innen" may not have been recognized.
  may_have_adjective = at > 0
    and all_words[at].gap == :space
    and can_be_adjective(all_words[at - 1])
    and all_words[at - 1].key.ends_with("er")

  likely = noun.inflections.filter(inflection => {
    inflection.declension == :strong
      and (inflection.case != :genitive or (may_have_adjective and inflection.number == :plural))
      and (cases?.has(inflection.case) else true)
  })

  inflections = if likely.is_empty() { noun.inflections } else { likely }
  inflections.map(inflection => Reading { inflection, is_bare: true })
}

// Tests whether the words from `start` might only agree with the noun by chance.
fn may_be_unrelated(all_words: [Word], start: Size, at: Size, readings: [Reading]) -> Bool {
  first = all_words[start]
  after_preposition = cues.follows_preposition(all_words, start)
  opener = if after_preposition { start - 1 } else { start }
  after_determiner =
    opener > 0 and all_words[opener].gap == :space and is_determiner(all_words[opener - 1])

  is_plural = readings[0].inflection.number == :plural
  may_be_relative = modifier_of(first) is :definite | :like_dieser("welch")
    and find_clause_start(all_words, start) is some(clause_start)
    and (is_plural or may_be_relative_before_singular(all_words[..clause_start], first, readings))

  // "das meinen Bürger*innen", "zum einen Lehrer*in"
  may_be_other_word = not after_preposition
    and (first.key is "meinen" | "ihr" | "sein" or (first.key == "einen" and after_determiner))

  // "den für alle zuständigen Berater*innen"
  may_be_attribute = after_preposition and after_determiner and can_be_adjective(all_words[at - 1])

  // "am liebsten Lehrer*in", "unter anderem Lehrer*in"
  may_be_idiom = not is_plural
    and modifier_of(first) is :contraction(_, _) | :adjective(_)
    and modifier_of(all_words[at - 1]) is :adjective(_)
    and not all_words[start..at].any(word => word.is_marked())

  // "mit an die 300 Lehrer*innen"
  may_be_estimate = is_plural and any end in start..=at { cues.ends_in_estimate(all_words[..end]) }

  may_be_relative
    or may_be_estimate
    or may_be_other_word
    or may_be_attribute
    or may_be_idiom
    or precedes_participle(all_words, at)
    or any i in start..at { may_be_verb(all_words, start, i, at) }
}

// Returns the position of the word after the comma, if a relative pronoun could stand at `at`.
fn find_clause_start(all_words: [Word], at: Size) -> Size? {
  has_preposition =
    at > 0 and all_words[at].gap == :space and cues.can_precede_relative(all_words[at - 1])
  opener = if has_preposition { at - 1 } else { at }
  if cues.starts_infinitive(all_words[opener..]) { return none }
  start = asides.skip_back(all_words, opener, most: reach)
  start + try all_words[start..opener + 1].find_last_where(word => word.gap == :comma)
}

// "die Ärzt*in ist", "ein Land, in dem Ärzt*in ein Beruf ist". In the other cases, an article with
// a mark is taken for the noun's own, as in a list, unless it follows a word such as "jemand".
fn may_be_relative_before_singular(before: [Word], article: Word, readings: [Reading]) -> Bool {
  if readings.any(next => next.inflection.case == :nominative) { return true }
  if readings.all(next => next.inflection.case == :genitive) { return false }
  previous = before.last() else return false
  not article.is_marked()
    or previous.key.starts_with("jemand")
    or previous.key.starts_with("niemand")
    or (previous.is_marked() and is_determiner(previous))
    or modifiers.genders(previous.key)?.is_pronoun == true
}

// Tests whether the word at `i`, in the phrase from `start` to `noun_at`, could be a verb. For
// that, the words before it have to be a phrase by themselves.
fn may_be_verb(all_words: [Word], start: Size, i: Size, noun_at: Size) -> Bool {
  word = all_words[i]
  after_preposition = cues.follows_preposition(all_words, start)
  if i == start and not after_preposition { return cues.is_verb_lookalike(word) }
  if modifier_of(word) is not :adjective(_) or cues.is_surely_adjective(word) { return false }

  // "nach wie vor fehlen Bürger*innen"
  if i == start { return cues.may_close_phrase(all_words[..start]) }
  if i + 1 < noun_at and not word.key.ends_with("en") { return false }

  previous = all_words[i - 1]
  match modifier_of(previous) {
    // "Alle helfen Bürger*innen"
    :adjective(_) | :like_dieser(_) => true

    // "Aber den kennen Bürger*innen"
    :definite => previous.starts_sentence()
      or (not previous.is_marked() and cues.ends_in_opener(all_words[..i]))

    // "Mit 67 gehen Bürger*innen"
    :fixed(_) => cues.is_numeral(previous)
      and cues.ends_in_opener(all_words[..if after_preposition { start } else { start + 1 }])
    :like_ein(_) | :contraction(_, _) => false
  }
}

// In "mit Bürger*innen betreffenden Fragen", the noun is the participle's object.
fn precedes_participle(all_words: [Word], at: Size) -> Bool {
  next = asides.find_next(all_words, at, reach, word => is_aside(word)) else return false
  (first, participle) = (all_words[at + 1], all_words[next])

  // The punctuation in markup may not be the sentence's, as in "[Bürger*innen](a.html)".
  is_attached = if next == at + 1 {
    participle.gap == :space
  } else {
    (first.gap == :space or first.shield == :markup) and participle.gap is :space | :other
  }

  is_attached and not is_capitalized(participle.text) and cues.is_present_participle(participle)
}

// In "Haus- und Zahnärzt*innen", the first word borrows its head from the noun.
fn shares_its_head(before: [Word]) -> Bool {
  end = conjunctions.find(before) else before.size
  before[..end].last() is some(first) and first.key.ends_with("-")
}

// Tests whether a singular may have an article or an adjective that wasn't found.
fn may_lack_modifiers(all_words: [Word], start: Size, at: Size) -> Bool {
  if has_clear_start(all_words, start, at) { return false }

  // "die für Sie zuständige Ärzt*in"
  all_words[start..at].any(word => can_be_adjective(word) and not word.is_marked())
    or may_be_modifier_before(all_words[start - 1], all_words[start])
    or may_have_earlier_article(all_words, start)
}

// Nothing more can belong to a phrase that has its determiner, starts a paragraph, or directly
// follows a preposition or "als".
fn has_clear_start(all_words: [Word], start: Size, at: Size) -> Bool {
  first = all_words[start]
  (start < at and is_determiner(first))
    or start == 0
    or first.gap == :paragraph
    or cues.governed_cases(all_words[..start], first) is not none
    or (all_words[start - 1].key == "als" and first.gap == :space)
}

// Tests whether the word right before a phrase's first may be a modifier that wasn't recognized.
fn may_be_modifier_before(previous: Word, first: Word) -> Bool {
  // "befähigte Ärzt*in", "ein „guter“ Ärzt*in"
  may_be_adjective = first.gap is :space | :other
    and (cues.looks_like_adjective(previous) or previous.shield != :open)

  // "Name d. Ärzt*in"
  is_short_article = previous.key == "d"

  // "geehrte(r) Ärzt*in"
  is_loose_ending = previous.key is "e" | "m" | "n" | "r" | "s" and previous.gap is :comma | :joined

  may_be_adjective or is_short_article or is_loose_ending
}

fn may_have_earlier_article(all_words: [Word], start: Size) -> Bool {
  first = all_words[start]

  // An article can be shared across a conjunction, as in "ein*e Ärzt*in oder Pfleger*in".
  if conjunctions.find_with_asides(all_words[..start]) is some(conjunction) {
    earlier = words_within_reach(all_words, conjunction)
    return may_lend_article(earlier.last_items(1), first) or has_spare_article(earlier)
  }

  // It can also be one unknown word away, as in "die stellv. Ärzt*in".
  earlier = words_within_reach(all_words, start)
  may_lend_article(earlier.last_items(2), first) or has_spare_article(earlier)
}

// Tests these neighbors of a phrase for an article, or for a marked noun that may share its own.
fn may_lend_article(neighbors: [Word], first: Word) -> Bool {
  nearest =
    neighbors.last_where(word => is_determiner(word) or may_be_marked_noun(word)) else return false
  is_determiner(nearest) or not first.starts_sentence()
}

// Tests for a marked article that no marked noun has taken, as in "ein*e im Team geübte*r".
fn has_spare_article(earlier: [Word]) -> Bool {
  for word in reverse earlier {
    if word.is_marked() and is_determiner(word) { return true }
    if may_be_marked_noun(word) { break }
  }

  false
}

fn is_determiner(word: Word) -> Bool { modifiers.determiner(word.key) is not none }

fn may_be_marked_noun(word: Word) -> Bool {
  word.is_marked() and (is_capitalized(word.text) or not can_be_adjective(word))
}

// Returns the last few words before the one at `end`, in the same paragraph.
fn words_within_reach(all_words: [Word], end: Size) -> [Word] {
  var start = end
  while start > max(end - reach, 0) and all_words[start].gap != :paragraph { start -= 1 }
  all_words[start..end]
}

// Tests whether the word at `at` may be followed by a relative clause.
fn precedes_relative_clause(all_words: [Word], at: Size) -> Bool {
  // A preposition may come first. A pronoun counts even if it's markup, which errs toward listing.
  next = asides.find_next(all_words, at, reach - 1, word => {
    (is_aside(word) or cues.can_precede_relative(word)) and not can_be_relative_pronoun(word)
  }) else return false

  can_be_relative_pronoun(all_words[next])
    and find_clause_start(all_words, next) is some(start)
    and start > at
}

fn can_be_relative_pronoun(word: Word) -> Bool {
  modifier_of(word) is :definite | :like_dieser("welch")
    or word.key.cut('*').0 is "dessen" | "deren"
}
