// Decides whether a phrase is rewritten, or left for a person to review.
import ./characters { is_capitalized }
import ./modifiers
import ./phrases { Phrase, Reading }
import ./shields { Shield }
import ./styles { Style, wording }
import ./words { Word }

pub table Doubt     | message: Str {
  open_case         | "the case can't be settled"
  open_number       | "the number can't be settled"
  unlisted          | "the noun isn't in the word list"
  irregular         | "the noun has an unusual mark, or no capital letter"
  unclear_quotation | "this may be quoted, but the quotation's marks don't pair up"
  link_label        | "the link's definition would have to change too"
  address           | "this may be part of an address, or a space may be missing after it"
  unclear_start     | "the words before it may have to change too"
  awkward_compound  | "the compound may not work with another noun in it"
  unclear_footnote  | "the number after it may be a footnote's, or the rest of a compound"
  no_neutral_term   | "the word list has no neutral term for this form"
  pronoun           | "the pronoun after it may have to change too"
  no_noun           | "this doesn't clearly belong to a listed noun"
  bare_star         | "this has to stay as it is, but Markdown may take its star for emphasis"
}

// One way to word a phrase, and the readings that it's right for. `wording` has a text for each of
// the phrase's words, with bare stars. The editor sees it as a `report.PrintedSuggestion`.
pub data Suggestion { wording: List<Text>, readings: List<Reading> }

pub type Decision = rewrite(List<Text>) | review(Doubt, List<Suggestion>)

pub fn decide(phrase: Phrase, style: Style) -> Decision {
  // A phrase is only rewritten to a wording that's right for every reading.
  claim if result is :rewrite(chosen) {
    not phrase.readings.is_empty()
      and obstacle(phrase, style) is none
      and every reading in phrase.readings { wording(phrase, reading, style) == chosen }
  }

  // An open case or number doesn't stop it if the spelling is the same either way.
  claim if obstacle(phrase, style) is none
      and not phrase.readings.is_empty()
      and every reading in phrase.readings {
        wording(phrase, reading, style) == wording(phrase, phrase.readings[0], style)
      } {
    result is :rewrite(_)
  }

  // A phrase that may be quoted, or whose noun is only a guess, is never rewritten.
  claim if result is :rewrite(_) {
    phrase.noun.recognition == :listed and every word in phrase.words { word.shield == :open }
  }

  // A phrase that's left has a suggestion for every reading, and it names that reading.
  claim if result is :review(_, suggestions) {
    every reading in phrase.readings {
      any suggestion in suggestions {
        suggestion.wording == wording(phrase, reading, style) and suggestion.readings.has(reading)
      }
    }
  }

  // No suggestion names a reading that it's wrong for.
  claim if result is :review(_, suggestions) {
    every suggestion in suggestions {
      every reading in suggestion.readings {
        phrase.readings.has(reading) and suggestion.wording == wording(phrase, reading, style)
      }
    }
  }

  // Only the neutral style leaves a phrase for want of a term.
  claim if result is :review(:no_neutral_term, _) { style == :neutral }

  // A term that's only suggested in compounds is never written in one.
  claim if result is :rewrite(_) and style is :neutral | :mixed and phrase.noun.is_compound() {
    every reading in phrase.readings {
      styles.neutral_term(phrase, reading)?.forms_compounds != false
    }
  }

  wordings = phrase.readings.map(reading => wording(phrase, reading, style))
  doubt = obstacle(phrase, style)
  if doubt is none and wordings.first() is some(first) and wordings.all(other => other == first) {
    return :rewrite(first)
  }

  :review(doubt else what_is_open(phrase), suggest(phrase.readings, wordings))
}

// Whatever the neutral style rewrites, the mixed style rewrites to the same words.
pub proof fn mixed_keeps_neutral_rewrites(phrase: Phrase) {
  claim if decide(phrase, :neutral) returns neutral and decide(phrase, :mixed) returns mixed {
    if neutral is :rewrite(_) { mixed == neutral }
  }

  compare_obstacles(phrase)
}

// A phrase that has a term is never rewritten where the neutral style would leave it.
pub proof fn mixed_keeps_neutral_doubts(phrase: Phrase) {
  require every reading in phrase.readings { styles.neutral_term(phrase, reading) is not none }

  claim if decide(phrase, :neutral) returns neutral and decide(phrase, :mixed) returns mixed {
    if neutral is :review(doubt, _) { mixed is :review(mixed_doubt, _) and mixed_doubt == doubt }
  }

  compare_obstacles(phrase)
}

// A phrase that has no term is rewritten just if the pair style rewrites it, and to the same words.
pub proof fn mixed_pairs_the_rest(phrase: Phrase) {
  require every reading in phrase.readings { styles.neutral_term(phrase, reading) is none }

  claim if decide(phrase, :pair) returns pair and decide(phrase, :mixed) returns mixed {
    if pair is :rewrite(_) or mixed is :rewrite(_) { mixed == pair }
  }

  compare_obstacles(phrase)
}

proof fn compare_obstacles(phrase: Phrase) {
  claim if obstacle(phrase, :neutral) is none { obstacle(phrase, :mixed) is none }
  claim if every reading in phrase.readings { styles.neutral_term(phrase, reading) is not none } {
    obstacle(phrase, :mixed) == obstacle(phrase, :neutral)
  }

  claim if not phrase.readings.is_empty()
      and every reading in phrase.readings { styles.neutral_term(phrase, reading) is none } {
    obstacle(phrase, :mixed) == obstacle(phrase, :pair)
  }
}

// Decides about a marked pronoun, article or adjective that's in no phrase. Returns none for any
// other word.
pub fn decide_stray(word: Word, style: Style) -> Decision? {
  // Only a symbol is ever changed unasked, and never in a word that may be quoted.
  claim if result is some(:rewrite(_)) { word.shield == :open and style.symbol is not none }
  claim if result is some(:review(_, suggestions)) { not suggestions.is_empty() }

  genders = try modifiers.genders(word.key)
  is_determiner = modifiers.determiner(word.key) is not none
  if is_capitalized(word.text) and not (genders.is_pronoun or is_determiner) { return none }

  // A slash may offer a choice of number, as in "der/die Vertrag/Verträge", and an adjective's star
  // may close emphasis, as in "*neue*n".
  is_inclusive = genders.is_pronoun or (is_determiner and not word.source.has('/'))
  text = styles.stray_wording(word, genders, style)
  if word.shield == :open and is_inclusive and style.symbol is not none { return :rewrite([text]) }

  :review(doubt_about(word.shield) else :no_noun, [Suggestion { wording: [text], readings: [] }])
}

// Returns what stops a phrase from being rewritten even if its case and number are settled.
fn obstacle(phrase: Phrase, style: Style) -> Doubt? {
  noun = phrase.noun
  for word in phrase.words {
    if doubt_about(word.shield) is some(doubt) { return doubt }
  }

  if noun.recognition == :unlisted { return :unlisted }
  if noun.recognition == :irregular { return :irregular }
  if style.symbol is not none { return none }

  is_derived = ["schaft", "tum"].any(suffix => noun.tail.lower_ascii().starts_with(suffix))
  if noun.prefix.has('*') or is_derived or phrase.is_in_split_compound { return :awkward_compound }
  if phrase.has_unclear_footnote { return :unclear_footnote }
  if phrase.may_start_earlier { return :unclear_start }
  if style == :pair { pair_obstacle(phrase) } else { neutral_obstacle(phrase, style) }
}

table doubt_about(shield: Shield) -> Doubt? {
  :open    => none
  :label   => :link_label
  :address => :address
  else     => :unclear_quotation
}

fn pair_obstacle(phrase: Phrase) -> Doubt? {
  if phrase.noun.needs_other_stem() { :awkward_compound } else { none }
}

// A missing term stops the neutral style, while the mixed style goes on to paired words.
fn neutral_obstacle(phrase: Phrase, style: Style) -> Doubt? {
  var lacks_term = false
  for reading in phrase.readings {
    term = styles.neutral_term(phrase, reading) else {
      if style == :neutral { return :no_neutral_term }
      lacks_term = true
      continue
    }

    // "Arbeitskraft" can stand for "Arbeiter*in", but there's no "Mitarbeitskraft".
    if phrase.noun.is_compound() and not term.forms_compounds { return :awkward_compound }
  }

  if lacks_term { return pair_obstacle(phrase) }
  if phrase.may_have_pronoun { :pronoun } else { none }
}

fn what_is_open(phrase: Phrase) -> Doubt {
  singulars = phrase.readings.count(reading => reading.inflection.number == :singular)
  if 0 < singulars < phrase.readings.size { :open_number } else { :open_case }
}

// Puts together the readings that have the same wording.
fn suggest(readings: [Reading], wordings: [List<Text>]) -> List<Suggestion> {
  require readings.size == wordings.size
  claim every i, texts in wordings {
    any suggestion in result {
      suggestion.wording == texts and suggestion.readings.has(readings[i])
    }
  }

  claim every suggestion in result {
    every reading in suggestion.readings {
      any i, texts in wordings { texts == suggestion.wording and readings[i] == reading }
    }
  }

  var suggestions = List<Suggestion>()
  for i, texts in wordings {
    // A suggestion is complete from the start, with the later readings too.
    invariant every suggestion in suggestions {
      every j, other in wordings {
        if other == suggestion.wording { suggestion.readings.has(readings[j]) }
      }
    }

    invariant every j in 0..i {
      any suggestion in suggestions { suggestion.wording == wordings[j] }
    }

    if suggestions.any(suggestion => suggestion.wording == texts) { continue }
    var same = List<Reading>()
    for j in i..wordings.size {
      if wordings[j] == texts { same.push(readings[j]) }
    }

    suggestions.push(Suggestion { wording: texts, readings: same })
  }

  suggestions
}
