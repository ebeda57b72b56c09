// Goes through a text, and settles what's protected and what's to be done with each phrase.
import ./decisions { Decision }
import ./document { HouseRules }
import ./markup
import ./phrases
import ./quotations
import ./shields { Shield }
import ./words { Word }

// What's to be done with the words from `start` to before `end`.
pub data Ruling { start: Size, end: Size, decision: Decision }

pub data Analysis { words: List<Word>, protection: List<Shield>, rulings: List<Ruling> }

pub fn analyze(text: Str, rules: HouseRules) -> Analysis {
  from text

  claim result.protection.size == text.size and is_consistent(result)
  claim result.protection == find_protection(text, words.split(text), rules)
  claim result.words == words.split(text)
    .map(word => Word { ..word, shield: shields.of_word(result.protection, word.span) })
  claim result.rulings == rule_on_all(result.words, rules)

  var all_words = words.split(text)
  protection = find_protection(text, all_words, rules)
  for edit word in all_words { word.shield = shields.of_word(protection, word.span) }
  rulings = rule_on_all(all_words, rules)
  Analysis { words: all_words, protection, rulings }
}

// Returns a shield for each byte.
fn find_protection(text: Str, all_words: [Word], rules: HouseRules) -> List<Shield> {
  claim result.size == text.size

  // All that's found is protected.
  claim shields.covers(result, markup.find(text, rules.words))
  claim shields.covers(result, quotations.find(text, all_words, markup_shields(text, rules)))
  claim shields.covers(result, rules.titles.find(text, all_words, markup_shields(text, rules)))

  // Nothing else is.
  claim every at, shield in result {
    shield == :open
      or shields.comes_from(markup.find(text, rules.words), at, shield)
      or shields.comes_from(
        quotations.find(text, all_words, markup_shields(text, rules)),
        at,
        shield,
      )
      or shields.comes_from(
        rules.titles.find(text, all_words, markup_shields(text, rules)),
        at,
        shield,
      )
  }

  var protection = markup_shields(text, rules)
  quoted = quotations.find(text, all_words, protection)
  shields.cover(edit protection, quoted + rules.titles.find(text, all_words, protection))
  protection
}

fn markup_shields(text: Str, rules: HouseRules) -> List<Shield> {
  var protection = List.filled(text.size, Shield.open)
  shields.cover(edit protection, markup.find(text, rules.words))
  protection
}

// Returns the rulings in the text's order.
fn rule_on_all(all_words: [Word], rules: HouseRules) -> List<Ruling> {
  claim are_sound(all_words, result)
  claim every ruling in result { rule_on(all_words, ruling.end - 1, rules) == ruling }

  // No word is skipped.
  claim every at in 0..all_words.size {
    (any ruling in result { ruling.start <= at < ruling.end })
      or rule_on(all_words, at, rules) is none
  }

  // A phrase ends with its noun, so this goes backward, and no word gets into two phrases.
  var rulings = List<Ruling>(), end = all_words.size
  while end > 0 {
    invariant every i, ruling in rulings {
      end <= ruling.start
        and is_sound(all_words, ruling)
        and every j in 0..i { ruling.end <= rulings[j].start }
    }

    end -= 1
    ruling = rule_on(all_words, end, rules) else continue
    end = ruling.start
    rulings.push(ruling)
  }

  rulings.reverse()
  rulings
}

// Decides about the word at `at`, or the phrase that ends there.
fn rule_on(all_words: [Word], at: Size, rules: HouseRules) -> Ruling? {
  claim if result is some(ruling) { ruling.end == at + 1 and is_sound(all_words, ruling) }

  // Outside of protected text, every phrase and every stray article gets its decision.
  claim if all_words[at].shield is :quoted | :markup {
    result is none
  } else if phrases.find(all_words, at, rules.words) is some(phrase) {
    result is some(ruling)
      and phrase_of(all_words, ruling) == phrase.words
      and ruling.decision == decisions.decide(phrase, rules.style)
  } else {
    result?.decision == decisions.decide_stray(all_words[at], rules.style)
      and (result is none or result?.start == at)
  }

  if all_words[at].shield is :quoted | :markup { return none }
  end = at + 1
  if phrases.find(all_words, at, rules.words) is some(phrase) {
    return Ruling {
      start: end - phrase.words.size,
      end,
      decision: decisions.decide(phrase, rules.style),
    }
  }

  Ruling { start: at, end, decision: try decisions.decide_stray(all_words[at], rules.style) }
}

// Only unprotected words are rewritten, and a review has something to suggest.
spec fn is_sound(all_words: [Word], ruling: Ruling) -> Bool {
  ruling.start < ruling.end <= all_words.size and match ruling.decision {
    :rewrite(_) => every i in ruling.start..ruling.end { all_words[i].shield == :open }
    :review(_, suggestions) => not suggestions.is_empty()
  }
}

// Each ruling is sound, and ends before the next one starts.
spec fn are_sound(all_words: [Word], rulings: [Ruling]) -> Bool {
  every i, ruling in rulings {
    is_sound(all_words, ruling) and every j in 0..i { rulings[j].end <= ruling.start }
  }
}

// All that has to hold for the rulings to give edits that can be applied.
pub spec fn is_consistent(analysis: Analysis) -> Bool {
  words.are_in_order(analysis.words, analysis.protection.size)
    and are_sound(analysis.words, analysis.rulings)
    and every word in analysis.words {
      if word.shield == :open {
        every at in word.span.start..word.span.end { analysis.protection[at] == :open }
      }
    }
}

pub spec fn phrase_of(all_words: [Word], ruling: Ruling) -> [Word] {
  if ruling.start <= ruling.end <= all_words.size {
    all_words[ruling.start..ruling.end]
  } else {
    []
  }
}
