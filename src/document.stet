// Rewrites a whole text. Nothing here reads or writes a file.
import ./decisions { Decision }
import ./edits { Edit }
import ./markup
import ./modifiers
import ./nouns
import ./phrases
import ./quotations
import ./report { Notice, Proposal }
import ./shields { Shield }
import ./stars
import ./styles { Style }
import ./titles { Titles }
import ./word_list { WordList }
import ./words { Word }

pub data HouseRules { words: WordList, titles: Titles, style: Style, escapes_stars: Bool }

pub data Rewritten { text: List<u8>, notices: List<Notice> }

type Draft { changes: List<Edit> = [], notices: List<Notice> = [] }

pub fn rewrite(text: Str, rules: HouseRules) -> Rewritten {
  var all_words = words.split(text)
  protection = find_protection(text, all_words, rules.titles)
  for edit word in all_words { word.shield = shields.strongest(protection, word.span) }

  // A phrase ends with its noun, so this goes backward, and no word gets into two phrases.
  var draft = Draft {}, end = all_words.size
  while end > 0 { end -= draft.handle(all_words, end - 1, rules) }

  draft.changes.sort_by_int(change => change.span.start)
  if rules.escapes_stars {
    unsafe_stars = stars.find_unsafe(text, draft.changes, protection)
    draft.notices.append(all_words.filter_map(word => quoted_star(word, unsafe_stars, rules.words)))
  }

  draft.notices.sort_by_int(notice => notice.at)
  Rewritten { text: edits.apply(text, draft.changes, protection), notices: draft.notices }
}

// Returns a shield for each byte.
fn find_protection(text: Str, all_words: [Word], protected: Titles) -> List<Shield> {
  var protection = List.filled(text.size, Shield.open)
  shields.cover(edit protection, markup.find(text))
  quoted = quotations.find(text, protection)
  shields.cover(edit protection, quoted + protected.find(all_words))
  protection
}

// Deals with the word at `at`, or the phrase that ends there, and returns how many words that was.
fn Draft.handle(edit self, text: [Word], at: Size, rules: HouseRules) -> Size {
  if text[at].shield is :quoted | :markup { return 1 }
  if phrases.find(text, at, rules.words) is some(phrase) {
    @carry_out(phrase.words, decisions.decide(phrase, rules.style), rules)
    return phrase.words.size
  }

  if decisions.decide_stray(text[at], rules.style) is some(decision) {
    @carry_out(text[at..at + 1], decision, rules)
  }

  1
}

fn Draft.carry_out(edit self, phrase: [Word], decision: Decision, rules: HouseRules) {
  match decision {
    :rewrite(wording) => for i, word in phrase {
      text = rules.written(word, wording[i])
      if text != word.source { @changes.push(Edit { span: word.span, text }) }
    }
    :review(doubt, suggestions) => {
      original = report.one_line(phrase, phrase.map(word => "{word.source}"))
      proposals = suggestions.map(suggestion => {
        texts = List.filled_by(phrase.size, i => rules.written(phrase[i], suggestion.wording[i]))
        Proposal { text: report.one_line(phrase, texts), readings: suggestion.readings }
      })

      // There's nothing to review if the phrase is already in the house style.
      if proposals.all(proposal => proposal.text == original) { return }
      @notices.push(Notice { at: phrase[0].span.start, phrase: original, doubt, proposals })
    }
  }
}

// A star in a quotation or a title can't be escaped here, so the writer is told about it.
fn quoted_star(word: Word, unsafe_stars: Set<Size>, list: WordList) -> Notice? {
  if word.shield != :quoted or not word.is_marked() or word.has_odd_mark { return none }
  if not any at in word.span.start..word.span.end { unsafe_stars.has(at) } { return none }
  if nouns.recognize(word, list) is none and modifiers.genders(word.key) is none { return none }

  proposal = Proposal { text: stars.escape(word.source.replace("\\*", "*")), readings: [] }
  Notice { at: word.span.start, phrase: word.source, doubt: :bare_star, proposals: [proposal] }
}

// A word that stays the same keeps its bytes, including any soft hyphens.
fn HouseRules.written(self, word: Word, wording: Str) -> Text {
  if wording == word.text and not word.is_marked() { return word.source }
  if @escapes_stars { stars.escape(wording) } else { wording }
}
