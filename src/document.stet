// Rewrites a whole text. Nothing here reads or writes a file.
import ./analyzer { Analysis, Ruling, analyze, is_consistent, phrase_of }
import ./decisions { Decision, Doubt, Suggestion }
import ./edits { Edit }
import ./modifiers
import ./nouns
import ./report { Notice, PrintedSuggestion }
import ./shields { Shield }
import ./stars
import ./styles { Style }
import ./titles { Titles }
import ./word_list { WordList }
import ./words { Word }

pub data HouseRules { words: WordList, titles: Titles, style: Style, escapes_stars: Bool }

pub data Rewritten { text: List<u8>, notices: List<Notice> }

// The edits for each phrase whose tick is used, by the position of its first word among the words.
pub type Chosen = Map<Size, List<Edit>>

type Draft { changes: List<Edit> = [], notices: List<Notice> = [] }

pub fn rewrite(text: Str, rules: HouseRules) -> Rewritten {
  claim if analyze(text, rules) returns analysis {
    is_written(text, analysis, Chosen(), rules, result)
  }

  write(text, analyze(text, rules), Chosen(), rules)
}

// Carries out the rulings and the editor's choices.
pub fn write(text: Str, analysis: Analysis, chosen: Chosen, rules: HouseRules) -> Rewritten {
  proved require is_consistent(analysis) and analysis.protection.size == text.size
  proved require are_confined(analysis, chosen)
  claim is_written(text, analysis, chosen, rules, result)

  var draft = make_draft(analysis, chosen, rules)
  if rules.escapes_stars {
    unsafe_stars = stars.find_unsafe(text, draft.changes, analysis.protection)
    for i, word in analysis.words {
      notice = quoted_star(word, unsafe_stars, rules.words) else continue
      if not chosen.has(i) { draft.notices.push(notice) }
    }
  }

  draft.notices.sort_by_int(notice => notice.at)
  Rewritten { text: edits.apply(text, draft.changes, analysis.protection), notices: draft.notices }
}

fn make_draft(analysis: Analysis, chosen: Chosen, rules: HouseRules) -> Draft {
  proved require is_consistent(analysis) and are_confined(analysis, chosen)
  claim edits.fit(result.changes, analysis.protection)
  claim rewords_just(analysis.words, analysis.rulings, chosen, result.changes, rules)
  claim spares_reviewed(analysis.words, analysis.rulings, chosen, result.changes)
  claim lists_reviewed(analysis.words, analysis.rulings, chosen, result.notices, rules)

  var draft = Draft {}
  for i, ruling in analysis.rulings {
    invariant rewords_just(analysis.words, analysis.rulings[..i], chosen, draft.changes, rules)

    // The new edits come after all the earlier ones, since both words and rulings are in order.
    invariant edits.fit(draft.changes, analysis.protection)

    if ruling.decision is :review(_, _) and chosen.get(ruling.start) is some(changes) {
      draft.changes.extend(changes)
    } else {
      draft.carry_out(analysis.words[ruling.start..ruling.end], ruling.decision, rules)
    }
  }

  draft
}

fn Draft.carry_out(edit self, phrase: [Word], decision: Decision, rules: HouseRules) {
  claim (old @changes).is_prefix_of(@changes) and (old @notices).is_prefix_of(@notices)

  // A phrase under review gets no edit, and is listed.
  claim if decision is :review(doubt, suggestions) {
    @changes == old @changes and is_listed(phrase, doubt, suggestions, @notices, rules)
  }

  // A rewritten phrase gets its wording, and each new edit replaces just one of its words.
  claim if decision is :rewrite(wording) {
    @notices == old @notices
      and is_reworded(phrase, wording, @changes, rules)
      and every change in @changes[(old @changes).size..] {
        is_edit_of(phrase, wording, change, rules)
      }
  }

  // The new edits are in the order of the words.
  claim if words.are_in_order(phrase, Int.max_value()) {
    are_apart(@changes[(old @changes).size..])
  }

  match decision {
    :rewrite(wording) => reword(edit @changes, phrase, wording, rules)
    :review(doubt, suggestions) => {
      original = source_line(phrase)
      printed = suggestions.map(suggestion => {
        PrintedSuggestion {
          text: rules.written_line(phrase, suggestion.wording),
          readings: suggestion.readings,
        }
      })

      // There's nothing to review if the phrase is already in the house style.
      if printed.all(next => next.text == original) { return }
      @notices.push(Notice {
        at: phrase[0].span.start,
        phrase: original,
        doubt,
        suggestions: printed,
      })
    }
  }
}

pub fn reword(edit changes: List<Edit>, phrase: [Word], wording: [Text], rules: HouseRules) {
  claim (old changes).is_prefix_of(changes) and is_reworded(phrase, wording, changes, rules)
  claim every change in changes[(old changes).size..] { is_edit_of(phrase, wording, change, rules) }
  claim if words.are_in_order(phrase, Int.max_value()) { are_apart(changes[(old changes).size..]) }

  for i, word in phrase {
    text = rules.written(word, wording[i])
    if text != word.source { changes.push(Edit { span: word.span, text }) }
  }
}

// A star in a quotation or a title can't be escaped here, so the writer is told about it.
fn quoted_star(word: Word, unsafe_stars: Set<Size>, list: WordList) -> Notice? {
  if word.shield != :quoted or not word.is_marked() or word.has_odd_mark { return none }
  if not any at in word.span.start..word.span.end { unsafe_stars.has(at) } { return none }
  if nouns.recognize(word, list) is none and modifiers.genders(word.key) is none { return none }

  escaped = PrintedSuggestion { text: stars.escape(stars.unescape(word.source)), readings: [] }
  Notice { at: word.span.start, phrase: word.source, doubt: :bare_star, suggestions: [escaped] }
}

// A word that stays the same keeps its bytes, including any soft hyphens.
fn HouseRules.written(self, word: Word, wording: Str) -> Text {
  claim result.bytes == spelling(word, wording, self)

  // In Markdown, no star that's written is taken for emphasis.
  claim if @escapes_stars and (word.is_marked() or wording != word.text) {
    stars.shown(result.bytes) == wording.bytes
  }

  if wording == word.text and not word.is_marked() { return word.source }
  if @escapes_stars { stars.escape(wording) } else { wording }
}

fn HouseRules.written_line(self, phrase: [Word], wording: [Text]) -> Text {
  claim result.bytes == suggested_line(phrase, wording, self, phrase.size)

  texts = List.filled_by(phrase.size, i => @written(phrase[i], wording[i]))
  report.one_line(phrase, texts)
}

fn source_line(phrase: [Word]) -> Text {
  claim result.bytes == original_line(phrase, phrase.size)

  report.one_line(phrase, phrase.map(word => "{word.source}"))
}

// The rest of this file is the terms that the claims above use.

// The output is the input with the words of the rewritten phrases replaced, and with the chosen
// edits. No edit touches protected text. Every other phrase under review is untouched, and is
// listed with each of its suggestions.
pub spec fn is_written(
  text: Str,
  analysis: Analysis,
  chosen: Chosen,
  rules: HouseRules,
  output: Rewritten,
) -> Bool {
  (any changes: List<Edit> {
    output.text == edits.edited(text.bytes, changes, text.size)
      and edits.fit(changes, analysis.protection)
      and rewords_just(analysis.words, analysis.rulings, chosen, changes, rules)
      and spares_reviewed(analysis.words, analysis.rulings, chosen, changes)
  }) and lists_reviewed(analysis.words, analysis.rulings, chosen, output.notices, rules)
}

// The edits that are chosen for a phrase stay within it, and off protected text.
pub spec fn are_confined(analysis: Analysis, chosen: Chosen) -> Bool {
  every ruling in analysis.rulings {
    if ruling.decision is :review(_, _) and chosen.get(ruling.start) is some(changes) {
      stay_within(phrase_of(analysis.words, ruling), changes, analysis.protection)
    }
  }
}

pub spec fn stay_within(phrase: [Word], changes: [Edit], protection: [Shield]) -> Bool {
  edits.fit(changes, protection) and every change in changes {
    phrase.size > 0
      and phrase[0].span.start <= change.span.start
      and change.span.end <= phrase[phrase.size - 1].span.end
  }
}

pub spec fn are_apart(changes: [Edit]) -> Bool {
  every i in 1..changes.size { changes[i - 1].span.end <= changes[i].span.start }
}

// Every rewritten or ticked phrase has its edits, and there are no others.
spec fn rewords_just(
  all_words: [Word],
  rulings: [Ruling],
  chosen: Chosen,
  changes: [Edit],
  rules: HouseRules,
) -> Bool {
  (every ruling in rulings {
    if ruling.decision is :rewrite(wording) {
      is_reworded(phrase_of(all_words, ruling), wording, changes, rules)
    } else if chosen.get(ruling.start) is some(wanted) {
      every change in wanted { changes.has(change) }
    }
  })
    and every change in changes {
      any ruling in rulings {
        match ruling.decision {
          :rewrite(wording) => is_edit_of(phrase_of(all_words, ruling), wording, change, rules)
          :review(_, _) => chosen.get(ruling.start) is some(wanted) and wanted.has(change)
        }
      }
    }
}

// No edit reaches into a phrase under review that has no used tick, even between its words.
spec fn spares_reviewed(
  all_words: [Word],
  rulings: [Ruling],
  chosen: Chosen,
  changes: [Edit],
) -> Bool {
  every ruling in rulings {
    if ruling.decision is :review(_, _) and not chosen.has(ruling.start) {
      ruling.start < ruling.end <= all_words.size and every change in changes {
        change.span.end <= all_words[ruling.start].span.start
          or all_words[ruling.end - 1].span.end <= change.span.start
      }
    }
  }
}

spec fn lists_reviewed(
  all_words: [Word],
  rulings: [Ruling],
  chosen: Chosen,
  notices: [Notice],
  rules: HouseRules,
) -> Bool {
  every ruling in rulings {
    if ruling.decision is :review(doubt, suggestions) and not chosen.has(ruling.start) {
      is_listed(phrase_of(all_words, ruling), doubt, suggestions, notices, rules)
    }
  }
}

spec fn spelling(word: Word, wording: Str, rules: HouseRules) -> [u8] {
  if wording == word.text and not word.is_marked() { return word.source.bytes }
  if rules.escapes_stars { stars.with_escapes(wording.bytes) } else { wording.bytes }
}

pub spec fn is_edit_of(phrase: [Word], wording: [Text], change: Edit, rules: HouseRules) -> Bool {
  any i, word in phrase {
    i < wording.size
      and change.span == word.span
      and change.text.bytes == spelling(word, wording[i], rules)
  }
}

// Each word has its edit, unless it's already spelled that way.
pub spec fn is_reworded(
  phrase: [Word],
  wording: [Text],
  changes: [Edit],
  rules: HouseRules,
) -> Bool {
  every i, word in phrase {
    i < wording.size
      and (word.source.bytes == spelling(word, wording[i], rules) or any change in changes {
        change.span == word.span and change.text.bytes == spelling(word, wording[i], rules)
      })
  }
}

// A notice has the phrase's place, its doubt and each suggestion, unless no suggestion would change
// it.
spec fn is_listed(
  phrase: [Word],
  doubt: Doubt,
  suggestions: [Suggestion],
  notices: [Notice],
  rules: HouseRules,
) -> Bool {
  original = original_line(phrase, phrase.size)
  is_in_house_style = every suggestion in suggestions {
    suggested_line(phrase, suggestion.wording, rules, phrase.size) == original
  }

  is_in_house_style or any notice in notices {
    notice.at == phrase.first()?.span.start
      and notice.phrase.bytes == original
      and notice.doubt == doubt
      and notice.suggestions.size == suggestions.size
      and every i, printed in notice.suggestions {
        printed.text.bytes == suggested_line(phrase, suggestions[i].wording, rules, phrase.size)
          and printed.readings == suggestions[i].readings
      }
  }
}

// This and `suggested_line` put the first `count` words on one line.
spec fn original_line(phrase: [Word], count: Int) -> [u8] {
  word = phrase.get(count - 1) else return []
  original_line(phrase, count - 1) + report.space_before(phrase, count - 1) + word.source.bytes
}

spec fn suggested_line(phrase: [Word], wording: [Text], rules: HouseRules, count: Int) -> [u8] {
  word = phrase.get(count - 1) else return []
  text = wording.get(count - 1) else return []
  suggested_line(phrase, wording, rules, count - 1)
    + report.space_before(phrase, count - 1)
    + spelling(word, text, rules)
}
