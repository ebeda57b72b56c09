// Asks the editor about each listed phrase, and carries out the ticks that can be used.
import ./analyzer { Analysis, analyze, is_consistent, phrase_of }
import ./characters { is_white, is_word_char }
import ./contexts { Sentences }
import ./decisions { Suggestion }
import ./document { Chosen, HouseRules, Rewritten }
import ./edits { Edit }
import ./emphasis { Emphasis }
import ./report { Notice }
import ./sheets { Answer, Entry, Question, Reason, UnusedTick }
import ./shields { Shield }
import ./stars
import ./words { Word, span_of }

pub data Reviewed { rewritten: Rewritten, questions: List<Question>, unused: List<UnusedTick> }

data Answers { questions: List<Question> = [], chosen: Chosen = Chosen(), unused: List<UnusedTick> }

// A listed phrase, from the word at `start` to before the one at `end`. It has no suggestions if it
// has to stay byte for byte.
data Listed { start: Size, end: Size, suggestions: List<Suggestion> }

pub fn review(text: Str, rules: HouseRules, entries: [Entry]) -> Reviewed {
  // The text and the list are as with no sheet, apart from phrases whose context has a tick. Their
  // edits stay within them.
  claim if analyze(text, rules) returns analysis
      and contexts.find_sentences(text) returns sentences {
    any chosen: Chosen {
      document.is_written(text, analysis, chosen, rules, result.rewritten)
        and document.are_confined(analysis, chosen)
        and are_ticked(analysis, chosen, sentences, entries)
    }
  }

  claim if every entry in entries { entry.tick is none } {
    result.rewritten == document.rewrite(text, rules) and result.unused.is_empty()
  }

  analysis = analyze(text, rules)
  unanswered = document.write(text, analysis, Chosen(), rules)
  Answers { questions, chosen, unused } =
    answer_all(text, analysis, unanswered.notices, contexts.find_sentences(text), entries, rules)
  if chosen.is_empty() { return Reviewed { rewritten: unanswered, questions, unused } }
  Reviewed { rewritten: document.write(text, analysis, chosen, rules), questions, unused }
}

fn answer_all(
  text: Str,
  analysis: Analysis,
  notices: [Notice],
  sentences: Sentences,
  entries: [Entry],
  rules: HouseRules,
) -> Answers {
  proved require is_consistent(analysis)
  claim document.are_confined(analysis, result.chosen)
  claim are_ticked(analysis, result.chosen, sentences, entries)
  claim if every entry in entries { entry.tick is none } {
    result.chosen == Chosen() and result.unused.is_empty()
  }

  marks = emphasis.find(text, analysis)
  all_listed = notices.map(notice => find_listed(text, analysis, notice, marks))
  all_contexts =
    all_listed.map(listed => sentences.context(span_of(analysis.words[listed.start..listed.end])))
  assignment = sheets.assign(entries, all_contexts)

  var answers = Answers { unused: take assignment.unused }
  for i, listed in all_listed {
    notice = notices[i]
    lines = notice.suggestions.map(next => next.text)
    offered = if listed.suggestions.is_empty() { [] } else { lines }
    answers.questions.push(Question {
      context: all_contexts[i],
      doubt: notice.doubt,
      suggestions: offered,
    })

    tick = assignment.ticks[i] else continue
    phrase = analysis.words[listed.start..listed.end]
    answer = read_answer(
      tick.wording, offered, text, phrase, analysis.protection, marks,
    ) catch reason {
      answers.unused.push(UnusedTick { line_number: tick.line_number, reason })
      continue
    }

    answers.questions[i].answer = answer
    answers.chosen[listed.start] = edits_for(answer, phrase, listed.suggestions, rules)
  }

  answers.unused.sort_by_int(tick => tick.line_number)
  answers
}

fn find_listed(text: Str, analysis: Analysis, notice: Notice, marks: Emphasis) -> Listed {
  proved require is_consistent(analysis)
  claim every ruling in analysis.rulings {
    if ruling.start == result.start and ruling.decision is :review(_, _) {
      ruling.end == result.end
    }
  }

  claim result.suggestions.is_empty()
    or (result.start < result.end <= analysis.words.size
      and every word in analysis.words[result.start..result.end] { word.shield == :open })

  start = analysis.words.partition_point(word => word.span.start < notice.at)
  ruling = analysis.rulings.get(analysis.rulings.partition_point(next => next.start < start))
  if ruling is some(found) and found.start == start and found.decision is :review(_, suggestions) {
    phrase = analysis.words[start..found.end]
    must_stay = phrase.any(word => word.shield != :open or marks.may_use(word))
      or notice.suggestions.any(next => marks.may_be_damaged(text, span_of(phrase), next.text))
    return Listed { start, end: found.end, suggestions: if must_stay { [] } else { suggestions } }
  }

  // A quoted star is one word, and has no ruling.
  Listed { start, end: start + 1, suggestions: [] }
}

fn read_answer(
  wording: Str,
  offered: [Text],
  text: Str,
  phrase: [Word],
  protection: [Shield],
  marks: Emphasis,
) -> Answer {
  claim if succeeds and result is :own(_) {
    span = span_of(phrase)
    span.end <= protection.size and every at in span.start..span.end { protection[at] == :open }
  }

  if wording == sheets.keep { return :keep }
  if offered.is_empty() { fail Reason.must_stay }

  meant = stars.unescape(wording)
  if offered.find_where(next => stars.unescape(next) == meant) is some(at) {
    return :suggestion(at)
  }

  span = span_of(phrase)
  has_any_markup = protection[span.start..span.end].any(shield => shield != :open)
    or any i in 1..phrase.size {
      has_markup(text[phrase[i - 1].span.end..phrase[i].span.start])
    }

  if has_any_markup { fail Reason.has_markup }
  if not meant.chars.all(c => is_allowed(c)) { fail Reason.bad_character }
  if marks.may_be_damaged(text, span, meant) { fail Reason.damages_emphasis }
  if runs_into_footnote(meant, text[span.end..]) { fail Reason.hides_footnote }
  :own(wording)
}

const digit_separators = ascii_set(".,-:/")

// Before a footnote's "1", a "5" would be read as "51", and a "5." as "5.1".
fn runs_into_footnote(wording: Str, after: Str) -> Bool {
  wording.trim_end_chars(digit_separators).bytes is [.., '0'..='9']
    and after.trim_start_chars("*").bytes is ['0'..='9', ..]
}

// Tests for anything but white space and punctuation. What starts a line may be a list's dash.
fn has_markup(gap: Str) -> Bool {
  (first_line, others) = gap.cut('\n')
  not first_line.chars.all(c => is_white(c) or ",;.:!?()-–—".chars.has(c))
    or not (others else "").chars.all(c => is_white(c))
}

fn is_allowed(c: Char) -> Bool {
  (is_word_char(c) and c != '\u{ad}') or " ,.-()*:/".chars.has(c)
}

fn edits_for(
  answer: Answer,
  phrase: [Word],
  suggestions: [Suggestion],
  rules: HouseRules,
) -> List<Edit> {
  // A phrase that has to stay gets no edit, and a ticked suggestion is written as a settled one is.
  claim if suggestions.is_empty() {
    result.is_empty()
  } else if answer is :suggestion(at) {
    document.is_reworded(phrase, suggestions[at].wording, result, rules)
      and every change in result {
        document.is_edit_of(phrase, suggestions[at].wording, change, rules)
      }
  }

  claim if answer is :own(_) {
    result.size <= 1 and every change in result { change.span == span_of(phrase) }
  } else {
    every change in result {
      any word in phrase { change.span == word.span }
    }
  }

  claim if words.are_in_order(phrase, Int.max_value()) { document.are_apart(result) }

  var changes = List<Edit>()
  if suggestions.is_empty() { return changes }

  match answer {
    :suggestion(at) => document.reword(edit changes, phrase, suggestions[at].wording, rules)
    :own(wording) => {
      meant = stars.unescape(wording)
      text = if rules.escapes_stars { stars.escape(meant) } else { meant }
      changes.push(Edit { span: span_of(phrase), text })
    }
    :keep => for word in phrase {
      text = stars.escape_bare(word.source)
      if rules.escapes_stars and text != word.source {
        changes.push(Edit { span: word.span, text })
      }
    }
  }

  changes
}

// Each phrase that has chosen edits has an entry with exactly its context, and with a tick.
spec fn are_ticked(
  analysis: Analysis,
  chosen: Chosen,
  sentences: Sentences,
  entries: [Entry],
) -> Bool {
  every ruling in analysis.rulings {
    if ruling.decision is :review(_, _) and chosen.has(ruling.start) {
      any entry in entries {
        entry.tick is not none
          and entry.context == sentences.context(span_of(phrase_of(analysis.words, ruling)))
      }
    }
  }
}
