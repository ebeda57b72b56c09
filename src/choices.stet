// Asks the editor about each listed phrase, and carries out the ticks that can be used.
import ./analyzer { Analysis, analyze }
import ./characters { is_white, is_word_char }
import ./contexts
import ./decisions { Suggestion }
import ./document { Chosen, HouseRules, Rewritten }
import ./edits { Edit }
import ./emphasis { Emphasis }
import ./report { Notice }
import ./sheets { Answer, Entry, Question, Reason, UnusedTick }
import ./stars
import ./words { Word, span_of }

pub data Reviewed { rewritten: Rewritten, questions: List<Question>, unused: List<UnusedTick> }

// A listed phrase, from the word at `start` to before the one at `end`. It has no suggestions if it
// has to stay byte for byte.
data Listed { start: Size, end: Size, suggestions: List<Suggestion> }

pub fn review(text: Str, rules: HouseRules, entries: [Entry]) -> Reviewed {
  analysis = analyze(text, rules)
  unanswered = document.write(text, analysis, Chosen(), rules)
  marks = emphasis.find(text, analysis)
  all_listed = unanswered.notices.map(notice => find_listed(text, analysis, notice, marks))
  sentences = contexts.find_sentences(text)
  all_contexts =
    all_listed.map(listed => sentences.context(span_of(analysis.words[listed.start..listed.end])))
  assignment = sheets.assign(entries, all_contexts)

  var questions = List<Question>(), chosen = Chosen(), unused = take assignment.unused
  for i, listed in all_listed {
    notice = unanswered.notices[i]
    offered = if listed.suggestions.is_empty() {
      []
    } else {
      notice.proposals.map(next => next.text)
    }

    questions.push(Question { context: all_contexts[i], doubt: notice.doubt, suggestions: offered })
    tick = assignment.ticks[i] else continue
    phrase = analysis.words[listed.start..listed.end]
    answer = read_answer(tick.wording, offered, text, phrase, marks) catch reason {
      unused.push(UnusedTick { line_number: tick.line_number, reason })
      continue
    }

    questions[i].answer = answer
    chosen[listed.start] = edits_for(answer, phrase, listed.suggestions, rules)
  }

  unused.sort_by_int(tick => tick.line_number)
  rewritten = if chosen.is_empty() {
    unanswered
  } else {
    document.write(text, analysis, chosen, rules)
  }

  Reviewed { rewritten, questions, unused }
}

fn find_listed(text: Str, analysis: Analysis, notice: Notice, marks: Emphasis) -> Listed {
  start = analysis.words.partition_point(word => word.span.start < notice.at)
  ruling = analysis.rulings.get(analysis.rulings.partition_point(next => next.start < start))
  if ruling is some(found) and found.start == start and found.decision is :review(_, suggestions) {
    phrase = analysis.words[start..found.end]
    must_stay = phrase.any(word => word.shield != :open or marks.may_use(word))
      or notice.proposals.any(next => marks.may_be_damaged(text, span_of(phrase), next.text))
    return Listed { start, end: found.end, suggestions: if must_stay { [] } else { suggestions } }
  }

  // A quoted star is one word, and has no ruling.
  Listed { start, end: start + 1, suggestions: [] }
}

fn read_answer(
  wording: Str,
  offered: [Text],
  text: Str,
  phrase: [Word],
  marks: Emphasis,
) -> Answer {
  if wording == sheets.keep { return :keep }
  if offered.is_empty() { fail Reason.must_stay }

  meant = stars.unescape(wording)
  if offered.find_where(next => stars.unescape(next) == meant) is some(at) {
    return :suggestion(at)
  }

  if any i in 1..phrase.size {
    has_markup(text[phrase[i - 1].span.end..phrase[i].span.start])
  } {
    fail Reason.has_markup
  }

  if not meant.chars.all(c => is_allowed(c)) { fail Reason.bad_character }
  if marks.may_be_damaged(text, span_of(phrase), meant) { fail Reason.damages_emphasis }
  :own(wording)
}

// Tests for anything but white space and punctuation. What starts a line may be a list's dash.
fn has_markup(gap: Str) -> Bool {
  (first_line, others) = gap.cut('\n')
  not first_line.chars.all(c => is_white(c) or ",;.:!?()-–—".chars.has(c))
    or not (others else "").chars.all(c => is_white(c))
}

fn is_allowed(c: Char) -> Bool {
  (is_word_char(c) and c != '\u{ad}') or " ,.-()*:/".chars.has(c)
}

fn edits_for(
  answer: Answer,
  phrase: [Word],
  suggestions: [Suggestion],
  rules: HouseRules,
) -> List<Edit> {
  var changes = List<Edit>()
  if suggestions.is_empty() { return changes }

  match answer {
    :suggestion(at) => document.reword(edit changes, phrase, suggestions[at].wording, rules)
    :own(wording) => {
      meant = stars.unescape(wording)
      text = if rules.escapes_stars { stars.escape(meant) } else { meant }
      changes.push(Edit { span: span_of(phrase), text })
    }
    :keep => for word in phrase {
      text = stars.escape_bare(word.source)
      if rules.escapes_stars and text != word.source {
        changes.push(Edit { span: word.span, text })
      }
    }
  }

  changes
}
