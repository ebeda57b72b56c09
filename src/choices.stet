// Asks the editor about each listed phrase.
import ./analyzer { Analysis, analyze }
import ./contexts
import ./document { HouseRules, Rewritten }
import ./emphasis { Emphasis }
import ./report { Notice }
import ./sheets { Question }
import ./words { Word, span_of }

pub data Reviewed { rewritten: Rewritten, questions: List<Question> }

pub fn review(text: Str, rules: HouseRules) -> Reviewed {
  analysis = analyze(text, rules)
  rewritten = document.write(text, analysis, rules)
  sentences = contexts.find_sentences(text)
  marks = emphasis.find(text, analysis)
  questions = rewritten.notices.map(notice => {
    phrase = listed_words(analysis, notice)
    Question {
      context: sentences.context(span_of(phrase)),
      doubt: notice.doubt,
      suggestions: if must_stay(phrase, marks) {
        []
      } else {
        notice.proposals.map(next => next.text)
      },
    }
  })

  Reviewed { rewritten, questions }
}

fn listed_words(analysis: Analysis, notice: Notice) -> [Word] {
  start = analysis.words.partition_point(word => word.span.start < notice.at)

  // A quoted star is one word, and has no ruling.
  if notice.doubt == :bare_star { return analysis.words[start..start + 1] }
  ruling = analysis.rulings[analysis.rulings.partition_point(next => next.start < start)]
  analysis.words[start..ruling.end]
}

// Such a phrase stays byte for byte, whatever is ticked.
fn must_stay(phrase: [Word], marks: Emphasis) -> Bool {
  phrase.any(word => word.shield != :open or marks.may_use(word))
}
