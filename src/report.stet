// The list of phrases that are left for review.
import ./characters { start_of_text }
import ./decisions { Doubt }
import ./grammar { Case, Number }
import ./phrases { Reading }
import ./words { Word }

// A `decisions.Suggestion` as the list and the sheet show it: on one line, and with its stars
// escaped as the output's are.
pub data PrintedSuggestion { text: Text, readings: List<Reading> }

pub data Notice { at: Size, phrase: Text, doubt: Doubt, suggestions: List<PrintedSuggestion> }

// Puts a phrase on one line, with `texts` in place of its words and no emphasis.
pub fn one_line(phrase: [Word], texts: [Text]) -> Text {
  claim result.bytes == joined(phrase, texts, texts.size)

  var line = ""
  for i, text in texts {
    if i > 0 { line.add(phrase[i].separator()) }

    line.add(text)
  }

  line
}

pub spec fn joined(phrase: [Word], texts: [Text], count: Int) -> [u8] {
  text = texts.get(count - 1) else return []
  joined(phrase, texts, count - 1) + space_before(phrase, count - 1) + text.bytes
}

pub spec fn space_before(phrase: [Word], i: Int) -> [u8] {
  if 0 < i < phrase.size { phrase[i].separator().bytes } else { [] }
}

// The notices have to be in the text's order. A column counts characters.
pub fn format(name: Str, text: Str, notices: [Notice]) -> Text {
  var report = "", line = 1, column = 1, counted = start_of_text(text)
  for notice in notices {
    for c in text[counted..notice.at].chars {
      if c == '\n' { (line, column) = (line + 1, 1) } else { column += 1 }
    }

    counted = notice.at
    report.add("{name}:{line}:{column}: {notice.phrase}: {notice.doubt.message}\n")
    for suggestion in notice.suggestions {
      label = if notice.suggestions.size == 1 {
        "suggestion"
      } else {
        describe(suggestion.readings)
      }

      report.add("  {label}: {suggestion.text}\n")
    }
  }

  report
}

// Gives a label such as "nominative or accusative plural".
fn describe(readings: [Reading]) -> Text {
  Number.all
    .filter_map(number => {
      cases = Case.all.filter(case => {
        readings.any(
          reading => reading.inflection.number == number and reading.inflection.case == case
        )
      })

      if cases.is_empty() { return none }
      "{cases.map(case => case.name).join(" or ")} {number.name}"
    })
    .join(", or ")
}
