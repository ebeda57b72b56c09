// Tries the rules in NOTES.md on generated texts, from the outside.
import sim
import ./generators { Prose, Token, with_any_mark, written }
import ./helpers { Output, Setup, decoded, expect_same_as_with_no_footnote, markdown }
import ./styles { Style }

test "every old mark that's left is in a listed phrase" (prose: Prose, style: Style) {
  if style == :colon { return }
  output = markdown.run(written(prose), style)
  expect output.text.count(":") == output.notices.sum(notice => notice.phrase.count(":"))
  expect output.notices.all(notice => not notice.suggestions.is_empty())
}

// None of these has a quotation or an address around the @.
const lookalikes = [
  "@...und so",
  "so...und/oder...@",
  "@(www.amt.example)",
  "@(https://amt.example)",
  "Start › @ › so",
  "Start » @ » so",
  "so « @ « Start",
  "„offen\n\n@\n\n24\" breit",
  "‚offen\n\n@\n\nKlaus’ Rad",
]

test "a form in what only resembles protected text is rewritten or listed" {
  text = each(lookalikes).replace("@", each(Token.all).text)
  output = markdown.run(text, each(Style.pair, Style.neutral, Style.star, Style.slash))
  left = output.text.replace("https:", "").count(":")
  expect left == output.notices.sum(notice => notice.phrase.count(":"))
}

test "no text makes the rewriting panic, and one with no mark is unchanged" (
  text: Text,
  style: Style,
) {
  output = markdown.run(text, style).text
  expect output == text or text.has('*') or text.has(':') or text.has('/')
}

// Each sentence has the right wordings for "Lehrer*innen" and "Student*innen", written by hand.
table Sentence    | frame: Str                     | pair: Str | neutral: Str {
  subject         | "@ lernen."                    | "Lehrer"  | "Studierende"
  fronted_object  | "@ wird geholfen."             | "Lehrern" | "Studierenden"
  article         | "Wir loben die @."             | "Lehrer"  | "Studierenden"
  dative          | "Wir danken allen neuen @."    | "Lehrern" | "Studierenden"
  genitive        | "Rechte vieler @"              | "Lehrer"  | "Studierender"
  relative        | "Ämter, die @ helfen"          | "Lehrern" | "Studierenden"
  relative_object | "ein Rat, den @ geben"         | "Lehrer"  | "Studierende"
  relative_place  | "ein Ort, an dem @ wohnen"     | "Lehrer"  | "Studierende"
  infinitive      | "um @ zu helfen"               | "Lehrern" | "Studierenden"
  without         | "ohne @ zu schaden"            | "Lehrern" | "Studierenden"
  since           | "seit @ zahlen"                | "Lehrer"  | "Studierende"
  postposition    | "weil der Reihe nach @ kommen" | "Lehrer"  | "Studierende"
  up_to           | "Es kommen bis zu 20 @."       | "Lehrer"  | "Studierende"
  year            | "weil für 2027 @ gedankt wird" | "Lehrern" | "Studierenden"
  pronoun         | "Viele danken @."              | "Lehrern" | "Studierenden"
  adverb          | "Wir helfen lieber @."         | "Lehrern" | "Studierenden"
  far_article     | "die hier wohnenden @"         | "Lehrer"  | "Studierenden"
  gerundive       | "die zu ehrenden @"            | "Lehrer"  | "Studierenden"
  participle      | "für @ dienende Zwecke"        | "Lehrern" | "Studierenden"
  both            | "die ersten beiden @"          | "Lehrer"  | "Studierenden"
}

test "a sentence comes out right, or else is unchanged and has the right suggestion" {
  sentence = each(Sentence.all)
  (noun, style, right) = each(
    ("Lehrer*innen", Style.pair, "Lehrerinnen und {sentence.pair}"),
    ("Student*innen", Style.neutral, "{sentence.neutral}"),
  )

  text = sentence.frame.replace("@", noun)
  output = markdown.run(text, style)
  if output.notices is [notice] {
    expect output.text == text
      and notice.suggestions.any(suggestion => suggestion.text.ends_with(right))
  } else {
    expect output.text == sentence.frame.replace("@", right) and output.notices.is_empty()
  }
}
