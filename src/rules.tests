// Tries the rules in NOTES.md on generated texts, from the outside.
import sim
import ./generators { Prose, Token, with_any_mark, written }
import ./helpers { Output, Setup, decoded, expect_same_as_with_no_footnote, markdown }
import ./styles { Style }

test "every old mark that's left is in a listed phrase" (prose: Prose, style: Style) {
  if style == :colon { return }
  output = markdown.run(written(prose), style)
  expect output.text.count(":") == output.notices.sum(notice => notice.phrase.count(":"))
  expect output.notices.all(notice => not notice.suggestions.is_empty())
}

// None of these has a quotation or an address around the @.
const lookalikes = [
  "@...und so",
  "so...und/oder...@",
  "@(www.amt.example)",
  "@(https://amt.example)",
  "Start › @ › so",
  "Start » @ » so",
  "so « @ « Start",
  "„offen\n\n@\n\n24\" breit",
  "‚offen\n\n@\n\nKlaus’ Rad",
]

test "a form in what only resembles protected text is rewritten or listed" {
  text = each(lookalikes).replace("@", each(Token.all).text)
  output = markdown.run(text, each(Style.pair, Style.neutral, Style.star, Style.slash))
  left = output.text.replace("https:", "").count(":")
  expect left == output.notices.sum(notice => notice.phrase.count(":"))
}

test "the mixed style only lists what the neutral style does, and never for want of a term" (
  prose: Prose,
) {
  text = with_any_mark(prose)
  left_by_neutral = markdown.run(text, :neutral).notices
  for notice in markdown.run(text, :mixed).notices {
    expect notice.doubt != :no_neutral_term
    expect left_by_neutral.any(
      other => other.at == notice.at and other.suggestions == notice.suggestions
    )
  }
}

test "no text makes the rewriting panic, and one with no mark is unchanged" (
  text: Text,
  style: Style,
) {
  output = markdown.run(text, style).text
  expect output == text or text.has('*') or text.has(':') or text.has('/')
}

// Each sentence has the right wordings for "Lehrer*innen" and "Student*innen", written by hand.
table Sentence    | frame: Str                     | pair: Str | neutral: Str {
  subject         | "@ lernen."                    | "Lehrer"  | "Studierende"
  fronted_object  | "@ wird geholfen."             | "Lehrern" | "Studierenden"
  article         | "Wir loben die @."             | "Lehrer"  | "Studierenden"
  dative          | "Wir danken allen neuen @."    | "Lehrern" | "Studierenden"
  genitive        | "Rechte vieler @"              | "Lehrer"  | "Studierender"
  relative        | "Ämter, die @ helfen"          | "Lehrern" | "Studierenden"
  relative_object | "ein Rat, den @ geben"         | "Lehrer"  | "Studierende"
  relative_place  | "ein Ort, an dem @ wohnen"     | "Lehrer"  | "Studierende"
  infinitive      | "um @ zu helfen"               | "Lehrern" | "Studierenden"
  without         | "ohne @ zu schaden"            | "Lehrern" | "Studierenden"
  since           | "seit @ zahlen"                | "Lehrer"  | "Studierende"
  postposition    | "weil der Reihe nach @ kommen" | "Lehrer"  | "Studierende"
  up_to           | "Es kommen bis zu 20 @."       | "Lehrer"  | "Studierende"
  year            | "weil für 2027 @ gedankt wird" | "Lehrern" | "Studierenden"
  pronoun         | "Viele danken @."              | "Lehrern" | "Studierenden"
  adverb          | "Wir helfen lieber @."         | "Lehrern" | "Studierenden"
  far_article     | "die hier wohnenden @"         | "Lehrer"  | "Studierenden"
  gerundive       | "die zu ehrenden @"            | "Lehrer"  | "Studierenden"
  participle      | "für @ dienende Zwecke"        | "Lehrern" | "Studierenden"
  both            | "die ersten beiden @"          | "Lehrer"  | "Studierenden"
}

test "a sentence comes out right, or else is unchanged and has the right suggestion" {
  sentence = each(Sentence.all)
  (noun, style, right) = each(
    ("Lehrer*innen", Style.pair, "Lehrerinnen und {sentence.pair}"),
    ("Student*innen", Style.neutral, "{sentence.neutral}"),
  )

  text = sentence.frame.replace("@", noun)
  output = markdown.run(text, style)
  if output.notices is [notice] {
    expect output.text == text
      and notice.suggestions.any(suggestion => suggestion.text.ends_with(right))
  } else {
    expect output.text == sentence.frame.replace("@", right) and output.notices.is_empty()
  }
}

// What's said of each person, or of none, has to be said of both halves of the pair. What's said of
// one person is said of either half. The forms are written by hand, with the feminine first.
table Determiner | means_both: Bool | forms: Str {
  der            | false            | "die der, die den, der dem, der des"
  ein            | false            | "eine ein, eine einen, einer einem, einer eines"
  irgendein      | false            | "irgendeine irgendein, irgendeine irgendeinen, irgendeiner irgendeinem"
  kein           | true             | "keine kein, keine keinen, keiner keinem, keiner keines"
  mein           | false            | "meine mein, meine meinen, meiner meinem, meiner meines"
  dein           | false            | "deine dein, deine deinen, deiner deinem, deiner deines"
  sein           | false            | "seine sein, seine seinen, seiner seinem, seiner seines"
  ihr            | false            | "ihre ihr, ihre ihren, ihrer ihrem, ihrer ihres"
  unser          | false            | "unsere unser, unsere unseren, unserer unserem, unserer unseres"
  euer           | false            | "eure euer, eure euren, eurer eurem, eurer eures"
  dieser         | false            | "diese dieser, diese diesen, dieser diesem, dieser dieses"
  jener          | false            | "jene jener, jene jenen, jener jenem, jener jenes"
  jeder          | true             | "jede jeder, jede jeden, jeder jedem, jeder jedes"
  welcher        | false            | "welche welcher, welche welchen, welcher welchem, welcher welches"
  mancher        | false            | "manche mancher, manche manchen, mancher manchem, mancher manches"
}

test "a singular pair covers the same people as its determiner, written or suggested" {
  determiner = each(Determiner.all)
  forms = determiner.forms.split_text(", ").list()
  case = each(0..forms.size)
  [feminine, masculine] = forms[case].words().list() else panic("there are two forms")
  mark = each("*", ":", "/")
  marked = each("{feminine}{mark}{masculine}", "{masculine}{mark}{feminine}")
  style = each(Style.pair, Style.neutral)

  // "Ärzt*in" has no neutral term, so that style suggests the pair.
  output = markdown.run("{marked} Ärzt{mark}in", style)
  wordings = match style {
    :pair => [output.text]
    else => output.suggestions()
  }

  conjunction = if determiner.means_both { "und" } else { "oder" }
  noun = if case == 3 { "Arztes" } else { "Arzt" }
  expect wordings == ["{feminine} Ärztin {conjunction} {masculine} {noun}"]
}

test "a determiner with no noun covers the same people as it does before one" {
  determiner = each(Determiner.all)
  forms = each(determiner.forms.split_text(", ").list())
  [feminine, masculine] = forms.words().list() else panic("there are two forms")
  marked = each("{feminine}:{masculine}", "{masculine}:{feminine}")
  output = markdown.run("{marked} kann", each(Style.pair, Style.neutral))
  conjunction = if determiner.means_both { "und" } else { "oder" }
  expect output.suggestions() == ["{feminine} {conjunction} {masculine}"]
}
