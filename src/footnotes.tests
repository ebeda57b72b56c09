// Footnote numbers, which text that's pasted from a word processor has as plain digits.
import ./helpers { expect_same_as_with_no_footnote, markdown }
import ./samples { Quotes }
import ./styles { Style }

test "a footnote's number comes after the whole new wording" {
  expect markdown.settled(
    "Wir reden mit dem*der Lehrer*in1 und den Bürger*innen12. Das Bürger*innenbüro3 ist zu.",
    :pair,
  )
    == "Wir reden mit der Lehrerin oder dem Lehrer1 und den Bürgerinnen und Bürgern12. Das Bürgerinnen- und Bürgerbüro3 ist zu."
  expect markdown.settled(
    "Wir reden mit dem:der Lehrer:in1 und mit Lehrer:innen2. Viele Student:innen3 kamen.",
    :neutral,
  ) == "Wir reden mit der Lehrkraft1 und mit Lehrkräften2. Viele Studierende3 kamen."
}

test "a footnote's number doesn't settle an open case" {
  text = "Bürger*innen1 können klagen."
  expect markdown.listed(text, :pair) == """
    in:1:1: Bürger*innen: the case can't be settled
      nominative or accusative plural: Bürgerinnen und Bürger
      dative plural: Bürgerinnen und Bürgern
    """
}

// Each ^ is where a number may go.
const numbered_phrases = [
  "den Bürger*innen^",
  "Bürger\\*innen^",
  "mit dem/der Lehrer/-in^",
  "des*der neuen Ärzt*in^",
  "viele Student:innen^",
  "für Halter*innen^",
  "AN ALLE LEHRER*INNEN^",
  "für Lehrer*in(nen)^",
  "für Lehrer/-in/-innen^",
  "im Student*innenwerk^",
  "die Lehrer*in-Stelle^",
  "ein*e Vorsitzende*r^",
  "dem*der neuen Vorsitzenden^",
  "mit den **Lehrer*innen^**",
  "mit den **Lehrer*innen**^",
  "für Maler*in^",
  "für Lehrer_innen^",
  "Jede*r^",
]

// What follows a noun can leave its case open, make it a part of a compound, or end a quotation.
const sequels = [
  "",
  ".",
  " und Kolleg*innen^",
  ", der es weiß",
  "\nDie Ärzt*innen^ kommen.",
  "\n\nÄrzt*in^",
  " betreffenden Fragen",
  " nach fehlen Ärzt*innen^",
  " Meier",
  "</b>büro",
  "“",
  "\" und Ärzt*in^",
]

test "a text is worded and listed as it is with no numbers, and keeps each in its place" {
  text = "{each(numbered_phrases)}{each(sequels)}"
  style = each(Style.pair, Style.neutral, Style.star)
  expect_same_as_with_no_footnote(
    text,
    each("1", "2030", "¹²", "1,2", "[^1]", "<sup>1</sup>"),
    style,
  )
}

test "a phrase is worded and listed as with no footnote, however the footnote is typed" {
  text = "{each("mit Bürger*innen^", "mit dem*der **Lehrer*in**^")}{each(sequels)}"
  expect_same_as_with_no_footnote(text, each(samples.footnotes), each(Style.pair, Style.neutral))
}

test "a footnote after an ordinary word, punctuation or emphasis changes no wording" {
  text = each(
    "So ist es.^ Liebe Bürger*innen",
    "So ist es.^ Halter*in gesucht",
    "weil dem Gesetz^ nach Lehrer*innen fehlen",
    "meiner Meinung^ nach Lehrer*innen",
    "mit^ Lehrer*innen",
    "mit _Lehrer*innen_^ betreffenden Fragen",
    "ein Antrag,^ den Lehrer*innen stellen",
    "für eine*n Ärzt*in^ oder Lehrer*in",
  )
  expect_same_as_with_no_footnote(text, each(samples.footnotes), each(Style.pair, Style.neutral))
}

test "neither markup nor a number after a space hides the participle after a noun" {
  noun = each("[@](a.html)", "[@][a]", "@</b>", "@<br>", "@ [1]", "@ [1, 2]", "@ [^a]", "@ 1")
  text = "mit {noun.replace("@", "Lehrer*innen")} betreffenden Fragen"
  expect markdown.run(text, :pair).doubts() == ["open_case"]

  apart = "mit {noun}{each(",", ".", "\n\n")} betreffende Fragen"
  expect markdown.settled(apart.replace("@", "Lehrer*innen"), :neutral)
    == apart.replace("@", "Lehrkräften")
}

// Passing over all that's raised or in brackets would pass the tests above.
test "a form within what looks like a footnote is still rewritten" {
  text = each("a<sup>1 für @</sup>", "a[1, @]", "a[1](für @)", "a<a href=b>1 @</a>", "a[^ [@]")
  expect markdown.settled(text.replace("@", "Ärzt/innen"), :colon)
    == text.replace("@", "Ärzt:innen")
}

test "a phrase isn't reworded if that would leave a number in the middle of it" {
  text = "{each("Jede*r", "Ein*e neue*r")}{each("1", "¹", "[^1]", "<sup>1</sup>")} Lehrer*in"
  rewritten = markdown.run(text, each(Style.pair, Style.neutral))
  expect rewritten.text == text and rewritten.notices.size >= 2
}

test "digits within a compound belong to it" {
  expect markdown.settled("Das Bürger*innen2go-Team der Covid19-Ärzt*innen, Ärzt*innen-2030", :pair)
    == "Das Bürgerinnen- und Bürger2go-Team der Covid19-Ärztinnen und Covid19-Ärzte, Ärztinnen- und Ärzte-2030"
}

test "an ordinary word keeps its digits, though a marked article comes earlier" {
  start = each("Jede*r.\n\n", "Jede*r darf.\n\nEs fehlt ", "Der*die Ärzt*in hat ")
  expect markdown.run("{start}Klasse5\nLehrer*in", :neutral).text.ends_with("Klasse5\nLehrkraft")
}

test "a footnote in Markdown or HTML doesn't hide the participle after a noun" {
  text = "Wir reden mit Bürger*innen{each("[^1]", "<sup>1</sup>")} betreffenden Fragen."
  rewritten = markdown.run(text, :pair)
  expect rewritten.text == text
  expect rewritten.doubts() == ["open_case"]
  expect markdown.settled("Wir reden mit Bürger:innen[^2].", :pair)
    == "Wir reden mit Bürgerinnen und Bürgern[^2]."
}

test "a quotation ends before a footnote's number, and may still begin with a digit" {
  (opening, closing) = each(("„", "“"), ("»", "«"))
  kept = each(
    "Es heißt: {opening}Das Amt berät.\n\nDas gilt für Bürger*innen.{closing}1",
    "Es heißt: {opening}Das gilt für Bürger:innen.{closing}12",
    "Der {opening}1. Preis für Bürger:innen{closing} bleibt.",
  )
  expect markdown.settled("{kept} So gilt es für Lehrer*innen.", :mixed)
    == "{kept} So gilt es für Lehrkräfte."
}

test "a noun is left and listed if its number has a letter" {
  text = "Wir danken den Bürger*innen1a."
  expect markdown.listed(text, :pair).ends_with("suggestion: den Bürgerinnen und Bürgern")
}

test "a phrase before \"1a\" or \"1-3\" is left and listed, with the wordings that it has without them" {
  phrase = each("den Bürger*innen", "Lehrer*innen", "dem*der Lehrer*in", "ein*e Vorsitzende*r")
  text = "{phrase}{each("1a", "12B", "1a2", "1-3", "1a-c")} so"
  expect markdown.settled(text, :colon) == text.replace("*", ":")

  style = each(Style.pair, Style.neutral, Style.mixed)
  (numbered, plain) = (markdown.run(text, style), markdown.run(phrase, style))
  [notice] = numbered.notices else panic("just the phrase is listed")
  expect numbered.text == text and notice.phrase == phrase
  if plain.notices is [usual] {
    expect notice.suggestions == usual.suggestions
  } else {
    expect notice.suggestions.map(suggestion => suggestion.text) == [plain.text]
  }
}

test "a compound that ends in \"5a\" is reworded, whether or not that's a footnote" {
  expect markdown.settled("die Bürger*innenklasse5a", :pair)
    == "die Bürgerinnen- und Bürgerklasse5a"
}

// No text in these tests has a 7 of its own.
const sevens = ["7", "7,8", "⁷", "[^7]", "<sup>7</sup>"]

test "a quotation ends before a footnote just as it does with none" {
  quotes = each(Quotes.all)
  inside = "Für Lehrer:innen{each(" ", ".\n\n")}für Ärzt:innen"
  kept =
    "{quotes.opening}{inside}{each("", ".", ":", " …", " (so)", " *so*", " 2020")}{quotes.closing}"
  expect_same_as_with_no_footnote("{kept}^ Das gilt für Bürger:innen. {kept}^", each(sevens), :pair)
}

test "a footnote changes nothing after a quotation that's nested, has lost its start or seemed to end early" {
  text = each(
    "„a „für Ärzt:innen.“^ für Ärzt:innen\n\nfür Ärzt:innen“^",
    "„a ‚für Ärzt:innen‘^ b\n\n‚für Ärzt:innen‘“^",
    "„a\n\n„für Ärzt:innen.““^",
    "„a\n\nfür Ärzt:innen. “^",
    "‚a\n\nfür Ärzt:innen'^",
    "&bdquo;a\n\nfür Ärzt:innen.&ldquo;^",
    "*„a\n\nfür Ärzt:innen.“*^",
    "für Ärzt:innen{each("", ".")}{each("“", "\"", "«", "‘")}^",
    "„Die 24\" für Ärzt:innen{each("", ".", " (so)")}“^",
    "‚Klaus’ Rad für Ärzt:innen’^",
  )
  expect_same_as_with_no_footnote("{text} für Bürger:innen „so“", each(sevens), :pair)
}

test "the words after a quotation's footnote are read as with none" {
  expect_same_as_with_no_footnote(
    each("„So.“^ Liebe Bürger:innen", "ein „guter“^ Ärzt:in"),
    each(sevens),
    :pair,
  )
}
