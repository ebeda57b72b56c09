import ./helpers { markdown, plain }

test "text that only resembles an address or a quotation isn't passed over in silence" {
  expect plain.run("für Ärzt*innen...und so", :colon).text == "für Ärzt:innen...und so"
  expect plain.listed("Start › Ärzt*innen › Anträge", :colon)
    .contains(decisions.Doubt.unclear_quotation.message)
}

test "a phrase whose article depends on an open case is left and listed" {
  expect plain.listed("Ja,\nhier ist die **Ärzt*in**", :colon) == """
    in:2:10: die Ärzt*in: the case can't be settled
      nominative singular: der:die Ärzt:in
      accusative singular: den:die Ärzt:in
    """
}

test "a doubtful word is left and listed, unless it's already in the house style" {
  expect plain.listed("**Ärzt***innen „Ärzt*in Maler:in", :colon) == """
    in:1:3: Ärzt***innen: the noun has an unusual mark, or no capital letter
      suggestion: Ärzt:innen
    in:1:17: Ärzt*in: this may be quoted, but the quotation's marks don't pair up
      suggestion: Ärzt:in
    """
}

test "an open case only matters if it affects the spelling" {
  expect plain.run("Wir helfen Kolleg*innen", :pair).text == "Wir helfen Kolleginnen und Kollegen"
  expect plain.listed("Wir helfen Bürger*innen", :pair) == """
    in:1:12: Bürger*innen: the case can't be settled
      nominative or accusative plural: Bürgerinnen und Bürger
      dative plural: Bürgerinnen und Bürgern
    """
}

test "a verb before the noun doesn't settle its case" {
  text = each(
    "Aller Voraussicht nach fehlen Lehrer*innen.",
    "Mit 67 gehen Lehrer*innen in Rente.",
    "Wir befragten Student*innen.",
  )
  expect plain.listed(text, :neutral).contains(decisions.Doubt.open_case.message)
}

test "an open number only matters if it affects the spelling" {
  expect plain.run("für Lehrer/-in/-innen", :colon).text == "für Lehrer:in(nen)"
  expect plain.listed("für Lehrer*in(nen)", :pair) == """
    in:1:5: Lehrer*in(nen): the number can't be settled
      accusative singular: Lehrerin oder Lehrer
      accusative plural: Lehrerinnen und Lehrer
    """
}

test "an open number that's mixed up with emphasis is left and listed" {
  expect plain.listed(each("*Lehrer:in*nen", "**Lehrer/in/innen**team"), :colon)
    .contains(decisions.Doubt.irregular.message)
  expect plain.run("*Lehrer*in*nen* und **Lehrer/in/innen**-Team", :colon).text
    == "*Lehrer:in(nen)* und **Lehrer:in(nen)**-Team"
}

test "a noun isn't reworded without the words that may belong to it" {
  text = each(
    "eine befähigte, geübte Ärzt*in",
    "die stellv. Ärzt*in",
    "ein „guter“ Ärzt*in",
    "die für Sie zuständige Ärzt*in",
    "ein*e im Team geübte*r Ärzt*in",
    "Maler*in oder Ärzt*in",
    "die Haus- und Zahnärzt*innen",
    "für (Fach-)Ärzt*innen",
  )
  expect plain.listed(text, :pair).contains(decisions.Doubt.unclear_start.message)
}

test "a noun whose article may be out of reach is also suggested in the genitive" {
  expect plain.listed("Name {each("des*der stellv.", "d.")} Lehrer*in", :pair)
    .contains("genitive singular: Lehrerin oder Lehrers")
}

test "an article isn't changed without its twin" {
  expect plain.listed("mit einem oder einer Lehrer*in", :neutral)
    .contains(decisions.Doubt.unclear_start.message)
  expect plain.run("mit der oder dem Lehrer*in", :colon).text == "mit der oder dem Lehrer:in"
}

test "a pair is only suggested in a word that ends in -schaft, or has two marks" {
  expect plain.listed(each("Lehrer*innenschaft", "die Bürger*innenrät*innen"), :pair)
    .contains(decisions.Doubt.awkward_compound.message)
}

test "a neutral term only goes into compounds if the word list says so" {
  expect plain.run("die Musiklehrer*innen", :neutral).text == "die Musiklehrkräfte"
  expect plain.run("das Student*innenwerk", :neutral).text == "das Studierendenwerk"
  expect plain.listed("die Mitarbeiter*innen", :neutral)
    .contains(decisions.Doubt.awkward_compound.message)
  expect plain.listed("die Hundehalter*innen", :neutral)
    .contains(decisions.Doubt.no_neutral_term.message)
}

test "paired words are suggested where there's no neutral term" {
  expect plain.listed("die Bürger*innen, ja, mit dem*der Student*in", :neutral) == """
    in:1:1: die Bürger*innen: the word list has no neutral term for this form
      suggestion: die Bürgerinnen und Bürger
    in:1:27: dem*der Student*in: the word list has no neutral term for this form
      suggestion: der Studentin oder dem Studenten
    """
}

test "\"des\" after a comma is no relative pronoun" {
  expect plain.run("im Namen der Stadt, des Ärzt*in", :pair).text
    == "im Namen der Stadt, der Ärztin oder des Arztes"
}

test "a noun's gender isn't changed before a relative pronoun" {
  expect plain.listed("mit dem Lehrer*in, {each("der", "für den", "dessen")} es", :neutral)
    .contains(decisions.Doubt.pronoun.message)
}

test "a relative pronoun is seen after \"ohne\", and after a footnote" {
  text =
    each("ein Plan, ohne den Lehrer*innen scheitern", "ein Antrag,[^1] den Lehrer*innen stellen")
  expect plain.listed(text, :pair).contains(decisions.Doubt.open_case.message)
}

test "a word with one gender, or with a choice of number, isn't an inclusive form" {
  expect plain.listed("Maler:in, die Vorsitzende, 3 Seite/n", :colon) == ""
}

test "a pronoun or an article with no noun gets the symbol" {
  expect plain.run("Jede*r, der*die kommt, zeigt seinen/ihren Pass. Er/sie darf.", :colon).text
    == "Jede:r, der:die kommt, zeigt seinen:ihren Pass. Er:sie darf."
}

test "a pronoun or an article with no noun is listed if it can't be reworded, or may not be inclusive" {
  expect plain.listed("Jede*r darf", :pair) == """
    in:1:1: Jede*r: this doesn't clearly belong to a listed noun
      suggestion: Jede und jeder
    """
  expect plain.listed(each("der/die Vertrag/Verträge", "die *neue*n Regeln"), :colon)
    .contains(decisions.Doubt.no_noun.message)
}

test "an idiom isn't declined along with the noun" {
  expect plain.run("vor allem Lehrer*in", :pair).text == "vor allem Lehrerin oder Lehrer"
  expect plain.listed("unter anderem Lehrer*in", :neutral).contains(": anderem Lehrkraft")
}

test "a compound that's split by emphasis gets a symbol, but isn't reworded" {
  text = each("mit dem **Lehrer*in**-Team", "die *Lehrer*innen*bildung", "für *Musik*lehrer*innen")
  expect plain.run(text, :colon).text == text.replace("ehrer*", "ehrer:")
  expect plain.listed(text, each(Style.pair, Style.neutral))
    .contains(decisions.Doubt.awkward_compound.message)
}

test "a compound isn't broken up, or given a first part that German doesn't have" {
  text =
    each("mit dem Lehrer*in\u{2011}Team", "den [Lehrer*innen](a)verband", "die Rät*innensitzung")
  expect plain.listed(text, :pair).contains(decisions.Doubt.awkward_compound.message)
}

test "a phrase takes in its adverb, but not the nouns before it" {
  expect plain.run("Hallo. Sehr geehrte*r Lehrer*in, liebe*r Kolleg*in", :pair).text
    == "Hallo. Sehr geehrte Lehrerin oder sehr geehrter Lehrer, liebe*r Kolleg*in"
  expect plain.run("für Lehrer*innen und neue Bürger*innen", :pair).text
    == "für Lehrerinnen und Lehrer und neue Bürgerinnen und Bürger"
  expect plain.run("als Vorsitzende*r und neue*r Ärzt*in", :pair).text
    == "als Vorsitzende oder Vorsitzender und neue*r Ärzt*in"
  expect plain.run("DER*DIE NEUE LEHRER*IN", :neutral).text == "DIE NEUE LEHRKRAFT"
}

test "a mark after the whole masculine leaves the case to the words before it" {
  expect plain.run("Wir danken den Ärzte/innen. Die Rechte der Beamte*innen gelten.", :mixed).text
    == "Wir danken den Ärztinnen und Ärzten. Die Rechte der Beamtinnen und Beamten gelten."
  expect plain.run("mit dem/der Kollege/in", :mixed).text == "mit der Kollegin oder dem Kollegen"
  expect plain.run("Wir helfen Räten/innen.", :mixed).text == "Wir helfen Rätinnen und Räten."
  expect plain.listed("Wir helfen Räte/-innen.", :mixed)
    .ends_with("dative plural: Rätinnen und Räten")
}

test "a noun that shares an article across \"bzw.\" is left and listed" {
  joint = each("bzw.", "und/oder", "oder auch", "oder ggf.", "resp.")
  text = "Unterschrift des/der Lehrer/in {joint} Bürger/in"
  expect plain.run(text, :mixed).text == "Unterschrift der Lehrkraft {joint} Bürger/in"
  expect report.format("in", text, plain.run(text, :mixed).notices)
    .contains("Bürgerin oder Bürgers")
  expect plain.run("eine*n Ärzt*in {joint} Lehrer*in", :mixed).text
    == "eine Ärztin oder einen Arzt {joint} Lehrer*in"
  expect plain.run("des/der Lehrer/in {joint} des/der Bürger/in", :mixed).text
    == "der Lehrkraft {joint} der Bürgerin oder des Bürgers"
}

test "\"an die\" before a number doesn't settle the case" {
  expect plain.listed("Mit an die 300 Lehrer:innen wurde gesprochen.", :pair)
    .ends_with("dative plural: die 300 Lehrerinnen und Lehrern")
}
