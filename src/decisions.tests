import ./helpers { plain }

test "a phrase whose article depends on an open case is left and listed" {
  expect plain.listed("Ja,\nhier ist die **Ärzt*in**", :colon) == """
    in:2:10: die Ärzt*in: the case can't be settled
      nominative singular: der:die Ärzt:in
      accusative singular: den:die Ärzt:in
    """
}

test "a doubtful word is left and listed, unless it's already in the house style" {
  expect plain.listed("**Ärzt***innen „Ärzt*in Maler:in", :colon) == """
    in:1:3: Ärzt***innen: the noun has an unusual mark, or no capital letter
      suggestion: Ärzt:innen
    in:1:17: Ärzt*in: this may be quoted, but the quotation's marks don't pair up
      suggestion: Ärzt:in
    """
}

test "an open case only matters if it affects the spelling" {
  expect plain.run("Wir helfen Kolleg*innen", :pair).text == "Wir helfen Kolleginnen und Kollegen"
  expect plain.listed("Wir helfen Bürger*innen", :pair) == """
    in:1:12: Bürger*innen: the case can't be settled
      nominative or accusative plural: Bürgerinnen und Bürger
      dative plural: Bürgerinnen und Bürgern
    """
}

test "an open number only matters if it affects the spelling" {
  expect plain.run("für Lehrer/-in/-innen", :colon).text == "für Lehrer:in(nen)"
  expect plain.listed("für Lehrer*in(nen)", :pair) == """
    in:1:5: Lehrer*in(nen): the number can't be settled
      accusative singular: Lehrerin oder Lehrer
      accusative plural: Lehrerinnen und Lehrer
    """
}

test "an open number that's mixed up with emphasis is left and listed" {
  expect plain.listed(each("*Lehrer:in*nen", "**Lehrer/in/innen**team"), :colon)
    .contains(Doubt.irregular.message)
  expect plain.run("*Lehrer*in*nen* und **Lehrer/in/innen**-Team", :colon).text
    == "*Lehrer:in(nen)* und **Lehrer:in(nen)**-Team"
}

test "a pair is only suggested in a word that ends in -schaft, or has two marks" {
  expect plain.listed(each("Lehrer*innenschaft", "die Bürger*innenrät*innen"), :pair)
    .contains(Doubt.awkward_compound.message)
}

test "a neutral term only goes into compounds if the word list says so" {
  expect plain.run("die Musiklehrer*innen", :neutral).text == "die Musiklehrkräfte"
  expect plain.run("das Student*innenwerk", :neutral).text == "das Studierendenwerk"
  expect plain.listed("die Mitarbeiter*innen", :neutral).contains(Doubt.awkward_compound.message)
  expect plain.listed("die Hundehalter*innen", :neutral).contains(Doubt.no_neutral_term.message)
}

test "paired words are suggested where there's no neutral term" {
  expect plain.listed("die Bürger*innen, ja, mit dem*der Student*in", :neutral) == """
    in:1:1: die Bürger*innen: the word list has no neutral term for this form
      suggestion: die Bürgerinnen und Bürger
    in:1:27: dem*der Student*in: the word list has no neutral term for this form
      suggestion: der Studentin oder dem Studenten
    """
}

test "a word with one gender, or with a choice of number, isn't an inclusive form" {
  expect plain.listed("Maler:in, die Vorsitzende, 3 Seite/n", :colon) == ""
}

test "a pronoun or an article with no noun gets the symbol" {
  expect plain.run("Jede*r, der*die kommt, zeigt seinen/ihren Pass. Er/sie darf.", :colon).text
    == "Jede:r, der:die kommt, zeigt seinen:ihren Pass. Er:sie darf."
}

test "a pronoun or an article with no noun is listed if it can't be reworded, or may not be inclusive" {
  expect plain.listed("Jede*r darf", :pair) == """
    in:1:1: Jede*r: this doesn't clearly belong to a listed noun
      suggestion: Jede und jeder
    """
  expect plain.listed(each("der/die Vertrag/Verträge", "die *neue*n Regeln"), :colon)
    .contains(Doubt.no_noun.message)
}

test "a compound that's split by emphasis gets a symbol, but isn't reworded" {
  text = each("mit dem **Lehrer*in**-Team", "die *Lehrer*innen*bildung", "für *Musik*lehrer*innen")
  expect plain.run(text, :colon).text == text.replace("ehrer*", "ehrer:")
  expect plain.listed(text, each(Style.pair, Style.neutral))
    .contains(Doubt.awkward_compound.message)
}

test "a compound isn't broken up, or given a first part that German doesn't have" {
  text =
    each("mit dem Lehrer*in\u{2011}Team", "den [Lehrer*innen](a)verband", "die Rät*innensitzung")
  expect plain.listed(text, :pair).contains(Doubt.awkward_compound.message)
}
