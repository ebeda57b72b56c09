import ./helpers { markdown, plain }

test "every mark becomes the chosen symbol" {
  (style, symbol) = each((Style.star, "*"), (Style.colon, ":"), (Style.slash, "/"))
  expect plain.run("Bürger*innen, Ärzt:in, Lehrer/-innenzimmer, Kolleg\\*innen", style).text
    == "Bürger{symbol}innen, Ärzt{symbol}in, Lehrer{symbol}innenzimmer, Kolleg{symbol}innen"
}

test "text that only resembles an address or a quotation isn't passed over in silence" {
  expect plain.run("für Ärzt*innen...und so", :colon).text == "für Ärzt:innen...und so"
  expect plain.listed("Start › Ärzt*innen › Anträge", :colon)
    .contains(decisions.Doubt.unclear_quotation.message)
}

test "articles and adjectives get the symbol too, where the case is settled" {
  expect plain.run("Der/die *neue* Ärzt/in", :colon).text == "Der:die *neue* Ärzt:in"
  expect plain.run("mit dem Ärzt*in", :colon).text == "mit dem:der Ärzt:in"
  expect plain.run("Für eine gute Ärzt*in", :colon).text == "Für eine:n gute:n Ärzt:in"
  expect plain.run("VOM ÄRZT*IN", :slash).text == "VOM/VON DER ÄRZT/IN"
  expect plain.run("Ämter, die Ärzt*innen helfen", :colon).text == "Ämter, die Ärzt:innen helfen"
}

test "a phrase whose article depends on an open case is left and listed" {
  expect plain.listed("Ja,\nhier ist die **Ärzt*in**", :colon) == """
    in:2:10: die Ärzt*in: the case can't be settled
      nominative singular: der:die Ärzt:in
      accusative singular: den:die Ärzt:in
    """
}

test "a doubtful word is left and listed, unless it's already in the house style" {
  expect plain.listed("**Ärzt***innen „Ärzt*in Maler:in", :colon) == """
    in:1:3: Ärzt***innen: the noun has an unusual mark, or no capital letter
      suggestion: Ärzt:innen
    in:1:17: Ärzt*in: this may be quoted, but the quotation's marks don't pair up
      suggestion: Ärzt:in
    """
}

test "a plural is paired with \"und\", in its case" {
  expect plain.run("Liebe Bürger*innen,", :pair).text == "Liebe Bürgerinnen und Bürger,"
  expect plain.run("mit *Zahnärzt:innen*", :pair).text == "mit *Zahnärztinnen und Zahnärzten*"
  expect plain.run("die Beamt/-innen, den Räten/innen", :pair).text
    == "die Beamtinnen und Beamten, den Rätinnen und Räten"
  expect plain.run("für Beamt*innen", :pair).text == "für Beamtinnen und Beamte"
  expect plain.run("AN ALLE BÜRGER*INNEN", :pair).text == "AN ALLE BÜRGERINNEN UND BÜRGER"
}

test "a singular pair repeats its article and its adjectives" {
  expect plain.run("Der*die neue Ärzt*in", :pair).text == "Die neue Ärztin oder der neue Arzt"
  expect plain.run("des/der **Ärzt/in**", :pair).text == "der **Ärztin oder des Arztes**"
  expect plain.run("eine*n nette*n, kluge*n Student*in", :pair).text
    == "eine nette, kluge Studentin oder einen netten, klugen Studenten"
  expect plain.run("Jede*r Beamt*in", :pair).text == "Jede Beamtin und jeder Beamte"
  expect plain.run("mit Ihrem Ärzt*in", :pair).text == "mit Ihrer Ärztin oder Ihrem Arzt"
  expect plain.run("vom*von der Rät*in", :pair).text == "von der Rätin oder vom Rat"
  expect plain.run("Nette*r Ärzt*in gesucht", :pair).text == "Nette Ärztin oder netter Arzt gesucht"
  expect plain.run("Wer als Lehrer*in kommt", :pair).text == "Wer als Lehrerin oder Lehrer kommt"
}

test "a pair at the start of a compound shares the rest of the word" {
  expect plain.run("im Bürger*innenbüro", :pair).text == "im Bürgerinnen- und Bürgerbüro"
  expect plain.run("ärzt*innennah", :pair).text == "ärztinnen- und ärztenah"
}

test "an open case only matters if it affects the spelling" {
  expect plain.run("Wir helfen Kolleg*innen", :pair).text == "Wir helfen Kolleginnen und Kollegen"
  expect plain.listed("Wir helfen Bürger*innen", :pair) == """
    in:1:12: Bürger*innen: the case can't be settled
      nominative or accusative plural: Bürgerinnen und Bürger
      dative plural: Bürgerinnen und Bürgern
    """
}

test "a verb before the noun doesn't settle its case" {
  text = each(
    "Aller Voraussicht nach fehlen Lehrer*innen.",
    "Mit 67 gehen Lehrer*innen in Rente.",
    "Wir befragten Student*innen.",
  )
  expect plain.listed(text, :neutral).contains(decisions.Doubt.open_case.message)
}

test "an open number only matters if it affects the spelling" {
  expect plain.run("für Lehrer/-in/-innen", :colon).text == "für Lehrer:in(nen)"
  expect plain.listed("für Lehrer*in(nen)", :pair) == """
    in:1:5: Lehrer*in(nen): the number can't be settled
      accusative singular: Lehrerin oder Lehrer
      accusative plural: Lehrerinnen und Lehrer
    """
}

test "an open number that's mixed up with emphasis is left and listed" {
  expect plain.listed(each("*Lehrer:in*nen", "**Lehrer/in/innen**team"), :colon)
    .contains(decisions.Doubt.irregular.message)
  expect plain.run("*Lehrer*in*nen* und **Lehrer/in/innen**-Team", :colon).text
    == "*Lehrer:in(nen)* und **Lehrer:in(nen)**-Team"
}

test "a noun isn't reworded without the words that may belong to it" {
  text = each(
    "eine befähigte, geübte Ärzt*in",
    "die stellv. Ärzt*in",
    "ein „guter“ Ärzt*in",
    "die für Sie zuständige Ärzt*in",
    "ein*e im Team geübte*r Ärzt*in",
    "Maler*in oder Ärzt*in",
    "die Haus- und Zahnärzt*innen",
    "für (Fach-)Ärzt*innen",
  )
  expect plain.listed(text, :pair).contains(decisions.Doubt.unclear_start.message)
}

test "a noun whose article may be out of reach is also suggested in the genitive" {
  expect plain.listed("Name {each("des*der stellv.", "d.")} Lehrer*in", :pair)
    .contains("genitive singular: Lehrerin oder Lehrers")
}

test "an article isn't changed without its twin" {
  expect plain.listed("mit einem oder einer Lehrer*in", :neutral)
    .contains(decisions.Doubt.unclear_start.message)
  expect plain.run("mit der oder dem Lehrer*in", :colon).text == "mit der oder dem Lehrer:in"
}

test "a pair is only suggested in a word that ends in -schaft, or has two marks" {
  expect plain.listed(each("Lehrer*innenschaft", "die Bürger*innenrät*innen"), :pair)
    .contains(decisions.Doubt.awkward_compound.message)
}

test "a neutral term takes its own gender" {
  expect plain.run("Der*die neue Lehrer*in", :neutral).text == "Die neue Lehrkraft"
  expect plain.run("Ein*e neue*r *Beirät*in*", :neutral).text == "Ein neues *Beiratsmitglied*"
  expect plain.run("des/der Beirät/in", :neutral).text == "des Beiratsmitglieds"
  expect plain.run("zum*zur Lehrer*in", :neutral).text == "zur Lehrkraft"
  expect plain.run("Lehrer*in gesucht", :neutral).text == "Lehrkraft gesucht"
}

test "a neutral term is declined" {
  expect plain.run("mit Lehrer*innen", :neutral).text == "mit Lehrkräften"
  expect plain.run("für Student*innen", :neutral).text == "für Studierende"
  expect plain.run("für die Student*innen", :neutral).text == "für die Studierenden"
  expect plain.run("Rechte junger Student*innen", :neutral).text == "Rechte junger Studierender"
  expect plain.run("von dem*der Halter*in", :neutral).text == "von der haltenden Person"
  expect plain.listed("Halter*innen", :neutral) == """
    in:1:1: Halter*innen: the case can't be settled
      nominative or accusative plural: Haltende Personen
      dative plural: Haltenden Personen
    """
}

test "a neutral term only goes into compounds if the word list says so" {
  expect plain.run("die Musiklehrer*innen", :neutral).text == "die Musiklehrkräfte"
  expect plain.run("das Student*innenwerk", :neutral).text == "das Studierendenwerk"
  expect plain.listed("die Mitarbeiter*innen", :neutral)
    .contains(decisions.Doubt.awkward_compound.message)
  expect plain.listed("die Hundehalter*innen", :neutral)
    .contains(decisions.Doubt.no_neutral_term.message)
}

test "paired words are suggested where there's no neutral term" {
  expect plain.listed("die Bürger*innen, ja, mit dem*der Student*in", :neutral) == """
    in:1:1: die Bürger*innen: the word list has no neutral term for this form
      suggestion: die Bürgerinnen und Bürger
    in:1:27: dem*der Student*in: the word list has no neutral term for this form
      suggestion: der Studentin oder dem Studenten
    """
}

test "\"des\" after a comma is no relative pronoun" {
  expect plain.run("im Namen der Stadt, des Ärzt*in", :pair).text
    == "im Namen der Stadt, der Ärztin oder des Arztes"
}

test "a noun's gender isn't changed before a relative pronoun" {
  expect plain.listed("mit dem Lehrer*in, {each("der", "für den", "dessen")} es", :neutral)
    .contains(decisions.Doubt.pronoun.message)
}

test "a relative pronoun is seen after \"ohne\", and after a footnote" {
  text =
    each("ein Plan, ohne den Lehrer*innen scheitern", "ein Antrag,[^1] den Lehrer*innen stellen")
  expect plain.listed(text, :pair).contains(decisions.Doubt.open_case.message)
}

test "a noun that's declined like an adjective is worded in each style" {
  expect plain.run("ein/e Vorsitzende/r", :colon).text == "ein:e Vorsitzende:r"
  expect plain.run("ein*e Vorsitzende*r", :pair).text == "eine Vorsitzende oder ein Vorsitzender"
  expect plain.run("der/die Vorsitzende/r", :pair).text == "die Vorsitzende oder der Vorsitzende"
  expect plain.run("dem*der neuen Ratsvorsitzenden", :pair).text
    == "der neuen Ratsvorsitzenden oder dem neuen Ratsvorsitzenden"
  expect plain.run("an den*die Vorsitzende*n", :neutral).text == "an den Vorsitz"
  expect plain.run("als Vorsitzende*r Ärzt*in", :pair).text
    == "als Vorsitzende Ärztin oder Vorsitzender Arzt"
  expect plain.listed("Ein*e Delegierte*r", :pair)
    .ends_with("suggestion: Eine Delegierte oder ein Delegierter")
}

test "a word with one gender, or with a choice of number, isn't an inclusive form" {
  expect plain.listed("Maler:in, die Vorsitzende, 3 Seite/n", :colon) == ""
}

test "a pronoun or an article with no noun gets the symbol" {
  expect plain.run("Jede*r, der*die kommt, zeigt seinen/ihren Pass. Er/sie darf.", :colon).text
    == "Jede:r, der:die kommt, zeigt seinen:ihren Pass. Er:sie darf."
}

test "a pronoun or an article with no noun is listed if it can't be reworded, or may not be inclusive" {
  expect plain.listed("Jede*r darf", :pair) == """
    in:1:1: Jede*r: this doesn't clearly belong to a listed noun
      suggestion: Jede und jeder
    """
  expect plain.listed(each("der/die Vertrag/Verträge", "die *neue*n Regeln"), :colon)
    .contains(decisions.Doubt.no_noun.message)
}

test "an idiom isn't declined along with the noun" {
  expect plain.run("vor allem Lehrer*in", :pair).text == "vor allem Lehrerin oder Lehrer"
  expect plain.listed("unter anderem Lehrer*in", :neutral).contains(": anderem Lehrkraft")
}

test "a compound that's split by emphasis gets a symbol, but isn't reworded" {
  text = each("mit dem **Lehrer*in**-Team", "die *Lehrer*innen*bildung", "für *Musik*lehrer*innen")
  expect plain.run(text, :colon).text == text.replace("ehrer*", "ehrer:")
  expect plain.listed(text, each(Style.pair, Style.neutral))
    .contains(decisions.Doubt.awkward_compound.message)
}

test "a compound isn't broken up, or given a first part that German doesn't have" {
  text =
    each("mit dem Lehrer*in\u{2011}Team", "den [Lehrer*innen](a)verband", "die Rät*innensitzung")
  expect plain.listed(text, :pair).contains(decisions.Doubt.awkward_compound.message)
}

test "a phrase takes in its adverb, but not the nouns before it" {
  expect plain.run("Hallo. Sehr geehrte*r Lehrer*in, liebe*r Kolleg*in", :pair).text
    == "Hallo. Sehr geehrte Lehrerin oder sehr geehrter Lehrer, liebe*r Kolleg*in"
  expect plain.run("für Lehrer*innen und neue Bürger*innen", :pair).text
    == "für Lehrerinnen und Lehrer und neue Bürgerinnen und Bürger"
  expect plain.run("als Vorsitzende*r und neue*r Ärzt*in", :pair).text
    == "als Vorsitzende oder Vorsitzender und neue*r Ärzt*in"
  expect plain.run("DER*DIE NEUE LEHRER*IN", :neutral).text == "DIE NEUE LEHRKRAFT"
}

test "a pair after \"kein\" is joined by \"und\"" {
  expect plain.run("Kein*e Bürger*in darf benachteiligt werden.", :pair).text
    == "Keine Bürgerin und kein Bürger darf benachteiligt werden."
  expect plain.run("Das gilt für keine:n neue:n Lehrer:in, aber für eine:n Bürger:in.", :pair).text
    == "Das gilt für keine neue Lehrerin und keinen neuen Lehrer, aber für eine Bürgerin oder einen Bürger."
  expect plain.run("KEIN*E VORSITZENDE*R", :pair).text == "KEINE VORSITZENDE UND KEIN VORSITZENDER"
}

test "a pair that's suggested after \"kein\" is joined by \"und\"" {
  text = "Kein*e Bürger*in fehlt. Kein*e Lehrer*in fehlt."
  expect plain.run(text, :neutral).text == "Kein*e Bürger*in fehlt. Keine Lehrkraft fehlt."
  expect plain.run(text, :neutral).suggestions() == ["Keine Bürgerin und kein Bürger"]
  expect plain.listed("Hier ist keine Ärzt*in", :pair) == """
    in:1:10: keine Ärzt*in: the case can't be settled
      nominative singular: keine Ärztin und kein Arzt
      accusative singular: keine Ärztin und keinen Arzt
    """
}

test "\"kein\" with no noun is suggested with \"und\"" {
  expect plain.listed("Keine*r darf", :pair).ends_with("suggestion: Keine und keiner")
  expect plain.listed("Das hilft keinem*r", :neutral).ends_with("suggestion: keiner und keinem")
  expect plain.listed("Eine*r darf", :pair).ends_with("suggestion: Eine oder einer")
}

test "in the mixed style, a relative pronoun only stops a term" {
  expect plain.listed("mit dem*der Lehrer*in, der es weiß", :mixed)
    .contains(decisions.Doubt.pronoun.message)
  expect plain.run("mit dem*der Student*in, der es weiß", :mixed).text
    == "mit der Studentin oder dem Studenten, der es weiß"
}

test "in the mixed style, a compound that can't be paired may still have a term" {
  expect plain.listed("die Beirät*innenwahl", :mixed).ends_with("suggestion: Beiratsmitgliederwahl")
  expect plain.listed("die Rät*innenwahl", :mixed) == plain.listed("die Rät*innenwahl", :pair)
}

test "in the mixed style, an open number gets a pair for the singular and a term for the plural" {
  expect plain.listed("für Student*in(nen){each("", ", die es wissen")}", :mixed) == """
    in:1:5: Student*in(nen): the number can't be settled
      accusative singular: Studentin oder Studenten
      accusative plural: Studierende
    """
}

test "a mark after the whole masculine leaves the case to the words before it" {
  expect plain.run("Wir danken den Ärzte/innen. Die Rechte der Beamte*innen gelten.", :mixed).text
    == "Wir danken den Ärztinnen und Ärzten. Die Rechte der Beamtinnen und Beamten gelten."
  expect plain.run("mit dem/der Kollege/in", :mixed).text == "mit der Kollegin oder dem Kollegen"
  expect plain.run("Wir helfen Räten/innen.", :mixed).text == "Wir helfen Rätinnen und Räten."
  expect plain.listed("Wir helfen Räte/-innen.", :mixed)
    .ends_with("dative plural: Rätinnen und Räten")
}

test "a noun that shares an article across \"bzw.\" is left and listed" {
  joint = each("bzw.", "und/oder", "oder auch", "oder ggf.", "resp.")
  text = "Unterschrift des/der Lehrer/in {joint} Bürger/in"
  expect plain.run(text, :mixed).text == "Unterschrift der Lehrkraft {joint} Bürger/in"
  expect report.format("in", text, plain.run(text, :mixed).notices)
    .contains("Bürgerin oder Bürgers")
  expect plain.run("eine*n Ärzt*in {joint} Lehrer*in", :mixed).text
    == "eine Ärztin oder einen Arzt {joint} Lehrer*in"
  expect plain.run("des/der Lehrer/in {joint} des/der Bürger/in", :mixed).text
    == "der Lehrkraft {joint} der Bürgerin oder des Bürgers"
}

test "\"an die\" before a number doesn't settle the case" {
  expect plain.listed("Mit an die 300 Lehrer:innen wurde gesprochen.", :pair)
    .ends_with("dative plural: die 300 Lehrerinnen und Lehrern")
}
