import ./samples

fn run(text: Str, style: Style, escapes_stars: Bool = false) -> Rewritten {
  protected = titles.parse(samples.title)
  rewrite(text, HouseRules { words: samples.list(), titles: protected, style, escapes_stars })
}

fn output(text: Str, style: Style, escapes_stars: Bool = false) -> Text {
  run(text, style, escapes_stars).text.into_text() else panic("the output is UTF-8")
}

// Checks that the text is unchanged, and returns the report without its final newline.
fn review(text: Str, style: Style, escapes_stars: Bool = false) -> Text {
  rewritten = run(text, style, escapes_stars)
  expect rewritten.text == text.bytes
  report.format("in", text, rewritten.notices).trim_end()
}

test "every mark becomes the chosen symbol" {
  (style, symbol) = each((Style.star, "*"), (Style.colon, ":"), (Style.slash, "/"))
  expect output("Bürger*innen, Ärzt:in, Lehrer/-innenzimmer, Kolleg\\*innen", style)
    == "Bürger{symbol}innen, Ärzt{symbol}in, Lehrer{symbol}innenzimmer, Kolleg{symbol}innen"
}

test "emphasis and other punctuation stay as they are" {
  expect output("* *Bürger*innen* und **Lehrer*innen**: 2*3, und/oder *Lehrer* in\r\n", :colon)
    == "* *Bürger:innen* und **Lehrer:innen**: 2*3, und/oder *Lehrer* in\r\n"
}

test "in Markdown, a star that's written can't open emphasis" {
  expect output("*Bürger:innen* und Lehrer*innen und Ärzt\\*innen", :star, escapes_stars: true)
    == "*Bürger\\*innen* und Lehrer\\*innen und Ärzt\\*innen"
}

test "code, addresses and block quotes stay as they are" {
  expect output("`Ärzt*in` [Ärzt*in](/Ärzt/in) <b>Ärzt*in</b>\n\n> Ärzt*in\n\nÄrzt*in", :colon)
    == "`Ärzt*in` [Ärzt:in](/Ärzt/in) <b>Ärzt:in</b>\n\n> Ärzt*in\n\nÄrzt:in"
}

test "a link or a footnote still finds its target" {
  expect review("Text[^Ärzt*innen]\n\n[^Ärzt*innen]: so\n\n[a]: Ärzt/innen/index", :colon) == ""
  expect review("mit [Ärzt*innen]\n\n[Ärzt*innen]: /a", :pair)
    .ends_with("suggestion: Ärztinnen und Ärzten")
}

test "quotations stay as they are" {
  expect output("Ärzt*in „Ärzt*in, ‚Ärzt/in‘“ Ärzt*in \"Ärzt*in\n\nÄrzt*in", :colon)
    == "Ärzt:in „Ärzt*in, ‚Ärzt/in‘“ Ärzt:in \"Ärzt*in\n\nÄrzt:in"
}

test "so do those that start in an unusual way" {
  text = each(
    "Sie sagt: ”für Ärzt*innen”",
    "Sie sagt: ,für Ärzt*innen‘",
    "Sie sagt: >>für Ärzt*innen<<",
    "So ist es.\"§ 5 gilt für Ärzt*innen\"",
    "> Das ist die\n#1 für Ärzt*innen",
    "1.\t> für Ärzt*innen",
  )
  expect output(text, :pair) == text
}

test "text that only resembles an address or a quotation isn't passed over in silence" {
  expect output("für Ärzt*innen...und so", :colon) == "für Ärzt:innen...und so"
  expect review("Start › Ärzt*innen › Anträge", :colon)
    .contains(decisions.Doubt.unclear_quotation.message)
}

test "a protected title stays as it is" {
  expect output("Bürger*innenräte laut des *Gesetzes über Bürger/innenräte*", :colon)
    == "Bürger:innenräte laut des *Gesetzes über Bürger/innenräte*"
}

test "even if it's hyphenated, or has a numbered footnote" {
  text = each("Ge-\nsetz über Bürger*innenräte", "Gesetz<sup>1</sup> über Bürger*innenräte")
  expect output(text, :colon) == text
}

test "articles and adjectives get the symbol too, where the case is settled" {
  expect output("Der/die *neue* Ärzt/in", :colon) == "Der:die *neue* Ärzt:in"
  expect output("mit dem Ärzt*in", :colon) == "mit dem:der Ärzt:in"
  expect output("Für eine gute Ärzt*in", :colon) == "Für eine:n gute:n Ärzt:in"
  expect output("VOM ÄRZT*IN", :slash) == "VOM/VON DER ÄRZT/IN"
  expect output("Ämter, die Ärzt*innen helfen", :colon) == "Ämter, die Ärzt:innen helfen"
}

test "a phrase whose article depends on an open case is left and listed" {
  expect review("Ja,\nhier ist die **Ärzt*in**", :colon) == """
    in:2:10: die Ärzt*in: the case can't be settled
      nominative singular: der:die Ärzt:in
      accusative singular: den:die Ärzt:in
    """
}

test "a doubtful word is left and listed, unless it's already in the house style" {
  expect review("**Ärzt***innen „Ärzt*in Maler:in", :colon) == """
    in:1:3: Ärzt***innen: the noun has an unusual mark, or no capital letter
      suggestion: Ärzt:innen
    in:1:17: Ärzt*in: this may be quoted, but the quotation's marks don't pair up
      suggestion: Ärzt:in
    """
}

test "paired words in the plural" {
  expect output("Liebe Bürger*innen,", :pair) == "Liebe Bürgerinnen und Bürger,"
  expect output("mit *Zahnärzt:innen*", :pair) == "mit *Zahnärztinnen und Zahnärzten*"
  expect output("die Beamt/-innen, den Räten/innen", :pair)
    == "die Beamtinnen und Beamten, den Rätinnen und Räten"
  expect output("für Beamt*innen", :pair) == "für Beamtinnen und Beamte"
  expect output("AN ALLE BÜRGER*INNEN", :pair) == "AN ALLE BÜRGERINNEN UND BÜRGER"
}

test "paired words in the singular" {
  expect output("Der*die neue Ärzt*in", :pair) == "Die neue Ärztin oder der neue Arzt"
  expect output("des/der **Ärzt/in**", :pair) == "der **Ärztin oder des Arztes**"
  expect output("eine*n nette*n, kluge*n Student*in", :pair)
    == "eine nette, kluge Studentin oder einen netten, klugen Studenten"
  expect output("Jede*r Beamt*in", :pair) == "Jede Beamtin und jeder Beamte"
  expect output("mit Ihrem Ärzt*in", :pair) == "mit Ihrer Ärztin oder Ihrem Arzt"
  expect output("vom*von der Rät*in", :pair) == "von der Rätin oder vom Rat"
  expect output("Nette*r Ärzt*in gesucht", :pair) == "Nette Ärztin oder netter Arzt gesucht"
  expect output("Wer als Lehrer*in kommt", :pair) == "Wer als Lehrerin oder Lehrer kommt"
}

test "paired words at the start of a compound" {
  expect output("im Bürger*innenbüro", :pair) == "im Bürgerinnen- und Bürgerbüro"
  expect output("ärzt*innennah", :pair) == "ärztinnen- und ärztenah"
}

test "an open case only matters if it affects the spelling" {
  expect output("Wir helfen Kolleg*innen", :pair) == "Wir helfen Kolleginnen und Kollegen"
  expect review("Wir helfen Bürger*innen", :pair) == """
    in:1:12: Bürger*innen: the case can't be settled
      nominative or accusative plural: Bürgerinnen und Bürger
      dative plural: Bürgerinnen und Bürgern
    """
}

test "a verb before the noun doesn't settle its case" {
  text = each(
    "Aller Voraussicht nach fehlen Lehrer*innen.",
    "Mit 67 gehen Lehrer*innen in Rente.",
    "Wir befragten Student*innen.",
  )
  expect review(text, :neutral).contains(decisions.Doubt.open_case.message)
}

test "and so does an open number" {
  expect output("für Lehrer/-in/-innen", :colon) == "für Lehrer:in(nen)"
  expect review("für Lehrer*in(nen)", :pair) == """
    in:1:5: Lehrer*in(nen): the number can't be settled
      accusative singular: Lehrerin oder Lehrer
      accusative plural: Lehrerinnen und Lehrer
    """
}

test "an open number that's mixed up with emphasis is left and listed" {
  expect review(each("*Lehrer:in*nen", "**Lehrer/in/innen**team"), :colon)
    .contains(decisions.Doubt.irregular.message)
  expect output("*Lehrer*in*nen* und **Lehrer/in/innen**-Team", :colon)
    == "*Lehrer:in(nen)* und **Lehrer:in(nen)**-Team"
}

test "a noun isn't reworded without the words that may belong to it" {
  text = each(
    "eine befähigte, geübte Ärzt*in",
    "die stellv. Ärzt*in",
    "ein „guter“ Ärzt*in",
    "die für Sie zuständige Ärzt*in",
    "ein*e im Team geübte*r Ärzt*in",
    "Maler*in oder Ärzt*in",
    "die Haus- und Zahnärzt*innen",
    "für (Fach-)Ärzt*innen",
  )
  expect review(text, :pair).contains(decisions.Doubt.unclear_start.message)
}

test "its suggestions include the genitive" {
  expect review("Name {each("des*der stellv.", "d.")} Lehrer*in", :pair)
    .contains("genitive singular: Lehrerin oder Lehrers")
}

test "an article isn't changed without its twin" {
  expect review("mit einem oder einer Lehrer*in", :neutral)
    .contains(decisions.Doubt.unclear_start.message)
  expect output("mit der oder dem Lehrer*in", :colon) == "mit der oder dem Lehrer:in"
}

test "some compounds are only suggested" {
  expect review(each("Lehrer*innenschaft", "die Bürger*innenrät*innen"), :pair)
    .contains(decisions.Doubt.awkward_compound.message)
}

test "a neutral term takes its own gender" {
  expect output("Der*die neue Lehrer*in", :neutral) == "Die neue Lehrkraft"
  expect output("Ein*e neue*r *Beirät*in*", :neutral) == "Ein neues *Beiratsmitglied*"
  expect output("des/der Beirät/in", :neutral) == "des Beiratsmitglieds"
  expect output("zum*zur Lehrer*in", :neutral) == "zur Lehrkraft"
  expect output("Lehrer*in gesucht", :neutral) == "Lehrkraft gesucht"
}

test "a neutral term is declined" {
  expect output("mit Lehrer*innen", :neutral) == "mit Lehrkräften"
  expect output("für Student*innen", :neutral) == "für Studierende"
  expect output("für die Student*innen", :neutral) == "für die Studierenden"
  expect output("Rechte junger Student*innen", :neutral) == "Rechte junger Studierender"
  expect output("von dem*der Halter*in", :neutral) == "von der haltenden Person"
  expect review("Halter*innen", :neutral) == """
    in:1:1: Halter*innen: the case can't be settled
      nominative or accusative plural: Haltende Personen
      dative plural: Haltenden Personen
    """
}

test "a neutral term only goes into compounds if the word list says so" {
  expect output("die Musiklehrer*innen", :neutral) == "die Musiklehrkräfte"
  expect output("das Student*innenwerk", :neutral) == "das Studierendenwerk"
  expect review("die Mitarbeiter*innen", :neutral)
    .contains(decisions.Doubt.awkward_compound.message)
  expect review("die Hundehalter*innen", :neutral).contains(decisions.Doubt.no_neutral_term.message)
}

test "paired words are suggested where there's no neutral term" {
  expect review("die Bürger*innen, ja, mit dem*der Student*in", :neutral) == """
    in:1:1: die Bürger*innen: the word list has no neutral term for this form
      suggestion: die Bürgerinnen und Bürger
    in:1:27: dem*der Student*in: the word list has no neutral term for this form
      suggestion: der Studentin oder dem Studenten
    """
}

test "\"des\" after a comma is no relative pronoun" {
  expect output("im Namen der Stadt, des Ärzt*in", :pair)
    == "im Namen der Stadt, der Ärztin oder des Arztes"
}

test "a noun's gender isn't changed before a relative pronoun" {
  expect review("mit dem Lehrer*in, {each("der", "für den", "dessen")} es", :neutral)
    .contains(decisions.Doubt.pronoun.message)
}

test "a relative pronoun is seen after \"ohne\", and after a footnote" {
  text =
    each("ein Plan, ohne den Lehrer*innen scheitern", "ein Antrag,[^1] den Lehrer*innen stellen")
  expect review(text, :pair).contains(decisions.Doubt.open_case.message)
}

test "nouns that are declined like adjectives" {
  expect output("ein/e Vorsitzende/r", :colon) == "ein:e Vorsitzende:r"
  expect output("ein*e Vorsitzende*r", :pair) == "eine Vorsitzende oder ein Vorsitzender"
  expect output("der/die Vorsitzende/r", :pair) == "die Vorsitzende oder der Vorsitzende"
  expect output("dem*der neuen Ratsvorsitzenden", :pair)
    == "der neuen Ratsvorsitzenden oder dem neuen Ratsvorsitzenden"
  expect output("an den*die Vorsitzende*n", :neutral) == "an den Vorsitz"
  expect output("als Vorsitzende*r Ärzt*in", :pair)
    == "als Vorsitzende Ärztin oder Vorsitzender Arzt"
  expect review("Ein*e Delegierte*r", :pair)
    .ends_with("suggestion: Eine Delegierte oder ein Delegierter")
}

test "a word with one gender, or with a choice of number, isn't an inclusive form" {
  expect review("Maler:in, die Vorsitzende, 3 Seite/n", :colon) == ""
}

test "a pronoun or an article with no noun gets the symbol" {
  expect output("Jede*r, der*die kommt, zeigt seinen/ihren Pass. Er/sie darf.", :colon)
    == "Jede:r, der:die kommt, zeigt seinen:ihren Pass. Er:sie darf."
}

test "it's listed if it can't be reworded, or may not be inclusive" {
  expect review("Jede*r darf", :pair) == """
    in:1:1: Jede*r: this doesn't clearly belong to a listed noun
      suggestion: Jede und jeder
    """
  expect review(each("der/die Vertrag/Verträge", "die *neue*n Regeln"), :colon)
    .contains(decisions.Doubt.no_noun.message)
}

test "a quoted star is listed if Markdown could pair it with another" {
  expect review("„Ärzt*in“ *so*", :pair, escapes_stars: true) == """
    in:1:2: Ärzt*in: this has to stay as it is, but Markdown may take its star for emphasis
      suggestion: Ärzt\\*in
    """
  expect review("„Ärzt*in“ *so*", :pair) == ""

  safe = each("„Ärzt*in“ Ärzt*in", "„Ärzt*in“\n\n*so*", "„Ärzt\\*in“ *so*", "„Ärzt*in“ `*`")
  expect run(safe, :star, escapes_stars: true).notices.is_empty()
}

test "an idiom isn't declined along with the noun" {
  expect output("vor allem Lehrer*in", :pair) == "vor allem Lehrerin oder Lehrer"
  expect review("unter anderem Lehrer*in", :neutral).contains(": anderem Lehrkraft")
}

test "a compound that's split by emphasis gets a symbol, but isn't reworded" {
  text = each("mit dem **Lehrer*in**-Team", "die *Lehrer*innen*bildung", "für *Musik*lehrer*innen")
  expect output(text, :colon) == text.replace("ehrer*", "ehrer:")
  expect review(text, each(Style.pair, Style.neutral))
    .contains(decisions.Doubt.awkward_compound.message)
}

test "a compound isn't broken up, or given a first part that German doesn't have" {
  text =
    each("mit dem Lehrer*in\u{2011}Team", "den [Lehrer*innen](a)verband", "die Rät*innensitzung")
  expect review(text, :pair).contains(decisions.Doubt.awkward_compound.message)
}

test "a phrase takes in its adverb, but not the nouns before it" {
  expect output("Hallo. Sehr geehrte*r Lehrer*in, liebe*r Kolleg*in", :pair)
    == "Hallo. Sehr geehrte Lehrerin oder sehr geehrter Lehrer, liebe*r Kolleg*in"
  expect output("für Lehrer*innen und neue Bürger*innen", :pair)
    == "für Lehrerinnen und Lehrer und neue Bürgerinnen und Bürger"
  expect output("als Vorsitzende*r und neue*r Ärzt*in", :pair)
    == "als Vorsitzende oder Vorsitzender und neue*r Ärzt*in"
  expect output("DER*DIE NEUE LEHRER*IN", :neutral) == "DIE NEUE LEHRKRAFT"
}

test "a heading's last words don't belong to the phrase under it" {
  newline = each("\n", "\r\n")
  expect review("## Das steht Ihnen zu{newline}Bürger*innen erhalten Wohngeld.", :pair) == """
    in:2:1: Bürger*innen: the case can't be settled
      nominative or accusative plural: Bürgerinnen und Bürger
      dative plural: Bürgerinnen und Bürgern
    """
  expect review("# Für alle{newline}Student*innen können teilnehmen.", :neutral)
    .contains(decisions.Doubt.open_case.message)
  expect output("## Machen Sie mit{newline}Die Lehrer*innen helfen gern.", :pair)
    == "## Machen Sie mit{newline}Die Lehrerinnen und Lehrer helfen gern."
}

test "a heading has one to six # and a space or a tab, after three spaces at most" {
  start = each("# ", "###### ", "#\t", "   ## ", "\u{feff}# ", "Hallo\n# ", "# Hallo\n## ")
  expect review("{start}Machen Sie mit\nBürger*innen", :pair)
    .contains(decisions.Doubt.open_case.message)
}

test "any other line runs on, and the forms in a heading are rewritten" {
  line = each("mit", "**Wir reden mit**", "#mit", "####### mit", "    # mit", "\t# mit", "a # mit")
  expect output("## Hilfe für Lehrer*innen\n{line}\nBürger*innen.", :pair)
    == "## Hilfe für Lehrerinnen und Lehrer\n{line}\nBürgerinnen und Bürgern."
}

test "a heading is worded without the line under it" {
  expect output("# Der*die\nLehrer*in", :neutral) == "# Der*die\nLehrkraft"
  expect output("# Kommen Sie als Lehrer*in, mit\nDer Ausflug", :neutral)
    == "# Kommen Sie als Lehrkraft, mit\nDer Ausflug"
}

test "code and tags don't run on from a heading" {
  (opening, closing) = each(("So geht`s", "gibt`s"), ("Wenn a <b", "a> b"))
  expect output("# {opening} für Ärzt*innen\nFür Ärzt*innen {closing}", :colon)
    == "# {opening} für Ärzt:innen\nFür Ärzt:innen {closing}"
}

test "quotations and titles are protected across the end of a heading" {
  quoted = each(
    "# „Für Ärzt*innen\nfür Ärzt*innen“",
    "# \"Für Ärzt*innen\nfür Ärzt*innen\"",
    "# <q>Für Ärzt*innen\nfür Ärzt*innen</q>",
    "> Zitat\n  # Titel\nfür Ärzt*innen",
    "# Gesetz über\nBürger*innenräte",
  )
  expect review(quoted, :pair) == ""
  expect review("# „Titel\nfür Ärzt*innen", :pair)
    .contains(decisions.Doubt.unclear_quotation.message)
  expect review("# *Titel*\n„Ärzt*in“", :pair, escapes_stars: true)
    .contains(decisions.Doubt.bare_star.message)
}

test "a pair after \"kein\" is joined by \"und\"" {
  expect output("Kein*e Bürger*in darf benachteiligt werden.", :pair)
    == "Keine Bürgerin und kein Bürger darf benachteiligt werden."
  expect output("Das gilt für keine:n neue:n Lehrer:in, aber für eine:n Bürger:in.", :pair)
    == "Das gilt für keine neue Lehrerin und keinen neuen Lehrer, aber für eine Bürgerin oder einen Bürger."
  expect output("KEIN*E VORSITZENDE*R", :pair) == "KEINE VORSITZENDE UND KEIN VORSITZENDER"
}

test "so is one that's suggested" {
  text = "Kein*e Bürger*in fehlt. Kein*e Lehrer*in fehlt."
  expect output(text, :neutral) == "Kein*e Bürger*in fehlt. Keine Lehrkraft fehlt."
  expect run(text, :neutral).notices.flat_map(notice => notice.suggestions.map(next => next.text))
    == ["Keine Bürgerin und kein Bürger"]
  expect review("Hier ist keine Ärzt*in", :pair) == """
    in:1:10: keine Ärzt*in: the case can't be settled
      nominative singular: keine Ärztin und kein Arzt
      accusative singular: keine Ärztin und keinen Arzt
    """
}

test "and so is \"kein\" with no noun" {
  expect review("Keine*r darf", :pair).ends_with("suggestion: Keine und keiner")
  expect review("Das hilft keinem*r", :neutral).ends_with("suggestion: keiner und keinem")
  expect review("Eine*r darf", :pair).ends_with("suggestion: Eine oder einer")
}

test "in the mixed style, a relative pronoun only stops a term" {
  expect review("mit dem*der Lehrer*in, der es weiß", :mixed)
    .contains(decisions.Doubt.pronoun.message)
  expect output("mit dem*der Student*in, der es weiß", :mixed)
    == "mit der Studentin oder dem Studenten, der es weiß"
}

test "in the mixed style, a compound that can't be paired may still have a term" {
  expect review("die Beirät*innenwahl", :mixed).ends_with("suggestion: Beiratsmitgliederwahl")
  expect review("die Rät*innenwahl", :mixed) == review("die Rät*innenwahl", :pair)
}

test "in the mixed style, an open number gets a pair for the singular and a term for the plural" {
  expect review("für Student*in(nen){each("", ", die es wissen")}", :mixed) == """
    in:1:5: Student*in(nen): the number can't be settled
      accusative singular: Studentin oder Studenten
      accusative plural: Studierende
    """
}

test "a comma on the line above a heading starts no relative clause in it" {
  expect output("Liebe Leute,\n## Die Lehrer*innen kommen\n", :neutral)
    == "Liebe Leute,\n## Die Lehrkräfte kommen\n"
}

test "a mark after the whole masculine leaves the case to the words before it" {
  expect output("Wir danken den Ärzte/innen. Die Rechte der Beamte*innen gelten.", :mixed)
    == "Wir danken den Ärztinnen und Ärzten. Die Rechte der Beamtinnen und Beamten gelten."
  expect output("mit dem/der Kollege/in", :mixed) == "mit der Kollegin oder dem Kollegen"
  expect output("Wir helfen Räten/innen.", :mixed) == "Wir helfen Rätinnen und Räten."
  expect review("Wir helfen Räte/-innen.", :mixed).ends_with("dative plural: Rätinnen und Räten")
}

test "a noun that shares an article across \"bzw.\" is left and listed" {
  joint = each("bzw.", "und/oder", "oder auch", "oder ggf.", "resp.")
  text = "Unterschrift des/der Lehrer/in {joint} Bürger/in"
  expect output(text, :mixed) == "Unterschrift der Lehrkraft {joint} Bürger/in"
  expect report.format("in", text, run(text, :mixed).notices).contains("Bürgerin oder Bürgers")
  expect output("eine*n Ärzt*in {joint} Lehrer*in", :mixed)
    == "eine Ärztin oder einen Arzt {joint} Lehrer*in"
  expect output("des/der Lehrer/in {joint} des/der Bürger/in", :mixed)
    == "der Lehrkraft {joint} der Bürgerin oder des Bürgers"
}

test "\"an die\" before a number doesn't settle the case" {
  expect review("Mit an die 300 Lehrer:innen wurde gesprochen.", :pair)
    .ends_with("dative plural: die 300 Lehrerinnen und Lehrern")
}
