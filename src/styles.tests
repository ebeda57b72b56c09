import ./helpers { markdown, plain }

test "every mark becomes the chosen symbol" {
  (style, symbol) = each((Style.star, "*"), (Style.colon, ":"), (Style.slash, "/"))
  expect plain.run("Bürger*innen, Ärzt:in, Lehrer/-innenzimmer, Kolleg\\*innen", style).text
    == "Bürger{symbol}innen, Ärzt{symbol}in, Lehrer{symbol}innenzimmer, Kolleg{symbol}innen"
}

test "articles and adjectives get the symbol too, where the case is settled" {
  expect plain.run("Der/die *neue* Ärzt/in", :colon).text == "Der:die *neue* Ärzt:in"
  expect plain.run("mit dem Ärzt*in", :colon).text == "mit dem:der Ärzt:in"
  expect plain.run("Für eine gute Ärzt*in", :colon).text == "Für eine:n gute:n Ärzt:in"
  expect plain.run("VOM ÄRZT*IN", :slash).text == "VOM/VON DER ÄRZT/IN"
  expect plain.run("Ämter, die Ärzt*innen helfen", :colon).text == "Ämter, die Ärzt:innen helfen"
}

test "a plural is paired with \"und\", in its case" {
  expect plain.run("Liebe Bürger*innen,", :pair).text == "Liebe Bürgerinnen und Bürger,"
  expect plain.run("mit *Zahnärzt:innen*", :pair).text == "mit *Zahnärztinnen und Zahnärzten*"
  expect plain.run("die Beamt/-innen, den Räten/innen", :pair).text
    == "die Beamtinnen und Beamten, den Rätinnen und Räten"
  expect plain.run("für Beamt*innen", :pair).text == "für Beamtinnen und Beamte"
  expect plain.run("AN ALLE BÜRGER*INNEN", :pair).text == "AN ALLE BÜRGERINNEN UND BÜRGER"
}

test "a singular pair repeats its article and its adjectives" {
  expect plain.run("Der*die neue Ärzt*in", :pair).text == "Die neue Ärztin oder der neue Arzt"
  expect plain.run("des/der **Ärzt/in**", :pair).text == "der **Ärztin oder des Arztes**"
  expect plain.run("eine*n nette*n, kluge*n Student*in", :pair).text
    == "eine nette, kluge Studentin oder einen netten, klugen Studenten"
  expect plain.run("Jede*r Beamt*in", :pair).text == "Jede Beamtin und jeder Beamte"
  expect plain.run("mit Ihrem Ärzt*in", :pair).text == "mit Ihrer Ärztin oder Ihrem Arzt"
  expect plain.run("vom*von der Rät*in", :pair).text == "von der Rätin oder vom Rat"
  expect plain.run("Nette*r Ärzt*in gesucht", :pair).text == "Nette Ärztin oder netter Arzt gesucht"
  expect plain.run("Wer als Lehrer*in kommt", :pair).text == "Wer als Lehrerin oder Lehrer kommt"
}

test "a pair at the start of a compound shares the rest of the word" {
  expect plain.run("im Bürger*innenbüro", :pair).text == "im Bürgerinnen- und Bürgerbüro"
  expect plain.run("ärzt*innennah", :pair).text == "ärztinnen- und ärztenah"
}

test "a neutral term takes its own gender" {
  expect plain.run("Der*die neue Lehrer*in", :neutral).text == "Die neue Lehrkraft"
  expect plain.run("Ein*e neue*r *Beirät*in*", :neutral).text == "Ein neues *Beiratsmitglied*"
  expect plain.run("des/der Beirät/in", :neutral).text == "des Beiratsmitglieds"
  expect plain.run("zum*zur Lehrer*in", :neutral).text == "zur Lehrkraft"
  expect plain.run("Lehrer*in gesucht", :neutral).text == "Lehrkraft gesucht"
}

test "a neutral term is declined" {
  expect plain.run("mit Lehrer*innen", :neutral).text == "mit Lehrkräften"
  expect plain.run("für Student*innen", :neutral).text == "für Studierende"
  expect plain.run("für die Student*innen", :neutral).text == "für die Studierenden"
  expect plain.run("Rechte junger Student*innen", :neutral).text == "Rechte junger Studierender"
  expect plain.run("von dem*der Halter*in", :neutral).text == "von der haltenden Person"
  expect plain.listed("Halter*innen", :neutral) == """
    in:1:1: Halter*innen: the case can't be settled
      nominative or accusative plural: Haltende Personen
      dative plural: Haltenden Personen
    """
}

test "a noun that's declined like an adjective is worded in each style" {
  expect plain.run("ein/e Vorsitzende/r", :colon).text == "ein:e Vorsitzende:r"
  expect plain.run("ein*e Vorsitzende*r", :pair).text == "eine Vorsitzende oder ein Vorsitzender"
  expect plain.run("der/die Vorsitzende/r", :pair).text == "die Vorsitzende oder der Vorsitzende"
  expect plain.run("dem*der neuen Ratsvorsitzenden", :pair).text
    == "der neuen Ratsvorsitzenden oder dem neuen Ratsvorsitzenden"
  expect plain.run("an den*die Vorsitzende*n", :neutral).text == "an den Vorsitz"
  expect plain.run("als Vorsitzende*r Ärzt*in", :pair).text
    == "als Vorsitzende Ärztin oder Vorsitzender Arzt"
  expect plain.listed("Ein*e Delegierte*r", :pair)
    .ends_with("suggestion: Eine Delegierte oder ein Delegierter")
}

test "a pair after \"kein\" is joined by \"und\"" {
  expect plain.run("Kein*e Bürger*in darf benachteiligt werden.", :pair).text
    == "Keine Bürgerin und kein Bürger darf benachteiligt werden."
  expect plain.run("Das gilt für keine:n neue:n Lehrer:in, aber für eine:n Bürger:in.", :pair).text
    == "Das gilt für keine neue Lehrerin und keinen neuen Lehrer, aber für eine Bürgerin oder einen Bürger."
  expect plain.run("KEIN*E VORSITZENDE*R", :pair).text == "KEINE VORSITZENDE UND KEIN VORSITZENDER"
}

test "a pair that's suggested after \"kein\" is joined by \"und\"" {
  text = "Kein*e Bürger*in fehlt. Kein*e Lehrer*in fehlt."
  expect plain.run(text, :neutral).text == "Kein*e Bürger*in fehlt. Keine Lehrkraft fehlt."
  expect plain.run(text, :neutral).suggestions() == ["Keine Bürgerin und kein Bürger"]
  expect plain.listed("Hier ist keine Ärzt*in", :pair) == """
    in:1:10: keine Ärzt*in: the case can't be settled
      nominative singular: keine Ärztin und kein Arzt
      accusative singular: keine Ärztin und keinen Arzt
    """
}

test "\"kein\" with no noun is suggested with \"und\"" {
  expect plain.listed("Keine*r darf", :pair).ends_with("suggestion: Keine und keiner")
  expect plain.listed("Das hilft keinem*r", :neutral).ends_with("suggestion: keiner und keinem")
  expect plain.listed("Eine*r darf", :pair).ends_with("suggestion: Eine oder einer")
}

// What's said of each person, or of none, has to be said of both halves of the pair. What's said of
// one person is said of either half. The forms are written by hand, with the feminine first.
table Determiner | means_both: Bool | forms: Str {
  der            | false            | "die der, die den, der dem, der des"
  ein            | false            | "eine ein, eine einen, einer einem, einer eines"
  irgendein      | false            | "irgendeine irgendein, irgendeine irgendeinen, irgendeiner irgendeinem"
  kein           | true             | "keine kein, keine keinen, keiner keinem, keiner keines"
  mein           | false            | "meine mein, meine meinen, meiner meinem, meiner meines"
  dein           | false            | "deine dein, deine deinen, deiner deinem, deiner deines"
  sein           | false            | "seine sein, seine seinen, seiner seinem, seiner seines"
  ihr            | false            | "ihre ihr, ihre ihren, ihrer ihrem, ihrer ihres"
  unser          | false            | "unsere unser, unsere unseren, unserer unserem, unserer unseres"
  euer           | false            | "eure euer, eure euren, eurer eurem, eurer eures"
  dieser         | false            | "diese dieser, diese diesen, dieser diesem, dieser dieses"
  jener          | false            | "jene jener, jene jenen, jener jenem, jener jenes"
  jeder          | true             | "jede jeder, jede jeden, jeder jedem, jeder jedes"
  welcher        | false            | "welche welcher, welche welchen, welcher welchem, welcher welches"
  mancher        | false            | "manche mancher, manche manchen, mancher manchem, mancher manches"
}

test "a singular pair covers the same people as its determiner, written or suggested" {
  determiner = each(Determiner.all)
  forms = determiner.forms.split_text(", ").list()
  case = each(0..forms.size)
  [feminine, masculine] = forms[case].words().list() else panic("there are two forms")
  mark = each("*", ":", "/")
  marked = each("{feminine}{mark}{masculine}", "{masculine}{mark}{feminine}")
  style = each(Style.pair, Style.neutral)

  // "Ärzt*in" has no neutral term, so that style suggests the pair.
  output = markdown.run("{marked} Ärzt{mark}in", style)
  wordings = match style {
    :pair => [output.text]
    else => output.suggestions()
  }

  conjunction = if determiner.means_both { "und" } else { "oder" }
  noun = if case == 3 { "Arztes" } else { "Arzt" }
  expect wordings == ["{feminine} Ärztin {conjunction} {masculine} {noun}"]
}

test "a determiner with no noun covers the same people as it does before one" {
  determiner = each(Determiner.all)
  forms = each(determiner.forms.split_text(", ").list())
  [feminine, masculine] = forms.words().list() else panic("there are two forms")
  marked = each("{feminine}:{masculine}", "{masculine}:{feminine}")
  output = markdown.run("{marked} kann", each(Style.pair, Style.neutral))
  conjunction = if determiner.means_both { "und" } else { "oder" }
  expect output.suggestions() == ["{feminine} {conjunction} {masculine}"]
}
