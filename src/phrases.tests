import ./decisions
import ./helpers { plain }
import ./report
import ./samples

// Gives the words of the text's last phrase, and then the cases that it can have.
fn analysis(text: Str) -> Text {
  all = words.split(text)
  list = samples.list()
  at = all.find_last_where(word => word.key.contains("*in")) else panic("there's a noun")
  phrase = read_phrase(all, at, nouns.recognize(all[at], list) else panic("it's recognized"))
  cases = grammar.Case.all.filter(case => phrase.readings.any(next => next.inflection.case == case))
  "{phrase.words.map(word => word.text).join(" ")}: {cases.map(case => case.name[..3]).join(" ")}"
}

test "determiners, adjectives and prepositions settle the case together" {
  expect analysis("Wir danken den **neuen** Bürger*innen") == "den neuen Bürger*innen: dat"
  expect analysis("Es kommen die 20 Bürger*innen") == "die 20 Bürger*innen: nom acc"
  expect analysis("Rechte anderer Bürger*innen") == "anderer Bürger*innen: gen"
  expect analysis("Liebe Bürger*innen") == "Liebe Bürger*innen: nom acc"
  expect analysis("mit Bürger*innen") == "Bürger*innen: dat"
  expect analysis("Wir reden mit rund 20 klugen Bürger*innen") == "rund 20 klugen Bürger*innen: dat"
  expect analysis("des*der Bürger*in") == "des*der Bürger*in: gen"
  expect analysis("ja, dem*der Bürger*in") == "dem*der Bürger*in: dat"
  expect analysis("von der Bürger*in") == "der Bürger*in: dat"
  expect analysis("eine*n nette*n, sehr kluge*n und gute*n Ärzt*in")
    == "eine*n nette*n sehr kluge*n und gute*n Ärzt*in: acc"
}

test "a noun with nothing to go by stays open" {
  expect analysis(each("Wir helfen Bürger*innen", "diese. Bürger*innen", "mit dem Bürger*innen"))
    == "Bürger*innen: nom acc dat"
  expect analysis("der Bürger*in") == "der Bürger*in: nom dat gen"
  expect analysis("ein*e besser bezahlte*r Ärzt*in") == "Ärzt*in: nom acc dat gen"
  expect analysis("der*die Bürger*in(nen)") == "Bürger*in(nen): nom acc dat gen"
}

test "words that may agree with the noun by chance settle nothing" {
  text = each(
    "Ämter, die Bürger*innen helfen",
    "ein Antrag, den Bürger*innen stellen",
    "Feste, für die Bürger*innen danken",
    "jemand, der*die Bürger*in ist",
    "Alle helfen Bürger*innen",
    "Den kennen Bürger*innen",
    "Das meinen Bürger*innen",
    "die für Sie zuständigen Bürger*innen",
    "den für alle zuständigen Bürger*innen",
    "die zu prüfenden Bürger*innen",
    "mit Bürger*innen betreffenden Fragen",
    "die Bürger*innen dienenden Stellen",
    "am liebsten Bürger*in",
    "unter anderem Bürger*in",
    "zum einen Bürger*in",
  )
  expect analysis(text).contains(": nom acc dat")
}

expect analysis("den Bürger*innenbüros") == "Bürger*innenbüros: nom"

test "a verb before the noun doesn't settle its case" {
  text = each(
    "Aller Voraussicht nach fehlen Lehrer*innen.",
    "Mit 67 gehen Lehrer*innen in Rente.",
    "Wir befragten Student*innen.",
  )
  expect plain.listed(text, :neutral).contains(decisions.Doubt.open_case.message)
}

test "a noun isn't reworded without the words that may belong to it" {
  text = each(
    "eine befähigte, geübte Ärzt*in",
    "die stellv. Ärzt*in",
    "ein „guter“ Ärzt*in",
    "die für Sie zuständige Ärzt*in",
    "ein*e im Team geübte*r Ärzt*in",
    "Maler*in oder Ärzt*in",
    "die Haus- und Zahnärzt*innen",
    "für (Fach-)Ärzt*innen",
  )
  expect plain.listed(text, :pair).contains(decisions.Doubt.unclear_start.message)
}

test "a noun whose article may be out of reach is also suggested in the genitive" {
  expect plain.listed("Name {each("des*der stellv.", "d.")} Lehrer*in", :pair)
    .contains("genitive singular: Lehrerin oder Lehrers")
}

test "an article isn't changed without its twin" {
  expect plain.listed("mit einem oder einer Lehrer*in", :neutral)
    .contains(decisions.Doubt.unclear_start.message)
  expect plain.run("mit der oder dem Lehrer*in", :colon).text == "mit der oder dem Lehrer:in"
}

test "\"des\" after a comma is no relative pronoun" {
  expect plain.run("im Namen der Stadt, des Ärzt*in", :pair).text
    == "im Namen der Stadt, der Ärztin oder des Arztes"
}

test "a noun's gender isn't changed before a relative pronoun" {
  expect plain.listed("mit dem Lehrer*in, {each("der", "für den", "dessen")} es", :neutral)
    .contains(decisions.Doubt.pronoun.message)
}

test "a relative pronoun is seen after \"ohne\", and after a footnote" {
  text =
    each("ein Plan, ohne den Lehrer*innen scheitern", "ein Antrag,[^1] den Lehrer*innen stellen")
  expect plain.listed(text, :pair).contains(decisions.Doubt.open_case.message)
}

test "an idiom isn't declined along with the noun" {
  expect plain.run("vor allem Lehrer*in", :pair).text == "vor allem Lehrerin oder Lehrer"
  expect plain.listed("unter anderem Lehrer*in", :neutral).contains(": anderem Lehrkraft")
}

test "a phrase takes in its adverb, but not the nouns before it" {
  expect plain.run("Hallo. Sehr geehrte*r Lehrer*in, liebe*r Kolleg*in", :pair).text
    == "Hallo. Sehr geehrte Lehrerin oder sehr geehrter Lehrer, liebe*r Kolleg*in"
  expect plain.run("für Lehrer*innen und neue Bürger*innen", :pair).text
    == "für Lehrerinnen und Lehrer und neue Bürgerinnen und Bürger"
  expect plain.run("als Vorsitzende*r und neue*r Ärzt*in", :pair).text
    == "als Vorsitzende oder Vorsitzender und neue*r Ärzt*in"
  expect plain.run("DER*DIE NEUE LEHRER*IN", :neutral).text == "DIE NEUE LEHRKRAFT"
}

test "a mark after the whole masculine leaves the case to the words before it" {
  expect plain.run("Wir danken den Ärzte/innen. Die Rechte der Beamte*innen gelten.", :mixed).text
    == "Wir danken den Ärztinnen und Ärzten. Die Rechte der Beamtinnen und Beamten gelten."
  expect plain.run("mit dem/der Kollege/in", :mixed).text == "mit der Kollegin oder dem Kollegen"
  expect plain.run("Wir helfen Räten/innen.", :mixed).text == "Wir helfen Rätinnen und Räten."
  expect plain.listed("Wir helfen Räte/-innen.", :mixed)
    .ends_with("dative plural: Rätinnen und Räten")
}

test "a noun that shares an article across \"bzw.\" is left and listed" {
  joint = each("bzw.", "und/oder", "oder auch", "oder ggf.", "resp.")
  text = "Unterschrift des/der Lehrer/in {joint} Bürger/in"
  expect plain.run(text, :mixed).text == "Unterschrift der Lehrkraft {joint} Bürger/in"
  expect report.format("in", text, plain.run(text, :mixed).notices)
    .contains("Bürgerin oder Bürgers")
  expect plain.run("eine*n Ärzt*in {joint} Lehrer*in", :mixed).text
    == "eine Ärztin oder einen Arzt {joint} Lehrer*in"
  expect plain.run("des/der Lehrer/in {joint} des/der Bürger/in", :mixed).text
    == "der Lehrkraft {joint} der Bürgerin oder des Bürgers"
}

test "\"an die\" before a number doesn't settle the case" {
  expect plain.listed("Mit an die 300 Lehrer:innen wurde gesprochen.", :pair)
    .ends_with("dative plural: die 300 Lehrerinnen und Lehrern")
}
