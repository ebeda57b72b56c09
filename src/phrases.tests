import ./samples

// Gives the words of the text's last phrase, and then the cases that it can have.
fn analysis(text: Str) -> Text {
  all = words.split(text)
  list = samples.list()
  at = all.find_last_where(word => word.key.contains("*in")) else panic("there's a noun")
  phrase = read_phrase(all, at, nouns.recognize(all[at], list) else panic("it's recognized"))
  cases = grammar.Case.all.filter(case => phrase.readings.any(next => next.inflection.case == case))
  "{phrase.words.map(word => word.text).join(" ")}: {cases.map(case => case.name[..3]).join(" ")}"
}

test "determiners, adjectives and prepositions settle the case together" {
  expect analysis("Wir danken den **neuen** Bürger*innen") == "den neuen Bürger*innen: dat"
  expect analysis("Es kommen die 20 Bürger*innen") == "die 20 Bürger*innen: nom acc"
  expect analysis("Rechte anderer Bürger*innen") == "anderer Bürger*innen: gen"
  expect analysis("Liebe Bürger*innen") == "Liebe Bürger*innen: nom acc"
  expect analysis("mit Bürger*innen") == "Bürger*innen: dat"
  expect analysis("Wir reden mit rund 20 klugen Bürger*innen") == "rund 20 klugen Bürger*innen: dat"
  expect analysis("des*der Bürger*in") == "des*der Bürger*in: gen"
  expect analysis("ja, dem*der Bürger*in") == "dem*der Bürger*in: dat"
  expect analysis("von der Bürger*in") == "der Bürger*in: dat"
  expect analysis("eine*n nette*n, sehr kluge*n und gute*n Ärzt*in")
    == "eine*n nette*n sehr kluge*n und gute*n Ärzt*in: acc"
}

test "a noun with nothing to go by stays open" {
  expect analysis(each("Wir helfen Bürger*innen", "diese. Bürger*innen", "mit dem Bürger*innen"))
    == "Bürger*innen: nom acc dat"
  expect analysis("der Bürger*in") == "der Bürger*in: nom dat gen"
  expect analysis("ein*e besser bezahlte*r Ärzt*in") == "Ärzt*in: nom acc dat gen"
  expect analysis("der*die Bürger*in(nen)") == "Bürger*in(nen): nom acc dat gen"
}

test "words that may agree with the noun by chance settle nothing" {
  text = each(
    "Ämter, die Bürger*innen helfen",
    "ein Antrag, den Bürger*innen stellen",
    "Feste, für die Bürger*innen danken",
    "jemand, der*die Bürger*in ist",
    "Alle helfen Bürger*innen",
    "Den kennen Bürger*innen",
    "Das meinen Bürger*innen",
    "die für Sie zuständigen Bürger*innen",
    "den für alle zuständigen Bürger*innen",
    "die zu prüfenden Bürger*innen",
    "mit Bürger*innen betreffenden Fragen",
    "die Bürger*innen dienenden Stellen",
    "am liebsten Bürger*in",
    "unter anderem Bürger*in",
    "zum einen Bürger*in",
  )
  expect analysis(text).contains(": nom acc dat")
}

expect analysis("den Bürger*innenbüros") == "Bürger*innenbüros: nom"
