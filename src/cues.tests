// The phrase starts at the text's last word.
fn cases(text: Str) -> List<Case>? {
  all = words.split(text)
  governed_cases(all[..all.size - 1], all[all.size - 1])
}

test "a preposition governs the phrase right after it" {
  expect cases(each("Mit *Bürger*innen", "zu den", "zu Bürger*innen", "sich aus neuen"))
    == [:dative]
  expect cases("für\nBürger*innen") == [:accusative]
  expect cases("an alle") == [:accusative, :dative]
}

test "a word that only looks like a preposition governs nothing" {
  text = each(
    "Bürger*innen",
    "kommt mit. Bürger*innen",
    "um Bürger*innen",
    "meiner Meinung nach Bürger*innen",
    "von sich aus Bürger*innen",
    "bis zu zehn",
    "die zu prüfenden",
  )
  expect cases(text) is none
}

test "adjectives are told from verbs only where that's safe" {
  sure = words.split("neuen ausländische ehrenamtlicher wartenden befähigte*r")
  unsure = words.split("helfen ermöglichen senden befähigte lieber")
  neither = words.split("heute gegen ihnen schnell")
  expect sure.all(word => is_surely_adjective(word))
  expect unsure.all(word => looks_like_adjective(word) and not is_surely_adjective(word))
  expect not neither.any(word => looks_like_adjective(word))
}

expect words.split("zwei 20 2025 viele").map(word => is_numeral(word)) == [true, true, false, false]
