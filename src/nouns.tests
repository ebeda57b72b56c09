import ./samples

fn recognized(text: Str) -> PersonalNoun? { recognize(words.split(text)[0], samples.list()) }

test "a listed noun is found within a compound" {
  (text, parts) = each(
    ("Bürger*innen", "|Bürger|"),
    ("Zahnärzt:in", "Zahn|ärzt|"),
    ("Ex-Arzt/-in", "Ex-|Arzt|"),
    ("Grundschullehrer*innenbildung", "Grundschul|lehrer|bildung"),
    ("bürger*innennah", "|bürger|nah"),
    ("Lehrer*in-Stelle", "|Lehrer|-Stelle"),
    ("Elternbeirät*in", "Eltern|beirät|"),
    ("Bürger*innenrät*in", "Bürger*innen|rät|"),
    ("BÜRGER*INNEN", "|BÜRGER|"),
  )
  noun = try recognized(text)
  expect "{noun.prefix}|{noun.head}|{noun.tail}" == parts and noun.recognition == :listed
}

test "the spelling narrows the case and the number" {
  expect (try recognized("Bürger*in")).inflections.all(form => form.number == :singular)
  expect (try recognized("Bürgern*innen")).inflections.all(
    form => form.number == :plural and form.case == :dative
  )
  expect (try recognized("Bürger*in(nen)")).inflections == all_inflections
}

test "a lookalike isn't taken for a listed noun" {
  text = each("Maler*innen", "Demokrat*in", "Kollege*innen", "Maler*innenrät*in", "Vorsitzende*in")
  expect recognized(text)?.recognition == :unlisted
}

test "a listed noun with an odd mark or no capital is irregular" {
  expect recognized(each("Bürger_innen", "**Bürger***innen", "bürger*innen"))?.recognition
    == :irregular
}

expect recognized(each("Bürger", "Bürgerinnen", "außen/innen", "check_in", "und/oder")) is none

test "another noun takes the head's place" {
  dative = Inflection { case: :dative, number: :plural, declension: :weak }
  (text, expected) = each(("Zahnärzt*innen", "Zahnärzten"), ("Ex-Ärzt*innen", "Ex-Ärzten"))
  noun = try recognized(text)
  expect noun.with_head(noun.entry.masculine, dative) == expected
}
