// The nominative, accusative, dative and genitive of the singular, and then of the plural.
fn paradigm(word: Str, gender: Gender) -> Text {
  modifier = determiner(word) else panic("it's a determiner")
  all_inflections.filter_map(inflection => modifier.form(gender, inflection)).join(" ")
}

test "determiners have the forms that a grammar book gives" {
  expect paradigm("den", :masculine) == "der den dem des die die den der"
  expect paradigm("den", :feminine) == "die die der der die die den der"
  expect paradigm("den", :neuter) == "das das dem des die die den der"
  expect paradigm("ein", :masculine) == "ein einen einem eines"
  expect paradigm("keine", :feminine) == "keine keine keiner keiner keine keine keinen keiner"
  expect paradigm("eure", :neuter) == "euer euer eurem eures eure eure euren eurer"
  expect paradigm("jede", :masculine) == "jeder jeden jedem jedes"
  expect paradigm("alle", :masculine) == "alle alle allen aller"
  expect paradigm("vom", :feminine) == "von der"
}

test "the usual short forms of two genders are read and written" {
  (key, masculine, feminine) = each(
    ("der*die", "der", "die"),
    ("dem*der", "dem", "der"),
    ("ein*e", "ein", "eine"),
    ("eine*n", "einen", "eine"),
    ("eines*r", "eines", "einer"),
    ("jede*r", "jeder", "jede"),
    ("neuem*r", "neuem", "neuer"),
    ("zum*zur", "zum", "zur"),
    ("vom*von der", "vom", "von der"),
  )
  expect genders(key) == Genders { masculine, feminine, is_pronoun: false }
  expect abbreviate(masculine, feminine) == key
}

test "a short form is also read in the other order, and in other spellings" {
  expect genders(each("die*der", "einer*m", "einem*er", "eine*ein", "sie*er")) is not none
  expect genders("eine*m")?.feminine == "einer" and genders("euer*e")?.feminine == "eure"
  expect genders(each("der*das", "der*der", "und*oder", "kind*er", "die", "der*die*das")) is none
}

test "whatever is written for a determiner reads back as the same case" {
  modifier = try determiner(each(determiners.keys()))
  for inflection in all_inflections {
    masculine = modifier.form(:masculine, inflection) else continue
    key = abbreviate(masculine, try modifier.form(:feminine, inflection))
    expect determiner(key) == modifier and modifier.fits(key, inflection)
  }
}
