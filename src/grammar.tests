// Each row has the nominative, accusative, dative and genitive of the singular, then of the plural.
fn paradigm(gender: Gender, forms: Forms, declension: Declension) -> Text {
  noun = Noun { gender, forms }
  inflections(declension).map(inflection => noun.form(inflection)).join(" ")
}

test "regular nouns have the forms that a grammar book gives" {
  expect paradigm(:masculine, :regular("Arzt", "Arztes", "Ärzte"), :weak)
    == "Arzt Arzt Arzt Arztes Ärzte Ärzte Ärzten Ärzte"
  expect paradigm(:masculine, :regular("Kunde", "Kunden", "Kunden"), :weak)
    == "Kunde Kunden Kunden Kunden Kunden Kunden Kunden Kunden"
  expect paradigm(:masculine, :regular("Chef", "Chefs", "Chefs"), :weak)
    == "Chef Chef Chef Chefs Chefs Chefs Chefs Chefs"
  expect paradigm(:feminine, :regular("Person", "Person", "Personen"), :weak)
    == "Person Person Person Person Personen Personen Personen Personen"
}

table endings(gender: Gender, declension: Declension) -> Str {
  :masculine | :strong => "er en em en e e en er"
  :feminine  | :strong => "e e er er e e en er"
  :neuter    | :strong => "es es em en e e en er"
  :masculine | :mixed  => "er en en en en en en en"
  :feminine  | :mixed  => "e e en en en en en en"
  :neuter    | :mixed  => "es es en en en en en en"
  :masculine | :weak   => "e en en en en en en en"
  _          | :weak   => "e e en en en en en en"
}

test "adjectives take the endings that a grammar book gives" {
  gender = each(Gender.all)
  declension = each(Declension.all)
  expect paradigm(gender, :adjectival(""), declension) == endings(gender, declension)
}
