// German declension: the endings of adjectives, and the forms of nouns.

pub type Case = nominative | accusative | dative | genitive
pub type Number = singular | plural
pub type Gender = masculine | feminine | neuter

// The endings that adjectives take: weak after "der", mixed after "ein", and strong by themselves.
pub type Declension = strong | weak | mixed

// All that decides the forms in a noun phrase, apart from its gender.
pub data Inflection { case: Case, number: Number, declension: Declension }

// The endings of "dieser", on which those of the other determiners and of adjectives are based.
pub table determiner_ending(number: Number, case: Case, gender: Gender) -> Str {
  :plural   | :nominative or :accusative | _          => "e"
  :plural   | :dative                    | _          => "en"
  :plural   | :genitive                  | _          => "er"
  :singular | :nominative or :accusative | :feminine  => "e"
  :singular | :nominative or :accusative | :neuter    => "es"
  :singular | :nominative                | :masculine => "er"
  :singular | :accusative                | :masculine => "en"
  :singular | :dative or :genitive       | :feminine  => "er"
  :singular | :dative                    | _          => "em"
  :singular | :genitive                  | _          => "es"
}

pub fn adjective_ending(gender: Gender, inflection: Inflection) -> Str {
  ending = determiner_ending(inflection.number, inflection.case, gender)
  is_singular = inflection.number == :singular
  is_direct = is_singular and inflection.case is :nominative | :accusative
  match inflection.declension {
    :strong => if inflection.case == :genitive and ending == "es" { "en" } else { ending }
    :mixed => if is_direct { ending } else { "en" }
    :weak => if is_direct and ending != "en" { "e" } else { "en" }
  }
}

pub type Forms =
  | regular(nominative: Text, genitive: Text, plural: Text)
  | adjectival(stem: Text)  // It's declined like an adjective, as "Angestellte" is.

pub data Noun { gender: Gender, forms: Forms }

pub fn Noun.form(self, inflection: Inflection) -> Text {
  match @forms {
    :adjectival(stem) => "{stem}{adjective_ending(@gender, inflection)}"
    :regular(nominative, genitive, plural) => match (inflection.number, inflection.case) {
      (:singular, :nominative) => nominative
      (:singular, :genitive) => genitive

      // A weak noun, such as "Student", has its genitive's -n in these cases too.
      (:singular, _) => if genitive.ends_with("n") { genitive } else { nominative }
      (:plural, :dative) if not (plural.ends_with("n") or plural.ends_with("s")) => "{plural}n"
      (:plural, _) => plural
    }
  }
}

pub fn inflections(declension: Declension) -> List<Inflection> {
  Number.all.flat_map(number => Case.all.map(case => Inflection { case, number, declension }))
}

pub const all_inflections: List<Inflection> = Declension.all.flat_map(kind => inflections(kind))
