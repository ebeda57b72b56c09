// Compares the mixed style with the neutral and the pair style, for each kind of term.
import ./decisions
import ./generators { Prose, with_any_mark }
import ./helpers { Setup, markdown, plain }

// When the neutral style lacks a term. This is written by hand, and not read from the line.
type Lack = nowhere | everywhere | in_singular | in_compounds

// "Anwalt" can't be paired at the start of a compound, and "Student" can.
table Masculine | stem: Str | columns: Str {
  anwalt        | "Anwält"  | "Anwalt, Anwalts, Anwälte | Anwältin"
  student       | "Student" | "Student, Studenten, Studenten | Studentin"
}

table Term            | lack: Lack    | columns: Str {
  missing             | :everywhere   | ""
  noun                | :nowhere      | "| das Mitglied, Mitglieds, Mitglieder"
  compound_noun       | :nowhere      | "| die Kraft, Kraft, Kräfte | compounds"
  participle          | :in_singular  | "| Studierende"
  compound_participle | :in_singular  | "| Studierende | compounds"
  with_adjective      | :in_compounds | "| die beratende Person, Person, Personen"
}

table Shape     | is_singular: Bool | is_compound: Bool | frame: Str {
  singular      | true              | false             | "@*in"
  plural        | false             | false             | "@*innen"
  singular_head | true              | true              | "Ex-@*in"
  plural_head   | false             | true              | "Ex-@*innen"
  singular_tail | true              | true              | "@*in-Ausweis"
  plural_tail   | false             | true              | "@*innenbüro"
  derived       | false             | true              | "@*innenschaft"
}

// Some settle the case, and each of the others gives a reason for doubt.
const sentences = [
  "für @",
  "Mit den neuen **@**1 geht es.",
  "Jede*r neue*r @ zahlt.",
  "mit dem/der @, der es weiß",
  "@ wird geholfen.",
  "der oder die @",
  "Haus- und @",
  "„für @",
]

fn with_line(masculine: Masculine, term: Term) -> Setup {
  Setup { words: "{masculine.columns} {term.columns}" }
}

test "a phrase is worded or listed as in the pair style if it lacks a term, and else as in the neutral" {
  (masculine, term, shape) = (each(Masculine.all), each(Term.all), each(Shape.all))
  text = each(sentences).replace("@", shape.frame.replace("@", masculine.stem))
  is_lacking = match term.lack {
    :nowhere => false
    :everywhere => true
    :in_singular => shape.is_singular
    :in_compounds => shape.is_compound
  }

  setup = with_line(masculine, term)
  expect setup.run(text, :mixed) == setup.run(text, if is_lacking { :pair } else { :neutral })
}

test "a compound with an open number is listed for its term, if that's only suggested" {
  (term, doubt) =
    each((Term.participle, "awkward_compound"), (Term.compound_participle, "open_number"))
  notices = with_line(:student, term).run("für Werkstudent*in(nen)", :mixed).notices
  expect notices.map(notice => notice.doubt.name) == [doubt]
  expect notices[0].suggestions.map(suggestion => suggestion.text)
    == ["Werkstudentin oder Werkstudenten", "Werkstudierende"]
}

test "in the mixed style, a relative pronoun only stops a term" {
  expect plain.listed("mit dem*der Lehrer*in, der es weiß", :mixed)
    .contains(decisions.Doubt.pronoun.message)
  expect plain.run("mit dem*der Student*in, der es weiß", :mixed).text
    == "mit der Studentin oder dem Studenten, der es weiß"
}

test "in the mixed style, a compound that can't be paired may still have a term" {
  expect plain.listed("die Beirät*innenwahl", :mixed).ends_with("suggestion: Beiratsmitgliederwahl")
  expect plain.listed("die Rät*innenwahl", :mixed) == plain.listed("die Rät*innenwahl", :pair)
}

test "in the mixed style, an open number gets a pair for the singular and a term for the plural" {
  expect plain.listed("für Student*in(nen){each("", ", die es wissen")}", :mixed) == """
    in:1:5: Student*in(nen): the number can't be settled
      accusative singular: Studentin oder Studenten
      accusative plural: Studierende
    """
}

test "the mixed style only lists what the neutral style does, and never for want of a term" (
  prose: Prose,
) {
  text = with_any_mark(prose)
  left_by_neutral = markdown.run(text, :neutral).notices
  for notice in markdown.run(text, :mixed).notices {
    expect notice.doubt != :no_neutral_term
    expect left_by_neutral.any(
      other => other.at == notice.at and other.suggestions == notice.suggestions
    )
  }
}
