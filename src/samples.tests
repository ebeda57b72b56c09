// The word list and the title that the tests share.
import ./word_list { WordList }

pub const word_list_text = """
  Bürger, Bürgers, Bürger | Bürgerin
  Arzt, Arztes, Ärzte | Ärztin
  Rat, Rates, Räte | Rätin
  Kollege, Kollegen, Kollegen | Kollegin
  Lehrer, Lehrers, Lehrer | Lehrerin | die Lehrkraft, Lehrkraft, Lehrkräfte | compounds
  Arbeiter, Arbeiters, Arbeiter | Arbeiterin | die Arbeitskraft, Arbeitskraft, Arbeitskräfte
  Student, Studenten, Studenten | Studentin | Studierende | compounds
  Beirat, Beirats, Beiräte | Beirätin | das Beiratsmitglied, Beiratsmitglieds, Beiratsmitglieder
  Halter, Halters, Halter | Halterin | die haltende Person, Person, Personen
  Beamte | Beamtin
  Vorsitzende | Vorsitzende | der Vorsitz, Vorsitzes, Vorsitze
  """

pub const title = "Gesetz über Bürger*innenräte"

// The ways of typing a footnote's number, other than with plain digits.
pub const footnotes = [
  "¹²",
  "¹,²",
  "[^1]",
  "[^satz_1]",
  "[^1][^2]",
  "[1]",
  "[1, 2]",
  "[3–5; 7a]",
  "\\[1\\]",
  "[1](#f1)",
  "[[1]](#_ftn1)",
  "<sup>1</sup>",
  "<SUP>1, 2</SUP>",
  "<sup class=\"fn\">Fn. 1,\n2)</sup>",
  "<sup>1</sup>,<sup>2</sup>",
  "<sup><a href=\"#f1\">1</a></sup>",
  "<sup>[1](#f1), [2](#f2)</sup>",
  "<a href=\"#f1\"><sup>1</sup></a>",
]

pub fn list() -> WordList {
  word_list.parse(word_list_text) catch _ { panic("the list is valid") }
}
