// The word list and the title that the tests share.
import ./word_list { WordList }

pub const word_list_text = """
  Bürger, Bürgers, Bürger | Bürgerin
  Arzt, Arztes, Ärzte | Ärztin
  Rat, Rates, Räte | Rätin
  Kollege, Kollegen, Kollegen | Kollegin
  Lehrer, Lehrers, Lehrer | Lehrerin | die Lehrkraft, Lehrkraft, Lehrkräfte | compounds
  Arbeiter, Arbeiters, Arbeiter | Arbeiterin | die Arbeitskraft, Arbeitskraft, Arbeitskräfte
  Student, Studenten, Studenten | Studentin | Studierende | compounds
  Beirat, Beirats, Beiräte | Beirätin | das Beiratsmitglied, Beiratsmitglieds, Beiratsmitglieder
  Halter, Halters, Halter | Halterin | die haltende Person, Person, Personen
  Beamte | Beamtin
  Vorsitzende | Vorsitzende | der Vorsitz, Vorsitzes, Vorsitze
  """

pub const title = "Gesetz über Bürger*innenräte"

pub fn list() -> WordList {
  word_list.parse(word_list_text) catch _ { panic("the list is valid") }
}
