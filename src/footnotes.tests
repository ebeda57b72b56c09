// Footnote numbers that are typed as plain digits, as in text that's pasted from a word processor.
import ./document { HouseRules, Rewritten }
import ./samples
import ./styles { Style }
import ./titles

const title_list = """
  Gesetz über die Beteiligung der Bürger*innen
  Lehrer/-innenbildungsverordnung
  Programm Student*innen2030
  Agenda 21 für Ärzt*innen
  G8 der*die Lehrer*in
  Es geht um Lehrer*in(nen)
  Landes-Ärzt*innenordnung
  """

fn run(text: Str, style: Style) -> Rewritten {
  protected = titles.parse(title_list)
  rules = HouseRules { words: samples.list(), titles: protected, style, escapes_stars: true }
  document.rewrite(text, rules)
}

// Checks that nothing is listed, and returns the output.
fn output(text: Str, style: Style) -> Text {
  rewritten = run(text, style)
  expect rewritten.notices.is_empty()
  rewritten.text.utf8_lossy()
}

test "a title with a footnote's number is protected" {
  expect output("Das Gesetz über die Beteiligung der Bürger*innen1 gilt für Lehrer*innen2.", :colon)
    == "Das Gesetz über die Beteiligung der Bürger*innen1 gilt für Lehrer:innen2."

  text = each(
    "Nach dem Gesetz12 über die Beteiligung der Bürger*innen gilt die Lehrer/-innenbildungsverordnung3 weiter.",
    "Das Programm Student*innen2030 läuft.",
  )
  expect output(text, :colon) == text
}
