// Footnote numbers that are typed as plain digits, as in text that's pasted from a word processor.
import ./document { HouseRules, Rewritten }
import ./report
import ./samples
import ./styles { Style }
import ./titles

const title_list = """
  Gesetz über die Beteiligung der Bürger*innen
  Lehrer/-innenbildungsverordnung
  Programm Student*innen2030
  Agenda 21 für Ärzt*innen
  G8 der*die Lehrer*in
  Es geht um Lehrer*in(nen)
  Landes-Ärzt*innenordnung
  """

fn run(text: Str, style: Style) -> Rewritten {
  protected = titles.parse(title_list)
  rules = HouseRules { words: samples.list(), titles: protected, style, escapes_stars: true }
  document.rewrite(text, rules)
}

// Checks that nothing is listed, and returns the output.
fn output(text: Str, style: Style) -> Text {
  rewritten = run(text, style)
  expect rewritten.notices.is_empty()
  rewritten.text.utf8_lossy()
}

test "a title with a footnote's number is protected" {
  expect output("Das Gesetz über die Beteiligung der Bürger*innen1 gilt für Lehrer*innen2.", :colon)
    == "Das Gesetz über die Beteiligung der Bürger*innen1 gilt für Lehrer:innen2."

  text = each(
    "Nach dem Gesetz12 über die Beteiligung der Bürger*innen gilt die Lehrer/-innenbildungsverordnung3 weiter.",
    "Das Programm Student*innen2030 läuft.",
  )
  expect output(text, :colon) == text
}

test "that holds for a number after any of its words, or after all of them" {
  title = each(title_list.lines()).replace("*", each("*", "/"))
  number = each("1", "007", "2030", "1,2", "3-5", "**4", ",6", "²", "12345678901234567890123")
  end = each(0..=title.size)
  rest = title.bytes[end..]
  if not (rest.is_empty() or rest.starts_with(" ") or rest.starts_with("-Ä")) { return }
  kept = each("{title[..end]}{number}{title[end..]}", "{title.replace(" ", "{number} ")}{number}")
  expect run("{kept} für Kolleg*innen", :colon).text.utf8() == "{kept} für Kolleg:innen"
}

test "a declined title may have one too" {
  kept = "des Gesetzes1 über das2 Beteiligung den3 Bürger/innen4"
  expect output(kept, each(Style.all)) == kept
}

// Ignoring all digits would pass the tests above.
test "a title's own digits have to be there" {
  text = each(
    "Programm Student*innen",
    "Programm Student*innen203",
    "Programm Student*innen2031",
    "Programm Student*innen12030",
    "Agenda für Ärzt*innen",
    "Agenda 2 für Ärzt*innen",
    "G9 der*die Lehrer*in",
    "1 geht um Lehrer*in(nen)",
  )
  expect output(text, :colon) == text.replace("*", ":")
}

test "a footnote's number comes after the whole new wording" {
  expect output(
    "Wir reden mit dem*der Lehrer*in1 und den Bürger*innen12. Das Bürger*innenbüro3 ist zu.",
    :pair,
  )
    == "Wir reden mit der Lehrerin oder dem Lehrer1 und den Bürgerinnen und Bürgern12. Das Bürgerinnen- und Bürgerbüro3 ist zu."
  expect output(
    "Wir reden mit dem:der Lehrer:in1 und mit Lehrer:innen2. Viele Student:innen3 kamen.",
    :neutral,
  ) == "Wir reden mit der Lehrkraft1 und mit Lehrkräften2. Viele Studierende3 kamen."
}

test "it doesn't settle an open case" {
  text = "Bürger*innen1 können klagen."
  rewritten = run(text, :pair)
  expect rewritten.text == text.bytes
  expect report.format("in", text, rewritten.notices).trim_end() == """
    in:1:1: Bürger*innen: the case can't be settled
      nominative or accusative plural: Bürgerinnen und Bürger
      dative plural: Bürgerinnen und Bürgern
    """
}
