import ./helpers { Setup, markdown, plain }
import ./samples
import ./styles { Style }

const list =
  "# Gesetz\n\nGesetz über Bürger*innenräte\nDie Ordnung der Ärzt*innen\nLehrer*innengesetz"

fn matches(text: Str) -> Text {
  parse(list)
    .find(text, words.split(text), List.filled(text.size, Shield.open))
    .map(next => text[next.span.start..next.span.end])
    .join("|")
}

test "a title is found however it's declined, marked or wrapped" {
  title = each(
    "Gesetz über Bürger*innenräte",
    "Gesetzes über\n  *Bürger:innenräte",
    "GESETZ ÜBER BÜRGER\\*INNENRÄTE",
    "der Ordnung der Ärzt/-innen",
    "Landes-Lehrer*innengesetz-Entwurf",
  )
  expect matches("laut {title}* und {title}") == "{title}|{title}"
}

expect matches(each("Gesetz über", "Gesetz für Bürger*innenräte", "der Ärzt*innen", "")) == ""

test "two words aren't taken for the pieces of one" {
  expect matches("für Lehrer*innen{each(" ", ". ", "\n", " *")}Gesetze") == ""
}

test "a protected title stays as it is" {
  expect plain.run("Bürger*innenräte laut des *Gesetzes über Bürger/innenräte*", :colon).text
    == "Bürger:innenräte laut des *Gesetzes über Bürger/innenräte*"
}

test "a title stays as it is if it's hyphenated, or has a numbered footnote" {
  text = each("Ge-\nsetz über Bürger*innenräte", "Gesetz<sup>1</sup> über Bürger*innenräte")
  expect plain.run(text, :colon).text == text
}

// What may stand between two words of a title.
const title_gaps = [
  " ",
  "\r\n  ",
  "\u{a0}",
  "&nbsp;",
  "&#160;",
  "** *",
  "<br>",
  "</i> <b class=a>",
  "](gesetz-über.html) [",
  "][a] ",
  "[^1] ",
  "[^mein_satz] ",
  "[1] ",
  "<sup>12</sup> ",
  "][zwei worte] ",
  "](a \"Zum Text\") [",
  " <!-- a > b --> ",
]

// What may stand between two letters of a title.
const title_breaks = [
  "-\n",
  "-\r\n  ",
  "\u{ad}",
  "\u{ad}\n",
  "&shy;",
  "\u{200b}",
  "<wbr>",
  "**",
  "</b>",
]

test "a title is protected whatever markup is within it" {
  text =
    "laut [Gesetzes{each(title_gaps)}über{each(title_gaps)}Bürger{each("*", "\\*", "/-")}innenräte"
  expect markdown.run("{text} für Ärzt*innen", :colon).text == "{text} für Ärzt:innen"
}

test "a title is protected whatever footnote follows any of its words, with or without a space" {
  footnote = "{each("", " ", "\n")}{each(samples.footnotes)}"
  kept = "Gesetz{each("", footnote)} über{each("", footnote)} Bürger*innenräte{each("", footnote)}"
  expect markdown.run("{kept} für Ärzt*innen", :colon).text == "{kept} für Ärzt:innen"
}

test "a title is protected if its footnote has words, emphasis or a tag with a space in it" {
  footnote = each(
    "[1 und 2]",
    "[Fn. 1]",
    "<sup>**2**, 3</sup>",
    "<sup>1 / 2</sup>",
    "<span class=\"fn\">1</span>",
    "<sup><a\nhref=\"#f1\">1</a></sup>",
  )
  kept = "Gesetz{each("", footnote)} über{footnote} Bürger*innenräte"
  expect markdown.run("{kept} für Ärzt*innen", :colon).text == "{kept} für Ärzt:innen"
}

test "a title is protected if a footnote with a space in it stands within a word" {
  kept = "Ge{each("[1, 2]", "<sup>1, 2</sup>", "<b class=a>")}setz über Bürger*innenräte"
  expect markdown.run("{kept} für Ärzt*innen", :colon).text == "{kept} für Ärzt:innen"
}

test "a title is protected however a tag within it is spelled" {
  name =
    each("br", "b", "i", "u", "em", "strong", "span", "small", "sub", "wbr", "p", "li", "td", "h2")
  tag = "<{each(name, name.upper_ascii(), characters.capitalized(name))}{each("", "/", " /")}>"
  kept = samples.title.replace(" ", each("{tag}", " {tag}", "{tag} "))
  expect markdown.run("{kept} für Ärzt*innen", :colon).text == "{kept} für Ärzt:innen"
}

test "a title is protected wherever a word of it is broken" {
  title = each("Gesetz über Bürger*innenräte", "Gesetzen über Bürger:innenräte")
  start = title.first_chars(each(1..title.char_count()))
  kept = "{start}{each(title_breaks)}{title[start.size..]}"
  expect markdown.run("{kept} für Ärzt*innen", :slash).text == "{kept} für Ärzt/innen"
}

test "a title is protected however its letters are spelled" {
  title = "Größere Maßnahmen für Bürger*innen"
  kept = each(
    unicode.upper(title),
    title.replace("ß", each("ss", "ẞ", "&szlig;")),
    title.replace("ö", each("o\u{308}", "&ouml;", "&#246;", "&#xF6;")),
    title.replace("für", "f&uuml;r"),
  )
  expect Setup { titles: title }.run("{kept} für Ärzt*innen", :colon).text
    == "{kept} für Ärzt:innen"
}

test "other words within a title make it ordinary text" {
  text = "Gesetz {each("nicht", "<b>nicht</b>", "[nicht](a)", "& mehr", "2", "[nicht]", "<Name>")} über Bürger"
  expect markdown.run("{text}*innenräte", :colon).text == "{text}:innenräte"
}

const numbered_titles = """
  Gesetz über die Beteiligung der Bürger*innen
  Lehrer/-innenbildungsverordnung
  Programm Student*innen2030
  Agenda 21 für Ärzt*innen
  G8 der*die Lehrer*in
  Es geht um Lehrer*in(nen)
  Landes-Ärzt*innenordnung
  """

const with_numbered_titles = Setup { titles: numbered_titles }

test "a title with a footnote's number is protected" {
  expect with_numbered_titles.settled(
    "Das Gesetz über die Beteiligung der Bürger*innen1 gilt für Lehrer*innen2.",
    :colon,
  ) == "Das Gesetz über die Beteiligung der Bürger*innen1 gilt für Lehrer:innen2."

  text = each(
    "Nach dem Gesetz12 über die Beteiligung der Bürger*innen gilt die Lehrer/-innenbildungsverordnung3 weiter.",
    "Das Programm Student*innen2030 läuft.",
  )
  expect with_numbered_titles.settled(text, :colon) == text
}

test "a title is protected with a number after any of its words, or after all of them" {
  title = each(numbered_titles.lines()).replace("*", each("*", "/"))
  number = each(
    "1",
    "007",
    "2030",
    "1,2",
    "1, 2",
    "3-5",
    "1a",
    "**4",
    ",6",
    "²",
    "12345678901234567890123",
  )
  end = each(0..=title.size)
  rest = title.bytes[end..]
  if not (rest.is_empty() or rest.starts_with(" ") or rest.starts_with("-Ä")) { return }
  kept = each("{title[..end]}{number}{title[end..]}", "{title.replace(" ", "{number} ")}{number}")
  expect with_numbered_titles.run("{kept} für Kolleg*innen", :colon).text
    == "{kept} für Kolleg:innen"
}

test "a declined title is protected with a number after each word" {
  kept = "des Gesetzes1 über das2 Beteiligung den3 Bürger/innen4"
  expect with_numbered_titles.settled(kept, each(Style.all)) == kept
}

// Ignoring all digits would pass the tests above.
test "a title's own digits have to be there" {
  text = each(
    "Programm Student*innen",
    "Programm Student*innen203",
    "Programm Student*innen2031",
    "Programm Student*innen12030",
    "Agenda für Ärzt*innen",
    "Agenda 2 für Ärzt*innen",
    "G9 der*die Lehrer*in",
    "1 geht um Lehrer*in(nen)",
  )
  expect with_numbered_titles.settled(text, :colon) == text.replace("*", ":")
}

test "a title is protected with two footnotes, a linked one or a tag in capitals" {
  start = each(
    "Gesetz<sup>1, 2</sup> über die ",
    "Gesetz[1, 2] über die ",
    "Gesetz<sup><a href=\"#f1\">1</a></sup> über die ",
    "Gesetz über die<BR>",
  )
  kept = "Das {start}Beteiligung der Bürger*innen gilt"
  expect with_numbered_titles.settled("{kept} für Lehrer*innen.", :mixed)
    == "{kept} für Lehrkräfte."
}
