const list =
  "# Gesetz\n\nGesetz über Bürger*innenräte\nDie Ordnung der Ärzt*innen\nLehrer*innengesetz"

fn matches(text: Str) -> Text {
  parse(list)
    .find(text, words.split(text), List.filled(text.size, Shield.open))
    .map(next => text[next.span.start..next.span.end])
    .join("|")
}

test "a title is found however it's declined, marked or wrapped" {
  title = each(
    "Gesetz über Bürger*innenräte",
    "Gesetzes über\n  *Bürger:innenräte",
    "GESETZ ÜBER BÜRGER\\*INNENRÄTE",
    "der Ordnung der Ärzt/-innen",
    "Landes-Lehrer*innengesetz-Entwurf",
  )
  expect matches("laut {title}* und {title}") == "{title}|{title}"
}

expect matches(each("Gesetz über", "Gesetz für Bürger*innenräte", "der Ärzt*innen", "")) == ""

test "two words aren't taken for the pieces of one" {
  expect matches("für Lehrer*innen{each(" ", ". ", "\n", " *")}Gesetze") == ""
}
