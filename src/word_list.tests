test "a noun is found by its stem or by a masculine form" {
  list = parse("\u{feff}# Doctors\r\n\r\nArzt, Arztes, A\u{308}rzte | Ärztin  # a comment\r\n")
  entry = try list.find(each("ärzt", "arzt", "arztes", "ärzte", "ärzten"))
  expect entry.masculine.forms == :regular("Arzt", "Arztes", "Ärzte")
  expect entry.feminine.forms == :regular("Ärztin", "Ärztin", "Ärztinnen")
  expect entry.neutral is none and list.find("lehrer") is none
}

test "each kind of neutral term is read" {
  expect parse_entry("Beamte | Beamtin | Bedienstete").neutral?.noun.forms
    == :adjectival("Bedienstet")
  expect parse_entry("Beamte | Beamtin | das Mitglied, Mitglieds, Mitglieder | compounds").neutral
    == NeutralTerm {
      adjective: none,
      noun: Noun { gender: :neuter, forms: :regular("Mitglied", "Mitglieds", "Mitglieder") },
      forms_compounds: true,
    }

  expect parse_entry(
    "Beamte | Beamtin | die verbeamtete Person, Person, Personen"
  ).neutral?.adjective == "verbeamtet"
}

test "a mistake is refused with its line" {
  (line, problem) = each(
    ("Beamte", Problem.columns),
    ("Beamte | Beamtin | Bedienstete | yes", Problem.columns),
    ("Lehrer | Lehrerin", Problem.forms),
    ("Lehrer, Lehrers | Lehrerin", Problem.forms),
    ("Lehrer, Leh*rers, Lehrer | Lehrerin", Problem.forms),
    ("Lehrer, Lehrers, Lehrer | Lehrer*in", Problem.feminine),
    ("Beamte | Angestellte", Problem.feminine),
    ("Beamte | Beamtin |", Problem.neutral),
    ("Beamte | Beamtin | Kraft, Kraft, Kräfte", Problem.neutral),
    ("Beamte | Beamtin | Kraft,Kraft,Kräfte", Problem.neutral),
    ("Beamte | Beamtin | die Bedienstete", Problem.neutral),
    ("Beamte | Beamtin | die neue Kraft, Kraft, Kräfte | compounds", Problem.compounds),
    ("Angestellte | Angestellte", Problem.duplicate),
  )
  expect parse("Angestellte | Angestellte\n\n{line}") fails BadLine { line_number: 3, problem }
}

test "no text makes the parser panic" (text: Text) {
  _ = parse(text) catch _ { return }
}
