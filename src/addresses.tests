// Forms in what may be the name of a host or a file, or else prose with a space missing.
import ./document { HouseRules, Rewritten }
import ./report
import ./samples
import ./styles { Style }
import ./titles

fn run(text: Str, style: Style) -> Rewritten {
  protected = titles.parse(samples.title)
  rules = HouseRules { words: samples.list(), titles: protected, style, escapes_stars: true }
  document.rewrite(text, rules)
}

test "a form before a full stop with no space is left and listed" {
  text = "Wir danken den Lehrer*innen.und den Bürger*innen."
  rewritten = run(text, :pair)
  expect rewritten.text.utf8() == "Wir danken den Lehrer*innen.und den Bürgerinnen und Bürgern."
  expect report.format("in", text, rewritten.notices).trim_end() == """
    in:1:12: den Lehrer*innen: this may be part of an address, or a space may be missing after it
      suggestion: den Lehrerinnen und Lehrern
    """
}

test "so is one that starts a file's name" {
  rewritten = run("Die Datei heißt Lehrer*innen.pdf und ist für Bürger*innen.", :colon)
  expect rewritten.text.utf8() == "Die Datei heißt Lehrer*innen.pdf und ist für Bürger:innen."
  expect rewritten.notices.map(notice => notice.doubt.name) == ["address"]
}

test "other addresses aren't listed, and nor is one that's in the house style" {
  text = "Siehe Lehrer:innen.pdf, `Lehrer*innen.pdf`, [hier](Lehrer*innen.pdf), "
    + "https://amt.example/Lehrer*innen.html und Lehrer*innen@amt.example."
  rewritten = run(text, :colon)
  expect rewritten.text.utf8() == text and rewritten.notices.is_empty()
}
