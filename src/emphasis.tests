// Checks that rewriting leaves emphasis as it is. choices.tests does that for a sheet's wordings.
import sim
import ./commonmark { delimiters }
import ./generators { Prose, Token, written }
import ./helpers { markdown, plain }
import ./styles { Style }

test "emphasis and other punctuation stay as they are" {
  expect plain.run(
    "* *Bürger*innen* und **Lehrer*innen**: 2*3, und/oder *Lehrer* in\r\n",
    :colon,
  ).text == "* *Bürger:innen* und **Lehrer:innen**: 2*3, und/oder *Lehrer* in\r\n"
}

// An escaped star isn't emphasis.
fn layout(text: Str) -> List<u8> {
  text.replace("\\*", "").bytes.filter(byte => byte is '*' | '_' | '.' | '\r' | '\n')
}

test "emphasis, sentences and lines are never added, lost or reordered" (
  prose: Prose,
  style: Style,
) {
  text = written(prose)
  expect layout(markdown.run(text, style).text) == layout(text)
}

test "every emphasis mark can open and close just what it could before" (
  prose: Prose,
  style: Style,
) {
  text = written(prose)
  expect delimiters(markdown.run(text, style).text) == delimiters(text)
}

test "emphasis that ends within a word still closes" {
  form = each(
    "Lehrer:in",
    "Lehrer/in",
    "Lehrer:innen",
    "Lehrer/in/innen",
    "Lehrer:in:nen",
    "Lehrer:in(nen)",
  )
  emphasis = each("*", "**", "_")
  text = "für {emphasis}{form}{emphasis}{each("nen", "innen", "team", "-Team", "(nen)", ".")}"
  output = markdown.run(text, each(Style.all)).text

  // After a new "(nen)" the last mark may be able to open too, but Markdown tries closing first.
  expect delimiters(output).map(next => (next.marks, next.can_close))
    == delimiters(text).map(next => (next.marks, next.can_close))
}

// Together with the tests above, this shows that emphasis is safe beside star forms too.
fn expect_same_as_with_colons(with_colons: Str, mark: Str, style: Style) {
  expected = markdown.run(with_colons, style).text
  output = markdown.run(with_colons.replace(":", mark), style)

  // The colon style writes colons too, so there an old mark can't be told from a new one.
  expect output.text.replace(":", mark) == expected.replace(":", mark)
  if style != :colon { expect not output.text.has(':') }

  // Each star that's bare is real emphasis, or is in a listed phrase.
  expect bare_stars(output.text)
    == bare_stars(with_colons) + output.notices.sum(notice => bare_stars(notice.phrase))
}

fn bare_stars(text: Str) -> Int { text.count("*") - text.count("\\*") }

test "star forms are read as colon forms are, whatever emphasis is beside them" (
  prose: Prose,
  style: Style,
) {
  expect_same_as_with_colons(written(prose), sim.one_of(["*", "\\*"]), style)
}

test "each star form is read as its colon form is, in each kind of emphasis" {
  form = each(Token.all).text
  text = each(
    "*@*",
    "**@**",
    "***@***",
    "_@_",
    "*so @*",
    "*@ so*",
    "**so *@***",
    "*@*, *@*",
    "(*@*)",
    "* @\n* @",
  )
  expect_same_as_with_colons("für {text.replace("@", form)}", each("*", "\\*"), each(Style.all))
}
