import ./samples

fn run(text: Str, style: Style, escapes_stars: Bool = false) -> Rewritten {
  protected = titles.parse(samples.title)
  rewrite(text, HouseRules { words: samples.list(), titles: protected, style, escapes_stars })
}

fn output(text: Str, style: Style, escapes_stars: Bool = false) -> Text {
  run(text, style, escapes_stars).text.into_text() else panic("the output is UTF-8")
}

// Checks that the text is unchanged, and returns the report without its final newline.
fn review(text: Str, style: Style) -> Text {
  rewritten = run(text, style)
  expect rewritten.text == text.bytes
  report.format("in", text, rewritten.notices).trim_end()
}

test "every mark becomes the chosen symbol" {
  (style, symbol) = each((Style.star, "*"), (Style.colon, ":"), (Style.slash, "/"))
  expect output("Bürger*innen, Ärzt:in, Lehrer/-innenzimmer, Kolleg\\*innen", style)
    == "Bürger{symbol}innen, Ärzt{symbol}in, Lehrer{symbol}innenzimmer, Kolleg{symbol}innen"
}

test "emphasis and other punctuation stay as they are" {
  expect output("* *Bürger*innen* und **Lehrer*innen**: 2*3, und/oder *Lehrer* in\r\n", :colon)
    == "* *Bürger:innen* und **Lehrer:innen**: 2*3, und/oder *Lehrer* in\r\n"
}

test "in Markdown, a star that's written can't open emphasis" {
  expect output("*Bürger:innen* und Lehrer*innen und Ärzt\\*innen", :star, escapes_stars: true)
    == "*Bürger\\*innen* und Lehrer\\*innen und Ärzt\\*innen"
}

test "code, addresses and block quotes stay as they are" {
  expect output("`Ärzt*in` [Ärzt*in](/Ärzt/in) <b>Ärzt*in</b>\n\n> Ärzt*in\n\nÄrzt*in", :colon)
    == "`Ärzt*in` [Ärzt:in](/Ärzt/in) <b>Ärzt:in</b>\n\n> Ärzt*in\n\nÄrzt:in"
}

test "quotations stay as they are" {
  expect output("Ärzt*in „Ärzt*in, ‚Ärzt/in‘“ Ärzt*in \"Ärzt*in\n\nÄrzt*in", :colon)
    == "Ärzt:in „Ärzt*in, ‚Ärzt/in‘“ Ärzt:in \"Ärzt*in\n\nÄrzt:in"
}

test "a protected title stays as it is" {
  expect output("Bürger*innenräte laut des *Gesetzes über Bürger/innenräte*", :colon)
    == "Bürger:innenräte laut des *Gesetzes über Bürger/innenräte*"
}

test "articles and adjectives get the symbol too, where the case is settled" {
  expect output("Der/die *neue* Ärzt/in", :colon) == "Der:die *neue* Ärzt:in"
  expect output("mit dem Ärzt*in", :colon) == "mit dem:der Ärzt:in"
  expect output("Für eine gute Ärzt*in", :colon) == "Für eine:n gute:n Ärzt:in"
  expect output("VOM ÄRZT*IN", :slash) == "VOM/VON DER ÄRZT/IN"
  expect output("Ämter, die Ärzt*innen helfen", :colon) == "Ämter, die Ärzt:innen helfen"
}

test "a phrase whose article depends on an open case is left and listed" {
  expect review("Ja,\nhier ist die **Ärzt*in**", :colon) == """
    in:2:10: die Ärzt*in: the case can't be settled
      nominative singular: der:die Ärzt:in
      accusative singular: den:die Ärzt:in
    """
}

test "a doubtful word is left and listed, unless it's already in the house style" {
  expect review("**Ärzt***innen „Ärzt*in Maler:in", :colon) == """
    in:1:3: Ärzt***innen: the noun has an unusual mark, or no capital letter
      suggestion: Ärzt:innen
    in:1:17: Ärzt*in: this may be quoted, but the quotation's marks don't pair up
      suggestion: Ärzt:in
    """
}
