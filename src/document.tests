import ./samples

fn run(text: Str, style: Style, escapes_stars: Bool = false) -> Rewritten {
  protected = titles.parse(samples.title)
  rewrite(text, HouseRules { words: samples.list(), titles: protected, style, escapes_stars })
}

fn output(text: Str, style: Style, escapes_stars: Bool = false) -> Text {
  run(text, style, escapes_stars).text.into_text() else panic("the output is UTF-8")
}

test "every mark becomes the chosen symbol" {
  (style, symbol) = each((Style.star, "*"), (Style.colon, ":"), (Style.slash, "/"))
  expect output("Bürger*innen, Ärzt:in, Lehrer/-innenzimmer, Kolleg\\*innen", style)
    == "Bürger{symbol}innen, Ärzt{symbol}in, Lehrer{symbol}innenzimmer, Kolleg{symbol}innen"
}

test "emphasis and other punctuation stay as they are" {
  expect output("* *Bürger*innen* und **Lehrer*innen**: 2*3, und/oder *Lehrer* in\r\n", :colon)
    == "* *Bürger:innen* und **Lehrer:innen**: 2*3, und/oder *Lehrer* in\r\n"
}

test "in Markdown, a star that's written can't open emphasis" {
  expect output("*Bürger:innen* und Lehrer*innen und Ärzt\\*innen", :star, escapes_stars: true)
    == "*Bürger\\*innen* und Lehrer\\*innen und Ärzt\\*innen"
}

test "code, addresses and block quotes stay as they are" {
  expect output("`Ärzt*in` [Ärzt*in](/Ärzt/in) <b>Ärzt*in</b>\n\n> Ärzt*in\n\nÄrzt*in", :colon)
    == "`Ärzt*in` [Ärzt:in](/Ärzt/in) <b>Ärzt:in</b>\n\n> Ärzt*in\n\nÄrzt:in"
}

test "quotations stay as they are" {
  expect output("Ärzt*in „Ärzt*in, ‚Ärzt/in‘“ Ärzt*in \"Ärzt*in\n\nÄrzt*in", :colon)
    == "Ärzt:in „Ärzt*in, ‚Ärzt/in‘“ Ärzt:in \"Ärzt*in\n\nÄrzt:in"
}

test "a protected title stays as it is" {
  expect output("Bürger*innenräte laut des *Gesetzes über Bürger/innenräte*", :colon)
    == "Bürger:innenräte laut des *Gesetzes über Bürger/innenräte*"
}
