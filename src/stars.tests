import ./helpers { markdown, plain }
import ./samples { Quotes }

test "in Markdown, a star that's written can't open emphasis" {
  expect markdown.run("*Bürger:innen* und Lehrer*innen und Ärzt\\*innen", :star).text
    == "*Bürger\\*innen* und Lehrer\\*innen und Ärzt\\*innen"
}

test "a quoted star is listed if Markdown could pair it with another" {
  expect markdown.listed("„Ärzt*in“ *so*", :pair) == """
    in:1:2: Ärzt*in: this has to stay as it is, but Markdown may take its star for emphasis
      suggestion: Ärzt\\*in
    """
  expect plain.listed("„Ärzt*in“ *so*", :pair) == ""

  safe = each("„Ärzt*in“ Ärzt*in", "„Ärzt*in“\n\n*so*", "„Ärzt\\*in“ *so*", "„Ärzt*in“ `*`")
  expect markdown.run(safe, :star).notices.is_empty()
}

test "a quoted star is listed just if its paragraph has another bare star" {
  quotes = each(Quotes.all)
  kept = each("{quotes.opening}Für Ärzt*innen{quotes.closing}", "{samples.title}")
  (other, is_bare) = each(
    ("*so*", true),
    ("und\nso*", true),
    (`so\\*`, true),
    (`so\*`, false),
    (`so\\\*`, false),
    ("`*`", false),
    ("\n\n*so*\n\n", false),
    ("Lehrer*innen", false),  // This one is rewritten.
  )

  text = each("{kept} {other}", "{other} {kept}")
  expect markdown.run(text, :star).doubts() == if is_bare { ["bare_star"] } else { [] }
}
