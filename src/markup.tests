import sim
import ./generators { Prose, Token, written }
import ./helpers { markdown, plain }
import ./samples
import ./styles { Style }

fn stretches(text: Str) -> Text {
  find(text, samples.list())
    .map(next => "{next.shield.name}({text[next.span.start..next.span.end]})")
    .join(" ")
}

test "code in backticks or a fence is markup, and an unclosed fence is doubtful" {
  expect stretches("a `b` ``c ` d`` \\`e `f\n\ng`") == "markup(`b`) markup(``c ` d``)"
  expect stretches("a\n```sh\nb\n\nc\n```\nd") == "markup(```sh\nb\n\nc\n```\n)"
  expect stretches("```a``` b") == "markup(```a```)"
  expect stretches("a\n~~~\nb\n\nc") == "doubtful(~~~\nb\n\nc)"
}

test "a block quote starts at a line's >, and goes on to a blank line or a list's next item" {
  expect stretches("a > b\n> c\nd\n\ne") == "quoted(> c\nd\n)"
  expect stretches("\u{feff}- > a\r\n- b") == "quoted(- > a\r\n)"
}

test "a block quote ends at a bare #, but not at an indented heading" {
  expect stretches("> a\n#\nb") == "quoted(> a\n)"
  expect stretches("> a\n  # b") == "quoted(> a\n  # b)"
}

test "an arrow or a comparison doesn't start a block quote" {
  expect stretches("-> a\n5 > 3\n1. > b") == "quoted(1. > b)"
}

test "tags and code elements are markup, a quoting element is quoted, and a placeholder is prose" {
  expect stretches("a < b <i id=x>c</i> <Name>") == "markup(<i id=x>) markup(</i>)"
  expect stretches("A<B und x=1, C>D <A HREF=x>") == "markup(<A HREF=x>)"
  expect stretches("<q>a</q> b") == "markup(<q>) quoted(<q>a) markup(</q>)"
  expect stretches("<code>a</code> b") == "markup(<code>) markup(<code>a</code>)"
  expect stretches("<pre>a\n\nb") == "markup(<pre>) doubtful(<pre>a\n\nb)"
}

test "addresses and links' targets are markup" {
  address = each("https://a/Lehrer/in", "amt.example/Lehrer:innen", "lehrer/in@amt", "/Lehrer/in")
  expect stretches("„{address}“ Lehrer/innen, bzw./oder z.B. so") == "markup({address})"
  expect stretches("[a](b (Ärzt:in(nen))) c") == "markup(](b (Ärzt:in(nen)))"
  expect stretches("[Lehrer/in](a_(b)/Lehrer/in) c") == "markup(](a_(b)/Lehrer/in)"
}

table Piece | text: Str {
  backtick  | "`"
  fence     | "```"
  open_tag  | "<q"
  close_tag | "</q"
  angle     | ">"
  link      | "]("
  backslash | "\\"
  newline   | "\n"
  space     | " "
  letter    | "ä"
}

test "any mix of markup gives stretches of whole characters" (pieces: List<Piece>) {
  text = pieces.map(piece => piece.text).join("")
  expect find(text, samples.list())
    .all(next => text.slice(next.span.start, next.span.end) is not none)
}

test "code, addresses and block quotes stay as they are" {
  expect plain.run(
    "`Ärzt*in` [Ärzt*in](/Ärzt/in) <b>Ärzt*in</b>\n\n> Ärzt*in\n\nÄrzt*in",
    :colon,
  ).text == "`Ärzt*in` [Ärzt:in](/Ärzt/in) <b>Ärzt:in</b>\n\n> Ärzt*in\n\nÄrzt:in"
}

test "a link or a footnote still finds its target" {
  expect plain.listed("Text[^Ärzt*innen]\n\n[^Ärzt*innen]: so\n\n[a]: Ärzt/innen/index", :colon)
    == ""
  expect plain.listed("mit [Ärzt*innen]\n\n[Ärzt*innen]: /a", :pair)
    .ends_with("suggestion: Ärztinnen und Ärzten")
}

test "a block quote is kept wherever it starts, as far as Markdown takes it" {
  start = each("", "   ", "- ", "-\t", "*  ", "1. ", "1)\t", "- 1. ", "[^1]: ")
  next = each("> ", ">", "", "  ", "#1 ", "#so ", "-5 ", "*so* ", "+1 ")
  kept = "{start}> Ärzt*in\n{next}Ärzt*in\n{each("\n", "# ", "- ", "-\t")}"
  expect markdown.run("{kept}Ärzt*in", :colon).text == "{kept}Ärzt:in"
}

test "markup comes out as it went in" (before: Prose, form: Token, after: Prose, style: Style) {
  kept = sim.one_of(samples.hidden_places).replace("@", form.text.replace(" ", "-"))
  expect markdown.run("{written(before)}{kept} {written(after)}", style).text.contains(kept)
}

test "each kind of markup is kept, and the forms around it are rewritten" {
  kept = each(samples.hidden_places).replace("@", each("Ärzt*innen", "Ärzt/innen"))
  output = markdown.run("Ärzt*in {kept} Ärzt*in {kept} Ärzt*in", :colon)
  expect output.text == "Ärzt:in {kept} Ärzt:in {kept} Ärzt:in" and output.notices.is_empty()
}

test "a link's text is left and listed just if it's also the name of its target" {
  (link, is_name) = each(
    ("[@]", true),
    ("![@]", true),
    ("[@][]", true),
    ("[@](a)", false),
    ("[@][a]", false),
    ("[so @]", false),
    ("\n\n[a]: das ist @", false),
  )

  definition = "[{each("für Ärzt*innen", "FÜR  ÄRZT*INNEN")}]: /a"
  frame = each("{link}\n\n{definition}", "{definition}\n\n{link}")
  text = frame.replace("@", "für Ärzt*innen")
  output = markdown.run(text, each(Style.pair, Style.star, Style.colon))
  expect output.text.contains(definition)
  expect (output.text == text, output.notices.size) == if is_name { (true, 1) } else { (false, 0) }
}
