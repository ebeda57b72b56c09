import ./samples

fn stretches(text: Str) -> Text {
  find(text, samples.list())
    .map(next => "{next.shield.name}({text[next.span.start..next.span.end]})")
    .join(" ")
}

test "code in backticks or a fence is markup, and an unclosed fence is doubtful" {
  expect stretches("a `b` ``c ` d`` \\`e `f\n\ng`") == "markup(`b`) markup(``c ` d``)"
  expect stretches("a\n```sh\nb\n\nc\n```\nd") == "markup(```sh\nb\n\nc\n```\n)"
  expect stretches("```a``` b") == "markup(```a```)"
  expect stretches("a\n~~~\nb\n\nc") == "doubtful(~~~\nb\n\nc)"
}

test "a block quote starts at a line's >, and goes on to a blank line or a list's next item" {
  expect stretches("a > b\n> c\nd\n\ne") == "quoted(> c\nd\n)"
  expect stretches("\u{feff}- > a\r\n- b") == "quoted(- > a\r\n)"
}

test "a block quote ends at a bare #, but not at an indented heading" {
  expect stretches("> a\n#\nb") == "quoted(> a\n)"
  expect stretches("> a\n  # b") == "quoted(> a\n  # b)"
}

test "an arrow or a comparison doesn't start a block quote" {
  expect stretches("-> a\n5 > 3\n1. > b") == "quoted(1. > b)"
}

test "tags and code elements are markup, a quoting element is quoted, and a placeholder is prose" {
  expect stretches("a < b <i id=x>c</i> <Name>") == "markup(<i id=x>) markup(</i>)"
  expect stretches("A<B und x=1, C>D <A HREF=x>") == "markup(<A HREF=x>)"
  expect stretches("<q>a</q> b") == "markup(<q>) quoted(<q>a) markup(</q>)"
  expect stretches("<code>a</code> b") == "markup(<code>) markup(<code>a</code>)"
  expect stretches("<pre>a\n\nb") == "markup(<pre>) doubtful(<pre>a\n\nb)"
}

test "addresses and links' targets are markup" {
  address = each("https://a/Lehrer/in", "amt.example/Lehrer:innen", "lehrer/in@amt", "/Lehrer/in")
  expect stretches("„{address}“ Lehrer/innen, bzw./oder z.B. so") == "markup({address})"
  expect stretches("[a](b (Ärzt:in(nen))) c") == "markup(](b (Ärzt:in(nen)))"
  expect stretches("[Lehrer/in](a_(b)/Lehrer/in) c") == "markup(](a_(b)/Lehrer/in)"
}

table Piece | text: Str {
  backtick  | "`"
  fence     | "```"
  open_tag  | "<q"
  close_tag | "</q"
  angle     | ">"
  link      | "]("
  backslash | "\\"
  newline   | "\n"
  space     | " "
  letter    | "ä"
}

test "any mix of markup gives stretches of whole characters" (pieces: List<Piece>) {
  text = pieces.map(piece => piece.text).join("")
  expect find(text, samples.list())
    .all(next => text.slice(next.span.start, next.span.end) is not none)
}
