// Tries the rules about headings on generated texts, from the outside.
import sim
import ./helpers { Output, markdown }
import ./styles { Style }

// Each piece can affect its neighbors, or be affected by them. None is a quotation mark, since a
// quotation may run on from a heading.
table Piece     | text: Str {
  plural        | "Bürger*innen"
  singular      | "als Lehrer*in"
  bare_singular | "Halter:in"
  adjectival    | "Vorsitzende"
  article       | "der*die"
  plain_article | "Die"
  quantifier    | "alle"
  adjective     | "nette*r"
  participle    | "helfende"
  preposition   | "mit"
  clause        | ", für"
  conjunction   | "und"
  shared_head   | "Haus-"
  comma         | ","
  emphasis      | "**"
  backtick      | "`"
  tag_start     | "<b"
  tag_end       | "b>"
}

fn line(pieces: [Piece]) -> Text { pieces.map(piece => piece.text).join(" ") }

// `top` is the text as far as the start or the end of a heading's line.
fn expect_independent(top: Str, newline: Str, below: Str, style: Style) {
  alone = markdown.run(top, style).without_positions()
  both = markdown.run("{top}{below}", style).without_positions()

  // The top is worded and listed as it is with nothing under it.
  expect both.text.starts_with(alone.text)
    and both.notices.first_items(alone.notices.size) == alone.notices

  // A blank line makes no difference to the rest.
  expect markdown.run("{top}{newline}{below}", style).without_positions()
    == Output { text: "{alone.text}{newline}{both.text[alone.text.size..]}", notices: both.notices }
}

test "a heading and the text under it are worded as if a blank line were between them" (
  above: List<Piece>,
  heading: List<Piece>,
  below: List<Piece>,
  style: Style,
) {
  newline = sim.one_of(["\n", "\r\n"])
  start = sim.one_of(["", "\u{feff}", "{line(above)}{newline}"])
  marker = "{" ".repeat(Sim.below(4))}{"#".repeat(1 + Sim.below(6))}{sim.one_of([" ", "\t"])}"
  expect_independent("{start}{marker}{line(heading)}{newline}", newline, line(below), style)
}

// Random texts seldom have just the right words at this spot.
test "no two pieces affect each other across the end of a heading" {
  top = "# Wir als Lehrer*in {each(Piece.all).text}\n"
  expect_independent(
    top,
    "\n",
    "{each(Piece.all).text} Student*innen",
    each(Style.pair, Style.neutral),
  )
}

test "a heading and the text above it are worded as if a blank line were between them" (
  above: List<Piece>,
  heading: List<Piece>,
  style: Style,
) {
  newline = sim.one_of(["\n", "\r\n"])
  marker = "{" ".repeat(Sim.below(4))}{"#".repeat(1 + Sim.below(6))}{sim.one_of([" ", "\t"])}"
  expect_independent("{line(above)}{newline}", newline, "{marker}{line(heading)}", style)
}

test "no two pieces affect each other across the start of a heading" {
  top = "Wir als Lehrer*in {each(Piece.all).text}\n"
  heading = "## {each(Piece.all).text} {each("Student*innen", "Halter*in`")}"
  expect_independent(top, "\n", heading, each(Style.pair, Style.neutral))
}
