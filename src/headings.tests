// Tries the rules about headings from the outside, first on generated texts and then on examples.
import sim
import ./decisions
import ./helpers { Output, markdown, plain }
import ./styles { Style }

// Each piece can affect its neighbors, or be affected by them. None is a quotation mark, since a
// quotation may run on from a heading.
table Piece     | text: Str {
  plural        | "Bürger*innen"
  singular      | "als Lehrer*in"
  bare_singular | "Halter:in"
  adjectival    | "Vorsitzende"
  article       | "der*die"
  plain_article | "Die"
  quantifier    | "alle"
  adjective     | "nette*r"
  participle    | "helfende"
  preposition   | "mit"
  clause        | ", für"
  conjunction   | "und"
  shared_head   | "Haus-"
  comma         | ","
  emphasis      | "**"
  backtick      | "`"
  tag_start     | "<b"
  tag_end       | "b>"
}

fn line(pieces: [Piece]) -> Text { pieces.map(piece => piece.text).join(" ") }

// `top` is the text as far as the start or the end of a heading's line.
fn expect_independent(top: Str, newline: Str, below: Str, style: Style) {
  alone = markdown.run(top, style).without_positions()
  both = markdown.run("{top}{below}", style).without_positions()

  // The top is worded and listed as it is with nothing under it.
  expect both.text.starts_with(alone.text)
    and both.notices.first_items(alone.notices.size) == alone.notices

  // A blank line makes no difference to the rest.
  expect markdown.run("{top}{newline}{below}", style).without_positions()
    == Output { text: "{alone.text}{newline}{both.text[alone.text.size..]}", notices: both.notices }
}

test "a heading and the text under it are worded as if a blank line were between them" (
  above: List<Piece>,
  heading: List<Piece>,
  below: List<Piece>,
  style: Style,
) {
  newline = sim.one_of(["\n", "\r\n"])
  start = sim.one_of(["", "\u{feff}", "{line(above)}{newline}"])
  marker = "{" ".repeat(Sim.below(4))}{"#".repeat(1 + Sim.below(6))}{sim.one_of([" ", "\t"])}"
  expect_independent("{start}{marker}{line(heading)}{newline}", newline, line(below), style)
}

// Random texts seldom have just the right words at this spot.
test "no two pieces affect each other across the end of a heading" {
  top = "# Wir als Lehrer*in {each(Piece.all).text}\n"
  expect_independent(
    top,
    "\n",
    "{each(Piece.all).text} Student*innen",
    each(Style.pair, Style.neutral),
  )
}

test "a heading and the text above it are worded as if a blank line were between them" (
  above: List<Piece>,
  heading: List<Piece>,
  style: Style,
) {
  newline = sim.one_of(["\n", "\r\n"])
  marker = "{" ".repeat(Sim.below(4))}{"#".repeat(1 + Sim.below(6))}{sim.one_of([" ", "\t"])}"
  expect_independent("{line(above)}{newline}", newline, "{marker}{line(heading)}", style)
}

test "no two pieces affect each other across the start of a heading" {
  top = "Wir als Lehrer*in {each(Piece.all).text}\n"
  heading = "## {each(Piece.all).text} {each("Student*innen", "Halter*in`")}"
  expect_independent(top, "\n", heading, each(Style.pair, Style.neutral))
}

test "a heading's last words don't belong to the phrase under it" {
  newline = each("\n", "\r\n")
  expect plain.listed("## Das steht Ihnen zu{newline}Bürger*innen erhalten Wohngeld.", :pair) == """
    in:2:1: Bürger*innen: the case can't be settled
      nominative or accusative plural: Bürgerinnen und Bürger
      dative plural: Bürgerinnen und Bürgern
    """
  expect plain.listed("# Für alle{newline}Student*innen können teilnehmen.", :neutral)
    .contains(decisions.Doubt.open_case.message)
  expect plain.run("## Machen Sie mit{newline}Die Lehrer*innen helfen gern.", :pair).text
    == "## Machen Sie mit{newline}Die Lehrerinnen und Lehrer helfen gern."
}

test "a heading has one to six # and a space or a tab, after three spaces at most" {
  start = each("# ", "###### ", "#\t", "   ## ", "\u{feff}# ", "Hallo\n# ", "# Hallo\n## ")
  expect plain.listed("{start}Machen Sie mit\nBürger*innen", :pair)
    .contains(decisions.Doubt.open_case.message)
}

test "a line that only resembles a heading runs on, and the forms in a heading are rewritten" {
  line = each("mit", "**Wir reden mit**", "#mit", "####### mit", "    # mit", "\t# mit", "a # mit")
  expect plain.run("## Hilfe für Lehrer*innen\n{line}\nBürger*innen.", :pair).text
    == "## Hilfe für Lehrerinnen und Lehrer\n{line}\nBürgerinnen und Bürgern."
}

test "a heading is worded without the line under it" {
  expect plain.run("# Der*die\nLehrer*in", :neutral).text == "# Der*die\nLehrkraft"
  expect plain.run("# Kommen Sie als Lehrer*in, mit\nDer Ausflug", :neutral).text
    == "# Kommen Sie als Lehrkraft, mit\nDer Ausflug"
}

test "code and tags don't run on from a heading" {
  (opening, closing) = each(("So geht`s", "gibt`s"), ("Wenn a <b", "a> b"))
  expect plain.run("# {opening} für Ärzt*innen\nFür Ärzt*innen {closing}", :colon).text
    == "# {opening} für Ärzt:innen\nFür Ärzt:innen {closing}"
}

test "quotations and titles are protected across the end of a heading" {
  quoted = each(
    "# „Für Ärzt*innen\nfür Ärzt*innen“",
    "# \"Für Ärzt*innen\nfür Ärzt*innen\"",
    "# <q>Für Ärzt*innen\nfür Ärzt*innen</q>",
    "> Zitat\n  # Titel\nfür Ärzt*innen",
    "# Gesetz über\nBürger*innenräte",
  )
  expect plain.listed(quoted, :pair) == ""
  expect plain.listed("# „Titel\nfür Ärzt*innen", :pair)
    .contains(decisions.Doubt.unclear_quotation.message)
  expect markdown.listed("# *Titel*\n„Ärzt*in“", :pair).contains(decisions.Doubt.bare_star.message)
}

test "a comma on the line above a heading starts no relative clause in it" {
  expect plain.run("Liebe Leute,\n## Die Lehrer*innen kommen\n", :neutral).text
    == "Liebe Leute,\n## Die Lehrkräfte kommen\n"
}
