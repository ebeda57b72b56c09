import sim
import ./generators { Prose, written }
import ./helpers { markdown, plain }
import ./samples { Quotes }
import ./styles { Style }

fn stretches(text: Str) -> Text {
  find(text, words.split(text), List.filled(text.size, Shield.open))
    .map(next => "{next.shield.name}({text[next.span.start..next.span.end]})")
    .join(" ")
}

test "every usual pair of marks makes a quotation" {
  (open, close) = each(
    ("„", "“"),
    ("„", "\""),
    ("„", "”"),
    ("“", "”"),
    ("\"", "\""),
    (",,", "\""),
    ("»", "«"),
    ("«", "»"),
    ("‚", "‘"),
    ("‘", "’"),
    ("'", "'"),
    ("›", "‹"),
    ("‹", "›"),
    ("&bdquo;", "&ldquo;"),
    ("&ldquo;", "&rdquo;"),
    ("&quot;", "&quot;"),
    ("&sbquo;", "&lsquo;"),
    ("&apos;", "&rsquo;"),
    ("&raquo;", "&laquo;"),
    ("&rsaquo;", "&lsaquo;"),
    ("&#8222;", "&#x201C;"),
  )
  quotation = "{open}{each("b", "b.", "*b*", "(b)", " b ", "… b", "geht's b", "b\nc")}{close}"
  (before, after) = each(("a ", " c"), ("", ""), ("(*", "*)."), ("a:", ", c"))
  expect stretches("{before}{quotation}{after} {quotation}")
    == "quoted({quotation}) quoted({quotation})"
}

test "quotations nest" {
  expect stretches("„a \"b\" c“ d") == "quoted(\"b\") quoted(„a \"b\" c“)"
  expect stretches("„a ‚b‘ c“ d") == "quoted(‚b‘) quoted(„a ‚b‘ c“)"
}

test "a quotation may have several paragraphs" {
  expect stretches("„a\n\nb“ c") == "quoted(„a\n\nb“)"
  expect stretches("\"a\n\nb\" c") == "doubtful(\"a\n\nb\")"
  expect stretches("„a\n\n„b“ c") == "quoted(„b“) doubtful(„a\n)"
}

test "apostrophes and inch signs don't start or cut short a quotation" {
  expect stretches("Klaus' 24\" geht’s") == ""
  expect stretches("\"a 24\" b\" c") == "quoted(\"a 24\") doubtful( b\")"
  expect stretches("'a'\n\nKlaus' b") == "quoted('a')"
}

test "an inch sign doesn't cut short a quotation whose end follows punctuation, or is in a later paragraph" {
  expect stretches("„24\" a (b)“") == "quoted(„24\") doubtful( a (b)) doubtful(“)"
  expect stretches("„24\" a\n\nb“ c") == "quoted(„24\") doubtful( a\n\nb“)"
  expect stretches("‚Klaus’ a\n\nb‘ c") == "quoted(‚Klaus’) doubtful( a\n\nb‘)"
}

test "a quotation may start with an ellipsis" {
  expect stretches("Ja.\"... a\" b") == "quoted(\"... a\")"
  expect stretches("„a \"... b\" c“") == "quoted(\"... b\") quoted(„a \"... b\" c“)"
}

test "a mark in code doesn't count" {
  expect find("\"a\"", [], [:markup, :open, :markup]).is_empty()
  expect find("\"a\"", [], [:markup, :open, :open]) == [stretch(0, 3, :doubtful)]
}

test "an entity for anything else, or a broken one, is no quotation mark" {
  expect stretches("a &amp; &quot b &#; &#x; &#99999999999999999999; &#xD800; geht&#39;s &") == ""
}

test "quotations stay as they are" {
  expect plain.run("Ärzt*in „Ärzt*in, ‚Ärzt/in‘“ Ärzt*in \"Ärzt*in\n\nÄrzt*in", :colon).text
    == "Ärzt:in „Ärzt*in, ‚Ärzt/in‘“ Ärzt:in \"Ärzt*in\n\nÄrzt:in"
}

test "a quotation that starts in an unusual way stays as it is" {
  text = each(
    "Sie sagt: ”für Ärzt*innen”",
    "Sie sagt: ,für Ärzt*innen‘",
    "Sie sagt: >>für Ärzt*innen<<",
    "So ist es.\"§ 5 gilt für Ärzt*innen\"",
    "> Das ist die\n#1 für Ärzt*innen",
    "1.\t> für Ärzt*innen",
  )
  expect plain.run(text, :pair).text == text
}

// What a quotation may start with, and end with.
const first_words = [
  "Also ", "… ", "... ", "(Ja) ", "*Ja* ", "Geht's ", "Klaus' ", "Klaus’ ", "Die 24\" ",
]

const last_words = ["so", "so.", "so?", "so …", "(so)", "*so*", "5 %", "amt.example"]

test "quotations and titles come out as they went in" (
  before: Prose,
  inside: Prose,
  after: Prose,
  quotes: Quotes,
  style: Style,
) {
  words = "{sim.one_of(first_words)}{written(inside)}{sim.one_of(last_words)}"
  marked = words.replace(":", sim.one_of([":", "*", "\\*", "/"]))
  kept = sim.one_of(["{quotes.opening}{marked}{quotes.closing}", "{samples.title}"])
  expect markdown.run("{written(before)}{kept} {written(after)}", style).text.contains(kept)
}

test "a quotation is kept for every pair of marks, whatever stands next to them" {
  quotes = each(Quotes.all)
  kept = "{quotes.opening}{each(first_words)}für Lehrer*innen {each(last_words)}{quotes.closing}"
  text = each("@", "Sie sagt: @, ja.", "(*@*)", "@ und @", "# @\n\n@").replace("@", kept)
  expect markdown.run(text, :pair).text == text
}

test "a quotation within another one doesn't end it" {
  (outer, inner) = (each(Quotes.all), each(Quotes.all))

  // Nobody can tell " a " b " c " from two quotations with b between them.
  if outer == :spaced and inner == :spaced { return }
  quoted = "{inner.opening}{each("", "… ")}für Ärzt*innen{each("", " (so)")}{inner.closing}"
  text = "{outer.opening}Für Lehrer*innen {quoted} für Lehrer*innen{each("", " …")}{outer.closing}"
  expect markdown.run(text, :pair).text == text
}

// Ending a quotation at every mark before a digit would pass the tests in footnotes.tests.
test "a quotation may begin with a digit, and an apostrophe may come before one" {
  quotes = each(Quotes.all)
  if quotes is :french | :spaced { return }  // These have a space before the digit.
  inner = "{quotes.opening}{each("1. Preis", "20", "3D")} für Ärzt:innen{quotes.closing}"
  kept = each(
    "{each("", "(", "so:", "so–", "z.B.")}{inner}",
    "{quotes.opening}So {each("", "(", "so:")}{inner} für Ärzt:innen{quotes.closing}",
    "{quotes.opening}{each("WM'06", "1'000", "Abi’95")} für Ärzt:innen{quotes.closing}",
    "WM'06",
  )
  output = markdown.run("Ärzt:in, {kept}, Ärzt:in", :slash)
  expect output.text == "Ärzt/in, {kept}, Ärzt/in" and output.notices.is_empty()
}

// Each is a start that the command can't know for one, or that's hidden in markup.
const lost_starts = [
  "",
  "”",
  "’",
  "\u{201f}",
  ",",
  "``",
  "So.\" 5 ",
  "so\"[…] ",
  "`„` ",
  "> „Ja\n\n",
]

test "a quotation whose start is lost is still kept" (inside: Prose, style: Style) {
  words = written(inside).replace("\n\n", "\n")
  text = "{sim.one_of(lost_starts)}{words}so{sim.one_of(["“", "”", "\"", "«", "»", "‘", "’", "'"])}"
  expect markdown.run(text, style).text == text
}

test "the forms in a quotation whose start is lost are listed, and those outside its paragraph are rewritten" {
  closing = each("“", "”", "\"", "«", "»", "‘", "’", "'", "‹", "›", "&ldquo;", "<<")
  kept = "{each(lost_starts)}für\nÄrzt*innen {each("so", "so.", "*so*")}{closing}"
  output = markdown.run("Ärzt*in\n\n{kept}\n\nÄrzt*in", :colon)
  expect output.text == "Ärzt:in\n\n{kept}\n\nÄrzt:in"
  expect output.doubts() == ["unclear_quotation"]
}

// Protecting everything would pass the tests above.
test "the forms before and after a quotation are rewritten" {
  quotes = each(Quotes.all)
  kept = "{quotes.opening}für Lehrer*innen {each(last_words)}{quotes.closing}"
  expect markdown.run("Ärzt*in {kept} Ärzt*in {kept} Ärzt*in", :colon).text
    == "Ärzt:in {kept} Ärzt:in {kept} Ärzt:in"
}
