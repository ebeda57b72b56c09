import sim
import ./commonmark { delimiters, emphasis_pairs }
import ./generators { Prose, with_any_mark, written }
import ./helpers { Output, Setup, decoded, markdown, plain }
import ./samples { Quotes }
import ./styles { Style }

fn ask(text: Str, style: Style) -> Text {
  sheets.format(style, review(text, markdown.rules(style), []).questions)
}

test "each listed phrase gets an entry, with a box for each suggestion" {
  text = "# Hilfe für Lehrer*innen\nBürger*innen1 können ab dem 1. März\nklagen. "
    + "Wir helfen **Lehrer*innen** gern.\n\nDie Datei heißt Lehrer*innen.pdf\n"
  expect ask(text, :pair).trim_end() == """
    style: pair

    @ \{Bürger*innen}1 können ab dem 1. März klagen.
    # the case can't be settled
    [ ] Bürgerinnen und Bürger
    [ ] Bürgerinnen und Bürgern
    [ ] keep

    @ Wir helfen **\{Lehrer*innen}** gern.
    # the case can't be settled
    [ ] Lehrerinnen und Lehrer
    [ ] Lehrerinnen und Lehrern
    [ ] keep

    @ Die Datei heißt \{Lehrer*innen}.pdf
    # this may be part of an address, or a space may be missing after it
    [ ] keep
    """
}

test "a phrase that isn't listed gets no entry" {
  expect ask(each("", "für Ärzt*innen", "Maler:innen", "„Ärzt*innen“"), :colon) == "style: colon\n"
}

test "the braces take in the whole phrase, and the suggestions are spelled as in the list" {
  expect ask("Ja, die *neue*\nMaler:in¹", :star).lines()[2..4]
    == ["@ Ja, \{die *neue* Maler:in}¹", "# the noun isn't in the word list"]
  expect ask("Maler:innen", :star).ends_with("\n[ ] Maler\\*innen\n[ ] keep\n")
}

// Each has one listed phrase, which no sheet may change.
const untouchable: List<Text> = [
  "„Wir sind Lehrer*innen“ *so*",
  "> Wir sind Lehrer*innen *so*",
  "{samples.title} *so*",
  "„Wir danken den Lehrer*innen",
  "„jede*r darf",
  "Start › Lehrer*innen › so",
  "den neuen Lehrer*innen.pdf",
  "[Lehrer*innen]\n\n[Lehrer*innen]: /a",
]

test "a phrase that may be protected has only the box keep" {
  [question] = review(each(untouchable), markdown.rules(each(Style.all)), []).questions else {
    panic("one phrase is listed")
  }

  expect question.suggestions.is_empty()
}

// Returns, for each entry, whether it has a box for any suggestion.
fn offers(text: Str) -> List<Bool> {
  rules = each(markdown, plain).rules(:pair)
  review(text, rules, []).questions.map(question => not question.suggestions.is_empty())
}

// Each has one listed phrase, with a mark that may belong to emphasis.
const entangled: List<Text> = [
  "*Lehrer:in*nen",
  "**Lehrer**innen",
  "**Ärzt***innen",
  "*Lehrer*:innen",
  "Lehrer:**innen**",
  "**Lehrer:**innen",
  "Lehrer:**innen *so***",
  "_Lehrer_:innen",
  "__Lehrer__innen",
  "die *neue*n Regeln",
  "*die\nneue*n Regeln für Frauen*",
  "***neue*n Regeln**",
  "*Jede*r darf",
  "*Lehrer*innen `so*` amt.example/so*/a",
  "\u{feff}*Lehrer*innen",
  "*Wir helfen **heute** Lehrer*innen",
]

test "a phrase whose star may close emphasis has only the box keep" {
  expect offers(each(entangled)) == [false]
}

test "a star that may close emphasis leaves the later phrases their suggestions" {
  expect offers("{each("*Lehrer:in*nen", "*Neue:r* *neue*n", "**Ärzt**innen")}. Bürger*innen")
      .last()
    == true
  expect offers("*Lehrer*innen{each("\n\n", " und ")}Bürger:innen") == [false, true]
}

test "a phrase whose star has no emphasis to close gets its suggestions" {
  text = each(
    "*Lehrer*innen*",
    "**Lehrer*innen**1",
    "*Wir helfen **Lehrer*innen** gern*",
    "*so* Lehrer*innen*",
    "**Jede*r** darf",
    "*Jede*r darf*",
    "*Ein*e nette*r Maler*in*",
    "nette*r",
    "**nette*r**",
    "* Lehrer*innen",
    "(*amt.example*), *https://amt.example/*. Lehrer*innen",
    "*Lehrer*innen an post@amt.example*",
    "*Ge**se**tze* Lehrer*innen",
    "2*3 Lehrer*innen",
    "`*so` \\*so Lehrer*innen",
    "*so\n\nLehrer*innen",
    "# *so\nLehrer*innen",
    "*Lehrer\\*innen",
    "Lehrer_innen",
    "*Lehrer\\_innen*",
    "lehrer*innen",
    "Lehrer:in*nen",
    "*so* Lehrer**innen *so*",
    "Lehrer*_innen\n\nso*",
  )
  expect offers(text) == [true]
}

test "two unusual marks may be the ends of one emphasis" {
  expect offers("Lehrer:**innen und Bürger**:innen") == [false, false]
}

// What a run gives: its text, the phrases that are still listed, and why any tick was unused.
data Outcome { text: Text, listed: List<Text> = [], unused: List<Reason> = [] }

// Ticks a wording in each entry of a fresh sheet, in order. An empty one stands for no tick.
fn choose(text: Str, wordings: [Str], style: Style = :pair, setup: Setup = markdown) -> Outcome {
  rules = setup.rules(style)
  questions = review(text, rules, []).questions
  expect questions.size == wordings.size

  entries = List.filled_by(questions.size, i => {
    tick = sheets.Tick { line_number: i, wording: wordings[i] }
    Entry { context: questions[i].context, tick: if wordings[i].is_empty() { none } else { tick } }
  })

  reviewed = review(text, rules, entries)
  Outcome {
    text: decoded(reviewed.rewritten).text,
    listed: reviewed.rewritten.notices.map(notice => notice.phrase),
    unused: reviewed.unused.map(tick => tick.reason),
  }
}

test "a ticked suggestion keeps emphasis, line breaks and footnote numbers" {
  text = "Wir danken den *neuen*\n**Bürger*innen**1 und Ärzt*innen mit Lehrer*innen."
  expect choose(text, ["den neuen Bürgerinnen und Bürgern", ""], :neutral) == Outcome {
    text: "Wir danken den *neuen*\n**Bürgerinnen und Bürgern**1 und Ärzt*innen mit Lehrkräften.",
    listed: ["Ärzt*innen"],
  }
}

test "a ticked suggestion's stars get their backslash in Markdown, however the sheet has them" {
  wording = each("den*die Ärzt*in", "den\\*die Ärzt\\*in", "den\\*die Ärzt*in")
  expect choose("ist die *Ärzt:in*", [wording], :star).text == "ist den\\*die *Ärzt\\*in*"
  expect choose("ist die *Ärzt:in*", [wording], :star, setup: plain).text == "ist den*die *Ärzt*in*"
}

test "keep leaves the spelling, apart from a backslash for each bare star" {
  (phrase, kept) = each(
    ("der*die *nette\\*r* Ma\u{ad}ler*in¹", "der\\*die *nette\\*r* Ma\u{ad}ler\\*in¹"),
    ("Lehrer*in*nen", "Lehrer\\*in\\*nen"),
    ("Bürger*innenrät\\_innen", "Bürger\\*innenrät\\_innen"),
    ("Bu\u{308}rger/-innen", "Bu\u{308}rger/-innen"),
  )

  keeps = review(phrase, markdown.rules(:pair), []).questions.map(_ => sheets.keep)
  expect choose(phrase, keeps) == Outcome { text: kept }
  expect choose(phrase, keeps, setup: plain) == Outcome { text: phrase }
}

test "a phrase with only the box keep stays byte for byte, whatever is ticked" {
  text = each(untouchable + entangled)
  expect choose(text, ["keep"]) == Outcome { text }

  [notice] = markdown.run(text, :pair).notices else panic("one phrase is listed")
  expect choose(text, [each(notice.suggestions[0].text, "Kinder")])
    == Outcome { text, listed: [notice.phrase], unused: [:must_stay] }
}

test "a quoted star is listed until the choices leave it no partner" {
  text = "Bürger*innen und Ärzt*innen rufen: „Wir sind Lehrer*innen“"
  wording = each("keep", "Bürgerinnen und Bürger")
  expect choose(text, [wording, "", ""]).listed == ["Ärzt*innen", "Lehrer*innen"]
  expect choose(text, [wording, "keep", ""]).listed == []
  expect choose(text, [wording, "keep", "keep"]).unused == []
  expect choose("„Ärzt*in“ „Lehrer*in“", ["keep", ""]).listed == ["Lehrer*in"]
}

test "an own wording replaces what's between the braces" {
  wording = each("den Kindern", "20 (Mit-)Ärzten, d. h. a/b: É", "Bu\u{308}rgern", "Keep")
  expect choose("Wir danken **den neuen,\n  klugen Ärzt*innen** so.", [wording], :neutral)
    == Outcome { text: "Wir danken **{wording}** so." }
  expect choose("Bürger*innen¹ wählen", [wording]) == Outcome { text: "{wording}¹ wählen" }
}

test "an own wording's stars get one backslash in Markdown, and none in plain text" {
  wording = each("Mitschüler*innen*", "Mitschüler\\*innen\\*")
  expect choose("*Lehrer:innen*", [wording]).text == "*Mitschüler\\*innen\\**"
  expect choose("Lehrer:innen", [wording], setup: plain).text == "Mitschüler*innen*"
}

test "an own wording is unused if markup or a footnote's number stands between the words" {
  text = each(
    "den *netten* Ärzt*innen",
    "den _netten Ärzt*innen_",
    "den ~~netten~~ Ärzt*innen",
    "den [Ärzt*innen](a)",
    "den neuen,¹ klugen Ärzt*innen",
    "den neuen, „…“ klugen Ärzt*innen",
    "den neuen, `+` klugen Ärzt*innen",
    "- den neuen,\n- klugen Ärzt*innen",
  )
  outcome = choose(text, ["den Kindern"], :neutral)
  expect outcome.text == text and outcome.listed.size == 1 and outcome.unused == [:has_markup]
}

test "an own wording is unused if it has a character that isn't allowed" {
  other = each(
    "_",
    "\\",
    "\\\\*",
    "`",
    "<",
    "[",
    "#",
    "„",
    "'",
    "&",
    "@",
    "!",
    ";",
    "–",
    "¹",
    "\t",
    "\r",
    "\u{ad}",
  )
  expect choose("Bürger*innen", ["a{other}b"])
    == Outcome { text: "Bürger*innen", listed: ["Bürger*innen"], unused: [:bad_character] }
}

test "an own wording is unused if the way it starts or ends could damage emphasis" {
  (text, wording) = each(
    ("**Bürger*innen**{each("1", "¹", "team")}", each("Kinder (alle)", "Kinder*", "Kinder-")),
    ("Musik*Lehrer:innen*", "(Mit-)Lehrer"),
    ("_so (_Bürger*innen_) so_", "(Mit-)Bürger"),
    ("*a _b* Bürger*innen_, c_", "Kinder (alle)"),
    ("*a *Bürger*innen**, b", "Kinder (alle)"),
    ("so_***, so** _so* Bürger:innen_***, 20_***, ", "Kinder (alle)"),
    ("~~Bürger*innen~~1", "u. a."),
    ("Bürger*innen*, ja, Frauen*", "Kinder (alle)"),
    ("\\Bürger*innen *so*", "*Kinder"),
    ("*Wir helfen\n  Bürger*innen gern*", each("1. Klassen", "- Kindern")),
  )

  outcome = choose(text, [wording])
  expect outcome.text == text and outcome.listed.size == 1 and outcome.unused == [:damages_emphasis]
}

test "an own wording may start or end with punctuation wherever the emphasis still works" {
  frame = each("**@**", "**@**.", "(*@*)", "_@_, so", "***@***!", "*so @ so*", "*so\n@*", "@1")
  wording = each("(Mit-)Bürger (alle)", "20 Kinder u. a.")
  expect choose(frame.replace("@", "Bürger*innen"), [wording])
    == Outcome { text: frame.replace("@", wording) }
  expect choose("so\nBürger*innen", ["1. Klassen"]) == Outcome { text: "so\n1. Klassen" }
}

test "a phrase has only keep if a suggestion could damage emphasis" {
  expect ask("**Lehrer/in/innen**team", :colon).ends_with("capital letter\n[ ] keep\n")
  expect offers("Lehrer*in(nen)_so_") == [false]
  expect offers("**Lehrer*in(nen)**1") == [true]
}

test "ticks that can be used and those that can't may stand side by side" {
  text = "Bürger*innen rufen: „Wir sind Lehrer*innen“\n\nWir helfen Ärzt:innen.\n"
  expect choose(text, ["keep", "", "Mitschüler*innen"]) == Outcome {
    text: "Bürger\\*innen rufen: „Wir sind Lehrer*innen“\n\nWir helfen Mitschüler\\*innen.\n",
  }

  kept =
    "Das {samples.title} gilt *heute*\n\nDie Datei heißt Lehrer*innen.pdf\n\nden *neuen* Ärzt*innen"
  outcome = choose(kept, ["Bürger\\*innenräte", "Lehrkräfte", "den Kindern"], :neutral)
  expect outcome.text == kept and outcome.unused == [:must_stay, :must_stay, :has_markup]
}

test "an own wording that ends in a digit is unused before a footnote's number" {
  outcome = choose("Lehrer*innen1 kommen\n", ["Klasse 5"])
  expect outcome.text == "Lehrer*innen1 kommen\n" and outcome.listed == ["Lehrer*innen"]
  expect outcome.unused.size == 1
}

// Returns the numbers that a reader sees, such as "5" and "5.1". Stars of emphasis aren't seen.
fn numbers(text: Str) -> List<Text> {
  seen = text.replace("\\*", " ").replace("*", "")
  seen.split_in(ascii_set_where(c => c is not '0'..='9' | '.' | ',' | '-' | ':' | '/'))
    .map(part => "{part.trim_chars(ascii_set_where(c => c is not '0'..='9'))}")
    .filter(part => not part.is_empty())
}

test "an own wording is used just if a reader can still tell its numbers from the footnote's" {
  frame = each("@1", "@12,3", "@1a", "**@**1", "**@1**", "@ 1", "@[^1]", "@<sup>1</sup>", "@")
  wording = "Klasse {each("5", "a")}{each("", "a", ".", ",", "-", ":", "/")}"
  (text, written) = (frame.replace("@", "Lehrer:innen"), frame.replace("@", wording))
  outcome = choose(text, [wording])
  if outcome.unused == [:damages_emphasis] { return }
  is_clear = numbers(written) == numbers(wording) + numbers(text)
  expect (outcome.text, outcome.unused.size) == if is_clear { (written, 0) } else { (text, 1) }
}

expect choose("Lehrer*innen¹", ["Klasse 5"]) == Outcome { text: "Klasse 5¹" }

// Runs a text with a sheet. Returns the output, the fresh sheet, and the ticks that are unused.
fn run_with(text: Str, sheet: Str, style: Style) -> (Output, Text, List<UnusedTick>) {
  entries = sheets.parse(sheet, style) catch bad { panic("line {bad.line_number} is refused") }
  reviewed = review(text, markdown.rules(style), entries)
  (decoded(reviewed.rewritten), sheets.format(style, reviewed.questions), reviewed.unused)
}

fn fresh_sheet(text: Str, style: Style) -> Text { run_with(text, "style: {style.name}", style).1 }

const own_wordings = [
  "Kinder", "(Mit-)Schüler*innen", "Kinder (alle)", "\\*a\\*", "u. a.", "1. Klasse", "_a_", "„a",
]

// Ticks a box or an own wording in most of the entries.
fn ticked_at_random(sheet: Str) -> Text {
  var ticked = ""
  for entry in sheet.split_text("\n\n") {
    ticked.add("{entry}\n")
    boxes = entry.lines().filter_map(line => line.strip_prefix("[ ] "))
    if boxes.is_empty() or Sim.below(4) == 3 { continue }
    ticked.add(
      "[x] {if Sim.below(2) == 0 { sim.one_of(boxes) } else { sim.one_of(own_wordings) }}\n"
    )
  }

  ticked
}

test "a fresh sheet with no ticks gives what no sheet does" (
  prose: Prose,
  odd: Text,
  style: Style,
) {
  text = "{with_any_mark(prose)}{odd} „Ärzt*in“ {odd} *so*"
  sheet = fresh_sheet(text, style)
  (output, again, unused) = run_with(text, sheet, style)
  expect output == markdown.run(text, style) and unused.is_empty() and again == sheet
  expect sheet.count("\n@ ") == output.notices.size
}

test "carried ticks are all used, and give the same text and list" (prose: Prose, style: Style) {
  text = with_any_mark(prose)
  ticked = ticked_at_random(fresh_sheet(text, style))
  (first, carried, unused) = run_with(text, ticked, style)
  expect carried.count("\n[x] ") + unused.size == ticked.count("\n[x] ")
  expect first.notices.size == carried.count("\n@ ") - carried.count("\n[x] ")

  (second, again, still_unused) = run_with(text, carried, style)
  expect second == first and still_unused.is_empty() and again == carried
}

test "a tick changes only its own phrase, wherever its paragraph has moved" (
  before: Prose,
  after: Prose,
  style: Style,
) {
  (top, bottom) = ("{with_any_mark(before)}\n\n", "\n\n{with_any_mark(after)}")
  sheet = "{fresh_sheet("Heute Maler_innen", style)}[x] Kinder\n"
  text = "{top}Heute Maler_innen{bottom}"
  usual = markdown.run(text, style)
  (output, _, unused) = run_with(text, sheet, style)
  expect output.text == usual.text.replace("Maler_innen", "Kinder") and unused.is_empty()
  expect output.notices == usual.notices.filter(next => next.phrase != "Maler_innen")

  revised = text.replace("Heute", "Morgen")
  (stale, _, stale_ticks) = run_with(revised, sheet, style)
  expect stale == markdown.run(revised, style) and stale_ticks.size == 1
}

test "no sheet changes a quotation, a title, an address or markup" (
  before: Prose,
  inside: Prose,
  after: Prose,
  quotes: Quotes,
  style: Style,
) {
  kept = sim.one_of([
    "{quotes.opening}Also {with_any_mark(inside)}so{quotes.closing}",
    "\n\n„{with_any_mark(inside).replace("\n\n", "\n")}so\n\n",
    "{samples.title}",
    "Lehrer*innen.pdf",
    sim.one_of(samples.hidden_places).replace("@", "Maler*innen"),
  ])

  text = "{with_any_mark(before)}{kept} *so* {with_any_mark(after)}"
  expect run_with(text, ticked_at_random(fresh_sheet(text, style)), style).0.text.contains(kept)
}

test "no sheet changes which emphasis marks there are, or how they pair up" (
  prose: Prose,
  style: Style,
) {
  text = written(prose)
  output = run_with(text, ticked_at_random(fresh_sheet(text, style)), style).0.text
  expect delimiters(output).map(next => next.marks) == delimiters(text).map(next => next.marks)
  expect output.split_text("\n\n").map(next => emphasis_pairs(next))
    == text.split_text("\n\n").map(next => emphasis_pairs(next))
}

test "no own wording changes how emphasis pairs up, whatever stands next to the marks" {
  marks = each("*", "**", "***")
  inner = "{each("", "(", "so")}{marks}Maler:innen{marks}{each("", ".", "1", "so")}"
  text = each("@", "*so @ so*", "**so @ so**", "@ so*").replace("@", inner)
  sheet = "{fresh_sheet(text, :pair)}[x] {each("(a", "a)", "*a*")}"
  expect emphasis_pairs(run_with(text, sheet, :pair).0.text) == emphasis_pairs(text)
}
