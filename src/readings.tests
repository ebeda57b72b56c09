// Looks for a missing reading, which the claims on `decide` can't notice. All the right wordings
// here are written by hand.
import ./grammar { Case }
import ./helpers { Setup, markdown, plain }
import ./samples
import ./styles { Style }

type Outcome = rewritten | suggested | wrong(Text)

// `right` is the text with one phrase reworded.
fn outcome(text: Str, style: Style, right: Str) -> Outcome {
  rewritten = plain.run(text, style)
  output = rewritten.text
  if output == right and rewritten.notices.is_empty() { return :rewritten }
  if output != text { return :wrong(output) }

  offered = rewritten.notices.flat_map(notice => {
    notice.suggestions.map(suggestion => text.replace(notice.phrase, suggestion.text))
  })

  if offered.has(right) { :suggested } else { :wrong(offered.join(" | ")) }
}

// "Student" shows its case in the singular, and "das Beiratsmitglied" has a third gender.
table Singular | frame: Str                  | before: Str   | pair: Str                              | neutral: Str {
  predicate    | "Sie ist @."                | ""            | "Studentin oder Student"               | "Beiratsmitglied"
  object       | "Wir suchen Sie als @."     | ""            | "Studentin oder Studenten"             | "Beiratsmitglied"
  subject      | "Hier ist @."               | "die"         | "die Studentin oder der Student"       | "das Beiratsmitglied"
  accusative   | "Wir loben @."              | "die"         | "die Studentin oder den Studenten"     | "das Beiratsmitglied"
  nominative   | "Heute kommt @."            | "der"         | "die Studentin oder der Student"       | "das Beiratsmitglied"
  dative       | "Wir danken @."             | "der"         | "der Studentin oder dem Studenten"     | "dem Beiratsmitglied"
  genitive     | "im Namen @"                | "der"         | "der Studentin oder des Studenten"     | "des Beiratsmitglieds"
  both_marked  | "im Namen @"                | "einer*eines" | "einer Studentin oder eines Studenten" | "eines Beiratsmitglieds"
  listed       | "Wir danken allen, auch @." | "dem"         | "der Studentin oder dem Studenten"     | "dem Beiratsmitglied"
  after_comma  | "Wir danken ihm, @."        | "dem"         | "der Studentin oder dem Studenten"     | "dem Beiratsmitglied"
  possessive   | "Heute kommt @."            | "ihr"         | "ihre Studentin oder ihr Student"      | "ihr Beiratsmitglied"
  strong       | "@ gesucht"                 | "Neue*r"      | "Neue Studentin oder neuer Student"    | "Neues Beiratsmitglied"
}

// In these the noun is a bare nominative, and the words before it only seem to belong to it.
const bare_singulars = [
  "ein Mann, der @ ist",
  "eine Frau, die @ ist",
  "ein Land, in dem @ ein Beruf ist",
  "Menschen, für die @ ein Ziel ist",
  "ein Kind, dem @ als Beruf gefällt",
  "Man kann mit 25 @ werden.",
  "Wer unter 18 @ ist",
  "Wer unter achtzehn @ ist",
  "Wer mit rund zwanzig @ wird",
  "Sie ist durch und durch @.",
  "Sie ist nach wie vor @.",
  "Sie ist von Haus aus @.",
  "Sie ist vom ersten Tag an @.",
  "Sie ist vom 1. Mai an @.",
  "Sie ist von der ersten Woche an @.",
  "Sie ist meiner Meinung nach @.",
  "Sie ist seit langem @.",
  "Sie ist von neuem @.",
  "Sie ist für immer @.",
  "Sie ist für viele @.",
  "Sie ist bei ihr @.",
  "Sie ist trotz allem @.",
  "Sie ist im wesentlichen @.",
  "Sie ist zum einen @.",
  "Sie wäre lieber @.",
  "Wir werden @.",
  "Nach und nach werde @, wer mag.",
]

fn phrase(before: Str, noun: Str) -> Text { "{before} {noun}".trim() }

test "a singular comes out right, or else is unchanged and has the right suggestion" {
  sentence = each(Singular.all)
  (noun, style, right) =
    each(("Student*in", Style.pair, sentence.pair), ("Beirät*in", Style.neutral, sentence.neutral))
  text = sentence.frame.replace("@", phrase(sentence.before, noun))
  expect outcome(text, style, sentence.frame.replace("@", right)) is :rewritten | :suggested
}

test "a bare singular gets its right wording after words that only seem to govern it" {
  frame = each(bare_singulars)
  (noun, style, right) = each(
    ("Student*in", Style.pair, "Studentin oder Student"),
    ("Beirät*in", Style.neutral, "Beiratsmitglied"),
  )
  expect outcome(frame.replace("@", noun), style, frame.replace("@", right)) is :rewritten
    | :suggested
}

test "a plural gets its right wording after an idiom, or after an adjective that isn't known" {
  (frame, pair, neutral) = each(
    ("Nach wie vor fehlen @.", "Lehrer", "Studierende"),
    ("Nach wie vor fehlen 20 @.", "Lehrer", "Studierende"),
    ("Ab und zu helfen @.", "Lehrer", "Studierende"),
    ("Vom ersten Tag an helfen @.", "Lehrer", "Studierende"),
    ("von zu Hause aus @ anrufen", "Lehrer", "Studierende"),
    ("von einem Team aus @ beraten", "Lehrern", "Studierenden"),
    ("Rechte kluger @", "Lehrer", "Studierender"),
    ("Rechte zweier @", "Lehrer", "Studierender"),
  )
  expect_right_plural(frame, pair, neutral)
}

// `masculine` and `neutral` are the right plurals for "Lehrer*innen" and "Student*innen".
fn expect_right_plural(frame: Str, masculine: Str, neutral: Str) {
  (noun, style, right) = each(
    ("Lehrer*innen", Style.pair, "Lehrerinnen und {masculine}"),
    ("Student*innen", Style.neutral, "{neutral}"),
  )
  expect outcome(frame.replace("@", noun), style, frame.replace("@", right)) is :rewritten
    | :suggested
}

// Each can be all that comes before a sentence's verb.
const sentence_openers = [
  "Heute",
  "Inzwischen",
  "Die",
  "Aber den",
  "Und auch die",
  "Alle",
  "Vielen",
  "Die zwei",
  "Mit 67",
  "Erst mit rund 30",
  "Ja, vor 8",
  "Nach wie vor",
  "Aller Voraussicht nach",
  "Der neuen Studie nach",
  "Medienberichten nach",
  "Das ganze Jahr über",
  "Die Nacht durch",
  "Von Haus aus",
  "Von ihrem eigenen häuslichen Arbeitsplatz aus",
]

test "no verb sets the case, whatever comes before it and after it" {
  start = "{each(sentence_openers)} {each("helfen", "dankten", "können", "mischen")}"
  (before, masculine, neutral) = each(
    ("", "Lehrer", "Studierende"),
    ("", "Lehrern", "Studierenden"),
    ("20 ", "Lehrer", "Studierende"),
    ("20 ", "Lehrern", "Studierenden"),
    ("jungen ", "Lehrern", "Studierenden"),
  )
  expect_right_plural("{start} {before}@.", masculine, neutral)
}

test "a verb or an adverb that's spelled like an adjective doesn't set the case" {
  word = each("befragten", "beteiligten", "motivierten", "lieben", "mischen", "enden", "inzwischen")
  expect_right_plural("Wir {word} {each("", "20 ")}@.", "Lehrer", "Studierende")
}

test "neither an auxiliary after a pronoun nor \"nach\" after its own noun sets the case" {
  before = each(
    "Für die müssen",
    "Keine haben",
    "Laut werden",
    "weil dem Gesetz nach",
    "weil meines Wissens nach",
    "weil der neuen Studie nach",
  )
  expect_right_plural("{before} @", "Lehrer", "Studierende")
}

test "an adjective that can't be a verb leaves the case settled" {
  (before, masculine) = each(
    ("Wir reden mit klugen", "Lehrern"),
    ("Wir reden mit 20 klugen", "Lehrern"),
    ("Wir danken auch den klugen", "Lehrern"),
    ("Mit den klugen", "Lehrern"),
    ("Mit befragten", "Lehrern"),
    ("Die befragten", "Lehrer"),
    ("Bedarf an klugen", "Lehrern"),
    ("Suche nach neuen", "Lehrern"),
    ("die Suche nach", "Lehrern"),
    ("bei der Suche nach", "Lehrern"),
  )
  right = "{before} Lehrerinnen und {masculine}"
  expect outcome("{before} Lehrer*innen", :pair, right) == :rewritten
}

// Each can stand between a noun and its relative pronoun.
const clause_starts = [
  ", ",
  ",\n",
  ",[^1] ",
  "[^1], ",
  ",[1] ",
  ",<sup>1</sup> ",
  "<sup>1</sup>, ",
  ",<br>",
  "](a.html), ",
  "</b>, ",
]

const clause_prepositions = ["", "für ", "ohne ", "um ", "wegen ", "während ", "seit ", "statt "]

test "a relative pronoun isn't taken for an article, however its clause starts" {
  start = "{each(clause_starts)}{each(clause_prepositions)}{each("den", "der", "die")}"
  expect_right_plural("das{start} @ zu kämpfen haben", "Lehrer", "Studierende")
}

test "a noun's gender isn't changed before a relative pronoun, however its clause starts" {
  after = "{each(clause_starts)}{each(clause_prepositions)}{each("den", "dessen")} es geht"
  expect outcome("mit dem Lehrer*in{after}", :neutral, "mit der Lehrkraft{after}") == :suggested
}

test "a clause that ends in an infinitive with \"zu\" has no relative pronoun" {
  (start, end) = ("so, {each("um", "ohne", "statt")} den", each("zu helfen.", "es mitzuteilen, ja"))
  expect outcome("{start} Lehrer*innen {end}", :pair, "{start} Lehrerinnen und Lehrern {end}")
    == :rewritten
}

// The feminine and the masculine of a phrase, in the order of Case.
const declensions = [
  [("die", "der"), ("die", "den"), ("der", "dem"), ("der", "des")],
  [("eine", "ein"), ("eine", "einen"), ("einer", "einem"), ("einer", "eines")],
  [
    ("die neue", "der neue"),
    ("die neue", "den neuen"),
    ("der neuen", "dem neuen"),
    ("der neuen", "des neuen"),
  ],
  [
    ("eine kluge", "ein kluger"),
    ("eine kluge", "einen klugen"),
    ("einer klugen", "einem klugen"),
    ("einer klugen", "eines klugen"),
  ],
  [("diese", "dieser"), ("diese", "diesen"), ("dieser", "diesem"), ("dieser", "dieses")],
  [("unsere", "unser"), ("unsere", "unseren"), ("unserer", "unserem"), ("unserer", "unseres")],
]

// The words that each case can follow.
table governors(case: Case) -> Str {
  :nominative => "kommt als"
  :accusative => "loben für durch gegen ohne um an auf in vor über unter neben hinter zwischen"
  :dative     => "danken mit von bei zu aus nach seit an auf in vor über unter neben hinter zwischen trotz dank laut"
  :genitive   => "Name wegen trotz dank laut aufgrund seitens anstelle mithilfe"
}

test "an article of one gender is read in every case that it can have, after any preposition" {
  case = each(Case.all)
  (feminine, masculine) = each(declensions)[Int(case)]
  governor = each(governors(case).words().list())
  noun = if case == :genitive { "Arztes" } else { "Arzt" }
  right = "{governor} {feminine} Ärztin oder {masculine} {noun}"
  expect outcome("{governor} {each(feminine, masculine)} Ärzt*in", :pair, right) is :rewritten
    | :suggested
}

// Listing everything would pass the tests above.
test "a preposition settles the case of an article that has several" {
  (prepositions, article, right) = each(
    (
      "für durch gegen an auf in vor über unter neben hinter zwischen",
      "die",
      "die Ärztin oder den Arzt",
    ),
    (
      "mit von bei zu aus nach an auf in vor über unter neben hinter zwischen",
      "der",
      "der Ärztin oder dem Arzt",
    ),
    ("aufgrund seitens anstelle mithilfe", "der", "der Ärztin oder des Arztes"),
  )
  preposition = each(prepositions.words().list())
  expect outcome("{preposition} {article} Ärzt*in", :pair, "{preposition} {right}") == :rewritten
}

test "a marked article is only taken for a relative pronoun after a pronoun" {
  right = "für den*die Studentin oder Student"
  pronoun = each("jemand", "Niemanden", "jede*r", "derjenige*diejenige")
  expect outcome("{pronoun}, für den*die Student*in", :pair, "{pronoun}, {right}") == :suggested
  expect outcome(
    "für sie, für den*die Student*in",
    :pair,
    "für sie, für die Studentin oder den Studenten",
  ) == :rewritten
}

expect outcome("für 1 Ärzt*in", :pair, "für 1 Ärztin oder 1 Arzt") == :rewritten

// Only the noun's mark may change, so the styles that have no symbol list it.
fn expect_only_symbol(text: Str) {
  expect outcome(text, :colon, text.replace("r*in", "r:in")) == :rewritten

  rewritten = plain.run(text, each(Style.pair, Style.neutral))
  expect rewritten.text == text and rewritten.notices.size == 1
}

test "a noun isn't reworded if both genders are written out before it, with no mark" {
  (one, other) = each(
    declensions.flat_map(cases => cases.map(both => both))
      + [("zur", "zum"), ("von der", "vom"), ("für die", "für den"), ("jede", "jeder")]
  )
  joint = each(" oder ", " bzw. ", " und ", " / ", "_")
  expect_only_symbol(each("{one}{joint}{other}", "{other}{joint}{one}") + " Lehrer*in")
}

test "a noun isn't reworded after an ending that's in brackets, or follows an underscore" {
  before =
    each("Sehr geehrte<r>", "ein<e>", "eine<n> neue<n>", "als neue<r>", "ein<e> sehr kluge<r>")
  (opening, closing) = each(("(", ")"), ("_", ""), ("(-", ")"))
  expect_only_symbol("{before.replace("<", opening).replace(">", closing)} Lehrer*in")
}

test "an article after another phrase is no twin" {
  before = "für {each("die Schule", "sie", "das neue Amt", "alle")} oder"
  expect outcome("{before} den Lehrer*in", :neutral, "{before} die Lehrkraft") == :rewritten
}

test "a noun whose article is out of reach is offered in every form that it can have" {
  (article, adjective, regular, adjectival) = each(
    ("der*die", "neue", "Arzt", "Beamte"),
    ("den*die", "neuen", "Arzt", "Beamten"),
    ("dem*der", "neuen", "Arzt", "Beamten"),
    ("des*der", "neuen", "Arztes", "Beamten"),
    ("ein*e", "neuer", "Arzt", "Beamter"),
    ("eines*r", "neuen", "Arztes", "Beamten"),
  )
  (noun, masculine) = each(("Ärzt*in", regular), ("Beamt*in", adjectival))
  (between, right) = each(
    ("stellv.", "{masculine}"),
    ("Berliner", "{masculine}"),
    ("(neu)", "{masculine}"),
    ("jeweils {adjective}", "{adjective} {masculine}"),
  )

  notices = plain.run("{article} {between} {noun}", :pair).notices
  expect notices[notices.size - 1].suggestions.any(
    suggestion => suggestion.text.ends_with(" oder {right}")
  )
}

// What can stand within a compound, after its first part.
const compound_joints = [
  "\u{2010}",
  "\u{2011}",
  "&shy;",
  "\u{200b}",
  "<wbr>",
  "</b>",
  "</strong>-",
  "](a.html)",
  "](a.html)-",
  "**\u{2011}",
  "-(Fach)",
  "(fach)",
]

test "a noun that starts a split compound only gets the symbol" {
  start = each("mit den Lehrer*innen", "mit dem Lehrer*in")
  text = each(compound_joints.map(joint => "{start}{joint}team") + ["mit Lehrer*in-\nnen"])
  expect_only_symbol(text)
}

test "a noun before markup that ends no compound is still rewritten" {
  after =
    each("</b> so", "](a.html) so", "[^1]", "<br>so", "</td><td>so", "/so", " (so)", "\u{2011}")
  expect outcome("mit Lehrer*innen{after}", :pair, "mit Lehrerinnen und Lehrern{after}")
    == :rewritten
}

test "a pair only starts a compound with a plural that can" {
  (stem, right) = each(
    ("Bürger", "Bürger"),
    ("Kolleg", "Kollegen"),
    ("Beamt", "Beamten"),
    ("Ärzt", "Ärzte"),
    ("Anwält", "Anwalts"),
    ("Freund", "Freundes"),
    ("Ingenieur", "Ingenieur"),
    ("Chef", "Chef"),
  )
  words = """
    {samples.word_list_text}
    Anwalt, Anwalts, Anwälte | Anwältin
    Freund, Freundes, Freunde | Freundin
    Ingenieur, Ingenieurs, Ingenieure | Ingenieurin
    Chef, Chefs, Chefs | Chefin
    """

  text = "{stem}*innenbüro"
  rewritten = Setup { ..plain, words }.run(text, :pair)
  expect rewritten.text
    == if rewritten.notices.is_empty() { "{stem}innen- und {right}büro" } else { text }
}

// Each is a whole masculine with no case ending, the feminine's stem, and what follows the mark.
const whole_masculines = [
  ("Ärzte", "Ärzt", "innen"),
  ("Zahnärzte", "Zahnärzt", "innen"),
  ("Beiräte", "Beirät", "innen"),
  ("Beamte", "Beamt", "innen"),
  ("Arzt", "Ärzt", "in"),
  ("Kollege", "Kolleg", "in"),
  ("Beamte", "Beamt", "in"),
  ("Beamter", "Beamt", "in"),
  ("Kollege", "Kolleg", "in(nen)"),
  ("Ärzte", "Ärzt", "in(nen)"),
]

test "a mark after the whole masculine is worded and listed as one after the stem is" {
  (masculine, stem, ending) = each(whole_masculines)
  before = each(
    "",
    "für",
    "mit",
    "die",
    "den",
    "der",
    "mit neuen",
    "ein*e",
    "mit dem*der",
    "des*der",
    "den*die",
  )
  style = each(Style.all)
  (whole, usual) = (
    plain.run("{before} {masculine}/{ending}", style),
    plain.run("{before} {stem}/{ending}", style),
  )

  // The author's spelling stays beside a symbol, and in a phrase that's left.
  mark = style.symbol else "/"
  (typed, short) = ("{masculine}{mark}", "{stem}{mark}")
  expect whole.text.replace("{masculine}/", "{stem}/").replace(typed, short) == usual.text
  if style.symbol is not none { expect whole.text.contains(masculine) }
  expect whole.doubts() == usual.doubts()
  expect whole.suggestions().map(text => text.replace(typed, short)) == usual.suggestions()
}

test "a case ending before the mark still settles the case" {
  (text, right) = each(
    ("Ärzten/innen", "Ärztinnen und Ärzten"),
    ("Beamten/innen", "Beamtinnen und Beamten"),
    ("Arztes/in", "Ärztin oder Arztes"),
    ("Kollegen/in", "Kollegin oder Kollegen"),
  )
  expect outcome(text, :pair, right) == :rewritten
}

const conjunctions = [
  "bzw.",
  "bzw",
  "resp.",
  "beziehungsweise",
  "und/oder",
  "und / oder",
  "oder auch",
  "oder ggf.",
  "oder aber auch",
  "bzw. ggf.",
  "und evtl.",
  "sowie gegebenenfalls",
]

test "whatever joins two nouns, articles or parts of a compound, they're read as with \"oder\"" {
  frame = each(
    "des*der Lehrer*in @ Bürger*in",
    "eine*n Ärzt*in @ Halter*in",
    "eine*n Ärzt*in[^1] @ neue*n Lehrer*in @\nBürger*in",
    "dem*der Vorsitzenden (@ Student*in)",
    "als Ärzt*in, @ Lehrer*in",
    "des*der Lehrer*in @ des*der Bürger*in",
    "für Lehrer*innen @ Halter*innen",
    "mit dem @ der Lehrer*in",
    "für Haus- @ Zahnärzt*innen",
    "für Ärzt*innen @\n\nHalter*in",
  )
  (joint, style) = (each(conjunctions), each(Style.pair, Style.mixed, Style.colon))
  (joined, usual) =
    (plain.run(frame.replace("@", joint), style), plain.run(frame.replace("@", "ODER"), style))
  expect joined.text == usual.text.replace("ODER", joint)
  expect joined.doubts() == usual.doubts()
  expect joined.suggestions() == usual.suggestions()
}

test "markup or a number before the conjunction doesn't hide the first noun" {
  first = each("<b>Ärzt*in</b>", "[Ärzt*in](a.html)", "Ärzt*in [1]")
  text = "eine*n {first} {each("oder", "bzw.")} Lehrer*in"
  expect plain.run(text, :mixed).text.ends_with(" Lehrer*in")
}

test "after \"an die\" or \"um die\" and a number, a plural is offered in every case" {
  estimate = "{each("an", "um", "Um")} die {each("300", "**zwölf**", "sieben", "2000", "1.000")}"
  text = "{each("", "Mit ", "Wir schreiben ", "für ")}{estimate} {each("", "neuen ", "neue ")}"
  (noun, style, forms) = each(
    ("Lehrer*innen", Style.pair, ["Lehrer", "Lehrern"]),
    ("Student*innen", Style.neutral, ["Studierende", "Studierenden"]),
  )

  rewritten = plain.run("{text}{noun}", style)
  expect rewritten.text == "{text}{noun}"
  expect forms.all(form => rewritten.suggestions().any(wording => wording.ends_with(form)))
}

test "\"die\" settles the case if it begins no estimate" {
  before = each("an die", "um die neuen", "für die 300", "Ruf an. Die 300", "an die 3 Ämter der")
  expect outcome("{before} Lehrer*innen", :pair, "{before} Lehrerinnen und Lehrer") == :rewritten
}

// Each sentence has the right wordings for "Lehrer*innen" and "Student*innen", written by hand.
table Sentence    | frame: Str                     | pair: Str | neutral: Str {
  subject         | "@ lernen."                    | "Lehrer"  | "Studierende"
  fronted_object  | "@ wird geholfen."             | "Lehrern" | "Studierenden"
  article         | "Wir loben die @."             | "Lehrer"  | "Studierenden"
  dative          | "Wir danken allen neuen @."    | "Lehrern" | "Studierenden"
  genitive        | "Rechte vieler @"              | "Lehrer"  | "Studierender"
  relative        | "Ämter, die @ helfen"          | "Lehrern" | "Studierenden"
  relative_object | "ein Rat, den @ geben"         | "Lehrer"  | "Studierende"
  relative_place  | "ein Ort, an dem @ wohnen"     | "Lehrer"  | "Studierende"
  infinitive      | "um @ zu helfen"               | "Lehrern" | "Studierenden"
  without         | "ohne @ zu schaden"            | "Lehrern" | "Studierenden"
  since           | "seit @ zahlen"                | "Lehrer"  | "Studierende"
  postposition    | "weil der Reihe nach @ kommen" | "Lehrer"  | "Studierende"
  up_to           | "Es kommen bis zu 20 @."       | "Lehrer"  | "Studierende"
  year            | "weil für 2027 @ gedankt wird" | "Lehrern" | "Studierenden"
  pronoun         | "Viele danken @."              | "Lehrern" | "Studierenden"
  adverb          | "Wir helfen lieber @."         | "Lehrern" | "Studierenden"
  far_article     | "die hier wohnenden @"         | "Lehrer"  | "Studierenden"
  gerundive       | "die zu ehrenden @"            | "Lehrer"  | "Studierenden"
  participle      | "für @ dienende Zwecke"        | "Lehrern" | "Studierenden"
  both            | "die ersten beiden @"          | "Lehrer"  | "Studierenden"
}

test "a sentence comes out right, or else is unchanged and has the right suggestion" {
  sentence = each(Sentence.all)
  (noun, style, right) = each(
    ("Lehrer*innen", Style.pair, "Lehrerinnen und {sentence.pair}"),
    ("Student*innen", Style.neutral, "{sentence.neutral}"),
  )

  text = sentence.frame.replace("@", noun)
  output = markdown.run(text, style)
  if output.notices is [notice] {
    expect output.text == text
      and notice.suggestions.any(suggestion => suggestion.text.ends_with(right))
  } else {
    expect output.text == sentence.frame.replace("@", right) and output.notices.is_empty()
  }
}
