// The word list, the title and the other samples that several files of tests use.
import ./word_list { WordList }

pub const word_list_text = """
  Bürger, Bürgers, Bürger | Bürgerin
  Arzt, Arztes, Ärzte | Ärztin
  Rat, Rates, Räte | Rätin
  Kollege, Kollegen, Kollegen | Kollegin
  Lehrer, Lehrers, Lehrer | Lehrerin | die Lehrkraft, Lehrkraft, Lehrkräfte | compounds
  Arbeiter, Arbeiters, Arbeiter | Arbeiterin | die Arbeitskraft, Arbeitskraft, Arbeitskräfte
  Student, Studenten, Studenten | Studentin | Studierende | compounds
  Beirat, Beirats, Beiräte | Beirätin | das Beiratsmitglied, Beiratsmitglieds, Beiratsmitglieder
  Halter, Halters, Halter | Halterin | die haltende Person, Person, Personen
  Beamte | Beamtin
  Vorsitzende | Vorsitzende | der Vorsitz, Vorsitzes, Vorsitze
  """

pub const title = "Gesetz über Bürger*innenräte"

// The ways of typing a footnote's number, other than with plain digits.
pub const footnotes = [
  "¹²",
  "¹,²",
  "[^1]",
  "[^satz_1]",
  "[^1][^2]",
  "[1]",
  "[1, 2]",
  "[3–5; 7a]",
  "\\[1\\]",
  "[1](#f1)",
  "[[1]](#_ftn1)",
  "<sup>1</sup>",
  "<SUP>1, 2</SUP>",
  "<sup class=\"fn\">Fn. 1,\n2)</sup>",
  "<sup>1</sup>,<sup>2</sup>",
  "<sup><a href=\"#f1\">1</a></sup>",
  "<sup>[1](#f1), [2](#f2)</sup>",
  "<a href=\"#f1\"><sup>1</sup></a>",
]

pub fn list() -> WordList {
  word_list.parse(word_list_text) catch _ { panic("the list is valid") }
}

// The pairs of marks that can stand around a quotation.
pub table Quotes  | opening: Str | closing: Str {
  german          | "„"          | "“"
  half_straight   | "„"          | "\""
  polish          | "„"          | "”"
  english         | "“"          | "”"
  straight        | "\""         | "\""
  escaped         | "\\\""       | "\\\""
  commas          | ",,"         | "\""
  angles          | "»"          | "«"
  swiss           | "«"          | "»"
  french          | "«\u{a0}"    | "\u{a0}»"
  spaced          | "\" "        | " \""
  german_single   | "‚"          | "‘"
  english_single  | "‘"          | "’"
  straight_single | "'"          | "'"
  single_angles   | "›"          | "‹"
  swiss_single    | "‹"          | "›"
  ascii_angles    | "Ja >>"      | "<<"  // At the start of a line it would be a block quote.
  ascii_swiss     | "<<"         | ">>"
  capital_q       | "<Q>"        | "</Q>"
  q               | "<q>"        | "</q>"
  cite            | "<cite>"     | "</cite>"
}

// Each place in Markdown or HTML where a form isn't prose.
pub const hidden_places = [
  "`@`",
  "\n```\n@\n```\n",
  "\n```\n```sh\n@\n```\n",
  "\n~~~~\n~~~\n\n@\n~~~~\n",
  "<code>@</code>",
  "<CODE>@</CODE>",
  "<pre></code> @</pre>",
  "<a href=@>",
  "<A HREF=@>",
  "<img alt=\"a > @\">",
  "<img alt='a > @'>",
  "<!-- @ -->",
  "<!-- a > b < @ -->",
  "\n<!-- a\n\n@\n\n-->\n",
  "https://amt.example/a...b/@",
  "amt.example/a(www.@)",
  "[a](@)",
  "[a]( @ )",
  "[a](<b @>)",
  "[a](b \"@\")",
  "[a](b (@))",
  "[a][@]",
  "[a][für @]",
  "a[^@]",
  "\n\n[^@]: a\n\n",
  "\n\n[@]: a\n\n",
  "\n\n[a]: @\n\n",
  "\n\n[a]: <b @> 'für @'\n\n",
]
