# gendern

`gendern` is a command for editors of German texts. Authors write words for people in several
inclusive forms, such as "Bürger\*innen", "Ärzt:in" and "Lehrer/-innen", and this command rewrites
them in one house style. It adjusts articles and adjectives where it can settle the case. A phrase
that it can't be sure of is left as it is, and listed with suggested wordings. Quotations and legal
titles stay as they're written.

It can still get a phrase wrong, so read the result before you publish it. The [limits](#limits) say
what to look out for.

## Rewriting a text
Build the command with `stet release -o out/gendern`. Then give it a word list, a style and a text.

    $ echo 'Der*die Lehrer*in dankt den *Schüler:innen* herzlich. Wir helfen Bürger/-innen.' > brief.md
    $ out/gendern --words lists/words.txt --titles lists/titles.txt --style pair brief.md > neu.md
    brief.md:1:66: Bürger/-innen: the case can't be settled
      nominative or accusative plural: Bürgerinnen und Bürger
      dative plural: Bürgerinnen und Bürgern
    $ cat neu.md
    Die Lehrerin oder der Lehrer dankt den *Schülerinnen und Schülern* herzlich. Wir helfen Bürger/-innen.

The new text goes to standard output, and the list of phrases to review goes to standard error. With
no file, the command reads standard input. It exits with 0 if there's nothing to review, 1 if there
is or if a tick is unused, 2 for a bad option, input or sheet, and 3 if the output couldn't be
written.

The text has to be UTF-8, and is read as Markdown. A star is written with a backslash so that it
can't open emphasis, unless you pass `--plain`.

| `--style` | `mit dem/der Lehrer/in` becomes |
|-|-|
| `pair` | `mit der Lehrerin oder dem Lehrer` |
| `neutral` | `mit der Lehrkraft` |
| `mixed` | `mit der Lehrkraft`, but `mit der Bürgerin oder dem Bürger` for a noun with no term |
| `star` | `mit dem\*der Lehrer\*in`, or with `--plain`, `mit dem*der Lehrer*in` |
| `colon` | `mit dem:der Lehrer:in` |
| `slash` | `mit dem/der Lehrer/in` |

Where the word list has no neutral term, `neutral` leaves the phrase and suggests paired words,
while `mixed` writes them. A form whose noun isn't in the word list is never rewritten. It's listed
with a guess at its wording, unless it's already spelled that way.

## Choosing wordings for the listed phrases
You can settle the listed phrases on a sheet, without editing the text. First, run the command with
`--ask`, which prints the sheet in place of the text, with the same list and exit code.

    $ out/gendern --words lists/words.txt --titles lists/titles.txt --style pair --ask brief.md > sheet.txt

Then open sheet.txt in an editor. Each listed phrase has an entry, with its sentence, the reason for
doubt and some boxes. Tick at most one box in each entry, with `[x]` or `[X]`.

    style: pair

    @ Wir helfen {Bürger/-innen}.
    # the case can't be settled
    [ ] Bürgerinnen und Bürger
    [x] Bürgerinnen und Bürgern
    [ ] keep

Last, run the command on the original text again, and pass the sheet with `--choices`.

    $ out/gendern --words lists/words.txt --titles lists/titles.txt --style pair --choices sheet.txt brief.md
    Die Lehrerin oder der Lehrer dankt den *Schülerinnen und Schülern* herzlich. Wir helfen Bürgerinnen und Bürgern.

`keep` leaves the phrase's spelling. You can also add a box with a wording of your own, such as
`[x] allen`, which replaces what's between the braces. A phrase whose tick is used is no longer
listed. A tick that can't be used changes nothing, and is reported as `SHEET:LINE: unused: ` and a
reason.

A tick still works after the text is revised, so long as its sentence hasn't changed. To get a fresh
sheet that has the used ticks, pass both `--ask` and `--choices`. Send it to a new file, since
`> SHEET` would empty the old one before it's read.

## The lists
`--words` names the word list, and [lists/words.txt](lists/words.txt) is one to start from. Each
line has two to four columns, and `#` starts a comment.

    Arzt, Arztes, Ärzte | Ärztin
    Lehrer, Lehrers, Lehrer | Lehrerin | die Lehrkraft, Lehrkraft, Lehrkräfte | compounds
    Student, Studenten, Studenten | Studentin | Studierende
    Beamte | Beamtin | die verbeamtete Person, Person, Personen
    Vorsitzende | Vorsitzende

1. The first column has the masculine's nominative, genitive and plural. A noun that's declined like
   an adjective is one word that ends in -e.
2. The second has the feminine.
3. The third may have a neutral term, with its article and perhaps an adjective. One such as
   "Studierende" has no article, and is only used in the plural.
4. The fourth says `compounds` if the neutral term also works in compounds, as in "Musiklehrkräfte".
   Otherwise such a compound is only suggested, unless it has a line of its own, as "Schulleiter"
   does.

A listed noun is also recognized in most compounds, such as `Zahnärzt*in` and `Bürger*innenbüro`. It
isn't in `Rechtsanwalt/in`, which lacks the feminine's umlaut, or in `Bürger*Innenbüro`, which has a
capital after the mark.

`--titles` names the protected legal titles, one on each line, as in
[lists/titles.txt](lists/titles.txt). A line that starts with `#` is a comment. A title is also
found if it's declined, wrapped or hyphenated, spelled with other marks or capitals, or has links,
tags or footnotes within it.

## What is proved, and what is only tested
The command first *finds* things in a text: quotations, titles, markup, and phrases with their
possible cases and numbers. The proofs cover what it then does with them, in a run that doesn't
crash. The finding and the German wordings are only tested, so **an exit code of 0 doesn't prove
that the text is right**. A form that's missed, or mistaken for markup or a quotation, may stay
unchanged and unlisted. A phrase that's misread may be rewritten wrongly, and not be listed either.

These things are proved for a run with no sheet:
- Every quotation, title and piece of markup that was found is copied to the output. This is also
  checked on every run.
- Every phrase that's found outside of those is either rewritten or left for review. It's always
  left if it was found to be possibly quoted, to be a link's name, to begin an address, or to have a
  noun that isn't in the word list.
- A phrase is only rewritten if every case and number that was found for it gives the same wording.
  If they all do, and there's no other reason for doubt, it is rewritten.
- The output is the input with just the words of the rewritten phrases replaced by their wordings.
  Nothing between words changes, and nothing in a phrase that's left for review.
- A phrase that's left gets an entry in the list, unless every suggestion would spell it as it is.
  The entry has a wording for each case and number that was found, and says which it's for.
- Without `--plain`, each star in a rewritten word has a backslash that makes Markdown show it.
  Within a block of HTML, the backslash may show too.

These are proved for any sheet:
- Every quotation, title and piece of markup that was found is still copied to the output.
- A phrase that's left for review is unchanged and listed as above, unless the sheet has a tick in
  an entry with exactly its context. What a tick changes lies within its phrase, and the other
  phrases are rewritten as they are with no sheet.
- A sheet with no ticks gives the same text and list as no sheet, and no tick is reported as unused.

These are proved of each phrase in the mixed style:
- If the neutral style rewrites it, so does the mixed style, to the same words.
- If it has a neutral term in every case and number that it may have, and the neutral style leaves
  it, so does the mixed style, for the same reason.
- If it has a term in none of them, the mixed style rewrites it when the pair style does, to the
  same words, and otherwise leaves it.
- It's never left with the reason that there's no neutral term.
- Its paired words, written or suggested, are spelled as in the pair style.
- A term that's only suggested in compounds is never written in one, unless you tick it.

These jobs are only tested:
- Finding a phrase's term, and whether its noun is in a compound.
- That the mixed style lists a phrase with no term for the same reason as the pair style.
- Working out a context, and reading and printing a sheet.
- Which ticks are used, reported and carried over, what they write, and that they don't damage
  emphasis. Generated texts with random ticks are compared by CommonMark's rules for emphasis.
- Finding quotations, titles, markup, addresses, headings, words and nouns. Generated texts try 21
  pairs of quotation marks, also within each other.
- Telling a footnote's number from its word, in titles too, and that it changes no wording.
- Finding every possible case and number, by hand-written sentences in the singular and the plural.
- Listing a marked article or pronoun that has no noun.
- The other reasons for doubt, the German wordings themselves, and the rules about headings.
- Telling a star in a word from emphasis, that emphasis still works beside a new wording, and
  listing a quoted star that Markdown could pair with another.
- Reading the options and files, writing the output, printing the list and the exit codes.

## Limits
The examples are for the mixed style and the lists in lists/, unless they say otherwise.

### A form comes out wrong, and isn't listed
These are mistakes of grammar:
- The case comes from the words next to the noun, and not from the whole sentence. A word that could
  be an article is read as one, and a number that could be an age is read as a count. So
  `Wenn jede*r Lehrer*in wäre`, `Wir sind alle Student*innen`, `weil mit 67 Lehrer*innen aufhören`,
  `die Frist, innerhalb der Student*innen sich anmelden` and `die Lehrer*innen gewährten Zulagen`
  come out wrong.
- A pronoun elsewhere isn't changed, so `Der*die Lehrer*in der Klasse, der viel arbeitet` becomes
  `Die Lehrkraft der Klasse, der viel arbeitet`.
- "jeden" after "ein" is misread, so `einer jeden Lehrer*in` becomes `einer jede Lehrkraft`. In
  `eines*einer jeden Bürger*in`, the article is listed, but no tick can mend the rest.
- An adjective that's never declined is declined all the same, so `ein*e super Lehrer*in` becomes
  `eine supe Lehrkraft`.
- A case ending after a second slash is left hanging, so `den Mitarbeiter/innen/n` becomes
  `den Mitarbeitenden/n`.
- A pair repeats a compound only from its last slash, full stop or space, so `CDU/CSU-Kolleg*innen`
  becomes `CDU/CSU-Kolleginnen und CSU-Kollegen`.
- Any term in the word list that's one word ending in -e is declined like "Studierende". So the term
  `Fachleute` gives `die Fachleuten`.
- Plain digits after an ordinary word belong to it, which can hide an article. So `dem1 Lehrer*in`
  becomes `dem1 Lehrkraft`.
- A line that's no Markdown heading runs on, even if it's wholly bold. Under
  `**Das Amt teilt mit**`, `Bürger*innen zahlen nichts` gets "Bürgern". Put a blank line after such
  a heading.
- A tick doesn't notice a change beyond its context. One for a phrase under "Es kommen:" is still
  used if that line becomes "Wir danken:" and a blank line follows it.

These change something that should have stayed:
- Some quotations aren't found, such as `´für Ärzt*innen´` and `,für Ärzt*innen des Kreises'`. And
  `" a " b " c "`, with spaces on both sides of each mark, is two quotations and not one within
  another, so the forms in b are rewritten.
- A title is only protected where its whole line is found. If the line ends in `(LehrAV)` or in a
  `#` comment, the title is rewritten where it's cited without that. So is a longer word that begins
  with a title, such as `Lehrer*innenbildungsverordnungsentwurf`.
- A file's name is known by its extension. One that has a space, as in `für Lehrer*innen neu.pdf`,
  or whose extension is missing or a single letter, is read as prose. Put such a name in backticks.
- A hashtag is reworded, so `#Kund*innen` becomes `#Kundinnen und Kunden`.
- A link to a reworded heading breaks, as `[oben](#hilfe-für-bürgerinnen)` does. So does the link
  `[Bürger*innen]` if its definition has the address on the next line.
- A written star gets its backslash within a block of HTML too, such as a `<table>`, where most
  kinds of Markdown show the backslash.

### A form is skipped
It stays unchanged and isn't listed, and its bare star may open emphasis.
- Some spellings aren't read. They include `BürgerInnen`, `Lehrer/Lehrerin`, `Arzt*Ärztin`,
  `Kaufmann*frau`, `Kolleg*inn*en`, `Student/inn/en`, `Bürger*Innenbüro`, and the second noun of
  `Lehramtsstudent/-innen und -anwärter/-innen`. Nor is `Bürger/-innen` if its hyphen is a
  non-breaking one, or ends a line.
- Prose with a missing space may be taken for an address, as `Ärzt*innen/Lehrer*innen.und`,
  `**Lehrer*innen**.und` and `amt.example–Kund*innen` are.
- So may a price per person, as in `20 €/Teilnehmer/in`, and a name with a full stop, as in
  `ver.di-Kolleg*innen`. In a table with no padding, an address hides the cell next to it, as in
  `|Hilfe für Bürger:innen|info@amt.example|`.
- A placeholder may be taken for markup, as in `<hier Namen der Bürger*innen eintragen>` and
  `[Datum][Unterschrift der Bürger:innen]`.
- A block quote runs on over a numbered item, an indented item or a `---` right under it. So
  `2. Das gilt für Lehrer:innen.` is skipped under an item that ends in `> Ein Zitat.`
- A title is also found across the end of a sentence or a heading, as in
  `Das regelt das Gesetz. Über die Beteiligung der Bürger*innen entscheidet der Rat.`

### A form is listed needlessly, or with poor suggestions
- Verbs and word order settle no case, so `Wir helfen Bürger*innen` is listed.
- `an die 300` may mean "about 300", and so may `um die 300`. So the case is open after both, even
  in `Wir schreiben an die 300 Lehrer*innen`.
- Outside a title, a footnote after a space is read as a word, and so are plain digits after a full
  stop. That can hide an article or the start of a sentence, as in `den [^a] Bürger*innen` and
  `So ist es.1 Liebe Bürger*innen`.
- A number with a single letter or a hyphen, as in `Schüler*innen1a` and `Schüler*innen1-3`, may be
  a footnote's or end a compound. The phrase gets the symbol, and is left and listed in the other
  styles. Two letters in a row make it a compound, as in `Bürger*innen2go`.
- Nothing tells a missing space, as in `Lehrer*innen.und`, from a file's name, as in
  `Lehrer*innen.pdf`. So if what looks like the name of a host or a file begins with a marked noun
  from the word list, directly followed by the full stop, the phrase is left and listed, unless it's
  already in the house style. That also goes for a bracket, an apostrophe or a dash after the noun,
  as in `Kund*innen[1].pdf`, but not for an address with `://` or `@`.
- A dash in an address can get the next phrase listed, as in
  `https://amt.example/Hilfe–Neu. Die Lehrer*innen kommen.` So can an apostrophe that looks like a
  quotation mark, as in `https://amt.example/'Kund*innen und die Lehrer*innen`.
- A heading doesn't end a quotation. One that's still open there, as in `# „Titel`, gets the forms
  under it listed, as far as a blank line. A quoted star is also listed if its only partner is
  across a heading's edge.
- `Rechtsanwalt/in` is listed as a noun that isn't in the word list, and "Rechtsanwaltin" is
  suggested. `Rechtsanwält/in` is recognized.
- A noun after "und" may lack its genitive. For `Rechte älterer Lehrer*innen und Student*innen`,
  "Studierender" isn't among the suggestions.
- A term's adjective gets a capital after most abbreviations, so "Antragstellende Personen" is
  suggested for `z. B. Antragsteller*innen`.

## Fine points
[NOTES.md](NOTES.md) has the remaining rules, down to the details of grammar.

### What's left alone
Quotations, block quotes, protected titles, code, tags, addresses and the names of links and
footnotes are left as they are. A star in those, or in a phrase that's left for review, gets no
backslash. So Markdown may pair the stars of two such phrases in one paragraph until you've reviewed
them, and one that has only `keep` keeps its bare star for good.

A quotation ends before a footnote as it does with none. But a mark before a digit may also begin
one, as in `Motto:"1 für alle"`, or be an apostrophe, as in `WM'06`. Where that's possible, it only
ends a quotation if the next mark of its kind doesn't look like a closing one.

Brackets, apostrophes and dashes don't end an address, unless a link's text or brackets with a space
in them begin or end there. An address is unchanged and isn't listed, unless it may be prose with a
space missing, as the limits describe. A star in one, such as `amt.example/Lehrer*innen`, is treated
as one in code. It isn't escaped, and doesn't count as a partner for a quoted star, though some
kinds of Markdown take it for emphasis.

### Footnotes
Digits that end a marked noun are a footnote's number, whether they're plain or raised. They stay as
they're typed, after the whole new wording, so `den Bürger*innen1` becomes
`den Bürgerinnen und Bürgern1`. Raised digits, `[^1]`, `[1, 2]`, `<sup>1</sup>` and a linked number
are footnotes after any word or punctuation, and so are plain digits after a quotation. The sentence
is read as if they weren't there.

Within a title, whatever is raised or in square brackets right after a word counts as a footnote,
and after a space, numbers do. Digits that end any of its words are taken for a footnote's number,
but those that it has in the list have to be there too.

### Headings
A heading is a line that begins with one to six `#` and then a space or a tab, after three spaces at
most. Its forms are rewritten as if it had a blank line above and under it. Other lines run on as
wrapped prose.

### The mixed style
`Die Lehrer*innen danken den Schüler*innen` becomes
`Die Lehrkräfte danken den Schülerinnen und Schülern`. A term is lacking if the noun's line in the
word list has none, if it's one such as "Studierende" in the singular, or if it has an adjective and
the noun is in a compound. A phrase that lacks one is rewritten or listed as in the pair style, and
any other as in the neutral style. So a compound whose term is only suggested, such as
`Sozialarbeiter*innen`, is still listed, and so is one with no term that can't be paired, such as
`Anwält*innenbüro`.

### Sheets
Each phrase that would be listed without choices has an entry. A quoted star is no longer listed
once the choices leave it no partner.
- A ticked suggestion is written as a settled phrase is, so emphasis, line breaks and footnote
  numbers stay.
- Any other wording but `keep` is your own. It may have letters, digits, spaces and `,.-()*:/`. It's
  unused if markup stands between the phrase's words, or if the way it starts or ends could damage
  emphasis, as `Kinder (alle)` would in `**Schüler*innen**1`. So is one that ends in a number before
  a footnote's plain digits, as `Klasse 5` and `Klasse 5.` would there.
- Stars get their backslash whichever box is ticked, unless you pass `--plain`. In a wording, `\*`
  means `*`.
- A phrase that is or may be in a quotation, a title, an address or a link's name has only `keep`,
  and stays byte for byte. So does one whose star may close emphasis, as in `*Lehrer:in*nen`.

An entry's `@` line is its context. That's the phrase's sentence as it's typed, with one space for
each run of white space, and at most 200 characters on each side of the braces. Here a sentence ends
only at a blank line, before and after a heading, and at a `.`, `!` or `?` that directly follows
five letters and precedes white space.

An entry belongs to the listed phrase with exactly its context, wherever that has moved. Entries
with the same context go to its phrases in order, if there are as many of each. Otherwise their
ticks are unused, as is one that finds no phrase.

A sheet may have blank lines, `#` lines, spaces at a line's end, Windows line ends and a byte order
mark. It's refused, with `SHEET:LINE:` and no output, for a missing or different style, two ticks in
an entry, an empty ticked box, a box before any entry, or any other line.

## Working on the code
src/main.stet reads the files. src/analyzer.stet splits a text into words, finds what's protected,
and gets a decision for each phrase. src/document.stet carries the decisions out, and
src/choices.stet adds a sheet's ticks. Each module begins with a comment on what it's for.

The tests of a topic are in the file of that name, such as src/titles.tests. They share
helpers.tests, samples.tests, generators.tests and commonmark.tests. The scripts in test/ run the
built command, also on large texts. A change has to pass `stet prove --thorough` and
`stet test --thorough --scripts`.
