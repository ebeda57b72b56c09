# Reviews

## 2027-01-09, at f03bab2
I ran about 450 hand-written sentences through the built program, mostly in the mixed, pair and star
styles. They tried grammar, compounds, quotations, lists, tables, addresses and emphasis. I also
tried a sheet that was cut short, or used on a revised or doubled text, bad files, and piping the
program into itself.

On 15,832 random texts in all six styles, nothing crashed, a blank sheet changed nothing, and every
ticked box was used and carried over. Large texts of up to 5 MB took under 2 s, but 1 MB of legal
prose with 3,000 titles took 11 s. I found no fault in the mixed style's own rules or in the sheet.

### Bugs, worst first
Each was run with lists/words.txt and lists/titles.txt. "Silently" means an empty list and exit 0.

1. **"eines jeden" is rewritten into the wrong case.**
   - Input: `Das ist die Pflicht eines*einer jeden Bürger*in.`
   - Right: it's a genitive, so "einer jeden Bürgerin und eines jeden Bürgers", or else the whole
     phrase is left and listed (SPEC.md, and rule 2 in NOTES.md). With `star`, "jeden" stays.
   - Got: `star` silently writes `eines\*einer jede\*n Bürger\*in`. `pair` and `mixed` write
     `eines*einer jede Bürgerin und jeden Bürger`, and only list the article, so no tick can mend
     it. The dative goes wrong too: `mixed` silently turns `Das steht einer jeden Lehrer*in zu.`
     into `Das steht einer jede Lehrkraft zu.`
2. **An adjective that's never declined is turned into a word that doesn't exist.**
   - Input: `Du bist ein*e super Lehrer*in.` and `Wir suchen eine*n klasse Ärzt*in.`
   - Right: "eine super Lehrkraft" and "eine klasse Ärztin oder einen klasse Arzt", or a listing.
   - Got, silently: `eine supe Lehrkraft` with `neutral` and `mixed`, `ein\*e supe\*r Lehrer\*in`
     with `star`, and `eine klasse Ärztin oder einen klassen Arzt` with `mixed`.
3. **After a block quote, the rest of a numbered list is skipped.**
   - Input, with `mixed`:

         1. Es gilt:
            > Ein Zitat.
         2. Das gilt für Lehrer:innen.
         3. Wir danken den Schüler:innen.

   - Right: "für Lehrkräfte" and "den Schülerinnen und Schülern". In Markdown, item 2 ends the
     quote, and the program agrees if the items begin with `-`.
   - Got: the text unchanged, silently. The same goes for an indented `-` item after a quote, and
     for prose under a `---` that follows one.
4. **A price per person is skipped.**
   - Input, with `pair`: `Die Gebühr beträgt 20 €/Teilnehmer/in.`
   - Right: "20 €/Teilnehmerin oder Teilnehmer", or a listing. It's no address, and with `mixed`
     both `20 Euro/Lehrer/in` and `20 €/Lehrer:in` are rewritten.
   - Got: the text unchanged, silently. So is `20 €/Lehrer:in/Tag`.
5. **In a table with no padding, an address hides the form in the next cell.**
   - Input, with `mixed`, under a table's head: `|Hilfe für Bürger:innen|info@amt.example|`
   - Right: "für Bürgerinnen und Bürger", as when there are spaces around the bars. They're
     optional in Markdown, so this isn't the missing space of README.md's limits.
   - Got: the row unchanged, silently. So is `|info@amt.example|Bürger:innenbüro|`.
6. **A case ending after a second slash is left hanging on the new wording.**
   - Input, with `mixed`: `Wir danken den Mitarbeiter/innen/n.` and
     `Der Name des/der Antragsteller/in/s.`
   - Right: "den Mitarbeitenden" and "der antragstellenden Person", or a listing, which
     `Lehrer*innen(n)` gets.
   - Got, silently: `den Mitarbeitenden/n` and `der antragstellenden Person/s`. `pair` gives
     `den Mitarbeiterinnen und Mitarbeitern/n`.
7. **Some inclusive forms of listed nouns are neither rewritten nor listed.**
   - Input, with `mixed`: `Liebe Kolleg*inn*en, liebe Student/inn/en`, and `für Bürger/-` with
     `innen` on the next line.
   - Right: a listing at least, since NOTES.md gives one even to a look-alike that isn't in the
     word list. Markdown also takes the two stars of `Kolleg*inn*en` for emphasis.
   - Got: the text unchanged, silently.
8. **A listed noun isn't recognized in a compound if its feminine has an umlaut and it has none.**
   - Input, with `mixed`: `Wir fragen den/die Rechtsanwalt/in.`, and the same with `Hausarzt/-in`.
   - Right: "die Rechtsanwältin oder den Rechtsanwalt". `den/die Anwalt/in` is rewritten, and
     README.md says that a listed noun is always recognized in compounds.
   - Got: it's listed as "the noun isn't in the word list", and the only suggestion is
     `die Rechtsanwaltin oder den Rechtsanwalten`.
9. **A listed genitive may lack its wording.**
   - Input, with `neutral`: `Die Rechte älterer Lehrer*innen und Student*innen gelten.`
   - Right: "Studierender" is among the suggestions (rule 3 in NOTES.md).
   - Got: only "Studierende" and "Studierenden".

### Gaps for the owner to decide
README.md or NOTES.md names the first six. Unless it says otherwise, each happens silently with
`mixed`.
- **The case comes from the neighboring words.** README.md's two examples are still wrong, and so
  are these, which are likelier in an office's prose. Should they be listed?
  - `Die Frist, innerhalb der Student*innen sich anmelden müssen` gets "der Studierenden" for "der
    Studierende". "gemäß der" and "infolge der" go wrong too, while "aufgrund der" is listed.
  - `Die Lehrer*innen gewährten Zulagen entfallen` gets "Lehrkräfte" for "Lehrkräften".
  - `Mit um die 300 Bürger*innen` gets "Bürger" for "Bürgern".
- **Pronouns aren't changed.** `Der*die Lehrer*in der Klasse, der viel arbeitet` becomes "Die
  Lehrkraft der Klasse, der viel arbeitet".
- **A bold line runs on.** Under `**Das Amt teilt mit**`, `Bürger*innen zahlen nichts` gets
  "Bürgern".
- **A tick outlives a change beyond its context.** README.md's "Wir danken:" gets the nominative.
- **Some quotations are rewritten.** One is the inner one of `" a " für Bürger*innen " c "`. With
  `pair`, so were `´Das gilt für Ärzt*innen´` and `,Das gilt für Ärzt*innen des Kreises'`.
- **Names and addresses are guessed.** `für Lehrer*innen neu.pdf` becomes "für Lehrkräfte neu.pdf".
  The forms in `Ärzt*innen/Lehrer*innen.und` are skipped. With `pair`, so were those in the
  placeholders `<hier Namen der Bürger*innen eintragen>` and `[Datum][Unterschrift der Bürger:innen]`.
- **A link to a heading breaks.** `# Hilfe für Bürger*innen` is reworded, and
  `[oben](#hilfe-für-bürgerinnen)` then leads nowhere.
- **Any one-word term that ends in -e is declined like "Studierende".** A word list with the term
  `Fachleute` is accepted, and gives "Die Fachleuten kommen".

## 2027-01-09, at ac9c2af
*Since fixed: bugs 1, 2, 3, 5 and 6, bug 8 for "bzw.", and the first review's "um die 300".*

This second review of the same code looked where the first didn't, and doesn't repeat its findings.
I ran about 550 hand-written texts through the built program. They tried quotations of several
paragraphs, footnotes beside quotations and within titles, odd characters in addresses, nouns that
share an article, unusual compounds, and marks after a declined masculine. I also tried a sheet for
a text with odd white space, bad options, UTF-16, and a full or closed output.

I built 16,800 singular phrases from known answers, in every case, with five marks and terms of all
three genders. With `mixed`, none came out wrong, even after going through a symbol style first, and
the 1,260 that were left were listed. A second run changed none of them in any style. Each of 34
awkward texts of 1 MB took under a second, with and without `--ask`.

### Bugs, worst first
Each was run with lists/words.txt and lists/titles.txt, and with `mixed` unless it says otherwise.
"Silently" means an empty list and exit 0.

1. **A quotation of several paragraphs is rewritten if a footnote's number follows it.**
   - Input:

         Es heißt: „Das Amt berät.

         Das gilt für Bürger*innen.“1 So steht es dort.

   - Right: the text unchanged (SPEC.md, and rule 1 in NOTES.md), as it is with `¹` or no number.
   - Got, silently: `Das gilt für Bürgerinnen und Bürger.“1`, and `Bürger:innen` with `colon`. It's
     the same with `»…«1` and `"…"1`. In a single paragraph, such a quotation stays, but its forms
     and those after it are listed because "the quotation's marks don't pair up".
2. **An address is rewritten after a bracket, an apostrophe or a dash.**
   - Input: `Siehe https://amt.example/suche?filter[q]=Kund*innen`
   - Right: the text unchanged (rule 9 in NOTES.md, and README.md on an address with `://`).
   - Got, silently: `https://amt.example/suche?filter[q]=Kundinnen und Kunden`, so the link is
     broken. The same goes for `https://amt.example/Girls'Day/Kund*innen`,
     `https://amt.example/Hilfe–Kund*innen` and the file `Kund*innen[1].pdf`, also with `colon`.
3. **A protected title is rewritten if it has two footnotes or certain tags within it.**
   - Input: `Das Gesetz<sup>1, 2</sup> über die Beteiligung der Bürger*innen gilt.`
   - Right: the text unchanged (rule 1 in NOTES.md). README.md says that a title is found with a
     link, a tag or a footnote within it.
   - Got, silently: `… der Bürgerinnen und Bürger gilt.` It's the same with `Gesetz[1, 2]`, with
     `Gesetz<sup><a href="#f1">1</a></sup>`, and with `die<BR>Beteiligung`.
4. **The second half of a pair loses part of its compound, and so names other people.**
   - Input: `Die CDU/CSU-Kolleg*innen kommen.`
   - Right: "CDU/CSU-Kolleginnen und CDU/CSU-Kollegen", or a listing.
   - Got, silently: `Die CDU/CSU-Kolleginnen und CSU-Kollegen kommen.` Likewise
     `Die 1.000-Euro-Kundinnen und 000-Euro-Kunden`, `Die SGB II-Kundinnen und II-Kunden` and, from
     `als Dipl.-Ingenieur/in`, `als Dipl.-Ingenieurin oder Ingenieur`.
5. **A noun that shares an article across "bzw." gets the wrong case or gender.**
   - Input: `Unterschrift des/der Mieter/in bzw. Eigentümer/in` and
     `Wir suchen eine*n Ärzt*in bzw. Pfleger*in.`
   - Right: the second noun is left and listed, as it is after "oder" (rule 2 in NOTES.md). The
     first text needs the genitive, "Eigentümers".
   - Got, silently: `der Mietpartei bzw. Eigentümerin oder Eigentümer` and
     `einen Arzt bzw. Pflegekraft`. The first also goes wrong with `pair`, and with "oder auch".
6. **A mark after the whole masculine overrides the article or the preposition.**
   - Input: `Die Rechte der Beamte*innen gelten.` and `Wir sprechen mit Anwälte/-innen.`
   - Right: "der verbeamteten Personen" and "mit Anwältinnen und Anwälten", or a listing. The
     program accepts these spellings, and the word before each settles its case.
   - Got, silently: `der verbeamtete Personen` and `mit Anwältinnen und Anwälte`. `pair` gives
     `der Beamtinnen und Beamte`. `mit dem/der Kunde/in` is listed, but its noun's only suggestion
     is `Kundin oder Kunde`, for "Kunden".
7. **Some inclusive forms are neither rewritten nor listed.** Each of these comes out unchanged,
   silently, and should be listed at least.
   - `Das Bürger*Innenbüro hilft dem Schüler*Innenrat.` README.md says that a listed noun is always
     recognized in compounds, and both `Bürger*Innen` and `Bürger*Innen-Büro` are rewritten. Here
     Markdown also takes the two stars for emphasis (rule 4 in NOTES.md).
   - `Das regelt das Gesetz. Über die Beteiligung der Bürger*innen entscheidet der Rat.` These are
     two sentences, and no title. It's the same if "Gesetz" ends a heading above a blank line.
   - The second noun of `für Lehramtsstudent/-innen und -anwärter/-innen`. With colons, it's listed.
8. **A term's adjective gets a capital after an abbreviation.**
   - Input: `Das gilt für Lehrer*innen bzw. Antragsteller*innen.`, and the same after "z. B.".
   - Right: "antragstellende Personen" is suggested (rule 3 in NOTES.md).
   - Got: only "Antragstellende Personen" and "Antragstellenden Personen". A tick writes
     `für Lehrkräfte bzw. Antragstellende Personen`.
9. **A link breaks if its definition has the address on the next line.**
   - Input: `Hilfe für [Bürger*innen]`, a blank line, `[Bürger*innen]:`, and `https://amt.example`
     on the line under that, as Markdown allows.
   - Right: the link is left and listed, and its definition stays (NOTES.md).
   - Got: `[Bürgerinnen und Bürger]`, which is no longer a link. The definition is left, and listed
     only for its open case.

### Gaps for the owner to decide
Each happens silently. README.md or NOTES.md names the first three.
- **A name with a full stop is taken for an address.** `die ver.di-Kolleg*innen` is skipped.
- **A word that could be an article is read as one.** With `mixed`, `Wir sind alle Student*innen`
  and `Ich meine Student*innen` get "Studierenden" for "Studierende".
- **Other spellings aren't read.** `Lehrer/‑innen` with a non-breaking hyphen is skipped. So are
  `Kaufmann*frau` and `Arzt*Ärztin`, whose bare stars can open emphasis. Should they be listed?
- **A title is only protected if its whole line is there.** With `pair`, the line
  `Verordnung über die Ausbildung der Lehrer*innen (LehrAV)` doesn't protect that title where it's
  cited without "(LehrAV)". Nor does a line with a `#` comment at its end, which the word list
  allows.
- **A compound that begins with a title is reworded.** With `mixed`,
  `Lehrer*innenbildungsverordnungsentwurf` becomes "Lehrkräftebildungsverordnungsentwurf".
- **A hashtag is reworded.** `#Kund*innen` becomes "#Kundinnen und Kunden".
