# Reviews

## 2027-01-09, at f03bab2
I ran about 450 hand-written sentences through the built program, mostly in the mixed, pair and star
styles. They tried grammar, compounds, quotations, lists, tables, addresses and emphasis. I also
tried a sheet that was cut short, or used on a revised or doubled text, bad files, and piping the
program into itself.

On 15,832 random texts in all six styles, nothing crashed, a blank sheet changed nothing, and every
ticked box was used and carried over. Large texts of up to 5 MB took under 2 s, but 1 MB of legal
prose with 3,000 titles took 11 s. I found no fault in the mixed style's own rules or in the sheet.

### Bugs, worst first
Each was run with lists/words.txt and lists/titles.txt. "Silently" means an empty list and exit 0.

1. **"eines jeden" is rewritten into the wrong case.**
   - Input: `Das ist die Pflicht eines*einer jeden Bürger*in.`
   - Right: it's a genitive, so "einer jeden Bürgerin und eines jeden Bürgers", or else the whole
     phrase is left and listed (SPEC.md, and rule 2 in NOTES.md). With `star`, "jeden" stays.
   - Got: `star` silently writes `eines\*einer jede\*n Bürger\*in`. `pair` and `mixed` write
     `eines*einer jede Bürgerin und jeden Bürger`, and only list the article, so no tick can mend
     it. The dative goes wrong too: `mixed` silently turns `Das steht einer jeden Lehrer*in zu.`
     into `Das steht einer jede Lehrkraft zu.`
2. **An adjective that's never declined is turned into a word that doesn't exist.**
   - Input: `Du bist ein*e super Lehrer*in.` and `Wir suchen eine*n klasse Ärzt*in.`
   - Right: "eine super Lehrkraft" and "eine klasse Ärztin oder einen klasse Arzt", or a listing.
   - Got, silently: `eine supe Lehrkraft` with `neutral` and `mixed`, `ein\*e supe\*r Lehrer\*in`
     with `star`, and `eine klasse Ärztin oder einen klassen Arzt` with `mixed`.
3. **After a block quote, the rest of a numbered list is skipped.**
   - Input, with `mixed`:

         1. Es gilt:
            > Ein Zitat.
         2. Das gilt für Lehrer:innen.
         3. Wir danken den Schüler:innen.

   - Right: "für Lehrkräfte" and "den Schülerinnen und Schülern". In Markdown, item 2 ends the
     quote, and the program agrees if the items begin with `-`.
   - Got: the text unchanged, silently. The same goes for an indented `-` item after a quote, and
     for prose under a `---` that follows one.
4. **A price per person is skipped.**
   - Input, with `pair`: `Die Gebühr beträgt 20 €/Teilnehmer/in.`
   - Right: "20 €/Teilnehmerin oder Teilnehmer", or a listing. It's no address, and with `mixed`
     both `20 Euro/Lehrer/in` and `20 €/Lehrer:in` are rewritten.
   - Got: the text unchanged, silently. So is `20 €/Lehrer:in/Tag`.
5. **In a table with no padding, an address hides the form in the next cell.**
   - Input, with `mixed`, under a table's head: `|Hilfe für Bürger:innen|info@amt.example|`
   - Right: "für Bürgerinnen und Bürger", as when there are spaces around the bars. They're
     optional in Markdown, so this isn't the missing space of README.md's limits.
   - Got: the row unchanged, silently. So is `|info@amt.example|Bürger:innenbüro|`.
6. **A case ending after a second slash is left hanging on the new wording.**
   - Input, with `mixed`: `Wir danken den Mitarbeiter/innen/n.` and
     `Der Name des/der Antragsteller/in/s.`
   - Right: "den Mitarbeitenden" and "der antragstellenden Person", or a listing, which
     `Lehrer*innen(n)` gets.
   - Got, silently: `den Mitarbeitenden/n` and `der antragstellenden Person/s`. `pair` gives
     `den Mitarbeiterinnen und Mitarbeitern/n`.
7. **Some inclusive forms of listed nouns are neither rewritten nor listed.**
   - Input, with `mixed`: `Liebe Kolleg*inn*en, liebe Student/inn/en`, and `für Bürger/-` with
     `innen` on the next line.
   - Right: a listing at least, since NOTES.md gives one even to a look-alike that isn't in the
     word list. Markdown also takes the two stars of `Kolleg*inn*en` for emphasis.
   - Got: the text unchanged, silently.
8. **A listed noun isn't recognized in a compound if its feminine has an umlaut and it has none.**
   - Input, with `mixed`: `Wir fragen den/die Rechtsanwalt/in.`, and the same with `Hausarzt/-in`.
   - Right: "die Rechtsanwältin oder den Rechtsanwalt". `den/die Anwalt/in` is rewritten, and
     README.md says that a listed noun is always recognized in compounds.
   - Got: it's listed as "the noun isn't in the word list", and the only suggestion is
     `die Rechtsanwaltin oder den Rechtsanwalten`.
9. **A listed genitive may lack its wording.**
   - Input, with `neutral`: `Die Rechte älterer Lehrer*innen und Student*innen gelten.`
   - Right: "Studierender" is among the suggestions (rule 3 in NOTES.md).
   - Got: only "Studierende" and "Studierenden".

### Gaps for the owner to decide
README.md or NOTES.md names the first six. Unless it says otherwise, each happens silently with
`mixed`.
- **The case comes from the neighboring words.** README.md's two examples are still wrong, and so
  are these, which are likelier in an office's prose. Should they be listed?
  - `Die Frist, innerhalb der Student*innen sich anmelden müssen` gets "der Studierenden" for "der
    Studierende". "gemäß der" and "infolge der" go wrong too, while "aufgrund der" is listed.
  - `Die Lehrer*innen gewährten Zulagen entfallen` gets "Lehrkräfte" for "Lehrkräften".
  - `Mit um die 300 Bürger*innen` gets "Bürger" for "Bürgern".
- **Pronouns aren't changed.** `Der*die Lehrer*in der Klasse, der viel arbeitet` becomes "Die
  Lehrkraft der Klasse, der viel arbeitet".
- **A bold line runs on.** Under `**Das Amt teilt mit**`, `Bürger*innen zahlen nichts` gets
  "Bürgern".
- **A tick outlives a change beyond its context.** README.md's "Wir danken:" gets the nominative.
- **Some quotations are rewritten.** One is the inner one of `" a " für Bürger*innen " c "`. With
  `pair`, so were `´Das gilt für Ärzt*innen´` and `,Das gilt für Ärzt*innen des Kreises'`.
- **Names and addresses are guessed.** `für Lehrer*innen neu.pdf` becomes "für Lehrkräfte neu.pdf".
  The forms in `Ärzt*innen/Lehrer*innen.und` are skipped. With `pair`, so were those in the
  placeholders `<hier Namen der Bürger*innen eintragen>` and `[Datum][Unterschrift der Bürger:innen]`.
- **A link to a heading breaks.** `# Hilfe für Bürger*innen` is reworded, and
  `[oben](#hilfe-für-bürgerinnen)` then leads nowhere.
- **Any one-word term that ends in -e is declined like "Studierende".** A word list with the term
  `Fachleute` is accepted, and gives "Die Fachleuten kommen".
