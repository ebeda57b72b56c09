# Notes

## What must always hold
1. A quotation, a protected legal title, an address or a file's name comes out exactly as it went
   in, whatever footnotes it carries and whatever a sheet says.
2. A phrase isn't changed if its case or number is open and the choice would affect its spelling,
   unless the editor has ticked a box for it.
3. Every uncertain phrase without a used tick is left and listed, with a wording for each way of
   reading it.
4. A star within a recognized word never opens emphasis, and real emphasis is never damaged, not
   even by a sheet. A star in text that has to stay unchanged does stay bare, and is listed if
   Markdown could pair it with another.
5. Nothing changes but the words of the phrases that are rewritten or ticked. A tick changes only
   the phrase whose context it names, and an own wording also replaces what's between that phrase's
   words.
6. A heading and the lines around it are worded and listed as if blank lines were between them, so
   neither changes a word of the other. Rule 1 comes first, so a heading doesn't end a quotation.
7. A footnote's number never changes how a noun is worded, and is never lost or repeated.
8. A fresh sheet with no ticks gives the same text, list and exit code as no sheet.
9. The mixed style has no wording of its own. Whatever the neutral style rewrites, it rewrites to
   the same words, and its paired words are spelled exactly as the pair style spells them.

## Other rules
These are the rules that neither SPEC.md nor README.md gives.

### Words and marks
- The marks that are read are `*`, `\*`, `:`, `/` and `/-`. A noun with an underscore, with emphasis
  marks at its mark, or with no capital letter is listed.
- "Lehrer\*in(nen)" and "Lehrer/-in/-innen" have an open number, and a symbol style writes both
  with "(nen)". They're listed if that could damage emphasis, as in "\*Lehrer:in\*nen".
- A footnote's number may also follow a noun's closing stars, a marked article or pronoun, or the
  noun of "der\*die Vorsitzende". It ends a phrase, so "jede\*r1 Lehrer\*in" isn't reworded. A comma
  with no space between two footnotes, as in "¹,²", belongs to them. Digits within a compound or
  after its hyphen belong to the compound. The list leaves a footnote's number out.

### Case and number
- The case comes from the noun's spelling, its determiner and adjectives, and a preposition right
  before them. "und" settles nothing, and a bare "Bürger\*innen" is open even at the start of a
  sentence. A number other than 1 doesn't belong to a singular.
- A masculine in the nominative shows no case before a mark, so "Ärzte/innen", "Kunde/in" and
  "Beamter/in" are read as "Ärzt/innen", "Kund/in" and "Beamt/in" are. Any other ending counts, as
  in "Ärzten/innen".
- After a comma, and perhaps a preposition, "die", "dem" or "den" may be a relative pronoun, unless
  the clause ends in an infinitive with "zu". One with a mark, before a singular, only may be in the
  nominative or after a word such as "jemand" or "jede\*r".
- "aus", "an" and "auf" settle no case if "von" or "vom" is two to four words before them in the
  same clause, as in "vom ersten Tag an". Nor does "nach" where it may follow its own noun, as in
  "dem Gesetz nach".
- A word that may be a verb settles nothing if the words before it could open a sentence by
  themselves, as in "Mit 67 gehen Lehrer\*innen", and so also in "Mit 20 klugen Lehrer\*innen".
- A present participle after the noun leaves its case open, even past a footnote, markup or any
  number. So "für Bürger\*innen¹ geltende Regeln" is listed.

### Wordings
- A pair has the feminine first. Plurals are joined by "und", and so are singulars after any form of
  "jede" or "kein", in suggestions too, even with no noun. Other singulars are joined by "oder".
- "Bürger\*innenbüro" becomes "Bürgerinnen- und Bürgerbüro". Such a compound is listed if the
  masculine's plural ends in -e or -s, apart from "Ärzte", since there's no "Anwältebüro".
- A symbol style keeps the author's spelling around a mark, and adds the missing gender to an
  article or an adjective, as in "mit dem:der Ärzt:in" for "mit dem Ärzt\*in".
- Emphasis stays where it is, so the whole second half of a pair goes inside the noun's emphasis.
- A rewritten word loses its soft hyphens, and is written in Unicode's composed form.

### What's listed
- A phrase that's already spelled as every suggestion would spell it isn't listed.
- A marked pronoun or article with no noun gets the symbol, and is listed in the other styles. An
  adjective with no noun is always listed, and so is such an article if it has a slash.
- The pair, neutral and mixed styles list a noun whose article or adjective may be out of reach, or
  that follows "geehrte(r)" or two articles with no mark, as in "der oder die Lehrer\*in". They list
  a compound that has two marks, ends in -schaft or -tum or is split by markup, and "Haus- und
  Zahnärzt\*innen". A symbol style gives such a noun its symbol.
- Those three styles also list a singular with no article after another marked noun and a
  conjunction, since the two may share one. A conjunction is "und", "oder", "sowie", "bzw." or
  "resp.", or several of them, perhaps with "auch", "aber", "ggf." or "evtl." after it. Those full
  stops end no sentence.
- A singular that would get a neutral term is listed before a relative pronoun.
- In the mixed style, "Student\*in(nen)" only lacks a term in the singular, so it's listed with a
  pair for that and the term for the plural. The reason is its open number, unless it's a compound
  whose term is only suggested.

### Quotations
- Double, single and angle quotation marks all count, also as entities such as `&bdquo;`, or typed
  as `,,`, `>>` and `<<`. One that's never closed protects the rest of its paragraph. One that was
  never opened protects the start, unless it could be an inch sign or a genitive's apostrophe. The
  forms there are listed.
- The forms in a quotation of several paragraphs are listed if its marks are straight or spaced, or
  the last could be an inch sign or an apostrophe. So are those in "Start › Lehrer\*innen ›
  Anträge".
- Forms between a quotation's end and a later mark that could be its real end are listed. That mark
  has to be in the same paragraph, unless the first could be an inch sign or a genitive's
  apostrophe.

### Markup and addresses
- Indented text is prose, and not code. Code in backticks and tags don't run into or out of a
  heading. The forms after a code fence or a comment that's never closed are listed.
- A name with a capital in angle brackets is a placeholder, and so prose, unless it has an attribute
  or is a common tag, such as `<BR>`.
- A link's definition stays as it is. A form in a link such as "[Bürger\*innen]", whose text is also
  its name, is left and listed.
- The name of a host or a file has two small letters right after a full stop, or ends in an
  extension of two to four characters, such as ".PDF" or ".m4a". "Lehrer\*innen.Und" is prose.
- An address in brackets, or one that begins with "www." or "http", doesn't take in the word before
  its bracket or dash. So "Kund\*innen–www.amt.example" begins with prose.
- The noun that begins a listed address may be a compound, or have an unusual mark, no capital or a
  plain footnote, as in "Lehrer\*innen1.und". With a raised digit there, it's prose. An address in a
  quotation or a title, or right after an "@", isn't listed.

### Sheets
- A context leaves out the text's byte order mark. Its characters are counted as a column's are, and
  a no-break space counts as white space, also in a blank line.
- Only phrases that would be listed without choices are matched with entries. An entry with no tick
  counts among those with the same context, and is never reported. Unused ticks are reported after
  the list, in the sheet's order.
- A sheet's style may come after blank and `#` lines. No other line may be indented, and a box needs
  a space before its wording. An empty box with no tick is ignored.
- A star or an underscore may belong to emphasis if its word has an unusual mark and it has a
  partner, as in "\*\*Ärzt\*\*innen", but never the one in "Lehrer\_innen". Within a single star's
  emphasis, so may the star of an adjective with no noun, and any star if that emphasis is never
  closed. So "\*Lehrer\*innen" has only `keep`, as do the later phrases with a bare star in its
  paragraph. A phrase also has only `keep` if a suggestion could damage emphasis. All of that holds
  with `--plain` too.
- An own wording's spaces have to be plain ones. It's written and carried over as it's typed, apart
  from the spaces around it and, in the text, its stars' backslashes. One that could start a list
  within emphasis is unused, as "1. Klassen" is at the start of a line.
- A line break between a phrase's words isn't markup, so an own wording replaces it. Anything there
  but white space and ordinary punctuation is, and so are a list's dash and a footnote's number.
