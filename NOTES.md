# Notes

## What must always hold
1. A quotation, a protected legal title, an address or a file's name comes out exactly as it went
   in, whatever footnotes it carries and whatever a sheet says.
2. A phrase isn't changed if its case or number is open and the choice would affect its spelling,
   unless the editor has ticked a box for it.
3. Every uncertain phrase without a used tick is left and listed, with a wording for each way of
   reading it.
4. A star within a recognized word never opens emphasis, and real emphasis is never damaged, not
   even by a sheet.
5. Nothing changes but the words of the phrases that are rewritten or ticked. A tick changes only
   the phrase whose context it names, and an own wording also replaces what's between that phrase's
   words.
6. A heading and the lines around it are worded and listed as if blank lines were between them, so
   neither changes a word of the other. Rule 1 comes first, so a heading doesn't end a quotation.
7. A footnote's number never changes how a noun is worded, and is never lost or repeated.
8. A fresh sheet with no ticks gives the same text, list and exit code as no sheet.
9. The mixed style has no wording of its own. Whatever the neutral style rewrites, it rewrites to
   the same words, and its paired words are spelled exactly as the pair style spells them.

## Other rules
- A star that the command writes is escaped. One in text that has to stay unchanged stays bare,
  despite rule 4, and is listed if Markdown could pair it with another.
- In the neutral style, a noun with no neutral term is left and listed, with paired words as the
  suggestion.
- In the mixed style, a phrase that lacks a term is rewritten or listed as in the pair style, and
  any other as in the neutral style. "Student\*in(nen)" only lacks one in the singular, so it's
  listed with a pair for that and the term for the plural. The reason is its open number, unless
  it's a compound whose term is only suggested.
- The marks that are read are `*`, `\*`, `:`, `/` and `/-`. A noun with an underscore, with emphasis
  marks at its mark, or with no capital letter is listed. "BürgerInnen" and "Lehrer/Lehrerin" aren't
  read as inclusive forms.
- A footnote's number may also follow a noun's closing stars, a marked article or pronoun, or the
  noun of "der\*die Vorsitzende". It ends a phrase, so "jede\*r1 Lehrer\*in" isn't reworded. Digits
  within a compound or after its hyphen belong to it. The list leaves the number out.
- A phrase is read as if it had no footnote's number, so "für Bürger\*innen¹ geltende Regeln" is
  listed. That also goes for markup or any number before the participle. "Lehrer\*innen1.und" is
  listed as a possible address, but not if its digit is raised.
- A comma with no space between two footnotes, as in "¹,²", belongs to them.
- A word that looks like an inclusive form but isn't in the word list is listed, with a guess.
- A phrase that's already spelled as every suggestion would spell it isn't listed.
- The case comes from the noun's spelling, its determiner and adjectives, and a preposition right
  before them. Verbs, word order and "und" settle nothing, so a bare "Bürger\*innen" is open even at
  the start of a sentence. A number other than 1 doesn't belong to a singular.
- A masculine in the nominative shows no case before a mark, so "Ärzte/innen", "Kunde/in" and
  "Beamter/in" are read as "Ärzt/innen", "Kund/in" and "Beamt/in" are. Any other ending counts, as
  in "Ärzten/innen".
- After a comma, and perhaps a preposition, "die", "dem" or "den" may be a relative pronoun, unless
  the clause ends in an infinitive with "zu". One with a mark, before a singular, only may be in the
  nominative or after a word such as "jemand" or "jede\*r".
- "aus", "an" and "auf" settle no case if "von" or "vom" is two to four words before them in the
  same clause, as in "vom ersten Tag an". Nor does "nach" where it may follow its own noun, as in
  "dem Gesetz nach".
- After "an die" or "um die" and a number, a plural's case is always open.
- A word that may be a verb settles nothing if the words before it could open a sentence by
  themselves, as in "Mit 67 gehen Lehrer\*innen", and so also in "Mit 20 klugen Lehrer\*innen".
- "Lehrer\*in(nen)" and "Lehrer/-in/-innen" have an open number, and a symbol style writes both
  with "(nen)". They're listed if that could damage emphasis, as in "\*Lehrer:in\*nen".
- A pair has the feminine first. Plurals are joined by "und", and so are singulars after any form of
  "jede" or "kein", in suggestions too, even with no noun. Other singulars are joined by "oder".
- "Bürger\*innenbüro" becomes "Bürgerinnen- und Bürgerbüro". Such a compound is listed if the
  masculine's plural ends in -e or -s, apart from "Ärzte", since there's no "Anwältebüro".
- A symbol style keeps the author's spelling around a mark, and adds the missing gender to an
  article or an adjective, as in "mit dem:der Ärzt:in" for "mit dem Ärzt\*in".
- A marked pronoun or article with no noun gets the symbol, and is listed in the other styles. An
  adjective with no noun is always listed, and so is such an article if it has a slash.
- The pair, neutral and mixed styles list a noun whose article or adjective may be out of reach, a
  compound that has two marks, ends in -schaft or -tum or is split by markup, and "Haus- und
  Zahnärzt\*innen". A singular that would get a neutral term is also listed before a relative
  pronoun.
- They list a singular with no article after another marked noun and a conjunction, since the two
  may share one. A conjunction is "und", "oder", "sowie", "bzw." or "resp.", or several of them,
  perhaps with "auch", "aber", "ggf." or "evtl." after it. Those full stops end no sentence.
- After two articles with no mark, as in "der oder die Lehrer\*in", or after "geehrte(r)", the noun
  gets the symbol, and is listed in the other styles.
- Emphasis stays where it is, so the whole second half of a pair goes inside the noun's emphasis.
- Double, single and angle quotation marks all count, also as entities such as `&bdquo;`, or typed
  as `,,`, `>>` and `<<`. One that's never closed protects the rest of its paragraph. One that was
  never opened protects the start, unless it could be an inch sign or a genitive's apostrophe. The
  forms there are listed.
- So are those in a quotation of several paragraphs if its marks are straight or spaced, or the last
  could be an inch sign or an apostrophe. So are those in "Start › Lehrer\*innen › Anträge", and
  those after a code fence or a comment that's never closed.
- Forms between a quotation's end and a later mark that could be its real end are listed. That mark
  has to be in the same paragraph, unless the first could be an inch sign or a genitive's
  apostrophe.
- The names of links and footnotes, and a link's definition, stay as they are. A form in a link such
  as "[Bürger\*innen]", whose text is also its name, is left and listed.
- The name of a host or a file has two small letters right after a full stop, or ends in an
  extension of two to four characters, such as ".PDF" or ".m4a". "Lehrer\*innen.Und" is prose.
- An address in brackets, or one that begins with "www." or "http", doesn't take in the word before
  its bracket or dash. So "Kund\*innen–www.amt.example" begins with prose.
- The noun that begins a listed address may be a compound, or have an unusual mark or no capital. An
  address in a quotation or a title, or right after an "@", isn't listed.
- A name with a capital in angle brackets is a placeholder, and so prose, unless it has an attribute
  or is a common tag, such as `<BR>`.
- Indented text is prose, and not code. Code in backticks and tags don't run into or out of a
  heading.
- A rewritten word loses its soft hyphens, and is written in Unicode's composed form.
- A context leaves out the text's byte order mark. Its characters are counted as a column's are, and
  a no-break space counts as white space, also in a blank line.
- Only phrases that would be listed without choices are matched with entries. An entry with no tick
  counts among those with the same context, and is never reported.
- A sheet's style may come after blank and `#` lines. No other line may be indented, and a box needs
  a space before its wording. An empty box with no tick is ignored.
- A star or an underscore may belong to emphasis if its word has an unusual mark and it has a
  partner, as in "\*\*Ärzt\*\*innen", but never the one in "Lehrer\_innen". Within a single star's
  emphasis, so may the star of an adjective with no noun, and any star if that emphasis is never
  closed. A phrase also has only `keep` if a suggestion could damage emphasis. `--plain` changes
  none of that.
- A star that nothing else closes is the editor's emphasis. So "\*Lehrer\*innen" has only `keep`, as
  do the later phrases with a bare star in its paragraph.
- An own wording is unused if it could damage emphasis, even if it has only allowed characters, as
  "1. Klassen" could at the start of a line.
- A line break between a phrase's words isn't markup, so an own wording replaces it. Anything there
  but white space and ordinary punctuation is, and so are a list's dash and a footnote's number.
- An own wording's spaces have to be plain ones. It's written and carried over as it's typed, apart
  from the spaces around it and, in the text, its stars' backslashes.
- Unused ticks are reported after the list, in the sheet's order.
