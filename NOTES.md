# Notes

## Open questions about the spec
- Should the end of a heading also end a quotation's paragraph? Rule 6 suggests so, but quotations
  and titles are to keep their protection, and their stars are to stay listed. So for these a heading
  is an ordinary line, and a blank line after it can still matter: a quotation that's open at its
  end protects the lines under it, and a quoted star is listed if its only partner is across it.

## What must always hold
1. A quotation or a protected legal title comes out exactly as it went in.
2. A phrase isn't changed if its case or number is open and the choice would affect its spelling.
3. A phrase that's left for review is listed, with a wording for each way of reading it.
4. A star within a recognized word never opens emphasis, and real emphasis is never damaged.
5. Nothing changes but the words of the phrases that are rewritten.
6. A phrase is worded or listed the same whether or not a blank line follows the heading above it.
   Rule 1 comes first, as the open question says.
7. No word of a heading changes because of the line under it.

## Other rules
- A star that the command writes is escaped. One in text that has to stay unchanged stays bare,
  despite rule 4, and is listed if Markdown could pair it with another.
- In the neutral style, a noun with no neutral term is left and listed, with paired words as the
  suggestion.
- The marks that are read are `*`, `\*`, `:`, `/` and `/-`. A noun with an underscore, with emphasis
  marks at its mark, or with no capital letter is listed. "BürgerInnen" and "Lehrer/Lehrerin" aren't
  read as inclusive forms.
- A word that looks like an inclusive form but isn't in the word list is listed, with a guess.
- A phrase that's already spelled as every suggestion would spell it isn't listed.
- The case comes from the noun's spelling, its determiner and adjectives, and a preposition right
  before them. Verbs, word order and "und" settle nothing, so a bare "Bürger\*innen" is open even at
  the start of a sentence. After a comma, "die" or "den" may be a relative pronoun.
- "Lehrer\*in(nen)" and "Lehrer/-in/-innen" have an open number, and a symbol style writes both
  with "(nen)".
- A pair has the feminine first. Plurals are joined by "und", and so are singulars after any form of
  "jede" or "kein", in suggestions too. Other singulars are joined by "oder". With no noun, the
  suggestions are "keine und keiner" but "jede oder jeder".
- "Bürger\*innenbüro" becomes "Bürgerinnen- und Bürgerbüro".
- A symbol style keeps the author's spelling around a mark, and adds the missing gender to an
  article or an adjective, as in "mit dem:der Ärzt:in" for "mit dem Ärzt\*in".
- A marked pronoun or article with no noun gets the symbol, and is listed in the other styles. An
  adjective with no noun is always listed, and so is such an article if it has a slash.
- The pair and neutral styles list a noun whose article or adjective may be out of reach, a compound
  that has two marks, ends in -schaft or -tum or is split by emphasis, and "Haus- und
  Zahnärzt\*innen". The neutral style also lists a singular before a relative pronoun.
- Emphasis stays where it is, so the whole second half of a pair goes inside the noun's emphasis.
- Double, single and angle quotation marks all count. One that's never closed protects the rest of
  its paragraph, and the forms there are listed. So are those between straight or spaced marks that
  are in different paragraphs, and those after a code fence that's never closed.
- Indented text is prose, and not code. Code in backticks and tags don't go past a heading's end.
- A rewritten word loses its soft hyphens, and is written in Unicode's composed form.
