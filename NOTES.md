# Notes

## Open questions about the spec
- The spec names no markup language. The input is read as Markdown, which plain text fits too.
- "A star within a recognized word never opens emphasis" could be about reading or about writing,
  so it's taken as both, and a star that the command writes is escaped as `\*`. That clashes with
  leaving quotations, titles and uncertain phrases unchanged. There the text wins: the star stays
  bare, and is listed.
- The spec doesn't say how a legal title is known to be protected. The user supplies a list.

## What must always hold
1. A quotation or a protected legal title comes out exactly as it went in.
2. A phrase isn't changed if its case or number is open and the choice would affect its spelling.
3. A phrase that's left for review is listed, with a wording for each way of reading it.
4. A star within a recognized word never opens emphasis, and real emphasis is never damaged.
5. Nothing changes but the words of the phrases that are rewritten.
