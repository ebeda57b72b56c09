fn spellings(text: Str) -> Text { split(text).map(word => word.text).join(" ") }

test "every mark is read as the same one" {
  mark = each("*", "\\*", ":", "/", "/-")
  expect spellings("Ärzt{mark}in, Bürger{mark}innenbüro") == "Ärzt*in Bürger*innenbüro"
}

test "emphasis and punctuation stay outside of words" {
  expect spellings("*Bürger*innen* und **Lehrer*in**") == "Bürger*innen und Lehrer*in"
  expect spellings("*Lehrer* in un*glaub*lich") == "Lehrer in un glaub lich"
  expect spellings("Hinweis:Bürger*innen/Eltern") == "Hinweis Bürger*innen Eltern"
  expect spellings("Minister/Innenminister Lehrer/intern") == "Minister Innenminister Lehrer intern"
}

test "a mark joins the two forms of an article, an adjective or a pronoun" {
  expect spellings("Der/Die eine/-n *neue*r* er:sie") == "Der*Die eine*n neue*r er*sie"
  expect spellings("der/das und/oder km/h") == "der das und oder km h"
  expect split("Vom/von der in der*im").map(word => word.text) == ["Vom*von der", "in der*im"]
}

test "a word keeps its hyphens and capitals, and its other spellings are made uniform" {
  expect spellings("IT-Berater*innen- und Lehrer*in--so") == "IT-Berater*innen- und Lehrer*in so"
  expect spellings("BÜRGER*INNENBÜRO Bürger*Innen") == "BÜRGER*INNENBÜRO Bürger*Innen"
  expect spellings("Bu\u{308}r\u{ad}ger:innen") == "Bürger*innen"
  expect spellings("Lehrer/-in/-innen Lehrer*in(nen)") == "Lehrer*in(nen) Lehrer*in(nen)"
}

test "a mark that's mixed up with emphasis is noticed" {
  expect split(each("**Bürger***innen", "*Bürger*:innen", "Bürger_innen"))[0].has_odd_mark
  expect not split("**Bürger*innen**")[0].has_odd_mark
}

test "a gap is classified by its punctuation and its line breaks" {
  expect split("a **b**\r\n[c], d. e\n* f\n \ng/h - i\u{a0}j").map(word => word.gap) == [
    :paragraph,
    :space,
    :space,
    :comma,
    :sentence,
    :sentence,
    :paragraph,
    :other,
    :comma,
    :space,
  ]
}

fn without_footnotes(text: Str) -> Text {
  var rest = "", at: Size = 0
  while char_at(text, at) is some(c) {
    end = footnotes.skip_explicit(text, at)
    if end == at { rest.push_char(c) }
    at = max(end, at + c.utf8_size())
  }

  rest
}

// Digits after a quotation mark may be a footnote's number too.
fn has_word(gap: Str) -> Bool {
  rest = without_footnotes(gap)
  unquoted = unicode.split_prefix_where(rest, c => not "“”\"«»‘’'‹›".chars.has(c)).0
  rest.chars.any(c => is_word_char(c) and not c.is_digit()) or unquoted.chars.any(c => c.is_digit())
}

test "words are in order, and cover every letter outside of footnotes" (text: Text) {
  var end = 0
  for word in split(text) {
    expect word.span.start >= end and word.source == text[word.span.start..word.span.end]
    expect not has_word(text[end..word.span.start])
    expect not without_footnotes(word.footnote).chars.any(c => unicode.is_letter(c))
    end = word.end_of_footnote()
  }

  expect not has_word(text[end..])
}

test "a footnote is kept by a form, dropped from a gap, or read like any other text" {
  (text, read) = each(
    ("Ärzt*in1 so", "Ärzt*in^1 so"),
    ("Ärzt*in[^a] so", "Ärzt*in^[^a] so"),
    ("der*die Vorsitzende1", "der*die Vorsitzende^1"),
    ("„Ja“1 so“¹ so", "Ja so so"),
    ("Amt[1] Amt1", "Amt Amt1"),
    ("so.[1] so.2", "so so 2"),
    ("so [1] so 2", "so 1 so 2"),
    ("Amt[Fn. 1]", "Amt Fn 1"),
  )
  expect split(text)
      .map(word => if word.footnote.is_empty() { word.text } else { "{word.text}^{word.footnote}" })
      .join(" ")
    == read
}
