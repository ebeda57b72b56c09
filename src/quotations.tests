fn stretches(text: Str) -> Text {
  find(text, words.split(text), List.filled(text.size, Shield.open))
    .map(next => "{next.shield.name}({text[next.span.start..next.span.end]})")
    .join(" ")
}

test "every usual pair of marks makes a quotation" {
  (open, close) = each(
    ("„", "“"),
    ("„", "\""),
    ("„", "”"),
    ("“", "”"),
    ("\"", "\""),
    (",,", "\""),
    ("»", "«"),
    ("«", "»"),
    ("‚", "‘"),
    ("‘", "’"),
    ("'", "'"),
    ("›", "‹"),
    ("‹", "›"),
    ("&bdquo;", "&ldquo;"),
    ("&ldquo;", "&rdquo;"),
    ("&quot;", "&quot;"),
    ("&sbquo;", "&lsquo;"),
    ("&apos;", "&rsquo;"),
    ("&raquo;", "&laquo;"),
    ("&rsaquo;", "&lsaquo;"),
    ("&#8222;", "&#x201C;"),
  )
  quotation = "{open}{each("b", "b.", "*b*", "(b)", " b ", "… b", "geht's b", "b\nc")}{close}"
  (before, after) = each(("a ", " c"), ("", ""), ("(*", "*)."), ("a:", ", c"))
  expect stretches("{before}{quotation}{after} {quotation}")
    == "quoted({quotation}) quoted({quotation})"
}

test "quotations nest" {
  expect stretches("„a \"b\" c“ d") == "quoted(\"b\") quoted(„a \"b\" c“)"
  expect stretches("„a ‚b‘ c“ d") == "quoted(‚b‘) quoted(„a ‚b‘ c“)"
}

test "a quotation may have several paragraphs" {
  expect stretches("„a\n\nb“ c") == "quoted(„a\n\nb“)"
  expect stretches("\"a\n\nb\" c") == "doubtful(\"a\n\nb\")"
  expect stretches("„a\n\n„b“ c") == "quoted(„b“) doubtful(„a\n)"
}

test "apostrophes and inch signs don't start or cut short a quotation" {
  expect stretches("Klaus' 24\" geht’s") == ""
  expect stretches("\"a 24\" b\" c") == "quoted(\"a 24\") doubtful( b\")"
  expect stretches("'a'\n\nKlaus' b") == "quoted('a')"
}

test "an inch sign doesn't cut short a quotation whose end follows punctuation, or is in a later paragraph" {
  expect stretches("„24\" a (b)“") == "quoted(„24\") doubtful( a (b)) doubtful(“)"
  expect stretches("„24\" a\n\nb“ c") == "quoted(„24\") doubtful( a\n\nb“)"
  expect stretches("‚Klaus’ a\n\nb‘ c") == "quoted(‚Klaus’) doubtful( a\n\nb‘)"
}

test "a quotation may start with an ellipsis" {
  expect stretches("Ja.\"... a\" b") == "quoted(\"... a\")"
  expect stretches("„a \"... b\" c“") == "quoted(\"... b\") quoted(„a \"... b\" c“)"
}

test "a mark in code doesn't count" {
  expect find("\"a\"", [], [:markup, :open, :markup]).is_empty()
  expect find("\"a\"", [], [:markup, :open, :open]) == [stretch(0, 3, :doubtful)]
}

test "an entity for anything else, or a broken one, is no quotation mark" {
  expect stretches("a &amp; &quot b &#; &#x; &#99999999999999999999; &#xD800; geht&#39;s &") == ""
}
