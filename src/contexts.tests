// Takes a text that has braces around its phrase.
fn context_in(marked: Str) -> Text {
  (before, some(rest)) = marked.cut('{') else panic("there's an opening brace")
  (phrase, some(after)) = rest.cut('}') else panic("there's a closing brace")
  text = "{before}{phrase}{after}"
  find_sentences(text).context(Span { start: before.size, end: before.size + phrase.size })
}

test "a context is the phrase's sentence, on one line" {
  expect context_in("Guten Morgen.  Wir\thelfen **\{den\r\n  Ärzt*innen}**1\u{a0}heute!\nDanke.")
    == "Wir helfen **\{den Ärzt*innen}**1 heute!"
  expect context_in("\u{feff}\{Ärzt*innen}") == "\{Ärzt*innen}"
}

test "a sentence ends after five letters, before white space" {
  end = "{each("Grüße", "Ärzt*innen")}{each(".", "!", "?")}"
  space = each(" ", "\n", "\r\n", "\u{a0}")
  expect context_in("a {end}{space}b \{c} {end}{space}d") == "b \{c} {end}"
  expect context_in("\{Ärzt*innen}. So") == "\{Ärzt*innen}."
}

test "a sentence goes on after a full stop that lacks five letters or a space, and after a line's end" {
  other =
    each("März. ", "12345. ", "innen1. ", "innen*. ", "innen.“ ", "innen.", "innen... ", "innen: ")
  expect context_in("a {other}\{b} {other}c") == "a {other}\{b} {other}c"
  expect context_in("- a\n- \{b}\n#c\n    # d") == "- a - \{b} #c # d"
}

test "a sentence ends at a blank line, and before and after a heading" {
  end = each("\n\n", "\r\n \t\r\n", "\n\u{a0}\n", "\n# Titel\n", "\r\n   ######\tTitel\r\n")
  expect context_in("a{end}b \{c} d{end}e") == "b \{c} d"
  expect context_in("{each("", "\u{feff}", "a\n")}## b \{c}\nd") == "## b \{c}"
}

test "a context's side is cut after its white space is collapsed, and then trimmed" {
  (full, nearly) = ("ä".repeat(199), "ä".repeat(198))
  expect context_in("x{full} \n \{a} \n {full}x") == "{full} \{a} {full}"
  expect context_in("x  {nearly} \{a} {nearly}  x") == "{nearly} \{a} {nearly}"
}

const pieces = [
  "Grüße",
  "so",
  "1",
  ".",
  "?",
  " ",
  "  ",
  "\n",
  "\r\n",
  "\u{a0}",
  "# ",
  "Donaudampfschifffahrt ",
]

type Piece = Int where 0 <= it < pieces.size

// This follows README.md's words. It puts a bar at each sentence's end, and then cuts the text up.
fn slow_context(marked: Str) -> Text {
  lines = marked.split('\n').map(line => {
    hashes = line.trim_start_chars(" ")
    title = hashes.trim_start_chars("#")
    is_title = line.size - hashes.size <= 3 and hashes != title and title.starts_with(" ")
    if is_title or unicode.trim(line) == "" { "|{line}|" } else { "{line}" }
  })

  chars = "{lines.join(" ").replace("\r", " ").replace("\u{a0}", " ")} ".char_list()
  var barred = ""
  for i, c in chars {
    if c == ' ' and barred.ends_with(" ") { continue }
    barred.push_char(c)
    letters = chars[..i]
      .filter(other => other != '}')
      .last_items(5)
      .count(other => unicode.is_letter(other))
    if c is '.' | '?' and letters == 5 and chars[i + 1] == ' ' { barred.push('|') }
  }

  sentence = barred.split('|').first_where(part => part.has('{')) else panic("it has the phrase")
  (before, some(after)) = sentence.cut_text("\{Ärzte}") else panic("it has the phrase")
  left = before[before.first_chars(max(before.char_count() - 200, 0)).size..]
  "{left.trim_start()}\{Ärzte}{after.first_chars(200).trim_end()}"
}

test "contexts agree with a slow model" (before: List<Piece>, after: List<Piece>, padding: u8) {
  left = before.map(piece => pieces[piece]).join("")
  right = after.map(piece => pieces[piece]).join("")
  filler = "ö".repeat(padding)
  text = "{left}{filler} \{Ärzte}{filler}{right}"
  expect context_in(text) == slow_context(text)
}
