// Forms in what may be the name of a host or a file, or else prose with a space missing.
import ./helpers { markdown }
import ./report
import ./samples
import ./styles { Style }

test "a form before a full stop with no space is left and listed" {
  text = "Wir danken den Lehrer*innen.und den Bürger*innen."
  rewritten = markdown.run(text, :pair)
  expect rewritten.text == "Wir danken den Lehrer*innen.und den Bürgerinnen und Bürgern."
  expect report.format("in", text, rewritten.notices).trim_end() == """
    in:1:12: den Lehrer*innen: this may be part of an address, or a space may be missing after it
      suggestion: den Lehrerinnen und Lehrern
    """
}

test "a form that starts a file's name is left and listed" {
  rewritten = markdown.run("Die Datei heißt Lehrer*innen.pdf und ist für Bürger*innen.", :colon)
  expect rewritten.text == "Die Datei heißt Lehrer*innen.pdf und ist für Bürger:innen."
  expect rewritten.doubts() == ["address"]
}

test "an address in code, a link or a URL isn't listed, and nor is one that's in the house style" {
  text = "Siehe Lehrer:innen.pdf, `Lehrer*innen.pdf`, [hier](Lehrer*innen.pdf), "
    + "https://amt.example/Lehrer*innen.html und Lehrer*innen@amt.example."
  rewritten = markdown.run(text, :colon)
  expect rewritten.text == text and rewritten.notices.is_empty()
}

const listed_phrases = [
  "den Lehrer*innen",
  "Bürger*innen",
  "mit dem*der neuen Lehrer*in",
  "mit dem Ärzt*in",
  "für Lehrer*in(nen)",
  "im Student*innenwerk",
  "ein*e Vorsitzende*r",
  "den Lehrer*innen12",
  "für lehrer*innen",
  "für Lehrer_innen",
]

const name_ends = ["und", "pdf", "tar.gz", "amt.example/a", "und/oder", "Amt.example"]

test "a name that begins with a listed noun is unchanged, and gets the usual suggestions" {
  phrase = each(listed_phrases).replace("*", each("*", "\\*", ":", "/", "/-"))
  style = each(Style.all)
  text = "{phrase}.{each(name_ends)}"
  rewritten = markdown.run(text, style)
  expect rewritten.text == text
  expect rewritten.notices.all(notice => notice.doubt.message.contains("address"))

  spaced = markdown.run("{phrase}. So", style)
  if spaced.notices.is_empty() and spaced.text == "{phrase}. So" {
    expect rewritten.notices.is_empty()
    return
  }

  [notice] = rewritten.notices else panic("just the phrase is listed")
  if spaced.notices is [usual] {
    expect notice.phrase == usual.phrase and notice.suggestions == usual.suggestions
  } else {
    [suggestion] = notice.suggestions else panic("there's one wording")
    expect spaced.text == "{phrase.replace(notice.phrase, suggestion.text)}. So"
  }
}

// Each is tried with a star in a quotation, which would be listed if it had a partner.
const other_addresses = [
  "Maler*innen.pdf",
  "jede*r.und",
  "Lehrer*innen_neu.pdf",
  "Lehrer*innen\\_neu.pdf",
  "Lehrer*innen/liste.pdf",
  "listen/Lehrer*innen.pdf",
  "listen/Lehrer*innen/Ärzt:innen.pdf",
  "/listen/Lehrer*innen.pdf",
  "www.Lehrer*innen.example",
  "https://amt.example/Lehrer*innen/Ärzt:innen",
  "Lehrer*innen.example/?a=https://b",
  "Lehrer*innen.rat@amt.example",
  "@Lehrer*innen.example",
  "`Lehrer*innen.pdf`",
  "<code>Lehrer*innen.pdf</code>",
  "<a href=Lehrer*innen.pdf>",
  "[a](Lehrer*innen.pdf)",
  "\n\n[a]: Lehrer*innen.pdf\n\n",
  "„Lehrer*innen.pdf“",
  "<q>Lehrer*innen.pdf</q>",
  "\n\n> Lehrer*innen.pdf\n\n",
]

test "an address that doesn't begin as prose is unchanged and unlisted, and its star is like one in code" {
  text = "„Ärzt*in“ {each(other_addresses).replace("*", each("*", "\\*", ":"))}"
  rewritten = markdown.run(text, each(Style.all))
  expect rewritten.text == text and rewritten.notices.is_empty()
}

test "a title isn't listed for a missing space after it" {
  text = "{samples.title}.und".replace(" über", each(" über", "[^a] über"))
  rewritten = markdown.run(text, each(Style.all))
  expect rewritten.text == text and rewritten.notices.is_empty()
}

test "a file's name isn't changed if its extension is in capitals, or has a digit" {
  text = "für Lehrer*innen.{each("PDF", "m4a")}"
  expect markdown.run(text, :pair).text == text
}

test "a file's name is unchanged for the usual extensions, wherever the name has its form" {
  extension = each("pdf", "docx", "html", "jpeg", "mp3", "m4a", "7z", "3gp", "p12")
  name = each("Lehrer*innen", "Liste_Lehrer*innen", "listen/Lehrer*innen-2027")
  file = "{name}.{each(extension, extension.upper_ascii())}"
  text = each("für @", "für @.", "(@), so", "für *@*!").replace("@", file)
  rewritten = markdown.run(text, each(Style.all))
  expect rewritten.text == text
  expect rewritten.notices.size == if name == "Lehrer*innen" { 1 } else { 0 }
}

// Taking every full stop for part of a name would pass the tests above.
test "a sentence, a footnote or an abbreviation after the full stop is no extension" {
  text = each("@.Und", "@.12", "@.12Die", "@.EU-Recht", "@.AUSSERDEM", "z.B.IT-@", "Nr.3a/@")
    .replace("@", "Lehrer*innen")
  rewritten = markdown.run(text, :colon)
  expect rewritten.text == text.replace("*", ":") and rewritten.notices.is_empty()
}

test "a bracket, an apostrophe or a dash doesn't end an address" {
  address = "https://amt.example/{each("suche?filter[q]=", "Girls'Day/", "Hilfe–")}Kolleg*innen"
  rewritten =
    markdown.run("Siehe {address} für Lehrer*innen. [Hilfe für Lehrer*innen]({address})", :mixed)
  expect rewritten.text == "Siehe {address} für Lehrkräfte. [Hilfe für Lehrkräfte]({address})"
  expect rewritten.notices.is_empty()
}

test "a file's name with a number in brackets is left and listed" {
  text = "Öffnen Sie Kolleg:innen[1].pdf jetzt."
  rewritten = markdown.run(text, :pair)
  expect rewritten.text == text
  expect rewritten.notices == markdown.run(text.replace("[1]", ""), :pair).notices
}

// Each may stand within an address, and also ends a word in prose.
const joints = [
  "[q]", "[]", "[a][b]", "[a[1]]", "[", "]", "\\[q\\]", "[^1]", "[Ärzt:in]", "'", "’", "‘", "´",
  "-s'-", "–", "—", "‑", "-–-",
]

test "no joint ends any kind of address, and the prose around it is rewritten" {
  address = each(
    "https://amt.example/a@b/Lehrer*innen",
    "https://amt.example/a@Lehrer*innen@b=Ärzt:in",
    "amt.example/a@Lehrer*innen",
    "listen/Lehrer*innen@neu.pdf",
    "/listen@neu/Lehrer*innen",
    "post.amt@Lehrer*innen",
  ).replace("@", each(joints))
  kept = each("@", "(@),", "*@*.", "[@](a)", "[@][zwei Ärzt*innen]", "„@“").replace("@", address)

  // To Markdown, a link's text starts at the last bracket that's still open, and that text is
  // prose.
  if kept.starts_with("[") and address.count("[") > address.count("]") { return }
  rewritten = markdown.run("Ärzt/in {kept} Ärzt/in", :colon)
  expect rewritten.text == "Ärzt:in {kept} Ärzt:in" and rewritten.notices.is_empty()
}

test "a name that begins with a listed noun and a joint is listed as with a full stop" {
  text = "für Lehrer*innen{each("[1]", "[1][2]", "[neu]", "–2027", "'s", "[^1]")}.pdf"
  style = each(Style.all)
  rewritten = markdown.run(text, style)
  expect rewritten.text == text
  expect rewritten.notices == markdown.run("für Lehrer*innen.pdf", style).notices
}

// Running on to the next space would pass the tests above.
test "a link's text is still rewritten next to an address, and so is prose with joints" {
  text = each(
    "amt.example:[@](a)",
    "amt.example,[für @][a]",
    "Siehe[@](https://amt.example)",
    "[@][amt.example]",
    "[Hilfe–@](amt.example)",
    "@[amt.example]",
    "@[^vgl.amt]",
    "@–https://amt.example",
    "@—www.amt.example",
    "@[1].Und",
    "geht's–@[1]",
    "'amt.example', @",
    "‚amt.example‘1 @",
    "https://amt.example/?q='a' @",
    "https://amt.example – @",
    "|amt.example|–|@|",
  )
  rewritten = markdown.run(text.replace("@", "Ärzt*innen"), :colon)
  expect rewritten.text == text.replace("@", "Ärzt:innen") and rewritten.notices.is_empty()
}
