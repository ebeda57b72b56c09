// What holds for a whole text. Each topic has its own file, such as quotations.tests.
import ./generators { Prose, Token, written }
import ./helpers { markdown, plain }

test "text that only resembles an address or a quotation isn't passed over in silence" {
  expect plain.run("für Ärzt*innen...und so", :colon).text == "für Ärzt:innen...und so"
  expect plain.listed("Start › Ärzt*innen › Anträge", :colon)
    .contains(decisions.Doubt.unclear_quotation.message)
}

test "every old mark that's left is in a listed phrase" (prose: Prose, style: Style) {
  if style == :colon { return }
  output = markdown.run(written(prose), style)
  expect output.text.count(":") == output.notices.sum(notice => notice.phrase.count(":"))
  expect output.notices.all(notice => not notice.suggestions.is_empty())
}

// None of these has a quotation or an address around the @.
const lookalikes = [
  "@...und so",
  "so...und/oder...@",
  "@(www.amt.example)",
  "@(https://amt.example)",
  "Start › @ › so",
  "Start » @ » so",
  "so « @ « Start",
  "„offen\n\n@\n\n24\" breit",
  "‚offen\n\n@\n\nKlaus’ Rad",
]

test "a form in what only resembles protected text is rewritten or listed" {
  text = each(lookalikes).replace("@", each(Token.all).text)
  output = markdown.run(text, each(Style.pair, Style.neutral, Style.star, Style.slash))
  left = output.text.replace("https:", "").count(":")
  expect left == output.notices.sum(notice => notice.phrase.count(":"))
}

test "no text makes the rewriting panic, and one with no mark is unchanged" (
  text: Text,
  style: Style,
) {
  output = markdown.run(text, style).text
  expect output == text or text.has('*') or text.has(':') or text.has('/')
}
