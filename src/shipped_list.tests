// Tries the word list that comes with the command.
import ./document { HouseRules, Rewritten }
import ./styles { Style }
import ./titles
import ./word_list { WordList }

const list_file: [u8] = embed "../lists/words.txt"

fn run(text: Str, style: Style) -> Rewritten {
  list = word_list.parse(list_file.utf8_lossy()) catch _ { panic("the list is valid") }
  rules = HouseRules { words: list, titles: titles.parse(""), style, escapes_stars: false }
  document.rewrite(text, rules)
}

test "a neutral term isn't written where it means something else" {
  text = "den {each("Volksvertreter", "Handelsvertreter", "Zugbegleiter", "Rechtspfleger")}*innen"
  rewritten = run(text, :neutral)
  expect rewritten.text.utf8() == text and rewritten.notices.size == 1
}
