// Tries the word list that comes with the command.
import ./document { HouseRules, Rewritten }
import ./styles { Style }
import ./titles
import ./word_list { WordList }

const list_file: [u8] = embed "../lists/words.txt"

fn run(text: Str, style: Style) -> Rewritten {
  list = word_list.parse(list_file.utf8_lossy()) catch _ { panic("the list is valid") }
  rules = HouseRules { words: list, titles: titles.parse(""), style, escapes_stars: false }
  document.rewrite(text, rules)
}

test "a neutral term isn't written where it means something else" {
  text = "den {each("Volksvertreter", "Handelsvertreter", "Zugbegleiter", "Rechtspfleger")}*innen"
  rewritten = run(text, :neutral)
  expect rewritten.text.utf8() == text and rewritten.notices.size == 1
}

// These are the only words with Leiter, Pfleger or Vertreter that get a neutral term unasked.
table Approved     | noun: Str          | singular: Str        | dative_plural: Str {
  leiter           | "Leiter"           | "Leitung"            | "Leitungen"
  schulleiter      | "Schulleiter"      | "Schulleitung"       | "Schulleitungen"
  abteilungsleiter | "Abteilungsleiter" | "Abteilungsleitung"  | "Abteilungsleitungen"
  projektleiter    | "Projektleiter"    | "Projektleitung"     | "Projektleitungen"
  pfleger          | "Pfleger"          | "Pflegekraft"        | "Pflegekräften"
  altenpfleger     | "Altenpfleger"     | "Altenpflegekraft"   | "Altenpflegekräften"
  krankenpfleger   | "Krankenpfleger"   | "Krankenpflegekraft" | "Krankenpflegekräften"
  vertreter        | "Vertreter"        | "Vertretung"         | "Vertretungen"
  stellvertreter   | "Stellvertreter"   | "Stellvertretung"    | "Stellvertretungen"
}

test "an approved word is rewritten" {
  word = each(Approved.all)
  rewritten = run("des*der {word.noun}*in, mit {word.noun}*innen", :neutral)
  expect rewritten.text.utf8() == "der {word.singular}, mit {word.dative_plural}"
}

test "any compound of one is only suggested, though it's rewritten in the other styles" {
  word = each(Approved.all)
  frame = each("Ober_", "Tier_", "IT-@", "@konferenz", "@-Treffen")
  text = "mit {fill(frame, "{word.noun}*innen")}"
  neutral = run(text, :neutral)
  expect neutral.text.utf8() == text
  expect neutral.notices.map(notice => notice.doubt.name) == ["awkward_compound"]

  expect run(text, :colon).text.utf8() == text.replace("*", ":")
  paired = if frame.starts_with("@") {
    "{word.noun}innen- und {fill(frame, word.noun)}"
  } else {
    "{fill(frame, word.noun)}innen und {fill(frame, word.noun)}n"
  }

  expect run(text, :pair).text.utf8() == "mit {paired}"
}

// An @ keeps the noun's capital, and an _ doesn't.
fn fill(frame: Str, noun: Str) -> Text { frame.replace("@", noun).replace("_", noun.lower_ascii()) }
