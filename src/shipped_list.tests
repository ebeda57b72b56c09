// Tries the word list that comes with the command.
import ./helpers { Setup }

const list_file: [u8] = embed "../lists/words.txt"
const shipped = Setup { words: list_file.utf8_lossy(), escapes_stars: false }

expect shipped.rules(:pair).words.find("bürger") is not none

test "a neutral term isn't written where it means something else" {
  text = "den {each("Volksvertreter", "Handelsvertreter", "Zugbegleiter", "Rechtspfleger")}*innen"
  rewritten = shipped.run(text, :neutral)
  expect rewritten.text == text and rewritten.notices.size == 1
}

// These are the only words with Leiter, Pfleger or Vertreter that get a neutral term unasked.
table Approved     | noun: Str          | singular: Str        | dative_plural: Str {
  leiter           | "Leiter"           | "Leitung"            | "Leitungen"
  schulleiter      | "Schulleiter"      | "Schulleitung"       | "Schulleitungen"
  abteilungsleiter | "Abteilungsleiter" | "Abteilungsleitung"  | "Abteilungsleitungen"
  projektleiter    | "Projektleiter"    | "Projektleitung"     | "Projektleitungen"
  pfleger          | "Pfleger"          | "Pflegekraft"        | "Pflegekräften"
  altenpfleger     | "Altenpfleger"     | "Altenpflegekraft"   | "Altenpflegekräften"
  krankenpfleger   | "Krankenpfleger"   | "Krankenpflegekraft" | "Krankenpflegekräften"
  vertreter        | "Vertreter"        | "Vertretung"         | "Vertretungen"
  stellvertreter   | "Stellvertreter"   | "Stellvertretung"    | "Stellvertretungen"
}

test "an approved word is rewritten" {
  word = each(Approved.all)
  rewritten = shipped.run("des*der {word.noun}*in, mit {word.noun}*innen", :neutral)
  expect rewritten.text == "der {word.singular}, mit {word.dative_plural}"
}

test "any compound of one is only suggested, though it's rewritten in the other styles" {
  word = each(Approved.all)
  frame = each("Ober_", "Tier_", "IT-@", "@konferenz", "@-Treffen")
  text = "mit {fill(frame, "{word.noun}*innen")}"
  neutral = shipped.run(text, :neutral)
  expect neutral.text == text
  expect neutral.doubts() == ["awkward_compound"]

  expect shipped.run(text, :colon).text == text.replace("*", ":")
  paired = if frame.starts_with("@") {
    "{word.noun}innen- und {fill(frame, word.noun)}"
  } else {
    "{fill(frame, word.noun)}innen und {fill(frame, word.noun)}n"
  }

  expect shipped.run(text, :pair).text == "mit {paired}"
}

// An @ keeps the noun's capital, and an _ doesn't.
fn fill(frame: Str, noun: Str) -> Text { frame.replace("@", noun).replace("_", noun.lower_ascii()) }
