// Rewrites a whole text. Nothing here reads or writes a file.
import ./edits { Edit }
import ./markup
import ./nouns
import ./quotations
import ./shields { Shield }
import ./styles { Style }
import ./titles { Titles }
import ./word_list { WordList }
import ./words { Word }

pub data HouseRules { words: WordList, titles: Titles, style: Style, escapes_stars: Bool }

pub data Rewritten { text: List<u8> }

pub fn rewrite(text: Str, rules: HouseRules) -> Rewritten {
  var all_words = words.split(text)
  protection = find_protection(text, all_words, rules.titles)
  for edit word in all_words { word.shield = shields.strongest(protection, word.span) }

  var changes = List<Edit>()
  for word in all_words {
    if word.shield != :open { continue }
    if nouns.recognize(word, rules.words)?.recognition != :listed { continue }
    changes.push(Edit {
      span: word.span,
      text: rules.written(styles.with_symbol(word, rules.style)),
    })
  }

  Rewritten { text: edits.apply(text, changes, protection) }
}

// Returns a shield for each byte.
fn find_protection(text: Str, all_words: [Word], protected: Titles) -> List<Shield> {
  var protection = List.filled(text.size, Shield.open)
  shields.cover(edit protection, markup.find(text))
  quoted = quotations.find(text, protection)
  shields.cover(edit protection, quoted + protected.find(all_words))
  protection
}

fn HouseRules.written(self, wording: Str) -> Text {
  if @escapes_stars { edits.escape_stars(wording) } else { wording }
}
