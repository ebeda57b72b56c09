// Rewrites a whole text. Nothing here reads or writes a file.
import ./edits { Edit }
import ./markup
import ./nouns
import ./quotations
import ./shields { Shield }
import ./styles { Style }
import ./word_list { WordList }
import ./words

pub data HouseRules { words: WordList, style: Style, escapes_stars: Bool }

pub data Rewritten { text: List<u8> }

pub fn rewrite(text: Str, rules: HouseRules) -> Rewritten {
  protection = find_protection(text)
  var changes = List<Edit>()
  for word in words.split(text) {
    if shields.strongest(protection, word.span) != :open { continue }
    if nouns.recognize(word, rules.words)?.recognition != :listed { continue }
    changes.push(Edit {
      span: word.span,
      text: rules.written(styles.with_symbol(word, rules.style)),
    })
  }

  Rewritten { text: edits.apply(text, changes, protection) }
}

// Returns a shield for each byte.
fn find_protection(text: Str) -> List<Shield> {
  var protection = List.filled(text.size, Shield.open)
  shields.cover(edit protection, markup.find(text))
  quoted = quotations.find(text, protection)
  shields.cover(edit protection, quoted)
  protection
}

fn HouseRules.written(self, wording: Str) -> Text {
  if @escapes_stars { edits.escape_stars(wording) } else { wording }
}
