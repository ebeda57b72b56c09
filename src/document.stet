// Rewrites a whole text. Nothing here reads or writes a file.
import ./edits { Edit }
import ./nouns
import ./styles { Style }
import ./word_list { WordList }
import ./words

pub data HouseRules { words: WordList, style: Style, escapes_stars: Bool }

pub data Rewritten { text: List<u8> }

pub fn rewrite(text: Str, rules: HouseRules) -> Rewritten {
  var changes = List<Edit>()
  for word in words.split(text) {
    if nouns.recognize(word, rules.words)?.recognition != :listed { continue }
    changes.push(Edit {
      span: word.span,
      text: rules.written(styles.with_symbol(word, rules.style)),
    })
  }

  Rewritten { text: edits.apply(text, changes) }
}

fn HouseRules.written(self, wording: Str) -> Text {
  if @escapes_stars { edits.escape_stars(wording) } else { wording }
}
