// Runs a text through `document.rewrite`. A test names its setup at each call, as in
// `markdown.run(text, :pair)`, so that it's plain to see which lists and options it has.
import ./document { HouseRules, Rewritten }
import ./report { Notice }
import ./samples
import ./styles { Style }
import ./titles
import ./word_list

// All of the house rules but the style. The lists are as they'd be in their files.
pub data Setup {
  words: Text = samples.word_list_text,
  titles: Text = samples.title,
  escapes_stars: Bool = true,
}

pub const markdown = Setup {}
pub const plain = Setup { escapes_stars: false }

pub fn Setup.rules(self, style: Style) -> HouseRules {
  words = word_list.parse(@words) catch _ { panic("the list is valid") }
  HouseRules { words, titles: titles.parse(@titles), style, escapes_stars: @escapes_stars }
}

pub fn Setup.run(self, text: Str, style: Style) -> Output {
  decoded(document.rewrite(text, @rules(style)))
}

// Checks that nothing is listed, and returns the new text.
pub fn Setup.settled(self, text: Str, style: Style) -> Text {
  output = @run(text, style)
  expect output.notices.is_empty()
  output.text
}

// Checks that the text is unchanged, and returns the printed list without its final newline.
pub fn Setup.listed(self, text: Str, style: Style) -> Text {
  output = @run(text, style)
  expect output.text == text
  report.format("in", text, output.notices).trim_end()
}

// `text` has a ^ wherever the footnote goes.
pub fn expect_same_as_with_no_footnote(text: Str, footnote: Str, style: Style) {
  without = markdown.run(text.replace("^", ""), style).without_positions()
  numbered = markdown.run(text.replace("^", footnote), style).without_positions()
  expect numbered.notices == without.notices

  // What follows each footnote is the same, so it's still at the end of its phrase.
  parts = numbered.text.split_text(footnote).map(part => "{part}")
  expect parts.join("") == without.text and parts.size == text.count("^") + 1
  for i, typed in text.split('^').list() {
    if i > 0 { expect parts[i].first_chars(2) == typed.first_chars(2) }
  }
}

pub data Output { text: Text, notices: List<Notice> }

pub fn decoded(rewritten: Rewritten) -> Output {
  text = rewritten.text.utf8() else panic("the output is UTF-8")
  Output { text, notices: rewritten.notices }
}

pub fn Output.doubts(self) -> List<Text> { @notices.map(notice => notice.doubt.name) }

pub fn Output.suggestions(self) -> List<Text> {
  @notices.flat_map(notice => notice.suggestions.map(suggestion => suggestion.text))
}

// This is for comparing two texts whose phrases are in different places.
pub fn Output.without_positions(self) -> Output {
  Output { text: @text, notices: @notices.map(notice => Notice { ..notice, at: 0 }) }
}
