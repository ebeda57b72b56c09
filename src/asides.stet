// An aside is a word that's markup, or a number that may be a footnote's. It can stand anywhere in
// a sentence, so the searches around a phrase step over it. None of them leaves its paragraph.
import ./words { Word }

pub fn is_aside(word: Word) -> Bool {
  word.shield is :address | :markup or word.key.to_u64() is not none
}

// Returns where the asides right before the word at `at` start, taking in at most `most` of them.
pub fn skip_back(all_words: [Word], at: Size, most: Size) -> Size {
  var start = at
  while start > max(at - most, 0)
      and all_words[start].gap != :paragraph
      and is_aside(all_words[start - 1]) {
    start -= 1
  }

  start
}

// Returns the position of the first word after the one at `at` that isn't passed over, if it's at
// most `most` words away. The caller says what's passed over, since that may be more than asides.
pub fn find_next(all_words: [Word], at: Size, most: Size, is_passed: fn(Word) -> Bool) -> Size? {
  for offset, word in all_words[at + 1..].first_items(most) {
    if word.gap == :paragraph { break }
    if not is_passed(word) { return at + 1 + offset }
  }

  none
}

test "a search steps over asides, as far as its limit and its paragraph go" {
  all = words.split("a 1 2 b 3\n\n4 c")
  expect (skip_back(all, 3, most: 9), skip_back(all, 3, most: 1), skip_back(all, 6, most: 9))
    == (1, 2, 5)
  expect find_next(all, 0, 3, word => is_aside(word)) == 3
  expect find_next(all, 0, 2, word => is_aside(word)) is none
  expect find_next(all, 3, 9, word => is_aside(word)) is none
}
