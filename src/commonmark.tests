// A model of CommonMark's emphasis, to judge the output by. It shares nothing with emphasis.stet,
// so that one slip can't change both.
import unicode

// A run of stars or underscores, and whether it can open or close emphasis by CommonMark's rules.
pub data Delimiter { marks: Text, can_open: Bool, can_close: Bool }

type Neighbor = white | punctuation | letter

fn neighbor(c: Char) -> Neighbor {
  if c.is_space() {
    :white
  } else if unicode.is_letter(c) or c.is_digit() {
    :letter
  } else {
    :punctuation
  }
}

// The texts here have no backslash but those before stars.
pub fn delimiters(text: Str) -> List<Delimiter> {
  chars = " {text.replace("\\*", "!")} ".char_list()
  var found = List<Delimiter>()
  for start, c in chars {
    if c is not '*' | '_' or chars[start - 1] == c { continue }
    var end = start
    while chars[end] == c { end += 1 }
    (before, after) = (neighbor(chars[start - 1]), neighbor(chars[end]))
    found.push(Delimiter {
      marks: "{c}".repeat(end - start),
      can_open: after == :letter or (after == :punctuation and before != :letter),
      can_close: before == :letter or (before == :punctuation and after != :letter),
    })
  }

  found
}

// Pairs the marks of one paragraph by CommonMark's rules, and returns the positions of each pair's
// two runs among the runs.
pub fn emphasis_pairs(paragraph: Str) -> List<(Int, Int)> {
  runs = delimiters(paragraph)
  var left = runs.map(next => next.marks.size), pairs = List<(Int, Int)>()
  for end, closer in runs {
    for start in reverse 0..end {
      opener = runs[start]
      is_ambiguous = (opener.can_close or closer.can_open)
        and (opener.marks.size + closer.marks.size) % 3 == 0
        and closer.marks.size % 3 != 0
      count = min(left[start], left[end])
      if not (opener.can_open and closer.can_close and opener.marks[0] == closer.marks[0]) {
        continue
      }

      if is_ambiguous or count == 0 { continue }

      pairs.push((start, end))
      for between in start + 1..end { left[between] = 0 }
      left[start] -= count
      left[end] -= count
    }
  }

  pairs
}
