// The only code that puts the output together.
import ./characters { Span }
import ./shields { Shield }

pub data Edit { span: Span, text: Text }

pub fn apply(text: [u8], edits: [Edit], shields: [Shield]) -> List<u8> {
  require shields.size == text.size
  require every change in edits { change.span.end <= text.size }
  require every i in 1..edits.size { edits[i - 1].span.end <= edits[i].span.start }
  require every change in edits {
    every at in change.span.start..change.span.end { shields[at] == :open }
  }

  // No text can make those checks fail.
  proved require shields.size == text.size and fit(edits, shields)

  // The output is the input with just these edits made.
  claim result == edited(text, edits, text.size)

  // Every protected byte is in the output, and has only moved by what was edited before it.
  claim every at in 0..text.size {
    if shields[at] != :open { result.get(at + growth_before(edits, at)) == text[at] }
  }

  var output = List<u8>(), copied: Size = 0
  for i, change in edits {
    invariant copied == if i == 0 { 0 } else { edits[i - 1].span.end }

    // So far, the output is what the text before `copied` becomes.
    invariant output == edited(text, edits[..i], copied)

    output.extend(text[copied..change.span.start])
    output.extend(change.text)
    copied = change.span.end
  }

  spec before = output
  prove every at in copied..=text.size { growth_before(edits, at) == before.size - copied }
  prove every at in 0..copied {
    if shields[at] != :open { before.get(at + growth_before(edits, at)) == text[at] }
  }

  output.extend(text[copied..])
  output
}

// The edits are in order, don't overlap, and only touch bytes that aren't protected.
pub spec fn fit(edits: [Edit], shields: [Shield]) -> Bool {
  every i, change in edits {
    change.span.end <= shields.size
      and (i == 0 or edits[i - 1].span.end <= change.span.start)
      and every at in change.span.start..change.span.end { shields[at] == :open }
  }
}

// What the text before `end` becomes.
pub spec fn edited(text: [u8], edits: [Edit], end: Int) -> [u8] {
  last = edits.last() else return part(text, 0, end)
  edited(text, edits[..edits.size - 1], last.span.start)
    + last.text.bytes
    + part(text, last.span.end, end)
}

pub spec fn growth_before(edits: [Edit], at: Int) -> Int {
  last = edits.last() else return 0
  growth = if last.span.end <= at { last.text.size - (last.span.end - last.span.start) } else { 0 }
  growth_before(edits[..edits.size - 1], at) + growth
}

spec fn part(text: [u8], start: Int, end: Int) -> [u8] {
  if 0 <= start <= end <= text.size { text[start..end] } else { [] }
}

test "edits may touch each other, a protected byte and the ends of the text" {
  changes = [
    Edit { span: Span { start: 0, end: 1 }, text: "xx" },
    Edit { span: Span { start: 1, end: 2 }, text: "" },
    Edit { span: Span { start: 3, end: 4 }, text: "y" },
  ]

  expect apply("abcd", changes, [:open, :open, :quoted, :open]) == "xxcy".bytes
}
