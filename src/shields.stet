// Records which bytes of a text mustn't be changed, and why.
import ./characters { Span }

// These are in order of strength, and the stronger one counts where two overlap.
pub type Shield =
  | open
  | doubtful  // It may be quoted, but the quotation's end is unclear.
  | quoted    // It's in a quotation or a protected title.
  | markup    // It's code, a tag or an address, and so isn't prose.

pub data Stretch { span: Span, shield: Shield }

pub fn stretch(start: Size, end: Size, shield: Shield) -> Stretch {
  Stretch { span: Span { start, end }, shield }
}

pub fn cover(edit shields: [Shield], stretches: [Stretch]) {
  in_order = stretches.sorted_by(next => next.span.start)
  for shield in Shield.all {
    // No byte is visited twice, however deeply the stretches nest.
    var covered: Size = 0
    for next in in_order {
      if next.shield != shield { continue }
      for at in max(covered, next.span.start)..next.span.end {
        if Int(shields[at]) < Int(shield) { shields[at] = shield }
      }

      covered = max(covered, next.span.end)
    }
  }
}

pub fn strongest(shields: [Shield], span: Span) -> Shield {
  shields[span.start..span.end].max_by(shield => Int(shield)) else :open
}

test "stretches may nest, overlap and come in any order" {
  var shields = List.filled(7, Shield.open)
  cover(edit shields, [stretch(3, 4, :markup), stretch(2, 3, :quoted), stretch(1, 5, :quoted)])
  cover(edit shields, [stretch(4, 6, :doubtful)])
  expect shields == [:open, :quoted, :quoted, :markup, :quoted, :doubtful, :open]
  expect strongest(shields, Span { start: 0, end: 3 }) == :quoted
}
