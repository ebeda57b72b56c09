// Records which bytes of a text mustn't be changed, and why.
import ./characters { Span }

// These are in order of strength, and the stronger one counts where two overlap.
pub type Shield =
  | open
  | label     // It's a link's text, and also the name by which the link finds its target.
  | doubtful  // It may be quoted, but the quotation's end is unclear.
  | address   // It's the first letter of an address that may be prose. The rest is markup.
  | quoted    // It's in a quotation or a protected title.
  | markup    // It's code, a tag or an address, and so isn't prose.

pub data Stretch { span: Span, shield: Shield }

pub fn stretch(start: Size, end: Size, shield: Shield) -> Stretch {
  Stretch { span: Span { start, end }, shield }
}

pub fn cover(edit shields: [Shield], stretches: [Stretch]) {
  // Every byte of a stretch gets that stretch's shield, or a stronger one.
  claim covers(shields, stretches)

  // No byte loses its protection, and none gets any that no stretch gives it.
  claim every at in 0..shields.size { Int(shields[at]) >= Int((old shields)[at]) }
  claim every at in 0..shields.size {
    shields[at] == (old shields)[at] or comes_from(stretches, at, shields[at])
  }

  in_order = stretches.sorted_by(next => next.span.start)
  for rank, shield in Shield.all {
    // No byte is visited twice, however deeply the stretches nest.
    var covered: Size = 0
    for i, next in in_order {
      invariant every done in in_order {
        if Int(done.shield) < rank {
          is_covered(shields, done.span.start, done.span.end, done.shield)
        }
      }

      invariant every done in in_order[..i] {
        if done.shield == shield { is_covered(shields, done.span.start, done.span.end, shield) }
      }

      // No stretch that's still to come has a gap before `covered`.
      invariant every later in in_order[i..] {
        is_covered(shields, later.span.start, covered, shield)
      }

      if next.shield != shield { continue }
      for at in max(covered, next.span.start)..next.span.end {
        if Int(shields[at]) < Int(shield) { shields[at] = shield }
      }

      covered = max(covered, next.span.end)
    }
  }
}

pub spec fn covers(shields: [Shield], stretches: [Stretch]) -> Bool {
  every next in stretches {
    is_covered(shields, next.span.start, next.span.end, next.shield)
  }
}

pub spec fn comes_from(stretches: [Stretch], at: Int, shield: Shield) -> Bool {
  any next in stretches {
    next.span.start <= at < next.span.end and next.shield == shield
  }
}

spec fn is_covered(shields: [Shield], start: Int, end: Int, least: Shield) -> Bool {
  every at in start..end { 0 <= at < shields.size and Int(shields[at]) >= Int(least) }
}

// A word is protected as strongly as any part of it, unless it starts an address that may be prose.
pub fn of_word(shields: [Shield], span: Span) -> Shield {
  claim if result == :open {
    every at in span.start..span.end { shields[at] == :open }
  }

  if shields.get(span.start) == :address { :address } else { strongest(shields, span) }
}

fn strongest(shields: [Shield], span: Span) -> Shield {
  claim every at in span.start..span.end { Int(shields[at]) <= Int(result) }
  claim result == :open or any at in span.start..span.end { shields[at] == result }

  shields[span.start..span.end].max_by(shield => Int(shield)) else :open
}

test "stretches may nest, overlap and come in any order" {
  var shields = List.filled(7, Shield.open)
  cover(edit shields, [stretch(3, 4, :markup), stretch(2, 3, :quoted), stretch(1, 5, :quoted)])
  cover(edit shields, [stretch(4, 6, :doubtful)])
  expect shields == [:open, :quoted, :quoted, :markup, :quoted, :doubtful, :open]
  expect strongest(shields, Span { start: 0, end: 3 }) == :quoted
}
