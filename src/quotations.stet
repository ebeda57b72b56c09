// Finds the text between quotation marks. Where the marks don't pair up, it errs toward protecting
// too much, and calls that stretch doubtful.
import unicode
import ./characters { char_at, last_char, end_of_paragraph, is_white, is_word_char }
import ./shields { Shield, Stretch, stretch }

// Marks of one family can pair up, since writers often mix them, as in „so".
type Family = double | single | double_angle | single_angle

table family_of(mark: Char) -> Family? {
  '„' or '“' or '”' or '"'  => :double
  '‚' or '‘' or '’' or '\'' => :single
  '»' or '«'                => :double_angle
  '›' or '‹'                => :single_angle
  else                      => none
}

type Role = opens | closes | apostrophe

data Opening { at: Size, paragraph_end: Size, is_unmistakable: Bool }

type Pairing {
  open: List<Opening> = [],
  last_closing: Size? = none,  // This is in the current paragraph.
}

// `markup` has a shield for each byte. Marks within code and block quotes don't count.
pub fn find(text: Str, markup: [Shield]) -> List<Stretch> {
  var found = List<Stretch>(), paragraph_end: Size = 0
  var pairings = Family.all.map(_ => Pairing {})
  for (at, c) in unicode.char_indices(text) {
    mark = if c == ',' and text.get(at + 1) == ',' { '„' } else { c }
    family = family_of(mark) else continue
    if markup[at] != :open { continue }
    if at >= paragraph_end {
      paragraph_end = end_of_paragraph(text, at)
      for edit pairing in pairings { pairing.last_closing = none }
    }

    edit pairing = pairings[Int(family)]
    end = at + c.utf8_size()
    before = last_char(text[..at].trim_end_chars(emphasis_marks)) else ' '
    after = char_at(text[end..].trim_start_chars(emphasis_marks), 0) else ' '
    match role(mark, before, after, is_inside: not pairing.open.is_empty()) {
      :apostrophe => {}
      :opens => {
        is_unmistakable = mark is not '"' | '\'' and not is_white(after)
        pairing.open.push(Opening { at, paragraph_end, is_unmistakable })
      }
      :closes => if pairing.close(end) is some(quotation) { found.push(quotation) }
    }
  }

  for pairing in pairings {
    for opening in pairing.open {
      found.push(stretch(opening.at, opening.paragraph_end, :doubtful))
    }
  }

  found
}

const emphasis_marks = ascii_set("*_")

fn Pairing.close(edit self, end: Size) -> Stretch? {
  opening = @open.pop() else {
    // The last mark may have been an apostrophe or an inch sign, and this one the real end.
    start = try @last_closing
    @last_closing = end
    return stretch(start, end, :doubtful)
  }

  @last_closing = end
  is_sure = end <= opening.paragraph_end or opening.is_unmistakable
  stretch(opening.at, end, if is_sure { :quoted } else { :doubtful })
}

// Most marks open a quotation in one country and close it in another, so their neighbors decide.
fn role(mark: Char, before: Char, after: Char, is_inside: Bool) -> Role {
  if mark is '„' | '‚' { return :opens }
  if family_of(mark) == :single and is_word_char(before) and is_word_char(after) {
    return :apostrophe
  }

  if mark is '”' | '’' { return :closes }
  if is_word_char(before) != is_word_char(after) {
    return if is_word_char(after) { :opens } else { :closes }
  }

  if not is_inside {
    return if before is '.' | '!' | '?' { :closes } else { :opens }
  }

  may_end = is_white(after) or after is '.' | ',' | ';' | ':' | '!' | '?' | ')'
  if is_white(before) and not may_end { :opens } else { :closes }
}
