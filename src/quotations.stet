// Finds the text between quotation marks. Where the marks don't pair up, it errs toward protecting
// too much, and calls that stretch doubtful.
import unicode
import ./characters {
  char_at, last_char, end_of_paragraph, is_raised_digit, is_white, is_word_char,
}
import ./footnotes
import ./quotation_marks { Family, always_opens, family_of, is_opening_bracket, looks_closing }
import ./shields { Shield, Stretch, stretch }
import ./words { Word }

type Role = opens | closes | apostrophe

data Opening { mark: Char, at: Size, paragraph_end: Size, is_spaced: Bool }

type Pairing {
  open: List<Opening> = [],
  last_closing: Size? = none,  // This is in the current paragraph, unless `may_go_on`.
  may_go_on: Bool = false,     // That mark may be an inch sign, or the apostrophe of "Klaus'".
  spaced_mark: Char? = none,   // It opened the last quotation, if that had spaces within its marks.
}

// `markup` has a shield for each byte. Marks within code and block quotes don't count.
pub fn find(text: Str, all_words: [Word], markup: [Shield]) -> List<Stretch> {
  var found = List<Stretch>(), mark_end: Size = 0
  var paragraph_start: Size = 0, paragraph_end: Size = 0
  var pairings = Family.all.map(_ => Pairing {})
  for (at, c) in unicode.char_indices(text) {
    (mark, end) = quotation_marks.read(text, at, c)
    family = family_of(mark) else continue
    if markup[at] != :open or at < mark_end { continue }
    mark_end = end
    while at >= paragraph_end {
      (paragraph_start, paragraph_end) = (paragraph_end, end_of_paragraph(text, paragraph_end))
      for edit pairing in pairings {
        if not pairing.may_go_on { pairing.last_closing = none }
      }
    }

    edit pairing = pairings[Int(family)]
    before = last_seen(text[..at], all_words) else ' '
    is_before_footnote = may_start_footnote(text, end)
      and pairing.ends_before_number(mark, before, () => is_closed_later(text, end, family, markup))
    after = if is_before_footnote { ' ' } else { first_seen(text[end..]) }
    match role(mark, before, after, is_inside: not pairing.open.is_empty()) {
      :apostrophe => {}
      :opens => {
        if pairing.may_end_late(mark, before, after) and pairing.last_closing is some(start) {
          found.push(stretch(start, at, :doubtful))
          pairing.may_go_on = false
        }

        pairing.open.push(Opening { mark, at, paragraph_end, is_spaced: is_white(after) })
      }
      :closes => if pairing.close(mark, before, end, paragraph_start) is some(quotation) {
        found.push(quotation)
      }
    }
  }

  for pairing in pairings {
    for opening in pairing.open {
      found.push(stretch(opening.at, opening.paragraph_end, :doubtful))
    }
  }

  found
}

// Markdown doesn't show emphasis marks and escapes.
const unseen_marks = ascii_set("*_\\")

// This also goes past a footnote's number, so that the mark after one isn't taken for an inch sign.
fn last_seen(text: Str, all_words: [Word]) -> Char? {
  seen = text.trim_end_chars(unseen_marks)
  last = try last_char(seen)
  if not (last.is_digit() or is_raised_digit(last) or last is ']' | '>' | ')') { return last }

  count = all_words.partition_point(word => word.span.end <= seen.size)
  if all_words[..count].last() is some(word) and word.end_of_footnote() == seen.size {
    return last_char(word.source)
  }

  last
}

fn first_seen(text: Str) -> Char {
  seen = text.trim_start_chars(unseen_marks)
  if seen.starts_with("...") { '…' } else { char_at(seen, 0) else ' ' }
}

fn may_start_footnote(text: Str, at: Size) -> Bool {
  first_seen(text[at..]).is_digit() or footnotes.skip(text, at) > at
}

// Tests whether the number after a mark is a footnote's, as in „so.“1, and not the start of a
// quotation or the rest of a word, as in "1. Preis" and WM'06.
fn Pairing.ends_before_number(
  self,
  mark: Char,
  before: Char,
  is_closed_later: fn() -> Bool,
) -> Bool {
  if is_opening_bracket(before) { return false }
  may_be_apostrophe = mark is '\'' | '’' and is_word_char(before)
  opening = @open.last() else {
    // The opening mark may be lost, or the last one may not have been the real end.
    if is_white(before) or (may_be_apostrophe and not @may_go_on) { return false }
    return not is_closed_later()
  }

  // Some writers repeat the opening mark at the start of each paragraph.
  if is_white(before) and mark == opening.mark and not opening.is_spaced { return false }
  follows_last_word = is_word_char(before) or before is '.' | '!' | '?' | '…' | ')' | ']' | '%'
  (follows_last_word and not may_be_apostrophe) or not is_closed_later()
}

// Tests whether the family's next mark looks like a closing one, as that of „so“ does.
fn is_closed_later(text: Str, start: Size, family: Family, markup: [Shield]) -> Bool {
  for (offset, c) in unicode.char_indices(text[start..]) {
    at = start + offset
    (mark, end) = quotation_marks.read(text, at, c)
    if family_of(mark) != family or markup[at] != :open { continue }
    before = last_char(text[..at].trim_end_chars(unseen_marks)) else ' '
    precedes_letter = unicode.is_letter(first_seen(text[end..]))
    if family == :single and is_word_char(before) and precedes_letter { continue }
    return looks_closing(mark, before) and not precedes_letter
  }

  false
}

fn Pairing.close(
  edit self,
  mark: Char,
  before: Char,
  end: Size,
  paragraph_start: Size,
) -> Stretch? {
  opening = @open.pop() else {
    if @last_closing is none and may_belong_to_word(mark, before) { return none }

    // The last mark may have been an apostrophe or an inch sign, and this one the real end. With no
    // last mark, the opening one may be mistyped, or hidden in what looks like code.
    start = @last_closing else paragraph_start
    @last_closing = end
    @may_go_on = false
    @spaced_mark = none
    return stretch(start, end, :doubtful)
  }

  @last_closing = end
  @may_go_on = may_belong_to_word(mark, before)
  @spaced_mark = if opening.is_spaced and is_white(before) { opening.mark } else { none }
  is_unmistakable = opening.mark is not '"' | '\'' and not opening.is_spaced and not @may_go_on

  // "Start › Amt › Anträge"
  may_be_path = @spaced_mark == mark and mark is '»' | '«' | '›' | '‹'
  is_sure = (end <= opening.paragraph_end or is_unmistakable) and not may_be_path
  stretch(opening.at, end, if is_sure { :quoted } else { :doubtful })
}

// Tests whether a closing mark could be an inch sign, or the apostrophe of "Klaus'".
fn may_belong_to_word(mark: Char, before: Char) -> Bool {
  (mark is '"' | '”' and before.is_digit())
    or (mark is '\'' | '’' and before.lower_ascii() is 's' | 'ß' | 'x' | 'z')
}

// Tests whether a mark that's taken to open a quotation could be the real end of the last one, as
// in „der 24" Monitor (neu)“.
fn Pairing.may_end_late(self, mark: Char, before: Char, after: Char) -> Bool {
  if not @open.is_empty() or always_opens(mark) or mark == @spaced_mark { return false }
  can_follow_end(after) or (looks_closing(mark, before) and not is_word_char(after))
}

fn can_follow_end(c: Char) -> Bool { is_white(c) or c is '.' | ',' | ';' | ':' | '!' | '?' | ')' }

// Most marks open a quotation in one country and close it in another, so their neighbors decide.
fn role(mark: Char, before: Char, after: Char, is_inside: Bool) -> Role {
  if always_opens(mark) { return :opens }
  if family_of(mark) == :single and is_word_char(before) and is_word_char(after) {
    return :apostrophe
  }

  if mark is '”' | '’' { return :closes }
  if is_word_char(before) != is_word_char(after) {
    return if is_word_char(after) { :opens } else { :closes }
  }

  if not is_inside {
    return if before is '.' | '!' | '?' and after is not '…' | '(' { :closes } else { :opens }
  }

  if is_white(before) and not can_follow_end(after) { :opens } else { :closes }
}
