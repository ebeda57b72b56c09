// Finds the text between quotation marks. Where the marks don't pair up, it errs toward protecting
// too much, and calls that stretch doubtful.
//
// Each mark goes through three steps. `find` works out what stands on each side of it, which takes
// `is_footnote_after` if that's a number. Then `role` alone decides whether it opens or closes, and
// its family's Pairing is brought up to date.
import unicode
import ./characters {
  end_of_paragraph, first_seen, is_white, is_word_char, last_char, unseen_marks,
}
import ./footnotes
import ./quotation_marks { Family, always_opens, family_of, is_opening_bracket, looks_closing }
import ./shields { Shield, Stretch, stretch }
import ./words { Word }

// What follows a mark. A footnote belongs to what's before it, so it sets the mark off from the
// next word as a space does.
table Sequel  | sets_off: Bool | can_follow_end: Bool {
  word        | false          | false
  space       | true           | true
  footnote    | true           | true
  punctuation | false          | true
  lead_in     | false          | false  // A quotation may begin with "…" or "(".
  other       | false          | false
}

data Mark { char: Char, before: Char, after: Sequel }

type Role = opens | closes | apostrophe

data Opening { char: Char, at: Size, paragraph_end: Size, is_spaced: Bool }

type Pairing {
  open: List<Opening> = [],
  last_closing: Size? = none,  // This is in the current paragraph, unless `may_go_on`.
  may_go_on: Bool = false,     // That mark may be an inch sign, or the apostrophe of "Klaus'".
  spaced_mark: Char? = none,   // It opened the last quotation, if that had spaces within its marks.
}

// `markup` has a shield for each byte. Marks within code and block quotes don't count.
pub fn find(text: Str, all_words: [Word], markup: [Shield]) -> List<Stretch> {
  var found = List<Stretch>(), mark_end: Size = 0
  var paragraph_start: Size = 0, paragraph_end: Size = 0
  var pairings = Family.all.map(_ => Pairing {})
  for (at, c) in unicode.char_indices(text) {
    (char, end) = quotation_marks.read(text, at, c)
    family = family_of(char) else continue
    if markup[at] != :open or at < mark_end { continue }
    mark_end = end
    while at >= paragraph_end {
      (paragraph_start, paragraph_end) = (paragraph_end, end_of_paragraph(text, paragraph_end))
      for edit pairing in pairings {
        if not pairing.may_go_on { pairing.last_closing = none }
      }
    }

    edit pairing = pairings[Int(family)]
    before = last_seen(text[..at], all_words) else ' '
    has_footnote = footnotes.may_start_at(text, end)
      and pairing.is_footnote_after(char, before, () => is_closed_later(text, end, family, markup))
    after: Sequel = if has_footnote { :footnote } else { sequel_of(text[end..]) }
    mark = Mark { char, before, after }
    match role(mark, is_inside: not pairing.open.is_empty()) {
      :apostrophe => {}
      :opens => {
        if pairing.may_end_late(mark) and pairing.last_closing is some(start) {
          found.push(stretch(start, at, :doubtful))
          pairing.may_go_on = false
        }

        pairing.open.push(Opening { char, at, paragraph_end, is_spaced: mark.after.sets_off })
      }
      :closes => if pairing.close(mark, end, paragraph_start) is some(quotation) {
        found.push(quotation)
      }
    }
  }

  for pairing in pairings {
    for opening in pairing.open {
      found.push(stretch(opening.at, opening.paragraph_end, :doubtful))
    }
  }

  found
}

// This goes past a form's footnote, so that the mark after one isn't taken for an inch sign.
fn last_seen(text: Str, all_words: [Word]) -> Char? {
  seen = text.trim_end_chars(unseen_marks)
  last = try last_char(seen)
  if not footnotes.can_end_with(last) { return last }
  if words.ending_at(all_words, seen.size) is some(word) { last_char(word.source) } else { last }
}

fn sequel_of(after: Str) -> Sequel {
  if after.trim_start_chars(unseen_marks).starts_with("...") { return :lead_in }
  match first_seen(after) {
    '.' | ',' | ';' | ':' | '!' | '?' | ')' => :punctuation
    '…' | '(' => :lead_in
    c if is_word_char(c) => :word
    c if is_white(c) => :space
    else => :other
  }
}

// Tests whether the number after a mark is a footnote's, as in „so.“1, and not the start of a
// quotation or the rest of a word, as in "1. Preis" and WM'06. If it could be either, it's a
// footnote's unless a later mark can end the quotation. That takes a search, so it's asked last.
fn Pairing.is_footnote_after(self, char: Char, before: Char, has_later_end: fn() -> Bool) -> Bool {
  if is_opening_bracket(before) { return false }
  may_be_apostrophe = char is '\'' | '’' and is_word_char(before)
  opening = @open.last() else {
    // The opening mark may be lost, or the last one may not have been the real end.
    if is_white(before) or (may_be_apostrophe and not @may_go_on) { return false }
    return not has_later_end()
  }

  // Some writers repeat the opening mark at the start of each paragraph.
  if is_white(before) and char == opening.char and not opening.is_spaced { return false }
  follows_last_word = is_word_char(before) or before is '.' | '!' | '?' | '…' | ')' | ']' | '%'
  (follows_last_word and not may_be_apostrophe) or not has_later_end()
}

// Tests whether the family's next mark looks like a closing one. It can't be given its role yet,
// since that will depend on this mark's. A digit after it may be another footnote, and is ignored.
fn is_closed_later(text: Str, start: Size, family: Family, markup: [Shield]) -> Bool {
  for (offset, c) in unicode.char_indices(text[start..]) {
    at = start + offset
    (char, end) = quotation_marks.read(text, at, c)
    if family_of(char) != family or markup[at] != :open { continue }
    before = last_char(text[..at].trim_end_chars(unseen_marks)) else ' '
    precedes_letter = unicode.is_letter(first_seen(text[end..]))
    if precedes_letter and may_be_within_word(char, before) { continue }
    return looks_closing(char, before) and not precedes_letter
  }

  false
}

// Most marks open a quotation in one country and close it in another, so their neighbors decide.
fn role(mark: Mark, is_inside: Bool) -> Role {
  precedes_word = mark.after == :word
  if always_opens(mark.char) { return :opens }
  if precedes_word and may_be_within_word(mark.char, mark.before) { return :apostrophe }
  if mark.char is '”' | '’' { return :closes }
  if is_word_char(mark.before) != precedes_word {
    return if precedes_word { :opens } else { :closes }
  }

  if not is_inside {
    return if mark.before is '.' | '!' | '?' and mark.after != :lead_in { :closes } else { :opens }
  }

  if is_white(mark.before) and not mark.after.can_follow_end { :opens } else { :closes }
}

// If the word goes on after such a mark, it's an apostrophe, as in "geht's".
fn may_be_within_word(char: Char, before: Char) -> Bool {
  family_of(char) == :single and is_word_char(before)
}

fn Pairing.close(edit self, mark: Mark, end: Size, paragraph_start: Size) -> Stretch? {
  opening = @open.pop() else {
    if @last_closing is none and mark.may_end_word() { return none }

    // The last mark may have been an apostrophe or an inch sign, and this one the real end. With no
    // last mark, the opening one may be mistyped, or hidden in what looks like code.
    start = @last_closing else paragraph_start
    @last_closing = end
    @may_go_on = false
    @spaced_mark = none
    return stretch(start, end, :doubtful)
  }

  @last_closing = end
  @may_go_on = mark.may_end_word()
  @spaced_mark = if opening.is_spaced and is_white(mark.before) { opening.char } else { none }
  is_unmistakable = opening.char is not '"' | '\'' and not opening.is_spaced and not @may_go_on

  // "Start › Amt › Anträge"
  may_be_path = @spaced_mark == mark.char and mark.char is '»' | '«' | '›' | '‹'
  is_sure = (end <= opening.paragraph_end or is_unmistakable) and not may_be_path
  stretch(opening.at, end, if is_sure { :quoted } else { :doubtful })
}

// Tests whether a closing mark could be an inch sign, or the apostrophe of "Klaus'".
fn Mark.may_end_word(self) -> Bool {
  (@char is '"' | '”' and @before.is_digit())
    or (@char is '\'' | '’' and @before.lower_ascii() is 's' | 'ß' | 'x' | 'z')
}

// Tests whether a mark that's taken to open a quotation could be the real end of the last one, as
// in „der 24" Monitor (neu)“.
fn Pairing.may_end_late(self, mark: Mark) -> Bool {
  if not @open.is_empty() or always_opens(mark.char) or mark.char == @spaced_mark { return false }
  mark.after.can_follow_end or (looks_closing(mark.char, mark.before) and mark.after != :word)
}
