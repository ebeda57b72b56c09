// What joins two nouns or articles. A conjunction may have several words, as "und/oder", "oder
// auch" and "bzw. ggf." do, and its first word is always one that joins.
import ./asides
import ./words { Word, reach }

// An adverb is only part of a conjunction after a word that joins.
table Part     | joins: Bool | is_abbreviation: Bool {
  joiner       | true        | false
  short_joiner | true        | true
  adverb       | false       | false
  short_adverb | false       | true
}

table part_of(key: Str) -> Part? {
  "und" or "oder" or "sowie" or "beziehungsweise" => :joiner
  "bzw" or "resp"           => :short_joiner
  "aber" or "auch" or "eventuell" or "gegebenenfalls" => :adverb
  "evtl" or "ggf" or "ggfs" => :short_adverb
  else                      => none
}

pub fn joins(word: Word) -> Bool { part_of(word.key)?.joins == true }

pub fn is_abbreviation(word: Word) -> Bool { part_of(word.key)?.is_abbreviation == true }

// Returns where a conjunction starts, if these words end in one.
pub fn find(before: [Word]) -> Size? {
  var start: Size? = none
  for at in reverse max(before.size - reach, 0)..before.size {
    part = part_of(before[at].key) else break
    if part.joins { start = at }
    if before[at].gap == :paragraph { break }
  }

  start
}

// This takes in the asides before the conjunction, as in "<b>Ärzt*in</b> oder". They have no limit,
// since a link's target may have any number of words.
pub fn find_with_asides(before: [Word]) -> Size? {
  asides.skip_back(before, try find(before), most: before.size)
}

test "a conjunction starts at its first word that joins" {
  expect find(words.split(each("Amt oder", "Amt und/oder", "Amt bzw. ggf.", "auch oder auch"))) == 1
  expect find(words.split(each("Amt", "Amt auch", "oder Amt", "Amt oder\n\nauch"))) is none
}
