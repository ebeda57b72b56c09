// What the small words around a noun say about it. There's no dictionary, so these lists only hold
// words that can be relied on, and a word that's missing leaves more of a phrase open.
import ./characters { is_capitalized }
import ./grammar { Case }
import ./modifiers
import ./words { Word, reach }

// "um", "ohne", "seit", "bis", "statt" and "während" are left out because they can start a clause,
// and "gegenüber" and "wegen" because they can follow their noun.
table cases_after(preposition: Str) -> List<Case>? {
  "für" or "durch" or "gegen"       => [:accusative]
  "mit" or "von" or "bei" or "zu" or "aus" or "nach" => [:dative]
  "an" or "auf" or "in" or "vor" or "über" or "unter" => [:accusative, :dative]
  "neben" or "hinter" or "zwischen" => [:accusative, :dative]
  "trotz" or "dank" or "laut"       => [:dative, :genitive]
  "aufgrund" or "seitens" or "anstelle" or "mithilfe" => [:genitive]
  else                              => none
}

pub fn is_preposition(word: Word) -> Bool { cases_after(word.key) is not none }

pub fn follows_preposition(all_words: [Word], at: Size) -> Bool {
  at > 0 and all_words[at].gap == :space and is_preposition(all_words[at - 1])
}

// This includes the prepositions that settle no case.
pub fn can_precede_relative(word: Word) -> Bool {
  is_preposition(word)
    or word.key is "um" | "ohne" | "statt" | "seit" | "während" | "wegen" | "gegenüber" | "außer"
}

// Tests for a clause such as "um den Bürger*innen zu helfen" or "ohne es ihnen mitzuteilen".
pub fn starts_infinitive(clause: [Word]) -> Bool {
  if clause[0].key is not "um" | "ohne" | "statt" { return false }
  rest = clause[1..].first_items(40)
  size = rest.find_where(word => word.gap == :comma or word.starts_sentence()) else rest.size
  [.., previous, last] = rest[..size] else return false
  has_infix = last.text.ends_with("n") and last.key.find_bytes("zu") is some(at) and at > 0
  previous.key == "zu" or (has_infix and not is_capitalized(last.text))
}

// The last word of each of these doesn't govern what follows.
const idioms = [
  "bis zu", "ab und zu", "nach wie vor", "nach und nach", "was für", "meinung nach", "ansicht nach",
  "auffassung nach", "einschätzung nach", "erfahrung nach", "kenntnis nach", "anschein nach",
  "vernehmen nach", "reihe nach", "durch und durch", "über und über",
]

// Tests whether the last word may close an idiom, and so not be a preposition.
fn ends_in_idiom(before: [Word]) -> Bool {
  recent = before.last_items(3).map(word => word.key)
  idioms.any(idiom => recent.last_items(idiom.count(" ") + 1).join(" ") == idiom)
    or ends_starting_point(before, longest: 3)
    or ends_in_source(before)
}

// This is for a preposition before what may be a verb, where less is enough for doubt.
pub fn may_close_phrase(before: [Word]) -> Bool {
  follows_noun = before is [.., noun, last]
    and is_capitalized(noun.text)
    and last.gap == :space
    and last.key is "nach" | "über" | "durch"
  follows_noun or ends_in_idiom(before) or ends_starting_point(before, longest: 10)
}

// "von Haus aus" and "von der ersten Woche an" have from one to `longest` words in the middle.
fn ends_starting_point(before: [Word], longest: Size) -> Bool {
  last = before.last() else return false
  if last.key is not "aus" | "an" | "auf" { return false }
  for at in reverse max(before.size - longest - 2, 0)..before.size {
    word = before[at]
    if at < before.size - 2 and word.key is "von" | "vom" { return true }
    if word.gap is :comma | :paragraph { break }
  }

  false
}

// "nach" follows a dative or a genitive of its own in "dem Gesetz nach" and "meines Wissens nach",
// but not in "die Suche nach" or "bei der Suche nach".
fn ends_in_source(before: [Word]) -> Bool {
  [.., noun, last] = before else return false
  if last.key != "nach" or last.gap != :space or not is_capitalized(noun.text) { return false }
  for at in reverse max(before.size - 5, 0)..before.size - 2 {
    word = before[at]
    if before[at + 1].gap != :space { break }
    if modifiers.determiner(word.key) is not none {
      return ["em", "er", "es", "en"].any(ending => word.key.ends_with(ending))
        and not follows_preposition(before, at)
    }

    if not looks_like_adjective(word) { break }
  }

  false
}

// Tests whether the last word is the first of its clause, apart from any such as "aber" and "auch".
pub fn ends_in_opener(before: [Word]) -> Bool {
  for at in reverse 0..before.size {
    word = before[at]
    if at < before.size - 1 and not (lead_ins.has(word.key) or is_degree_adverb(word)) { break }
    if word.starts_sentence() or word.gap == :comma { return true }
  }

  false
}

const lead_ins: Set<Text> =
  set_of("aber auch denn doch erst gerade nur oder schon selbst sogar und")

// Returns the cases that a phrase can have after these words, or none if they don't tell.
pub fn governed_cases(before: [Word], first: Word) -> List<Case>? {
  preposition = try before.last()
  if first.gap != :space { return none }
  cases = try cases_after(preposition.key)

  // In "die zu prüfenden Schüler*innen", "zu" belongs to the adjective.
  is_degree = preposition.key == "zu"
    and looks_like_adjective(first)
    and first.key == first.text
    and modifiers.determiner(first.key) is none

  if ends_in_idiom(before) or is_degree { none } else { cases }
}

const other_words: Set<Text> = set_of("""
  sie allem ihnen denen deren dessen wer wem wen aber oder sowie ohne wegen gegenüber außer entgegen
  wie indem nachdem seitdem solange insbesondere heute morgen gestern immer wieder gerne lange
  leider eher früher später bisher daher hier außerdem zudem trotzdem eben oben unten außen innen
  zusammen gerade beispielsweise beziehungsweise weder entweder inzwischen dazwischen
  haben hatten hätten werden wurden würden waren wären können konnten könnten müssen mussten müssten
  sollen sollten wollen wollten dürfen durften dürften mögen möchten
  """)

// Most words that pass are adjectives or verbs.
pub fn looks_like_adjective(word: Word) -> Bool {
  modifiers.adjective_stem(word.key) is not none
    and (not word.is_marked() or modifiers.genders(word.key) is not none)
    and not other_words.has(word.key)
    and not is_preposition(word)
}

const adjective_stems: Set<Text> = set_of("""
  aktiv alt ander angehend anwesend befragt berechtigt beteiligt betroffen beid bisherig ehemalig
  einig einzeln engagiert erfahren erst extern freiwillig geehrt geeignet gewählt gut interessiert
  intern jeweilig jung jünger künftig lieb mehrer meist minderjährig motiviert neu qualifiziert
  solch übrig verehrt verschieden viel volljährig weiter wenig zahlreich zukünftig zuständig älter
  """)

pub fn is_surely_adjective(word: Word) -> Bool {
  stem = modifiers.adjective_stem(word.key) else return false
  if word.is_marked() { return looks_like_adjective(word) }
  if word.key is "lieber" | "weniger" { return false }  // These are also adverbs.

  // "mischen", "ermöglichen" and "verdeutlichen" are verbs.
  has_suffix = stem.ends_with("isch") or stem.ends_with("lich")
  is_derived = has_suffix
    and stem.size > "misch".size
    and not (stem.starts_with("er") or stem.starts_with("ver"))
  adjective_stems.has(stem) or is_derived or is_present_participle(word)
}

// These are adjectives after an article, but "wir befragten" and "wir lieben" have verbs.
const verb_lookalikes: Set<Text> = set_of("""
  befragten berechtigten beteiligten einigen engagierten interessierten lieben motivierten
  qualifizierten verehrten
  """)

pub fn is_verb_lookalike(word: Word) -> Bool { verb_lookalikes.has(word.key) }

// Verbs such as "senden" and "verwenden" don't count.
pub fn is_present_participle(word: Word) -> Bool {
  stem = modifiers.adjective_stem(word.key) else return false
  stem.ends_with("end")
    and stem != "end"
    and not ["send", "wend", "spend", "beend", "blend", "vollend"].any(verb => stem.ends_with(verb))
}

const numerals: Set<Text> =
  set_of("zwei drei vier fünf sechs sieben acht neun zehn elf zwölf zwanzig hundert tausend")

// A number that may be a year doesn't count.
pub fn is_numeral(word: Word) -> Bool {
  numerals.has(word.key) or (word.key.to_u64() is some(number) and number is not 1900..=2099)
}

// Tests whether these words end in an estimate such as "an die 300" or "um die 2.000". Its "die"
// may only mean "about", and then says nothing of the case.
pub fn ends_in_estimate(before: [Word]) -> Bool {
  recent = before.last_items(reach)
  at = recent.find_last_where(word => not is_numeral(word) and word.key.to_u64() is none)
    else return false

  [.., preposition, article] = recent[..at + 1] else return false
  preposition.key is "an" | "um"
    and article.key == "die"
    and article.gap == :space
    and recent.get(at + 1)?.gap == :space
}

pub fn is_degree_adverb(word: Word) -> Bool {
  word.key is "sehr" | "besonders" | "gut" | "neu" | "rund" | "etwa" | "mindestens" | "höchstens"
}

fn set_of(text: Str) -> Set<Text> { Set.of(text.words().map(word => "{word}")) }
