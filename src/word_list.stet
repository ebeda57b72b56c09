// The supplied list of personal nouns. README.md describes its format.
import unicode
import ./characters { start_of_text }
import ./grammar { Forms, Gender, Noun, all_inflections }

// A term such as "Lehrkraft", or "antragstellende Person", whose adjective is kept as a stem.
pub data NeutralTerm { adjective: Text?, noun: Noun, forms_compounds: Bool }

pub data Entry { masculine: Noun, feminine: Noun, neutral: NeutralTerm? }

pub type WordList {
  entries: List<Entry> = [],
  positions: Map<Text, Size> = Map(),  // Its keys are what can stand before a mark, in lower case.
  pub readonly longest_key: Size = 0,
}

pub table Problem | message: Str {
  columns         | "expected MASCULINE | FEMININE, and then perhaps | NEUTRAL and | compounds"
  forms           | "expected a noun's nominative, genitive and plural, or one word that ends in -e"
  feminine        | "the feminine has to end in -in, or repeat a masculine that ends in -e"
  neutral         | "expected a neutral term such as \"die Lehrkraft, Lehrkraft, Lehrkräfte\""
  compounds       | "only a neutral term of one word can form compounds"
  duplicate       | "this noun is already listed"
}

pub data BadLine { line_number: Int, problem: Problem }

pub fn parse(text: Str) -> WordList {
  var list = WordList {}, seen = Set<Text>()
  normalized = unicode.nfc(text[start_of_text(text)..])
  for index, line in normalized.lines() {
    content = line.cut('#').0
    if content.is_blank() { continue }
    entry = parse_entry(content) catch problem { fail BadLine { line_number: index + 1, problem } }
    stem = entry.stem()
    if seen.has(stem) { fail BadLine { line_number: index + 1, problem: :duplicate } }
    seen.add(stem)
    list.add(entry)
  }

  list
}

// Finds a noun by the text before its mark, in lower case, as "ärzt" or "arzt" for "Ärztin".
pub fn WordList.find(self, key: Str) -> read Entry? { @entries[try @positions.get(key)] }

// Returns the feminine without its ending, in lower case.
pub fn Entry.stem(self) -> Text {
  match @feminine.forms {
    :regular(nominative, _, _) => unicode.lower(nominative.trim_suffix("in"))
    :adjectival(stem) => unicode.lower(stem)
  }
}

pub fn feminine_noun(singular: Str) -> Noun {
  Noun { gender: :feminine, forms: :regular(singular, singular, "{singular}nen") }
}

fn WordList.add(edit self, take entry: Entry) {
  position = @entries.size
  stem = entry.stem()
  @longest_key = max(@longest_key, stem.size)
  @positions[stem] = position

  // If one noun's masculine form is another's stem, the stem wins.
  for inflection in all_inflections {
    key = unicode.lower(entry.masculine.form(inflection))
    @longest_key = max(@longest_key, key.size)
    if not @positions.has(key) { @positions[key] = position }
  }

  @entries.push(entry)
}

fn parse_entry(line: Str) -> Entry {
  columns = line.split('|').map(column => column.trim())
  neutral: NeutralTerm? = match columns {
    [_, _] => none
    [_, _, term] => parse_neutral(term, forms_compounds: false)
    [_, _, term, "compounds"] => parse_neutral(term, forms_compounds: true)
    else => fail Problem.columns
  }

  masculine = Noun { gender: :masculine, forms: parse_forms(columns[0]) }
  feminine = if columns[1] == columns[0] and masculine.forms is :adjectival(_) {
    Noun { gender: :feminine, forms: masculine.forms }
  } else if is_noun(columns[1]) and columns[1].ends_with("in") {
    feminine_noun(columns[1])
  } else {
    fail Problem.feminine
  }

  Entry { masculine, feminine, neutral }
}

fn parse_forms(text: Str) -> Forms {
  forms = text.split(',').map(form => form.trim())
  if not forms.all(form => is_noun(form)) { fail Problem.forms }
  match forms {
    [nominative, genitive, plural] => :regular(nominative, genitive, plural)
    [word] => :adjectival(word.strip_suffix("e") else fail Problem.forms)
    else => fail Problem.forms
  }
}

fn parse_neutral(text: Str, forms_compounds: Bool) -> NeutralTerm {
  (article, after_article) = text.cut(' ')
  rest = after_article?.trim() else {
    // A term such as "Studierende" is only neutral in the plural, where the gender has no effect.
    if not (is_noun(text) and text.ends_with("e")) { fail Problem.neutral }
    noun = Noun { gender: :feminine, forms: :adjectival(text.trim_suffix("e")) }
    return NeutralTerm { adjective: none, noun, forms_compounds }
  }

  gender = gender_of(article) else fail Problem.neutral
  var adjective: Text? = none, nouns = rest
  if rest.cut(' ') is (word, some(after)) and word.chars.all(c => unicode.is_lower(c)) {
    if forms_compounds { fail Problem.compounds }
    adjective = word.strip_suffix("e") else fail Problem.neutral
    nouns = after
  }

  forms = parse_forms(nouns)
  if forms is :adjectival(_) { fail Problem.neutral }
  NeutralTerm { adjective, noun: Noun { gender, forms }, forms_compounds }
}

table gender_of(article: Str) -> Gender? {
  "der" => :masculine
  "die" => :feminine
  "das" => :neuter
  else  => none
}

fn is_noun(word: Str) -> Bool {
  word.char_list() is [first, _, ..]
    and unicode.is_upper(first)
    and word.chars.all(c => unicode.is_letter(c) or c == '-')
}
