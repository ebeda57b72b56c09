// The sheet on which the editor ticks wordings. README.md describes its format.
import ./characters { start_of_text }
import ./decisions { Doubt }
import ./styles { Style }

pub const keep = "keep"

pub type Answer = suggestion(Size) | own(Text) | keep

// It only has an answer if its tick was used.
pub data Question { context: Text, doubt: Doubt, suggestions: List<Text>, answer: Answer? = none }

pub fn format(style: Style, questions: [Question]) -> Text {
  var sheet = "{style_line(style)}\n"
  for question in questions {
    sheet.add("\n@ {question.context}\n# {question.doubt.message}\n")
    for at, suggestion in question.suggestions {
      sheet.add(box_line(suggestion, is_ticked: question.answer == :suggestion(at)))
    }

    if question.answer is some(:own(wording)) { sheet.add(box_line(wording, is_ticked: true)) }
    sheet.add(box_line(keep, is_ticked: question.answer == :keep))
  }

  sheet
}

fn box_line(wording: Str, is_ticked: Bool) -> Text {
  "[{if is_ticked { "x" } else { " " }}] {wording}\n"
}

fn style_line(style: Style) -> Text { "style: {style.name}" }

pub data Tick { line_number: Int, wording: Text }

pub data Entry { context: Text, tick: Tick? }

pub table Problem | message: Str {
  not_utf8        | "the line isn't UTF-8"
  no_style        | "the sheet has to begin with its style"
  other_style     | "the sheet's style isn't the one given by --style"
  second_tick     | "this entry already has a tick"
  empty_tick      | "the ticked box is empty"
  no_entry        | "a box has to come after an entry's @ line"
  unknown_line    | "expected an @ line, a box such as [ ] or [x], or a # line"
}

pub data BadLine { line_number: Int, problem: Problem }

// The entries are in the sheet's order. Boxes with no tick are left out.
pub fn parse(sheet: [u8], style: Style) -> List<Entry> {
  var entries = List<Entry>(), has_style = false
  for index, bytes in sheet[start_of_text(sheet)..].split('\n').list() {
    line_number = index + 1
    line = bytes.trim_end().utf8() else fail BadLine { line_number, problem: :not_utf8 }
    if line.is_empty() or line.starts_with("#") { continue }

    if has_style {
      read_line(edit entries, line, line_number) catch problem {
        fail BadLine { line_number, problem }
      }
    } else if line == style_line(style) {
      has_style = true
    } else {
      fail BadLine {
        line_number,
        problem: if line.starts_with("style: ") { :other_style } else { :no_style },
      }
    }
  }

  if not has_style { fail BadLine { line_number: 1, problem: :no_style } }
  entries
}

fn read_line(edit entries: List<Entry>, line: Str, line_number: Int) {
  if line.strip_prefix("@ ") is some(context) { return entries.push(Entry { context, tick: none }) }

  box = line.first_chars("[ ]".size)
  rest = line[box.size..]
  if box is not "[ ]" | "[x]" | "[X]" or not (rest.is_empty() or rest.starts_with(" ")) {
    fail Problem.unknown_line
  }

  edit entry = entries.last() else fail Problem.no_entry
  if box == "[ ]" { return }
  if rest.is_empty() { fail Problem.empty_tick }
  if entry.tick is not none { fail Problem.second_tick }
  entry.tick = Tick { line_number, wording: rest.trim_start() }
}

pub table Reason   | message: Str {
  no_phrase        | "no listed phrase has this context"
  other_count      | "the sheet and the text don't have this context equally often"
  must_stay        | "this phrase has to stay as it is"
  has_markup       | "markup stands between the phrase's words"
  bad_character    | "a wording may only have letters, digits, spaces and ,.-()*:/"
  damages_emphasis | "the way this starts or ends could damage the emphasis around it"
  hides_footnote   | "the number at its end would run into the footnote's"
}

pub data UnusedTick { line_number: Int, reason: Reason }

pub fn format_unused(name: Str, unused: [UnusedTick]) -> Text {
  unused.map(tick => "{name}:{tick.line_number}: unused: {tick.reason.message}\n").join("")
}

// `ticks` has an item for each listed phrase.
pub data Assignment { ticks: List<Tick?>, unused: List<UnusedTick> }

// Gives each tick to the phrase that it belongs to, if that's certain.
pub fn assign(entries: [Entry], contexts: [Text]) -> Assignment {
  // A phrase only gets the tick of an entry that has exactly its context.
  claim result.ticks.size == contexts.size and every i, tick in result.ticks {
    tick is none or any entry in entries { entry.context == contexts[i] and entry.tick == tick }
  }

  phrases_by_context = positions_of(contexts)
  var ticks = List<Tick?>.filled(contexts.size, none), unused = List<UnusedTick>()
  for context, group in positions_of(entries.map(entry => entry.context)) {
    phrases = phrases_by_context.get(context) else []
    for i, at in group {
      tick = entries[at].tick else continue
      if phrases.size == group.size {
        ticks[phrases[i]] = tick
      } else {
        reason: Reason = if phrases.is_empty() { :no_phrase } else { :other_count }
        unused.push(UnusedTick { line_number: tick.line_number, reason })
      }
    }
  }

  Assignment { ticks, unused }
}

fn positions_of(contexts: [Text]) -> Map<Text, List<Size>> {
  claim every context, group in result {
    every at in group { at < contexts.size and contexts[at] == context }
  }

  var positions = Map<Text, List<Size>>()
  for at, context in contexts { positions.get_or_insert(context, []).push(at) }
  positions
}
