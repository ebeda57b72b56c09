test "an entry is its context, and its tick if it has one" {
  lines = [
    "# Rundbrief",
    "style: pair",
    "",
    "@ # Für \{Ärzt*innen}",
    "# [x] a",
    "[ ] b",
    "[{each("x", "X")}]{each(" ", "  ")}Ärztinnen und Ärzte",
    "[ ]",
    "@ \{c}",
    "[ ] keep",
  ]

  sheet = each("", "\u{feff}") + lines.join(each("\n", "\r\n", "  \r\n")) + each("", "\n")
  expect parse(sheet, :pair) == [
    Entry {
      context: "# Für \{Ärzt*innen}",
      tick: Tick { line_number: 7, wording: "Ärztinnen und Ärzte" },
    },
    Entry { context: "\{c}", tick: none },
  ]
}

test "a sheet needs its style first, and may have nothing else" {
  expect parse("style: star", :star) == []
  expect parse(each("", "\n# a\n", "@ \{a}\nstyle: star", "style:star"), :star) fails BadLine {
    line_number: 1,
    problem: :no_style,
  }

  expect parse("\nstyle: {each("pair", "stars")}\n", :star) fails BadLine {
    line_number: 2,
    problem: :other_style,
  }
}

fn refusal(sheet: [u8]) -> BadLine? {
  _ = parse(sheet, :pair) catch bad { return bad }
  none
}

test "a bad line is refused by its number" {
  (lines, problem) = each(
    ("@ \{a}\n[x] b\n[X] keep", Problem.second_tick),
    ("@ \{a}\n[x] b\n[x] b", Problem.second_tick),
    ("@ \{a}\n\n[x]", Problem.empty_tick),
    ("@ \{a}\n\n[X]  \r", Problem.empty_tick),
    ("\n# a\n[ ] b", Problem.no_entry),
    ("\n# a\n[x] b", Problem.no_entry),
  )

  expect refusal("style: pair\n{lines}\n") == BadLine { line_number: 4, problem }
  expect refusal(concat(["style: pair\n@ ", [0xfc]]))
    == BadLine { line_number: 2, problem: :not_utf8 }
}

test "a line that's no entry, box or comment is refused" {
  line = each("b", "äöü", "[] b", "[v] b", "[x]b", " [x] b", " # b", "@", "@\{b}", "style: pair")
  expect refusal("style: pair\n@ \{a}\n{line}")
    == BadLine { line_number: 3, problem: :unknown_line }
}

test "any bytes are read or refused without a panic" (lines: List<u8>) {
  expect refusal(concat(["style: pair\n@ \{a}\n", lines]))?.line_number is none | some(3..)
}

type Context = a | b | c

test "entries go to the phrases with their context in order, if there are as many of each" (
  boxes: List<(Context, Bool)>,
  phrases: List<Context>,
  is_revised: Bool,
) {
  entries = List.filled_by(boxes.size, i => {
    (context, is_ticked) = boxes[i]
    Entry {
      context: context.name,
      tick: if is_ticked { Tick { line_number: i, wording: keep } } else { none },
    }
  })

  contexts = if is_revised { phrases } else { boxes.reversed().map(box => box.0) }
  assignment = assign(entries, contexts.map(context => "{context.name}"))
  for i, (context, is_ticked) in boxes {
    found = contexts.count(other => other == context)
    if not is_ticked { continue }
    if found != boxes.count(box => box.0 == context) {
      reason: Reason = if found == 0 { :no_phrase } else { :other_count }
      expect assignment.unused.has(UnusedTick { line_number: i, reason })
      continue
    }

    at = assignment.ticks.find(entries[i].tick) else panic("the tick has a phrase")
    expect contexts[at] == context
    expect contexts[..at].count(other => other == context)
      == boxes[..i].count(box => box.0 == context)
  }

  expect assignment.ticks.count(tick => tick is not none) + assignment.unused.size
    == boxes.count(box => box.1)
}
