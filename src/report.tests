import sim
import ./generators { Prose, written }
import ./helpers { markdown }
import ./styles { Style }

test "the printed list has each phrase's place, and each of its wordings" (
  prose: Prose,
  style: Style,
) {
  text = written(prose)
  start = sim.one_of(["", "\u{feff}"])
  notices = markdown.run("{start}{text}", style).notices
  var printed = format("in", "{start}{text}", notices).lines().map(line => "{line}")
  printed.reverse()
  for notice in notices {
    (before, after) = (text[..notice.at - start.size], text[notice.at - start.size..])
    expect after.starts_with(notice.phrase.cut(' ').0.trim_suffix(","))

    column = (before.cut_last('\n').1 else before).char_count() + 1
    expect printed.pop()
      == "in:{before.count("\n") + 1}:{column}: {notice.phrase}: {notice.doubt.message}"
    for suggestion in notice.suggestions {
      (label, wording) = (printed.pop() else "").cut_text(": ")
      expect wording == suggestion.text
      if notice.suggestions.size == 1 { continue }
      for reading in suggestion.readings {
        expect label.split(',').any(
          part => part.contains(reading.inflection.case.name)
            and part.ends_with(reading.inflection.number.name)
        )
      }
    }
  }

  expect printed.is_empty()
}
