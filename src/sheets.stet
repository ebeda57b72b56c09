// The sheet on which the editor ticks wordings. README.md describes its format.
import ./decisions { Doubt }
import ./styles { Style }

pub const keep = "keep"

pub data Question { context: Text, doubt: Doubt, suggestions: List<Text> }

pub fn format(style: Style, questions: [Question]) -> Text {
  var sheet = "{style_line(style)}\n"
  for question in questions {
    sheet.add("\n@ {question.context}\n# {question.doubt.message}\n")
    for suggestion in question.suggestions { sheet.add("[ ] {suggestion}\n") }
    sheet.add("[ ] {keep}\n")
  }

  sheet
}

fn style_line(style: Style) -> Text { "style: {style.name}" }
