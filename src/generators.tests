// Prose that a test can take as a parameter, and so have generated.
import sim

// Every mark here is a colon, so each star and underscore in a text is emphasis.
pub table Token    | text: Str {
  plural           | "Bürger:innen"
  singular         | "Lehrer:in"
  either_number    | "Ärzt:in(nen)"
  compound         | "Student:innenwerk"
  adjectival       | "Vorsitzende:r"
  unlisted         | "Maler:innen"
  article          | "der:die"
  indefinite       | "Eine:n"
  contraction      | "vom:von der"
  plain_article    | "den"
  adjective        | "neuen"
  marked_adjective | "nette:n"
  preposition      | "mit"
  conjunction      | "und"
  number           | "20"
  verb             | "helfen"
}

pub table Separator | text: Str {
  space             | " "
  line              | "\r\n"
  paragraph         | "\n\n"
  comma             | ", "
  period            | ". "
  open_star         | " *"
  close_star        | "* "
  bold              | "** _"
  open_bold         | " **"
  close_both        | "_***, "
}

pub type Prose = List<(Token, Separator)>

pub fn written(prose: Prose) -> Text {
  prose.map(((token, separator)) => "{token.text}{separator.text}").join("")
}

pub fn with_any_mark(prose: Prose) -> Text {
  written(prose).replace(":", sim.one_of(["*", ":", "\\*"]))
}
