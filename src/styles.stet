// The house styles, and how a phrase is worded in each.
import ./words { Word }

pub table Style | symbol: Str {
  star          | "*"
  colon         | ":"
  slash         | "/"
}

pub fn with_symbol(word: Word, style: Style) -> Text { word.text.replace("*", style.symbol) }
