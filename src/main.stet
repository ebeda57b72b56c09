// The command: it reads the files, and writes the rewritten text to standard output and the
// phrases to review to standard error.
import cli
import io
import system
import ./choices
import ./document { HouseRules }
import ./report
import ./sheets { Entry }
import ./styles { Style }
import ./titles
import ./word_list { WordList }

// Rewrites inclusive forms of German personal nouns in one house style.
data Options {
  file: cli.FileOrDash?,  // the text, in UTF-8 (standard input if it's left out)
  words: cli.File,        // the list of personal nouns
  style: Style,           // the style to write
  titles: cli.File?,      // the legal titles to leave as they are, one on each line
  plain: Bool,            // the text isn't Markdown, so write * and not \*
  ask: Bool,              // print a sheet of the phrases to review, in place of the text
  choices: cli.File?,     // a sheet with the wordings that you've ticked
}

Options is cli.Cli {
  file as "FILE",
  words as "-w --words LIST",
  style as "-s --style",
  titles as "-t --titles LIST",
  choices as "--choices SHEET"
}

type Failure = bad_input(Text) | write_failed(Text)

fn read_bytes(path: Path?) -> List<u8> {
  io.reader_or_stdin(path).read_all() catch e { fail Failure.bad_input("{e}") }
}

fn read_text(path: Path?, name: Str) -> Text {
  read_bytes(path).into_text() else fail Failure.bad_input("{name}: the text isn't UTF-8")
}

fn read_word_list(file: cli.File) -> WordList {
  text = read_text(file.path(), file.text())
  word_list.parse(text) catch bad {
    fail Failure.bad_input("{file.text()}:{bad.line_number}: {bad.problem.message}")
  }
}

fn read_sheet(file: cli.File, style: Style) -> List<Entry> {
  bytes = read_bytes(file.path())
  sheets.parse(bytes, style) catch bad {
    fail Failure.bad_input("{file.text()}:{bad.line_number}: {bad.problem.message}")
  }
}

fn run(options: Options) -> u8 {
  titles_text = if options.titles is some(file) { read_text(file.path(), file.text()) } else { "" }
  rules = HouseRules {
    words: read_word_list(options.words),
    titles: titles.parse(titles_text),
    style: options.style,
    escapes_stars: not options.plain,
  }

  entries = if options.choices is some(file) { read_sheet(file, options.style) } else { [] }
  name = options.file?.text() else "-"
  text = read_text(options.file?.path(), name)
  if not options.ask and options.choices is none {
    rewritten = document.rewrite(text, rules)
    return finish(rewritten.text, report.format(name, text, rewritten.notices))
  }

  reviewed = choices.review(text, rules, entries)
  var to_review = report.format(name, text, reviewed.rewritten.notices)
  if options.choices is some(file) {
    to_review.add(sheets.format_unused(file.text(), reviewed.unused))
  }

  if not options.ask { return finish(reviewed.rewritten.text, to_review) }
  finish(sheets.format(options.style, reviewed.questions), to_review)
}

// Prints the output and what's left to review, and returns the exit code.
fn finish(output: [u8], to_review: Str) -> u8 {
  io.with_stdout(add => add(output)) catch e {
    fail Failure.write_failed("the output is incomplete: {e.text()}")
  }

  if to_review.is_empty() { return 0 }
  io.print_error(to_review.trim_end())
  1
}

fn report_error(exit_code: u8, message: Str) -> u8 {
  io.report(exit_code, "gendern: {system.unquoted_line(message)}")
}

fn main() -> u8 {
  options = cli.read<Options>("gendern") catch e { return cli.report(e) }
  run(options) catch failure {
    match failure {
      :bad_input(message) => report_error(2, message)
      :write_failed(message) => report_error(3, message)
    }
  }
}
