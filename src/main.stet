// The command: it reads the files, and writes the rewritten text to standard output and the
// phrases to review to standard error.
import cli
import io
import system
import ./choices
import ./document { HouseRules }
import ./report
import ./sheets
import ./styles { Style }
import ./titles
import ./word_list { WordList }

// Rewrites inclusive forms of German personal nouns in one house style.
data Options {
  file: cli.FileOrDash?,  // the text, in UTF-8 (standard input if it's left out)
  words: cli.File,        // the list of personal nouns
  style: Style,           // the style to write
  titles: cli.File?,      // the legal titles to leave as they are, one on each line
  plain: Bool,            // the text isn't Markdown, so write * and not \*
  ask: Bool,              // print a sheet of the phrases to review, in place of the text
}

Options is cli.Cli {
  file as "FILE", words as "-w --words LIST", style as "-s --style", titles as "-t --titles LIST"
}

type Failure = bad_input(Text) | write_failed(Text)

fn read_text(path: Path?, name: Str) -> Text {
  bytes = io.reader_or_stdin(path).read_all() catch e { fail Failure.bad_input("{e}") }
  bytes.into_text() else fail Failure.bad_input("{name}: the text isn't UTF-8")
}

fn read_word_list(file: cli.File) -> WordList {
  text = read_text(file.path(), file.text())
  word_list.parse(text) catch bad {
    fail Failure.bad_input("{file.text()}:{bad.line_number}: {bad.problem.message}")
  }
}

fn run(options: Options) -> u8 {
  titles_text = if options.titles is some(file) { read_text(file.path(), file.text()) } else { "" }
  rules = HouseRules {
    words: read_word_list(options.words),
    titles: titles.parse(titles_text),
    style: options.style,
    escapes_stars: not options.plain,
  }

  name = options.file?.text() else "-"
  text = read_text(options.file?.path(), name)
  if not options.ask {
    rewritten = document.rewrite(text, rules)
    return finish(rewritten.text, report.format(name, text, rewritten.notices))
  }

  reviewed = choices.review(text, rules)
  sheet = sheets.format(options.style, reviewed.questions)
  finish(sheet, report.format(name, text, reviewed.rewritten.notices))
}

// Prints the output and what's left to review, and returns the exit code.
fn finish(output: [u8], to_review: Str) -> u8 {
  io.with_stdout(add => add(output)) catch e {
    fail Failure.write_failed("the output is incomplete: {e.text()}")
  }

  if to_review.is_empty() { return 0 }
  io.print_error(to_review.trim_end())
  1
}

fn report_error(exit_code: u8, message: Str) -> u8 {
  io.report(exit_code, "gendern: {system.unquoted_line(message)}")
}

fn main() -> u8 {
  options = cli.read<Options>("gendern") catch e { return cli.report(e) }
  run(options) catch failure {
    match failure {
      :bad_input(message) => report_error(2, message)
      :write_failed(message) => report_error(3, message)
    }
  }
}
