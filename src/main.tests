// These tests run the real main on a simulated machine.
import server/scenarios { CommandResult, run_command, start_command }
import ./decisions { Doubt }
import ./samples

const gazette_words = """
  Antragsteller, Antragstellers, Antragsteller | Antragstellerin | die antragstellende Person, Person, Personen
  Anwalt, Anwalts, Anwälte | Anwältin
  Arbeiter, Arbeiters, Arbeiter | Arbeiterin | die Arbeitskraft, Arbeitskraft, Arbeitskräfte
  Bürger, Bürgers, Bürger | Bürgerin
  Lehrer, Lehrers, Lehrer | Lehrerin | die Lehrkraft, Lehrkraft, Lehrkräfte | compounds
  Schüler, Schülers, Schüler | Schülerin
  Student, Studenten, Studenten | Studentin | Studierende
  """

const office_words = """
  Arzt, Arztes, Ärzte | Ärztin
  Bürger, Bürgers, Bürger | Bürgerin
  Lehrer, Lehrers, Lehrer | Lehrerin | die Lehrkraft, Lehrkraft, Lehrkräfte | compounds
  Vorsitzende | Vorsitzende | der Vorsitz, Vorsitzes, Vorsitze
  """

fn with_tool(scene: fn()) {
  scenarios.run(
    main,
    autostart: false,
    files: [
      ("words", samples.word_list_text),
      ("gazette", gazette_words),
      ("office", office_words),
      ("bad", "\nLehrer\n"),
      ("in", "Ärzt:innen\n"),
      ("titles", samples.title),
    ],
    scene,
  )
}

fn refusal(message: Str) -> CommandResult {
  CommandResult { exit_code: 2, stderr: "gendern: {message}\n" }
}

test "the text comes from a file or from standard input" with scenarios {
  with_tool(() => {
    expect run_command("-w words -s star in") == CommandResult { stdout: "Ärzt\\*innen\n" }
    expect run_command("-w words -s star --plain in") == CommandResult { stdout: "Ärzt*innen\n" }
    expect run_command("--words words --style slash", input: "\u{feff}Ärzt*in")
      == CommandResult { stdout: "\u{feff}Ärzt/in" }
    expect run_command("-w words -s colon -") == CommandResult {}
  })
}

test "titles are only protected if they're given" with scenarios {
  with_tool(() => {
    expect run_command("-w words -s colon -t titles", input: samples.title).stdout == samples.title
    expect run_command("-w words -s colon", input: samples.title).stdout
      == "Gesetz über Bürger:innenräte"
  })
}

test "phrases to review go to standard error, and the exit code is 1" with scenarios {
  with_tool(() => {
    expect run_command("-w words -s colon", input: "Ärzt*in\nÜber Maler*innen") == CommandResult {
      exit_code: 1,
      stdout: "Ärzt:in\nÜber Maler*innen",
      stderr: "-:2:6: Maler*innen: the noun isn't in the word list\n  suggestion: Maler:innen\n",
    }
  })
}

test "bad input is refused before anything is written" with scenarios {
  with_tool(() => {
    expect run_command("-w words -s star x") == refusal("\"x\": no such file or folder")
    expect run_command("-w words -s star", input: [0xfc]) == refusal("-: the text isn't UTF-8")
    expect run_command("-w bad -s star in") == refusal("bad:2: {word_list.Problem.columns.message}")
    expect run_command(each("-s star in", "-w words in", "-w words -s bold in")).exit_code == 2
  })
}

test "a reader that goes away ends the tool with 141" with scenarios {
  with_tool(() => {
    process = start_command("-w words -s star in")
    process.close_output()
    expect process.wait_for_exit(1m) == 141
  })
}

test "--ask prints a sheet in place of the text, and changes nothing else" with scenarios {
  with_tool(() => {
    text = "Ärzt*in\nÜber Maler*innen"
    expect run_command("-w words -s colon --ask", input: text) == CommandResult {
      ..run_command("-w words -s colon", input: text),
      stdout: "style: colon\n\n@ Ärzt*in Über \{Maler*innen}\n# the noun isn't in the word list\n"
        + "[ ] Maler:innen\n[ ] keep\n",
    }

    expect run_command("-w words -s star --ask in") == CommandResult { stdout: "style: star\n" }
  })
}

fn with_sheet(sheet: Str, options: Str, text: Str) -> CommandResult {
  scenarios.write_file("sheet", sheet)
  run_command("-w words -t titles --choices sheet {options}", input: text)
}

test "a tick follows its sentence through a revision, and one that finds none is reported"
    with scenarios {
  with_tool(() => {
    sheet = """
      style: pair

      @ \{Bürger*innen} können klagen.
      [x] Bürgerinnen und Bürger

      @ Wir helfen \{Lehrer*innen}.
      [x] Lehrerinnen und Lehrern
      """
    text = "Ein neuer Absatz.\n\nWir helfen\nLehrer*innen. Bürger*innen wird geholfen.\n"
    expect with_sheet(sheet, "-s pair", text) == CommandResult {
      exit_code: 1,
      stdout: text.replace("Lehrer*innen", "Lehrerinnen und Lehrern"),
      stderr: """
        -:4:15: Bürger*innen: the case can't be settled
          nominative or accusative plural: Bürgerinnen und Bürger
          dative plural: Bürgerinnen und Bürgern
        sheet:4: unused: no listed phrase has this context

        """,
    }

    both = "Bürger*innen können klagen. Wir helfen Lehrer*innen."
    expect with_sheet(sheet, "-s pair", both) == CommandResult {
      stdout: "Bürgerinnen und Bürger können klagen. Wir helfen Lehrerinnen und Lehrern.",
    }

    expect with_sheet(sheet, "-s pair", "Wir helfen Lehrer*innen.").exit_code == 1
  })
}

test "entries with the same context need as many phrases" with scenarios {
  with_tool(() => {
    sheet = """
      style: pair

      @ - \{Lehrer*innen}
      [x] Lehrerinnen und Lehrer

      @ - \{Lehrer*innen}
      [x] Lehrerinnen und Lehrern

      @ - \{Bürger*innen}
      [x] Bürgerinnen und Bürger
      """
    rest = "Es fehlen:\n\n- Bürger*innen\n\nWir helfen:\n\n- Bürger*innen\n"
    result =
      with_sheet(sheet, "-s pair", "- Lehrer*innen\n\nWir danken:\n\n- Lehrer*innen\n\n{rest}")
    expect result.stdout
      == "- Lehrerinnen und Lehrer\n\nWir danken:\n\n- Lehrerinnen und Lehrern\n\n{rest}"
    expect result.exit_code == 1
    expect result.stderr.ends_with("\nsheet:10: unused: {sheets.Reason.other_count.message}\n")
  })
}

test "a bad sheet is refused before anything is written" with scenarios {
  with_tool(() => {
    options = each("-s neutral", "-s neutral --ask")
    expect with_sheet("style: pair\n", options, "Lehrer*innen")
      == refusal("sheet:1: {sheets.Problem.other_style.message}")
    expect with_sheet("style: neutral\n\n[x] keep", options, "Lehrer*innen")
      == refusal("sheet:3: {sheets.Problem.no_entry.message}")
    expect run_command("-w words {options} --choices x in")
      == refusal("\"x\": no such file or folder")
  })
}

test "with both options, a fresh sheet has the used ticks" with scenarios {
  with_tool(() => {
    sheet = """
      style: pair

      @ \{Lehrer*innen} streiken.
      [X] Lehrerinnen und Lehrer

      @ \{Bürger*innen} können klagen.
      [x] Bürgerinnen und Bürger

      @ Wir helfen \{Ärzt*innen}.
      [ ] Eltern
      [x] Kindern

      @ \{Maler*innen} malen.
      [x] keep

      @ \{Bürger*innen} wird geholfen.
      [x] Allen!
      """
    text =
      "Wir helfen Ärzt*innen. Bürger*innen wird geholfen. Lehrer*innen streiken. Maler*innen malen."
    result = with_sheet(sheet, "-s pair", text)
    expect result.stderr.lines().last_items(2).map(line => line.cut_text(": unused: ").0)
      == ["sheet:7", "sheet:17"]
    expect with_sheet(sheet, "-s pair --ask", text) == CommandResult {
      ..result,
      stdout: """
        style: pair

        @ Wir helfen \{Ärzt*innen}.
        # the case can't be settled
        [ ] Ärztinnen und Ärzte
        [ ] Ärztinnen und Ärzten
        [x] Kindern
        [ ] keep

        @ \{Bürger*innen} wird geholfen.
        # the case can't be settled
        [ ] Bürgerinnen und Bürger
        [ ] Bürgerinnen und Bürgern
        [ ] keep

        @ \{Lehrer*innen} streiken.
        # the case can't be settled
        [x] Lehrerinnen und Lehrer
        [ ] Lehrerinnen und Lehrern
        [ ] keep

        @ \{Maler*innen} malen.
        # the noun isn't in the word list
        [ ] Malerinnen und Maler
        [ ] Malerinnen und Malern
        [x] keep

        """,
    }
  })
}

test "a sheet from another editor may mix suggestions and own wordings" with scenarios {
  with_tool(() => {
    sheet = """
      \u{feff}style: neutral

      @ Wir danken \{den *neuen* Ärzt*innen}1 herzlich.
      [x] den neuen Ärztinnen und Ärzten
      [ ] keep

      @ \{Die Bürger*innen} wählen.
      # mine
      [ ] Die Bürgerinnen und Bürger
      [X] Die Wahlberechtigten\u{20}

      @ Wir helfen \{Lehrer:innen} und den Student*innen.
      [ ] Lehrkräfte
      [x] Lehrkräften
      [ ] keep
      """
    text = "Wir danken den *neuen*\nÄrzt*innen1 herzlich. Die Bürger*innen wählen. "
      + "Wir helfen Lehrer:innen und den Student*innen.\n"
    expect with_sheet(sheet.replace("\n", "\r\n"), "-s neutral", text) == CommandResult {
      stdout: "Wir danken den *neuen*\nÄrztinnen und Ärzten1 herzlich. Die Wahlberechtigten wählen. "
        + "Wir helfen Lehrkräften und den Studierenden.\n",
    }
  })
}

test "the mixed style writes a term where there is one, and else paired words" with scenarios {
  (text, expected) = each(
    (
      "Die Lehrer*innen danken den Schüler*innen.",
      "Die Lehrkräfte danken den Schülerinnen und Schülern.",
    ),
    (
      "Wir reden mit dem/der Bürger/in und mit dem/der Lehrer/in.",
      "Wir reden mit der Bürgerin oder dem Bürger und mit der Lehrkraft.",
    ),
    (
      "Die Student:innen kommen. Jede:r Student:in zahlt.",
      "Die Studierenden kommen. Jede Studentin und jeder Student zahlt.",
    ),
    (
      "Wir suchen eine:n neue:n Student:in.",
      "Wir suchen eine neue Studentin oder einen neuen Studenten.",
    ),
    (
      "Das Bürger*innenbüro hilft den Musiklehrer*innen.",
      "Das Bürgerinnen- und Bürgerbüro hilft den Musiklehrkräften.",
    ),
    ("Das gilt für Antragsteller*innen.", "Das gilt für antragstellende Personen."),
    (
      "Wir reden mit den Erstantragsteller*innen.",
      "Wir reden mit den Erstantragstellerinnen und Erstantragstellern.",
    ),
  )

  with_tool(() => {
    expect run_command("-w gazette -s mixed", input: text) == CommandResult { stdout: expected }
  })
}

test "the neutral style still lists what the mixed style pairs" with scenarios {
  with_tool(() => {
    text = "Die Lehrer*innen danken den Schüler*innen.\n"
    expect run_command("-w gazette -s neutral", input: text) == CommandResult {
      exit_code: 1,
      stdout: "Die Lehrkräfte danken den Schüler*innen.\n",
      stderr: "-:1:25: den Schüler*innen: the word list has no neutral term for this form\n"
        + "  suggestion: den Schülerinnen und Schülern\n",
    }
  })
}

test "the mixed style keeps emphasis, footnote numbers, quotations and titles" with scenarios {
  with_tool(() => {
    title = "Gesetz über die Beteiligung der Bürger*innen"
    scenarios.write_file("laws", title)
    kept = "herzlich.\n\nSie sagte: „Das gilt für Schüler:innen.“\n\nDas {title} gilt für"
    text = "# Hilfe für **Schüler*innen**\n\nWir danken den *neuen*\nBürger*innen1 {kept} Lehrer*innen.\n"
    expect run_command("-w gazette -s mixed -t laws", input: text) == CommandResult {
      stdout: "# Hilfe für **Schülerinnen und Schüler**\n\n"
        + "Wir danken den *neuen*\nBürgerinnen und Bürgern1 {kept} Lehrkräfte.\n",
    }
  })
}

test "the mixed style asks about doubtful compounds, and only takes its own sheets" with scenarios {
  with_tool(() => {
    text = "Wir danken den Schüler*innen. Das gilt für Sozialarbeiter*innen. Das Anwält*innenbüro hilft.\n"
    expect run_command("-w gazette -s mixed --ask", input: text) == CommandResult {
      exit_code: 1,
      stdout: """
        style: mixed

        @ Das gilt für \{Sozialarbeiter*innen}.
        # the compound may not work with another noun in it
        [ ] Sozialarbeitskräfte
        [ ] keep

        @ Das \{Anwält*innenbüro} hilft.
        # the compound may not work with another noun in it
        [ ] Anwältinnen- und Anwältebüro
        [ ] keep

        """,
      stderr: """
        -:1:44: Sozialarbeiter*innen: the compound may not work with another noun in it
          suggestion: Sozialarbeitskräfte
        -:1:70: Anwält*innenbüro: the compound may not work with another noun in it
          suggestion: Anwältinnen- und Anwältebüro

        """,
    }

    entries = """
      @ Das gilt für \{Sozialarbeiter*innen}.
      [x] Sozialarbeiterinnen und Sozialarbeiter

      @ Das \{Anwält*innenbüro} hilft.
      [x] Anwaltsbüro
      """
    scenarios.write_file("sheet", "style: mixed\n\n{entries}")
    expect run_command("-w gazette -s mixed --choices sheet", input: text) == CommandResult {
      stdout: "Wir danken den Schülerinnen und Schülern. "
        + "Das gilt für Sozialarbeiterinnen und Sozialarbeiter. Das Anwaltsbüro hilft.\n",
    }

    other_style = refusal("sheet:1: {sheets.Problem.other_style.message}")
    expect with_sheet("style: neutral\n\n{entries}", "-s mixed", text) == other_style
    expect with_sheet("style: mixed\n\n{entries}", "-s neutral", text) == other_style
  })
}

test "the help names every style" with scenarios {
  with_tool(() => {
    expect run_command("--help").stdout.contains("pair, neutral, mixed, star, colon, slash")
  })
}

test "a text with markup, footnotes and quotations is rewritten with nothing to review"
    with scenarios {
  (style, text, expected) = each(
    (
      "star",
      "*Die Bürger:innen* reden mit dem Ärzt/in und mit dem/der Lehrer/-in.\n",
      "*Die Bürger\\*innen* reden mit dem\\*der Ärzt\\*in und mit dem\\*der Lehrer\\*in.\n",
    ),
    (
      "slash",
      "`Ärzt:in` <b title=\"Ärzt:in\">Ärzt*in</b> &bdquo;Ärzt:in&ldquo;\n\n> Ärzt:in\n"
        + "# Für Ärzt:innen\n\n```\nÄrzt*in\n```\n\nVOM ÄRZT*IN\n",
      "`Ärzt:in` <b title=\"Ärzt:in\">Ärzt/in</b> &bdquo;Ärzt:in&ldquo;\n\n> Ärzt:in\n"
        + "# Für Ärzt/innen\n\n```\nÄrzt*in\n```\n\nVOM/VON DER ÄRZT/IN\n",
    ),
    (
      "pair",
      "Ein*e Vorsitzende*r redet mit den[^1] Bürger*innen. "
        + "Wir reden mit dem*der Ärzt*in<sup>2</sup>. Der 'Abi'95 für Ärzt:innen' bleibt.\n",
      "Eine Vorsitzende oder ein Vorsitzender redet mit den[^1] Bürgerinnen und Bürgern. "
        + "Wir reden mit der Ärztin oder dem Arzt<sup>2</sup>. Der 'Abi'95 für Ärzt:innen' bleibt.\n",
    ),
  )

  with_tool(() => {
    expect run_command("-w office -s {style}", input: text) == CommandResult { stdout: expected }
  })
}

test "a plain file keeps its byte order mark and its Windows line ends" with scenarios {
  with_tool(() => {
    scenarios.write_file("letter", "\u{feff}Das gilt für Lehrer/-in/-innen.\r\nJede:r darf.\r\n")
    expect run_command("-w office -s star --plain letter")
      == CommandResult { stdout: "\u{feff}Das gilt für Lehrer*in(nen).\r\nJede*r darf.\r\n" }
  })
}

// Checks that the exit code is 1, and returns the output and the reason for each listed phrase.
fn run_with_doubts(style: Style, text: Str) -> (Text, List<Doubt>) {
  result = run_command("-w office -s {style.name}", input: text)
  expect result.exit_code == 1
  doubts = result.stderr.lines()
    .filter_map(line => Doubt.all.first_where(next => line.ends_with(next.message)))
  (result.stdout, doubts)
}

test "a phrase with an open number or an unclear start is left and listed" with scenarios {
  with_tool(() => {
    text = "Das gilt für Lehrer:in(nen).\n\nDas gilt für Haus- und/oder Zahnärzt:innen.\n\n"
      + "Sehr geehrte(r) Bürger:in\n\nName d. Lehrer:in\n"
    expect run_with_doubts(:pair, text)
      == (text, [:open_number, :unclear_start, :unclear_start, :unclear_start])
  })
}

test "a link's name and an unclosed quotation are left and listed" with scenarios {
  with_tool(() => {
    kept =
      "Hilfe für [Bürger*innen]\n\n[Bürger*innen]: /hilfe\n\nSie sagt: „Das gilt für Ärzt/innen."
    expect run_with_doubts(:colon, "{kept}\n\nDas gilt für Ärzt*innen.\n")
      == ("{kept}\n\nDas gilt für Ärzt:innen.\n", [:link_label, :unclear_quotation])
  })
}

test "a noun before a pronoun, or that isn't in the word list, is left and listed" with scenarios {
  with_tool(() => {
    kept = "Wir reden mit dem:der Lehrer:in,[^1] der es weiß. Wir reden mit den Maler:innen."
    expect run_with_doubts(:neutral, "{kept} Das geht an den:die Vorsitzende:n.\n")
      == ("{kept} Das geht an den Vorsitz.\n", [:pronoun, :unlisted])
  })
}

test "a word list that has a noun twice is refused by the second line's number" with scenarios {
  with_tool(() => {
    scenarios.write_file("twice", "Arzt, Arztes, Ärzte | Ärztin\n".repeat(2))
    expect run_command("-w twice -s pair", input: "Das gilt für Ärzt*innen.\n")
      == refusal("twice:2: {word_list.Problem.duplicate.message}")
  })
}
