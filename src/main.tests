// These tests run the real main on a simulated machine.
import server/scenarios { CommandResult, run_command, start_command }
import ./samples

fn with_tool(scene: fn()) {
  scenarios.run(
    main,
    autostart: false,
    files: [
      ("words", samples.word_list_text),
      ("bad", "\nLehrer\n"),
      ("in", "Ärzt:innen\n"),
      ("titles", samples.title),
    ],
    scene,
  )
}

fn refusal(message: Str) -> CommandResult {
  CommandResult { exit_code: 2, stderr: "gendern: {message}\n" }
}

test "the text comes from a file or from standard input" with scenarios {
  with_tool(() => {
    expect run_command("-w words -s star in") == CommandResult { stdout: "Ärzt\\*innen\n" }
    expect run_command("-w words -s star --plain in") == CommandResult { stdout: "Ärzt*innen\n" }
    expect run_command("--words words --style slash", input: "\u{feff}Ärzt*in")
      == CommandResult { stdout: "\u{feff}Ärzt/in" }
    expect run_command("-w words -s colon -") == CommandResult {}
  })
}

test "titles are only protected if they're given" with scenarios {
  with_tool(() => {
    expect run_command("-w words -s colon -t titles", input: samples.title).stdout == samples.title
    expect run_command("-w words -s colon", input: samples.title).stdout
      == "Gesetz über Bürger:innenräte"
  })
}

test "phrases to review go to standard error, and the exit code is 1" with scenarios {
  with_tool(() => {
    expect run_command("-w words -s colon", input: "Ärzt*in\nÜber Maler*innen") == CommandResult {
      exit_code: 1,
      stdout: "Ärzt:in\nÜber Maler*innen",
      stderr: "-:2:6: Maler*innen: the noun isn't in the word list\n  suggestion: Maler:innen\n",
    }
  })
}

test "bad input is refused before anything is written" with scenarios {
  with_tool(() => {
    expect run_command("-w words -s star x") == refusal("\"x\": no such file or folder")
    expect run_command("-w words -s star", input: [0xfc]) == refusal("-: the text isn't UTF-8")
    expect run_command("-w bad -s star in") == refusal("bad:2: {word_list.Problem.columns.message}")
    expect run_command(each("-s star in", "-w words in", "-w words -s bold in")).exit_code == 2
  })
}

test "a reader that goes away ends the tool with 141" with scenarios {
  with_tool(() => {
    process = start_command("-w words -s star in")
    process.close_output()
    expect process.wait_for_exit(1m) == 141
  })
}

test "--ask prints a sheet in place of the text, and changes nothing else" with scenarios {
  with_tool(() => {
    text = "Ärzt*in\nÜber Maler*innen"
    expect run_command("-w words -s colon --ask", input: text) == CommandResult {
      ..run_command("-w words -s colon", input: text),
      stdout: "style: colon\n\n@ Ärzt*in Über \{Maler*innen}\n# the noun isn't in the word list\n"
        + "[ ] Maler:innen\n[ ] keep\n",
    }

    expect run_command("-w words -s star --ask in") == CommandResult { stdout: "style: star\n" }
  })
}

fn with_sheet(sheet: Str, options: Str, text: Str) -> CommandResult {
  scenarios.write_file("sheet", sheet)
  run_command("-w words -t titles --choices sheet {options}", input: text)
}

test "a tick follows its sentence through a revision, and one that finds none is reported"
    with scenarios {
  with_tool(() => {
    sheet = """
      style: pair

      @ \{Bürger*innen} können klagen.
      [x] Bürgerinnen und Bürger

      @ Wir helfen \{Lehrer*innen}.
      [x] Lehrerinnen und Lehrern
      """
    text = "Ein neuer Absatz.\n\nWir helfen\nLehrer*innen. Bürger*innen wird geholfen.\n"
    expect with_sheet(sheet, "-s pair", text) == CommandResult {
      exit_code: 1,
      stdout: text.replace("Lehrer*innen", "Lehrerinnen und Lehrern"),
      stderr: """
        -:4:15: Bürger*innen: the case can't be settled
          nominative or accusative plural: Bürgerinnen und Bürger
          dative plural: Bürgerinnen und Bürgern
        sheet:4: unused: no listed phrase has this context

        """,
    }

    both = "Bürger*innen können klagen. Wir helfen Lehrer*innen."
    expect with_sheet(sheet, "-s pair", both) == CommandResult {
      stdout: "Bürgerinnen und Bürger können klagen. Wir helfen Lehrerinnen und Lehrern.",
    }

    expect with_sheet(sheet, "-s pair", "Wir helfen Lehrer*innen.").exit_code == 1
  })
}

test "entries with the same context need as many phrases" with scenarios {
  with_tool(() => {
    sheet = """
      style: pair

      @ - \{Lehrer*innen}
      [x] Lehrerinnen und Lehrer

      @ - \{Lehrer*innen}
      [x] Lehrerinnen und Lehrern

      @ - \{Bürger*innen}
      [x] Bürgerinnen und Bürger
      """
    rest = "Es fehlen:\n\n- Bürger*innen\n\nWir helfen:\n\n- Bürger*innen\n"
    result =
      with_sheet(sheet, "-s pair", "- Lehrer*innen\n\nWir danken:\n\n- Lehrer*innen\n\n{rest}")
    expect result.stdout
      == "- Lehrerinnen und Lehrer\n\nWir danken:\n\n- Lehrerinnen und Lehrern\n\n{rest}"
    expect result.exit_code == 1
    expect result.stderr.ends_with("\nsheet:10: unused: {sheets.Reason.other_count.message}\n")
  })
}

test "a bad sheet is refused before anything is written" with scenarios {
  with_tool(() => {
    options = each("-s neutral", "-s neutral --ask")
    expect with_sheet("style: pair\n", options, "Lehrer*innen")
      == refusal("sheet:1: {sheets.Problem.other_style.message}")
    expect with_sheet("style: neutral\n\n[x] keep", options, "Lehrer*innen")
      == refusal("sheet:3: {sheets.Problem.no_entry.message}")
    expect run_command("-w words {options} --choices x in")
      == refusal("\"x\": no such file or folder")
  })
}

test "with both options, a fresh sheet has the used ticks" with scenarios {
  with_tool(() => {
    sheet = """
      style: pair

      @ \{Lehrer*innen} streiken.
      [X] Lehrerinnen und Lehrer

      @ \{Bürger*innen} können klagen.
      [x] Bürgerinnen und Bürger

      @ Wir helfen \{Ärzt*innen}.
      [ ] Eltern
      [x] Kindern

      @ \{Maler*innen} malen.
      [x] keep

      @ \{Bürger*innen} wird geholfen.
      [x] Allen!
      """
    text =
      "Wir helfen Ärzt*innen. Bürger*innen wird geholfen. Lehrer*innen streiken. Maler*innen malen."
    result = with_sheet(sheet, "-s pair", text)
    expect result.stderr.lines().last_items(2).map(line => line.cut_text(": unused: ").0)
      == ["sheet:7", "sheet:17"]
    expect with_sheet(sheet, "-s pair --ask", text) == CommandResult {
      ..result,
      stdout: """
        style: pair

        @ Wir helfen \{Ärzt*innen}.
        # the case can't be settled
        [ ] Ärztinnen und Ärzte
        [ ] Ärztinnen und Ärzten
        [x] Kindern
        [ ] keep

        @ \{Bürger*innen} wird geholfen.
        # the case can't be settled
        [ ] Bürgerinnen und Bürger
        [ ] Bürgerinnen und Bürgern
        [ ] keep

        @ \{Lehrer*innen} streiken.
        # the case can't be settled
        [x] Lehrerinnen und Lehrer
        [ ] Lehrerinnen und Lehrern
        [ ] keep

        @ \{Maler*innen} malen.
        # the noun isn't in the word list
        [ ] Malerinnen und Maler
        [ ] Malerinnen und Malern
        [x] keep

        """,
    }
  })
}

test "a sheet from another editor may mix suggestions and own wordings" with scenarios {
  with_tool(() => {
    sheet = """
      \u{feff}style: neutral

      @ Wir danken \{den *neuen* Ärzt*innen}1 herzlich.
      [x] den neuen Ärztinnen und Ärzten
      [ ] keep

      @ \{Die Bürger*innen} wählen.
      # mine
      [ ] Die Bürgerinnen und Bürger
      [X] Die Wahlberechtigten\u{20}

      @ Wir helfen \{Lehrer:innen} und den Student*innen.
      [ ] Lehrkräfte
      [x] Lehrkräften
      [ ] keep
      """
    text = "Wir danken den *neuen*\nÄrzt*innen1 herzlich. Die Bürger*innen wählen. "
      + "Wir helfen Lehrer:innen und den Student*innen.\n"
    expect with_sheet(sheet.replace("\n", "\r\n"), "-s neutral", text) == CommandResult {
      stdout: "Wir danken den *neuen*\nÄrztinnen und Ärzten1 herzlich. Die Wahlberechtigten wählen. "
        + "Wir helfen Lehrkräften und den Studierenden.\n",
    }
  })
}
