// These tests run the real main on a simulated machine.
import server/scenarios { CommandResult, run_command }

const example: [u8] = embed "../examples/head.txt"
const example_report: [u8] = embed "../examples/head.out"
const golden = embed "golden/"
const readme: [u8] = embed "../README.md"
const readme_dossier: [u8] = embed "../examples/mirror.txt"

fn golden_text(name: Str) -> Text {
  file = golden.first_where(file => file.0 == name) else panic("the file is in golden/")
  file.1.utf8_lossy()
}

fn with_tool(scene: fn()) {
  scenarios.run(main, autostart: false, files: [("head.txt", example.utf8_lossy())], scene)
}

test "the example's history is printed, from a file or from standard input" with scenarios {
  expected = CommandResult { stdout: example_report.utf8_lossy() }
  with_tool(() => {
    expect run_command("head.txt") == expected
    expect run_command("", input: example.utf8_lossy()) == expected
  })
}

// Each command that README.md shows after a "$", with the indented lines below it.
fn readme_examples() -> List<(Text, Text)> {
  readme.utf8_lossy().split_text("\n    $ ").list()[1..].map(rest => {
    lines = rest.lines()
    end = lines[1..].find_where(line => not line.is_empty() and not line.starts_with("    "))
      else panic("some text follows each example")
    ("{lines[0]}", lines[1..end].map(line => "{line.trim_prefix("    ")}\n").join(""))
  })
}

test "README.md's examples run as they're shown" with scenarios {
  examples = readme_examples()
  expect examples.size == 4
  expect examples[0] == ("cat examples/mirror.txt", readme_dossier.utf8_lossy())

  scenarios.run(main, autostart: false, files: [("examples/mirror.txt", readme_dossier)], () => {
    for (command, shown) in examples[1..] {
      printed = run_command(command.trim_prefix("tmp/main "))
      if shown.strip_suffix("...\n") is some(start) {
        expect printed.exit_code == 0 and printed.stdout.starts_with(start)
      } else {
        expect printed == CommandResult { stdout: shown }
      }
    }
  })
}

test "a mistake or a missing file is reported, and no history is printed" with scenarios {
  with_tool(() => {
    expect run_command("", input: "object: Head\ndocument a 1931: A\ncites: b\n")
      == CommandResult { exit_code: 1, stderr: "provenance: line 3: there's no document 'b'\n" }
    expect run_command("x")
      == CommandResult { exit_code: 2, stderr: "provenance: \"x\": no such file or folder\n" }
  })
}

test "two documents can't have one id" with scenarios {
  input = """
    object: Bronze mirror

    document letter 1931: Ana to her brother
      firsthand 1925..1931 owner: Ana

    document letter 1950: Bo to his sister
      firsthand 1950 owner: Bo
    """

  stderr = "provenance: line 6: there's already a document 'letter'\n"
  with_tool(() => {
    expect run_command("", input) == CommandResult { exit_code: 1, stderr }
  })
}

test "a dossier can't send control characters to the terminal" with scenarios {
  with_tool(() => {
    printed = run_command(
      "",
      input: "object: \u{1B}[2J\ndocument \u{1B} 1931:\nfirsthand 1931 owner: \u{1B}",
    )
    expect printed.exit_code == 0 and not printed.stdout.has(0x1B)
    refused = run_command("", input: "document a \u{1B}[31m:")
    expect refused.exit_code == 1 and not refused.stderr.has(0x1B)
  })
}

test "a damaged dossier is refused or reported on, without a panic" (position: u16, new_byte: u8?) {
  var input = copy example
  index = Int(position) % input.size
  if new_byte is some(byte) { input[index] = byte } else { input.truncate(index) }
  parsed = Dossier.parse(input) catch _ { return }
  expect report.write(parsed).contains("\nOWNERSHIP\n")
}

test "a pasted dossier loses no line, whichever breaks it has" with scenarios {
  pasted = "object: Bronze mirror\r# Pasted from several places.\u{2028}"
    + "document letter 1931: Ana to her brother\u{B}firsthand 1925..1931 owner: Ana\r\n"
    + "document catalog 1985: Sale catalog\u{85}cites: letter\u{C}"
    + "secondhand 1931 owner: Ana\u{2029}firsthand 1985 sighting: Marlow's rooms\r"
  typed = """
    object: Bronze mirror
    document letter 1931: Ana to her brother
    firsthand 1925..1931 owner: Ana
    document catalog 1985: Sale catalog
    cites: letter
    secondhand 1931 owner: Ana
    firsthand 1985 sighting: Marlow's rooms
    """

  with_tool(() => {
    expect run_command("", input: pasted) == run_command("", input: typed)
    expect run_command("", input: example.utf8_lossy().replace("\n", "\r"))
      == CommandResult { stdout: example_report.utf8_lossy() }
  })
}

test "every break counts toward a mistake's line number" with scenarios {
  input = "object: Bronze mirror\r\n\rdocument letter 1931: A letter\u{2028}"
    + "firsthand 1950 owner: Ana\n"
  stderr = "provenance: line 4: a document of 1931 can't be evidence for 1950\n"
  with_tool(() => {
    expect run_command("", input) == CommandResult { exit_code: 1, stderr }
  })
}

test "a cutoff adds the verdict under the object's name" with scenarios {
  input = "object: Bowl\norigin: Italy\ndocument letter 1950:\nfirsthand 1950 location: France\n"
  with_tool(() => {
    expect run_command("--cutoff 1970-11", input).stdout.starts_with("""
      Bowl

      ABROAD BEFORE 1970-11
        Origin: Italy
        Documented at the time: 1 independent source in 1 document.
          letter  firsthand  1950 location: France  source 1

      """)
  })
}

test "a cutoff has to be a single date" with scenarios {
  cutoff = each("", "70", "1970s", "1970..1980", "1970..1970", "1970-13", "1970-02-30", "19701114")
  with_tool(() => {
    refused = run_command("--cutoff={cutoff}", input: "object: Bowl\norigin: Italy\n")
    expect refused.exit_code == 2 and refused.stdout.is_empty()
    expect refused.stderr.contains("--cutoff has to be a single date")
  })
}

test "a cutoff needs an origin" with scenarios {
  input = "object: Bronze mirror\ndocument letter 1950: Ana to her brother\n"
    + "firsthand 1950 location: France\n"
  stderr = "provenance: --cutoff needs an 'origin: COUNTRY' line in the dossier\n"
  with_tool(() => {
    expect run_command("--cutoff 1970", input) == CommandResult { exit_code: 1, stderr }
  })
}

test "two countries of origin on one line are refused" with scenarios {
  input = "object: Krater\norigin: Italy, Greece\n\ndocument diary 1930: Diary\n"
    + "  firsthand 1930 location: Italy\n"
  stderr = "provenance: line 2: 'Italy, Greece' has a comma: give one country on a line\n"
  with_tool(() => {
    expect run_command(each("", "--cutoff 1970"), input) == CommandResult { exit_code: 1, stderr }
  })
}

test "each dossier in golden/ gives the report that's kept beside it" with scenarios {
  (name, args) = each(
    ("locations", ""),
    ("documented", "--cutoff 1970 dossier.txt"),
    ("hearsay", "--cutoff 1970"),
    ("recalled", "--cutoff 1970"),
    ("contested", "--cutoff 1970"),
    ("exact-day", "--cutoff 1970-11-14"),
    ("not-shown", "--cutoff 1983"),
    ("without-letter", "--without letter dossier.txt"),
    ("without-license", "--cutoff 1970 --without license"),
    ("without-two", "--without note --without receipt --without note"),
    ("without-card", "--without card"),
    ("without-all", "--without label --cutoff 1970"),
    ("copies-of-letter", "--cutoff 1970 --without letter"),
    ("review-of-the-year", "--cutoff 1970"),
    ("news-of-the-year", ""),
    ("turkish-capitals", "--cutoff 1970"),
    ("hidden-loan", ""),
    ("longer-loan", ""),
    ("unrelated-deed", ""),
    ("card-and-book", "--cutoff 1970 --without card"),
    ("witnesses-of-lost-note", ""),
    ("review-before-cutoff", "--cutoff 1970-11-14"),
    ("vague-copy-of-loan", ""),
    ("unnamed-sale", "dossier.txt"),
    ("bequest-or-sale", ""),
    ("misdated-letter", "--cutoff 1970"),
    ("without-invoice", "--without invoice"),
  )

  text = golden_text("{name}.txt")
  scenarios.run(main, autostart: false, files: [("dossier.txt", text)], () => {
    expect run_command(args, input: if args.ends_with(".txt") { "" } else { text })
      == CommandResult { stdout: golden_text("{name}.out") }
  })
}

test "only a document that's in the dossier can be set aside" with scenarios {
  input = golden_text("without-letter.txt")
  id = each("diary", "Letter", "letter,survey", "")
  stderr = "provenance: --without: there's no document '{id}'\n"
  with_tool(() => {
    expect run_command("--without letter --without={id}", input)
      == CommandResult { exit_code: 1, stderr }
  })
}

test "a mistake is refused even in a document that's set aside" with scenarios {
  start = "object: Krater\norigin: Italy\n\ndocument diary 1930: Diary\n"
  (line, message) = each(
    (
      "firsthand 1930 location: Rome, Italy",
      "'Rome, Italy' has a comma: give one country on a line",
    ),
    ("firsthand 1950 owner: Ana", "a document of 1930 can't be evidence for 1950"),
    ("cites: note", "there's no document 'note'"),
  )

  with_tool(() => {
    expect run_command("--without diary", input: "{start}  {line}\n")
      == CommandResult { exit_code: 1, stderr: "provenance: line 5: {message}\n" }
  })
}

test "a set-aside document, or its id, can't send control characters either" with scenarios {
  input = "object: A\ndocument \u{1B} 1931: \u{1B}[2J\ncites: \u{1B}\nfirsthand 1931 owner: \u{1B}"
  with_tool(() => {
    printed = run_command("--without \u{1B}", input)
    expect printed.exit_code == 0 and not printed.stdout.has(0x1B)
    refused = run_command("--without \u{1B}[31m", input)
    expect refused.exit_code == 1 and not refused.stderr.has(0x1B)
  })
}
