// What `run` makes of a script's text, and what it refuses before anything runs.
import server/scenarios { run_command, write_file }
import ../main { complaint, with_tool }
import ../transcripts { Transcript, expect_transcript }

test "a script whose lines end in a bare CR is played" with scenarios {
  expected = Transcript {
    steps: """
      > north writes physics A
        certified: physics v1/north = A
        north wrote physics v1/north = A
      > north reads physics
        north read physics v1/north = A
      """,
    accepted: ["physics v1/north = A"],
    sent: 32,
  }

  with_tool(() => {
    write_file("keys.txt", "# keys\rnorth writes physics A\rnorth reads physics\r")
    expect run_command("run keys.txt") == expected.result()
    expect run_command("run -", input: "east stockpiles physics A\rnorth reads physics\r").stdout
      .contains("\n> north reads physics\n")
  })
}

test "a removed branch can't write behind the byte order mark of a joined script" with scenarios {
  expected = Transcript {
    steps: """
      > east writes physics A
        certified: physics v1/east = A
        east wrote physics v1/east = A
      > remove east
        east has lost its key
      > east writes physics B
        refused: east preparing physics v2/east = B: the writer didn't sign it
      """,
    accepted: ["physics v1/east = A"],
    refused: ["1 because the writer didn't sign it"],
    sent: 40,
  }

  with_tool(() => {
    input = "\u{feff}east writes physics A\r\n\u{feff}# The second \u{feff} file\rremove east\n"
      + "\u{feff}\u{feff}east writes physics B\n"
    expect run_command("run -", input: input) == expected.result()
  })
}

test "a byte order mark inside a line is bad input" with scenarios {
  with_tool(() => {
    input = "east writes physics A\nremove east & \u{feff}east writes physics B\n"
    expect run_command("run -", input: input)
      == complaint("line 2: `<U+FEFF>east` has a byte order mark, which may only begin a line")
  })
}

test "a missing space doesn't turn a removal into a stockpile's values" with scenarios {
  with_tool(() => {
    input = "north writes physics A\neast stockpiles physics B C&remove east\n"
    expect run_command("run -", input: input) == complaint(
      "line 2: the stockpile's value `C&remove` has `&`, which needs a space on each side"
    )
  })
}

test "other words and comments may have an ampersand" with scenarios {
  expected = Transcript {
    steps: """
      > east stockpiles R&D A
        certified: R&D v1/east = A
      > north writes P&C A&B
        certified: P&C v1/north = A&B
        north wrote P&C v1/north = A&B
      """,
    accepted: ["P&C v1/north = A&B", "R&D v1/east = A (unfinished)"],
    sent: 38,
  }

  with_tool(() => {
    input = """
      east stockpiles R&D A # B& C
      north writes P&C A&B
      """
    expect run_command("run -", input: input) == expected.result()
  })
}

test "an investigation takes a record and nothing more" with scenarios {
  with_tool(() => {
    expect run_command("run -", input: "east forges physics A\nnorth investigates physics east\n")
      == complaint("line 2: expected `BRANCH investigates RECORD`")
  })
}

test "a misspelled removal is refused before anything runs" with scenarios {
  with_tool(() => {
    misspelled = "east writes physics A\nremove eats\neast writes physics B\n"
    expect run_command("run -", input: misspelled)
      == complaint("line 2: can't remove `eats`, since no step uses it as a branch")

    capital =
      "# East cheats\r\neast writes East East\rnorth reads East & remove East\nremove East\n"
    expect run_command("run -", input: capital)
      == complaint("line 3: can't remove `East`, since no step uses it as a branch")
  })
}

test "a misspelled cancel is refused before anything runs" with scenarios {
  with_tool(() => {
    input = "south reads physics\ncancel south\ncancel suoth\nremove suoth\n"
    expect run_command("run -", input: input)
      == complaint("line 3: can't cancel `suoth`, since no step uses it as a branch")
  })
}

test "a removal may name a branch that a later step uses, or impersonates" with scenarios {
  expect_transcript(Transcript {
    steps: """
      > remove east
        east has lost its key
      > remove north
        north has lost its key
      > east impersonates physics A as north
        refused: east preparing physics v1/north = A: the writer didn't sign it
        refused: east storing physics v1/north = A: the certificate is forged
      """,
    refused: ["1 because the certificate is forged", "1 because the writer didn't sign it"],
    sent: 24,
  })
}

test "a cancel may name a branch that a later step uses, or impersonates" with scenarios {
  with_tool(() => {
    input = "cancel east\ncancel north\neast impersonates physics A as north\n"
    expected = """
      > cancel east
        east has no step to cancel
      > cancel north
        north has no step to cancel
      > east impersonates physics A as north
        refused: east preparing
      """
    result = run_command("run -", input: input)
    expect result.exit_code == 0 and result.stdout.contains(expected)
  })
}

test "a script can't send control codes to the terminal" with scenarios {
  with_tool(() => {
    result = run_command("run -", input: "a writes k \u{1b}[2J")
    expect result.exit_code == 0 and not result.stdout.contains("\u{1b}")
  })
}
