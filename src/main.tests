// The commands and their options. These tests run the real main on a simulated machine, and so do
// many in tests/, which has a file for each subject.
import server/scenarios { CommandResult, run_command, write_file }
import ./transcripts { Transcript, expect_transcript }

pub fn with_tool(scene: fn()) {
  scenarios.run(main, autostart: false, files: [("one.txt", "north writes physics A\n")], scene)
}

pub fn complaint(message: Str) -> CommandResult {
  CommandResult { exit_code: 2, stderr: "register: {message}\n" }
}

test "a script is played from a file or from standard input" with scenarios {
  with_tool(() => {
    from_file = run_command("run one.txt")
    expected = """
      4 replicas, 0 corrupt, quorum 3, seed 1

      > north writes physics A
        certified: physics v1/north = A
        north wrote physics v1/north = A

      Accepted versions:
        physics v1/north = A
      Refused tricks:
        none
      Writes that surfaced after a removal:
        none
      Messages: 24 sent, 0 lost, 0 repeated.
      Every rule held.

      """
    expect from_file == CommandResult { stdout: expected }
    expect run_command("run -", input: "north writes physics A") == from_file
  })
}

test "a made-up script can be played, and its seed decides the run" with scenarios {
  with_tool(() => {
    input = run_command("generate --lines 10 --replicas 7 --seed 3").stdout
    result = run_command("run - --replicas 7 --corrupt 2 --loss 20 --seed 5", input: input)
    expect result.exit_code == 0 and result.stdout.count("\n> ") == input.lines().size
    expect run_command("run - --replicas 7 --corrupt 2 --loss 20 --seed 5", input: input) == result
    expect run_command("run - --replicas 7 --corrupt 2 --loss 20 --seed 6", input: input) != result
  })
}

test "bad input is refused before anything runs" with scenarios {
  with_tool(() => {
    expect run_command("run x") == complaint("\"x\": no such file or folder")
    expect run_command("run -", input: "a reads k\nstop 9")
      == complaint("line 2: expected a replica from 1 to 4, and not `9`")
    write_file("latin1.txt", concat(["a writes k ", [0xe9]]))
    expect run_command("run latin1.txt") == complaint("the script isn't UTF-8")
    for options in ["--replicas 0", "--corrupt 3", "--loss 100", "--repeats 100", "--seed -1"] {
      result = run_command("run one.txt {options}")
      expect result.exit_code == 2 and result.stdout == ""
    }
  })
}

test "both commands take 1 to 1,000 replicas, and their help says so" with scenarios {
  with_tool(() => {
    command = each("run -", "generate")
    for replicas in [1001, 40_000, 0] {
      expect run_command("{command} --replicas {replicas}", input: "stop 1")
        == complaint("--replicas must be 1 to 1000 (see --help)")
    }

    for replicas in [1, 1000] {
      expect run_command("{command} --replicas {replicas}", input: "stop 1").exit_code == 0
    }

    expect run_command("{command} --help").stdout.contains("(1 to 1000)")
  })
}

test "an impersonator is accused, and not its victim" with scenarios {
  expect_transcript(Transcript {
    steps: """
      > north writes physics A
        certified: physics v1/north = A
        north wrote physics v1/north = A
      > east impersonates physics B as north
        refused: east preparing physics v2/north = B: the writer didn't sign it
        refused: east storing physics v2/north = B: the certificate is forged
      > south investigates physics
        south accuses east over physics: forging, impersonating
      > south investigates maths
        south accuses no branch over maths
      """,
    accepted: ["physics v1/north = A"],
    refused: ["1 because the certificate is forged", "1 because the writer didn't sign it"],
    accused: ["east: forging, impersonating"],
    sent: 64,
  })
}

test "the summary has all that each branch was accused of, over any record" with scenarios {
  expect_transcript(Transcript {
    steps: """
      > west equivocates physics A B
        refused: west preparing physics v1/west = B: another value is approved for that version
        refused: west preparing physics v1/west = A: another value is approved for that version
        refused: west storing physics v1/west = A: the certificate is forged
        refused: west storing physics v1/west = B: the certificate is forged
      > east jumps physics C to 9
        refused: east preparing physics v9/east = C: the number isn't one above a certified one
        refused: east preparing physics v9/east = C: the certificate is forged
        refused: east storing physics v9/east = C: the certificate is forged
      > east stockpiles maths A B
        certified: maths v1/east = A
        refused: east preparing maths v2/east = B: the writer showed no receipt for its last write
        refused: east preparing maths v2/east = B: the receipt is forged
      > north investigates physics
        north accuses east over physics: forging, jumping
        north accuses west over physics: equivocating, forging
      > north investigates maths
        north accuses east over maths: forging, stockpiling
      """,
    accepted: ["maths v1/east = A (unfinished)"],
    refused: [
      "4 because the certificate is forged",
      "1 because the receipt is forged",
      "1 because the number isn't one above a certified one",
      "2 because another value is approved for that version",
      "1 because the writer showed no receipt for its last write",
    ],
    accused: ["east: forging, jumping, stockpiling", "west: equivocating, forging"],
    sent: 122,
  })
}

test "an investigation waits while there's no quorum" with scenarios {
  expect_transcript(Transcript {
    steps: """
      > east forges physics A
        refused: east storing physics v1/east = A: the certificate is forged
      > stop 1 & stop 2
        replica 1 is stopped
        replica 2 is stopped
      > north investigates physics
      > start 1
        replica 1 is running
        north accuses east over physics: forging
      > stop 3
        replica 3 is stopped
      > north investigates physics
      """,
    refused: ["1 because the certificate is forged"],
    accused: ["east: forging"],
    waiting: ["north still has 1 step waiting for a quorum."],
    sent: 30,
  })
}

test "an investigation that never gets its turn still adds to the summary" with scenarios {
  with_tool(() => {
    expect run_command("run -", input: "stop 1 & stop 2\nn reads k\nn investigates k").stdout
      .contains("\nRefused tricks:\n  none\nAccused branches:\n  none\nWrites that surfaced")
  })
}

test "an accused branch is marked if it loses its key, before or after" with scenarios {
  with_tool(() => {
    input = "a forges k A & b forges k A & c forges k A\nremove c\nn investigates k\nremove a"
    expect run_command("run -", input: input).stdout.contains(
      "\nAccused branches:\n  a: forging (removed)\n  b: forging\n  c: forging (removed)\nWrites"
    )
  })
}

test "too many corrupt replicas frame an honest writer, which breaks a rule" with scenarios {
  expect_transcript(Transcript {
    options: "--corrupt 2",
    heading: """
      4 replicas, 2 corrupt, quorum 3, seed 1
      At least a third are corrupt, so the rules aren't promised.
      """,
    steps: """
      > stop 1
        replica 1 is stopped
      > north writes physics A
        certified: physics v1/north = A
        north wrote physics v1/north = A
      > south investigates physics
        RULE BROKEN for north: a branch that has begun no trick is never accused
        south accuses north over physics: forging
      """,
    accepted: ["physics v1/north = A"],
    accused: ["north: forging"],
    sent: 30,
    verdict: "RULE BROKEN: a branch that has begun no trick is never accused.",
    exit_code: 1,
  })
}

test "each false accusation is reported ahead of them all, even of a removed branch"
    with scenarios {
  with_tool(() => {
    // West only begins its trick after its own investigation, and is no longer framed after that.
    input = """
      stop 1
      west writes k A
      east writes k B
      cheat writes k C
      cheat forges m D & remove east
      west investigates k & west forges m E
      south investigates k
      """
    expected = """
      > west investigates k & west forges m E
        RULE BROKEN for east: a branch that has begun no trick is never accused
        RULE BROKEN for west: a branch that has begun no trick is never accused
        west accuses east over k: forging
        west accuses west over k: forging
        refused: west storing m v1/west = E: the certificate is forged
      > south investigates k
        RULE BROKEN for east: a branch that has begun no trick is never accused
        south accuses east over k: forging

      """
    result = run_command("run - --corrupt 2", input: input)
    expect result.exit_code == 1 and result.stdout.contains(expected)
  })
}

test "the accused are expelled once, and a held-back write may still surface" with scenarios {
  expect_transcript(Transcript {
    options: "--expel",
    steps: """
      > east stockpiles physics A B
        certified: physics v1/east = A
        refused: east preparing physics v2/east = B: the writer showed no receipt for its last write
        refused: east preparing physics v2/east = B: the receipt is forged
      > west forges physics C
        refused: west storing physics v1/west = C: the certificate is forged
      > north investigates physics
        north accuses east over physics: forging, stockpiling
        north accuses west over physics: forging
        east has lost its key
        west has lost its key
      > east releases physics
        surfaced: physics v1/east = A, after east was removed
        east had physics v1/east = A stored at 4 replicas
        refused: east preparing physics v2/east = B: the writer didn't sign it
        refused: east storing physics v2/east = B: the certificate is forged
      > east writes physics D
        refused: east preparing physics v2/east = D: the writer didn't sign it
      > north investigates physics
        north accuses east over physics: forging, stockpiling
        north accuses west over physics: forging
      """,
    accepted: ["physics v1/east = A"],
    refused: [
      "2 because the certificate is forged",
      "1 because the receipt is forged",
      "2 because the writer didn't sign it",
      "1 because the writer showed no receipt for its last write",
    ],
    accused: ["east: forging, stockpiling (removed)", "west: forging (removed)"],
    surfaced: ["physics v1/east = A"],
    sent: 110,
  })
}

test "nobody is expelled for writing without a key, or for abandoning a write" with scenarios {
  expect_transcript(Transcript {
    options: "--expel",
    steps: """
      > remove south
        south has lost its key
      > south writes physics B
        refused: south preparing physics v1/south = B: the writer didn't sign it
      > east abandons physics A
        certified: physics v1/east = A
        east had physics v1/east = A stored at 1 replica
      > south investigates physics
        south accuses no branch over physics
      """,
    accepted: ["physics v1/east = A (unfinished)"],
    refused: ["1 because the writer didn't sign it"],
    accused: [],
    sent: 42,
  })
}

test "a corrupt replica may hide a charge that some missed, but can't have a writer expelled"
    with scenarios {
  expect_transcript(Transcript {
    options: "--corrupt 1 --expel",
    heading: "4 replicas, 1 corrupt, quorum 3, seed 1",
    steps: """
      > stop 1
        replica 1 is stopped
      > north writes physics A
        certified: physics v1/north = A
        north wrote physics v1/north = A
      > east forges physics B
        refused: east storing physics v2/east = B: the certificate is forged
      > start 1
        replica 1 is running
      > stop 2
        replica 2 is stopped
      > south investigates physics
        south accuses no branch over physics
      """,
    accepted: ["physics v1/north = A"],
    refused: ["1 because the certificate is forged"],
    accused: [],
    sent: 42,
  })
}

test "a script with no investigation plays the same with --expel" with scenarios {
  with_tool(() => {
    input = run_command("generate --lines 30").stdout
    expect run_command("run - --corrupt 1 --loss 10 --expel", input: input)
      == run_command("run - --corrupt 1 --loss 10", input: input)
  })
}

test "a cancelled draft doesn't land on top of the final key" with scenarios {
  expect_transcript(Transcript {
    steps: """
      > stop 1 & stop 2
        replica 1 is stopped
        replica 2 is stopped
      > south writes physics DRAFT
      > north writes physics FINAL
      > cancel south
        south cancelled 1 step
      > start 1
        replica 1 is running
        certified: physics v1/north = FINAL
        north wrote physics v1/north = FINAL
      > west reads physics
        west read physics v1/north = FINAL
      """,
    accepted: ["physics v1/north = FINAL"],
    sent: 35,
  })
}

test "a cancel drops queued steps on every record, and later ones run" with scenarios {
  expect_transcript(Transcript {
    steps: """
      > stop 1 & stop 2
        replica 1 is stopped
        replica 2 is stopped
      > north reads maths
      > north writes physics A
      > north investigates physics
      > cancel north
        north cancelled 3 steps
      > start 1
        replica 1 is running
      > north writes physics B
        certified: physics v1/north = B
        north wrote physics v1/north = B
      """,
    accepted: ["physics v1/north = B"],
    accused: [],
    sent: 27,
  })
}

test "a cancel may find no step, and a branch may be called cancel" with scenarios {
  expect_transcript(Transcript {
    steps: """
      > north writes physics A
        certified: physics v1/north = A
        north wrote physics v1/north = A
      > cancel north
        north has no step to cancel
      > cancel reads maths
        cancel read maths, which is blank
      """,
    accepted: ["physics v1/north = A"],
    sent: 32,
  })
}

test "a cancel frees an investigation from behind a cheat's stuck write" with scenarios {
  expect_transcript(Transcript {
    steps: """
      > east equivocates physics A B
        refused: east preparing physics v1/east = B: another value is approved for that version
        refused: east preparing physics v1/east = A: another value is approved for that version
        refused: east storing physics v1/east = A: the certificate is forged
        refused: east storing physics v1/east = B: the certificate is forged
      > stop 4
        replica 4 is stopped
      > east writes physics A
      > east investigates physics
      > cancel east
        east cancelled 2 steps
      > east investigates physics
        east accuses east over physics: equivocating, forging
      """,
    refused: [
      "2 because the certificate is forged",
      "2 because another value is approved for that version",
    ],
    accused: ["east: equivocating, forging"],
    sent: 65,
  })
}

test "the summary counts only the steps that weren't cancelled" with scenarios {
  expect_transcript(Transcript {
    steps: """
      > stop 1 & stop 2
        replica 1 is stopped
        replica 2 is stopped
      > east stockpiles physics A B
      > west reads physics
      > cancel east
        east cancelled 1 step
      > cancel east
        east has no step to cancel
      """,
    waiting: ["west still has 1 step waiting for a quorum."],
    sent: 12,
  })
}

test "a removed branch's cancelled release leaves its write held back" with scenarios {
  expect_transcript(Transcript {
    steps: """
      > stop 4
        replica 4 is stopped
      > east abandons physics A
        certified: physics v1/east = A
        east had physics v1/east = A stored at 1 replica
      > remove east
        east has lost its key
      > stop 3
        replica 3 is stopped
      > east releases physics
      > cancel east
        east cancelled 1 step
      > start 3
        replica 3 is running
      > east releases physics
        surfaced: physics v1/east = A, after east was removed
        east had physics v1/east = A stored at 3 replicas
      """,
    accepted: ["physics v1/east = A"],
    surfaced: ["physics v1/east = A"],
    sent: 36,
  })
}

test "a branch that expels itself doesn't go on to finish its cancelled write" with scenarios {
  expected = Transcript {
    options: "--expel --seed 111",
    heading: "4 replicas, 0 corrupt, quorum 3, seed 111",
    steps: """
      > south forges physics X
        refused: south storing physics v1/south = X: the certificate is forged
      > south writes physics DRAFT & stop 1 & stop 2 & stop 3 & stop 4
        replica 1 is stopped
        replica 2 is stopped
        replica 3 is stopped
        certified: physics v1/south = DRAFT
        replica 4 is stopped
      > cancel south
        south cancelled 1 step
      > start 1 & start 2 & start 3 & start 4
        replica 1 is running
        replica 2 is running
        replica 3 is running
        replica 4 is running
      > north writes physics FINAL
        certified: physics v1/north = FINAL
        north wrote physics v1/north = FINAL
      > south investigates physics & south writes physics NEW
        south accuses south over physics: forging
        south has lost its key
        refused: south preparing physics v2/south = NEW: the writer didn't sign it
      """,
    accepted: ["physics v1/north = FINAL", "physics v1/south = DRAFT (unfinished)"],
    refused: ["1 because the certificate is forged", "1 because the writer didn't sign it"],
    accused: ["south: forging (removed)"],
    sent: 83,
  }

  with_tool(() => {
    command = "run - {expected.options}"
    expect run_command(command, input: expected.script()) == expected.result()
    expect run_command(command, input: "{expected.script()}west reads physics").stdout
      .contains("\n  west read physics v1/north = FINAL\n")
  })
}

test "abandoning or releasing a write that has no certificate is forging" with scenarios {
  expect_transcript(Transcript {
    steps: """
      > remove east
        east has lost its key
      > east abandons physics A
        refused: east preparing physics v1/east = A: the writer didn't sign it
        refused: east storing physics v1/east = A: the certificate is forged
      > east releases physics
        refused: east storing physics v1/east = A: the certificate is forged
      > north investigates physics
        north accuses east over physics: forging
      """,
    refused: ["2 because the certificate is forged", "1 because the writer didn't sign it"],
    accused: ["east: forging (removed)"],
    sent: 42,
  })
}
