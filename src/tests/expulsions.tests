// Who loses a key with `--expel`, and when.
import server/scenarios { run_command }
import ../charges { Charge }
import ../main { with_tool }
import ../samples { proposal, write }
import ../simulation { Setup, Simulation, play, rough }
import ../transcripts { Transcript, expect_transcript }
import ./investigations { east_forged }

test "the accused are expelled once, and a held-back write may still surface" with scenarios {
  expect_transcript(Transcript {
    options: "--expel",
    steps: """
      > east stockpiles physics A B
        certified: physics v1/east = A
        refused: east preparing physics v2/east = B: the writer showed no receipt for its last write
        refused: east preparing physics v2/east = B: the receipt is forged
      > west forges physics C
        refused: west storing physics v1/west = C: the certificate is forged
      > north investigates physics
        north accuses east over physics: forging, stockpiling
        north accuses west over physics: forging
        east has lost its key
        west has lost its key
      > east releases physics
        surfaced: physics v1/east = A, after east was removed
        east had physics v1/east = A stored at 4 replicas
        refused: east preparing physics v2/east = B: the writer didn't sign it
        refused: east storing physics v2/east = B: the certificate is forged
      > east writes physics D
        refused: east preparing physics v2/east = D: the writer didn't sign it
      > north investigates physics
        north accuses east over physics: forging, stockpiling
        north accuses west over physics: forging
      """,
    accepted: ["physics v1/east = A"],
    refused: [
      "2 because the certificate is forged",
      "1 because the receipt is forged",
      "2 because the writer didn't sign it",
      "1 because the writer showed no receipt for its last write",
    ],
    accused: ["east: forging, stockpiling (removed)", "west: forging (removed)"],
    surfaced: ["physics v1/east = A"],
    sent: 110,
  })
}

test "nobody is expelled for writing without a key, or for abandoning a write" with scenarios {
  expect_transcript(Transcript {
    options: "--expel",
    steps: """
      > remove south
        south has lost its key
      > south writes physics B
        refused: south preparing physics v1/south = B: the writer didn't sign it
      > east abandons physics A
        certified: physics v1/east = A
        east had physics v1/east = A stored at 1 replica
      > south investigates physics
        south accuses no branch over physics
      """,
    accepted: ["physics v1/east = A (unfinished)"],
    refused: ["1 because the writer didn't sign it"],
    accused: [],
    sent: 42,
  })
}

test "a corrupt replica may hide a charge that some missed, but can't have a writer expelled"
    with scenarios {
  expect_transcript(Transcript {
    options: "--corrupt 1 --expel",
    heading: "4 replicas, 1 corrupt, quorum 3, seed 1",
    steps: """
      > stop 1
        replica 1 is stopped
      > north writes physics A
        certified: physics v1/north = A
        north wrote physics v1/north = A
      > east forges physics B
        refused: east storing physics v2/east = B: the certificate is forged
      > start 1
        replica 1 is running
      > stop 2
        replica 2 is stopped
      > south investigates physics
        south accuses no branch over physics
      """,
    accepted: ["physics v1/north = A"],
    refused: ["1 because the certificate is forged"],
    accused: [],
    sent: 42,
  })
}

test "a script with no investigation plays the same with --expel" with scenarios {
  with_tool(() => {
    input = run_command("generate --lines 30").stdout
    expect run_command("run - --corrupt 1 --loss 10 --expel", input: input)
      == run_command("run - --corrupt 1 --loss 10", input: input)
  })
}

test "a cheat that accuses itself is expelled before its next step" (seed: u64) {
  var simulation = Simulation(Setup { faults: rough, seed, expels: true })
  events = play(
    edit simulation,
    "east forges physics A & east investigates physics & east writes physics B",
  )
  expect events[1..] == [
    :outcome("east", :investigated("physics", east_forged)),
    :removed("east"),
    :outcome("east", :refused(:prepare(proposal(write(1, "east", "B"))), :unsigned)),
  ]
}

test "investigations at the same time expel a branch once" (seed: u64) {
  var simulation = Simulation(Setup { faults: rough, seed, expels: true })
  _ = play(edit simulation, "east forges physics A")
  events = play(edit simulation, "north investigates physics & south investigates physics")
  expect events is [:outcome(_, _), :removed("east"), :outcome(_, _)]
}

test "with too many corrupt replicas, a framed branch is expelled like any other" (seed: u64) {
  var simulation = Simulation(Setup { corrupt: 2, seed, expels: true })
  _ = play(edit simulation, "stop 1\nnorth writes physics A")
  expect play(edit simulation, "south investigates physics") == [
    :noticed(:broken(:fair_blame, :branch("north"))),
    :outcome("south", :investigated("physics", Set.of([
      Charge { branch: "north", offense: :forging },
    ]))),
    :removed("north"),
  ]
}
