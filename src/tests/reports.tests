// What the report says at the end of a run, and the exit code that goes with it.
import server/scenarios { run_command }
import ../main { with_tool }
import ../transcripts { Transcript, expect_transcript }

test "the report lists every version, refusal and late write" with scenarios {
  with_tool(() => {
    input = """
      north writes physics A
      north writes maths B
      east stockpiles physics C D & east stockpiles maths E F
      east forges art G
      west stockpiles art H
      remove east
      east releases physics
      east releases maths
      stop 2
      start 2
      """
    expected = """
      > stop 2
        replica 2 is stopped
      > start 2
        replica 2 is running

      Accepted versions:
        art v1/west = H (unfinished)
        maths v1/north = B
        maths v2/east = E
        physics v1/north = A
        physics v2/east = C
      Refused tricks:
        3 because the certificate is forged
        2 because the receipt is forged
        2 because the writer didn't sign it
        2 because the writer showed no receipt for its last write
      Writes that surfaced after a removal:
        physics v2/east = C
        maths v2/east = E
      Messages:
      """
    result = run_command("run - --corrupt 1 --loss 20 --repeats 5", input: input)
    expect result.exit_code == 0
    expect result.stdout.starts_with("4 replicas, 1 corrupt, quorum 3, seed 1\n\n> north")
    expect result.stdout.contains(expected)
  })
}

test "a writer whose write a reader finished is refused for want of a receipt" with scenarios {
  expect_transcript(Transcript {
    steps: """
      > east abandons physics A
        certified: physics v1/east = A
        east had physics v1/east = A stored at 1 replica
      > stop 4
        replica 4 is stopped
      > north reads physics
        north read physics v1/east = A, after writing it back
      > start 4
        replica 4 is running
      > east writes physics B
        refused: east preparing physics v2/east = B: the writer showed no receipt for its last write
      """,
    accepted: ["physics v1/east = A"],
    refused: ["1 because the writer showed no receipt for its last write"],
    sent: 49,
  })
}

test "a repeated message doesn't make a write surface" with scenarios {
  with_tool(() => {
    // Replica 1 stores the write before the removal, and nobody reads it or sends it on.
    for seed in 1..=8 {
      result = run_command("run - --repeats 50 --seed {seed}", input: "e abandons k A\nremove e")
      expect result.stdout.contains("\nWrites that surfaced after a removal:\n  none\n")
    }
  })
}

test "the report counts late messages, and the faults that were asked for" with scenarios {
  with_tool(() => {
    for seed in 0..10 {
      expect run_command("run one.txt --seed {seed}").stdout
        .contains("\nMessages: 24 sent, 0 lost, 0 repeated.\n")
    }

    lossy = run_command("run one.txt --loss 50").stdout
    expect not lossy.contains(" 0 lost") and lossy.contains(" 0 repeated")
    repetitive = run_command("run one.txt --repeats 50").stdout
    expect repetitive.contains(" 0 lost") and not repetitive.contains(" 0 repeated")
  })
}

test "steps that never reach a quorum are reported" with scenarios {
  with_tool(() => {
    result = run_command("run - --replicas 3", input: "stop 1 & stop 3\na reads k\na writes k X")
    expect result.exit_code == 0
    expect result.stdout.contains("\na still has 2 steps waiting for a quorum.\n")
  })
}

test "too many corrupt replicas break a rule, and the exit code says so" with scenarios {
  with_tool(() => {
    result = run_command("run - --corrupt 2", input: "e equivocates k A B")
    expect result.exit_code == 1
    expect result.stdout.contains("the rules aren't promised")
    expect result.stdout.ends_with(
      "RULE BROKEN: two values never earn certificates for one version and writer.\n"
    )
  })
}

test "the report names each rule that was broken" with scenarios {
  with_tool(() => {
    result = run_command("run - --corrupt 2", input: "e stockpiles k A B\nremove e\ne releases k")
    expect result.stdout.lines().last_items(2) == [
      "RULE BROKEN: a writer finishes each write before it earns another certificate.",
      "RULE BROKEN: at most one of a removed writer's writes to a record surfaces.",
    ]
  })
}
