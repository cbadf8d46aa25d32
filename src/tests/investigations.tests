// Who an investigation accuses, when it does so, and how that's reported.
import random
import server/scenarios { run_command }
import ../branch { Job }
import ../charges { Charge, Offense }
import ../generator { honest_branches, made_up }
import ../main { with_tool }
import ../network { Faults }
import ../quorums { quorum, tolerated }
import ../samples { FaultRate, FewReplicas }
import ../script { Step }
import ../simulation { Setup, Simulation, cluster_of, play, rough }
import ../transcripts { Transcript, expect_transcript }

pub const east_forged = Set.of([Charge { branch: "east", offense: :forging }])

// Who is accused, and of what

test "an impersonator is accused, and not its victim" with scenarios {
  expect_transcript(Transcript {
    steps: """
      > north writes physics A
        certified: physics v1/north = A
        north wrote physics v1/north = A
      > east impersonates physics B as north
        refused: east preparing physics v2/north = B: the writer didn't sign it
        refused: east storing physics v2/north = B: the certificate is forged
      > south investigates physics
        south accuses east over physics: forging, impersonating
      > south investigates maths
        south accuses no branch over maths
      """,
    accepted: ["physics v1/north = A"],
    refused: ["1 because the certificate is forged", "1 because the writer didn't sign it"],
    accused: ["east: forging, impersonating"],
    sent: 64,
  })
}

test "abandoning or releasing a write that has no certificate is forging" with scenarios {
  expect_transcript(Transcript {
    steps: """
      > remove east
        east has lost its key
      > east abandons physics A
        refused: east preparing physics v1/east = A: the writer didn't sign it
        refused: east storing physics v1/east = A: the certificate is forged
      > east releases physics
        refused: east storing physics v1/east = A: the certificate is forged
      > north investigates physics
        north accuses east over physics: forging
      """,
    refused: ["2 because the certificate is forged", "1 because the writer didn't sign it"],
    accused: ["east: forging (removed)"],
    sent: 42,
  })
}

test "charges outlast a stop and aren't used up, and any branch may investigate" (seed: u64) {
  var simulation = Simulation(Setup { corrupt: each(0, 1), faults: rough, seed })
  _ = play(edit simulation, "north writes physics A\neast forges physics B\nremove north")
  _ = play(edit simulation, "stop 1 & stop 2 & stop 3\nstart 1 & start 2 & start 3")
  for branch in ["south", "east", "north"] {
    expect play(edit simulation, "{branch} investigates physics")
      == [:outcome(branch, :investigated("physics", east_forged))]
  }

  expect simulation.audit.is_honest("south")
}

test "an investigation is one message each way, and leaves a half-finished write alone" (
  seed: u64,
) {
  var simulation = Simulation(Setup { corrupt: each(0, 1), seed })
  _ = play(edit simulation, "east abandons physics A\nremove east")
  _ = simulation.finish()
  before = copy simulation
  expect play(edit simulation, "north investigates physics") + simulation.finish()
    == [:outcome("north", :investigated("physics", Set()))]
  expect simulation.network.traffic.sent == before.network.traffic.sent + 8
  expect cluster_of(simulation).notary.endorsements == cluster_of(before).notary.endorsements
}

// When an investigation ends

test "an investigation waits while there's no quorum" with scenarios {
  expect_transcript(Transcript {
    steps: """
      > east forges physics A
        refused: east storing physics v1/east = A: the certificate is forged
      > stop 1 & stop 2
        replica 1 is stopped
        replica 2 is stopped
      > north investigates physics
      > start 1
        replica 1 is running
        north accuses east over physics: forging
      > stop 3
        replica 3 is stopped
      > north investigates physics
      """,
    refused: ["1 because the certificate is forged"],
    accused: ["east: forging"],
    waiting: ["north still has 1 step waiting for a quorum."],
    sent: 30,
  })
}

test "an investigation takes its turn, and waits for a quorum" (seed: u64) {
  var simulation = Simulation(Setup { faults: rough, seed })
  _ = play(edit simulation, "stop 1 & stop 2")
  expect play(edit simulation, "east investigates physics & east forges physics A").is_empty()
  expect play(edit simulation, "east investigates physics").is_empty()
  expect simulation.waiting() == [("east", 3)]

  [_, before, :outcome(_, :refused(_, _)), after] = play(edit simulation, "start 2") else {
    panic("each step ends in turn")
  }

  expect before == :outcome("east", :investigated("physics", Set()))
  expect after == :outcome("east", :investigated("physics", east_forged))
}

test "an investigation waits behind a cheat's own stuck write, which holds up no other branch" {
  var simulation = Simulation(Setup {})
  _ = play(edit simulation, "east equivocates k A B\nstop 4\neast writes k A\neast investigates k")
  expect play(edit simulation, "north investigates k") is [:outcome("north", :investigated(_, _))]
  expect simulation.waiting() == [("east", 2)]
}

test "any branch's investigation ends while a bare quorum of honest replicas runs" (
  replicas: FewReplicas,
  seed: u64,
) {
  var simulation = Simulation(Setup { replicas, corrupt: tolerated(replicas), faults: rough, seed })
  _ = play(edit simulation, "east forges physics A\nsouth reads physics\nremove south")
  for replica in quorum(replicas)..replicas { _ = play(edit simulation, "stop {replica + 1}") }
  for branch in ["north", "east", "south"] {
    expect play(edit simulation, "{branch} investigates physics")
      == [:outcome(branch, :investigated("physics", east_forged))]
  }
}

// The summary

test "the summary has all that each branch was accused of, over any record" with scenarios {
  expect_transcript(Transcript {
    steps: """
      > west equivocates physics A B
        refused: west preparing physics v1/west = B: another value is approved for that version
        refused: west preparing physics v1/west = A: another value is approved for that version
        refused: west storing physics v1/west = A: the certificate is forged
        refused: west storing physics v1/west = B: the certificate is forged
      > east jumps physics C to 9
        refused: east preparing physics v9/east = C: the number isn't one above a certified one
        refused: east preparing physics v9/east = C: the certificate is forged
        refused: east storing physics v9/east = C: the certificate is forged
      > east stockpiles maths A B
        certified: maths v1/east = A
        refused: east preparing maths v2/east = B: the writer showed no receipt for its last write
        refused: east preparing maths v2/east = B: the receipt is forged
      > north investigates physics
        north accuses east over physics: forging, jumping
        north accuses west over physics: equivocating, forging
      > north investigates maths
        north accuses east over maths: forging, stockpiling
      """,
    accepted: ["maths v1/east = A (unfinished)"],
    refused: [
      "4 because the certificate is forged",
      "1 because the receipt is forged",
      "1 because the number isn't one above a certified one",
      "2 because another value is approved for that version",
      "1 because the writer showed no receipt for its last write",
    ],
    accused: ["east: forging, jumping, stockpiling", "west: equivocating, forging"],
    sent: 122,
  })
}

test "an investigation that never gets its turn still adds to the summary" with scenarios {
  with_tool(() => {
    expect run_command("run -", input: "stop 1 & stop 2\nn reads k\nn investigates k").stdout
      .contains("\nRefused tricks:\n  none\nAccused branches:\n  none\nWrites that surfaced")
  })
}

test "an accused branch is marked if it loses its key, before or after" with scenarios {
  with_tool(() => {
    input = "a forges k A & b forges k A & c forges k A\nremove c\nn investigates k\nremove a"
    expect run_command("run -", input: input).stdout.contains(
      "\nAccused branches:\n  a: forging (removed)\n  b: forging\n  c: forging (removed)\nWrites"
    )
  })
}

// False accusations

test "too many corrupt replicas frame an honest writer, which breaks a rule" with scenarios {
  expect_transcript(Transcript {
    options: "--corrupt 2",
    heading: """
      4 replicas, 2 corrupt, quorum 3, seed 1
      At least a third are corrupt, so the rules aren't promised.
      """,
    steps: """
      > stop 1
        replica 1 is stopped
      > north writes physics A
        certified: physics v1/north = A
        north wrote physics v1/north = A
      > south investigates physics
        RULE BROKEN for north: a branch that has begun no trick is never accused
        south accuses north over physics: forging
      """,
    accepted: ["physics v1/north = A"],
    accused: ["north: forging"],
    sent: 30,
    verdict: "RULE BROKEN: a branch that has begun no trick is never accused.",
    exit_code: 1,
  })
}

test "each false accusation is reported ahead of them all, even of a removed branch"
    with scenarios {
  with_tool(() => {
    // West only begins its trick after its own investigation, and is no longer framed after that.
    input = """
      stop 1
      west writes k A
      east writes k B
      cheat writes k C
      cheat forges m D & remove east
      west investigates k & west forges m E
      south investigates k
      """
    expected = """
      > west investigates k & west forges m E
        RULE BROKEN for east: a branch that has begun no trick is never accused
        RULE BROKEN for west: a branch that has begun no trick is never accused
        west accuses east over k: forging
        west accuses west over k: forging
        refused: west storing m v1/west = E: the certificate is forged
      > south investigates k
        RULE BROKEN for east: a branch that has begun no trick is never accused
        south accuses east over k: forging

      """
    result = run_command("run - --corrupt 2", input: input)
    expect result.exit_code == 1 and result.stdout.contains(expected)
  })
}

// Made-up scripts

// What each honest replica would answer now, even if it's stopped.
pub fn honest_answers(simulation: Simulation, record: Str) -> List<Set<Charge>> {
  var cluster = copy cluster_of(simulation), answers = List<Set<Charge>>()
  for replica in cluster.notary.all_replicas().filter(id => cluster_of(simulation).is_honest(id)) {
    :charges(held) =
      cluster.deliver(replica, "test", :inquire(record)) else panic("it's an inquiry")
    answers.push(held)
  }

  answers
}

// Adds an investigation to each line of a made-up script, at the same time as its other steps, and
// sometimes removes an honest branch. The generator's honest branches never begin a trick.
pub fn with_investigations(setup: Setup, lines: Size) -> List<(List<Step>, Text)> {
  var rng = random.new(setup.seed)
  made_up(setup.replicas, lines, setup.seed).map(line => {
    var steps = line.steps
    record: Text = ["physics", "maths"][rng.below(2)]
    investigator = ["north", "cheat1", "cheat2", "inspector"][rng.below(4)]
    steps.insert(
      rng.below(steps.size + 1),
      :job(investigator, Job { record, action: :investigate }),
    )
    if rng.chance(0.1) { steps.push(:order(:remove(honest_branches[rng.below(3)]))) }
    (steps, record)
  })
}

// Checks rules 11 and 12, and returns the offenses that stood.
fn check_investigations(setup: Setup, lines: Size) -> Set<Offense> {
  var simulation = Simulation(setup), seen = Set<Offense>()
  for (steps, record) in with_investigations(setup, lines) {
    is_first_in_line = simulation.waiting().is_empty()
    before = honest_answers(simulation, record)
    events = simulation.run(steps)
    after = honest_answers(simulation, record)
    expect after.all(held => held.all(charge => not honest_branches.has(charge.branch)))

    for event in events {
      if event is :removed(branch) and honest_branches.has(branch) {
        expect steps.has(:order(:remove(branch)))
      }

      :outcome(_, :investigated(asked, standing)) = event else continue
      for charge in standing {
        expect honest_answers(simulation, asked).any(held => held.has(charge))
        expect not setup.expels or cluster_of(simulation).notary.removed.has(charge.branch)
        seen.add(charge.offense)
      }

      if not is_first_in_line { continue }
      for charge in before[0] {
        if before.all(held => held.has(charge)) { expect standing.has(charge) }
      }
    }
  }

  expect simulation.audit.broken.is_empty() and simulation.waiting().is_empty()
  seen
}

test "in made-up scripts no honest branch is even charged, and what all replicas hold stands" (
  replicas: FewReplicas,
  has_corrupt: Bool,
  loss: FaultRate,
  repeats: FaultRate,
  expels: Bool,
  seed: u64,
) {
  corrupt = if has_corrupt { tolerated(replicas) } else { 0 }
  setup = Setup { replicas, corrupt, faults: Faults { loss, repeats }, seed, expels }
  _ = check_investigations(setup, lines: 20)
}

test "a long made-up script has every offense stand" {
  setup = Setup { corrupt: 1, faults: Faults { loss: 10, repeats: 30 } }
  expect check_investigations(setup, lines: 300) == Set.of(Offense.all)
}
