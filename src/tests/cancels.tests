// What a cancel drops, and what it leaves. The tests of how a branch finishes a cancelled write are
// in cancelled_writes.tests.
import random { Rng }
import server/scenarios { run_command }
import ../branch { Job, Outcome }
import ../generator { honest_branches }
import ../main { with_tool }
import ../network { Faults }
import ../quorums { tolerated }
import ../samples { FaultRate, FewReplicas }
import ../script { Step }
import ../simulation {
  Setup, Simulation, advance, assign, cluster_of, last_read, obey, play, requests_in_flight,
}
import ../transcripts { Transcript, expect_transcript }
import ./investigations { honest_answers, with_investigations }

// Which steps are dropped

test "a cancel drops queued steps on every record, and later ones run" with scenarios {
  expect_transcript(Transcript {
    steps: """
      > stop 1 & stop 2
        replica 1 is stopped
        replica 2 is stopped
      > north reads maths
      > north writes physics A
      > north investigates physics
      > cancel north
        north cancelled 3 steps
      > start 1
        replica 1 is running
      > north writes physics B
        certified: physics v1/north = B
        north wrote physics v1/north = B
      """,
    accepted: ["physics v1/north = B"],
    accused: [],
    sent: 27,
  })
}

test "a cancel may find no step, and a branch may be called cancel" with scenarios {
  expect_transcript(Transcript {
    steps: """
      > north writes physics A
        certified: physics v1/north = A
        north wrote physics v1/north = A
      > cancel north
        north has no step to cancel
      > cancel reads maths
        cancel read maths, which is blank
      """,
    accepted: ["physics v1/north = A"],
    sent: 32,
  })
}

test "a cancel frees an investigation from behind a cheat's stuck write" with scenarios {
  expect_transcript(Transcript {
    steps: """
      > east equivocates physics A B
        refused: east preparing physics v1/east = B: another value is approved for that version
        refused: east preparing physics v1/east = A: another value is approved for that version
        refused: east storing physics v1/east = A: the certificate is forged
        refused: east storing physics v1/east = B: the certificate is forged
      > stop 4
        replica 4 is stopped
      > east writes physics A
      > east investigates physics
      > cancel east
        east cancelled 2 steps
      > east investigates physics
        east accuses east over physics: equivocating, forging
      """,
    refused: [
      "2 because the certificate is forged",
      "2 because another value is approved for that version",
    ],
    accused: ["east: equivocating, forging"],
    sent: 65,
  })
}

test "the summary counts only the steps that weren't cancelled" with scenarios {
  expect_transcript(Transcript {
    steps: """
      > stop 1 & stop 2
        replica 1 is stopped
        replica 2 is stopped
      > east stockpiles physics A B
      > west reads physics
      > cancel east
        east cancelled 1 step
      > cancel east
        east has no step to cancel
      """,
    waiting: ["west still has 1 step waiting for a quorum."],
    sent: 12,
  })
}

// Cancelled tricks

test "a cancel isn't a trick, and undoes only one that hadn't begun" {
  var simulation = Simulation(Setup {})
  text =
    "stop 1 & stop 2\neast forges k A\nwest reads k & west forges k A\ncancel east & cancel west"
  expect play(edit simulation, text)[2..] == [:cancelled("east", 1), :cancelled("west", 2)]
  expect not simulation.audit.is_honest("east") and simulation.audit.is_honest("west")
}

test "a removed branch's cancelled release leaves its write held back" with scenarios {
  expect_transcript(Transcript {
    steps: """
      > stop 4
        replica 4 is stopped
      > east abandons physics A
        certified: physics v1/east = A
        east had physics v1/east = A stored at 1 replica
      > remove east
        east has lost its key
      > stop 3
        replica 3 is stopped
      > east releases physics
      > cancel east
        east cancelled 1 step
      > start 3
        replica 3 is running
      > east releases physics
        surfaced: physics v1/east = A, after east was removed
        east had physics v1/east = A stored at 3 replicas
      """,
    accepted: ["physics v1/east = A"],
    surfaced: ["physics v1/east = A"],
    sent: 36,
  })
}

// Cancelled writes

test "a cancelled draft doesn't land on top of the final key" with scenarios {
  expect_transcript(Transcript {
    steps: """
      > stop 1 & stop 2
        replica 1 is stopped
        replica 2 is stopped
      > south writes physics DRAFT
      > north writes physics FINAL
      > cancel south
        south cancelled 1 step
      > start 1
        replica 1 is running
        certified: physics v1/north = FINAL
        north wrote physics v1/north = FINAL
      > west reads physics
        west read physics v1/north = FINAL
      """,
    accepted: ["physics v1/north = FINAL"],
    sent: 35,
  })
}

test "a cancel during a write comes at any point in it, and the next write always succeeds" {
  var seen = Set<(Size, Int)>()
  for seed in 0..100 {
    var simulation = Simulation(Setup { corrupt: 1, seed: u64(seed) })
    events = play(edit simulation, "cancel south & south writes physics A")
    some(:cancelled("south", dropped)) = events.last() else panic("the line ends with the cancel")
    expect events.count(event => event is :outcome(_, _)) == 1 - dropped

    [:outcome("south", :wrote(written))] = play(edit simulation, "south writes physics B")
        .filter(event => event is not :noticed(_)) else {
      panic("only the new write has a result")
    }

    expect written.value == "B"
      and last_read(play(edit simulation, "west reads physics")) == written
    seen.add((dropped, written.number))
  }

  // It came during the query, after that, or too late.
  expect seen == Set.of([(1, 1), (1, 2), (0, 2)])
}

test "a branch that expels itself doesn't go on to finish its cancelled write" with scenarios {
  expected = Transcript {
    options: "--expel --seed 111",
    heading: "4 replicas, 0 corrupt, quorum 3, seed 111",
    steps: """
      > south forges physics X
        refused: south storing physics v1/south = X: the certificate is forged
      > south writes physics DRAFT & stop 1 & stop 2 & stop 3 & stop 4
        replica 1 is stopped
        replica 2 is stopped
        replica 3 is stopped
        certified: physics v1/south = DRAFT
        replica 4 is stopped
      > cancel south
        south cancelled 1 step
      > start 1 & start 2 & start 3 & start 4
        replica 1 is running
        replica 2 is running
        replica 3 is running
        replica 4 is running
      > north writes physics FINAL
        certified: physics v1/north = FINAL
        north wrote physics v1/north = FINAL
      > south investigates physics & south writes physics NEW
        south accuses south over physics: forging
        south has lost its key
        refused: south preparing physics v2/south = NEW: the writer didn't sign it
      """,
    accepted: ["physics v1/north = FINAL", "physics v1/south = DRAFT (unfinished)"],
    refused: ["1 because the certificate is forged", "1 because the writer didn't sign it"],
    accused: ["south: forging (removed)"],
    sent: 83,
  }

  with_tool(() => {
    command = "run - {expected.options}"
    expect run_command(command, input: expected.script()) == expected.result()
    expect run_command(command, input: "{expected.script()}west reads physics").stdout
      .contains("\n  west read physics v1/north = FINAL\n")
  })
}

// How many of the branch's requests in flight are for a write of any value but this one.
fn other_writes_in_flight(simulation: Simulation, branch: Str, value: Str) -> Size {
  requests_in_flight(simulation).count(sent => {
    sent.branch == branch
      and sent.request.subject() is some((_, subject))
      and subject.value != value
  })
}

// Checks rule 14 after each message. A cheat writes and cancels, and loses its key by an order or
// by anyone's investigation. Each cancel changes the value that it writes. It never reads, since a
// reader may write back any write.
fn check_sending_without_key(edit simulation: Simulation, cheat: Str, edit rng: Rng) {
  record = "key_of_{cheat}"
  _ = play(edit simulation, "{cheat} forges {record} X")
  var cancels = 0
  for _ in 0..150 {
    before = other_writes_in_flight(simulation, cheat, "{cancels}")
    match rng.below(100) {
      0..=5 => assign(edit simulation, cheat, Job { record, action: :write("{cancels}") })
      6 | 7 => assign(edit simulation, cheat, Job { record, action: :investigate })
      8 => assign(edit simulation, "inspector", Job { record, action: :investigate })
      9 => obey(edit simulation, :remove(cheat))
      10..=13 => {
        obey(edit simulation, :cancel(cheat))
        cancels += 1
        continue
      }
      else => _ = advance(edit simulation)
    }

    if cluster_of(simulation).notary.removed.has(cheat) {
      expect other_writes_in_flight(simulation, cheat, "{cancels}") <= before
    }
  }
}

test "a branch sends nothing for a cancelled write once it has lost its key, in any way" (
  loss: FaultRate,
  repeats: FaultRate,
  seed: u64,
) {
  setup = Setup { replicas: each(1, 2, 4), faults: Faults { loss, repeats }, seed, expels: true }
  var simulation = Simulation(setup), rng = random.new(seed)
  for cheat in 0..10 {
    check_sending_without_key(edit simulation, "cheat{cheat}", edit rng)
  }
}

// Made-up scripts

// Adds cancels and outages to a made-up script, and makes each write's value different. The last
// line starts every replica.
fn with_cancels(setup: Setup, lines: Size) -> List<List<Step>> {
  var rng = random.new(setup.seed), writes = 0
  var script_steps = with_investigations(setup, lines).map(((steps, _)) => steps)
  for edit steps in script_steps {
    steps.retain(step => step is not :order(:remove(name)) or name != "north")
    for step in copy steps {
      if step is :job(branch, _) and rng.chance(0.3) { steps.push(:order(:cancel(branch))) }
    }

    for edit step in steps {
      if edit step is :job(_, job) and job.action is :write(_) {
        writes += 1
        job.action = :write("{writes}")
      }
    }

    if rng.chance(0.2) { steps.push(:order(:cancel(honest_branches[rng.below(3)]))) }
    if rng.chance(0.3) { steps.push(:order(:stop(rng.below(setup.replicas)))) }
    if rng.chance(0.3) { steps += start_all(setup) }
  }

  script_steps.push(start_all(setup))
  script_steps
}

fn start_all(setup: Setup) -> List<Step> {
  List.filled_by(setup.replicas, replica => Step.order(:start(replica)))
}

fn is_result_of(outcome: Outcome, job: Job) -> Bool {
  match outcome {
    :wrote(it) => job == Job { record: it.record, action: :write(it.value) }
    :refused(:prepare(it), :unsigned) => job
      == Job { record: it.write.record, action: :write(it.write.value) }
    :found(record, _) => job == Job { record, action: :read }
    :wrote_back(it) => job == Job { record: it.record, action: :read }
    :investigated(record, _) => job == Job { record, action: :investigate }
    :planted(_, _) | :refused(_, _) => false
  }
}

// Checks rule 13 against a plain queue for each branch. A trick has any number of outcomes, so a
// cheat's queue only says that it has had a step since its last cancel.
fn check_cancels(setup: Setup, lines: Size) {
  var simulation = Simulation(setup), queues = Map<Text, List<Job>>()
  for steps in with_cancels(setup, lines) {
    for step in steps {
      if step is :job(branch, job) { queues.get_or_insert(branch, []).push(job) }
    }

    for event in simulation.run(steps) {
      if event is :cancelled(branch, dropped) {
        expect steps.has(:order(:cancel(branch)))
        queue = replace(edit queues.get_or_insert(branch, []), [])
        expect branch.starts_with("cheat") or dropped == queue.size
      }

      :outcome(branch, outcome) = event else continue
      expect not queues[branch].is_empty()
      if not branch.starts_with("cheat") { expect is_result_of(outcome, queues[branch].remove(0)) }
    }

    for branch, queue in queues {
      waiting = simulation.waiting().first_where(((name, _)) => name == branch)?.1 else 0
      expect if branch.starts_with("cheat") { waiting <= queue.size } else { waiting == queue.size }
    }
  }

  expect simulation.finish().all(event => event is :noticed(_))
  expect simulation.audit.broken.is_empty() and simulation.waiting().is_empty()
  for held in honest_answers(simulation, "physics") + honest_answers(simulation, "maths") {
    expect held.all(charge => charge.branch.starts_with("cheat"))
  }
}

test "in made-up scripts a cancel drops just its branch's steps, and gets no honest one charged" (
  replicas: FewReplicas,
  has_corrupt: Bool,
  loss: FaultRate,
  repeats: FaultRate,
  expels: Bool,
  seed: u64,
) {
  corrupt = if has_corrupt { tolerated(replicas) } else { 0 }
  setup = Setup { replicas, corrupt, faults: Faults { loss, repeats }, seed, expels }
  check_cancels(setup, lines: 25)
}
