// Which replicas a stockpile's first value goes to, when some are stopped.
import random
import server/scenarios
import ../branch { Job }
import ../quorums { quorum, tolerated }
import ../samples { FewReplicas, write }
import ../simulation {
  Setup, Simulation, advance, assign, obey, play, requests_in_flight, stopped_replicas,
}
import ../transcripts { Transcript, expect_transcript }

test "a stockpile is certified with the last replica stopped, and its release is no forgery"
    with scenarios {
  expect_transcript(Transcript {
    options: "--expel",
    steps: """
      > stop 4
        replica 4 is stopped
      > east stockpiles physics A
        certified: physics v1/east = A
      > east releases physics
        east had physics v1/east = A stored at 3 replicas
      > north investigates physics
        north accuses no branch over physics
      """,
    accepted: ["physics v1/east = A"],
    accused: [],
    sent: 34,
  })
}

test "a stockpile passes over each stopped replica" with scenarios {
  expect_transcript(Transcript {
    options: "--replicas 7",
    heading: "7 replicas, 0 corrupt, quorum 5, seed 1",
    steps: """
      > stop 3
        replica 3 is stopped
      > stop 7
        replica 7 is stopped
      > east stockpiles physics A B
        certified: physics v1/east = A
        refused: east preparing physics v2/east = B: the writer showed no receipt for its last write
        refused: east preparing physics v2/east = B: the receipt is forged
      > north investigates physics
        north accuses east over physics: forging, stockpiling
      """,
    accepted: ["physics v1/east = A (unfinished)"],
    refused: [
      "1 because the receipt is forged",
      "1 because the writer showed no receipt for its last write",
    ],
    accused: ["east: forging, stockpiling"],
    sent: 58,
  })
}

// The replicas that a proposal is on its way to, in order.
fn asked_to_approve(simulation: Simulation) -> List<Size> {
  proposals = requests_in_flight(simulation).filter(sent => sent.request is :prepare(_))
  proposals.map(sent => sent.replica).sorted()
}

// Replicas stop and start before the opening query and during it, so too few may be left.
test "a stockpile's first value goes to the last bare quorum that's running when its query ends" (
  replicas: FewReplicas,
  has_corrupt: Bool,
  seed: u64,
) {
  corrupt = if has_corrupt { tolerated(replicas) } else { 0 }
  var simulation = Simulation(Setup { replicas, corrupt, seed }), rng = random.new(seed)
  for _ in 0..rng.below(replicas) { obey(edit simulation, :stop(rng.below(replicas))) }
  assign(edit simulation, "east", Job { record: "physics", action: :cheat(:stockpile(["A"])) })
  while asked_to_approve(simulation).is_empty() {
    replica = rng.below(replicas)
    if rng.chance(0.3) { obey(edit simulation, :stop(replica)) }
    if not advance(edit simulation) { obey(edit simulation, :start(replica)) }
  }

  var expected = List.filled_by(replicas, replica => Size(replica))
  has_quorum = replicas - stopped_replicas(simulation).size >= quorum(replicas)
  if has_quorum {
    expected.retain(replica => not stopped_replicas(simulation).has(replica))
  }

  while expected.size > quorum(replicas) { _ = expected.remove(0) }
  expect asked_to_approve(simulation) == expected

  // So while a quorum runs, it earns its certificate and can be released without a charge.
  if not has_quorum { return }
  expect play(edit simulation, "east releases physics\nnorth investigates physics").last()
    == :outcome("north", :investigated("physics", Set()))
  expect simulation.audit.is_finished(write(1, "east", "A"))
}
