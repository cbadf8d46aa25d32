// With too many corrupt replicas, an honest branch can be refused or kept waiting. That breaks
// rule 7 of NOTES.md, and has to be reported.
import random
import server/scenarios { run_command }
import ../main { with_tool }
import ../network { Faults }
import ../simulation { Setup, Simulation, play, stopped_replicas }

test "an honest branch that's held up breaks a rule too" with scenarios {
  with_tool(() => {
    // Both honest replicas run in the end, and are a quorum. But the corrupt one may hide the first
    // write, and so have the second ask for the same version.
    (input, loss, symptom) = each(
      ("n writes k A\nn writes k B", 40, "refused: n preparing k v1/n = B"),
      ("stop 2\nn writes k A\nn reads m\nstart 2\nn writes k B & stop 3", 0, "n still has 1 step"),
    )
    var held_up = 0
    for seed in 0..100 {
      result =
        run_command("run - --replicas 3 --corrupt 1 --loss {loss} --seed {seed}", input: input)
      if not result.stdout.contains(symptom) { continue }
      expect result.exit_code == 1
      expect result.stdout.contains("\nRefused tricks:\n  none\n")
      expect result.stdout.contains("\n  RULE BROKEN for n: an honest branch is never refused, or")
      held_up += 1
    }

    expect held_up > 0
  })
}

// An honest branch, a cheat or a removed branch writes a record twice, and a replica may miss the
// first. Only the corrupt replica stops during a job, so the honest ones change between lines.
fn two_writes(record: Str, edit rng: random.Rng) -> List<Text> {
  writer = ["honest", "honest", "cheat", "removed"][rng.below(4)]
  [
    "{["stop", "start"][rng.below(2)]} {rng.between(1, 3)}",
    "{writer} writes {record} A",
    "reader reads physics",  // Late messages arrive meanwhile.
    "start {rng.between(1, 3)}",
    "{writer} writes {record} B" + if rng.chance(0.5) { " & stop 3" } else { "" },
    "start 1 & start 2 & start 3",
  ]
}

// Plays lines until the honest branch is held up, which one corrupt replica of three can bring
// about, and returns how.
fn check_for_hold_up(seed: u64) -> Text? {
  var rng = random.new(seed)
  faults = Faults { loss: if rng.chance(0.5) { 50 } else { 0 } }
  var simulation = Simulation(Setup { replicas: 3, corrupt: 1, faults, seed })
  _ = play(edit simulation, "cheat forges physics A")
  _ = simulation.run([:order(:remove("removed"))])
  for record in 0..30 {
    for line in two_writes("r{record}", edit rng) {
      events = play(edit simulation, line)
      is_refused = events.any(event => event is :outcome("honest", :refused(_, _)))
      is_waiting = simulation.waiting().any(((name, _)) => name == "honest")
      has_quorum =
        not stopped_replicas(simulation).has(0) and not stopped_replicas(simulation).has(1)
      is_held_up = is_refused or (is_waiting and has_quorum)
      expect simulation.audit.broken.has(:served) == is_held_up
      expect events.has(:noticed(:broken(:served, :branch("honest")))) == is_held_up
      if is_held_up {
        return if is_refused { "refused" } else { "kept waiting" }
      }
    }
  }

  none
}

test "the audit reports an honest branch that's held up, and no other" {
  var seen = Set<Text>()
  for seed in 0..200 {
    if check_for_hold_up(u64(seed)) is some(how) { seen.add(how) }
  }

  expect seen == Set.of(["refused", "kept waiting"])
}
