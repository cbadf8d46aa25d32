// Each trick is played through a whole simulation, on a rough network.
import ./network { Faults }
import ./replica { Refusal }
import ./report
import ./script
import ./simulation { Setup, Simulation }

// `told` has a line for each event.
type Story { told: List<Text>, refusals: List<Refusal>, certified: List<Text> }

fn play(text: Str, seed: u64, replicas: u8 = 4) -> Story {
  setup = Setup { replicas, faults: Faults { loss: 30, repeats: 20 }, seed }
  var simulation = Simulation(setup), story = Story { told: [], refusals: [], certified: [] }
  for line in script.parse(text, replicas) {
    for event in simulation.run(line.steps) {
      story.told.push(report.event_line(event))
      if event is :outcome(_, :refused(_, refusal)) { story.refusals.push(refusal) }
    }
  }

  _ = simulation.finish()
  story.certified = simulation.audit.certified.map(write => write.text())
  story
}

test "splitting the replicas evenly certifies neither value, and harms only the cheat" (seed: u64) {
  story = play("e equivocates k A B\ne writes k C\nn writes k D", seed)
  expect story.refusals == [
    :conflicting_value,
    :conflicting_value,
    :forged_certificate,
    :forged_certificate,
    :conflicting_value,
  ]
  expect story.certified == ["k v1/n = D"]
}

test "splitting them unevenly certifies one value" (seed: u64) {
  story = play("e equivocates k A B", seed, replicas: 3)
  expect story.certified == ["k v1/e = B"]
  expect story.told.last() == "e had k v1/e = B stored at 3 replicas"
}

test "a jump is refused, with a real certificate or a forged one" (seed: u64) {
  story = play("n writes k A\ne jumps k B to {each(3, Int.max_value())}\nn writes k C", seed)
  expect story.refusals == [:skipped_number, :forged_certificate, :forged_certificate]
  expect story.certified == ["k v1/n = A", "k v2/n = C"]
}

test "a forged write is never read" (seed: u64) {
  story = play("e forges k A\nn reads k", seed)
  expect story.refusals == [:forged_certificate]
  expect story.told.last() == "n read k, which is blank"
}

test "an impersonator can't write in another's name, or use up its version" (seed: u64) {
  story = play("e impersonates k A as n\nn writes k B", seed)
  expect story.refusals == [:unsigned, :forged_certificate]
  expect story.certified == ["k v1/n = B"]
}

test "a cheat doesn't wait for a stopped replica" (seed: u64) {
  expect play("stop 1\ne equivocates k A B\ne reads k", seed).told.last()
    == "e read k, which is blank"
}
