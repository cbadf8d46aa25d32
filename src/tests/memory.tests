// How much memory a run takes, as the replicas grow in number.
import sim
import ../quorums { tolerated }
import ../simulation { Setup, SimulatedReplicas, Simulation, play }

// All that it asks the heap for while it plays the script, which is more than it can keep.
fn bytes_to_play(edit simulation: Simulation, text: Str) -> Int {
  sim.bytes_allocated(() => {
    _ = play(edit simulation, text)
    _ = simulation.finish()
  })
}

test "with 1,000 replicas, writes to new records take under 5 MB each" {
  var simulation = Simulation(Setup { replicas: 1000 })
  expect bytes_to_play(edit simulation, "north writes r1 A\nnorth writes r2 A") < 2 * 5_000_000
}

fn bytes_for_step(step: Str, replicas: SimulatedReplicas, has_corrupt: Bool) -> Int {
  corrupt = if has_corrupt { tolerated(replicas) } else { 0 }
  var simulation = Simulation(Setup { replicas, corrupt })
  bytes_to_play(edit simulation, "north writes k A\nwest abandons k B\n{step}")
}

// Memory that grew with the square would grow 16 times. Tables double, so four isn't exact.
test "whatever the step, four times the replicas take less than five times the memory" {
  has_corrupt = each(false, true)
  step = each(
    "north writes k C",
    "north writes k C & cancel north\nnorth writes k D",
    "south reads k & north reads k",
    "east forges k C\nnorth investigates k",
    "east equivocates k C D",
    "east jumps k C to 9",
    "east impersonates k C as north",
    "east stockpiles k C D\neast releases k",
    "west releases k",
  )
  expect bytes_for_step(step, 400, has_corrupt) < 5 * bytes_for_step(step, 100, has_corrupt)
}
