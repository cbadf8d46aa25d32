// Plays made-up scripts through the whole simulation.
import ./network { Faults }
import ./quorums { quorum, tolerated }
import ./replica { Refusal }
import ./samples { FaultRate, FewReplicas }
import ./script { Line, Step }
import ./simulation { Event, Setup, SimulatedReplicas, Simulation, play_lines }

pub fn made_up(replicas: ReplicaCount, lines: Size, seed: u64) -> List<Line> {
  var text = "", generator = Generator(replicas, seed)
  generator.each_line(lines, line => text.add("{line}\n"))
  script.parse(text, replicas)
}

type Run { simulation: Simulation, steps: List<Step>, events: List<Event> }

fn made_up_run(setup: Setup, lines: Size) -> Run {
  var simulation = Simulation(setup)
  parsed = made_up(setup.replicas, lines, setup.seed)
  events = play_lines(edit simulation, parsed) + simulation.finish()
  Run { simulation, steps: parsed.flat_map(line => line.steps), events }
}

test "a script is accepted, and removes only cheats that have done a step" (
  replicas: SimulatedReplicas,
  lines: u8,
  seed: u64,
) {
  var seen = Set<Text>()
  for step in made_up(replicas, lines, seed).flat_map(line => line.steps) {
    if step is :job(branch, _) { seen.add(branch) }
    if step is :order(:remove(branch)) { expect seen.has(branch) }
  }
}

fn has_release_after_removal(lines: [Line]) -> Bool {
  var removed = Set<Text>()
  for step in lines.flat_map(line => line.steps) {
    if step is :order(:remove(branch)) { removed.add(branch) }
    if step is :job(branch, job) and job.action is :cheat(:release) and removed.has(branch) {
      return true
    }
  }

  false
}

test "most scripts of the usual length have a removal with a release after it" {
  var found = 0
  for seed in 0..200 {
    if has_release_after_removal(made_up(replicas: 4, lines: 20, u64(seed))) { found += 1 }
  }

  expect found > 100
}

test "the rules hold, and every honest step succeeds" (
  replicas: FewReplicas,
  has_corrupt: Bool,
  loss: FaultRate,
  repeats: FaultRate,
  seed: u64,
) {
  corrupt = if has_corrupt { tolerated(replicas) } else { 0 }
  run = made_up_run(Setup { replicas, corrupt, faults: Faults { loss, repeats }, seed }, lines: 25)
  expect run.simulation.audit.broken.is_empty()
  expect run.simulation.waiting().is_empty()

  for honest in honest_branches {
    asked = run.steps.count(step => step is :job(branch, _) and branch == honest)
    ended = run.events.count(event => {
      event is :outcome(branch, outcome) and branch == honest and outcome is not :refused(_, _)
    })

    expect ended == asked

    // Everything that's certified in its name is something that it wrote.
    for write in run.simulation.audit.certified {
      if write.writer == honest { expect run.events.has(:outcome(honest, :wrote(write))) }
    }
  }
}

test "a long script meets every refusal, and has writes surface" {
  run = made_up_run(Setup { corrupt: 1, faults: Faults { loss: 10, repeats: 10 } }, lines: 1000)
  expect Refusal.all.all(refusal => run.simulation.refusals.has(refusal))
  expect not run.simulation.audit.surfaced.is_empty()
  expect run.simulation.audit.broken.is_empty()
}

test "with too many corrupt replicas a run still ends, and skips no number and uses no false name" (
  replicas: FewReplicas,
  seed: u64,
) {
  run = made_up_run(Setup { replicas, corrupt: quorum(replicas) - 1, seed }, lines: 25)
  expect run.simulation.waiting().is_empty()
  expect not run.simulation.audit.broken.has(:next_number)
  expect not run.simulation.audit.broken.has(:own_name)
}
