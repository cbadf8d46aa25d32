// With too many corrupt replicas, a read or a write can go back. That breaks rule 5 of NOTES.md,
// and has to be reported.
import random
import server/scenarios { run_command }
import ../main { with_tool }
import ../network { Faults }
import ../samples { write }
import ../simulation { Setup, Simulation, play }
import ../writes { Write }

test "a read that goes back breaks a rule too" with scenarios {
  with_tool(() => {
    // Replica 2 misses the write, and with replica 1 stopped the corrupt ones may choose to hide
    // it.
    input = "stop 2\nn writes k A\nn reads m\nstart 2\nstop 1\ns reads k"
    broken = "RULE BROKEN: a read or a write never goes back before one that has ended."
    var hidden = 0
    for seed in 0..10 {
      result = run_command("run - --corrupt 2 --seed {seed}", input: input)
      is_hidden = result.stdout.contains("\n  s read k, which is blank\n")
      expect result.exit_code == if is_hidden { 1 } else { 0 }
      expect result.stdout.lines().last() == if is_hidden { broken } else { "Every rule held." }
      if is_hidden { hidden += 1 }
    }

    expect 0 < hidden < 10
  })
}

// Each line has a new branch do two jobs, one after the other, while one honest replica is stopped.
// New records keep coming, so that some replicas have blanks.
fn jobs_in_turn(lines: Size, seed: u64) -> Text {
  var rng = random.new(seed), text = ""
  for line in 0..lines {
    branch = "b{rng.below(10)}_{line}"
    stopped = rng.between(1, 2)
    records = List.filled_by(2, _ => "r{line / 10}_{rng.below(2)}")
    first = if rng.chance(0.5) { "writes {records[0]} A" } else { "reads {records[0]}" }
    text.add("stop {stopped}\n{branch} {first} & {branch} reads {records[1]}\nstart {stopped}\n")
  }

  text
}

// Compares the audit's findings with the outcomes, and adds to `seen` each kind of outcome and
// whether it went back. Two corrupt replicas of four can hide a write, so some really do.
fn check_for_going_back(seed: u64, edit seen: Set<(Text, Bool)>) {
  var simulation = Simulation(Setup { corrupt: 2, faults: Faults { loss: 20 }, seed })
  var newest = Map<Text, (Int, Text)>(), is_reported = false
  for event in play(edit simulation, jobs_in_turn(lines: 200, seed)) {
    if event is :noticed(:broken(:no_way_back, _)) { is_reported = true }
    :outcome(_, outcome) = event else continue
    (kind, record, given): (Text, Text, Write?) = match outcome {
      :found(asked, none) => ("blank", asked, none)
      :found(asked, some(it)) => ("found", asked, it)
      :wrote_back(it) => ("wrote back", it.record, it)
      :wrote(it) => ("wrote", it.record, it)
      :planted(_, _) | :refused(_, _) | :investigated(_, _) =>
        panic("no branch cheats, investigates or writes twice")
    }

    version: (Int, Text) = (given?.number else 0, given?.writer else "")
    edit floor = newest.get_or_insert(record, (0, ""))
    goes_back = version < floor
    expect is_reported == goes_back
    if not goes_back { floor = version }
    seen.add((kind, goes_back))
    is_reported = false
  }
}

test "the audit reports just the reads and writes that go back" {
  var seen = Set<(Text, Bool)>()
  for seed in 0..5 { check_for_going_back(u64(seed), edit seen) }
  for kind in ["blank", "found", "wrote back", "wrote"] {
    expect seen.has((kind, true)) and seen.has((kind, false))
  }
}

test "the audit reports a write that only repeats the last version" {
  var repeats = 0
  for seed in 0..20 {
    var simulation = Simulation(Setup { corrupt: 2, seed: u64(seed) })
    _ = play(edit simulation, "stop 2\nnorth writes physics A")
    _ = simulation.finish()
    events = play(edit simulation, "start 2\nstop 1\nnorth writes physics A")
    is_repeat = events.has(:outcome("north", :wrote(write(1, "north", "A"))))
    expect simulation.audit.broken.has(:no_way_back) == is_repeat
    if is_repeat { repeats += 1 }
  }

  expect repeats > 0
}
