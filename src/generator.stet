// Makes up a script, in which three honest branches work beside two cheats. A cheat that's removed
// is replaced by a new one. Only one that has done a step is removed, or `run` could refuse the
// script.
import random { Rng }
import ./quorums { ReplicaCount }

pub const honest_branches: List<Text> = ["north", "south", "west"]
const records: List<Text> = ["physics", "maths"]

pub type Generator {
  replicas: ReplicaCount,
  rng: Rng,
  removed: Int = 0,          // The cheats are numbered from 1, and are removed in that order.
  active: Set<Int> = Set(),  // the cheats that have done a step, and haven't been removed
  stopped: Int? = none,      // At most one replica is stopped at a time.
}

pub fn Generator.new(replicas: ReplicaCount, seed: u64) -> Generator {
  Generator { replicas, rng: random.new(seed) }
}

// Passes on `count` lines, and then one more if a replica has to be started again.
pub fn Generator.each_line(edit self, count: Size, emit: fn(Str)) {
  for _ in 0..count {
    var steps = List<Text>()
    for _ in 0..@rng.between(1, 3) { steps.push(@step()) }
    emit(steps.join(" & "))
  }

  if @stopped is not none { emit(@stop_or_start()) }
}

fn Generator.step(edit self) -> Text {
  record = @one_of(records)
  match @rng.below(20) {
    0..=4 => "{@one_of(honest_branches)} writes {record} {@answers()}"
    5..=10 => "{@one_of(honest_branches)} reads {record}"
    11..=16 => @cheat_step(@removed + @rng.between(1, 2), record)
    17 | 18 => @removal(record)
    else => @stop_or_start()
  }
}

fn Generator.cheat_step(edit self, cheat: Int, record: Str) -> Text {
  @active.add(cheat)
  "cheat{cheat} {@trick(record)}"
}

fn Generator.trick(edit self, record: Str) -> Text {
  value = @answers()
  match @rng.below(10) {
    0 => "equivocates {record} {value} {@answers()}"
    1 => "jumps {record} {value} to {@rng.between(1, 1000)}"
    2 => "forges {record} {value}"
    3 => "impersonates {record} {value} as {@one_of(honest_branches)}"
    4 => "abandons {record} {value}"
    5..=7 => "stockpiles {record} {value} {@answers()} {@answers()}"
    8 => "releases {record}"
    else => "writes {record} {value}"
  }
}

// Removes the oldest cheat, or releases what the last one to be removed held back. If the
// oldest has done no step yet, it does one instead.
fn Generator.removal(edit self, record: Str) -> Text {
  if @removed > 0 and @rng.chance(0.6) { return "cheat{@removed} releases {record}" }
  oldest = @removed + 1
  if not @active.swap_remove(oldest) { return @cheat_step(oldest, record) }
  @removed = oldest
  "remove cheat{oldest}"
}

fn Generator.stop_or_start(edit self) -> Text {
  if @stopped.take() is some(replica) { return "start {replica}" }
  replica = @rng.between(1, @replicas)
  @stopped = replica
  "stop {replica}"
}

// An answer key for four questions.
fn Generator.answers(edit self) -> Text {
  var key = ""
  for _ in 0..4 { key.add(@one_of(["A", "B", "C", "D"])) }
  key
}

fn Generator.one_of(edit self, choices: [Text]) -> Text { choices[@rng.below(choices.size)] }
