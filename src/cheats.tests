// Each trick is played through a whole simulation, on a rough network.
import ./network { Faults }
import ./replica { Refusal }
import ./report
import ./simulation { Setup, Simulation, play }

// `told` has the lines for each event.
type Story {
  told: List<Text> = [],
  refusals: List<Refusal> = [],
  certified: List<Text> = [],
  surfaced: List<Text> = [],
}

fn story_of(text: Str, seed: u64, replicas: u8 = 4, corrupt: u8 = 0) -> Story {
  setup = Setup { replicas, corrupt, faults: Faults { loss: 30, repeats: 20 }, seed }
  var simulation = Simulation(setup), story = Story {}
  for event in play(edit simulation, text) {
    story.told += report.event_lines(event)
    if event is :outcome(_, :refused(_, refusal)) { story.refusals.push(refusal) }
  }

  _ = simulation.finish()
  story.certified = simulation.audit.certified.map(write => write.text())
  story.surfaced = simulation.audit.surfaced.keys().map(write => write.text())
  story
}

test "splitting the replicas evenly certifies neither value, and harms only the cheat" (seed: u64) {
  story = story_of("e equivocates k A B\ne writes k C\nn writes k D", seed)
  expect story.refusals == [
    :conflicting_value,
    :conflicting_value,
    :forged_certificate,
    :forged_certificate,
    :conflicting_value,
  ]
  expect story.certified == ["k v1/n = D"]
}

test "splitting them unevenly certifies one value" (seed: u64) {
  story = story_of("e equivocates k A B", seed, replicas: 3)
  expect story.certified == ["k v1/e = B"]
  expect story.told.last() == "e had k v1/e = B stored at 3 replicas"
}

test "a jump is refused, with a real certificate or a forged one" (seed: u64) {
  story = story_of("n writes k A\ne jumps k B to {each(3, Int.max_value())}\nn writes k C", seed)
  expect story.refusals == [:skipped_number, :forged_certificate, :forged_certificate]
  expect story.certified == ["k v1/n = A", "k v2/n = C"]
}

test "a forged write is never read" (seed: u64) {
  story = story_of("e forges k A\nn reads k", seed)
  expect story.refusals == [:forged_certificate]
  expect story.told.last() == "n read k, which is blank"
}

test "an impersonator can't write in another's name, or use up its version" (seed: u64) {
  story = story_of("e impersonates k A as n\nn writes k B", seed)
  expect story.refusals == [:unsigned, :forged_certificate]
  expect story.certified == ["k v1/n = B"]
}

test "a cheat doesn't wait for a stopped replica" (seed: u64) {
  expect story_of("stop 1\ne equivocates k A B\ne reads k", seed).told.last()
    == "e read k, which is blank"
}

test "one write of a stockpile surfaces for each record after a removal" (seed: u64) {
  text = """
    e stockpiles k A B C & e stockpiles m X Y
    remove e
    e releases k & e releases m
    n reads k
    """
  story = story_of(text, seed, replicas: each(1, 4, 7))
  expect story.certified == ["k v1/e = A", "m v1/e = X"]
  expect story.surfaced == story.certified
  expect story.told.last() is some(line) and line.starts_with("n read k v1/e = A")
}

test "an honest write overtakes a stockpile" (seed: u64) {
  story = story_of("e stockpiles k A B\nremove e\nn writes k C\ne releases k\nn reads k", seed)
  expect story.surfaced.is_empty()
  expect story.told.last() is some(line) and line.starts_with("n read k v1/n = C")
}

test "a branch that keeps its key may finish its stockpile one write at a time" (seed: u64) {
  story = story_of("e stockpiles k A B\ne releases k\ne writes k C", seed)
  expect story.refusals == [:missing_receipt, :forged_receipt]
  expect story.certified == ["k v1/e = A", "k v2/e = B", "k v3/e = C"]
}

test "an abandoned write holds up its writer until it has the receipt" (seed: u64) {
  story = story_of("e abandons k A\nn writes k B\ne writes k C\ne releases k\ne writes k D", seed)
  expect story.refusals == [:missing_receipt]
  expect story.told.last() is some(line) and line.starts_with("e wrote") and line.ends_with("= D")
}

test "a reader completes a removed branch's abandoned write" (seed: u64) {
  story = story_of("e abandons k A\nremove e\nstop 4\nn reads k\nstart 4 & stop 1\ns reads k", seed)
  expect story.told.has("n read k v1/e = A, after writing it back")
  expect story.surfaced == ["k v1/e = A"]
  expect story.told.last() is some(line) and line.starts_with("s read k v1/e = A")
}

test "a corrupt replica gets a cheat one certificate and no more" (seed: u64) {
  (replicas, corrupt) = each((u8(4), u8(1)), (u8(7), u8(2)), (u8(13), u8(4)))
  expect story_of("e equivocates k A B", seed, replicas, corrupt).certified == ["k v1/e = B"]
  story = story_of("e stockpiles k A B C\nremove e\ne releases k", seed, replicas, corrupt)
  expect story.certified == ["k v1/e = A"] and story.surfaced == story.certified
}

test "one corrupt replica too many lets a whole stockpile surface" (seed: u64) {
  (replicas, corrupt) = each((u8(4), u8(2)), (u8(13), u8(5)))
  story = story_of("e stockpiles k A B\nremove e\ne releases k", seed, replicas, corrupt)
  expect story.surfaced == ["k v1/e = A", "k v2/e = B"]
  expect story.told.any(line => line.starts_with("RULE BROKEN at k v2/e = B: at most one"))
}

test "a corrupt replica's lies don't reach a reader" (seed: u64) {
  story = story_of("n writes k A\ne forges k B\ne jumps k C to 9\ns reads k", seed, corrupt: 1)
  expect story.told.last() is some(line) and line.starts_with("s read k v1/n = A")
}

test "an investigation names the offenses of each trick" (seed: u64) {
  (trick, verdict) = each(
    ("equivocates k A B", "e over k: equivocating, forging"),
    ("jumps k A to 9", "e over k: forging, jumping"),
    ("jumps k A to 2", "e over k: forging"),  // The number is right, but one certificate isn't.
    ("forges k A", "e over k: forging"),
    ("impersonates k A as n", "e over k: forging, impersonating"),
    ("stockpiles k A B", "e over k: forging, stockpiling"),
    ("abandons k A", "no branch over k"),
    ("forges m A", "no branch over k"),
  )
  story = story_of("n writes k Z\ne {trick}\ns investigates k", seed)
  expect story.told.filter(line => line.contains(" accuses ")) == ["s accuses {verdict}"]
}

test "branches are accused in the order of their names, with capitals first" (seed: u64) {
  story =
    story_of("b forges k A & a9 forges k A & Z forges k A & a10 forges k A\nb investigates k", seed)
  expect story.told.last_items(4)
    == ["Z", "a10", "a9", "b"].map(name => "b accuses {name} over k: forging")
}
