import random { Rng }
import ./samples { write }

const first = write(1, "east", "A")
const second = write(2, "east", "B")

fn Audit.note_quorum(edit self, stage: Stage, write: Write) {
  if stage is :approved { @note_proposal(write.writer, write) }
  for replica in 0..3 { @note_endorsement(replica, stage, write) }
}

fn Audit.note_whole(edit self, write: Write) {
  for stage in Stage.all { @note_quorum(stage, write) }
}

test "a write is certified once, when a quorum of different replicas has approved it" {
  var audit = Audit(quorum: 3)
  audit.note_proposal("east", first)
  for replica in [0, 1, 1] { audit.note_endorsement(replica, :approved, first) }
  expect audit.take_findings().is_empty()
  for replica in [2, 2, 3] { audit.note_endorsement(replica, :approved, first) }
  expect audit.take_findings() == [:certified(first)]
}

test "a second value, a skipped number and a stockpile are each caught" {
  var audit = Audit(quorum: 3)
  audit.note_quorum(:approved, first)
  audit.note_quorum(:approved, write(1, "west", "Z"))
  expect audit.broken.is_empty()

  (bad, rule) = each(
    (write(1, "east", "Z"), Rule.one_value),
    (write(3, "south", "Z"), Rule.next_number),
    (Write { ..second, record: "maths" }, Rule.next_number),
    (second, Rule.in_turn),
  )
  audit.note_quorum(:approved, bad)
  expect audit.broken == Set.of([rule])
}

test "a certificate is caught if only another branch proposed its write" {
  var audit = Audit(quorum: 3)
  audit.note_proposal("west", first)
  audit.note_proposal("east", write(1, "east", "Z"))
  for replica in 0..3 { audit.note_endorsement(replica, :approved, first) }
  expect audit.broken == Set.of([Rule.own_name])
}

test "only a certified write that was unfinished at the removal surfaces" {
  var audit = Audit(quorum: 3)
  audit.note_whole(first)
  audit.note_quorum(:approved, second)
  audit.note_removal("east")
  audit.note_start("west", "physics")
  audit.note_read("west", first)
  audit.note_endorsement(3, :stored, write(9, "east", "Z"))
  expect audit.surfaced.is_empty()

  audit.note_quorum(:stored, second)
  expect audit.surfaced == Set.of([second]) and audit.broken.is_empty()

  audit.note_removal("east")
  audit.note_whole(write(3, "east", "C"))
  expect audit.broken == Set.of([Rule.one_late])
}

test "a second removal doesn't excuse a write that was finished after the first" {
  var audit = Audit(quorum: 3)
  audit.note_quorum(:approved, first)
  audit.note_removal("east")
  audit.note_whole(write(1, "west", "Z"))
  audit.note_quorum(:stored, first)
  audit.note_removal("east")
  expect audit.surfaced.is_empty()

  audit.note_start("south", "physics")
  audit.note_read("south", first)
  expect audit.surfaced == Set.of([first])
}

test "a write that has been overtaken doesn't surface" {
  var audit = Audit(quorum: 3)
  audit.note_quorum(:approved, first)
  audit.note_removal("east")
  audit.note_whole(write(2, "west", "Z"))
  audit.note_quorum(:stored, first)
  expect audit.surfaced.is_empty()
}

test "a job may miss a write that ends after it begins, but not one that ended before" {
  var audit = Audit(quorum: 3)
  audit.note_whole(first)
  audit.note_start("west", "physics")
  audit.note_whole(second)
  audit.note_read("west", first)
  expect audit.broken.is_empty()

  audit.note_start("west", "physics")
  match each(0..3) {
    0 => audit.note_read("west", first)
    1 => audit.note_read("west", none)
    else => audit.note_write("west", write(1, "west", "Z"))
  }

  expect audit.broken == Set.of([Rule.no_way_back])
}

// A plain model of the audit, for a quorum of two. It keeps all that it's told, and searches that.
type Model {
  proposals: List<(Text, Write)> = [],  // with their senders
  endorsements: Set<(Size, Stage, Write)> = Set(),
  certified: List<Write> = [],
  finished: List<Write> = [],
  ended: List<Write> = [],                       // finished, or given by a read or a write
  removals: List<(Text, List<Write>)> = [],      // with what was finished at the time
  ended_before: Map<Text, List<Write>> = Map(),  // when each branch's job began, for its record
  cheats: List<Text> = [],
  surfaced: Set<Write> = Set(),
  broken: Set<Rule> = Set(),
}

fn version(write: Write) -> (Int, Text) { (write.number, write.writer) }

fn Model.endorse(edit self, replica: Size, stage: Stage, write: Write) {
  if @endorsements.has((replica, stage, write)) { return }
  is_overtaken = @ended.any(it => it.record == write.record and version(it) >= version(write))
  if stage is :stored and @certified.has(write) and not is_overtaken { @show(write) }

  @endorsements.add((replica, stage, write))
  if [0, 1, 2].count(id => @endorsements.has((id, stage, write))) < 2 { return }
  if stage is :approved and not @certified.has(write) { @certify(write) }
  if stage is :stored {
    @finished.push_unique(write)
    @ended.push_unique(write)
  }
}

fn Model.certify(edit self, write: Write) {
  if not @proposals.has((write.writer, write)) { @broken.add(:own_name) }
  others = @certified.filter(other => other.record == write.record)
  if write.number > 1 and not others.any(other => other.number == write.number - 1) {
    @broken.add(:next_number)
  }

  for other in others {
    if other.writer != write.writer { continue }
    if other.number == write.number { @broken.add(:one_value) }
    if other.number < write.number and not @finished.has(other) { @broken.add(:in_turn) }
    if other.number > write.number and not @finished.has(write) { @broken.add(:in_turn) }
  }

  @certified.push(write)
}

fn Model.show(edit self, write: Write) {
  (_, finished) = @removals.first_where(removal => removal.0 == write.writer) else return
  if finished.has(write) { return }
  @surfaced.add(write)
  if @surfaced.count(it => it.record == write.record and it.writer == write.writer) > 1 {
    @broken.add(:one_late)
  }
}

fn Model.hold_up(edit self, branch: Str) {
  is_excused = @cheats.has(branch) or @removals.any(removal => removal.0 == branch)
  if not is_excused { @broken.add(:served) }
}

// Tells both of something that's chosen at random. Each reader keeps to one record.
fn tell_both(edit audit: Audit, edit model: Model, edit rng: Rng) {
  record = ["physics", "maths"][rng.below(2)]
  reader = "{record} reader {rng.below(2)}"
  writer = ["east", "west"][rng.below(2)]
  chosen = Write { record, number: rng.between(1, 4), writer, value: "{rng.below(2)}" }
  is_certified = model.certified.has(chosen)
  floors = copy model.ended_before.get(reader)
  match rng.below(44) {
    0 => {
      audit.note_removal(writer)
      model.removals.push((writer, model.finished))
    }
    1..=4 => {
      audit.note_start(reader, record)
      model.ended_before[reader] = model.ended.filter(it => it.record == record)
    }
    5..=9 => if floors is some(earlier) {
      found: Write? = if is_certified { chosen } else { none }
      audit.note_read(reader, found)
      if earlier.any(it => not is_certified or version(it) > version(chosen)) {
        model.broken.add(:no_way_back)
      }

      if is_certified {
        model.show(chosen)
        model.ended.push(chosen)
      }
    }
    10..=12 => if floors is some(earlier) and is_certified {
      audit.note_write(reader, chosen)
      if earlier.any(it => version(it) >= version(chosen)) { model.broken.add(:no_way_back) }
      model.ended.push(chosen)
    }
    13 => {
      audit.note_trick(writer)
      model.cheats.push(writer)
    }
    14 => {
      audit.note_refusal(writer)
      model.hold_up(writer)
    }
    15 => {
      honest_running = rng.below(4)
      audit.note_stall(writer, honest_running)
      if honest_running >= 2 { model.hold_up(writer) }
    }
    16 => {
      audit.note_accusations(Set.of([Charge { branch: writer, offense: :forging }]))
      if not model.cheats.has(writer) { model.broken.add(:fair_blame) }
    }
    else => {
      stage = Stage.all[rng.below(2)]
      if stage is :approved {
        sender: Text = if rng.chance(0.9) { writer } else { "impostor" }
        audit.note_proposal(sender, chosen)
        model.proposals.push((sender, chosen))
      }

      // Only replica 2, as if it were corrupt, says that it stored a write with no certificate.
      lowest = if stage is :stored and not is_certified { 2 } else { rng.below(3) }
      for replica in lowest..3 {
        audit.note_endorsement(replica, stage, chosen)
        model.endorse(replica, stage, chosen)
      }
    }
  }
}

// A step that breaks a rule is undone after the comparison, so each breach has to be caught anew.
test "the audit agrees with a plain model" {
  var breaches = Set<Rule>()
  for seed in 0..60 {
    var rng = random.new(u64(seed)), audit = Audit(quorum: 2), model = Model {}
    for _ in 0..300 {
      var next_audit = audit, next_model = model
      tell_both(edit next_audit, edit next_model, edit rng)
      expect next_audit.broken == next_model.broken
      expect next_audit.surfaced == next_model.surfaced
      expect next_audit.certified == next_model.certified
      expect next_audit.certified.all(
        it => next_audit.is_finished(it) == next_model.finished.has(it)
      )
      breaches.add_all(next_model.broken)
      if next_model.broken.is_empty() {
        audit = next_audit
        model = next_model
      }
    }
  }

  expect breaches == Set.of(Rule.all)
}
