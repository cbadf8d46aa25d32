import ./samples { write }

const first = write(1, "east", "A")
const second = write(2, "east", "B")

fn Audit.note_quorum(edit self, stage: Stage, write: Write) {
  for replica in 0..3 { @note_endorsement(replica, stage, write) }
}

fn Audit.note_whole(edit self, write: Write) {
  for stage in Stage.all { @note_quorum(stage, write) }
}

test "a write is certified once, when a quorum of different replicas has approved it" {
  var audit = Audit(quorum: 3)
  for replica in [0, 1, 1] { audit.note_endorsement(replica, :approved, first) }
  expect audit.take_findings().is_empty()
  for replica in [2, 2, 3] { audit.note_endorsement(replica, :approved, first) }
  expect audit.take_findings() == [:certified(first)]
}

test "a second value, a skipped number and a stockpile are each caught" {
  var audit = Audit(quorum: 3)
  audit.note_quorum(:approved, first)
  audit.note_quorum(:approved, write(1, "west", "Z"))
  expect audit.broken.is_empty()

  (bad, rule) = each(
    (write(1, "east", "Z"), Rule.one_value),
    (write(3, "south", "Z"), Rule.next_number),
    (Write { ..second, record: "maths" }, Rule.next_number),
    (second, Rule.in_turn),
  )
  audit.note_quorum(:approved, bad)
  expect audit.broken == Set.of([rule])
}

test "only a certified write that was unfinished at the removal surfaces" {
  var audit = Audit(quorum: 3)
  audit.note_whole(first)
  audit.note_quorum(:approved, second)
  audit.note_removal("east")
  audit.note_start("west", "physics")
  audit.note_read("west", first)
  audit.note_endorsement(3, :stored, write(9, "east", "Z"))
  expect audit.surfaced.is_empty()

  audit.note_quorum(:stored, second)
  expect audit.surfaced == Set.of([second]) and audit.broken.is_empty()

  audit.note_removal("east")
  audit.note_whole(write(3, "east", "C"))
  expect audit.broken == Set.of([Rule.one_late])
}

test "a second removal doesn't excuse a write that was finished after the first" {
  var audit = Audit(quorum: 3)
  audit.note_quorum(:approved, first)
  audit.note_removal("east")
  audit.note_whole(write(1, "west", "Z"))
  audit.note_quorum(:stored, first)
  audit.note_removal("east")
  expect audit.surfaced.is_empty()

  audit.note_start("south", "physics")
  audit.note_read("south", first)
  expect audit.surfaced == Set.of([first])
}

test "a write that has been overtaken doesn't surface" {
  var audit = Audit(quorum: 3)
  audit.note_quorum(:approved, first)
  audit.note_removal("east")
  audit.note_whole(write(2, "west", "Z"))
  audit.note_quorum(:stored, first)
  expect audit.surfaced.is_empty()
}

test "a job may miss a write that ends after it begins, but not one that ended before" {
  var audit = Audit(quorum: 3)
  audit.note_whole(first)
  audit.note_start("west", "physics")
  audit.note_whole(second)
  audit.note_read("west", first)
  expect audit.broken.is_empty()

  audit.note_start("west", "physics")
  match each(0..3) {
    0 => audit.note_read("west", first)
    1 => audit.note_read("west", none)
    else => audit.note_write("west", write(1, "west", "Z"))
  }

  expect audit.broken == Set.of([Rule.no_way_back])
}
