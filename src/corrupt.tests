import ./samples { proposal, write }

// The tests of whole runs would still pass, and show less, if one of these lies were lost.
test "corrupt replicas hide a record, invent a version and show one that's held back" {
  var cluster = Cluster(4, corrupt: 1), conspiracy = Conspiracy(), rng = random.new(1)
  audit = Audit(quorum: 3)
  held_back = write(1, "east", "A")
  expect conspiracy.answer(3, :prepare(proposal(held_back)), audit, edit cluster, edit rng)
    == :endorsed

  var shown = Set<Text>()
  for _ in 0..30 {
    reply = conspiracy.answer(3, :query("physics"), audit, edit cluster, edit rng)
    :newest(held) = reply else panic("a query isn't refused")
    shown.add(held?.write.value else "blank")
  }

  expect shown == Set.of(["blank", "invented", "A"])
}

test "corrupt replicas frame just the record's certified writers that have begun no trick" {
  var cluster = Cluster(4, corrupt: 1), conspiracy = Conspiracy(), rng = random.new(1)
  var audit = Audit(quorum: 3)
  elsewhere = Write { ..write(1, "west", "A"), record: "maths" }
  for certified in ["north", "removed", "cheat"].map(name => write(1, name, "A")) + [elsewhere] {
    for replica in 0..3 { audit.note_endorsement(replica, :approved, certified) }
  }

  for replica in 0..2 {
    audit.note_endorsement(replica, :approved, write(1, "south", "A"))
  }

  audit.note_removal("removed")
  audit.note_trick("cheat")

  framed = ["north", "removed"].map(branch => Charge { branch, offense: :forging })
  expect conspiracy.answer(3, :inquire("physics"), audit, edit cluster, edit rng)
    == :charges(Set.of(framed))
  expect conspiracy.answer(3, :inquire("art"), audit, edit cluster, edit rng) == :charges(Set())
}
