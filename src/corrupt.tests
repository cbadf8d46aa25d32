import ./samples { proposal, write }

// The tests of whole runs would still pass, and show less, if one of these lies were lost.
test "corrupt replicas hide a record, invent a version and show one that's held back" {
  var cluster = Cluster(4, corrupt: 1), conspiracy = Conspiracy(), rng = random.new(1)
  held_back = write(1, "east", "A")
  expect conspiracy.answer(3, :prepare(proposal(held_back)), edit cluster, edit rng) == :endorsed

  var shown = Set<Text>()
  for _ in 0..30 {
    reply = conspiracy.answer(3, :query("physics"), edit cluster, edit rng)
    :holds(held) = reply else panic("a query isn't refused")
    shown.add(held?.write.value else "blank")
  }

  expect shown == Set.of(["blank", "invented", "A"])
}
