import ./samples { endorse_by_quorum, evidence, proposal, write }

const first = write(1, "north", "ABCD")
const second = write(2, "north", "BBCD")

test "evidence verifies only for the exact write and stage that a quorum endorsed" {
  var notary = Notary(4)
  endorse_by_quorum(edit notary, :approved, first)
  expect notary.verifies(:approved, evidence(first))
  expect not notary.verifies(:stored, evidence(first))
  expect not notary.verifies(:approved, evidence(Write { ..first, value: "DDDD" }))
  expect not notary.verifies(:approved, evidence(Write { ..first, record: "maths" }))
}

test "only the real replicas that are named, and did endorse, count toward a quorum" {
  var notary = Notary(4)
  endorse_by_quorum(edit notary, :approved, first)
  notary.endorse(4, :approved, first)
  signers: List<Size> = each([0, 1], [0, 1, 3], [0, 1, 4])
  expect not notary.verifies(:approved, Evidence {
    write: first,
    signers: Frozen.of(Set.of(signers)),
  })
}

test "a removed branch can't sign, though what it signed before stays signed" {
  var notary = Notary(4)
  notary.sign(proposal(first))
  notary.remove("north")
  notary.sign(proposal(second))
  expect notary.is_signed(proposal(first))
  expect not notary.is_signed(proposal(second))
}

test "a signature can't cover a receipt that is only earned later" {
  var notary = Notary(4)
  next = proposal(second, base: first, receipt: first)
  notary.sign(next)
  endorse_by_quorum(edit notary, :stored, first)
  expect not notary.is_signed(next)

  notary.sign(next)
  expect notary.is_signed(next)
}
