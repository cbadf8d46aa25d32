import ./samples { endorse_by_quorum, evidence, proposal, write }
import ./writes { Write }

const first = write(1, "north", "A")
const second = write(2, "south", "B")

test "a replica counts once, and only if it really endorsed the write" {
  var notary = Notary(4)
  endorse_by_quorum(edit notary, :approved, first)
  var round = Round(Ask.everyone(:prepare(proposal(first)), notary))
  for replica in [0, 0, 1, 3] { round.receive(replica, :endorsed, notary) }
  round.receive(3, :newest(none), notary)
  expect not round.has_quorum(notary)

  round.receive(2, :endorsed, notary)
  expect round.has_quorum(notary)
  expect round.evidence() == evidence(first)
}

test "one replica of four can't make a round hopeless" {
  notary = Notary(4)
  var round = Round(Ask.everyone(:prepare(proposal(first)), notary))
  expect round.commonest_refusal() is none
  for _ in 0..2 { round.receive(3, :refused(:unsigned), notary) }
  expect not round.is_hopeless(notary)

  round.receive(0, :refused(:old_number), notary)
  expect round.is_hopeless(notary)
  round.receive(1, :refused(:old_number), notary)
  expect round.commonest_refusal() == :old_number
}

test "a query ignores forged certificates, and those of other records" {
  var notary = Notary(4)
  elsewhere = Write { ..second, record: "maths" }
  endorse_by_quorum(edit notary, :approved, elsewhere)
  var round = Round(Ask.everyone(:query("physics"), notary))
  lie: Reply =
    each(:newest(evidence(second)), :newest(evidence(elsewhere)), :endorsed, :refused(:unsigned))
  round.receive(3, lie, notary)
  expect round.newest is none and round.unanswered.has(3)
}

test "a query finds the newest write, which is half finished unless a quorum holds it" {
  var notary = Notary(4)
  for certified in [first, second] { endorse_by_quorum(edit notary, :approved, certified) }
  endorse_by_quorum(edit notary, :stored, second)
  var round = Round(Ask.everyone(:query("physics"), notary))
  behind = each(0..4)
  for replica in 0..3 {
    round.receive(
      replica,
      :newest(evidence(if replica == behind { first } else { second })),
      notary,
    )
  }

  expect round.has_quorum(notary) and round.newest == evidence(second)
  expect (round.half_finished(notary) is none) == (behind == 3)
}

const forging = Charge { branch: "east", offense: :forging }

test "a charge stands once more replicas make it than may be corrupt" {
  (replicas, needed): (u8, Size) = each((1, 1), (3, 1), (4, 2), (6, 2), (7, 3), (100, 34))
  notary = Notary(replicas)
  var round = Round(Ask.everyone(:inquire("physics"), notary))
  for replica in 0..needed {
    expect round.standing_charges(notary).is_empty()
    round.receive(replica, :charges(Set.of([forging])), notary)
  }

  expect round.standing_charges(notary) == Set.of([forging])
}

test "a repeated answer, another offense and another branch add nothing to a charge" {
  notary = Notary(4)
  var round = Round(Ask.everyone(:inquire("physics"), notary))
  for _ in 0..2 { round.receive(3, :charges(Set.of([forging])), notary) }
  round.receive(0, :charges(Set.of([Charge { ..forging, offense: :jumping }])), notary)
  round.receive(1, :charges(Set.of([Charge { ..forging, branch: "west" }])), notary)
  round.receive(1, :charges(Set.of([forging])), notary)
  expect round.has_quorum(notary) and round.standing_charges(notary).is_empty()
}

test "only charges answer an inquiry, and they answer nothing else" {
  notary = Notary(4)
  (request, reply): (Request, Reply) = each(
    (:inquire("physics"), :newest(none)),
    (:inquire("physics"), :endorsed),
    (:inquire("physics"), :refused(:unsigned)),
    (:query("physics"), :charges(Set())),
    (:prepare(proposal(first)), :charges(Set())),
  )
  var round = Round(Ask.everyone(request, notary))
  round.receive(3, reply, notary)
  expect round.unanswered.has(3)
}
