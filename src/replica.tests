import random { Rng }
import ./samples { endorse_by_quorum, evidence, proposal, write }

const first = write(1, "north", "A")
const second = write(2, "north", "B")
const third = write(3, "north", "C")

// One replica, and a notary in which the other replicas' endorsements are set up by hand.
type Bench { replica: Replica = Replica(), notary: Notary = Notary(4) }

fn Bench.certify(edit self, write: Write) { endorse_by_quorum(edit @notary, :approved, write) }

fn Bench.finish(edit self, write: Write) {
  @certify(write)
  endorse_by_quorum(edit @notary, :stored, write)
}

fn Bench.ask(edit self, request: Request, sender: Str = "north") -> Reply {
  @replica.answer(sender, request, @notary)
}

fn Bench.propose(edit self, proposal: Proposal) -> Reply {
  @notary.sign(proposal)
  @ask(:prepare(proposal))
}

test "one value is approved for a version, as often as it's asked for" {
  var bench = Bench {}
  expect bench.propose(proposal(first)) == :endorsed
  expect bench.propose(proposal(write(1, "north", "Z"))) == :refused(:conflicting_value)
  expect bench.propose(proposal(first)) == :endorsed
  expect bench.propose(proposal(write(1, "south", "Z"))) == :endorsed
  expect bench.propose(proposal(Write { ..first, record: "maths", value: "Z" })) == :endorsed
}

test "a version can't be given a second value after it's finished or overtaken" {
  var bench = Bench {}
  expect bench.propose(proposal(first)) == :endorsed
  bench.finish(first)
  other_value = proposal(write(1, "north", "Z"), receipt: first)
  expect bench.propose(other_value) == :refused(:conflicting_value)
  expect bench.propose(proposal(second, first, first)) == :endorsed
  expect bench.propose(other_value) == :refused(:old_number)
}

test "a number has to be exactly one above a certificate of the same record" {
  var bench = Bench {}
  elsewhere = Write { ..second, record: "maths" }
  bench.certify(first)
  bench.certify(elsewhere)
  skipping = each(
    proposal(second),
    proposal(first, base: first),
    proposal(third, base: first),
    proposal(third, base: elsewhere),
    proposal(write(Int.max_value(), "north", "Z"), base: first),
  )
  expect bench.propose(skipping) == :refused(:skipped_number)
  expect bench.propose(proposal(third, base: second)) == :refused(:forged_certificate)
  expect bench.propose(proposal(second, base: first)) == :endorsed
}

test "only the receipt for its own last write lets a writer prepare another" {
  var bench = Bench {}
  bench.finish(first)
  expect bench.propose(proposal(second, first, first)) == :endorsed
  bench.certify(second)
  expect bench.propose(proposal(third, second)) == :refused(:missing_receipt)
  expect bench.propose(proposal(third, second, second)) == :refused(:forged_receipt)

  unrelated = each(first, write(2, "south", "B"), Write { ..second, record: "maths" })
  bench.finish(unrelated)
  expect bench.propose(proposal(third, second, unrelated)) == :refused(:missing_receipt)

  bench.finish(second)
  expect bench.propose(proposal(third, second, second)) == :endorsed
}

test "a replica that missed a write accepts the receipt for it" {
  var bench = Bench {}
  expect bench.propose(proposal(first)) == :endorsed
  bench.finish(second)
  expect bench.propose(proposal(third, second, second)) == :endorsed
}

test "an unsigned proposal is refused, and doesn't get in its writer's way" {
  var bench = Bench {}
  expect bench.ask(:prepare(proposal(write(1, "north", "Z")))) == :refused(:unsigned)
  expect bench.propose(proposal(first)) == :endorsed
}

test "a replica holds the newest certified write, whatever order they come in" {
  var bench = Bench {}
  expect bench.ask(:store(evidence(third))) == :refused(:forged_certificate)
  expect bench.ask(:query("physics")) == :newest(none)

  tied = write(2, "south", "A")
  arrivals: List<Write> = each([first, second, tied], [tied, second, first], [second, tied, first])
  for arrival in arrivals {
    bench.certify(arrival)
    expect bench.ask(:store(evidence(arrival))) == :endorsed
  }

  expect bench.ask(:query("physics")) == :newest(evidence(tied))
}

fn drawn_write(edit rng: Rng) -> Write {
  write(rng.between(1, 3), ["north", "south"][rng.below(2)], ["A", "B"][rng.below(2)])
}

fn drawn_proposal(edit rng: Rng) -> Proposal {
  base: Write? = if rng.chance(0.7) { drawn_write(edit rng) } else { none }
  receipt: Write? = if rng.chance(0.5) { drawn_write(edit rng) } else { none }
  proposal(drawn_write(edit rng), base, receipt)
}

// Goes by the words that a user reads, so new words need a meaning here. `approved` is what the
// replica has approved so far, in order.
fn is_true(reason: Str, asked: Proposal, approved: [Write], notary: Notary) -> Bool {
  own = approved.filter(earlier => earlier.writer == asked.write.writer)
  number = asked.write.number
  match reason {
    "the certificate is forged" => asked.base is some(base) and not notary.verifies(:approved, base)
    "the receipt is forged" =>
      asked.receipt is some(receipt) and not notary.verifies(:stored, receipt)
    "the writer didn't sign it" => not notary.is_signed(asked)
    "the number isn't one above a certified one" => number != (asked.base?.write.number else 0) + 1
    "another value is approved for that version" =>
      own.any(earlier => earlier.number == number and earlier.value != asked.write.value)
    "the writer has gone past that number" => own.any(earlier => earlier.number > number)
    "the writer showed no receipt for its last write" =>
      own.last() is some(last) and asked.receipt?.write != last
    else => false
  }
}

test "the reason that's given for a refusal is true" {
  var seen = Set<Refusal>()
  for seed in 0..100 {
    var rng = random.new(u64(seed)), bench = Bench {}, approved = List<Write>()
    for _ in 0..100 {
      if rng.chance(0.1) { bench.certify(drawn_write(edit rng)) }
      if rng.chance(0.1) { bench.finish(drawn_write(edit rng)) }

      asked = drawn_proposal(edit rng)
      reply = if rng.chance(0.9) { bench.propose(asked) } else { bench.ask(:prepare(asked)) }
      if reply is :endorsed { approved.push(asked.write) }
      :refused(refusal) = reply else continue
      expect is_true(refusal.reason, asked, approved, bench.notary)
      seen.add(refusal)
    }
  }

  expect seen == Set.of(Refusal.all)
}

test "an impersonation is held against its sender, and for that record alone" {
  var bench = Bench {}
  expect bench.ask(:prepare(proposal(first)), sender: "east") == :refused(:unsigned)
  charges = Set.of([Charge { branch: "east", offense: :impersonating }])
  expect bench.replica.charges == Map.of_pairs([("physics", charges)])
  expect bench.ask(:inquire("physics")) == :charges(charges)
  expect bench.ask(:inquire("maths")) == :charges(Set())
}

test "a late request and a removed writer's own are refused without a charge" {
  var bench = Bench {}
  bench.finish(first)
  bench.finish(second)
  expect bench.propose(proposal(second, first, first)) == :endorsed
  expect bench.propose(proposal(first)) == :refused(:old_number)
  bench.notary.remove("north")
  expect bench.propose(proposal(third, second, second)) == :refused(:unsigned)
  expect bench.replica.charges.is_empty()
}

// Goes by the words that a user reads.
fn charge_for(reason: Str, sender: Str, writer: Str) -> Charge? {
  offense: Offense = match reason {
    "another value is approved for that version" => :equivocating
    "the certificate is forged" | "the receipt is forged" => :forging
    "the writer didn't sign it" if sender != writer => :impersonating
    "the number isn't one above a certified one" => :jumping
    "the writer showed no receipt for its last write" => :stockpiling
    else => return none
  }

  Charge { branch: sender, offense }
}

test "a replica holds the charge for each request that it has refused, and no other" {
  var seen = Set<Offense>()
  for seed in 0..100 {
    var rng = random.new(u64(seed)), bench = Bench {}, expected = Set<Charge>()
    for _ in 0..100 {
      if rng.chance(0.1) { bench.finish(drawn_write(edit rng)) }
      asked = drawn_proposal(edit rng)
      if rng.chance(0.8) { bench.notary.sign(asked) }

      request: Request = if rng.chance(0.8) {
        :prepare(asked)
      } else {
        :store(evidence(asked.write))
      }

      sender = ["north", "south", "east"][rng.below(3)]
      if bench.ask(request, sender) is :refused(refusal)
          and charge_for(refusal.reason, sender, asked.write.writer) is some(charge) {
        expected.add(charge)
        seen.add(charge.offense)
      }

      expect bench.ask(:inquire("physics")) == :charges(expected)
    }
  }

  expect seen == Set.of(Offense.all)
}
