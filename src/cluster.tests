import ./samples { proposal, write }
import ./writes { Evidence }

const first = write(1, "east", "A")
const rival = write(1, "east", "Z")

// Names every replica, so it verifies just when a quorum has endorsed the write.
fn by_all(write: Write) -> Evidence { Evidence { write, signers: Frozen.of(Set.of([0, 1, 2, 3])) } }

fn Cluster.has_certificate(self, write: Write) -> Bool {
  @notary.verifies(:approved, by_all(write))
}

// East sends a request to some replicas. The corrupt ones among them endorse it unseen.
fn Cluster.send(edit self, replicas: [Size], request: Request) {
  for replica in replicas {
    if @is_honest(replica) {
      _ = @deliver(replica, "east", request)
    } else if request.subject() is some((stage, write)) {
      @endorse_corruptly(replica, stage, write)
    }
  }
}

fn Cluster.propose(edit self, replicas: [Size], proposal: Proposal) {
  @sign(proposal)
  @send(replicas, :prepare(proposal))
}

test "a write is certified by a quorum's approvals, and finished once a quorum stores it" {
  var cluster = Cluster(4, corrupt: 0)
  cluster.propose([0, 1], proposal(first))
  expect not cluster.has_certificate(first)
  cluster.propose([3], proposal(first))
  expect cluster.has_certificate(first)

  cluster.send([1, 2], :store(by_all(first)))
  expect not cluster.notary.verifies(:stored, by_all(first))
  cluster.send([0], :store(by_all(first)))
  expect cluster.notary.verifies(:stored, by_all(first))
}

test "one corrupt replica of four can't get two values certified, but two can" {
  corrupt: Size = each(0..=2)
  var cluster = Cluster(4, corrupt)
  cluster.propose([0, 2, 3], proposal(first))
  cluster.propose([0, 1, 2, 3], proposal(rival))
  expect cluster.has_certificate(first)
  expect cluster.has_certificate(rival) == (corrupt == 2)
  expect cluster.has_few_corrupt() == (corrupt < 2)
}

test "a removed writer's accomplice can't finish one write to unlock a second" {
  var cluster = Cluster(4, corrupt: 1)
  second = write(2, "east", "B")
  unlocked = Proposal { write: second, base: by_all(first), receipt: by_all(first) }
  cluster.propose([0, 1, 3], proposal(first))

  // Replica 2 hasn't seen the first write, so the second comes within one approval of a quorum.
  cluster.propose([0, 1, 2, 3], Proposal { ..unlocked, receipt: none })
  cluster.sign(unlocked)
  cluster.remove("east")

  cluster.send([0, 1, 2, 3], :store(by_all(first)))
  cluster.propose([0, 1, 2, 3], unlocked)
  expect not cluster.has_certificate(second)
}
