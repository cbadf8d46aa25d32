// What a cheating branch sends for each trick. It knows which replicas are corrupt.
import ./cluster { Cluster }
import ./round { Ask }
import ./writes { Evidence, Number, Proposal, Write }

pub type Trick =
  | equivocate(first: Text, second: Text)  // Seek two values for one version.
  | jump(value: Text, number: Number)      // Choose the version's number.
  | forge(value: Text)                     // Store a value that nobody approved.
  | impersonate(value: Text, victim: Text)

// `honest` is what an honest branch would propose now, apart from its value.
pub fn plan(trick: Trick, honest: Proposal, cluster: Cluster) -> List<Ask> {
  match trick {
    :equivocate(first, second) =>
      equivocate(with_value(honest, first), with_value(honest, second), cluster)
    :jump(value, number) => jump(with_value(honest, value), number, cluster)
    :forge(value) => [store(Write { ..honest.write, value }, cluster)]
    :impersonate(value, victim) => {
      write = Write { ..honest.write, writer: victim, value }
      [
        prepare(Proposal { write, base: honest.base, receipt: none }, cluster),
        store(write, cluster),
      ]
    }
  }
}

// Half of the honest replicas hear the first value first, and the corrupt ones approve both.
fn equivocate(first: Proposal, second: Proposal, cluster: Cluster) -> List<Ask> {
  everyone = cluster.notary.all_replicas()
  half = everyone.count(replica => cluster.is_honest(replica)) / 2
  replicas = everyone.filter(replica => replica < half or not cluster.is_honest(replica))
  [
    Ask { request: :prepare(first), replicas },
    prepare(second, cluster),
    prepare(first, cluster),
    store(first.write, cluster),
    store(second.write, cluster),
  ]
}

// Shows the newest real certificate, and then a made-up one for the number before.
fn jump(honest: Proposal, number: Number, cluster: Cluster) -> List<Ask> {
  write = Write { ..honest.write, number }
  made_up = Number.of(number - 1).map(below => claimed(Write { ..write, number: below }, cluster))
  [
    prepare(Proposal { ..honest, write }, cluster),
    prepare(Proposal { ..honest, write, base: made_up }, cluster),
    store(write, cluster),
  ]
}

fn with_value(proposal: Proposal, value: Str) -> Proposal {
  Proposal { ..proposal, write: Write { ..proposal.write, value } }
}

// Says that every replica endorsed the write. That verifies whenever a quorum really has, so a
// cheat loses nothing if their replies don't reach it. Otherwise it's a forgery.
fn claimed(write: Write, cluster: Cluster) -> Evidence {
  Evidence { write, signers: Set.of(cluster.notary.all_replicas()) }
}

fn prepare(proposal: Proposal, cluster: Cluster) -> Ask {
  Ask.everyone(:prepare(proposal), cluster.notary)
}

fn store(write: Write, cluster: Cluster) -> Ask {
  Ask.everyone(:store(claimed(write, cluster)), cluster.notary)
}
