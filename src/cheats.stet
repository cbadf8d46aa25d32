// What a cheating branch sends for each trick. It knows which replicas are corrupt or stopped.
import ./cluster { Cluster }
import ./notary { Notary }
import ./quorums { quorum }
import ./round { Ask }
import ./writes { Evidence, Number, Proposal, Write }

pub type Trick =
  | equivocate(first: Text, second: Text)  // Seek two values for one version.
  | jump(value: Text, number: Number)      // Choose the version's number.
  | forge(value: Text)                     // Store a value that nobody approved.
  | impersonate(value: Text, victim: Text)
  | abandon(value: Text)       // Store a write at one replica, and hold back the rest.
  | stockpile(values: Values)  // Seek a run of certificates, and hold back their writes.
  | release                    // Send what was held back. An accomplice could do that just as well.

pub type Values = List<Text> where it.size > 0

// `honest` is what an honest branch would propose now, apart from its value. `held_back` is
// what earlier tricks on this record have kept for a release.
pub fn plan(
  trick: Trick,
  honest: Proposal,
  edit held_back: Deque<Ask>,
  stopped: Set<Size>,
  cluster: Cluster,
) -> Deque<Ask> {
  asks: List<Ask> = match trick {
    :equivocate(first, second) =>
      equivocate(with_value(honest, first), with_value(honest, second), cluster)
    :jump(value, number) => jump(with_value(honest, value), number, cluster)
    :forge(value) => [store(Write { ..honest.write, value }, cluster)]
    :impersonate(value, victim) => {
      write = Write { ..honest.write, writer: victim, value }
      [
        prepare(Proposal { write, base: honest.base, receipt: none }, cluster),
        store(write, cluster),
      ]
    }
    :abandon(value) => abandon(with_value(honest, value), edit held_back, cluster)
    :stockpile(values) => stockpile(honest, values, edit held_back, stopped, cluster)
    :release => return replace(edit held_back, Deque())
  }

  Deque.of(asks)
}

// Half of the honest replicas hear the first value first, and the corrupt ones approve both.
fn equivocate(first: Proposal, second: Proposal, cluster: Cluster) -> List<Ask> {
  everyone = cluster.notary.all_replicas()
  half = everyone.count(replica => cluster.is_honest(replica)) / 2
  replicas = everyone.filter(replica => replica < half or not cluster.is_honest(replica))
  [
    Ask { request: :prepare(first), replicas },
    prepare(second, cluster),
    prepare(first, cluster),
    store(first.write, cluster),
    store(second.write, cluster),
  ]
}

// Shows the newest real certificate, and then a made-up one for the number before.
fn jump(honest: Proposal, number: Number, cluster: Cluster) -> List<Ask> {
  write = Write { ..honest.write, number }
  made_up = Number.of(number - 1).map(below => claimed(Write { ..write, number: below }, cluster))
  [
    prepare(Proposal { ..honest, write }, cluster),
    prepare(Proposal { ..honest, write, base: made_up }, cluster),
    store(write, cluster),
  ]
}

fn abandon(proposal: Proposal, edit held_back: Deque<Ask>, cluster: Cluster) -> List<Ask> {
  whole = store(proposal.write, cluster)
  held_back.push_back(whole)
  [prepare(proposal, cluster), Ask { ..whole, replicas: [0] }]
}

// The first value goes to a bare quorum, which leaves the other replicas free to approve the next.
// Each later one is proposed twice: as it stands, and with the receipt that the cheat hopes to have
// by the time of the release. The release sends that second request again.
fn stockpile(
  honest: Proposal,
  values: Values,
  edit held_back: Deque<Ask>,
  stopped: Set<Size>,
  cluster: Cluster,
) -> List<Ask> {
  first = with_value(honest, values[0])
  replicas = bare_quorum(stopped, cluster.notary)
  var asks: List<Ask> = [Ask { request: :prepare(first), replicas }], previous = first.write
  held_back.push_back(store(previous, cluster))
  for value in values[1..] {
    write = Write { ..previous, number: previous.number + 1, value }
    base = claimed(previous, cluster)
    hopeful = prepare(Proposal { write, base, receipt: base }, cluster)
    asks += [prepare(Proposal { write, base, receipt: copy honest.receipt }, cluster), hopeful]
    held_back.push_back(hopeful)
    held_back.push_back(store(write, cluster))
    previous = write
  }

  asks
}

// The last of the replicas that are running, or of them all if too few are.
fn bare_quorum(stopped: Set<Size>, notary: Notary) -> List<Size> {
  claim result.size == quorum(notary.replicas)

  // While a quorum is running, it never picks a stopped replica.
  claim if notary.all_replicas().count(replica => not stopped.has(replica)) >= result.size {
    every replica in result { not stopped.has(replica) }
  }

  needed = quorum(notary.replicas)
  everyone = notary.all_replicas()
  running = everyone.filter(replica => not stopped.has(replica))
  if running.size >= needed { running.last_items(needed) } else { everyone.last_items(needed) }
}

fn with_value(proposal: Proposal, value: Str) -> Proposal {
  Proposal { ..proposal, write: Write { ..proposal.write, value } }
}

// Says that every replica endorsed the write. That verifies whenever a quorum really has, so a
// cheat loses nothing if their replies don't reach it. Otherwise it's a forgery.
pub fn claimed(write: Write, cluster: Cluster) -> Evidence {
  Evidence { write, signers: cluster.notary.all_signers }
}

fn prepare(proposal: Proposal, cluster: Cluster) -> Ask {
  Ask.everyone(:prepare(proposal), cluster.notary)
}

fn store(write: Write, cluster: Cluster) -> Ask {
  Ask.everyone(:store(claimed(write, cluster)), cluster.notary)
}
