// The rules of NOTES.md, proved for every state that a cluster can reach. Each follows from what
// honest replicas endorse, since any two quorums have an honest replica in common.
part of cluster

spec fn Cluster.is_certified(self, write: Write) -> Bool { @notary.has_quorum(:approved, write) }

// Two different values never earn certificates for the same version and writer.
pub proof fn one_value_for_each_version(cluster: Cluster, a: Write, b: Write) {
  require cluster.has_few_corrupt()
  require cluster.is_certified(a), cluster.is_certified(b)
  require a.record == b.record, a.number == b.number, a.writer == b.writer
  claim a.value == b.value

  quorums_share_an_honest_replica(cluster, :approved, a, b)
}

// A new version number is exactly one above a certified one, or is 1.
pub proof fn no_number_is_skipped(cluster: Cluster, write: Write) {
  require cluster.has_few_corrupt(), cluster.is_certified(write)
  claim write.number == 1 or any base: Write {
    cluster.is_certified(base) and base.record == write.record and base.number + 1 == write.number
  }

  quorums_share_an_honest_replica(cluster, :approved, write, write)
}

// Nothing is certified in a branch's name unless it was signed with that branch's key.
pub proof fn no_write_is_unsigned(cluster: Cluster, write: Write) {
  require cluster.has_few_corrupt(), cluster.is_certified(write)
  claim any signature in cluster.notary.signatures { signature.write == write }

  quorums_share_an_honest_replica(cluster, :approved, write, write)
}

// What's true of each honest replica. Cluster claims these.

// Its latest approval in each series is the highest that it has given.
spec fn remembers_approvals(replica: Replica, id: Size, notary: Notary) -> Bool {
  every write: Write {
    if notary.has_endorsed(id, :approved, write) {
      replica.approvals.get((write.record, write.writer)) is some(latest)
        and (latest == write or latest.number > write.number)
    }
  }
}

spec fn approves_one_value(id: Size, notary: Notary) -> Bool {
  every a: Write {
    every b: Write {
      if notary.has_endorsed(id, :approved, a) and notary.has_endorsed(id, :approved, b) {
        if a.is_in_series_with(b) and a.number == b.number { a == b }
      }
    }
  }
}

spec fn approves_next_numbers(id: Size, notary: Notary) -> Bool {
  every write: Write {
    if notary.has_endorsed(id, :approved, write) and write.number > 1 {
      any base: Write {
        notary.has_quorum(:approved, base)
          and base.record == write.record
          and base.number + 1 == write.number
      }
    }
  }
}

spec fn approves_signed_writes(id: Size, notary: Notary) -> Bool {
  every write: Write {
    if notary.has_endorsed(id, :approved, write) {
      any signature in notary.signatures { signature.write == write }
    }
  }
}

proof fn quorums_share_an_honest_replica(cluster: Cluster, stage: Stage, a: Write, b: Write) {
  require cluster.has_few_corrupt()
  require cluster.notary.has_quorum(stage, a), cluster.notary.has_quorum(stage, b)
  claim any id in 0..cluster.honest.size {
    cluster.notary.has_endorsed(id, stage, a) and cluster.notary.has_endorsed(id, stage, b)
  }

  spec honest = range_list(0, cluster.honest.size)
  spec corrupt = range_list(cluster.honest.size, cluster.notary.replicas)
  prove range_list(0, cluster.notary.replicas) == honest + corrupt
  count_join(honest, corrupt, id => cluster.notary.has_endorsed(id, stage, a))
  count_join(honest, corrupt, id => cluster.notary.has_endorsed(id, stage, b))
  counts_overlap(
    honest,
    id => cluster.notary.has_endorsed(id, stage, a),
    id => cluster.notary.has_endorsed(id, stage, b),
  )
}
