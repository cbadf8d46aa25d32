// Rules 1 to 4 and 6 of NOTES.md, which are about certificates, proved for every state that a
// cluster can reach. Each follows from what honest replicas endorse, since any two quorums have an
// honest replica in common.
part of cluster

pub spec fn Cluster.is_certified(self, write: Write) -> Bool {
  @notary.has_quorum(:approved, write)
}

pub spec fn Cluster.is_finished(self, write: Write) -> Bool { @notary.has_quorum(:stored, write) }

// As time passes, the replicas stay the same, no endorsement, signature or charge is withdrawn, and
// removed branches stay removed and sign nothing new.
pub spec fn Cluster.follows(self, earlier: Cluster) -> Bool {
  @notary.replicas == earlier.notary.replicas
    and @honest.size == earlier.honest.size
    and @notary.endorsements.has_all(earlier.notary.endorsements)
    and @notary.signatures.has_all(earlier.notary.signatures)
    and @notary.removed.has_all(earlier.notary.removed)
    and @keeps_charges_of(earlier)
    and every signature in @notary.signatures {
      if earlier.notary.removed.has(signature.write.writer) {
        earlier.notary.signatures.has(signature)
      }
    }
}

// Cluster claims `follows` of each single step, and this extends it to any number of them.
pub proof fn follows_is_transitive(first: Cluster, second: Cluster, third: Cluster) {
  require second.follows(first), third.follows(second)
  claim third.follows(first)
}

// Two different values never earn certificates for the same version and writer.
pub proof fn one_value_for_each_version(cluster: Cluster, a: Write, b: Write) {
  require cluster.has_few_corrupt()
  require cluster.is_certified(a), cluster.is_certified(b)
  require a.record == b.record, a.number == b.number, a.writer == b.writer
  claim a.value == b.value

  quorums_share_an_honest_replica(cluster, :approved, a, b)
}

// A new version number is exactly one above a certified one, or is 1.
pub proof fn no_number_is_skipped(cluster: Cluster, write: Write) {
  require cluster.has_few_corrupt(), cluster.is_certified(write)
  claim write.number == 1 or any base: Write {
    cluster.is_certified(base) and base.record == write.record and base.number + 1 == write.number
  }

  quorums_share_an_honest_replica(cluster, :approved, write, write)
}

// Of all a removed writer's writes to a record that ever earn certificates, at most one was
// unfinished when it was removed.
pub proof fn at_most_one_write_lurks(at_removal: Cluster, later: Cluster, a: Write, b: Write) {
  require later.has_few_corrupt(), later.follows(at_removal)
  require at_removal.notary.removed.has(a.writer), a.writer == b.writer, a.record == b.record
  require later.is_certified(a), not at_removal.is_finished(a)
  require later.is_certified(b), not at_removal.is_finished(b)
  claim a == b

  if a.number < b.number {
    earlier_write_is_finished(later, a, b)
  } else if b.number < a.number {
    earlier_write_is_finished(later, b, a)
  } else {
    one_value_for_each_version(later, a, b)
  }
}

// A writer with certificates for two writes to a record has finished the earlier one, and has
// shown its receipt.
pub proof fn earlier_write_is_finished(cluster: Cluster, earlier: Write, later: Write) {
  require cluster.has_few_corrupt(), cluster.is_certified(earlier), cluster.is_certified(later)
  require earlier.record == later.record, earlier.writer == later.writer
  require earlier.number < later.number
  claim cluster.is_finished(earlier)
  claim any signature in cluster.notary.signatures {
    signature.write.writer == earlier.writer and signature.after == earlier
  }

  decreases later.number

  // An honest replica approved both, so it was shown the receipt for some write between them. That
  // write is certified too, so either it's `earlier`, or the same argument applies to it.
  quorums_share_an_honest_replica(cluster, :approved, earlier, later)
  prove every between: Write {
    if was_shown_between(cluster.notary, earlier, between, later) {
      any signature in cluster.notary.signatures {
        signature.write.writer == earlier.writer and signature.after == earlier
      }
    }
  } by {
    finished_write_is_certified(cluster, between)
    if between.number == earlier.number {
      one_value_for_each_version(cluster, earlier, between)
    } else {
      earlier_write_is_finished(cluster, earlier, between)
    }
  }
}

pub proof fn finished_write_is_certified(cluster: Cluster, write: Write) {
  require cluster.has_few_corrupt(), cluster.is_finished(write)
  claim cluster.is_certified(write)

  quorums_share_an_honest_replica(cluster, :stored, write, write)
}

// Nothing is certified in a branch's name unless it was signed with that branch's key.
pub proof fn no_write_is_unsigned(cluster: Cluster, write: Write) {
  require cluster.has_few_corrupt(), cluster.is_certified(write)
  claim any signature in cluster.notary.signatures { signature.write == write }

  quorums_share_an_honest_replica(cluster, :approved, write, write)
}

// Cluster claims the facts below, and the rules above follow from them.

spec fn signed_receipts_are_genuine(notary: Notary) -> Bool {
  every signature in notary.signatures {
    if signature.after is some(finished) { notary.has_quorum(:stored, finished) }
  }
}

// An honest replica's latest approval in each series is the highest that it has given.
spec fn remembers_approvals(replica: Replica, id: Size, notary: Notary) -> Bool {
  every write: Write {
    if notary.has_endorsed(id, :approved, write) {
      replica.approvals.get((write.record, write.writer)) is some(latest)
        and (latest == write or latest.number > write.number)
    }
  }
}

spec fn invents_no_approvals(replica: Replica, id: Size, notary: Notary) -> Bool {
  every _, latest in replica.approvals { notary.has_endorsed(id, :approved, latest) }
}

spec fn approves_one_value(id: Size, notary: Notary) -> Bool {
  every a: Write {
    every b: Write {
      if notary.has_endorsed(id, :approved, a) and notary.has_endorsed(id, :approved, b) {
        if a.is_in_series_with(b) and a.number == b.number { a == b }
      }
    }
  }
}

spec fn approves_next_numbers(id: Size, notary: Notary) -> Bool {
  every write: Write {
    if notary.has_endorsed(id, :approved, write) and write.number > 1 {
      any base: Write {
        notary.has_quorum(:approved, base)
          and base.record == write.record
          and base.number + 1 == write.number
      }
    }
  }
}

spec fn approves_signed_writes(id: Size, notary: Notary) -> Bool {
  every write: Write {
    if notary.has_endorsed(id, :approved, write) {
      any signature in notary.signatures { signature.write == write }
    }
  }
}

// Between any two approvals in a series, it was shown a receipt.
spec fn approves_one_at_a_time(id: Size, notary: Notary) -> Bool {
  every a: Write {
    every b: Write {
      if notary.has_endorsed(id, :approved, a) and notary.has_endorsed(id, :approved, b) {
        if a.is_in_series_with(b) and a.number < b.number {
          any between: Write { was_shown_between(notary, a, between, b) }
        }
      }
    }
  }
}

spec fn was_shown_between(notary: Notary, earlier: Write, between: Write, later: Write) -> Bool {
  notary.signatures.has(Signature { write: later, after: between })
    and between.is_in_series_with(later)
    and earlier.number <= between.number < later.number
}

spec fn stores_certified_writes(id: Size, notary: Notary) -> Bool {
  every write: Write {
    if notary.has_endorsed(id, :stored, write) { notary.has_quorum(:approved, write) }
  }
}

proof fn quorums_share_an_honest_replica(cluster: Cluster, stage: Stage, a: Write, b: Write) {
  require cluster.has_few_corrupt()
  require cluster.notary.has_quorum(stage, a), cluster.notary.has_quorum(stage, b)
  claim any id in 0..cluster.honest.size {
    cluster.notary.has_endorsed(id, stage, a) and cluster.notary.has_endorsed(id, stage, b)
  }

  // Even without the corrupt replicas, the two quorums add up to more than all the honest ones.
  spec honest = range_list(0, cluster.honest.size)
  spec corrupt = range_list(cluster.honest.size, cluster.notary.replicas)
  prove range_list(0, cluster.notary.replicas) == honest + corrupt
  counts_overlap(
    honest,
    id => cluster.notary.has_endorsed(id, stage, a),
    id => cluster.notary.has_endorsed(id, stage, b),
  )
}
