// What replicas do for rule 5 of NOTES.md, that a read never goes back.
part of cluster

// Whether `shown` is no older than any write to the record that this replica has said it stored.
// Nothing is asked of a corrupt one.
pub spec fn Cluster.is_up_to_date(self, replica: Size, record: Text, shown: Write?) -> Bool {
  every write: Write {
    if @is_honest(replica) and @notary.has_endorsed(replica, :stored, write) {
      if write.record == record { is_at_least(shown, write) }
    }
  }
}

// Whether `shown` is no older than any finished write to the record.
pub spec fn Cluster.has_finished_nothing_after(self, record: Text, shown: Write?) -> Bool {
  every write: Write {
    if @is_finished(write) and write.record == record { is_at_least(shown, write) }
  }
}

// Any quorum has an honest replica that stored any finished write.
pub proof fn quorum_misses_nothing(
  cluster: Cluster,
  asked: Set<Size>,
  record: Text,
  shown: Write?,
) {
  require cluster.has_few_corrupt(), asked.size >= quorum(cluster.notary.replicas)
  require every id in asked {
    id < cluster.notary.replicas and cluster.is_up_to_date(id, record, shown)
  }

  claim cluster.has_finished_nothing_after(record, shown)

  // Even without the corrupt replicas, the two quorums add up to more than all the honest ones.
  quorums.members_are_counted(asked, cluster.notary.replicas)
  spec honest = range_list(0, cluster.honest.size)
  spec corrupt = range_list(cluster.honest.size, cluster.notary.replicas)
  prove range_list(0, cluster.notary.replicas) == honest + corrupt
  prove every write: Write {
    if cluster.is_finished(write) and write.record == record { is_at_least(shown, write) }
  } by {
    counts_overlap(
      honest,
      id => asked.has(id),
      id => cluster.notary.has_endorsed(id, :stored, write),
    )
  }
}

spec fn remembers_stores(replica: Replica, id: Size, notary: Notary) -> Bool {
  every write: Write {
    if notary.has_endorsed(id, :stored, write) {
      is_at_least(replica.certificates.get(write.record)?.write, write)
    }
  }
}
